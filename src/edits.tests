import keys
import tasks
import server/scenarios { day, move_clock }
import server/test_db
import ./scene { Rewording, answer, card_in, marks, new_school, with_server }
import ./wordings { bare_hold, line_up, taxiing, with_meaning }

with scenarios
with Keys, KeyChecks = scene.server_keys()

test "a fix to case, punctuation or the prompt keeps every history" {
  with_server(() => {
    school = new_school()
    (ann, taught) = (school.ann.client, school.teach(line_up))
    _ = answer(ann, taught.card("meaning"), "Enter the runway")
    schedule = ann.get("/cards").text_at("items.0.due_at")

    fixed = school.ida.patch(
      "/phrases/{taught.id}",
      `{"text":"Runway 27, line up and wait","meaning":"enter the RUNWAY."}`,
    )
    expect fixed.json_at("ended_card_ids") == "[]"
    expect fixed.json_at("histories.0") == `{"card_id":1,"from_card_ids":[1]}`
    expect fixed.text_at("phrases.0.cards.0.answer") == "enter the RUNWAY."
    listed = ann.get("/cards")
    expect listed.text_at("items.0.due_at") == schedule
    expect listed.text_at("items.1.prompt") == "Runway 27, line up and ____"
    expect marks(ann, taught.card("meaning")) == [true]
  })
}

test "a card whose answer is changed starts afresh, even if it's changed back" {
  with_server(() => {
    school = new_school()
    (ann, taught) = (school.ann.client, school.teach(line_up))
    (meaning, reply) = (taught.card("meaning"), taught.card("reply"))
    _ = answer(ann, meaning, "Enter the runway")
    _ = answer(ann, reply, "Wilco")

    fixed = school.ida.patch("/phrases/{taught.id}", `{"reply":"Lining up"}`)
    expect fixed.json_at("ended_card_ids") == "[{reply}]"
    expect marks(ann, card_in(fixed.json_at("phrases.0"), "reply")).is_empty()
    expect marks(ann, meaning) == [true]
    expect ann.get("/cards").int_at("items.size") == 3
    expect ann.get("/cards?due=true").int_at("items.size") == 2

    // The old card can be looked back on, but not answered.
    expect answer(ann, reply, "Wilco").status() == 409 and marks(ann, reply) == [true]

    undone = school.ida.patch("/phrases/{taught.id}", `{"reply":"Wilco"}`)
    expect marks(ann, card_in(undone.json_at("phrases.0"), "reply")).is_empty()
  })
}

test "a fix can take a card away, and one that's refused changes nothing" {
  with_server(() => {
    school = new_school()
    taught = school.teach(line_up)
    path = "/phrases/{taught.id}"
    shown = school.ida.get(path).body
    for body in [`{"text":"Line up"}`, `{"meaning":null}`, `{"reply":"..."}`] {
      expect school.ida.patch(path, body).status() == 400
    }

    expect school.ida.patch("/phrases/99", "\{}").status() == 404
    expect school.ida.get(path).body == shown
    expect school.ida.patch(path, `{"reply":null}`).int_at("phrases.0.cards.size") == 2
    expect school.ann.client.get("/cards").int_at("items.size") == 2
  })
}

const say_again: Str = `{"text":"Say again","meaning":"Repeat that","reply":"I say again"}`
const say_again_please: Str = `{"text":"Say again please","meaning":"repeat that.","reply":"Roger"}`

test "a merge interleaves each trainee's histories, and recalculates their schedule" {
  with_server(() => {
    school = new_school()
    bo = scene.add_person("bo", "trainee")
    _ = school.ida.put("/classes/{school.class}/trainees/{bo.id}", "")
    (ann, a, b) = (school.ann.client, school.teach(say_again), school.teach(say_again_please))
    _ = answer(ann, b.card("meaning"), "No idea")
    _ = answer(ann, a.card("reply"), "I say again")
    _ = answer(ann, b.card("reply"), "No idea")
    _ = answer(bo.client, b.card("meaning"), "No idea")
    for phrase in [a, b] {
      move_clock(day)
      _ = answer(ann, phrase.card("meaning"), "Repeat that")
    }

    merged = school.merge([a.id, b.id], say_again)
    phrase = merged.json_at("phrases.0")
    expect merged.json_at("phrases.0.deck_ids") == "[{a.deck},{b.deck}]"
    expect merged.json_at("ended_card_ids") == "[{b.card("reply")}]"
    expect marks(ann, card_in(phrase, "meaning")) == [false, true, true]
    expect marks(ann, card_in(phrase, "reply")) == [true]
    expect marks(bo.client, card_in(phrase, "meaning")) == [false]

    listed = ann.get("/cards")
    expect listed.int_at("items.size") == 2 and listed.int_at("items.1.level") == 2
    expect listed.is_time_near("items.1.due_at", day * 2)
    expect bo.client.get("/cards").int_at("items.0.level") == 0
  })
}

test "a history never passes to a card of another kind" {
  with_server(() => {
    school = new_school()
    (a, b) = (school.teach(say_again), school.teach(say_again_please))
    merged = school.merge([a.id, b.id], `{"text":"Over","meaning":"Roger","reply":"Repeat that"}`)
    expect merged.int_at("ended_card_ids.size") == 4
  })
}

test "an answer to a card that has just been merged counts for the merged card" {
  with_server(() => {
    school = new_school()
    (ann, a, b) = (school.ann.client, school.teach(say_again), school.teach(say_again_please))
    meaning = card_in(school.merge([a.id, b.id], say_again).json_at("phrases.0"), "meaning")
    expect answer(ann, b.card("meaning"), "Repeat that").int_at("schedules.0.card_id") == meaning
    expect marks(ann, meaning) == [true]
    expect answer(ann, b.card("reply"), "Roger").status() == 409
  })
}

test "a merge needs distinct, current phrases, and they then point to their replacement" {
  with_server(() => {
    school = new_school()
    (ida, a, b) = (school.ida, school.teach(say_again), school.teach(say_again_please))
    expect school.merge([a.id], say_again).status() == 400
    expect school.merge([a.id, a.id], say_again).status() == 400
    expect school.merge([a.id, 99], say_again).status() == 404
    expect school.merge([a.id, b.id], `{"text":"a","meaning":"b","missing_word":"c"}`).status()
      == 400

    id = school.merge([a.id, b.id], say_again).int_at("phrases.0.id")
    expect ida.get("/phrases/{a.id}").json_at("replaced_by") == "[{id}]"
    expect ida.get("/phrases").int_at("items.size") == 1
    expect school.merge([a.id, id], say_again).status() == 409
    expect ida.patch("/phrases/{a.id}", `{"reply":null}`).status() == 409
    expect ida.put("/decks/{a.deck}/phrases/{b.id}", "").status() == 409
  })
}

const stop_or_circle: Str = `{"text":"Hold","meaning":"Stop, or circle","reply":"Holding"}`

const flying_with_marks: Str =
  `{"text":"Hold","context":"Flying","meaning":"Circle","reply":"holding!"}`

test "each part of a split has the histories that still apply, and they then grow apart" {
  with_server(() => {
    school = new_school()
    (ann, whole) = (school.ann.client, school.teach(stop_or_circle))
    _ = answer(ann, whole.card("meaning"), "Stop or circle")
    _ = answer(ann, whole.card("reply"), "Holding")

    parts = school.split(whole.id, [taxiing, flying_with_marks])
    (ground, air) = (parts.json_at("phrases.0"), parts.json_at("phrases.1"))
    expect parts.json_at("ended_card_ids") == "[{whole.card("meaning")}]"
    expect school.ida.get("/phrases?deck_id={whole.deck}").int_at("items.size") == 2
    expect marks(ann, card_in(ground, "meaning")).is_empty()
    due = ann.get("/cards?due=true")
    expect due.int_at("items.size") == 2 and due.text_at("items.1.context") == "Flying"

    // An answer to the card that was split counts for both parts.
    expect answer(ann, whole.card("reply"), "Holding").int_at("schedules.size") == 2
    _ = answer(ann, card_in(ground, "reply"), "No idea")
    expect marks(ann, card_in(ground, "reply")) == [true, true, false]
    expect marks(ann, card_in(air, "reply")) == [true, true]
  })
}

test "an answer to a split card reschedules a part that's out of the deck for now" {
  with_server(() => {
    school = new_school()
    (ann, whole) = (school.ann.client, school.teach(stop_or_circle))
    parts = school.split(whole.id, [taxiing, flying_with_marks])
    place = "/decks/{whole.deck}/phrases/{parts.int_at("phrases.1.id")}"
    _ = school.ida.delete(place)
    expect answer(ann, whole.card("reply"), "Holding").int_at("schedules.size") == 1

    _ = school.ida.put(place, "")
    listed = ann.get("/cards")
    expect listed.int_at("items.1.id") == card_in(parts.json_at("phrases.1"), "reply")
    expect listed.int_at("items.1.level") == 1
  })
}

test "merging the parts of a split doesn't repeat the reviews that they share" {
  with_server(() => {
    school = new_school()
    (ann, whole) = (school.ann.client, school.teach(stop_or_circle))
    _ = answer(ann, whole.card("reply"), "Holding")
    parts = school.split(whole.id, [taxiing, flying_with_marks])
    _ = answer(ann, card_in(parts.json_at("phrases.1"), "reply"), "No idea")
    _ = answer(ann, card_in(parts.json_at("phrases.0"), "reply"), "Holding")

    merged =
      school.merge([parts.int_at("phrases.0.id"), parts.int_at("phrases.1.id")], stop_or_circle)
    expect merged.json_at("phrases.0.deck_ids") == "[{whole.deck}]"
    expect marks(ann, card_in(merged.json_at("phrases.0"), "reply")) == [true, false, true]
  })
}

test "a split needs parts that can be told apart, and is all or nothing" {
  with_server(() => {
    school = new_school()
    whole = school.teach(stop_or_circle)
    _ = answer(school.ann.client, whole.card("reply"), "Holding")
    listed = school.ann.client.get("/cards").body
    expect school.split(whole.id, [flying_with_marks]).status() == 400
    expect school.split(whole.id, [stop_or_circle, `{"text":"HOLD!","meaning":"Wait"}`]).status()
      == 400
    expect school.split(whole.id, [stop_or_circle, `{"text":"a","meaning":"b","missing_word":"c"}`])
        .status()
      == 400
    expect school.split(99, [taxiing, flying_with_marks]).status() == 404
    expect school.ann.client.get("/cards").body == listed
  })
}

test "a merge takes at most ten phrases, and a split makes at most ten" {
  with_server(() => {
    school = new_school()
    ids = List.filled_by(11, _ => school.ida.post("/phrases", bare_hold).int_at("id"))
    parts = List.filled_by(11, at => bare_hold.replace("}", ",\"context\":\"Point {at + 1}\"}"))
    expect school.merge(ids, bare_hold).status() == 400
    expect school.split(ids[0], parts.map(part => part[..])).status() == 400
    expect school.ida.get("/edits").json_at("items") == "[]"

    expect school.merge(ids[1..], bare_hold).status() == 200
    expect school.split(ids[0], parts[..10].map(part => part[..])).status() == 200
  })
}

test "a part's context isn't taken for the end of its text" {
  with_server(() => {
    school = new_school()
    parts = [
      `{"text":"Hold position","meaning":"Stop"}`,
      `{"text":"Hold","context":"Position","meaning":"Where to circle"}`,
    ]
    expect school.split(school.teach(stop_or_circle).id, parts).status() == 200
  })
}

test "with no missing words, a split is refused just if two parts share their text and context" {
  texts = ["Hold", "Hold short", "Hold short here"]
  contexts: List<Text?> = [none, "short", "here", "short here"]
  cues = texts.flat_map(text => contexts.map(context => (text, context)))
  with_server(() => {
    school = new_school()
    for at, first in cues {
      for second in cues[at..] {
        shouted = ("{second.0.upper_ascii()}!", second.1.map(context => "({context})"))
        parts = [first, shouted].map(((text, context)) => {
          json.object().put("text", text).put("context", context).put("meaning", "Stop").finish()
        })

        id = school.ida.post("/phrases", stop_or_circle).int_at("id")
        expect school.split(id, [parts[0], parts[1]]).status()
          == if first == second { 400 } else { 200 }
      }
    }
  })
}

const left_or_right: Str = `{"text":"Turn left or right","meaning":"Go either way"}`

fn turn(text: Str, missing_word: Text?, context: Text? = none) -> Text {
  json.object()
    .put("text", text)
    .put("meaning", "Go that way")
    .put("missing_word", missing_word)
    .put("context", context)
    .finish()
}

test "a split whose missing-word cards would look alike is refused, and changes nothing" {
  (left, right) = (turn("Turn left", "left"), turn("Turn right", "right"))
  parts = each(
    [left, right][..],
    [left, turn("TURN, right!", "right")][..],
    [left, turn("Fly straight", "straight"), right][..],
    [turn("Turn left", "left", "Going left"), turn("Turn right", "right", "Going right")][..],
    [turn("Turn 090", "090", "To 090°"), turn("Turn 270", "270", "To 270°")][..],
  )
  with_server(() => {
    school = new_school()
    (ida, ann, whole) = (school.ida, school.ann.client, school.teach(left_or_right))
    _ = answer(ann, whole.card("meaning"), "Go either way")
    (shown, listed) = (ida.get("/phrases/{whole.id}").body, ann.get("/cards").body)

    refused = school.split(whole.id, parts.map(part => part[..]))
    expect refused.status() == 400 and refused.text_at("code") == "parts_alike"
    expect refused.text_at("error").contains("a context would tell them apart")
    expect ida.get("/phrases/{whole.id}").body == shown and ann.get("/cards").body == listed
    expect school.revisits().json_at("items") == "[]"
  })
}

// X stands for the part's own missing word. An instructor may also type a blank.
test "a split is refused just if its missing-word cards would show the same words and blanks" {
  texts = ["Turn X", "X Turn", "Turn X X", "Turn ____ X"]
  contexts: List<Text?> = [none, "X", "Go X", "X Go", "Go left"]
  (text, context) = (each(texts), each(contexts))
  with_server(() => {
    school = new_school()
    for other_text in texts {
      for other_context in contexts {
        first =
          turn(text.replace("X", "left"), "left", context.map(line => line.replace("X", "left")))
        second = turn(
          shout(other_text.replace("X", "right")),
          "right",
          other_context.map(line => shout(line.replace("X", "right"))),
        )

        are_alike = text.replace("X", "____") == other_text.replace("X", "____")
          and context.map(line => line.replace("left", "X")) == other_context
        id = school.ida.post("/phrases", left_or_right).int_at("id")
        expect school.split(id, [first, second]).status() == if are_alike { 400 } else { 200 }
      }
    }
  })
}

fn shout(line: Str) -> Text { "({line.upper_ascii().replace(" ", ",  ")}!)" }

test "a context, or a blank in another place, tells missing-word cards apart" {
  (first, second) = each(
    (turn("Turn left", "left", "Port side"), turn("Turn right", "right", "Starboard side")),
    (turn("Turn left", "left", "Port side"), turn("Turn right", "right")),
    (turn("Turn left", "left"), turn("Right turn", "right")),
  )
  with_server(() => {
    school = new_school()
    expect school.split(school.teach(left_or_right).id, [first, second]).status() == 200
  })
}

test "a fix, a new phrase or a merge may still make missing-word cards that look alike" {
  with_server(() => {
    school = new_school()
    whole = school.teach(left_or_right)
    parts = school.split(whole.id, [turn("Turn left", "left"), turn("Turn right", none)])
    id = parts.int_at("phrases.1.id")
    expect school.ida.patch("/phrases/{id}", `{"missing_word":"right"}`).status() == 200
    added = school.teach(turn("Turn back", "back"))
    expect school.merge([id, added.id], turn("Turn round", "round")).status() == 200
  })
}

test "cards that look alike don't hide another reason to refuse a split" {
  with_server(() => {
    school = new_school()
    (left, right, whole) =
      (turn("Turn left", "left"), turn("Turn right", "right"), school.teach(left_or_right))
    expect school.split(99, [left, right]).status() == 404
    expect school.split(whole.id, [left, right, turn("Fly", "straight")]).text_at("code")
      == "word_not_in_text"
    _ = school.split(whole.id, [taxiing, flying_with_marks])
    expect school.split(whole.id, [left, right]).status() == 409
  })
}

test "parts that are written alike are refused before their phrase is looked for" {
  with_server(() => {
    school = new_school()
    whole = school.teach(stop_or_circle)
    _ = school.split(whole.id, [taxiing, flying_with_marks])
    for id in [99, whole.id] {
      expect school.split(id, [taxiing, taxiing]).text_at("code") == "parts_alike"
    }
  })
}

test "small edits don't carry a history to another answer" {
  (second, last) = (each(Rewording.all), each(Rewording.all))
  with_server(() => {
    school = new_school()
    for (meaning, is_kept) in [("apart", false), ("A part!", true)] {
      (ann, taught) = (school.ann.client, school.teach(with_meaning("a part")))
      _ = answer(ann, taught.card("meaning"), "a part")
      var id = taught.id
      for (kind, between) in [(second, "a-part"), (Rewording.fix, "A-part")] {
        edited = school.reword_by(kind, id, between)
        expect marks(ann, edited.int_at("phrases.0.cards.0.id")) == [true]
        id = edited.int_at("phrases.0.id")
      }

      card = school.reword_by(last, id, meaning).int_at("phrases.0.cards.0.id")
      expect marks(ann, card).size == if is_kept { 1 } else { 0 }
      expect school.ida.get("/lessons/{taught.lesson}/untaught-cards").contains(meaning)
        == not is_kept
    }
  })
}

test "an answer that races a merge is in the merged history and its schedule" {
  with_server(() => {
    school = new_school()
    (ann, a, b) = (school.ann.client, school.teach(say_again), school.teach(say_again_please))
    _ = answer(ann, a.card("meaning"), "Repeat that")
    (merged, answered) = simulate(
      only: [],
      () => tasks.all(
        () => school.merge([a.id, b.id], say_again),
        () => answer(ann, b.card("meaning"), "No idea"),
      ),
    )
    expect answered.status() == 201
    expect marks(ann, card_in(merged.json_at("phrases.0"), "meaning")) == [true, false]
    expect ann.get("/cards").int_at("items.0.level") == 0
    expect test_db.rows("select count(*) from schedule") == [["1"]]
  })
}

test "of two edits that replace one phrase at once, only one is made" {
  with_server(() => {
    school = new_school()
    (a, b) = (school.teach(stop_or_circle), school.teach(say_again))
    statuses = simulate(
      only: [],
      () => tasks.all(
        () => school.merge([a.id, b.id], stop_or_circle).status(),
        () => school.split(a.id, [taxiing, flying_with_marks]).status(),
      ),
    )
    expect statuses == (200, 409) or statuses == (409, 200)
  })
}

test "a deck that gains a phrase as it's split never keeps the old one" {
  with_server(() => {
    school = new_school()
    (whole, deck) = (school.teach(stop_or_circle), scene.new_deck(school.ida, []))
    (_, included) = simulate(
      only: [],
      () => tasks.all(
        () => school.split(whole.id, [taxiing, flying_with_marks]),
        () => school.ida.put("/decks/{deck}/phrases/{whole.id}", ""),
      ),
    )
    size = school.ida.get("/phrases?deck_id={deck}").int_at("items.size")
    expect (included.status(), size) == (204, 2) or (included.status(), size) == (409, 0)
  })
}

test "whatever fails, a merge that's retried is made once and in full" {
  with_server(() => {
    var school = new_school()
    (ann, a, b) = (school.ann.client, school.teach(say_again), school.teach(say_again_please))
    _ = answer(ann, a.card("meaning"), "Repeat that")
    _ = answer(ann, b.card("meaning"), "No idea")
    school.ida = school.ida.with_header("idempotency-key", "k")
    _ = simulate(() => school.merge([a.id, b.id], say_again))
    merged = school.merge([a.id, b.id], say_again)
    expect marks(ann, card_in(merged.json_at("phrases.0"), "meaning")) == [true, false]
    listed = ann.get("/cards")
    expect listed.int_at("items.size") == 2 and listed.int_at("items.0.level") == 0
  })
}
