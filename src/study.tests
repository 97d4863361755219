import json
import keys
import tasks
import server/scenarios { day, move_clock }
import ./scene { add_person, answer, listed_card, new_class, new_deck, new_school, with_server }
import ./wordings { bare_hold, roger }

with scenarios
with Keys, KeyChecks = scene.server_keys()

test "a trainee has the cards of the lessons that their class has been taught" {
  with_server(() => {
    school = new_school()
    (ida, ann, bo) = (school.ida, school.ann.client, add_person("bo", "trainee").client)
    phrase = ida.post("/phrases", roger)
    card = phrase.int_at("cards.0.id")
    lesson = scene.plan_lesson(ida, school.class, new_deck(ida, [phrase.int_at("id")]))
    expect ann.get("/cards").int_at("items.size") == 0 and answer(ann, card, "x").status() == 404

    _ = ida.post("/lessons/{lesson}/taught", "")
    expect ann.get("/cards").json_at("items") == `[{"id":1,"kind":"meaning","prompt":"Roger"}]`
    expect bo.get("/cards").int_at("items.size") == 0 and answer(bo, card, "x").status() == 404
    expect bo.get("/cards/{card}/reviews").status() == 404
    expect answer(ida, card, "x").status() == 403

    // A history outlasts leaving the class.
    _ = answer(ann, card, "x")
    _ = ida.delete("/classes/{school.class}/trainees/{school.ann.id}")
    expect ann.get("/cards").int_at("items.size") == 0
    _ = ida.put("/classes/{school.class}/trainees/{school.ann.id}", "")
    expect scene.marks(ann, card) == [false]
  })
}

test "an answer is marked, and sets the next review" {
  with_server(() => {
    school = new_school()
    (ann, card) = (school.ann.client, school.teach(roger).card("meaning"))
    expect ann.get("/cards?due=true").int_at("items.size") == 1

    right = answer(ann, card, "received!")
    expect right.json_at("review.is_correct") == "true"
    expect right.is_time_near("schedules.0.due_at", day)
    expect ann.get("/cards?due=true").int_at("items.size") == 0

    move_clock(day)
    expect ann.get("/cards?due=true").int_at("items.size") == 1
    expect answer(ann, card, "Received").is_time_near("schedules.0.due_at", day * 2)

    wrong = answer(ann, card, "")
    expect wrong.text_at("expected_answer") == "Received"
    expect wrong.is_time_near("schedules.0.due_at", 10m)
    expect scene.marks(ann, card) == [true, true, false]
  })
}

test "a phrase that was pasted with invisible characters can be answered, and tidied" {
  with_server(() => {
    school = new_school()
    pasted =
      `{"text":"Mayday may\u00adday","meaning":"\ufeffDis\u00adtress","missing_word":"Mayday"}`
    (ann, taught) = (school.ann.client, school.teach(pasted))
    _ = answer(ann, taught.card("meaning"), "Distress")
    _ = school.ida.patch("/phrases/{taught.id}", `{"meaning":"Distress"}`)
    expect scene.marks(ann, taught.card("meaning")) == [true]
    expect school.revisits().json_at("items") == "[]"
    expect taught.shown.text_at("cards.1.prompt") == "____ ____"
  })
}

const hold_short: Str = """
  \{"text": "Hold short", "meaning": "Stop before", "missing_word": "hold",
    "context": "Told to HOLD, at a holding point"}
  """

test "the missing word is blanked in its own card's context, and nowhere else" {
  with_server(() => {
    school = new_school()
    (ann, taught) = (school.ann.client, school.teach(hold_short))
    card = listed_card(ann, taught.card("missing_word"))
    expect card.at("prompt").text() == "____ short"
    expect card.at("context").text() == "Told to ____, at a holding point"

    written = "Told to HOLD, at a holding point"
    expect listed_card(ann, taught.card("meaning")).at("context").text() == written
    expect school.ida.get("/phrases/{taught.id}").text_at("context") == written
  })
}

test "a context's blanks follow a fix, and a card keeps its history through one" {
  with_server(() => {
    school = new_school()
    (ann, taught) = (school.ann.client, school.teach(hold_short))
    (id, path) = (taught.card("missing_word"), "/phrases/{taught.id}")
    marked = answer(ann, id, "hold")

    expect school.ida.patch(path, `{"context":"Hold"}`).status() == 200
    card = listed_card(ann, id)
    expect card.at("context").text() == "____"
    expect card.at("level").int() == 1 and scene.marks(ann, id) == [true]
    expect card.at("due_at").text() == marked.text_at("schedules.0.due_at")

    fixed = school.ida.patch(path, `{"missing_word":"short"}`)
    new_card = listed_card(ann, scene.card_in(fixed.json_at("phrases.0"), "missing_word"))
    expect new_card.at("prompt").text() == "Hold ____" and new_card.at("context").text() == "Hold"
  })
}

test "cards are listed soonest first, and then those that are new" {
  with_server(() => {
    school = new_school()
    ann = school.ann.client
    ids = [0, 1, 2, 3].map(_ => school.teach(roger).card("meaning"))
    _ = answer(ann, ids[1], "Received")
    _ = answer(ann, ids[2], "No idea")
    var page = ann.get("/cards?limit=1")
    for id in [ids[2], ids[1], ids[0]] {
      expect page.int_at("items.0.id") == id
      page = ann.get("/cards?limit=1&after={page.text_at("next")}")
    }

    expect page.int_at("items.0.id") == ids[3]
  })
}

test "a card has one schedule, however many decks and classes include it" {
  with_server(() => {
    school = new_school()
    (ida, ann, taught) = (school.ida, school.ann.client, school.teach(roger))
    for class in [school.class, new_class(ida, [school.ann])] {
      _ = ida.post(
        "/lessons/{scene.plan_lesson(ida, class, new_deck(ida, [taught.id]))}/taught",
        "",
      )
    }

    _ = answer(ann, taught.card("meaning"), "Received")
    listed = ann.get("/cards")
    expect listed.int_at("items.size") == 1 and listed.int_at("items.0.level") == 1
  })
}

test "a trainee's answers at the same time all count" {
  with_server(() => {
    school = new_school()
    (ann, card) = (school.ann.client, school.teach(roger).card("meaning"))
    typed = ["No idea", "Received"]
    statuses =
      simulate(only: [], () => tasks.map_index(2, i => answer(ann, card, typed[i]).status()))
    expect statuses == [201, 201] and scene.marks(ann, card).size == 2
    expect ann.get("/cards").int_at("items.0.level") == 0
  })
}

test "a retry doesn't add a second review, even if a reply is lost" {
  with_server(() => {
    school = new_school()
    card = school.teach(roger).card("meaning")
    ann = school.ann.client.with_header("idempotency-key", "k")
    _ = simulate(only: [:lost_reply], () => answer(ann, card, "x"))
    expect answer(ann, card, "x").status() == 201
    expect scene.marks(ann, card) == [false]
  })
}

test "a card takes 100 answers a day" {
  with_server(() => {
    school = new_school()
    (ann, card) = (school.ann.client, school.teach(roger).card("meaning"))
    for _ in 0..100 { expect answer(ann, card, "x").status() == 201 }
    expect answer(ann, card, "x").status() == 429
    move_clock(day)
    expect answer(ann, card, "x").status() == 201
  })
}

test "a typed answer has up to 1,000 characters, however many bytes they take" {
  with_server(() => {
    school = new_school()
    (ann, card) = (school.ann.client, school.teach(bare_hold).card("meaning"))
    expect answer(ann, card, "é".repeat(1000)).status() == 201
    expect answer(ann, card, "é".repeat(1001)).status() == 400
    expect scene.marks(ann, card).size == 1
  })
}

test "a day's answers are counted through a fix that keeps the card, and afresh after a merge" {
  with_server(() => {
    school = new_school()
    (ann, a, b) = (school.ann.client, school.teach(bare_hold), school.teach(bare_hold))
    for _ in 0..100 {
      expect answer(ann, a.card("meaning"), "Stop").status() == 201
    }

    expect school.ida.patch("/phrases/{a.id}", `{"meaning":"STOP!"}`).status() == 200
    refused = answer(ann, a.card("meaning"), "Stop")
    expect refused.status() == 429 and refused.text_at("code") == "too_many_answers"

    merged = school.merge([a.id, b.id], bare_hold).int_at("phrases.0.cards.0.id")
    expect answer(ann, merged, "Stop").status() == 201
    expect scene.marks(ann, merged).size == 101
  })
}

// With `meaning` taught, a trainee answers `other`, and the meaning is then fixed to that. Returns
// whether she was right, which has to be whether her history is kept.
fn is_same_meaning(school: scene.School, meaning: Str, other: Str) -> Bool {
  taught = school.teach(json.object().put("text", "Say it").put("meaning", meaning).finish())
  marked = answer(school.ann.client, taught.card("meaning"), other)
  is_right = marked.json_at("review.is_correct") == "true"
  fixed = school.ida.patch("/phrases/{taught.id}", json.object().put("meaning", other).finish())
  history = scene.marks(school.ann.client, fixed.int_at("phrases.0.cards.0.id"))
  expect history.size == if is_right { 1 } else { 0 }
  is_right
}

test "a pasted minus sign or apostrophe is answered with the key for it" {
  with_server(() => {
    school = new_school()
    for (meaning, other, is_same) in [
      ("ISA\u{2212}10", "ISA-10", true),
      ("ISA\u{2212}10", "ISA 10", true),
      ("ISA\u{2212}10", "ISA+10", false),
      ("Temperature \u{2212}5", "Temperature -5", true),
      ("Temperature \u{2212}5", "Temperature 5", false),
      ("pilot\u{2bc}s", "pilot's", true),
      ("pilot\u{2bc}s", "pilots", true),
    ] {
      expect is_same_meaning(school, meaning, other) == is_same
    }
  })
}

test "two numbers in a list aren't taken for one" {
  with_server(() => {
    school = new_school()
    for (meaning, other, is_same) in [
      ("090,180,270", "090, 180, 270", true),
      ("090,180,270", "090 180270", false),
      ("1013,250,300", "1013 250 300", true),
      ("1013,250,300", "1013 250300", false),
      ("1,000,000", "1000000", true),
    ] {
      expect is_same_meaning(school, meaning, other) == is_same
    }
  })
}

test "a fraction keeps its minus sign, and isn't joined to another" {
  with_server(() => {
    school = new_school()
    for (meaning, other, is_same) in [
      ("-½ dot", "\u{2212}½ dot", true),
      ("-½ dot", "½ dot", false),
      ("½-¾ mile", "½¾ mile", false),
      ("1-½ miles", "1½ miles", true),
    ] {
      expect is_same_meaning(school, meaning, other) == is_same
    }
  })
}

// Returns the prompt and the context of a phrase's missing-word card.
fn missing_word_card(school: scene.School, text: Str, word: Str, context: Str) -> (Text, Text) {
  wording = json.object().put("text", text).put("meaning", "It").put("missing_word", word)
  taught = school.teach(wording.put("context", context).finish())
  expect listed_card(school.ann.client, taught.card("meaning")).at("context").text() == context
  card = listed_card(school.ann.client, taught.card("missing_word"))
  (card.at("prompt").text(), card.at("context").text())
}

test "a missing number is blanked beside a letter, a symbol or a mark" {
  with_server(() => {
    school = new_school()
    codes = "Codes 7500/7600/7700, emergency (code)—7700"
    expect missing_word_card(school, "Squawk 7700", "7700", codes)
      == ("Squawk ____", "Codes 7500/7600/____, emergency (code)—____")
    expect missing_word_card(school, "Fly 270", "270", "Heading 270°, FL270").1
      == "Heading ____°, FL____"
    expect missing_word_card(school, "Runway 27 of 09/27", "27", "27L, -27, 1027, 27.5 or 27,000")
      == ("Runway ____ of 09/____", "____L, -____, 1027, 27.5 or 27,000")
    expect missing_word_card(school, "Climb 3000", "3000", "At 3,000ft").1 == "At ____ft"
    expect missing_word_card(school, "Now hold", "hold", "It holds").1 == "It holds"
    expect missing_word_card(school, "Of 090,180,270 fly 270", "270", "West").0
      == "Of 090,180,____ fly ____"
    expect missing_word_card(school, "Fly heading 180", "180", "One of 090,180,270").1
      == "One of 090,____,270"
  })
}

test "the start of a list with no spaces is read as one number, until the context is fixed" {
  with_server(() => {
    school = new_school()
    taught = school.teach(
      `{"text":"Heading 300","meaning":"North-west","missing_word":"300","context":"250,300,1013"}`
    )
    (ann, id, path) = (school.ann.client, taught.card("missing_word"), "/phrases/{taught.id}")
    expect listed_card(ann, id).at("context").text() == "250,300,1013"
    expect answer(ann, id, "300").status() == 201

    _ = school.ida.patch(path, `{"context":"250, 300, 1013"}`)
    expect listed_card(ann, id).at("context").text() == "250, ____, 1013"
    _ = school.ida.patch(path, `{"context":null}`)
    expect listed_card(ann, id).at("context").opt_text() is none
    expect scene.marks(ann, id) == [true]
  })
}
