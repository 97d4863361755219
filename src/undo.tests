import json
import keys
import tasks
import server/scenarios { Reply, TestClient }
import ./scene { Rewording, School, answer, card_in, listed_card, marks, new_school, with_server }
import ./wordings { flying, hold, taxiing, with_meaning }

with scenarios
with Keys, KeyChecks = scene.server_keys()

fn School.undo_of(self, edited: Reply) -> Reply { @undo(edited.int_at("edit.id")) }

fn is_refused(reply: Reply, code: Str) -> Bool {
  reply.status() == 409 and reply.text_at("code") == code
}

fn meaning_card(edited: Reply, phrase: Int = 0) -> Int {
  card_in(edited.json_at("phrases.{phrase}"), "meaning")
}

fn level(trainee: TestClient, card_id: Int) -> Int {
  listed_card(trainee, card_id).at("level").int()
}

fn review_ids(trainee: TestClient, card_id: Int) -> List<Int> {
  shown = json.parse(trainee.get("/cards/{card_id}/reviews").body)
  shown.at("reviews").items().map(review => review.at("id").int())
}

const hold_short: Str = `{"text":"Hold short","meaning":"Stop before the runway"}`
const typo: Str = `{"meaning":"Stop before the runwy"}`

test "undoing a typo brings back the wording, the history and the schedule" {
  with_server(() => {
    school = new_school()
    (ann, taught) = (school.ann.client, school.teach(hold_short))
    first = answer(ann, taught.card("meaning"), "Stop before the runway")
    fixed = school.ida.patch("/phrases/{taught.id}", typo)
    _ = answer(ann, meaning_card(fixed), "No idea")

    undone = school.undo_of(fixed)
    expect undone.status() == 200 and undone.text_at("edit.kind") == "undo"
    expect undone.json_at("lessons_to_revisit") == "[]"
      and school.revisits().json_at("items") == "[]"
    expect undone.json_at("phrases") == "[{school.ida.get("/phrases/{taught.id}").body}]"
    expect undone.text_at("phrases.0.meaning") == "Stop before the runway"
    expect undone.json_at("histories.0.from_card_ids") == "[{taught.card("meaning")}]"
    expect undone.json_at("ended_card_ids") == "[{meaning_card(fixed)}]"

    card = meaning_card(undone)
    expect ann.get("/cards/{card}/reviews").json_at("reviews") == "[{first.json_at("review")}]"
    expect level(ann, card) == 1
    expect listed_card(ann, card).at("due_at").text() == first.text_at("schedules.0.due_at")
    expect is_refused(answer(ann, meaning_card(fixed), "Stop before the runwy"), "card_retired")
    expect answer(ann, taught.card("meaning"), "No idea").int_at("schedules.0.card_id") == card
  })
}

test "an undo is listed with the edit that it undid, and neither can be undone" {
  with_server(() => {
    school = new_school()
    (ida, ann, taught) = (school.ida, school.ann.client, school.teach(hold_short))
    _ = school.undo_of(ida.patch("/phrases/{taught.id}", typo))

    listed = ida.get("/edits?phrase_id={taught.id}")
    expect listed.int_at("items.size") == 2
    (undo, fix) = (ida.get("/edits/2"), ida.get("/edits/1"))
    expect listed.json_at("items") == "[{undo.body},{fix.body}]"
    expect fix.text_at("before.0.meaning") == "Stop before the runway"
    expect fix.text_at("after.0.meaning") == "Stop before the runwy"
    expect fix.int_at("undone_by") == 2 and not fix.contains("undoes")
    expect undo.int_at("undoes") == 1 and not undo.contains("undone_by")
    expect undo.json_at("before") == fix.json_at("after")
    expect undo.json_at("after") == fix.json_at("before")

    for id in [1, 2] { expect is_refused(school.undo(id), "not_undoable") }
    expect school.undo(3).status() == 404
    for reply in [ann.get("/edits"), ann.get("/edits/1"), ann.post("/edits/1/undo", "")] {
      expect reply.status() == 403
    }

    expect ida.get("/edits?phrase_id={taught.id}").body == listed.body
  })
}

test "a lesson that was taught with the typo needs a revisit once that's undone" {
  with_server(() => {
    school = new_school()
    (ann, taught) = (school.ann.client, school.teach(hold_short))
    _ = answer(ann, taught.card("meaning"), "Stop before the runway")
    fixed = school.ida.patch("/phrases/{taught.id}", typo)
    _ = answer(ann, meaning_card(fixed), "No idea")
    _ = school.ida.post("/lessons/{taught.lesson}/taught", "")

    undone = school.undo_of(fixed)
    expect marks(ann, meaning_card(undone)) == [true] and level(ann, meaning_card(undone)) == 1
    expect undone.int_at("lessons_to_revisit.0.lesson_id") == taught.lesson
    expect school.revisits().int_at("items.0.untaught_cards") == 1
    expect school.revisits().json_at("items.0.edits") == "[{undone.json_at("edit")}]"
  })
}

test "a card that survived a fix keeps its id and the answers since, and gets its wording back" {
  with_server(() => {
    school = new_school()
    (ida, ann, taught) = (school.ida, school.ann.client, school.teach(hold_short))
    (path, card) = ("/phrases/{taught.id}", taught.card("meaning"))
    shown = ida.get(path).body
    _ = answer(ann, card, "Stop before the runway")
    fixed = ida.patch(path, `{"text":"Hold","meaning":"STOP before the runway!","reply":"Holding"}`)
    _ = answer(ann, card, "No idea")

    undone = school.undo_of(fixed)
    expect ida.get(path).body == shown and marks(ann, card) == [true, false]
    expect undone.json_at("histories") == `[{"card_id":1,"from_card_ids":[1]}]`
    expect undone.json_at("ended_card_ids") == "[2]"
  })
}

test "several fixes are undone last first, and a card that one changed back counts for nothing" {
  with_server(() => {
    school = new_school()
    (ida, ann, taught) = (school.ida, school.ann.client, school.teach(hold_short))
    _ = answer(ann, taught.card("meaning"), "Stop before the runway")
    for change in [`{"text":"Hold"}`, typo, hold_short] {
      fixed = ida.patch("/phrases/{taught.id}", change)
      _ = answer(ann, meaning_card(fixed), "No idea")
    }

    for last in reverse 1..4 {
      (edits, cards) = (ida.get("/edits").body, ann.get("/cards").body)
      for id in 1..last { expect is_refused(school.undo(id), "edited_since") }
      expect ida.get("/edits").body == edits and ann.get("/cards").body == cards
      expect school.undo(last).status() == 200
    }

    listed = ann.get("/cards")
    expect listed.text_at("items.0.prompt") == "Hold short"
    expect marks(ann, listed.int_at("items.0.id")) == [true, false]

    // That an edit is undone comes before any later edit.
    _ = ida.patch("/phrases/{taught.id}", "\{}")
    for id in 1..=6 { expect is_refused(school.undo(id), "not_undoable") }
  })
}

const wilco: Str = `{"text":"Wilco","meaning":"Will comply"}`

test "undoing a merge parts the duplicates' reviews, and gives each those of the merged card" {
  with_server(() => {
    school = new_school()
    ann = school.ann.client
    (a, b) = (school.teach(wilco), school.teach(wilco.replace("Wilco", "WILCO")))
    _ = answer(ann, a.card("meaning"), "Will comply")
    _ = answer(ann, b.card("meaning"), "No idea")
    merged = school.merge([a.id, b.id], wilco)
    _ = answer(ann, meaning_card(merged), "Will comply")

    undone = school.undo_of(merged)
    expect undone.json_at("phrases.0.deck_ids") == "[{a.deck}]"
    expect undone.json_at("phrases.1.deck_ids") == "[{b.deck}]"
    expect undone.json_at("histories.1.from_card_ids")
      == "[{b.card("meaning")},{meaning_card(merged)}]"
    expect undone.json_at("ended_card_ids") == "[]" and school.revisits().json_at("items") == "[]"
    (first, second) = (meaning_card(undone, 0), meaning_card(undone, 1))
    expect review_ids(ann, first) == [1, 3] and level(ann, first) == 1
    expect review_ids(ann, second) == [2, 3] and level(ann, second) == 0

    late = answer(ann, meaning_card(merged), "Will comply")
    expect late.status() == 201 and late.int_at("schedules.size") == 2
    expect review_ids(ann, meaning_card(school.merge([a.id, b.id], wilco))) == [1, 2, 3, 4]
  })
}

test "a late answer to one duplicate comes back with that one alone" {
  with_server(() => {
    school = new_school()
    (ann, a, b) = (school.ann.client, school.teach(wilco), school.teach(wilco))
    merged = school.merge([a.id, b.id], wilco)
    _ = answer(ann, b.card("meaning"), "Will comply")
    undone = school.undo_of(merged)
    expect answer(ann, b.card("meaning"), "No idea").int_at("schedules.size") == 1
    expect marks(ann, meaning_card(undone, 0)).is_empty()
    expect marks(ann, meaning_card(undone, 1)) == [true, false]
  })
}

test "undoing a split brings together the answers to the parts that carried a card on" {
  with_server(() => {
    school = new_school()
    (ida, ann, whole) = (school.ida, school.ann.client, school.teach(hold))
    _ = answer(ann, whole.card("meaning"), "Stop")
    _ = answer(ann, whole.card("reply"), "Holding")
    parts = school.split(whole.id, [taxiing, flying])
    _ = answer(ann, meaning_card(parts, 1), "Circle")
    _ = answer(ann, card_in(parts.json_at("phrases.1"), "reply"), "No idea")
    _ = answer(ann, card_in(parts.json_at("phrases.0"), "reply"), "Holding")

    undone = school.undo_of(parts)
    (meaning, reply) = (meaning_card(undone), card_in(undone.json_at("phrases.0"), "reply"))
    expect marks(ann, meaning) == [true] and level(ann, meaning) == 1
    expect marks(ann, reply) == [true, false, true] and level(ann, reply) == 0
    expect undone.json_at("ended_card_ids") == "[{meaning_card(parts, 1)}]"
    expect school.revisits().json_at("items") == "[]"
    expect not ida.get("/phrases/{whole.id}").contains("replaced_by")
    for at in 0..2 {
      path = "/phrases/{parts.int_at("phrases.{at}.id")}"
      expect ida.get(path).json_at("replaced_by") == "[{whole.id}]"
      expect ida.get(path).json_at("deck_ids") == "[]" and ida.get(path).json_at("cards") == "[]"
      expect is_refused(ida.patch(path, "\{}"), "phrase_replaced")
    }
  })
}

test "a deck gets back the phrases that it had, or all of them, if it has one that the edit left" {
  with_server(() => {
    school = new_school()
    ida = school.ida
    (p, q) = (ida.post("/phrases", wilco).int_at("id"), ida.post("/phrases", wilco).int_at("id"))
    for id in [p, p, q] { _ = scene.new_deck(ida, [id]) }
    merged = school.merge([p, q], wilco)
    _ = ida.delete("/decks/2/phrases/{merged.int_at("phrases.0.id")}")
    _ = scene.new_deck(ida, [merged.int_at("phrases.0.id")])

    undone = school.undo_of(merged)
    expect undone.json_at("phrases.0.deck_ids") == "[1,4]"
    expect undone.json_at("phrases.1.deck_ids") == "[3,4]"
  })
}

test "a phrase that comes back still replaces the one that it was split from" {
  with_server(() => {
    school = new_school()
    _ = school.split(school.teach(hold).id, [taxiing, flying])
    _ = school.undo_of(school.merge([2, 3], hold))
    for id in [1, 4] {
      expect school.ida.get("/phrases/{id}").json_at("replaced_by") == "[2,3]"
    }
  })
}

test "a merge can be undone once the fix that followed it has been" {
  with_server(() => {
    school = new_school()
    (ann, a, b) = (
      school.ann.client,
      school.teach(with_meaning("take off")),
      school.teach(with_meaning("takeoff")),
    )
    _ = answer(ann, a.card("meaning"), "take off")
    _ = answer(ann, b.card("meaning"), "takeoff")
    merged = school.merge([a.id, b.id], with_meaning("take-off"))
    fixed = school.ida.patch("/phrases/{merged.int_at("phrases.0.id")}", with_meaning("takeoff"))
    expect review_ids(ann, meaning_card(fixed)).is_empty()

    expect is_refused(school.undo_of(merged), "edited_since")
    unfixed = school.undo_of(fixed)
    expect unfixed.text_at("phrases.0.cards.0.answer") == "take-off"
    expect review_ids(ann, meaning_card(unfixed)) == [1, 2]
    unmerged = school.undo_of(merged)
    expect review_ids(ann, meaning_card(unmerged, 0)) == [1]
    expect review_ids(ann, meaning_card(unmerged, 1)) == [2]

    // It doesn't remember "takeoff", which would end its history at any edit.
    expect review_ids(ann, meaning_card(school.ida.patch("/phrases/{a.id}", "\{}"))) == [1]
  })
}

// ## Answers that drift

test "a review that an undo keeps never goes on to count toward another answer" {
  (first, second) = (each(Rewording.all), each(Rewording.all))
  with_server(() => {
    school = new_school()
    for (meaning, kept) in [("a part", 0), ("Apart!", 1)] {
      (ann, taught) = (school.ann.client, school.teach(with_meaning("a-part")))

      // "apart" is only the answer in between two edits.
      outer = school.reword_by(first, taught.id, "A-part")
      middle = school.reword_by(second, outer.int_at("phrases.0.id"), "apart")
      _ = answer(ann, meaning_card(middle), "apart")
      inner = school.reword_by(:fix, middle.int_at("phrases.0.id"), "a-part")
      for edited in [inner, middle, outer] {
        expect marks(ann, meaning_card(school.undo_of(edited))) == [true]
      }

      expect marks(ann, meaning_card(school.reword_by(:fix, taught.id, meaning))).size == kept
    }
  })
}

test "an undo doesn't forget the answer that it took away" {
  kind = each(Rewording.all)
  with_server(() => {
    school = new_school()
    for (was_undone, kept) in [(false, 1), (true, 0)] {
      (ann, taught) = (school.ann.client, school.teach(with_meaning("take-off")))
      _ = answer(ann, taught.card("meaning"), "take-off")
      if was_undone {
        expect school.undo_of(school.reword_by(kind, taught.id, "takeoff")).status() == 200
      }

      expect marks(ann, meaning_card(school.reword_by(:fix, taught.id, "take off"))).size == kept
    }
  })
}

test "a card that comes back remembers its own earlier answers, and not a duplicate's" {
  (own, duplicate, kept) = each(("a-part", "apart", 1), ("apart", "a-part", 0))
  with_server(() => {
    school = new_school()
    (ann, a, b) =
      (school.ann.client, school.teach(with_meaning(own)), school.teach(with_meaning(duplicate)))
    _ = answer(ann, a.card("meaning"), own)
    _ = school.reword_by(:fix, a.id, "a-part")
    _ = school.undo_of(school.merge([a.id, b.id], with_meaning("a-part")))
    expect marks(ann, meaning_card(school.reword_by(:fix, a.id, "a part"))).size == kept
  })
}

// ## At the same time

test "answers that race an undo are each in the history once, and in its schedule" {
  kind = each(Rewording.all)
  with_server(() => {
    school = new_school()
    (ann, taught) = (school.ann.client, school.teach(with_meaning("Go")))
    edited = school.reword_by(kind, taught.id, "GO!")
    (undone, old_card, new_card) = simulate(
      only: [],
      () => tasks.all(
        () => school.undo_of(edited),
        () => answer(ann, taught.card("meaning"), "Go").status(),
        () => answer(ann, meaning_card(edited), "No idea").status(),
      ),
    )
    expect (old_card, new_card) == (201, 201)
    expect review_ids(ann, meaning_card(undone)).sorted() == [1, 2]
    expect level(ann, meaning_card(undone)) == 0
  })
}

test "of two undos and a later edit at once, only one undo is made, and none after the edit" {
  with_server(() => {
    school = new_school()
    merged = school.merge([school.teach(wilco).id, school.teach(wilco).id], wilco)
    statuses = simulate(
      only: [],
      () => tasks.all(
        () => school.undo_of(merged).status(),
        () => school.undo_of(merged).status(),
        () => school.ida.patch("/phrases/3", typo).status(),
      ),
    )
    expect [statuses.0, statuses.1, statuses.2].sorted() == [200, 409, 409]
    expect school.ida.get("/edits").int_at("items.size") == 2
  })
}

test "whatever fails, an undo that's retried is made once and in full" {
  set_time_limit(5m)
  with_server(() => {
    var school = new_school()
    (ann, a, b) = (school.ann.client, school.teach(wilco), school.teach(wilco))
    _ = answer(ann, a.card("meaning"), "Will comply")
    merged = school.merge([a.id, b.id], wilco)
    _ = answer(ann, meaning_card(merged), "No idea")
    school.ida = school.ida.with_header("idempotency-key", "k")
    _ = simulate(() => school.undo_of(merged))
    undone = school.undo_of(merged)
    expect marks(ann, meaning_card(undone, 0)) == [true, false]
    expect marks(ann, meaning_card(undone, 1)) == [false]
    expect ann.get("/cards").int_at("items.size") == 2
    expect school.ida.get("/edits").int_at("items.size") == 2
  })
}
