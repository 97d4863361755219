// A split whose parts say which decks they go in.
import json
import keys
import tasks
import server/scenarios { Reply, TestClient }
import ./scene { School, answer, card_in, marks, new_deck, new_school, with_server }
import ./wordings { bare_hold, flying, hold, taxiing }

with scenarios
with Keys, KeyChecks = scene.server_keys()

// Adds this JSON to a wording, as its `deck_ids`.
fn in_decks(wording: Str, deck_ids: Str?) -> Text {
  "{wording.trim_suffix("}")},\"deck_ids\":{deck_ids else return wording}}"
}

data Classes { school: School, ann: TestClient, bo: TestClient }

// "Hold" is phrase 1, with cards 1 and 2, and is in decks 1 and 2. Lesson 1 has taught deck 1 to
// Ann's class, and lesson 2 deck 2 to Bo's. Each of them has answered both cards rightly. Deck 3 is
// empty.
fn two_classes() -> Classes {
  school = new_school()
  (ida, bo, whole) = (school.ida, scene.add_person("bo", "trainee"), school.teach(hold))
  lesson = scene.plan_lesson(ida, scene.new_class(ida, [bo]), new_deck(ida, [whole.id]))
  expect ida.post("/lessons/{lesson}/taught", "").status() == 200
  _ = new_deck(ida, [])
  for trainee in [school.ann, bo] {
    _ = answer(trainee.client, whole.card("meaning"), "Stop")
    _ = answer(trainee.client, whole.card("reply"), "Holding")
  }

  Classes { ann: school.ann.client, bo: bo.client, school }
}

// Splits "Hold" into Taxiing, which is phrase 2, and Flying, which is phrase 3.
fn Classes.split(self, taxiing_decks: Str?, flying_decks: Str?) -> Reply {
  @school.split(1, [in_decks(taxiing, taxiing_decks), in_decks(flying, flying_decks)])
}

fn Classes.observe(self) -> List<Text> {
  paths = ["/phrases", "/edits", "/classes/1/revisits", "/classes/2/revisits"]
  paths.map(path => @school.ida.get(path).body) + [@ann.get("/cards").body, @bo.get("/cards").body]
}

fn decks_in(edited: Reply) -> List<Text> {
  json.parse(edited.body).at("phrases").items().map(phrase => phrase.at("deck_ids").json())
}

fn lessons_in(edited: Reply) -> List<Int> {
  json.parse(edited.body).at("lessons_to_revisit").items().map(item => item.at("lesson_id").int())
}

// Each card's context, kind and level.
fn studied(trainee: TestClient) -> List<Text> {
  json.parse(trainee.get("/cards").body)
    .at("items")
    .items()
    .map(card => {
      level = card.at("level").opt_int().map(level => "{level}") else "new"
      "{card.at("context").opt_text() else "Hold"} {card.at("kind").text()} {level}"
    })
    .sorted()
}

const taxiing_cards: List<Text> = ["Taxiing meaning 1", "Taxiing reply 1"]
const flying_cards: List<Text> = ["Flying meaning new", "Flying reply 1"]

test "each class gets just the part for its deck, and another's history is kept for it" {
  with_server(() => {
    classes = two_classes()
    parts = classes.split("[1]", "[2]")
    expect parts.status() == 200 and decks_in(parts) == ["[1]", "[2]"] and lessons_in(parts) == [2]
    expect studied(classes.ann) == taxiing_cards and studied(classes.bo) == flying_cards
    flying_reply = card_in(parts.json_at("phrases.1"), "reply")
    expect answer(classes.ann, flying_reply, "Holding").status() == 404

    ida = classes.school.ida
    expect ida.put("/decks/1/phrases/3", "").status() == 204
    expect studied(classes.ann) == flying_cards + taxiing_cards
    expect marks(classes.ann, flying_reply) == [true]
    revisits = ida.get("/classes/1/revisits")
    expect revisits.int_at("items.0.id") == 1 and revisits.int_at("items.0.untaught_cards") == 1
  })
}

test "a part that names no decks goes in those of the old phrase, whatever another names" {
  unnamed: Str? = each(none, "null")
  with_server(() => {
    classes = two_classes()
    parts = classes.split(unnamed, "[2]")
    expect decks_in(parts) == ["[1,2]", "[2]"] and lessons_in(parts) == [2]
    expect studied(classes.ann) == taxiing_cards
    expect studied(classes.bo) == flying_cards + taxiing_cards
  })
}

test "a part may be in no deck, and a late answer doesn't show it" {
  with_server(() => {
    classes = two_classes()
    parts = classes.split("[2,1]", "[]")
    expect decks_in(parts) == ["[1,2]", "[]"] and lessons_in(parts).is_empty()
    late = answer(classes.ann, 2, "Holding")
    expect late.status() == 201 and late.int_at("schedules.size") == 1
    expect late.int_at("schedules.0.card_id") == card_in(parts.json_at("phrases.0"), "reply")
  })
}

test "a split that names no decks puts both parts in both" {
  with_server(() => {
    parts = two_classes().split(none, none)
    expect decks_in(parts) == ["[1,2]", "[1,2]"] and lessons_in(parts) == [1, 2]
  })
}

test "a part may go in a deck that didn't have the phrase, and one that's given none just loses it" {
  with_server(() => {
    classes = two_classes()
    ida = classes.school.ida
    expect ida.post("/lessons/{scene.plan_lesson(ida, 1, 3)}/taught", "").status() == 200
    parts = classes.split("[3]", "[]")
    expect decks_in(parts) == ["[3]", "[]"] and lessons_in(parts) == [3]
    expect ida.get("/classes/1/revisits").json_at("items.0.edits") == "[{parts.json_at("edit")}]"
    expect studied(classes.ann) == taxiing_cards and studied(classes.bo).is_empty()
    expect answer(classes.bo, 2, "Holding").text_at("code") == "card_retired"
  })
}

fn ids_up_to(last: Int) -> Text { json.encode(List.filled_by(last, at => at + 1)) }

test "a split with a bad list or an unknown deck is refused, and changes nothing" {
  with_server(() => {
    classes = two_classes()
    seen = classes.observe()
    for list in ["[2,2]", "[2,1,2]", "[99,99]", ids_up_to(101), "2", `["2"]`, "[null]", "[1.5]"] {
      expect classes.split("[1]", list).status() == 400
    }

    for list in ["[2,99]", "[0]", "[-1]", "[{Int.max_value()}]", ids_up_to(100)] {
      expect classes.split("[1]", list).status() == 404
      expect classes.split(list, none).status() == 404
    }

    expect classes.split(`[1],"decks":[1]`, "[2]").status() == 400
    expect classes.observe() == seen
    expect classes.school.ida.get("/edits").json_at("items") == "[]"
  })
}

const left: Str = `{"text":"Turn left","meaning":"To port","missing_word":"left"}`
const right: Str = `{"text":"Turn right","meaning":"To starboard","missing_word":"right"}`

test "parts have to differ wherever they go, and an unknown deck hides no other refusal" {
  deck_ids = each("[2]", "[99]")
  with_server(() => {
    classes = two_classes()
    for (first, second, code) in [
      (left, right, "parts_alike"),
      (hold, hold, "parts_alike"),
      (hold, `{"text":"a","meaning":"b","missing_word":"c"}`, "word_not_in_text"),
    ] {
      refused = classes.school.split(1, [in_decks(second, deck_ids), in_decks(first, "[1]")])
      expect refused.status() == 400 and refused.text_at("code") == code
    }

    invisible = `{"text":"a","meaning":"\u00ad"}`
    expect classes.school.split(1, [in_decks(hold, deck_ids), invisible]).status() == 400
    expect classes.split(none, none).status() == 200
    expect classes.split("[1]", deck_ids).status() == 409
  })
}

test "an unknown deck is found before a NUL character, which only the database refuses" {
  with_server(() => {
    school = new_school()
    whole = school.teach(bare_hold)
    with_nul = `{"text":"Hold","context":"Flying","meaning":"Circle\u0000"}`
    for (deck, status) in [(99, 404), (whole.deck, 400)] {
      expect school.split(whole.id, [in_decks(taxiing, "[{deck}]"), with_nul]).status() == status
      expect school.ida.get("/edits").json_at("items") == "[]"
      expect not school.ida.get("/phrases/{whole.id}").contains("replaced_by")
    }
  })
}

test "adding, fixing and merging don't take decks" {
  with_server(() => {
    school = new_school()
    (a, b) = (school.teach(hold), school.teach(hold))
    for deck_ids in ["[1]", "[]", "null"] {
      wording = in_decks(hold, deck_ids)
      expect school.merge([a.id, b.id], wording).status() == 400
      expect school.ida.post("/phrases", wording).status() == 400
      expect school.ida.patch("/phrases/{a.id}", wording).status() == 400
    }
  })
}

// ## Undoing

test "a split that's undone at once leaves every deck as it was, whichever it named" {
  lists: List<Text?> = [none, "[]", "[1]", "[3]", "[2,3]"]
  taxiing_decks = each(lists)
  with_server(() => {
    classes = two_classes()
    (school, cards) = (classes.school, studied(classes.ann))
    for flying_decks in lists {
      undone = school.undo(classes.split(taxiing_decks, flying_decks).int_at("edit.id"))
      expect decks_in(undone) == ["[1,2]"] and lessons_in(undone).is_empty()
      expect studied(classes.ann) == cards and studied(classes.bo) == cards
      expect school.ida.get("/phrases?deck_id=3").json_at("items") == "[]"
    }
  })
}

test "an undo follows what has been done to a deck since the split" {
  // Deck 1 had "Hold" and gets Taxiing, deck 2 had it and gets nothing, and deck 3 only gets parts.
  (flying_decks, added, removed, expected) = each(
    ("[]", "", "/decks/1/phrases/2", "[2]"),
    ("[]", "/decks/2/phrases/3", "", "[1,2]"),
    ("[]", "/decks/2/phrases/3", "/decks/2/phrases/3", "[1,2]"),
    ("[]", "/decks/3/phrases/3", "", "[1,2,3]"),
    ("[]", "/decks/3/phrases/3", "/decks/3/phrases/2", "[1,2,3]"),
    ("[3]", "", "/decks/3/phrases/2", "[1,2]"),
  )
  with_server(() => {
    classes = two_classes()
    ida = classes.school.ida
    expect classes.split("[1,3]", flying_decks).status() == 200
    if added != "" { expect ida.put(added, "").status() == 204 }
    if removed != "" { expect ida.delete(removed).status() == 204 }
    expect decks_in(classes.school.undo(1)) == [expected]
  })
}

test "a lesson that was taught again without the phrase needs a revisit once that's back" {
  with_server(() => {
    classes = two_classes()
    _ = classes.split("[1]", "[]")
    expect classes.school.ida.post("/lessons/2/taught", "").status() == 200
    expect lessons_in(classes.school.undo(1)) == [2]
    expect studied(classes.bo) == ["Hold meaning 1", "Hold reply 1"]
  })
}

test "a split's decks are put back after a later edit of its parts has been undone" {
  with_server(() => {
    classes = two_classes()
    school = classes.school
    _ = classes.split("[1]", "[3]")
    expect decks_in(school.merge([2, 3], hold)) == ["[1,3]"]
    expect decks_in(school.undo(2)) == ["[1]", "[3]"]
    expect decks_in(school.undo(1)) == ["[1,2]"]
  })
}

// ## At the same time

test "a class is never shown a part that's kept from it, even as the split is made" {
  with_server(() => {
    classes = two_classes()
    whole = studied(classes.ann)
    (parts, _, late) = simulate(
      only: [],
      () => tasks.all(
        () => classes.split("[1]", "[2]"),
        () => for _ in 0..4 {
          shown = studied(classes.ann)
          expect shown == whole or shown == taxiing_cards
        },
        () => answer(classes.bo, 2, "No idea"),
      ),
    )
    flying_reply = card_in(parts.json_at("phrases.1"), "reply")
    expect late.int_at("schedules.size") == 1
    expect [2, flying_reply].has(late.int_at("schedules.0.card_id"))
    expect studied(classes.bo) == ["Flying meaning new", "Flying reply 0"]
  })
}

test "a deck that gains a phrase as it's split gets no part that's named for other decks" {
  with_server(() => {
    classes = two_classes()
    (parts, included) = simulate(
      only: [],
      () => tasks.all(
        () => classes.split(none, "[2]"),
        () => classes.school.ida.put("/decks/3/phrases/1", "").status(),
      ),
    )
    expect included == 204 or included == 409
    decks = if included == 204 { "[1,2,3]" } else { "[1,2]" }
    expect decks_in(parts) == [decks, "[2]"] and decks_in(classes.school.undo(1)) == [decks]
  })
}
