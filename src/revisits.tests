import keys
import server/scenarios
import ./scene { new_class, new_school, plan_lesson, with_server }
import ./wordings { bare_hold }

with scenarios
with Keys, KeyChecks = scene.server_keys()

const roger_out: Str = `{"text":"Roger","meaning":"Received","reply":"Out"}`
const copied_out: Str = `{"text":"Copied","meaning":"Understood","reply":"Out"}`

test "a changed answer reopens the lessons that taught it, until each is taught again" {
  with_server(() => {
    school = new_school()
    (ida, taught, _) = (school.ida, school.teach(roger_out), school.teach(copied_out))
    _ = plan_lesson(ida, school.class, taught.deck)
    other_class = new_class(ida, [])
    other_lesson = plan_lesson(ida, other_class, taught.deck)
    _ = ida.post("/lessons/{other_lesson}/taught", "")

    tidied = ida.patch("/phrases/{taught.id}", `{"text":"Roger that","meaning":"received."}`)
    expect tidied.json_at("lessons_to_revisit") == "[]" and school.revisit_ids().is_empty()

    fixed = ida.patch("/phrases/{taught.id}", `{"meaning":"I have received it all"}`)
    expect fixed.int_at("lessons_to_revisit.size") == 2 and school.revisit_ids() == [taught.lesson]
    listed = school.revisits()
    expect listed.json_at("items.0.edits") == "[{fixed.json_at("edit")}]"
    expect listed.int_at("items.0.untaught_cards") == 1
    expect ida.get("/lessons/{taught.lesson}/untaught-cards").json_at("items")
      == "[{fixed.json_at("phrases.0.cards.0")}]"

    _ = ida.post("/lessons/{taught.lesson}/taught", "")
    expect school.revisit_ids().is_empty()
    expect ida.get("/classes/{other_class}/revisits").int_at("items.0.id") == other_lesson
  })
}

test "revisits come in pages, which skip a lesson that has been taught again" {
  with_server(() => {
    school = new_school()
    (ida, taught) = (school.ida, school.teach(bare_hold))
    for _ in 0..2 {
      _ = ida.post("/lessons/{plan_lesson(ida, school.class, taught.deck)}/taught", "")
    }

    fixed = ida.patch("/phrases/{taught.id}", `{"meaning":"Wait"}`)
    _ = ida.post("/lessons/2/taught", "")

    first = ida.get("/classes/{school.class}/revisits?limit=1")
    last = ida.get("/classes/{school.class}/revisits?limit=1&after={first.text_at("next")}")
    expect json.parse(last.body).at("next").opt_text() is none
    for (page, lesson) in [(first, 1), (last, 3)] {
      expect page.int_at("items.size") == 1 and page.int_at("items.0.id") == lesson
      expect page.int_at("items.0.untaught_cards") == 1
      expect page.json_at("items.0.edits") == "[{fixed.json_at("edit")}]"
    }

    expect ida.get("/classes/99/revisits").status() == 404
    expect ida.get("/lessons/99/untaught-cards").status() == 404
  })
}

test "a merge reopens only the lesson whose answer gave way" {
  with_server(() => {
    school = new_school()
    (a, b) = (school.teach(roger_out), school.teach(copied_out))
    merged = school.merge([a.id, b.id], roger_out)
    expect merged.int_at("lessons_to_revisit.0.lesson_id") == b.lesson
    expect school.revisit_ids() == [b.lesson]
  })
}

test "a later edit doesn't hide the one that changed the answer" {
  with_server(() => {
    school = new_school()
    (a, b) = (school.teach(roger_out), school.teach(copied_out))
    _ = school.ida.patch("/phrases/{a.id}", `{"meaning":"Understood"}`)
    merged = school.merge([a.id, b.id], copied_out)
    listed = school.revisits()
    expect school.revisit_ids() == [a.lesson] and listed.int_at("items.0.edits.size") == 2
    expect listed.text_at("items.0.edits.0.kind") == "fix"

    // Edits from before a lesson was last taught aren't blamed.
    _ = school.ida.post("/lessons/{a.lesson}/taught", "")
    _ = school.ida.put(
      "/decks/{school.teach(roger_out).deck}/phrases/{merged.int_at("phrases.0.id")}",
      "",
    )
    expect school.revisits().json_at("items.0.edits") == "[]"
  })
}

test "correcting a new answer doesn't hide the edit that brought it in" {
  with_server(() => {
    school = new_school()
    (path, jo) =
      ("/phrases/{school.teach(roger_out).id}", scene.add_person("jo", "instructor").client)
    changed = school.ida.patch(path, `{"meaning":"Understod"}`)
    corrected = jo.patch(path, `{"meaning":"Understood"}`)
    expect school.revisits().json_at("items.0.edits")
      == "[{changed.json_at("edit")},{corrected.json_at("edit")}]"
  })
}

test "an edit isn't blamed if the lesson was whole again after it" {
  with_server(() => {
    school = new_school()
    (a, b) = (school.teach(roger_out), school.teach(copied_out))
    _ = school.ida.patch("/phrases/{b.id}", `{"meaning":"Received"}`)
    id = school.merge([a.id, b.id], roger_out).int_at("phrases.0.id")
    fixed = school.ida.patch("/phrases/{id}", `{"meaning":"Heard"}`)
    listed = school.revisits()
    expect listed.json_at("items.0.edits") == "[{fixed.json_at("edit")}]"
    expect listed.int_at("items.1.edits.size") == 3
  })
}

test "a split reopens a lesson for its new meaning, unless that leaves the deck" {
  with_server(() => {
    school = new_school()
    taught = school.teach(roger_out)
    parts = school.split(taught.id, [roger_out, copied_out])
    untaught_cards = school.ida.get("/lessons/{taught.lesson}/untaught-cards")
    expect school.revisit_ids() == [taught.lesson] and untaught_cards.int_at("items.size") == 1
    expect untaught_cards.text_at("items.0.answer") == "Understood"

    _ = school.ida.delete("/decks/{taught.deck}/phrases/{parts.int_at("phrases.1.id")}")
    expect school.revisit_ids().is_empty()
  })
}

test "an undo doesn't hide the edit that changed the answer of a card that comes back" {
  with_server(() => {
    school = new_school()
    (ida, taught) = (school.ida, school.teach(roger_out))
    changed = ida.patch("/phrases/{taught.id}", `{"reply":"Over"}`)
    removed = ida.patch("/phrases/{taught.id}", `{"reply":null}`)
    expect school.revisit_ids().is_empty()

    undone = school.undo(removed.int_at("edit.id"))
    expect school.revisits().json_at("items.0.edits")
      == "[{changed.json_at("edit")},{undone.json_at("edit")}]"
  })
}

test "a lesson that taught a merged card covers each duplicate, but one duplicate's covers no other" {
  with_server(() => {
    school = new_school()
    (ida, a, b) = (school.ida, school.teach(roger_out), school.teach(roger_out))
    merged = school.merge([a.id, b.id], roger_out)
    _ = ida.post("/lessons/{a.lesson}/taught", "")
    _ = school.undo(merged.int_at("edit.id"))
    expect school.revisit_ids().is_empty()

    _ = ida.put("/decks/{a.deck}/phrases/{b.id}", "")
    _ = ida.put("/decks/{b.deck}/phrases/{a.id}", "")
    expect school.revisit_ids() == [b.lesson]
  })
}
