import keys
import server/access_test { Customer }
import server/scenarios { TestClient }
import server/two_worlds
import ./scene { add_person, answer, new_school, with_server }
import ./wordings { roger }

with scenarios
with Keys, KeyChecks = scene.server_keys()

test "classmates share a card, but not its history or its schedule" {
  with_server(() => {
    school = new_school()
    bo = add_person("bo", "trainee")
    _ = school.ida.put("/classes/{school.class}/trainees/{bo.id}", "")
    card = school.teach(roger).card("meaning")
    _ = answer(school.ann.client, card, "Received")
    expect scene.marks(bo.client, card).is_empty()
      and not bo.client.get("/cards").contains("due_at")
    expect answer(bo.client, card, "No idea").int_at("schedules.size") == 1
    expect school.ann.client.get("/cards").int_at("items.0.level") == 1
  })
}

test "a classmate can't tell that a trainee has answered, even after a split, a merge and an undo" {
  set_time_limit(5m)
  two_worlds.run(with_server, worlds => {
    school = new_school()
    (ann, bo) = (school.ann.client, add_person("bo", "trainee"))
    _ = school.ida.put("/classes/{school.class}/trainees/{bo.id}", "")
    taught = school.teach(roger)
    card = taught.card("meaning")
    _ = answer(bo.client, card, "Received")
    _ = worlds.secretly(owner: ann, outsiders: [bo.client], () => answer(ann, card, "No idea"))

    _ = bo.client.get("/cards?due=true")
    parts = school.split(taught.id, [roger, `{"text":"Copied","meaning":"Received"}`])
    _ = bo.client.get("/cards")
    merged = school.merge([parts.int_at("phrases.0.id"), parts.int_at("phrases.1.id")], roger)
    _ = answer(bo.client, card, "Received")
    _ = bo.client.get("/cards")
    _ = school.undo(merged.int_at("edit.id"))
    worlds.also_get(["/cards?due=true", "/cards?limit=1"])
  })
}

// Each trainee is in a class of their own, and has answered a card.
fn set_up_trainee(name: Str) -> Customer {
  (ida, trainee) = (add_person("instructor", "instructor").client, add_person(name, "trainee"))
  school = scene.School { ida, class: scene.new_class(ida, [trainee]), ann: trainee }
  for _ in 0..2 {
    taught =
      school.teach(json.object().put("text", name).put("meaning", "{name}'s answer").finish())
    _ = answer(trainee.client, taught.shown.int_at("cards.0.id"), "No idea")
  }

  with_every_card =
    `{"text":"Hold short","context":"Taxi","meaning":"Stop","missing_word":"short","reply":"Wilco"}`
  id = ida.post("/phrases", with_every_card).int_at("id")
  _ = school.undo(ida.patch("/phrases/{id}", with_every_card).int_at("edit.id"))
  parts = school.split(id, [with_every_card, roger])
  _ = school.merge([parts.int_at("phrases.0.id"), parts.int_at("phrases.1.id")], with_every_card)
  _ = trainee.client.get("/cards?after={trainee.client.get("/cards?limit=1").text_at("next")}")
  Customer {
    people: [trainee.client],
    staff: [scene.admin(), ida],
    staff_only: [
      "/accounts/*", "/phrases/*", "/merges", "/edits/*", "/decks/*", "/classes/*", "/lessons/*",
    ],
  }
}

// This finds each route by itself, including any that's added later.
test "each route keeps trainees apart, and only studying is open to them" {
  set_time_limit(5m)
  access_test.run(with_server, set_up_trainee)
}
