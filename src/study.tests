import keys
import tasks
import server/scenarios { day, move_clock }
import ./scene { add_person, answer, new_class, new_deck, new_school, with_server }
import ./wordings { bare_hold, roger }

with scenarios
with Keys, KeyChecks = scene.server_keys()

test "a trainee has the cards of the lessons that their class has been taught" {
  with_server(() => {
    school = new_school()
    (ida, ann, bo) = (school.ida, school.ann.client, add_person("bo", "trainee").client)
    phrase = ida.post("/phrases", roger)
    card = phrase.int_at("cards.0.id")
    lesson = scene.plan_lesson(ida, school.class, new_deck(ida, [phrase.int_at("id")]))
    expect ann.get("/cards").int_at("items.size") == 0 and answer(ann, card, "x").status() == 404

    _ = ida.post("/lessons/{lesson}/taught", "")
    expect ann.get("/cards").json_at("items") == `[{"id":1,"kind":"meaning","prompt":"Roger"}]`
    expect bo.get("/cards").int_at("items.size") == 0 and answer(bo, card, "x").status() == 404
    expect bo.get("/cards/{card}/reviews").status() == 404
    expect answer(ida, card, "x").status() == 403

    // A history outlasts leaving the class.
    _ = answer(ann, card, "x")
    _ = ida.delete("/classes/{school.class}/trainees/{school.ann.id}")
    expect ann.get("/cards").int_at("items.size") == 0
    _ = ida.put("/classes/{school.class}/trainees/{school.ann.id}", "")
    expect scene.marks(ann, card) == [false]
  })
}

test "an answer is marked, and sets the next review" {
  with_server(() => {
    school = new_school()
    (ann, card) = (school.ann.client, school.teach(roger).card("meaning"))
    expect ann.get("/cards?due=true").int_at("items.size") == 1

    right = answer(ann, card, "received!")
    expect right.json_at("review.is_correct") == "true"
    expect right.is_time_near("schedules.0.due_at", day)
    expect ann.get("/cards?due=true").int_at("items.size") == 0

    move_clock(day)
    expect ann.get("/cards?due=true").int_at("items.size") == 1
    expect answer(ann, card, "Received").is_time_near("schedules.0.due_at", day * 2)

    wrong = answer(ann, card, "")
    expect wrong.text_at("expected_answer") == "Received"
    expect wrong.is_time_near("schedules.0.due_at", 10m)
    expect scene.marks(ann, card) == [true, true, false]
  })
}

test "cards are listed soonest first, and then those that are new" {
  with_server(() => {
    school = new_school()
    ann = school.ann.client
    ids = [0, 1, 2, 3].map(_ => school.teach(roger).card("meaning"))
    _ = answer(ann, ids[1], "Received")
    _ = answer(ann, ids[2], "No idea")
    var page = ann.get("/cards?limit=1")
    for id in [ids[2], ids[1], ids[0]] {
      expect page.int_at("items.0.id") == id
      page = ann.get("/cards?limit=1&after={page.text_at("next")}")
    }

    expect page.int_at("items.0.id") == ids[3]
  })
}

test "a card has one schedule, however many decks and classes include it" {
  with_server(() => {
    school = new_school()
    (ida, ann, taught) = (school.ida, school.ann.client, school.teach(roger))
    for class in [school.class, new_class(ida, [school.ann])] {
      _ = ida.post(
        "/lessons/{scene.plan_lesson(ida, class, new_deck(ida, [taught.id]))}/taught",
        "",
      )
    }

    _ = answer(ann, taught.card("meaning"), "Received")
    listed = ann.get("/cards")
    expect listed.int_at("items.size") == 1 and listed.int_at("items.0.level") == 1
  })
}

test "a trainee's answers at the same time all count" {
  with_server(() => {
    school = new_school()
    (ann, card) = (school.ann.client, school.teach(roger).card("meaning"))
    typed = ["No idea", "Received"]
    statuses =
      simulate(only: [], () => tasks.map_index(2, i => answer(ann, card, typed[i]).status()))
    expect statuses == [201, 201] and scene.marks(ann, card).size == 2
    expect ann.get("/cards").int_at("items.0.level") == 0
  })
}

test "a retry doesn't add a second review, even if a reply is lost" {
  with_server(() => {
    school = new_school()
    card = school.teach(roger).card("meaning")
    ann = school.ann.client.with_header("idempotency-key", "k")
    _ = simulate(only: [:lost_reply], () => answer(ann, card, "x"))
    expect answer(ann, card, "x").status() == 201
    expect scene.marks(ann, card) == [false]
  })
}

test "a card takes 100 answers a day" {
  with_server(() => {
    school = new_school()
    (ann, card) = (school.ann.client, school.teach(roger).card("meaning"))
    for _ in 0..100 { expect answer(ann, card, "x").status() == 201 }
    expect answer(ann, card, "x").status() == 429
    move_clock(day)
    expect answer(ann, card, "x").status() == 201
  })
}

test "a typed answer has up to 1,000 characters, however many bytes they take" {
  with_server(() => {
    school = new_school()
    (ann, card) = (school.ann.client, school.teach(bare_hold).card("meaning"))
    expect answer(ann, card, "é".repeat(1000)).status() == 201
    expect answer(ann, card, "é".repeat(1001)).status() == 400
    expect scene.marks(ann, card).size == 1
  })
}

test "a day's answers are counted through a fix that keeps the card, and afresh after a merge" {
  with_server(() => {
    school = new_school()
    (ann, a, b) = (school.ann.client, school.teach(bare_hold), school.teach(bare_hold))
    for _ in 0..100 {
      expect answer(ann, a.card("meaning"), "Stop").status() == 201
    }

    expect school.ida.patch("/phrases/{a.id}", `{"meaning":"STOP!"}`).status() == 200
    refused = answer(ann, a.card("meaning"), "Stop")
    expect refused.status() == 429 and refused.text_at("code") == "too_many_answers"

    merged = school.merge([a.id, b.id], bare_hold).int_at("phrases.0.cards.0.id")
    expect answer(ann, merged, "Stop").status() == 201
    expect scene.marks(ann, merged).size == 101
  })
}
