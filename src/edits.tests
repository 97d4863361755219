import keys
import server/scenarios
import ./scene { answer, card_in, marks, new_school, with_server }

with scenarios
with Keys, KeyChecks = scene.server_keys()

const line_up: Str =
  `{"text":"Line up and wait","meaning":"Enter the runway","missing_word":"wait","reply":"Wilco"}`

test "a fix to case, punctuation or the prompt keeps every history" {
  with_server(() => {
    school = new_school()
    (ann, taught) = (school.ann.client, school.teach(line_up))
    _ = answer(ann, taught.card("meaning"), "Enter the runway")
    schedule = ann.get("/cards").text_at("items.0.due_at")

    fixed = school.ida.patch(
      "/phrases/{taught.id}",
      `{"text":"Runway 27, line up and wait","meaning":"enter the RUNWAY."}`,
    )
    expect fixed.json_at("ended_card_ids") == "[]"
    expect fixed.json_at("histories.0") == `{"card_id":1,"from_card_ids":[1]}`
    expect fixed.text_at("phrases.0.cards.0.answer") == "enter the RUNWAY."
    listed = ann.get("/cards")
    expect listed.text_at("items.0.due_at") == schedule
    expect listed.text_at("items.1.prompt") == "Runway 27, line up and ____"
    expect marks(ann, taught.card("meaning")) == [true]
  })
}

test "a card whose answer is changed starts afresh, even if it's changed back" {
  with_server(() => {
    school = new_school()
    (ann, taught) = (school.ann.client, school.teach(line_up))
    (meaning, reply) = (taught.card("meaning"), taught.card("reply"))
    _ = answer(ann, meaning, "Enter the runway")
    _ = answer(ann, reply, "Wilco")

    fixed = school.ida.patch("/phrases/{taught.id}", `{"reply":"Lining up"}`)
    expect fixed.json_at("ended_card_ids") == "[{reply}]"
    expect marks(ann, card_in(fixed.json_at("phrases.0"), "reply")).is_empty()
    expect marks(ann, meaning) == [true]
    expect ann.get("/cards").int_at("items.size") == 3
    expect ann.get("/cards?due=true").int_at("items.size") == 2

    // The old card can be looked back on, but not answered.
    expect answer(ann, reply, "Wilco").status() == 409 and marks(ann, reply) == [true]

    undone = school.ida.patch("/phrases/{taught.id}", `{"reply":"Wilco"}`)
    expect marks(ann, card_in(undone.json_at("phrases.0"), "reply")).is_empty()
  })
}

test "a fix can take a card away, and one that's refused changes nothing" {
  with_server(() => {
    school = new_school()
    taught = school.teach(line_up)
    path = "/phrases/{taught.id}"
    shown = school.ida.get(path).body
    for body in [`{"text":"Line up"}`, `{"meaning":null}`, `{"reply":"..."}`] {
      expect school.ida.patch(path, body).status() == 400
    }

    expect school.ida.patch("/phrases/99", "\{}").status() == 404
    expect school.ida.get(path).body == shown
    expect school.ida.patch(path, `{"reply":null}`).int_at("phrases.0.cards.size") == 2
    expect school.ann.client.get("/cards").int_at("items.size") == 2
  })
}
