import keys
import server/scenarios
import ./scene { add_person, new_class, new_deck, with_server }

with scenarios
with Keys, KeyChecks = scene.server_keys()

test "trainees join and leave a class" {
  with_server(() => {
    (ida, ann) = (add_person("ida", "instructor"), add_person("ann", "trainee"))
    class = new_class(ida.client, [ann, ann])
    expect ida.client.get("/classes").int_at("items.size") == 1
    enrolled = ida.client.get("/classes/{class}/trainees")
    expect enrolled.int_at("items.size") == 1 and enrolled.text_at("items.0.name") == "ann"
    expect ida.client.put("/classes/{class}/trainees/{ida.id}", "").status() == 404
    expect ida.client.put("/classes/99/trainees/{ann.id}", "").status() == 404
    expect ida.client.delete("/classes/{class}/trainees/{ann.id}").status() == 204
    expect ida.client.get("/classes/{class}/trainees").int_at("items.size") == 0
  })
}

test "a lesson is planned, and then taught" {
  with_server(() => {
    ida = add_person("ida", "instructor").client
    (class, other, deck) = (new_class(ida, []), new_class(ida, []), new_deck(ida, []))
    expect ida.post("/classes/{class}/lessons", `{"title":"Taxi","deck_id":99}`).status() == 404
    id = scene.plan_lesson(ida, class, deck)
    expect not ida.get("/classes/{class}/lessons").contains("taught_at")
    expect ida.post("/lessons/{id}/taught", "").status() == 200
    expect ida.get("/classes/{class}/lessons").is_time_near("items.0.taught_at", 0s)
    expect ida.get("/classes/{other}/lessons").int_at("items.size") == 0
    expect ida.post("/lessons/99/taught", "").status() == 404
  })
}
