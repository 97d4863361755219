import keys
import server/scenarios
import ./scene { new_deck, add_person, with_server }

with scenarios
with Keys, KeyChecks = scene.server_keys()

test "a phrase can be in several decks, and is in each once" {
  with_server(() => {
    ida = add_person("ida", "instructor").client
    roger = ida.post("/phrases", `{"text":"Roger","meaning":"Received"}`).int_at("id")
    (ground, tower) = (new_deck(ida, [roger, roger]), new_deck(ida, [roger]))
    expect ida.get("/decks").int_at("items.size") == 2
    expect ida.get("/phrases/{roger}").json_at("deck_ids") == "[{ground},{tower}]"
    expect ida.get("/phrases?deck_id={ground}").int_at("items.size") == 1

    expect ida.delete("/decks/{ground}/phrases/{roger}").status() == 204
    expect ida.delete("/decks/{ground}/phrases/{roger}").status() == 404
    expect ida.get("/phrases?deck_id={ground}").int_at("items.size") == 0
    expect ida.get("/phrases?deck_id={tower}").int_at("items.size") == 1

    expect ida.put("/decks/{ground}/phrases/99", "").status() == 404
    expect ida.put("/decks/99/phrases/{roger}", "").status() == 404
  })
}
