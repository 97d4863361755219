import json
import keys
import server/scenarios
import ./scene { new_deck, add_person, with_server }
import ./wordings { roger }

with scenarios
with Keys, KeyChecks = scene.server_keys()

test "a phrase can be in several decks, and is in each once" {
  with_server(() => {
    ida = add_person("ida", "instructor").client
    id = ida.post("/phrases", roger).int_at("id")
    (ground, tower) = (new_deck(ida, [id, id]), new_deck(ida, [id]))
    expect ida.get("/decks").int_at("items.size") == 2
    expect ida.get("/phrases/{id}").json_at("deck_ids") == "[{ground},{tower}]"
    expect ida.get("/phrases?deck_id={ground}").int_at("items.size") == 1

    expect ida.delete("/decks/{ground}/phrases/{id}").status() == 204
    expect ida.delete("/decks/{ground}/phrases/{id}").status() == 404
    expect ida.get("/phrases?deck_id={ground}").int_at("items.size") == 0
    expect ida.get("/phrases?deck_id={tower}").int_at("items.size") == 1

    expect ida.put("/decks/{ground}/phrases/99", "").status() == 404
    expect ida.put("/decks/99/phrases/{id}", "").status() == 404
  })
}

test "a deck's name has up to 100 characters, however many bytes they take" {
  with_server(() => {
    ida = add_person("ida", "instructor").client
    for (length, status) in [(100, 201), (101, 400)] {
      body = json.object().put("name", "é".repeat(length)).finish()
      expect ida.post("/decks", body).status() == status
    }
  })
}
