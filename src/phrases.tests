import json
import keys
import server/scenarios
import ./scene { add_person, with_server }
import ./wordings { line_up, roger }

with scenarios
with Keys, KeyChecks = scene.server_keys()

test "a phrase is saved with its cards, and found by its text" {
  with_server(() => {
    ida = add_person("ida", "instructor").client
    added = ida.post("/phrases", line_up)
    expect added.status() == 201 and added.int_at("cards.size") == 3
    expect added.text_at("cards.1.prompt") == "Line up and ____"
    expect ida.get("/phrases/{added.int_at("id")}").body == added.body
    expect ida.get("/phrases/99").status() == 404

    expect ida.post("/phrases", roger).int_at("cards.size") == 1
    expect ida.get("/phrases").int_at("items.size") == 2
    expect ida.get("/phrases?search=LINE").json_at("items") == "[{added.body}]"
    expect ida.get("/phrases?search=%25").int_at("items.size") == 0
  })
}

test "a phrase that can't make its cards is refused" {
  with_server(() => {
    ida = add_person("ida", "instructor").client
    for body in [
      `{"text":"Roger"}`,
      `{"text":"Roger","meaning":"?!"}`,
      `{"text":"Roger","meaning":"\u200b"}`,
      `{"text":"Roger","meaning":"\u2212\u02bc"}`,
      `{"text":"Roger - out","meaning":"Received","missing_word":"\u200b"}`,
      `{"text":"Roger","meaning":"Received","missing_word":"wilco"}`,
      `{"text":"Roger","meaning":"Received\u0000"}`,
    ] {
      expect ida.post("/phrases", body).status() == 400
    }

    expect ida.get("/phrases").int_at("items.size") == 0
  })
}

test "a meaning has up to 300 characters, however many bytes they take" {
  with_server(() => {
    ida = add_person("ida", "instructor").client
    for (length, status) in [(300, 201), (301, 400)] {
      body = json.object().put("text", "Hold").put("meaning", "é".repeat(length)).finish()
      expect ida.post("/phrases", body).status() == status
    }
  })
}
