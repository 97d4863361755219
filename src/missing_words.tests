// What the server shows a trainee of a missing-word card.
import json
import keys
import server/scenarios
import ./scene { School, answer, card_in, listed_card, marks, new_school, with_server }

with scenarios
with Keys, KeyChecks = scene.server_keys()

const told_to_hold: Str = """
  \{"text": "Hold short", "meaning": "Stop before", "missing_word": "hold",
    "context": "Told to HOLD, at a holding point"}
  """

test "the missing word is blanked in its own card's context, and nowhere else" {
  with_server(() => {
    school = new_school()
    (ann, taught) = (school.ann.client, school.teach(told_to_hold))
    card = listed_card(ann, taught.card("missing_word"))
    expect card.at("prompt").text() == "____ short"
    expect card.at("context").text() == "Told to ____, at a holding point"

    written = "Told to HOLD, at a holding point"
    expect listed_card(ann, taught.card("meaning")).at("context").text() == written
    expect school.ida.get("/phrases/{taught.id}").text_at("context") == written
  })
}

test "a context's blanks follow a fix, and a card keeps its history through one" {
  with_server(() => {
    school = new_school()
    (ann, taught) = (school.ann.client, school.teach(told_to_hold))
    (id, path) = (taught.card("missing_word"), "/phrases/{taught.id}")
    marked = answer(ann, id, "hold")

    expect school.ida.patch(path, `{"context":"Hold"}`).status() == 200
    card = listed_card(ann, id)
    expect card.at("context").text() == "____"
    expect card.at("level").int() == 1 and marks(ann, id) == [true]
    expect card.at("due_at").text() == marked.text_at("schedules.0.due_at")

    fixed = school.ida.patch(path, `{"missing_word":"short"}`)
    new_card = listed_card(ann, card_in(fixed.json_at("phrases.0"), "missing_word"))
    expect new_card.at("prompt").text() == "Hold ____" and new_card.at("context").text() == "Hold"
  })
}

// Returns the prompt and the context of a phrase's missing-word card.
fn missing_word_card(school: School, text: Str, word: Str, context: Str) -> (Text, Text) {
  wording = json.object().put("text", text).put("meaning", "It").put("missing_word", word)
  taught = school.teach(wording.put("context", context).finish())
  expect listed_card(school.ann.client, taught.card("meaning")).at("context").text() == context
  card = listed_card(school.ann.client, taught.card("missing_word"))
  (card.at("prompt").text(), card.at("context").text())
}

test "a missing number is blanked beside a letter, a symbol or a mark" {
  with_server(() => {
    school = new_school()
    codes = "Codes 7500/7600/7700, emergency (code)—7700"
    expect missing_word_card(school, "Squawk 7700", "7700", codes)
      == ("Squawk ____", "Codes 7500/7600/____, emergency (code)—____")
    expect missing_word_card(school, "Fly 270", "270", "Heading 270°, FL270").1
      == "Heading ____°, FL____"
    expect missing_word_card(school, "Runway 27 of 09/27", "27", "27L, -27, 1027, 27.5 or 27,000")
      == ("Runway ____ of 09/____", "____L, -____, 1027, 27.5 or 27,000")
    expect missing_word_card(school, "Climb 3000", "3000", "At 3,000ft").1 == "At ____ft"
    expect missing_word_card(school, "Now hold", "hold", "It holds").1 == "It holds"
    expect missing_word_card(school, "Of 090,180,270 fly 270", "270", "West").0
      == "Of 090,180,____ fly ____"
    expect missing_word_card(school, "Fly heading 180", "180", "One of 090,180,270").1
      == "One of 090,____,270"
  })
}

test "the start of a list with no spaces is read as one number, until the context is fixed" {
  with_server(() => {
    school = new_school()
    taught = school.teach(
      `{"text":"Heading 300","meaning":"North-west","missing_word":"300","context":"250,300,1013"}`
    )
    (ann, id, path) = (school.ann.client, taught.card("missing_word"), "/phrases/{taught.id}")
    expect listed_card(ann, id).at("context").text() == "250,300,1013"
    expect answer(ann, id, "300").status() == 201

    _ = school.ida.patch(path, `{"context":"250, 300, 1013"}`)
    expect listed_card(ann, id).at("context").text() == "250, ____, 1013"
    _ = school.ida.patch(path, `{"context":null}`)
    expect listed_card(ann, id).at("context").opt_text() is none
    expect marks(ann, id) == [true]
  })
}
