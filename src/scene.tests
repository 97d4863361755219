// Helpers for the tests that run the real server beside an empty database, on a simulated network
// and clock.
import json
import keys { FakeKeys }
import server/db { Schema }
import server/scenarios { Reply, TestClient, as_user }
import server/test_db
import ./database
import ./main
import ./wordings { hold, with_meaning }

const admin_token: Str = "the admin's token for tests"

// The test database accepts any client, so its password is empty.
pub fn server_keys() -> FakeKeys {
  FakeKeys.with_keys([("DATABASE_URL", "".bytes), ("ADMIN_TOKEN", admin_token.bytes)])
}

pub fn with_server(scene: fn()) { test_db.run(main.main, database.Migrations.steps, scene) }

pub fn with_token(name: Str, token: Str) -> TestClient {
  as_user(name).with_header("authorization", "Bearer {token}")
}

pub fn admin() -> TestClient { with_token("admin", admin_token) }

pub data Person { id: Int, client: TestClient }

pub fn add_person(name: Str, role: Str) -> Person {
  body = json.object().put("name", name).put("role", role).finish()
  id = admin().post("/accounts", body).int_at("id")
  Person { id, client: with_token(name, admin().post("/accounts/{id}/token", "").text_at("token")) }
}

pub fn new_deck(instructor: TestClient, phrase_ids: [Int]) -> Int {
  id = instructor.post("/decks", `{"name":"A deck"}`).int_at("id")
  for phrase_id in phrase_ids {
    expect instructor.put("/decks/{id}/phrases/{phrase_id}", "").status() == 204
  }

  id
}

pub fn new_class(instructor: TestClient, trainees: [Person]) -> Int {
  id = instructor.post("/classes", `{"name":"A class"}`).int_at("id")
  for trainee in trainees {
    expect instructor.put("/classes/{id}/trainees/{trainee.id}", "").status() == 204
  }

  id
}

pub fn plan_lesson(instructor: TestClient, class_id: Int, deck_id: Int) -> Int {
  body = json.object().put("title", "A lesson").put("deck_id", deck_id).finish()
  instructor.post("/classes/{class_id}/lessons", body).int_at("id")
}

// An instructor, and a class with one trainee.
pub data School { ida: TestClient, ann: Person, class: Int }

pub fn new_school() -> School {
  (ida, ann) = (add_person("ida", "instructor").client, add_person("ann", "trainee"))
  School { class: new_class(ida, [ann]), ida, ann }
}

pub data Taught { id: Int, deck: Int, lesson: Int, shown: Reply }

// Adds a phrase in a deck of its own, and teaches that to the class.
pub fn School.teach(self, wording: Str) -> Taught {
  shown = @ida.post("/phrases", wording)
  deck = new_deck(@ida, [shown.int_at("id")])
  lesson = plan_lesson(@ida, @class, deck)
  expect @ida.post("/lessons/{lesson}/taught", "").status() == 200
  Taught { id: shown.int_at("id"), deck, lesson, shown }
}

pub fn Taught.card(self, kind: Str) -> Int { card_in(@shown.body, kind) }

pub fn card_in(phrase_json: Str, kind: Str) -> Int {
  for card in json.parse(phrase_json).at("cards").items() {
    if card.at("kind").text() == kind { return card.at("id").int() }
  }

  panic("the phrase has no such card")
}

pub fn answer(trainee: TestClient, card_id: Int, typed: Str) -> Reply {
  trainee.post("/cards/{card_id}/reviews", json.object().put("answer", typed).finish())
}

// Returns whether each review in the card's history was right.
pub fn marks(trainee: TestClient, card_id: Int) -> List<Bool> {
  shown = json.parse(trainee.get("/cards/{card_id}/reviews").body)
  shown.at("reviews").items().map(review => review.at("is_correct").bool())
}

pub fn School.merge(self, ids: [Int], into: Str) -> Reply {
  @ida.post("/merges", "\{\"phrase_ids\":{json.encode(ids)},\"into\":{into}}")
}

pub fn School.split(self, id: Int, into: [Str]) -> Reply {
  @ida.post("/phrases/{id}/split", "\{\"into\":[{into.join(",")}]}")
}

pub fn School.undo(self, edit_id: Int) -> Reply { @ida.post("/edits/{edit_id}/undo", "") }

pub type Rewording = fix | merge | split

// Gives a phrase this meaning by an edit of this kind. It's the first phrase in the reply.
pub fn School.reword_by(self, kind: Rewording, id: Int, meaning: Str) -> Reply {
  wording = with_meaning(meaning)
  match kind {
    :fix => @ida.patch("/phrases/{id}", wording)
    :merge => @merge([id, @ida.post("/phrases", hold).int_at("id")], wording)
    :split => @split(id, [wording, hold])
  }
}

pub fn School.revisits(self) -> Reply { @ida.get("/classes/{@class}/revisits") }

pub fn ids_in(page: Reply) -> List<Int> {
  json.parse(page.body).at("items").items().map(item => item.at("id").int())
}

pub fn School.revisit_ids(self) -> List<Int> { ids_in(@revisits()) }

// Returns one card as `GET /cards` shows it to the trainee.
pub fn listed_card(trainee: TestClient, card_id: Int) -> json.Doc {
  listed = json.parse(trainee.get("/cards").body)
  for card in listed.at("items").items() {
    if card.at("id").int() == card_id { return json.parse(card.json()) }
  }

  panic("the trainee has no such card")
}
