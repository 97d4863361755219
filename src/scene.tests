// Helpers for the tests that run the real server beside an empty database, on a simulated network
// and clock.
import json
import keys { FakeKeys }
import server/db { Schema }
import server/scenarios { TestClient, as_user }
import server/test_db
import ./database
import ./main

const admin_token: Str = "the admin's token for tests"

// The test database accepts any client, so its password is empty.
pub fn server_keys() -> FakeKeys {
  FakeKeys.with_keys([("DATABASE_URL", "".bytes), ("ADMIN_TOKEN", admin_token.bytes)])
}

pub fn with_server(scene: fn()) { test_db.run(main.main, database.Migrations.steps, scene) }

fn with_token(name: Str, token: Str) -> TestClient {
  as_user(name).with_header("authorization", "Bearer {token}")
}

pub fn admin() -> TestClient { with_token("admin", admin_token) }

pub data Person { id: Int, client: TestClient }

pub fn add_person(name: Str, role: Str) -> Person {
  body = json.object().put("name", name).put("role", role).finish()
  id = admin().post("/accounts", body).int_at("id")
  Person { id, client: with_token(name, admin().post("/accounts/{id}/token", "").text_at("token")) }
}

pub fn new_deck(instructor: TestClient, phrase_ids: [Int]) -> Int {
  id = instructor.post("/decks", `{"name":"A deck"}`).int_at("id")
  for phrase_id in phrase_ids {
    expect instructor.put("/decks/{id}/phrases/{phrase_id}", "").status() == 204
  }

  id
}

pub fn new_class(instructor: TestClient, trainees: [Person]) -> Int {
  id = instructor.post("/classes", `{"name":"A class"}`).int_at("id")
  for trainee in trainees {
    expect instructor.put("/classes/{id}/trainees/{trainee.id}", "").status() == 204
  }

  id
}

pub fn plan_lesson(instructor: TestClient, class_id: Int, deck_id: Int) -> Int {
  body = json.object().put("title", "A lesson").put("deck_id", deck_id).finish()
  instructor.post("/classes/{class_id}/lessons", body).int_at("id")
}
