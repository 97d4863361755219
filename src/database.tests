import keys
import server/scenarios
import server/test_db
import ./scene { new_school, with_server }

with scenarios
with Keys, KeyChecks = scene.server_keys()

test "the database refuses writes that would corrupt a history, whoever sends them" {
  with_server(() => {
    school = new_school()
    taught = school.teach(`{"text":"Roger","meaning":"Received","reply":"Out"}`)
    _ = scene.answer(school.ann.client, taught.card("meaning"), "Received")
    with db.Pool = db.new_pool(), db.Db = test_db.of_scene() {
      expect db.execute("update schedule set level = level") == 1
      expect db.execute("update review set is_correct = false") fails _
      expect db.execute("delete from review") fails _
      expect db.execute("insert into schedule select * from schedule") fails _
      expect db.execute("insert into card_source values (1, 1)") fails _
      expect db.execute("insert into card_source values (1, 2)") fails _
    }
  })
}
