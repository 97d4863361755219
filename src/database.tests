import json
import keys
import sql
import server/scenarios
import server/test_db
import ./main
import ./scene { new_school, with_server }

with scenarios
with Keys, KeyChecks = scene.server_keys()

test "the database refuses writes that would corrupt a history, whoever sends them" {
  with_server(() => {
    school = new_school()
    taught = school.teach(`{"text":"Roger","meaning":"Received","reply":"Out"}`)
    _ = scene.answer(school.ann.client, taught.card("meaning"), "Received")
    with db.Pool = db.new_pool(), db.Db = test_db.of_scene() {
      expect db.execute("update schedule set level = level") == 1
      expect db.execute("update review set is_correct = false") fails _
      expect db.execute("delete from review") fails _
      expect db.execute("insert into schedule select * from schedule") fails _
      expect db.execute("insert into card_source values (1, 1)") fails _
      expect db.execute("insert into card_source values (1, 2)") fails _
    }
  })
}

// What the first release left after a trainee answered "a part", and that was merged into "a-part".
const first_release_rows: Sql = """
  insert into account (name, role) values ('ann', 'trainee');
  insert into edit (kind, instructor_id, made_at) values ('merge', 1, now());
  insert into phrase (text, meaning, made_by, retired_by)
    values ('Piece', 'a part', null, 1), ('Piece', 'a bit', null, 1), ('Piece', 'a-part', 1, null);
  insert into card (phrase_id, kind, prompt, answer, made_by, retired_by)
    select id, 'meaning', text, meaning, made_by, retired_by from phrase order by id;
  insert into card_source values (1, 1), (2, 2), (3, 3), (3, 1);
  insert into review (trainee_id, card_id, reviewed_at, is_correct) values (2, 1, now(), true);
  insert into schedule select 3, 2, 1, reviewed_at + interval '24 hours' from review
  """

test "a card that the first release merged remembers the answers of those before it" {
  test_db.run(main.main, Migrations.steps[..13], inserts: [first_release_rows], () => {
    (meaning, ended) = each(("apart", "[3]"), ("A part", "[]"))
    fixed = scene.admin().patch("/phrases/3", json.object().put("meaning", meaning).finish())
    expect fixed.json_at("ended_card_ids") == ended
  })
}
