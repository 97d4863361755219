import json
import keys
import sql
import server/scenarios
import server/test_db
import ./main
import ./scene { new_school, with_server }
import ./history
import ./spacing
import ./wordings { over }

with scenarios
with Keys, KeyChecks = scene.server_keys()

test "the database refuses writes that would corrupt a history, whoever sends them" {
  with_server(() => {
    school = new_school()
    taught = school.teach(`{"text":"Roger","meaning":"Received","reply":"Out"}`)
    _ = scene.answer(school.ann.client, taught.card("meaning"), "Received")
    with db.Pool = db.new_pool(), db.Db = test_db.of_scene() {
      expect db.execute("update schedule set level = level") == 1
      expect db.execute("update review set is_correct = false") fails _
      expect db.execute("delete from review") fails _
      expect db.execute("insert into schedule select * from schedule") fails _
      expect db.execute("insert into card_source values (1, 1)") fails _
      expect db.execute("insert into card_source values (1, 2)") fails _
    }
  })
}

// Sends the statement as another program might, and returns why it was refused.
fn refusal(statement: sql.Statement) -> Text {
  with db.Pool = db.new_pool(), db.Db = test_db.of_scene() {
    _ = db.execute(statement) catch e { return "{e}" }
  }

  "it was accepted"
}

// Its two cards have the same answer.
const out_twice: Str = `{"text":"Roger","meaning":"Out","reply":"Out"}`

test "the database refuses a card whose sources aren't just those of its predecessors" {
  with_server(() => {
    // Card 5 carries on 1 and 4. Card 2 is of another kind, and 3 has another answer.
    school = new_school()
    out = `{"text":"Out","meaning":"Out"}`
    _ = school.merge([out_twice, over, out].map(wording => school.teach(wording).id), out)
    expect refusal("insert into card_source values (5, 2)").contains("source_is_inherited")
    expect refusal("insert into card_source values (5, 3)").contains("source_is_inherited")
    expect refusal("delete from card_source where source_id = 4").contains("source_is_kept")
    expect refusal("update card_source set source_id = 3 where card_id = 1")
      .contains("source_is_final")

    expect another_heir([1, 4], has_itself: false).contains("card_is_its_own_source")
    expect another_heir([1], has_itself: true).contains("card_has_every_source")
    expect another_heir([1, 4], has_itself: true) == "it was accepted"
  })
}

fn another_heir(source_ids: [Int], has_itself: Bool) -> Text {
  refusal("""
    with heir as (
      insert into card (phrase_id, kind, prompt, answer, made_by)
      values (1, 'meaning', 'Out', 'Out', 1) returning id)
    insert into card_source
    select id, unnest({source_ids}::bigint[]) from heir
    union select id, id from heir where {has_itself}
    """)
}

test "the database refuses a restored card that isn't its original, with just its reviews since" {
  with_server(() => {
    // Card 3 carries on 1 and 2. The undo, which is edit 2, brings those back as 4 and 5.
    school = new_school()
    _ = school.merge([school.teach(over).id, school.teach(over).id], over.replace("Go on", "GO ON"))
    expect school.undo(1).status() == 200
    _ = school.merge([1, 2], over)
    for source_id in [2, 5] {
      expect refusal("insert into card_source values (4, {source_id})")
        .contains("source_is_inherited")
    }

    _ = school.undo(3)
    expect refusal("insert into card_source values (4, 6)").contains("source_is_inherited")
    _ = school.ida.patch("/phrases/1", `{"meaning":"Out"}`)

    // These carried card 1 on, and are retired by now.
    (sources, remembered) = ([1, 3, 4, 6, 7], ["GO ON"])
    expect restore_again(sources[1..], "Go on", remembered).contains("card_has_every_source")
    expect restore_again(sources[..4], "Go on", remembered).contains("card_has_every_source")
    expect restore_again(sources + [2], "Go on", remembered).contains("source_is_inherited")
    expect restore_again(sources, "GO ON", ["Go on"]).contains("restored_card_is_as_it_was")
    expect restore_again(sources, "Go on", []).contains("restored_card_is_as_it_was")
    expect restore_again(sources, "Go on", remembered) == "it was accepted"
  })
}

// The card is retired from the start, since its phrase already has one of its kind.
fn restore_again(source_ids: [Int], answer: Str, earlier_answers: [Str]) -> Text {
  refusal("""
    with restored as (
      insert into card (phrase_id, kind, prompt, answer, earlier_answers, made_by, retired_by, restores)
      values (1, 'meaning', 'Over', {answer}, {earlier_answers}::text[], 2, 5, 1) returning id)
    insert into card_source
    select id, unnest({source_ids}::bigint[]) from restored union select id, id from restored
    """)
}

test "the database refuses an edit that records nothing, as an earlier release would make" {
  with_server(() => {
    expect refusal("insert into edit values (1, 'fix', 1, now())").contains("edit_is_recorded")
  })
}

test "the database refuses to have a card forget what it was" {
  with_server(() => {
    school = new_school()
    _ = school.ida.patch("/phrases/{school.teach(out_twice).id}", `{"reply":null}`)
    expect refusal("update card set answer = 'Over' where id = 1").contains("card_keeps_its_past")
    expect refusal("update card set kind = 'reply' where id = 1").contains("card_keeps_its_past")
    expect refusal("update card set retired_by = null").contains("card_keeps_its_past")
  })
}

// Only schedule_checks.sql raises an exception with this code.
fn breaks_a_schedule(statement: sql.Statement) -> Bool {
  with db.Pool = db.new_pool(), db.Db = test_db.of_scene() {
    _ = db.execute(statement) catch e { return e.status == 500 and e.code == "P0001" }
  }

  false
}

// With this, edit 99 breaks no rule by having no phrases.
const recorded: Sql = """
  recorded as (
    insert into edit_phrase (edit_id, side, phrase_id, text, meaning, deck_ids)
    values (99, 'before', 1, 'Roger', 'Out', array[1]))
  """

test "the database refuses a schedule that's wrong, stale, missing or left on a retired card" {
  with_server(() => {
    school = new_school()
    _ = scene.answer(school.ann.client, school.teach(out_twice).card("meaning"), "Out")
    if each(false, true) { expect school.split(1, [out_twice, over]).status() == 200 }
    card = school.ann.client.get("/cards").int_at("items.0.id")

    expect breaks_a_schedule("update schedule set level = 2")
    expect breaks_a_schedule("update schedule set due_at = due_at + interval '1 microsecond'")
    expect breaks_a_schedule("delete from schedule")
    expect breaks_a_schedule(
      "insert into schedule select card_id + 1, trainee_id, level, due_at from schedule"
    )
    expect breaks_a_schedule("insert into review values (99, {school.ann.id}, 1, now(), false)")
    expect breaks_a_schedule("""
      with made as (insert into edit values (99, 'fix', 1, now())), {recorded}
      update card set retired_by = 99 where id = {card}
      """)

    // This edit does everything but store the new card's schedule.
    expect breaks_a_schedule("""
      with made as (insert into edit values (99, 'merge', 1, now())), {recorded},
        retired as (update card set retired_by = 99 where id = {card} returning *),
        heir as (insert into card select 99, phrase_id, kind, prompt, answer, 99 from retired),
        dropped as (delete from schedule)
      insert into card_source select 99, source_id from card_source where card_id = {card} union values (99, 99)
      """)
  })
}

type HalfDays = Int where 0 <= it <= 20

// If the two disagreed, a trainee's honest answer would be refused.
fn expect_same_schedule(answers: [(Duration, Bool)]) {
  reviews = List.filled_by(answers.size, id => history.Review {
    reviewed_at: Moment.epoch() + answers[id].0,
    id,
    is_correct: answers[id].1,
  })

  last_wrong_at =
    reviews.filter(review => not review.is_correct).map(review => review.reviewed_at).max()
  right_times = reviews.filter(review => review.is_correct).map(review => review.reviewed_at)
  with db.Pool = db.new_pool(), db.Db = test_db.of_scene() {
    expect db.one<spacing.Schedule>(
      "select * from replay({last_wrong_at}, {right_times}::timestamptz[])"
    ) == spacing.schedule_for(history.merge(reviews))
  }
}

test "the database's spacing rule agrees with the proved one" (
  histories: [List<(HalfDays, u8)>; 8],
) {
  with_server(() => {
    for answers in histories {
      if answers.is_empty() { continue }
      expect_same_schedule(answers.map(((time, luck)) => (12h * time, luck % 4 != 1)))
    }
  })
}

test "it agrees at ties, on either side of a due time, and at the top level" {
  with_server(() => {
    for wait in [0s, 10m - 1us, 10m, 24h - 1us, 24h, 24h * 36_500] {
      for (first, second) in [(true, true), (true, false), (false, true), (false, false)] {
        expect_same_schedule([(wait, second), (0s, first)])
      }
    }

    for count in 1..=10 {
      expect_same_schedule(List.filled_by(count, n => (24h * 64 * n, true)))
    }
  })
}

// What the first release left after a trainee answered "a part", and that was merged into "a-part".
const first_release_rows: Sql = """
  insert into account (name, role) values ('ann', 'trainee');
  insert into edit (kind, instructor_id, made_at) values ('merge', 1, now());
  insert into phrase (text, meaning, made_by, retired_by)
    values ('Piece', 'a part', null, 1), ('Piece', 'a bit', null, 1), ('Piece', 'a-part', 1, null);
  insert into card (phrase_id, kind, prompt, answer, made_by, retired_by)
    select id, 'meaning', text, meaning, made_by, retired_by from phrase order by id;
  insert into card_source values (1, 1), (2, 2), (3, 3), (3, 1);
  insert into review (trainee_id, card_id, reviewed_at, is_correct) values (2, 1, now(), true);
  insert into schedule select 3, 2, 1, reviewed_at + interval '24 hours' from review
  """

test "a card that the first release merged remembers the answers of those before it" {
  test_db.run(main.main, Migrations.steps[..13], inserts: [first_release_rows], () => {
    (meaning, ended) = each(("apart", "[3]"), ("A part", "[]"))
    fixed = scene.admin().patch("/phrases/3", json.object().put("meaning", meaning).finish())
    expect fixed.json_at("ended_card_ids") == ended
  })
}

test "a token that was once issued for the first admin is ended, and no other is" {
  issued: Sql = """
    insert into account (name, role) values ('al', 'admin');
    update account set token_hash = int8send(id)
    """
  test_db.run(main.main, Migrations.steps[..13], inserts: [issued], () => {
    expect test_db.rows("select id from account where token_hash is not null") == [["2"]]
  })
}

// What the second release left after Ann answered "____ short", and was taught a split of "Turn
// left or right" that would now be refused. The database checks these rows together, so they're one
// statement.
const second_release_rows: Sql = """
  do $$ begin
  insert into account (name, role) values ('ann', 'trainee');
  insert into edit (kind, instructor_id, made_at) values ('split', 1, now());
  insert into phrase (text, context, meaning, missing_word, made_by, retired_by) values
    ('Hold short', 'Told to HOLD, at a holding point', 'Stop before', 'hold', null, null),
    ('Turn left or right', null, 'Go either way', null, null, 1),
    ('Turn left', null, 'Go to port', 'left', 1, null),
    ('Turn right', null, 'Go to starboard', 'right', 1, null);
  insert into card (phrase_id, kind, prompt, answer, made_by, retired_by)
    select id, 'meaning', text, meaning, made_by, retired_by from phrase order by id;
  insert into card (phrase_id, kind, prompt, answer, made_by) values
    (1, 'missing_word', '____ short', 'hold', null),
    (3, 'missing_word', 'Turn ____', 'left', 1),
    (4, 'missing_word', 'Turn ____', 'right', 1);
  insert into card_source select id, id from card;
  insert into deck (name) values ('Basics');
  insert into deck_phrase select 1, id from phrase where retired_by is null;
  insert into class (name) values ('Spring');
  insert into enrollment values (1, 2);
  insert into lesson (class_id, deck_id, title, taught_at, last_edit_id) values (1, 1, 'One', now(), 1);
  insert into taught_card select 1, id from card where retired_by is null;
  insert into review values (1, 2, 5, '2027-02-01 09:00Z', true);
  insert into schedule values (5, 2, 1, '2027-02-02 09:00Z');
  end $$
  """

test "a stored context is blanked with no edit, and stored cards are otherwise as they were" {
  test_db.run(main.main, Migrations.steps[..24], inserts: [second_release_rows], () => {
    ann = scene.with_token("ann", scene.admin().post("/accounts/2/token", "").text_at("token"))
    card = scene.listed_card(ann, 5)
    expect card.at("level").int() == 1 and card.at("due_at").text() == "2027-02-02T09:00:00.000Z"
    expect scene.marks(ann, 5) == [true]
    for id in [6, 7] {
      expect scene.listed_card(ann, id).at("prompt").text() == "Turn ____"
    }

    expect scene.admin().get("/classes/1/revisits").json_at("items") == "[]"
    expect card.at("context").text() == "Told to ____, at a holding point"
  })
}

// What the release before undos left after a fix, a merge, and Ann's answer to the merged card. Its
// last phrase is from the first release, and would now be refused, since its reply can't be seen.
const third_release_rows: Sql = """
  do $$ begin
  insert into account (name, role) values ('ann', 'trainee');
  insert into edit (kind, instructor_id, made_at) values ('fix', 1, now()), ('merge', 1, now());
  insert into phrase (text, meaning, reply, made_by, retired_by) values
    ('Wilco', 'Will comply', null, null, 2), ('WILCO', 'Will comply', null, null, 2),
    ('Wilco', 'Will comply', null, 2, null), ('Over', 'Go on', chr(173), null, null);
  insert into card (phrase_id, kind, prompt, answer, made_by, retired_by)
    select id, 'meaning', text, meaning, made_by, retired_by from phrase order by id;
  insert into card (phrase_id, kind, prompt, answer) values (4, 'reply', 'Over', chr(173));
  insert into card_source select id, id from card union values (3, 1), (3, 2);
  insert into deck (name) values ('Basics');
  insert into deck_phrase values (1, 3);
  insert into class (name) values ('Spring');
  insert into enrollment values (1, 2);
  insert into lesson (class_id, deck_id, title, taught_at) values (1, 1, 'One', now());
  insert into taught_card values (1, 1), (1, 2);
  insert into review values (1, 2, 3, '2027-02-01 09:00Z', true);
  insert into schedule values (3, 2, 1, '2027-02-02 09:00Z');
  end $$
  """

test "an earlier release's edits are listed but can't be undone, and a new edit of its cards can" {
  test_db.run(main.main, Migrations.steps[..24], inserts: [third_release_rows], () => {
    admin = scene.admin()
    ann = scene.with_token("ann", admin.post("/accounts/2/token", "").text_at("token"))
    listed = admin.get("/edits")
    expect listed.text_at("items.0.kind") == "merge" and listed.text_at("items.1.kind") == "fix"
    expect not listed.contains("before") and not listed.contains("after")
    expect admin.get("/phrases/1").json_at("replaced_by") == "[3]"

    _ = admin.patch("/phrases/3", `{"meaning":"Understood"}`)
    for id in [1, 2] {
      refused = admin.post("/edits/{id}/undo", "")
      expect refused.status() == 409 and refused.text_at("code") == "not_undoable"
    }

    id = admin.post("/edits/3/undo", "").int_at("phrases.0.cards.0.id")
    card = scene.listed_card(ann, id)
    expect card.at("level").int() == 1 and card.at("due_at").text() == "2027-02-02T09:00:00.000Z"
    expect scene.marks(ann, id) == [true]
    expect admin.get("/classes/1/revisits").json_at("items") == "[]"

    _ = admin.patch("/phrases/4", `{"reply":null}`)
    expect admin.post("/edits/5/undo", "").text_at("phrases.0.cards.1.answer") == "\u{ad}"
  })
}

const phrase_of_pasted_marks: Sql = """
  do $$ begin
  insert into account (name, role) values ('ann', 'trainee');
  insert into phrase (text, context, meaning, missing_word) values ('ʼ', '−', '−', 'ʼ');
  insert into card (phrase_id, kind, prompt, answer)
    values (1, 'meaning', 'ʼ', '−'), (1, 'missing_word', '____', 'ʼ');
  insert into card_source select id, id from card;
  insert into deck (name) values ('Basics');
  insert into deck_phrase values (1, 1);
  insert into class (name) values ('Spring');
  insert into enrollment values (1, 2);
  insert into lesson (class_id, deck_id, title, taught_at) values (1, 1, 'One', now());
  end $$
  """

test "a stored phrase that has only U+2212 and U+02BC can be read, studied and fixed" {
  test_db.run(main.main, Migrations.steps, inserts: [phrase_of_pasted_marks], () => {
    admin = scene.admin()
    ann = scene.with_token("ann", admin.post("/accounts/2/token", "").text_at("token"))
    expect admin.get("/phrases").text_at("items.0.meaning") == "−"
    expect ann.get("/cards").int_at("items.size") == 2
    expect scene.answer(ann, 1, "-").json_at("review.is_correct") == "true"
    expect admin.patch("/phrases/1", "\{}").status() == 400
    expect admin.patch("/phrases/1", `{"meaning":"Minus","missing_word":null}`).status() == 200
    expect admin.post("/edits/1/undo", "").text_at("phrases.0.meaning") == "−"
  })
}

// An earlier release blanked less, and took "½ dot" for "-½ dot".
const phrase_read_otherwise: Sql = """
  do $$ begin
  insert into account (name, role) values ('ann', 'trainee');
  insert into phrase (text, context, meaning, missing_word) values ('27 of 09/27', '27L', '½ dot', '27');
  insert into card (phrase_id, kind, prompt, answer, earlier_answers) values
    (1, 'meaning', '27 of 09/27', '½ dot', array['-½ dot']),
    (1, 'missing_word', '____ of 09/27', '27', array[]::text[]);
  insert into card_source select id, id from card;
  insert into deck (name) values ('Basics');
  insert into deck_phrase values (1, 1);
  insert into class (name) values ('Spring');
  insert into enrollment values (1, 2);
  insert into lesson (class_id, deck_id, title, taught_at) values (1, 1, 'One', now());
  end $$
  """

test "an empty fix mends an earlier release's prompt, and may start a card afresh" {
  test_db.run(main.main, Migrations.steps, inserts: [phrase_read_otherwise], () => {
    admin = scene.admin()
    ann = scene.with_token("ann", admin.post("/accounts/2/token", "").text_at("token"))
    expect scene.listed_card(ann, 2).at("prompt").text() == "____ of 09/27"
    expect scene.listed_card(ann, 2).at("context").text() == "____L"
    _ = scene.answer(ann, 1, "½ dot")

    expect admin.patch("/phrases/1", "\{}").json_at("ended_card_ids") == "[1]"
    expect scene.listed_card(ann, 2).at("prompt").text() == "____ of 09/____"
    expect scene.marks(ann, 1) == [true]
  })
}
