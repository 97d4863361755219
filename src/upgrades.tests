// Starts today's server on the rows that earlier releases left. Where the database checks several
// rows together, a `do` block makes them one statement.
import json
import keys
import sql { Sql }
import server/db { Schema }
import server/scenarios { TestClient }
import server/test_db
import ./database { Migrations }
import ./main
import ./scene

with scenarios
with Keys, KeyChecks = scene.server_keys()

// The tables as earlier releases had them, by how many of the migrations they ran. Releases that
// added no migration share a row.
table Tables    | step_count: Int {
  first_release | 13  // The last is create_taught_card.
  before_undos  | 24  // The last is first_admin_has_no_stored_token.
  with_undos    | 32  // The last is edit_is_recorded.
}

// Stores the rows in those tables, and then starts the server, which runs any later migrations.
fn upgrade(tables: Tables, rows: [Sql], then: fn()) {
  test_db.run(main.main, Migrations.steps[..tables.step_count], inserts: rows, then)
}

// Ann is account 2. Lesson 1 has taught her class deck 1, which is empty so far.
const anns_class: Sql = """
  insert into account (name, role) values ('ann', 'trainee');
  insert into deck (name) values ('Basics');
  insert into class (name) values ('Spring');
  insert into enrollment values (1, 2);
  insert into lesson (class_id, deck_id, title, taught_at) values (1, 1, 'One', now())
  """

fn sign_ann_in() -> TestClient {
  scene.with_token("ann", scene.admin().post("/accounts/2/token", "").text_at("token"))
}

// What the first release left after a trainee answered "a part", and that was merged into "a-part".
const merge_of_two_spellings: Sql = """
  insert into account (name, role) values ('ann', 'trainee');
  insert into edit (kind, instructor_id, made_at) values ('merge', 1, now());
  insert into phrase (text, meaning, made_by, retired_by)
    values ('Piece', 'a part', null, 1), ('Piece', 'a bit', null, 1), ('Piece', 'a-part', 1, null);
  insert into card (phrase_id, kind, prompt, answer, made_by, retired_by)
    select id, 'meaning', text, meaning, made_by, retired_by from phrase order by id;
  insert into card_source values (1, 1), (2, 2), (3, 3), (3, 1);
  insert into review (trainee_id, card_id, reviewed_at, is_correct) values (2, 1, now(), true);
  insert into schedule select 3, 2, 1, reviewed_at + interval '24 hours' from review
  """

test "a card that the first release merged remembers the answers of those before it" {
  upgrade(:first_release, [merge_of_two_spellings], () => {
    (meaning, ended) = each(("apart", "[3]"), ("A part", "[]"))
    fixed = scene.admin().patch("/phrases/3", json.object().put("meaning", meaning).finish())
    expect fixed.json_at("ended_card_ids") == ended
  })
}

test "a token that was once issued for the first admin is ended, and no other is" {
  issued: Sql = """
    insert into account (name, role) values ('al', 'admin');
    update account set token_hash = int8send(id)
    """
  upgrade(:first_release, [issued], () => {
    expect test_db.rows("select id from account where token_hash is not null") == [["2"]]
  })
}

// What a release that didn't blank contexts left after Ann answered "____ short", and was taught a
// split of "Turn left or right" that would now be refused.
const context_and_alike_parts: Sql = """
  do $$ begin
  insert into edit (kind, instructor_id, made_at) values ('split', 1, now());
  insert into phrase (text, context, meaning, missing_word, made_by, retired_by) values
    ('Hold short', 'Told to HOLD, at a holding point', 'Stop before', 'hold', null, null),
    ('Turn left or right', null, 'Go either way', null, null, 1),
    ('Turn left', null, 'Go to port', 'left', 1, null),
    ('Turn right', null, 'Go to starboard', 'right', 1, null);
  insert into card (phrase_id, kind, prompt, answer, made_by, retired_by)
    select id, 'meaning', text, meaning, made_by, retired_by from phrase order by id;
  insert into card (phrase_id, kind, prompt, answer, made_by) values
    (1, 'missing_word', '____ short', 'hold', null),
    (3, 'missing_word', 'Turn ____', 'left', 1),
    (4, 'missing_word', 'Turn ____', 'right', 1);
  insert into card_source select id, id from card;
  insert into deck_phrase select 1, id from phrase where retired_by is null;
  update lesson set last_edit_id = 1;
  insert into taught_card select 1, id from card where retired_by is null;
  insert into review values (1, 2, 5, '2027-02-01 09:00Z', true);
  insert into schedule values (5, 2, 1, '2027-02-02 09:00Z');
  end $$
  """

test "a stored context is blanked with no edit, and stored cards are otherwise as they were" {
  upgrade(:before_undos, [anns_class, context_and_alike_parts], () => {
    ann = sign_ann_in()
    card = scene.listed_card(ann, 5)
    expect card.at("level").int() == 1 and card.at("due_at").text() == "2027-02-02T09:00:00.000Z"
    expect scene.marks(ann, 5) == [true]
    for id in [6, 7] {
      expect scene.listed_card(ann, id).at("prompt").text() == "Turn ____"
    }

    expect scene.admin().get("/classes/1/revisits").json_at("items") == "[]"
    expect card.at("context").text() == "Told to ____, at a holding point"
  })
}

// What a release before undos left after a fix, a merge, and Ann's answer to the merged card. Its
// last phrase is from the first release, and would now be refused, since its reply can't be seen.
const unrecorded_edits: Sql = """
  do $$ begin
  insert into edit (kind, instructor_id, made_at) values ('fix', 1, now()), ('merge', 1, now());
  insert into phrase (text, meaning, reply, made_by, retired_by) values
    ('Wilco', 'Will comply', null, null, 2), ('WILCO', 'Will comply', null, null, 2),
    ('Wilco', 'Will comply', null, 2, null), ('Over', 'Go on', chr(173), null, null);
  insert into card (phrase_id, kind, prompt, answer, made_by, retired_by)
    select id, 'meaning', text, meaning, made_by, retired_by from phrase order by id;
  insert into card (phrase_id, kind, prompt, answer) values (4, 'reply', 'Over', chr(173));
  insert into card_source select id, id from card union values (3, 1), (3, 2);
  insert into deck_phrase values (1, 3);
  insert into taught_card values (1, 1), (1, 2);
  insert into review values (1, 2, 3, '2027-02-01 09:00Z', true);
  insert into schedule values (3, 2, 1, '2027-02-02 09:00Z');
  end $$
  """

test "an earlier release's edits are listed but can't be undone, and a new edit of its cards can" {
  upgrade(:before_undos, [anns_class, unrecorded_edits], () => {
    (admin, ann) = (scene.admin(), sign_ann_in())
    listed = admin.get("/edits")
    expect listed.text_at("items.0.kind") == "merge" and listed.text_at("items.1.kind") == "fix"
    expect not listed.contains("before") and not listed.contains("after")
    expect admin.get("/phrases/1").json_at("replaced_by") == "[3]"

    _ = admin.patch("/phrases/3", `{"meaning":"Understood"}`)
    for id in [1, 2] {
      refused = admin.post("/edits/{id}/undo", "")
      expect refused.status() == 409 and refused.text_at("code") == "not_undoable"
    }

    id = admin.post("/edits/3/undo", "").int_at("phrases.0.cards.0.id")
    card = scene.listed_card(ann, id)
    expect card.at("level").int() == 1 and card.at("due_at").text() == "2027-02-02T09:00:00.000Z"
    expect scene.marks(ann, id) == [true]
    expect admin.get("/classes/1/revisits").json_at("items") == "[]"

    _ = admin.patch("/phrases/4", `{"reply":null}`)
    expect admin.post("/edits/5/undo", "").text_at("phrases.0.cards.1.answer") == "\u{ad}"
  })
}

// An earlier release took these two marks for a letter and a symbol.
const phrase_of_pasted_marks: Sql = """
  do $$ begin
  insert into phrase (text, context, meaning, missing_word) values ('ʼ', '−', '−', 'ʼ');
  insert into card (phrase_id, kind, prompt, answer)
    values (1, 'meaning', 'ʼ', '−'), (1, 'missing_word', '____', 'ʼ');
  insert into card_source select id, id from card;
  insert into deck_phrase values (1, 1);
  end $$
  """

test "a stored phrase that has only U+2212 and U+02BC can be read, studied and fixed" {
  upgrade(:with_undos, [anns_class, phrase_of_pasted_marks], () => {
    (admin, ann) = (scene.admin(), sign_ann_in())
    expect admin.get("/phrases").text_at("items.0.meaning") == "−"
    expect ann.get("/cards").int_at("items.size") == 2
    expect scene.answer(ann, 1, "-").json_at("review.is_correct") == "true"
    expect admin.patch("/phrases/1", "\{}").status() == 400
    expect admin.patch("/phrases/1", `{"meaning":"Minus","missing_word":null}`).status() == 200
    expect admin.post("/edits/1/undo", "").text_at("phrases.0.meaning") == "−"
  })
}

// An earlier release blanked less, and took "½ dot" for "-½ dot".
const phrase_read_otherwise: Sql = """
  do $$ begin
  insert into phrase (text, context, meaning, missing_word) values ('27 of 09/27', '27L', '½ dot', '27');
  insert into card (phrase_id, kind, prompt, answer, earlier_answers) values
    (1, 'meaning', '27 of 09/27', '½ dot', array['-½ dot']),
    (1, 'missing_word', '____ of 09/27', '27', array[]::text[]);
  insert into card_source select id, id from card;
  insert into deck_phrase values (1, 1);
  end $$
  """

test "an empty fix mends an earlier release's prompt, and may start a card afresh" {
  upgrade(:with_undos, [anns_class, phrase_read_otherwise], () => {
    (admin, ann) = (scene.admin(), sign_ann_in())
    expect scene.listed_card(ann, 2).at("prompt").text() == "____ of 09/27"
    expect scene.listed_card(ann, 2).at("context").text() == "____L"
    _ = scene.answer(ann, 1, "½ dot")

    expect admin.patch("/phrases/1", "\{}").json_at("ended_card_ids") == "[1]"
    expect scene.listed_card(ann, 2).at("prompt").text() == "____ of 09/____"
    expect scene.marks(ann, 1) == [true]
  })
}

// An earlier release accepted this split, since it showed both of these contexts as they're
// written.
const parts_told_apart_by_numbers: Sql = """
  do $$ begin
  insert into edit (kind, instructor_id, made_at) values ('split', 1, now());
  insert into phrase (text, context, meaning, missing_word, made_by, retired_by) values
    ('Turn', null, 'Turn', null, null, 1),
    ('Turn 090', 'To 090°', 'East', '090', 1, null), ('Turn 270', 'To 270°', 'West', '270', 1, null);
  insert into edit_phrase (edit_id, side, phrase_id, text, meaning, deck_ids)
    values (1, 'before', 1, 'Turn', 'Turn', array[1]);
  insert into card (phrase_id, kind, prompt, answer, made_by)
    select id, 'missing_word', 'Turn ____', missing_word, 1 from phrase where made_by = 1 order by id;
  insert into card_source select id, id from card;
  insert into deck_phrase values (1, 2), (1, 3);
  end $$
  """

test "an earlier split's missing numbers stay hidden, though its parts then look alike" {
  upgrade(:with_undos, [anns_class, parts_told_apart_by_numbers], () => {
    ann = sign_ann_in()
    for id in [1, 2] {
      card = scene.listed_card(ann, id)
      expect card.at("prompt").text() == "Turn ____" and card.at("context").text() == "To ____°"
    }
  })
}
