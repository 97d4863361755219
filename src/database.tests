// The rules that the database checks by itself. upgrades.tests has the tests of its migrations.
import keys
import sql
import server/scenarios
import server/test_db
import ./scene { new_school, with_server }
import ./history
import ./spacing
import ./wordings { over }

with scenarios
with Keys, KeyChecks = scene.server_keys()

test "the database refuses writes that would corrupt a history, whoever sends them" {
  with_server(() => {
    school = new_school()
    taught = school.teach(`{"text":"Roger","meaning":"Received","reply":"Out"}`)
    _ = scene.answer(school.ann.client, taught.card("meaning"), "Received")
    with db.Pool = db.new_pool(), db.Db = test_db.of_scene() {
      expect db.execute("update schedule set level = level") == 1
      expect db.execute("update review set is_correct = false") fails _
      expect db.execute("delete from review") fails _
      expect db.execute("insert into schedule select * from schedule") fails _
      expect db.execute("insert into card_source values (1, 1)") fails _
      expect db.execute("insert into card_source values (1, 2)") fails _
    }
  })
}

// Sends the statement as another program might, and returns the whole name of the rule that it
// broke, or none if it's accepted.
fn broken_rule(statement: sql.Statement) -> Text? {
  with db.Pool = db.new_pool(), db.Db = test_db.of_scene() {
    _ = db.execute(statement) catch e { return "{e}".trim_prefix("it broke the rule ") }
  }

  none
}

// Its two cards have the same answer.
const out_twice: Str = `{"text":"Roger","meaning":"Out","reply":"Out"}`

test "the database refuses a card whose sources aren't just those of its predecessors" {
  with_server(() => {
    // Card 5 carries on 1 and 4. Card 2 is of another kind, and 3 has another answer.
    school = new_school()
    out = `{"text":"Out","meaning":"Out"}`
    _ = school.merge([out_twice, over, out].map(wording => school.teach(wording).id), out)
    expect broken_rule("insert into card_source values (5, 2)") == "source_is_inherited_or_restored"
    expect broken_rule("insert into card_source values (5, 3)") == "source_is_inherited_or_restored"
    expect broken_rule("delete from card_source where source_id = 4") == "source_is_kept"
    expect broken_rule("update card_source set source_id = 3 where card_id = 1")
      == "source_is_final"

    expect another_heir([1, 4], has_itself: false) == "card_is_its_own_source"
    expect another_heir([1], has_itself: true) == "card_has_every_source_it_is_due"
    expect another_heir([1, 4], has_itself: true) is none
  })
}

fn another_heir(source_ids: [Int], has_itself: Bool) -> Text? {
  broken_rule("""
    with heir as (
      insert into card (phrase_id, kind, prompt, answer, made_by)
      values (1, 'meaning', 'Out', 'Out', 1) returning id)
    insert into card_source
    select id, unnest({source_ids}::bigint[]) from heir
    union select id, id from heir where {has_itself}
    """)
}

test "the database refuses a restored card that isn't its original, with just its reviews since" {
  with_server(() => {
    // Card 3 carries on 1 and 2. The undo, which is edit 2, brings those back as 4 and 5.
    school = new_school()
    _ = school.merge([school.teach(over).id, school.teach(over).id], over.replace("Go on", "GO ON"))
    expect school.undo(1).status() == 200
    _ = school.merge([1, 2], over)
    for source_id in [2, 5] {
      expect broken_rule("insert into card_source values (4, {source_id})")
        == "source_is_inherited_or_restored"
    }

    _ = school.undo(3)
    expect broken_rule("insert into card_source values (4, 6)") == "source_is_inherited_or_restored"
    _ = school.ida.patch("/phrases/1", `{"meaning":"Out"}`)

    // These carried card 1 on, and are retired by now.
    (sources, remembered) = ([1, 3, 4, 6, 7], ["GO ON"])
    expect restore_again(sources[1..], "Go on", remembered) == "card_has_every_source_it_is_due"
    expect restore_again(sources[..4], "Go on", remembered) == "card_has_every_source_it_is_due"
    expect restore_again(sources + [2], "Go on", remembered) == "source_is_inherited_or_restored"
    expect restore_again(sources, "GO ON", ["Go on"]) == "restored_card_is_as_it_was"
    expect restore_again(sources, "Go on", []) == "restored_card_is_as_it_was"
    expect restore_again(sources, "Go on", remembered) is none
  })
}

// The card is retired from the start, since its phrase already has one of its kind.
fn restore_again(source_ids: [Int], answer: Str, earlier_answers: [Str]) -> Text? {
  broken_rule("""
    with restored as (
      insert into card (phrase_id, kind, prompt, answer, earlier_answers, made_by, retired_by, restores)
      values (1, 'meaning', 'Over', {answer}, {earlier_answers}::text[], 2, 5, 1) returning id)
    insert into card_source
    select id, unnest({source_ids}::bigint[]) from restored union select id, id from restored
    """)
}

test "the database refuses an edit that records nothing, as an earlier release would make" {
  with_server(() => {
    expect broken_rule("insert into edit values (1, 'fix', 1, now())") == "edit_is_recorded"
  })
}

test "the database refuses to have a card forget what it was" {
  with_server(() => {
    school = new_school()
    _ = school.ida.patch("/phrases/{school.teach(out_twice).id}", `{"reply":null}`)
    expect broken_rule("update card set answer = 'Over' where id = 1") == "card_keeps_its_past"
    expect broken_rule("update card set kind = 'reply' where id = 1") == "card_keeps_its_past"
    expect broken_rule("update card set retired_by = null") == "card_keeps_its_past"
  })
}

// Only schedule_checks.sql raises an exception with this code.
fn breaks_a_schedule(statement: sql.Statement) -> Bool {
  with db.Pool = db.new_pool(), db.Db = test_db.of_scene() {
    _ = db.execute(statement) catch e { return e.status == 500 and e.code == "P0001" }
  }

  false
}

// With this, edit 99 breaks no rule by having no phrases.
const recorded: Sql = """
  recorded as (
    insert into edit_phrase (edit_id, side, phrase_id, text, meaning, deck_ids)
    values (99, 'before', 1, 'Roger', 'Out', array[1]))
  """

test "the database refuses a schedule that's wrong, stale, missing or left on a retired card" {
  with_server(() => {
    school = new_school()
    _ = scene.answer(school.ann.client, school.teach(out_twice).card("meaning"), "Out")
    if each(false, true) { expect school.split(1, [out_twice, over]).status() == 200 }
    card = school.ann.client.get("/cards").int_at("items.0.id")

    expect breaks_a_schedule("update schedule set level = 2")
    expect breaks_a_schedule("update schedule set due_at = due_at + interval '1 microsecond'")
    expect breaks_a_schedule("delete from schedule")
    expect breaks_a_schedule(
      "insert into schedule select card_id + 1, trainee_id, level, due_at from schedule"
    )
    expect breaks_a_schedule("insert into review values (99, {school.ann.id}, 1, now(), false)")
    expect breaks_a_schedule("""
      with made as (insert into edit values (99, 'fix', 1, now())), {recorded}
      update card set retired_by = 99 where id = {card}
      """)

    // This edit does everything but store the new card's schedule.
    expect breaks_a_schedule("""
      with made as (insert into edit values (99, 'merge', 1, now())), {recorded},
        retired as (update card set retired_by = 99 where id = {card} returning *),
        heir as (insert into card select 99, phrase_id, kind, prompt, answer, 99 from retired),
        dropped as (delete from schedule)
      insert into card_source select 99, source_id from card_source where card_id = {card} union values (99, 99)
      """)
  })
}

type HalfDays = Int where 0 <= it <= 20

// If the two disagreed, a trainee's honest answer would be refused.
fn expect_same_schedule(answers: [(Duration, Bool)]) {
  reviews = List.filled_by(answers.size, id => history.Review {
    reviewed_at: Moment.epoch() + answers[id].0,
    id,
    is_correct: answers[id].1,
  })

  last_wrong_at =
    reviews.filter(review => not review.is_correct).map(review => review.reviewed_at).max()
  right_times = reviews.filter(review => review.is_correct).map(review => review.reviewed_at)
  with db.Pool = db.new_pool(), db.Db = test_db.of_scene() {
    expect db.one<spacing.Schedule>(
      "select * from replay({last_wrong_at}, {right_times}::timestamptz[])"
    ) == spacing.schedule_for(history.merge(reviews))
  }
}

test "the database's spacing rule agrees with the proved one" (
  histories: [List<(HalfDays, u8)>; 8],
) {
  with_server(() => {
    for answers in histories {
      if answers.is_empty() { continue }
      expect_same_schedule(answers.map(((time, luck)) => (12h * time, luck % 4 != 1)))
    }
  })
}

test "it agrees at ties, on either side of a due time, and at the top level" {
  with_server(() => {
    for wait in [0s, 10m - 1us, 10m, 24h - 1us, 24h, 24h * 36_500] {
      for (first, second) in [(true, true), (true, false), (false, true), (false, false)] {
        expect_same_schedule([(wait, second), (0s, first)])
      }
    }

    for count in 1..=10 {
      expect_same_schedule(List.filled_by(count, n => (24h * 64 * n, true)))
    }
  })
}
