// A trainee's routes: see what's due, answer a card, and look back at its history.
import error
import json { Json }
import sql { Row, Rows }
import tasks
import server/db { Page, Tx }
import server/http { Created }
import server/row
import server/row_ids { Id }
import server/verbs { Verbs }
import ./access { Answerer, Cards, Trainee }
import ./answers
import ./cards { Card, Kind }
import ./history { Review }
import ./inputs { Paging }
import ./phrases { StoredCard }
import ./progress
import ./spacing { Level }

pub fn add_routes(edit router: http.Router<Text>) {
  router.read("GET /cards", list_cards)
  router.query("GET /cards/:id/reviews", show_history)
  router.change("POST /cards/:id/reviews", answer_card)
}

// A card that has never been reviewed has no level or due time, and counts as due.
data ScheduledCard is Row { id: Int, card: Card, context: Text?, level: Level?, due_at: Moment? }

// What a trainee is shown of that.
data StudyCard is Json {
  id: Int,
  kind: Kind,
  prompt: Text,
  context: Text?,
  level: Level?,
  due_at: Moment?,
}

data Filter is http.Query { due: Bool = false }

fn list_cards(trainee: Trainee, filter: Filter, paging: Paging) -> Page<StudyCard> {
  var rows: Rows<ScheduledCard> = """
    select card.id, card.kind, card.prompt, card.answer, phrase.context, schedule.level,
      schedule.due_at
    from {access.cards_to_study(trainee)}
    join {access.phrases_to_study(trainee)} on phrase.id = card.phrase_id
    left join {access.own_schedules(trainee)} on schedule.card_id = card.id
    """
  if filter.due { rows = rows.where("due_at is null or due_at <= now()") }
  page = db.page<ScheduledCard>(rows, "due_at, id", paging.page())
  var items = List<StudyCard>()
  for found in page.items {
    // Blanking a page of the longest contexts takes more CPU time than a request gets in one turn.
    _ = tasks.yield_now()
    items.push(without_answer(found))
  }

  Page { items, next: page.next }
}

fn without_answer(found: ScheduledCard) -> StudyCard {
  StudyCard {
    id: found.id,
    kind: found.card.kind,
    prompt: found.card.prompt,
    context: found.card.shown_context(found.context),
    level: found.level,
    due_at: found.due_at,
  }
}

fn find_card(trainee: Trainee, edit tx: Tx, id: Int) -> StoredCard {
  error.found(
    tx.find<StoredCard>(access.cards_to_study(trainee), id)
      else tx.find<StoredCard>(access.retired_cards(trainee), id)
  )
}

data HistoryView is Json { reviews: List<Review> }

fn show_history(trainee: Trainee, edit tx: Tx, id: Int) -> HistoryView {
  _ = find_card(trainee, edit tx, id)
  past = progress.history_of(edit tx, access.own_histories(trainee), id, trainee.id)
  HistoryView { reviews: past.reviews }
}

// No honest trainee comes near this. It bounds how fast one can fill the database.
const max_answers_a_day = 100

type Typed = Text where it.char_count() <= 1000
data Attempt is Json { answer: Typed }
data CardSchedule is Json, Row { card_id: Int, level: Level, due_at: Moment }

data Marked is Json {
  card_id: Id<Cards>,
  expected_answer: Text,
  review: Review,
  schedules: List<CardSchedule>,
}

// If the card was merged or split while it was on screen, the answer counts for those that carry it
// on.
fn answer_card(answerer: Answerer, edit tx: Tx, id: Int, attempt: Attempt) -> Created<Marked> {
  trainee = answerer.trainee
  card = find_card(trainee, edit tx, id)
  heir_ids = tx.all<Int>("select card_id from {access.heirs(trainee, id)}")
  studied_ids =
    tx.all<Int>("select id from {access.cards_to_study(trainee)} where id = any({heir_ids})")
  if studied_ids.is_empty() {
    fail error.conflict("an edit has taken this card away", code: "card_retired")
  }

  recent = row.required(tx.one<Int>("""
    select count(*) from {answerer.reviews()} where card_id = {id} and reviewed_at > now() - {24h}
    """))
  if recent >= max_answers_a_day {
    fail error.new(429, "a card takes {max_answers_a_day} answers a day", code: "too_many_answers")
  }

  review_id = row.required(tx.one<Int>("select coalesce(max(id), 0) + 1 from {answerer.reviews()}"))
  review = row.required(tx.execute_one<Review>("""
    insert into {answerer.reviews()} (id, trainee_id, card_id, reviewed_at, is_correct)
    values ({review_id}, {trainee.id}, {id}, now(), {answers.are_same(attempt.answer, card.answer)})
    returning *
    """))
  progress.recalculate(edit tx, access.own_histories(trainee), answerer.schedules(), heir_ids, [
    trainee.id,
  ])

  schedules = tx.all<CardSchedule>(
    "select * from {answerer.schedules()} where card_id = any({studied_ids}) order by card_id"
  )
  Created(Marked { card_id: card.id, expected_answer: card.answer, review, schedules })
}
