// Which lessons a class has to revisit. That's worked out afresh from the cards that each lesson
// taught and those that its deck has now, so no edit has to remember to flag one.
import error
import format { Flat }
import json { Json }
import sql { Row, Rows }
import server/db { Page, Tx }
import server/http
import server/verbs { Verbs }
import ./access { Editor, Instructor }
import ./cards { Kind }
import ./classes { Lesson }
import ./edit_log { Edit }
import ./inputs { Paging }
import ./phrases { StoredCard }

pub fn add_routes(edit router: http.Router<Text>) {
  router.query("GET /classes/:id/revisits", list_revisits)
  router.query("GET /lessons/:id/untaught-cards", list_untaught_cards)
}

pub fn record_teaching(editor: Editor, edit tx: Tx, lesson: Lesson) {
  taught = editor.taught_cards()
  card_ids = tx.all<Int>("""
    select card.id from {editor.deck_phrases()}
    join {editor.cards()} on card.phrase_id = deck_phrase.phrase_id
    where deck_phrase.deck_id = {lesson.deck_id} and card.retired_by is null
    """)
  tx.execute("delete from {taught} where lesson_id = {lesson.id}")
  _ = tx.insert_all(taught, card_ids.map(card_id => LessonCard {
    lesson_id: lesson.id.value,
    card_id,
  }))
}

data LessonCard is Row { lesson_id: Int, card_id: Int }

// ## Finding what a lesson lacks
// Postgres plans a join by its statistics, which may be missing or out of date, and can then read a
// whole table for each card. It doesn't merge a subquery that ends in `offset 0` into a join, so
// each of those below is one lookup in an index.

// Makes the rest of the transaction use indexes. If a table was tiny when Postgres last looked at
// it, even one lookup may be planned as a scan, and a connection may keep that plan. So this turns
// off scans and kept plans. It also turns off compiling queries, which takes longer than these do.
fn keep_to_indexes(edit tx: Tx) {
  _ = tx.one<Text>("""
    select set_config('enable_seqscan', 'off', true) || set_config('jit', 'off', true)
      || set_config('plan_cache_mode', 'force_custom_plan', true)
    """)
}

// A lesson and a card, with the columns of each that the queries below need.
data Uncovered is Row {
  lesson_id: Int,
  class_id: Int,
  deck_id: Int,
  last_edit_id: Int,
  card_id: Int,
  phrase_id: Int,
  kind: Kind,
  made_by: Int?,
  retired_by: Int?,
  restores: Int?,
}

// Pairs each taught lesson with each card that it doesn't cover, whichever deck that's in. A lesson
// covers a card that it taught, or that has the reviews of one that it taught. There are very many
// such pairs, so a query has to pick out both its lessons and its cards.
fn uncovered(instructor: Instructor) -> Rows<Uncovered> {
  """
    select lesson.id as lesson_id, lesson.class_id, lesson.deck_id, lesson.last_edit_id,
      card.id as card_id, card.phrase_id, card.kind, card.made_by, card.retired_by, card.restores
    from {access.lessons(instructor)}, {access.cards(instructor)}
    where lesson.taught_at is not null and not exists (
      select 1 from {access.card_sources(instructor)}
      where card_source.card_id = card.id and exists (
        select 1 from {access.taught_cards(instructor)}
        where taught_card.lesson_id = lesson.id and taught_card.card_id = card_source.source_id
        offset 0)
      offset 0)
    """
}

// The current cards in each lesson's deck that it doesn't cover. This starts from the lesson, and
// doesn't read the deck of one that's only planned.
fn untaught(instructor: Instructor) -> Rows<LessonCard> {
  """
    select lesson.id as lesson_id, card.card_id from {access.lessons(instructor)},
      lateral (
        select deck_phrase.phrase_id from {access.deck_phrases(instructor)}
        where deck_phrase.deck_id = lesson.deck_id offset 0) deck_phrase,
      lateral (
        select uncovered.card_id from {uncovered(instructor)} uncovered
        where uncovered.lesson_id = lesson.id and uncovered.phrase_id = deck_phrase.phrase_id
          and uncovered.retired_by is null offset 0) card
    where lesson.taught_at is not null
    """
}

pub data LessonInClass is Json, Row { class_id: Int, lesson_id: Int }

// Returns the lessons, of any class, that have to be revisited for one of these current cards.
//
// This goes without `keep_to_indexes`, whose settings would last for the rest of its caller's edit,
// and apply to the database's checks as that commits. It starts from an edit's cards, which are 30
// at most, and not from a deck's thousands.
pub fn lessons_missing(
  instructor: Instructor,
  edit tx: Tx,
  card_ids: [Int],
) -> List<LessonInClass> {
  tx.all<LessonInClass>("""
    select distinct uncovered.class_id, uncovered.lesson_id from {uncovered(instructor)} uncovered
    join {access.deck_phrases(instructor)}
      on deck_phrase.phrase_id = uncovered.phrase_id and deck_phrase.deck_id = uncovered.deck_id
    where uncovered.card_id = any({card_ids})
    order by uncovered.class_id, uncovered.lesson_id
    """)
}

// `edits` are those since the lesson that led to its untaught cards.
data Revisit is Json { lesson: Flat<Lesson>, untaught_cards: Int, edits: List<Edit> }

fn list_revisits(instructor: Instructor, edit tx: Tx, id: Int, paging: Paging) -> Page<Revisit> {
  keep_to_indexes(edit tx)
  class = classes.find(instructor, edit tx, id)
  rows = access.lessons(instructor).where("""
    class_id = {class.id} and exists (
      select 1 from {untaught(instructor)} missing where missing.lesson_id = lesson.id offset 0)
    """)
  page = tx.page<Lesson>(rows, "id", paging.page())
  Page { items: page.items.map(lesson => explain(instructor, edit tx, lesson)), next: page.next }
}

fn explain(instructor: Instructor, edit tx: Tx, lesson: Lesson) -> Revisit {
  card_ids =
    tx.all<Int>("select card_id from {untaught(instructor)} missing where lesson_id = {lesson.id}")

  // An untaught card may have replaced one that was already untaught, so this goes back through
  // those to the edit that began it. One that an undo brought back also replaces the card that it
  // was.
  causes = tx.all<Edit>("""
    with recursive lacked as (
      select card.kind, card.made_by, card.restores from {access.cards(instructor)}
      where card.id = any({card_ids})
      union
      select card.kind, card.made_by, card.restores from lacked
      join lateral (
        select uncovered.* from {uncovered(instructor)} uncovered
        where uncovered.lesson_id = {lesson.id} and uncovered.made_by > uncovered.last_edit_id
          and (uncovered.retired_by = lacked.made_by or uncovered.card_id = lacked.restores)
          and uncovered.kind = lacked.kind offset 0
      ) card on true)
    select * from {access.edits(instructor)}
    where id > (select last_edit_id from {access.lessons(instructor)} where lesson.id = {lesson.id})
      and id = any(array(select lacked.made_by from lacked))
    order by id
    """)
  Revisit { lesson: Flat(lesson), untaught_cards: card_ids.size, edits: causes }
}

fn list_untaught_cards(
  instructor: Instructor,
  edit tx: Tx,
  id: Int,
  paging: Paging,
) -> Page<StoredCard> {
  keep_to_indexes(edit tx)
  lesson = error.found(tx.find<Lesson>(access.lessons(instructor), id))
  missing = untaught(instructor).where("lesson_id = {lesson.id}")
  rows =
    access.cards(instructor).where("id = any(array(select missing.card_id from {missing} missing))")
  tx.page<StoredCard>(rows, "id", paging.page())
}
