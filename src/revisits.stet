// Which lessons a class has to revisit. That's worked out afresh from the cards that each lesson
// taught and those that its deck has now, so no edit has to remember to flag one.
import error
import format { Flat }
import json { Json }
import sql { Row, Rows }
import server/db { Page, Tx }
import server/http
import server/verbs { Verbs }
import ./access { Editor, Instructor }
import ./classes { Lesson }
import ./edits { Edit }
import ./inputs { Paging }
import ./phrases { StoredCard }

pub fn add_routes(edit router: http.Router<Text>) {
  router.query("GET /classes/:id/revisits", list_revisits)
  router.query("GET /lessons/:id/untaught-cards", list_untaught_cards)
}

pub fn record_teaching(editor: Editor, edit tx: Tx, lesson: Lesson) {
  taught = editor.taught_cards()
  card_ids = tx.all<Int>("""
    select card.id from {editor.deck_phrases()}
    join {editor.cards()} on card.phrase_id = deck_phrase.phrase_id
    where deck_phrase.deck_id = {lesson.deck_id} and card.retired_by is null
    """)
  tx.execute("delete from {taught} where lesson_id = {lesson.id}")
  _ = tx.insert_all(taught, card_ids.map(card_id => LessonCard {
    lesson_id: lesson.id.value,
    card_id,
  }))
}

data LessonCard is Row { lesson_id: Int, card_id: Int }

// The cards that were taught in each lesson, or that have the reviews of one that was.
fn covered(instructor: Instructor) -> Rows<LessonCard> {
  """
    select taught_card.lesson_id, card_source.card_id from {access.card_sources(instructor)}
    join {access.taught_cards(instructor)} on taught_card.card_id = card_source.source_id
    """
}

// The current cards of taught lessons that those didn't cover.
fn untaught(instructor: Instructor) -> Rows<LessonCard> {
  """
    select lesson.id as lesson_id, card.id as card_id from {access.lessons(instructor)}
    join {access.deck_phrases(instructor)} on deck_phrase.deck_id = lesson.deck_id
    join {access.cards(instructor)} on card.phrase_id = deck_phrase.phrase_id
    where lesson.taught_at is not null and card.retired_by is null and not exists (
      select 1 from {covered(instructor)} covered
      where covered.card_id = card.id and covered.lesson_id = lesson.id)
    """
}

pub data LessonInClass is Json, Row { class_id: Int, lesson_id: Int }

// Returns the lessons, of any class, that have to be revisited for one of these cards.
pub fn lessons_missing(
  instructor: Instructor,
  edit tx: Tx,
  card_ids: [Int],
) -> List<LessonInClass> {
  missing = untaught(instructor).where("card_id = any({card_ids})")
  tx.all<LessonInClass>("""
    select class_id, id as lesson_id from {access.lessons(instructor)}
    where id in (select missing.lesson_id from {missing} missing)
    order by class_id, id
    """)
}

// `edits` are those since the lesson that led to its untaught cards.
data Revisit is Json { lesson: Flat<Lesson>, untaught_cards: Int, edits: List<Edit> }

fn list_revisits(instructor: Instructor, edit tx: Tx, id: Int, paging: Paging) -> Page<Revisit> {
  class = classes.find(instructor, edit tx, id)
  rows = access.lessons(instructor).where("""
    class_id = {class.id}
      and exists (select 1 from {untaught(instructor)} missing where missing.lesson_id = lesson.id)
    """)
  page = tx.page<Lesson>(rows, "id", paging.page())
  Page { items: page.items.map(lesson => explain(instructor, edit tx, lesson)), next: page.next }
}

fn explain(instructor: Instructor, edit tx: Tx, lesson: Lesson) -> Revisit {
  card_ids =
    tx.all<Int>("select card_id from {untaught(instructor)} missing where lesson_id = {lesson.id}")

  // An untaught card may have replaced one that was already untaught, so this goes back through
  // those to the edit that began it. One that an undo brought back also replaces the card that it
  // was.
  causes = tx.all<Edit>("""
    with recursive lacked as (
      select card.kind, card.made_by, card.restores from {access.cards(instructor)}
      where card.id = any({card_ids})
      union
      select card.kind, card.made_by, card.restores from lacked
      join {access.cards(instructor)} on card.kind = lacked.kind
        and (card.retired_by = lacked.made_by or card.id = lacked.restores)
      join {access.lessons(instructor)} on lesson.id = {lesson.id}
      where card.made_by > lesson.last_edit_id and not exists (
        select 1 from {covered(instructor)} covered
        where covered.card_id = card.id and covered.lesson_id = lesson.id))
    select * from {access.edits(instructor)}
    where id > (select last_edit_id from {access.lessons(instructor)} where lesson.id = {lesson.id})
      and id in (select lacked.made_by from lacked)
    order by id
    """)
  Revisit { lesson: Flat(lesson), untaught_cards: card_ids.size, edits: causes }
}

fn list_untaught_cards(
  instructor: Instructor,
  edit tx: Tx,
  id: Int,
  paging: Paging,
) -> Page<StoredCard> {
  lesson = error.found(tx.find<Lesson>(access.lessons(instructor), id))
  missing = untaught(instructor).where("lesson_id = {lesson.id}")
  rows = access.cards(instructor).where("id in (select missing.card_id from {missing} missing)")
  tx.page<StoredCard>(rows, "id", paging.page())
}
