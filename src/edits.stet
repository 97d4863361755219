// Instructors' edits to phrases. Each is one transaction, which also settles every trainee's
// histories and schedules.
import json { Json }
import sql { Row }
import server/db { Tx }
import server/http
import server/row
import server/verbs { Verbs }
import ./access { Instructor }
import ./cards { Wording }
import ./phrases { PhraseView, StoredCard }
import ./survival

pub fn add_routes(edit router: http.Router<Text>) { router.change("PATCH /phrases/:id", fix) }

pub type EditKind = fix | merge | split
pub EditKind is Json
pub EditKind is Row

pub data Edit is Json, Row { id: Int, kind: EditKind, instructor_id: Int, made_at: Moment }

// A card as it is after an edit, and the cards whose histories it has. With none, it starts afresh.
data Descent is Json { card_id: Int, from_card_ids: List<Int> }

data Outcome {
  made: Edit,
  phrases: List<PhraseView>,
  histories: List<Descent>,
  ended_card_ids: List<Int>,  // The cards whose histories nothing carries on.
}

Outcome is Json { made as "edit" }

// The phrase keeps its id, and so does each card that survives.
fn fix(instructor: Instructor, edit tx: Tx, id: Int, patch: http.Patch<Wording>) -> Outcome {
  wording = patch.applied_to(phrases.find(instructor, edit tx, id).wording)
  before = phrases.current_cards(instructor, edit tx, [id])
  after =
    phrases.cards_for(wording).map(card => (card, survival.predecessors(before, card).first()))

  made = record(instructor, edit tx, :fix)
  phrases.reword(instructor, edit tx, id, wording)
  ended = before.filter(card => not after.any(((_, kept)) => kept == card.id.value))
  retire(instructor, edit tx, made, ended)

  var histories = List<Descent>()
  for (card, kept) in after {
    if kept is some(card_id) {
      tx.must_change("""
        update {access.cards(instructor)} set prompt = {card.prompt}, answer = {card.answer}
        where id = {card_id}
        """)
      histories.push(Descent { card_id, from_card_ids: [card_id] })
    } else {
      card_id = phrases.insert_card(instructor, edit tx, id, card, made_by: made.id)
      histories.push(Descent { card_id, from_card_ids: [] })
    }
  }

  outcome(instructor, edit tx, made, [id], before, histories)
}

fn record(instructor: Instructor, edit tx: Tx, kind: EditKind) -> Edit {
  row.required(tx.execute_one<Edit>("""
    insert into {access.edits(instructor)} (kind, instructor_id, made_at)
    values ({kind}, {access.account_id(instructor.id)}, now())
    returning *
    """))
}

// A retired card keeps its reviews, but is never due again.
fn retire(instructor: Instructor, edit tx: Tx, made: Edit, retired: [StoredCard]) {
  ids = retired.map(card => card.id.value)
  tx.execute("update {access.cards(instructor)} set retired_by = {made.id} where id = any({ids})")
  tx.execute("delete from {access.all_records(instructor).schedules} where card_id = any({ids})")
}

fn outcome(
  instructor: Instructor,
  edit tx: Tx,
  made: Edit,
  phrase_ids: [Int],
  before: [StoredCard],
  histories: [Descent],
) -> Outcome {
  Outcome {
    made,
    phrases: phrase_ids.map(id => phrases.show(instructor, edit tx, id)),
    histories,
    ended_card_ids: before
      .map(card => card.id.value)
      .filter(id => not histories.any(descent => descent.from_card_ids.has(id))),
  }
}
