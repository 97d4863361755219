// Reads trainees' histories, passes them on to new cards, and keeps the stored schedules equal to
// what those give.
import sql { Everyone, Row, Writable }
import server/db { Tx }
import ./access { Editor, Histories, Schedules }
import ./history { History, Review }
import ./spacing { Schedule }

pub fn sources_of(edit tx: Tx, histories: Histories, card_ids: [Int]) -> List<Int> {
  tx.all<Int>("select distinct source_id from {histories.sources} where card_id = any({card_ids})")
}

data TraineeReview is Row { trainee_id: Int, card_id: Int, review: Review }

fn load(
  edit tx: Tx,
  histories: Histories,
  source_ids: [Int],
  trainee_ids: [Int],
) -> List<TraineeReview> {
  tx.all<TraineeReview>("""
    select trainee_id, card_id, reviewed_at, id, is_correct from {histories.reviews}
    where card_id = any({source_ids}) and trainee_id = any({trainee_ids})
    order by trainee_id
    """)
}

pub fn history_of(edit tx: Tx, histories: Histories, card_id: Int, trainee_id: Int) -> History {
  source_ids = sources_of(edit tx, histories, [card_id])
  history.merge(load(edit tx, histories, source_ids, [trainee_id]).map(each => each.review))
}

data CardWithSources is Row { card_id: Int, source_ids: Set<Int> }

data StoredSchedule is Row { trainee_id: Int, card_id: Int, schedule: Schedule }

// A schedule is always worked out from the whole history, so it can't drift from that. A review
// that several of the cards share is only read once.
pub fn recalculate(
  edit tx: Tx,
  histories: Histories,
  stored: Writable<Schedules, Everyone>,
  card_ids: [Int],
  trainee_ids: [Int],
) {
  cards = tx.all<CardWithSources>("""
    select card_id, array_agg(source_id) as source_ids from {histories.sources}
    where card_id = any({card_ids}) group by card_id
    """)
  source_ids = Set.of(cards.flat_map(card => card.source_ids.keys())).keys()
  found = load(edit tx, histories, source_ids, trainee_ids)

  var schedules = List<StoredSchedule>()
  for own in found.chunks_by(each => each.trainee_id) {
    for card in cards {
      reviews = own.filter(each => card.source_ids.has(each.card_id)).map(each => each.review)
      schedule = spacing.schedule_for(history.merge(reviews)) else continue
      schedules.push(StoredSchedule {
        trainee_id: own[0].trainee_id,
        card_id: card.card_id,
        schedule,
      })
    }
  }

  _ = tx.insert_all(
    stored,
    schedules,
    on_conflict: "(card_id, trainee_id) do update set level = excluded.level, due_at = excluded.due_at",
  )
}

// Histories are read a few trainees at a time, so that a large school's needn't fit in memory.
pub fn recalculate_for_everyone(editor: Editor, edit tx: Tx, card_ids: [Int]) {
  histories = editor.histories()
  source_ids = sources_of(edit tx, histories, card_ids)
  trainee_ids = tx.all<Int>(
    "select distinct trainee_id from {histories.reviews} where card_id = any({source_ids})"
  )
  for batch in trainee_ids.chunks(50) {
    recalculate(edit tx, histories, editor.schedules(), card_ids, batch)
  }
}

fn copy_schedules(editor: Editor, edit tx: Tx, from_card_id: Int, to_card_id: Int) {
  stored = editor.schedules()
  originals = tx.all<StoredSchedule>("select * from {stored} where card_id = {from_card_id}")
  _ = tx.insert_all(stored, originals.map(each => StoredSchedule { ..each, card_id: to_card_id }))
}

pub fn drop_schedules(editor: Editor, edit tx: Tx, card_ids: [Int]) {
  tx.execute("delete from {editor.schedules()} where card_id = any({card_ids})")
}

data CardSource is Row { card_id: Int, source_id: Int }

pub fn add_sources(editor: Editor, edit tx: Tx, card_id: Int, source_ids: [Int]) {
  _ = tx.insert_all(
    editor.card_sources(),
    source_ids.map(source_id => CardSource { card_id, source_id }),
  )
}

// Gives a new card these cards' histories. Cards that came from one split share a source, which a
// merge of them has to take only once.
pub fn inherit(editor: Editor, edit tx: Tx, card_id: Int, from_card_ids: [Int]) {
  source_ids = sources_of(edit tx, editor.histories(), from_card_ids)
  add_sources(editor, edit tx, card_id, source_ids)

  // With one predecessor the histories are the same, and so are the schedules. Copying them keeps a
  // large split from holding up every trainee for seconds.
  if from_card_ids is [only] {
    copy_schedules(editor, edit tx, only, card_id)
  } else {
    recalculate_for_everyone(editor, edit tx, [card_id])
  }
}
