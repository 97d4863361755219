// Reads trainees' histories, and keeps their stored schedules equal to what those give.
import sql { Everyone, Row, Writable }
import server/db { Tx }
import ./access { Editor, Histories, Schedules }
import ./history { History, Review }
import ./spacing { Schedule }

pub fn sources_of(edit tx: Tx, histories: Histories, card_id: Int) -> List<Int> {
  tx.all<Int>("select source_id from {histories.sources} where card_id = {card_id}")
}

data TraineeReview is Row { trainee_id: Int, review: Review }

// Leaves out a trainee who has no reviews.
fn load(
  edit tx: Tx,
  histories: Histories,
  card_id: Int,
  trainee_ids: [Int],
) -> List<(Int, History)> {
  source_ids = sources_of(edit tx, histories, card_id)
  found = tx.all<TraineeReview>("""
    select trainee_id, reviewed_at, id, is_correct from {histories.reviews}
    where card_id = any({source_ids}) and trainee_id = any({trainee_ids})
    order by trainee_id
    """)
  found
    .chunks_by(each => each.trainee_id)
    .map(own => (own[0].trainee_id, history.merge(own.map(each => each.review))))
}

pub fn history_of(edit tx: Tx, histories: Histories, card_id: Int, trainee_id: Int) -> History {
  [(_, found)] = load(edit tx, histories, card_id, [trainee_id]) else return history.merge([])
  found
}

data StoredSchedule is Row { trainee_id: Int, card_id: Int, schedule: Schedule }

// A schedule is always worked out from the whole history, so it can't drift from that.
pub fn recalculate(
  edit tx: Tx,
  histories: Histories,
  stored: Writable<Schedules, Everyone>,
  card_id: Int,
  trainee_ids: [Int],
) {
  schedules = load(edit tx, histories, card_id, trainee_ids)
    .filter_map(((trainee_id, past)) => StoredSchedule {
      trainee_id,
      card_id,
      schedule: try spacing.schedule_for(past),
    })

  _ = tx.insert_all(
    stored,
    schedules,
    on_conflict: "(card_id, trainee_id) do update set level = excluded.level, due_at = excluded.due_at",
  )
}

// Histories are read a few trainees at a time, so that a large school's needn't fit in memory.
pub fn recalculate_for_everyone(editor: Editor, edit tx: Tx, card_id: Int) {
  histories = editor.histories()
  source_ids = sources_of(edit tx, histories, card_id)
  trainee_ids = tx.all<Int>(
    "select distinct trainee_id from {histories.reviews} where card_id = any({source_ids})"
  )
  for batch in trainee_ids.chunks(50) {
    recalculate(edit tx, histories, editor.schedules(), card_id, batch)
  }
}

pub fn copy_schedules(editor: Editor, edit tx: Tx, from_card_id: Int, to_card_id: Int) {
  stored = editor.schedules()
  originals = tx.all<StoredSchedule>("select * from {stored} where card_id = {from_card_id}")
  _ = tx.insert_all(stored, originals.map(each => StoredSchedule { ..each, card_id: to_card_id }))
}

pub fn drop_schedules(editor: Editor, edit tx: Tx, card_ids: [Int]) {
  tx.execute("delete from {editor.schedules()} where card_id = any({card_ids})")
}
