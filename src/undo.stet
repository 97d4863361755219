// Takes an edit back. A retired card never changes, so one that the edit retired comes back as a
// new card. Its sources are those that it had, and each card that has carried it on since.
import error
import sql { Row }
import server/db { Tx }
import server/http
import server/verbs { Verbs }
import ./access { Editor }
import ./cards { Card }
import ./decks
import ./edit_log { Edit, Snapshot }
import ./outcomes { Descent, Outcome }
import ./phrases { InDeck }
import ./progress
import ./survival { OldCard }

pub fn add_routes(edit router: http.Router<Text>) {
  // A merge replays its reviews for one card at a time, and its undo for up to ten. A transaction
  // can't yield, so this has ten times the usual CPU time.
  router.with(http.Options { cpu: 2.5s }, group => group.change("POST /edits/:id/undo", undo))
}

fn undo(editor: Editor, edit tx: Tx, id: Int) -> Outcome {
  undone = edit_log.find(editor.instructor, edit tx, id)
  before = edit_log.snapshots(editor.instructor, edit tx, [id], :before)
  if undone.kind == :undo or before.is_empty() or is_undone(editor, edit tx, id) {
    fail error.conflict(
      "edit {id} is already undone, is an undo, or is from before edits could be undone",
      code: "not_undoable",
    )
  }

  after = edit_log.snapshots(editor.instructor, edit tx, [id], :after)
  after_ids = after.map(each => each.phrase_id)
  if last_edit_of(editor, edit tx, after_ids) is some(last) and last > id {
    fail error.conflict("edit {last} has to be undone first", code: "edited_since")
  }

  taken = phrases.old_cards(editor, edit tx, after_ids)
  made = edit_log.record_before(editor, edit tx, :undo, after_ids, undoes: id)
  if undone.kind == :fix {
    phrases.reword(editor, edit tx, before[0].phrase_id, before[0].wording)
  } else {
    restore_phrases(editor, edit tx, made, before, after)
  }

  histories = restore_cards(editor, edit tx, made, id, taken)
  outcomes.finish(editor, edit tx, made, before.map(each => each.phrase_id), taken, histories)
}

fn is_undone(editor: Editor, edit tx: Tx, id: Int) -> Bool {
  tx.one<Int>("select id from {editor.edits()} where undoes = {id}") is not none
}

// The latest fix, merge or split that took any of these phrases, and isn't undone.
fn last_edit_of(editor: Editor, edit tx: Tx, phrase_ids: [Int]) -> Int? {
  tx.one<Int>("""
    select edit.id from {editor.edits()}
    join {editor.edit_phrases()} on edit_phrase.edit_id = edit.id
    where edit_phrase.side = 'before' and edit_phrase.phrase_id = any({phrase_ids})
      and edit.undoes is null and not exists (
        select 1 from {editor.edits().read_only()} undo where undo.undoes = edit.id)
    order by edit.id desc limit 1
    """)
}

// ## Phrases

// A retired phrase can't be edited, so those that come back still have their wordings.
fn restore_phrases(editor: Editor, edit tx: Tx, made: Edit, before: [Snapshot], after: [Snapshot]) {
  before_ids = before.map(phrase => phrase.phrase_id)
  after_ids = after.map(phrase => phrase.phrase_id)
  tx.execute("update {editor.phrases()} set retired_by = null where id = any({before_ids})")
  phrases.retire(editor, edit tx, after_ids, made.id)

  now = edit_log.snapshots(editor.instructor, edit tx, [made.id], :before)
  var deck_ids = Set.of(decks.take_out_of_decks(editor, edit tx, after_ids))
  for phrase in before { deck_ids.add_all(phrase.deck_ids) }
  places = deck_ids.keys()
    .filter(deck_id => gets_any_back(deck_id, before, after, now))
    .flat_map(deck_id => {
      returning_to(deck_id, before).map(phrase_id => InDeck { deck_id, phrase_id })
    })

  _ = tx.insert_all(editor.deck_phrases(), places)
}

// `after` has the phrases that the edit left, as it left them, and `now` has them as they are. A
// split that names decks may have given none to a deck that had the old phrase, or some to one that
// didn't.
fn gets_any_back(deck_id: Int, before: [Snapshot], after: [Snapshot], now: [Snapshot]) -> Bool {
  spec had_any = any phrase in before { phrase.deck_ids.has(deck_id) }
  spec was_given_any = any phrase in after { phrase.deck_ids.has(deck_id) }
  spec has_any = any phrase in now { phrase.deck_ids.has(deck_id) }

  // A deck that's as the edit left it is neither left without phrases that it had, nor given
  // others.
  claim if now.size == after.size and every at in 0..now.size {
    now[at].phrase_id == after[at].phrase_id
      and now[at].deck_ids.has(deck_id) == after[at].deck_ids.has(deck_id)
  } {
    result == had_any
  }

  // If the edit kept to the old phrases' decks, a deck gets some back just if it loses one.
  claim if was_given_any == had_any { result == has_any }

  (given, held) = (ids_in_deck(deck_id, after), ids_in_deck(deck_id, now))
  if ids_in_deck(deck_id, before).is_empty() {
    held.any(id => not given.has(id))
  } else {
    given.is_empty() or not held.is_empty()
  }
}

fn ids_in_deck(deck_id: Int, phrases: [Snapshot]) -> List<Int> {
  phrases.filter(phrase => phrase.deck_ids.has(deck_id)).map(phrase => phrase.phrase_id)
}

// Returns the phrases that come back to a deck which gets any.
fn returning_to(deck_id: Int, before: [Snapshot]) -> List<Int> {
  // The deck gets back each phrase that it had, or all of them if it had none.
  claim every phrase in before {
    if phrase.deck_ids.has(deck_id) or not any other in before { other.deck_ids.has(deck_id) } {
      result.has(phrase.phrase_id)
    }
  }

  // If it had any, it gains none that only other decks had.
  claim every id in result {
    any phrase in before {
      phrase.phrase_id == id
        and (phrase.deck_ids.has(deck_id)
          or not any other in before { other.deck_ids.has(deck_id) })
    }
  }

  had = ids_in_deck(deck_id, before)
  if had.is_empty() { before.map(phrase => phrase.phrase_id) } else { had }
}

// ## Cards

// A card as it was just before the edit. It isn't produced from the wording again, since today's
// rules might refuse one that an earlier release stored.
data Original is Row {
  id: Int,
  phrase_id: Int,
  card: Card,
  earlier_answers: List<Text>,
  has_survived: Bool,  // The edit was a fix that kept it.
}

fn restore_cards(
  editor: Editor,
  edit tx: Tx,
  made: Edit,
  undone_id: Int,
  taken: [OldCard],
) -> List<Descent> {
  originals = tx.all<Original>("""
    select card.id, card.phrase_id, card.kind, edit_card.prompt, edit_card.answer,
      card.earlier_answers, card.retired_by is distinct from {undone_id} as has_survived
    from {editor.edit_cards()} join {editor.cards()} on card.id = edit_card.card_id
    where edit_card.edit_id = {undone_id}
    order by card.phrase_id, card.kind
    """)
  retired = taken.filter(
    card => not originals.any(original => original.has_survived and original.card.kind == card.kind)
  )
  retired_ids = retired.map(card => card.id)
  phrases.retire_cards(editor, edit tx, retired_ids, made.id)
  progress.drop_schedules(editor, edit tx, retired_ids)

  histories = originals.map(original => if original.has_survived {
    reword_back(editor, edit tx, original, taken)
  } else {
    bring_back(editor, edit tx, made, original, taken)
  })

  // The duplicates of a merge may share most of their reviews, so each kind's are replayed
  // together.
  for kind in cards.Kind.all {
    ids = tx.all<Int>("select id from {editor.cards()} where made_by = {made.id} and kind = {kind}")
    progress.recalculate_for_everyone(editor, edit tx, ids)
  }

  histories
}

// The card has another id by now if a later edit retired it, and was undone.
fn reword_back(editor: Editor, edit tx: Tx, original: Original, taken: [OldCard]) -> Descent {
  current = taken.first_where(card => card.kind == original.card.kind)
    else panic("every later edit is undone, so the phrase has the cards that the fix left")
  earlier_answers = survival.answers_besides([current], original.card.answer)
  phrases.reword_card(editor, edit tx, current.id, original.card, earlier_answers)
  Descent { card_id: current.id, from_card_ids: [current.id] }
}

fn bring_back(
  editor: Editor,
  edit tx: Tx,
  made: Edit,
  original: Original,
  taken: [OldCard],
) -> Descent {
  // These have only the answers that they were given themselves. A merged card also remembers those
  // of the other duplicates, whose reviews don't come back with this one.
  carriers = tx.all<OldCard>("""
    select card.id, card.kind, card.answer,
      array(select edit_card.answer from {editor.edit_cards()} where edit_card.card_id = card.id)
        as earlier_answers
    from {editor.card_sources()} join {editor.cards()} on card.id = card_source.card_id
    where card_source.source_id = {original.id} and card.id <> {original.id}
    order by card.id
    """)
  as_it_was = OldCard {
    id: original.id,
    kind: original.card.kind,
    answer: original.card.answer,
    earlier_answers: original.earlier_answers,
  }

  card_id = phrases.insert_card(
    editor,
    edit tx,
    original.phrase_id,
    original.card,
    made.id,
    survival.answers_besides([as_it_was] + carriers, original.card.answer),
    restores: original.id,
  )

  carrier_ids = carriers.map(card => card.id)
  source_ids = progress.sources_of(edit tx, editor.histories(), [original.id]) + carrier_ids
  progress.add_sources(editor, edit tx, card_id, source_ids)
  Descent {
    card_id,
    from_card_ids: [original.id] + carrier_ids.filter(id => taken.any(card => card.id == id)),
  }
}
