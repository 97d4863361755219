// The routes that fix, merge and split phrases. Each is one transaction, which also settles every
// trainee's histories and schedules.
import error
import format { Flat }
import json { Json }
import server/db { Tx }
import server/http
import server/verbs { Verbs }
import ./access { Editor }
import ./answers
import ./blanks { Cue }
import ./cards { Wording }
import ./decks
import ./edit_log { EditKind }
import ./outcomes { Descent, Outcome }
import ./phrases { Phrase }
import ./progress
import ./survival

pub fn add_routes(edit router: http.Router<Text>) {
  router.change("PATCH /phrases/:id", fix)
  router.change("POST /merges", merge)

  // Ten of the longest wordings take 180 KB, if each character is escaped, and their decks 21 KB.
  router.with(
    http.Options { max_body: 262_144 },
    group => group.change("POST /phrases/:id/split", split),
  )
}

// The phrase keeps its id, and so does each card that survives.
fn fix(editor: Editor, edit tx: Tx, id: Int, patch: http.Patch<Wording>) -> Outcome {
  wording = patch.applied_to(phrases.find_current(editor.instructor, edit tx, id).wording)
  before = phrases.old_cards(editor, edit tx, [id])
  after = phrases.cards_for(wording).map(card => (card, survival.inheritance(before, card)))

  made = edit_log.record_before(editor, edit tx, :fix, [id])
  phrases.reword(editor, edit tx, id, wording)

  // A phrase has one current card of each kind, so these have to go before any is added.
  ended_ids =
    survival.ended_ids(before, after.flat_map(((_, inherited)) => inherited.from_card_ids))
  phrases.retire_cards(editor, edit tx, ended_ids, made.id)
  progress.drop_schedules(editor, edit tx, ended_ids)

  var histories = List<Descent>()
  for (card, inherited) in after {
    if inherited.from_card_ids.first() is some(card_id) {
      phrases.reword_card(editor, edit tx, card_id, card, inherited.earlier_answers)
      histories.push(Descent { card_id, from_card_ids: [card_id] })
    } else {
      card_id = phrases.insert_card(editor, edit tx, id, card, made_by: made.id)
      histories.push(Descent { card_id, from_card_ids: [] })
    }
  }

  outcomes.finish(editor, edit tx, made, [id], before, histories)
}

// The most phrases that one edit merges or makes.
const max_phrases = 10

type DeckIds = List<Int>
  where it.size <= 100 and Set.of(it).size == it.size, "must have up to 100 ids, and none twice"

// A phrase that a merge or a split makes. Only a split lets its caller name the decks.
data NewPhrase is Json { wording: Flat<Wording>, deck_ids: DeckIds? = none }

type PhraseIds = List<Int> where 2 <= it.size <= max_phrases, "must have 2 to 10 ids"
data Merge is Json { phrase_ids: PhraseIds, into: Wording }

fn merge(editor: Editor, edit tx: Tx, wanted: Merge) -> Outcome {
  error.check(Set.of(wanted.phrase_ids).size == wanted.phrase_ids.size, "a phrase is listed twice")
  duplicates = wanted.phrase_ids.map(id => phrases.find_current(editor.instructor, edit tx, id))
  replace_phrases(editor, edit tx, :merge, duplicates, [NewPhrase { wording: Flat(wanted.into) }])
}

type Parts = List<NewPhrase> where 2 <= it.size <= max_phrases, "must have 2 to 10 phrases"
data Split is Json { into: Parts }

// Callers can see which refusal comes first, so these checks have to stay in this order.
fn split(editor: Editor, edit tx: Tx, id: Int, wanted: Split) -> Outcome {
  wordings = wanted.into.map(part => part.wording.value)
  check_written_apart(wordings)
  whole = phrases.find_current(editor.instructor, edit tx, id)
  check_cards(wordings)
  deck_ids = wanted.into.flat_map(part => part.deck_ids else [])
  decks.check_all_exist(editor.instructor, edit tx, deck_ids)
  replace_phrases(editor, edit tx, :split, [whole], wanted.into)
}

// A trainee who's shown a card has to be able to tell which part it asks about.
fn check_written_apart(parts: [Wording]) {
  for at, part in parts {
    if parts[..at].any(earlier => are_written_alike(earlier, part)) {
      fail error.bad_request("the parts have to differ in text or context", code: "parts_alike")
    }
  }
}

fn are_written_alike(a: Wording, b: Wording) -> Bool {
  answers.are_same(a.text, b.text) and answers.are_same(a.context else "", b.context else "")
}

// Refuses a part that can't make its cards, and then two whose missing-word cards look alike.
fn check_cards(parts: [Wording]) {
  if blanks.any_look_alike(parts.filter_map(part => missing_word_cue(part))) {
    fail error.bad_request(
      "two parts' missing-word cards would look alike, and a context would tell them apart if it differed in more than the missing word",
      code: "parts_alike",
    )
  }
}

fn missing_word_cue(part: Wording) -> Cue? {
  card = try phrases.cards_for(part).first_where(card => card.kind == :missing_word)
  Cue { prompt: card.prompt, context: card.shown_context(part.context) else "" }
}

// Retires the old phrases. Each new one goes in the decks that it names, or else in every deck that
// had any of them.
fn replace_phrases(
  editor: Editor,
  edit tx: Tx,
  kind: EditKind,
  old_phrases: [Phrase],
  new_phrases: [NewPhrase],
) -> Outcome {
  old_ids = old_phrases.map(phrase => phrase.id.value)
  before = phrases.old_cards(editor, edit tx, old_ids)
  old_card_ids = before.map(card => card.id)

  made = edit_log.record_before(editor, edit tx, kind, old_ids)
  phrases.retire(editor, edit tx, old_ids, made.id)
  phrases.retire_cards(editor, edit tx, old_card_ids, made.id)
  old_deck_ids = decks.take_out_of_decks(editor, edit tx, old_ids)

  var new_ids = List<Int>(), histories = List<Descent>()
  for new in new_phrases {
    id = phrases.insert(editor, edit tx, new.wording.value, made_by: made.id)
    new_ids.push(id)
    decks.put_in_decks(editor, edit tx, id, new.deck_ids else old_deck_ids)
    for card in phrases.cards_for(new.wording.value) {
      inherited = survival.inheritance(before, card)
      card_id = phrases.insert_card(editor, edit tx, id, card, made.id, inherited.earlier_answers)
      progress.inherit(editor, edit tx, card_id, inherited.from_card_ids)
      histories.push(Descent { card_id, from_card_ids: inherited.from_card_ids })
    }
  }

  progress.drop_schedules(editor, edit tx, old_card_ids)
  outcomes.finish(editor, edit tx, made, new_ids, before, histories)
}
