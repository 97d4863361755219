// Instructors' edits to phrases. Each is one transaction, which also settles every trainee's
// histories and schedules.
import error
import format { Flat }
import json { Json }
import sql { Row }
import server/db { Tx }
import server/http
import server/row
import server/verbs { Verbs }
import ./access { Editor, Instructor }
import ./answers
import ./blanks { Cue }
import ./cards { Wording }
import ./decks
import ./edit_log
import ./phrases { InDeck, PhraseView }
import ./progress
import ./revisits { LessonInClass }
import ./survival { OldCard }

pub fn add_routes(edit router: http.Router<Text>) {
  router.change("PATCH /phrases/:id", fix)
  router.change("POST /merges", merge)

  // Ten of the longest wordings take 180 KB, if each character is escaped, and their decks 21 KB.
  router.with(
    http.Options { max_body: 262_144 },
    group => group.change("POST /phrases/:id/split", split),
  )
}

pub type EditKind = fix | merge | split | undo
pub EditKind is Json
pub EditKind is Row

pub data Edit is Json, Row {
  id: Int,
  kind: EditKind,
  instructor_id: Int,
  made_at: Moment,
  undoes: Int?,
}

// A card as it is after an edit, and the cards whose histories it has. With none, it starts afresh.
pub data Descent is Json { card_id: Int, from_card_ids: List<Int> }

pub data Outcome {
  made: Edit,
  phrases: List<PhraseView>,
  histories: List<Descent>,
  ended_card_ids: List<Int>,  // The cards whose histories nothing carries on.
  lessons_to_revisit: List<LessonInClass>,
}

pub Outcome is Json { made as "edit" }

// The phrase keeps its id, and so does each card that survives.
fn fix(editor: Editor, edit tx: Tx, id: Int, patch: http.Patch<Wording>) -> Outcome {
  wording = patch.applied_to(phrases.find_current(editor.instructor, edit tx, id).wording)
  before = old_cards(editor, edit tx, [id])
  after = phrases.cards_for(wording).map(card => (card, survival.inheritance(before, card)))

  made = record(editor, edit tx, :fix, [id])
  phrases.reword(editor, edit tx, id, wording)
  ended =
    before.filter(card => not after.any(((_, inherited)) => inherited.from_card_ids.has(card.id)))
  retire(editor, edit tx, made, ended)
  progress.drop_schedules(editor, edit tx, ended.map(card => card.id))

  var histories = List<Descent>()
  for (card, inherited) in after {
    if inherited.from_card_ids.first() is some(card_id) {
      phrases.reword_card(editor, edit tx, card_id, card, inherited.earlier_answers)
      histories.push(Descent { card_id, from_card_ids: [card_id] })
    } else {
      card_id = phrases.insert_card(editor, edit tx, id, card, made_by: made.id)
      histories.push(Descent { card_id, from_card_ids: [] })
    }
  }

  finish(editor, edit tx, made, [id], before, histories)
}

// The most phrases that one edit merges or makes.
const max_phrases = 10

type DeckIds = List<Int>
  where it.size <= 100 and Set.of(it).size == it.size, "must have up to 100 ids, and none twice"

// A phrase that a merge or a split makes. Only a split lets its caller name the decks.
data NewPhrase is Json { wording: Flat<Wording>, deck_ids: DeckIds? = none }

type PhraseIds = List<Int> where 2 <= it.size <= max_phrases, "must have 2 to 10 ids"
data Merge is Json { phrase_ids: PhraseIds, into: Wording }

fn merge(editor: Editor, edit tx: Tx, wanted: Merge) -> Outcome {
  error.check(Set.of(wanted.phrase_ids).size == wanted.phrase_ids.size, "a phrase is listed twice")
  replace_phrases(editor, edit tx, :merge, wanted.phrase_ids, [
    NewPhrase { wording: Flat(wanted.into) },
  ])
}

type Parts = List<NewPhrase> where 2 <= it.size <= max_phrases, "must have 2 to 10 phrases"
data Split is Json { into: Parts }

fn split(editor: Editor, edit tx: Tx, id: Int, wanted: Split) -> Outcome {
  // A trainee who's shown a card has to be able to tell which part it asks about.
  wordings = wanted.into.map(part => part.wording.value)
  for at, part in wordings {
    if wordings[..at].any(earlier => are_written_alike(earlier, part)) {
      fail error.bad_request("the parts have to differ in text or context", code: "parts_alike")
    }
  }

  _ = phrases.find_current(editor.instructor, edit tx, id)  // A 404 or a 409 comes before this 400.
  if blanks.any_look_alike(wordings.filter_map(part => missing_word_cue(part))) {
    fail error.bad_request(
      "two parts' missing-word cards would look alike, and a context would tell them apart if it differed in more than the missing word",
      code: "parts_alike",
    )
  }

  // This 404 comes after the other checks, and before anything is written.
  decks.check_all_exist(
    editor.instructor,
    edit tx,
    wanted.into.flat_map(part => part.deck_ids else []),
  )
  replace_phrases(editor, edit tx, :split, [id], wanted.into)
}

fn missing_word_cue(part: Wording) -> Cue? {
  card = try phrases.cards_for(part).first_where(card => card.kind == :missing_word)
  Cue { prompt: card.prompt, context: card.shown_context(part.context) else "" }
}

fn are_written_alike(a: Wording, b: Wording) -> Bool {
  answers.are_same(a.text, b.text) and answers.are_same(a.context else "", b.context else "")
}

// Retires the old phrases. Each new one goes in the decks that it names, or else in every deck that
// had any of them.
fn replace_phrases(
  editor: Editor,
  edit tx: Tx,
  kind: EditKind,
  old_ids: [Int],
  new_phrases: [NewPhrase],
) -> Outcome {
  for id in old_ids { _ = phrases.find_current(editor.instructor, edit tx, id) }
  before = old_cards(editor, edit tx, old_ids)

  made = record(editor, edit tx, kind, old_ids)
  tx.execute("update {editor.phrases()} set retired_by = {made.id} where id = any({old_ids})")
  retire(editor, edit tx, made, before)
  old_deck_ids = take_out_of_decks(editor, edit tx, old_ids)

  var new_ids = List<Int>(), histories = List<Descent>()
  for new in new_phrases {
    id = phrases.insert(editor, edit tx, new.wording.value, made_by: made.id)
    new_ids.push(id)
    put_in_decks(editor, edit tx, id, new.deck_ids else old_deck_ids)
    for card in phrases.cards_for(new.wording.value) {
      inherited = survival.inheritance(before, card)
      descent = Descent {
        card_id: phrases.insert_card(editor, edit tx, id, card, made.id, inherited.earlier_answers),
        from_card_ids: inherited.from_card_ids,
      }

      inherit(editor, edit tx, descent)
      histories.push(descent)
    }
  }

  progress.drop_schedules(editor, edit tx, before.map(card => card.id))
  finish(editor, edit tx, made, new_ids, before, histories)
}

pub fn old_cards(editor: Editor, edit tx: Tx, phrase_ids: [Int]) -> List<OldCard> {
  tx.all<OldCard>("""
    select * from {editor.cards()} where phrase_id = any({phrase_ids}) and retired_by is null
    order by phrase_id, kind
    """)
}

data CardSource is Row { card_id: Int, source_id: Int }

pub fn add_sources(editor: Editor, edit tx: Tx, card_id: Int, source_ids: [Int]) {
  _ = tx.insert_all(
    editor.card_sources(),
    source_ids.map(source_id => CardSource { card_id, source_id }),
  )
}

// Cards that came from one split share a source, which a merge of them has to take only once.
fn inherit(editor: Editor, edit tx: Tx, descent: Descent) {
  source_ids = progress.sources_of(edit tx, editor.histories(), descent.from_card_ids)
  add_sources(editor, edit tx, descent.card_id, source_ids)

  // With one predecessor the histories are the same, and so are the schedules. Copying them keeps a
  // large split from holding up every trainee for seconds.
  if descent.from_card_ids is [only] {
    progress.copy_schedules(editor, edit tx, only, descent.card_id)
  } else {
    progress.recalculate_for_everyone(editor, edit tx, [descent.card_id])
  }
}

fn put_in_decks(editor: Editor, edit tx: Tx, phrase_id: Int, deck_ids: [Int]) {
  _ = tx.insert_all(editor.deck_phrases(), deck_ids.map(deck_id => InDeck { deck_id, phrase_id }))
}

// Returns the decks that had any of these phrases.
pub fn take_out_of_decks(editor: Editor, edit tx: Tx, ids: [Int]) -> List<Int> {
  places = editor.deck_phrases()
  deck_ids = tx.all<Int>("select distinct deck_id from {places} where phrase_id = any({ids})")
  tx.execute("delete from {places} where phrase_id = any({ids})")
  deck_ids
}

// Begins an edit that takes these phrases, before it has changed them.
pub fn record(
  editor: Editor,
  edit tx: Tx,
  kind: EditKind,
  phrase_ids: [Int],
  undoes: Int? = none,
) -> Edit {
  made = row.required(tx.execute_one<Edit>("""
    insert into {editor.edits()} (kind, instructor_id, made_at, undoes)
    values ({kind}, {access.account_id(editor.instructor.id)}, now(), {undoes})
    returning *
    """))
  edit_log.take_snapshots(editor, edit tx, made, :before, phrase_ids)
  tx.execute("""
    insert into {editor.edit_cards()} (edit_id, card_id, prompt, answer)
    select {made.id}, id, prompt, answer from {editor.cards()}
    where phrase_id = any({phrase_ids}) and retired_by is null
    """)
  made
}

// A retired card keeps its reviews.
pub fn retire(editor: Editor, edit tx: Tx, made: Edit, retired: [OldCard]) {
  ids = retired.map(card => card.id)
  tx.execute("update {editor.cards()} set retired_by = {made.id} where id = any({ids})")
}

// Ends an edit that has left these phrases.
pub fn finish(
  editor: Editor,
  edit tx: Tx,
  made: Edit,
  phrase_ids: [Int],
  before: [OldCard],
  histories: [Descent],
) -> Outcome {
  edit_log.take_snapshots(editor, edit tx, made, :after, phrase_ids)
  instructor = editor.instructor
  Outcome {
    made,
    phrases: phrase_ids.map(id => phrases.show(instructor, edit tx, id)),
    histories,
    ended_card_ids: before
      .map(card => card.id)
      .filter(id => not histories.any(descent => descent.from_card_ids.has(id))),
    lessons_to_revisit: revisits.lessons_missing(
      instructor,
      edit tx,
      histories.map(descent => descent.card_id),
    ),
  }
}
