// Phrase records and their cards, as they're stored and shown to instructors.
import error
import format { Flat }
import json { Json }
import sql { Row }
import server/db { Page, Tx }
import server/http { Created }
import server/row
import server/row_ids { Id }
import server/verbs { Verbs }
import ./access { Cards, Editor, Instructor, Phrases }
import ./answers
import ./cards { Card, Kind, Wording }
import ./inputs { Paging }
import ./survival { OldCard }

pub fn add_routes(edit router: http.Router<Text>) {
  router.query("GET /phrases", list_phrases)
  router.query("GET /phrases/:id", show)
  router.change("POST /phrases", add_phrase)
}

pub data Phrase is Row { id: Id<Phrases>, wording: Wording, retired_by: Int? }

pub data StoredCard is Json, Row {
  id: Id<Cards>,
  phrase_id: Int,
  kind: Kind,
  prompt: Text,
  answer: Text,
}

pub data PhraseView is Json {
  id: Id<Phrases>,
  wording: Flat<Wording>,
  deck_ids: List<Int>,
  cards: List<StoredCard>,
  replaced_by: List<Int>?,  // The phrases that a merge, a split or an undo put in its place.
}

pub fn cards_for(wording: Wording) -> List<Card> {
  produced = cards.produced_by(wording) catch _ {
    fail error.bad_request("missing_word has to be one word of the text", code: "word_not_in_text")
  }

  error.check(
    produced.all(card => answers.length(card.answer) > 0),
    "an answer needs more than punctuation and invisible characters",
  )
  produced
}

fn find(instructor: Instructor, edit tx: Tx, id: Int) -> Phrase {
  error.found(tx.find<Phrase>(access.phrases(instructor), id))
}

pub fn find_current(instructor: Instructor, edit tx: Tx, id: Int) -> Phrase {
  phrase = find(instructor, edit tx, id)
  if phrase.retired_by is not none {
    fail error.conflict("phrase {id} has been merged or split", code: "phrase_replaced")
  }

  phrase
}

pub fn insert(editor: Editor, edit tx: Tx, wording: Wording, made_by: Int? = none) -> Int {
  row.required(tx.execute_one<Int>("""
    insert into {editor.phrases()} (text, context, meaning, missing_word, reply, made_by)
    values ({wording.text}, {wording.context}, {wording.meaning}, {wording.missing_word},
      {wording.reply}, {made_by})
    returning id
    """))
}

pub fn reword(editor: Editor, edit tx: Tx, id: Int, wording: Wording) {
  tx.must_change("""
    update {editor.phrases()}
    set text = {wording.text}, context = {wording.context}, meaning = {wording.meaning},
      missing_word = {wording.missing_word}, reply = {wording.reply}
    where id = {id}
    """)
}

pub fn retire(editor: Editor, edit tx: Tx, ids: [Int], edit_id: Int) {
  tx.execute("update {editor.phrases()} set retired_by = {edit_id} where id = any({ids})")
}

pub fn insert_card(
  editor: Editor,
  edit tx: Tx,
  phrase_id: Int,
  card: Card,
  made_by: Int? = none,
  earlier_answers: [Text] = [],
  restores: Int? = none,
) -> Int {
  id = row.required(tx.execute_one<Int>("""
    insert into {editor.cards()}
      (phrase_id, kind, prompt, answer, made_by, earlier_answers, restores)
    values ({phrase_id}, {card.kind}, {card.prompt}, {card.answer}, {made_by},
      {earlier_answers}::text[], {restores})
    returning id
    """))
  tx.execute("insert into {editor.card_sources()} (card_id, source_id) values ({id}, {id})")
  id
}

pub fn reword_card(editor: Editor, edit tx: Tx, id: Int, card: Card, earlier_answers: [Text]) {
  tx.must_change("""
    update {editor.cards()} set prompt = {card.prompt}, answer = {card.answer},
      earlier_answers = {earlier_answers}::text[]
    where id = {id}
    """)
}

// A retired card keeps its reviews.
pub fn retire_cards(editor: Editor, edit tx: Tx, ids: [Int], edit_id: Int) {
  tx.execute("update {editor.cards()} set retired_by = {edit_id} where id = any({ids})")
}

// Returns these phrases' current cards, for an edit that's about to change them.
pub fn old_cards(editor: Editor, edit tx: Tx, phrase_ids: [Int]) -> List<OldCard> {
  tx.all<OldCard>("""
    select * from {editor.cards()} where phrase_id = any({phrase_ids}) and retired_by is null
    order by phrase_id, kind
    """)
}

fn current_cards(instructor: Instructor, edit tx: Tx, phrase_ids: [Int]) -> List<StoredCard> {
  tx.all<StoredCard>("""
    select * from {access.cards(instructor)} where phrase_id = any({phrase_ids}) and retired_by is null
    order by phrase_id, kind
    """)
}

pub data InDeck is Row { deck_id: Int, phrase_id: Int }

fn views(instructor: Instructor, edit tx: Tx, found: [Phrase]) -> List<PhraseView> {
  ids = found.map(phrase => phrase.id.value)
  all_cards = current_cards(instructor, edit tx, ids)
  places = tx.all<InDeck>(
    "select * from {access.deck_phrases(instructor)} where phrase_id = any({ids}) order by deck_id"
  )

  found.map(phrase => PhraseView {
    id: phrase.id,
    wording: Flat(phrase.wording),
    deck_ids: places
      .filter(place => place.phrase_id == phrase.id.value)
      .map(place => place.deck_id),
    cards: all_cards.filter(card => card.phrase_id == phrase.id.value),
    replaced_by: phrase.retired_by.map(edit_id => left_by(instructor, edit tx, edit_id)),
  })
}

// An undo leaves phrases that it didn't make, and an earlier release only recorded those that it
// made.
fn left_by(instructor: Instructor, edit tx: Tx, edit_id: Int) -> List<Int> {
  tx.all<Int>("""
    select id from {access.phrases(instructor)} where made_by = {edit_id}
    union select phrase_id from {access.edit_phrases(instructor)}
      where edit_id = {edit_id} and side = 'after'
    order by 1
    """)
}

pub fn show(instructor: Instructor, edit tx: Tx, id: Int) -> PhraseView {
  phrase = find(instructor, edit tx, id)
  views(instructor, edit tx, [phrase])[0]
}

data Filter is http.Query { search: Text? = none, deck_id: Int? = none }

fn list_phrases(
  instructor: Instructor,
  edit tx: Tx,
  filter: Filter,
  paging: Paging,
) -> Page<PhraseView> {
  var rows = access.phrases(instructor).where("retired_by is null")
  if filter.search is some(part) {
    rows = rows.where("text ilike '%' || {db.escape_like(part)} || '%'")
  }

  if filter.deck_id is some(deck_id) {
    places = access.deck_phrases(instructor).where("deck_id = {deck_id}")
    rows = rows.where("id in (select deck_phrase.phrase_id from {places})")
  }

  page = tx.page<Phrase>(rows, "id", paging.page())
  Page { items: views(instructor, edit tx, page.items), next: page.next }
}

fn add_phrase(editor: Editor, edit tx: Tx, wording: Wording) -> Created<PhraseView> {
  new_cards = cards_for(wording)
  id = insert(editor, edit tx, wording)
  for card in new_cards { _ = insert_card(editor, edit tx, id, card) }
  Created(show(editor.instructor, edit tx, id))
}
