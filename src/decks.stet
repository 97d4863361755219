// A deck is a set of phrases. One phrase may be in several decks, which then share its cards.
import error
import json { Json }
import sql { Row }
import server/db { Page, Tx }
import server/http { Created }
import server/row
import server/row_ids { Id }
import server/verbs { Verbs }
import ./access { Decks, Editor, Instructor }
import ./inputs { Name, Paging }
import ./phrases { InDeck }

pub fn add_routes(edit router: http.Router<Text>) {
  router.read("GET /decks", list_decks)
  router.change("POST /decks", add_deck)
  router.change("PUT /decks/:id/phrases/:phrase_id", include_phrase)
  router.change("DELETE /decks/:id/phrases/:phrase_id", remove_phrase)
}

pub data Deck is Json, Row { id: Id<Decks>, name: Text }

pub fn find(instructor: Instructor, edit tx: Tx, id: Int) -> Deck {
  error.found(tx.find<Deck>(access.decks(instructor), id))
}

pub fn check_all_exist(instructor: Instructor, edit tx: Tx, ids: [Int]) {
  known = Set.of(tx.all<Int>("select id from {access.decks(instructor)} where id = any({ids})"))
  if ids.first_where(id => not known.has(id)) is some(id) {
    fail error.not_found("there's no deck {id}")
  }
}

fn list_decks(instructor: Instructor, paging: Paging) -> Page<Deck> {
  db.page<Deck>(access.decks(instructor), "id", paging.page())
}

data NewDeck is Json { name: Name }

fn add_deck(instructor: Instructor, edit tx: Tx, new: NewDeck) -> Created<Deck> {
  Created(
    row.required(
      tx.execute_one<Deck>(
        "insert into {access.decks(instructor)} (name) values ({new.name}) returning *"
      )
    )
  )
}

fn include_phrase(editor: Editor, edit tx: Tx, id: Int, phrase_id: Int) {
  deck = find(editor.instructor, edit tx, id)
  phrase = phrases.find_current(editor.instructor, edit tx, phrase_id)
  tx.execute("""
    insert into {editor.deck_phrases()} (deck_id, phrase_id)
    values ({deck.id}, {phrase.id})
    on conflict do nothing
    """)
}

fn remove_phrase(editor: Editor, edit tx: Tx, id: Int, phrase_id: Int) {
  tx.must_change(
    "delete from {editor.deck_phrases()} where deck_id = {id} and phrase_id = {phrase_id}"
  )
}

// ## For edits

pub fn put_in_decks(editor: Editor, edit tx: Tx, phrase_id: Int, deck_ids: [Int]) {
  _ = tx.insert_all(editor.deck_phrases(), deck_ids.map(deck_id => InDeck { deck_id, phrase_id }))
}

// Returns the decks that had any of these phrases.
pub fn take_out_of_decks(editor: Editor, edit tx: Tx, ids: [Int]) -> List<Int> {
  places = editor.deck_phrases()
  deck_ids = tx.all<Int>("select distinct deck_id from {places} where phrase_id = any({ids})")
  tx.execute("delete from {places} where phrase_id = any({ids})")
  deck_ids
}
