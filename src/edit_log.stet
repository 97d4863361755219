// What each edit took and left, as it's recorded and shown to instructors.
import error
import format { Flat }
import json { Json }
import sql { Row }
import server/db { Page, Tx }
import server/http
import server/row
import server/verbs { Verbs }
import ./access { Editor, Instructor }
import ./cards { Wording }
import ./inputs { Paging }

pub fn add_routes(edit router: http.Router<Text>) {
  router.query("GET /edits", list_edits)
  router.query("GET /edits/:id", show)
}

pub type EditKind = fix | merge | split | undo
pub EditKind is Json
pub EditKind is Row

pub data Edit is Json, Row {
  id: Int,
  kind: EditKind,
  instructor_id: Int,
  made_at: Moment,
  undoes: Int?,
}

pub type Side = before | after
pub Side is Row

// A phrase as it was just before an edit, or just after it.
pub data Snapshot is Row {
  edit_id: Int,
  side: Side,
  phrase_id: Int,
  wording: Wording,
  deck_ids: Set<Int>,
}

// ## Recording

// Begins an edit that takes these phrases. It records them and their cards, before they're changed.
pub fn record_before(
  editor: Editor,
  edit tx: Tx,
  kind: EditKind,
  phrase_ids: [Int],
  undoes: Int? = none,
) -> Edit {
  made = row.required(tx.execute_one<Edit>("""
    insert into {editor.edits()} (kind, instructor_id, made_at, undoes)
    values ({kind}, {access.account_id(editor.instructor.id)}, now(), {undoes})
    returning *
    """))
  take_snapshots(editor, edit tx, made, :before, phrase_ids)
  tx.execute("""
    insert into {editor.edit_cards()} (edit_id, card_id, prompt, answer)
    select {made.id}, id, prompt, answer from {editor.cards()}
    where phrase_id = any({phrase_ids}) and retired_by is null
    """)
  made
}

// Records the phrases that an edit has left.
pub fn record_after(editor: Editor, edit tx: Tx, made: Edit, phrase_ids: [Int]) {
  take_snapshots(editor, edit tx, made, :after, phrase_ids)
}

fn take_snapshots(editor: Editor, edit tx: Tx, made: Edit, side: Side, phrase_ids: [Int]) {
  for phrase_id in phrase_ids {
    tx.execute("""
      insert into {editor.edit_phrases()}
        (edit_id, side, phrase_id, text, context, meaning, missing_word, reply, deck_ids)
      select {made.id}, {side}, id, text, context, meaning, missing_word, reply,
        array(select deck_id from {editor.deck_phrases()} where deck_phrase.phrase_id = phrase.id)
      from {editor.phrases()} where id = {phrase_id}
      """)
  }
}

// ## Reading

// An edit that an earlier release stored has none.
pub fn snapshots(
  instructor: Instructor,
  edit tx: Tx,
  edit_ids: [Int],
  side: Side,
) -> List<Snapshot> {
  tx.all<Snapshot>("""
    select * from {access.edit_phrases(instructor)} where edit_id = any({edit_ids}) and side = {side}
    order by phrase_id
    """)
}

data PhraseThen is Json { id: Int, wording: Flat<Wording> }

data EditView is Json {
  made: Flat<Edit>,
  before: List<PhraseThen>?,
  after: List<PhraseThen>?,
  undone_by: Int?,
}

fn views(instructor: Instructor, edit tx: Tx, found: [Edit]) -> List<EditView> {
  ids = found.map(made => made.id)
  before = snapshots(instructor, edit tx, ids, :before)
  after = snapshots(instructor, edit tx, ids, :after)
  undos = tx.all<Edit>("select * from {access.edits(instructor)} where undoes = any({ids})")
  found.map(made => EditView {
    made: Flat(made),
    before: phrases_in(before, made),
    after: phrases_in(after, made),
    undone_by: undos.first_where(undo => undo.undoes == some(made.id))?.id,
  })
}

fn phrases_in(all: [Snapshot], made: Edit) -> List<PhraseThen>? {
  own = all.filter(each => each.edit_id == made.id)
  if own.is_empty() { return none }
  own.map(each => PhraseThen { id: each.phrase_id, wording: Flat(each.wording) })
}

pub fn find(instructor: Instructor, edit tx: Tx, id: Int) -> Edit {
  error.found(tx.find<Edit>(access.edits(instructor), id))
}

fn show(instructor: Instructor, edit tx: Tx, id: Int) -> EditView {
  made = find(instructor, edit tx, id)
  views(instructor, edit tx, [made])[0]
}

data Filter is http.Query { phrase_id: Int? = none }

fn list_edits(
  instructor: Instructor,
  edit tx: Tx,
  filter: Filter,
  paging: Paging,
) -> Page<EditView> {
  var rows = access.edits(instructor)
  if filter.phrase_id is some(phrase_id) {
    involved = access.edit_phrases(instructor).where("phrase_id = {phrase_id}")
    rows = rows.where("id in (select edit_phrase.edit_id from {involved})")
  }

  page = tx.page<Edit>(rows, "id desc", paging.page())
  Page { items: views(instructor, edit tx, page.items), next: page.next }
}
