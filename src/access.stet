// Who is calling, and which rows they may reach. A statement takes each table from one of these
// functions, so a handler can't reach rows that its caller wasn't given.

import error
import json { Json }
import keys
import sql { Everyone, Row, Rows, Writable }
import server/auth
import server/db { Tx }
import server/http
import server/row_ids
import server/tables
import server/verbs

// ## Callers

// In order of rank, since the library knows a role by its number.
pub type Role = trainee | instructor | admin
pub Role is Json
pub Role is Row

// An instructor or an admin.
pub type Instructor = http.Staff<Text>

pub type Admin = verbs.HasRole<Text, 2>
expect Int(Role.admin) == 2

pub check Trainee { pub id: Int }

pub Trainee is verbs.Caller<Text> {
  checks = ["trainee"]
  fn admit(take by: http.SignedIn<Text>, _given: (), edit _tx: verbs.NoDatabase) -> Trainee {
    as_trainee(by)
  }
}

fn as_trainee(caller: http.SignedIn<Text>) -> Trainee {
  if caller.role != Int(Role.trainee) { fail error.forbidden("only trainees study cards") }
  Trainee { id: account_id(caller.id) }
}

pub fn account_id(caller_id: Str) -> Int { caller_id.to_int() else panic("sign_in gives numbers") }

// The first migration adds this account.
pub const first_admin_id = 1

data TokenOwner is Row { id: Int, role: Role }

// The first admin's token is a setting. Every other is stored, as its hash.
pub fn sign_in(request: http.SignInRequest, admin_token: keys.Key) -> auth.SignIn<Text> {
  proof = auth.verify_key("ADMIN_TOKEN", request.bearer(), admin_token) catch e {
    return auth.key_unavailable(e)
  }

  if proof is not none {
    return auth.by_proof_lookup(proof, _ => :found("{first_admin_id}", Int(Role.admin)))
  }

  auth.by_hash(request.bearer(), hash => {
    owner = Accounts.whole().find_by_token<TokenOwner>("token_hash", hash) else return :unknown
    :found("{owner.id}", Int(owner.role))
  })
}

// ## Accounts

pub type Accounts {}

Accounts is tables.Shared {
  name = "account"
  fixed = ["role"]
}

pub fn accounts(_: Instructor) -> Rows<Accounts> { Accounts.rows().read_only() }
pub fn accounts_to_change(_: Admin) -> Writable<Accounts, Everyone> { Accounts.rows() }

// ## What's taught
// All instructors share it.

pub type Phrases {}
Phrases is tables.Shared { name = "phrase" }

pub Phrases is row_ids.Table {
  Key = Int
  fn column() -> row_ids.Column { Phrases.whole().ids_in("id") }
}

pub type Cards {}

Cards is tables.Shared {
  name = "card"
  fixed = ["phrase_id", "kind"]
}

pub Cards is row_ids.Table {
  Key = Int
  fn column() -> row_ids.Column { Cards.whole().ids_in("id") }
}

pub type CardSources {}
CardSources is tables.Shared { name = "card_source" }

pub type Decks {}
Decks is tables.Shared { name = "deck" }

pub Decks is row_ids.Table {
  Key = Int
  fn column() -> row_ids.Column { Decks.whole().ids_in("id") }
}

pub type DeckPhrases {}
DeckPhrases is tables.Shared { name = "deck_phrase" }

pub type Edits {}
Edits is tables.Shared { name = "edit" }

pub type EditPhrases {}
EditPhrases is tables.Shared { name = "edit_phrase" }

pub type EditCards {}
EditCards is tables.Shared { name = "edit_card" }

pub fn phrases(_: Instructor) -> Rows<Phrases> { Phrases.rows().read_only() }
pub fn cards(_: Instructor) -> Rows<Cards> { Cards.rows().read_only() }
pub fn card_sources(_: Instructor) -> Rows<CardSources> { CardSources.rows().read_only() }
pub fn edits(_: Instructor) -> Rows<Edits> { Edits.rows().read_only() }
pub fn edit_phrases(_: Instructor) -> Rows<EditPhrases> { EditPhrases.rows().read_only() }
pub fn decks(_: Instructor) -> Writable<Decks, Everyone> { Decks.rows() }
pub fn deck_phrases(_: Instructor) -> Rows<DeckPhrases> { DeckPhrases.rows().read_only() }

// ## Classes
// Any instructor may run any class.

pub type Classes {}
Classes is tables.Shared { name = "class" }

pub Classes is row_ids.Table {
  Key = Int
  fn column() -> row_ids.Column { Classes.whole().ids_in("id") }
}

pub type Enrollments {}
Enrollments is tables.Shared { name = "enrollment" }

pub type Lessons {}

Lessons is tables.Shared {
  name = "lesson"
  fixed = ["class_id", "deck_id"]
}

pub Lessons is row_ids.Table {
  Key = Int
  fn column() -> row_ids.Column { Lessons.whole().ids_in("id") }
}

pub type TaughtCards {}
TaughtCards is tables.Shared { name = "taught_card" }

pub fn classes(_: Instructor) -> Writable<Classes, Everyone> { Classes.rows() }
pub fn enrollments(_: Instructor) -> Writable<Enrollments, Everyone> { Enrollments.rows() }
pub fn lessons(_: Instructor) -> Writable<Lessons, Everyone> { Lessons.rows() }
pub fn taught_cards(_: Instructor) -> Rows<TaughtCards> { TaughtCards.rows().read_only() }

// ## Studying

// The phrases in the decks of the lessons that the trainee's classes have been taught.
fn taught_to(trainee: Trainee) -> Rows<DeckPhrases> {
  DeckPhrases.rows().read_only().where("""
    deck_id in (
      select lesson.deck_id from {Lessons.rows()}
      join {Enrollments.rows()} on enrollment.class_id = lesson.class_id
      where enrollment.trainee_id = {trainee.id} and lesson.taught_at is not null)
    """)
}

pub fn phrases_to_study(trainee: Trainee) -> Rows<Phrases> {
  Phrases.rows().read_only().where("id in (select deck_phrase.phrase_id from {taught_to(trainee)})")
}

pub fn cards_to_study(trainee: Trainee) -> Rows<Cards> {
  Cards.rows()
    .read_only()
    .where(
      "retired_by is null and phrase_id in (select deck_phrase.phrase_id from {taught_to(trainee)})"
    )
}

// A trainee may still have one of these on screen.
pub fn retired_cards(_: Trainee) -> Rows<Cards> {
  Cards.rows().read_only().where("retired_by is not null")
}

// The current cards whose histories have this card's reviews. A current card is its own only heir.
pub fn heirs(_: Trainee, card_id: Int) -> Rows<CardSources> {
  CardSources.rows().read_only().where("""
    source_id = {card_id}
      and card_id in (select card.id from {Cards.rows()} where card.retired_by is null)
    """)
}

pub type Reviews {}
Reviews is tables.Shared { name = "review" }

pub type Schedules {}

Schedules is tables.Shared {
  name = "schedule"
  fixed = ["card_id", "trainee_id"]
}

// What it takes to read the histories of one trainee, or of all of them.
pub data Histories { reviews: Rows<Reviews>, sources: Rows<CardSources> }

pub fn own_histories(trainee: Trainee) -> Histories {
  Histories {
    reviews: Reviews.rows().read_only().where("trainee_id = {trainee.id}"),
    sources: CardSources.rows().read_only(),
  }
}

pub fn own_schedules(trainee: Trainee) -> Rows<Schedules> {
  Schedules.rows().read_only().where("trainee_id = {trainee.id}")
}

// ## Taking turns
// Transactions run at read committed, since a large merge would otherwise keep losing to the small
// answers around it. So the tables that an edit or an answer depends on can only be written through
// these two callers, which hold their locks until they commit.

// Any number that nothing else in the database locks.
const edit_lock = 0x6361_7264

// An instructor who has the lock alone, so no other edit and no answer is under way.
pub check Editor { pub instructor: Instructor }

pub Editor is verbs.Caller<Text> {
  checks = ["instructor"]
  fn admit(take by: Instructor, _given: (), edit tx: Tx) -> Editor {
    _ = tx.one<Text>("select pg_advisory_xact_lock({edit_lock})::text")
    Editor { instructor: by }
  }
}

pub fn Editor.phrases(self) -> Writable<Phrases, Everyone> { Phrases.rows() }
pub fn Editor.cards(self) -> Writable<Cards, Everyone> { Cards.rows() }
pub fn Editor.card_sources(self) -> Writable<CardSources, Everyone> { CardSources.rows() }
pub fn Editor.deck_phrases(self) -> Writable<DeckPhrases, Everyone> { DeckPhrases.rows() }
pub fn Editor.edits(self) -> Writable<Edits, Everyone> { Edits.rows() }
pub fn Editor.edit_phrases(self) -> Writable<EditPhrases, Everyone> { EditPhrases.rows() }
pub fn Editor.edit_cards(self) -> Writable<EditCards, Everyone> { EditCards.rows() }
pub fn Editor.taught_cards(self) -> Writable<TaughtCards, Everyone> { TaughtCards.rows() }
pub fn Editor.schedules(self) -> Writable<Schedules, Everyone> { Schedules.rows() }

pub fn Editor.histories(self) -> Histories {
  Histories { reviews: Reviews.rows().read_only(), sources: CardSources.rows().read_only() }
}

// A trainee who shares the lock with other trainees, and has no other answer under way.
pub check Answerer { pub trainee: Trainee }

pub Answerer is verbs.Caller<Text> {
  checks = ["trainee"]
  fn admit(take by: http.SignedIn<Text>, _given: (), edit tx: Tx) -> Answerer {
    trainee = as_trainee(by)
    _ = tx.one<Text>("select pg_advisory_xact_lock_shared({edit_lock})::text")
    _ = tx.one<Int>("select id from {Accounts.rows()} where id = {trainee.id} for no key update")
    Answerer { trainee }
  }
}

pub fn Answerer.reviews(self) -> Writable<Reviews, Everyone> {
  Reviews.rows().restrict_to("trainee_id = {@trainee.id}")
}

pub fn Answerer.schedules(self) -> Writable<Schedules, Everyone> {
  Schedules.rows().restrict_to("trainee_id = {@trainee.id}")
}
