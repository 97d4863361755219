// A plain model of SPEC.md, which calls none of the server's code and sends no request. In the
// model, each card holds its own copy of its history. course.tests keeps it in step with a server.
import server/scenarios { day }

// With only two answers, edits often leave one unchanged.
pub type Word = stop | go

pub data Answers {
  meaning: Word,
  missing_word: Word?,
  reply: Word?,
  context: Word?,
  is_shouted: Bool,
  is_terse: Bool,
}

// The decks that a part of a split names, if it names any.
pub table Named | decks: List<Int> {
  no_deck       | []
  first         | [0]
  second        | [1]
  both          | [1, 0]
}

pub data ModelReview { id: Int, trainee: Int, at: Moment, is_correct: Bool }

pub data ModelCard {
  id: Int,
  kind: Text,
  answer: Word,
  context: Text?,  // As a trainee is shown it.
  reviews: List<ModelReview>,
  taught_in: Set<Int>,
  came_from: Set<Int>,      // The ids of the cards that it carries on, however many edits ago.
  went_to: Set<Int>,        // Those that have carried it on, if an edit has ever taken it.
  causes: Set<(Int, Int)>,  // A lesson that lacks it, and an edit that led to that.
}

pub data ModelPhrase { id: Int, worded: Text, decks: Set<Int>, cards: List<ModelCard> }

// An edit keeps a copy of the phrases that it took, whose cards go on collecting reviews and
// lessons.
pub data ModelEdit {
  id: Int,
  before: List<ModelPhrase>,
  after_ids: List<Int> = [],
  placed: List<(Int, Int)> = [],  // A deck, and a phrase that the edit put in it.
  stands: Bool,
}

pub data ModelLesson { id: Int, class: Int, deck: Int, is_taught: Bool = false }

// The model knows trainees, classes, decks and lessons by their positions in lists.
pub data Model {
  deck_count: Int,
  lessons: List<ModelLesson>,
  enrolled: Set<(Int, Int)>,  // A class and a trainee.
  phrases: List<ModelPhrase> = [],
  replaced: List<ModelCard> = [],
  edits: List<ModelEdit> = [],  // An undo never stands.
}

// The ids that the server gave a phrase and its cards, and how it showed the wording. The model
// doesn't predict those, so it's told them.
pub data Issued { id: Int, worded: Text, card_ids: Map<Text, Int> }

// What an edit has to report.
pub data Change {
  after: List<ModelPhrase>,
  descents: List<(Int, List<Int>)>,  // Each card in `after`, and those whose histories it has.
  ended_ids: List<Int>,
  reopened: List<ModelLesson>,
}

// ## Wordings

pub fn Answers.by_kind(self) -> List<(Text, Word?)> {
  [("meaning", some(@meaning)), ("missing_word", @missing_word), ("reply", @reply)]
}

fn spelled(word: Word, hidden: Word?) -> Text {
  if hidden == some(word) { "____" } else { "{word.name}" }
}

// A terse text has no title, so the parts of a split may look alike.
pub fn Answers.text_line(self, title: Str, hidden: Word?) -> Text {
  if @is_terse { return "Say {spelled(@missing_word else :stop, hidden)}" }
  "{title}: {spelled(:stop, hidden)} or {spelled(:go, hidden)}"
}

pub fn Answers.context_line(self, hidden: Word?) -> Text? {
  @context.map(word => "Told to {spelled(word, hidden)}")
}

// No two parts may be written alike, or have missing-word cards that are shown alike.
pub fn can_split_into(parts: [Answers]) -> Bool {
  var written = Set<(Text, Text?)>(), shown = Set<(Text, Text?)>()
  for at, part in parts {
    if not written.add((part.text_line("Part {at}", none), part.context_line(none))) {
      return false
    }

    hidden = part.missing_word else continue
    if not shown.add((part.text_line("Part {at}", hidden), part.context_line(hidden))) {
      return false
    }
  }

  true
}

// ## Edits

fn ModelCard.carries_on(self, source: ModelCard) -> Bool {
  source.kind == @kind and source.answer == @answer
}

fn cards_of(phrases: [ModelPhrase]) -> List<ModelCard> { phrases.flat_map(phrase => phrase.cards) }

pub fn sorted_ids(cards: [ModelCard]) -> List<Int> { cards.map(card => card.id).sorted() }

// The phrase that has these answers, and comes from the phrases `before`.
fn successor(before: [ModelPhrase], answers: Answers, issued: Issued) -> ModelPhrase {
  var phrase = ModelPhrase { id: issued.id, worded: issued.worded, decks: Set(), cards: [] }
  for old in before { phrase.decks.add_all(old.decks) }
  for (kind, expected) in answers.by_kind() {
    word = expected else continue
    var card = ModelCard {
      id: issued.card_id(kind),
      kind,
      answer: word,
      context: answers.context_line(hidden: if kind == "missing_word" { expected } else { none }),
      reviews: [],
      taught_in: Set(),
      came_from: Set(),
      went_to: Set(),
      causes: Set(),
    }

    for source in cards_of(before) {
      if not card.carries_on(source) { continue }
      for review in source.reviews { _ = card.reviews.push_unique(review) }
      card.taught_in.add_all(source.taught_in)
      card.came_from.extend(source.came_from.keys() + source.went_to.keys() + [source.id])
    }

    card.reviews.sort_by(review => (review.at, review.id))
    phrase.cards.push(card)
  }

  phrase
}

fn Issued.card_id(self, kind: Str) -> Int {
  @card_ids.get(kind) else panic("the phrase has no such card")
}

pub fn Model.add_phrase(edit self, answers: Answers, issued: Issued) {
  @phrases.push(successor([], answers, issued))
}

// A fix, a merge or a split, which puts phrases with these answers in place of those it took.
pub fn Model.make_edit(
  edit self,
  edit_id: Int,
  before: [ModelPhrase],
  made: [Answers],
  named: [Named?],
  issued: [Issued],
) -> Change {
  var after = List<ModelPhrase>()
  for at, answers in made {
    var phrase = successor(before, answers, issued[at])
    if named[at] is some(choice) { phrase.decks = Set.of(choice.decks) }
    for edit card in phrase.cards { card.causes = @causes_of(card, cards_of(before), edit_id) }
    after.push(phrase)
  }

  @edits.push(ModelEdit {
    id: edit_id,
    before,
    after_ids: after.map(phrase => phrase.id),
    placed: after.flat_map(phrase => phrase.decks.map(deck => (deck, phrase.id))),
    stands: true,
  })

  descents = cards_of(after)
    .map(card => (card.id, sorted_ids(cards_of(before).filter(source => card.carries_on(source)))))
  for (id, from_ids) in descents { @note_carrying(id, from_ids) }
  @replace_phrases(before, after, descents)
}

// Tells the cards that could come back that `id` now carries on these.
fn Model.note_carrying(edit self, id: Int, from_ids: [Int]) {
  @update_copies(card => {
    if from_ids.any(from_id => card.id == from_id or card.went_to.has(from_id)) {
      _ = card.went_to.add(id)
    }
  })
}

fn Model.update_copies(edit self, change: fn(edit ModelCard)) {
  for edit made in @edits {
    for edit phrase in made.before {
      for edit card in phrase.cards { change(edit card) }
    }
  }
}

fn Model.replace_phrases(
  edit self,
  before: [ModelPhrase],
  after: [ModelPhrase],
  descents: [(Int, List<Int>)],
) -> Change {
  (old_cards, new_cards) = (cards_of(before), cards_of(after))
  @phrases.extend(after)
  @replaced.extend(old_cards.filter(source => not new_cards.any(card => card.id == source.id)))

  var reopened = List<ModelLesson>()
  for at, lesson in @lessons {
    if not @untaught(after, at).is_empty() { reopened.push(lesson) }
  }

  ended = old_cards.filter(source => not descents.any(each => each.1.has(source.id)))
  Change { after, descents, ended_ids: sorted_ids(ended), reopened }
}

// ## Undoing

pub type UndoRefusal = not_undoable | edited_since

pub fn Model.undo_refusal(self, at: Int) -> UndoRefusal? {
  undone = @edits[at]
  if not undone.stands { return :not_undoable }
  is_edited_since = @edits[at + 1..].any(
    later => later.stands and later.before.any(phrase => undone.after_ids.has(phrase.id))
  )
  if is_edited_since { :edited_since } else { none }
}

pub fn Model.undo(edit self, at: Int, edit_id: Int, issued: [Issued]) -> Change {
  undone = copy @edits[at]
  taken = @phrases.filter(phrase => undone.after_ids.has(phrase.id))
  @phrases.retain(phrase => not undone.after_ids.has(phrase.id))
  @edits[at].stands = false
  @edits.push(ModelEdit { id: edit_id, before: [], stands: false })

  var back = undone.before.sorted_by(phrase => phrase.id), descents = List<(Int, List<Int>)>()
  for position, edit phrase in back {
    phrase.decks = Set()
    for deck in 0..@deck_count {
      if undone.gives_back(phrase.id, deck, taken) { _ = phrase.decks.add(deck) }
    }

    for edit card in phrase.cards {
      was = copy card
      card.id = issued[position].card_id(card.kind)
      _ = card.came_from.add(was.id)
      card.causes = @causes_of(card, cards_of(taken) + [copy was], edit_id)
      carriers = sorted_ids(cards_of(taken).filter(left => was.went_to.has(left.id)))
      descents.push((card.id, if carriers.has(card.id) { carriers } else { [was.id] + carriers }))
      @note_carrying(card.id, [was.id])
    }
  }

  @replace_phrases(taken, back, descents)
}

// Whether undoing this edit puts a phrase in a deck. `taken` has those that it left, as they are
// now.
fn ModelEdit.gives_back(self, phrase_id: Int, deck: Int, taken: [ModelPhrase]) -> Bool {
  had = @before.filter(old => old.decks.has(deck)).map(old => old.id)
  held = taken.filter(left => left.decks.has(deck))
  was_pruned = held.is_empty() and @placed.any(place => place.0 == deck)
  was_added_to = held.any(left => not @placed.has((deck, left.id)))
  (had.has(phrase_id) and not was_pruned) or (had.is_empty() and was_added_to)
}

// ## Studying

pub fn Model.cards_for(self, trainee: Int) -> List<ModelCard> {
  attended = @lessons.filter(lesson => lesson.is_taught and @enrolled.has((lesson.class, trainee)))
  cards_of(@phrases.filter(phrase => attended.any(lesson => phrase.decks.has(lesson.deck))))
}

fn ModelCard.counts_answer_to(self, id: Int) -> Bool {
  @id == id or @came_from.has(id) or @went_to.has(id)
}

// The trainee's cards that an answer to this one counts for. If there are none, it's refused.
pub fn Model.cards_answered(self, trainee: Int, id: Int) -> List<ModelCard> {
  @cards_for(trainee).filter(card => card.counts_answer_to(id))
}

pub fn Model.is_replaced(self, id: Int) -> Bool { @replaced.any(card => card.id == id) }

pub fn Model.add_review(
  edit self,
  trainee: Int,
  asked: ModelCard,
  typed: Word,
  id: Int,
  at: Moment,
) {
  review = ModelReview { id, trainee, at, is_correct: typed == asked.answer }
  for edit phrase in @phrases {
    for edit card in phrase.cards {
      if card.counts_answer_to(asked.id) { card.reviews.push(review) }
    }
  }

  @update_copies(card => if card.counts_answer_to(asked.id) { card.reviews.push(review) })
}

pub fn ModelCard.history(self, trainee: Int) -> List<ModelReview> {
  @reviews.filter(review => review.trainee == trainee)
}

// Returns the level and the due time.
pub fn ModelCard.schedule(self, trainee: Int) -> (Int, Moment)? {
  var due: Moment? = none, days = 1, level = 0
  for review in @history(trainee) {
    if not review.is_correct {
      due = review.at + 10m
      days = 1
      level = 0
    } else if review.at >= (due else review.at) {
      due = review.at + day * days
      days = min(days * 2, 64)
      level = min(level + 1, 7)
    }
  }

  (level, try due)
}

// ## Lessons

pub fn Model.teach(edit self, at: Int) {
  @lessons[at].is_taught = true
  deck = @lessons[at].deck
  for edit phrase in @phrases {
    for edit card in phrase.cards {
      card.causes.retain(cause => cause.0 != at)
      _ = card.taught_in.swap_remove(at)
      if phrase.decks.has(deck) { _ = card.taught_in.add(at) }
    }
  }

  taught = cards_of(@phrases).filter(card => card.taught_in.has(at))
  @update_copies(card => {
    card.causes.retain(cause => cause.0 != at)
    _ = card.taught_in.swap_remove(at)
    if taught.any(had => card.counts_answer_to(had.id)) { _ = card.taught_in.add(at) }
  })
}

// While a lesson still lacks the card, an edit adds to the reasons for that, and takes none away.
fn Model.causes_of(self, card: ModelCard, old_cards: [ModelCard], edit_id: Int) -> Set<(Int, Int)> {
  var causes = Set<(Int, Int)>()
  for old in old_cards {
    if old.kind == card.kind { causes.add_all(old.causes) }
  }

  if not old_cards.any(old => old.id == card.id) {
    for lesson in 0..@lessons.size { _ = causes.add((lesson, edit_id)) }
  }

  causes.retain(((lesson, _)) => not card.taught_in.has(lesson))
  causes
}

pub fn Model.untaught(self, phrases: [ModelPhrase], lesson: Int) -> List<ModelCard> {
  if not @lessons[lesson].is_taught { return [] }
  cards_of(phrases.filter(phrase => phrase.decks.has(@lessons[lesson].deck)))
    .filter(card => not card.taught_in.has(lesson))
}

pub data ModelRevisit { lesson_id: Int, untaught_cards: Int, edit_ids: List<Int> }

pub fn Model.revisits(self, class: Int) -> List<ModelRevisit> {
  var found = List<ModelRevisit>()
  for at, lesson in @lessons {
    missing = @untaught(@phrases, at)
    if lesson.class != class or missing.is_empty() { continue }
    causes = missing.flat_map(card => card.causes.keys()).filter(cause => cause.0 == at)
    found.push(ModelRevisit {
      lesson_id: lesson.id,
      untaught_cards: missing.size,
      edit_ids: Set.of(causes.map(cause => cause.1)).keys().sorted(),
    })
  }

  found
}
