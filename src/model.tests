// Runs a course on the server and on a plain model of SPEC.md, which calls none of the
// server's code. In the model, each card holds its own copy of its history.
import json
import time
import server/scenarios { Reply, TestClient, day, move_clock }
import ./scene { School, add_person, answer, new_deck, new_school }

// ## The model

// With only two answers, edits often leave one unchanged.
pub type Word = stop | go

pub data Answers {
  meaning: Word,
  missing_word: Word?,
  reply: Word?,
  context: Word?,
  is_shouted: Bool,
  is_terse: Bool,
}

// The decks that a part of a split names, if it names any.
pub table Named | decks: List<Int> {
  no_deck       | []
  first         | [0]
  second        | [1]
  both          | [1, 0]
}

data ModelReview { id: Int, trainee: Int, at: Moment, is_correct: Bool }

data ModelCard {
  id: Int,
  kind: Text,
  answer: Word,
  context: Text?,  // As a trainee is shown it.
  reviews: List<ModelReview>,
  taught_in: Set<Int>,
  came_from: Set<Int>,      // The ids of the cards that it carries on, however many edits ago.
  went_to: Set<Int>,        // Those that have carried it on, if an edit has ever taken it.
  causes: Set<(Int, Int)>,  // A lesson that lacks it, and an edit that led to that.
}

data ModelPhrase { id: Int, worded: Text, decks: Set<Int>, cards: List<ModelCard> }

// An edit keeps a copy of the phrases that it took, whose cards go on collecting reviews and
// lessons.
data ModelEdit {
  id: Int,
  before: List<ModelPhrase>,
  after_ids: List<Int> = [],
  placed: List<(Int, Int)> = [],  // A deck, and a phrase that the edit put in it.
  stands: Bool,
}

data ModelLesson { id: Int, class: Int, deck: Int, is_taught: Bool = false }

// The model knows trainees, classes, decks and lessons by their positions in lists.
data Model {
  deck_count: Int,
  lessons: List<ModelLesson>,
  enrolled: Set<(Int, Int)>,  // A class and a trainee.
  phrases: List<ModelPhrase> = [],
  replaced: List<ModelCard> = [],
  edits: List<ModelEdit> = [],  // An undo never stands.
}

// The ids that the server gave a phrase and its cards, and how it showed the wording. The model
// doesn't predict those, so it's told them.
data Issued { id: Int, worded: Text, card_ids: Map<Text, Int> }

// What an edit has to report.
data Change {
  after: List<ModelPhrase>,
  descents: List<(Int, List<Int>)>,  // Each card in `after`, and those whose histories it has.
  ended_ids: List<Int>,
  reopened: List<ModelLesson>,
}

// ## The model: Wordings

fn Answers.by_kind(self) -> List<(Text, Word?)> {
  [("meaning", some(@meaning)), ("missing_word", @missing_word), ("reply", @reply)]
}

fn spelled(word: Word, hidden: Word?) -> Text {
  if hidden == some(word) { "____" } else { "{word.name}" }
}

// A terse text has no title, so the parts of a split may look alike.
fn Answers.text_line(self, title: Str, hidden: Word?) -> Text {
  if @is_terse { return "Say {spelled(@missing_word else :stop, hidden)}" }
  "{title}: {spelled(:stop, hidden)} or {spelled(:go, hidden)}"
}

fn Answers.context_line(self, hidden: Word?) -> Text? {
  @context.map(word => "Told to {spelled(word, hidden)}")
}

// No two parts may be written alike, or have missing-word cards that are shown alike.
fn can_split_into(parts: [Answers]) -> Bool {
  var written = Set<(Text, Text?)>(), shown = Set<(Text, Text?)>()
  for at, part in parts {
    if not written.add((part.text_line("Part {at}", none), part.context_line(none))) {
      return false
    }

    hidden = part.missing_word else continue
    if not shown.add((part.text_line("Part {at}", hidden), part.context_line(hidden))) {
      return false
    }
  }

  true
}

// ## The model: Edits

fn ModelCard.carries_on(self, source: ModelCard) -> Bool {
  source.kind == @kind and source.answer == @answer
}

fn cards_of(phrases: [ModelPhrase]) -> List<ModelCard> { phrases.flat_map(phrase => phrase.cards) }

fn sorted_ids(cards: [ModelCard]) -> List<Int> { cards.map(card => card.id).sorted() }

// The phrase that has these answers, and comes from the phrases `before`.
fn successor(before: [ModelPhrase], answers: Answers, issued: Issued) -> ModelPhrase {
  var phrase = ModelPhrase { id: issued.id, worded: issued.worded, decks: Set(), cards: [] }
  for old in before { phrase.decks.add_all(old.decks) }
  for (kind, expected) in answers.by_kind() {
    word = expected else continue
    var card = ModelCard {
      id: issued.card_id(kind),
      kind,
      answer: word,
      context: answers.context_line(hidden: if kind == "missing_word" { expected } else { none }),
      reviews: [],
      taught_in: Set(),
      came_from: Set(),
      went_to: Set(),
      causes: Set(),
    }

    for source in cards_of(before) {
      if not card.carries_on(source) { continue }
      for review in source.reviews { _ = card.reviews.push_unique(review) }
      card.taught_in.add_all(source.taught_in)
      card.came_from.extend(source.came_from.keys() + source.went_to.keys() + [source.id])
    }

    card.reviews.sort_by(review => (review.at, review.id))
    phrase.cards.push(card)
  }

  phrase
}

fn Issued.card_id(self, kind: Str) -> Int {
  @card_ids.get(kind) else panic("the phrase has no such card")
}

fn Model.add_phrase(edit self, answers: Answers, issued: Issued) {
  @phrases.push(successor([], answers, issued))
}

// A fix, a merge or a split, which puts phrases with these answers in place of those it took.
fn Model.make_edit(
  edit self,
  edit_id: Int,
  before: [ModelPhrase],
  made: [Answers],
  named: [Named?],
  issued: [Issued],
) -> Change {
  var after = List<ModelPhrase>()
  for at, answers in made {
    var phrase = successor(before, answers, issued[at])
    if named[at] is some(choice) { phrase.decks = Set.of(choice.decks) }
    for edit card in phrase.cards { card.causes = @causes_of(card, cards_of(before), edit_id) }
    after.push(phrase)
  }

  @edits.push(ModelEdit {
    id: edit_id,
    before,
    after_ids: after.map(phrase => phrase.id),
    placed: after.flat_map(phrase => phrase.decks.map(deck => (deck, phrase.id))),
    stands: true,
  })

  descents = cards_of(after)
    .map(card => (card.id, sorted_ids(cards_of(before).filter(source => card.carries_on(source)))))
  for (id, from_ids) in descents { @note_carrying(id, from_ids) }
  @replace_phrases(before, after, descents)
}

// Tells the cards that could come back that `id` now carries on these.
fn Model.note_carrying(edit self, id: Int, from_ids: [Int]) {
  @update_copies(card => {
    if from_ids.any(from_id => card.id == from_id or card.went_to.has(from_id)) {
      _ = card.went_to.add(id)
    }
  })
}

fn Model.update_copies(edit self, change: fn(edit ModelCard)) {
  for edit made in @edits {
    for edit phrase in made.before {
      for edit card in phrase.cards { change(edit card) }
    }
  }
}

fn Model.replace_phrases(
  edit self,
  before: [ModelPhrase],
  after: [ModelPhrase],
  descents: [(Int, List<Int>)],
) -> Change {
  (old_cards, new_cards) = (cards_of(before), cards_of(after))
  @phrases.extend(after)
  @replaced.extend(old_cards.filter(source => not new_cards.any(card => card.id == source.id)))

  var reopened = List<ModelLesson>()
  for at, lesson in @lessons {
    if not @untaught(after, at).is_empty() { reopened.push(lesson) }
  }

  ended = old_cards.filter(source => not descents.any(each => each.1.has(source.id)))
  Change { after, descents, ended_ids: sorted_ids(ended), reopened }
}

// ## The model: Undoing

type UndoRefusal = not_undoable | edited_since

fn Model.undo_refusal(self, at: Int) -> UndoRefusal? {
  undone = @edits[at]
  if not undone.stands { return :not_undoable }
  is_edited_since = @edits[at + 1..].any(
    later => later.stands and later.before.any(phrase => undone.after_ids.has(phrase.id))
  )
  if is_edited_since { :edited_since } else { none }
}

fn Model.undo(edit self, at: Int, edit_id: Int, issued: [Issued]) -> Change {
  undone = copy @edits[at]
  taken = @phrases.filter(phrase => undone.after_ids.has(phrase.id))
  @phrases.retain(phrase => not undone.after_ids.has(phrase.id))
  @edits[at].stands = false
  @edits.push(ModelEdit { id: edit_id, before: [], stands: false })

  var back = undone.before.sorted_by(phrase => phrase.id), descents = List<(Int, List<Int>)>()
  for position, edit phrase in back {
    phrase.decks = Set()
    for deck in 0..@deck_count {
      if undone.gives_back(phrase.id, deck, taken) { _ = phrase.decks.add(deck) }
    }

    for edit card in phrase.cards {
      was = copy card
      card.id = issued[position].card_id(card.kind)
      _ = card.came_from.add(was.id)
      card.causes = @causes_of(card, cards_of(taken) + [copy was], edit_id)
      carriers = sorted_ids(cards_of(taken).filter(left => was.went_to.has(left.id)))
      descents.push((card.id, if carriers.has(card.id) { carriers } else { [was.id] + carriers }))
      @note_carrying(card.id, [was.id])
    }
  }

  @replace_phrases(taken, back, descents)
}

// Whether undoing this edit puts a phrase in a deck. `taken` has those that it left, as they are
// now.
fn ModelEdit.gives_back(self, phrase_id: Int, deck: Int, taken: [ModelPhrase]) -> Bool {
  had = @before.filter(old => old.decks.has(deck)).map(old => old.id)
  held = taken.filter(left => left.decks.has(deck))
  was_pruned = held.is_empty() and @placed.any(place => place.0 == deck)
  was_added_to = held.any(left => not @placed.has((deck, left.id)))
  (had.has(phrase_id) and not was_pruned) or (had.is_empty() and was_added_to)
}

// ## The model: Studying

fn Model.cards_for(self, trainee: Int) -> List<ModelCard> {
  attended = @lessons.filter(lesson => lesson.is_taught and @enrolled.has((lesson.class, trainee)))
  cards_of(@phrases.filter(phrase => attended.any(lesson => phrase.decks.has(lesson.deck))))
}

fn ModelCard.counts_answer_to(self, id: Int) -> Bool {
  @id == id or @came_from.has(id) or @went_to.has(id)
}

// The trainee's cards that an answer to this one counts for. If there are none, it's refused.
fn Model.cards_answered(self, trainee: Int, id: Int) -> List<ModelCard> {
  @cards_for(trainee).filter(card => card.counts_answer_to(id))
}

fn Model.is_replaced(self, id: Int) -> Bool { @replaced.any(card => card.id == id) }

fn Model.add_review(edit self, trainee: Int, asked: ModelCard, typed: Word, id: Int, at: Moment) {
  review = ModelReview { id, trainee, at, is_correct: typed == asked.answer }
  for edit phrase in @phrases {
    for edit card in phrase.cards {
      if card.counts_answer_to(asked.id) { card.reviews.push(review) }
    }
  }

  @update_copies(card => if card.counts_answer_to(asked.id) { card.reviews.push(review) })
}

fn ModelCard.history(self, trainee: Int) -> List<ModelReview> {
  @reviews.filter(review => review.trainee == trainee)
}

// Returns the level and the due time.
fn ModelCard.schedule(self, trainee: Int) -> (Int, Moment)? {
  var due: Moment? = none, days = 1, level = 0
  for review in @history(trainee) {
    if not review.is_correct {
      due = review.at + 10m
      days = 1
      level = 0
    } else if review.at >= (due else review.at) {
      due = review.at + day * days
      days = min(days * 2, 64)
      level = min(level + 1, 7)
    }
  }

  (level, try due)
}

// ## The model: Lessons

fn Model.teach(edit self, at: Int) {
  @lessons[at].is_taught = true
  deck = @lessons[at].deck
  for edit phrase in @phrases {
    for edit card in phrase.cards {
      card.causes.retain(cause => cause.0 != at)
      _ = card.taught_in.swap_remove(at)
      if phrase.decks.has(deck) { _ = card.taught_in.add(at) }
    }
  }

  taught = cards_of(@phrases).filter(card => card.taught_in.has(at))
  @update_copies(card => {
    card.causes.retain(cause => cause.0 != at)
    _ = card.taught_in.swap_remove(at)
    if taught.any(had => card.counts_answer_to(had.id)) { _ = card.taught_in.add(at) }
  })
}

// While a lesson still lacks the card, an edit adds to the reasons for that, and takes none away.
fn Model.causes_of(self, card: ModelCard, old_cards: [ModelCard], edit_id: Int) -> Set<(Int, Int)> {
  var causes = Set<(Int, Int)>()
  for old in old_cards {
    if old.kind == card.kind { causes.add_all(old.causes) }
  }

  if not old_cards.any(old => old.id == card.id) {
    for lesson in 0..@lessons.size { _ = causes.add((lesson, edit_id)) }
  }

  causes.retain(((lesson, _)) => not card.taught_in.has(lesson))
  causes
}

fn Model.untaught(self, phrases: [ModelPhrase], lesson: Int) -> List<ModelCard> {
  if not @lessons[lesson].is_taught { return [] }
  cards_of(phrases.filter(phrase => phrase.decks.has(@lessons[lesson].deck)))
    .filter(card => not card.taught_in.has(lesson))
}

data ModelRevisit { lesson_id: Int, untaught_cards: Int, edit_ids: List<Int> }

fn Model.revisits(self, class: Int) -> List<ModelRevisit> {
  var found = List<ModelRevisit>()
  for at, lesson in @lessons {
    missing = @untaught(@phrases, at)
    if lesson.class != class or missing.is_empty() { continue }
    causes = missing.flat_map(card => card.causes.keys()).filter(cause => cause.0 == at)
    found.push(ModelRevisit {
      lesson_id: lesson.id,
      untaught_cards: missing.size,
      edit_ids: Set.of(causes.map(cause => cause.1)).keys().sorted(),
    })
  }

  found
}

// ## Comparisons

// The server's people, classes and decks, at the positions by which the model knows them.
data Campus {
  school: School,
  trainees: List<scene.Person>,
  class_ids: List<Int>,
  deck_ids: List<Int>,
}

fn issued_in(phrase: json.Node) -> Issued {
  card_ids = phrase.at("cards").items().map(card => (card.at("kind").text(), card.at("id").int()))
  Issued { id: phrase.at("id").int(), worded: wording_in(phrase), card_ids: Map.of_pairs(card_ids) }
}

// A phrase's id and wording, as the server shows them.
fn wording_in(phrase: json.Node) -> Text { phrase.json().cut_text(`"deck_ids"`).0 }

fn Campus.compare_change(self, reply: Reply, change: Change) {
  outcome = json.parse(reply.body)
  shown = outcome.at("phrases").items()
  expect shown.map(phrase => wording_in(phrase)) == change.after.map(phrase => phrase.worded)
  expect shown.map(phrase => phrase.at("deck_ids").items().map(id => id.int()))
    == change.after.map(phrase => phrase.decks.map(deck => @deck_ids[deck]).sorted())

  histories = outcome.at("histories")
    .items()
    .map(item => (item.at("card_id").int(), sorted_ints(item.at("from_card_ids"))))
  expect histories == change.descents
  expect sorted_ints(outcome.at("ended_card_ids")) == change.ended_ids

  reported = outcome.at("lessons_to_revisit").items()
  expect reported.map(item => (item.at("class_id").int(), item.at("lesson_id").int()))
    == change.reopened.map(lesson => (@class_ids[lesson.class], lesson.id))
}

fn compare_schedules(marked: Reply, trainee: Int, affected: [ModelCard]) {
  shown = json.parse(marked.body)
  expect shown.at("schedules").items().map(item => (item.at("card_id").int(), schedule_in(item)))
    == affected.sorted_by(card => card.id).map(card => (card.id, card.schedule(trainee)))
}

// Compares every trainee's cards and histories, and every class's revisits.
fn Campus.compare(self, model: Model) {
  for trainee in 0..@trainees.size { @compare_cards(model, trainee) }
  for at, lesson in model.lessons {
    expect list_all(@school.ida, "/lessons/{lesson.id}/untaught-cards", item => item.at("id").int())
      == sorted_ids(model.untaught(model.phrases, at))
  }

  for class in 0..@class_ids.size { @compare_revisits(model, class) }
}

fn Campus.compare_cards(self, model: Model, trainee: Int) {
  client = @trainees[trainee].client
  cards = model.cards_for(trainee).sorted_by(card => card.id)
  listed = list_all(
    client,
    "/cards",
    item => (item.at("id").int(), item.at("context").opt_text(), schedule_in(item)),
  )
  expect listed.sorted_by(item => item.0)
    == cards.map(card => (card.id, card.context, card.schedule(trainee)))
  for card in cards {
    shown = json.parse(client.get("/cards/{card.id}/reviews").body)
    expect shown.at("reviews")
        .items()
        .map(item => (item.at("id").int(), item.at("is_correct").bool()))
      == card.history(trainee).map(review => (review.id, review.is_correct))
  }
}

fn Campus.compare_revisits(self, model: Model, class: Int) {
  listed = list_all(@school.ida, "/classes/{@class_ids[class]}/revisits", item => ModelRevisit {
    lesson_id: item.at("id").int(),
    untaught_cards: item.at("untaught_cards").int(),
    edit_ids: item.at("edits").items().map(made => made.at("id").int()),
  })

  expect listed == model.revisits(class)
}

// What everyone is shown, apart from cards' ids. None of this comes from the model.
fn Campus.observe(self) -> List<Text> {
  ida = @school.ida
  var seen = list_all(ida, "/phrases", item => without_ids(item))
  for trainee in @trainees {
    seen += list_all(trainee.client, "/cards", item => {
      "{trainee.id} {without_ids(item)} {trainee.client.get("/cards/{item.at("id").int()}/reviews").body}"
    }).sorted()
  }

  for class in @class_ids {
    seen += list_all(ida, "/classes/{class}/revisits", item => {
      "{item.at("id").int()} lacks {item.at("untaught_cards").int()}"
    })
  }

  seen
}

// A card's id comes first, and a phrase's isn't dropped.
fn without_ids(item: json.Node) -> Text {
  if item.at("kind").opt_text() is not none { return item.json().cut(',').1 else "" }
  item.json().cut_text(`"cards"`).0
    + item.at("cards").items().map(card => without_ids(card)).join(" ")
}

fn schedule_in(item: json.Node) -> (Int, Moment)? {
  (try item.at("level").opt_int(), moment(item.at("due_at").text()))
}

fn moment(text: Str) -> Moment { time.parse(text) else panic("the server sent a bad time") }

fn sorted_ints(list: json.Node) -> List<Int> { list.items().map(item => item.int()).sorted() }

// Returns what `read_item` makes of each item, on all of a list's pages.
fn list_all<T: Owned>(client: TestClient, path: Str, read_item: fn(json.Node) -> T) -> List<T> {
  var found = List<T>(), after = ""
  loop {
    page = json.parse(client.get("{path}?after={after}").body)
    for item in page.at("items").items() { found.push(read_item(item)) }
    after = page.at("next").opt_text() else return found
  }
}

// ## Requests

pub type Pick = Int where 0 <= it <= 5
pub type OneOfTwo = Int where 0 <= it <= 1
pub type OneOfFour = Int where 0 <= it <= 3
pub type Several = Int where 2 <= it <= 4

pub type Action =
  | fix(Pick, Answers)
  | merge(Pick, Several, Answers)
  | split(Pick, Several, [Answers; 4], [Named?; 4])
  | undo_latest  // Of the edits that can still be undone.
  | undo(how_far_back: u8)
  | study(trainee: OneOfTwo, phrase: Pick, typed: Word)
  | answer_replaced(trainee: OneOfTwo, how_far_back: u8, typed: Word)
  | wait_a_day
  | teach(lesson: OneOfFour)
  | include_or_remove(deck: OneOfTwo, phrase: Pick)
  | enroll_or_withdraw(class: OneOfTwo, trainee: OneOfTwo)

pub type Course { campus: Campus, model: Model }

// Each of two classes has a trainee, and a lesson for each of two decks. The last is only planned.
pub fn new_course() -> Course {
  school = new_school()
  ida = school.ida
  campus = Campus {
    trainees: [school.ann, add_person("bo", "trainee")],
    class_ids: [school.class, scene.new_class(ida, [])],
    deck_ids: [new_deck(ida, []), new_deck(ida, [])],
    school,
  }

  lessons = [(0, 0), (0, 1), (1, 0), (1, 1)].map(((class, deck)) => ModelLesson {
    id: scene.plan_lesson(ida, campus.class_ids[class], campus.deck_ids[deck]),
    class,
    deck,
  })

  model = Model { deck_count: campus.deck_ids.size, lessons, enrolled: Set.of([(0, 0)]) }
  var course = Course { campus, model }
  answers = Answers {
    meaning: :stop,
    missing_word: :stop,
    reply: :go,
    context: :stop,
    is_shouted: false,
    is_terse: false,
  }

  for _ in 0..3 {
    shown = json.parse(ida.post("/phrases", wording("First", answers)).body)
    course.model.add_phrase(answers, issued_in(shown.root()))
  }

  for (deck, phrase) in [(0, 0), (1, 1), (0, 2), (1, 2)] {
    course.act(:include_or_remove(deck, phrase))
  }

  for lesson in 0..3 { course.act(:teach(lesson)) }
  for action in [Action.enroll_or_withdraw(1, 1), :study(0, 0, :stop), :study(0, 1, :go)] {
    course.act(action)
  }

  course
}

pub fn Course.edit_count(self) -> Int { @model.edits.size }
pub fn Course.compare(self) { @campus.compare(@model) }
pub fn Course.observe(self) -> List<Text> { @campus.observe() }

// Picks what the action applies to. One that has nothing to apply to is skipped.
pub fn Course.act(edit self, action: Action) {
  match action {
    :fix(pick, answers) => @send_fix(pick, answers)
    :merge(pick, count, answers) => if @model.phrases.size > 1 {
      @send_merge(pick, min(count, @model.phrases.size), answers)
    }
    :split(pick, count, choices, named) => @send_split(pick, choices[..count], named)
    :undo_latest => if @model.edits.find_last_where(made => made.stands) is some(at) {
      @send_undo(at)
    }
    :undo(how_far_back) => if not @model.edits.is_empty() {
      @send_undo(@model.edits.size - 1 - Int(how_far_back) % @model.edits.size)
    }
    :study(trainee, pick, typed) => {
      for card in copy @model.phrases[@position(pick)].cards { @send_answer(trainee, card, typed) }
    }
    :answer_replaced(trainee, how_far_back, typed) => if not @model.replaced.is_empty() {
      card = @model.replaced.reversed()[Int(how_far_back) % @model.replaced.size]
      @send_answer(trainee, card, typed)
    }
    :wait_a_day => move_clock(day)
    :teach(at) => @send_taught(at)
    :include_or_remove(deck, pick) => {
      at = @position(pick)
      path = "/decks/{@campus.deck_ids[deck]}/phrases/{@model.phrases[at].id}"
      toggle(@campus.school.ida, path, edit @model.phrases[at].decks, deck)
    }
    :enroll_or_withdraw(class, trainee) => {
      path = "/classes/{@campus.class_ids[class]}/trainees/{@campus.trainees[trainee].id}"
      toggle(@campus.school.ida, path, edit @model.enrolled, (class, trainee))
    }
  }
}

fn Course.position(self, pick: Pick) -> Int { pick % @model.phrases.size }

fn Course.take_phrase(edit self, pick: Pick) -> ModelPhrase {
  at = @position(pick)
  @model.phrases.remove(at)
}

fn Course.send_fix(edit self, pick: Pick, answers: Answers) {
  before = @take_phrase(pick)
  reply = @campus.school.ida.patch("/phrases/{before.id}", wording("Fixed", answers))
  @follow_edit(reply, [before], [answers])
}

fn Course.send_merge(edit self, pick: Pick, count: Int, answers: Answers) {
  before = List.filled_by(count, _ => @take_phrase(pick))
  reply = @campus.school.merge(before.map(phrase => phrase.id), wording("Merged", answers))
  @follow_edit(reply, before, [answers])
}

fn Course.send_split(edit self, pick: Pick, parts: [Answers], named: [Named?]) {
  wordings = List.filled_by(parts.size, at => {
    deck_ids = named[at].map(choice => choice.decks.map(deck => @campus.deck_ids[deck]))
    wording("Part {at}", parts[at], deck_ids)
  })

  reply = @campus.school.split(@model.phrases[@position(pick)].id, wordings.map(each => each[..]))
  if can_split_into(parts) {
    before = @take_phrase(pick)
    @follow_edit(reply, [before], parts, named)
  } else {
    expect reply.status() == 400 and reply.text_at("code") == "parts_alike"
  }
}

fn Course.follow_edit(
  edit self,
  reply: Reply,
  before: [ModelPhrase],
  made: [Answers],
  named: [Named?] = [none],
) {
  change = @model.make_edit(reply.int_at("edit.id"), before, made, named, issued_by(reply))
  @campus.compare_change(reply, change)
}

fn Course.send_undo(edit self, at: Int) {
  reply = @campus.school.undo(@model.edits[at].id)
  if @model.undo_refusal(at) is some(refusal) {
    expect reply.status() == 409 and reply.text_at("code") == refusal.name
    return
  }

  change = @model.undo(at, reply.int_at("edit.id"), issued_by(reply))
  @campus.compare_change(reply, change)
}

fn Course.send_answer(edit self, trainee: Int, asked: ModelCard, typed: Word) {
  marked = answer(@campus.trainees[trainee].client, asked.id, typed.name)
  if @model.cards_answered(trainee, asked.id).is_empty() {
    expect marked.status() == if @model.is_replaced(asked.id) { 409 } else { 404 }
    return
  }

  at = moment(marked.text_at("review.reviewed_at"))
  @model.add_review(trainee, asked, typed, marked.int_at("review.id"), at)
  compare_schedules(marked, trainee, @model.cards_answered(trainee, asked.id))
}

fn Course.send_taught(edit self, at: Int) {
  expect @campus.school.ida.post("/lessons/{@model.lessons[at].id}/taught", "").status() == 200
  @model.teach(at)
}

fn toggle<T: Key + Copy>(instructor: TestClient, path: Str, edit members: Set<T>, member: T) {
  from member

  if members.has(member) {
    _ = members.swap_remove(member)
    expect instructor.delete(path).status() == 204
  } else {
    _ = members.add(member)
    expect instructor.put(path, "").status() == 204
  }
}

fn wording(title: Str, answers: Answers, deck_ids: List<Int>? = none) -> Text {
  var fields = json.object()
    .put("text", answers.text_line(title, none))
    .put("context", answers.context_line(none))
  for (kind, expected) in answers.by_kind() {
    written = expected.map(word => if answers.is_shouted {
      "{word.name.upper_ascii()}!"
    } else {
      "{word.name}"
    })

    fields = fields.put(kind, written)
  }

  if deck_ids is some(ids) { fields = fields.put("deck_ids", ids) }
  fields.finish()
}

fn issued_by(edited: Reply) -> List<Issued> {
  json.parse(edited.body).at("phrases").items().map(phrase => issued_in(phrase))
}
