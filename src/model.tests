// Runs a course on the server and on a plain model of SPEC.md, which calls none of the
// server's code. In the model, each card holds its own copy of its history.
import json
import time
import server/scenarios { Reply, TestClient, day, move_clock }
import ./scene { School, add_person, answer, card_in, new_deck, new_school }

// With only two answers, edits often leave one unchanged.
pub type Word = stop | go
pub type Pick = Int where 0 <= it <= 5
pub type OneOfTwo = Int where 0 <= it <= 1
pub type OneOfFour = Int where 0 <= it <= 3

pub data Answers {
  meaning: Word,
  missing_word: Word?,
  reply: Word?,
  context: Word?,
  is_shouted: Bool,
  is_terse: Bool,
}

pub type Several = Int where 2 <= it <= 4

// The decks that a part of a split names, if it names any.
pub table Named | decks: List<Int> {
  no_deck       | []
  first         | [0]
  second        | [1]
  both          | [1, 0]
}

pub type Action =
  | fix(Pick, Answers)
  | merge(Pick, Several, Answers)
  | split(Pick, Several, [Answers; 4], [Named?; 4])
  | undo_latest  // Of the edits that can still be undone.
  | undo(how_far_back: u8)
  | study(trainee: OneOfTwo, phrase: Pick, typed: Word)
  | answer_replaced(trainee: OneOfTwo, how_far_back: u8, typed: Word)
  | wait_a_day
  | teach(lesson: OneOfFour)
  | include_or_remove(deck: OneOfTwo, phrase: Pick)
  | enroll_or_withdraw(class: OneOfTwo, trainee: OneOfTwo)

data ModelReview { id: Int, trainee: Int, at: Moment, is_correct: Bool }

data ModelCard {
  id: Int,
  kind: Text,
  answer: Word,
  context: Text?,  // As a trainee is shown it.
  reviews: List<ModelReview>,
  taught_in: Set<Int>,
  came_from: Set<Int>,      // The ids of the cards that it carries on, however many edits ago.
  went_to: Set<Int>,        // Those that have carried it on, if an edit has ever taken it.
  causes: Set<(Int, Int)>,  // A lesson that lacks it, and an edit that led to that.
}

data ModelPhrase { id: Int, worded: Text, decks: Set<Int>, cards: List<ModelCard> }

// An edit keeps a copy of the phrases that it took, whose cards go on collecting reviews and
// lessons.
data ModelEdit {
  id: Int,
  before: List<ModelPhrase>,
  after_ids: List<Int> = [],
  placed: List<(Int, Int)> = [],  // A deck, and a phrase that the edit put in it.
  stands: Bool,
}

data ModelLesson { id: Int, class: Int, deck: Int, is_taught: Bool = false }

// The model knows trainees, classes, decks and lessons by their positions in these lists.
pub type Course {
  school: School,
  trainees: List<scene.Person>,
  class_ids: List<Int>,
  deck_ids: List<Int>,
  lessons: List<ModelLesson> = [],
  enrolled: Set<(Int, Int)> = Set(),  // A class and a trainee.
  phrases: List<ModelPhrase> = [],
  replaced: List<ModelCard> = [],
  edits: List<ModelEdit> = [],  // An undo never stands.
}

fn Answers.by_kind(self) -> List<(Text, Word?)> {
  [("meaning", some(@meaning)), ("missing_word", @missing_word), ("reply", @reply)]
}

fn spelled(word: Word, hidden: Word?) -> Text {
  if hidden == some(word) { "____" } else { "{word.name}" }
}

// A terse text has no title, so the parts of a split may look alike.
fn Answers.text_line(self, title: Str, hidden: Word?) -> Text {
  if @is_terse { return "Say {spelled(@missing_word else :stop, hidden)}" }
  "{title}: {spelled(:stop, hidden)} or {spelled(:go, hidden)}"
}

fn Answers.context_line(self, hidden: Word?) -> Text? {
  @context.map(word => "Told to {spelled(word, hidden)}")
}

// No two parts may be written alike, or have missing-word cards that are shown alike.
fn can_split_into(parts: [Answers]) -> Bool {
  var written = Set<(Text, Text?)>(), shown = Set<(Text, Text?)>()
  for at, part in parts {
    if not written.add((part.text_line("Part {at}", none), part.context_line(none))) {
      return false
    }

    hidden = part.missing_word else continue
    if not shown.add((part.text_line("Part {at}", hidden), part.context_line(hidden))) {
      return false
    }
  }

  true
}

fn wording(title: Str, answers: Answers, deck_ids: List<Int>? = none) -> Text {
  var fields = json.object()
    .put("text", answers.text_line(title, none))
    .put("context", answers.context_line(none))
  for (kind, expected) in answers.by_kind() {
    written = expected.map(word => if answers.is_shouted {
      "{word.name.upper_ascii()}!"
    } else {
      "{word.name}"
    })

    fields = fields.put(kind, written)
  }

  if deck_ids is some(ids) { fields = fields.put("deck_ids", ids) }
  fields.finish()
}

fn ModelCard.carries_on(self, source: ModelCard) -> Bool {
  source.kind == @kind and source.answer == @answer
}

fn cards_of(phrases: [ModelPhrase]) -> List<ModelCard> { phrases.flat_map(phrase => phrase.cards) }

fn sorted_ids(cards: [ModelCard]) -> List<Int> { cards.map(card => card.id).sorted() }

// A phrase's id and wording, as the server shows them.
fn wording_in(shown: Str) -> Text { shown.cut_text(`"deck_ids"`).0 }

// The phrase that has these answers, and comes from the phrases `before`.
fn successor(before: [ModelPhrase], answers: Answers, shown: Str) -> ModelPhrase {
  var phrase = ModelPhrase {
    id: json.parse(shown).at("id").int(),
    worded: wording_in(shown),
    decks: Set(),
    cards: [],
  }

  for old in before { phrase.decks.add_all(old.decks) }
  for (kind, expected) in answers.by_kind() {
    word = expected else continue
    var card = ModelCard {
      id: card_in(shown, kind),
      kind,
      answer: word,
      context: answers.context_line(hidden: if kind == "missing_word" { expected } else { none }),
      reviews: [],
      taught_in: Set(),
      came_from: Set(),
      went_to: Set(),
      causes: Set(),
    }

    for source in cards_of(before) {
      if not card.carries_on(source) { continue }
      for review in source.reviews { _ = card.reviews.push_unique(review) }
      card.taught_in.add_all(source.taught_in)
      card.came_from.extend(source.came_from.keys() + source.went_to.keys() + [source.id])
    }

    card.reviews.sort_by(review => (review.at, review.id))
    phrase.cards.push(card)
  }

  phrase
}

// Each of two classes has a trainee, and a lesson for each of two decks. The last is only planned.
pub fn new_course() -> Course {
  school = new_school()
  ida = school.ida
  var course = Course {
    trainees: [school.ann, add_person("bo", "trainee")],
    class_ids: [school.class, scene.new_class(ida, [])],
    deck_ids: [new_deck(ida, []), new_deck(ida, [])],
    enrolled: Set.of([(0, 0)]),
    school,
  }

  for (class, deck) in [(0, 0), (0, 1), (1, 0), (1, 1)] {
    id = scene.plan_lesson(ida, course.class_ids[class], course.deck_ids[deck])
    course.lessons.push(ModelLesson { id, class, deck })
  }

  answers = Answers {
    meaning: :stop,
    missing_word: :stop,
    reply: :go,
    context: :stop,
    is_shouted: false,
    is_terse: false,
  }

  for _ in 0..3 {
    shown = ida.post("/phrases", wording("First", answers)).body
    course.phrases.push(successor([], answers, shown))
  }

  for (deck, phrase) in [(0, 0), (1, 1), (0, 2), (1, 2)] {
    course.act(:include_or_remove(deck, phrase))
  }

  for lesson in 0..3 { course.act(:teach(lesson)) }
  for action in [Action.enroll_or_withdraw(1, 1), :study(0, 0, :stop), :study(0, 1, :go)] {
    course.act(action)
  }

  course
}

fn Course.take_phrase(edit self, pick: Pick) -> ModelPhrase {
  @phrases.remove(pick % @phrases.size)
}

// Puts the phrases that an edit made in place of those `before`, and checks what it reported.
fn Course.follow_edit(
  edit self,
  before: [ModelPhrase],
  made: [Answers],
  reply: Reply,
  named: [Named?] = [none],
) {
  var after = List<ModelPhrase>()
  for at, answers in made {
    var phrase = successor(before, answers, reply.json_at("phrases.{at}"))
    if named[at] is some(choice) { phrase.decks = Set.of(choice.decks) }
    expect reply.json_at("phrases.{at}.deck_ids")
      == json.encode(phrase.decks.map(deck => @deck_ids[deck]).sorted())
    for edit card in phrase.cards {
      card.causes = @causes_of(card, cards_of(before), reply.int_at("edit.id"))
    }

    after.push(phrase)
  }

  @edits.push(ModelEdit {
    id: reply.int_at("edit.id"),
    before,
    after_ids: after.map(phrase => phrase.id),
    placed: after.flat_map(phrase => phrase.decks.map(deck => (deck, phrase.id))),
    stands: true,
  })

  descents = cards_of(after)
    .map(card => (card.id, sorted_ids(cards_of(before).filter(source => card.carries_on(source)))))
  for (id, from_ids) in descents { @note_carrying(id, from_ids) }
  @replace_phrases(before, after, descents, reply)
}

// Tells the cards that could come back that `id` now carries on these.
fn Course.note_carrying(edit self, id: Int, from_ids: [Int]) {
  @update_copies(card => {
    if from_ids.any(from_id => card.id == from_id or card.went_to.has(from_id)) {
      _ = card.went_to.add(id)
    }
  })
}

fn Course.update_copies(edit self, change: fn(edit ModelCard)) {
  for edit made in @edits {
    for edit phrase in made.before {
      for edit card in phrase.cards { change(edit card) }
    }
  }
}

fn Course.send_undo(edit self, at: Int) {
  undone = copy @edits[at]
  reply = @school.undo(undone.id)
  is_edited_since = @edits[at + 1..].any(
    later => later.stands and later.before.any(phrase => undone.after_ids.has(phrase.id))
  )
  if not undone.stands or is_edited_since {
    expect reply.status() == 409
    expect reply.text_at("code") == if undone.stands { "edited_since" } else { "not_undoable" }
    return
  }

  taken = @phrases.filter(phrase => undone.after_ids.has(phrase.id))
  @phrases.retain(phrase => not undone.after_ids.has(phrase.id))
  @edits[at].stands = false
  @edits.push(ModelEdit { id: reply.int_at("edit.id"), before: [], stands: false })

  var back = undone.before.sorted_by(phrase => phrase.id), descents = List<(Int, List<Int>)>()
  for position, edit phrase in back {
    shown = reply.json_at("phrases.{position}")
    expect wording_in(shown) == phrase.worded
    phrase.decks.retain(_ => false)
    for deck in 0..@deck_ids.size {
      had = undone.before.filter(old => old.decks.has(deck)).map(old => old.id)
      held = taken.filter(left => left.decks.has(deck))
      was_pruned = held.is_empty() and undone.placed.any(place => place.0 == deck)
      was_added_to = held.any(left => not undone.placed.has((deck, left.id)))
      if (had.has(phrase.id) and not was_pruned) or (had.is_empty() and was_added_to) {
        _ = phrase.decks.add(deck)
      }
    }

    expect reply.json_at("phrases.{position}.deck_ids")
      == json.encode(phrase.decks.map(deck => @deck_ids[deck]))
    for edit card in phrase.cards {
      was = copy card
      card.id = card_in(shown, card.kind)
      _ = card.came_from.add(was.id)
      card.causes = @causes_of(card, cards_of(taken) + [copy was], reply.int_at("edit.id"))
      carriers = sorted_ids(cards_of(taken).filter(left => was.went_to.has(left.id)))
      descents.push((card.id, if carriers.has(card.id) { carriers } else { [was.id] + carriers }))
      @note_carrying(card.id, [was.id])
    }
  }

  @replace_phrases(taken, back, descents, reply)
}

// Each of `descents` is a card in `after`, and the cards whose histories it has.
fn Course.replace_phrases(
  edit self,
  before: [ModelPhrase],
  after: [ModelPhrase],
  descents: [(Int, List<Int>)],
  reply: Reply,
) {
  @phrases.extend(after)

  (old_cards, new_cards) = (cards_of(before), cards_of(after))
  outcome = json.parse(reply.body)
  histories = outcome.at("histories")
    .items()
    .map(item => (item.at("card_id").int(), sorted_ints(item.at("from_card_ids"))))
  expect histories == descents
  expect sorted_ints(outcome.at("ended_card_ids"))
    == sorted_ids(old_cards.filter(source => not descents.any(each => each.1.has(source.id))))

  var reopened = List<(Int, Int)>()
  for at, lesson in @lessons {
    if not @untaught(after, at).is_empty() { reopened.push((@class_ids[lesson.class], lesson.id)) }
  }

  reported = outcome.at("lessons_to_revisit").items()
  expect reported.map(item => (item.at("class_id").int(), item.at("lesson_id").int())) == reopened

  @replaced.extend(old_cards.filter(source => not new_cards.any(card => card.id == source.id)))
}

// While a lesson still lacks the card, an edit adds to the reasons for that, and takes none away.
fn Course.causes_of(
  self,
  card: ModelCard,
  old_cards: [ModelCard],
  edit_id: Int,
) -> Set<(Int, Int)> {
  var causes = Set<(Int, Int)>()
  for old in old_cards {
    if old.kind == card.kind { causes.add_all(old.causes) }
  }

  if not old_cards.any(old => old.id == card.id) {
    for lesson in 0..@lessons.size { _ = causes.add((lesson, edit_id)) }
  }

  causes.retain(((lesson, _)) => not card.taught_in.has(lesson))
  causes
}

fn Course.untaught(self, phrases: [ModelPhrase], lesson: Int) -> List<ModelCard> {
  if not @lessons[lesson].is_taught { return [] }
  cards_of(phrases.filter(phrase => phrase.decks.has(@lessons[lesson].deck)))
    .filter(card => not card.taught_in.has(lesson))
}

fn Course.cards_for(self, trainee: Int) -> List<ModelCard> {
  attended = @lessons.filter(lesson => lesson.is_taught and @enrolled.has((lesson.class, trainee)))
  cards_of(@phrases.filter(phrase => attended.any(lesson => phrase.decks.has(lesson.deck))))
}

fn ModelCard.counts_answer_to(self, id: Int) -> Bool {
  @id == id or @came_from.has(id) or @went_to.has(id)
}

fn Course.send_answer(edit self, trainee: Int, asked: ModelCard, typed: Word) {
  marked = answer(@trainees[trainee].client, asked.id, typed.name)
  if not @cards_for(trainee).any(card => card.counts_answer_to(asked.id)) {
    expect marked.status() == if @replaced.any(card => card.id == asked.id) { 409 } else { 404 }
    return
  }

  review = ModelReview {
    id: marked.int_at("review.id"),
    trainee,
    at: moment(marked.text_at("review.reviewed_at")),
    is_correct: typed == asked.answer,
  }

  for edit phrase in @phrases {
    for edit card in phrase.cards {
      if card.counts_answer_to(asked.id) { card.reviews.push(review) }
    }
  }

  @update_copies(card => if card.counts_answer_to(asked.id) { card.reviews.push(review) })

  affected = @cards_for(trainee).filter(card => card.counts_answer_to(asked.id))
  shown = json.parse(marked.body)
  expect shown.at("schedules").items().map(item => (item.at("card_id").int(), schedule_in(item)))
    == affected.sorted_by(card => card.id).map(card => (card.id, card.schedule(trainee)))
}

pub fn Course.act(edit self, action: Action) {
  match action {
    :fix(pick, answers) => {
      before = @take_phrase(pick)
      fixed = @school.ida.patch("/phrases/{before.id}", wording("Fixed", answers))
      @follow_edit([before], [answers], fixed)
    }
    :merge(pick, count, answers) => if @phrases.size > 1 {
      before = List.filled_by(min(count, @phrases.size), _ => @take_phrase(pick))
      merged = @school.merge(before.map(phrase => phrase.id), wording("Merged", answers))
      @follow_edit(before, [answers], merged)
    }
    :split(pick, count, choices, named) => {
      parts = choices[..count]
      wordings = List.filled_by(parts.size, at => {
        deck_ids = named[at].map(choice => choice.decks.map(deck => @deck_ids[deck]))
        wording("Part {at}", parts[at], deck_ids)
      })

      reply = @school.split(@phrases[pick % @phrases.size].id, wordings.map(each => each[..]))
      if can_split_into(parts) {
        before = @take_phrase(pick)
        @follow_edit([before], parts, reply, named)
      } else {
        expect reply.status() == 400 and reply.text_at("code") == "parts_alike"
      }
    }
    :undo_latest => if @edits.find_last_where(made => made.stands) is some(at) { @send_undo(at) }
    :undo(how_far_back) => if not @edits.is_empty() {
      @send_undo(@edits.size - 1 - Int(how_far_back) % @edits.size)
    }
    :study(trainee, pick, typed) => {
      for card in copy @phrases[pick % @phrases.size].cards { @send_answer(trainee, card, typed) }
    }
    :answer_replaced(trainee, how_far_back, typed) => if not @replaced.is_empty() {
      @send_answer(trainee, @replaced.reversed()[Int(how_far_back) % @replaced.size], typed)
    }
    :wait_a_day => move_clock(day)
    :teach(at) => {
      edit lesson = @lessons[at]
      expect @school.ida.post("/lessons/{lesson.id}/taught", "").status() == 200
      lesson.is_taught = true
      for edit phrase in @phrases {
        for edit card in phrase.cards {
          card.causes.retain(cause => cause.0 != at)
          _ = card.taught_in.swap_remove(at)
          if phrase.decks.has(lesson.deck) { _ = card.taught_in.add(at) }
        }
      }

      taught = cards_of(@phrases).filter(card => card.taught_in.has(at))
      @update_copies(card => {
        card.causes.retain(cause => cause.0 != at)
        _ = card.taught_in.swap_remove(at)
        if taught.any(had => card.counts_answer_to(had.id)) { _ = card.taught_in.add(at) }
      })
    }
    :include_or_remove(deck, pick) => {
      at = pick % @phrases.size
      path = "/decks/{@deck_ids[deck]}/phrases/{@phrases[at].id}"
      toggle(@school.ida, path, edit @phrases[at].decks, deck)
    }
    :enroll_or_withdraw(class, trainee) => {
      path = "/classes/{@class_ids[class]}/trainees/{@trainees[trainee].id}"
      toggle(@school.ida, path, edit @enrolled, (class, trainee))
    }
  }
}

fn toggle<T: Key + Copy>(instructor: TestClient, path: Str, edit members: Set<T>, member: T) {
  from member

  if members.has(member) {
    _ = members.swap_remove(member)
    expect instructor.delete(path).status() == 204
  } else {
    _ = members.add(member)
    expect instructor.put(path, "").status() == 204
  }
}

fn ModelCard.history(self, trainee: Int) -> List<ModelReview> {
  @reviews.filter(review => review.trainee == trainee)
}

// Returns the level and the due time.
fn ModelCard.schedule(self, trainee: Int) -> (Int, Moment)? {
  var due: Moment? = none, days = 1, level = 0
  for review in @history(trainee) {
    if not review.is_correct {
      due = review.at + 10m
      days = 1
      level = 0
    } else if review.at >= (due else review.at) {
      due = review.at + day * days
      days = min(days * 2, 64)
      level = min(level + 1, 7)
    }
  }

  (level, try due)
}

fn schedule_in(item: json.Node) -> (Int, Moment)? {
  (try item.at("level").opt_int(), moment(item.at("due_at").text()))
}

fn moment(text: Str) -> Moment { time.parse(text) else panic("the server sent a bad time") }

fn sorted_ints(list: json.Node) -> List<Int> { list.items().map(item => item.int()).sorted() }

// Returns what `read_item` makes of each item, on all of a list's pages.
fn list_all<T: Owned>(client: TestClient, path: Str, read_item: fn(json.Node) -> T) -> List<T> {
  var found = List<T>(), after = ""
  loop {
    page = json.parse(client.get("{path}?after={after}").body)
    for item in page.at("items").items() { found.push(read_item(item)) }
    after = page.at("next").opt_text() else return found
  }
}

fn Course.compare_cards(self, trainee: Int) {
  client = @trainees[trainee].client
  cards = @cards_for(trainee).sorted_by(card => card.id)
  listed = list_all(
    client,
    "/cards",
    item => (item.at("id").int(), item.at("context").opt_text(), schedule_in(item)),
  )
  expect listed.sorted_by(item => item.0)
    == cards.map(card => (card.id, card.context, card.schedule(trainee)))
  for card in cards {
    shown = json.parse(client.get("/cards/{card.id}/reviews").body)
    expect shown.at("reviews")
        .items()
        .map(item => (item.at("id").int(), item.at("is_correct").bool()))
      == card.history(trainee).map(review => (review.id, review.is_correct))
  }
}

data ModelRevisit { lesson_id: Int, untaught_cards: Int, edit_ids: List<Int> }

fn Course.compare_revisits(self, class: Int) {
  var expected = List<ModelRevisit>()
  for at, lesson in @lessons {
    if lesson.class != class { continue }
    missing = @untaught(@phrases, at)
    expect list_all(@school.ida, "/lessons/{lesson.id}/untaught-cards", item => item.at("id").int())
      == sorted_ids(missing)
    if missing.is_empty() { continue }
    causes = missing.flat_map(card => card.causes.keys()).filter(cause => cause.0 == at)
    expected.push(ModelRevisit {
      lesson_id: lesson.id,
      untaught_cards: missing.size,
      edit_ids: Set.of(causes.map(cause => cause.1)).keys().sorted(),
    })
  }

  listed = list_all(@school.ida, "/classes/{@class_ids[class]}/revisits", item => ModelRevisit {
    lesson_id: item.at("id").int(),
    untaught_cards: item.at("untaught_cards").int(),
    edit_ids: item.at("edits").items().map(made => made.at("id").int()),
  })

  expect listed == expected
}

pub fn Course.edit_count(self) -> Int { @edits.size }

pub fn Course.compare(self) {
  for trainee in 0..@trainees.size { @compare_cards(trainee) }
  for class in 0..@class_ids.size { @compare_revisits(class) }
}

// What everyone is shown, apart from cards' ids. None of this comes from the model.
pub fn Course.observe(self) -> List<Text> {
  ida = @school.ida
  var seen = list_all(ida, "/phrases", item => without_ids(item))
  for trainee in @trainees {
    seen += list_all(trainee.client, "/cards", item => {
      "{trainee.id} {without_ids(item)} {trainee.client.get("/cards/{item.at("id").int()}/reviews").body}"
    }).sorted()
  }

  for class in @class_ids {
    seen += list_all(ida, "/classes/{class}/revisits", item => {
      "{item.at("id").int()} lacks {item.at("untaught_cards").int()}"
    })
  }

  seen
}

// A card's id comes first, and a phrase's isn't dropped.
fn without_ids(item: json.Node) -> Text {
  if item.at("kind").opt_text() is not none { return item.json().cut(',').1 else "" }
  item.json().cut_text(`"cards"`).0
    + item.at("cards").items().map(card => without_ids(card)).join(" ")
}
