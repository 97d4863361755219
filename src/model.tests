// Runs generated courses on the server and on a plain model of SPEC.md, which calls none of the
// server's code. In the model, each card holds its own copy of its history.
import json
import keys
import time
import server/scenarios { Reply, TestClient, day, move_clock }
import ./scene { School, add_person, answer, card_in, new_deck, new_school, with_server }

with scenarios
with Keys, KeyChecks = scene.server_keys()

// With only two answers, edits often leave one unchanged.
type Word = stop | go
type Pick = Int where 0 <= it <= 5
type OneOfTwo = Int where 0 <= it <= 1
data Answers { meaning: Word, missing_word: Word?, reply: Word?, is_shouted: Bool }
type Several = Int where 2 <= it <= 4

type Action =
  | fix(Pick, Answers)
  | merge(Pick, Several, Answers)
  | split(Pick, Several, [Answers; 4])
  | study(trainee: OneOfTwo, phrase: Pick, typed: Word)
  | wait_a_day
  | teach(OneOfTwo)

type Actions = List<Action> where it.size <= 14

data ModelReview { id: Int, trainee: Int, at: Moment, is_correct: Bool }

data ModelCard {
  id: Int,
  kind: Text,
  answer: Word,
  reviews: List<ModelReview>,
  taught_in: Set<Int>,
}

data ModelPhrase { id: Int, decks: Set<Int>, cards: List<ModelCard> }

// Lesson 0 teaches deck 0, and lesson 1 teaches deck 1.
type Course {
  school: School,
  trainees: List<TestClient>,
  lessons: List<Int>,
  phrases: List<ModelPhrase>,
}

fn Answers.by_kind(self) -> List<(Text, Word?)> {
  [("meaning", some(@meaning)), ("missing_word", @missing_word), ("reply", @reply)]
}

fn wording(title: Str, answers: Answers) -> Text {
  var fields = json.object().put("text", "{title}: stop or go")
  for (kind, expected) in answers.by_kind() {
    written = expected.map(word => if answers.is_shouted {
      "{word.name.upper_ascii()}!"
    } else {
      "{word.name}"
    })

    fields = fields.put(kind, written)
  }

  fields.finish()
}

fn ModelCard.carries_on(self, source: ModelCard) -> Bool {
  source.kind == @kind and source.answer == @answer
}

fn cards_of(phrases: [ModelPhrase]) -> List<ModelCard> { phrases.flat_map(phrase => phrase.cards) }

fn sorted_ids(cards: [ModelCard]) -> List<Int> { cards.map(card => card.id).sorted() }

// The phrase that has these answers, and comes from the phrases `before`.
fn successor(before: [ModelPhrase], answers: Answers, shown: Str) -> ModelPhrase {
  var phrase = ModelPhrase { id: json.parse(shown).at("id").int(), decks: Set(), cards: [] }
  for old in before { phrase.decks.add_all(old.decks) }
  for (kind, expected) in answers.by_kind() {
    word = expected else continue
    var card = ModelCard {
      id: card_in(shown, kind),
      kind,
      answer: word,
      reviews: [],
      taught_in: Set(),
    }

    for source in cards_of(before) {
      if not card.carries_on(source) { continue }
      for review in source.reviews { _ = card.reviews.push_unique(review) }
      card.taught_in.add_all(source.taught_in)
    }

    card.reviews.sort_by(review => (review.at, review.id))
    phrase.cards.push(card)
  }

  phrase
}

fn new_course() -> Course {
  school = new_school()
  bo = add_person("bo", "trainee")
  _ = school.ida.put("/classes/{school.class}/trainees/{bo.id}", "")
  answers = Answers { meaning: :stop, missing_word: :stop, reply: :go, is_shouted: false }
  var phrases = List<ModelPhrase>()
  for decks in [Set.of([0]), Set.of([1]), Set.of([0, 1])] {
    shown = school.ida.post("/phrases", wording("First", answers)).body
    phrases.push(ModelPhrase { ..successor([], answers, shown), decks })
  }

  lessons = [0, 1].map(deck => {
    ids = phrases.filter(phrase => phrase.decks.has(deck)).map(phrase => phrase.id)
    scene.plan_lesson(school.ida, school.class, new_deck(school.ida, ids))
  })

  var course = Course { trainees: [school.ann.client, bo.client], school, lessons, phrases }
  for action in [Action.teach(0), :teach(1), :study(0, 0, :stop), :study(0, 1, :go)] {
    course.act(action)
  }

  course
}

fn Course.take_phrase(edit self, pick: Pick) -> ModelPhrase {
  @phrases.remove(pick % @phrases.size)
}

// Puts the phrases that an edit made in place of those `before`, and checks what it reported.
fn Course.follow_edit(edit self, before: [ModelPhrase], made: [Answers], reply: Reply) {
  var after = List<ModelPhrase>()
  for at, answers in made {
    after.push(successor(before, answers, reply.json_at("phrases.{at}")))
  }

  @phrases.extend(after)

  (old_cards, new_cards) = (cards_of(before), cards_of(after))
  outcome = json.parse(reply.body)
  histories = outcome.at("histories")
    .items()
    .map(item => (item.at("card_id").int(), sorted_ints(item.at("from_card_ids"))))
  expect histories == new_cards.map(
    card => (card.id, sorted_ids(old_cards.filter(source => card.carries_on(source))))
  )
  expect sorted_ints(outcome.at("ended_card_ids"))
    == sorted_ids(old_cards.filter(source => not new_cards.any(card => card.carries_on(source))))

  var reopened = List<(Int, Int)>()
  for lesson, id in @lessons {
    if not untaught(after, lesson).is_empty() { reopened.push((@school.class, id)) }
  }

  reported = outcome.at("lessons_to_revisit").items()
  expect reported.map(item => (item.at("class_id").int(), item.at("lesson_id").int())) == reopened
}

fn untaught(phrases: [ModelPhrase], lesson: Int) -> List<ModelCard> {
  cards_of(phrases.filter(phrase => phrase.decks.has(lesson)))
    .filter(card => not card.taught_in.has(lesson))
}

fn Course.act(edit self, action: Action) {
  match action {
    :fix(pick, answers) => {
      before = @take_phrase(pick)
      fixed = @school.ida.patch("/phrases/{before.id}", wording("Fixed", answers))
      @follow_edit([before], [answers], fixed)
    }
    :merge(pick, count, answers) => if @phrases.size > 1 {
      before = List.filled_by(min(count, @phrases.size), _ => @take_phrase(pick))
      merged = @school.merge(before.map(phrase => phrase.id), wording("Merged", answers))
      @follow_edit(before, [answers], merged)
    }
    :split(pick, count, choices) => {
      (before, parts) = (@take_phrase(pick), choices[..count])
      wordings = List.filled_by(parts.size, at => wording("Part {at}", parts[at]))
      @follow_edit([before], parts, @school.split(before.id, wordings.map(each => each[..])))
    }
    :study(trainee, pick, typed) => {
      at = pick % @phrases.size
      for edit card in @phrases[at].cards {
        marked = answer(@trainees[trainee], card.id, typed.name)
        card.reviews.push(ModelReview {
          id: marked.int_at("review.id"),
          trainee,
          at: moment(marked.text_at("review.reviewed_at")),
          is_correct: typed == card.answer,
        })
      }
    }
    :wait_a_day => move_clock(day)
    :teach(lesson) => {
      expect @school.ida.post("/lessons/{@lessons[lesson]}/taught", "").status() == 200
      for edit phrase in @phrases {
        if not phrase.decks.has(lesson) { continue }
        for edit card in phrase.cards { _ = card.taught_in.add(lesson) }
      }
    }
  }
}

fn next_review(reviews: [ModelReview]) -> Moment? {
  var due: Moment? = none, days = 1
  for review in reviews {
    if not review.is_correct {
      due = review.at + 10m
      days = 1
    } else if review.at >= (due else review.at) {
      due = review.at + day * days
      days = min(days * 2, 64)
    }
  }

  due
}

fn moment(text: Str) -> Moment { time.parse(text) else panic("the server sent a bad time") }

fn sorted_ints(list: json.Node) -> List<Int> { list.items().map(item => item.int()).sorted() }

fn ids_at(reply: Reply, list: Str) -> List<Int> {
  json.parse(reply.body).at(list).items().map(item => item.at("id").int())
}

fn Course.compare(self) {
  cards = cards_of(@phrases)
  for trainee, client in @trainees {
    listed = client.get("/cards")
    expect ids_at(listed, "items").sorted() == sorted_ids(cards)
    for item in json.parse(listed.body).at("items").items() {
      card = cards.first_where(each => each.id == item.at("id").int()) else panic("it's listed")
      own = card.reviews.filter(review => review.trainee == trainee)
      expect ids_at(client.get("/cards/{card.id}/reviews"), "reviews") == own.map(each => each.id)
      expect item.at("due_at").opt_text().map(text => moment(text)) == next_review(own)
    }
  }

  var to_revisit = List<Int>()
  for lesson, id in @lessons {
    missing = sorted_ids(untaught(@phrases, lesson))
    expect ids_at(@school.ida.get("/lessons/{id}/untaught-cards"), "items") == missing
    if not missing.is_empty() { to_revisit.push(id) }
  }

  expect ids_at(@school.ida.get("/classes/{@school.class}/revisits"), "items") == to_revisit
}

test "the server agrees with a plain model" (actions: Actions) {
  set_time_limit(5m)
  with_server(() => {
    var course = new_course()
    for action in actions { course.act(action) }
    course.compare()
  })
}
