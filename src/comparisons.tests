// Reads the server's replies, and compares them with what the model expects. No rule is stated
// here.
import json
import time
import server/scenarios { Reply, TestClient }
import ./model { Change, Issued, Model, ModelCard, ModelRevisit, sorted_ids }
import ./scene { School }

// The server's people, classes and decks, at the positions by which the model knows them.
pub data Campus {
  school: School,
  trainees: List<scene.Person>,
  class_ids: List<Int>,
  deck_ids: List<Int>,
}

pub fn issued_in(phrase: json.Node) -> Issued {
  card_ids = phrase.at("cards").items().map(card => (card.at("kind").text(), card.at("id").int()))
  Issued { id: phrase.at("id").int(), worded: wording_in(phrase), card_ids: Map.of_pairs(card_ids) }
}

// A phrase's id and wording, as the server shows them.
fn wording_in(phrase: json.Node) -> Text { phrase.json().cut_text(`"deck_ids"`).0 }

pub fn Campus.compare_change(self, reply: Reply, change: Change) {
  outcome = json.parse(reply.body)
  shown = outcome.at("phrases").items()
  expect shown.map(phrase => wording_in(phrase)) == change.after.map(phrase => phrase.worded)
  expect shown.map(phrase => phrase.at("deck_ids").items().map(id => id.int()))
    == change.after.map(phrase => phrase.decks.map(deck => @deck_ids[deck]).sorted())

  histories = outcome.at("histories")
    .items()
    .map(item => (item.at("card_id").int(), sorted_ints(item.at("from_card_ids"))))
  expect histories == change.descents
  expect sorted_ints(outcome.at("ended_card_ids")) == change.ended_ids

  reported = outcome.at("lessons_to_revisit").items()
  expect reported.map(item => (item.at("class_id").int(), item.at("lesson_id").int()))
    == change.reopened.map(lesson => (@class_ids[lesson.class], lesson.id))
}

pub fn compare_schedules(marked: Reply, trainee: Int, affected: [ModelCard]) {
  shown = json.parse(marked.body)
  expect shown.at("schedules").items().map(item => (item.at("card_id").int(), schedule_in(item)))
    == affected.sorted_by(card => card.id).map(card => (card.id, card.schedule(trainee)))
}

// Compares every trainee's cards and histories, and every class's revisits.
pub fn Campus.compare(self, model: Model) {
  for trainee in 0..@trainees.size { @compare_cards(model, trainee) }
  for at, lesson in model.lessons {
    expect list_all(@school.ida, "/lessons/{lesson.id}/untaught-cards", item => item.at("id").int())
      == sorted_ids(model.untaught(model.phrases, at))
  }

  for class in 0..@class_ids.size { @compare_revisits(model, class) }
}

fn Campus.compare_cards(self, model: Model, trainee: Int) {
  client = @trainees[trainee].client
  cards = model.cards_for(trainee).sorted_by(card => card.id)
  listed = list_all(
    client,
    "/cards",
    item => (item.at("id").int(), item.at("context").opt_text(), schedule_in(item)),
  )
  expect listed.sorted_by(item => item.0)
    == cards.map(card => (card.id, card.context, card.schedule(trainee)))
  for card in cards {
    shown = json.parse(client.get("/cards/{card.id}/reviews").body)
    expect shown.at("reviews")
        .items()
        .map(item => (item.at("id").int(), item.at("is_correct").bool()))
      == card.history(trainee).map(review => (review.id, review.is_correct))
  }
}

fn Campus.compare_revisits(self, model: Model, class: Int) {
  listed = list_all(@school.ida, "/classes/{@class_ids[class]}/revisits", item => ModelRevisit {
    lesson_id: item.at("id").int(),
    untaught_cards: item.at("untaught_cards").int(),
    edit_ids: item.at("edits").items().map(made => made.at("id").int()),
  })

  expect listed == model.revisits(class)
}

// What everyone is shown, apart from cards' ids. None of this comes from the model.
pub fn Campus.observe(self) -> List<Text> {
  ida = @school.ida
  var seen = list_all(ida, "/phrases", item => without_ids(item))
  for trainee in @trainees {
    seen += list_all(trainee.client, "/cards", item => {
      "{trainee.id} {without_ids(item)} {trainee.client.get("/cards/{item.at("id").int()}/reviews").body}"
    }).sorted()
  }

  for class in @class_ids {
    seen += list_all(ida, "/classes/{class}/revisits", item => {
      "{item.at("id").int()} lacks {item.at("untaught_cards").int()}"
    })
  }

  seen
}

// A card's id comes first, and a phrase's isn't dropped.
fn without_ids(item: json.Node) -> Text {
  if item.at("kind").opt_text() is not none { return item.json().cut(',').1 else "" }
  item.json().cut_text(`"cards"`).0
    + item.at("cards").items().map(card => without_ids(card)).join(" ")
}

fn schedule_in(item: json.Node) -> (Int, Moment)? {
  (try item.at("level").opt_int(), moment(item.at("due_at").text()))
}

pub fn moment(text: Str) -> Moment { time.parse(text) else panic("the server sent a bad time") }

fn sorted_ints(list: json.Node) -> List<Int> { list.items().map(item => item.int()).sorted() }

// Returns what `read_item` makes of each item, on all of a list's pages.
fn list_all<T: Owned>(client: TestClient, path: Str, read_item: fn(json.Node) -> T) -> List<T> {
  var found = List<T>(), after = ""
  loop {
    page = json.parse(client.get("{path}?after={after}").body)
    for item in page.at("items").items() { found.push(read_item(item)) }
    after = page.at("next").opt_text() else return found
  }
}
