// A course of actions, each of which is sent to the server, made in the model, and then compared.
import json
import server/scenarios { Reply, TestClient, day, move_clock }
import ./comparisons { Campus, compare_schedules, issued_in, moment }
import ./model {
  Answers, Issued, Model, ModelCard, ModelLesson, ModelPhrase, Named, Word, can_split_into,
}
import ./scene { add_person, answer, new_deck, new_school }

pub type Pick = Int where 0 <= it <= 5
pub type OneOfTwo = Int where 0 <= it <= 1
pub type OneOfFour = Int where 0 <= it <= 3
pub type Several = Int where 2 <= it <= 4

pub type Action =
  | fix(Pick, Answers)
  | merge(Pick, Several, Answers)
  | split(Pick, Several, [Answers; 4], [Named?; 4])
  | undo_latest  // Of the edits that can still be undone.
  | undo(how_far_back: u8)
  | study(trainee: OneOfTwo, phrase: Pick, typed: Word)
  | answer_replaced(trainee: OneOfTwo, how_far_back: u8, typed: Word)
  | wait_a_day
  | teach(lesson: OneOfFour)
  | include_or_remove(deck: OneOfTwo, phrase: Pick)
  | enroll_or_withdraw(class: OneOfTwo, trainee: OneOfTwo)

pub type Course { campus: Campus, model: Model }

// Each of two classes has a trainee, and a lesson for each of two decks. The last is only planned.
pub fn new_course() -> Course {
  school = new_school()
  ida = school.ida
  campus = Campus {
    trainees: [school.ann, add_person("bo", "trainee")],
    class_ids: [school.class, scene.new_class(ida, [])],
    deck_ids: [new_deck(ida, []), new_deck(ida, [])],
    school,
  }

  lessons = [(0, 0), (0, 1), (1, 0), (1, 1)].map(((class, deck)) => ModelLesson {
    id: scene.plan_lesson(ida, campus.class_ids[class], campus.deck_ids[deck]),
    class,
    deck,
  })

  model = Model { deck_count: campus.deck_ids.size, lessons, enrolled: Set.of([(0, 0)]) }
  var course = Course { campus, model }
  answers = Answers {
    meaning: :stop,
    missing_word: :stop,
    reply: :go,
    context: :stop,
    is_shouted: false,
    is_terse: false,
  }

  for _ in 0..3 {
    shown = json.parse(ida.post("/phrases", wording("First", answers)).body)
    course.model.add_phrase(answers, issued_in(shown.root()))
  }

  for (deck, phrase) in [(0, 0), (1, 1), (0, 2), (1, 2)] {
    course.act(:include_or_remove(deck, phrase))
  }

  for lesson in 0..3 { course.act(:teach(lesson)) }
  for action in [Action.enroll_or_withdraw(1, 1), :study(0, 0, :stop), :study(0, 1, :go)] {
    course.act(action)
  }

  course
}

pub fn Course.edit_count(self) -> Int { @model.edits.size }
pub fn Course.compare(self) { @campus.compare(@model) }
pub fn Course.observe(self) -> List<Text> { @campus.observe() }

// Picks what the action applies to. One that has nothing to apply to is skipped.
pub fn Course.act(edit self, action: Action) {
  match action {
    :fix(pick, answers) => @send_fix(pick, answers)
    :merge(pick, count, answers) => if @model.phrases.size > 1 {
      @send_merge(pick, min(count, @model.phrases.size), answers)
    }
    :split(pick, count, choices, named) => @send_split(pick, choices[..count], named)
    :undo_latest => if @model.edits.find_last_where(made => made.stands) is some(at) {
      @send_undo(at)
    }
    :undo(how_far_back) => if not @model.edits.is_empty() {
      @send_undo(@model.edits.size - 1 - Int(how_far_back) % @model.edits.size)
    }
    :study(trainee, pick, typed) => {
      for card in copy @model.phrases[@position(pick)].cards { @send_answer(trainee, card, typed) }
    }
    :answer_replaced(trainee, how_far_back, typed) => if not @model.replaced.is_empty() {
      card = @model.replaced.reversed()[Int(how_far_back) % @model.replaced.size]
      @send_answer(trainee, card, typed)
    }
    :wait_a_day => move_clock(day)
    :teach(at) => @send_taught(at)
    :include_or_remove(deck, pick) => {
      at = @position(pick)
      path = "/decks/{@campus.deck_ids[deck]}/phrases/{@model.phrases[at].id}"
      toggle(@campus.school.ida, path, edit @model.phrases[at].decks, deck)
    }
    :enroll_or_withdraw(class, trainee) => {
      path = "/classes/{@campus.class_ids[class]}/trainees/{@campus.trainees[trainee].id}"
      toggle(@campus.school.ida, path, edit @model.enrolled, (class, trainee))
    }
  }
}

fn Course.position(self, pick: Pick) -> Int { pick % @model.phrases.size }

fn Course.take_phrase(edit self, pick: Pick) -> ModelPhrase {
  at = @position(pick)
  @model.phrases.remove(at)
}

fn Course.send_fix(edit self, pick: Pick, answers: Answers) {
  before = @take_phrase(pick)
  reply = @campus.school.ida.patch("/phrases/{before.id}", wording("Fixed", answers))
  @follow_edit(reply, [before], [answers])
}

fn Course.send_merge(edit self, pick: Pick, count: Int, answers: Answers) {
  before = List.filled_by(count, _ => @take_phrase(pick))
  reply = @campus.school.merge(before.map(phrase => phrase.id), wording("Merged", answers))
  @follow_edit(reply, before, [answers])
}

fn Course.send_split(edit self, pick: Pick, parts: [Answers], named: [Named?]) {
  wordings = List.filled_by(parts.size, at => {
    deck_ids = named[at].map(choice => choice.decks.map(deck => @campus.deck_ids[deck]))
    wording("Part {at}", parts[at], deck_ids)
  })

  reply = @campus.school.split(@model.phrases[@position(pick)].id, wordings.map(each => each[..]))
  if can_split_into(parts) {
    before = @take_phrase(pick)
    @follow_edit(reply, [before], parts, named)
  } else {
    expect reply.status() == 400 and reply.text_at("code") == "parts_alike"
  }
}

fn Course.follow_edit(
  edit self,
  reply: Reply,
  before: [ModelPhrase],
  made: [Answers],
  named: [Named?] = [none],
) {
  change = @model.make_edit(reply.int_at("edit.id"), before, made, named, issued_by(reply))
  @campus.compare_change(reply, change)
}

fn Course.send_undo(edit self, at: Int) {
  reply = @campus.school.undo(@model.edits[at].id)
  if @model.undo_refusal(at) is some(refusal) {
    expect reply.status() == 409 and reply.text_at("code") == refusal.name
    return
  }

  change = @model.undo(at, reply.int_at("edit.id"), issued_by(reply))
  @campus.compare_change(reply, change)
}

fn Course.send_answer(edit self, trainee: Int, asked: ModelCard, typed: Word) {
  marked = answer(@campus.trainees[trainee].client, asked.id, typed.name)
  if @model.cards_answered(trainee, asked.id).is_empty() {
    expect marked.status() == if @model.is_replaced(asked.id) { 409 } else { 404 }
    return
  }

  at = moment(marked.text_at("review.reviewed_at"))
  @model.add_review(trainee, asked, typed, marked.int_at("review.id"), at)
  compare_schedules(marked, trainee, @model.cards_answered(trainee, asked.id))
}

fn Course.send_taught(edit self, at: Int) {
  expect @campus.school.ida.post("/lessons/{@model.lessons[at].id}/taught", "").status() == 200
  @model.teach(at)
}

fn toggle<T: Key + Copy>(instructor: TestClient, path: Str, edit members: Set<T>, member: T) {
  from member

  if members.has(member) {
    _ = members.swap_remove(member)
    expect instructor.delete(path).status() == 204
  } else {
    _ = members.add(member)
    expect instructor.put(path, "").status() == 204
  }
}

fn wording(title: Str, answers: Answers, deck_ids: List<Int>? = none) -> Text {
  var fields = json.object()
    .put("text", answers.text_line(title, none))
    .put("context", answers.context_line(none))
  for (kind, expected) in answers.by_kind() {
    written = expected.map(word => if answers.is_shouted {
      "{word.name.upper_ascii()}!"
    } else {
      "{word.name}"
    })

    fields = fields.put(kind, written)
  }

  if deck_ids is some(ids) { fields = fields.put("deck_ids", ids) }
  fields.finish()
}

fn issued_by(edited: Reply) -> List<Issued> {
  json.parse(edited.body).at("phrases").items().map(phrase => issued_in(phrase))
}
