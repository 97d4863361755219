// Runs generated courses on the server and on the model, and compares the two.
import keys
import random
import server/scenarios
import ./course { Action, Course, new_course }
import ./model { Answers, Named, Word }
import ./scene { with_server }

with scenarios
with Keys, KeyChecks = scene.server_keys()

type Actions = List<Action> where it.size <= 14

test "the server agrees with a plain model" (actions: Actions) {
  set_time_limit(5m)
  with_server(() => {
    var course = new_course()
    for action in actions { course.act(action) }
    course.compare()
  })
}

// ## Long courses
// The courses above are few and short. In these, most answers are right and most edits keep most
// cards, so that a history passes through many edits.

fn draw_word(edit rng: random.Rng) -> Word {
  if rng.chance(0.85) { :stop } else { :go }
}

fn draw_answers(edit rng: random.Rng) -> Answers {
  Answers {
    meaning: draw_word(edit rng),
    missing_word: if rng.chance(0.8) { draw_word(edit rng) } else { none },
    reply: if rng.chance(0.5) { draw_word(edit rng) } else { none },
    context: if rng.chance(0.5) { draw_word(edit rng) } else { none },
    is_shouted: rng.chance(0.5),
    is_terse: rng.chance(0.4),
  }
}

// Half of the splits name no decks, and in the others most parts do.
fn draw_named(edit rng: random.Rng) -> [Named?; 4] {
  var named: [Named?; 4] = [none; 4]
  if rng.chance(0.5) { return named }
  for edit choice in named {
    if rng.chance(0.8) { choice = rng.choice(Named.all) }
  }

  named
}

fn draw_action(edit rng: random.Rng) -> Action {
  (pick, one_of_two, several) = (rng.below(6), rng.below(2), rng.between(2, 4))
  match rng.below(16) {
    0..=1 => :fix(pick, draw_answers(edit rng))
    2..=3 => :merge(pick, several, draw_answers(edit rng))
    4..=5 => :split(
      pick,
      several,
      [
        draw_answers(edit rng),
        draw_answers(edit rng),
        draw_answers(edit rng),
        draw_answers(edit rng),
      ],
      draw_named(edit rng),
    )
    6..=8 => :study(one_of_two, pick, draw_word(edit rng))
    9..=10 => :answer_replaced(one_of_two, u8(rng.below(20)), draw_word(edit rng))
    11..=12 => :wait_a_day
    13 => :teach(rng.below(4))
    14 => :include_or_remove(one_of_two, pick)
    else => :enroll_or_withdraw(rng.below(2), one_of_two)
  }
}

test "the server agrees with the model throughout a long course" {
  set_time_limit(5m)
  seed = each(0..12)
  with_server(() => {
    var course = new_course(), rng = random.new(u64(seed))
    for _ in 0..4 {
      for _ in 0..15 { course.act(draw_action(edit rng)) }
      course.compare()
    }
  })
}

// Undos come in runs, so that an edit is often undone after others that followed it.
fn Course.act_and_undo(edit self, edit rng: random.Rng) {
  for _ in 0..6 { @act(draw_action(edit rng)) }
  @act(:undo(u8(rng.below(8))))
  while rng.chance(0.6) { @act(:undo_latest) }
}

test "the server agrees with the model throughout a long course with undos" {
  set_time_limit(5m)
  seed = each(0..12)
  with_server(() => {
    var course = new_course(), rng = random.new(u64(seed))
    for _ in 0..4 {
      for _ in 0..3 { course.act_and_undo(edit rng) }
      course.compare()
    }

    for _ in 0..course.edit_count() { course.act(:undo_latest) }
    course.compare()
  })
}

test "an edit that's undone at once leaves everything as it was, at any point in a course" {
  set_time_limit(5m)
  seed = each(100..104)
  with_server(() => {
    var course = new_course(), rng = random.new(u64(seed))
    for _ in 0..5 {
      course.act_and_undo(edit rng)
      (seen, edit_count) = (course.observe(), course.edit_count())
      while course.edit_count() == edit_count {
        action = draw_action(edit rng)
        if action is :fix(..) | :merge(..) | :split(..) { course.act(action) }
      }

      course.act(:undo_latest)
      expect course.observe() == seen
    }
  })
}
