// The spacing rule, which turns a history into the time of the next review.
import json { Json }
import sql { Row }
import ./history { History, Review }

const top_level = 7

pub type Level = Int where 0 <= it <= top_level

pub data Schedule is Json, Row { level: Level, due_at: Moment }

table wait_at(level: Level) -> Duration {
  0 => 10m
  1 => 24h
  2 => 24h * 2
  3 => 24h * 4
  4 => 24h * 8
  5 => 24h * 16
  6 => 24h * 32
  7 => 24h * 64
}

// A wrong answer starts again. A right one goes up a level, but only if the card was due. Otherwise
// merging duplicates that were studied side by side would count each day's answer twice.
fn after(before: Schedule?, review: Review) -> Schedule {
  if not review.is_correct { return starting(0, review) }
  current = before else return starting(1, review)
  if review.reviewed_at < current.due_at { return current }
  starting(min(current.level + 1, top_level), review)
}

fn starting(level: Level, review: Review) -> Schedule {
  Schedule { level, due_at: review.reviewed_at + wait_at(level) }
}

// A card that has never been reviewed has no schedule.
pub fn schedule_for(past: History) -> Schedule? {
  claim (result is none) == past.reviews.is_empty()
  claim if result is some(next) { (next.level, next.due_at) == by_the_rule(past.reviews) }

  // No card is due again at once or put off for good, and one that's forgotten comes back soon.
  claim if result is some(next) and past.reviews.last() is some(last) {
    last.reviewed_at < next.due_at <= last.reviewed_at + 24h * 64
      and (last.is_correct or next.due_at == last.reviewed_at + 10m)
  }

  // The wait is never more than a day longer than the trainee has known the answer, counting from
  // their first review or their last mistake.
  claim if result is some(next) and past.reviews.last() is some(last) {
    every at, since in past.reviews {
      if at == 0 or not since.is_correct {
        next.due_at - last.reviewed_at <= (last.reviewed_at - since.reviewed_at) + 24h
      }
    }
  }

  var schedule: Schedule? = none
  for done, review in past.reviews {
    invariant (schedule is none) == (done == 0)
    invariant if schedule is some(next) { follows(next, past.reviews[..done]) }

    invariant if schedule is some(next) {
      (next.level, next.due_at) == by_the_rule(past.reviews[..done])
    }

    schedule = after(schedule, review)
  }

  schedule
}

// The rule in README.md's words, as a level and a due time.
spec fn by_the_rule(reviews: [Review]) -> (Int, Moment) {
  claim 0 <= result.0 <= 7

  last = reviews.last() else return (0, Moment.epoch())
  (level, due_at) = by_the_rule(reviews[..reviews.size - 1])
  if not last.is_correct { return (0, last.reviewed_at + 10m) }
  if reviews.size > 1 and last.reviewed_at < due_at { return (level, due_at) }
  (min(level + 1, 7), last.reviewed_at + 24h * (1 << min(level, 6)))
}

// The current wait began no later than the last review, and all the shorter waits came before it.
spec fn follows(next: Schedule, reviews: [Review]) -> Bool {
  last = reviews.last() else return false
  wait = wait_at(next.level)
  last.reviewed_at < next.due_at <= last.reviewed_at + wait
    and (last.is_correct or next.due_at == last.reviewed_at + 10m)
    and every at, since in reviews {
      if at == 0 or not since.is_correct { next.due_at - since.reviewed_at >= wait * 2 - 24h }
    }
}
