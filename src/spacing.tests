const day = 24h

// Returns the level and the due time that follow from answers at these times since the epoch.
fn replay(answers: [(Duration, Bool)]) -> (Int, Duration) {
  var reviews = List<Review>()
  for id, (time, is_correct) in answers {
    reviews.push(Review { reviewed_at: Moment.epoch() + time, id, is_correct })
  }

  schedule = schedule_for(history.merge(reviews)) else panic("there's a review")
  (schedule.level, schedule.due_at - Moment.epoch())
}

fn right_on(days: [Int]) -> List<(Duration, Bool)> { days.map(n => (day * n, true)) }

test "each right answer on time doubles the wait, up to 64 days" {
  days = [0, 1, 3, 7, 15, 31, 63, 127, 191, 255]
  for count in 1..days.size {
    expect replay(right_on(days[..count])) == (min(count, 7), day * days[count])
  }
}

test "a late answer's wait runs from when it's given" {
  expect replay(right_on([0, 36_500])) == (2, day * 36_502)
}

test "a right answer before the card is due changes nothing" {
  expect replay([(0s, true), (day - 1ms, true)]) == (1, day)
  expect replay([(0s, false), (1m, true)]) == (0, 10m)
}

test "a wrong answer starts again, even if the card wasn't due" {
  expect replay(right_on([0, 1, 3]) + [(day * 4, false)]) == (0, day * 4 + 10m)
  expect replay(right_on([0, 1]) + [(day * 2, false), (day * 3, true)]) == (1, day * 4)
}

test "of a right and a wrong answer at one moment, the wrong one decides" {
  first_is_right = each(true, false)
  expect replay([(0s, first_is_right), (0s, not first_is_right)]) == (0, 10m)
}

test "duplicates that were studied side by side count as one" {
  expect replay(right_on([0, 1, 3]) + right_on([0, 1, 3])) == replay(right_on([0, 1, 3]))
}
