fn at_minute(minute: Int, id: Int) -> Review {
  Review { reviewed_at: Moment.epoch() + 1m * minute, id, is_correct: id % 2 == 0 }
}

test "two histories are interleaved, and a review that they share is kept once" {
  first = [at_minute(1, 7), at_minute(5, 9), at_minute(8, 2)]
  second = [at_minute(1, 7), at_minute(3, 4), at_minute(5, 8)]
  expect merge(first[..] + second[..]).reviews.map(review => review.id) == [7, 4, 8, 9, 2]
  expect merge([]).reviews.is_empty()
}

test "the order in which histories are merged doesn't matter" (a: List<Review>, b: List<Review>) {
  expect merge(a + b).reviews == merge(b + merge(a).reviews + a).reviews
}
