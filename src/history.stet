// One trainee's reviews of a card, including those of the cards that it came from.
import json { Json }
import sql { Row }

// The start of the year 10000. Any wait can be added to an earlier time.
const end_of_calendar = Moment.from_seconds(253_402_300_800)

// Reviews are ordered by these fields in turn, so two at the same moment go by their ids.
pub data Review is Json, Row { reviewed_at: Moment, id: Int, is_correct: Bool }
  where reviewed_at < end_of_calendar

Review is Ordered

pub type History { pub readonly reviews: List<Review> }
  claim every later in 0..@reviews.size {
    every earlier in 0..later {
      @reviews[earlier] != @reviews[later]
        and @reviews[earlier].reviewed_at <= @reviews[later].reviewed_at
    }
  }

// The reviews may come from several cards, in any order, and with repeats.
pub fn merge(reviews: [Review]) -> History {
  claim every review in reviews { result.reviews.has(review) }
  claim every review in result.reviews { reviews.has(review) }

  var merged = reviews.sorted()
  merged.dedup()
  History { reviews: merged }
}
