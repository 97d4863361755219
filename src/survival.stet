// Works out which cards survive an edit, from the cards before it and those that it produces.
import ./answers
import ./cards { Card }
import ./phrases { StoredCard }

// Returns the ids of the cards whose histories `new` carries on. The prompt plays no part.
pub fn predecessors(before: [StoredCard], new: Card) -> List<Int> {
  // No history goes to a card that expects another answer.
  claim every id in result {
    any card in before {
      card.id.value == id and card.kind == new.kind and answers.are_same(card.answer, new.answer)
    }
  }

  // No history that still applies is lost.
  claim every card in before {
    if card.kind == new.kind and answers.are_same(card.answer, new.answer) {
      result.has(card.id.value)
    }
  }

  // So a change of case or punctuation alone keeps a history.
  claim every card in before {
    if card.kind == new.kind
        and answers.unpunctuated(answers.folded(card.answer))
          == answers.unpunctuated(answers.folded(new.answer)) {
      result.has(card.id.value)
    }
  }

  before
    .filter(card => card.kind == new.kind and answers.are_same(card.answer, new.answer))
    .map(card => card.id.value)
}
