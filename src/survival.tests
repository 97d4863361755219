fn meaning(answer: Str) -> Card { Card { kind: :meaning, prompt: "Piece", answer } }

fn stored(id: Int, answer: Str, earlier_answers: [Text] = []) -> OldCard {
  OldCard { id, kind: :meaning, answer, earlier_answers }
}

test "a card that merges two spellings has to go on matching both" {
  merged =
    inheritance([stored(1, "a part"), stored(2, "apart"), stored(3, "apart")], meaning("a-part"))
  expect merged == Inheritance { from_card_ids: [1, 2, 3], earlier_answers: ["a part", "apart"] }

  card = stored(4, "a-part", merged.earlier_answers)
  expect inheritance([card], meaning(each("a-part", "A–PART!"))).from_card_ids == [4]
  expect inheritance([card], meaning(each("a part", "apart")))
    == Inheritance { from_card_ids: [], earlier_answers: [] }
}

expect inheritance([], meaning("apart")).from_card_ids.is_empty()
