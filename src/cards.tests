test "a phrase has a card for each answer that it gives" {
  plain = Wording { text: "Line up and wait", meaning: "Enter the runway and stop" }
  meaning = Card { kind: :meaning, prompt: "Line up and wait", answer: "Enter the runway and stop" }
  expect produced_by(plain) == [meaning]
  expect produced_by(Wording { ..plain, missing_word: "wait", reply: "Lining up" }) == [
    meaning,
    Card { kind: :missing_word, prompt: "Line up and ____", answer: "wait" },
    Card { kind: :reply, prompt: "Line up and wait", answer: "Lining up" },
  ]
}
