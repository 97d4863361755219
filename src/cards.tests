test "a phrase has a card for each answer that it gives" {
  plain = Wording { text: "Line up and wait", meaning: "Enter the runway and stop" }
  meaning = Card { kind: :meaning, prompt: "Line up and wait", answer: "Enter the runway and stop" }
  expect produced_by(plain) == [meaning]
  expect produced_by(Wording { ..plain, missing_word: "wait", reply: "Lining up" }) == [
    meaning,
    Card { kind: :missing_word, prompt: "Line up and ____", answer: "wait" },
    Card { kind: :reply, prompt: "Line up and wait", answer: "Lining up" },
  ]
}

expect blank_out("Cleared for take-off.", "TAKEOFF") == "Cleared for ____."
expect blank_out("Stop immediately, “stop”!", "stop") == "____ immediately, “____”!"
expect blank_out("Hold at the threshold", "hold") == "____ at the threshold"
expect blank_out("Cross the threshold", "hold") fails WordNotInText {}
expect blank_out("Hold short", "hold short") fails WordNotInText {}
