test blank_out {
  "Cleared for take-off.", "TAKEOFF"                    => "Cleared for ____."
  "Stop immediately, “stop”!", "stop"                   => "____ immediately, “____”!"
  "Hold at the threshold", "hold"                       => "____ at the threshold"
  "Mayday,mayday, mayday", "mayday"                     => "____,____, ____"
  "Mayday—mayday/MAYDAY...  mayday", "mayday"           => "____—____/____... ____"
  "Pan-pan, pan pan,panpan", "pan-pan"                  => "____, ____,____"
  "The pilot's call, pilot", "pilot"                    => "The ____'s call, ____"
  "Take-off, then take the left", "take-off"            => "____, then take the left"
  "Gate 1, then 1,000 feet on 118.1 at -1", "1"         => "Gate ____, then 1,000 feet on 118.1 at -1"
  "Fly 090,180, then 180", "180"                        => "Fly 090,____, then ____"
  "Climb to 1,000.", "1000"                             => "Climb to ____."
  "Temperature -5, wind 5", "-5"                        => "Temperature ____, wind 5"
  "DÉGAGÉ,de\u{301}gage\u{301} dégagé degage", "dégagé" => "____,____ ____ degage"
}

expect blank_out("a\u{200d}\u{301}", "a\u{200d}\u{301}") == "____"
expect blank_out("Cross the threshold", "hold") fails WordNotInText {}
expect blank_out("Hold short", "hold short") fails WordNotInText {}
expect blank_out("Don't cross", "t") fails WordNotInText {}

table Word | text: Str    | is_use: Bool {
  plain    | "takeoff"    | true
  hyphened | "TAKE-OFF"   | true
  spaced   | "Take off"   | true
  longer   | "takeoffs"   | false
  ending   | "intake-off" | false
  half     | "take"       | false
  other    | "landing"    | false
}

table Between | text: Str {
  space       | " "
  comma       | ","
  both        | ", "
  slash       | "/"
  dash        | "—"
  dots        | "..."
  quotes      | "” “"
}

test "every use is blanked and all else is left, whatever stands between the words" (
  rest: List<(Word, Between)>,
) {
  var text = "Takeoff ", prompt = "____ "
  for (word, between) in rest {
    text.add("{word.text}{between.text}")
    prompt.add("{if word.is_use { "____" } else { word.text }}{between.text}")
  }

  expect blank_out("{text}now", "take-off") == "{prompt}now"
}

test "no invisible character keeps a use from being blanked, wherever it comes" {
  (text, word) = each(("Take-off, take off now", "take-off"), ("1/2 or 1/2, not 1", "1/2"))
  for invisible in "\u{ad}\u{200b}\u{200e}\u{2060}\u{feff}".chars {
    for at in 0..=text.size {
      expect blank_out("{text[..at]}{invisible}{text[at..]}", word) == blank_out(text, word)
    }
  }
}

test "any word that's accepted is blanked" (text: Text) {
  expect pieces_of(text).join("") == text
  for word in unicode.words(text) {
    if answers.length(word) > 0 { expect not answers.has_content(blank_out(word, word)) }
  }
}

test "any short mix of marks and digits is blanked" {
  chars = ["", "a", "1", "000", "-", ".", ",", "\u{301}"]
  pairs = chars.flat_map(first => chars.map(second => "{first}{second}"))
  for start in pairs {
    for end in pairs {
      word = "{start}{end}"
      if answers.has_content(word) { expect not answers.has_content(blank_out(word, word)) }
    }
  }
}
