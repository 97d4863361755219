import json
import keys
import server/scenarios
import ./scene

test blank_out {
  "Cleared for take-off.", "TAKEOFF"                    => "Cleared for ____."
  "Stop immediately, “stop”!", "stop"                   => "____ immediately, “____”!"
  "Hold at the threshold", "hold"                       => "____ at the threshold"
  "Mayday,mayday, mayday", "mayday"                     => "____,____, ____"
  "Mayday—mayday/MAYDAY...  mayday", "mayday"           => "____—____/____... ____"
  "Pan-pan, pan pan,panpan", "pan-pan"                  => "____, ____,____"
  "The pilot's call, pilot", "pilot"                    => "The ____'s call, ____"
  "Take-off, then take the left", "take-off"            => "____, then take the left"
  "Gate 1, then 1,000 feet on 118.1 at -1", "1"         => "Gate ____, then 1,000 feet on 118.1 at -____"
  "Fly 090,180, then 180", "180"                        => "Fly 090,____, then ____"
  "Climb to 1,000.", "1000"                             => "Climb to ____."
  "Temperature -5, wind 5", "-5"                        => "Temperature ____, wind 5"
  "DÉGAGÉ,de\u{301}gage\u{301} dégagé degage", "dégagé" => "____,____ ____ degage"
}

expect blank_out("a\u{200d}\u{301}", "a\u{200d}\u{301}") == "____"
expect blank_out("a\u{2212}", "a\u{2212}") == "____\u{2212}"
expect blank_out("Cross the threshold", "hold") fails WordNotInText {}
expect blank_out("Hold short", "hold short") fails WordNotInText {}
expect blank_out("Don't cross", "t") fails WordNotInText {}

test blank_any_uses {
  "Told to  ho\u{ad}ld", "hold"            => "Told to ____"
  " A  hold\u{ad}ing\tpoint ____ ", "hold" => " A  hold\u{ad}ing\tpoint ____ "
  "On 118.1 at -1", "1"                    => "On 118.1 at -____"
  "No.27, wait...27, .27", "27"            => "No.____, wait...____, .27"
  "118.1,121.5", "121.5"                   => "118.1,____"
  "5 or +5, -5 or 2-5 at -5°", "-5"        => "5 or +5, ____ or 2-5 at -5°"
  "27L, 09/27L or 27L°", "27L"             => "____, 09/27L or 27L°"
  "1/2 or 1/2NM", "1/2"                    => "____ or 1/2NM"
  "Told to hold", "\u{200b}"               => "Told to hold"
}

test look_alike {
  "Turn ____", "TURN, “____”!"           => true
  "Take-off at ____", "take off at ____" => true
  "Say ____", "Say __\u{200b}__"         => true
  "____ 1,000", "____ 1000"              => true
  "____ 118.5", "____ 11.85"             => false
  "____ -5", "____ 5"                    => false
  "Turn ____", "____ turn"               => false
  "Turn ____", "Turn ____ ____"          => false
  "____", ""                             => false
}

table Word | text: Str    | is_use: Bool {
  plain    | "takeoff"    | true
  hyphened | "TAKE-OFF"   | true
  spaced   | "Take off"   | true
  longer   | "takeoffs"   | false
  ending   | "intake-off" | false
  half     | "take"       | false
  other    | "landing"    | false
}

table Between | text: Str {
  space       | " "
  comma       | ","
  both        | ", "
  slash       | "/"
  dash        | "—"
  dots        | "..."
  quotes      | "” “"
}

test "every use is blanked and all else is left, whatever stands between the words" (
  rest: List<(Word, Between)>,
) {
  var text = "Takeoff ", prompt = "____ "
  for (word, between) in rest {
    text.add("{word.text}{between.text}")
    prompt.add("{if word.is_use { "____" } else { word.text }}{between.text}")
  }

  expect blank_out("{text}now", "take-off") == "{prompt}now"
}

table Number | word: Str | uses: List<Text>           | longer: List<Text> {
  whole      | "27"      | ["27"]                     | ["127", "270", "27.5", "0.27", "27,000"]
  stopped    | "(270)."  | ["270"]                    | ["1,270", "270,000", "2700"]
  decimal    | "118.5"   | ["118.5"]                  | ["118.55", "1118.5", "2,118.5"]
  thousands  | "3,000"   | ["3,000", "3000", "3 000"] | ["13,000", "3,000,000", "3000.5"]
  pointed    | ".82"     | [".82"]                    | ["0.82", ".825"]
  fraction   | "½"       | ["½"]                      | ["1½"]
  mixed      | "1½"      | ["1½", "1-½"]              | ["11½"]
}

// None of these makes one number of the two beside it.
table Beside | text: Str {
  spaces     | ", "
  slash      | "/"
  colon      | ":"
  minus      | " -"
  bracket    | ")—"
  letters    | "FL"
  degrees    | "°"
  plus       | "+"
  stop       | ". "
}

test "a missing number is blanked wherever it's whole, and all else is left" (
  number: Number,
  written: List<(u8, Beside)>,
) {
  forms = number.uses + number.longer
  var text = "At ", shown = "At "
  for (pick, beside) in written {
    form = forms[Int(pick) % forms.size]
    text.add("{form}{beside.text}")
    shown.add("{if number.uses.has(form) { "____" } else { form[..] }}{beside.text}")
  }

  expect blank_any_uses("{text}now", number.word) == "{shown}now"
}

test "only a digit or a point beside a missing number keeps it showing" {
  for code in 0..0x2_0000 {
    char = Char.of(u32(code)) else continue
    if char.is_space() or unicode.is_default_ignorable(char) { continue }
    shown = if unicode.is_digit(char) or char == '.' { "27" } else { "____" }
    expect blank_any_uses("9{char}27 27{char}9", "27") == "9{char}{shown} {shown}{char}9"
  }
}

type Context = List<(Word, Between)> where it.size <= 12

test "a trainee sees a context's other words, and its uses only on the other kinds of card" (
  contexts: [Context; 8],
) with scenarios, Keys, KeyChecks = scene.server_keys() {
  scene.with_server(() => {
    school = scene.new_school()
    taught = school.teach(
      `{"text":"Take-off","meaning":"Takeoff","missing_word":"take-off","reply":"Takeoff"}`
    )
    for words in contexts {
      var written = "", blanked = ""
      for (word, between) in words {
        written.add("{word.text}{between.text}")
        blanked.add("{if word.is_use { "____" } else { word.text }}{between.text}")
      }

      body = json.object().put("context", "{written}now").finish()
      expect school.ida.patch("/phrases/{taught.id}", body).text_at("phrases.0.context")
        == "{written}now"
      for (kind, shown) in [("meaning", written), ("missing_word", blanked), ("reply", written)] {
        expect scene.listed_card(school.ann.client, taught.card(kind)).at("context").text()
          == "{shown}now"
      }
    }
  })
}

test "no invisible character keeps a use from being blanked, wherever it comes" {
  (text, word) = each(("Take-off, take off now", "take-off"), ("1/2 or 1/2, not 1", "1/2"))
  for invisible in "\u{ad}\u{200b}\u{200e}\u{2060}\u{feff}".chars {
    for at in 0..=text.size {
      expect blank_out("{text[..at]}{invisible}{text[at..]}", word) == blank_out(text, word)
    }
  }
}

test "a pasted hyphen or apostrophe is blanked like the typed one, and otherwise left as it is" {
  (key, form) = each(("-", "\u{2212}"), ("'", "\u{2bc}"))
  text = "The pilot's go-round, pilots-in-command at ISA-10, -5 or 'go' 2-3 5'30"
  for word in ["pilot", "pilot's", "go", "go-round", "ISA", "ISA-10", "10", "-5", "2-3"] {
    shown = blank_any_uses(text, word)
    expect shown != text and blank_any_uses(text, word.replace(key, form)) == shown
    expect blank_any_uses(text.replace(key, form), word) == shown.replace(key, form)
  }
}

test "any word that's accepted is blanked" (text: Text) {
  expect pieces_of(text, each("a", "1")).join("") == text
  for word in unicode.words(text) {
    if answers.length(word) > 0 { expect answers.length(blank_out(word, word)) == 0 }
  }
}

test "any short mix of marks and digits is blanked" {
  chars = ["", "a", "1", "000", "-", ".", ",", "\u{301}"]
  pairs = chars.flat_map(first => chars.map(second => "{first}{second}"))
  for start in pairs {
    for end in pairs {
      word = "{start}{end}"
      if answers.has_content(word) { expect not answers.has_content(blank_out(word, word)) }
    }
  }
}
