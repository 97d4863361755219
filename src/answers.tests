test "case and punctuation are ignored" {
  (a, b) = each(
    ("Hold short.", "hold short"),
    ("Roger, wilco!", "ROGER WILCO"),
    ("Roger,wilco", "Roger, wilco"),
    ("take-off", "takeoff"),
    ("take-off", "take off"),
    ("pilot’s discretion", "pilot's discretion"),
    ("pilot`s", "pilots"),
    ("  “Say   again” — over ", "say again over"),
    ("DÉGAGÉ", "de\u{301}gage\u{301}"),
    ("DÉGAGÉ", "de\u{200d}\u{301}gagé"),
    ("Climb to 1,000.", "climb to 1000"),
    ("FL-350", "fl350"),
    ("wait...5", "wait 5"),
    ("runway - 27", "runway 27"),
    ("2–3 miles", "2-3 miles"),
    ("Count 1...2...3", "count 1, 2, 3"),
    ("headings 090,180", "headings 090, 180"),
    ("2'-3'", "2-3"),
    ("51°28'39\"N", "51°28’39”N"),
    ("Temperature −5", "temperature -5"),
  )
  expect are_same(a, b) and are_same(b, a)
}

test "any other change makes another answer" {
  (a, b) = each(
    ("turn left", "turn right"),
    ("hold", "hold short"),
    ("left turn", "turn left"),
    ("a part", "apart"),
    ("dégagé", "degage"),
    ("118.5", "11.85"),
    ("118.5", "1185"),
    ("1,5", "15"),
    ("1,0000", "10000"),
    ("1/2 mile", "12 mile"),
    ("2-3 miles", "23 miles"),
    ("2--3 miles", "23 miles"),
    ("Count 1...2...3", "Count 123"),
    ("0,125", "0125"),
    ("1 2", "12"),
    ("temperature -5", "temperature 5"),
    (".5", "5"),
    ("-.5", ".5"),
    ("50%", "50"),
    ("+RA", "RA"),
    ("roger", ""),
  )
  expect not are_same(a, b) and not are_same(b, a)
}

test "whatever parts two digits, they're never one number, unless that's how it's written" {
  marks = ["", "-", "–", ".", ",", "/", ":", "'", "(", ")", "…", " "]
  pairs = marks.flat_map(first => marks.map(second => "{first}{second}"))
  gaps = Set.of(pairs.flat_map(pair => marks.map(third => "{pair}{third}")))
  (left, right) = (each("0", "2", "090", "118", "1013"), each("5", "25", "250", "2500"))
  with_commas = ("{left}{right}".to_int() else panic("they're digits")).with_commas()
  for gap in gaps {
    written = "{left}{gap}{right}"
    expect are_same(written, "{left}{right}") == (gap == "" or written == with_commas)

    // Nor do they become a decimal, or the digits of one.
    expect are_same(written, "{left}.{right}") == (gap == ".")
    expect are_same("1.{written}", "1.{left}{right}") == (gap == "")
  }
}

test "marks in a number match just if they're typed with the same key" {
  by_key = ["-‐‑‒–—−", "'‘’′`´\u{2bc}", "\"“”\u{2033}", ".", ",", ":", "/"]
  marks = by_key.flat_map(forms => forms.char_list())
  for a in marks {
    for b in marks {
      share_a_key = by_key.any(forms => forms.chars.has(a) and forms.chars.has(b))
      expect are_same("28{a}39", "28{b}39") == share_a_key
    }
  }

  for minus in by_key[0].chars {
    expect are_same("at {minus}5", "at -5") and not are_same("at {minus}5", "at 5")
  }
}

test "each form of a hyphen or an apostrophe is read as the typed one, whatever is beside it" {
  (key, forms) = each(('-', "‐‑‒–—\u{2212}"), ('\'', "‘’′`´\u{2bc}"))
  sides = ["", "a", "5", ".5", "½", " ", "(", "+", "a ", " 5"]
  for form in forms.chars {
    for before in sides {
      for after in sides {
        (pasted, typed) = ("{before}{form}{after}", "{before}{key}{after}")
        for gap in ["", " ", "-", " -", "'", "+"] {
          other = "{before}{gap}{after}"
          expect are_same(pasted, other) == are_same(typed, other)
        }
      }
    }
  }
}

test "a minus sign is a hyphen even beside another" {
  (before, after) = (each("", "a", "2", " "), each("", "a", "5", ".5", "½"))
  for marks in ["-\u{2212}", "\u{2212}-", "\u{2212}\u{2212}"] {
    expect are_same("{before}{marks}{after}", "{before}--{after}")
  }
}

test "a minus sign counts after another form of dash, and not after the same form" {
  expect are_same("at—-5", "at -5") and not are_same("at—-5", "at 5")
  expect are_same("at--5", "at 5") and not are_same("at--5", "at -5")
}

test "a number of any size is the same with its thousands commas" (number: Int) {
  before = each("", "FL", "Roger,", "wait...", "1,000-", "0.5/")
  expect are_same("{before}{number.with_commas()}.5", "{before}{number}.5")
}

type Group = Int where 0 <= it <= 999
type Groups = List<Group> where 1 <= it.size <= 6

test "commas before threes of digits either all make one number, or all part a list" (
  rest: Groups,
) {
  first = each("0", "5", "09", "27", "090", "180", "1013", "118.1", ".5")
  groups = rest.map(group => group.zero_pad(3))
  written = "{first},{groups.join(",")}"
  is_one_number = first is "5" | "27" | "180"
  for at in 0..groups.size {
    joined = "{first}{groups[..at].map(group => " {group}").join("")}{groups[at..].join("")}"
    expect are_same(written, joined) == is_one_number
  }

  expect are_same(written, "{first} {groups.join(" ")}")
}

// Unicode spells each of these out with a fraction slash.
fn all_fractions() -> List<Char> {
  List
    .filled_by(0x2_0000, code => code)
    .filter_map(code => Char.of(u32(code)))
    .filter(char => char != '\u{2044}' and unicode.nfkd("{char}").chars.has('\u{2044}'))
}

test "a dash before any fraction is a minus sign just where it would be before a digit" {
  fractions = all_fractions()
  expect fractions.size == 20
  for fraction in fractions {
    for before in ["", " ", "at ", "(", "+", "2 ", "½ ", "FL", "-"] {
      expect are_same("{before}-{fraction}", "{before}{fraction}")
        == are_same("{before}-5", "{before}5")
    }
  }
}

test "marks never join a fraction to a number, apart from the one dash of a mixed number" {
  marks = ["", "-", "–", ".", ",", "/", ":", "'", "(", "…", " "]
  (left, right) = each(("½", "¾"), ("1½", "2"), ("½", "250"), ("1", "½"), ("1,000", "⅛"))
  for gap in Set.of(marks.flat_map(first => marks.map(second => "{first}{second}"))) {
    is_mixed_number = left is "1" | "1,000" and gap is "-" | "–"
    expect are_same("{left}{gap}{right}", "{left}{right}") == (gap == "" or is_mixed_number)
  }
}

test "a mark beside a fraction still stands for a space" {
  (left, gap) = (each("1", "½"), each("-", ",", "/", "..."))
  expect are_same("{left}{gap}¾ mile", "{left} ¾ mile")
}

expect has_content("5") and not has_content("") and not has_content(" ?! ")

type Word = hold | short | runway | left
type Mark = bare | comma | stop | quoted | shouted

test "two sentences are the same just if their words are" (
  a: List<(Word, Mark)>,
  b: List<(Word, Mark)>,
) {
  expect are_same(sentence(a), a.map(pair => pair.0.name).join(" "))
  expect are_same(sentence(a), sentence(b)) == (a.map(pair => pair.0) == b.map(pair => pair.0))
}

fn sentence(words: [(Word, Mark)]) -> Text {
  words
    .map(((word, mark)) => match mark {
      :bare => "{word.name}"
      :comma => "{word.name},"
      :stop => "{word.name}..."
      :quoted => "«{word.name}»"
      :shouted => "{word.name.upper_ascii()}!"
    })
    .join(" ")
}

test "the order of two answers doesn't matter" (a: Text, b: Text) {
  expect are_same(a, b) == are_same(b, a)
}

test "no invisible character makes a difference, wherever it comes" {
  plain = "Go-round at -1,000.5"
  for code in 0..0xe_1000 {
    char = Char.of(u32(code)) else continue
    if not unicode.is_default_ignorable(char) { continue }
    for at in 0..=plain.size { expect are_same("{plain[..at]}{char}{plain[at..]}", plain) }
  }
}

// The claims take case folding on trust.
test "every letter is the same answer in each of its cases" {
  for code in 0..0x2_0000 {
    char = Char.of(u32(code)) else continue
    for other in [unicode.upper_char(char), unicode.lower_char(char), unicode.title_char(char)] {
      if other == char { continue }

      // Turkish has these as letters of their own, where other languages pair i with I.
      expect are_same("a{char}", "A{other}") == (char is not 'ı' | 'İ')
    }
  }
}

test "punctuation stands for a space or for nothing, wherever it comes" {
  (joined, parted) = ([""], [" ", "  ", "\t", "\u{a0}", ", ", " - ", " “"])
  gaps = joined[..] + parted[..] + ["-", "'", "...", "—"][..]
  for a in gaps {
    for b in gaps {
      differ = (joined.has(a) and parted.has(b)) or (parted.has(a) and joined.has(b))
      expect are_same("go{a}round now", "go{b}round now") == not differ
      expect are_same("go-round{a}now", "go round{b}now") == not differ
      expect are_same("{a}go{b}", "{b}go{a}")
    }
  }
}
