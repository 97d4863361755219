// How the server reads the marks in an answer, both when it's typed and when it's fixed.
import keys
import server/scenarios
import ./scene { answer, marks, new_school, with_server }
import ./wordings { with_meaning }

with scenarios
with Keys, KeyChecks = scene.server_keys()

// With each `meaning` taught, a trainee answers `other`, and the meaning is then fixed to that. If
// they're the same, she has to be right and keep her history. If not, she does neither.
fn expect_compared(cases: [(Str, Str, Bool)]) {
  with_server(() => {
    school = new_school()
    for (meaning, other, is_same) in cases {
      (ann, taught) = (school.ann.client, school.teach(with_meaning(meaning)))
      marked = answer(ann, taught.card("meaning"), other)
      expect marked.json_at("review.is_correct") == "{is_same}"
      fixed = school.reword_by(:fix, taught.id, other)
      expect marks(ann, fixed.int_at("phrases.0.cards.0.id")).size == if is_same { 1 } else { 0 }
    }
  })
}

test "a pasted minus sign or apostrophe is answered with the key for it" {
  expect_compared([
    ("ISA\u{2212}10", "ISA-10", true),
    ("ISA\u{2212}10", "ISA 10", true),
    ("ISA\u{2212}10", "ISA+10", false),
    ("Temperature \u{2212}5", "Temperature -5", true),
    ("Temperature \u{2212}5", "Temperature 5", false),
    ("pilot\u{2bc}s", "pilot's", true),
    ("pilot\u{2bc}s", "pilots", true),
  ])
}

test "two numbers in a list aren't taken for one" {
  expect_compared([
    ("090,180,270", "090, 180, 270", true),
    ("090,180,270", "090 180270", false),
    ("1013,250,300", "1013 250 300", true),
    ("1013,250,300", "1013 250300", false),
    ("1,000,000", "1000000", true),
  ])
}

test "a fraction keeps its minus sign, and isn't joined to another" {
  expect_compared([
    ("-½ dot", "\u{2212}½ dot", true),
    ("-½ dot", "½ dot", false),
    ("½-¾ mile", "½¾ mile", false),
    ("1-½ miles", "1½ miles", true),
  ])
}

test "a phrase that was pasted with invisible characters can be answered, and tidied" {
  with_server(() => {
    school = new_school()
    pasted =
      `{"text":"Mayday may\u00adday","meaning":"\ufeffDis\u00adtress","missing_word":"Mayday"}`
    (ann, taught) = (school.ann.client, school.teach(pasted))
    _ = answer(ann, taught.card("meaning"), "Distress")
    _ = school.ida.patch("/phrases/{taught.id}", `{"meaning":"Distress"}`)
    expect marks(ann, taught.card("meaning")) == [true]
    expect school.revisits().json_at("items") == "[]"
    expect taught.shown.text_at("cards.1.prompt") == "____ ____"
  })
}
