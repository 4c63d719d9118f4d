fn held(line: Str) -> List<Text> { pieces(line).filter(it => it.is_held).map(it => it.text) }

test "a run of digits is held whole, with its signs and what's among them" {
  number = each(
    "020 7946 0958",
    "415-555-0132",
    "+44 (20) 7946 0958",
    "(020) 7946 0958",
    "(+44) 20.7946.0958",
    "(020 7946 0958)",
    "020 7946 [0958]",
    "+442079460958",
    "020\u{a0}7946\u{2011}0958",
    "٠٢٠ ٧٩٤٦ ٠٩٥٨",
    "10:30-11:30",
    "1,250 - 1,500",
  )
  (before, after) = each(("سارة ", ""), ("", " מהמשרד"), ("ל-", ". "), ("اتصل (Sam) ", " - شكرا"))
  expect held(before + number + after) == [number]
}

expect held("טלפון 03 555 0132, 03 555 0133") == ["03 555 0132", "03 555 0133"]

// Arabic digits turn round even among English words.
expect held("Sam ٠٢٠ ٧٩٤٦") == ["٠٢٠ ٧٩٤٦"]

test "a bracket round words stays with them" {
  expect held("اتصل (020 7946 0958 مكتب)") == ["020 7946 0958"]
  expect held("اتصل (مكتب 020 7946 0958)") == ["020 7946 0958"]
  expect held("اتصل (020 7946") == ["(020 7946"]
}

test "what a browser gets right by itself is left alone" {
  line = each(
    "",
    "Your coach: Jo, 020 7946 0958",
    "العنوان London E1 6AN",
    "السعر 1,250.05 في 10:30",
    "انتظر (3 أيام)",
    "نموذج I-130",
  )
  expect pieces(line) == [Piece { text: line }]
}

type Key = Int where 0 <= it <= 13

const keys = ["0", "7", "٣", " ", "-", ".", ",", ":", "+", "(", ")", "a", "س", "ט"]

test "the pieces of any line make up just that line" (typed: List<Key>, other: Text) {
  for line in [typed.map(key => keys[key]).join(""), other] {
    expect pieces(line).map(it => it.text).join("") == line
  }
}
