// A wait or a lifespan as it's being typed. A form merges two tabs' edits field by field, and takes
// a type that's read from text for one field. So a number is never parted from its unit, and the
// form's question quotes them together.
import unicode
import ./days { LifespanCount, LifespanUnit, WaitCount, WaitUnit, length_text }

pub data WaitEntry { count: WaitCount? = none, unit: WaitUnit = :weeks }

pub WaitEntry is Shown, FromText {
  fn text(self) -> Text { written(@count, @unit.name) }

  fn read(text: Str) -> WaitEntry? {
    (number, units) = parts(text)
    unit = try WaitUnit.from_name(units)
    if number.is_blank() { return WaitEntry { unit } }
    WaitEntry { count: try WaitCount.of(try whole_number(number)), unit }
  }
}

// The coach has to choose "no expiry", so that a lifespan that was just forgotten isn't taken to be
// endless.
pub type LifespanEntry = endless | lasts(count: LifespanCount?, unit: LifespanUnit)

pub const no_expiry = "no expiry"

pub LifespanEntry is Shown, FromText {
  fn text(self) -> Text {
    :lasts(count, unit) = self else return no_expiry
    written(count, unit.name)
  }

  fn read(text: Str) -> LifespanEntry? {
    if text == no_expiry { return :endless }
    (number, units) = parts(text)
    unit = try LifespanUnit.from_name(units)
    if number.is_blank() { return :lasts(none, unit) }
    :lasts(try LifespanCount.of(try whole_number(number)), unit)
  }
}

fn written(count: Int?, units: Str) -> Text { length_text(count else return units, units) }

// An entry's number, just as it was typed, and the name of its unit. Both are empty for no expiry.
pub fn parts(text: Str) -> (Text, Text) {
  if text == no_expiry { return ("", "") }
  (number, some(unit)) = text.cut_last(' ') else return ("", text)
  (number, if unit.ends_with("s") { unit } else { "{unit}s" })
}

pub fn joined(number: Str, units: Str) -> Text {
  if units.is_empty() { no_expiry } else { "{number} {units}" }
}

// A keyboard may type its own script's digits.
fn whole_number(typed: Str) -> Int? {
  var plain = ""
  for c in unicode.trim(typed).chars {
    if unicode.digit_value(c) is some(digit) { plain.add("{digit}") } else { plain.push_char(c) }
  }

  plain.to_int()
}
