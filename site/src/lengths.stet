// A wait or a lifespan as it's being typed. A form merges two tabs' edits field by field, and takes
// a type that's read from text for one field. So a number is never parted from its unit, and the
// form's question quotes them together.
import unicode
import ./days { LifespanCount, LifespanUnit, WaitCount, WaitUnit, length_text }

pub data WaitEntry { count: WaitCount? = none, unit: WaitUnit = :weeks }

pub WaitEntry is Shown, FromText {
  misfit = "Enter a whole number from 0 to 999."

  fn text(self) -> Text { written(@count, @unit.name) }

  fn read(text: Str) -> WaitEntry? {
    (count, unit) = try read_counted(text, it => WaitCount.of(it), it => WaitUnit.from_name(it))
    WaitEntry { count, unit }
  }
}

// The coach has to choose "no expiry", so that a lifespan that was just forgotten isn't taken to be
// endless.
pub type LifespanEntry = endless | lasts(count: LifespanCount?, unit: LifespanUnit)

pub const no_expiry = "no expiry"

pub LifespanEntry is Shown, FromText {
  misfit = "Enter a whole number from 1 to 999."

  fn text(self) -> Text {
    :lasts(count, unit) = self else return no_expiry
    written(count, unit.name)
  }

  fn read(text: Str) -> LifespanEntry? {
    if text == no_expiry { return :endless }
    (count, unit) =
      try read_counted(text, it => LifespanCount.of(it), it => LifespanUnit.from_name(it))
    :lasts(count, unit)
  }
}

// An entry's text as its two controls show it. `number` is just as it was typed, and `units` is the
// name of the unit.
pub type Parts = endless | counted(number: Text, units: Text)

pub fn parts(text: Str) -> Parts {
  if text == no_expiry { return :endless }
  (number, some(unit)) = text.cut_last(' ') else return :counted("", text)

  // The text reads "1 year", since a form's question quotes it, but the unit's name is "years".
  :counted(number, if unit.ends_with("s") { unit } else { "{unit}s" })
}

pub fn Parts.joined(self) -> Text {
  match self {
    :endless => no_expiry
    :counted(number, units) => "{number} {units}"
  }
}

// A draft compares two tabs' entries by their text, so "01 years" has to be given as "1 year". Text
// that doesn't read is left as it is.
pub fn respelled<Entry: FromText>(typed: Str) -> Text {
  entry = Entry.read(typed) else return typed
  "{entry}"
}

// With no number yet, it's just the unit.
fn written(count: Int?, units: Str) -> Text { length_text(count else return units, units) }

// A blank number reads as no count, and any other has to fit.
fn read_counted<Count: Owned, Unit: Owned>(
  text: Str,
  count_of: fn(Int) -> Count?,
  unit_of: fn(Str) -> Unit?,
) -> (Count?, Unit)? {
  :counted(number, units) = parts(text) else return none
  unit = try unit_of(units)
  if number.is_blank() { return (none, unit) }
  (try count_of(try whole_number(number)), unit)
}

// A keyboard may type its own script's digits.
fn whole_number(typed: Str) -> Int? {
  var plain = ""
  for c in unicode.trim(typed).chars {
    if unicode.digit_value(c) is some(digit) { plain.add("{digit}") } else { plain.push_char(c) }
  }

  plain.to_int()
}
