fn joined(number: Str, units: Str) -> Text { Parts.counted(number, units).joined() }

test "any wait reads back from its text, and from the two fields that show it" (entry: WaitEntry) {
  :counted(number, units) = parts(entry.text()) else panic("a wait is never endless")
  expect number.to_int() == entry.count and units == entry.unit.name
  expect WaitEntry.read(entry.text()) == entry and WaitEntry.read(joined(number, units)) == entry
}

test "so does any lifespan" (entry: LifespanEntry) {
  expect LifespanEntry.read(entry.text()) == entry
  expect LifespanEntry.read(parts(entry.text()).joined()) == entry
}

test "a number is shown just as it was typed" (number: Text) {
  expect parts(joined(number, "days")) == :counted(number, "days")
}

test "a number may have spaces round it, or another script's digits" {
  typed = each("12", " 12 ", "012", "١٢", "۱۲")
  expect WaitEntry.read(joined(typed, "days")) == WaitEntry { count: 12, unit: :days }
}

test "anything else doesn't read, and isn't taken for a blank" {
  typed = each("x", "1.5", "1 2", "-1", "1000", "no")
  expect WaitEntry.read(joined(typed, "days")) is none
  expect LifespanEntry.read(joined(typed, "days")) is none
}

expect LifespanEntry.read("0 days") is none
expect WaitEntry.read(no_expiry) is none

test "each entry has one spelling, and text that doesn't read keeps its own" {
  expect respelled<LifespanEntry>("01 years") == "1 year"
  expect respelled<WaitEntry>("x days") == "x days"
}
