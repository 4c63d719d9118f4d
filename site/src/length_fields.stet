// The fields for a wait and a lifespan, whose number and unit change as one. A draft compares two
// tabs' entries by their text, so it's given each in one spelling, beside what was typed.
import editing { Draft }
import ./days { LifespanUnit, WaitUnit }
import ./lengths { LifespanEntry, WaitEntry }

pub view WaitField(edit wait: Draft<WaitEntry>) {
  fn enter(typed: Str) {
    editing.enter(edit @wait, WaitEntry.read(typed)?.text() else typed, shown: typed)
  }

  <LengthField
    label="Wait"
    text={@wait.text()}
    on.entry={enter(value)}
    form-part={edit @wait}
    form-problem={if @wait.value() is none { "Enter a whole number from 0 to 999." }}
  >
    for unit in WaitUnit.all { <option value={unit.name}>{unit.name}</option> }
  </LengthField>
}

pub view LifespanField(edit lifespan: Draft<LifespanEntry>) {
  fn enter(typed: Str) {
    editing.enter(edit @lifespan, LifespanEntry.read(typed)?.text() else typed, shown: typed)
  }

  <LengthField
    label="Lifespan"
    text={@lifespan.text()}
    on.entry={enter(value)}
    form-part={edit @lifespan}
    form-problem={if @lifespan.value() is none { "Enter a whole number from 1 to 999." }}
  >
    for unit in LifespanUnit.all { <option value={unit.name}>{unit.name}</option> }
    <option value="">{lengths.no_expiry}</option>
  </LengthField>
}

// `children` are the options for the unit.
view LengthField(label: Str, text: Str, on.entry: Text, children: view(), ...input) {
  // The number outlasts a choice of "no expiry", in case the coach goes back to a unit.
  var set_aside = ""
  live shown = lengths.parts(text)
  live unit = @shown.1
  live number = if @unit.is_empty() { @set_aside } else { @shown.0 }

  fn enter(number: Str, unit: Str) {
    @set_aside = number
    on.entry(lengths.joined(number, unit))
  }

  <div class="length">
    <label>
      {label}
      <input
        aria-label={label}
        inputmode="numeric"
        disabled={@unit.is_empty()}
        value={@number}
        on.input={enter(value, @unit)}
        ...
      />
    </label>
    <select
      aria-label="Unit of the {label.lower_ascii()}"
      value={@unit}
      on.change={enter(@number, value)}
    >
      children()
    </select>
  </div>
}
