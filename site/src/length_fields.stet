// The fields for a wait and a lifespan, whose number and unit change as one. A view can't take a
// draft of just any type, so each has a view that only ties its draft to a LengthField.
import editing { Draft }
import ./days { LifespanUnit, WaitUnit }
import ./lengths { LifespanEntry, Parts, WaitEntry, no_expiry, respelled }

pub view WaitField(edit wait: Draft<WaitEntry>) {
  <LengthField
    label="Wait"
    choices={WaitUnit.all.map(it => it.name)}
    text={@wait.text()}
    on.entry={editing.enter(edit @wait, respelled<WaitEntry>(value), shown: value)}
    form-part={edit @wait}
    form-problem={if @wait.value() is none { WaitEntry.misfit }}
  />
}

pub view LifespanField(edit lifespan: Draft<LifespanEntry>) {
  <LengthField
    label="Lifespan"
    choices={LifespanUnit.all.map(it => it.name) + [no_expiry]}
    text={@lifespan.text()}
    on.entry={editing.enter(edit @lifespan, respelled<LifespanEntry>(value), shown: value)}
    form-part={edit @lifespan}
    form-problem={if @lifespan.value() is none { LifespanEntry.misfit }}
  />
}

// `choices` are the names of the units, and "no expiry" if that's allowed.
view LengthField(label: Str, choices: [Str], text: Str, on.entry: Text, ...input) {
  // The number outlasts a choice of "no expiry", in case the coach goes back to a unit.
  var set_aside = ""
  live parts = lengths.parts(text)
  live number = if @parts is :counted(typed, _) { typed } else { @set_aside }
  live choice = if @parts is :counted(_, units) { units } else { no_expiry }

  fn enter(number: Str, choice: Str) {
    @set_aside = number
    entered: Parts = if choice == no_expiry { :endless } else { :counted(number, choice) }
    on.entry(entered.joined())
  }

  <div class="length">
    <label>
      {label}
      <input
        aria-label={label}
        inputmode="numeric"
        disabled={@parts is :endless}
        value={@number}
        on.input={enter(value, @choice)}
        ...
      />
    </label>
    <select
      aria-label="Unit of the {label.lower_ascii()}"
      value={@choice}
      on.change={enter(@number, value)}
    >
      for name in choices { <option value={name}>{name}</option> }
    </select>
  </div>
}
