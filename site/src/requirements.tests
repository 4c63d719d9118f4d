import ./helpers { held, paper }

fn degree() -> Requirement {
  Requirement {
    id: 1,
    title: "Degree",
    paper: Paper { ..paper("Diploma"), id: 1 },
    substitutes: [
      Paper { ..paper("Transcript", progress: held(5)), id: 2 },
      Paper { ..paper("Sworn statement"), id: 3 },
    ],
  }
}

fn Requirement.offered_names(self) -> List<Text> { @offers().map(offer => offer.terms.name) }

test "an unobtainable paper is never offered, even once it has been replaced" {
  var requirement = degree()
  requirement.mark(1, true)
  expect requirement.offered_names() == ["Transcript", "Sworn statement"]
  requirement.switch_to(3)
  expect requirement.offered_names() == ["Transcript"]
  requirement.switch_to(1)
  expect requirement.paper.terms.name == "Sworn statement"
  requirement.mark(1, false)
  expect requirement.offered_names() == ["Transcript", "Diploma"]
}

test "a requirement with no substitutes offers nothing" {
  var requirement = Requirement { ..degree(), substitutes: [] }
  requirement.mark(1, true)
  expect requirement.offers().is_empty()
}

test "a substitute meets the requirement once it's chosen" {
  var requirement = degree()
  expect not requirement.is_met_on(10)
  requirement.switch_to(2)
  expect requirement.is_met_on(10)
}

test "a form that was opened before a switch doesn't switch back" {
  var requirement = degree()
  requirement.switch_to(3)
  requirement.revise(degree())
  expect requirement.paper.terms.name == "Sworn statement"
}

test "a form changes a substitute's terms, and leaves its dates and its mark" {
  var requirement = degree()
  requirement.mark(2, true)
  var entered = degree()
  entered.substitutes[0] = Paper { ..paper("Sealed transcript"), id: 2 }
  requirement.revise(entered)
  expect requirement.substitutes[0]
    == Paper { ..paper("Sealed transcript", progress: held(5)), id: 2, is_unobtainable: true }
}

test "a form that lacks the paper in use doesn't choose another in its place" {
  var requirement = degree()
  requirement.switch_to(2)
  stale = Requirement { ..requirement, substitutes: [] }
  requirement.switch_to(3)
  requirement.revise(stale)
  expect not requirement.is_met_on(10)
  expect requirement.paper.terms.name == "Sworn statement"
  expect requirement.offered_names() == ["Transcript"]
}
