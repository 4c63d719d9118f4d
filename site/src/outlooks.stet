// Decides what the page says about a bundle.
import ./bundles { Bundle }
import ./conflicts { Conflict }
import ./days { Day, EnteredDay }
import ./papers { Paper }
import ./plans { Plan }
import ./requirements { Requirement }

pub type Outlook =
  | empty
  | blocked(List<Requirement>)  // These rely on a paper that's unobtainable.
  | no_window(List<Conflict>)
  | planned(Plan)
  | ready(Plan)
  | submitted(day: Day, not_valid: List<Paper>, is_past_deadline: Bool)

pub fn of(bundle: Bundle, today: EnteredDay) -> Outlook {
  // The guarantees only speak of calls that return.
  claim never panics
  claim terminates

  if bundle.requirements.is_empty() { return :empty }

  blocked = bundle.requirements.filter(requirement => requirement.paper.is_unobtainable)
  if not blocked.is_empty() { return :blocked(blocked) }

  if bundle.submitted_on() is some(day) {
    not_valid = bundle.papers().filter(paper => not paper.is_valid_on(day))
    return :submitted(day, not_valid, day > (bundle.dates.deadline else day))
  }

  found = conflicts.find(bundle, today)
  if not found.is_empty() { return :no_window(found) }

  plan = plans.make(bundle, today)
  if bundle.is_met_on(plan.day) { :ready(plan) } else { :planned(plan) }
}

pub fn Outlook.plan(self) -> Plan? {
  match self {
    :planned(plan) | :ready(plan) => plan
    else => none
  }
}

pub fn Outlook.blames(self, paper: Paper) -> Bool {
  :no_window(found) = self else return false
  found.any(conflict => conflict.papers().has(paper))
}
