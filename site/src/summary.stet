// The verdict on a bundle, and what to do about it.
import icons { Icon }
import ./advice
import ./bundles { Bundle, Dates }
import ./caseloads { Client }
import ./conflicts { Conflict }
import ./lapses { Lapse }
import ./modal
import ./desk
import ./requirements { Requirement }
import ./substitutes { Offers }
import ./outlooks { Outlook }
import ./plans { Plan }
import ./reasons
import ./verdicts

pub view Summary(client: Client, outlook: Outlook) {
  live verdict = verdicts.of(outlook, desk.today)

  <div class="verdict tone-{@verdict.tone.name}" role="status">
    <div>
      <h2>{@verdict.headline}</h2>
      <p>{@verdict.detail}</p>
    </div>
    <strong class="stamp" key={@verdict.stamp}>{@verdict.stamp}</strong>
  </div>
  match outlook {
    :planned(plan) => <AdviceList plan={plan} bundle={client.bundle}/>
    :ready(plan) if plan.day == desk.today => <div>
      <button class="primary" on.click={submit_all()}>"Mark them all as submitted today"</button>
    </div>
    :blocked(stuck) => <ul class="problems">
      for requirement in stuck { <BlockedItem client={client} requirement={requirement}/> }
    </ul>
    :no_window(found, lapsed) => <ul class="problems">
      for at, conflict in found key at {
        <ConflictItem conflict={conflict} bundle={client.bundle}/>
      }
      for at, lapse in lapsed key at { <LapseItem lapse={lapse} dates={client.bundle.dates}/> }
    </ul>
    else => {}
  }
}

view AdviceList(plan: Plan, bundle: Bundle) {
  <ul class="advice">
    for at, item in advice.of(plan, bundle, desk.today) key at {
      <li>
        <span class="verb verb-{item.kind.name}">{item.kind.label}</span>
        <p><strong>{item.paper}</strong>" {item.text}"</p>
      </li>
    }
  </ul>
}

view BlockedItem(client: Client, requirement: Requirement) {
  <li>
    <p>
      <strong>"{requirement.title}: "</strong>"{requirement.paper.terms.name} can’t be obtained."
    </p>
    <Offers client={client} requirement={requirement}/>
  </li>
}

view ConflictItem(conflict: Conflict, bundle: Bundle) {
  <li>
    <p>{reasons.of_conflict(conflict, bundle)}</p>
    <div class="row">
      if conflict.has_a_set_date() { <DatesButton/> }
      for requirement in bundle.requirements
          if conflict.ending.source == :paper(requirement.paper) {
        <button class="small" on.click={modal.open_move(requirement.id, :needed)}>
          <Icon name={icons.refresh_cw}/>"Plan a new {requirement.paper.terms.name}"
        </button>
      }
      for requirement in bundle.requirements if conflict.papers().has(requirement.paper) {
        <ReplaceButton requirement={requirement}/>
      }
    </div>
  </li>
}

view LapseItem(lapse: Lapse, dates: Dates) {
  <li>
    <p>{reasons.of_lapse(lapse)}</p>
    <div class="row">
      if lapse.may_be_due_to(dates) { <DatesButton/> }
      for at, card in lapse.cards() key at { <ReplaceButton requirement={card}/> }
    </div>
  </li>
}

view DatesButton() {
  <button class="small" on.click={modal.open(:dates)}>
    <Icon name={icons.calendar_cog}/>"Change the dates"
  </button>
}

view ReplaceButton(requirement: Requirement) {
  if requirement.offers().is_empty() { return }

  <button class="small" on.click={modal.open(:substitutes(requirement.id))}>
    <Icon name={icons.arrow_left_right}/>"Replace {requirement.paper.terms.name}"
  </button>
}

fn submit_all() {
  today = desk.catch_up()
  desk.change_client(client => outlooks.submit_if_ready(edit client.bundle, today))
}
