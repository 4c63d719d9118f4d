// Offers a requirement's substitutes, each with what it would do to the plan.
import icons { Icon }
import widgets/dialog
import ./captions
import ./caseloads { Client }
import ./desk
import ./modal
import ./papers { Paper }
import ./requirements { Requirement }

pub fn mark(requirement_id: Int, paper_id: Int, is_unobtainable: Bool) {
  desk.change_requirement(requirement_id, it => it.mark(paper_id, is_unobtainable))
}

fn switch_to(requirement_id: Int, paper_id: Int) {
  desk.change_requirement(requirement_id, it => it.switch_to(paper_id))
  modal.close()
}

pub view Offers(client: Client, requirement: Requirement) {
  if requirement.substitutes.is_empty() {
    <p class="none">"No substitute has been entered for this requirement."</p>
  } else if requirement.offers().is_empty() {
    <p class="none">"Every substitute that was entered is unobtainable."</p>
  } else {
    <ul class="offers">
      for offer in requirement.offers() {
        <Offer client={client} requirement={requirement} offer={offer}/>
      }
    </ul>
  }
  <div>
    <button type="button" class="small" on.click={modal.open(:new_substitute(requirement.id))}>
      <Icon name={icons.plus}/>"Enter a substitute"
    </button>
  </div>
}

view Offer(client: Client, requirement: Requirement, offer: Paper) {
  live effect = captions.effect_of_switching(client.bundle, requirement.id, offer.id, desk.today)

  <li>
    <div>
      <strong>{offer.terms.name}</strong>
      <small>"{captions.describe(offer.terms)} · {client.profile.price(offer.terms.cost)}"</small>
      <span class="effect tone-{@effect.tone.name}">{@effect.text}</span>
    </div>
    <button
      type="button"
      class="small"
      aria-label="Use this: {offer.terms.name}"
      on.click={switch_to(requirement.id, offer.id)}
    >
      "Use this"
    </button>
  </li>
}

pub view SubstitutesDialog(client: Client, requirement: Requirement) {
  <dialog.Dialog aria-label="Substitutes" on.close={modal.close()}>
    <form on.submit={modal.close()}>
      <h2>"In place of {requirement.paper.terms.name}"</h2>
      <Offers client={client} requirement={requirement}/>
      for lost in requirement.all_papers() if lost.is_unobtainable {
        <p class="lost">
          <span>"{lost.terms.name} is marked unobtainable."</span>
          <button
            type="button"
            class="small ghost"
            aria-label="Unmark {lost.terms.name}"
            on.click={mark(requirement.id, lost.id, false)}
          >
            "Unmark"
          </button>
        </p>
      }
      <footer><button autofocus>"Close"</button></footer>
    </form>
  </dialog.Dialog>
}
