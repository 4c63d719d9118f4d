// Draws the handout as a sheet of paper, which is all that's printed while it shows.
import icons { Icon }
import ./caseloads { Client }
import ./days
import ./desk
import ./handouts { Step }
import ./numbers
import ./outlooks { Outlook }

pub view Sheet(client: Client, outlook: Outlook) {
  live handout = handouts.of(client, outlook, desk.today)

  <article class="sheet light">
    <header>
      <div>
        <h2><Line text="Plan for {client.profile.name}"/></h2>
        <p class="muted">"Made on {days.long(desk.today)}"</p>
      </div>
      <button class="screen-only" on.click={await print()}>
        <Icon name={icons.printer}/>"Print"
      </button>
    </header>
    <div class="opening">
      for at, line in @handout.opening key at { <p><Line text={line}/></p> }
    </div>
    if not @handout.steps.is_empty() {
      <h3>"What to do"</h3>
      <ol>
        for at, step in @handout.steps key at { <StepItem step={step}/> }
      </ol>
    }
    if not @handout.in_hand.is_empty() {
      <h3>"Papers you already have"</h3>
      <ul>
        for at, line in @handout.in_hand key at { <li><Line text={line}/></li> }
      </ul>
    }
    <footer>
      <p>"Dates can change. Is a paper late? Is an office closed? Tell your coach."</p>
      if not client.profile.contact.is_empty() {
        <p><Line text="Your coach: {client.profile.contact}"/></p>
      }
    </footer>
  </article>
}

fn print() {
  desk.catch_up()
  await next_draw()
  Window.print()
}

view StepItem(step: Step) {
  <li class="step step-{step.kind.name}">
    <p class="date"><small>"{days.written("%A", step.day)} "</small>{days.long(step.day)}</p>
    <div>
      <h4><Line text={step.title}/></h4>
      for at, line in step.lines key at { <p dir="auto"><Line text={line}/></p> }
      if not step.checklist.is_empty() {
        <ul class="checklist">
          for at, item in step.checklist key at { <li><Line text={item}/></li> }
        </ul>
      }
      if step.closing is some(line) { <p><Line text={line}/></p> }
    </div>
  </li>
}

// Any line may have something that the coach typed, in any script.
view Line(text: Str) {
  <span>
    for at, piece in numbers.pieces(text) key at {
      if piece.is_held { <bdo dir="ltr">{piece.text}</bdo> } else { {piece.text} }
    }
  </span>
}
