// The four columns of cards.
import icons { Icon }
import extra/sortable
import widgets/menus
import widgets/toasts
import ./modal
import ./captions
import ./caseloads { Client }
import ./desk
import ./substitutes
import ./outlooks { Outlook }
import ./papers { Stage }
import ./requirements { Requirement }

pub view Board(client: Client, outlook: Outlook) {
  live lists =
    Stage.all.map(stage => client.bundle.requirements.filter(it => it.paper.stage() == stage))
  live board = sortable.board(@lists, it => it.id, it => it.paper.terms.name, on.move: drop(value))

  <div class="board">
    for at, stage in Stage.all key stage {
      <section class="tray stage-{stage.name}">
        <h2>"{stage.title} " <span>"{@lists[at].size}"</span></h2>
        <sortable.Column board={@board} index={at} label={stage.title} class="cards">
          view row(requirement) {
            <Card requirement={requirement} client={client} outlook={outlook}/>
          }
        </sortable.Column>
        if @lists[at].is_empty() { <p class="hint">{hint(stage)}</p> }
      </section>
    }
  </div>
}

table hint(stage: Stage) -> Str {
  :needed    => "Nothing to apply for"
  :applied   => "Nothing on its way"
  :held      => "Nothing in hand"
  :submitted => "Nothing sent yet"
}

// A card only changes column once its dates have been entered.
fn drop(move: sortable.Move<Int>) {
  if move.to.list != move.from.list {
    return modal.open_move(move.id, Stage.all[move.to.list], drop: move)
  }

  desk.change_client(client => move.apply(edit client.bundle.requirements, it => it.id))
}

view Card(requirement: Requirement, client: Client, outlook: Outlook) {
  paper = requirement.paper
  offers = requirement.offers().size

  <article class.troubled={paper.is_unobtainable or outlook.blames(requirement)}>
    <p class="purpose">
      <span>{requirement.title}</span>
      <span class="cost">{client.profile.price(paper.terms.cost)}</span>
    </p>
    <h3>{paper.terms.name}</h3>
    <p class="terms">{captions.describe(paper.terms)}</p>
    if offers > 0 {
      <p class="terms">{offers.with_noun("substitute", "substitutes")}</p>
    }
    <div class="captions">
      for at, caption in captions.of(requirement, client.bundle, outlook, desk.today) key at {
        <p class="tone-{caption.tone.name}">{caption.text}</p>
      }
    </div>
    <footer>
      if next_move(paper.stage()) is some((stage, label)) and not paper.is_unobtainable {
        <button
          class="small"
          aria-label="{label}: {paper.terms.name}"
          on.click={modal.open_move(requirement.id, stage)}
        >
          {label}
        </button>
      }
      <CardMenu requirement={requirement}/>
    </footer>
  </article>
}

table next_move(stage: Stage) -> (Stage, Str)? {
  :needed    => (Stage.applied, "Mark applied")
  :applied   => (Stage.held, "Mark held")
  :held      => (Stage.submitted, "Mark submitted")
  :submitted => none
}

view CardMenu(requirement: Requirement) {
  paper = requirement.paper

  <menus.Menu
    id="card-{requirement.id}"
    class="ghost icon small end"
    aria-label="More for {paper.terms.name}"
  >
    view label() { <Icon name={icons.ellipsis}/> }
    <menus.MenuItem on.click={modal.open(:requirement(requirement.id))}>"Edit…"</menus.MenuItem>
    if paper.progress is not :needed {
      <menus.MenuItem on.click={modal.open_move(requirement.id, paper.stage())}>
        "Correct its dates"
      </menus.MenuItem>
    }
    for stage in Stage.all if stage != paper.stage() {
      <menus.MenuItem on.click={modal.open_move(requirement.id, stage)}>
        "Move to {stage.title}…"
      </menus.MenuItem>
    }
    <hr/>
    if not requirement.substitutes.is_empty() {
      <menus.MenuItem on.click={modal.open(:substitutes(requirement.id))}>
        "Substitutes…"
      </menus.MenuItem>
    }
    <menus.MenuItem on.click={toggle_unobtainable(requirement)}>
      if paper.is_unobtainable { "Mark obtainable" } else { "Mark unobtainable" }
    </menus.MenuItem>
    <hr/>
    <menus.MenuItem class="danger" on.click={delete(requirement)}>
      "Delete the requirement"
    </menus.MenuItem>
  </menus.Menu>
}

fn delete(requirement: Requirement) {
  desk.change_client(client => client.bundle.delete(requirement.id))
  toasts.show("{requirement.title} was deleted. Undo brings it back.")
}

fn toggle_unobtainable(requirement: Requirement) {
  is_lost = not requirement.paper.is_unobtainable
  substitutes.mark(requirement.id, requirement.paper.id, is_lost)
  if is_lost { modal.open(:substitutes(requirement.id)) }
}
