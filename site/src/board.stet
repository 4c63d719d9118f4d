// The four columns of cards.
import ./captions
import ./caseloads { Client, Profile }
import ./desk
import ./outlooks { Outlook }
import ./papers { Stage }
import ./requirements { Requirement }

pub view Board(client: Client, outlook: Outlook) {
  live lists =
    Stage.all.map(stage => client.bundle.requirements.filter(it => it.paper.stage() == stage))

  <div class="board">
    for at, stage in Stage.all key stage {
      <section class="tray stage-{stage.name}">
        <h2>"{stage.title} " <span>"{@lists[at].size}"</span></h2>
        for requirement in @lists[at] {
          <Card requirement={requirement} profile={client.profile} outlook={outlook}/>
        }
      </section>
    }
  </div>
}

view Card(requirement: Requirement, profile: Profile, outlook: Outlook) {
  paper = requirement.paper
  offers = requirement.offers().size

  <article class.troubled={paper.is_unobtainable or outlook.blames(paper)}>
    <p class="purpose">
      <span>{requirement.title}</span><span class="cost">{profile.price(paper.terms.cost)}</span>
    </p>
    <h3>{paper.terms.name}</h3>
    <p class="terms">{captions.describe(paper.terms)}</p>
    if offers > 0 {
      <p class="terms">{offers.with_noun("substitute", "substitutes")}</p>
    }
    <div class="captions">
      for caption in captions.of(paper, outlook, desk.today) key caption.text {
        <p class="tone-{caption.tone.name}">{caption.text}</p>
      }
    </div>
  </article>
}
