// Draws whichever form is open for a client.
import ./caseloads { Client }
import ./dates_dialog { DatesDialog }
import ./client_dialog { ProfileDialog }
import ./modal
import ./move_dialog { MoveDialog }
import ./outlooks { Outlook }
import ./requirement_dialog { RequirementDialog }
import ./substitutes { SubstitutesDialog }

pub view ClientForms(client: Client, outlook: Outlook) {
  form = modal.shown else return

  match form {
    :move(id, stage, drop) => {
      card = client.bundle.requirement(id) else return
      <MoveDialog
        requirement={card}
        bundle={client.bundle}
        stage={stage}
        outlook={outlook}
        drop={drop}
        key={card.id}
      />
    }
    :new_client => {}  // The page draws this one, since there may be no client yet.
    :profile => <ProfileDialog client={client} key={client.id}/>
    :dates => <DatesDialog dates={client.bundle.dates} key={client.id}/>
    :new_requirement => <RequirementDialog
      requirement={none}
      others={client.bundle.requirements}
      key="new"
      currency={client.profile.currency}
    />
    :requirement(id) | :new_substitute(id) => {
      card = client.bundle.requirement(id) else return
      <RequirementDialog
        requirement={copy card}
        others={client.bundle.requirements.filter(it => it.id != id)}
        key={id}
        currency={client.profile.currency}
        adds_substitute={form is :new_substitute(_)}
      />
    }
    :substitutes(id) => {
      card = client.bundle.requirement(id) else return
      <SubstitutesDialog client={client} requirement={card}/>
    }
  }
}
