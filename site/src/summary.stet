// The verdict on a bundle, and what to do about it.
import ./desk
import ./outlooks { Outlook }
import ./plans { Plan }
import ./verdicts

pub view Summary(outlook: Outlook) {
  live verdict = verdicts.of(outlook, desk.today)

  <div class="verdict tone-{@verdict.tone.name}" role="status">
    <div>
      <h2>{@verdict.headline}</h2>
      <p>{@verdict.detail}</p>
    </div>
    <strong class="stamp" key={@verdict.stamp}>{@verdict.stamp}</strong>
  </div>
  match outlook {
    :planned(plan) => <AdviceList plan={plan}/>
    :no_window(found) => <ul class="problems">
      for at, conflict in found key at {
        <li><p>{verdicts.explain(conflict)}</p></li>
      }
    </ul>
    else => {}
  }
}

view AdviceList(plan: Plan) {
  <ul class="advice">
    for at, advice in verdicts.advice(plan, desk.today) key at {
      <li>
        <span class="verb verb-{advice.kind.name}">{advice.kind.label}</span>
        <p><strong>{advice.paper}</strong>" {advice.text}"</p>
      </li>
    }
  </ul>
}
