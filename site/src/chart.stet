// Draws a timeline.
import ./bundles { Bundle }
import ./days { Period }
import ./desk
import ./outlooks { Outlook }
import ./timelines { BarKind, Row, Timeline }

pub view Chart(bundle: Bundle, outlook: Outlook) {
  live timeline = timelines.of(bundle, outlook, desk.today)

  <figure aria-label="Timeline">
    <div class="plot">
      <Backdrop timeline={@timeline}/>
      <ul>
        for at, row in @timeline.rows key at {
          <li class.blamed={row.paper.is_unobtainable or row.is_blamed}>
            <span class="name">{row.paper.terms.name}</span>
            <Track timeline={@timeline} row={row}/>
          </li>
        }
      </ul>
    </div>
    <Legend timeline={@timeline}/>
  </figure>
}

// The keyboard stops once on each row, and its tooltip has the dates of all the row's bars.
view Track(timeline: Timeline, row: Row) {
  dates = row.bars.map(bar => bar.description()).join(". ")

  <div
    class="track"
    role="group"
    aria-label={row.paper.terms.name}
    tabindex={if row.bars.is_empty() { none } else { "0" }}
    data-tip={if row.bars.is_empty() { none } else { dates }}
  >
    if row.paper.is_unobtainable { <em>"unobtainable"</em> }
    for bar in row.bars {
      <div
        class="bar bar-{bar.kind.name}"
        class.runs-on={not bar.days.ends_before(timeline.last + 1)}
        role="img"
        aria-label={bar.description()}
        data-tip={bar.description()}
        style.left="{timeline.position(bar.days.first)}%"
        style.width="{timeline.width(bar.days)}%"
      >
        <span>{bar.label()}</span>
      </div>
    }
  </div>
}

view Backdrop(timeline: Timeline) {
  <div class="backdrop" aria-hidden="true">
    for month in timeline.months() key month.day {
      <div class="month" style.left="{timeline.position(month.day)}%">{month.label}</div>
    }
    if timeline.window is some(window) {
      <Band class="window" timeline={timeline} period={window}/>
    }
    if timeline.gap is some(gap) { <Band class="gap" timeline={timeline} period={gap}/> }
    for mark in timeline.marks key mark.label {
      <div class="mark" data-mark={mark.label} style.left="{timeline.position(mark.day)}%">
        <span>{mark.label}</span>
      </div>
    }
  </div>
}

view Band(timeline: Timeline, period: Period, ...div) {
  <div
    class="band"
    style.left="{timeline.position(period.first)}%"
    style.width="{timeline.width(period)}%"
    ...
  ></div>
}

view Legend(timeline: Timeline) {
  <figcaption>
    for kind in BarKind.all if timeline.rows.any(row => row.bars.any(bar => bar.kind == kind)) {
      <span><i class="bar-{kind.name}"></i>{kind.title}</span>
    }
    if timeline.window is not none { <span><i class="window"></i>"Shared window"</span> }
    if timeline.gap is not none { <span><i class="gap"></i>"Gap"</span> }
  </figcaption>
}
