// The panels that sum up the whole vine.
import ../life/caterpillars { Caterpillar }
import ../life/chronicle { samples_kept }
import ../rules/haggling { Temper }
import ../rules/terms { top_rate }
import ./headlines
import ./names
import ./session

const chart_height = 28.0

live going_rates = session.world.chronicle.going_rates

// The newest rate is at the right edge, and there's one unit across for each beat.
fn chart_line(rates: [F64]) -> Text {
  start = samples_kept - rates.size + 1
  List
    .filled_by(rates.size, k => {
      "{start + k},{(chart_height * (1.0 - rates[k] / F64(top_rate))).to_fixed(1)}"
    })
    .join(" ")
}

fn living_with(temper: Temper, brood: [Caterpillar]) -> Int {
  brood.count(it => it.stage != :gone and it.temper == temper)
}

pub view Ledger() {
  live line = chart_line(@going_rates)

  <section class="panel ledger" aria-label="The vine so far">
    <dl class="figures">
      <div>
        <dt>"Butterflies"</dt><dd class="wings">{session.world.chronicle.wings.with_commas()}</dd>
      </div>
      <div><dt>"Defended"</dt><dd>{session.world.chronicle.defended}</dd></div>
      <div><dt>"Taken"</dt><dd>{session.world.chronicle.taken}</dd></div>
      <div>
        <dt>"Going rate"</dt><dd class="syrup">{(@going_rates.last() else 0.0).to_fixed(1)}</dd>
      </div>
    </dl>
    <svg
      class="chart"
      viewBox="0 0 {samples_kept} {chart_height}"
      preserveAspectRatio="none"
      role="img"
      aria-label="The going rate over the last two minutes"
    >
      <polyline points={@line}/>
    </svg>
    <ul class="tempers">
      for temper in Temper.all {
        <li class="temper-{temper.name}">
          "{living_with(temper, session.world.caterpillars)} {temper.name}"
        </li>
      }
    </ul>
  </section>
}

pub view News() {
  if session.world.chronicle.news is some(event) {
    <p class="panel news">{headlines.of(event)}</p>
  }
}
