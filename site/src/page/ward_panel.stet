// The panel for the viewer's ward, and then for its report. It stays up whatever the tool.
import ../life/adoption { Report, Ward }
import ../life/vine
import ../rules/haggling { Orders, most_guards_wanted }
import ../rules/terms { LeafId, top_rate }
import ./headlines
import ./inspector { AccountLine }
import ./names
import ./profiles { Fact }
import ./session
import ./ward_facts

pub view WardPanel() {
  match session.world.adoption.charge {
    :nobody => {}
    :awaiting(leaf) => <Card leaf={leaf} title="Your leaf" closer="Let go">
      <p>"Waiting for an egg."</p>
    </Card>
    :raising(ward) => <Raising ward={ward}/>
    :reporting(report) => <Reporting report={report}/>
  }
}

// It keeps to the other side of the window from its leaf, or on a phone to the other end. The
// middle row of leaves counts as high, since there's more room below it.
view Card(leaf: LeafId, title: Str, closer: Str, children: view()) {
  live share = session.camera.share_at(vine.leaves[leaf].center)

  <section
    class="panel ward"
    class.on-left={@share.x > 0.5}
    class.at-top={@share.y > 0.58}
    aria-label="Your ward"
  >
    <header>
      <h2>{title}</h2>
      <button class="small" on.click={session.let_go()}>{closer}</button>
    </header>
    children()
  </section>
}

view Raising(ward: Ward) {
  live it = session.world.caterpillars[ward.leaf]

  <Card leaf={ward.leaf} title={names.full_name_of(@it)} closer="Let go">
    <p>{ward_facts.status(@it, session.world.market)}</p>
    <Figures facts={ward_facts.figures(@it, session.world.market)}/>
    if @it.stage != :chrysalis {
      <div class="orders">
        <Order
          label="Rate"
          count={ward.orders.rate}
          most={top_rate}
          on.choose={session.order(Orders { ..ward.orders, rate: value })}
        />
        <Order
          label="Guards wanted"
          count={ward.orders.guards}
          most={most_guards_wanted}
          on.choose={session.order(Orders { ..ward.orders, guards: value })}
        />
      </div>
    }
  </Card>
}

view Reporting(report: Report) {
  live it = report.ending.who

  <Card leaf={@it.leaf} title={names.full_name_of(@it)} closer="Dismiss">
    <p role="status">{headlines.of(report.ending)}</p>
    <Figures facts={ward_facts.results(report)}/>
    <AccountLine account={report.ending.account}/>
    if session.world.adoption.best is some(best) { <p class="best">{ward_facts.boast(best)}</p> }
  </Card>
}

view Figures(facts: [Fact]) {
  <dl class="figures">
    for fact in facts {
      <div><dt>{fact.label}</dt><dd>{fact.value}</dd></div>
    }
  </dl>
}

view Order(label: Str, count: Int, most: Int, on.choose: Int) {
  <label>
    <span>{label} " " <b>{count}</b></span>
    <input
      type="range"
      aria-label={label}
      min="0"
      max="{most}"
      value={count}
      on.input={on.choose(value)}
    />
  </label>
}
