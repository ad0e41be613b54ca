import ./caterpillars { Account }
import ./events { Outcome }

fn tenant_of(leaf: LeafId, stage: caterpillars.Stage = :egg) -> Caterpillar {
  Caterpillar { leaf, number: leaf, temper: :steady, stage }
}

// Lives end on leaf 12 that were never wards. A 0 is a catch.
fn Adoption.see_wild(edit self, clouds: [Int]) {
  for wings in clouds {
    @record(Event {
      who: tenant_of(12),
      outcome: if wings == 0 { :taken(1) } else { :opened(wings) },
    })
  }
}

// Adopts a caterpillar, and ends its life.
fn Adoption.raise(
  edit self,
  take who: Caterpillar,
  outcome: Outcome,
  account: Account = Account {},
) -> ignorable Report {
  expect @adopt(edit who, Market())
  @record(Event { who, outcome, account })
  :reporting(report) = @charge else panic("no report")
  report
}

fn Adoption.best_leaf(self) -> LeafId? { @best?.who.leaf }

test "a report has the ward's account and the wild mean, and a tie keeps the earlier best" {
  var adoption = Adoption()
  adoption.see_wild([80, 61, 0, 50])
  account = Account { grazed: 219, paid: 72, reserve: 147, strikes_survived: 1 }
  report = adoption.raise(tenant_of(1), :opened(73), account: account)
  expect (report.ending.account, report.ending.wings(), report.wild_mean) == (account, 73, 48)
  expect adoption.best_leaf() == 1 and adoption.best?.wings == 73
  later = adoption.raise(tenant_of(2), :opened(73), account: Account { grazed: 146, reserve: 146 })
  expect later.wild_mean == 48 and adoption.best_leaf() == 1
  adoption.raise(tenant_of(3), :opened(74))
  expect adoption.best_leaf() == 3
}

test "the mean is of the last ten wild lives, or of as many as there are, and a half rounds up" {
  var adoption = Adoption()
  expect adoption.raise(tenant_of(1), :opened(90)).wild_mean is none
  adoption.see_wild([900, 51])
  expect adoption.raise(tenant_of(1), :taken(0)).wild_mean == 476
  adoption.see_wild([60, 60, 60, 60, 60, 60, 60, 60, 0])
  expect adoption.raise(tenant_of(1), :opened(90)).wild_mean == 53
}

test "a ward that's taken, or was adopted after it hatched, doesn't set the best" {
  var adoption = Adoption()
  adoption.raise(tenant_of(1), :taken(2))
  adoption.raise(tenant_of(1, stage: :feeding), :opened(110))
  expect adoption.best is none
}

test "a break after it hatches costs a ward the best, but one before doesn't" {
  var adoption = Adoption(), ward = tenant_of(1)
  expect adoption.adopt(edit ward, Market())
  ward.become(each(:egg, :feeding))
  adoption.let_go()
  expect adoption.raise(ward, :opened(110)).ending.wings() == 110
  expect (adoption.best is none) == (ward.stage == :feeding)
}

test "one that's let go has no report, and doesn't count as wild" {
  var adoption = Adoption(), ward = tenant_of(1)
  expect adoption.adopt(edit ward, Market())
  adoption.let_go()
  adoption.record(Event { who: ward, outcome: :opened(100) })
  expect adoption.charge == :nobody and adoption.best is none
  expect adoption.raise(tenant_of(2), :taken(0)).wild_mean is none
}

test "the chrysalis on an awaited leaf opens with no report, and counts as wild" {
  var adoption = Adoption(), chrysalis = tenant_of(1, stage: :chrysalis)
  expect adoption.adopt(edit chrysalis, Market())
  adoption.record(Event { who: chrysalis, outcome: :opened(70) })
  expect adoption.charge == :awaiting(1)
  adoption.let_go()
  expect adoption.raise(tenant_of(2), :taken(0)).wild_mean == 70
}

test "a report stands as it is until the viewer adopts again, even if they have to wait" {
  var adoption = Adoption(), empty = tenant_of(4, stage: :gone)
  report = adoption.raise(tenant_of(1), :opened(60))
  adoption.see_wild([70])
  expect adoption.charge == :reporting(report)
  expect adoption.adopt(edit empty, Market()) and adoption.charge == :awaiting(4)
}
