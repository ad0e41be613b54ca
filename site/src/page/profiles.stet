// What the page says of the creature that the viewer is following.
import ../life/ants { Ant }
import ../life/caterpillars { Account, Caterpillar }
import ../life/subjects { Subject }
import ../life/world { World }
import ../rules/market { Market }
import ../rules/terms { Stop, crop_size }
import ../rules/worker { Worker }
import ./names { name_of }

pub data Fact { key label: Text, value: Text }
pub data Profile { name: Text, doing: Text, facts: List<Fact> = [], account: Account? = none }

pub fn of(subject: Subject, world: World) -> Profile {
  match subject {
    :caterpillar(leaf) => of_caterpillar(world.caterpillars[leaf], world.market)
    :ant(id) => of_ant(world.ants[id], world)
  }
}

fn drops(count: Int) -> Text { count.with_noun("drop", "drops") }

fn of_caterpillar(it: Caterpillar, market: Market) -> Profile {
  (name, purse) = (names.full_name_of(it), market.purses[it.leaf])
  reserve = Fact { label: "Reserve", value: drops(purse.reserve) }
  account = it.account(market)
  match it.stage {
    :gone => Profile { name: "An empty leaf", doing: "Waiting for a butterfly to lay on it." }
    :egg => Profile { name, doing: "About to hatch.", account }
    :chrysalis => Profile {
      name,
      doing: "Safe in a chrysalis, which opens by day.",
      facts: [reserve],
      account,
    }
    :feeding => {
      outlook = it.outlook(market)
      wanted = it.guards_wanted(market)
      pay = Fact { label: "Pays each guard", value: drops(purse.rate) }
      guards = Fact { label: "Steady guards", value: "{outlook.steady}, and wants {wanted}" }
      var doing: Text = "Going by your orders."
      if it.wardship.heeded is none {
        doing = mood(outlook.is_hunted, outlook.is_short(), outlook.tempted > 0)
        if it.is_overdue(market) { doing += " Overdue, so economizing." }
      }

      if it.is_nervous(market) { doing += " Too nervous to eat well." }
      Profile { name, doing, facts: [reserve, pay, guards], account }
    }
  }
}

table mood(is_hunted: Bool, is_short: Bool, is_being_left: Bool) -> Str {
  true  | true  | _     => "A wasp! Bidding for more guards."
  true  | false | _     => "Holding its price until the wasp has gone."
  false | true  | true  => "Trying to talk a guard into staying."
  false | true  | false => "Calling to passing ants."
  false | false | true  => "Letting a spare guard go."
  false | false | false => "Well guarded, and paying as little as it dares."
}

fn of_ant(ant: Ant, world: World) -> Profile {
  worker = world.market.workers[ant.id]
  var facts: List<Fact> = [Fact { label: "Carrying", value: "{worker.crop} of {crop_size} drops" }]
  if worker.post is some(leaf) {
    pay = if worker.is_full() { "no more" } else { drops(world.market.purses[leaf].rate) }
    facts.push(Fact { label: "Her pay", value: pay })
  }

  facts.push(Fact { label: "Remembers", value: other_offers(worker, world) })
  Profile { name: names.name_of_ant(ant.id), doing: errand_of(ant, world), facts }
}

fn other_offers(worker: Worker, world: World) -> Text {
  elsewhere = worker.memory.notes
    .filter(note => note.rate > 0 and not (note.stop is :leaf(leaf) and worker.post == leaf))
    .map(note => "{note.rate} from {name_of_stop(note.stop, world)}")
  if elsewhere.is_empty() { "no other offer" } else { elsewhere.join(", ") }
}

fn errand_of(ant: Ant, world: World) -> Text {
  worker = world.market.workers[ant.id]
  if worker.post is some(leaf) and worker.standing() is some(standing) {
    host = name_of_stop(:leaf(leaf), world)
    return match standing {
      :steady => "Guarding {host}."
      :on_notice => "Guarding {host}, but full and about to go."
      :tempted => "Slowly walking away from {host}."
      :departing => "Full, and slowly walking away from {host}."
    }
  }

  match ant.errand {
    :travel(stop) => "On her way to {name_of_stop(stop, world)}."
    :inquire(leaf, _) => "Calling on {name_of_stop(:leaf(leaf), world)}."
    :guard => "Leaving her post."
    :drink(_) => "Drinking spilled sugar."
    :go_home => "Going home."
    :rest(_) => "Resting in the nest."
  }
}

fn name_of_stop(stop: Stop, world: World) -> Text {
  :leaf(leaf) = stop else return "a puddle"
  tenant = world.caterpillars[leaf]
  if tenant.stage == :gone { "an empty leaf" } else { name_of(tenant) }
}
