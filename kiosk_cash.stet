// The library's entry points: `plan` turns agents and a van load into a delivery list, and
// `plan_trip` also collects surplus cash.

pub module

import ./src/awards {
  are_all_best, choose_lots, complete_awards_agree, fitting_awards_stay_best, net_after,
}
import ./src/lots { DeliveryTerms, Goal, nothing_helps }
import ./src/minimums { deal, is_even }
import ./src/replay

pub type Agent = replay.Agent
pub type Day = replay.Day
pub type Request = replay.Request
pub type Kind = replay.Kind
pub type Money = replay.Money
pub type Amount = replay.Amount
pub type BundleValue = replay.BundleValue
pub type Refused = replay.Refused
pub type Award = awards.Award
pub type Lot = lots.Lot

pub data Van { bundles: Size, bundle_value: BundleValue }

pub data Delivery {
  agent: Text,
  bundles: Int,
  cash: Money,       // the bundles' value, which the agent pays from their balance
  for_minimum: Int,  // how many of the bundles go toward the minimum
  shortfall: Shortfall,
  refused_before: Int,           // withdrawals refused in the replay, without this delivery
  refused_after: Int,            // and with it
  deposits_refused_before: Int,  // deposits refused in the same two replays
  deposits_refused_after: Int,
}

// The bundles of a minimum that aren't delivered, by cause.
pub data Shortfall { cannot_pay: Int = 0, van_empty: Int = 0 }

pub data Plan {
  deliveries: List<Delivery>,  // one for each agent, in the same order, even if it has no bundles
  kept_back: Int,
  awards: List<Award>,  // how the bundles beyond the minimums were given, in order
}

// What the van buys from one agent. The counts are those of the replay after the whole trip, so
// they're the same as the delivery's if nothing is collected.
pub data Pickup {
  bundles: Int,
  cash: Money,  // the bundles' value, which is added to the agent's balance
  refused_after: Int,
  deposits_refused_after: Int,
}

// Collections are kept out of `Plan` and `Delivery`, since a new field there would break a caller's
// pattern that lists them all.
pub data Trip {
  plan: Plan,                // the deliveries alone, whose counts leave out the collections
  allowed: Size,             // the most bundles that could be collected
  pickups: List<Pickup>,     // one for each agent, in the same order, even if it has no bundles
  collections: List<Award>,  // how the collected bundles were chosen, in order
}

pub data Till {
  agent: Int,   // a position in the list of agents
  cash: Money,  // what the agent holds once their delivery is made
}

// Meets the minimums as far as the balances and the van allow, and then gives each bundle to the
// agent for whom it would have prevented the most refused withdrawals.
//
// With `count_deposits`, a gain is the fall in refused withdrawals and deposits together, and cash
// helps only if it lowers both that total and the refused withdrawals.
//
// With a `cash_limit`, nothing is awarded that would take an agent's present cash above it. A
// minimum is still delivered, even if it does.
pub fn plan(
  agents: [Agent],
  van: Van,
  count_deposits: Bool = false,
  cash_limit: Amount? = none,
) -> Plan {
  spec wanted = Goal.deliver(DeliveryTerms { count_deposits, cash_limit })

  // There's always a plan, whatever the agents and the van.
  claim terminates
  claim never panics except [replay.too_many_refusals]

  claim result.deliveries.size == agents.size

  // Every bundle is accounted for.
  claim result.deliveries.sum(delivery => delivery.bundles) + result.kept_back == van.bundles
  claim result.kept_back >= 0

  claim every i, delivery in result.deliveries { describes(delivery, agents[i], van.bundle_value) }

  // Nobody gets more than they can pay for.
  claim every i, delivery in result.deliveries { 0 <= delivery.cash <= agents[i].balance }

  // Only a minimum may take a till above the limit.
  claim every i, delivery in result.deliveries {
    if cash_limit is some(limit) and delivery.bundles > agents[i].minimum {
      agents[i].cash.units + delivery.cash.units <= limit.units
    }
  }

  // Minimums come first, and a van that can't cover them is shared evenly.
  claim if result.deliveries.any(delivery => delivery.shortfall.van_empty > 0) {
    result.kept_back == 0
      and every delivery in result.deliveries { delivery.bundles == delivery.for_minimum }
  }

  // A village never goes without a promised bundle that it could pay for while another agent gets
  // more than they were promised.
  claim every i, delivery in result.deliveries {
    can_pay_for_more = delivery.cash.units + van.bundle_value.units <= agents[i].balance.units
    if delivery.bundles < agents[i].minimum and can_pay_for_more {
      every j, other in result.deliveries { other.bundles <= agents[j].minimum }
    }
  }

  claim is_even(result.minimums(), agents.map(agent => due(agent, van.bundle_value)))

  // Neither option changes how the minimums are shared.
  claim result.minimums() == deal(agents.map(agent => due(agent, van.bundle_value)), van.bundles)

  // Every other bundle is part of an award, and each award was the best one at the time.
  claim result.deliveries.map(delivery => delivery.bundles)
    == net_after(result.minimums(), wanted, result.awards)
  claim are_all_best(result.awards, agents, van.bundle_value, wanted, result.minimums())

  // Beyond a minimum, nobody is sold cash that does them no good.
  claim every i, delivery in result.deliveries {
    delivery.bundles == delivery.for_minimum
      or delivery.refused_after
        < agents[i].withdrawal_refusals(van.bundle_value, delivery.for_minimum)
  }

  // If deposits count, no cash beyond a minimum costs as many customers as it saves.
  claim every i, delivery in result.deliveries {
    if count_deposits and delivery.bundles != delivery.for_minimum {
      delivery.refused_after + delivery.deposits_refused_after
        < agents[i].all_refusals(van.bundle_value, delivery.for_minimum)
    }
  }

  // No cash is driven home that could have helped an agent with room for it.
  claim every i, delivery in result.deliveries {
    nothing_helps(agents[i], van.bundle_value, wanted, delivery.bundles, result.kept_back)
  }

  bundle = van.bundle_value
  dealt = deal(agents.map(agent => due(agent, bundle)), van.bundles)
  goal = Goal.deliver(DeliveryTerms { count_deposits, cash_limit })
  var given = copy dealt
  awards = choose_lots(agents, bundle, goal, van.bundles - dealt.sum(), edit given)
  deliveries = List.filled_by(agents.size, i => delivery_for(agents[i], bundle, given[i], dealt[i]))
  Plan { deliveries, kept_back: van.bundles - given.sum(), awards }
}

// Plans the deliveries with deposits counted, and then buys up to `collect` bundles of cash from
// agents who have no delivery and no minimum. They're chosen as awards are, and have to lower both
// an agent's total of refusals and their refused deposits. A `cash_limit` is for the deliveries
// alone.
pub fn plan_trip(agents: [Agent], van: Van, collect: Size, cash_limit: Amount? = none) -> Trip {
  claim terminates
  claim never panics except [replay.too_many_refusals]

  // Collecting never changes a delivery.
  claim result.plan == plan(agents, van, count_deposits: true, cash_limit: cash_limit)

  claim result.pickups.size == agents.size and result.allowed == collect
  claim every i, pickup in result.pickups {
    describes_pickup(pickup, agents[i], van.bundle_value, result.plan.deliveries[i].bundles)
  }

  // Nobody hands over more cash than they hold, and the van takes no more than it's allowed.
  claim every i, pickup in result.pickups { 0 <= pickup.cash <= agents[i].cash }
  claim result.collected() <= collect

  // Cash is never taken from an agent who gets some, or was promised some.
  claim every i, pickup in result.pickups {
    pickup.bundles == 0 or (result.plan.deliveries[i].bundles == 0 and agents[i].minimum == 0)
  }

  // A collection leaves its agent refusing fewer deposits, and fewer customers in all.
  claim every i, pickup in result.pickups {
    if pickup.bundles != 0 {
      pickup.deposits_refused_after < agents[i].deposit_refusals(van.bundle_value, 0)
        and pickup.refused_after + pickup.deposits_refused_after
          < agents[i].all_refusals(van.bundle_value, 0)
    }
  }

  // Nobody refuses more customers than they would with only the minimum that they got.
  claim every i, pickup in result.pickups {
    pickup.refused_after + pickup.deposits_refused_after
      <= agents[i].all_refusals(van.bundle_value, result.plan.deliveries[i].for_minimum)
  }

  // Every bundle collected is part of a collection, and each was the best one at the time.
  spec delivered = result.plan.deliveries.map(delivery => delivery.bundles)
  spec final_net = net_after(delivered, :collect, result.collections)
  claim every i, pickup in result.pickups { final_net.get(i) == delivered[i] - pickup.bundles }
  claim are_all_best(result.collections, agents, van.bundle_value, :collect, delivered)

  // No collection that would help is left out while there's room for it.
  claim every i, pickup in result.pickups {
    unused = collect - result.collected()
    nothing_helps(agents[i], van.bundle_value, :collect, delivered[i] - pickup.bundles, unused)
  }

  bundle = van.bundle_value
  made = plan(agents, van, count_deposits: true, cash_limit: cash_limit)
  given = made.deliveries.map(delivery => delivery.bundles)
  var net = copy given
  collections = choose_lots(agents, bundle, :collect, collect, edit net)
  pickups = List.filled_by(agents.size, i => pickup_for(agents[i], bundle, given[i], net[i]))
  Trip { plan: made, allowed: collect, pickups, collections }
}

// The tills that a plan for these agents takes above the limit, or further above it. If the plan
// was made with that limit, only a minimum can do so.
pub fn overfilled_tills(agents: [Agent], made: Plan, cash_limit: Amount?) -> List<Till> {
  require made.deliveries.size == agents.size

  // The van leaves no cash in an uninsured till that isn't listed.
  claim every i, delivery in made.deliveries {
    if cash_limit is some(limit) and delivery.bundles > 0 {
      agents[i].cash.units + delivery.cash.units <= limit.units
        or any till in result { till.agent == i }
    }
  }

  // There are no false alarms, and each till is listed once, in the agents' order.
  claim every till in result {
    0 <= till.agent < agents.size
      and made.deliveries[till.agent].bundles > 0
      and till.cash.units == agents[till.agent].cash.units + made.deliveries[till.agent].cash.units
      and cash_limit is some(limit)
      and till.cash > limit
  }

  claim every i in 1..result.size { result[i - 1].agent < result[i].agent }

  limit = cash_limit else return []
  var tills = List<Till>()
  for i, delivery in made.deliveries {
    cash = agents[i].cash + delivery.cash
    if delivery.bundles > 0 and cash > limit { tills.push(Till { agent: i, cash }) }
  }

  tills
}

// A limit that none of the deliveries would pass changes nothing.
pub proof fn ample_limit_changes_nothing(
  agents: [Agent],
  van: Van,
  count_deposits: Bool,
  limit: Amount,
) {
  claim if plan(agents, van, count_deposits) returns free {
    if plan(agents, van, count_deposits, limit) returns limited {
      if free.stays_within(limit, agents) { limited == free }
    }
  }

  if plan(agents, van, count_deposits) returns free
      and plan(agents, van, count_deposits, limit) returns limited
      and free.stays_within(limit, agents) {
    bundle = van.bundle_value
    start = free.minimums()
    goal = Goal.deliver(DeliveryTerms { count_deposits, cash_limit: limit })
    fitting_awards_stay_best(free.awards, agents, bundle, count_deposits, limit, start)
    complete_awards_agree(free.awards, limited.awards, agents, bundle, goal, start, van.bundles)
  }
}

spec fn Plan.stays_within(self, limit: Amount, agents: [Agent]) -> Bool {
  @deliveries.size == agents.size and every i, delivery in @deliveries {
    delivery.bundles == 0 or agents[i].cash.units + delivery.cash.units <= limit.units
  }
}

// As much of the agent's minimum as they can pay for.
fn due(agent: Agent, bundle: BundleValue) -> Int {
  claim 0 <= result <= agent.minimum and result * bundle.units <= agent.balance.units
  claim result == agent.minimum or (result + 1) * bundle.units > agent.balance.units

  min(agent.minimum, agent.affordable(bundle))
}

fn delivery_for(agent: Agent, bundle: BundleValue, bundles: Int, for_minimum: Int) -> Delivery {
  require 0 <= for_minimum <= bundles <= agent.affordable(bundle)

  before = agent.replay(bundle, 0)
  after = agent.replay(bundle, bundles)
  Delivery {
    agent: agent.name,
    bundles,
    cash: bundle * bundles,
    for_minimum,
    shortfall: Shortfall {
      cannot_pay: agent.minimum - due(agent, bundle),
      van_empty: due(agent, bundle) - for_minimum,
    },
    refused_before: before.withdrawals,
    refused_after: after.withdrawals,
    deposits_refused_before: before.deposits,
    deposits_refused_after: after.deposits,
  }
}

fn pickup_for(agent: Agent, bundle: BundleValue, given: Int, net: Int) -> Pickup {
  require agent.can_trade(bundle, net) and (net == given or (given == 0 and net < 0))

  after = agent.replay(bundle, net)
  Pickup {
    bundles: given - net,
    cash: bundle * (given - net),
    refused_after: after.withdrawals,
    deposits_refused_after: after.deposits,
  }
}

// The delivery's name and figures are the right ones for this agent and its number of bundles.
spec fn describes(delivery: Delivery, agent: Agent, bundle: BundleValue) -> Bool {
  Shortfall { cannot_pay, van_empty } = delivery.shortfall
  delivery.agent == agent.name
    and delivery.cash.units == delivery.bundles * bundle.units
    and 0 <= delivery.for_minimum <= delivery.bundles
    and cannot_pay == max(agent.minimum - agent.affordable(bundle), 0)
    and van_empty >= 0
    and delivery.for_minimum + cannot_pay + van_empty == agent.minimum
    and delivery.refused_before == agent.withdrawal_refusals(bundle, 0)
    and delivery.refused_after == agent.withdrawal_refusals(bundle, delivery.bundles)
    and delivery.deposits_refused_before == agent.deposit_refusals(bundle, 0)
    and delivery.deposits_refused_after == agent.deposit_refusals(bundle, delivery.bundles)
}

spec fn Plan.minimums(self) -> [Int] { @deliveries.map(delivery => delivery.for_minimum) }

// The pickup's figures are the right ones for this agent, who is `given` that many bundles.
spec fn describes_pickup(pickup: Pickup, agent: Agent, bundle: BundleValue, given: Int) -> Bool {
  pickup.bundles >= 0
    and pickup.cash.units == pickup.bundles * bundle.units
    and pickup.refused_after == agent.withdrawal_refusals(bundle, given - pickup.bundles)
    and pickup.deposits_refused_after == agent.deposit_refusals(bundle, given - pickup.bundles)
}

spec fn Trip.collected(self) -> Int { @pickups.sum(pickup => pickup.bundles) }
