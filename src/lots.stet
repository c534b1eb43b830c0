// What more cash, or less, would do for one agent. `net` is the bundles that have been delivered to
// them so far, less those that have been collected.
import ./replay { Agent, Amount, BundleValue, Refused }

pub type Goal =
  | deliver(DeliveryTerms)  // fewer refused withdrawals
  | collect                 // fewer refused deposits, and fewer refusals in all

pub data DeliveryTerms {
  count_deposits: Bool = false,  // whether there also have to be fewer refusals in all
  cash_limit: Amount? = none,    // the most that a till may be filled to
}

// Bundles that are given or collected together, and the number of refusals that they prevent.
pub data Lot { bundles: Int, gain: Int }

// Finds the fewest further bundles, out of those `left`, that would help the agent. That's usually
// one, but a request that's larger than a bundle can take several.
pub fn smallest_helpful(
  agent: Agent,
  bundle: BundleValue,
  goal: Goal,
  net: Int,
  left: Int,
) -> Lot? {
  require agent.can_trade(bundle, net)
  claim is_smallest_helpful(result, agent, bundle, goal, net, left)

  before = agent.replay(bundle, net)
  if goal.targeted(before) == 0 { return none }

  most = min(left, largest_lot(agent, bundle, goal, net))
  var bundles = 1, previous = before
  while bundles <= most {
    invariant bundles >= 1 and nothing_helps(agent, bundle, goal, net, bundles - 1)

    tried = net + goal.signed(bundles)
    after = agent.replay(bundle, tried)
    prevented = goal.counted(before) - goal.counted(after)
    if prevented > 0 and goal.targeted(after) < goal.targeted(before) {
      return Lot { bundles, gain: prevented }
    }

    // A rich agent may have thousands of lots in a row that change nothing. Finding where they end
    // costs as much as a replay, so it waits for the first of them.
    if after == previous {
      leeway = agent.leeway(bundle, tried)
      bundles += if goal is :collect { leeway.down } else { leeway.up }
    }

    previous = after
    bundles += 1
  }

  none
}

// The most further bundles that the agent may be given, or may hand over.
fn largest_lot(agent: Agent, bundle: BundleValue, goal: Goal, net: Int) -> Int {
  require agent.can_trade(bundle, net)

  match goal {
    :deliver(terms) => room_to_deliver(agent, bundle, terms.cash_limit, delivered: net)
    :collect if net > 0 or agent.minimum > 0 => 0
    :collect => agent.bundles_in_till(bundle) + net
  }
}

// This is negative if the till is already above the cash limit.
fn room_to_deliver(agent: Agent, bundle: BundleValue, cash_limit: Amount?, delivered: Int) -> Int {
  limit = cash_limit else return agent.affordable(bundle) - delivered
  min(agent.affordable(bundle), agent.room_under(bundle, limit)) - delivered
}

// What moving that many bundles adds to `net`.
pub fn Goal.signed(self, bundles: Int) -> Int {
  require bundles >= 0

  if self is :collect { -bundles } else { bundles }
}

// The refusals that a lot has to lower, whatever its gain.
fn Goal.targeted(self, refused: Refused) -> Int {
  if self is :collect { refused.deposits } else { refused.withdrawals }
}

// The refusals that a gain is measured in.
fn Goal.counted(self, refused: Refused) -> Int {
  match self {
    :deliver(terms) => if terms.count_deposits { refused.total() } else { refused.withdrawals }
    :collect => refused.total()
  }
}

pub spec fn gain(agent: Agent, bundle: BundleValue, goal: Goal, net: Int, more: Int) -> Int {
  match goal {
    :deliver(terms) if terms.count_deposits =>
      agent.all_refusals(bundle, net) - agent.all_refusals(bundle, net + more)
    :deliver(_) =>
      agent.withdrawal_refusals(bundle, net) - agent.withdrawal_refusals(bundle, net + more)
    :collect => agent.all_refusals(bundle, net) - agent.all_refusals(bundle, net - more)
  }
}

// The agent may trade `more` bundles, and would gain by it. A delivery also has to fit in their
// till and lower their refused withdrawals, and a collection has to lower their refused deposits.
pub spec fn helps(agent: Agent, bundle: BundleValue, goal: Goal, net: Int, more: Int) -> Bool {
  gain(agent, bundle, goal, net, more) > 0 and match goal {
    :deliver(terms) => net + more <= agent.affordable(bundle)
      and fits(agent, bundle, terms.cash_limit, net + more)
      and agent.withdrawal_refusals(bundle, net + more) < agent.withdrawal_refusals(bundle, net)
    :collect => net <= 0
      and agent.minimum == 0
      and more - net <= agent.bundles_in_till(bundle)
      and agent.deposit_refusals(bundle, net - more) < agent.deposit_refusals(bundle, net)
  }
}

// With that many bundles, the till isn't above the cash limit, if there is one.
pub spec fn fits(agent: Agent, bundle: BundleValue, cash_limit: Amount?, bundles: Int) -> Bool {
  if cash_limit is some(limit) { agent.cash.units + bundles * bundle.units <= limit.units }
}

pub spec fn nothing_helps(
  agent: Agent,
  bundle: BundleValue,
  goal: Goal,
  net: Int,
  up_to: Int,
) -> Bool {
  every more in 1..=up_to { not helps(agent, bundle, goal, net, more) }
}

// This stays true as `left` falls, so a lot needn't be found again until `net` changes.
pub spec fn is_smallest_helpful(
  found: Lot?,
  agent: Agent,
  bundle: BundleValue,
  goal: Goal,
  net: Int,
  left: Int,
) -> Bool {
  lot = found else return nothing_helps(agent, bundle, goal, net, left)
  lot.bundles >= 1
    and lot.gain == gain(agent, bundle, goal, net, lot.bundles)
    and helps(agent, bundle, goal, net, lot.bundles)
    and nothing_helps(agent, bundle, goal, net, lot.bundles - 1)
}
