// What more cash, or less, would do for one agent. `held` is the bundles that they've been given so
// far, and is negative if bundles have been collected from them.
import ./replay { Agent, Amount, BundleValue, Refused }

// A goal of delivering holds the limit on the cash in a till, if there is one.
pub type Goal =
  | deliver_for_withdrawals(Amount?)  // fewer refused withdrawals, whatever happens to deposits
  | deliver_for_all(Amount?)          // fewer refused withdrawals, and fewer refusals in all
  | collect                           // fewer refused deposits, and fewer refusals in all

// Bundles that are given or collected together, and the number of refusals that they prevent.
pub data Lot { bundles: Int, gain: Int }

// Finds the fewest further bundles, out of those `left`, that would help the agent. That's usually
// one, but a request that's larger than a bundle can take several.
pub fn smallest_helpful(
  agent: Agent,
  bundle: BundleValue,
  goal: Goal,
  held: Int,
  left: Int,
) -> Lot? {
  require agent.can_trade(bundle, held)
  claim is_smallest_helpful(result, agent, bundle, goal, held, left)

  before = agent.replay(bundle, held)
  if goal.targeted(before) == 0 { return none }

  most = min(left, room(agent, bundle, goal, held))
  var bundles = 1, previous = before
  while bundles <= most {
    invariant bundles >= 1 and nothing_helps(agent, bundle, goal, held, bundles - 1)

    tried = held + goal.signed(bundles)
    after = agent.replay(bundle, tried)
    prevented = goal.counted(before) - goal.counted(after)
    if prevented > 0 and goal.targeted(after) < goal.targeted(before) {
      return Lot { bundles, gain: prevented }
    }

    // A rich agent may have thousands of lots in a row that change nothing. Finding where they end
    // costs as much as a replay, so it waits for the first of them.
    if after == previous {
      leeway = agent.leeway(bundle, tried)
      bundles += if goal is :collect { leeway.down } else { leeway.up }
    }

    previous = after
    bundles += 1
  }

  none
}

// The most further bundles that the agent may be given, or may hand over. It's negative if the till
// is already above the cash limit.
fn room(agent: Agent, bundle: BundleValue, goal: Goal, held: Int) -> Int {
  require agent.can_trade(bundle, held)

  if goal.cash_limit() is some(limit) {
    return min(agent.affordable(bundle), agent.room_under(bundle, limit)) - held
  }

  if goal is not :collect { return agent.affordable(bundle) - held }
  if held > 0 or agent.minimum > 0 { 0 } else { agent.bundles_in_till(bundle) + held }
}

fn Goal.cash_limit(self) -> Amount? {
  match self {
    :deliver_for_withdrawals(limit) | :deliver_for_all(limit) => limit
    :collect => none
  }
}

// What moving that many bundles adds to `held`.
pub fn Goal.signed(self, bundles: Int) -> Int {
  require bundles >= 0

  if self is :collect { -bundles } else { bundles }
}

// The refusals that a lot has to lower, whatever its gain.
fn Goal.targeted(self, refused: Refused) -> Int {
  if self is :collect { refused.deposits } else { refused.withdrawals }
}

// The refusals that a gain is measured in.
fn Goal.counted(self, refused: Refused) -> Int {
  if self is :deliver_for_withdrawals(_) { refused.withdrawals } else { refused.total() }
}

pub spec fn delivering(count_deposits: Bool, cash_limit: Amount?) -> Goal {
  if count_deposits { :deliver_for_all(cash_limit) } else { :deliver_for_withdrawals(cash_limit) }
}

pub spec fn gain(agent: Agent, bundle: BundleValue, goal: Goal, held: Int, more: Int) -> Int {
  match goal {
    :deliver_for_withdrawals(_) =>
      agent.withdrawal_refusals(bundle, held) - agent.withdrawal_refusals(bundle, held + more)
    :deliver_for_all(_) =>
      agent.all_refusals(bundle, held) - agent.all_refusals(bundle, held + more)
    :collect => agent.all_refusals(bundle, held) - agent.all_refusals(bundle, held - more)
  }
}

// The agent may trade `more` bundles, and would gain by it. A delivery also has to fit in their
// till and lower their refused withdrawals, and a collection has to lower their refused deposits.
pub spec fn helps(agent: Agent, bundle: BundleValue, goal: Goal, held: Int, more: Int) -> Bool {
  gain(agent, bundle, goal, held, more) > 0
    and if goal is :collect {
      held <= 0
        and agent.minimum == 0
        and more - held <= agent.bundles_in_till(bundle)
        and agent.deposit_refusals(bundle, held - more) < agent.deposit_refusals(bundle, held)
    } else {
      held + more <= agent.affordable(bundle)
        and fits(agent, bundle, goal, held + more)
        and agent.withdrawal_refusals(bundle, held + more) < agent.withdrawal_refusals(bundle, held)
    }
}

// With that many bundles, the till isn't above the goal's cash limit.
pub spec fn fits(agent: Agent, bundle: BundleValue, goal: Goal, bundles: Int) -> Bool {
  if goal is :deliver_for_withdrawals(some(limit)) | :deliver_for_all(some(limit)) {
    agent.cash.units + bundles * bundle.units <= limit.units
  }
}

pub spec fn nothing_helps(
  agent: Agent,
  bundle: BundleValue,
  goal: Goal,
  held: Int,
  up_to: Int,
) -> Bool {
  every more in 1..=up_to { not helps(agent, bundle, goal, held, more) }
}

// This stays true as `left` falls, so a lot needn't be found again until `held` changes.
pub spec fn is_smallest_helpful(
  found: Lot?,
  agent: Agent,
  bundle: BundleValue,
  goal: Goal,
  held: Int,
  left: Int,
) -> Bool {
  lot = found else return nothing_helps(agent, bundle, goal, held, left)
  lot.bundles >= 1
    and lot.gain == gain(agent, bundle, goal, held, lot.bundles)
    and helps(agent, bundle, goal, held, lot.bundles)
    and nothing_helps(agent, bundle, goal, held, lot.bundles - 1)
}
