// What more cash would do for one agent, who has been given `held` bundles so far.
import ./replay { Agent, BundleValue, Refused }

pub type Goal =
  | deliver_for_withdrawals  // fewer refused withdrawals, whatever happens to deposits
  | deliver_for_all          // fewer refused withdrawals, and fewer refusals in all

// Bundles that are given together, and the number of refusals that they prevent.
pub data Lot { bundles: Int, gain: Int }

// Finds the fewest further bundles, out of those `left`, that would help the agent. That's usually
// one, but a withdrawal that's larger than a bundle can take several.
pub fn smallest_helpful(
  agent: Agent,
  bundle: BundleValue,
  goal: Goal,
  held: Int,
  left: Int,
) -> Lot? {
  require 0 <= held <= agent.affordable(bundle)
  claim is_smallest_helpful(result, agent, bundle, goal, held, left)

  before = agent.replay(bundle, held)
  if before.withdrawals == 0 { return none }

  for bundles in 1..=min(left, agent.affordable(bundle) - held) {
    after = agent.replay(bundle, held + bundles)
    prevented = goal.counted(before) - goal.counted(after)
    if prevented > 0 and after.withdrawals < before.withdrawals {
      return Lot { bundles, gain: prevented }
    }
  }

  none
}

// The refusals that a gain is measured in.
fn Goal.counted(self, refused: Refused) -> Int {
  if self is :deliver_for_withdrawals { refused.withdrawals } else { refused.total() }
}

pub spec fn gain(agent: Agent, bundle: BundleValue, goal: Goal, held: Int, more: Int) -> Int {
  match goal {
    :deliver_for_withdrawals => agent.refusals(bundle, held) - agent.refusals(bundle, held + more)
    :deliver_for_all => agent.all_refusals(bundle, held) - agent.all_refusals(bundle, held + more)
  }
}

// The agent can pay for `more` bundles, would gain by them, and would refuse fewer withdrawals.
pub spec fn helps(agent: Agent, bundle: BundleValue, goal: Goal, held: Int, more: Int) -> Bool {
  held + more <= agent.affordable(bundle)
    and gain(agent, bundle, goal, held, more) > 0
    and agent.refusals(bundle, held + more) < agent.refusals(bundle, held)
}

pub spec fn nothing_helps(
  agent: Agent,
  bundle: BundleValue,
  goal: Goal,
  held: Int,
  up_to: Int,
) -> Bool {
  every more in 1..=up_to { not helps(agent, bundle, goal, held, more) }
}

// This stays true as `left` falls, so a lot needn't be found again until `held` changes.
pub spec fn is_smallest_helpful(
  found: Lot?,
  agent: Agent,
  bundle: BundleValue,
  goal: Goal,
  held: Int,
  left: Int,
) -> Bool {
  lot = found else return nothing_helps(agent, bundle, goal, held, left)
  lot.bundles >= 1
    and lot.gain == gain(agent, bundle, goal, held, lot.bundles)
    and helps(agent, bundle, goal, held, lot.bundles)
    and nothing_helps(agent, bundle, goal, held, lot.bundles - 1)
}
