// What more cash would do for one agent, who has been given `held` bundles so far.
import ./replay { Agent, BundleValue }

// Bundles that are given together, and the number of refused withdrawals that they prevent.
pub data Lot { bundles: Int, gain: Int }

// Finds the fewest further bundles, out of those `left`, that would help the agent. That's usually
// one, but a withdrawal that's larger than a bundle can take several.
pub fn smallest_helpful(agent: Agent, bundle: BundleValue, held: Int, left: Int) -> Lot? {
  require 0 <= held <= agent.affordable(bundle)
  claim is_smallest_helpful(result, agent, bundle, held, left)

  refused = agent.replay(bundle, held).withdrawals
  if refused == 0 { return none }

  for bundles in 1..=min(left, agent.affordable(bundle) - held) {
    prevented = refused - agent.replay(bundle, held + bundles).withdrawals
    if prevented > 0 { return Lot { bundles, gain: prevented } }
  }

  none
}

pub spec fn gain(agent: Agent, bundle: BundleValue, held: Int, more: Int) -> Int {
  agent.refusals(bundle, held) - agent.refusals(bundle, held + more)
}

// The agent can pay for `more` bundles, and would refuse fewer withdrawals with them.
pub spec fn helps(agent: Agent, bundle: BundleValue, held: Int, more: Int) -> Bool {
  held + more <= agent.affordable(bundle) and gain(agent, bundle, held, more) > 0
}

pub spec fn nothing_helps(agent: Agent, bundle: BundleValue, held: Int, up_to: Int) -> Bool {
  every more in 1..=up_to { not helps(agent, bundle, held, more) }
}

// This stays true as `left` falls, so a lot needn't be found again until `held` changes.
pub spec fn is_smallest_helpful(
  found: Lot?,
  agent: Agent,
  bundle: BundleValue,
  held: Int,
  left: Int,
) -> Bool {
  lot = found else return nothing_helps(agent, bundle, held, left)
  lot.bundles >= 1
    and lot.gain == gain(agent, bundle, held, lot.bundles)
    and helps(agent, bundle, held, lot.bundles)
    and nothing_helps(agent, bundle, held, lot.bundles - 1)
}
