// Choosing the lots to deliver after the minimums, or to collect. `net` has the bundles that have
// been delivered to each agent, less those that have been collected.
import ./lots {
  DeliveryTerms, Goal, Lot, fits, gain, helps, is_smallest_helpful, nothing_helps, smallest_helpful,
}
import ./replay { Agent, Amount, BundleValue }

// A lot that was chosen for delivery or collection. `agent` is a position in the list of agents.
pub data Award { agent: Size, lot: Lot }

// Moves the best lot toward the goal, again and again, until `most_bundles` have moved or no more
// would help anyone. Returns the lots in the order that they were chosen.
pub fn choose_lots(
  agents: [Agent],
  bundle: BundleValue,
  goal: Goal,
  most_bundles: Size,
  edit net: List<Int>,
) -> List<Award> {
  require net.size == agents.size
  require every i in 0..agents.size { agents[i].can_trade(bundle, net[i]) }
  claim net.size == agents.size and 0 <= moved(goal, (old net).sum(), net.sum()) <= most_bundles
  claim every i in 0..agents.size { agents[i].can_trade(bundle, net[i]) }
  claim net == net_after(old net, goal, result)
  claim are_all_best(result, agents, bundle, goal, old net)
  claim every i in 0..agents.size {
    is_worth_trading(agents[i], bundle, goal, (old net)[i], net[i])
  }

  claim every i in 0..agents.size {
    nothing_helps(
      agents[i],
      bundle,
      goal,
      net[i],
      most_bundles - moved(goal, (old net).sum(), net.sum()),
    )
  }

  var left: Int = most_bundles, chosen = List<Award>()

  // Replays are the slow part, so each agent's next lot is kept until they win it.
  var offers =
    List.filled_by(agents.size, i => smallest_helpful(agents[i], bundle, goal, net[i], left))
  loop {
    invariant left >= 0 and moved(goal, (old net).sum(), net.sum()) + left == most_bundles
    invariant every i in 0..agents.size { agents[i].can_trade(bundle, net[i]) }

    invariant every i in 0..agents.size {
      is_smallest_helpful(offers[i], agents[i], bundle, goal, net[i], left)
    }

    best = best_offer(offers, left) else break
    winner = best.agent
    net[winner] += goal.signed(best.lot.bundles)
    left -= best.lot.bundles
    offers[winner] = smallest_helpful(agents[winner], bundle, goal, net[winner], left)
    chosen.push(best)
  }

  chosen
}

// Of the lots that still fit in what's `left`, picks the smallest, then the one with the greatest
// gain, and then the first.
fn best_offer(offers: [Lot?], left: Int) -> Award? {
  claim leads(result, offers, offers.size, left)

  var best: Award? = none
  for agent, offer in offers {
    lot = offer else continue
    if lot.bundles > left { continue }
    if best is some(leader) and not beats(lot, leader.lot) { continue }
    best = Award { agent, lot }
  }

  best
}

fn beats(lot: Lot, other: Lot) -> Bool {
  lot.bundles < other.bundles or (lot.bundles == other.bundles and lot.gain > other.gain)
}

// `best` is the best of the first `count` offers that fit, or none if none of them do.
spec fn leads(best: Award?, offers: [Lot?], count: Int, left: Int) -> Bool {
  leader = best else return every i in 0..count {
    if offers[i] is some(lot) { lot.bundles > left }
  }

  leader.agent < count
    and offers[leader.agent] == leader.lot
    and leader.lot.bundles <= left
    and every i in 0..count {
      if offers[i] is some(lot) {
        beats(leader.lot, lot) or (lot == leader.lot and i >= leader.agent)
      }
    }
}

// The bundles that were delivered, or collected, in going from `before` to `after`.
pub spec fn moved(goal: Goal, before: Int, after: Int) -> Int {
  if goal is :collect { before - after } else { after - before }
}

// Any bundles that have moved since `before` help the agent, taken all together.
pub spec fn is_worth_trading(
  agent: Agent,
  bundle: BundleValue,
  goal: Goal,
  before: Int,
  after: Int,
) -> Bool {
  bundles = moved(goal, before, after)
  bundles == 0 or (bundles > 0 and helps(agent, bundle, goal, before, bundles))
}

// The award helps its agent by as much as it says. Fewer bundles would help nobody, the same
// number would help nobody more, and nobody listed earlier ties with it.
pub spec fn is_best(
  award: Award,
  agents: [Agent],
  bundle: BundleValue,
  goal: Goal,
  net: [Int],
) -> Bool {
  Award { agent: winner, lot } = award
  net.size == agents.size
    and winner < agents.size
    and lot.bundles >= 1
    and helps(agents[winner], bundle, goal, net[winner], lot.bundles)
    and lot.gain == gain(agents[winner], bundle, goal, net[winner], lot.bundles)
    and every rival in 0..agents.size {
      nothing_helps(agents[rival], bundle, goal, net[rival], lot.bundles - 1)
        and if helps(agents[rival], bundle, goal, net[rival], lot.bundles) {
          rival_gain = gain(agents[rival], bundle, goal, net[rival], lot.bundles)
          rival_gain < lot.gain or (rival_gain == lot.gain and rival >= winner)
        }
    }
}

// Each award was the best one at the time, given the awards before it.
pub spec fn are_all_best(
  awards: [Award],
  agents: [Agent],
  bundle: BundleValue,
  goal: Goal,
  start: [Int],
) -> Bool {
  last = awards.last() else return true
  earlier = awards[..awards.size - 1]
  are_all_best(earlier, agents, bundle, goal, start)
    and is_best(last, agents, bundle, goal, net_after(start, goal, earlier))
}

pub spec fn net_after(start: [Int], goal: Goal, awards: [Award]) -> [Int] {
  last = awards.last() else return start
  before = net_after(start, goal, awards[..awards.size - 1])
  had = before.get(last.agent) else return before
  before.with_item_at(
    last.agent,
    had + if goal is :collect { -last.lot.bundles } else { last.lot.bundles },
  )
}

// Each award was the best one at the time, and no more of the `loaded` bundles would help anyone.
spec fn is_complete(
  awards: [Award],
  agents: [Agent],
  bundle: BundleValue,
  goal: Goal,
  start: [Int],
  loaded: Int,
) -> Bool {
  net = net_after(start, goal, awards)
  are_all_best(awards, agents, bundle, goal, start)
    and net.size == agents.size
    and net.sum() <= loaded
    and every i in 0..agents.size {
      nothing_helps(agents[i], bundle, goal, net[i], loaded - net.sum())
    }
}

// The rules leave no choice of awards.
pub proof fn complete_awards_agree(
  a: [Award],
  b: [Award],
  agents: [Agent],
  bundle: BundleValue,
  goal: Goal,
  start: [Int],
  loaded: Int,
) {
  require goal is :deliver(_)
  require is_complete(a, agents, bundle, goal, start, loaded)
  require is_complete(b, agents, bundle, goal, start, loaded)
  claim a == b

  if a.size <= b.size {
    best_awards_begin_alike(a, b, agents, bundle, goal, start)
  } else {
    best_awards_begin_alike(b, a, agents, bundle, goal, start)
  }
}

// The shorter list is the start of the longer, whose next award is paid for by the bundles between.
proof fn best_awards_begin_alike(
  short: [Award],
  long: [Award],
  agents: [Agent],
  bundle: BundleValue,
  goal: Goal,
  start: [Int],
) {
  require goal is :deliver(_) and short.size <= long.size
  require are_all_best(short, agents, bundle, goal, start)
  require are_all_best(long, agents, bundle, goal, start)
  claim short == long[..short.size]
  claim if long.get(short.size) is some(next) {
    net = net_after(start, goal, short)
    is_best(next, agents, bundle, goal, net)
      and net.sum() + next.lot.bundles <= net_after(start, goal, long).sum()
  }

  if short.size < long.size {
    best_awards_begin_alike(short, long[..long.size - 1], agents, bundle, goal, start)
  } else if not long.is_empty() {
    best_awards_begin_alike(
      short[..short.size - 1],
      long[..long.size - 1],
      agents,
      bundle,
      goal,
      start,
    )
  }
}

// A cash limit only takes rivals away, so awards that all fit under it are still the best.
pub proof fn fitting_awards_stay_best(
  awards: [Award],
  agents: [Agent],
  bundle: BundleValue,
  count_deposits: Bool,
  cash_limit: Amount,
  start: [Int],
) {
  spec free = Goal.deliver(DeliveryTerms { count_deposits })
  spec limited = Goal.deliver(DeliveryTerms { count_deposits, cash_limit })
  spec net = net_after(start, free, awards)

  require start.size == agents.size and net.size == agents.size
  require are_all_best(awards, agents, bundle, free, start)
  require every i in 0..agents.size {
    net[i] <= start[i] or fits(agents[i], bundle, cash_limit, net[i])
  }

  claim net_after(start, limited, awards) == net
  claim every i in 0..agents.size { net[i] >= start[i] }
  claim are_all_best(awards, agents, bundle, limited, start)

  if awards.last() is some(last) {
    earlier = awards[..awards.size - 1]
    fitting_awards_stay_best(earlier, agents, bundle, count_deposits, cash_limit, start)
    prove net[last.agent] > start[last.agent]
  }
}
