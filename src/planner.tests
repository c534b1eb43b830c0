import random
import ./helpers { day, kiosk }

// Plans with bundles of 100, and returns each agent's bundles and the number kept back.
fn shares(agents: [Agent], bundles: Size) -> (List<Int>, Int) {
  made = plan(agents, Van { bundles, bundle_value: 100 })
  (made.deliveries.map(delivery => delivery.bundles), made.kept_back)
}

test "a quiet village's minimum comes before a busy town's gain" {
  agents = [kiosk(0, 900, [-50, -50, -50, -50]), kiosk(0, 900, [], minimum: 2)]
  expect shares(agents, 1) == ([0, 1], 0)
  expect shares(agents, 3) == ([1, 2], 0)
  expect shares(agents, 9) == ([2, 2], 5)
}

test "a gain is counted on top of the minimum, and so is its cost" {
  village = kiosk(0, 200, [-25, -25, -25, -25, -100, -100], minimum: 1)
  town = kiosk(0, 900, [-50, -50])
  expect shares([village, town], 2) == ([1, 1], 0)
  expect shares([village, town], 9) == ([2, 1], 6)
}

test "a delivery says how much of a minimum is missing, and why" {
  made = plan([kiosk(0, 350, [-60, -60, -160], minimum: 7)], Van { bundles: 2, bundle_value: 100 })
  expect made.deliveries == [
    Delivery {
      agent: "kiosk",
      bundles: 2,
      cash: 200,
      for_minimum: 2,
      shortfall: Shortfall { cannot_pay: 4, van_empty: 1 },
      refused_before: 3,
      refused_after: 1,
    },
  ]
}

test "a minimum that can't be paid for goes to others" {
  expect shares([kiosk(0, 0, [], minimum: 3), kiosk(0, 900, [-100])], 1) == ([0, 1], 0)
}

test "a minimum is delivered even if its replay is worse" {
  made = plan([kiosk(50, 100, [-150, -10, -10], minimum: 1)], Van { bundles: 1, bundle_value: 100 })
  expect made.deliveries[0] is Delivery { bundles: 1, refused_before: 1, refused_after: 2, .. }
}

test "an empty van, or no agents" {
  expect shares([kiosk(0, 900, [-50], minimum: 1)], 0) == ([0], 0)
  expect shares([], 4) == ([], 4)
}

// A slow model, in whole units of money, that shares no code with the library and caches nothing.
// As in `day`, a negative request is a withdrawal.
data ModelAgent { cash: Int, balance: Int, minimum: Size, days: List<List<Int>>, bundles: Int = 0 }

const model_bundle = 10

fn ModelAgent.can_buy(self, more: Int) -> Bool { (@bundles + more) * model_bundle <= @balance }

fn ModelAgent.refused_with(self, more: Int) -> Int {
  top_up = (@bundles + more) * model_bundle
  var refused = 0
  for requests in @days {
    var cash = @cash + top_up, balance = @balance - top_up
    for change in requests {
      if cash + change < 0 {
        refused += 1
      } else if balance - change >= 0 {
        cash += change
        balance -= change
      }
    }
  }

  refused
}

// Sets each agent's bundles, and returns the number kept back.
fn model_plan(edit agents: List<ModelAgent>, loaded: Int) -> Int {
  var left = loaded
  for _ in 0..loaded {
    for edit agent in agents {
      if left > 0 and agent.bundles < agent.minimum and agent.can_buy(1) {
        agent.bundles += 1
        left -= 1
      }
    }
  }

  var lot = 1
  while lot <= left {
    gains = agents.map(agent => {
      if agent.can_buy(lot) { agent.refused_with(0) - agent.refused_with(lot) } else { 0 }
    })

    if gains.find_where(gain => gain > 0 and gain == gains.max()) is some(winner) {
      agents[winner].bundles += lot
      left -= lot
      lot = 1
    } else {
      lot += 1
    }
  }

  left
}

// Amounts are close to a bundle's value, so that ties, lots and empty balances are all common.
fn random_agent(edit rng: random.Rng) -> ModelAgent {
  days = List.filled_by(rng.below(4), _ => List.filled_by(rng.below(9), _ => rng.below(45) - 30))
  minimum = if rng.below(3) == 0 { rng.below(5) } else { 0 }
  ModelAgent { cash: rng.below(20), balance: rng.below(90), minimum, days }
}

test "plans agree with the model" (seed: u64) {
  var rng = random.new(seed)
  drawn = List.filled_by(rng.below(7), _ => random_agent(edit rng))
  agents = drawn.map(agent => Agent {
    name: "kiosk",
    cash: Money.units(agent.cash * 100),
    balance: Money.units(agent.balance * 100),
    minimum: agent.minimum,
    days: agent.days.map(requests => day(requests)),
  })

  for loaded in 0..20 {
    var model = copy drawn
    kept_back = model_plan(edit model, loaded)
    made = plan(agents, Van { bundles: loaded, bundle_value: Money.units(model_bundle * 100) })
    expect made.kept_back == kept_back
    expect made.deliveries.map(delivery => (delivery.bundles, delivery.refused_after))
      == model.map(agent => (agent.bundles, agent.refused_with(0)))
  }
}
