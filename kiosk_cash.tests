import random
import ./src/helpers { kiosk }
import ./src/model {
  ModelAgent, model_bundle, model_plan, model_trip, random_agent, random_agent_or_town, random_unit,
}

// Plans with bundles of 100, and returns each agent's bundles and the number kept back.
fn shares(agents: [Agent], bundles: Size, cash_limit: Amount? = none) -> (List<Int>, Int) {
  made = plan(agents, Van { bundles, bundle_value: 100 }, cash_limit: cash_limit)
  (made.deliveries.map(delivery => delivery.bundles), made.kept_back)
}

test "a quiet village's minimum comes before a busy town's gain" {
  agents = [kiosk(0, 900, [-50, -50, -50, -50]), kiosk(0, 900, [], minimum: 2)]
  expect shares(agents, 1) == ([0, 1], 0)
  expect shares(agents, 3) == ([1, 2], 0)
  expect shares(agents, 9) == ([2, 2], 5)
}

test "a gain is counted on top of the minimum, and so is its cost" {
  village = kiosk(0, 200, [-25, -25, -25, -25, -100, -100], minimum: 1)
  town = kiosk(0, 900, [-50, -50])
  expect shares([village, town], 2) == ([1, 1], 0)
  expect shares([village, town], 9) == ([2, 1], 6)
}

test "a delivery says how much of a minimum is missing, and why" {
  made = plan([kiosk(0, 350, [-60, -60, -160], minimum: 7)], Van { bundles: 2, bundle_value: 100 })
  expect made.deliveries == [
    Delivery {
      agent: "kiosk",
      bundles: 2,
      cash: 200,
      for_minimum: 2,
      shortfall: Shortfall { cannot_pay: 4, van_empty: 1 },
      refused_before: 3,
      refused_after: 1,
      deposits_refused_before: 0,
      deposits_refused_after: 0,
    },
  ]
}

test "a minimum that can't be paid for goes to others" {
  expect shares([kiosk(0, 0, [], minimum: 3), kiosk(0, 900, [-100])], 1) == ([0, 1], 0)
}

test "a minimum is delivered even if its replay is worse" {
  made = plan([kiosk(50, 100, [-150, -10, -10], minimum: 1)], Van { bundles: 1, bundle_value: 100 })
  expect made.deliveries[0] is Delivery { bundles: 1, refused_before: 1, refused_after: 2, .. }
}

test "a delivery counts the deposits that it costs, but they don't change the award" {
  made = plan([kiosk(0, 100, [-1, 40, 40])], Van { bundles: 1, bundle_value: 100 })
  expect made.deliveries[0] is Delivery {
    bundles: 1,
    refused_before: 1,
    refused_after: 0,
    deposits_refused_before: 0,
    deposits_refused_after: 2,
    ..,
  }
}

test "when deposits count, cash that would cost more of them is kept back, but not a minimum" {
  agents = [kiosk(0, 100, [-1, 40, 40]), kiosk(0, 100, [-1, 40, 40], minimum: 1)]
  made = plan(agents, Van { bundles: 2, bundle_value: 100 }, count_deposits: true)
  expect made.deliveries.map(delivery => delivery.bundles) == [0, 1]
  expect made.kept_back == 1
}

test "bundles that a till has no room for go to others, or are kept back" {
  agents = [kiosk(50, 900, [-50, -50, -50, -50, -50]), kiosk(0, 900, [-100])]
  expect shares(agents, 2, cash_limit: 250) == ([2, 0], 0)
  expect shares(agents, 2, cash_limit: 249.99) == ([1, 1], 0)
  expect shares(agents, 2, cash_limit: 100) == ([0, 1], 1)
  expect shares(agents, 2, cash_limit: 0) == ([0, 0], 2)
}

test "a minimum is delivered even above the cash limit, but nothing on top of it" {
  agents = [kiosk(0, 900, [-100]), kiosk(50, 900, [-100, -100, -100], minimum: 2)]
  expect shares(agents, 9) == ([1, 3], 5)
  expect shares(agents, 9, cash_limit: 200) == ([1, 2], 6)
  expect shares(agents, 2, cash_limit: 200) == ([0, 2], 0)
  expect shares(agents, 9, cash_limit: 0) == ([0, 2], 7)
}

test "an empty van, or no agents" {
  expect shares([kiosk(0, 900, [-50], minimum: 1)], 0) == ([0], 0)
  expect shares([], 4) == ([], 4)
}

fn expected_delivery(agent: ModelAgent, unit: Int) -> Delivery {
  Delivery {
    agent: agent.name,
    bundles: agent.bundles,
    cash: Money.units(agent.bundles * model_bundle * unit),
    for_minimum: agent.for_minimum,
    shortfall: Shortfall { cannot_pay: agent.cannot_pay(), van_empty: agent.van_empty() },
    refused_before: agent.withdrawals_before(),
    refused_after: agent.withdrawals_after(),
    deposits_refused_before: agent.deposits_before(),
    deposits_refused_after: agent.deposits_after(),
  }
}

fn as_amount(limit: Int?, unit: Int) -> Amount? { Money.units((try limit) * unit) }

test "plans agree with the model" (seed: u64) {
  count_deposits = each(false, true)
  var rng = random.new(seed)
  drawn = List.filled_by(rng.below(7), i => random_agent(edit rng, "kiosk {i}"))
  unit = random_unit(edit rng)
  agents = drawn.map(agent => agent.as_agent(unit))
  limit: Int? = if each(false, true) { rng.below(70) } else { none }

  for loaded in 0..20 {
    model = model_plan(drawn, loaded, count_deposits, limit)
    van = Van { bundles: loaded, bundle_value: Money.units(model_bundle * unit) }
    made = plan(agents, van, count_deposits, as_amount(limit, unit))
    expect made.kept_back == model.kept_back
    expect made.deliveries == model.agents.map(agent => expected_delivery(agent, unit))
    expect made.awards.map(each => (Int(each.agent), each.lot.bundles, each.lot.gain))
      == model.awards.map(each => (each.agent, each.bundles, each.gain))
  }
}

test "collected bundles go back to the depot, and not to an agent who needs them" {
  agents = [kiosk(0, 900, [-50]), kiosk(300, 0, [150])]
  trip = plan_trip(agents, Van { bundles: 0, bundle_value: 100 }, collect: 9)
  expect trip.plan.deliveries.map(delivery => delivery.bundles) == [0, 0]
  expect trip.plan.kept_back == 0
  expect trip.pickups == [
    Pickup { bundles: 0, cash: 0, refused_after: 1, deposits_refused_after: 0 },
    Pickup { bundles: 2, cash: 200, refused_after: 0, deposits_refused_after: 0 },
  ]
  expect trip.collections == [Award { agent: 1, lot: Lot { bundles: 2, gain: 1 } }]
}

test "trips agree with the model" (seed: u64) {
  var rng = random.new(seed)
  drawn = List.filled_by(rng.below(7), i => random_agent_or_town(edit rng, "kiosk {i}"))
  unit = random_unit(edit rng)
  agents = drawn.map(agent => agent.as_agent(unit))
  van = Van { bundles: rng.below(20), bundle_value: Money.units(model_bundle * unit) }
  limit: Int? = if each(false, true) { rng.below(70) } else { none }
  delivered = model_plan(drawn, van.bundles, count_deposits: true, cash_limit: limit)

  for allowed in 0..15 {
    model = model_trip(drawn, van.bundles, allowed, limit)
    trip = plan_trip(agents, van, allowed, as_amount(limit, unit))
    expect trip.plan.kept_back == delivered.kept_back
    expect trip.plan.deliveries == delivered.agents.map(agent => expected_delivery(agent, unit))
    expect trip.pickups == model.agents.map(agent => Pickup {
      bundles: agent.collected,
      cash: Money.units(agent.collected * model_bundle * unit),
      refused_after: agent.withdrawals_after(),
      deposits_refused_after: agent.deposits_after(),
    })

    expect trip.collections.map(each => (Int(each.agent), each.lot.bundles, each.lot.gain))
      == model.collections.map(each => (each.agent, each.bundles, each.gain))
  }
}

test "a cash limit that no delivery would pass changes nothing" (seed: u64) {
  var rng = random.new(seed)
  agents = List.filled_by(rng.below(7), _ => random_agent_or_town(edit rng, "kiosk").as_agent(100))
  van = Van { bundles: rng.below(20), bundle_value: Money.units(model_bundle * 100) }

  for count_deposits in [false, true] {
    made = plan(agents, van, count_deposits)
    var fullest: Money = 0
    for i, delivery in made.deliveries {
      if delivery.bundles > 0 { fullest = max(fullest, agents[i].cash + delivery.cash) }
    }

    expect plan(agents, van, count_deposits, fullest) == made
    if count_deposits {
      expect plan_trip(agents, van, 9, fullest) == plan_trip(agents, van, 9)
    }
  }
}
