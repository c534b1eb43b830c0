import ./helpers { day, kiosk }

const for_withdrawals = Goal.deliver(DeliveryTerms {})
const for_all = Goal.deliver(DeliveryTerms { count_deposits: true })

test "one bundle is enough if it helps, and its gain depends on what's held already" {
  agent = kiosk(0, 1000, [-50, -50, -50])
  expect smallest_helpful(agent, 100, for_withdrawals, net: 0, left: 9)
    == Lot { bundles: 1, gain: 2 }
  expect smallest_helpful(agent, 100, for_withdrawals, net: 1, left: 9)
    == Lot { bundles: 1, gain: 1 }
  expect smallest_helpful(agent, 100, for_withdrawals, net: 2, left: 9) is none
}

test "a large withdrawal takes a lot, which both the van and the balance have to cover" {
  expect smallest_helpful(kiosk(0, 300, [-250]), 100, for_withdrawals, net: 0, left: 3)
    == Lot { bundles: 3, gain: 1 }
  expect smallest_helpful(kiosk(0, 300, [-250]), 100, for_withdrawals, net: 0, left: 2) is none
  expect smallest_helpful(kiosk(0, 299.99, [-250]), 100, for_withdrawals, net: 0, left: 3) is none
}

test "a lot reaches past a bundle that would do harm alone" {
  agent = kiosk(50, 500, [-150, -10, -10, -10])
  expect smallest_helpful(agent, 100, for_withdrawals, net: 0, left: 1) is none
  expect smallest_helpful(agent, 100, for_withdrawals, net: 0, left: 2)
    == Lot { bundles: 2, gain: 1 }
}

test "when deposits count, a gain is less the deposits that it costs" {
  agent = Agent { ..kiosk(0, 100, []), days: [day([-30, -30, -30]), day([40, 40])] }
  expect smallest_helpful(agent, 100, for_all, net: 0, left: 9) == Lot { bundles: 1, gain: 1 }
}

test "when deposits count, a lot has to lower both the total and the refused withdrawals" {
  breaks_even = Agent { ..kiosk(0, 100, []), days: [day([-50]), day([40])] }
  expect smallest_helpful(breaks_even, 100, for_all, net: 0, left: 9) is none

  // The bundle turns away one large deposit, which leaves the balance for two small ones.
  saves_deposits = kiosk(0, 150, [150, 20, 20, -999])
  expect [0, 1].map(bundles => saves_deposits.replay(100, bundles).total()) == [3, 2]
  expect smallest_helpful(saves_deposits, 100, for_all, net: 0, left: 9) is none
}

fn for_all_under(cash_limit: Amount) -> Goal {
  :deliver(DeliveryTerms { count_deposits: true, cash_limit })
}

test "all of a lot has to fit under the cash limit, on top of what's held already" {
  agent = kiosk(50, 900, [-350])
  net = each(0, 1, 2)
  expect smallest_helpful(agent, 100, for_all_under(350), net, left: 9)
    == Lot { bundles: 3 - net, gain: 1 }
  expect smallest_helpful(agent, 100, for_all_under(each(349.99, 50, 0)), net, left: 9) is none
}

test "a collection is judged from what's been collected so far, and has to be in the till" {
  agent = kiosk(399.99, 0, [50, 50, 200, 100])
  expect smallest_helpful(agent, 100, :collect, net: 0, left: 9) == Lot { bundles: 1, gain: 2 }
  expect smallest_helpful(agent, 100, :collect, net: -1, left: 9) == Lot { bundles: 1, gain: 1 }
  expect smallest_helpful(agent, 100, :collect, net: -2, left: 9) is none
}

test "nothing is collected from an agent who has a delivery or a minimum" {
  expect smallest_helpful(kiosk(500, 100, [50]), 100, :collect, net: 1, left: 9) is none
  expect smallest_helpful(kiosk(500, 0, [50], minimum: 1), 100, :collect, net: 0, left: 9) is none
}

test "a collection that only saves withdrawals doesn't help" {
  agent = kiosk(150, 0, [-150, -20, -20, 999])
  expect [0, -1].map(bundles => agent.replay(100, bundles).total()) == [3, 2]
  expect smallest_helpful(agent, 100, :collect, net: 0, left: 9) is none
}

test "a lot is found beyond a trillion that change nothing" {
  trillion = 1_000_000_000_000
  rich = kiosk(1_000_000_000_000, 1_000_000_000_000, [])
  for (goal, change) in [(for_all, -2 * trillion), (Goal.collect, 2 * trillion)] {
    agent = Agent { ..rich, days: [day([change])] }
    expect smallest_helpful(agent, 1, goal, net: 0, left: trillion)
      == Lot { bundles: trillion, gain: 1 }
    expect smallest_helpful(agent, 1, goal, net: 0, left: trillion - 1) is none
  }
}
