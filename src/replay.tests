import ./helpers { day, kiosk }

test "a balance pays for whole bundles only" {
  expect kiosk(500, 0, []).affordable(100) == 0
  expect kiosk(0, 299.99, []).affordable(100) == 2
  expect kiosk(0, 300, []).affordable(100) == 3
}

test "the order of customers decides who is refused" {
  expect kiosk(0, 500, [100, -100]).replay(100, 0).withdrawals == 0
  expect kiosk(0, 500, [-100, 100]).replay(100, 0).withdrawals == 1
}

test "a refused withdrawal leaves the cash for the next customer" {
  expect kiosk(100, 0, [-101, -100]).replay(100, 0).withdrawals == 1
}

test "a deposit brings in cash only if the balance covers it" {
  expect kiosk(0, 100, [100, -100]).replay(100, 0).withdrawals == 0
  expect kiosk(0, 99.99, [100, -50]).replay(100, 0).withdrawals == 1
}

test "a withdrawal earns the balance for a later deposit" {
  expect kiosk(100, 0, [-100, 100, -100]).replay(100, 0).withdrawals == 0
}

test "a top-up spends balance that a deposit needed" {
  agent = kiosk(0, 200, [200, -150])
  expect [0, 1, 2].map(bundles => agent.replay(100, bundles).withdrawals) == [0, 1, 0]
}

test "a top-up can let one large withdrawal empty the till" {
  agent = kiosk(50, 500, [-150, -10, -10, -10])
  expect [0, 1, 2].map(bundles => agent.replay(100, bundles).withdrawals) == [1, 3, 0]
}

test "a deposit is refused if it's for more than the balance that's left" {
  expect kiosk(0, 100, [100]).replay(100, 0) == Refused { withdrawals: 0, deposits: 0 }
  expect kiosk(0, 99.99, [100, 99]).replay(100, 0) == Refused { withdrawals: 0, deposits: 1 }
  expect kiosk(50, 0, [50, -51, -50, 50, 1]).replay(100, 0)
    == Refused { withdrawals: 1, deposits: 2 }
}

test "each bundle leaves less balance for deposits, on every day" {
  agent = Agent { name: "Ada", cash: 0, balance: 200, days: [day([100, 100]), day([100])] }
  expect [0, 1, 2].map(bundles => agent.replay(100, bundles).deposits) == [0, 1, 3]
}

test "a collection turns cash into balance, and may take all of it" {
  agent = Agent { name: "Ada", cash: 200, balance: 0, days: [day([100, 100]), day([-1])] }
  expect agent.replay(100, -1) == Refused { withdrawals: 0, deposits: 1 }
  expect agent.replay(100, -2) == Refused { withdrawals: 1, deposits: 0 }
  expect kiosk(199.99, 0, []).bundles_in_till(100) == 1
}

test "each day starts from the present till" {
  agent = Agent { name: "Ada", cash: 100, balance: 100, days: [day([-100]), day([-100, -100])] }
  expect agent.replay(100, 0).withdrawals == 1
  expect agent.replay(100, 1).withdrawals == 0
}

test "an agent with no history refuses nobody" {
  expect Agent { name: "Ada", cash: 0, balance: 0 }.replay(100, 0).withdrawals == 0
}

test "the largest amounts don't overflow" {
  most = 10_000_000_000_000_000
  amount: Amount = 10_000_000_000_000_000
  agent = kiosk(amount, amount, [most, -most, -most, -most, most, most])
  expect agent.replay(amount, 1).withdrawals == 1
  expect agent.replay(0.01, agent.affordable(0.01)).withdrawals == 1
  expect agent.replay(0.01, -agent.bundles_in_till(0.01)).withdrawals == 2
}

test "a leeway ends just before a customer would be treated differently" {
  expect kiosk(900, 900, [-1200]).leeway(100, 0) == Leeway { down: 9, up: 2 }
  expect kiosk(900, 900, [1200]).leeway(100, 0) == Leeway { down: 2, up: 9 }
  expect kiosk(900, 900, [-600, 1100]).leeway(100, 1) == Leeway { down: 4, up: 3 }
}
