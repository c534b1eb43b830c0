import ./src/helpers { kiosk }
import ./kiosk_cash { Van }
import ./src/replay { Agent }

fn planned(agents: [Agent], bundles: Size) -> Plan {
  kiosk_cash.plan(agents, Van { bundles, bundle_value: 1000 })
}

test "the list shows every agent, and why a minimum fell short" {
  made = planned([kiosk(0, 3000, [-900], minimum: 7), kiosk(0, 3000, [-1, -1])], 2)
  expect delivery_list(made) == """
    Agent  Bundles      Cash  Withdrawals refused  After  Deposits refused  After  Minimum
    kiosk        2  2,000.00                    1      0                 0      0  7, 4 short (can't pay), 1 short (van empty)
    kiosk        0      0.00                    2      2                 0      0

    Bundles: 2 delivered, 0 kept back.
    Withdrawals refused in the replay: 3 before, 2 after.
    Deposits refused in the replay: 0 before, 0 after.

    """
  expect explanation(made) == "Nothing was awarded beyond the minimums.\n"
}

// Drawn agents seldom have a minimum that does harm.
test "the list doesn't hide that a minimum leaves more refusals" {
  expect delivery_list(planned([kiosk(500, 1000, [-1500, -10, -10], minimum: 1)], 1)) == """
    Agent  Bundles      Cash  Withdrawals refused  After  Deposits refused  After  Minimum
    kiosk        1  1,000.00                    1      2                 0      0  1

    Bundles: 1 delivered, 0 kept back.
    Withdrawals refused in the replay: 1 before, 2 after.
    Deposits refused in the replay: 0 before, 0 after.
    kiosk would refuse more customers in all: 1 before, 2 after.

    """
}

test "those who would refuse more in all are named in the list's order, and nobody else" {
  zoe = Agent { ..kiosk(0, 1000, [-1, 5, 5]), name: "Zoe" }
  even = Agent { ..kiosk(0, 1000, [-1, 5]), name: "Even" }
  ada = Agent { ..kiosk(0, 1000, [-1, -1, 5, 5, 5, 5, 2000]), name: "Ada" }
  expect delivery_list(planned([zoe, even, ada], 3)).lines()[7..] == [
    "Deposits refused in the replay: 1 before, 8 after.",
    "Zoe would refuse more customers in all: 1 before, 2 after.",
    "Ada would refuse more customers in all: 3 before, 5 after.",
  ]
}

test "the explanation lists the awards in order" {
  ada = Agent { ..kiosk(0, 9000, [-2500]), name: "Ada" }
  bo = Agent { ..kiosk(0, 9000, [-1, -1]), name: "Bo" }
  expect explanation(planned([ada, bo], 9)) == """
    Award  Agent  Bundles  Refusals prevented
        1  Bo           1                   2
        2  Ada          3                   1

    """
}

test "a name can't add a line to the list" {
  made = planned([Agent { name: "Ada\nBo  9", cash: 0, balance: 0 }], 1)
  expect not delivery_list(made).contains("\nBo")
}

test "a name can't add a line below the totals" {
  list = delivery_list(planned([Agent { ..kiosk(0, 1000, [-1, 5, 5]), name: "Ada\nBo" }], 1))
  expect list.lines().last()
    == "Ada\u{fffd}Bo would refuse more customers in all: 1 before, 2 after."
}

test "a trip's list adds the collections, and still names a minimum that does harm" {
  hill = Agent { ..kiosk(0, 1000, [-1, 5, 5], minimum: 1), name: "Hill" }
  town = Agent { ..kiosk(2000, 0, [1500, -1]), name: "Town" }
  trip = kiosk_cash.plan_trip([hill, town], Van { bundles: 1, bundle_value: 1000 }, collect: 1000)
  expect trip_list(trip) == """
    Agent  Bundles      Cash  Collect  Collected cash  Withdrawals refused  After  Deposits refused  After  Minimum
    Hill         1  1,000.00        0            0.00                    1      0                 0      2  1
    Town         0      0.00        2        2,000.00                    0      0                 1      0

    Bundles: 1 delivered, 0 kept back.
    Bundles collected: 2 of 1000 allowed.
    Withdrawals refused in the replay: 1 before, 0 after.
    Deposits refused in the replay: 1 before, 2 after.
    Hill would refuse more customers in all: 1 before, 2 after.

    """
  expect trip_explanation(trip) == """
    Nothing was awarded beyond the minimums.

    Collection  Agent  Bundles  Refusals prevented
             1  Town         2                   1

    """
}
