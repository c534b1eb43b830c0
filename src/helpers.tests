import ./replay { Agent, Amount, Day, Money, Request }

// Makes a day from its changes to the till, so that -50 is a withdrawal and 50 is a deposit.
pub fn day(changes: [Int]) -> Day {
  changes.map(change => Request {
    kind: if change < 0 { :withdrawal } else { :deposit },
    amount: Money.units(change.abs() * 100),
  })
}

// An agent with one past day.
pub fn kiosk(cash: Amount, balance: Amount, changes: [Int], minimum: Size = 0) -> Agent {
  Agent { name: "kiosk", cash, balance, minimum, days: [day(changes)] }
}
