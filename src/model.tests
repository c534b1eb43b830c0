// A slow model of planning, in whole units of money. It shares no code with the library, and caches
// nothing.
import random { Rng }
import ./replay { Agent, Money, Request }

// A negative request is a withdrawal.
pub data ModelAgent {
  name: Text,
  cash: Int,
  balance: Int,
  minimum: Size,
  days: List<List<Int>>,
  bundles: Int = 0,
  for_minimum: Int = 0,
  collected: Int = 0,
}

pub data ModelAward { agent: Int, bundles: Int, gain: Int }

pub data ModelPlan {
  agents: List<ModelAgent>,
  kept_back: Int,
  awards: List<ModelAward>,
  collections: List<ModelAward> = [],
}

pub const model_bundle = 10

fn ModelAgent.can_buy(self, more: Int) -> Bool { (@bundles + more) * model_bundle <= @balance }

// The requests that are turned away with `more` bundles than the agent has.
pub fn ModelAgent.turned_away(self, more: Int) -> List<Int> {
  top_up = (@bundles - @collected + more) * model_bundle
  var refused = List<Int>()
  for requests in @days {
    var cash = @cash + top_up, balance = @balance - top_up
    for change in requests {
      if cash + change < 0 or balance - change < 0 {
        refused.push(change)
      } else {
        cash += change
        balance -= change
      }
    }
  }

  refused
}

fn ModelAgent.withdrawals_with(self, more: Int) -> Int { @turned_away(more).count(x => x < 0) }
fn ModelAgent.deposits_with(self, more: Int) -> Int { @turned_away(more).count(x => x > 0) }

// The refusals of each kind, before the van comes and after it has left.
pub fn ModelAgent.withdrawals_before(self) -> Int { @withdrawals_with(@collected - @bundles) }
pub fn ModelAgent.withdrawals_after(self) -> Int { @withdrawals_with(0) }
pub fn ModelAgent.deposits_before(self) -> Int { @deposits_with(@collected - @bundles) }
pub fn ModelAgent.deposits_after(self) -> Int { @deposits_with(0) }

// How many of the minimum's bundles are beyond the balance.
pub fn ModelAgent.cannot_pay(self) -> Int {
  List.filled_by(@minimum, i => (i + 1) * model_bundle).count(cost => cost > @balance)
}

pub fn ModelAgent.van_empty(self) -> Int { @minimum - @for_minimum - @cannot_pay() }

// The cash in the till as the van leaves, with `more` bundles than the agent has.
pub fn ModelAgent.till_with(self, more: Int) -> Int { @cash + (@bundles + more) * model_bundle }

// What a lot would gain, or 0 if it doesn't fit or doesn't help.
fn ModelAgent.gain_from_buying(self, lot: Int, count_deposits: Bool, cash_limit: Int?) -> Int {
  if cash_limit is some(limit) and @till_with(lot) > limit { return 0 }
  if not @can_buy(lot) or @withdrawals_with(lot) >= @withdrawals_after() { return 0 }
  if not count_deposits { return @withdrawals_after() - @withdrawals_with(lot) }
  max(@turned_away(0).size - @turned_away(lot).size, 0)
}

pub fn model_plan(
  drawn: [ModelAgent],
  loaded: Int,
  count_deposits: Bool = false,
  cash_limit: Int? = none,
) -> ModelPlan {
  var agents = copy drawn, left = loaded, awards = List<ModelAward>()
  for _ in 0..loaded {
    for edit agent in agents {
      if left > 0 and agent.bundles < agent.minimum and agent.can_buy(1) {
        agent.bundles += 1
        agent.for_minimum += 1
        left -= 1
      }
    }
  }

  var lot = 1
  while lot <= left {
    gains = agents.map(agent => agent.gain_from_buying(lot, count_deposits, cash_limit))
    if gains.find_where(gain => gain > 0 and gain == gains.max()) is some(winner) {
      agents[winner].bundles += lot
      awards.push(ModelAward { agent: winner, bundles: lot, gain: gains[winner] })
      left -= lot
      lot = 1
    } else {
      lot += 1
    }
  }

  ModelPlan { agents, kept_back: left, awards }
}

// What collecting a lot would gain, or 0 if it isn't allowed or doesn't help.
fn ModelAgent.gain_from_selling(self, lot: Int) -> Int {
  if @bundles > 0 or @minimum > 0 or (@collected + lot) * model_bundle > @cash { return 0 }
  if @deposits_with(-lot) >= @deposits_after() { return 0 }
  max(@turned_away(0).size - @turned_away(-lot).size, 0)
}

pub fn model_trip(
  drawn: [ModelAgent],
  loaded: Int,
  allowed: Int,
  cash_limit: Int? = none,
) -> ModelPlan {
  var trip = model_plan(drawn, loaded, count_deposits: true, cash_limit: cash_limit), lot = 1
  while trip.agents.sum(agent => agent.collected) + lot <= allowed {
    gains = trip.agents.map(agent => agent.gain_from_selling(lot))
    if gains.find_where(gain => gain > 0 and gain == gains.max()) is some(winner) {
      trip.agents[winner].collected += lot
      trip.collections.push(ModelAward { agent: winner, bundles: lot, gain: gains[winner] })
      lot = 1
    } else {
      lot += 1
    }
  }

  trip
}

// Amounts are close to a bundle's value, so that ties, lots and empty balances are all common.
pub fn random_agent(edit rng: Rng, name: Str) -> ModelAgent {
  days = List.filled_by(rng.below(4), _ => List.filled_by(rng.below(9), _ => rng.below(45) - 30))
  minimum = if rng.below(3) == 0 { rng.below(5) } else { 0 }
  ModelAgent { name, cash: rng.below(20), balance: rng.below(90), minimum, days }
}

// Half of these are town kiosks, with much cash, little balance and mostly deposits.
pub fn random_agent_or_town(edit rng: Rng, name: Str) -> ModelAgent {
  agent = random_agent(edit rng, name)
  if rng.chance(0.5) { return agent }

  days = agent.days.map(changes => changes.map(change => -change))
  ModelAgent { ..agent, cash: agent.balance, balance: agent.cash, days }
}

// Returns what one of the model's units stands for, in hundredths.
pub fn random_unit(edit rng: Rng) -> Int {
  [1, 7, 100, 123_456, 10_000_000_000_000_000][rng.below(5)]
}

pub fn ModelAgent.as_agent(self, unit: Int) -> Agent {
  days = @days.map(changes => changes.map(change => Request {
    kind: if change < 0 { :withdrawal } else { :deposit },
    amount: Money.units(change.abs() * unit),
  }))

  cash = Money.units(@cash * unit)
  Agent { name: @name, cash, balance: Money.units(@balance * unit), minimum: @minimum, days }
}
