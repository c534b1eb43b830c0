// An agent's kiosk, and the replay of its past days with a top-up or a collection.

pub type Money = Decimal(2)

// The upper limit is only there so that cash and a balance can be added without overflow.
pub type Amount = Money where 0 <= it <= 10_000_000_000_000_000
pub type BundleValue = Amount where it >= 0.01

pub type Kind = withdrawal | deposit
pub data Request { kind: Kind, amount: Amount }

// What customers asked for in one day, served or not, in the order that they came.
pub type Day = List<Request>

pub data Agent {
  name: Text,
  cash: Amount,
  balance: Amount,    // electronic money, which pays for bundles and for customers' deposits
  minimum: Size = 0,  // bundles promised whatever the replay shows, as for a remote village
  days: List<Day> = [],
}

// The customers that a replay turns away.
pub data Refused { withdrawals: Int, deposits: Int }

pub fn Refused.total(self) -> Int { @withdrawals.checked_add(@deposits) else too_many_refusals() }

// The most bundles that the agent's balance can pay for.
pub fn Agent.affordable(self, bundle: BundleValue) -> Int {
  claim result >= 0
  claim result * bundle.units <= @balance.units < (result + 1) * bundle.units

  @balance.units / bundle.units
}

// The most bundles that the till has room for on top of its present cash. It's negative if that
// cash is above the limit.
pub fn Agent.room_under(self, bundle: BundleValue, cash_limit: Amount) -> Int {
  claim result * bundle.units <= cash_limit.units - @cash.units < (result + 1) * bundle.units

  (cash_limit.units - @cash.units).floor_div(bundle.units)
}

// The whole bundles that the agent's present cash would make.
pub fn Agent.bundles_in_till(self, bundle: BundleValue) -> Int {
  claim result >= 0
  claim result * bundle.units <= @cash.units < (result + 1) * bundle.units

  @cash.units / bundle.units
}

// The agent could buy that many bundles or, if it's negative, hand them over.
pub fn Agent.can_trade(self, bundle: BundleValue, bundles: Int) -> Bool {
  -@bundles_in_till(bundle) <= bundles <= @affordable(bundle)
}

// How many requests the agent would refuse if they bought `bundles` and then had each past day
// over again. A negative number is handed over instead. Every day starts from the same till.
//
// More cash can mean more refusals, since it may let one large withdrawal empty the till.
pub fn Agent.replay(self, bundle: BundleValue, bundles: Int) -> Refused {
  require @can_trade(bundle, bundles)
  claim result.withdrawals == @withdrawal_refusals(bundle, bundles)
  claim result.deposits == @deposit_refusals(bundle, bundles)

  top_up = bundle * bundles
  var withdrawals = 0, deposits = 0
  for day in @days {
    that_day = replay_day(@cash + top_up, @balance - top_up, day)
    withdrawals = withdrawals.checked_add(that_day.withdrawals) else too_many_refusals()
    deposits = deposits.checked_add(that_day.deposits) else too_many_refusals()
  }

  Refused { withdrawals, deposits }
}

// No memory could hold that many requests, but the prover doesn't know that. This has a name so
// that a claim can allow this one panic and no other.
pub fn too_many_refusals() -> never { panic("an agent has 2^63 or more refused requests") }

// A request is served in full or not at all.
fn replay_day(opening_cash: Money, opening_balance: Money, day: [Request]) -> Refused {
  require opening_cash >= 0 and opening_balance >= 0
  spec funds = opening_cash.units + opening_balance.units
  claim result.withdrawals == withdrawals_refused_in(opening_cash.units, funds, day)
  claim result.deposits == deposits_refused_in(opening_cash.units, funds, day)

  var cash = opening_cash, balance = opening_balance, withdrawals = 0, deposits = 0
  for at, request in day {
    invariant cash >= 0 and balance >= 0 and cash.units + balance.units == funds
    invariant cash.units == cash_after(opening_cash.units, funds, day[..at])

    amount = request.amount
    match request.kind {
      :withdrawal if amount <= cash => (cash, balance) = (cash - amount, balance + amount)
      :withdrawal => withdrawals += 1
      :deposit if amount <= balance => (cash, balance) = (cash + amount, balance - amount)
      :deposit => deposits += 1
    }
  }

  Refused { withdrawals, deposits }
}

// How far a figure can go down, and up, with the same customers served.
internal data Leeway { down: Int, up: Int }

// The leeway in `bundles`, within which a replay needn't be made again.
internal fn Agent.leeway(self, bundle: BundleValue, bundles: Int) -> Leeway {
  require @can_trade(bundle, bundles)
  claim 0 <= result.down <= 1 << 61 and 0 <= result.up <= 1 << 61
  claim every other in bundles - result.down..=bundles + result.up {
    @withdrawal_refusals(bundle, other) == @withdrawal_refusals(bundle, bundles)
      and @deposit_refusals(bundle, other) == @deposit_refusals(bundle, bundles)
  }

  opening = @cash.units + bundles * bundle.units
  funds = @cash.units + @balance.units
  var down = opening, up = funds - opening
  for at, day in @days {
    invariant 0 <= down <= opening and 0 <= up <= funds - opening
    invariant every other in opening - down..=opening + up {
      every past in @days[..at] { refuses_alike(opening, other, funds, past) }
    }

    that_day = day_leeway(opening, funds, day)
    (down, up) = (min(down, that_day.down), min(up, that_day.up))
  }

  prove every other in bundles - down / bundle.units..=bundles + up / bundle.units {
    @withdrawal_refusals(bundle, other) == @withdrawal_refusals(bundle, bundles)
      and @deposit_refusals(bundle, other) == @deposit_refusals(bundle, bundles)
  } by {
    totals_alike(opening, @cash.units + other * bundle.units, funds, @days)
  }

  Leeway { down: down / bundle.units, up: up / bundle.units }
}

// The leeway in a day's opening cash, in hundredths.
fn day_leeway(opening: Int, funds: Int, day: [Request]) -> Leeway {
  require 0 <= opening <= funds <= 1 << 61
  claim result.down >= 0 and result.up >= 0
  claim every other in opening - result.down..=opening + result.up {
    refuses_alike(opening, other, funds, day)
  }

  var cash = opening, down = opening, up = funds - opening
  for at, request in day {
    invariant cash == cash_after(opening, funds, day[..at])
      and 0 <= down <= cash
      and 0 <= up <= funds - cash
    invariant every other in opening - down..=opening + up {
      cash_after(other, funds, day[..at]) == cash + other - opening
        and refuses_alike(opening, other, funds, day[..at])
    }

    after = cash
      + if request.kind is :deposit { request.amount.units } else { -request.amount.units }
    if after < 0 {
      up = min(up, -after - 1)
    } else if after > funds {
      down = min(down, after - funds - 1)
    } else {
      (cash, down, up) = (after, min(down, after), min(up, funds - after))
    }
  }

  Leeway { down, up }
}

spec fn refuses_alike(opening: Int, other: Int, funds: Int, day: [Request]) -> Bool {
  withdrawals_refused_in(other, funds, day) == withdrawals_refused_in(opening, funds, day)
    and deposits_refused_in(other, funds, day) == deposits_refused_in(opening, funds, day)
}

proof fn totals_alike(opening: Int, other: Int, funds: Int, days: [Day]) {
  require every day in days { refuses_alike(opening, other, funds, day) }
  claim days.sum(day => withdrawals_refused_in(other, funds, day))
    == days.sum(day => withdrawals_refused_in(opening, funds, day))
  claim days.sum(day => deposits_refused_in(other, funds, day))
    == days.sum(day => deposits_refused_in(opening, funds, day))

  if not days.is_empty() { totals_alike(opening, other, funds, days[..days.size - 1]) }
}

// The withdrawals that `replay` refuses, for claims. Amounts here are in hundredths.
pub spec fn Agent.withdrawal_refusals(self, bundle: BundleValue, bundles: Int) -> Int {
  claim result >= 0

  opening = @cash.units + bundles * bundle.units
  @days.sum(day => withdrawals_refused_in(opening, @cash.units + @balance.units, day))
}

// The deposits that it refuses.
pub spec fn Agent.deposit_refusals(self, bundle: BundleValue, bundles: Int) -> Int {
  claim result >= 0

  opening = @cash.units + bundles * bundle.units
  @days.sum(day => deposits_refused_in(opening, @cash.units + @balance.units, day))
}

pub spec fn Agent.all_refusals(self, bundle: BundleValue, bundles: Int) -> Int {
  @withdrawal_refusals(bundle, bundles) + @deposit_refusals(bundle, bundles)
}

// Callers' own claims may use this older name, so it stays. It counts only withdrawals.
pub spec fn Agent.refusals(self, bundle: BundleValue, bundles: Int) -> Int {
  claim result >= 0

  @withdrawal_refusals(bundle, bundles)
}

// A withdrawal is refused if it's for more than the cash that the earlier customers left.
spec fn withdrawals_refused_in(opening: Int, funds: Int, day: [Request]) -> Int {
  claim 0 <= result <= day.size

  last = day.last() else return 0
  earlier = day[..day.size - 1]
  is_refused = last.kind is :withdrawal and last.amount.units > cash_after(opening, funds, earlier)
  withdrawals_refused_in(opening, funds, earlier) + if is_refused { 1 } else { 0 }
}

// A deposit is refused if it's for more than the balance, which is the funds that aren't in cash.
spec fn deposits_refused_in(opening: Int, funds: Int, day: [Request]) -> Int {
  claim 0 <= result <= day.size

  last = day.last() else return 0
  earlier = day[..day.size - 1]
  balance = funds - cash_after(opening, funds, earlier)
  is_refused = last.kind is :deposit and last.amount.units > balance
  deposits_refused_in(opening, funds, earlier) + if is_refused { 1 } else { 0 }
}

// Serving a customer only swaps cash for electronic money, so the cash stays between nothing and
// all of the agent's funds. A request that would take it outside those changes nothing.
spec fn cash_after(opening: Int, funds: Int, day: [Request]) -> Int {
  // A kiosk never hands out cash, or electronic money, that it doesn't have.
  claim if 0 <= opening <= funds { 0 <= result <= funds }

  last = day.last() else return opening
  before = cash_after(opening, funds, day[..day.size - 1])
  after = before + if last.kind is :deposit { last.amount.units } else { -last.amount.units }
  if 0 <= after <= funds { after } else { before }
}
