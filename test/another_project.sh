#!/bin/sh
# Another project can add this one as a package, and do all that the command does.
set -e
project=$(cd "$(dirname "$0")/.." && pwd)

stet new caller tool empty
cd caller
stet add "$project" distributor/kiosk_cash
cp "$project"/sample/*.csv src/

cat > src/main.stet <<'END'
import distributor/kiosk_cash { Van }
import distributor/kiosk_cash/report
import distributor/kiosk_cash/sheets

const agents_sheet: Str = embed "agents.csv"
const requests_sheet: Str = embed "requests.csv"

fn main() {
  agents = sheets.with_history(sheets.read_agents(agents_sheet), requests_sheet)
  plan = kiosk_cash.plan(agents, Van { bundles: 7, bundle_value: 10_000 })
  Console.print(report.delivery_list(plan).trim_end())
}
END
stet run src/main.stet > list
diff "$project/sample/plan.txt" list

# A caller may list every field of a plan or a delivery, and may ask for either option.
cat > src/main.stet <<'END'
import distributor/kiosk_cash { Agent, Day, Delivery, Plan, Request, Van }

fn main() {
  monday: Day = [Request { kind: :deposit, amount: 1500 }]
  agents = [Agent { name: "Town", cash: 5000, balance: 0, days: [monday] }]
  van = Van { bundles: 3, bundle_value: 1000 }
  Plan { deliveries, kept_back, awards: _ } = kiosk_cash.plan(agents, van, count_deposits: true)
  Delivery {
    agent, bundles, cash: _, for_minimum: _, shortfall: _, refused_before: _, refused_after: _,
    deposits_refused_before: _, deposits_refused_after: _,
  } = deliveries[0]

  trip = kiosk_cash.plan_trip(agents, van, collect: 4)
  Console.print("{agent} {bundles} {kept_back} {trip.pickups[0].cash} {trip.collections.size}")
}
END
stet run src/main.stet > figures
echo "Town 0 3 2000.00 1" | diff - figures

# A caller may set a cash limit, or leave it out of a function that it stores.
cat > src/main.stet <<'END'
import distributor/kiosk_cash { Agent, Day, Request, Trip, Van }

data Planner { trip: fn([Agent], Van, Size) -> Trip }

fn main() {
  monday: Day = List.filled(3, Request { kind: :withdrawal, amount: 1000 })
  agents = [Agent { name: "Ada", cash: 0, balance: 9000, days: [monday] }]
  van = Van { bundles: 3, bundle_value: 1000 }
  plan = kiosk_cash.plan(agents, van, cash_limit: 2000)
  trip = kiosk_cash.plan_trip(agents, van, collect: 4, cash_limit: 1999.99)
  planner = Planner { trip: kiosk_cash.plan_trip }
  unlimited = planner.trip(agents, van, 4)
  Console.print("{plan.kept_back} {trip.plan.kept_back} {unlimited.plan.kept_back}")
}
END
stet run src/main.stet > figures
echo "1 2 0" | diff - figures

# A caller may still list every field of a history, and can find what the command warns of.
cat > src/main.stet <<'END'
import distributor/kiosk_cash { Van }
import distributor/kiosk_cash/report
import distributor/kiosk_cash/sheets { History }

fn main() {
  listed = sheets.read_agents_sheet("agent,cash,balance,minimum,note\nHill,5,9,1,\"a\nb\"")
  requests = "agent,date,kind,amount\nHill,2027-01-04,deposit,1"
  History { agents, repeats } = sheets.read_history(listed.agents, requests)
  date_count = sheets.read_requests_sheet(agents, requests).date_count
  Console.print("{listed.multiline_rows} {repeats} {date_count} {sheets.has_ids(requests)}")

  plan = kiosk_cash.plan(agents, Van { bundles: 1, bundle_value: 2 }, cash_limit: 6)
  tills = kiosk_cash.overfilled_tills(agents, plan, 6)
  Console.print(report.overfilled_notes(plan, tills).trim_end())
}
END
stet run src/main.stet > figures
diff - figures <<END
[2] 0 1 false
Hill's minimum takes their cash to 7.00, above the cash limit.
END

# A caller's own claims may count refused withdrawals by either name.
cat > src/main.stet <<'END'
import distributor/kiosk_cash { Agent }

fn refused_now(agent: Agent) -> Int {
  claim result == agent.withdrawal_refusals(100, 0)
  claim result == agent.refusals(100, 0)

  agent.replay(100, 0).withdrawals
}

fn main() { Console.print("{refused_now(Agent { name: "Ada", cash: 0, balance: 0 })}") }
END
stet prove
