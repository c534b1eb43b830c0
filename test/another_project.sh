#!/bin/sh
# Another project can add this one as a package, and do all that the command does.
set -e
project=$(cd "$(dirname "$0")/.." && pwd)

stet new caller tool empty
cd caller
stet add "$project" distributor/kiosk_cash
cp "$project"/sample/*.csv src/

cat > src/main.stet <<'END'
import distributor/kiosk_cash { Van }
import distributor/kiosk_cash/report
import distributor/kiosk_cash/sheets

const agents_sheet: Str = embed "agents.csv"
const requests_sheet: Str = embed "requests.csv"

fn main() {
  agents = sheets.with_history(sheets.read_agents(agents_sheet), requests_sheet)
  plan = kiosk_cash.plan(agents, Van { bundles: 7, bundle_value: 10_000 })
  Console.print(report.delivery_list(plan).trim_end())
}
END
stet run src/main.stet > list
diff "$project/sample/plan.txt" list
