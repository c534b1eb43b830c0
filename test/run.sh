#!/bin/sh
# Runs the built program, $PROGRAM, on a large district: 1,000 agents and 900,000 requests.
set -e

# Every agent has 30 withdrawals of 100 a day, so each of their first three bundles of 1,000
# prevents 300 refusals in the 30 days. The last 100 agents have a minimum of four.
awk 'BEGIN {
  print "agent,cash,balance,minimum"
  for (agent = 1; agent <= 1000; agent++) print "kiosk " agent ",0,50000," (agent > 900 ? 4 : 0)
}' > agents.csv
awk 'BEGIN {
  print "agent,date,time,kind,amount"
  for (day = 30; day >= 1; day--)
    for (minute = 30; minute >= 1; minute--)
      for (agent = 1; agent <= 1000; agent++)
        printf "kiosk %d,2026-12-%02d,09:%02d,withdrawal,100\n", agent, day, minute
}' > requests.csv

"$PROGRAM" agents.csv requests.csv --bundles 5000 --bundle-value 1000 > list
tail -n 3 list > totals
diff - totals <<END
Bundles: 3100 delivered, 1900 kept back.
Withdrawals refused in the replay: 900000 before, 0 after.
Deposits refused in the replay: 0 before, 0 after.
END

# A cash limit of 2,500 leaves room for two bundles, but the minimums are delivered, and flagged.
"$PROGRAM" agents.csv requests.csv --bundles 5000 --bundle-value 1000 --cash-limit 2500 \
  > limited 2> message
tail -n 103 limited | head -n 3 > totals
diff - totals <<END
Bundles: 2200 delivered, 2800 kept back.
Withdrawals refused in the replay: 900000 before, 270000 after.
Deposits refused in the replay: 0 before, 0 after.
END
test "$(grep -c "minimum takes their cash to 4,000.00, above --cash-limit" message)" = 100
test "$(tail -n 100 limited | grep -c "takes their cash to 4,000.00, above the cash limit")" = 100

# The same requests with ids, and then a third of them again, give the same list.
awk 'NR == 1 { print $0 ",id"; next } { print $0 ",T" NR }' requests.csv > with_ids.csv
tail -n 300000 with_ids.csv | cat with_ids.csv - > overlapping.csv
"$PROGRAM" agents.csv overlapping.csv --bundles 5000 --bundle-value 1000 2> message | diff list -
echo "kiosk-cash: overlapping.csv: warning: left out 300,000 repeated rows" | diff - message

# The same days as deposits, at kiosks that have 50,000 bundles in the till and no balance. Each also
# has a deposit that no collection could cover. Those with a minimum can't pay, and keep their cash.
sed 's/,0,50000,/,50000000,0,/' agents.csv > towns.csv
sed 's/withdrawal/deposit/' requests.csv > deposits.csv
awk -F, 'NR > 1 { print $1 ",2026-12-01,10:00,deposit,99000000" }' towns.csv >> deposits.csv
"$PROGRAM" towns.csv deposits.csv --bundles 5000 --bundle-value 1000 --collect 100000000 > trip
tail -n 4 trip > totals
diff - totals <<END
Bundles: 0 delivered, 5000 kept back.
Bundles collected: 2700 of 100000000 allowed.
Withdrawals refused in the replay: 0 before, 0 after.
Deposits refused in the replay: 901000 before, 91000 after.
END
