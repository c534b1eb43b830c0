# Cash for Agent Kiosks

This program helps a distributor share a van's banknotes among mobile money agents. An agent pays
out cash for withdrawals and takes it in for deposits, so a kiosk can run dry and have to refuse
customers. The program replays each agent's past days to see where more cash would have prevented
the most refused withdrawals, and prints a delivery list. It's a library written in Stet, with a
small command.

## A first run

The van carries cash in **bundles**, which all have the same value and are never split. An agent pays
for bundles from their **balance**, the electronic money that they also need for taking deposits. A
**minimum** is a number of bundles that an agent, such as a remote village, is promised whatever the
replay shows.

You need two sheets, saved as CSV. The first lists the agents, with the cash and balance that each has
now. This is [sample/agents.csv](sample/agents.csv), in which only Hill Village has a minimum:

    agent,cash,balance,minimum
    Market Gate,2000,60000,
    Bus Stage,1000,14500.50,
    Cattle Yard,0,45000,
    School Road,3000,30000,
    Hill Village,500,12000,2

The second lists what customers asked for on past days, including the requests that were refused.
These are a few rows of [sample/requests.csv](sample/requests.csv):

    agent,date,time,kind,amount
    Market Gate,2027-01-04,07:40,withdrawal,3000
    Market Gate,2027-01-04,17:45,deposit,18000
    Hill Village,2027-01-05,11:15,withdrawal,400

To plan for a van that holds seven bundles of 10,000, run these commands in this folder:

    stet build
    tmp/main sample/agents.csv sample/requests.csv --bundles 7 --bundle-value 10000

The second command prints a warning on standard error, and then the list:

    kiosk-cash: sample/requests.csv: warning: there's no id column, so any repeated rows count twice
    Agent         Bundles       Cash  Withdrawals refused  After  Deposits refused  After  Minimum
    Market Gate         2  20,000.00                    6      0                 0      0
    Bus Stage           1  10,000.00                    4      1                 0      0
    Cattle Yard         2  20,000.00                    1      0                 0      0
    School Road         0       0.00                    0      0                 0      0
    Hill Village        1  10,000.00                    1      0                 0      0  2, 1 short (can't pay)

    Bundles: 6 delivered, 1 kept back.
    Withdrawals refused in the replay: 12 before, 1 after.
    Deposits refused in the replay: 0 before, 0 after.

The warning does no harm here, since the sample has no repeated rows.

`Bundles` and `Cash` say what to deliver. Each count of refusals is given without the delivery, and
then under `After` with it, so Market Gate's two bundles would have served all six customers that it
refused. Hill Village is promised two bundles, but can pay for only one. One bundle is kept back,
since it would help nobody who can pay for it.

## How the bundles are shared

The minimums are met first, as far as each agent can pay and the van can cover. A minimum is delivered
even if the replay shows that it does harm.

Each further bundle is awarded to the agent who gains most from it, and a tie goes to the agent who is
listed first. A gain is the fall in refused withdrawals over all the past days. Each day is replayed
afresh from the present cash and balance, with the delivery, one customer at a time.

If no single bundle helps anyone, the program tries a **lot** of two, then of three, and so on. A
single bundle that helps always goes first, even where a lot would gain more for each bundle, so a
better plan may exist.

A delivery leaves less balance for deposits, so it can cost more deposits than it saves withdrawals.
Each agent whose two counts together would rise, even through a minimum, gets a line below the totals,
such as `Ada would refuse more customers in all: 1 before, 3 after.`

[NOTES.md](NOTES.md) has the finer rules.

## The sheets

The two files are CSV, with these headings in any order. Other columns are ignored, but no two may
have the same heading. Amounts have up to two decimal places and no marks between thousands. Names
are matched without regard to case.

| File | Column | Meaning |
|-|-|-|
| agents | `agent` | a name that no other agent has |
| | `cash`, `balance` | the present cash and electronic balance |
| | `minimum` | bundles to deliver whatever the replay shows, or empty for none |
| requests | `agent` | a name from the first file |
| | `date` | such as `2027-01-04` |
| | `time` | such as `09:30`, `9:30` or `21:30:15`, on a clock of 24 hours. At equal times the rows' order decides. This column is optional |
| | `kind`, `amount` | `withdrawal` or `deposit`, in any mix of capitals, and how much |
| | `id` | the request's id, which may be blank. This column is optional |

Include the requests that were refused, and cover the same period for every agent. Nothing is scaled,
so an agent whom the export missed, in whole or in part, looks well stocked. Standard error warns, in
the agents' order, of each who has no requests (`Bo has no requests`), or has them on fewer than half
of the sheet's dates (`New has requests on only 2 of 5 dates`).

Times are read only under the heading `time`. A sheet with no such column is replayed in the rows'
order, and gets a warning that says so.

Exports may overlap if they have ids. Rows with the same agent, date and id are one request, which
keeps the first row's place, and standard error says how many rows were left out. Ids are compared
exactly, case and leading zeros included, without the spaces around them. The invisible U+200B and
U+FEFF count as spaces. If such rows differ in time, kind or amount, the sheet is refused. The
message gives the id, the request's first line and the first line that differs.

Ids are read only under the heading `id`. A sheet with no such column, like the sample, gets the
warning `there's no id column, so any repeated rows count twice`.

A quoted cell may run over several lines, but a sheet that has any gets a warning, such as
`2 rows have a cell of several lines, first on line 3`. **Look at those rows.** A lone `"` typed as a
ditto mark opens a cell that runs on to the next one, and the rows in between become part of it. That
loses a request, or a village and its minimum. Write the note out in place of the marks. If the cell
is a real note, nothing is lost.

### Faults to look for yourself

The program can't see every fault in a sheet. These are the known ones that may change the plan with
no warning of their own:
- A file that's cut off can read as whole, whether it stops at the end of a row or within its last
  cell, as when `1500` becomes `15`.
- Times from a 12-hour clock with no AM or PM are read as 24-hour times, so an afternoon's `1:30` is
  replayed before the morning's `9:30`.
- In an export that lists the newest request first, requests with equal times are replayed backward.
- A repeated row counts twice if its id is blank, or if one copy's id has lost its leading zeros, as
  when `00123` becomes `123`.
- A row of totals in the agents' sheet is taken for an agent, and is given any minimum in that row.
- A village that's listed twice, with different spaces inside its name, is taken for two agents and
  gets its minimum twice.

A placeholder such as `N/A` is taken for a real id. Two customers who have it, with the same agent,
date, time, kind and amount, count as one, and standard error calls the second a repeated row. Leave
the id blank instead.

## Options

With `--explain`, the list is followed by the awards beyond the minimums, in the order that they were
made.

### Serving depositors too

With `--count-deposits`, a gain is the fall in refused withdrawals and deposits together. Bundles
help only if they lower both that total and the agent's refused withdrawals, so cash that would
prevent a withdrawal may be kept back. A minimum is still delivered, even if it does harm.

With `--collect N`, the van may also buy up to N bundles of cash from agents. N is a whole number,
and may be 0. The deliveries are settled first, just as with `--count-deposits`, which this turns on.
- Nothing is collected from an agent who gets a delivery, or whose minimum is above 0.
- An agent hands over whole bundles from their present cash, and their balance rises by as much.
- Collecting helps only if it lowers both the agent's total of refusals and their refused deposits.
  The smallest lot that helps goes first. Among lots of that size, the greatest gain wins, and a tie
  goes to the agent who is listed first.
- Collected bundles go back to the depot, and count as neither loaded nor kept back.

The list then gains the columns `Collect` and `Collected cash`, and a line such as
`Bundles collected: 3 of 5 allowed.` The counts under `After` and their totals include the
collections, and `--explain` lists them in order after the awards.

### Keeping within the insurer's cover

With `--cash-limit AMOUNT`, no bundles are awarded that would take an agent's present cash above that
amount. It's written as for `--bundle-value`, and may be 0.
- Reaching the limit exactly is fine. An agent who's already at it or above it has room for none, and
  a lot of several bundles is given only if all of it fits.
- Bundles that an agent has no room for go to the others in the usual order, or are kept back.
- The limit is about the till as the van leaves. A deposit in the replay may take it higher.
- It works with `--count-deposits` and `--collect`. Being above the limit neither makes an agent hand
  over cash nor stops them.

**A minimum is still delivered, even if it takes the till above the limit,** since minimums come
first. That agent gets nothing more. The list ends with a line for each agent whose till is taken
above the limit, or further above it. The lines are in the agents' order, and each reads like
`Hill's minimum takes their cash to 70,000.00, above the cash limit.` These come before what
`--explain` adds, and standard error warns of the same agents. To stay within the cover, lower their
minimum in the sheet.

## Exit codes

The command exits with 0 once it has printed the list, even if it gave warnings on standard error. It
exits with 2 if a sheet or an option is bad. It exits with 3 if the list, with anything that
`--explain` adds, can't be written in full, as when the disk is full or a pipe is closed early. That
code is only for the list, and not for other lost output, such as a warning or that of `--help`.

## Speed

A month for 2,000 agents (4.8 million requests) and 20,000 bundles takes about 4 seconds and 880 MB.
With an id on every row, it takes a second or two more, and 1.8 GB. With `--collect 1000000`, the same
month takes 3 to 5 seconds if agents hold tens of bundles, and 6 to 8 if they hold hundreds or
thousands.

Time grows with the number of agents times the number of bundles, so a bundle value of 1, to get
exact amounts, may take far longer. An agent with a refusal that no lot prevents also costs a replay
for each bundle that they could buy or hand over, apart from runs of bundles that change nothing.

## The library

In your own project, run `stet add PATH distributor/kiosk_cash`, with the path of this folder. This
program then plans for one agent:

```stet
import distributor/kiosk_cash { Agent, Day, Request, Van }

fn main() {
  monday: Day = [Request { kind: :withdrawal, amount: 800 }, Request { kind: :deposit, amount: 50 }]
  ada = Agent { name: "Ada", cash: 100, balance: 5000, days: [monday] }
  plan = kiosk_cash.plan([ada], Van { bundles: 3, bundle_value: 1000 })
  Console.print("{plan.deliveries[0].bundles} for Ada, {plan.kept_back} kept back")  // 1 and 2
}
```

A delivery counts refused withdrawals in `refused_before` and `refused_after`, and refused deposits
in `deposits_refused_before` and `deposits_refused_after`.

`kiosk_cash.plan(agents, van, count_deposits: true)` counts deposits, and
`kiosk_cash.plan_trip(agents, van, collect: 5)` also collects, and returns a trip.
- Its `plan` has the deliveries alone, whose counts leave out the collections.
- Its `pickups` give the `bundles` and `cash` collected from each agent. Their `refused_after` and
  `deposits_refused_after` count the refusals after the whole trip.
- Its `collections` are the lots collected, in order, in the same form as a plan's `awards`.

Both take a limit too, as in `kiosk_cash.plan(agents, van, cash_limit: 50_000)`. They give no warning
of a minimum that passes it. `kiosk_cash.overfilled_tills(agents, plan, 50_000)` finds those, and
`report.overfilled_notes(plan, tills)` writes the lines that the command adds to its list.
The library's own lists aren't told the limit, so they have no such lines.

`kiosk_cash/sheets` reads agents from CSV text. Its `with_history` drops and refuses the same rows
as the command, and `read_history` also says how many were repeats. `kiosk_cash/report` writes a
plan as text with `delivery_list` and `explanation`, and a trip with `trip_list` and
`trip_explanation`. Only the command touches files.

The library prints no warnings, but gives the facts for them. `read_agents_sheet` and
`read_requests_sheet` list the rows that have cells of several lines, and the second also counts the
sheet's dates. `has_times` and `has_ids` say whether those columns are there.

## What's proved

A rule that's proved holds for every input, and `stet prove` checks it. These rules are proved of
the library's `plan`, `plan_trip` and `overfilled_tills`. Reading the sheets and the options, and
printing the list, are only tested, apart from two steps that are named below.

`plan` and `plan_trip` return for any agents and any van, given enough time and memory. The only panic
that the proof allows needs 2^63 refusals by one agent.

These rules hold in every plan, whether or not it counts deposits or has a cash limit:
- The bundles delivered and kept back add up to the bundles loaded.
- No agent gets more cash than their balance can pay for.
- Every minimum is met as far as its agent can pay. If the van is too small for that, all of it goes
  to the minimums, evenly, and the plan says how far each falls short.
- An agent who gets more than their minimum holds no more than the cash limit as the van leaves. A
  minimum itself may take a till above the limit.
- Each further bundle goes to the agent who gains most from it, of those who can pay for it, have room
  for it and whom it helps. Several go together only if fewer would help none of those, and then to
  the agent who gains most from that many. A tie goes to the agent who is listed first.
- Cash beyond a minimum helps: its agent refuses fewer withdrawals in the replay than with the
  minimum alone and, if deposits are counted, fewer customers in all. A minimum can do harm, so an
  agent who has one may still refuse more than with no delivery.
- No number of the bundles kept back would help an agent who can pay for them and has room for them.
- The counts of refused withdrawals and refused deposits, without the delivery and with it, are
  those of a replay that takes each day's requests in order, and serves exactly those that the cash
  or the balance covers. The top-up is taken from the balance.

A cash limit leaves the plan exactly the same if no delivery would have taken a till above it.

`overfilled_tills` finds exactly the agents who get a delivery and end above the cash limit, once each,
in their order, and with the cash that they then hold. Putting them in the list is only tested.

These rules hold in every trip, which is a plan that also collects:
- The deliveries, the awards and the bundles kept back are exactly those of a plan that counts
  deposits and has the same cash limit. The rules below hold whatever that limit is.
- No agent hands over more cash than they hold, and no more bundles are collected than allowed.
  None come from an agent who gets a delivery, or whose minimum is above 0.
- A collection leaves its agent refusing fewer deposits, and fewer customers in all. Nobody refuses
  more customers than they would with only the minimum that they got.
- Each lot collected is the smallest that helps anyone, then the one that gains most, then the first
  agent's. When collecting stops, no lot that helps fits in what's left of the number allowed.
- A pickup's counts are those of the same replay, with the collected cash moved to the balance.

Two steps in reading an agent's rows are proved to give the right answer, though not to always finish:
- **Dropping repeats** keeps, in order, just the rows whose id is blank or is new for their date. It
  refuses a row exactly when an earlier one has its date and id, but another time, kind or amount. A
  copy of an accepted row that has an id is never refused, and changes none of the requests.
- **Sorting into days** makes one day for each date. Each row lands exactly once, in order of time,
  and rows with equal times keep their order.

The proofs stop there. They don't say that a call is quick, or that no other plan would prevent more
refusals. The ranges of amounts are checked at run time, where they come in.

## What's only tested

The rest is tried on examples, by `stet test --scripts`. Some are written by hand, and others are
drawn at random and compared with a slow, separate model of the rules.

- **Reading the sheets is tested.** That covers the CSV and its spellings, trimming ids, matching each
  row to its agent, counting the repeats, and handing the sorted days to the planner. Random histories
  are written out with their rows and columns scrambled, in mixed spellings, with rows repeated and
  with spaces around ids, and have to read back the same. Random amounts in five regional styles have
  to be read as meant or refused. A row has to be refused unless exactly one agent has its name. Other
  bad sheets, and the lines given for an id's clash, are tried by fixed examples.
- **The printed list, awards and collections are tested.** On random sheets, with each option and with
  none, the command has to print every name and figure that the model gives, and who would refuse more
  customers in all. The library's plans and trips are compared with the model too. The columns'
  padding is tried by fixed examples.
- **The line and the warning for a minimum that passes the cash limit are tested** against the same
  model. Random trips also have to be the same, collections included, under a limit that no delivery
  would pass.
- **The warnings about the sheets are tested.** On random sheets, standard error has to hold exactly
  those that are due, for missing and short histories, no times, no ids, repeats and cells of several
  lines. Under 150 headings each, times and ids have to be either used or warned of.
- **The options and exit codes are tested** by fixed examples. A lost list is tried on the built
  program, with a full disk, with no standard output, and with a reader that stops partway.
- **Use from another project is tested** by a script that adds the package to a new one, plans the
  sample there, and asks for each option.
- **A large district is tested** on the built program. It plans for 900,000 uniform requests, again
  with a cash limit, and again with ids and 300,000 repeats. It collects in another district of that
  size. The times and memory above were measured by hand.
