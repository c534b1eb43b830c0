# Cash for Agent Kiosks

Shares a van's bundles of banknotes among mobile money agents. It meets the minimums for remote
villages, and then replays each agent's past days to see where the next bundle would prevent the
most refused withdrawals. It can also count refused deposits, collect surplus cash, and keep to a
limit on the cash in a till. It's a library in Stet, with a small command.

An agent buys cash with their electronic balance, so a top-up leaves less for taking deposits. Each
past day is replayed from the present cash and balance, with the top-up, one customer at a time. If
no single bundle helps anyone, two or more may go together. [NOTES.md](NOTES.md) has the finer rules.

## The command

    stet build
    tmp/main sample/agents.csv sample/requests.csv --bundles 7 --bundle-value 10000

prints

    Agent         Bundles       Cash  Withdrawals refused  After  Deposits refused  After  Minimum
    Market Gate         2  20,000.00                    6      0                 0      0
    Bus Stage           1  10,000.00                    4      1                 0      0
    Cattle Yard         2  20,000.00                    1      0                 0      0
    School Road         0       0.00                    0      0                 0      0
    Hill Village        1  10,000.00                    1      0                 0      0  2, 1 short (can't pay)

    Bundles: 6 delivered, 1 kept back.
    Withdrawals refused in the replay: 12 before, 1 after.
    Deposits refused in the replay: 0 before, 0 after.

Each count is given without the delivery, and then after it. By default only refused withdrawals
decide the awards, so a delivery can cost more deposits than it saves withdrawals. Each agent whose
two counts together would rise gets a line below the totals, such as
`Ada would refuse more customers in all: 1 before, 3 after.`

Add `--explain` to list the awards in order. Bad input exits with 2. Lost output exits with 3, as
when the disk is full or a pipe is closed early. Warnings go to standard error, and leave the exit
code at 0.

### Serving depositors too

With `--count-deposits`, a gain is the fall in refused withdrawals and deposits together. Bundles
help only if they lower both that total and the agent's refused withdrawals, so cash that would
prevent a withdrawal may be kept back. A minimum is still delivered, even if it does harm.

With `--collect N`, the van may also buy up to N bundles of cash from agents. N is a whole number,
and may be 0. The deliveries are settled first, just as with `--count-deposits`, which this turns on.
- Nothing is collected from an agent who gets a delivery, or whose minimum is above 0.
- An agent hands over whole bundles from their present cash, and their balance rises by as much.
- Collecting helps only if it lowers both the agent's total of refusals and their refused deposits.
  The smallest lot that helps goes first, then the greatest gain, then the agent listed first.
- Collected bundles go back to the depot, and count as neither loaded nor kept back.

The list then gains the columns `Collect` and `Collected cash`, and a line such as
`Bundles collected: 3 of 5 allowed.` The counts under `After` and their totals include the
collections, and `--explain` lists them in order after the awards.

### Keeping within the insurer's cover

With `--cash-limit AMOUNT`, no bundles are awarded that would take an agent's present cash above that
amount. It's written as for `--bundle-value`, and may be 0.
- Reaching the limit exactly is fine. An agent who's already at it or above it has room for none, and
  a lot of several bundles is given only if all of it fits.
- Bundles that an agent has no room for go to the others in the usual order, or are kept back.
- The limit is about the till as the van leaves. A deposit in the replay may take it higher.
- It works with `--count-deposits` and `--collect`. Being above the limit neither makes an agent hand
  over cash nor stops them.

**A minimum is still delivered, even if it takes the till above the limit,** since minimums come
first. That agent gets nothing more. The list ends with a line for each such agent, in their order,
such as `Hill's minimum takes their cash to 70,000.00, above the cash limit.` These come before what
`--explain` adds, and standard error warns of the same agents. To stay within the cover, lower their
minimum in the sheet.

### The sheets

The two files are CSV, with these headings in any order. Other columns are ignored, but no two may
have the same heading. Amounts have up to two decimal places and no marks between thousands. Names
are matched without regard to case.

| File | Column | Meaning |
|-|-|-|
| agents | `agent` | a name that no other agent has |
| | `cash`, `balance` | the present cash and electronic balance |
| | `minimum` | bundles to deliver whatever the replay shows, or empty for none |
| requests | `agent` | a name from the first file |
| | `date` | such as `2027-01-04` |
| | `time` | such as `09:30`, `9:30` or `21:30:15`, on a clock of 24 hours. At equal times the rows' order decides. It does without this column too, with a warning |
| | `kind`, `amount` | `withdrawal` or `deposit`, in any mix of capitals, and how much |
| | `id` | the request's id, which may be blank. It does without this column too, with a warning |

Include the requests that were refused, and cover the same period for every agent. Nothing is scaled,
so an agent whom the export missed, in whole or in part, looks well stocked. Standard error warns, in
the agents' order, of each who has no requests (`Bo has no requests`), or has them on fewer than half
of the sheet's dates (`New has requests on only 2 of 5 dates`).

Exports may overlap if they have ids. Rows with the same agent, date and id are one request, which
keeps the first row's place, and standard error says how many rows were left out. Ids are compared
exactly, case and leading zeros included, without the spaces around them. The invisible U+200B and
U+FEFF count as spaces. If such rows differ in time, kind or amount, the sheet is refused, with the id
and both lines.

Ids are read only under the heading `id`. A sheet with no such column, like the sample, gets the
warning `there's no id column, so any repeated rows count twice`.

A quoted cell may run over several lines, but a sheet that has any gets a warning, such as
`2 rows have a cell of several lines, first on line 3`. **Look at those rows.** A lone `"` typed as a
ditto mark opens a cell that runs on to the next one, and the rows in between become part of it. That
loses a request, or a village and its minimum. Write the note out in place of the marks. If the cell
is a real note, nothing is lost.

Two faults in a sheet can't be seen, and may change the plan with no warning:
- Repeats whose ids are blank count twice.
- A file that's cut off within its last cell can read as whole, as when `1500` becomes `15`.

### Speed

A month for 2,000 agents (4.8 million requests) and 20,000 bundles takes about 4 seconds and 880 MB.
With an id on every row, it takes a second or two more, and 1.8 GB.
Time grows with the number of agents times the number of bundles, so a bundle value of 1, to get
exact amounts, may take far longer. An agent with a refusal that no lot
prevents also costs a replay for each bundle that they could buy or hand over, apart from runs of
bundles that change nothing. With `--collect 1000000`, the same month takes 3 to 5 seconds if agents
hold tens of bundles, and 6 to 8 if they hold hundreds or thousands.

## The library

In your own project, run `stet add PATH distributor/kiosk_cash`, with the path of this folder. Then:

```stet
import distributor/kiosk_cash { Agent, Day, Request, Van }

fn main() {
  monday: Day = [Request { kind: :withdrawal, amount: 800 }, Request { kind: :deposit, amount: 50 }]
  ada = Agent { name: "Ada", cash: 100, balance: 5000, days: [monday] }
  plan = kiosk_cash.plan([ada], Van { bundles: 3, bundle_value: 1000 })
  Console.print("{plan.deliveries[0].bundles} for Ada, {plan.kept_back} kept back")  // 1 and 2
}
```

A delivery counts refused withdrawals in `refused_before` and `refused_after`, and refused deposits
in `deposits_refused_before` and `deposits_refused_after`.

`kiosk_cash.plan(agents, van, count_deposits: true)` counts deposits, and
`kiosk_cash.plan_trip(agents, van, collect: 5)` also collects. A trip has:
- `plan`: the deliveries alone, whose counts leave out the collections.
- `pickups`: for each agent, the `bundles` and `cash` collected, and `refused_after` and
  `deposits_refused_after`, which count the refusals after the whole trip.
- `collections`: the lots collected, in order, in the same form as a plan's `awards`.

Both take a limit too, as in `kiosk_cash.plan(agents, van, cash_limit: 50_000)`. They give no warning
of a minimum that passes it. `kiosk_cash.overfilled_tills(agents, plan, 50_000)` finds those, and
`report.overfilled_notes(plan, tills)` writes the lines that the command adds to its list.

`kiosk_cash/sheets` reads agents from CSV text. Its `with_history` drops and refuses the same rows
as the command, and `read_history` also says how many were repeats. `kiosk_cash/report` writes a
plan as text, or a trip with `trip_list` and `trip_explanation`. Only the command touches files.

The library prints no warnings, but gives the facts for them. `read_agents_sheet` and
`read_requests_sheet` list the rows that have cells of several lines, and the second also counts the
sheet's dates. `has_times` and `has_ids` say whether those columns are there.

## What's proved

These rules are proved of the library's `plan`, `plan_trip` and `overfilled_tills`. Reading the sheets
and the options, and printing the list, are only tested, apart from two steps that are named below.

`plan` and `plan_trip` return for any agents and any van, given enough time and memory. The only panic
that the proof allows needs 2^63 refusals by one agent.

In every plan, whether or not it counts deposits or has a cash limit:
- The bundles delivered and kept back add up to the bundles loaded.
- No agent gets more cash than their balance can pay for.
- Every minimum is met as far as its agent can pay. If the van is too small for that, all of it goes
  to the minimums, evenly, and the plan says how far each falls short.
- An agent who gets more than their minimum holds no more than the cash limit as the van leaves. A
  minimum itself may take a till above the limit.
- Each further bundle goes to the agent who gains most from it, of those who can pay for it, have room
  for it and whom it helps. Several go together only if fewer would help none of those, and then to
  the agent who gains most from that many. A tie goes to the agent who is listed first.
- Cash beyond a minimum helps: its agent refuses fewer withdrawals in the replay than with the
  minimum alone and, if deposits are counted, fewer customers in all. A minimum can do harm, so an
  agent who has one may still refuse more than with no delivery.
- No number of the bundles kept back would help an agent who can pay for them and has room for them.
- The counts of refused withdrawals and refused deposits, without the delivery and with it, are
  those of a replay that takes each day's requests in order, and serves exactly those that the cash
  or the balance covers. The top-up is taken from the balance.

A cash limit leaves the plan exactly the same if no delivery would have taken a till above it.

`overfilled_tills` finds exactly the agents who get a delivery and end above the cash limit, once each,
in their order, and with the cash that they then hold. Putting them in the list is only tested.

In every trip:
- The deliveries, the awards and the bundles kept back are exactly those of a plan that counts
  deposits and has the same cash limit. The rules below hold whatever that limit is.
- No agent hands over more cash than they hold, and no more bundles are collected than allowed.
  None come from an agent who gets a delivery, or whose minimum is above 0.
- A collection leaves its agent refusing fewer deposits, and fewer customers in all. Nobody refuses
  more customers than they would with only the minimum that they got.
- Each lot collected is the smallest that helps anyone, then the one that gains most, then the first
  agent's. When collecting stops, no lot that helps fits in what's left of the number allowed.
- A pickup's counts are those of the same replay, with the collected cash moved to the balance.

Two steps in reading an agent's rows are proved to give the right answer, though not to always finish:
- **Dropping repeats** keeps, in order, just the rows whose id is blank or is new for their date. It
  refuses a row exactly when an earlier one has its date and id, but another time, kind or amount. A
  copy of an accepted row that has an id is never refused, and changes none of the requests.
- **Sorting into days** makes one day for each date. Each row lands exactly once, in order of time,
  and rows with equal times keep their order.

The proofs stop there. They don't say that a call is quick, or that no other plan would prevent more
refusals. The ranges of amounts are checked at run time, where they come in.

## What's only tested

- **Reading the sheets:** the CSV, its spellings, trimming ids, matching each row to its agent,
  counting the repeats, and handing the sorted days to the planner. Drawn histories are written out
  with their rows and columns scrambled, in mixed spellings, with rows repeated and with visible and
  invisible spaces around ids, and have to read back the same. Drawn amounts in five regional styles
  have to be read as meant or refused. A row has to be refused unless exactly one agent has its name.
  Other bad sheets are tried by fixed examples, as are the lines given for an id's clash.
- **The printed list, awards and collections.** On drawn sheets, with each option and with none,
  the command has to print every name and figure that a slow, separate model gives, and who would
  refuse more customers in all, whatever rows are repeated. The library's plans and trips are
  compared with that model too. The columns' padding is tried by fixed examples.
- **The list's line and the warning when a minimum passes the cash limit,** against the same model.
  Drawn trips also have to be the same, collections included, under a limit that no delivery would
  pass.
- **The warnings about the sheets.** On drawn sheets, standard error has to hold exactly those that
  are due: missing and short histories, no times, no ids, repeats and cells of several lines. Under
  150 headings each, times and ids have to be either used or warned of.
- **The command line and exit codes,** by fixed examples. Lost output is tried on the built program,
  with a full disk, no standard output, and a reader that stops partway.
- **Use from another project:** a script adds the package to a new one, plans the sample there,
  and asks for each option.
- **Size:** the built program plans one uniform district of 900,000 requests, again with a cash
  limit, and again with ids and 300,000 repeats. It collects in another of that size. The times and
  memory above were measured by hand.
