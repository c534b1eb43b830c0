// --cash-limit, and the tills that a minimum takes above it.
import random
import server/scenarios { CommandResult }
import ../model { model_plan, model_trip, random_agent_or_town }
import ./district { random_district }
import ./expected {
  expected_awards, expected_collections, expected_flags, expected_list, expected_overfilled,
}
import ./running {
  expect_bad_option, no_ids_warning, no_requests_warning, overfilled_warning, run_on, sheet_warning,
  short_history_warning, success,
}

with scenarios

// Without a limit, Ada would win three bundles of 1,000 and hold 3,500.
fn run_on_busy_ada(options: Str) -> CommandResult {
  requests = """
    agent,date,time,kind,amount
    Ada,2027-01-04,09:00,withdrawal,500
    Ada,2027-01-04,10:00,withdrawal,500
    Ada,2027-01-04,11:00,withdrawal,500
    Ada,2027-01-04,12:00,withdrawal,500
    Ada,2027-01-04,13:00,withdrawal,500
    Ada,2027-01-04,14:00,withdrawal,500
    Ada,2027-01-04,15:00,withdrawal,500
    Bo,2027-01-04,09:00,withdrawal,900
    Bo,2027-01-04,10:00,withdrawal,900
    """
  run_on("Ada,500,9000,\nBo,0,9000,", requests, "--bundles 3 --bundle-value 1000 {options}")
}

test "--cash-limit may be reached exactly, and the spare bundle goes to the next agent" {
  list = """
    Agent  Bundles      Cash  Withdrawals refused  After  Deposits refused  After  Minimum
    Ada          2  2,000.00                    6      2                 0      0
    Bo           1  1,000.00                    2      1                 0      0

    Bundles: 3 delivered, 0 kept back.
    Withdrawals refused in the replay: 8 before, 3 after.
    Deposits refused in the replay: 0 before, 0 after.

    Award  Agent  Bundles  Refusals prevented
        1  Ada          1                   2
        2  Ada          1                   2
        3  Bo           1                   1

    """
  expect run_on_busy_ada("--cash-limit 2500 --explain") == success(list, no_ids_warning)
}

test "a bundle that would pass --cash-limit by a cent isn't delivered" {
  list = """
    Agent  Bundles      Cash  Withdrawals refused  After  Deposits refused  After  Minimum
    Ada          1  1,000.00                    6      4                 0      0
    Bo           2  2,000.00                    2      0                 0      0

    Bundles: 3 delivered, 0 kept back.
    Withdrawals refused in the replay: 8 before, 4 after.
    Deposits refused in the replay: 0 before, 0 after.

    Award  Agent  Bundles  Refusals prevented
        1  Ada          1                   2
        2  Bo           1                   1
        3  Bo           1                   1

    """
  expect run_on_busy_ada("--cash-limit 2499.99 --explain") == success(list, no_ids_warning)
}

test "--cash-limit 0 keeps everything back" {
  list = """
    Agent  Bundles  Cash  Withdrawals refused  After  Deposits refused  After  Minimum
    Ada          0  0.00                    6      6                 0      0
    Bo           0  0.00                    2      2                 0      0

    Bundles: 0 delivered, 3 kept back.
    Withdrawals refused in the replay: 8 before, 8 after.
    Deposits refused in the replay: 0 before, 0 after.

    """
  expect run_on_busy_ada("--cash-limit 0") == success(list, no_ids_warning)
}

test "a --cash-limit that no delivery would pass changes nothing" {
  list = """
    Agent  Bundles      Cash  Withdrawals refused  After  Deposits refused  After  Minimum
    Ada          3  3,000.00                    6      0                 0      0
    Bo           0      0.00                    2      2                 0      0

    Bundles: 3 delivered, 0 kept back.
    Withdrawals refused in the replay: 8 before, 2 after.
    Deposits refused in the replay: 0 before, 0 after.

    Award  Agent  Bundles  Refusals prevented
        1  Ada          1                   2
        2  Ada          1                   2
        3  Ada          1                   2

    """
  expect run_on_busy_ada("--cash-limit 3500 --count-deposits --explain")
    == success(list, no_ids_warning)
  expect run_on_busy_ada("--count-deposits --explain") == success(list, no_ids_warning)
}

test "--cash-limit takes only an amount" {
  limit = each(
    "2,500",
    "2.500",
    "0.001",
    "-1",
    "1e3",
    "10000000000000000.01",
    "much",
    "\"\"",
    "",
    "--explain",
  )
  expect_bad_option(run_on_busy_ada("--cash-limit {limit}"), "--cash-limit")
}

test "a full till gets nothing, but a deposit may take one above --cash-limit" {
  agents = "Ada,3500,9000,\nBo,3000,9000,\nCy,0,9000,"
  requests = """
    agent,date,time,kind,amount
    Ada,2027-01-04,09:00,withdrawal,4000
    Bo,2027-01-04,09:00,withdrawal,3000
    Bo,2027-01-04,10:00,withdrawal,200
    Cy,2027-01-04,09:00,withdrawal,800
    Cy,2027-01-04,10:00,deposit,5000
    Cy,2027-01-04,11:00,withdrawal,4000
    """
  list = """
    Agent  Bundles      Cash  Withdrawals refused  After  Deposits refused  After  Minimum
    Ada          0      0.00                    1      1                 0      0
    Bo           0      0.00                    1      1                 0      0
    Cy           1  1,000.00                    1      0                 0      0

    Bundles: 1 delivered, 3 kept back.
    Withdrawals refused in the replay: 3 before, 2 after.
    Deposits refused in the replay: 0 before, 0 after.

    Award  Agent  Bundles  Refusals prevented
        1  Cy           1                   1

    """
  expect run_on(agents, requests, "--bundles 4 --bundle-value 1000 --cash-limit 3000 --explain")
    == success(list, no_ids_warning)
}

test "all of a lot has to fit under --cash-limit, and a minimum takes up room" {
  agents = "Ada,1500,9000,\nBo,0,9000,\nHill Village,200,9000,1"
  requests = """
    agent,date,time,kind,amount
    Ada,2027-01-04,09:00,withdrawal,3400
    Ada,2027-01-05,09:00,withdrawal,3400
    Bo,2027-01-04,09:00,withdrawal,2000
    Hill Village,2027-01-04,09:00,withdrawal,1000
    Hill Village,2027-01-04,10:00,withdrawal,1000
    Hill Village,2027-01-04,11:00,withdrawal,1000
    """
  list = """
    Agent         Bundles      Cash  Withdrawals refused  After  Deposits refused  After  Minimum
    Ada                 0      0.00                    2      2                 0      0
    Bo                  2  2,000.00                    1      0                 0      0
    Hill Village        2  2,000.00                    3      1                 0      0  1

    Bundles: 4 delivered, 4 kept back.
    Withdrawals refused in the replay: 6 before, 3 after.
    Deposits refused in the replay: 0 before, 0 after.

    Award  Agent         Bundles  Refusals prevented
        1  Hill Village        1                   1
        2  Bo                  2                   1

    """
  expect run_on(agents, requests, "--bundles 8 --bundle-value 1000 --cash-limit 3000 --explain")
    == success(list, no_ids_warning)
}

test "a lot has to fit both the balance and --cash-limit, to the cent" {
  agents = "Ada,125,9000,\nBo,125,500.99,\nCy,125.01,9000,"
  requests = """
    agent,date,time,kind,amount
    Bo,2027-01-04,09:00,withdrawal,375
    Bo,2027-01-04,10:00,withdrawal,25
    Bo,2027-01-04,11:00,withdrawal,25
    Bo,2027-01-04,12:00,withdrawal,25
    Cy,2027-01-04,09:00,withdrawal,375
    Cy,2027-01-04,10:00,withdrawal,25
    Cy,2027-01-04,11:00,withdrawal,25
    Cy,2027-01-04,12:00,withdrawal,25
    Ada,2027-01-04,09:00,withdrawal,375
    Ada,2027-01-04,10:00,withdrawal,25
    Ada,2027-01-04,11:00,withdrawal,25
    Ada,2027-01-04,12:00,withdrawal,25
    """
  list = """
    Agent  Bundles    Cash  Withdrawals refused  After  Deposits refused  After  Minimum
    Ada          2  501.00                    1      0                 0      0
    Bo           0    0.00                    1      1                 0      0
    Cy           0    0.00                    1      1                 0      0

    Bundles: 2 delivered, 4 kept back.
    Withdrawals refused in the replay: 3 before, 2 after.
    Deposits refused in the replay: 0 before, 0 after.

    Award  Agent  Bundles  Refusals prevented
        1  Ada          2                   1

    """
  options = "--bundles 6 --bundle-value 250.50 --cash-limit 626 --explain"
  expect run_on(agents, requests, options) == success(list, no_ids_warning)
}

test "--cash-limit neither causes a collection nor stops one" {
  agents = "Ada,0,9000,\nBo,6000,0,\nCy,8000,5000,\nDi,2000,1000,"
  requests = """
    agent,date,time,kind,amount
    Ada,2027-01-04,09:00,withdrawal,1000
    Ada,2027-01-04,10:00,withdrawal,1000
    Ada,2027-01-04,11:00,withdrawal,1000
    Bo,2027-01-04,09:00,deposit,900
    Bo,2027-01-04,10:00,withdrawal,300
    Cy,2027-01-04,09:00,deposit,500
    Cy,2027-01-04,10:00,withdrawal,700
    Di,2027-01-04,09:00,withdrawal,2500
    Di,2027-01-05,09:00,withdrawal,2500
    Di,2027-01-06,09:00,withdrawal,2500
    Di,2027-01-07,09:00,deposit,1500
    """
  list = """
    Agent  Bundles      Cash  Collect  Collected cash  Withdrawals refused  After  Deposits refused  After  Minimum
    Ada          2  2,000.00        0            0.00                    3      1                 0      0
    Bo           0      0.00        1        1,000.00                    0      0                 1      0
    Cy           0      0.00        0            0.00                    0      0                 0      0
    Di           0      0.00        1        1,000.00                    3      3                 1      0

    Bundles: 2 delivered, 3 kept back.
    Bundles collected: 2 of 4 allowed.
    Withdrawals refused in the replay: 6 before, 4 after.
    Deposits refused in the replay: 2 before, 0 after.

    Award  Agent  Bundles  Refusals prevented
        1  Ada          1                   1
        2  Ada          1                   1

    Collection  Agent  Bundles  Refusals prevented
             1  Bo           1                   1
             2  Di           1                   1

    """
  warnings =
    no_ids_warning + ["Ada", "Bo", "Cy"].map(name => short_history_warning(name, 1, 4)).join("")
  expect run_on(
    agents,
    requests,
    "--bundles 5 --bundle-value 1000 --cash-limit 2000 --collect 4 --explain",
  ) == success(list, warnings)
}

test "a minimum is delivered above --cash-limit, with a warning" {
  agents = "Ada,0,9000,\nHill Village,1500,9000,2\nExact,1000,9000,1\nUnpaid,5000,0,1"
  requests = """
    agent,date,time,kind,amount
    Ada,2027-01-04,09:00,withdrawal,900
    Hill Village,2027-01-04,09:00,withdrawal,4000
    """
  list = """
    Agent         Bundles      Cash  Withdrawals refused  After  Deposits refused  After  Minimum
    Ada                 1  1,000.00                    1      0                 0      0
    Hill Village        2  2,000.00                    1      1                 0      0  2
    Exact               1  1,000.00                    0      0                 0      0  1
    Unpaid              0      0.00                    0      0                 0      0  1, 1 short (can't pay)

    Bundles: 4 delivered, 2 kept back.
    Withdrawals refused in the replay: 2 before, 1 after.
    Deposits refused in the replay: 0 before, 0 after.
    Hill Village's minimum takes their cash to 3,500.00, above the cash limit.

    """
  warnings = no_ids_warning
    + no_requests_warning("Exact")
    + no_requests_warning("Unpaid")
    + overfilled_warning("Hill Village", "3,500.00")
  expect run_on(agents, requests, "--bundles 6 --bundle-value 1000 --cash-limit 2000")
    == success(list, warnings)
}

test "the list shows an uninsured till" {
  agents = "Hill,60000,90000,2\nLake,0,90000,2"
  requests = "agent,date,time,kind,amount\nLake,2027-01-04,09:00,withdrawal,15000\n"
  list = """
    Agent  Bundles       Cash  Withdrawals refused  After  Deposits refused  After  Minimum
    Hill         1  10,000.00                    0      0                 0      0  2, 1 short (van empty)
    Lake         1  10,000.00                    1      1                 0      0  2, 1 short (van empty)

    Bundles: 2 delivered, 0 kept back.
    Withdrawals refused in the replay: 1 before, 1 after.
    Deposits refused in the replay: 0 before, 0 after.
    Hill's minimum takes their cash to 70,000.00, above the cash limit.

    """
  warnings = no_ids_warning + no_requests_warning("Hill") + overfilled_warning("Hill", "70,000.00")
  expect run_on(agents, requests, "--bundles 2 --bundle-value 10000 --cash-limit 50000")
    == success(list, warnings)
}

test "uninsured tills come after those who would refuse more, and before the awards" {
  agents = "Hill,2500,1000,1\nLake,2000,9000,1\nTown,5000,0,\nRidge,3000.50,9000,2\nAda,0,9000,"
  requests = """
    agent,date,time,kind,amount
    Hill,2027-01-04,09:00,deposit,800
    Lake,2027-01-04,09:00,withdrawal,500
    Town,2027-01-04,09:00,deposit,700
    Ridge,2027-01-04,09:00,withdrawal,500
    Ada,2027-01-04,09:00,withdrawal,500
    """
  list = """
    Agent  Bundles      Cash  Collect  Collected cash  Withdrawals refused  After  Deposits refused  After  Minimum
    Hill         1  1,000.00        0            0.00                    0      0                 0      1  1
    Lake         1  1,000.00        0            0.00                    0      0                 0      0  1
    Town         0      0.00        1        1,000.00                    0      0                 1      0
    Ridge        2  2,000.00        0            0.00                    0      0                 0      0  2
    Ada          1  1,000.00        0            0.00                    1      0                 0      0

    Bundles: 5 delivered, 1 kept back.
    Bundles collected: 1 of 2 allowed.
    Withdrawals refused in the replay: 1 before, 0 after.
    Deposits refused in the replay: 1 before, 1 after.
    Hill would refuse more customers in all: 0 before, 1 after.
    Hill's minimum takes their cash to 3,500.00, above the cash limit.
    Ridge's minimum takes their cash to 5,000.50, above the cash limit.

    Award  Agent  Bundles  Refusals prevented
        1  Ada          1                   1

    Collection  Agent  Bundles  Refusals prevented
             1  Town         1                   1

    """
  options = "--bundles 6 --bundle-value 1000 --collect 2 --cash-limit 3000 --explain"
  warnings = no_ids_warning
    + overfilled_warning("Hill", "3,500.00")
    + overfilled_warning("Ridge", "5,000.50")
  expect run_on(agents, requests, options) == success(list, warnings)
}

test "a name can't add a line to a warning, or to the list's flags" {
  options = "--bundles 1 --bundle-value 1 --cash-limit 0"
  ran = run_on("\"Ada\nBo\",0,1,1", "agent,date,time,kind,amount\n", options)
  expect ran.stderr
    == sheet_warning("agents", "1 row has a cell of several lines, first on line 2")
      + no_ids_warning
      + no_requests_warning(`Ada\x0aBo`)
      + overfilled_warning(`Ada\x0aBo`, "1.00")
  expect ran.stdout.lines().last()
    == "Ada\u{fffd}Bo's minimum takes their cash to 1.00, above the cash limit."
}

test "drawn sheets print the model's list and warnings under a cash limit" (seed: u64) {
  var rng = random.new(seed)
  district = random_district(edit rng, random_agent_or_town)
  (loaded, limit, allowed) = (rng.below(20), rng.below(70), rng.below(10))
  unit = district.unit
  options = "--cash-limit {district.amount(limit)} --explain"

  for (option, count_deposits) in [("", false), ("--count-deposits", true)] {
    model = model_plan(district.agents, loaded, count_deposits, limit)
    expect district.run(loaded, "{options} {option}") == success(
      expected_list(model, loaded, unit)
        + expected_flags(model, limit, unit)
        + expected_awards(model),
      district.sheet_warnings + expected_overfilled(model, limit, unit),
    )
  }

  trip = model_trip(district.agents, loaded, allowed, limit)
  expect district.run(loaded, "{options} --collect {allowed}") == success(
    expected_list(trip, loaded, unit, allowed)
      + expected_flags(trip, limit, unit)
      + expected_awards(trip)
      + expected_collections(trip),
    district.sheet_warnings + expected_overfilled(trip, limit, unit),
  )
}
