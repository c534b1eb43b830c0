// --collect, and the columns and lines that it adds to the list.
import random
import server/scenarios
import ../model { model_trip, random_agent_or_town }
import ./district { random_district }
import ./expected { expected_awards, expected_collections, expected_list }
import ./running { expect_bad_option, no_ids_warning, run_on, short_history_warning, success }

with scenarios

test "--collect buys each bundle where it now helps most" {
  agents = "Market Gate,0,5000,\nBank Street,4000,0,\nTown Hall,3000,0,"
  requests = """
    agent,date,time,kind,amount
    Market Gate,2027-01-04,09:00,withdrawal,600
    Market Gate,2027-01-04,10:00,withdrawal,600
    Bank Street,2027-01-04,09:00,deposit,500
    Bank Street,2027-01-04,10:00,deposit,500
    Bank Street,2027-01-04,11:00,deposit,500
    Bank Street,2027-01-04,12:00,deposit,500
    Bank Street,2027-01-04,13:00,deposit,500
    Town Hall,2027-01-04,09:00,deposit,300
    Town Hall,2027-01-04,10:00,deposit,300
    Town Hall,2027-01-04,11:00,deposit,300
    Town Hall,2027-01-04,12:00,deposit,900
    """
  list = """
    Agent        Bundles      Cash  Collect  Collected cash  Withdrawals refused  After  Deposits refused  After  Minimum
    Market Gate        2  2,000.00        0            0.00                    2      0                 0      0
    Bank Street        0      0.00        2        2,000.00                    0      0                 5      1
    Town Hall          0      0.00        1        1,000.00                    0      0                 4      1

    Bundles: 2 delivered, 1 kept back.
    Bundles collected: 3 of 3 allowed.
    Withdrawals refused in the replay: 2 before, 0 after.
    Deposits refused in the replay: 9 before, 2 after.

    Award  Agent        Bundles  Refusals prevented
        1  Market Gate        1                   1
        2  Market Gate        1                   1

    Collection  Agent        Bundles  Refusals prevented
             1  Town Hall          1                   3
             2  Bank Street        1                   2
             3  Bank Street        1                   2

    """
  expect run_on(agents, requests, "--bundles 3 --bundle-value 1000 --collect 3 --explain")
    == success(list, no_ids_warning)
}

test "--collect passes over a minimum, a delivery and a till that's short of a bundle" {
  agents = "Hill Village,3000,0,1\nAda,1000,1000,\nBo,999.99,0,\nCy,1000,0,0"
  requests = """
    agent,date,time,kind,amount
    Hill Village,2027-01-04,09:00,deposit,400
    Hill Village,2027-01-04,10:00,deposit,400
    Ada,2027-01-04,09:00,withdrawal,1500
    Ada,2027-01-05,09:00,withdrawal,1500
    Ada,2027-01-06,09:00,deposit,1500
    Bo,2027-01-04,09:00,deposit,400
    Bo,2027-01-04,10:00,deposit,400
    Cy,2027-01-04,09:00,deposit,1000
    Cy,2027-01-04,10:00,deposit,500
    """
  list = """
    Agent         Bundles      Cash  Collect  Collected cash  Withdrawals refused  After  Deposits refused  After  Minimum
    Hill Village        0      0.00        0            0.00                    0      0                 2      2  1, 1 short (can't pay)
    Ada                 1  1,000.00        0            0.00                    2      0                 1      1
    Bo                  0      0.00        0            0.00                    0      0                 2      2
    Cy                  0      0.00        1        1,000.00                    0      0                 2      1

    Bundles: 1 delivered, 0 kept back.
    Bundles collected: 1 of 9 allowed.
    Withdrawals refused in the replay: 2 before, 0 after.
    Deposits refused in the replay: 7 before, 6 after.

    Award  Agent  Bundles  Refusals prevented
        1  Ada          1                   2

    Collection  Agent  Bundles  Refusals prevented
             1  Cy           1                   1

    """
  warnings = no_ids_warning
    + ["Hill Village", "Bo", "Cy"].map(name => short_history_warning(name, 1, 3)).join("")
  expect run_on(
    agents,
    requests,
    "--bundles 1 --bundle-value 1000 --count-deposits --collect 9 --explain",
  ) == success(list, warnings)
}

test "--collect takes the smallest lots first, and stops when none fits" {
  agents = "Market Gate,0,5000,\nAda,5000,0,\nBo,5000,0,\nCy,5000,0,"
  requests = """
    agent,date,time,kind,amount
    Market Gate,2027-01-04,09:00,withdrawal,600
    Ada,2027-01-04,09:00,deposit,2500
    Ada,2027-01-05,09:00,deposit,2500
    Ada,2027-01-06,09:00,deposit,2500
    Bo,2027-01-04,09:00,deposit,1500
    Bo,2027-01-05,09:00,deposit,1500
    Cy,2027-01-04,09:00,deposit,700
    """
  list = """
    Agent        Bundles  Cash  Collect  Collected cash  Withdrawals refused  After  Deposits refused  After  Minimum
    Market Gate        0  0.00        0            0.00                    1      1                 0      0
    Ada                0  0.00        0            0.00                    0      0                 3      3
    Bo                 0  0.00        2        2,000.00                    0      0                 2      0
    Cy                 0  0.00        1        1,000.00                    0      0                 1      0

    Bundles: 0 delivered, 0 kept back.
    Bundles collected: 3 of 5 allowed.
    Withdrawals refused in the replay: 1 before, 1 after.
    Deposits refused in the replay: 6 before, 3 after.

    Nothing was awarded beyond the minimums.

    Collection  Agent  Bundles  Refusals prevented
             1  Cy           1                   1
             2  Bo           2                   2

    """
  warnings =
    no_ids_warning + short_history_warning("Market Gate", 1, 3) + short_history_warning("Cy", 1, 3)
  expect run_on(agents, requests, "--bundles 0 --bundle-value 1000 --collect 5 --explain")
    == success(list, warnings)
}

test "a collection has to lower both the total and the refused deposits" {
  agents = "Ada,1000,0,\nBo,1500,0,\nCy,2000,0,"
  requests = """
    agent,date,time,kind,amount
    Ada,2027-01-04,09:00,deposit,500
    Ada,2027-01-05,09:00,withdrawal,500
    Bo,2027-01-04,09:00,withdrawal,1500
    Bo,2027-01-04,10:00,withdrawal,200
    Bo,2027-01-04,11:00,withdrawal,200
    Cy,2027-01-04,09:00,deposit,300
    Cy,2027-01-04,10:00,deposit,300
    Cy,2027-01-04,11:00,deposit,300
    Cy,2027-01-05,09:00,withdrawal,1500
    """
  list = """
    Agent  Bundles  Cash  Collect  Collected cash  Withdrawals refused  After  Deposits refused  After  Minimum
    Ada          0  0.00        0            0.00                    0      0                 1      1
    Bo           0  0.00        0            0.00                    2      2                 0      0
    Cy           0  0.00        1        1,000.00                    0      1                 3      0

    Bundles: 0 delivered, 1 kept back.
    Bundles collected: 1 of 4 allowed.
    Withdrawals refused in the replay: 2 before, 3 after.
    Deposits refused in the replay: 4 before, 1 after.

    """
  expect run_on(agents, requests, "--bundles 1 --bundle-value 1000 --collect 4")
    == success(list, no_ids_warning)
}

test "a van that's short of the minimums still collects, and a tie goes to the first agent" {
  agents = "Hill,0,3500,5\nLake,0,9000,1\nRidge,0,9000,3\nTown,2000,0,\nBank,2000,0,"
  requests = """
    agent,date,time,kind,amount
    Hill,2027-01-04,09:00,withdrawal,2500
    Lake,2027-01-04,09:00,withdrawal,900
    Ridge,2027-01-04,09:00,withdrawal,1500
    Bank,2027-01-04,09:00,deposit,600
    Town,2027-01-04,09:00,deposit,600
    """
  list = """
    Agent  Bundles      Cash  Collect  Collected cash  Withdrawals refused  After  Deposits refused  After  Minimum
    Hill         2  2,000.00        0            0.00                    1      1                 0      0  5, 2 short (can't pay), 1 short (van empty)
    Lake         1  1,000.00        0            0.00                    1      0                 0      0  1
    Ridge        1  1,000.00        0            0.00                    1      1                 0      0  3, 2 short (van empty)
    Town         0      0.00        1        1,000.00                    0      0                 1      0
    Bank         0      0.00        0            0.00                    0      0                 1      1

    Bundles: 4 delivered, 0 kept back.
    Bundles collected: 1 of 1 allowed.
    Withdrawals refused in the replay: 3 before, 2 after.
    Deposits refused in the replay: 2 before, 1 after.

    Nothing was awarded beyond the minimums.

    Collection  Agent  Bundles  Refusals prevented
             1  Town         1                   1

    """
  options = "--bundles 4 --bundle-value 1000 --collect 1 --explain"
  expect run_on(agents, requests, options) == success(list, no_ids_warning)
}

test "--collect 0 counts deposits, and shows that nothing was collected" {
  agents = "Ada,0,1000,\nBank Street,4000,0,"
  requests = """
    agent,date,time,kind,amount
    Ada,2027-01-04,09:00,withdrawal,500
    Ada,2027-01-05,09:00,deposit,400
    Ada,2027-01-05,10:00,deposit,400
    Bank Street,2027-01-04,09:00,deposit,500
    """
  list = """
    Agent        Bundles  Cash  Collect  Collected cash  Withdrawals refused  After  Deposits refused  After  Minimum
    Ada                0  0.00        0            0.00                    1      1                 0      0
    Bank Street        0  0.00        0            0.00                    0      0                 1      1

    Bundles: 0 delivered, 1 kept back.
    Bundles collected: 0 of 0 allowed.
    Withdrawals refused in the replay: 1 before, 1 after.
    Deposits refused in the replay: 1 before, 1 after.

    Nothing was awarded beyond the minimums.

    Nothing was collected.

    """
  expect run_on(agents, requests, "--bundles 1 --bundle-value 1000 --collect 0 --explain")
    == success(list, no_ids_warning)
}

test "a trip with no agents still has the columns and lines for collecting" {
  list = """
    Agent  Bundles  Cash  Collect  Collected cash  Withdrawals refused  After  Deposits refused  After  Minimum

    Bundles: 0 delivered, 2 kept back.
    Bundles collected: 0 of 3 allowed.
    Withdrawals refused in the replay: 0 before, 0 after.
    Deposits refused in the replay: 0 before, 0 after.

    Nothing was awarded beyond the minimums.

    Nothing was collected.

    """
  options = "--bundles 2 --bundle-value 1000 --collect 3 --cash-limit 0 --explain"
  expect run_on("", "agent,date,time,kind,amount\n", options) == success(list, no_ids_warning)
}

test "--collect takes only a whole number" {
  allowed = each("1.5", "-1", "many", "1e3", "1,000", "\"\"", "", "--explain")
  requests = "agent,date,time,kind,amount\nBank Street,2027-01-04,09:00,deposit,500\n"
  options = "--bundles 1 --bundle-value 1000 --collect {allowed}"
  expect_bad_option(run_on("Bank Street,4000,0,", requests, options), "--collect")
}

test "drawn sheets print the model's collections" (seed: u64) {
  var rng = random.new(seed)
  district = random_district(edit rng, random_agent_or_town)
  loaded = rng.below(15)

  for allowed in [rng.below(3), rng.between(3, 20)] {
    model = model_trip(district.agents, loaded, allowed)
    list = expected_list(model, loaded, district.unit, allowed)
    explained = list + expected_awards(model) + expected_collections(model)
    for (flag, expected) in [("", list), ("--count-deposits", list), ("--explain", explained)] {
      expect district.run(loaded, "--collect {allowed} {flag}")
        == success(expected, district.sheet_warnings)
    }
  }
}
