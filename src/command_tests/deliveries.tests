// The list of deliveries and awards, with and without --count-deposits.
import random
import server/scenarios
import ../model { model_plan, random_agent }
import ./district { random_district }
import ./expected { expected_awards, expected_list }
import ./running { no_ids_warning, run_on, short_history_warning, success }

with scenarios

test "the list shows the deposits that a delivery costs" {
  agents = "Ada,0,10000,\nBo,0,10000,\nCy,0,500,"
  requests = """
    agent,date,time,kind,amount
    Ada,2027-01-04,09:00,withdrawal,500
    Ada,2027-01-05,09:10,deposit,400
    Ada,2027-01-05,09:20,deposit,400
    Ada,2027-01-05,09:30,deposit,400
    Bo,2027-01-04,09:00,withdrawal,500
    Bo,2027-01-05,09:10,deposit,400
    Cy,2027-01-05,09:10,deposit,500
    Cy,2027-01-05,09:20,deposit,0.01
    """
  list = """
    Agent  Bundles       Cash  Withdrawals refused  After  Deposits refused  After  Minimum
    Ada          1  10,000.00                    1      0                 0      3
    Bo           1  10,000.00                    1      0                 0      1
    Cy           0       0.00                    0      0                 1      1

    Bundles: 2 delivered, 1 kept back.
    Withdrawals refused in the replay: 2 before, 0 after.
    Deposits refused in the replay: 1 before, 5 after.
    Ada would refuse more customers in all: 1 before, 3 after.

    Award  Agent  Bundles  Refusals prevented
        1  Ada          1                   1
        2  Bo           1                   1

    """
  expect run_on(agents, requests, "--bundles 3 --bundle-value 10000 --explain")
    == success(list, no_ids_warning)
}

test "a minimum that does harm is named, and one that saves a deposit isn't" {
  agents = "Hill Village,300,2000,1\nSchool Road,500,1000,1"
  requests = """
    agent,date,time,kind,amount
    Hill Village,2027-01-04,08:00,withdrawal,1300
    Hill Village,2027-01-04,09:00,withdrawal,100
    Hill Village,2027-01-04,10:00,withdrawal,100
    School Road,2027-01-04,08:00,withdrawal,1500
    School Road,2027-01-04,09:00,deposit,1200
    """
  list = """
    Agent         Bundles      Cash  Withdrawals refused  After  Deposits refused  After  Minimum
    Hill Village        1  1,000.00                    1      2                 0      0  1
    School Road         1  1,000.00                    1      0                 1      0  1

    Bundles: 2 delivered, 0 kept back.
    Withdrawals refused in the replay: 2 before, 2 after.
    Deposits refused in the replay: 1 before, 0 after.
    Hill Village would refuse more customers in all: 1 before, 2 after.

    """
  expect run_on(agents, requests, "--bundles 2 --bundle-value 1000")
    == success(list, no_ids_warning)
}

test "--count-deposits takes the deposits that a bundle costs from its gain" {
  agents = "Ada,0,1000,\nBo,0,5000,\nCy,0,1000,"
  requests = """
    agent,date,time,kind,amount
    Ada,2027-01-04,09:00,withdrawal,300
    Ada,2027-01-04,10:00,withdrawal,300
    Ada,2027-01-04,11:00,withdrawal,300
    Ada,2027-01-05,09:00,deposit,400
    Ada,2027-01-05,10:00,deposit,400
    Bo,2027-01-04,09:00,withdrawal,400
    Bo,2027-01-04,10:00,withdrawal,400
    Cy,2027-01-04,09:00,withdrawal,500
    Cy,2027-01-05,09:00,deposit,400
    """
  list = """
    Agent  Bundles      Cash  Withdrawals refused  After  Deposits refused  After  Minimum
    Ada          1  1,000.00                    3      0                 0      2
    Bo           1  1,000.00                    2      0                 0      0
    Cy           0      0.00                    1      1                 0      0

    Bundles: 2 delivered, 1 kept back.
    Withdrawals refused in the replay: 6 before, 1 after.
    Deposits refused in the replay: 0 before, 2 after.

    Award  Agent  Bundles  Refusals prevented
        1  Bo           1                   2
        2  Ada          1                   1

    """
  expect run_on(agents, requests, "--bundles 3 --bundle-value 1000 --count-deposits --explain")
    == success(list, no_ids_warning)
}

test "--count-deposits still meets a harmful minimum, and sells no cash just for deposits" {
  agents = "Hill Village,0,1000,1\nCattle Yard,0,2000,\nSchool Road,0,1500,"
  requests = """
    agent,date,time,kind,amount
    Hill Village,2027-01-04,09:00,withdrawal,500
    Hill Village,2027-01-05,09:00,deposit,300
    Hill Village,2027-01-05,10:00,deposit,300
    Cattle Yard,2027-01-04,09:00,withdrawal,900
    Cattle Yard,2027-01-05,09:00,withdrawal,1800
    Cattle Yard,2027-01-06,09:00,deposit,1500
    School Road,2027-01-04,09:00,deposit,1500
    School Road,2027-01-04,10:00,deposit,200
    School Road,2027-01-04,11:00,deposit,200
    """
  list = """
    Agent         Bundles      Cash  Withdrawals refused  After  Deposits refused  After  Minimum
    Hill Village        1  1,000.00                    1      0                 0      2  1
    Cattle Yard         2  2,000.00                    2      0                 0      1
    School Road         0      0.00                    0      0                 2      2

    Bundles: 3 delivered, 2 kept back.
    Withdrawals refused in the replay: 3 before, 0 after.
    Deposits refused in the replay: 2 before, 5 after.
    Hill Village would refuse more customers in all: 1 before, 2 after.

    Award  Agent        Bundles  Refusals prevented
        1  Cattle Yard        2                   1

    """
  warnings = no_ids_warning + short_history_warning("School Road", 1, 3)
  expect run_on(agents, requests, "--bundles 5 --bundle-value 1000 --count-deposits --explain")
    == success(list, warnings)
}

test "drawn sheets print the model's list and awards" (seed: u64) {
  var rng = random.new(seed)
  district = random_district(edit rng, random_agent)

  // The first van often can't cover the minimums, and the second often has bundles to spare.
  for loaded in [rng.below(5), rng.between(5, 25)] {
    for (option, count_deposits) in [("", false), ("--count-deposits", true)] {
      model = model_plan(district.agents, loaded, count_deposits)
      list = expected_list(model, loaded, district.unit)
      for (flag, expected) in [("", list), ("--explain", list + expected_awards(model))] {
        expect district.run(loaded, "{option} {flag}") == success(expected, district.sheet_warnings)
      }
    }
  }
}
