// Ids, and the repeated rows that they drop.
import server/scenarios { CommandResult }
import ./running {
  ada_and_bo, no_ids_warning, one_bundle, refusal, repeats_warning, run_on, success,
}

with scenarios

test "repeated rows don't win a bundle" {
  agents = "Ada,0,5000,\nBo,0,5000,"
  requests = """
    agent,date,time,kind,amount,id
    Ada,2027-01-04,09:00,withdrawal,200,T101
    Ada,2027-01-04,10:00,withdrawal,200,T102
    Ada,2027-01-04,11:00,withdrawal,200,T103
    Bo,2027-01-05,09:00,withdrawal,200,T104
    Bo,2027-01-05,10:00,withdrawal,200,T105
    BO,2027-01-05,9:00,Withdrawal,200.00, T104
    Bo,2027-01-05,10:00,withdrawal,200,T105
    """
  list = """
    Agent  Bundles      Cash  Withdrawals refused  After  Deposits refused  After  Minimum
    Ada          1  1,000.00                    3      0                 0      0
    Bo           0      0.00                    2      2                 0      0

    Bundles: 1 delivered, 0 kept back.
    Withdrawals refused in the replay: 5 before, 2 after.
    Deposits refused in the replay: 0 before, 0 after.

    """
  expect run_on(agents, requests, one_bundle) == success(list, repeats_warning("2 repeated rows"))
}

test "a repeat needs the same agent, date and id, and keeps the first row's place" {
  agents = "Ada,0,5000,\nBo,0,5000,"
  requests = """
    agent,date,time,kind,amount,id
    Ada,2027-01-04,09:00,withdrawal,200,a1
    Ada,2027-01-04,09:00,withdrawal,200,A1
    Ada,2027-01-05,09:00,withdrawal,200,a1
    Bo,2027-01-04,09:00,withdrawal,200,a1
    Bo,2027-01-04,09:00,withdrawal,200,
    Bo,2027-01-04,09:00,withdrawal,200,
    Bo,2027-01-04,09:00,deposit,700,a2
    Bo,2027-01-04,09:00,withdrawal,700,a3
    Bo,2027-01-04,09:00,deposit,700,a2
    """
  list = """
    Agent  Bundles  Cash  Withdrawals refused  After  Deposits refused  After  Minimum
    Ada          0  0.00                    3      3                 0      0
    Bo           0  0.00                    3      3                 0      0

    Bundles: 0 delivered, 0 kept back.
    Withdrawals refused in the replay: 6 before, 6 after.
    Deposits refused in the replay: 0 before, 0 after.

    """
  expect run_on(agents, requests, "--bundles 0 --bundle-value 1000")
    == success(list, repeats_warning("1 repeated row"))
}

test "an invisible space in an id doesn't double a request" {
  requests = """
    agent,date,time,kind,amount,id
    Ada,2027-01-04,09:00,withdrawal,500,00122
    Bo,2027-01-04,09:00,withdrawal,500,00123
    Bo,2027-01-04,09:00,withdrawal,500,00123\u{200b}
    Bo,2027-01-04,09:00,withdrawal,500,\u{feff} 00123
    """
  list = """
    Agent  Bundles      Cash  Withdrawals refused  After  Deposits refused  After  Minimum
    Ada          1  1,000.00                    1      0                 0      0
    Bo           0      0.00                    1      1                 0      0

    Bundles: 1 delivered, 0 kept back.
    Withdrawals refused in the replay: 2 before, 1 after.
    Deposits refused in the replay: 0 before, 0 after.

    """
  expect run_on(ada_and_bo, requests, one_bundle)
    == success(list, repeats_warning("2 repeated rows"))
}

test "rows that share an id but disagree are refused" {
  agents = "Ada,0,5000,"
  requests = """
    agent,date,time,kind,amount,id
    Ada,2027-01-04,09:00,withdrawal,2000,T101
    Ada,2027-01-04,10:00,withdrawal,200,T102
    Ada,2027-01-04,09:00,withdrawal,20,T101
    """
  expect run_on(agents, requests, one_bundle)
    == refusal("requests: id: T101 has a different time, kind or amount on line 4 than on line 2")
}

// Bo wins the bundle if his repeat counts, and otherwise the tie goes to Ada.
fn run_with_ids_under(heading: Str) -> CommandResult {
  requests = """
    agent,date,time,kind,amount,{heading}
    Ada,2027-01-04,09:00,withdrawal,500,T1
    Bo,2027-01-04,09:00,withdrawal,500,T2
    Bo,2027-01-04,09:00,withdrawal,500,T2
    """
  run_on(ada_and_bo, requests, one_bundle)
}

test "ids under another heading aren't read, and the command says so" {
  list = """
    Agent  Bundles      Cash  Withdrawals refused  After  Deposits refused  After  Minimum
    Ada          0      0.00                    1      1                 0      0
    Bo           1  1,000.00                    2      0                 0      0

    Bundles: 1 delivered, 0 kept back.
    Withdrawals refused in the replay: 3 before, 1 after.
    Deposits refused in the replay: 0 before, 0 after.

    """
  expect run_with_ids_under("Transaction ID") == success(list, no_ids_warning)
}

test "whatever their heading, ids are used or the command says that they weren't" {
  heading = each("", " ", "\u{a0}", "\u{200b}", "\u{feff}")
    + each("id", "ID", "ids", "request_id", "reference", "")
    + each("", "\t", "\u{a0}", "\u{200b}", " no.")

  ran = run_with_ids_under(heading)
  counted_once = ran.stdout.contains("Withdrawals refused in the replay: 2 before")
  expect ran.exit_code == 0
  expect ran.stderr == if counted_once { repeats_warning("1 repeated row") } else { no_ids_warning }
}
