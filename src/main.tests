// These tests run the real main on a simulated machine.
import random
import server/scenarios { CommandResult, run_command, start_command, write_file }
import ./command_tests/expected { money_text, unpadded }
import ./command_tests/running {
  ada_and_bo, expect_bad_option, no_ids_warning, no_requests_warning, no_times_warning, one_bundle,
  refusal, repeats_warning, run_on, run_on_sheets, sheet_warning, short_history_warning, success,
}

with scenarios

const sample_agents: Str = embed "../sample/agents.csv"
const sample_requests: Str = embed "../sample/requests.csv"
const sample_plan: Str = embed "../sample/plan.txt"  // worked out by hand
const sample_van = "--bundles 7 --bundle-value 10000"

// This is here because `main` is private.
pub fn on_machine(scene: fn()) { scenarios.run(main, autostart: false, scene) }

fn run_on_sample(options: Str) -> CommandResult {
  run_on_sheets(sample_agents, sample_requests, options)
}

test "the sample's delivery list, with and without its awards" {
  awards = """

    Award  Agent        Bundles  Refusals prevented
        1  Market Gate        1                   4
        2  Bus Stage          1                   3
        3  Market Gate        1                   2
        4  Cattle Yard        2                   1

    """
  expect run_on_sample(sample_van) == success(sample_plan, no_ids_warning)
  expect run_on_sample("{sample_van} --explain") == success(sample_plan + awards, no_ids_warning)
}

test "a bad or missing sheet is named, and no list is printed" {
  on_machine(() => {
    write_file("agents", sample_agents)
    expect run_command("agents lost --bundles 1 --bundle-value 1")
      == refusal("lost: no such file or folder")
  })

  expect run_on_sheets(sample_agents.replace("Cattle", "Goat"), sample_requests, sample_van)
    == refusal("requests: agent: Cattle Yard isn't in the list of agents, on line 15")
  expect run_on_sheets(sample_requests, sample_requests, sample_van)
    == refusal("agents: cash: is missing, on line 1")
}

test "an impossible van is refused" {
  (van, culprit) = each(
    ("--bundles -1 --bundle-value 1", "--bundles"),
    ("--bundles 1 --bundle-value 0", "--bundle-value"),
    ("--bundles 1 --bundle-value -5", "--bundle-value"),
    ("--bundles 1", "--bundle-value"),
    ("--bundles 1 --bundle-value 1,500", "no marks between thousands"),
  )

  expect_bad_option(run_on_sample(van), culprit)
}

test "ten thousand, written as 10.000, isn't taken for ten" {
  expect run_on_sample(sample_van.replace("10000", "10.000")).exit_code == 2

  requests = sample_requests.replace("withdrawal,18000", "withdrawal,18.000")
  expect run_on_sheets(sample_agents, requests, sample_van).exit_code == 2
}

test "a list that nobody receives is reported as lost" {
  on_machine(() => {
    write_file("agents", sample_agents)
    write_file("requests", sample_requests)
    command = start_command("agents requests {sample_van}")
    command.close_output()
    expect command.wait_for_exit(1s) == 3
    expect command.stderr().starts_with(no_ids_warning + "kiosk-cash: the output is incomplete: ")
  })
}

// Writes an amount as a spreadsheet might, with these marks and at least this many decimal places.
fn styled(hundredths: Int, thousands: Str, point: Str, places: Int) -> Text {
  whole = (hundredths / 100).with_commas().replace(",", thousands)
  var fraction = (hundredths % 100).zero_pad(2) + "0000"
  while fraction.size > places and fraction.ends_with("0") { _ = fraction.pop() }
  if fraction.is_empty() { whole } else { whole + point + fraction }
}

test "an amount is read as it was meant, or else refused" (seed: u64) {
  var rng = random.new(seed)
  hundredths = rng.between(1, 999) * 10.pow(rng.below(7))
  places = rng.below(5)

  // This plan changes if any one of the four amounts is read as less than the others.
  expected = "Ada|1|{money_text(hundredths)}|1|0|0|0"
  for (thousands, point) in [("", "."), (",", "."), (".", ","), (" ", ","), ("'", ".")] {
    for tried in 0..4 {
      var amounts = List.filled(4, styled(hundredths, "", ".", 2))
      amounts[tried] = styled(hundredths, thousands, point, places)
      [cash, balance, amount, bundle] = amounts else panic("there are four")
      request = "Ada,2027-01-04,09:00,withdrawal,\"{amount}\"\n"
      ran = run_on(
        "Ada,\"{cash}\",\"{balance}\",9\n",
        "agent,date,time,kind,amount\n" + request.repeat(2),
        "--bundles 9 --bundle-value \"{bundle}\"",
      )

      may_refuse = thousands != "" or places == 3
      if may_refuse and ran.exit_code == 2 and ran.stdout == "" { continue }
      expect ran.exit_code == 0
      expect unpadded(ran.stdout).lines()[1] == expected + "|9, 8 short (can't pay)"
    }
  }
}

// In the rows' order the deposit pays for the withdrawal, but by the times it comes too late.
fn run_with_times_under(heading: Str) -> CommandResult {
  requests = """
    agent,date,{heading},kind,amount
    Ada,2027-01-04,17:00,deposit,900
    Ada,2027-01-04,09:00,withdrawal,900
    """
  run_on("Ada,0,5000,\n", requests, one_bundle)
}

test "a no-break space after the time's heading doesn't hide the times" {
  expect run_with_times_under("time").stdout.contains("1 delivered")
  expect run_with_times_under("time\u{a0}") == run_with_times_under("time")
}

test "whatever their heading, times are used or the command says that they weren't" {
  heading = each("", " ", "\u{a0}", "\u{200b}", "\u{feff}")
    + each("time", "TIME", "tiem", "hour", "timestamp", "")
    + each("", "\t", "\u{a0}", "\u{200e}", " (EAT)")

  ran = run_with_times_under(heading)
  expect ran.exit_code == 0
  warning = if ran.stdout.contains("1 delivered") { "" } else { no_times_warning }
  expect ran.stderr == warning + no_ids_warning
}

test "kinds may have capitals, and hours one digit" {
  agents = "Ada,0,5000,"
  requests = """
    agent,date,time,kind,amount
    Ada,2027-01-04,10:00,DEPOSIT,900
    Ada,2027-01-04,9:30,Withdrawal,400
    Ada,2027-01-04,9:59:59,withdrawal,500
    """
  list = """
    Agent  Bundles      Cash  Withdrawals refused  After  Deposits refused  After  Minimum
    Ada          1  1,000.00                    2      0                 0      0

    Bundles: 1 delivered, 1 kept back.
    Withdrawals refused in the replay: 2 before, 0 after.
    Deposits refused in the replay: 0 before, 0 after.

    """
  expect run_on(agents, requests, "--bundles 2 --bundle-value 1000")
    == success(list, no_ids_warning)
}

test "a time with PM, or an amount with a comma, is refused with the reason" {
  (cells, reason) = each(
    ("1:30 PM,withdrawal,400", "time: must be a time of day, such as 09:30"),
    (
      "09:30,withdrawal,\"1,500\"",
      "amount: must be 0 to 10000000000000000, with at most 2 decimal places and no marks between thousands",
    ),
  )

  requests = "agent,date,time,kind,amount\nAda,2027-01-04,{cells}\n"
  expect run_on("Ada,0,5000,", requests, one_bundle) == refusal("requests: {reason}, on line 2")
}

test "repeated rows don't win a bundle" {
  agents = "Ada,0,5000,\nBo,0,5000,"
  requests = """
    agent,date,time,kind,amount,id
    Ada,2027-01-04,09:00,withdrawal,200,T101
    Ada,2027-01-04,10:00,withdrawal,200,T102
    Ada,2027-01-04,11:00,withdrawal,200,T103
    Bo,2027-01-05,09:00,withdrawal,200,T104
    Bo,2027-01-05,10:00,withdrawal,200,T105
    BO,2027-01-05,9:00,Withdrawal,200.00, T104
    Bo,2027-01-05,10:00,withdrawal,200,T105
    """
  list = """
    Agent  Bundles      Cash  Withdrawals refused  After  Deposits refused  After  Minimum
    Ada          1  1,000.00                    3      0                 0      0
    Bo           0      0.00                    2      2                 0      0

    Bundles: 1 delivered, 0 kept back.
    Withdrawals refused in the replay: 5 before, 2 after.
    Deposits refused in the replay: 0 before, 0 after.

    """
  expect run_on(agents, requests, one_bundle) == success(list, repeats_warning("2 repeated rows"))
}

test "a repeat needs the same agent, date and id, and keeps the first row's place" {
  agents = "Ada,0,5000,\nBo,0,5000,"
  requests = """
    agent,date,time,kind,amount,id
    Ada,2027-01-04,09:00,withdrawal,200,a1
    Ada,2027-01-04,09:00,withdrawal,200,A1
    Ada,2027-01-05,09:00,withdrawal,200,a1
    Bo,2027-01-04,09:00,withdrawal,200,a1
    Bo,2027-01-04,09:00,withdrawal,200,
    Bo,2027-01-04,09:00,withdrawal,200,
    Bo,2027-01-04,09:00,deposit,700,a2
    Bo,2027-01-04,09:00,withdrawal,700,a3
    Bo,2027-01-04,09:00,deposit,700,a2
    """
  list = """
    Agent  Bundles  Cash  Withdrawals refused  After  Deposits refused  After  Minimum
    Ada          0  0.00                    3      3                 0      0
    Bo           0  0.00                    3      3                 0      0

    Bundles: 0 delivered, 0 kept back.
    Withdrawals refused in the replay: 6 before, 6 after.
    Deposits refused in the replay: 0 before, 0 after.

    """
  expect run_on(agents, requests, "--bundles 0 --bundle-value 1000")
    == success(list, repeats_warning("1 repeated row"))
}

test "rows that share an id but disagree are refused" {
  agents = "Ada,0,5000,"
  requests = """
    agent,date,time,kind,amount,id
    Ada,2027-01-04,09:00,withdrawal,2000,T101
    Ada,2027-01-04,10:00,withdrawal,200,T102
    Ada,2027-01-04,09:00,withdrawal,20,T101
    """
  expect run_on(agents, requests, one_bundle)
    == refusal("requests: id: T101 has a different time, kind or amount on line 4 than on line 2")
}

test "an agent whom the export missed is warned of" {
  requests = "agent,date,time,kind,amount\nAda,2027-01-04,09:00,withdrawal,500\n"
  list = """
    Agent  Bundles      Cash  Withdrawals refused  After  Deposits refused  After  Minimum
    Ada          1  1,000.00                    1      0                 0      0
    Bo           0      0.00                    0      0                 0      0

    Bundles: 1 delivered, 0 kept back.
    Withdrawals refused in the replay: 1 before, 0 after.
    Deposits refused in the replay: 0 before, 0 after.

    """
  warnings = no_ids_warning + sheet_warning("requests", "Bo has no requests")
  expect run_on(ada_and_bo, requests, one_bundle) == success(list, warnings)
}

test "a short history is warned of, and isn't scaled" {
  requests = """
    agent,date,time,kind,amount
    Old,2027-01-01,09:00,withdrawal,100
    Old,2027-01-02,09:00,withdrawal,100
    Old,2027-01-03,09:00,withdrawal,100
    Old,2027-01-04,09:00,withdrawal,100
    Old,2027-01-05,09:00,withdrawal,100
    New,2027-01-04,09:00,withdrawal,100
    New,2027-01-04,10:00,withdrawal,100
    New,2027-01-05,09:00,withdrawal,100
    New,2027-01-05,10:00,withdrawal,100
    """
  list = """
    Agent  Bundles      Cash  Withdrawals refused  After  Deposits refused  After  Minimum
    Old          1  1,000.00                    5      0                 0      0
    New          0      0.00                    4      4                 0      0

    Bundles: 1 delivered, 0 kept back.
    Withdrawals refused in the replay: 9 before, 4 after.
    Deposits refused in the replay: 0 before, 0 after.

    """
  warnings = no_ids_warning + sheet_warning("requests", "New has requests on only 2 of 5 dates")
  expect run_on("Old,0,9000,\nNew,0,9000,", requests, one_bundle) == success(list, warnings)
}

test "a sheet of headings alone warns of every agent, in their order" {
  ran = run_on("Zoe,0,9000,\nAda,0,9000,", "agent,date,time,kind,amount,id\n", one_bundle)
  expect ran.exit_code == 0
  expect ran.stderr == no_requests_warning("Zoe") + no_requests_warning("Ada")
}

// Nobody has all four dates, and two of them are spelled in two ways.
test "exactly half of the sheet's dates is enough" {
  requests = """
    agent,date,time,kind,amount,id
    Ada,2027-01-01,09:00,withdrawal,100,
    Ada,2027-01-02,09:00,withdrawal,100,
    Bo,2027-01-03,09:00,deposit,100,
    Bo,9999-12-31,09:00,deposit,0,
    Bo,2027-01-03T00:00:00,09:00,deposit,100,
    CY,2027-01-01,09:00,withdrawal,100,
    cy,2027-01-01 0:00:00,10:00,withdrawal,100,
    """
  ran = run_on("{ada_and_bo}\nCy,0,9000,", requests, one_bundle)
  expect ran.exit_code == 0 and ran.stderr == short_history_warning("Cy", 1, 4)
}

// Bo wins the bundle if his repeat counts, and otherwise the tie goes to Ada.
fn run_with_ids_under(heading: Str) -> CommandResult {
  requests = """
    agent,date,time,kind,amount,{heading}
    Ada,2027-01-04,09:00,withdrawal,500,T1
    Bo,2027-01-04,09:00,withdrawal,500,T2
    Bo,2027-01-04,09:00,withdrawal,500,T2
    """
  run_on(ada_and_bo, requests, one_bundle)
}

test "ids under another heading aren't read, and the command says so" {
  list = """
    Agent  Bundles      Cash  Withdrawals refused  After  Deposits refused  After  Minimum
    Ada          0      0.00                    1      1                 0      0
    Bo           1  1,000.00                    2      0                 0      0

    Bundles: 1 delivered, 0 kept back.
    Withdrawals refused in the replay: 3 before, 1 after.
    Deposits refused in the replay: 0 before, 0 after.

    """
  expect run_with_ids_under("Transaction ID") == success(list, no_ids_warning)
}

test "whatever their heading, ids are used or the command says that they weren't" {
  heading = each("", " ", "\u{a0}", "\u{200b}", "\u{feff}")
    + each("id", "ID", "ids", "request_id", "reference", "")
    + each("", "\t", "\u{a0}", "\u{200b}", " no.")

  ran = run_with_ids_under(heading)
  counted_once = ran.stdout.contains("Withdrawals refused in the replay: 2 before")
  expect ran.exit_code == 0
  expect ran.stderr == if counted_once { repeats_warning("1 repeated row") } else { no_ids_warning }
}

test "ditto marks that swallow a request are warned of" {
  requests = """
    agent,date,time,kind,amount,note
    Ada,2027-01-04,09:00,withdrawal,500,
    Bo,2027-01-04,09:00,withdrawal,500,"
    Bo,2027-01-05,09:00,withdrawal,500,"
    """
  list = """
    Agent  Bundles      Cash  Withdrawals refused  After  Deposits refused  After  Minimum
    Ada          1  1,000.00                    1      0                 0      0
    Bo           0      0.00                    1      1                 0      0

    Bundles: 1 delivered, 0 kept back.
    Withdrawals refused in the replay: 2 before, 1 after.
    Deposits refused in the replay: 0 before, 0 after.

    """
  warnings =
    sheet_warning("requests", "1 row has a cell of several lines, first on line 3") + no_ids_warning
  expect run_on(ada_and_bo, requests, one_bundle) == success(list, warnings)
}

test "ditto marks that swallow a village are warned of, along with a real note" {
  agents = """
    agent,cash,balance,minimum,note
    Ada,0,9000,,"
    Hill,0,9000,2,"
    Bo,0,9000,,"by the bridge
    open late"
    """
  requests = """
    agent,date,time,kind,amount
    Ada,2027-01-04,09:00,withdrawal,500
    Bo,2027-01-04,09:00,withdrawal,500
    """
  list = """
    Agent  Bundles      Cash  Withdrawals refused  After  Deposits refused  After  Minimum
    Ada          1  1,000.00                    1      0                 0      0
    Bo           1  1,000.00                    1      0                 0      0

    Bundles: 2 delivered, 1 kept back.
    Withdrawals refused in the replay: 2 before, 0 after.
    Deposits refused in the replay: 0 before, 0 after.

    """
  options = "--bundles 3 --bundle-value 1000"
  warning = sheet_warning("agents", "2 rows have a cell of several lines, first on line 2")
  expect run_on_sheets(agents, requests, options) == success(list, warning + no_ids_warning)

  // If the lost village has requests, the warning is what explains the refusal.
  refused = refusal("requests: agent: Hill isn't in the list of agents, on line 3")
  expect run_on_sheets(agents, requests.replace("Bo", "Hill"), options)
    == CommandResult { ..refused, stderr: warning + refused.stderr }
}

test "an invisible space in an id doesn't double a request" {
  requests = """
    agent,date,time,kind,amount,id
    Ada,2027-01-04,09:00,withdrawal,500,00122
    Bo,2027-01-04,09:00,withdrawal,500,00123
    Bo,2027-01-04,09:00,withdrawal,500,00123\u{200b}
    Bo,2027-01-04,09:00,withdrawal,500,\u{feff} 00123
    """
  list = """
    Agent  Bundles      Cash  Withdrawals refused  After  Deposits refused  After  Minimum
    Ada          1  1,000.00                    1      0                 0      0
    Bo           0      0.00                    1      1                 0      0

    Bundles: 1 delivered, 0 kept back.
    Withdrawals refused in the replay: 2 before, 1 after.
    Deposits refused in the replay: 0 before, 0 after.

    """
  expect run_on(ada_and_bo, requests, one_bundle)
    == success(list, repeats_warning("2 repeated rows"))
}
