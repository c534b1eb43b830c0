// How a sheet's headings, dates, times, kinds and amounts may be written.
import random
import server/scenarios { CommandResult }
import ./expected { money_text, unpadded }
import ./running {
  no_ids_warning, no_times_warning, one_bundle, refusal, run_on, run_on_sheets, success,
}

with scenarios

test "sheets are read as a spreadsheet saves them, with their columns in any order" {
  agents = "\u{feff}Phone, Minimum,Balance,AGENT,Cash\r\n"
    + "1,,5000,\"Ada, Ltd\",0\r\n"
    + ",,,,\r\n"
    + "2,0,5000, Bo ,0\r\n"
  requests = "Amount,Kind,Date,Agent\r\n"
    + "500,deposit,2027-01-04,\"ADA, LTD\"\r\n"
    + "500,withdrawal,2027-01-04,bo\r\n"
    + "500,withdrawal,2027-01-04,\"Ada, Ltd\"\r\n"
    + "500,deposit,2027-01-04,Bo\r\n"
  list = """
    Agent     Bundles      Cash  Withdrawals refused  After  Deposits refused  After  Minimum
    Ada, Ltd        0      0.00                    0      0                 0      0
    Bo              1  1,000.00                    1      0                 0      0

    Bundles: 1 delivered, 1 kept back.
    Withdrawals refused in the replay: 1 before, 0 after.
    Deposits refused in the replay: 0 before, 0 after.

    """
  expect run_on_sheets(agents, requests, "--bundles 2 --bundle-value 1000")
    == success(list, no_times_warning + no_ids_warning)
}

test "a misspelled heading is refused, even if there are no rows" {
  expect run_on_sheets("agent,cash,balance,minimun\n", "agent,date,time,kind,amount\n", one_bundle)
    == refusal("agents: minimum: is missing, on line 1")
}

test "a blank line counts toward the line that a refusal gives" {
  requests = """
    agent,date,time,kind,amount
    Ada,2027-01-04,09:00,withdrawal,500

    Cy,2027-01-04,09:00,withdrawal,500
    """
  expect run_on("Ada,0,9000,", requests, one_bundle)
    == refusal("requests: agent: Cy isn't in the list of agents, on line 4")
}

test "a date is the same day with midnight or a time zone after it" {
  agents = "Ada,500,9000,"
  requests = """
    agent,date,time,kind,amount
    Ada,2027-01-04,09:00,withdrawal,500
    Ada,2027-01-04 00:00:00,10:00,withdrawal,500
    Ada,2027-01-04 0:00:00,11:00,withdrawal,500
    Ada,2027-01-04T00:00:00,12:00,withdrawal,500
    Ada,2027-01-04T0:00:00.000,13:00,withdrawal,500
    Ada,2027-01-04Z,14:00,withdrawal,500
    """
  list = """
    Agent  Bundles      Cash  Withdrawals refused  After  Deposits refused  After  Minimum
    Ada          2  2,000.00                    5      1                 0      0

    Bundles: 2 delivered, 0 kept back.
    Withdrawals refused in the replay: 5 before, 1 after.
    Deposits refused in the replay: 0 before, 0 after.

    Award  Agent  Bundles  Refusals prevented
        1  Ada          1                   2
        2  Ada          1                   2

    """
  options = "--bundles 2 --bundle-value 1000 --explain"
  expect run_on(agents, requests, options) == success(list, no_ids_warning)
}

test "a date with any other time after it is refused" {
  requests = """
    agent,date,time,kind,amount
    Ada,2027-01-04,09:00,withdrawal,500
    Ada,2027-01-04 10:00:00,10:00,withdrawal,500
    """
  expect run_on("Ada,0,9000,", requests, one_bundle)
    == refusal("requests: date: must be a date, such as 2026-01-02, on line 3")
}

test "kinds may have capitals, and hours one digit" {
  agents = "Ada,0,5000,"
  requests = """
    agent,date,time,kind,amount
    Ada,2027-01-04,10:00,DEPOSIT,900
    Ada,2027-01-04,9:30,Withdrawal,400
    Ada,2027-01-04,9:59:59,withdrawal,500
    """
  list = """
    Agent  Bundles      Cash  Withdrawals refused  After  Deposits refused  After  Minimum
    Ada          1  1,000.00                    2      0                 0      0

    Bundles: 1 delivered, 1 kept back.
    Withdrawals refused in the replay: 2 before, 0 after.
    Deposits refused in the replay: 0 before, 0 after.

    """
  expect run_on(agents, requests, "--bundles 2 --bundle-value 1000")
    == success(list, no_ids_warning)
}

test "a time with PM, or an amount with a comma, is refused with the reason" {
  (cells, reason) = each(
    ("1:30 PM,withdrawal,400", "time: must be a time of day, such as 09:30"),
    (
      "09:30,withdrawal,\"1,500\"",
      "amount: must be 0 to 10000000000000000, with at most 2 decimal places and no marks between thousands",
    ),
  )

  requests = "agent,date,time,kind,amount\nAda,2027-01-04,{cells}\n"
  expect run_on("Ada,0,5000,", requests, one_bundle) == refusal("requests: {reason}, on line 2")
}

// In the rows' order the deposit pays for the withdrawal, but by the times it comes too late.
fn run_with_times_under(heading: Str) -> CommandResult {
  requests = """
    agent,date,{heading},kind,amount
    Ada,2027-01-04,17:00,deposit,900
    Ada,2027-01-04,09:00,withdrawal,900
    """
  run_on("Ada,0,5000,\n", requests, one_bundle)
}

test "a no-break space after the time's heading doesn't hide the times" {
  expect run_with_times_under("time").stdout.contains("1 delivered")
  expect run_with_times_under("time\u{a0}") == run_with_times_under("time")
}

test "whatever their heading, times are used or the command says that they weren't" {
  heading = each("", " ", "\u{a0}", "\u{200b}", "\u{feff}")
    + each("time", "TIME", "tiem", "hour", "timestamp", "")
    + each("", "\t", "\u{a0}", "\u{200e}", " (EAT)")

  ran = run_with_times_under(heading)
  expect ran.exit_code == 0
  warning = if ran.stdout.contains("1 delivered") { "" } else { no_times_warning }
  expect ran.stderr == warning + no_ids_warning
}

// Writes an amount as a spreadsheet might, with these marks and at least this many decimal places.
fn styled(hundredths: Int, thousands: Str, point: Str, places: Int) -> Text {
  whole = (hundredths / 100).with_commas().replace(",", thousands)
  var fraction = (hundredths % 100).zero_pad(2) + "0000"
  while fraction.size > places and fraction.ends_with("0") { _ = fraction.pop() }
  if fraction.is_empty() { whole } else { whole + point + fraction }
}

test "an amount is read as it was meant, or else refused" (seed: u64) {
  var rng = random.new(seed)
  hundredths = rng.between(1, 999) * 10.pow(rng.below(7))
  places = rng.below(5)

  // This plan changes if any one of the four amounts is read as less than the others.
  expected = "Ada|1|{money_text(hundredths)}|1|0|0|0"
  for (thousands, point) in [("", "."), (",", "."), (".", ","), (" ", ","), ("'", ".")] {
    for tried in 0..4 {
      var amounts = List.filled(4, styled(hundredths, "", ".", 2))
      amounts[tried] = styled(hundredths, thousands, point, places)
      [cash, balance, amount, bundle] = amounts else panic("there are four")
      request = "Ada,2027-01-04,09:00,withdrawal,\"{amount}\"\n"
      ran = run_on(
        "Ada,\"{cash}\",\"{balance}\",9\n",
        "agent,date,time,kind,amount\n" + request.repeat(2),
        "--bundles 9 --bundle-value \"{bundle}\"",
      )

      may_refuse = thousands != "" or places == 3
      if may_refuse and ran.exit_code == 2 and ran.stdout == "" { continue }
      expect ran.exit_code == 0
      expect unpadded(ran.stdout).lines()[1] == expected + "|9, 8 short (can't pay)"
    }
  }
}
