// How a sheet's headings, times, kinds and amounts may be written.
import random
import server/scenarios { CommandResult }
import ./expected { money_text, unpadded }
import ./running { no_ids_warning, no_times_warning, one_bundle, refusal, run_on, success }

with scenarios

test "kinds may have capitals, and hours one digit" {
  agents = "Ada,0,5000,"
  requests = """
    agent,date,time,kind,amount
    Ada,2027-01-04,10:00,DEPOSIT,900
    Ada,2027-01-04,9:30,Withdrawal,400
    Ada,2027-01-04,9:59:59,withdrawal,500
    """
  list = """
    Agent  Bundles      Cash  Withdrawals refused  After  Deposits refused  After  Minimum
    Ada          1  1,000.00                    2      0                 0      0

    Bundles: 1 delivered, 1 kept back.
    Withdrawals refused in the replay: 2 before, 0 after.
    Deposits refused in the replay: 0 before, 0 after.

    """
  expect run_on(agents, requests, "--bundles 2 --bundle-value 1000")
    == success(list, no_ids_warning)
}

test "a time with PM, or an amount with a comma, is refused with the reason" {
  (cells, reason) = each(
    ("1:30 PM,withdrawal,400", "time: must be a time of day, such as 09:30"),
    (
      "09:30,withdrawal,\"1,500\"",
      "amount: must be 0 to 10000000000000000, with at most 2 decimal places and no marks between thousands",
    ),
  )

  requests = "agent,date,time,kind,amount\nAda,2027-01-04,{cells}\n"
  expect run_on("Ada,0,5000,", requests, one_bundle) == refusal("requests: {reason}, on line 2")
}

// In the rows' order the deposit pays for the withdrawal, but by the times it comes too late.
fn run_with_times_under(heading: Str) -> CommandResult {
  requests = """
    agent,date,{heading},kind,amount
    Ada,2027-01-04,17:00,deposit,900
    Ada,2027-01-04,09:00,withdrawal,900
    """
  run_on("Ada,0,5000,\n", requests, one_bundle)
}

test "a no-break space after the time's heading doesn't hide the times" {
  expect run_with_times_under("time").stdout.contains("1 delivered")
  expect run_with_times_under("time\u{a0}") == run_with_times_under("time")
}

test "whatever their heading, times are used or the command says that they weren't" {
  heading = each("", " ", "\u{a0}", "\u{200b}", "\u{feff}")
    + each("time", "TIME", "tiem", "hour", "timestamp", "")
    + each("", "\t", "\u{a0}", "\u{200e}", " (EAT)")

  ran = run_with_times_under(heading)
  expect ran.exit_code == 0
  warning = if ran.stdout.contains("1 delivered") { "" } else { no_times_warning }
  expect ran.stderr == warning + no_ids_warning
}

// Writes an amount as a spreadsheet might, with these marks and at least this many decimal places.
fn styled(hundredths: Int, thousands: Str, point: Str, places: Int) -> Text {
  whole = (hundredths / 100).with_commas().replace(",", thousands)
  var fraction = (hundredths % 100).zero_pad(2) + "0000"
  while fraction.size > places and fraction.ends_with("0") { _ = fraction.pop() }
  if fraction.is_empty() { whole } else { whole + point + fraction }
}

test "an amount is read as it was meant, or else refused" (seed: u64) {
  var rng = random.new(seed)
  hundredths = rng.between(1, 999) * 10.pow(rng.below(7))
  places = rng.below(5)

  // This plan changes if any one of the four amounts is read as less than the others.
  expected = "Ada|1|{money_text(hundredths)}|1|0|0|0"
  for (thousands, point) in [("", "."), (",", "."), (".", ","), (" ", ","), ("'", ".")] {
    for tried in 0..4 {
      var amounts = List.filled(4, styled(hundredths, "", ".", 2))
      amounts[tried] = styled(hundredths, thousands, point, places)
      [cash, balance, amount, bundle] = amounts else panic("there are four")
      request = "Ada,2027-01-04,09:00,withdrawal,\"{amount}\"\n"
      ran = run_on(
        "Ada,\"{cash}\",\"{balance}\",9\n",
        "agent,date,time,kind,amount\n" + request.repeat(2),
        "--bundles 9 --bundle-value \"{bundle}\"",
      )

      may_refuse = thousands != "" or places == 3
      if may_refuse and ran.exit_code == 2 and ran.stdout == "" { continue }
      expect ran.exit_code == 0
      expect unpadded(ran.stdout).lines()[1] == expected + "|9, 8 short (can't pay)"
    }
  }
}
