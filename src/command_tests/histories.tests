// The warnings of agents whose history is missing or short.
import server/scenarios
import ./running {
  ada_and_bo, no_ids_warning, no_requests_warning, one_bundle, run_on, sheet_warning,
  short_history_warning, success,
}

with scenarios

test "an agent whom the export missed is warned of" {
  requests = "agent,date,time,kind,amount\nAda,2027-01-04,09:00,withdrawal,500\n"
  list = """
    Agent  Bundles      Cash  Withdrawals refused  After  Deposits refused  After  Minimum
    Ada          1  1,000.00                    1      0                 0      0
    Bo           0      0.00                    0      0                 0      0

    Bundles: 1 delivered, 0 kept back.
    Withdrawals refused in the replay: 1 before, 0 after.
    Deposits refused in the replay: 0 before, 0 after.

    """
  warnings = no_ids_warning + sheet_warning("requests", "Bo has no requests")
  expect run_on(ada_and_bo, requests, one_bundle) == success(list, warnings)
}

test "a sheet of headings alone warns of every agent, in their order" {
  ran = run_on("Zoe,0,9000,\nAda,0,9000,", "agent,date,time,kind,amount,id\n", one_bundle)
  expect ran.exit_code == 0
  expect ran.stderr == no_requests_warning("Zoe") + no_requests_warning("Ada")
}

test "a short history is warned of, and isn't scaled" {
  requests = """
    agent,date,time,kind,amount
    Old,2027-01-01,09:00,withdrawal,100
    Old,2027-01-02,09:00,withdrawal,100
    Old,2027-01-03,09:00,withdrawal,100
    Old,2027-01-04,09:00,withdrawal,100
    Old,2027-01-05,09:00,withdrawal,100
    New,2027-01-04,09:00,withdrawal,100
    New,2027-01-04,10:00,withdrawal,100
    New,2027-01-05,09:00,withdrawal,100
    New,2027-01-05,10:00,withdrawal,100
    """
  list = """
    Agent  Bundles      Cash  Withdrawals refused  After  Deposits refused  After  Minimum
    Old          1  1,000.00                    5      0                 0      0
    New          0      0.00                    4      4                 0      0

    Bundles: 1 delivered, 0 kept back.
    Withdrawals refused in the replay: 9 before, 4 after.
    Deposits refused in the replay: 0 before, 0 after.

    """
  warnings = no_ids_warning + sheet_warning("requests", "New has requests on only 2 of 5 dates")
  expect run_on("Old,0,9000,\nNew,0,9000,", requests, one_bundle) == success(list, warnings)
}

// Nobody has all four dates, and two of them are spelled in two ways.
test "exactly half of the sheet's dates is enough" {
  requests = """
    agent,date,time,kind,amount,id
    Ada,2027-01-01,09:00,withdrawal,100,
    Ada,2027-01-02,09:00,withdrawal,100,
    Bo,2027-01-03,09:00,deposit,100,
    Bo,9999-12-31,09:00,deposit,0,
    Bo,2027-01-03T00:00:00,09:00,deposit,100,
    CY,2027-01-01,09:00,withdrawal,100,
    cy,2027-01-01 0:00:00,10:00,withdrawal,100,
    """
  ran = run_on("{ada_and_bo}\nCy,0,9000,", requests, one_bundle)
  expect ran.exit_code == 0 and ran.stderr == short_history_warning("Cy", 1, 4)
}
