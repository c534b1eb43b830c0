// The warning of cells of several lines, which may have swallowed rows.
import server/scenarios { CommandResult }
import ./running {
  ada_and_bo, no_ids_warning, one_bundle, refusal, run_on, run_on_sheets, sheet_warning, success,
}

with scenarios

test "ditto marks that swallow a request are warned of" {
  requests = """
    agent,date,time,kind,amount,note
    Ada,2027-01-04,09:00,withdrawal,500,
    Bo,2027-01-04,09:00,withdrawal,500,"
    Bo,2027-01-05,09:00,withdrawal,500,"
    """
  list = """
    Agent  Bundles      Cash  Withdrawals refused  After  Deposits refused  After  Minimum
    Ada          1  1,000.00                    1      0                 0      0
    Bo           0      0.00                    1      1                 0      0

    Bundles: 1 delivered, 0 kept back.
    Withdrawals refused in the replay: 2 before, 1 after.
    Deposits refused in the replay: 0 before, 0 after.

    """
  warnings =
    sheet_warning("requests", "1 row has a cell of several lines, first on line 3") + no_ids_warning
  expect run_on(ada_and_bo, requests, one_bundle) == success(list, warnings)
}

test "ditto marks that swallow a village are warned of, along with a real note" {
  agents = """
    agent,cash,balance,minimum,note
    Ada,0,9000,,"
    Hill,0,9000,2,"
    Bo,0,9000,,"by the bridge
    open late"
    """
  requests = """
    agent,date,time,kind,amount
    Ada,2027-01-04,09:00,withdrawal,500
    Bo,2027-01-04,09:00,withdrawal,500
    """
  list = """
    Agent  Bundles      Cash  Withdrawals refused  After  Deposits refused  After  Minimum
    Ada          1  1,000.00                    1      0                 0      0
    Bo           1  1,000.00                    1      0                 0      0

    Bundles: 2 delivered, 1 kept back.
    Withdrawals refused in the replay: 2 before, 0 after.
    Deposits refused in the replay: 0 before, 0 after.

    """
  options = "--bundles 3 --bundle-value 1000"
  warning = sheet_warning("agents", "2 rows have a cell of several lines, first on line 2")
  expect run_on_sheets(agents, requests, options) == success(list, warning + no_ids_warning)

  // If the lost village has requests, the warning is what explains the refusal.
  refused = refusal("requests: agent: Hill isn't in the list of agents, on line 3")
  expect run_on_sheets(agents, requests.replace("Bo", "Hill"), options)
    == CommandResult { ..refused, stderr: warning + refused.stderr }
}
