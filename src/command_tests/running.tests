// Runs the real command on a simulated machine, and spells out how a run can end. The files beside
// this one each test a subject.
import server/scenarios { CommandResult, run_command, write_file }
import ../main { on_machine }

pub const one_bundle = "--bundles 1 --bundle-value 1000"
pub const ada_and_bo = "Ada,0,9000,\nBo,0,9000,"

// The sheets are saved as the files `agents` and `requests`.
pub fn run_on_sheets(agents: Str, requests: Str, options: Str) -> CommandResult {
  var ran = CommandResult {}
  on_machine(() => {
    write_file("agents", agents)
    write_file("requests", requests)
    ran = run_command("agents requests {options}")
  })

  ran
}

// Supplies the usual headings for the agents, whose rows are all that most tests vary.
pub fn run_on(agent_rows: Str, requests: Str, options: Str) -> CommandResult {
  run_on_sheets("agent,cash,balance,minimum\n" + agent_rows, requests, options)
}

pub fn success(list: Str, warnings: Str) -> CommandResult {
  CommandResult { stdout: list, stderr: warnings }
}

pub fn refusal(message: Str) -> CommandResult {
  CommandResult { exit_code: 2, stderr: "kiosk-cash: {message}\n" }
}

// The wording of a bad option's message is the library's, so only the culprit is looked for.
pub fn expect_bad_option(ran: CommandResult, culprit: Str) {
  expect ran.exit_code == 2 and ran.stdout == ""
  expect ran.stderr.lines()[0].contains(culprit)
}

pub fn sheet_warning(sheet: Str, message: Str) -> Text {
  "kiosk-cash: {sheet}: warning: {message}\n"
}

pub const no_times_warning: Text =
  sheet_warning("requests", "there's no time column, so the rows' order decides")

pub const no_ids_warning: Text =
  sheet_warning("requests", "there's no id column, so any repeated rows count twice")

pub fn repeats_warning(rows: Str) -> Text { sheet_warning("requests", "left out {rows}") }

pub fn no_requests_warning(name: Str) -> Text {
  sheet_warning("requests", "{name} has no requests")
}

pub fn short_history_warning(name: Str, present: Int, date_count: Int) -> Text {
  sheet_warning("requests", "{name} has requests on only {present} of {date_count} dates")
}

pub fn overfilled_warning(name: Str, till: Str) -> Text {
  "kiosk-cash: warning: {name}'s minimum takes their cash to {till}, above --cash-limit\n"
}
