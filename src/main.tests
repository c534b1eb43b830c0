// The command on the sample, and its exit codes. The rest of its tests are in command_tests/, by
// subject. They all run the real main on a simulated machine.
import server/scenarios { CommandResult, run_command, start_command, write_file }
import ./command_tests/running {
  expect_bad_option, no_ids_warning, refusal, run_on_sheets, success,
}

with scenarios

const sample_agents: Str = embed "../sample/agents.csv"
const sample_requests: Str = embed "../sample/requests.csv"
const sample_plan: Str = embed "../sample/plan.txt"  // worked out by hand
const sample_van = "--bundles 7 --bundle-value 10000"

// This is here because `main` is private.
pub fn on_machine(scene: fn()) { scenarios.run(main, autostart: false, scene) }

fn run_on_sample(options: Str) -> CommandResult {
  run_on_sheets(sample_agents, sample_requests, options)
}

test "the sample's delivery list, with and without its awards" {
  awards = """

    Award  Agent        Bundles  Refusals prevented
        1  Market Gate        1                   4
        2  Bus Stage          1                   3
        3  Market Gate        1                   2
        4  Cattle Yard        2                   1

    """
  expect run_on_sample(sample_van) == success(sample_plan, no_ids_warning)
  expect run_on_sample("{sample_van} --explain") == success(sample_plan + awards, no_ids_warning)
}

test "a bad or missing sheet is named, and no list is printed" {
  on_machine(() => {
    write_file("agents", sample_agents)
    expect run_command("agents lost --bundles 1 --bundle-value 1")
      == refusal("lost: no such file or folder")
  })

  expect run_on_sheets(sample_agents.replace("Cattle", "Goat"), sample_requests, sample_van)
    == refusal("requests: agent: Cattle Yard isn't in the list of agents, on line 15")
  expect run_on_sheets(sample_requests, sample_requests, sample_van)
    == refusal("agents: cash: is missing, on line 1")
}

test "an impossible van is refused" {
  (van, culprit) = each(
    ("--bundles -1 --bundle-value 1", "--bundles"),
    ("--bundles 1 --bundle-value 0", "--bundle-value"),
    ("--bundles 1 --bundle-value -5", "--bundle-value"),
    ("--bundles 1", "--bundle-value"),
    ("--bundles 1 --bundle-value 1,500", "no marks between thousands"),
  )

  expect_bad_option(run_on_sample(van), culprit)
}

test "ten thousand, written as 10.000, isn't taken for ten" {
  expect run_on_sample(sample_van.replace("10000", "10.000")).exit_code == 2

  requests = sample_requests.replace("withdrawal,18000", "withdrawal,18.000")
  expect run_on_sheets(sample_agents, requests, sample_van).exit_code == 2
}

test "a list that nobody receives is reported as lost" {
  on_machine(() => {
    write_file("agents", sample_agents)
    write_file("requests", sample_requests)
    command = start_command("agents requests {sample_van}")
    command.close_output()
    expect command.wait_for_exit(1s) == 3
    expect command.stderr().starts_with(no_ids_warning + "kiosk-cash: the output is incomplete: ")
  })
}
