// These tests run the real main on a simulated machine.
import server/scenarios { CommandResult, run_command, write_file }

const sample_agents: Str = embed "../sample/agents.csv"
const sample_requests: Str = embed "../sample/requests.csv"
const sample_plan: Str = embed "../sample/plan.txt"  // worked out by hand
const sample_command = "agents requests --bundles 7 --bundle-value 10000"

fn with_sample(scene: fn()) {
  files = [("agents", sample_agents), ("requests", sample_requests)]
  scenarios.run(main, autostart: false, files: files.map(x => (x.0, x.1.bytes)), scene)
}

fn refusal(message: Str) -> CommandResult {
  CommandResult { exit_code: 2, stderr: "kiosk-cash: {message}\n" }
}

test "the sample's delivery list, with and without its awards" with scenarios {
  awards = """

    Award  Agent        Bundles  Refusals prevented
        1  Market Gate        1                   4
        2  Bus Stage          1                   3
        3  Market Gate        1                   2
        4  Cattle Yard        2                   1

    """
  with_sample(() => {
    expect run_command(sample_command) == CommandResult { stdout: sample_plan }
    expect run_command("{sample_command} --explain")
      == CommandResult { stdout: sample_plan + awards }
  })
}

test "a bad or missing sheet is named, and no list is printed" with scenarios {
  with_sample(() => {
    expect run_command("agents lost --bundles 1 --bundle-value 1")
      == refusal("lost: no such file or folder")

    write_file("agents", sample_agents.replace("Cattle", "Goat"))
    expect run_command(sample_command)
      == refusal("requests: agent: Cattle Yard isn't in the list of agents, on line 15")

    write_file("agents", sample_requests)
    expect run_command(sample_command) == refusal("agents: cash: is missing, on line 1")
  })
}

test "an impossible van is refused" with scenarios {
  (van, culprit) = each(
    ("--bundles -1 --bundle-value 1", "--bundles"),
    ("--bundles 1 --bundle-value 0", "--bundle-value"),
    ("--bundles 1 --bundle-value -5", "--bundle-value"),
    ("--bundles 1", "--bundle-value"),
  )

  with_sample(() => {
    ran = run_command("agents requests {van}")
    expect ran.exit_code == 2 and ran.stdout == ""
    expect ran.stderr.lines()[0].contains(culprit)
  })
}
