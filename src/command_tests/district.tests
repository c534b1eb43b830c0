// A drawn district, both as the model sees it and as the sheets that the command is given.
import random { Rng }
import server/scenarios { CommandResult }
import ../drawn_sheets { agents_sheet, names, requests_sheet }
import ../model { ModelAgent, model_bundle, random_unit }
import ./expected { expected_sheet_warnings, money_text, unpadded }
import ./running { run_on_sheets }

pub data District {
  agents: List<ModelAgent>,
  unit: Int,  // what one of the model's units stands for, in hundredths
  agents_sheet: Text,
  requests_sheet: Text,
  sheet_warnings: Text,  // what the command should say of those sheets
}

pub fn random_district(edit rng: Rng, draw_agent: fn(edit Rng, Str) -> ModelAgent) -> District {
  drawn = rng.sample(names, rng.between(0, names.size)).map(name => draw_agent(edit rng, name))
  unit = random_unit(edit rng)
  agents = drawn.map(agent => agent.as_agent(unit))
  listed = agents_sheet(edit rng, agents)
  requests = requests_sheet(edit rng, agents)
  District {
    agents: drawn,
    unit,
    agents_sheet: listed.text,
    requests_sheet: requests.sheet.text,
    sheet_warnings: expected_sheet_warnings(agents, listed, requests),
  }
}

// Runs the command with a van of the model's bundles. Its tables come back `unpadded`.
pub fn District.run(self, loaded: Int, options: Str) -> CommandResult {
  van = "--bundles {loaded} --bundle-value {@amount(model_bundle)}"
  ran = run_on_sheets(@agents_sheet, @requests_sheet, "{van} {options}")
  CommandResult { ..ran, stdout: unpadded(ran.stdout) }
}

// Writes some of the model's units as an option takes them.
pub fn District.amount(self, units: Int) -> Text { money_text(units * @unit).replace(",", "") }
