// These tests run the real main on a simulated machine. So do those in end_to_end/, through the
// helpers here.
import json
import server/scenarios { CommandResult, run_command, start_command }
import ./audit
import ./examples { plain_json, plain_plan, young_json, young_plan }
import ./exhaustive
import ./generated
import ./grades { Dollars }
import ./orchard { with_spread }
import ./sizes { SizeSpread }
import ./tree { Description }

fn with_tool(scene: fn()) {
  scenarios.run(main, autostart: false, files: [("tree.json", young_json)], scene)
}

// Runs the tool with this text on its standard input.
pub fn run_on_text(input: Str) -> CommandResult {
  var result = CommandResult {}
  with_tool(() => { result = run_command("-", input) })
  result
}

pub fn run_on(described: Description) -> CommandResult { run_on_text(json.encode(described)) }

// Runs the tool on a file, and expects the whole of this report.
pub fn expect_plan(described: Description, stdout: Str) {
  with_tool(() => {
    scenarios.write_file("tree.json", json.encode(described))
    expect run_command("tree.json") == CommandResult { stdout }
  })
}

// Returns what a tree's printed plan is worth, once it has passed the audit.
pub fn audited_value(described: Description) -> Dollars {
  result = run_on(described)
  expect result.exit_code == 0 and result.stderr == ""
  harvest = audit.check(described, result.stdout)
  expect harvest.is_borne
  Dollars.read(harvest.value.trim_prefix("$")) else panic("a value is in dollars")
}

// How a run ends if it's refused: with one line on standard error, and no plan.
pub fn refusal(message: Str, exit_code: u8 = 1) -> CommandResult {
  CommandResult { exit_code, stderr: "thin: {message}\n" }
}

pub fn too_heavy_for(limb: Str) -> CommandResult {
  refusal(
    "with the fixed counts, no thinning was found that keeps branch \"{limb}\" within its max_load_kg"
  )
}

test "the example's plan is printed, from a file or standard input" with scenarios {
  with_tool(() => {
    expect run_command("tree.json") == CommandResult { stdout: young_plan }
    expect run_command("-", input: young_json) == CommandResult { stdout: young_plan }
  })
}

test "the plain example's plan is printed" with scenarios {
  expect run_on_text(plain_json) == CommandResult { stdout: plain_plan }
}

test "a worker who follows any printed plan gets its harvest, and breaks no limb" (seed: u32)
    with scenarios {
  _ = audited_value(generated.varied(seed))
}

test "with a spread of sizes, any printed plan has room for its heavy loads" (
  seed: u32,
  spread: SizeSpread,
  trees: tree.TreeCount?,
) with scenarios {
  described = Description { ..with_spread(generated.varied(seed), spread), trees }
  _ = audited_value(described)
}

test "any fixed counts are kept and break no limb, or are refused since no thinning can bear them" (
  seed: u32,
  keeps_seed: u32,
  spread: SizeSpread,
) with scenarios {
  described = generated.with_any_keeps(with_spread(generated.varied(seed), spread), keeps_seed)
  if exhaustive.can_ever_bear(tree.Tree(described)) {
    _ = audited_value(described)
  } else {
    result = run_on(described)
    expect described.branches.any(own => result == too_heavy_for(own.name))
  }
}

test "a wrong description exits with 1, and prints no plan" with scenarios {
  expect run_on_text(young_json.replace(`"top"`, `"east"`))
    == refusal(`branch "east" is listed twice`)
  with_tool(() => {
    scenarios.write_file("latin1.json", [u8(0xe9)])
    expect run_command("latin1.json") == refusal("the description isn't UTF-8 text")
  })
}

test "a wrong command line exits with 2" with scenarios {
  with_tool(() => {
    name = each("x", "missing.json")
    expect run_command(name) == refusal("\"{name}\": no such file or folder", exit_code: 2)
    expect run_command("").exit_code == 2
    expect run_command("--help").stdout.contains("usage")
  })
}

test "a name can't send control codes to the terminal" with scenarios {
  result = run_on_text(young_json.replace("Young", `\u001b[2J`).replace(`"top"`, `"t\u001bp"`))
  expect result.exit_code == 0 and not result.stdout.has(27)
}

test "a reader that goes away ends the tool with 141" with scenarios {
  with_tool(() => {
    process = start_command("tree.json")
    process.close_output()
    expect process.wait_for_exit(1m) == 141
  })
}
