// These tests run the real main on a simulated machine.
import json
import server/scenarios { CommandResult, run_command, start_command }
import ./audit
import ./grades { Grade }
import ./orchard

const example: Str = embed "../examples/young-tree.json"
const example_plan: Str = embed "../examples/young-tree.txt"

fn with_tool(scene: fn()) {
  scenarios.run(main, autostart: false, files: [("tree.json", example)], scene)
}

test "the example's plan is printed, from a file or standard input" with scenarios {
  with_tool(() => {
    expect run_command("tree.json") == CommandResult { stdout: example_plan }
    expect run_command("-", input: example) == CommandResult { stdout: example_plan }
  })
}

test "the example's plan stands up to an audit" {
  expect audit.check(json.decode<tree.Description>(example), example_plan).is_borne
}

test "a worker who follows any printed plan gets its harvest, and breaks no limb" (seed: u32)
    with scenarios {
  described = orchard.varied(seed)
  with_tool(() => {
    result = run_command("-", input: json.encode(described))
    expect result.exit_code == 0 and result.stderr == ""
    expect audit.check(described, result.stdout).is_borne
  })
}

test "a wrong description exits with 1, and prints no plan" with scenarios {
  with_tool(() => {
    expect run_command("-", input: example.replace(`"top"`, `"east"`))
      == CommandResult { exit_code: 1, stderr: "thin: branch \"east\" is listed twice\n" }
    scenarios.write_file("latin1.json", [u8(0xe9)])
    expect run_command("latin1.json")
      == CommandResult { exit_code: 1, stderr: "thin: the description isn't UTF-8 text\n" }
  })
}

test "a wrong command line exits with 2" with scenarios {
  with_tool(() => {
    expect run_command("x")
      == CommandResult { exit_code: 2, stderr: "thin: \"x\": no such file or folder\n" }
    expect run_command("").exit_code == 2
    expect run_command("--help").stdout.contains("usage")
  })
}

test "a name can't send control codes to the terminal" with scenarios {
  with_tool(() => {
    hostile = example.replace("Young", `\u001b[2J`).replace(`"top"`, `"t\u001bp"`)
    result = run_command("-", input: hostile)
    expect result.exit_code == 0 and not result.stdout.has(27)
  })
}

// Changes one byte of the example, or truncates it there.
test "a damaged description is refused or planned, and never panics" (
  position: u16,
  new_byte: u8?,
) {
  var input = copy example.bytes
  index = Int(position) % input.size
  if new_byte is some(byte) { input[index] = byte } else { input.truncate(index) }
  sample = tree.parse(input.utf8_lossy()) catch _ { return }
  least = plan.least_thinned(sample)
  expect report.write(sample, least, least).contains("Whole tree")
}

// Generated values lean toward the ends of each figure's range.
test "any figures that are in range get a plan" (
  growth: tree.Growth,
  grade: Grade,
  tray_kg: tree.TrayWeight,
  trunk: tree.Branch,
  limb: tree.Branch,
) {
  branches = [
    tree.Branch {
      ..trunk,
      name: "trunk",
      grows_from: none,
      clusters: trunk.clusters.first_items(2),
    },
    tree.Branch {
      ..limb,
      name: "limb",
      grows_from: "trunk",
      clusters: limb.clusters.first_items(2),
    },
  ]
  sample = tree.Tree(tree.Description {
    name: "",
    max_per_cluster: 2,
    tray_kg,
    growth,
    grades: [grade],
    branches,
  })

  expect report.write(sample, plan.choose(sample), plan.least_thinned(sample))
    .contains("Whole tree")
}

test "a reader that goes away ends the tool with 141" with scenarios {
  with_tool(() => {
    process = start_command("tree.json")
    process.close_output()
    expect process.wait_for_exit(1m) == 141
  })
}
