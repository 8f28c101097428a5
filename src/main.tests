// Helpers for the tests in src/runs/, which run the real main on a simulated machine.
import server/scenarios { CommandResult, run_command }

pub fn with_tool(scene: fn()) { scenarios.run(main, autostart: false, scene) }

// Returns what plain runs print for these seeds, with an empty line between them.
pub fn plain_runs(options: Str, seeds: [Int]) -> CommandResult {
  CommandResult {
    stdout: seeds.map(seed => run_command("{options} -s {seed}".trim()).stdout).join("\n"),
  }
}

// Returns what a plain run prints for this seed, with the two lines that --face-up changes.
pub fn as_face_up(options: Str, seed: Int) -> Text {
  plain_runs(options, [seed]).stdout
    .replace(
      "turned or flipped over to match another.",
      "turned to match another, but not flipped over.",
    )
    .replace("--seed", "--face-up --seed")
}

// Returns the lines that a run prints for these pictures of a sheet.
pub fn saved_lines(number: Str, kinds: [Str]) -> Text {
  kinds.map(kind => "Saved {number}-{kind}.svg\n").join("")
}

pub fn warning_about(numbers: Str) -> Text {
  "tear: the record may now list {numbers}; delete any that you won't publish\n"
}
