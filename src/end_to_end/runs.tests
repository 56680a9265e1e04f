// The tests in this folder run the real main on a simulated machine, with a plan in the folder
// "plan". These are the helpers and the starting plans that they share.
import server/scenarios { CommandResult, read_file_bytes, run_command }
import ../main
import ../page

// Runs a command that has to succeed, and returns what it printed.
pub fn ask(command: Str) -> Text {
  result = run_command("plan {command}")
  expect result.exit_code == 0 and result.stderr == ""
  result.stdout
}

pub fn tell(command: Str) { expect ask(command) == "" }

pub fn expect_refusal(command: Str, message: Str) {
  expect run_command("plan {command}")
    == CommandResult { exit_code: 1, stderr: "floorspace: {message}\n" }
}

pub fn run_batch(lines: [Text]) -> CommandResult {
  run_command("plan batch", input: lines.map(line => "{line}\n").join(""))
}

pub fn keep_going(input: [u8]) -> CommandResult {
  run_command("plan batch --keep-going", input: input)
}

// What a batch gives if it skips lines for these reasons.
pub fn skipping(reasons: [Text], stdout: Str = "") -> CommandResult {
  stderr = reasons.map(reason => "floorspace: {reason}\n").join("")
  CommandResult { exit_code: 5, stdout, stderr }
}

pub fn cut_short(line: Int) -> CommandResult {
  CommandResult {
    exit_code: 2,
    stderr: "floorspace: line {line}: it has no newline, so the batch may have been cut short\n",
  }
}

pub const mark: [u8] = [0xef, 0xbb, 0xbf]

pub const no_offer = "no floor has a place for that"

pub fn plan_file(file: Str) -> List<u8> { read_file_bytes("plan/{file}") else panic("it exists") }

// Runs a test on a machine that has just these files.
pub fn with_files(files: [(Str, [u8])], scene: fn()) {
  scenarios.run(main.main, autostart: false, files: files, scene)
}

pub fn with_no_plan(scene: fn()) { with_files([], scene) }

// Runs a test on a plan that has no floors.
pub fn with_plan(scene: fn()) {
  with_no_plan(() => {
    tell("create")
    scene()
  })
}

// Runs a test on a plan that has one vacant floor, f, of 20 by 10.
pub fn with_floor(scene: fn()) {
  with_plan(() => {
    tell("add-floor f 20 10")
    scene()
  })
}

// Runs a test on a floor that has two corridors end to end, a core and a suite.
pub fn with_tower(scene: fn()) {
  with_plan(() => {
    expect run_batch([
      "add-floor 12 100 60",
      "add-corridor 12 west 0 25 50 5",
      "add-corridor 12 east 50 25 50 5",
      "add-core 12 lifts 40 30 20 15",
      "add 12 acme 0 0 30 25",
    ]) == CommandResult {}
    scene()
  })
}

// Runs a test on a floor whose tiles fill several pages, so that an edit repairs links across them.
pub fn with_busy_floor(scene: fn()) {
  with_floor(() => {
    adds = List.filled_by(50, n => "add f s{n} {n % 10 * 2} {n / 10 * 2} 1 1")
    expect run_batch(adds) == CommandResult {}
    expect plan_file("pages").size >= 3 * page.page_size
    scene()
  })
}
