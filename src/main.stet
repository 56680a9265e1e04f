// floorspace PLAN COMMAND
//
// Each run is one transaction: it locks the plan, does its work in memory, commits, and then
// prints.
import cli
import io
import system
import ./commands { Command }
import ./page { Damaged }
import ./records { OtherVersion, OutOfRecords }
import ./refusal { Refusal }

// Keeps floor plans of suites and vacant space in the folder PLAN. X and Y count from a floor's
// bottom left corner.
data Options { plan: cli.File, command: Command }

Options is cli.Cli { plan as "PLAN", command as "COMMAND" }

const exit_refused: u8 = 1
const exit_storage: u8 = 3

// Returns what to print. The plan is unlocked by then, so a slow reader holds nobody up.
fn transact(folder: Path, command: Command) -> Text {
  var store = records.open(folder, command.access()), out = ""
  command.run(edit store, edit out)
  if command.access() is :change and store.commit() is :only_in_journal(e) {
    warn("the change is saved, but stays in the journal until the next one: {e}")
  }

  out
}

fn run(folder: Path, command: Command) {
  if command is :create { return records.create(folder) }
  io.write_stdout(transact(folder, command))
}

fn warn(message: Str) { Log.line("floorspace: {system.unquoted_line(message)}") }

fn report(exit_code: u8, message: Str) -> u8 {
  warn(message)
  exit_code
}

fn main() -> u8 {
  options = cli.read<Options>("floorspace") catch e { return cli.report(e) }
  run(options.plan.path(), options.command) catch failure {
    return match failure {
      Refusal(refusal) => report(exit_refused, refusal.message())
      Damaged(damage) => report(exit_storage, "the plan is damaged: {damage.what}")
      OtherVersion(other) => report(exit_storage, "the plan is in unknown format {other.version}")
      OutOfRecords(_) => report(exit_storage, "the plan has as many records as it can hold")
      io.Error(e) => report(exit_storage, "{e}")
    }
  }

  0
}
