// floorspace PLAN COMMAND
//
// Each run is one transaction: it locks the plan, does its work in memory, commits, and then
// prints.
import cli
import io
import system
import ./batch { BadLine, Step }
import ./commands { Command }
import ./floors
import ./journal
import ./page { Damaged }
import ./pager { NoPlan, StrayJournal }
import ./records { OtherVersion, OutOfRecords }
import ./refusal { Refusal }
import ./stitching
import ./tiles

// Only `write_back` writes pages in place or removes the journal, so its claims cover the program.
claim never uses io.File.write_at except [pager.Pager.write_back, io.save_with, io.save_new]
claim never uses io.remove except [pager.Pager.write_back]

// No page is written in place until there's a durable journal, whether this run saved it or found
// it.
claim before pager.Pager.write_back(_) {
  journal.save returned _ or last journal.load returned some(_)
}

// A journal that this run found changes the file only if it belongs to it.
claim before pager.Pager.write_back(_) { journal.save returned _ or pager.Pager.owns returned true }
claim before io.File.resize(_, _) { pager.Pager.owns returned true }

// The file is cut only in recovery, and only of pages that the journal holds.
claim never uses io.File.resize except [pager.Pager.cut_journaled_tail]
claim before io.File.resize(_, _) { last journal.load returned some(_) }

// Pages are read from the file only by the function that checks them.
claim never uses io.File.read_exact except [pager.Pager.read_page]

// Once a floor has been made, its tiles change only in the two edits whose claims keep its rules.
claim never uses tiles.Tile.write except [floors.create, stitching.replace_tiles]

claim never uses stitching.replace_tiles except [
  floors.Floor.add_occupant,
  floors.Floor.remove_occupant,
]

// Keeps floor plans of suites and vacant space in the folder PLAN. X and Y count from a floor's
// bottom left corner.
data Options {
  plan: cli.File,
  stats: Bool,  // say how many pages were read and changed
  command: Command,
}

Options is cli.Cli { plan as "PLAN", command as "COMMAND" }

const exit_refused: u8 = 1
const exit_usage: u8 = 2
const exit_storage: u8 = 3
const exit_output_lost: u8 = 4

data Refused { line: Int?, refusal: Refusal }
data OutputLost { cause: io.Error }

// Returns what to print. The plan is unlocked by then, so a slow reader holds nobody up.
fn transact(folder: Path, steps: [Step], stats: Bool) -> Text {
  // Nothing is saved once a command has been refused, or has met damage.
  claim before journal.save(_, _) { Command.run never failed }

  // A change is only reported as done once it's been committed.
  claim if succeeds and steps.any(step => step.command.access() is :change) {
    journal.save returned _
  }

  // Queries change no file.
  claim if steps.all(step => step.command.access() is :query) {
    io.File.write_at never called
      and io.File.resize never called
      and io.save_with never called
      and io.remove never called
  }

  is_change = steps.any(step => step.command.access() is :change)
  var store = records.open(folder, if is_change { :change } else { :query }), out = ""
  for step in steps {
    step.command.run(edit store, edit out) catch Refusal(refusal) {
      fail Refused { line: step.line, refusal }
    }
  }

  if stats {
    warn("pages read {store.pager.pages_read}, changed {store.pager.pages_changed()}")
  }

  if is_change and store.commit() is :only_in_journal(e) {
    warn("the change is saved, but stays in the journal until the next one: {e}")
  }

  out
}

fn run(folder: Path, command: Command, stats: Bool) {
  if command is :create { return records.create(folder) }

  // A batch is read before the plan is locked, since it may be piped from a query of the same plan.
  steps = if command is :batch { batch.parse(io.read_stdin()) } else { [Step { command }] }
  out = transact(folder, steps, stats)
  io.write_stdout(out) catch cause { fail OutputLost { cause } }
}

// Nothing can be added to a Path that ends in `/.`, since a Path uses `/./` as a marker.
fn folder_path(plan: cli.File) -> Path {
  if not plan.text().ends_with("/.") { return plan.path() }
  with_slash: system.Setting = "{plan.setting()}/"
  "{with_slash}"
}

fn warn(message: Str) { Log.line("floorspace: {system.unquoted_line(message)}") }

fn report(exit_code: u8, message: Str) -> u8 {
  warn(message)
  exit_code
}

fn main() -> u8 {
  options = cli.read<Options>("floorspace") catch e { return cli.report(e) }
  run(folder_path(options.plan), options.command, options.stats) catch failure {
    return match failure {
      Refused(refused) => {
        place = refused.line.map(line => "line {line}: ") else ""
        report(exit_refused, "{place}{refused.refusal.message()}")
      }
      BadLine(bad) => report(exit_usage, "line {bad.line}: {bad.problem}")
      NoPlan(_) => report(exit_storage, "there's no plan in that folder; make one with create")
      Damaged(damage) => report(exit_storage, "the plan is damaged: {damage.what}")
      StrayJournal(_) => report(
        exit_storage,
        "the journal doesn't belong to these pages; if they're a backup, move the journal away",
      )
      OtherVersion(other) => report(exit_storage, "the plan is in unknown format {other.version}")
      OutOfRecords(_) => report(exit_storage, "the plan has as many records as it can hold")
      // A reader such as `head` has stopped on purpose, so that needs no message.
      OutputLost(lost) if lost.cause.reason is :closed => exit_output_lost
      OutputLost(lost) => report(exit_output_lost, "done, but the output was lost: {lost.cause}")
      io.Error(e) => report(exit_storage, "{e}")
    }
  }

  0
}
