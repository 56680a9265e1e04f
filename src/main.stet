// floorspace PLAN COMMAND
//
// Each run is one transaction: it locks the plan, does its work in memory, commits, and then
// prints.
import cli
import io
import system
import unix { Stderr }
import ./batch { BadLine, Fault, Policy, Step }
import ./commands { Command }
import ./floors
import ./journal
import ./page { Damaged }
import ./pager { Access, NoPlan, StrayJournal }
import ./plan { Plan }
import ./records { OtherVersion, OutOfRecords }
import ./stitching
import ./tiles

// PLAN may lead somewhere else at any moment. So its path is used only to open the folder, and each
// file is reached through that.
claim never uses files except [
  io.Folder.open_to_read,
  io.Folder.open_to_edit,
  io.Folder.open_or_create,
  io.Folder.lock,
  io.Folder.exists,
  io.Folder.open,
  io.Folder.open_to_write,
  io.Folder.read,
  io.Folder.save_new,
  io.Folder.save_with,
  io.Folder.sync,
  io.Folder.remove,
  io.File.size,
  io.File.read_exact,
  io.File.write_at,
  io.File.resize,
  io.File.sync,
  io.read_stdin,
]

// Only `write_back` writes pages in place or removes the journal, so its claims cover the program.
claim never uses io.File.write_at except [
  pager.Pager.write_back,
  io.Folder.save_with,
  io.Folder.save_new,
]

claim never uses io.Folder.remove except [pager.Pager.write_back]

// No page is written in place until there's a durable journal, whether this run saved it or found
// it.
claim before pager.Pager.write_back(_) {
  journal.save returned _ or last journal.load returned some(_)
}

// A journal that this run found changes the file only if it belongs to it.
claim before pager.Pager.write_back(_) { journal.save returned _ or pager.Pager.owns returned true }
claim before io.File.resize(_, _) { pager.Pager.owns returned true }

// The file is cut only in recovery, and only of pages that the journal holds.
claim never uses io.File.resize except [pager.Pager.cut_journaled_tail]
claim before io.File.resize(_, _) { last journal.load returned some(_) }

// Pages are read from the file only by the function that checks them.
claim never uses io.File.read_exact except [pager.Pager.read_page]

// Once a floor has been made, its tiles change only in the three edits whose claims keep its rules.
claim never uses tiles.Tile.write except [floors.create, stitching.replace_tiles]

claim never uses stitching.replace_tiles except [
  floors.Floor.add_occupant,
  floors.Floor.redraw_occupant,
  floors.Floor.remove_occupant,
]

// Keeps floor plans of suites and vacant space in the folder PLAN. X and Y count from a floor's
// bottom left corner.
data Options {
  plan: cli.File,
  stats: Bool,       // say how many pages were read and changed
  keep_going: Bool,  // in a batch, skip the lines that are wrong or refused, and list them
  command: Command,
} where not keep_going or command is :batch, "--keep-going is only for batch"

Options is cli.Cli { plan as "PLAN", command as "COMMAND" }

fn Options.policy(self) -> Policy {
  if @keep_going { :keep_going } else { :stop }
}

const exit_refused: u8 = 1
const exit_usage: u8 = 2
const exit_storage: u8 = 3
const exit_output_lost: u8 = 4
const exit_lines_skipped: u8 = 5

table exit_code_for(fault: Fault) -> u8 {
  :wrong   => exit_usage
  :refused => exit_refused
}

// Returns what to print. The plan is unlocked by then, so a slow reader holds nobody up.
fn transact(options: Options, steps: [Step], edit skipped: List<BadLine>) -> Text {
  // Nothing is saved once a command has met damage, or has been refused in a run that doesn't keep
  // going.
  claim before journal.save(_, _) {
    Step.attempt never failed and (options.keep_going or Command.run never failed)
  }

  // A change is only reported as done once it's been committed.
  claim if succeeds and not options.keep_going and steps.any(step => step.access() is :change) {
    journal.save returned _
  }

  claim if succeeds {
    journal.save returned _
      or every Command.run(command, _, _, _) returned _ { command.access() is :query }
  }

  // Each step is tried once, and in order.
  claim before Step.attempt(step, _, _, _) { steps.get(Step.attempt.calls.size) == step }
  claim if succeeds { Step.attempt.calls.size == steps.size }

  // A line is listed once if it was skipped, and not at all if it went through.
  claim if succeeds and batch.are_in_order(steps) and (old skipped).is_empty() {
    every Step.attempt(step, _, _, _) returned outcome {
      skipped.count(bad => bad.line == step.line) == if outcome is none { 0 } else { 1 }
    }
  }

  // Queries change no file.
  claim if steps.all(step => step.access() is :query) {
    io.File.write_at never called
      and io.File.resize never called
      and io.Folder.save_with never called
      and io.Folder.remove never called
  }

  // The lock depends on what the steps ask for, but the commit on whether any edit went through.
  // Those differ if a batch skips all of its edits.
  access: Access = if steps.any(step => step.access() is :change) { :change } else { :query }
  var store = records.open(options.plan.path(), access), plan = Plan()
  var out = "", has_edits = false
  for at, step in steps {
    invariant access is :change or not has_edits
    invariant has_edits
      or options.keep_going
      or every done in steps[..at] { done.access() is :query }
    invariant has_edits
      or every Command.run(command, _, _, _) returned _ { command.access() is :query }
    invariant every Step.attempt(tried, _, _, _) returned _ { steps[..at].has(tried) }
    invariant if batch.are_in_order(steps) and (old skipped).is_empty() {
      (every bad in skipped {
        any done in steps[..at] { done.line == bad.line }
      })
        and every Step.attempt(tried, _, _, _) returned outcome {
          skipped.count(bad => bad.line == tried.line) == if outcome is none { 0 } else { 1 }
        }
    }

    if step.attempt(edit store, edit plan, edit out) is some(bad) {
      options.policy().tolerate(bad)
      skipped.push(bad)
    } else if step.access() is :change {
      has_edits = true
    }
  }

  if options.stats {
    warn("pages read {store.pager.pages_read}, changed {store.pager.pages_changed()}")
  }

  if has_edits and store.commit() is :only_in_journal(e) {
    warn("the change is saved, but stays in the journal until the next one: {e}")
  }

  out
}

// Returns the exit code.
fn run(options: Options) -> u8 {
  // One folder is opened, and only once. `open_or_create` counts as an `open_to_edit`.
  claim io.Folder.open_to_read.calls.size + io.Folder.open_to_edit.calls.size <= 1

  // Exit code 5 means that the answers were printed, and a message was written for each skipped
  // line.
  claim if succeeds and result == exit_lines_skipped {
    io.write_stdout returned _
      and (every Stderr.write(_) returned outcome { outcome is :done })
      and every transact(_, _, skipped) returned _ { Stderr.write.calls.size == skipped.size }
  }

  if options.command is :create {
    records.create(options.plan.path())
    return 0
  }

  // A batch is read before the plan is locked, since it may be piped from a query of the same plan.
  steps = if options.command is :batch {
    batch.parse(io.read_stdin(), options.policy())
  } else {
    [Step { reading: :command(options.command) }]
  }

  // The skipped lines are listed even after a failure, since a commit that fails may have been
  // saved.
  var skipped = List<BadLine>()
  out = transact(options, steps, edit skipped) catch failure {
    _ = list_skipped(skipped)
    fail failure
  }

  is_listed = list_skipped(skipped)
  is_printed = print_answers(out)
  if not (is_listed and is_printed) { return exit_output_lost }
  if skipped.is_empty() { 0 } else { exit_lines_skipped }
}

// Returns false if some of the list is lost. It's output, so it doesn't go through the log, which
// wouldn't say.
fn list_skipped(skipped: [BadLine]) -> Bool {
  claim if result {
    Stderr.write.calls.size == skipped.size
      and every Stderr.write(_) returned outcome { outcome is :done }
  }

  for bad in skipped {
    if Stderr.write("{message_line(bad.message())}\n") is :failed(_) { return false }
  }

  true
}

// Returns false if some of the answers are lost.
fn print_answers(out: Str) -> Bool {
  io.write_stdout(out) catch cause {
    // A reader such as `head` has stopped on purpose, so that needs no message.
    if cause.reason is not :closed { warn("done, but the output was lost: {cause}") }
    return false
  }

  true
}

fn message_line(message: Str) -> LogLine { "floorspace: {system.unquoted_line(message)}" }

fn warn(message: Str) { Log.line(message_line(message)) }

fn report(exit_code: u8, message: Str) -> u8 {
  warn(message)
  exit_code
}

fn main() -> u8 {
  options = cli.read<Options>("floorspace") catch e { return cli.report(e) }
  run(options) catch failure {
    match failure {
      BadLine(bad) => report(exit_code_for(bad.fault), bad.message())
      NoPlan(_) => report(exit_storage, "there's no plan in that folder; make one with create")
      Damaged(damage) => report(exit_storage, "the plan is damaged: {damage.what}")
      StrayJournal(_) => report(
        exit_storage,
        "the journal doesn't belong to these pages; if they're a backup, move the journal away",
      )
      OtherVersion(other) => report(exit_storage, "the plan is in unknown format {other.version}")
      OutOfRecords(_) => report(exit_storage, "the plan has as many records as it can hold")
      io.Error(e) => report(exit_storage, "{e}")
    }
  }
}
