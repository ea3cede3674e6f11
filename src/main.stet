// dayledger [--data FOLDER] COMMAND
import cli
import io
import system
import command/actions
import command/arguments { Arguments }
import command/messages
import engine/ledger { Booking, StorageError }
import rules/schedule { Refusal }
import rules/staffing { StaffingProblem }
import server/wal

// Apart from opening the log, only a commit writes to the files.
claim never uses files except [files.read, wal.open_blocking, Booking.commit]

// Prints the message on standard error, with any control characters escaped, and returns the code.
fn report(exit_code: u8, message: Str) -> u8 {
  io.report(exit_code, "dayledger: {system.unquoted_line(message)}")
}

fn main() -> u8 {
  // Exit codes 1 and 2 promise that nothing changed.
  claim if result == 1 or result == 2 { Booking.commit never called }

  // Apart from --help, all that's printed is what a command returned.
  claim never uses Stdout except [cli.read, cli.report, io.write_stdout]
  claim before io.write_stdout(_) { actions.run returned _ }

  options = cli.read<Arguments>("dayledger", reject_repeats: true) catch e { return cli.report(e) }
  folder: Path = options.data?.path() else "data"

  // The ledger is closed before anything is printed, so a slow reader holds up no other run.
  output = actions.run(folder, options.command) catch e {
    return match e {
      Refusal(reason) => report(1, messages.refusal(reason))
      StaffingProblem(problem) => report(1, messages.staffing_problem(problem))
      StorageError(problem) => report(3, messages.storage_error(problem))
    }
  }

  io.write_stdout(output) catch e {
    return report(4, "the command was carried out, but its output was lost: {e}")
  }

  0
}
