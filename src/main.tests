// Runs the real main on a simulated machine. The tests in end_to_end/ share these helpers, and
// those here are about the options of any command.
import server/scenarios { run_command }

pub fn on_machine(scene: fn()) { scenarios.run(main, autostart: false, scene) }

// Runs a command that has to succeed, and returns what it prints.
pub fn output_of(command: Str) -> Text {
  result = run_command(command)
  expect result.exit_code == 0
  result.stdout
}

// Runs a command that has to fail with this code and print nothing, and returns its message.
pub fn complaint(exit_code: Int, command: Str) -> Text {
  result = run_command(command)
  expect result.exit_code == exit_code and result.stdout == ""
  result.stderr.trim_prefix("dayledger: ").trim()
}

pub fn in_court(scene: fn()) {
  on_machine(() => {
    _ = output_of("add Ana Spanish")
    _ = output_of("add Ben Spanish Korean")
    _ = output_of("add Cho Korean")
    scene()
  })
}

// Ana has a plea from 09:00 to 10:00 on 2027-01-11.
pub fn in_busy_court(scene: fn()) {
  in_court(() => {
    _ = output_of(booking("plea", "09:00", "10:00"))
    scene()
  })
}

// Returns a `book` command for 2027-01-11.
pub fn booking(name: Str, from: Str, to: Str, language: Str = "Spanish") -> Text {
  "book 2027-01-11 {name} --from {from} --to {to} --language {language} --room 4B"
}

// Returns the turns that are printed for 09:00-11:15.
pub fn five_turns(first: Str, second: Str) -> Text {
  """
      09:00-09:30  {first}
      09:30-10:00  {second}
      10:00-10:30  {first}
      10:30-11:00  {second}
      11:00-11:15  {first}

    """
}

// A read that fails is compared by all that it logs, which may include wal's notice of a repair. So
// this makes it a success for a read to find that there's no ledger.
pub fn main_allowing_no_ledger() -> u8 {
  if Env.args().first() is some("add") { return main() }

  _ = ledger.Ledger.open("data") catch problem {
    if problem is not :no_ledger { return report(3, messages.storage_error(problem)) }
    Console.print("no ledger")
    return 0
  }

  main()
}

test "a mistyped folder isn't taken for an empty ledger" with scenarios {
  on_machine(() => {
    _ = output_of("--data court add Ana Spanish")
    expect output_of("--data court interpreters") == "Ana: Spanish\n"
    expect complaint(3, "--data cuort interpreters").starts_with("there's no ledger")
  })
}

test "an option that takes one value isn't given two" with scenarios {
  command = each(
    booking("trial", "13:00", "14:00") + " --language Korean",
    booking("trial", "13:00", "14:00") + " --to 17:00",
    "extend 2027-01-11 plea --to 12:00 --partner Cho --partner Ben",
    "day 2027-01-11 --interpreter Ana --interpreter Ben",
  )
  in_busy_court(() => { expect complaint(2, command).contains("was given twice") })
}
