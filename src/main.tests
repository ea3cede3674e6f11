// These tests run the real main on a simulated machine.
import server/scenarios { CommandResult, run_command }

fn on_machine(scene: fn()) { scenarios.run(main, autostart: false, scene) }

// Runs a command that has to succeed, and returns what it prints.
fn output_of(command: Str) -> Text {
  result = run_command(command)
  expect result.exit_code == 0
  result.stdout
}

// Runs a command that has to fail with this code and print nothing, and returns its message.
fn complaint(exit_code: Int, command: Str) -> Text {
  result = run_command(command)
  expect result.exit_code == exit_code and result.stdout == ""
  result.stderr.trim_prefix("dayledger: ").trim()
}

test "interpreters are added, and can learn more languages" with scenarios {
  on_machine(() => {
    expect output_of("add 'Ana Ruiz' Spanish") == "Ana Ruiz: Spanish\n"
    expect output_of("add Ben Korean French") == "Ben: Korean, French\n"
    expect output_of("add 'ana  ruiz' spanish Catalan") == "Ana Ruiz: Spanish, Catalan\n"
    expect output_of("interpreters") == "Ana Ruiz: Spanish, Catalan\nBen: Korean, French\n"
  })
}

test "an interpreter needs a name and a language" with scenarios {
  on_machine(() => {
    expect complaint(2, "add Ana").contains("too few arguments")
    expect complaint(2, "add ' ' Spanish").contains("can't be blank")
  })
}

test "a mistyped folder isn't taken for an empty ledger" with scenarios {
  on_machine(() => {
    _ = output_of("--data court add Ana Spanish")
    expect output_of("--data court interpreters") == "Ana: Spanish\n"
    expect complaint(3, "--data cuort interpreters").starts_with("there's no ledger")
  })
}
