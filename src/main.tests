// These tests run the real main on a simulated machine, with a terminal and a disk.
import extra/tui
import server/scenarios { CommandResult, HostProcess, becomes_true }
import server/scenarios { run_command, start_command, write_file }

const may_scores = "Batch,Salt,Firmness\nA,1,10\nB,2,20\nC,9,90\nD,8,\n"

fn on_machine(scene: fn()) {
  scenarios.run(main, autostart: false, files: [("may.csv", may_scores)], scene)
}

fn screen(program: HostProcess) -> Text {
  var pane = tui.Pane.new(80, 24, 0)
  _ = pane.push(program.terminal_output().bytes)
  pane.frame(0).text()
}

// Types the keys, and waits for the screen to show the text.
fn press(program: HostProcess, keys: Str, expected: Str) {
  program.type_text(keys)
  expect becomes_true(5s, () => screen(program).contains(expected))
}

test "it opens a table or the sample, and q quits" with scenarios {
  on_machine(() => {
    for (arguments, title) in [("may.csv", "may.csv"), ("", "sample")] {
      program = start_command(arguments, has_terminal: true)
      press(program, "", title)
      program.type_text("q")
      expect program.wait_for_exit(1s) == 0
    }
  })
}

test "Ctrl-C isn't a success" with scenarios {
  on_machine(() => {
    program = start_command("", has_terminal: true)
    press(program, "", "sample")
    program.type_text("\x03")
    expect program.wait_for_exit(1s) == 130
  })
}

fn refusal(message: Str) -> CommandResult {
  CommandResult { exit_code: 1, stderr: "cheese-tree: {message}\n" }
}

test "it says why it can't start" with scenarios {
  on_machine(() => {
    write_file("twice.csv", "Batch,Salt\nA,1\nA,2\n")
    write_file("book.xlsx", [u8(0x50), 0x4b, 0xff])
    expect run_command("june.csv") == refusal(`"june.csv": no such file or folder`)
    expect run_command("twice.csv")
      == refusal("can't use the table: line 3: there's already a batch called A")
    expect run_command("book.xlsx") == refusal("can't read the table. Save it as CSV, in UTF-8")

    without_terminal = run_command("may.csv")
    expect without_terminal.exit_code == 1
    expect without_terminal.stderr.contains("can't use the terminal")
  })
}
