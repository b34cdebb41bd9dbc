// These tests run the real main on a simulated machine, with a terminal and a disk.
import csv
import extra/tui
import server/scenarios { CommandResult, HostProcess, becomes_true }
import server/scenarios { main_host, read_file, run_command, start_command, write_file }

const may_scores = "Batch,Salt,Firmness\nA,1,10\nB,2,20\nC,9,90\nD,8,\n"

fn on_machine(scene: fn()) {
  scenarios.run(main, autostart: false, files: [("may.csv", may_scores)], scene)
}

fn screen(program: HostProcess) -> Text {
  var pane = tui.Pane.new(80, 24, 0)
  _ = pane.push(program.terminal_output().bytes)
  pane.frame(0).text()
}

// Types the keys, and waits for the screen to show the text.
fn press(program: HostProcess, keys: Str, expected: Str) {
  program.type_text(keys)
  expect becomes_true(5s, () => screen(program).contains(expected))
}

fn refusal(message: Str) -> CommandResult {
  CommandResult { exit_code: 1, stderr: "cheese-tree: {message}\n" }
}

fn expect_refusal(text: Str, reason: Str) {
  write_file("table.csv", text)
  expect run_command("table.csv") == refusal("can't use the table: {reason}")
}

fn open_table(text: Str) -> HostProcess {
  write_file("table.csv", text)
  start_command("table.csv", has_terminal: true)
}

// Types the keys and saves for the first time. Returns the screen as it is then.
fn save_after(program: HostProcess, keys: Str) -> Text {
  press(program, keys + "s", "Saved as table-groups-1.csv")
  screen(program)
}

// Opens a table with its line at this height, and saves it. Returns the screen as it opened.
fn open_and_save(text: Str, height: Str) -> Text {
  program = open_table(text)
  press(program, "", "joined up to {height} apart")
  opening = screen(program)
  _ = save_after(program, "")
  opening
}

fn saved_text(file: Str = "table-groups-1.csv") -> Text {
  read_file(file) else panic("{file} wasn't saved")
}

// Returns each saved group's batches, number and description, as in "A B,1,lower Salt".
fn saved_groups(file: Str = "table-groups-1.csv") -> List<Text> {
  rows = csv.rows(saved_text(file), ',')
  expect rows.all(row => row.size == 4)
  rows[1..].chunks_by(row => row[1]).map(group => {
    "{group.map(row => row[0]).join(" ")},{group[0][1]},{group[0][2]}"
  })
}

// The example in README.md

const example_table = """
  Batch,Salt (1-9),Acidity (1-9),Firmness (0-100)
  V01,2,3,30
  V02,3,3,35
  V03,7,8,60
  V04,8,7,
  V05,8,2,90
  """

const example_groups = """
  Batch,Group,What sets the group apart,Left blank\r
  V01,1,"lower Salt, lower Firmness, lower Acidity",\r
  V02,1,"lower Salt, lower Firmness, lower Acidity",\r
  V03,2,"higher Salt, higher Firmness, higher Acidity",\r
  V04,2,"higher Salt, higher Firmness, higher Acidity",Firmness\r
  V05,2,"higher Salt, higher Firmness, higher Acidity",\r\n
  """

test "the example in README.md opens, regroups and saves as shown" with scenarios {
  on_machine(() => {
    write_file("may.csv", example_table)
    program = start_command("may.csv", has_terminal: true)
    press(program, "", "5 batches in 3 groups")
    press(program, "\x1b[A", "5 batches in 2 groups")  // ↑
    press(program, "\x1b[C", "│V03  V04  V05 ")        // →
    press(program, "s", "Saved as may-groups-1.csv")
    program.type_text("q")
    expect program.wait_for_exit(1s) == 0 and read_file("may-groups-1.csv") == example_groups
  })
}

// Starting and stopping

test "it opens a table or the sample, and q quits" with scenarios {
  on_machine(() => {
    for (arguments, title) in [("may.csv", "may.csv"), ("", "sample")] {
      program = start_command(arguments, has_terminal: true)
      press(program, "", title)
      program.type_text("q")
      expect program.wait_for_exit(1s) == 0
    }
  })
}

test "Ctrl-C isn't a success" with scenarios {
  on_machine(() => {
    program = start_command("", has_terminal: true)
    press(program, "", "sample")
    program.type_text("\x03")
    expect program.wait_for_exit(1s) == 130
  })
}

test "SIGTERM puts the terminal back" with scenarios {
  on_machine(() => {
    program = start_command("", has_terminal: true)
    press(program, "", "sample")
    program.signal(:term)
    expect program.wait_for_exit(10s) == 143
    expect program.terminal_output().contains("\x1b[?1049l")  // This leaves the full screen.
  })
}

test "a wrong command line exits with 2, and asking for help with 0" with scenarios {
  on_machine(() => {
    unknown = run_command("--nope")
    expect unknown.exit_code == 2 and unknown.stderr.contains("unknown option --nope")
    expect run_command("may.csv may.csv").exit_code == 2

    help = run_command("--help")
    expect help.exit_code == 0 and help.stdout.starts_with("usage: cheese-tree [FILE]")
  })
}

test "it says why it can't read the file or use the terminal" with scenarios {
  on_machine(() => {
    write_file("book.xlsx", [u8(0x50), 0x4b, 0xff])
    expect run_command("june.csv") == refusal(`"june.csv": no such file or folder`)
    expect run_command("book.xlsx") == refusal("can't read the table. Save it as CSV, in UTF-8")

    without_terminal = run_command("may.csv")
    expect without_terminal.exit_code == 1
    expect without_terminal.stderr.contains("can't use the terminal")
  })
}

test "whenever reading the table is denied, it suggests the real path" with scenarios {
  advice = "If the path goes through a link, give the table's real path"
  on_machine(() => {
    main_host().edit_disk(disk => { disk.denied = ["may.csv"] })
    expect run_command("may.csv") == refusal("\"may.csv\": access is denied. {advice}")
  })
}

// Reading rows and columns

test "it refuses a repeated batch, and a plain number among percentages" with scenarios {
  on_machine(() => {
    expect_refusal("Batch,Salt\nA,1\nA,2\n", "line 3: there's already a batch called A")
    expect_refusal(
      "Batch,Salt,Moisture\nA,1,36%\nB,2,0.41\nC,4,37%",
      "line 3: 0.41 under Moisture has to be blank or a percentage, like most of its column",
    )
  })
}

const two_pairs = "A,1,2\nB,2,2\nC,8,9\nD,9,8"

test "it refuses a row of totals or averages" with scenarios {
  (rows, culprit) = each(
    ("{two_pairs}\nTotal,20,21", "line 6: Total"),
    ("AVERAGE,5,5.25\n{two_pairs}", "line 2: AVERAGE"),
  )
  on_machine(() => {
    expect_refusal("Batch,Salt,Acid\n{rows}", "{culprit} looks like a summary. Remove or rename it")
  })
}

test "a name that only begins like a summary's is a batch" with scenarios {
  on_machine(() => {
    opening = open_and_save("Batch,Salt,Acid\n{two_pairs}\nSummer,20,21", "36%")
    expect opening.contains("5 batches in 2 groups")
  })
}

test "the first column that isn't skipped names the batches" with scenarios {
  (text, lower, higher) = each(
    ("Vat (skip),Batch,Salt\n1,101,1\n2,150,2\n3,102,8\n4,151,9", "101 150", "102 151"),
    ("Vat (SKIP),Day (skip),Batch,Salt\n1,,A,1\n1,Mon,B,2\n,Mon,C,8\n2,Tue,D,9", "A B", "C D"),
  )
  on_machine(() => {
    expect not open_and_save(text, "13%").contains("left out")
    expect saved_groups() == ["{lower},1,lower Salt", "{higher},2,higher Salt"]
  })
}

test "a table whose columns are all skipped has no scores" with scenarios {
  reason = "it has no scores. Each row needs a batch's name and then its scores"
  on_machine(() => expect_refusal("Vat (skip),Salt (skip)\n1,2", reason))
}

// Reading quotes

test "it refuses ditto marks that would hide a batch" with scenarios {
  (text, last_line) = each(
    ("Batch,Notes (skip),Salt\nA,mild,1\nB,\",2\nC,\",8\nD,sharp,9", 4),
    ("Batch;Notes (skip);Salt\nA;mild;1\nB;\";2\nC;\";8\nD;sharp;9", 4),
    ("Batch,Salt,Notes\nA,1,mild\nB,2,\"\nC,8,ok\nD,9,wheel 6\"\nE,3,dry", 5),
  )
  on_machine(() => {
    expect_refusal(text, "line 3: a quote runs on to line {last_line}, and may hide a batch")
  })
}

test "a remark can have a line break" with scenarios {
  text = each(
    "Batch,Salt,Notes (skip)\nA,1,\"mild,\ncreamy\"\nB,2,ok\nC,8,dry",
    "Batch,Notes (skip),Salt\nA,\"mild\nnutty, sweet\",1\nB,ok,2\nC,dry,8",
  )
  on_machine(() => {
    _ = open_and_save(text, "14%")
    expect saved_groups() == ["A B,1,lower Salt", "C,2,higher Salt"]
  })
}

test "ditto marks are read as a spreadsheet saves them" with scenarios {
  text = "Batch,Salt,Notes (skip)\nA,1,mild\nB,2,\"\"\"\"\nC,8,\"\"\"\"\nD,9,sharp"
  on_machine(() => {
    _ = open_and_save(text, "13%")
    expect saved_groups() == ["A B,1,lower Salt", "C D,2,higher Salt"]
  })
}

// Reading scales

test "it refuses a score outside its scale, and a scale that can't be used" with scenarios {
  (headings, salt, reason) = each(
    ("Salt (1-9),Acidity (1-9)", 77, `line 4: 77 under Salt is outside its scale of "1 to 9"`),
    ("Salt (9-1),Acidity (1-9)", 7, `the scale in "Salt (9-1)" has to run from low to high`),
    ("Salt (5–5),Acidity (1-9)", 7, `the scale in "Salt (5–5)" has to run from low to high`),
    ("Salt (5-5),Acidity (1-9)", 7, `the scale in "Salt (5-5)" has to run from low to high`),
    ("Salt (1-9),salt (0-10)", 7, "two columns are called salt"),
  )
  on_machine(() => expect_refusal("Batch,{headings}\nA,2,5\nB,3,6\nC,{salt},5\nD,8,6", reason))
}

test "a scale can have typeset dashes and capitals" with scenarios {
  (text, height, scores) = each(
    ("Batch,Salt (1-9),Firm (−3 to 3)\nA,2,0\nB,3,1\nC,7,0\nD,8,1", "15%", "A  Salt 2  Firm 0"),
    ("Batch,Salt (1 To 9),Acid (1—9)\nA,2,5\nB,3,6\nC,7,5\nD,8,6", "13%", "A  Salt 2  Acid 5"),
  )
  on_machine(() => {
    expect open_and_save(text, height).contains(scores)
    expect saved_groups() == ["A B,1,lower Salt", "C D,2,higher Salt"]
  })
}

fn table_with_heading(heading: Str) -> Text {
  "Batch,Salt (1-9),{heading}\nA,2,5\nB,3,6\nC,7,5\nD,8,6"
}

test "it refuses what only looks like a scale" with scenarios {
  heading = each("Acid (1-9 pts)", "Acid (1..9)", "Acid (1/9)")
  advice = "Write a scale like (1-9), or drop the brackets"
  on_machine(() => {
    expect_refusal(
      table_with_heading(heading),
      "the brackets in \"{heading}\" aren't a scale. {advice}",
    )
  })
}

test "brackets with one number stay in the name" with scenarios {
  heading = each("Acid (g/100 g)", "Acid (0.5 ml)")
  on_machine(() => {
    _ = open_and_save(table_with_heading(heading), "31%")
    expect saved_groups() == ["A C,1,lower {heading}", "B D,2,higher {heading}"]
  })
}

test "a column of remarks isn't refused for its brackets" with scenarios {
  on_machine(() => {
    opening = open_and_save("Batch,Salt,Notes (days 1 and 2)\nA,1,mild\nB,2,ok\nC,8,dry", "14%")
    expect opening.contains("1 column left out for having no plain numbers: Notes (days 1 and 2)")
  })
}

// Where a save goes

const two_groups = """
  Batch,Group,What sets the group apart,Left blank\r
  A,1,"lower Firmness, lower Salt",\r
  B,1,"lower Firmness, lower Salt",\r
  D,2,"higher Firmness, higher Salt",Firmness\r
  C,2,"higher Firmness, higher Salt",\r\n
  """

const one_group =
  "Batch,Group,What sets the group apart,Left blank\r\nA,1,,\r\nB,1,,\r\nD,1,,Firmness\r\nC,1,,\r\n"

test "each save goes to a new file, and leaves the others alone" with scenarios {
  on_machine(() => {
    write_file("may-groups-1.csv", "last week's")
    program = start_command("may.csv", has_terminal: true)
    press(program, "s", "Saved as may-groups-2.csv")
    press(program, "k", "s save")
    press(program, "s", "Saved as may-groups-3.csv")
    expect read_file("may.csv") == may_scores and read_file("may-groups-1.csv") == "last week's"
    expect read_file("may-groups-2.csv") == two_groups
    expect read_file("may-groups-3.csv") == one_group
  })
}

test "a save is named after the table's file, and goes in the working folder" with scenarios {
  (path, title, saved) = each(
    ("old/may.2026.csv", "may.2026.csv", "may.2026-groups-1.csv"),
    ("may", "may", "may-groups-1.csv"),
  )
  on_machine(() => {
    write_file(path, may_scores)
    program = start_command(path, has_terminal: true)
    press(program, "", " groups  {title} ")
    press(program, "s", "Saved as {saved}")
    expect read_file(saved) == two_groups
    main_host().edit_disk(disk => {
      expect disk.files.keys().all(name => name == path or not name.contains("old/"))
    })
  })
}

test "two graders who save at once each get a file" with scenarios {
  on_machine(() => {
    first = start_command("may.csv", has_terminal: true)
    second = start_command("may.csv", has_terminal: true)
    press(first, "", "in 2 groups")
    press(second, "k", "in 1 group")
    first.type_text("s")
    press(second, "s", "Saved as")
    press(first, "", "Saved as")
    saved = [read_file("may-groups-1.csv"), read_file("may-groups-2.csv")]
    expect saved.has(two_groups) and saved.has(one_group)
  })
}

test "a save that fails says so, leaves no file and can be tried again" with scenarios {
  on_machine(() => {
    program = start_command("may.csv", has_terminal: true)
    main_host().edit_disk(disk => { disk.free_bytes = 0 })
    press(program, "s", "Not saved")
    expect read_file("may-groups-1.csv") is none

    main_host().edit_disk(disk => { disk.free_bytes = 1 << 20 })
    press(program, "s", "Saved as may-groups-1.csv")
    expect read_file("may-groups-1.csv") == two_groups
  })
}

// What a save holds

test "a save has the number of groups that a digit asked for" with scenarios {
  on_machine(() => {
    program = open_table("Batch,Salt (1-9),Acidity (1-9)\nA,1,1\nB,2,1\nC,5,2\nD,9,6\nE,9,9\nF,,")
    press(program, "", "in 2 groups")
    _ = save_after(program, "3")
    expect saved_groups() == [
      "A B,1,lower Salt, lower Acidity",
      "C,2,in-between Salt, lower Acidity",
      "D E,3,higher Salt, higher Acidity",
      "F,,not scored",
    ]
  })
}

const without_vat = """
  Batch,Group,What sets the group apart,Left blank,Switched off\r
  A,1,lower Salt,,Vat\r
  B,1,lower Salt,,Vat\r
  C,2,higher Salt,,Vat\r
  D,2,higher Salt,,Vat\r
  E,,not scored,"Salt, Acidity",Vat\r\n
  """

test "a save names the qualities that are off, and is as it was once they're on" with scenarios {
  on_machine(() => {
    program =
      open_table("Batch,Vat,Salt (1-9),Acidity (1-9)\nA,1,2,5\nB,2,3,6\nC,1,7,5\nD,2,8,6\nE,2,,")
    press(program, "s", "Saved as table-groups-1.csv")
    press(program, "nnc s", "Saved as table-groups-2.csv")
    press(program, "j j ", "At least one quality has to count")

    // The s comes right behind the Esc, as it would if both were typed during a slow switch.
    press(program, "k k \x1bs", "Saved as table-groups-3.csv")
    expect screen(program).contains("Group 1 of 2")
    expect read_file("table-groups-2.csv") == without_vat
    expect read_file("table-groups-3.csv") == read_file("table-groups-1.csv")

    program.type_text("cq")
    expect program.wait_for_exit(1s) == 0
  })
}

test "a table with bars or tabs is saved with the same separator" with scenarios {
  (separator, saved_row) = each(("|", `"A"|"1"|"lower Salt"|""`), ("\t", "A\t1\tlower Salt\t"))
  on_machine(() => {
    opening = open_and_save("Batch,Salt\nA,1\nB,2\nC,9".replace(",", separator), "13%")
    expect opening.contains("3 batches in 2 groups") and saved_text().lines()[1] == saved_row
  })
}

test "a group between the others is shown and saved as in-between" with scenarios {
  on_machine(() => {
    shown = save_after(open_table("Batch,Salt\nA,1\nB,5\nC,9"), "3l")
    expect shown.contains("│2 (1)  ◆Salt ") and shown.contains("│◆ Salt                 5.0   5.0│")
    expect saved_text().lines()[2] == "B,2,in-between Salt,"
  })
}

test "a group in which nothing stands out says so, and is saved with no description"
    with scenarios {
  on_machine(() => {
    shown = save_after(open_table("Batch,Salt (1-9)\nA,5\nB,6"), "2")
    expect shown.contains("│Nothing stands out ")
    expect shown.contains("│  Salt                 5.0   6.0│")
    expect saved_text().lines()[1..] == ["A,1,,", "B,2,,"]
  })
}

test "a group has no average for a quality that it was left blank on" with scenarios {
  on_machine(() => {
    shown = save_after(open_table("Batch,Salt,Rind\nA,,1\nB,8,2\nC,9,2"), "")
    (above, some(below)) =
      shown.cut_text("│▼ Rind                1.00  2.00│") else panic("no Rind")
    expect above.contains("╭ 1 batch ") and above.contains("│A  ")
    expect below.contains("│  Salt                   -  8.50│")
    expect saved_text().lines()[1] == "A,1,lower Rind,Salt"
  })
}

test "a screen that's too short for the tree still counts and saves the groups" with scenarios {
  on_machine(() => {
    program = start_command("", has_terminal: true)
    press(program, "s", "Saved as sample-groups-1.csv")
    program.resize(80, 8)
    press(program, "", "Too small")
    press(program, "s", "Saved as sample-groups-2.csv")
    expect screen(program).contains("16 batches in 5 groups")
      and not screen(program).contains("cut╌")
    numbers =
      saved_groups("sample-groups-2.csv").filter_map(group => group.split(',').get(1)).join(" ")
    expect numbers == "1 2 3 4 5"
    expect saved_text("sample-groups-2.csv") == saved_text("sample-groups-1.csv")

    program.resize(80, 9)
    press(program, "", "cut╌")
    expect not screen(program).contains("Too small")
  })
}
