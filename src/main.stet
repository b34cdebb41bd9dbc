// cheese-tree [FILE]
//
// Shows a tree of similar cheese batches, from the tasting scores in FILE or from a sample.
import cli
import io
import screen_io { ScreenIo }
import terminal
import extra/term_ui as ui
import ./app { App }
import ./sample
import ./sheet
import ./view

// No file is ever replaced, changed or removed.
claim never uses files except [io.read_text, io.save_new]

// Shows which cheese batches belong together, from a table of tasting scores.
data Options {
  file: cli.File?,  // a CSV table with a row for each batch. Leave it out to try a made-up sample
}

Options is cli.Cli { file as "FILE" }

// How long the program has to finish after a signal such as SIGTERM.
const time_to_stop = 5s

fn file_name(path: Str) -> Str {
  (_, name) = path.cut_last('/')
  name else path
}

fn open(file: cli.File?) -> App {
  chosen = file else return App.new("sample", sample.load())
  App.new(file_name(chosen.text()), sheet.parse(io.read_text(chosen.path())))
}

// Takes over the terminal, runs the view until it ends, and then puts the terminal back.
fn run_on_screen(edit app: App) -> ui.Ending {
  // Keys that are typed while a tree is growing arrive together, and Esc mustn't swallow the next.
  options = ui.Options { uses_alt: false }
  (ending, received) = terminal.full_screen(time_to_stop, screen => with ScreenIo = screen.io() {
    ui.run(edit app, options, (edit draft, edit provider) => with ui.View = edit provider {
      view.show(edit draft)
    })
  })

  // If a signal stopped the program, it exits by that signal once main has returned.
  if received is some(signal) { Signals.exit_with_signal(signal) }
  ending
}

fn main() -> u8 {
  options = cli.read<Options>("cheese-tree") catch e { return cli.report(e) }
  var app = open(options.file) catch e {
    return match e {
      io.Error { reason: :not_utf8, .. } =>
        io.report(1, "cheese-tree: can't read the table. Save it as CSV, in UTF-8")
      io.Error(error) if error.reason is :denied => io.report(
        1,
        "cheese-tree: {error}. If the path goes through a link, give the table's real path",
      )
      io.Error(error) => io.report(1, "cheese-tree: {error}")
      sheet.Problem(problem) => io.report(1, "cheese-tree: can't use the table: {problem}")
    }
  }

  ending = run_on_screen(edit app) catch e {
    return io.report(1, "cheese-tree: can't use the terminal: {e}")
  }

  match ending {
    :quit => 0
    :interrupted => 130  // as a shell reports Ctrl-C
  }
}
