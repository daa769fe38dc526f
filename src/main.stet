// past-years PATH...
//
// Loads a weekly paper's articles, and browses them on the terminal until the editor quits.
import cli
import io
import screen_io { ScreenIo }
import system
import terminal
import time
import zone
import extra/term_ui as ui
import ./app { App }
import ./archive { Archive }
import ./desk { Desk, Refusal }
import ./load { Loaded }
import ./view

// Browses a weekly paper's archive by when events happened.
data Options {
  paths: Paths,      // files of articles, or folders of .txt files
  week: time.Date?,  // start at the week that has this day, and not at this week
  desk: cli.File?,   // save marks and drafts in this folder, which is made if it's missing
}

type Paths = List<cli.File> where it.size > 0

Options is cli.Cli {
  paths as "PATH", week as "--week YYYY-MM-DD", desk as "--desk FOLDER"
}

// How long the program has to finish after a signal such as SIGTERM.
const time_to_stop = 5s

// Takes over the terminal, runs the view until it ends, and then puts the terminal back.
// The mouse is left to the terminal, so that the editor can select text to quote.
fn run_on_screen(edit app: App) -> ui.Ending {
  (ending, received) = terminal.full_screen(time_to_stop, screen => with ScreenIo = screen.io() {
    ui.run(
      edit app,
      ui.Options { theme: view.theme, uses_mouse: false },
      (edit draft, edit provider) => with ui.View = edit provider { view.show(edit draft) },
    )
  })

  // If a signal stopped the program, it exits by that signal once main has returned.
  if received is some(signal) { Signals.exit_with_signal(signal) }
  ending
}

fn local_date() -> time.Date { zone.local(system.time_zone()).to_local(Clock.now()).date }

fn open_desk(folder: cli.File, archive: [cli.File]) -> (Desk, io.Lock) {
  for file in archive { desk.refuse_overlap(folder.path(), file.path()) }
  Desk.open(folder.path())
}

pub fn main() -> u8 {
  options = cli.read<Options>("past-years") catch e { return cli.report(e) }
  today = options.week else (local_date() catch e { return io.report(2, "past-years: {e}") })
  var loaded = Loaded {}
  for file in options.paths {
    loaded.add_path(file.text(), file.path()) catch e { return io.report(1, "past-years: {e}") }
  }

  if loaded.articles.is_empty() {
    for problem in loaded.problems { io.print_error("past-years: {problem}") }
    return io.report(1, "past-years: no articles were found")
  }

  var app = App.new(Archive.new(loaded.articles), loaded.problems, today)
  var desk_lock: io.Lock? = none
  if options.desk is some(folder) {
    (opened, lock) = open_desk(folder, options.paths) catch e {
      return match e {
        Refusal(refusal) => io.report(1, "past-years: {folder.text()}: {refusal.message}")
        io.Error(error) => io.report(1, "past-years: can't use the desk: {error}")
      }
    }

    app.use_desk(opened)
    desk_lock = lock
  }

  ending = run_on_screen(edit app) catch e {
    return io.report(1, "past-years: can't use the terminal: {e}")
  }

  _ = take desk_lock
  match ending {
    :quit => 0
    :interrupted => 130  // as a shell reports Ctrl-C
  }
}
