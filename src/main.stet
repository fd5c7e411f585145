// drawdata [--challenges FILE] [--out FOLDER] [--open TABLE]
//
// A scatter plot to draw on, whose statistics follow each point.
import cli
import io
import screen_io { ScreenIo }
import system
import terminal
import extra/term_ui as ui
import ./app { App }
import ./challenge { Challenge }
import ./designs
import ./lesson
import ./points { Point }
import ./tables
import ./view

// Draw points on a scatter plot, and watch its statistics respond.
data Options {
  challenges: cli.File?,  // use the challenges in FILE in place of the built-in ones
  out: cli.File?,         // save designs in FOLDER in place of ./designs
  open: cli.File?,        // begin with TABLE's points, on the challenge that its name gives
}

Options is cli.Cli {
  challenges as "--challenges FILE", out as "--out FOLDER", open as "--open TABLE"
}

// The only files that it writes are new ones, and those are designs that have been judged.
claim never uses files except [io.read, io.make_folders, io.save_new]
claim never uses io.save_new except [designs.save]
claim never uses designs.save except [view.export]

// Points count as saved only after a save, or if they came from the table that's opened.
claim never uses App.mark_saved except [view.export]
claim never uses App.open except [open_table]

// How long the program has to finish after a signal such as SIGTERM.
const time_to_stop = 5s

// Takes over the terminal, runs the view until it ends, and then puts the terminal back.
fn run_on_screen(edit app: App, folder: Path) -> ui.Ending {
  screen_options = ui.Options { uses_mouse: false, uses_alt: false }
  (ending, received) = terminal.full_screen(time_to_stop, screen => with ScreenIo = screen.io() {
    ui.run(edit app, screen_options, (edit draft, edit provider) => with ui.View = edit provider {
      view.show(edit draft, folder)
    })
  })

  // If a signal stopped the program, it exits by that signal once main has returned.
  if received is some(signal) { Signals.exit_with_signal(signal) }
  ending
}

data BadTable { message: LogLine }

fn read_table(path: Path, name: Str) -> List<Point> {
  contents = io.read(path) catch e {
    fail BadTable { message: "can't read the table {name}: {e}" }
  }

  // A byte that isn't UTF-8 spoils its row, so that the message can give the line.
  tables.parse(contents.utf8_lossy()) catch mistake {
    fail BadTable {
      message: match mistake {
        :no_points => "the table {name} has no points"
        :bad_line(number, problem) => "line {number} of {name}: {problem.message}"
      },
    }
  }
}

// A teacher may keep tables outside the lesson's folder, so the name may be any path.
fn load_table(lesson_file: cli.File, name: Str) -> List<Point> {
  path = if name.starts_with("/") { name } else { "{lesson_file.setting().parent_folder()}/{name}" }
  read_table(system.any_path(path), name)
}

fn load_challenges(file: cli.File?) -> List<Challenge> {
  given = file else return lesson.built_in()
  contents = io.read(given.path())
  lesson.parse(lesson.decode(contents), name => load_table(given, name))
}

fn open_table(edit app: App, file: cli.File) {
  proved require app.held is none

  name = file.text()
  rows = read_table(file.path(), name)
  index = designs.challenge_named_by(file.setting().path_text(), app.challenges)
    else fail BadTable {
      message: "the table {name} starts with a number, but there's no such challenge",
    }

  app.open(index, rows) catch lack {
    Point { x, y, group, .. } = lack.point
    fail BadTable {
      message: "the table {name} lacks its challenge's locked point {x},{y},{group.name}",
    }
  }
}

fn main() -> u8 {
  options = cli.read<Options>("drawdata") catch e { return cli.report(e) }
  challenges = load_challenges(options.challenges) catch e {
    return match e {
      io.Error(reason) => io.report(2, "drawdata: can't read the challenges: {reason}")
      BadTable(bad) => io.report(2, "drawdata: {bad.message}")
      lesson.Mistake(mistake) => io.report(
        2,
        "drawdata: line {mistake.line_number} of the challenges: {mistake.problem.message}",
      )
    }
  }

  var app = App.new(challenges, seed: Random.below(1 << 32))
  if options.open is some(file) {
    open_table(edit app, file) catch bad { return io.report(2, "drawdata: {bad.message}") }
  }

  folder: Path = options.out?.path() else "designs"
  ending = run_on_screen(edit app, folder) catch e {
    return io.report(1, "drawdata: can't use the terminal: {e}")
  }

  match ending {
    :quit => 0
    :interrupted => 130  // as a shell reports Ctrl-C
  }
}
