// portions KITCHEN LOG
//
// Shows how many of each dish are left tonight, and when they'll sell out.
import cli
import io
import screen_io { ScreenIo }
import system
import terminal
import zone
import extra/term_ui as ui
import ./app { App }
import ./journal { Journal }
import ./kitchen_file
import ./menu
import ./outlook { Hours }
import ./view

// Shows how many of each dish are left tonight, and when they'll sell out.
data Options {
  kitchen: cli.File,  // the recipes, the costs and the amounts at the start of the evening
  log: cli.File,      // the evening's log, which is created or carried on
}

Options is cli.Cli { kitchen as "KITCHEN", log as "LOG" }

// How long the program has to finish after a signal such as SIGTERM.
const time_to_stop = 5s

data CannotStart { reason: Text }

fn load(kitchen_path: Path, log_path: Path) -> App {
  kitchen = kitchen_file.parse(io.read_text(kitchen_path)) catch menu.Mistake(mistake) {
    fail CannotStart { reason: "{kitchen_path.display()}: {mistake.message}" }
  }

  if io.is_same_file(kitchen_path, log_path) {
    fail CannotStart { reason: "the log can't be the kitchen file" }
  }

  hours = Hours { zone: zone.local(system.time_zone()), closes: kitchen.closes }
  now = Clock.now()
  App(Journal.open(log_path, Frozen.of(kitchen.menu), now), hours, now)
}

// Takes over the terminal, runs the view until it ends, and then puts the terminal back.
fn run_on_screen(edit app: App) -> ui.Ending {
  (ending, received) = terminal.full_screen(time_to_stop, screen => with ScreenIo = screen.io() {
    ui.run(edit app, (edit draft, edit provider) => with ui.View = edit provider {
      view.show(edit draft, Clock.now())
    })
  })

  // If a signal stopped the program, it exits by that signal once main has returned.
  if received is some(signal) { Signals.exit_with_signal(signal) }
  ending
}

fn main() -> u8 {
  options = cli.read<Options>("portions") catch e { return cli.report(e) }
  var app = load(options.kitchen.path(), options.log.path()) catch e {
    return match e {
      CannotStart(problem) => io.report(1, "portions: {system.unquoted_line(problem.reason)}")
      zone.UnknownZone(error) => io.report(1, "portions: {error}")
      io.Error(error) => io.report(1, "portions: {error}")
    }
  }

  ending = run_on_screen(edit app) catch e {
    return io.report(1, "portions: can't use the terminal: {e}")
  }

  match ending {
    :quit => 0
    :interrupted => 130  // as a shell reports Ctrl-C
  }
}
