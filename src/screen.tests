// The whole screen with no terminal, for tests to press its keys and read it. Each file that uses
// it provides a fake disk.
import zone { Zone }
import extra/term_ui as ui
import ./app { App }
import ./journal { Journal }
import ./kitchen_file
import ./log_writers { till_logs }
import ./outlook { Hours }
import ./samples { bistro, clock, small_kitchen }
import ./view

pub const down = "\x1b[B"
pub const home = "\x1b[H"
pub const end = "\x1b[F"
pub const escape = "\x1b"
pub const to_stock = "\t"
pub const to_orders = "\x1b[Z"  // Shift-Tab

pub data Screen {
  kitchen: Text,
  size: (Int, Int),
  app: App,
  session: ui.Session,
  now: Moment,
  // The last frame, and the words of its selected rows.
  text: Text = "",
  selected: Text = "",
}

pub fn Screen.new(
  kitchen_text: Str = small_kitchen,
  size: (Int, Int) = (80, 24),
  now: Moment = clock("19:00"),
) -> Screen {
  kitchen = kitchen_file.parse(kitchen_text)
  hours = Hours { zone: Zone.new_utc(), closes: kitchen.closes }
  app = App(Journal.open("log", Frozen.of(kitchen.menu), now), hours, now)
  var screen = Screen { kitchen: kitchen_text, size, app, session: ui.Session.new(size), now }
  screen.press("")
  screen
}

pub fn Screen.press(edit self, keys: Str) {
  @session.send_keys(keys)
  frame =
    @session.render((edit provider) => with ui.View = edit provider { view.show(edit @app, @now) })
  @text = frame.text()

  // A selected row is reversed in the panel that has the focus, and underlined in the others.
  marked =
    frame.runs().flat_map(runs => runs.filter(run => run.style.reverse or run.style.underline))
  @selected = marked.map(run => run.text).join(" ").words().list().join(" ")
}

pub fn Screen.wait(edit self, time: Duration) {
  @now += time
  @session.advance(time)
  @press("")
}

pub fn Screen.restart(edit self) { self = Screen(@kitchen, @size, @now) }

// Any run of spaces counts as one.
pub fn Screen.words(self) -> Text { @text.words().list().join(" ") }

pub fn Screen.shows(self, text: Str) -> Bool { @words().contains(text) }

pub fn Screen.rows(self) -> List<Text> { @text.lines().map(line => "{line.trim()}") }

pub fn four_soups_waiting(size: (Int, Int) = (80, 24)) -> Screen {
  for id in 1..=4 { till_logs("19:00", "order {id} Onion soup") }
  Screen(bistro, size)
}
