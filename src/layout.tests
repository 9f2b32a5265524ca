import io
import system { FakeDisk }
import ./log_writers { till_adds, till_logs }
import ./samples { small_kitchen, timed_kitchen }
import ./screen { Screen, down, end, home, to_orders }
import ./till_watch { time_to_finish_line }
import ./view { refresh_interval }

with Fs, Disk, FileInfo, FileControl = FakeDisk.new()

// The first dish takes the broth that the second would earn more with.
fn long_menu(dishes: Int, first_dish: Str = "Soup", base: Str = small_kitchen) -> Text {
  var kitchen = base.replace("Soup", first_dish)
  for number in 3..dishes {
    kitchen.add("\ningredient item{number}: have 9, costs 1 per 1")
    kitchen.add("\ndish Dish{number}: price 5\n  item{number}: 1")
  }

  kitchen
}

type Columns = Int where 80 <= it <= 130
type Rows = Int where 20 <= it <= 32
type MenuSize = Int where 4 <= it <= 24
type NameWords = Int where 0 <= it <= 40

type Crowding =
  | skipped_line
  | short_order
  | wrong_clock
  | no_line_break
  | edited_log
  | resize(Columns, Rows)
  | move(key: u8)

const worst_crowding: List<Crowding> = [
  :edited_log,
  :skipped_line,
  :short_order,
  :wrong_clock,
  :no_line_break,
]

const every_warning: List<Text> = [
  "Withdraw Soup",
  "was skipped",
  "are short",
  "is dated",
  "line break",
  "of date",
  "The log was edited. l clears this.",
]

fn Screen.crowd(edit self, step: Crowding) {
  match step {
    :skipped_line => till_logs("19:00", "order 7 Pie")
    :short_order => till_logs("19:00", "recount item3: 0")
    :wrong_clock => till_logs("20:00", "restore Steak")
    :no_line_break => till_adds("order")
    :edited_log => io.save("log", "\n{io.read_text("log")}")
    :resize(columns, rows) => @session.resize((columns, rows))
    :move(key) => return @press(["\t", down, home, end][Int(key) % 4])
  }

  for _ in 0..2 { @wait(time_to_finish_line) }
}

fn Screen.expect_selections(self) {
  dish = @app.selected_dish().words().first() else panic("a dish has a name")
  order = @app.selected_order() else panic("the orders are still open")
  item = @app.selected_item().words().first() else panic("an item has a name")
  for name in ["{dish}", "{item}", order] { expect @selected.words().has(name) }
}

// Takes the steps and then raises every warning, and expects the selections to show throughout.
fn crowded_screen(kitchen: Str, steps: [Crowding]) -> Screen {
  var screen = Screen(kitchen, (80, 20))
  screen.press("214444")
  for step in steps.first_items(10) + worst_crowding {
    screen.crowd(step)
    screen.expect_selections()
  }

  io.remove("log")
  screen.wait(refresh_interval)
  screen.expect_selections()

  // No warning has been pushed out to make room.
  for text in every_warning { expect screen.shows(text) }
  screen
}

test "as the room shrinks, the dishes give way first, and then the suggestions" {
  (room, dishes, suggestions) =
    each((26, 15, 5), (20, 11, 5), (13, 4, 5), (12, 4, 4), (11, 4, 3), (0, 4, 3))
  contents = Contents { dishes: 40, has_start: true, has_withdrawal: true }
  expect heights(contents, screen_rows: 30, room) == Heights { dishes, suggestions }
}

test "a short menu leaves its spare rows to the stock and the orders" {
  expect Screen(size: (80, 50)).text.lines()[7].contains("Stock")
}

test "at 80 by 20, under every warning about the till, s serves the order that's shown" {
  var screen = Screen(long_menu(20), (80, 20))
  screen.press("214{to_orders}{down}")
  till_logs("20:00", "recount item3: 0")
  till_logs("19:00", "order 7 Pie")
  till_adds("2027-01-07T19:00:00Z order 8 Soup")
  for _ in 0..12 { screen.wait(refresh_interval) }
  for text in ["Withdraw Soup", "was skipped", "1 order is short", "is dated", "no line break"] {
    expect screen.shows(text)
  }

  expect screen.selected.contains("4 Dish3 0") and screen.selected.contains("broth 1.25 l")
  expect screen.selected.ends_with("k2 Soup waiting")
  screen.press("s")
  expect screen.shows("Order k2 is served.")
}

test "from 80 by 20 up, the selected dish, item and order show, whatever else does" (
  dishes: MenuSize,
  name_words: NameWords,
  steps: List<Crowding>,
) {
  set_time_limit(120s)
  _ = crowded_screen(long_menu(dishes, "Soup{" of day".repeat(name_words)}"), steps)
}

test "from 80 by 20 up, the selections show beside a start, a withdrawal and a pot that's due" (
  dishes: MenuSize,
  name_words: NameWords,
  steps: List<Crowding>,
) {
  set_time_limit(120s)
  ending = " of day".repeat(each(0, name_words))
  (broth, aspic) = ("broth{ending}", "aspic{ending}")

  // A pot of broth would keep Soup on, so the one to start is of something else.
  base = timed_kitchen.replace(", takes 45 min", "")
  kitchen = """
    {long_menu(dishes, "Soup{" of day".repeat(name_words)}", base)}
    batch {aspic}: have 2, makes 9, takes 45 min
      bones: 1 kg
    dish Terrine: price 12
      {aspic}: 1
    """
  for words in ["start glaze", "recount {broth}: 2 l"] { till_logs("18:00", words) }
  for words in ["order 1 Terrine", "serve 1"] { till_logs("19:00", words) }
  screen = crowded_screen(kitchen.replace("broth", broth), steps)
  expect screen.shows("Start aspic") and screen.shows("1 pot is due: glaze.")
}
