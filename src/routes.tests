// Losses, pots and changed orders, as a cook sees them. Most of these stories are played three
// times, once for each route.
import io
import system { FakeDisk }
import ./evening { Action }
import ./log_line { Event }
import ./log_writers { till_logs }
import ./samples { bistro, clock, counts, milliliters, pieces, soup_kitchen }
import ./screen { Screen, down, escape, home }
import ./view { refresh_interval }

with Fs, Disk, FileInfo, FileControl = FakeDisk.new()

// The ways in which an action can reach a screen.
type Route = keys | till | restart

fn roomy_screen(kitchen: Str) -> Screen { Screen(kitchen, (100, 40)) }

fn Screen.enter(edit self, route: Route, action: Action) {
  if route is :keys { return @press(@keys_for(action)) }
  io.append_lines("log", "{Event { at: @now, action }.written()}\n")
  if route is :till { @wait(refresh_interval) } else { @restart() }
}

// These begin and end with the focus on the dishes.
fn Screen.keys_for(self, action: Action) -> Text {
  tonight = @app.tonight()
  open = @app.open_orders().map(position => tonight.tickets.keys()[position])
  (row, keys) = match action {
    :order(_, dish) => (tonight.menu.dishes.position(dish), "o")
    :change(id, _) => (open.find(id), "e\r")
    :cook(id) => (open.find(id), "c")
    :serve(id) => (open.find(id), "s")
    :cancel(id) => (open.find(id), "x\r")
    :batch(item) => (@app.listed_items().find(item), "b\r")
    :start(item) => (@app.listed_items().find(item), "bs")
    :ready(item) => (@app.listed_items().find(item), "br")
    :scrap(item) => (@app.listed_items().find(item), "bx")
    :waste(item, lost) => (@app.listed_items().find(item), "w{lost.written()}\r")
    :recount(item, found) => (@app.listed_items().find(item), "r{found.written()}\r")
    :withdraw(dish) | :restore(dish) => (tonight.menu.dishes.position(dish), "p")
  }

  panel = match action {
    :order(_, _) | :withdraw(_) | :restore(_) => 0
    :batch(_) | :start(_) | :ready(_) | :scrap(_) | :waste(_, _) | :recount(_, _) => 1
    :change(_, _) | :cook(_) | :serve(_) | :cancel(_) => 2
  }

  to_dish = if action is :change(_, dish) { to_row(tonight.menu.dishes.position(dish)) } else { "" }
  "{to_dish}{"\t".repeat(panel)}{to_row(row)}{keys}{"\t".repeat(3 - panel)}"
}

fn to_row(row: Int?) -> Text { home + down.repeat(row else panic("it's on the screen")) }

fn Screen.wait_until(edit self, time: Str) { @wait(clock(time) - @now) }

fn Screen.short_ids(self) -> List<Text> {
  @app.tonight().tickets.filter_map((id, ticket) => {
    if @shows("{id} {ticket.dish} short") { "{id}" } else { none }
  })
}

fn Screen.shows_free(self, rows: [Str]) -> Bool { rows.all(row => @shows("│ {row} │")) }

fn Screen.in_kitchen(self) -> Text {
  tonight = @app.tonight()
  tonight.menu.items.map((item, _) => "{item} {tonight.there(item).written()}").join(", ")
}

fn four_steaks_waiting(route: Route) -> Screen {
  var screen = roomy_screen("""
    closes: 22:00
    ingredient steaks: have 4, costs 9 per 1
    dish Steak: price 30
      steaks: 1
    """)
  for number in 1..=4 { screen.enter(route, :order("k{number}", "Steak")) }
  screen
}

fn without_times(kitchen: Str) -> Text {
  kitchen.lines().map(line => "{line.cut_text(", takes").0}").join("\n")
}

const change_kitchen = """
  closes: 22:00
  ingredient stock: have 2 l, costs 2.00 per 1 l
  ingredient ribs: have 2, costs 7.00 per 1
  ingredient sole: have 1, costs 11.00 per 1
  dish Soup: price 9.00
    stock: 500 ml
  dish Rib: price 29.00
    ribs: 1
    stock: 250 ml
  dish Risotto: price 21.00
    stock: 750 ml
  dish Sole: price 30.00
    sole: 1
  """

fn orders_to_change(route: Route, dishes: [Str]) -> Screen {
  var screen = roomy_screen(change_kitchen)
  for number, dish in dishes { screen.enter(route, :order("k{number + 1}", dish)) }
  screen
}

// Food that is lost

test "cancellations make up for a wasted steak before any goes on sale" {
  route = each(Route.all)
  var screen = four_steaks_waiting(route)
  screen.enter(route, :waste("steaks", pieces(1)))
  expect screen.shows("steaks short 1") and screen.shows("Steak 0 steaks")
  expect screen.short_ids() == ["k4"]
  screen.enter(route, :cancel("k1"))
  expect screen.shows("│ steaks 0") and not screen.shows("short")
  screen.enter(route, :order("k5", "Steak"))
  expect screen.shows("not enough steaks.")
  screen.enter(route, :cancel("k2"))
  expect screen.shows("│ steaks 1") and screen.shows("Steak 1 steaks")
}

test "a recount gives all that's there, and makes up a shortfall first" {
  route = each(Route.all)
  var screen = four_steaks_waiting(route)
  screen.enter(route, :recount("steaks", pieces(0)))
  screen.enter(route, :cancel("k1"))
  expect screen.shows("steaks short 3") and screen.shows("Steak 0 steaks")
  expect screen.shows("3 orders are short.")
  screen.enter(route, :recount("steaks", pieces(5)))
  expect screen.shows("│ steaks 2") and not screen.shows("short")
}

test "a steak in the pan can't be wasted, and serving a short order uses what there is" {
  route = each(Route.all)
  var screen = four_steaks_waiting(route)
  screen.enter(route, :cook("k1"))
  screen.enter(route, :waste("steaks", pieces(4)))
  expect screen.shows("not enough steaks: only 3 in the kitchen.")
  screen.enter(route, :waste("steaks", pieces(3)))
  expect screen.shows("steaks short 3")
  screen.enter(route, :serve("k2"))
  expect screen.shows("steaks short 2")
  for id in ["k3", "k4"] { screen.enter(route, :cancel(id)) }
  expect screen.shows("│ steaks 0") and not screen.shows("short")
}

test "cooking a short order leaves another short in its place" {
  route = each(Route.all)
  var screen = four_steaks_waiting(route)
  screen.enter(route, :waste("steaks", pieces(1)))
  screen.enter(route, :cook("k4"))
  expect screen.shows("k4 Steak cooking") and screen.shows("steaks short 1")
  expect screen.short_ids() == ["k3"]
}

test "a later order that still fits isn't short, and a batch makes up the shortfall first" {
  route = each(Route.all)
  var screen = roomy_screen(without_times(bistro))
  for number, dish in ["Onion soup", "Onion soup", "Braised short rib"] {
    screen.enter(route, :order("k{number + 1}", dish))
  }

  screen.enter(route, :recount("stock", milliliters(600)))
  expect screen.shows("stock short 300 ml") and screen.short_ids() == ["k2"]
  expect counts(screen.app.tonight())[..5] == [0, 0, 0, 0, 9]
  screen.enter(route, :batch("demi-glace"))
  expect screen.shows("not enough stock.")
  screen.enter(route, :batch("stock"))
  expect screen.short_ids().is_empty() and not screen.shows("is short")
  expect screen.shows("│ stock 5.7 l") and screen.shows("Onion soup 16 stock")
}

// Pots

test "a pot uses its bones when it's started, and adds its stock only when it's marked ready" {
  route = each(Route.all)
  var screen = roomy_screen(soup_kitchen)
  screen.enter(route, :start("stock"))
  expect screen.shows("│ bones 4 kg") and screen.shows("│ stock 3 l 1 batch 1 19:45")
  screen.wait_until("19:44")
  expect screen.shows("Soup 6 stock") and not screen.shows("is due")
  for time in ["19:45", "19:50"] {
    screen.wait_until(time)
    expect screen.shows("Soup 6 stock") and screen.shows("1 pot is due: stock.")
  }

  screen.enter(route, :ready("stock"))
  expect screen.shows("Soup 18 stock") and not screen.shows("due") and not screen.shows("Due")
  screen.enter(route, each(Action.ready("stock"), Action.scrap("stock")))
  expect screen.shows("no pot of stock is under way.")
  expect screen.shows("│ bones 4 kg") and screen.shows("│ stock 9 l")
}

test "scrapping gives nothing back, a recount leaves pots out, and one can be ready early" {
  route = each(Route.all)
  var screen = roomy_screen(soup_kitchen)
  screen.enter(route, :start("stock"))
  screen.wait_until("19:10")
  screen.enter(route, :start("stock"))
  screen.enter(route, :start("stock"))
  expect screen.shows("not enough bones.") and screen.shows("│ stock 3 l 0 batches 2 19:45")
  screen.enter(route, :scrap("stock"))
  expect screen.shows("│ bones 0 g") and screen.shows("│ stock 3 l 0 batches 1 19:55")
  screen.enter(route, :recount("stock", milliliters(1000)))
  screen.wait_until("19:30")
  screen.enter(route, :ready("stock"))
  expect screen.shows("│ stock 7 l")
}

test "a pot makes up a shortfall only once it's ready" {
  route = each(Route.all)
  var screen = roomy_screen(soup_kitchen)
  for number in 1..=6 { screen.enter(route, :order("k{number}", "Soup")) }
  screen.enter(route, :waste("stock", milliliters(1000)))
  screen.enter(route, :start("stock"))
  expect screen.shows("stock short 1 l") and screen.short_ids() == ["k5", "k6"]
  screen.enter(route, :order("k7", "Soup"))
  expect screen.shows("not enough stock.")
  screen.enter(route, :ready("stock"))
  expect screen.shows("│ stock 5 l") and not screen.shows("short")
}

test "a start of something that has no cooking time is skipped, with the alarm" {
  (item, reason) =
    each(("bones", "there's no batch recipe for bones"), ("broth", "broth has no cooking time"))
  till_logs("19:00", "start {item}")
  expect Screen().shows("Press l: log line 1 was skipped: {reason}.")
}

test "a batch line makes a timed batch at once, and leaves its pot alone" {
  for words in ["start stock", "batch stock"] { till_logs("19:00", words) }
  screen = Screen(soup_kitchen)
  expect screen.shows("│ bones 0 g") and screen.shows("│ stock 9 l 0 batches 1 19:45")
}

// A clock time after the year 9999 shows as that year's last minute.
test "a pot may be started at any date" {
  (date, due) = each(("0000-01-01T00:00:00Z", "00:45"), ("9999-12-31T23:59:59Z", "23:59"))
  io.append_lines("log", "{date} start stock\n")
  expect Screen(soup_kitchen).shows("│ stock 3 l 1 batch 1 {due}")
}

// Changed orders

test "a changed order keeps its place, and canceling it releases its new dish" {
  route = each(Route.all)
  var screen = orders_to_change(route, ["Soup", "Soup"])
  screen.enter(route, :change("k1", "Rib"))
  words = screen.words()
  expect words.cut_text("k1 Rib waiting").1 is some(below) and below.contains("k2 Soup waiting")
  expect screen.shows_free(["stock 1.25 l", "ribs 1"])
  expect screen.in_kitchen() == "stock 2 l, ribs 2, sole 1"
  screen.enter(route, :cancel("k1"))
  expect screen.shows_free(["stock 1.5 l", "ribs 2"])
}

test "what an order holds counts toward a dish that has 0 left" {
  route = each(Route.all)
  var screen = orders_to_change(route, ["Soup", "Soup", "Soup", "Soup"])
  expect counts(screen.app.tonight()) == [0, 0, 0, 1]
  screen.enter(route, :change("k1", "Risotto"))
  expect screen.shows("not enough stock.") and screen.shows("k1 Soup waiting")
  screen.enter(route, :change("k2", "Rib"))
  expect screen.shows_free(["stock 250 ml"])
  screen.enter(route, :change("k1", "Risotto"))
  expect screen.shows("k1 Risotto waiting") and screen.shows_free(["stock 0 ml"])
}

test "what one change releases is there for the next" {
  route = each(Route.all)
  var screen = orders_to_change(route, ["Sole", "Soup"])
  screen.enter(route, :change("k2", "Sole"))
  expect screen.shows("not enough sole.")
  screen.enter(route, :change("k1", "Rib"))
  screen.enter(route, :change("k2", "Sole"))
  expect screen.shows_free(["stock 1.75 l", "ribs 1", "sole 0"])
}

test "a changed order is cooked as its new dish, and then can't be changed" {
  route = each(Route.all)
  var screen = orders_to_change(route, ["Soup"])
  screen.enter(route, :change("k1", "Rib"))
  screen.enter(route, :cook("k1"))
  expect screen.in_kitchen() == "stock 1.75 l, ribs 1, sole 1"
  screen.enter(route, :change("k1", "Soup"))
  expect screen.shows("order k1 is already cooking.") and screen.shows("k1 Rib cooking")
  screen.enter(route, :cancel("k1"))
  expect screen.in_kitchen() == "stock 1.75 l, ribs 1, sole 1"
}

test "a till can change an order away from a withdrawn dish, and its other changes are skipped" {
  var screen = Screen(change_kitchen)
  for words in ["order 1 Soup", "withdraw Soup", "withdraw Rib"] { till_logs("19:00", words) }
  lines: List<(Text, Text?)> = [
    ("change 1 Rib", "Rib is withdrawn"),
    ("change 1 Pie", "there's no dish called Pie"),
    ("change 9 Sole", "there's no order 9"),
    ("change 1", "it can't be read"),
    ("change 1 Risotto", none),
    ("change 1 Risotto", "order 1 is already for Risotto"),
  ]
  for (words, refusal) in lines {
    till_logs("19:00", words)
    screen.wait(refresh_interval)
    expect screen.shows("Press l") == (refusal is not none)
    if refusal is some(reason) { expect screen.shows("was skipped: {reason}.") }
    screen.press("l{escape}")
  }

  expect screen.shows("│ stock 1.25 l") and screen.shows("1 Risotto waiting")
}

test "a changed order sets its new dish's pace, by the order's own time" {
  till_logs("19:00", "order 1 Soup")
  till_logs("19:10", "order 2 Soup")
  till_logs("19:20", "change 2 Rib")
  (time, pace) = each(("19:20", "3/h"), ("19:45", "0/h"))
  screen = Screen(change_kitchen, now: clock(time))
  expect screen.shows("Soup 2 stock {pace}") and screen.shows("Rib 1 ribs {pace}")
}
