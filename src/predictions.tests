// What the screen says of the rest of the evening: the pace, the sell-outs and the suggestions.
import io
import system { FakeDisk }
import ./evening { Action }
import ./log_line { Event }
import ./log_writers { till_logs }
import ./samples { bistro, clock, evening_after, soup_kitchen, with_stock_put_back }
import ./screen { Screen, down, to_stock }

with Fs, Disk, FileInfo, FileControl = FakeDisk.new()

// It's 20:00, and each dish has been ordered that many times in a full half hour. What's free is
// what the kitchen file says that there is.
fn at_eight(kitchen: Str, orders: [(Str, Int)]) -> Screen {
  var served = List<Event>()
  for number, (dish, count) in orders {
    for nth in 0..count {
      id = "{number}-{nth}"
      for action in [Action.order(id, dish), :serve(id)] {
        served.push(Event { at: clock("19:30"), action })
      }
    }
  }

  menu = evening_after([], kitchen).menu
  for event in with_stock_put_back(menu, clock("19:00"), served, clock("20:00")) {
    io.append_lines("log", "{event.written()}\n")
  }

  Screen(kitchen, now: clock("20:00"))
}

fn soup_with(stock: Str, bones: Str = "8 kg") -> Text {
  soup_kitchen.replace("have 3 l", "have {stock}").replace("have 8 kg", "have {bones}")
}

fn soup_and_rib_with(stock: Str, bones: Str) -> Text {
  "{soup_with(stock, bones)}\ndish Rib: price 29.00\n  stock: 500 ml"
}

fn with_mousse(bones: Str) -> Screen {
  kitchen = """
    {soup_and_rib_with("6 l", bones)}
    ingredient eggs: have 12, costs 0.25 per 1
    batch mousse: have 0 g, makes 1.2 kg, takes 30 min
      eggs: 12
    dish Mousse: price 8.25
      mousse: 100 g
    """
  at_eight(kitchen, [("Soup", 3), ("Rib", 3), ("Mousse", 3)])
}

fn Screen.suggestions(self) -> List<Text> {
  @rows().filter_map(row => row.strip_prefix("▶ ").map(words => "{words}"))
}

// The pace and the sell-outs

test "an order sets a pace, which says when each dish sells out until it fades" {
  var screen = Screen()
  screen.press("2")
  expect screen.shows("19:00 closes 22:00")
  expect screen.shows("Soup 3 broth 0/h 0 20:00 in 1h00")
  expect screen.shows("Risotto 7 broth 6/h 7 20:10 in 1h10")
  screen.wait(30m)
  expect screen.shows("Risotto 7 broth 2/h 5 lasts to 23:00")
  screen.wait(1m)
  expect screen.shows("Risotto 7 broth 0/h 0 lasts 19.00")
  screen.wait(3h)
  expect screen.shows("closed 22:00 on 07 Jan")
}

test "a dish keeps its pace while it's sold out" {
  for minute in 0..9 {
    for words in ["order {minute} Fish", "serve {minute}"] { till_logs("19:0{minute}", words) }
  }

  var screen = Screen(
    """
      closes: 22:00
      ingredient sole: have 9, costs 11 per 1
      dish Fish: price 30
        sole: 1
      """,
    now: clock("19:50"),
  )
  expect screen.shows("Fish 0 sole 54/h 0 SOLD OUT")
  screen.press("r2\r")
  expect screen.shows("Fish 2 sole 54/h 2 19:52 in 2m")
  screen.wait(10m)
  expect screen.shows("Fish 2 sole 30/h")
}

test "a dish that will be back by closing says when it runs out, and when it's back" {
  (closes, stock, shown) = each(
    ("22:00", "3 l", "Soup 6 stock 12/h 18 20:30, back 20:45"),
    ("22:00", "0 l", "Soup 0 stock 12/h 12 OUT, back 20:45"),
    ("22:00", "6 l", "Soup 12 stock 12/h 24 22:00 in 2h00"),
    ("20:44", "3 l", "Soup 6 stock 12/h 6 20:30 in 30m"),
  )
  var screen = at_eight(soup_with(stock).replace("22:00", closes), [("Soup", 6)])
  screen.press("bs")
  expect screen.shows(shown)
}

test "dishes that are sold out or withdrawn say so" {
  var screen = Screen()
  screen.press("1p3333")
  expect screen.shows("Soup 2 broth 0/h 0 withdrawn")
  expect screen.shows("Steak 0 steaks 24/h 0 SOLD OUT")
}

// Starting a pot

test "the screen suggests a pot now, and once that's started, the next in its time" {
  var screen = at_eight(soup_kitchen, [("Soup", 6)])
  expect screen.shows("Soup 6 stock 12/h 6 20:30 in 30m")
  expect screen.shows("Start stock now, to earn 96.00 extra by closing.")
  screen.press("bs")
  expect screen.shows("Soup 6 stock 12/h 18 20:30, back 20:45")
  expect screen.shows("Start stock by 20:55, to earn 32.00 extra by closing.")
}

test "a pot isn't suggested for one bowl" {
  var screen = at_eight(soup_kitchen.replace("22:00", "21:45"), [("Soup", 6)])
  expect screen.shows("Start stock now")
  screen.press("bs")
  expect not screen.shows("▶")
}

test "a pot can wait until it's needed, unless its bones would be gone by then" {
  (marrows, suggestion) = each((0, "by 20:15, to earn 96.00"), (12, "now, to earn 92.00"))
  kitchen = "{soup_with("6 l")}\ndish Marrow: price 4.00\n  bones: 1 kg"
  screen = at_eight(kitchen, [("Soup", 6), ("Marrow", marrows)])
  expect screen.shows("Start stock {suggestion} extra by closing.")
}

test "a pot that would come after closing isn't started just to use up the onions" {
  kitchen = bistro
    .replace("22:30", "20:33")
    .replace("have 9 l", "have 1 l")
    .replace("have 9 kg", "have 600 g")
  screen = at_eight(kitchen, [("Onion soup", 6), ("Braised short rib", 6)])
  expect screen.suggestions() == ["Withdraw Onion soup now, to earn 70.30 extra by closing."]
}

test "a pot that no dish uses isn't started just to keep its stock from a poor earner" {
  kitchen = """
    closes: 22:00
    ingredient stock: have 1 l, costs 2.00 per 1 l
    batch glace: have 0 l, makes 100 ml, takes 20 min
      stock: 100 ml
    dish Soup: price 9.00
      stock: 500 ml
    dish Steak: price 30.00
      stock: 50 ml
    """
  screen = at_eight(kitchen, [("Soup", 6), ("Steak", 2)])
  expect screen.suggestions() == ["Withdraw Soup after 1 more, to earn 231.20 extra by closing."]
}

test "nothing is suggested when the pots under way will come in time" {
  var screen = at_eight(soup_and_rib_with("3 l", "8 kg"), [("Soup", 3), ("Rib", 3)])
  for time in ["19:30", "19:35"] { till_logs(time, "start stock") }
  screen.app.refresh(screen.now)
  screen.press("")
  expect screen.shows("Soup 6 stock 6/h 12") and screen.shows("Rib 6 stock 6/h 12")
  expect not screen.shows("▶")
}

// Withdrawing a dish, unless a pot would do

test "the screen suggests a withdrawal until it's made" {
  var screen = Screen()
  screen.press("21")
  expect screen.shows("Withdraw Soup now, to earn 66.00 extra by closing.")
  expect screen.shows("Saves broth for 4 Risotto.")
  screen.press("b\r")
  expect screen.shows("Withdraw Soup after 1 more")
  screen.press("p")
  expect not screen.shows("Withdraw ")
}

test "a dish stays on for a pot that will come too late to keep it from running out" {
  screen = at_eight(soup_and_rib_with("3 l", "8 kg"), [("Soup", 3), ("Rib", 3)])
  expect screen.suggestions() == ["Start stock now, to earn 216.00 extra by closing."]
}

test "a dish stays on while a pot would do, and that pot then feeds both dishes" {
  var screen = at_eight(soup_and_rib_with("6 l", "4 kg"), [("Soup", 3), ("Rib", 3)])
  expect screen.suggestions() == ["Start stock by 20:15, to earn 216.00 extra by closing."]
  screen.press("bs")
  for dish in ["Soup", "Rib"] { expect screen.shows("{dish} 12 stock 6/h 12") }
  expect screen.suggestions().is_empty()
}

test "the dish is withdrawn after all if there's nothing to make the pot from" {
  var screen = at_eight(soup_and_rib_with("6 l", "4 kg"), [("Soup", 3), ("Rib", 3)])
  screen.press("{to_stock}{down}r0 g\r")
  expect screen.suggestions() == ["Withdraw Soup now, to earn 120.00 extra by closing."]
}

test "a dish stays on for a pot that it needs through a part, but not through another batch" {
  (kind, is_withdrawn) = each(("part base", false), ("batch base: have 99, makes 1", true))
  kitchen = """
    {soup_with("6 l", "4 kg").cut_text("dish Soup").0}
    ingredient leeks: have 4, costs 0.50 per 1
    {kind}
      stock: 10 ml
    dish Soup: price 9.00
      base: 1
      leeks: 1
    dish Tart: price 20.00
      leeks: 1
    dish Rib: price 29.00
      stock: 1 l
    """
  screen = at_eight(kitchen, [("Soup", 3), ("Tart", 3), ("Rib", 3)])
  expect screen.shows("Start stock") and screen.shows("Withdraw Soup") == is_withdrawn
}

test "a pot keeps a dish on even when a more urgent one is shown" {
  expect with_mousse("4 kg").suggestions() == ["Start mousse now, to earn 80.00 extra by closing."]
}

test "a pot that the dish doesn't need is shown above its withdrawal" {
  lines = with_mousse("0 g").rows()
  expect lines[7] == "▶ Start mousse now, to earn 80.00 extra by closing."
  expect lines[8] == "▶ Withdraw Soup now, to earn 120.00 extra by closing."
}
