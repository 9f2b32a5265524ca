import io
import system { FakeDisk }
import ./log_writers { LogEdits, edit_log, till_logs }
import ./samples { bistro, clock, small_kitchen, timed_kitchen }
import ./screen { Screen, down, end, escape, four_soups_waiting, to_orders }

with Fs, Disk, FileInfo, FileControl = FakeDisk.new()

// What the panels show

test "each dish has its count, its scarcest ingredient and what it earns" {
  expect Screen().shows("1 Soup 4 broth 0/h 0 lasts 5.00")
  expect Screen().shows("3 Steak 4 steaks 0/h 0 lasts 20.00")
}

test "the stock lists batches first, with how many more could be made" {
  screen = Screen()
  expect screen.app.listed_items() == ["broth", "glaze", "bones", "rice", "steaks"]
  expect screen.shows("broth 2 l 2 batches")
}

test "an order is listed until it's served" {
  var screen = Screen()
  screen.press("13")
  expect screen.shows("k1 Soup waiting")
  screen.press("c")
  expect screen.shows("k1 Soup cooking")
  screen.press("sc")
  expect not screen.shows("k1 Soup") and screen.shows("k2 Steak cooking")
}

test "a till's orders appear by themselves, and keyed ones avoid its ids" {
  var screen = Screen()
  till_logs("19:00", "order k2 Soup")
  screen.wait(refresh_interval)
  expect screen.shows("Soup 3 broth")
  screen.press("1")
  expect screen.shows("Order k3: Soup.")
}

test "a till's long ids can be told apart" {
  var screen = Screen()
  for id in ["20270107001", "20270107002"] { till_logs("19:00", "order {id} Soup") }
  screen.wait(refresh_interval)
  expect screen.shows("20270107001 Soup") and screen.shows("20270107002 Soup")
}

test "an id of any length shows its start and its end, where a till puts its count" {
  var screen = Screen()
  id = "A1234{"-".repeat(each(0..40))}Z6789"
  till_logs("19:00", "order {id} Risotto")
  screen.wait(refresh_interval)
  expect screen.shows("│ A1234") and screen.shows("Z6789 Risotto waiting")
}

test "the help has e, and fits its two rows at 80 columns" {
  rows = Screen(size: (80, 20)).text.lines().map(line => "{line.trim_end()}")
  expect rows[18] == key_help[0] and rows[19] == key_help[1] and rows[19].contains("e change")
}

// The keys

test "a digit orders its dish, and o orders the selected one" {
  var screen = Screen()
  screen.press("1{down}o9")
  expect screen.shows("Order k2: Risotto.")
  expect screen.shows("Risotto 5 broth")
}

test "only the first nine dishes have a digit, and o orders the tenth" {
  var kitchen = "closes: 22:00\ningredient eggs: have 30, costs 1.00 per 1\n"
  for number in 1..=10 { kitchen.add("dish D{number}: price 0.50\n  eggs: 1\n") }
  var screen = Screen(kitchen, (80, 30))
  for row in 0..10 {
    digit = if row < 9 { "{row + 1} " } else { "" }
    expect screen.shows("│ {digit}D{row + 1} 30 eggs 0/h 0 lasts -0.50 │")
  }

  screen.press("0")
  expect io.read_text("log") == ""
  screen.press("{end}o")
  expect screen.shows("Order k1: D10.")
}

test "an order that can't be made says what's short, and that stays on the screen" {
  var screen = Screen()
  screen.press("3")
  screen.wait(notice_time)
  expect not screen.shows("Order k1:")
  screen.press("3333")
  screen.wait(notice_time)
  expect screen.shows("Refused: not enough steaks.")
}

test "p pulls a dish from the menu, and puts it back" {
  var screen = Screen()
  screen.press("p1")
  expect screen.shows("Refused: Soup is withdrawn.")
  screen.press("p1")
  expect screen.shows("Order k1: Soup.")
}

test "each key says what it has done" {
  var screen = Screen(bistro.replace(", takes 45 min", ""))
  steps: List<(Text, Text)> = [
    ("1c", "Order k1 is cooking."),
    ("p", "Onion soup is off the menu."),
    ("p", "Onion soup is back on the menu."),
    ("w0.5 l\r", "Wasted stock: 500 ml."),
    ("r2000 ml\r", "Recounted stock: 2 l."),
    ("b\r", "Made a batch of stock."),
  ]
  for (keys, notice) in steps {
    screen.press(keys)
    expect screen.shows(notice)
  }

  for text in ["│ stock 8 l", "│ bones 4 kg", "Onion soup 22 stock"] { expect screen.shows(text) }
}

test "after any keys, on a screen of any size, a restart finds the same evening" (
  choices: List<u8>,
  columns: u8,
  rows: u8,
  has_times: Bool,
) {
  set_time_limit(120s)
  keys = "1,2,3,o,p,i,c,s,e,x,w,b,r,l,0.5 l,\r,\t,{down},{escape}".split(',').map(key => "{key}")
  kitchen = if has_times { timed_kitchen } else { small_kitchen }
  var screen = Screen(kitchen, (Int(columns), Int(rows) / 4))
  for choice in choices { screen.press(keys[Int(choice) % keys.size]) }
  expect Screen(kitchen).app.tonight() == screen.app.tonight()
}

test "the README's first evening goes as it says, at any hour" {
  time_to_go = each(1s, 1h, 2h, 2h + 30m, 3h + 30m, 12h, 24h - 1s)
  var screen = Screen(bistro, now: clock("22:30") - time_to_go)
  expect screen.shows("Mushroom risotto 30 stock")
  screen.press("115")
  for text in ["Onion soup 23 stock", "Mushroom risotto 27 stock", "│ stock 8.3 l", "k3 Sole"] {
    expect screen.shows(text)
  }

  expect if time_to_go > 2h { screen.shows("▶ Start stock") } else { not screen.shows("▶") }
  screen.press("cx\r")
  expect screen.shows("Order k1 is canceled.") and screen.shows("Onion soup 23 stock")
  screen.press("x\r")
  expect screen.shows("Order k2 is canceled.") and screen.shows("Onion soup 24 stock")
}

// The selected order

test "the selection keeps to its order when a till closes an earlier one" {
  var screen = Screen()
  screen.press("123{to_orders}{down}")
  till_logs("19:00", "cancel k1")
  screen.wait(refresh_interval)
  screen.press("c")
  expect screen.shows("k2 Risotto cooking")
}

test "when the last order is selected and a till serves it, the one before it is selected" {
  var screen = four_soups_waiting()
  screen.press("{to_orders}{end}")
  till_logs("19:00", "serve 4")
  screen.wait(refresh_interval)
  screen.press("c")
  expect screen.shows("Order 3 is cooking.")
}

test "the selection keeps to its order when an earlier one is edited out of the log" {
  var screen = Screen()
  screen.press("123{to_orders}{down}")
  edit_log("2027-01-07T19:00:00.000Z order k1 Soup\n", "")
  screen.wait(refresh_interval)
  screen.press("s")
  expect screen.shows("Order k2 is served.")
}

test "when the selected order is edited out of the log, the first is selected" {
  var screen = four_soups_waiting()
  screen.press("{to_orders}{down}{down}")
  edit_log("2027-01-07T19:00:00Z order 3 Onion soup\n", "")
  screen.wait(refresh_interval)
  screen.press("c")
  expect screen.shows("Order 1 is cooking.")
}

test "however the log changes, the selected order stays selected while it's open" (
  edits: LogEdits,
) {
  var screen = Screen()
  screen.press("233{to_orders}{down}")
  for change in edits {
    selected = screen.app.selected_order()
    change.make()
    screen.wait(refresh_interval)
    id = selected else continue
    if screen.app.tonight().tickets.get(id)?.stage is some(:waiting | :cooking) {
      expect screen.app.selected_order() == id
    }
  }
}
