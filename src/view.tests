import io
import system { FakeDisk }
import ./log_writers { LogEdits, edit_log, logged_words, till_logs }
import ./samples { bistro, small_kitchen, timed_kitchen }
import ./screen { Screen, down, end, escape, four_soups_waiting, to_orders, to_stock }

with Fs, Disk, FileInfo, FileControl = FakeDisk.new()

test "each dish has its count, its scarcest ingredient and what it earns" {
  expect Screen().shows("1 Soup 4 broth 0/h 0 lasts 5.00")
  expect Screen().shows("3 Steak 4 steaks 0/h 0 lasts 20.00")
}

test "a digit orders its dish, and o orders the selected one" {
  var screen = Screen()
  screen.press("1{down}o9")
  expect screen.shows("Order k2: Risotto.")
  expect screen.shows("Risotto 5 broth")
}

test "an order that can't be made says what's short, and that stays on the screen" {
  var screen = Screen()
  screen.press("3")
  screen.wait(notice_time)
  expect not screen.shows("Order k1:")
  screen.press("3333")
  screen.wait(notice_time)
  expect screen.shows("Refused: not enough steaks.")
}

test "p pulls a dish from the menu, and puts it back" {
  var screen = Screen()
  screen.press("p1")
  expect screen.shows("Refused: Soup is withdrawn.")
  screen.press("p1")
  expect screen.shows("Order k1: Soup.")
}

test "a till's orders appear by themselves, and keyed ones avoid its ids" {
  var screen = Screen()
  till_logs("19:00", "order k2 Soup")
  screen.wait(refresh_interval)
  expect screen.shows("Soup 3 broth")
  screen.press("1")
  expect screen.shows("Order k3: Soup.")
}

test "an order is listed until it's served" {
  var screen = Screen()
  screen.press("13")
  expect screen.shows("k1 Soup waiting")
  screen.press("c")
  expect screen.shows("k1 Soup cooking")
  screen.press("sc")
  expect not screen.shows("k1 Soup") and screen.shows("k2 Steak cooking")
}

test "a till's long ids can be told apart" {
  var screen = Screen()
  for id in ["20270107001", "20270107002"] { till_logs("19:00", "order {id} Soup") }
  screen.wait(refresh_interval)
  expect screen.shows("20270107001 Soup") and screen.shows("20270107002 Soup")
}

test "an id of any length shows its start and its end, where a till puts its count" {
  var screen = Screen()
  id = "A1234{"-".repeat(each(0..40))}Z6789"
  till_logs("19:00", "order {id} Risotto")
  screen.wait(refresh_interval)
  expect screen.shows("│ A1234") and screen.shows("Z6789 Risotto waiting")
}

test "x asks first, and says whether stock comes back" {
  var screen = Screen()
  screen.press("11x")
  expect screen.shows("its stock comes back")
  screen.press(escape)
  expect screen.shows("Soup 2 broth")
  screen.press("x\r")
  expect screen.shows("Soup 3 broth")
  screen.press("cx")
  expect screen.shows("no stock comes back")
  screen.press("\r")
  expect screen.shows("Soup 3 broth") and screen.shows("k2 is canceled")
}

test "e shows the order and both dishes, and changes nothing until Enter" {
  var screen = Screen()
  screen.press("1{down}")
  log = io.read_text("log")
  screen.press("e")
  for text in ["Order: k1 ", "From: Soup", "To: Risotto"] { expect screen.shows(text) }
  screen.press(escape)
  expect screen.app.dialog is none and screen.shows("k1 Soup waiting")
  expect io.read_text("log") == log
  screen.press("e\r")
  expect screen.shows("Order k1 is changed to Risotto.")
  expect io.read_text("log") == "{log}2027-01-07T19:00:00.000Z change k1 Risotto\n"
}

test "with no open order, e logs nothing" {
  var screen = Screen()
  screen.press(each("", "1s"))
  log = io.read_text("log")
  screen.press("{down}e")
  expect screen.app.dialog is none
  screen.press("\r")
  expect io.read_text("log") == log
}

test "a change keeps to its order, whatever a till does while the box is open" {
  (words, outcome) = each(
    ("cook k1", "Refused: order k1 is already cooking."),
    ("cancel k1", "Refused: order k1 is already canceled."),
    ("change k1 Risotto", "Refused: order k1 is already for Risotto."),
    ("change k1 Steak", "Order k1 is changed to Risotto."),
  )
  var screen = Screen()
  screen.press("11{down}e")
  till_logs("19:00", words)
  screen.wait(refresh_interval)
  screen.press("\r")
  expect screen.shows(outcome) and screen.shows("k2 Soup waiting")
}

test "the help has e, and fits its two rows at 80 columns" {
  rows = Screen(size: (80, 20)).text.lines().map(line => "{line.trim_end()}")
  expect rows[18] == key_help[0] and rows[19] == key_help[1] and rows[19].contains("e change")
}

test "the selection keeps to its order when a till closes an earlier one" {
  var screen = Screen()
  screen.press("123{to_orders}{down}")
  till_logs("19:00", "cancel k1")
  screen.wait(refresh_interval)
  screen.press("c")
  expect screen.shows("k2 Risotto cooking")
}

test "the selection keeps to its order when an earlier one is edited out of the log" {
  var screen = Screen()
  screen.press("123{to_orders}{down}")
  edit_log("2027-01-07T19:00:00.000Z order k1 Soup\n", "")
  screen.wait(refresh_interval)
  screen.press("s")
  expect screen.shows("Order k2 is served.")
}

test "a change is refused if its order is edited out of the log while the box is open" {
  var screen = Screen()
  screen.press("11{down}e")
  edit_log("2027-01-07T19:00:00.000Z order k1 Soup\n", "")
  screen.wait(refresh_interval)
  screen.press("\r")
  expect screen.shows("Refused: there's no order k1.")
}

test "however the log changes, the selected order stays selected while it's open" (
  edits: LogEdits,
) {
  var screen = Screen()
  screen.press("233{to_orders}{down}")
  for change in edits {
    selected = screen.app.selected_order()
    change.make()
    screen.wait(refresh_interval)
    id = selected else continue
    if screen.app.tonight().tickets.get(id)?.stage is some(:waiting | :cooking) {
      expect screen.app.selected_order() == id
    }
  }
}

test "the stock lists batches first, with how many more could be made" {
  screen = Screen()
  expect screen.app.listed_items() == ["broth", "glaze", "bones", "rice", "steaks"]
  expect screen.shows("broth 2 l 2 batches")
}

test "w records waste, and its digits aren't orders" {
  var screen = Screen()
  screen.press("w1.2 l\r")
  expect screen.shows("broth 800 ml") and screen.shows("Soup 1 broth")
  expect screen.app.tonight().tickets.is_empty()
}

test "a steak that's dropped while orders wait for it isn't offered again after a cancellation" {
  var screen = Screen()
  screen.press("3333{to_stock}{down.repeat(4)}{each("r0", "w1")}\r")
  screen.press("x\r")
  expect screen.shows("k1 is canceled") and screen.shows("Steak 0 steaks")
}

test "an item that's short says by how much, and a cancellation says that it's made up first" {
  var screen = Screen()
  screen.press("11r700 ml\rx")
  expect screen.shows("What's short is made up first.")
  screen.press(escape)
  expect screen.shows("broth short 300 ml 2 batches")
  screen.press("x\r")
  expect screen.shows("broth 200 ml 2 batches")
  screen.press("x")
  expect not screen.shows("short")
}

test "waste and recounts show all that's in the kitchen, and what waiting orders hold of it" {
  var screen = Screen()
  screen.press("333c{to_stock}{down.repeat(4)}{each("w", "r")}")
  expect screen.shows("3 in the kitchen.")
  expect screen.shows("Waiting orders hold 2.")
  expect not screen.shows("cancel them")
}

test "what orders are said to hold is what canceling them all would give back" (keys: List<u8>) {
  var screen = Screen()
  for key in keys.first_items(12) { screen.press(["1", "2", "3", "c", "s", "x\r"][Int(key) % 6]) }
  screen.press("{to_stock}{down.repeat(each(0..5))}r")
  item = screen.app.selected_item()
  var canceled = copy screen.app.tonight()
  for id in canceled.tickets.keys() {
    canceled.apply(:cancel(id), screen.now) catch _ {}
  }

  returned = canceled.larder.free.of(item) - screen.app.tonight().larder.free.of(item)
  expect screen.shows("hold {canceled.menu.quantity(item, returned).written()}.")
}

test "an amount without its unit can be corrected or abandoned" {
  var screen = Screen()
  screen.press("w2\r")
  expect screen.shows("Give an amount in ml or l.")
  screen.press("ml\rw1 l{escape}")
  expect screen.app.dialog is none and screen.shows("broth 1.998 l")
}

test "b shows the recipe, and records a batch" {
  var screen = Screen()
  screen.press("b")
  expect screen.shows("bones: 2 kg of 5 kg")
  screen.press("\r")
  expect screen.shows("Soup 12 broth") and screen.shows("bones 3 kg")
}

test "for a batch with a time, b offers to start a pot, to finish one or to scrap one" {
  var screen = Screen(timed_kitchen)
  screen.press("1b")
  expect screen.shows("A pot makes 4 l in 45 min")
  expect screen.shows("bones: 2 kg of 5 kg") and screen.shows("None is under")
  screen.press("\rsbsb")
  expect screen.shows("2 under way. The first is due at 19:45.")
  screen.press("r")
  expect screen.shows("A pot of broth is ready.")
  screen.press("bxb{escape}")
  expect screen.shows("Scrapped a pot of broth.") and screen.app.dialog is none

  // Outside the box, s, r and x have other jobs, which they didn't do.
  expect logged_words()
    == ["order k1 Soup", "start broth", "start broth", "ready broth", "scrap broth"]
}

test "a bought ingredient is recounted, not made" {
  var screen = Screen()
  screen.press("{to_stock}{down}{down}b")
  expect screen.shows("no batch recipe for bones")
  screen.press("r9kg\r")
  expect screen.shows("bones 9 kg") and screen.shows("broth 2 l 4 batches")
}

test "i explains a dish's count" {
  var screen = Screen()
  screen.press("{down}{down}i")
  expect screen.shows("Sells for 30.00, and its ingredients cost 10.00.")
  expect screen.shows("broth: 100 ml of 2 l, enough for 20")
  expect screen.shows("also in Soup, Risotto")
}

test "after any keys, on a screen of any size, a restart finds the same evening" (
  choices: List<u8>,
  columns: u8,
  rows: u8,
  has_times: Bool,
) {
  set_time_limit(120s)
  keys = "1,2,3,o,p,i,c,s,e,x,w,b,r,l,0.5 l,\r,\t,{down},{escape}".split(',').map(key => "{key}")
  kitchen = if has_times { timed_kitchen } else { small_kitchen }
  var screen = Screen(kitchen, (Int(columns), Int(rows) / 4))
  for choice in choices { screen.press(keys[Int(choice) % keys.size]) }
  expect Screen(kitchen).app.tonight() == screen.app.tonight()
}

test "each key says what it has done" {
  var screen = Screen(bistro.replace(", takes 45 min", ""))
  steps: List<(Text, Text)> = [
    ("1c", "Order k1 is cooking."),
    ("p", "Onion soup is off the menu."),
    ("p", "Onion soup is back on the menu."),
    ("w0.5 l\r", "Wasted stock: 500 ml."),
    ("r2000 ml\r", "Recounted stock: 2 l."),
    ("b\r", "Made a batch of stock."),
  ]
  for (keys, notice) in steps {
    screen.press(keys)
    expect screen.shows(notice)
  }

  for text in ["│ stock 8 l", "│ bones 4 kg", "Onion soup 22 stock"] { expect screen.shows(text) }
}

test "an order that a till cancels while x is asking is canceled only once" {
  var screen = Screen(bistro)
  screen.press("1x")
  till_logs("19:00", "cancel k1")
  screen.wait(refresh_interval)
  expect screen.shows("It has just been canceled.")
  screen.press("\r")
  expect screen.shows("Refused: order k1 is already canceled.")
  expect logged_words() == ["order k1 Onion soup", "cancel k1"]
  expect screen.shows("│ stock 9 l")
}

test "when the last order is selected and a till serves it, the one before it is selected" {
  var screen = four_soups_waiting()
  screen.press("{to_orders}{end}")
  till_logs("19:00", "serve 4")
  screen.wait(refresh_interval)
  screen.press("c")
  expect screen.shows("Order 3 is cooking.")
}

test "when the selected order is edited out of the log, the first is selected" {
  var screen = four_soups_waiting()
  screen.press("{to_orders}{down}{down}")
  edit_log("2027-01-07T19:00:00Z order 3 Onion soup\n", "")
  screen.wait(refresh_interval)
  screen.press("c")
  expect screen.shows("Order 1 is cooking.")
}

test "only the first nine dishes have a digit, and o orders the tenth" {
  var kitchen = "closes: 22:00\ningredient eggs: have 30, costs 1.00 per 1\n"
  for number in 1..=10 { kitchen.add("dish D{number}: price 0.50\n  eggs: 1\n") }
  var screen = Screen(kitchen, (80, 30))
  for row in 0..10 {
    digit = if row < 9 { "{row + 1} " } else { "" }
    expect screen.shows("│ {digit}D{row + 1} 30 eggs 0/h 0 lasts -0.50 │")
  }

  screen.press("0")
  expect io.read_text("log") == ""
  screen.press("{end}o")
  expect screen.shows("Order k1: D10.")
}
