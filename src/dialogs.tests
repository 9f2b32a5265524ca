import io
import system { FakeDisk }
import ./log_writers { edit_log, logged_words, till_logs }
import ./samples { bistro, timed_kitchen }
import ./screen { Screen, down, escape, to_stock }
import ./view { refresh_interval }

with Fs, Disk, FileInfo, FileControl = FakeDisk.new()

// Changing an order

test "e shows the order and both dishes, and changes nothing until Enter" {
  var screen = Screen()
  screen.press("1{down}")
  log = io.read_text("log")
  screen.press("e")
  for text in ["Order: k1 ", "From: Soup", "To: Risotto"] { expect screen.shows(text) }
  screen.press(escape)
  expect screen.app.dialog is none and screen.shows("k1 Soup waiting")
  expect io.read_text("log") == log
  screen.press("e\r")
  expect screen.shows("Order k1 is changed to Risotto.")
  expect io.read_text("log") == "{log}2027-01-07T19:00:00.000Z change k1 Risotto\n"
}

test "with no open order, e logs nothing" {
  var screen = Screen()
  screen.press(each("", "1s"))
  log = io.read_text("log")
  screen.press("{down}e")
  expect screen.app.dialog is none
  screen.press("\r")
  expect io.read_text("log") == log
}

test "a change keeps to its order, whatever a till does while the box is open" {
  (words, outcome) = each(
    ("cook k1", "Refused: order k1 is already cooking."),
    ("cancel k1", "Refused: order k1 is already canceled."),
    ("change k1 Risotto", "Refused: order k1 is already for Risotto."),
    ("change k1 Steak", "Order k1 is changed to Risotto."),
  )
  var screen = Screen()
  screen.press("11{down}e")
  till_logs("19:00", words)
  screen.wait(refresh_interval)
  screen.press("\r")
  expect screen.shows(outcome) and screen.shows("k2 Soup waiting")
}

test "a change is refused if its order is edited out of the log while the box is open" {
  var screen = Screen()
  screen.press("11{down}e")
  edit_log("2027-01-07T19:00:00.000Z order k1 Soup\n", "")
  screen.wait(refresh_interval)
  screen.press("\r")
  expect screen.shows("Refused: there's no order k1.")
}

// Canceling an order

test "x asks first, and says whether stock comes back" {
  var screen = Screen()
  screen.press("11x")
  expect screen.shows("its stock comes back")
  screen.press(escape)
  expect screen.shows("Soup 2 broth")
  screen.press("x\r")
  expect screen.shows("Soup 3 broth")
  screen.press("cx")
  expect screen.shows("no stock comes back")
  screen.press("\r")
  expect screen.shows("Soup 3 broth") and screen.shows("k2 is canceled")
}

test "an order that a till cancels while x is asking is canceled only once" {
  var screen = Screen(bistro)
  screen.press("1x")
  till_logs("19:00", "cancel k1")
  screen.wait(refresh_interval)
  expect screen.shows("It has just been canceled.")
  screen.press("\r")
  expect screen.shows("Refused: order k1 is already canceled.")
  expect logged_words() == ["order k1 Onion soup", "cancel k1"]
  expect screen.shows("│ stock 9 l")
}

test "an item that's short says by how much, and a cancellation says that it's made up first" {
  var screen = Screen()
  screen.press("11r700 ml\rx")
  expect screen.shows("What's short is made up first.")
  screen.press(escape)
  expect screen.shows("broth short 300 ml 2 batches")
  screen.press("x\r")
  expect screen.shows("broth 200 ml 2 batches")
  screen.press("x")
  expect not screen.shows("short")
}

// Batches and pots

test "b shows the recipe, and records a batch" {
  var screen = Screen()
  screen.press("b")
  expect screen.shows("bones: 2 kg of 5 kg")
  screen.press("\r")
  expect screen.shows("Soup 12 broth") and screen.shows("bones 3 kg")
}

test "for a batch with a time, b offers to start a pot, to finish one or to scrap one" {
  var screen = Screen(timed_kitchen)
  screen.press("1b")
  expect screen.shows("A pot makes 4 l in 45 min")
  expect screen.shows("bones: 2 kg of 5 kg") and screen.shows("None is under")
  screen.press("\rsbsb")
  expect screen.shows("2 under way. The first is due at 19:45.")
  screen.press("r")
  expect screen.shows("A pot of broth is ready.")
  screen.press("bxb{escape}")
  expect screen.shows("Scrapped a pot of broth.") and screen.app.dialog is none

  // Outside the box, s, r and x have other jobs, which they didn't do.
  expect logged_words()
    == ["order k1 Soup", "start broth", "start broth", "ready broth", "scrap broth"]
}

test "a bought ingredient is recounted, not made" {
  var screen = Screen()
  screen.press("{to_stock}{down}{down}b")
  expect screen.shows("no batch recipe for bones")
  screen.press("r9kg\r")
  expect screen.shows("bones 9 kg") and screen.shows("broth 2 l 4 batches")
}

// Waste and recounts

test "w records waste, and its digits aren't orders" {
  var screen = Screen()
  screen.press("w1.2 l\r")
  expect screen.shows("broth 800 ml") and screen.shows("Soup 1 broth")
  expect screen.app.tonight().tickets.is_empty()
}

test "an amount without its unit can be corrected or abandoned" {
  var screen = Screen()
  screen.press("w2\r")
  expect screen.shows("Give an amount in ml or l.")
  screen.press("ml\rw1 l{escape}")
  expect screen.app.dialog is none and screen.shows("broth 1.998 l")
}

test "waste and recounts show all that's in the kitchen, and what waiting orders hold of it" {
  var screen = Screen()
  screen.press("333c{to_stock}{down.repeat(4)}{each("w", "r")}")
  expect screen.shows("3 in the kitchen.")
  expect screen.shows("Waiting orders hold 2.")
  expect not screen.shows("cancel them")
}

test "what orders are said to hold is what canceling them all would give back" (keys: List<u8>) {
  var screen = Screen()
  for key in keys.first_items(12) { screen.press(["1", "2", "3", "c", "s", "x\r"][Int(key) % 6]) }
  screen.press("{to_stock}{down.repeat(each(0..5))}r")
  item = screen.app.selected_item()
  var canceled = copy screen.app.tonight()
  for id in canceled.tickets.keys() {
    canceled.apply(:cancel(id), screen.now) catch _ {}
  }

  returned = canceled.larder.free.of(item) - screen.app.tonight().larder.free.of(item)
  expect screen.shows("hold {canceled.menu.quantity(item, returned).written()}.")
}

test "a steak that's dropped while orders wait for it isn't offered again after a cancellation" {
  var screen = Screen()
  screen.press("3333{to_stock}{down.repeat(4)}{each("r0", "w1")}\r")
  screen.press("x\r")
  expect screen.shows("k1 is canceled") and screen.shows("Steak 0 steaks")
}

// A dish's details

test "i explains a dish's count" {
  var screen = Screen()
  screen.press("{down}{down}i")
  expect screen.shows("Sells for 30.00, and its ingredients cost 10.00.")
  expect screen.shows("broth: 100 ml of 2 l, enough for 20")
  expect screen.shows("also in Soup, Risotto")
}
