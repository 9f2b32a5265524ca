import ./samples { clock, grams, milliliters }

test "each action has its line" {
  (words, action) = each(
    ("order 41 Onion soup", Action.order("41", "Onion soup")),
    ("change 41 Onion soup", Action.change("41", "Onion soup")),
    ("cook 41", Action.cook("41")),
    ("serve 41", Action.serve("41")),
    ("cancel k2", Action.cancel("k2")),
    ("withdraw Onion soup", Action.withdraw("Onion soup")),
    ("restore Onion soup", Action.restore("Onion soup")),
    ("batch veal stock", Action.batch("veal stock")),
    ("start veal stock", Action.start("veal stock")),
    ("ready veal stock", Action.ready("veal stock")),
    ("scrap veal stock", Action.scrap("veal stock")),
    ("waste red wine: 1.5 l", Action.waste("red wine", milliliters(1500))),
    ("recount rice: 0 g", Action.recount("rice", grams(0))),
  )
  event = Event { at: clock("19:02"), action }
  expect event.written() == "2027-01-07T19:02:00.000Z {words}"
  expect Event.parse(event.written()) == event
}

test "a till may write its own time zone, extra spaces and a carriage return" {
  expect Event.parse("2027-01-07T20:02:00+01:00  order  7  Soup\r")
    == Event { at: clock("19:02"), action: :order("7", "Soup") }
}

test "a tab after an order's id is no part of it" {
  expect Event.parse("2027-01-07T19:02:00Z order 7\t Soup")?.action == :order("7", "Soup")
}

test "a line that isn't whole is refused" {
  words = each("", "cook", "order 7", "change 7", "eat 7", "waste rice", "waste rice: -1 g")
  expect Event.parse("2027-01-07T19:02:00Z {words}") is none
  expect Event.parse("19:02 cook 7") is none
}

// The screen checks an action and then writes it, so the line has to mean that very action.
test "whatever id a till gives an order, the screen's lines for it name that order" (gap: Text) {
  line = "2027-01-07T19:02:00Z order 41{each("", "\t", "\r", "\t2")}{gap} Soup"
  some(Event { at, action: :order(id, _) }) = Event.parse(line) else return
  for action in [Action.cook(id), :serve(id), :cancel(id), :change(id, "Steak")] {
    expect Event.parse(Event { at, action }.written()) == Event { at, action }
  }
}
