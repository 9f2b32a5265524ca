// One line of the evening's log, such as "2027-01-07T19:02:11Z order 41 Onion soup".
import time
import ./evening { Action }
import ./menu { Menu }
import ./quantity { Quantity }

// A screen ends a line that it finds unfinished with this, so that "cancel 12" can't be read as
// "cancel 1".
pub const cut_short_mark = " [cut short]"

pub data Event { at: Moment, action: Action }

pub fn Event.written(self) -> Text {
  words = match @action {
    :order(id, dish) => "order {id} {dish}"
    :change(id, dish) => "change {id} {dish}"
    :cook(id) => "cook {id}"
    :serve(id) => "serve {id}"
    :cancel(id) => "cancel {id}"
    :withdraw(dish) => "withdraw {dish}"
    :restore(dish) => "restore {dish}"
    :batch(item) => "batch {item}"
    :start(item) => "start {item}"
    :ready(item) => "ready {item}"
    :scrap(item) => "scrap {item}"
    :waste(item, lost) => "waste {item}: {lost.written()}"
    :recount(item, found) => "recount {item}: {found.written()}"
  }

  "{time.format(@at)} {words}"
}

pub fn Event.parse(line: Str) -> Event? {
  (stamp, words) = try first_word(line)
  (verb, rest) = try first_word(words)
  Event { at: try time.parse(stamp), action: try parse_action(verb, rest) }
}

// A line that can't be read as an event may still have a date.
pub fn date_of(line: Str) -> Moment? { time.parse(try line.words().first()) }

// What comes before a line break. A write that stopped partway leaves a `part` of a line, and the
// next write is joined to it.
pub data Line { part: Text? = none, whole: Text }

pub fn Line.split(text: Str, menu: Menu) -> Line {
  start = last_write_start(text, menu)
  part = text[..start]

  // No write begins with a #, so someone has put it there to turn the line off.
  if part.is_blank() or part.trim().starts_with("#") { return Line { whole: text } }
  Line { part, whole: text[start..] }
}

// An id may be a time too, so the first time from which the rest makes sense wins. Failing that,
// it's the last from which the rest can be read, so that it's refused for its own reason.
fn last_write_start(line: Str, menu: Menu) -> Size {
  var start: Size = 0
  for at, byte in line.bytes {
    may_be_year = byte.is_digit() and line.get(at + 4) == '-'
    if may_be_year and Event.parse(line[at..]) is some(event) {
      if makes_sense(event.action, menu) { return at }
      start = at
    }
  }

  start
}

// This holds for every action that an evening could accept.
fn makes_sense(action: Action, menu: Menu) -> Bool {
  match action {
    :order(_, dish) | :change(_, dish) | :withdraw(dish) | :restore(dish) => menu.dishes.has(dish)
    :cook(id) | :serve(id) | :cancel(id) => not id.contains(" ")
    :batch(item) | :start(item) | :ready(item) | :scrap(item) => menu.items.has(item)
    :waste(item, _) | :recount(item, _) => menu.items.has(item)
  }
}

fn first_word(text: Str) -> (Str, Str)? {
  (word, rest) = text.trim().cut(' ')
  (word.trim(), (try rest).trim())
}

fn parse_action(verb: Str, rest: Str) -> Action? {
  match verb {
    "order" | "change" => {
      (id, dish) = try first_word(rest)
      if verb == "order" { :order(id, dish) } else { :change(id, dish) }
    }
    "cook" => :cook(rest)
    "serve" => :serve(rest)
    "cancel" => :cancel(rest)
    "withdraw" => :withdraw(rest)
    "restore" => :restore(rest)
    "batch" => :batch(rest)
    "start" => :start(rest)
    "ready" => :ready(rest)
    "scrap" => :scrap(rest)
    "waste" | "recount" => {
      (item, written) = rest.cut(':')
      amount = try Quantity.parse(try written)
      if verb == "waste" { :waste(item.trim(), amount) } else { :recount(item.trim(), amount) }
    }
    else => none
  }
}
