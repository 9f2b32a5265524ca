// One line of the evening's log, such as "2027-01-07T19:02:11Z order 41 Onion soup".
import time
import ./evening { Action }
import ./quantity { Quantity }

// This ends a line that a crash left unfinished, so that "cancel 12" can't be read as "cancel 1".
pub const cut_short_mark = " [cut short]"

pub data Event { at: Moment, action: Action }

pub fn Event.written(self) -> Text {
  words = match @action {
    :order(id, dish) => "order {id} {dish}"
    :change(id, dish) => "change {id} {dish}"
    :cook(id) => "cook {id}"
    :serve(id) => "serve {id}"
    :cancel(id) => "cancel {id}"
    :withdraw(dish) => "withdraw {dish}"
    :restore(dish) => "restore {dish}"
    :batch(item) => "batch {item}"
    :start(item) => "start {item}"
    :ready(item) => "ready {item}"
    :scrap(item) => "scrap {item}"
    :waste(item, lost) => "waste {item}: {lost.written()}"
    :recount(item, found) => "recount {item}: {found.written()}"
  }

  "{time.format(@at)} {words}"
}

pub fn Event.parse(line: Str) -> Event? {
  (stamp, words) = try first_word(line)
  (verb, rest) = try first_word(words)
  Event { at: try time.parse(stamp), action: try parse_action(verb, rest) }
}

// A line that can't be read as an event may still have a date.
pub fn date_of(line: Str) -> Moment? { time.parse(try line.words().first()) }

fn first_word(text: Str) -> (Str, Str)? {
  (word, rest) = text.trim().cut(' ')
  (word.trim(), (try rest).trim())
}

fn parse_action(verb: Str, rest: Str) -> Action? {
  match verb {
    "order" | "change" => {
      (id, dish) = try first_word(rest)
      if verb == "order" { :order(id, dish) } else { :change(id, dish) }
    }
    "cook" => :cook(rest)
    "serve" => :serve(rest)
    "cancel" => :cancel(rest)
    "withdraw" => :withdraw(rest)
    "restore" => :restore(rest)
    "batch" => :batch(rest)
    "start" => :start(rest)
    "ready" => :ready(rest)
    "scrap" => :scrap(rest)
    "waste" | "recount" => {
      (item, written) = rest.cut(':')
      amount = try Quantity.parse(try written)
      if verb == "waste" { :waste(item.trim(), amount) } else { :recount(item.trim(), amount) }
    }
    else => none
  }
}
