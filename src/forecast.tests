import random
import ./drawn_service { Service }
import ./evening { Action }
import ./quantity { Thousandths }
import ./samples { clock, evening_after, grams, milliliters, pace_of, pieces, timed_kitchen }

// Orders of Soup, Risotto and Steak.
fn every_ten_minutes(orders: [Int]) -> Pace { pace_of(10m, orders) }

fn predict(
  tonight: Evening,
  pace: Pace,
  horizon: Duration,
  pulled: Withdrawal? = none,
) -> Forecast {
  Prospect(tonight, pace, clock("19:00"), horizon).predict(pulled)
}

// `lacked` is empty for a dish that nobody orders, since that loses no orders.
fn runs_out(sold: Int, after: Duration, take lacked: List<Text>) -> Outcome {
  Outcome { sold, sells_out: after, lacked }
}

fn risottos_at(times: [Str]) -> Evening {
  var tonight = evening_after([])
  for id, time in times { tonight.apply(:order("{id}", "Risotto"), clock(time)) }
  tonight
}

test "the pace is that of the last half hour, in whatever order the tickets came" {
  pace = Pace.of(risottos_at(["19:55", "19:29", "23:00", "19:30", "20:00"]), clock("20:00"))
  expect pace == pace_of(30m, [0, 3, 0]) and pace.dishes[1].per_hour() == 6
}

test "early on, the pace goes by the time since the first order, and at least ten minutes" {
  expect Pace.of(risottos_at([]), clock("19:00")) == every_ten_minutes([0, 0, 0])
  expect Pace.of(risottos_at(["19:00"]), clock("19:00")).dishes[1].per_hour() == 6
  expect Pace.of(risottos_at(["19:00"]), clock("19:21")).dishes[1].per_hour() == 3
}

test "canceled orders and withdrawn dishes have no pace" {
  tonight =
    evening_after([:order("1", "Soup"), :order("2", "Steak"), :cancel("1"), :withdraw("Steak")])
  expect Pace.of(tonight, clock("19:05")).dishes.map(rate => rate.orders) == [0, 0, 0]
}

// Otherwise following the advice would change the pace that it was worked out from.
test "withdrawing the evening's first dish leaves the others' pace alone" {
  var tonight = risottos_at(["19:00"])
  tonight.apply(:order("1", "Soup"), clock("19:20"))
  tonight.apply(:withdraw("Risotto"), clock("19:20"))
  expect Pace.of(tonight, clock("19:20")) == pace_of(20m, [1, 0, 0])
}

fn evening_of(lines: [(Str, Action)]) -> Evening {
  var tonight = evening_after([])
  for (time, action) in lines { tonight.apply(action, clock(time)) }
  tonight
}

test "the time when a dish was withdrawn is left out of its pace, and of no other's" {
  tonight = evening_of([
    ("19:00", :order("1", "Soup")),
    ("19:10", :order("2", "Soup")),
    ("19:10", :order("3", "Steak")),
    ("19:15", :withdraw("Soup")),
    ("20:00", :restore("Soup")),
  ])
  expect Pace.of(tonight, clock("20:05")).dishes[0] == Rate { orders: 2, span: 20m }
  expect Pace.of(tonight, clock("20:05")).dishes[2] == Rate { orders: 0, span: 30m }
  expect Pace.of(tonight, clock("20:16")).dishes[0] == Rate { orders: 1, span: 30m }
}

test "a dish that had none left at opening is measured from when it first had some" {
  var tonight = evening_after([:order("1", "Soup")], timed_kitchen.replace("have 4,", "have 0,"))
  tonight.apply(:recount("steaks", pieces(9)), clock("19:45"))
  tonight.apply(:order("2", "Steak"), clock("19:50"))
  expect Pace.of(tonight, clock("20:00")).dishes[2] == Rate { orders: 1, span: 15m }
}

test "a line that's dated far in the future doesn't disturb the pauses of other dishes" {
  tonight = evening_of([
    ("19:00", :order("1", "Steak")),
    ("23:00", :recount("rice", grams(0))),
    ("19:10", :recount("steaks", pieces(0))),
  ])
  expect Pace.of(tonight, clock("20:00")).dishes[2] == Rate { orders: 1, span: 10m }
}

test "a change puts the dish that it leaves back on sale, and can take its new one off" {
  tonight = evening_of([
    ("19:00", :recount("steaks", pieces(1))),
    ("19:00", :recount("rice", grams(100))),
    ("19:00", :order("1", "Steak")),
    ("19:12", :change("1", "Risotto")),
  ])
  expect Pace.of(tonight, clock("19:30")).dishes[1..]
    == [Rate { orders: 1, span: 12m }, Rate { orders: 0, span: 18m }]
}

test "a changed order sets no pace if its new dish was off sale at the order's own time" {
  tonight = evening_of([
    ("19:00", :withdraw("Steak")),
    ("19:05", :order("1", "Soup")),
    ("19:10", :restore("Steak")),
    ("19:15", :change("1", "Steak")),
  ])
  expect Pace.of(tonight, clock("19:20")).dishes.map(rate => rate.orders) == [0, 0, 0]
}

fn drawn_action(edit rng: random.Rng, tonight: Evening) -> Action {
  dish: Text = tonight.menu.dishes.key_at(rng.below(3))
  item: Text = tonight.menu.items.key_at(rng.below(5))
  pot: Text = ["broth", "glaze"][rng.below(2)]
  id = "{rng.below(tonight.tickets.size + 1)}"
  actions: List<Action> = [
    :cook(id),
    :serve(id),
    :cancel(id),
    :change(id, dish),
    :change(id, dish),
    :withdraw(dish),
    :restore(dish),
    :restore(dish),
    :batch(pot),
    :start(pot),
    :ready(pot),
    :scrap(pot),
    :waste(item, tonight.there(item)),
    :recount(item, tonight.menu.quantity(item, tonight.menu.opening_stock.of(item))),
  ]
  actions.get(rng.below(25)) else :order("{tonight.tickets.size}", dish)
}

fn can_order(tonight: Evening, dish: Str) -> Bool {
  var trial = copy tonight
  trial.apply(:order("trial", dish), clock("19:00")) catch _ { return false }
  true
}

// `lines` has each line's minute, and whether the dish could be ordered after it.
fn model_rate(lines: [(Int, Bool)], orders: [Int], first_order: Int, now: Int) -> Rate {
  var pauses = List<(Int, Int)>(), paused: Int? = none
  for (minute, is_on_sale) in lines {
    if not is_on_sale and paused is none { paused = minute }
    if is_on_sale and paused.take() is some(from) { pauses.push((from, minute)) }
  }

  if paused is some(from) { pauses.push((from, now)) }
  var open_minutes = 0, counted = 0
  for minute in reverse first_order..=now {
    if minute < now and not pauses.any(((from, until)) => from <= minute < until) {
      open_minutes += 1
    }

    if open_minutes <= 30 and not pauses.any(((from, until)) => from < minute < until) {
      counted += orders.count(ordered => ordered == minute)
    }
  }

  Rate { orders: counted, span: 1m * open_minutes.clamp(10, 30) }
}

test "after any lines, in or out of order, the pace matches a model that tries every order" (
  seed: u64,
  is_in_order: Bool,
) {
  var rng = random.new(seed), tonight = evening_after([], timed_kitchen), now = 0
  var lines = List.filled_by(3, _ => List<(Int, Bool)>())
  for _ in 0..rng.between(0, 50) {
    now += rng.below(2) * rng.below(9)
    minute = if is_in_order or rng.below(4) > 0 { now } else { now + rng.between(-60, 60) }
    tonight.apply(drawn_action(edit rng, tonight), clock("19:00") + 1m * minute) catch _ {
      continue
    }

    for dish, name in tonight.menu.dishes.keys() {
      lines[dish].push((minute, can_order(tonight, name)))
    }
  }

  now += rng.below(20)
  orders = tonight.tickets.values()
    .filter(ticket => ticket.stage is not :canceled)
    .map(ticket => (ticket.dish, (ticket.ordered_at - clock("19:00")) / 1m))
  first_order = min(orders.map(order => order.1).min() else now, now)
  for dish, name in tonight.menu.dishes.keys() {
    own = orders.filter(order => order.0 == name and not tonight.withdrawn.has(name))
    expect Pace.of(tonight, clock("19:00") + 1m * now).dishes[dish]
      == model_rate(lines[dish], own.map(order => order.1), first_order, now)
  }
}

test "a dish that nobody orders still sells out when another empties the pot" {
  expect predict(evening_after([]), every_ten_minutes([1, 0, 0]), 3h).dishes
    == [runs_out(4, 40m, ["broth"]), runs_out(0, 40m, []), runs_out(0, 40m, [])]
}

test "dishes that compete sell out sooner, and the one that needs least lasts longest" {
  expect predict(evening_after([]), every_ten_minutes([1, 0, 1]), 3h).dishes
    == [runs_out(3, 30m, ["broth"]), runs_out(0, 30m, []), runs_out(4, 40m, ["steaks"])]
}

test "nothing is sold after the horizon, even one that has passed" {
  pace = every_ten_minutes([1, 0, 0])
  expect predict(evening_after([]), pace, 39m).dishes[0] == Outcome { sold: 3 }
  expect predict(evening_after([]), pace, each(0s, -1m, -1h)).dishes[0] == Outcome {}
}

test "a dish that's already sold out says so" {
  tonight = evening_after([:recount("rice", grams(99))])
  expect predict(tonight, every_ten_minutes([0, 1, 0]), 1h).dishes[1] == runs_out(0, 0s, ["rice"])
}

// A pot of 4 l is started then, and Soup is ordered every 15 minutes from 19:00.
fn soup_with_pot(started: Str, earlier: [Action] = []) -> Outcome {
  var tonight = evening_after(earlier, timed_kitchen)
  tonight.apply(:start("broth"), clock(started))
  predict(tonight, pace_of(15m, [1, 0, 0]), 2h).dishes[0]
}

test "a pot brings a dish back before an order at that moment, and those in between are lost" {
  expect soup_with_pot("19:45")
    == Outcome { sold: 7, sells_out: 1h, comes_back: 90m, lacked: ["broth"] }
  expect soup_with_pot("19:46").sold == 6
  expect soup_with_pot("19:15") == Outcome { sold: 8 }
}

test "an overdue pot arrives at once, and one that's due after the horizon never does" {
  expect soup_with_pot("12:00", [:recount("broth", milliliters(0))])
    == Outcome { sold: 8, sells_out: 0s, comes_back: 0s }
  expect soup_with_pot("20:16") == runs_out(4, 1h, ["broth"])
}

test "a pot fills the shortfall first" {
  short: List<Action> = [
    :order("1", "Soup"),
    :order("2", "Soup"),
    :recount("broth", milliliters(0)),
  ]
  expect soup_with_pot("18:00", short).sold == 6
}

test "a pot that's too much to count adds nothing" {
  full = Action.recount("broth", milliliters(9_223_372_036_854_775))
  expect soup_with_pot("18:00", [full]) == Outcome { sold: 8 }
}

type Few = Int where 0 <= it <= 6
type Position = Int where 0 <= it <= 2

// With a span of an hour and up to six orders in it, every order falls on a whole minute.
test "it matches a model that goes minute by minute" (
  orders: [Few; 3],
  broth: u8,
  pulled: (Position, Few)?,
) {
  takes = [[500, 0, 0], [250, 100, 0], [100, 0, 1]]  // broth, rice and steaks
  var have = [Int(broth) * 50, 2000, 4], sold = [0, 0, 0], out_at: List<Int?> = [none, none, none]
  for minute in 0..=150 {
    for dish in 0..3 {
      is_ordered = minute > 0 and orders[dish] > 0 and minute % (60 / orders[dish]) == 0
      is_pulled = pulled is some((which, limit)) and which == dish and sold[dish] >= limit
      if is_ordered and not is_pulled and [0, 1, 2].all(item => takes[dish][item] <= have[item]) {
        sold[dish] += 1
        for item in 0..3 { have[item] -= takes[dish][item] }
      }
    }

    for dish in 0..3 {
      if out_at[dish] is none and [0, 1, 2].any(item => takes[dish][item] > have[item]) {
        out_at[dish] = minute
      }
    }
  }

  tonight = evening_after([:recount("broth", milliliters(Thousandths.units(Int(broth) * 50_000)))])
  withdrawal = pulled.map(((dish, after_portions)) => Withdrawal { dish, after_portions })
  found = predict(tonight, pace_of(1h, orders.map(n => Int(n))), 150m, withdrawal)
  for dish, outcome in found.dishes {
    expect outcome.sold == sold[dish]
    expect outcome.sells_out == out_at[dish].map(minute => 1m * minute)
  }
}

test "in a drawn kitchen, it matches the orders played out one by one" (seed: u64) {
  var rng = random.new(seed)
  service = Service.drawn_either_way(edit rng, has_pots: each(false, true))
  for pulled in [none, some((rng.below(service.orders.size), rng.below(6)))] {
    played = service.play(pulled)
    withdrawal = pulled.map(((dish, after_portions)) => Withdrawal { dish, after_portions })
    found = service.prospect().predict(withdrawal)
    expect found.dishes.map(outcome => outcome.sold) == played.sold
    for dish, shortage in played.shortages {
      outcome = found.dishes[dish]
      expect outcome.sells_out == shortage?.after and outcome.comes_back == shortage?.back
      expect outcome.lacked.all(item => played.lacked(dish, item))
      expect played.lost[dish].all(items => items.any(item => outcome.lacked.has(item)))
    }

    for item in service.kitchen.items() {
      expect found.leftovers.of(service.kitchen.name(item)).units == max(played.amounts[item], 0)
    }
  }
}
