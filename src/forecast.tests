import random
import ./drawn_service { Service }
import ./quantity { Thousandths }
import ./samples { clock, evening_after, grams, milliliters, pace_of }

// Orders of Soup, Risotto and Steak.
fn every_ten_minutes(orders: [Int]) -> Pace { pace_of(10m, orders) }

fn predict(
  tonight: Evening,
  pace: Pace,
  horizon: Duration,
  pulled: Withdrawal? = none,
) -> Forecast {
  Prospect(tonight, pace, horizon).predict(pulled)
}

fn runs_out(sold: Int, after: Duration, item: Str) -> Outcome {
  Outcome { sold, sell_out: SellOut { after, item } }
}

fn risottos_at(times: [Str]) -> Evening {
  var tonight = evening_after([])
  for id, time in times { tonight.apply(:order("{id}", "Risotto"), clock(time)) }
  tonight
}

test "the pace is that of the last half hour, in whatever order the tickets came" {
  pace = Pace.of(risottos_at(["19:55", "19:29", "23:00", "19:30", "20:00"]), clock("20:00"))
  expect pace == pace_of(30m, [0, 3, 0]) and pace.dishes[1].per_hour() == 6
}

test "early on, the pace goes by the time since the first order, and at least ten minutes" {
  expect Pace.of(risottos_at([]), clock("19:00")) == every_ten_minutes([0, 0, 0])
  expect Pace.of(risottos_at(["19:00"]), clock("19:00")).dishes[1].per_hour() == 6
  expect Pace.of(risottos_at(["19:00"]), clock("19:21")).dishes[1].per_hour() == 3
}

test "canceled orders and withdrawn dishes have no pace" {
  tonight =
    evening_after([:order("1", "Soup"), :order("2", "Steak"), :cancel("1"), :withdraw("Steak")])
  expect Pace.of(tonight, clock("19:05")).dishes.map(rate => rate.orders) == [0, 0, 0]
}

// Otherwise following the advice would change the pace that it was worked out from.
test "withdrawing the evening's first dish leaves the others' pace alone" {
  var tonight = risottos_at(["19:00"])
  tonight.apply(:order("1", "Soup"), clock("19:20"))
  tonight.apply(:withdraw("Risotto"), clock("19:20"))
  expect Pace.of(tonight, clock("19:20")) == pace_of(20m, [1, 0, 0])
}

test "a dish that nobody orders still sells out when another empties the pot" {
  expect predict(evening_after([]), every_ten_minutes([1, 0, 0]), 3h).dishes
    == [runs_out(4, 40m, "broth"), runs_out(0, 40m, "broth"), runs_out(0, 40m, "broth")]
}

test "dishes that compete sell out sooner, and the one that needs least lasts longest" {
  expect predict(evening_after([]), every_ten_minutes([1, 0, 1]), 3h).dishes
    == [runs_out(3, 30m, "broth"), runs_out(0, 30m, "broth"), runs_out(4, 40m, "steaks")]
}

test "nothing is sold after the horizon, even one that has passed" {
  pace = every_ten_minutes([1, 0, 0])
  expect predict(evening_after([]), pace, 39m).dishes[0] == Outcome { sold: 3 }
  expect predict(evening_after([]), pace, each(0s, -1m, -1h)).dishes[0] == Outcome {}
}

test "a dish that's already sold out says so" {
  tonight = evening_after([:recount("rice", grams(99))])
  expect predict(tonight, every_ten_minutes([0, 1, 0]), 1h).dishes[1] == runs_out(0, 0s, "rice")
}

type Few = Int where 0 <= it <= 6
type Position = Int where 0 <= it <= 2

// With a span of an hour and up to six orders in it, every order falls on a whole minute.
test "it matches a model that goes minute by minute" (
  orders: [Few; 3],
  broth: u8,
  pulled: (Position, Few)?,
) {
  takes = [[500, 0, 0], [250, 100, 0], [100, 0, 1]]  // broth, rice and steaks
  var have = [Int(broth) * 50, 2000, 4], sold = [0, 0, 0], out_at: List<Int?> = [none, none, none]
  for minute in 0..=150 {
    for dish in 0..3 {
      is_ordered = minute > 0 and orders[dish] > 0 and minute % (60 / orders[dish]) == 0
      is_pulled = pulled is some((which, limit)) and which == dish and sold[dish] >= limit
      if is_ordered and not is_pulled and [0, 1, 2].all(item => takes[dish][item] <= have[item]) {
        sold[dish] += 1
        for item in 0..3 { have[item] -= takes[dish][item] }
      }
    }

    for dish in 0..3 {
      if out_at[dish] is none and [0, 1, 2].any(item => takes[dish][item] > have[item]) {
        out_at[dish] = minute
      }
    }
  }

  tonight = evening_after([:recount("broth", milliliters(Thousandths.units(Int(broth) * 50_000)))])
  withdrawal = pulled.map(((dish, after_portions)) => Withdrawal { dish, after_portions })
  found = predict(tonight, pace_of(1h, orders.map(n => Int(n))), 150m, withdrawal)
  for dish, outcome in found.dishes {
    expect outcome.sold == sold[dish]
    expect outcome.sell_out?.after == out_at[dish].map(minute => 1m * minute)
  }
}

test "in a drawn kitchen, it matches the orders played out one by one" (seed: u64) {
  var rng = random.new(seed)
  service = Service.drawn(edit rng)
  for pulled in [none, some((rng.below(service.orders.size), rng.below(6)))] {
    played = service.play(pulled)
    withdrawal = pulled.map(((dish, after_portions)) => Withdrawal { dish, after_portions })
    found = service.prospect().predict(withdrawal)
    expect found.dishes.map(outcome => outcome.sold) == played.sold
    for dish, shortage in played.shortages {
      sell_out = found.dishes[dish].sell_out
      expect sell_out?.after == shortage?.after
      if sell_out is some(told) and shortage is some(short) { expect short.items.has(told.item) }
    }

    for item in service.kitchen.items() {
      expect found.leftovers.of(service.kitchen.name(item)).units == played.amounts[item]
    }
  }
}
