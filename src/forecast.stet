// Plays the evening forward at its current pace, a whole portion at a time. A dish that sells out
// stops drawing on the ingredients that it shares, so the others then last longer.
//
// Dishes are known here by their positions on the menu.
import ./availability { Stretch }
import ./evening { Evening }
import ./menu { Menu }
import ./quantity { Amount }
import ./stock { Need, Stock }

const longest_span = 30m

// Without a lower limit, the evening's first order would look like a rush.
const shortest_span = 10m

// A dish is ordered this many times in every `span`.
pub data Rate { orders: Int, span: Duration } where span > 0s

pub fn Rate.per_hour(self) -> Int { (1h * @orders + @span / 2) / @span }

pub data Pace { dishes: List<Rate> }

// Each dish's pace is measured only in the time when it could be ordered.
pub fn Pace.of(tonight: Evening, now: Moment) -> Pace {
  menu = tonight.menu
  var first_order = now, order_times = List.filled_by(menu.dishes.size, _ => List<Moment>())
  for _, ticket in tonight.tickets {
    if ticket.stage is :canceled { continue }
    first_order = min(first_order, ticket.ordered_at)
    dish = menu.dishes.position(ticket.dish) else panic("a ticket's dish is on the menu")
    order_times[dish].push(ticket.ordered_at)
  }

  rates = List.filled_by(menu.dishes.size, dish => {
    open = tonight.availability.open_stretches(dish, Stretch { from: first_order, until: now })
    is_withdrawn = tonight.withdrawn.has(menu.dishes.key_at(dish))
    recent_rate(open, if is_withdrawn { [] } else { order_times[dish][..] })
  })

  Pace { dishes: rates }
}

// Goes back through the stretches until they add up to the longest span.
fn recent_rate(open: [Stretch], order_times: [Moment]) -> Rate {
  var measured = 0s, since: Moment? = none
  for stretch in reverse open {
    since = max(stretch.from, stretch.until - (longest_span - measured))
    measured += stretch.until - stretch.from
    if measured > longest_span { break }
  }

  orders = order_times.count(at => since is some(start) and at >= start and is_in(open, at))
  Rate { orders, span: measured.clamp(shortest_span, longest_span) }
}

fn is_in(stretches: [Stretch], at: Moment) -> Bool {
  next = stretches.partition_point(stretch => stretch.until < at)
  stretches.get(next) is some(stretch) and stretch.from <= at
}

// The moment at which `item` no longer allows a whole portion, counted from now.
pub data SellOut { after: Duration, item: Text }

pub data Outcome { sold: Int = 0, sell_out: SellOut? = none }

pub data Forecast { dishes: List<Outcome>, leftovers: Stock }

// Supposes that a dish comes off the menu once it has sold this many more.
pub data Withdrawal { dish: Int, after_portions: Int }

data Order { after: Duration, dish: Int }

// A dish's need of an item. The advice forecasts twice for each dish, so the loop goes by
// positions, which is many times faster than going by names.
data Draw { dish: Int, shelf: Int, need: Need }

// `draws` holds those that the amount still covers. The largest is last, and is the next to go.
data Shelf { item: Text, amount: Amount, draws: List<Draw> }

// What's on hand, and what's expected until the horizon. All of the forecasts that weigh a
// suggestion share one.
pub type Prospect {
  pub readonly menu: Frozen<Menu>,
  recipes: List<List<Draw>>,
  shelves: List<Shelf>,
  orders: List<Order>,
}

pub fn Prospect.new(tonight: Evening, pace: Pace, horizon: Duration) -> Prospect {
  require pace.dishes.size == tonight.menu.dishes.size
  claim identical(result.menu, tonight.menu)

  recipes = List.filled_by(tonight.menu.dishes.size, dish => draws_of(tonight, dish))
  shelves = shelves_for(tonight.larder.free, recipes)
  Prospect { menu: tonight.menu, recipes, shelves, orders: orders_until(horizon, pace) }
}

pub fn Prospect.predict(self, withdrawal: Withdrawal? = none) -> Forecast {
  claim result.dishes.size == @menu.dishes.size

  var shelves = copy @shelves, outcomes = List.filled(@menu.dishes.size, Outcome {})
  for edit shelf in shelves { shelf.note_sell_outs(edit outcomes, 0s) }

  for order in @orders {
    edit outcome = outcomes[order.dish]
    if outcome.sell_out is not none { continue }
    if withdrawal == Withdrawal { dish: order.dish, after_portions: outcome.sold } { continue }

    outcome.sold += 1
    for draw in @recipes[order.dish] {
      edit shelf = shelves[draw.shelf]
      shelf.amount -= draw.need
      shelf.note_sell_outs(edit outcomes, order.after)
    }
  }

  leftovers = Stock { amounts: Map.of(shelves, shelf => (shelf.item, shelf.amount)) }
  Forecast { dishes: outcomes, leftovers }
}

// Each dish's orders are evenly spaced. In a tie, the dish that's higher on the menu goes first.
fn orders_until(horizon: Duration, pace: Pace) -> List<Order> {
  var orders = List<Order>()
  for dish, rate in pace.dishes {
    for nth in 1..=horizon * rate.orders / rate.span {
      orders.push(Order { after: rate.span * nth / rate.orders, dish })
    }
  }

  orders.sort_by_int(order => order.after.micros())
  orders
}

fn draws_of(tonight: Evening, dish: Int) -> List<Draw> {
  tonight.menu.dishes.value_at(dish).needs.map((item, need) => {
    shelf =
      tonight.larder.free.amounts.position(item) else panic("every item has an opening amount")
    Draw { dish, shelf, need }
  })
}

fn shelves_for(on_hand: Stock, recipes: [List<Draw>]) -> List<Shelf> {
  var shelves = on_hand.amounts.map((item, amount) => Shelf { item, amount, draws: [] })
  for recipe in recipes {
    for draw in recipe { shelves[draw.shelf].draws.push(draw) }
  }

  for edit shelf in shelves { shelf.draws.sort_by(draw => draw.need) }
  shelves
}

fn Shelf.note_sell_outs(edit self, edit outcomes: List<Outcome>, after: Duration) {
  while @draws.last() is some(draw) and draw.need > @amount {
    edit outcome = outcomes[draw.dish]
    if outcome.sell_out is none { outcome.sell_out = SellOut { after, item: @item } }
    _ = @draws.pop()
  }
}
