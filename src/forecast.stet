// Plays the evening forward at its current pace, a whole portion at a time. A dish that sells out
// stops drawing on the ingredients that it shares, so the others then last longer. A pot can bring
// it back, but the orders in between are lost.
//
// Dishes are known here by their positions on the menu.
import ./availability { Stretch }
import ./evening { Evening }
import ./menu { Menu }
import ./quantity { Amount }
import ./stock { Need, Needs, Stock }

const longest_span = 30m

// Without a lower limit, the evening's first order would look like a rush.
const shortest_span = 10m

// A dish is ordered this many times in every `span`.
pub data Rate { orders: Int, span: Duration } where span > 0s

pub fn Rate.per_hour(self) -> Int { (1h * @orders + @span / 2) / @span }

pub data Pace { dishes: List<Rate> }

// Each dish's pace is measured only in the time when it could be ordered.
pub fn Pace.of(tonight: Evening, now: Moment) -> Pace {
  menu = tonight.menu
  var first_order = now, order_times = List.filled_by(menu.dishes.size, _ => List<Moment>())
  for _, ticket in tonight.tickets {
    if ticket.stage is :canceled { continue }
    first_order = min(first_order, ticket.ordered_at)
    dish = menu.dishes.position(ticket.dish) else panic("a ticket's dish is on the menu")
    order_times[dish].push(ticket.ordered_at)
  }

  rates = List.filled_by(menu.dishes.size, dish => {
    open = tonight.availability.open_stretches(dish, Stretch { from: first_order, until: now })
    is_withdrawn = tonight.withdrawn.has(menu.dishes.key_at(dish))
    recent_rate(open, if is_withdrawn { [] } else { order_times[dish][..] })
  })

  Pace { dishes: rates }
}

// Goes back through the stretches until they add up to the longest span.
fn recent_rate(open: [Stretch], order_times: [Moment]) -> Rate {
  var measured = 0s, since: Moment? = none
  for stretch in reverse open {
    since = max(stretch.from, stretch.until - (longest_span - measured))
    measured += stretch.until - stretch.from
    if measured > longest_span { break }
  }

  orders = order_times.count(at => since is some(start) and at >= start and is_in(open, at))
  Rate { orders, span: measured.clamp(shortest_span, longest_span) }
}

fn is_in(stretches: [Stretch], at: Moment) -> Bool {
  next = stretches.partition_point(stretch => stretch.until < at)
  stretches.get(next) is some(stretch) and stretch.from <= at
}

// Times are counted from now.
pub data Outcome {
  sold: Int = 0,
  // When it first has no whole portion left, and when a pot first brings it back.
  sells_out: Duration? = none,
  comes_back: Duration? = none,
  // The items for lack of which it loses an order.
  lacked: List<Text> = [],
}

// Just before a pot comes, how many a dish that uses its item has sold, and how many more that item
// allows. Forecasts that have the same pots list these in the same order.
pub data LowPoint { dish: Int, sold: Int, allows: Int }

pub data Forecast {
  dishes: List<Outcome>,
  low_points: List<LowPoint>,
  // When an item is first too low for a dish that's on the menu, once its pots have come.
  too_low: Map<Text, Duration>,
  leftovers: Stock,
}

// Supposes that a dish comes off the menu once it has sold this many more.
pub data Withdrawal { dish: Int, after_portions: Int }

data Order { after: Duration, dish: Int }
data Pot { after: Duration, shelf: Int, makes: Need }

// A dish's need of an item. Choosing a withdrawal takes two forecasts for each dish, so the loop
// goes by positions, which is many times faster than going by names.
data Draw { dish: Int, shelf: Int, need: Need, is_withdrawn: Bool }

// `draws` is sorted by need, and the amount is enough for the first `covered` of them.
data Shelf {
  item: Text,
  amount: Amount,
  shortfall: Amount,
  draws: List<Draw> = [],
  covered: Int = 0,
  too_low: Duration? = none,
}

// What's on hand, and what's expected until the horizon. All of the forecasts that weigh a
// suggestion share one.
pub type Prospect {
  pub readonly menu: Frozen<Menu>,
  pub readonly now: Moment,
  recipes: List<List<Draw>>,
  shelves: List<Shelf>,
  orders: List<Order>,
  pots: List<Pot>,
  horizon: Duration,
}

pub fn Prospect.new(tonight: Evening, pace: Pace, now: Moment, horizon: Duration) -> Prospect {
  require pace.dishes.size == tonight.menu.dishes.size
  claim identical(result.menu, tonight.menu)

  recipes = List.filled_by(tonight.menu.dishes.size, dish => draws_of(tonight, dish))
  Prospect {
    menu: tonight.menu,
    now,
    shelves: shelves_for(tonight, recipes),
    recipes,
    orders: orders_until(horizon, pace),
    pots: pots_under_way(tonight, now),
    horizon,
  }
}

pub fn Prospect.predict(self, withdrawal: Withdrawal? = none) -> Forecast {
  claim result.dishes.size == @menu.dishes.size

  Run(self, @pots, withdrawal).finish()
}

// Supposes that one more pot of a timed batch is started, ahead of any order at that moment. It's
// none if the ingredients wouldn't be free then.
pub fn Prospect.predict_if_cooked(self, item: Str, after: Duration) -> Forecast? {
  batch = try @menu.items.get(item)?.batch
  pot = Pot {
    after: after + try batch.cooking?.time,
    shelf: shelf_of(@menu, item),
    makes: batch.makes,
  }

  Run(self, @pots + [pot], none).finish_after_using(batch.needs, after)
}

// Supposes that a pot is started now and scrapped at once, so it only uses its ingredients.
pub fn Prospect.predict_if_scrapped(self, item: Str) -> Forecast? {
  needs = try @menu.items.get(item)?.batch?.needs
  Run(self, @pots, none).finish_after_using(needs, 0s)
}

// Each dish's orders are evenly spaced. In a tie, the dish that's higher on the menu goes first.
fn orders_until(horizon: Duration, pace: Pace) -> List<Order> {
  var orders = List<Order>()
  for dish, rate in pace.dishes {
    for nth in 1..=horizon * rate.orders / rate.span {
      orders.push(Order { after: rate.span * nth / rate.orders, dish })
    }
  }

  orders.sort_by_int(order => order.after.micros())
  orders
}

fn pots_under_way(tonight: Evening, now: Moment) -> List<Pot> {
  tonight.stove.pots.keys().flat_map(item => {
    batch = tonight.menu.items[item].batch else panic("only a batch is started")
    shelf = shelf_of(tonight.menu, item)
    tonight.stove.pots[item].map(due => Pot {
      after: max(due - now, 0s),
      shelf,
      makes: batch.makes,
    })
  })
}

fn shelf_of(menu: Menu, item: Str) -> Int {
  menu.items.position(item) else panic("{item} is kept in stock")
}

fn draws_of(tonight: Evening, dish: Int) -> List<Draw> {
  is_withdrawn = tonight.withdrawn.has(tonight.menu.dishes.key_at(dish))
  tonight.menu.dishes.value_at(dish).needs.map((item, need) => {
    Draw { dish, shelf: shelf_of(tonight.menu, item), need, is_withdrawn }
  })
}

fn shelves_for(tonight: Evening, recipes: [List<Draw>]) -> List<Shelf> {
  var shelves = tonight.menu.items.map((item, _) => {
    Shelf { item, amount: tonight.larder.free.of(item), shortfall: tonight.larder.shortfall(item) }
  })

  for recipe in recipes {
    for draw in recipe { shelves[draw.shelf].draws.push(draw) }
  }

  for edit shelf in shelves { shelf.draws.sort_by(draw => draw.need) }
  shelves
}

// The shelf that keeps a dish from selling.
data Stop { shelf: Int, has_lost_an_order: Bool = false }

data Sales { outcome: Outcome = Outcome {}, stop: Stop? = none }

// One forecast, as it's played out.
type Run {
  prospect: read Prospect,
  withdrawal: Withdrawal?,
  shelves: List<Shelf>,
  dishes: List<Sales>,
  // Those that are still to come. The next is last.
  pots: List<Pot>,
  orders_seen: Int = 0,
  low_points: List<LowPoint> = [],
}

fn Run.new(prospect: Prospect, pots: [Pot], withdrawal: Withdrawal?) -> Run {
  var shelves = copy prospect.shelves, dishes = List.filled(prospect.menu.dishes.size, Sales {})
  for edit shelf in shelves { shelf.note_afresh(edit dishes, 0s) }
  Run { prospect, withdrawal, shelves, dishes, pots: pots.sorted_by(pot => -pot.after) }
}

// A pot comes before an order at the same moment, so this stops between the two.
fn Run.play_until(edit self, end: Duration) {
  while @pots.last() is some(pot) and pot.after <= end {
    @take_orders(@prospect.orders.partition_point(order => order.after < pot.after))
    @receive(pot)
    _ = @pots.pop()
  }

  @take_orders(@prospect.orders.partition_point(order => order.after < end))
}

fn Run.finish(take self) -> Forecast {
  @play_until(@prospect.horizon)
  @take_orders(@prospect.orders.size)
  Forecast {
    dishes: @dishes.map(sales => sales.outcome),
    low_points: @low_points,
    too_low: Map.of_pairs(@shelves.filter_map(shelf => (shelf.item, try shelf.too_low))),
    leftovers: Stock { amounts: Map.of(@shelves, shelf => (shelf.item, shelf.amount)) },
  }
}

// Takes the needs off the shelves at that time. It's none if they aren't free then.
fn Run.finish_after_using(take self, needs: Needs, after: Duration) -> Forecast? {
  @play_until(after)
  for used, need in needs {
    edit shelf = @shelves[shelf_of(@prospect.menu, used)]
    if need > shelf.amount { return none }
    shelf.amount -= need
    shelf.note_sell_outs(edit @dishes, after)
  }

  @finish()
}

// Takes or loses each order that comes before the one at position `end`.
fn Run.take_orders(edit self, end: Int) {
  for order in @prospect.orders[@orders_seen..end] {
    edit sales = @dishes[order.dish]
    if edit sales.stop is some(stop) {
      if not stop.has_lost_an_order {
        _ = sales.outcome.lacked.push_unique(@shelves[stop.shelf].item)
      }

      stop.has_lost_an_order = true
      continue
    }

    if @withdrawal == Withdrawal { dish: order.dish, after_portions: sales.outcome.sold } {
      continue
    }

    sales.outcome.sold += 1
    for draw in @prospect.recipes[order.dish] {
      edit shelf = @shelves[draw.shelf]
      shelf.amount -= draw.need
      shelf.note_sell_outs(edit @dishes, order.after)
    }
  }

  @orders_seen = end
}

fn Run.receive(edit self, pot: Pot) {
  edit shelf = @shelves[pot.shelf]
  for draw in shelf.draws {
    allows = shelf.amount.units / draw.need.units
    @low_points.push(LowPoint { dish: draw.dish, sold: @dishes[draw.dish].outcome.sold, allows })
  }

  // A pot that's too much to count can't be marked ready.
  made_up = min(pot.makes, shelf.shortfall)
  shelf.amount = shelf.amount.checked_add(pot.makes - made_up) else return
  shelf.shortfall -= made_up
  shelf.note_afresh(edit @dishes, pot.after)

  for draw in @shelves[pot.shelf].draws {
    edit sales = @dishes[draw.dish]
    if sales.stop?.shelf != pot.shelf or draw.need > @shelves[pot.shelf].amount { continue }
    recipe = @prospect.recipes[draw.dish]
    unmet = recipe.first_where(other => other.need > @shelves[other.shelf].amount)
    sales.stop = unmet.map(other => Stop { shelf: other.shelf })
    if sales.stop is none {
      sales.outcome.comes_back = sales.outcome.comes_back else pot.after
    }
  }
}

fn Shelf.note_afresh(edit self, edit dishes: List<Sales>, after: Duration) {
  (@covered, @too_low) = (@draws.size, none)
  @note_sell_outs(edit dishes, after)
}

fn Shelf.note_sell_outs(edit self, edit dishes: List<Sales>, after: Duration) {
  while @draws.get(@covered - 1) is some(draw) and draw.need > @amount {
    edit sales = dishes[draw.dish]
    sales.stop = sales.stop else Stop { shelf: draw.shelf }
    sales.outcome.sells_out = sales.outcome.sells_out else after
    if not draw.is_withdrawn { @too_low = @too_low else after }
    @covered -= 1
  }
}
