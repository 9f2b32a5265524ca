// Plays the evening forward at its current pace, a whole portion at a time. A dish that sells out
// stops drawing on the ingredients that it shares, so the others then last longer.
//
// Dishes are known here by their positions on the menu.
import ./evening { Evening }
import ./menu { Menu }
import ./stock { Need, Stock }

const longest_span = 30m

// Without a lower limit, the evening's first order would look like a rush.
const shortest_span = 10m

// Each dish is ordered this many times in every `span`.
pub data Pace { span: Duration, orders: List<Int> } where span > 0s

pub fn Pace.of(tonight: Evening, now: Moment) -> Pace {
  var oldest = 0s, orders = List.filled(tonight.menu.dishes.size, 0)
  for _, ticket in tonight.tickets {
    age = now - ticket.ordered_at
    if ticket.stage is :canceled or age < 0s { continue }
    oldest = max(oldest, age)
    if age <= longest_span and not tonight.withdrawn.has(ticket.dish) {
      dish = tonight.menu.dishes.position(ticket.dish) else panic("a ticket's dish is on the menu")
      orders[dish] += 1
    }
  }

  Pace { span: oldest.clamp(shortest_span, longest_span), orders }
}

pub fn Pace.per_hour(self, dish: Int) -> Int { (1h * @orders[dish] + @span / 2) / @span }

// The moment at which `item` no longer allows a whole portion, counted from now.
pub data SellOut { after: Duration, item: Text }

pub data Outcome { sold: Int = 0, sell_out: SellOut? = none }

pub data Forecast { dishes: List<Outcome>, leftovers: Stock }

// Supposes that a dish comes off the menu once it has sold this many more.
pub data Withdrawal { dish: Int, after_portions: Int }

data Arrival { offset: Duration, dish: Int }
data User { dish: Int, need: Need }

pub fn predict(
  tonight: Evening,
  pace: Pace,
  horizon: Duration,
  withdrawal: Withdrawal? = none,
) -> Forecast {
  dishes = tonight.menu.dishes
  var forecast = Forecast { dishes: List.filled(dishes.size, Outcome {}), leftovers: tonight.stock }
  var users = users_by_item(tonight.menu)
  for item in users.keys() { forecast.note_sell_outs(item, edit users[item], 0s) }

  arrivals = arrivals_in_one_span(pace)
  for span_index in 0..=horizon / pace.span {
    for arrival in arrivals {
      after = pace.span * span_index + arrival.offset
      if after > horizon { break }
      edit outcome = forecast.dishes[arrival.dish]
      if outcome.sell_out is not none { continue }
      if withdrawal == Withdrawal { dish: arrival.dish, after_portions: outcome.sold } { continue }

      outcome.sold += 1
      needs = dishes.value_at(arrival.dish).needs
      forecast.leftovers.remove(needs) catch _ { panic("a dish that isn't sold out can be made") }
      for item, _ in needs { forecast.note_sell_outs(item, edit users[item], after) }
    }
  }

  forecast
}

// Each dish's orders are evenly spaced. In a tie, the dish that's higher on the menu goes first.
fn arrivals_in_one_span(pace: Pace) -> List<Arrival> {
  var arrivals = List<Arrival>()
  for dish, count in pace.orders {
    for nth in 1..=count {
      arrivals.push(Arrival { offset: pace.span * nth / count, dish })
    }
  }

  arrivals.sorted_by(arrival => arrival.offset)
}

// The dish that needs the most of an item is last in its list, and is the first to sell out.
fn users_by_item(menu: Menu) -> Map<Text, List<User>> {
  var users = Map<Text, List<User>>()
  for dish in 0..menu.dishes.size {
    for item, need in menu.dishes.value_at(dish).needs {
      users.get_or_insert(item, []).push(User { dish, need })
    }
  }

  for position in 0..users.size { users.value_at(position).sort_by(user => user.need) }
  users
}

fn Forecast.note_sell_outs(edit self, item: Str, edit users: List<User>, after: Duration) {
  while users.last() is some(user) and user.need > @leftovers.of(item) {
    edit outcome = @dishes[user.dish]
    if outcome.sell_out is none { outcome.sell_out = SellOut { after, item } }
    _ = users.pop()
  }
}
