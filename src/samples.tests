// The kitchens that many tests share, and helpers to make evenings in them.
import time
import ./evening { Action, Evening }
import ./forecast { Pace, Rate }
import ./kitchen_file
import ./log_line { Event }
import ./menu { Menu }
import ./quantity { Amount, Quantity, Thousandths }

// Three dishes compete for two liters of broth. Soup earns 5.00, Risotto 19.00 and Steak 20.00.
pub const small_kitchen = """
  closes: 22:00
  ingredient bones: have 5 kg, costs 4 per 1 kg
  ingredient rice: have 2 kg, costs 5 per 1 kg
  ingredient steaks: have 4, costs 9.60 per 1
  batch broth: have 2 l, makes 4 l
    bones: 2 kg
  batch glaze: have 300 ml, makes 500 ml
    broth: 1 l
  part sauce
    glaze: 50 ml
    broth: 60 ml
  dish Soup: price 6
    broth: 500 ml
  dish Risotto: price 20
    broth: 250 ml
    rice: 100 g
  dish Steak: price 30
    steaks: 1
    sauce: 1
    broth: 40 ml
  """

// The same kitchen, where broth and glaze can be started as pots.
pub const timed_kitchen: Text = small_kitchen
  .replace("makes 4 l", "makes 4 l, takes 45 min")
  .replace("makes 500 ml", "makes 500 ml, takes 20 min")

// A pot costs 12.00, and Soup earns 8.00.
pub const soup_kitchen = """
  closes: 22:00
  ingredient bones: have 8 kg, costs 3.00 per 1 kg
  batch stock: have 3 l, makes 6 l, takes 45 min
    bones: 4 kg
  dish Soup: price 9.00
    stock: 500 ml
  """

pub const bistro: Str = embed "../demo/bistro.txt"

// A time such as "19:30" on the evening of the tests, in UTC.
pub fn clock(text: Str) -> Moment {
  time.parse("2027-01-07T{text}:00Z") else panic("{text} isn't a time")
}

pub fn evening_after(actions: [Action], kitchen: Str = small_kitchen) -> Evening {
  var tonight = Evening.new(Frozen.of(kitchen_file.parse(kitchen).menu))
  for action in actions { tonight.apply(action, clock("19:00")) }
  tonight
}

// Puts recounts around the events, so that they leave the stock as the kitchen file has it. The
// first, at `start`, find plenty of everything, and the last, at `end`, find the opening amounts.
pub fn with_stock_put_back(menu: Menu, start: Moment, events: [Event], end: Moment) -> List<Event> {
  plenty = menu.items.map((item, _) => {
    Event { at: start, action: :recount(item, menu.quantity(item, 1_000_000_000)) }
  })

  opening = menu.items.map((item, _) => {
    Event { at: end, action: :recount(item, menu.quantity(item, menu.opening_stock.of(item))) }
  })

  plenty + events + opening
}

// Each dish is ordered this many times in every `span`.
pub fn pace_of(span: Duration, orders: [Int]) -> Pace {
  Pace { dishes: orders.map(count => Rate { orders: count, span }) }
}

pub fn counts(tonight: Evening) -> List<Int> {
  tonight.menu.dishes.map((name, _) => tonight.left(name).portions)
}

pub fn grams(amount: Amount) -> Quantity { Quantity { amount, measure: :weight } }
pub fn milliliters(amount: Amount) -> Quantity { Quantity { amount, measure: :volume } }

pub fn pieces(count: Int) -> Quantity {
  Quantity { amount: Thousandths.units(1000 * count), measure: :pieces }
}
