// The rest of an evening in a drawn kitchen, played out one order at a time. It's the plain model
// of the forecast, and is what the advice is judged by. Dishes are known by their menu positions.
import random { Rng }
import ./advice { Advice }
import ./drawn_kitchen { Kitchen, take_from }
import ./forecast { Pace, Prospect, Rate }

pub data Service {
  kitchen: Kitchen,
  // How often each dish is ordered in its span.
  spans: List<Duration>,
  orders: List<Int>,
  remaining: Duration,
}

// When a dish could first no longer be made, and the items that it was then short of.
pub data Shortage { after: Duration, items: List<Text> }

pub data Played { sold: List<Int>, shortages: List<Shortage?>, amounts: List<Int> }

pub fn Service.drawn(edit rng: Rng) -> Service {
  kitchen = Kitchen.drawn(edit rng)
  orders = List.filled_by(kitchen.all(:dish).size, _ => rng.between(0, 7))
  usual_span = 1m * rng.between(10, 30)
  spans = orders.map(_ => if rng.below(3) == 0 { 1s * rng.between(600, 1800) } else { usual_span })
  Service { kitchen, spans, orders, remaining: 1m * rng.between(0, 180) }
}

pub fn Service.name(self, dish: Int) -> Text { @kitchen.name(@kitchen.all(:dish)[dish]) }

pub fn Service.needs(self, dish: Int) -> List<Int> { @kitchen.needs(@kitchen.all(:dish)[dish]) }

// This is what the program is given, and the model doesn't use it.
pub fn Service.prospect(self) -> Prospect {
  rates = List.filled_by(@orders.size, dish => Rate { orders: @orders[dish], span: @spans[dish] })
  Prospect(@kitchen.opened(), Pace { dishes: rates }, @remaining)
}

// `pulled` is a dish, and how many it may still sell.
pub fn Service.play(self, pulled: (Int, Int)? = none) -> Played {
  var arrivals = List<(Duration, Int)>()
  for dish, count in @orders {
    span = @spans[dish]
    for nth in 1..=@remaining * count / span { arrivals.push((span * nth / count, dish)) }
  }

  needs = List.filled_by(@orders.size, dish => @needs(dish))
  var played = Played {
    sold: List.filled(needs.size, 0),
    shortages: List.filled_by(needs.size, _ => none),
    amounts: @kitchen.opening_amounts(),
  }

  played.note_shortages(@kitchen, needs, 0s)
  for (after, dish) in arrivals.sorted() {
    if pulled is some((which, limit)) and which == dish and played.sold[dish] >= limit { continue }
    if not take_from(edit played.amounts, needs[dish]) { continue }
    played.sold[dish] += 1
    played.note_shortages(@kitchen, needs, after)
  }

  played
}

fn Played.note_shortages(edit self, kitchen: Kitchen, needs: [List<Int>], after: Duration) {
  for dish in 0..needs.size {
    if @shortages[dish] is not none { continue }
    var items = List<Text>()
    for item, need in needs[dish] {
      if need > @amounts[item] { items.push(kitchen.name(item)) }
    }

    if not items.is_empty() { @shortages[dish] = Shortage { after, items } }
  }
}

// What each dish earns, in cents. The rounding of a cost is tested with the kitchen file.
pub fn Service.margins(self) -> List<Int> {
  @kitchen.opened().menu.dishes.map((_, dish) => dish.price.units - dish.cost.units)
}

pub fn Service.gain(self, before: Played, after: Played) -> Int {
  var cents = 0
  for dish, margin in @margins() { cents += margin * (after.sold[dish] - before.sold[dish]) }
  cents
}

// How many of a dish can be sold before that costs another dish a portion.
pub fn Service.harmless_portions(self, dish: Int) -> Int {
  var wanted = @play((dish, 0)).sold
  loop {
    wanted[dish] += 1
    if @play((dish, wanted[dish])).sold != wanted { return wanted[dish] - 1 }
  }
}

pub fn Service.uses(self, dish: Int, item: Str) -> Bool {
  @kitchen.items().any(entry => @kitchen.name(entry) == item and @needs(dish)[entry] > 0)
}

fn Service.position(self, name: Str) -> Int {
  @kitchen.all(:dish).find_where(dish => @kitchen.name(dish) == name)
    else panic("{name} is no dish")
}

// Follows the advice, and expects all that the screen says of it to come true.
pub fn Service.expect_to_pay_off(self, advice: Advice) {
  pulled = @position(advice.dish)
  (before, after) = (@play(), @play((pulled, advice.after_portions)))
  expect advice.gain_in_cents > 0 and advice.gain_in_cents == i128(@gain(before, after))
  expect advice.after_portions == @harmless_portions(pulled)
  expect after.sold[pulled] < before.sold[pulled] and @uses(pulled, advice.saved_item)
  expect not advice.extra_portions.is_empty()
  for (name, extra) in advice.extra_portions {
    helped = @position(name)
    expect extra > 0 and after.sold[helped] == before.sold[helped] + extra
    expect @margins()[helped] > 0
    expect before.shortages[helped] is some(short) and short.items.has(advice.saved_item)
  }
}

// The items that run out during the evening, and that two dishes or more have been drawing on.
pub fn Service.contested_items(self) -> List<Int> {
  played = @play()
  @kitchen.items().filter(item => {
    var users = 0, runs_out = false
    for dish, shortage in played.shortages {
      if played.sold[dish] == 0 or @needs(dish)[item] == 0 { continue }
      users += 1
      if shortage is some(short) and short.items.has(@kitchen.name(item)) { runs_out = true }
    }

    runs_out and users >= 2
  })
}

test "drawn evenings often have two shared ingredients that run out, and dishes that lose money" {
  var rng = random.new(1)
  services = List.filled_by(200, _ => Service.drawn(edit rng))
  expect services.count(service => service.contested_items().size >= 2) >= 40
  expect services.count(service => service.margins().any(margin => margin < 0)) >= 40
}
