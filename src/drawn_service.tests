// The rest of an evening in a drawn kitchen, played out one order at a time. It's the plain model
// of the forecast, and is what the advice is judged by. Dishes are known by their menu positions.
import random { Rng }
import ./drawn_kitchen { Kitchen, take_from }

pub data Service {
  kitchen: Kitchen,
  span: Duration,
  // How often each dish is ordered in a span.
  orders: List<Int>,
  remaining: Duration,
}

// When a dish could first no longer be made, and the items that it was then short of.
pub data Shortage { after: Duration, items: List<Text> }

pub data Played { sold: List<Int>, shortages: List<Shortage?>, amounts: List<Int> }

pub fn Service.drawn(edit rng: Rng) -> Service {
  kitchen = Kitchen.drawn(edit rng)
  orders = List.filled_by(kitchen.all(:dish).size, _ => rng.between(0, 7))
  Service { kitchen, span: 1m * rng.between(10, 30), orders, remaining: 1m * rng.between(0, 180) }
}

pub fn Service.name(self, dish: Int) -> Text { @kitchen.name(@kitchen.all(:dish)[dish]) }

pub fn Service.needs(self, dish: Int) -> List<Int> { @kitchen.needs(@kitchen.all(:dish)[dish]) }

// `pulled` is a dish, and how many it may still sell.
pub fn Service.play(self, pulled: (Int, Int)? = none) -> Played {
  var arrivals = List<(Duration, Int)>()
  for dish, count in @orders {
    for nth in 1..=@remaining * count / @span { arrivals.push((@span * nth / count, dish)) }
  }

  needs = List.filled_by(@orders.size, dish => @needs(dish))
  var played = Played {
    sold: List.filled(needs.size, 0),
    shortages: List.filled_by(needs.size, _ => none),
    amounts: @kitchen.opening_amounts(),
  }

  played.note_shortages(@kitchen, needs, 0s)
  for (after, dish) in arrivals.sorted() {
    if pulled is some((which, limit)) and which == dish and played.sold[dish] >= limit { continue }
    if not take_from(edit played.amounts, needs[dish]) { continue }
    played.sold[dish] += 1
    played.note_shortages(@kitchen, needs, after)
  }

  played
}

fn Played.note_shortages(edit self, kitchen: Kitchen, needs: [List<Int>], after: Duration) {
  for dish in 0..needs.size {
    if @shortages[dish] is not none { continue }
    var items = List<Text>()
    for item, need in needs[dish] {
      if need > @amounts[item] { items.push(kitchen.name(item)) }
    }

    if not items.is_empty() { @shortages[dish] = Shortage { after, items } }
  }
}

// The items that run out during the evening, and that two dishes or more have been drawing on.
pub fn Service.contested_items(self) -> List<Int> {
  played = @play()
  @kitchen.items().filter(item => {
    var users = 0, runs_out = false
    for dish, shortage in played.shortages {
      if played.sold[dish] == 0 or @needs(dish)[item] == 0 { continue }
      users += 1
      if shortage is some(short) and short.items.has(@kitchen.name(item)) { runs_out = true }
    }

    runs_out and users >= 2
  })
}

test "drawn evenings often have two shared ingredients that both run out" {
  var rng = random.new(1)
  services = List.filled_by(200, _ => Service.drawn(edit rng))
  expect services.count(service => service.contested_items().size >= 2) >= 40
}
