// The rest of an evening in a drawn kitchen, played out one order at a time. It's the plain model
// of the forecast, and is what both suggestions are judged by. Dishes are known by their menu
// positions.
import random { Rng }
import ./drawn_kitchen { Kitchen, take_from }
import ./evening { Evening }
import ./forecast { Pace, Prospect, Rate }
import ./log_line { Event }
import ./samples { clock }
import ./withdrawal_advice { WithdrawalAdvice }

pub data Service {
  kitchen: Kitchen,
  // How often each dish is ordered in its span.
  spans: List<Duration>,
  orders: List<Int>,
  remaining: Duration,
  // When each pot that's under way is due, and the entry of its batch.
  pots: List<(Duration, Int)> = [],
  // The dishes of orders that are waiting. They may hold more than there is.
  waiting: List<Int> = [],
}

// When a dish could first no longer be made, and when it first could again.
pub data Shortage { after: Duration, back: Duration? = none }

pub data Played {
  sold: List<Int>,
  shortages: List<Shortage?>,
  // For each order that a dish lost, the items that it had been short of ever since it ran out or a
  // pot last came.
  lost: List<List<List<Text>>>,
  // The time and the dish of each order that was taken.
  taken: List<(Duration, Int)> = [],
  amounts: List<Int>,
  // When each entry was first too low for a dish, since its last pot came.
  too_low: List<Duration?>,
}

// At the same moment, these happen in the order that they're listed.
table Happening | rank: Int {
  pot           | 0
  start         | 1
  order         | 2
}

pub fn Service.drawn(edit rng: Rng) -> Service {
  kitchen = Kitchen.drawn(edit rng)
  orders = List.filled_by(kitchen.all(:dish).size, _ => rng.between(0, 7))
  usual_span = 1m * rng.between(10, 30)
  spans = orders.map(_ => if rng.below(3) == 0 { 1s * rng.between(600, 1800) } else { usual_span })
  Service { kitchen, spans, orders, remaining: 1m * rng.between(0, 180) }
}

// Most of its batches have cooking times, and some have pots under way, which may be overdue.
pub fn Service.drawn_with_pots(edit rng: Rng) -> Service {
  var service = Service.drawn(edit rng)
  while service.kitchen.all(:batch).is_empty() { service = Service.drawn(edit rng) }
  for batch in service.kitchen.all(:batch) {
    if rng.below(6) == 0 { continue }
    minutes = rng.between(1, 60)
    service.kitchen.entries[batch].minutes = minutes
    service.kitchen.entries[batch].have /= rng.between(1, 4)
    for _ in 0..rng.below(3) { service.pots.push((1m * rng.between(-10, minutes), batch)) }
  }

  service.waiting = List.filled_by(rng.below(7), _ => rng.below(service.orders.size))
  service
}

pub fn Service.drawn_either_way(edit rng: Rng, has_pots: Bool) -> Service {
  if has_pots { Service.drawn_with_pots(edit rng) } else { Service.drawn(edit rng) }
}

pub fn Service.name(self, dish: Int) -> Text { @kitchen.name(@kitchen.all(:dish)[dish]) }

pub fn Service.needs(self, dish: Int) -> List<Int> { @kitchen.needs(@kitchen.all(:dish)[dish]) }

// This is what the program is given, and the model doesn't use it.
pub fn Service.prospect(self) -> Prospect {
  rates = List.filled_by(@orders.size, dish => Rate { orders: @orders[dish], span: @spans[dish] })
  Prospect(@evening(), Pace { dishes: rates }, clock("19:00"), @remaining)
}

pub fn Service.evening(self) -> Evening {
  now = clock("19:00")
  var events = List<Event>()
  for (due, batch) in @pots {
    minutes = @kitchen.entries[batch].minutes else panic("a pot has a cooking time")
    events.push(Event { at: now + due - 1m * minutes, action: :start(@kitchen.name(batch)) })
  }

  for id, dish in @waiting {
    events.push(Event { at: now, action: :order("{id}", @name(dish)) })
  }

  @kitchen.opened_after(events, now)
}

// `pulled` is a dish, and how many it may still sell.
pub fn Service.play(self, pulled: (Int, Int)? = none) -> Played {
  @play_with([], pulled) else panic("only a start can be impossible")
}

// It's none if the pot can't be started then.
pub fn Service.play_with_pot(self, batch: Int, after: Duration) -> Played? {
  minutes = try @kitchen.entries[batch].minutes
  @play_with([(after, :start, batch), (after + 1m * minutes, :pot, batch)], none)
}

fn Service.amounts_now(self) -> List<Int> {
  var amounts = @kitchen.opening_amounts()
  for dish in @waiting {
    for item, need in @needs(dish) { amounts[item] -= need }
  }

  amounts
}

pub fn Service.is_free(self, batch: Int) -> Bool {
  var amounts = @amounts_now()
  take_from(edit amounts, @kitchen.needs(batch))
}

fn Service.play_with(
  self,
  take happenings: List<(Duration, Happening, Int)>,
  pulled: (Int, Int)?,
) -> Played? {
  for (due, batch) in @pots { happenings.push((max(due, 0s), :pot, batch)) }
  for dish, count in @orders {
    span = @spans[dish]
    for nth in 1..=@remaining * count / span { happenings.push((span * nth / count, :order, dish)) }
  }

  needs = List.filled_by(@orders.size, dish => @needs(dish))
  var played = Played {
    sold: List.filled(needs.size, 0),
    shortages: List.filled_by(needs.size, _ => none),
    lost: List.filled_by(needs.size, _ => []),
    amounts: @amounts_now(),
    too_low: @kitchen.entries.map(_ => none),
  }

  var causes = List.filled_by(needs.size, _ => List<Text>())
  played.note_shortages(@kitchen, needs, 0s, edit causes)
  for (after, kind, which) in happenings.sorted_by(((after, kind, _)) => (after, kind.rank)) {
    if after > @remaining { break }
    match kind {
      :pot => {
        played.amounts[which] += @kitchen.entries[which].size
        played.too_low[which] = none
        for edit items in causes { items.clear() }
      }
      :start => if not take_from(edit played.amounts, @kitchen.needs(which)) { return none }
      :order => {
        if pulled == some((which, played.sold[which])) and causes[which].is_empty() { continue }
        if not take_from(edit played.amounts, needs[which]) {
          played.lost[which].push(causes[which])
          continue
        }

        played.sold[which] += 1
        played.taken.push((after, which))
      }
    }

    played.note_shortages(@kitchen, needs, after, edit causes)
  }

  played
}

fn Played.note_shortages(
  edit self,
  kitchen: Kitchen,
  needs: [List<Int>],
  after: Duration,
  edit causes: List<List<Text>>,
) {
  for dish in 0..needs.size {
    var items = List<Text>()
    for item, need in needs[dish] {
      if need <= max(@amounts[item], 0) { continue }
      items.push(kitchen.name(item))
      @too_low[item] = @too_low[item] else after
    }

    if @shortages[dish] is none and not items.is_empty() { @shortages[dish] = Shortage { after } }
    if edit @shortages[dish] is some(shortage) and shortage.back is none and items.is_empty() {
      shortage.back = after
    }

    if causes[dish].is_empty() { causes[dish] = items }
  }
}

pub fn Played.lacked(self, dish: Int, item: Text) -> Bool {
  @lost[dish].any(items => items.has(item))
}

// What each dish earns, in cents. The rounding of a cost is tested with the kitchen file.
pub fn Service.margins(self) -> List<Int> {
  @kitchen.opened().menu.dishes.map((_, dish) => dish.price.units - dish.cost.units)
}

pub fn Service.gain(self, before: Played, after: Played) -> Int {
  var cents = 0
  for dish, margin in @margins() { cents += margin * (after.sold[dish] - before.sold[dish]) }
  cents
}

// What a pot of the batch gains if it's started now. It's none unless that's worth doing.
pub fn Service.worthwhile_gain(self, batch: Int) -> Int? {
  if not @is_free(batch) { return none }

  started = try @play_with_pot(batch, 0s)
  scrapped = try @play_with([(0s, :start, batch)], none)
  gain_now = @gain(@play(), started)
  item = @kitchen.name(batch)
  cost = @kitchen.opened().menu.items[item].batch?.cooking?.cost else panic("it has a time")
  expect (F64(cost.units) - @kitchen.cost_in_cents(batch)).abs() <= 0.500001
  if gain_now > cost.units and @gain(scrapped, started) > cost.units { gain_now } else { none }
}

// How many of a dish can be sold before that costs another dish a portion.
pub fn Service.harmless_portions(self, dish: Int) -> Int {
  others = @play((dish, 0)).taken
  var portions = 0
  loop {
    played = @play((dish, portions + 1))
    if played.sold[dish] == portions or played.taken.filter(order => order.1 != dish) != others {
      return portions
    }

    portions += 1
  }
}

pub fn Service.uses(self, dish: Int, item: Str) -> Bool {
  @kitchen.items().any(entry => @kitchen.name(entry) == item and @needs(dish)[entry] > 0)
}

// What withdrawing a dish would gain, if it plainly saves something for a dish that makes money.
pub fn Service.clear_gain(self, pulled: Int) -> Int? {
  (before, after) = (@play(), @play((pulled, @harmless_portions(pulled))))
  for dish, margin in @margins() {
    is_helped = margin > 0 and after.sold[dish] > before.sold[dish]
    if is_helped and before.lost[dish].any(items => items.all(item => @uses(pulled, item))) {
      return @gain(before, after)
    }
  }

  none
}

fn Service.position(self, name: Str) -> Int {
  @kitchen.all(:dish).find_where(dish => @kitchen.name(dish) == name)
    else panic("{name} is no dish")
}

// Follows the advice, and expects all that the screen says of it to come true.
pub fn Service.expect_to_pay_off(self, advice: WithdrawalAdvice) {
  pulled = @position(advice.dish)
  (before, after) = (@play(), @play((pulled, advice.after_portions)))
  expect advice.gain_in_cents > 0 and advice.gain_in_cents == i128(@gain(before, after))
  expect advice.after_portions == @harmless_portions(pulled)
  expect after.sold[pulled] < before.sold[pulled] and @uses(pulled, advice.saved_item)
  expect not advice.extra_portions.is_empty()
  for (name, extra) in advice.extra_portions {
    helped = @position(name)
    expect extra > 0 and after.sold[helped] == before.sold[helped] + extra
    expect @margins()[helped] > 0
    expect before.lacked(helped, advice.saved_item)
  }
}

// The items that run out during the evening, and that two dishes or more have been drawing on.
pub fn Service.contested_items(self) -> List<Int> {
  played = @play()
  @kitchen.items().filter(item => {
    var users = 0, runs_out = false
    for dish in 0..@orders.size {
      if played.sold[dish] == 0 or @needs(dish)[item] == 0 { continue }
      users += 1
      if played.lacked(dish, @kitchen.name(item)) { runs_out = true }
    }

    runs_out and users >= 2
  })
}

test "drawn evenings often have two shared ingredients that run out, and dishes that lose money" {
  var rng = random.new(1)
  services = List.filled_by(200, _ => Service.drawn(edit rng))
  expect services.count(service => service.contested_items().size >= 2) >= 40
  expect services.count(service => service.margins().any(margin => margin < 0)) >= 40
}

test "drawn pots often bring a dish back, and meet a shortfall" {
  var rng = random.new(1)
  services = List.filled_by(200, _ => Service.drawn_with_pots(edit rng))
  expect services.count(service => service.play().shortages.any(out => out?.back is not none)) >= 40
  expect services.count(service => service.pots.any(pot => service.amounts_now()[pot.1] < 0)) >= 10
}
