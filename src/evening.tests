import random
import ./drawn_kitchen { Kitchen, take_from }
import ./samples { clock, counts, evening_after, grams, milliliters, pieces, timed_kitchen }

test "an order lowers the count of every dish that shares its broth" {
  expect counts(evening_after([])) == [4, 8, 4]
  expect counts(evening_after([:order("1", "Soup")])) == [3, 6, 4]
  expect counts(evening_after([:order("1", "Steak")])) == [3, 7, 3]
}

test "cooking and serving take nothing more" {
  ordered = evening_after([:order("1", "Steak")])
  expect evening_after([:order("1", "Steak"), :cook("1"), :serve("1")]).larder.free
    == ordered.larder.free
  expect ordered.larder.free.of("bones") == 5000
}

test "a cancellation before cooking returns everything" {
  expect evening_after([:order("1", "Steak"), :cancel("1")]).larder.free
    == evening_after([]).larder.free
}

test "a cancellation after cooking or serving returns nothing" {
  begun = each(Action.cook("1"), Action.serve("1"))
  expect evening_after([:order("1", "Steak"), begun, :cancel("1")]).larder.free
    == evening_after([:order("1", "Steak")]).larder.free
}

test "an order never goes back a stage, or through one twice" {
  order = Action.order("1", "Soup")
  expect evening_after([order, :cancel("1"), :cancel("1")]) fails Refusal.already("1", :canceled)
  expect evening_after([order, :cancel("1"), :serve("1")]) fails Refusal.already("1", :canceled)
  expect evening_after([order, :serve("1"), :cook("1")]) fails Refusal.already("1", :served)
  expect evening_after([order, :cancel("1"), order]) fails Refusal.id_taken("1")
}

test "an order can be cooked, served and sent back after its dish has sold out" {
  sold_out: List<Action> = [:order("1", "Soup"), :recount("broth", milliliters(0))]
  expect counts(evening_after(sold_out + [:cook("1"), :serve("1"), :cancel("1")])) == [0, 0, 0]
}

test "even a full pot doesn't stop a cancellation, which adds nothing to it" {
  full: List<Action> = [:order("1", "Soup"), :recount("broth", milliliters(9_223_372_036_854_775))]
  expect evening_after(full + [:cancel("1")]).larder.free.of("broth") == 9_223_372_036_854_775
  expect evening_after(full + [:cook("1"), :cancel("1")]) succeeds
}

test "the last portion can be ordered, and no more" {
  orders = List.filled_by(5, n => Action.order("{n}", "Soup"))
  expect counts(evening_after(orders[..4])) == [0, 0, 0]
  expect evening_after(orders) fails Refusal.stock(:not_enough("broth"))
}

test "a withdrawn dish takes no orders until it's restored, but its open ones go on" {
  expect evening_after([:withdraw("Soup"), :order("1", "Soup")]) fails Refusal.withdrawn("Soup")
  expect evening_after([:withdraw("Soup"), :restore("Soup"), :order("1", "Soup")]) succeeds
  expect evening_after([:order("1", "Soup"), :withdraw("Soup"), :serve("1")]) succeeds
}

test "withdrawing and restoring touch only their own dish, and can be repeated" {
  pulled: List<Action> = [:withdraw("Soup"), :withdraw("Steak"), :withdraw("Soup")]
  expect evening_after(pulled + [:restore("Soup")]).withdrawn.keys() == ["Steak"]
  expect evening_after(pulled + [:restore("Risotto"), :batch("broth")]).withdrawn.size == 2
}

test "unknown dishes and orders are refused" {
  expect evening_after([:order("1", "broth")]) fails Refusal.unknown_dish("broth")
  expect evening_after([:withdraw("Pie")]) fails Refusal.unknown_dish("Pie")
  expect evening_after([:cancel("1")]) fails Refusal.unknown_order("1")
}

test "a changed order keeps its id, its time and its place, and holds only its new dish" {
  var tonight = evening_after([:order("1", "Steak"), :order("2", "Soup")])
  tonight.apply(:change("1", "Risotto"), clock("19:20"))
  as_if = evening_after([:order("1", "Risotto"), :order("2", "Soup")])
  expect tonight.tickets == as_if.tickets and tonight.tickets.keys() == ["1", "2"]
  expect tonight.larder.free == as_if.larder.free and tonight.larder.there == as_if.larder.there
}

test "a change that's refused says why" {
  (earlier, id, dish, reason) = each(
    (Action.restore("Soup"), "9", "Steak", "there's no order 9"),
    (Action.cook("1"), "1", "Steak", "order 1 is already cooking"),
    (Action.serve("1"), "1", "Steak", "order 1 is already served"),
    (Action.cancel("1"), "1", "Steak", "order 1 is already canceled"),
    (Action.restore("Soup"), "1", "broth", "there's no dish called broth"),
    (Action.withdraw("Steak"), "1", "Steak", "Steak is withdrawn"),
    (Action.change("1", "Steak"), "1", "Steak", "order 1 is already for Steak"),
    (Action.recount("rice", grams(99)), "1", "Risotto", "not enough rice"),
  )
  var tonight = evening_after([:order("1", "Soup"), earlier]), said = ""
  tonight.apply(:change(id, dish), clock("19:00")) catch why { said = why.message() }
  expect said == reason
}

test "a batch uses its ingredients once, and serving it doesn't use them again" {
  tonight = evening_after([:batch("broth"), :order("1", "Soup"), :cook("1"), :serve("1")])
  expect tonight.larder.free.of("bones") == 3000 and tonight.larder.free.of("broth") == 5500
}

test "a batch that's made from another takes from that pot, and not from its ingredients" {
  after = evening_after([:batch("glaze")]).larder.free
  expect after.of("glaze") == 800 and after.of("broth") == 1000 and after.of("bones") == 5000
}

test "a batch needs a recipe, all of its ingredients and room" {
  broth = Action.batch("broth")
  expect evening_after([:batch("rice")]) fails Refusal.not_a_batch("rice")
  expect evening_after([broth, broth, broth]) fails Refusal.stock(:not_enough("bones"))
  expect evening_after([
    :recount("broth", milliliters(9_223_372_036_854_775)),
    broth,
  ]) fails Refusal.stock(:too_much("broth"))
}

test "only a batch with a cooking time can be started, and only a pot can be ended" {
  expect evening_after([:start("bones")], timed_kitchen) fails Refusal.not_a_batch("bones")
  expect evening_after([:start("broth")]) fails Refusal.no_cooking_time("broth")
  end = each(Action.ready("broth"), Action.scrap("broth"))
  expect evening_after([:start("glaze"), end], timed_kitchen) fails Refusal.no_pot("broth")
}

test "the pot that's ended is the one that was started first, whichever line came first" {
  var tonight = evening_after([], timed_kitchen)
  for time in each(["19:00", "19:10"], ["19:10", "19:00"]) {
    tonight.apply(:start("broth"), clock(time))
  }

  expect tonight.stove.due_times("broth") == [clock("19:45"), clock("19:55")]
  tonight.apply(each(Action.ready("broth"), Action.scrap("broth")), clock("19:20"))
  expect tonight.stove.due_times("broth") == [clock("19:55")]
}

test "a pot whose food would be too much to count stays under way" {
  full = Action.recount("broth", milliliters(9_223_372_036_854_775))
  var tonight = evening_after([full, :start("broth")], timed_kitchen)
  expect tonight.apply(:ready("broth"), clock("19:45")) fails Refusal.stock(:too_much("broth"))
  expect tonight.stove.due_times("broth").size == 1
}

test "waste lowers the counts, and has to be something that's there" {
  expect counts(evening_after([:waste("broth", milliliters(1))])) == [3, 7, 4]
  expect counts(evening_after([:waste("broth", milliliters(2000))])) == [0, 0, 0]
  expect evening_after([:waste("rice", grams(2001))]) fails Refusal.more_than_there(
    "rice",
    grams(2000),
  )
  expect evening_after([:waste("broth", grams(1))]) fails Refusal.wrong_measure("broth", :volume)
  expect evening_after([:waste("sauce", grams(1))]) fails Refusal.unknown_item("sauce")
}

test "a recount replaces the amount" {
  expect counts(evening_after([:recount("rice", grams(250))])) == [4, 2, 4]
}

test "a short order sets nothing aside, but still holds its other ingredients" {
  tonight = evening_after([
    :order("1", "Risotto"),
    :order("2", "Soup"),
    :recount("rice", grams(0)),
    :recount("broth", milliliters(600)),
  ])
  expect short_ids(tonight) == ["1"]
  expect tonight.larder.shortfall("broth") == 150 and counts(tonight) == [0, 0, 0]
}

test "orders set their food aside in the order that they were taken, whatever their times" {
  var tonight = evening_after([:order("9", "Soup")])
  tonight.apply(:order("1", "Soup"), clock("18:00"))
  tonight.apply(:waste("broth", milliliters(1001)), clock("19:00"))
  expect short_ids(tonight) == ["1"]
}

// Orders 1 and 2 are Soup, and hold 1 l of broth between them.
fn two_soups_with(broth: quantity.Amount, later: [Action]) -> Evening {
  earlier: List<Action> = [:order("1", "Soup"), :order("2", "Soup")]
  evening_after(earlier + [:recount("broth", milliliters(broth))] + later)
}

test "broth that was lost doesn't count toward a short order's new dish, and what's left does" {
  change = Action.change("2", "Risotto")
  expect two_soups_with(each(0, 749), [change]) fails Refusal.stock(:not_enough("broth"))
  expect short_ids(two_soups_with(750, [change])).is_empty()
}

test "an order that isn't short keeps its broth for a change, and the rest goes to the shortfall" {
  tonight = two_soups_with(500, [:change("1", "Risotto")])
  expect short_ids(tonight) == ["2"]
  expect tonight.larder.shortfall("broth") == 250 and counts(tonight) == [0, 0, 0]
}

test "a short order can be changed to a dish that doesn't need what was lost" {
  lost: List<Action> = [:order("1", "Steak"), :recount("steaks", pieces(0))]
  tonight = evening_after(lost + [:change("1", "Soup")])
  expect short_ids(tonight).is_empty() and counts(tonight) == [3, 6, 0]
}

test "a short order's change can't take the broth that a later order has set aside" {
  lost: List<Action> = [
    :order("1", "Risotto"),
    :order("2", "Soup"),
    :recount("rice", grams(0)),
    :recount("broth", milliliters(599)),
  ]
  expect evening_after(lost + [:change("1", "Steak")]) fails Refusal.stock(:not_enough("broth"))
}

// The small kitchen, written out by hand. Amounts are of bones, rice, steaks, broth and glaze.
table Plate | title: Str | takes: [Int; 5] {
  soup      | "Soup"     | [0, 0, 0, 500, 0]
  risotto   | "Risotto"  | [0, 100, 0, 250, 0]
  steak     | "Steak"    | [0, 0, 1, 100, 50]
}

table Pot | changes: [Int; 5] {
  broth   | [-2000, 0, 0, 4000, 0]
  glaze   | [0, 0, 0, -1000, 500]
}

const model_items = [0, 1, 2, 3, 4]

type Number = Int where 0 <= it < 6

// Of broth, at 50 ml each.
type Cups = Int where 0 <= it <= 50

type Step =
  | order(Number, Plate)
  | change(Number, Plate)
  | cook(Number)
  | serve(Number)
  | cancel(Number)
  | make(Pot)
  | start(Pot)
  | ready(Pot)
  | scrap(Pot)
  | spill(Cups)
  | recount(Cups)

fn Step.action(self) -> Action {
  match self {
    :order(n, plate) => :order("{n}", plate.title)
    :change(n, plate) => :change("{n}", plate.title)
    :cook(n) => :cook("{n}")
    :serve(n) => :serve("{n}")
    :cancel(n) => :cancel("{n}")
    :make(pot) => :batch(pot.name)
    :start(pot) => :start(pot.name)
    :ready(pot) => :ready(pot.name)
    :scrap(pot) => :scrap(pot.name)
    :spill(cups) => :waste("broth", milliliters(quantity.Thousandths.units(50_000 * cups)))
    :recount(cups) => :recount("broth", milliliters(quantity.Thousandths.units(50_000 * cups)))
  }
}

// The model keeps no running totals. It works everything out from the steps that were accepted.
fn model_there(history: [Step], item: Size) -> Int {
  var amount = [5000, 2000, 4, 2000, 300][item]
  for at, step in history {
    match step {
      :cook(n) | :serve(n) => for (waiting, plate) in model_waiting(history[..at]) {
        if waiting == n { amount = max(amount - plate.takes[item], 0) }
      }
      :make(pot) => amount += pot.changes[item]
      :start(pot) => amount += min(pot.changes[item], 0)
      :ready(pot) => amount += max(pot.changes[item], 0)
      :spill(cups) => if item == 3 { amount -= 50 * cups }
      :recount(cups) => if item == 3 { amount = 50 * cups }
      :order(_, _) | :change(_, _) | :cancel(_) | :scrap(_) => {}
    }
  }

  amount
}

fn model_waiting(history: [Step]) -> List<(Number, Plate)> {
  history.filter_map(step => {
    :order(n, plate) = step else return none
    if history.has(:cook(n)) or history.has(:serve(n)) or history.has(:cancel(n)) { return none }
    var latest = plate
    for later in history {
      if later is :change(changed, to) and changed == n { latest = to }
    }

    (n, latest)
  })
}

// This is below 0 if the item is short.
fn model_spare(history: [Step], item: Size) -> Int {
  model_there(history, item) - model_waiting(history).sum(((_, plate)) => plate.takes[item])
}

fn model_short(history: [Step]) -> List<Text> {
  var rest = List.filled_by(5, item => model_there(history, item)), short = List<Text>()
  for (n, plate) in model_waiting(history) {
    if not take_from(edit rest, plate.takes) { short.push("{n}") }
  }

  short
}

fn short_ids(tonight: Evening) -> List<Text> {
  tonight.short_orders().map(position => tonight.tickets.keys()[position])
}

fn model_under_way(history: [Step], pot: Pot) -> Int {
  history.count(step => step == :start(pot))
    - history.count(step => step == :ready(pot) or step == :scrap(pot))
}

fn model_accepts(history: [Step], step: Step) -> Bool {
  free = List.filled_by(5, item => max(model_spare(history, item), 0))
  match step {
    :order(n, plate) =>
      not was_ordered(history, n) and model_items.all(item => plate.takes[item] <= free[item])
    :change(n, plate) => model_can_change(history, n, plate, free)
    :cook(n) => is_live(history, n) and not history.has(:serve(n)) and not history.has(step)
    :serve(n) => is_live(history, n) and not history.has(step)
    :cancel(n) => is_live(history, n)
    :make(pot) | :start(pot) => model_items.all(item => free[item] + pot.changes[item] >= 0)
    :ready(pot) | :scrap(pot) => model_under_way(history, pot) > 0
    :spill(cups) => 50 * cups <= model_there(history, 3)
    :recount(_) => true
  }
}

fn model_can_change(history: [Step], n: Number, to: Plate, free: [Int]) -> Bool {
  (_, from) = model_waiting(history).first_where(order => order.0 == n) else return false
  short = model_short(history)
  others = model_waiting(history).filter(order => order.0 != n and not short.has("{order.0}"))
  from != to and model_items.all(item => {
    together = to.takes[item] + others.sum(order => order.1.takes[item])
    to.takes[item] <= from.takes[item] + free[item] and together <= model_there(history, item)
  })
}

fn was_ordered(history: [Step], n: Number) -> Bool {
  history.any(step => step is :order(ordered, _) and ordered == n)
}

fn is_live(history: [Step], n: Number) -> Bool {
  was_ordered(history, n) and not history.has(:cancel(n))
}

fn expect_to_match_model(steps: [Step]) {
  var tonight = evening_after([], timed_kitchen), history = List<Step>()
  for step in steps {
    if model_accepts(history, step) {
      tonight.apply(step.action(), clock("19:00"))
      history.push(step)
      if step is :change(n, _) { expect not short_ids(tonight).has("{n}") }
    } else {
      expect tonight.apply(step.action(), clock("19:00")) fails _
    }

    expect short_ids(tonight) == model_short(history)
    for pot in Pot.all {
      expect tonight.stove.due_times(pot.name).size == model_under_way(history, pot)
    }

    for item, name in tonight.menu.items.keys() {
      expect tonight.larder.there.of(name).units == 1000 * model_there(history, item)
      expect tonight.larder.shortfall(name).units == 1000 * max(-model_spare(history, item), 0)
    }

    amounts = List.filled_by(5, item => max(model_spare(history, item), 0))
    expect tonight.larder.free.amounts.map((_, amount) => amount.units)
      == amounts.map(n => n * 1000)
    for plate in Plate.all {
      var portions = 0
      while model_items.all(item => plate.takes[item] * (portions + 1) <= amounts[item]) {
        portions += 1
      }

      expect tonight.left(plate.title).portions == portions
    }
  }
}

test "an evening matches a plain model" (steps: List<Step>) { expect_to_match_model(steps) }

test "changes match the model when broth has been lost under waiting orders" (seed: u64) {
  var rng = random.new(seed), steps = List<Step>()
  for n in 0..6 { steps.push(:order(n, Plate.all[rng.below(3)])) }
  for _ in 0..3 {
    steps.push(:recount(rng.below(35)))
    for _ in 0..4 { steps.push(:change(rng.below(6), Plate.all[rng.below(3)])) }
  }

  for n in 0..6 {
    steps.push(if rng.below(2) == 0 { :serve(n) } else { :cancel(n) })
  }

  expect_to_match_model(steps)
}

type Steaks = Int where 0 <= it <= 5
type SteakStep = order | cook(Number) | serve(Number) | cancel(Number) | drop(Steaks) | see(Steaks)

// This follows the steaks themselves, as someone who watched the fridge would.
test "what's on sale is the steaks that are really there, less one for each waiting order" (
  steps: List<SteakStep>,
) {
  var tonight = evening_after([:batch("broth"), :recount("glaze", milliliters(4000))])
  var in_fridge = 4, waiting = Set<Text>()
  for step in [SteakStep.order, :order] + steps.first_items(30) {
    action: Action = match step {
      :order => :order("{tonight.tickets.size}", "Steak")
      :cook(n) => :cook("{n}")
      :serve(n) => :serve("{n}")
      :cancel(n) => :cancel("{n}")
      :drop(n) => :waste("steaks", pieces(n))
      :see(n) => :recount("steaks", pieces(n))
    }

    tonight.apply(action, clock("19:00")) catch _ {}
    if step is :drop(n) and n <= in_fridge { in_fridge -= n }
    if step is :see(n) { in_fridge = n }
    if action is :order(id, _) and in_fridge > waiting.size { _ = waiting.add(id) }
    if action is :cook(id) | :serve(id) and waiting.has(id) and in_fridge > 0 { in_fridge -= 1 }
    if action is :cook(id) | :serve(id) | :cancel(id) { _ = waiting.swap_remove(id) }
    expect tonight.left("Steak").portions == max(in_fridge - waiting.size, 0)
  }
}

test "in a drawn kitchen, stock and counts follow the recipes as they're written" (seed: u64) {
  var rng = random.new(seed)
  kitchen = Kitchen.drawn(edit rng)
  recipes = kitchen.all(:batch) + kitchen.all(:dish)
  var tonight = kitchen.opened(), amounts = kitchen.opening_amounts()
  for id in 0..20 {
    for item in kitchen.items() {
      expect tonight.larder.free.of(kitchen.name(item)).units == amounts[item]
    }

    for dish in kitchen.all(:dish) {
      needs = kitchen.needs(dish)
      var rest = copy amounts, portions = 0
      while take_from(edit rest, needs) { portions += 1 }
      expect tonight.left(kitchen.name(dish)).portions == portions
    }

    chosen = recipes[rng.below(recipes.size)]
    (name, entry) = (kitchen.name(chosen), kitchen.entries[chosen])
    action: Action = if entry.kind is :batch { :batch(name) } else { :order("{id}", name) }
    if not take_from(edit amounts, kitchen.needs(chosen)) {
      expect tonight.apply(action, clock("19:00")) fails Refusal.stock(:not_enough(_))
      continue
    }

    tonight.apply(action, clock("19:00"))
    if entry.kind is :batch {
      amounts[chosen] += entry.size
    } else {
      tonight.apply(:serve("{id}"), clock("19:00"))
    }
  }
}
