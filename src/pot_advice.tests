import random
import ./drawn_service { Service }
import ./evening { Action }
import ./samples { clock, evening_after, grams, pace_of, soup_kitchen }

// The `earlier` actions are at 19:00, and closing is at 22:00.
fn advice_at(now: Moment, kitchen: Str, per_hour: [Int], earlier: [Action] = []) -> PotAdvice? {
  tonight = evening_after(earlier, kitchen)
  prospect = Prospect(tonight, pace_of(1h, per_hour), now, clock("22:00") - now)
  most_urgent(worth_starting(prospect, tonight.larder.free))
}

fn with_six_liters(dish: Str = "") -> Text {
  "{soup_kitchen.replace("have 3 l", "have 6 l")}\n{dish}"
}

test "the time is a whole minute, and is never later than the food is needed" {
  now = clock("20:00") + 59s
  expect advice_at(now, with_six_liters(), [12])?.after == clock("20:15") - now
}

test "a pot that gains no more than it costs isn't suggested" {
  // Half a pot sells. Each bowl earns 3.00 less a twelfth of the pot's cost.
  kitchen = with_six_liters().replace("price 9.00", "price 3.00")
  expect advice_at(clock("20:00"), kitchen, [9]) is none
  expect advice_at(clock("20:00"), kitchen.replace("price 3.00", "price 3.01"), [9])
    is some(PotAdvice { gain_in_cents: 1206, .. })
}

test "a pot whose own food earns no more than it costs isn't suggested, whatever else it gains" {
  // Using up the bones saves the toast for Rarebit. Two bowls sell, and each earns 1.00 under its
  // price, against the pot's 12.00.
  (price, gain) = each(("7.00", none), ("7.01", some(i128(3102))))
  kitchen = """
    closes: 22:00
    ingredient bones: have 4 kg, costs 3.00 per 1 kg
    ingredient toast: have 1, costs 1.00 per 1
    batch stock: have 0 l, makes 6 l, takes 45 min
      bones: 4 kg
    dish Soup: price {price}
      stock: 500 ml
    dish Marrow: price 5.00
      bones: 1 kg
      toast: 1
    dish Rarebit: price 21.00
      toast: 1
    """
  expect advice_at(clock("20:00"), kitchen, [1, 1, 1])?.gain_in_cents == gain
}

test "nothing is suggested without a cooking time, or for a pot that would come after closing" {
  expect advice_at(clock("20:00"), soup_kitchen.replace(", takes 45 min", ""), [12]) is none
  expect advice_at(clock("21:16"), soup_kitchen, [60]) is none
}

test "the ingredients have to be free now, and not in a pot, even one that's overdue" {
  expect advice_at(clock("20:00"), soup_kitchen, [12], [:recount("bones", grams(3999))]) is none

  kitchen = """
    {soup_kitchen}
    batch glaze: have 0 l, makes 1 l, takes 10 min
      stock: 4 l
    dish Rib: price 29.00
      glaze: 100 ml
    """
  expect advice_at(clock("20:00"), kitchen, [0, 6], [:start("stock")]) is none
  expect advice_at(clock("20:00"), kitchen, [0, 6], [:start("stock"), :ready("stock")])?.item
    == "glaze"
}

test "the dish that needs most of the item sets the time, unless it's withdrawn" {
  kitchen = with_six_liters("dish Tureen: price 20\n  stock: 1 l")
  expect advice_at(clock("20:00"), kitchen, [12, 0])?.after == 10m
  expect advice_at(clock("20:00"), kitchen, [12, 0], [:withdraw("Tureen")])?.after == 15m
}

test "the most urgent start comes first, then the greater gain, then the first in the file" {
  (have, price, item) = each(
    (5500, "8.00", "broth"),
    (6000, "9.01", "broth"),
    (6000, "9.00", "stock"),
    (6500, "90.00", "stock"),
  )
  kitchen = with_six_liters("""
    batch broth: have {have} ml, makes 6 l, takes 45 min
      bones: 4 kg
    dish Ramen: price {price}
      broth: 500 ml
    """)
  expect advice_at(clock("20:00"), kitchen, [12, 12])?.item == item
}

fn advice_for(service: Service) -> PotAdvice? {
  most_urgent(worth_starting(service.prospect(), service.evening().larder.free))
}

// The advice for one batch, found by putting off its start a minute at a time. Drawn evenings are
// forecast from a whole minute.
fn model_advice(service: Service, batch: Int) -> PotAdvice? {
  minutes = try service.kitchen.entries[batch].minutes
  gain_now = try service.worthwhile_gain(batch)
  (item, unchanged) = (service.kitchen.name(batch), service.play())
  var after = 0s
  while unchanged.too_low[batch] is some(low) and after + 1m * (1 + minutes) <= low { after += 1m }
  is_as_good = service.play_with_pot(batch, after) is some(later)
    and service.gain(unchanged, later) >= gain_now
  PotAdvice { item, after: if is_as_good { after } else { 0s }, gain_in_cents: i128(gain_now) }
}

test "in a drawn kitchen, the start can be made, earns what it says, and is the model's" (
  seed: u64,
) {
  var rng = random.new(seed)
  service = Service.drawn_with_pots(edit rng)
  advice = advice_for(service)
  options = service.kitchen.all(:batch).filter_map(batch => model_advice(service, batch))
  expect worth_starting(service.prospect(), service.evening().larder.free) == options
  expect advice == options.sorted_by(option => (option.after, -option.gain_in_cents)).first()

  given = advice else return
  batch =
    service.kitchen.all(:batch).first_where(entry => service.kitchen.name(entry) == given.item)
  followed = service.play_with_pot(batch else panic("it names a batch"), given.after)
  expect followed is some(played)
    and i128(service.gain(service.play(), played)) >= given.gain_in_cents
}

test "in a drawn kitchen, a pot is suggested only if some of its food would be eaten" (seed: u64) {
  var rng = random.new(seed)
  for _ in 0..10 {
    service = Service.drawn_with_pots(edit rng)
    items = worth_starting(service.prospect(), service.evening().larder.free).map(pot => pot.item)
    for batch in service.kitchen.all(:batch) {
      if not items.has(service.kitchen.name(batch)) { continue }
      played = service.play_with_pot(batch, 0s) else panic("it can be started")
      due = 1m * (service.kitchen.entries[batch].minutes else panic("it has a time"))
      expect played.taken.any(((after, dish)) => after >= due and service.needs(dish)[batch] > 0)
    }
  }
}

test "drawn evenings often call for a pot, both at once and later" {
  var rng = random.new(1)
  given =
    List.filled_by(300, _ => advice_for(Service.drawn_with_pots(edit rng))).filter_map(one => one)
  expect given.count(advice => advice.after == 0s) >= 20
  expect given.count(advice => advice.after > 0s) >= 5
}
