// Chooses a pot to start, by forecasting the rest of the evening with one more of each in turn.
import ./earnings { extra_cents, gain }
import ./forecast { Forecast, Prospect }
import ./stock { Stock }

pub data PotAdvice {
  item: Text,
  // How long from now it can wait. If that's above 0, it ends on a whole minute.
  after: Duration,
  // What it gains if it's started now.
  gain_in_cents: i128,
}

// Every pot that could be suggested, in the order of the kitchen file.
pub fn worth_starting(prospect: Prospect, free: Stock) -> List<PotAdvice> {
  // **Starting one when we're told is possible, and earns at least what's said,** by the forecast.
  claim every option in result { option.is_sound(prospect, free) }

  // **None is left out.**
  claim every item: Text {
    if is_worth_starting(prospect, free, item) { result.any(option => option.item == item) }
  }

  unchanged = prospect.predict()
  var options = List<PotAdvice>()
  for item, _ in prospect.menu.items {
    invariant every option in options { option.is_sound(prospect, free) }
    invariant every done: Text {
      if not _rest.has(done) and is_worth_starting(prospect, free, done) {
        options.any(option => option.item == done)
      }
    }

    if weigh(prospect, free, unchanged, item) is some(option) { options.push(option) }
  }

  options
}

pub fn most_urgent(options: [PotAdvice]) -> PotAdvice? {
  options.min_by(option => (option.after, -option.gain_in_cents))
}

// Returns none unless a pot of the item is worth starting.
fn weigh(prospect: Prospect, free: Stock, unchanged: Forecast, item: Text) -> PotAdvice? {
  proved require identical(unchanged, prospect.predict())
  claim if result is some(advice) { advice.item == item and advice.is_sound(prospect, free) }
  claim if is_worth_starting(prospect, free, item) { result is not none }

  batch = try prospect.menu.items.get(item)?.batch
  cooking = try batch.cooking
  if free.limit(batch.needs).portions == 0 { return none }

  at_once = try prospect.predict_if_cooked(item, 0s)
  gain_in_cents = extra_cents(prospect.menu, unchanged, at_once)
  if gain_in_cents <= i128(cooking.cost.units) { return none }

  // Just using up a poor earner's ingredients can be a gain, but that's no reason to cook.
  scrapped = try prospect.predict_if_scrapped(item)
  if extra_cents(prospect.menu, scrapped, at_once) <= i128(cooking.cost.units) { return none }

  start_now = PotAdvice { item, after: 0s, gain_in_cents }
  too_low = unchanged.too_low.get(item) else return start_now
  after = (prospect.now + too_low - cooking.time).round_down(1m) - prospect.now
  if after <= 0s { return start_now }

  later = prospect.predict_if_cooked(item, after) else return start_now
  if extra_cents(prospect.menu, unchanged, later) < gain_in_cents { return start_now }
  PotAdvice { item, after, gain_in_cents }
}

// The ingredients are free, and they cost less than both the pot's gain and its own food's.
pub spec fn is_worth_starting(prospect: Prospect, free: Stock, item: Text) -> Bool {
  menu = prospect.menu
  batch = menu.items.get(item)?.batch else return false
  cooking = batch.cooking else return false
  if not free.covers(batch.needs, 1) { return false }
  at_once = prospect.predict_if_cooked(item, 0s) else return false
  scrapped = prospect.predict_if_scrapped(item) else return false
  gain(menu, prospect.predict(), at_once, menu.dishes.size) > cooking.cost.units
    and gain(menu, scrapped, at_once, menu.dishes.size) > cooking.cost.units
}

pub spec fn PotAdvice.is_sound(self, prospect: Prospect, free: Stock) -> Bool {
  menu = prospect.menu
  at_once = prospect.predict_if_cooked(@item, 0s) else return false
  as_told = prospect.predict_if_cooked(@item, @after) else return false
  @after >= 0s
    and is_worth_starting(prospect, free, @item)
    and @gain_in_cents == gain(menu, prospect.predict(), at_once, menu.dishes.size)
    and @gain_in_cents <= gain(menu, prospect.predict(), as_told, menu.dishes.size)
}
