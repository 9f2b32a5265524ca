// Chooses a dish to withdraw, by forecasting the rest of the evening without each one in turn.
import ./evening { Evening }
import ./forecast { Forecast, Pace, Withdrawal, predict }
import ./menu { Menu }

pub data Advice {
  dish: Text,
  // This many can still be sold without costing another dish a portion.
  after_portions: Int,
  saved_item: Text,
  // The dishes that would have run out of that item, and how many more of each will sell.
  extra_portions: List<(Text, Int)>,
  gain_in_cents: i128,
}

pub fn best(tonight: Evening, pace: Pace, remaining: Duration) -> Advice? {
  unchanged = predict(tonight, pace, remaining)
  if unchanged.dishes.all(outcome => outcome.sell_out is none) { return none }

  var options = List<Advice>()
  for dish, outcome in unchanged.dishes {
    if outcome.sold == 0 { continue }

    // Withdrawing it at once could leave food unsold, so it keeps what the others won't use.
    without = predict(tonight, pace, remaining, Withdrawal { dish, after_portions: 0 })
    spare = without.leftovers.limit(tonight.menu.dishes.value_at(dish).needs).portions
    if spare >= outcome.sold { continue }

    withdrawal = Withdrawal { dish, after_portions: spare }
    changed = predict(tonight, pace, remaining, withdrawal)
    if weigh(tonight.menu, withdrawal, unchanged, changed) is some(option) { options.push(option) }
  }

  options.min_by(option => -option.gain_in_cents)
}

// Returns none unless the withdrawal earns more, and saves an item for a dish that makes money.
fn weigh(menu: Menu, withdrawal: Withdrawal, unchanged: Forecast, changed: Forecast) -> Advice? {
  var gain_in_cents = i128(0), helped = Map<Text, List<(Text, Int)>>()
  for dish, before in unchanged.dishes {
    extra = changed.dishes[dish].sold - before.sold
    earns = menu.dishes.value_at(dish).earns()
    gain_in_cents += i128(extra) * i128(earns.units)
    scarce = before.sell_out?.item else continue
    if extra > 0 and earns > 0 and menu.dishes.value_at(withdrawal.dish).needs.has(scarce) {
      helped.get_or_insert(scarce, []).push((menu.dishes.key_at(dish), extra))
    }
  }

  if gain_in_cents <= 0 { return none }
  saved = try helped.entry_list().max_by(entry => entry.value.sum(((_, extra)) => extra))
  Advice {
    dish: menu.dishes.key_at(withdrawal.dish),
    after_portions: withdrawal.after_portions,
    saved_item: saved.key,
    extra_portions: saved.value,
    gain_in_cents,
  }
}
