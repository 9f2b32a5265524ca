// Chooses a dish to withdraw, by forecasting the rest of the evening without each one in turn.
import ./earnings { extra_cents, extra_sold, gain, margin }
import ./forecast { Forecast, Prospect, Withdrawal }
import ./menu { Menu }

pub data WithdrawalAdvice {
  dish: Text,
  // This many can still be sold without costing another dish a portion.
  after_portions: Int,
  saved_item: Text,
  // The dishes that would have run out of that item, and how many more of each will sell.
  extra_portions: List<(Text, Int)>,
  gain_in_cents: i128,
}

// A dish is left on if it needs one of `items_to_start`, since a pot is the better answer.
pub fn best(prospect: Prospect, items_to_start: [Text]) -> WithdrawalAdvice? {
  // **Following the advice saves the item that it names, and earns what it says,** by the forecast.
  claim if result is some(advice) { advice.is_sound(prospect) }
  claim if result is some(advice) { advice.needs_none_of(prospect.menu, items_to_start) }

  unchanged = prospect.predict()
  if unchanged.dishes.all(outcome => outcome.lacked.is_empty()) { return none }

  var options = List<WithdrawalAdvice>()
  for dish, outcome in unchanged.dishes {
    invariant every option in options { option.is_sound(prospect) }
    invariant every option in options { option.needs_none_of(prospect.menu, items_to_start) }

    needs = prospect.menu.dishes.value_at(dish).needs
    if outcome.sold == 0 or items_to_start.any(item => needs.has(item)) { continue }

    // Withdrawing it at once could leave food unsold, so it keeps what the others won't use.
    spare = spare_portions(prospect, dish, unchanged)
    if spare >= outcome.sold { continue }

    withdrawal = Withdrawal { dish, after_portions: spare }
    changed = prospect.predict(withdrawal)
    if weigh(prospect.menu, withdrawal, unchanged, changed) is some(option) { options.push(option) }
  }

  options.min_by(option => -option.gain_in_cents)
}

// How many of a dish can be sold from food that no other dish would use.
fn spare_portions(prospect: Prospect, dish: Int, unchanged: Forecast) -> Int {
  without = prospect.predict(Withdrawal { dish, after_portions: 0 })
  var spare = without.leftovers.limit(prospect.menu.dishes.value_at(dish).needs).portions

  // What a pot leaves over at closing is no help before it comes.
  for position, point in unchanged.low_points {
    left_by_others = without.low_points[position].allows
    if point.dish == dish and point.sold > left_by_others { spare = min(spare, left_by_others) }
  }

  spare
}

// Returns none unless the withdrawal earns more, and saves an item for a dish that makes money.
fn weigh(
  menu: Menu,
  withdrawal: Withdrawal,
  unchanged: Forecast,
  changed: Forecast,
) -> WithdrawalAdvice? {
  proved require unchanged.dishes.size == menu.dishes.size
  claim if result is some(advice) {
    advice.pays_off(menu, unchanged, changed)
      and menu.dishes.position(advice.dish) == withdrawal.dish
      and advice.after_portions == withdrawal.after_portions
  }

  gain_in_cents = extra_cents(menu, unchanged, changed)
  if gain_in_cents <= 0 { return none }

  var helped = Map<Text, List<(Text, Int)>>()
  for dish, before in unchanged.dishes {
    invariant every item, _ in helped {
      0 <= withdrawal.dish < menu.dishes.size
        and menu.dishes.value_at(withdrawal.dish).needs.has(item)
        and any earlier in 0..dish { is_helped(menu, unchanged, changed, earlier, item) }
    }

    extra = changed.dishes[dish].sold - before.sold
    if extra <= 0 or menu.dishes.value_at(dish).earns() <= 0 { continue }
    for scarce in before.lacked {
      if menu.dishes.value_at(withdrawal.dish).needs.has(scarce) {
        helped.get_or_insert(scarce, []).push((menu.dishes.key_at(dish), extra))
      }
    }
  }

  saved = try helped.entry_list().max_by(entry => entry.value.sum(((_, extra)) => extra))
  WithdrawalAdvice {
    dish: menu.dishes.key_at(withdrawal.dish),
    after_portions: withdrawal.after_portions,
    saved_item: saved.key,
    extra_portions: saved.value,
    gain_in_cents,
  }
}

// The rest of this file is the words of the claims above.

pub spec fn WithdrawalAdvice.is_sound(self, prospect: Prospect) -> Bool {
  dish = prospect.menu.dishes.position(@dish) else return false
  @pays_off(
    prospect.menu,
    prospect.predict(),
    prospect.predict(Withdrawal { dish, after_portions: @after_portions }),
  )
}

spec fn WithdrawalAdvice.needs_none_of(self, menu: Menu, items: [Text]) -> Bool {
  menu.dishes.get(@dish) is some(withdrawn)
    and every item in items { not withdrawn.needs.has(item) }
}

spec fn WithdrawalAdvice.pays_off(
  self,
  menu: Menu,
  unchanged: Forecast,
  changed: Forecast,
) -> Bool {
  @gain_in_cents > 0
    and @gain_in_cents == gain(menu, unchanged, changed, menu.dishes.size)
    and menu.dishes.get(@dish) is some(withdrawn)
    and withdrawn.needs.has(@saved_item)
    and any dish in 0..menu.dishes.size { is_helped(menu, unchanged, changed, dish, @saved_item) }
}

// The dish would have run out of the item, now sells more, and makes money.
spec fn is_helped(
  menu: Menu,
  unchanged: Forecast,
  changed: Forecast,
  dish: Int,
  item: Text,
) -> Bool {
  unchanged.dishes.get(dish) is some(before)
    and before.lacked.has(item)
    and extra_sold(unchanged, changed, dish) > 0
    and margin(menu, dish) > 0
}
