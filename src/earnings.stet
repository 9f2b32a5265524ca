// How much more the dishes earn in one forecast than in another. Both suggestions go by this.
import ./forecast { Forecast }
import ./menu { Menu }

pub fn extra_cents(menu: Menu, unchanged: Forecast, changed: Forecast) -> i128 {
  claim result == gain(menu, unchanged, changed, menu.dishes.size)

  var cents = i128(0)
  for dish in 0..menu.dishes.size {
    invariant cents == gain(menu, unchanged, changed, dish)

    extra = changed.dishes[dish].sold - unchanged.dishes[dish].sold
    cents += i128(extra) * i128(menu.dishes.value_at(dish).earns().units)
  }

  cents
}

// The rest of this file is the words of the claims about earnings.

// How many more cents the first `count` dishes earn in the changed forecast.
pub spec fn gain(menu: Menu, unchanged: Forecast, changed: Forecast, count: Int) -> Int {
  range_list(0, count).sum(dish => extra_sold(unchanged, changed, dish) * margin(menu, dish))
}

pub spec fn extra_sold(unchanged: Forecast, changed: Forecast, dish: Int) -> Int {
  (changed.dishes.get(dish)?.sold else 0) - (unchanged.dishes.get(dish)?.sold else 0)
}

pub spec fn margin(menu: Menu, dish: Int) -> Int {
  if dish < 0 or dish >= menu.dishes.size { return 0 }
  menu.dishes.value_at(dish).price.units - menu.dishes.value_at(dish).cost.units
}
