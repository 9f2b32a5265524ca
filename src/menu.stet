// The recipes, and what they cost.
//
// Each recipe is flattened as it's added, into what it takes from stock. A *part* is cooked to
// order, so it's replaced by its own needs. A *batch* is made ahead and has stock of its own, so
// flattening stops there, and serving it can't reach its ingredients.
//
// A recipe can use only what was added before it, which rules out cycles.
import ./quantity { Amount, Measure, Quantity }
import ./stock { Need, Needs, Stock, needed }

pub type Money = Decimal(2)
pub type Price = Money where it >= 0

pub type Minutes = Int where 1 <= it <= 1440

// How long a pot of a batch takes, and what its ingredients cost.
pub data Cooking { time: Duration, cost: Price }

// Only a batch with `cooking` can be started as a pot.
pub data Batch { needs: Needs, makes: Need, cooking: Cooking? = none }

// Something that's kept in stock. It's bought if it has no `batch`.
pub data Item { measure: Measure, cost_per_unit: F64, batch: Batch? = none }

pub data Dish { needs: Needs, price: Price, cost: Price }

pub fn Dish.earns(self) -> Money { @price - @cost }

pub type Menu {
  pub readonly items: Map<Text, Item> = Map(),
  pub readonly dishes: Map<Text, Dish> = Map(),
  pub readonly opening_stock: Stock = Stock { amounts: Map() },
  parts: Map<Text, Needs> = Map(),
}
  // What's kept in stock is never also a part, so flattening can't go through a batch.
  claim every name, _ in @parts { not @items.has(name) }

// The needs of a recipe whose lines are still being added.
pub type Recipe { needs: Map<Text, Need> }

pub data Mistake { message: Text }

pub fn Menu.new() -> Menu { Menu {} }

pub fn Recipe.new() -> Recipe {
  claim result.needs.is_empty()

  Recipe { needs: Map() }
}

pub fn Menu.quantity(self, item: Str, amount: Amount) -> Quantity {
  Quantity { amount, measure: @items[item].measure }
}

// In thousandths of the item's unit.
spec fn Recipe.takes(self, item: Text) -> Int { (@needs.get(item) else 0).units }

// How much of an item one line of a recipe calls for. It's in millionths, since a part's need and
// its servings each have three decimal places, and so nothing here is rounded.
spec fn Menu.called_for(self, name: Text, used: Quantity, item: Text) -> Int {
  if @parts.get(name) is some(part_needs) {
    needed(part_needs, item).units * used.amount.units
  } else if item == name {
    1000 * used.amount.units
  } else {
    0
  }
}

// The name is known, the amount is in its unit and above 0, and every total can be counted exactly.
spec fn Recipe.can_take(self, menu: Menu, name: Text, used: Quantity) -> Bool {
  measure = if menu.parts.has(name) { some(Measure.pieces) } else { menu.items.get(name)?.measure }
  measure == some(used.measure) and used.amount > 0 and every item: Text {
    millionths = menu.called_for(name, used, item)
    millionths % 1000 == 0 and @takes(item) + millionths / 1000 <= Int.max_value()
  }
}

pub fn Recipe.add_line(edit self, menu: Menu, name: Str, used: Quantity) {
  // **A line adds exactly what it calls for.** A part adds its share of each of its own needs. An
  // ingredient or a batch adds only itself, so a batch's ingredients are never reached through it.
  claim if succeeds {
    every item: Text {
      1000 * @takes(item) == 1000 * (old self).takes(item) + menu.called_for(name, used, item)
    }
  }

  claim if (old self).can_take(menu, name, used) { succeeds }

  if menu.parts.get(name) is some(part_needs) {
    servings = positive(name, amount_in(name, used, :pieces))
    for item, need in part_needs { @add_need(item, scaled(item, need, servings)) }
  } else {
    item = menu.items.get(name)
      else fail Mistake { message: "there's no ingredient, batch or part called {name} above this" }
    @add_need(name, positive(name, amount_in(name, used, item.measure)))
  }
}

// An item may be reached through several parts, and then its needs add up.
fn Recipe.add_need(edit self, item: Str, need: Need) {
  earlier: Amount = @needs.get(item) else 0
  @needs[item] = earlier.checked_add(need) else fail too_much(item)
}

// Rounding here would make a count wrong, so a product that isn't exact is refused.
fn scaled(item: Str, need: Need, servings: Need) -> Need {
  spec exact = need.units * servings.units
  claim if succeeds { 1000 * result.units == exact }
  claim succeeds == (exact % 1000 == 0 and exact / 1000 <= Int.max_value())

  product = need.mul(servings, :up) else fail too_much(item)
  if need.mul(servings, :down) != product {
    fail Mistake { message: "this share of {item} needs more than three decimal places" }
  }

  product
}

fn too_much(item: Str) -> Mistake { Mistake { message: "that's too much {item} to count" } }

fn amount_in(name: Str, given: Quantity, measure: Measure) -> Amount {
  if given.measure != measure {
    fail Mistake { message: "{name} is measured {measure.described}" }
  }

  given.amount
}

fn positive(name: Str, amount: Amount) -> Need {
  Need.of(amount) else fail Mistake { message: "this amount of {name} can't be 0" }
}

fn Recipe.finished(self, name: Str) -> Needs {
  if @needs.size == 0 { fail Mistake { message: "{name} has no ingredients" } }
  @needs
}

fn Menu.check_unused(self, name: Str) {
  if @items.has(name) or @parts.has(name) or @dishes.has(name) {
    fail Mistake { message: "there's already something called {name}" }
  }
}

fn Menu.cost_of(self, needs: Needs) -> F64 {
  needs.map((item, need) => F64(need) * @items[item].cost_per_unit).sum()
}

fn Menu.rounded_cost(self, name: Str, needs: Needs) -> Price {
  Money.from_float(@cost_of(needs), :half_even)
    else fail Mistake { message: "the cost of {name} is too large to count" }
}

// **An entry never changes another,** so a recipe keeps the needs that it was flattened into.
spec fn Menu.only_adds(self, earlier: Menu, name: Text) -> Bool {
  not (earlier.items.has(name) or earlier.parts.has(name) or earlier.dishes.has(name))
    and every other: Text {
      other == name
        or (identical(@items.get(other), earlier.items.get(other))
          and identical(@parts.get(other), earlier.parts.get(other))
          and identical(@dishes.get(other), earlier.dishes.get(other))
          and @opening_stock.of(other) == earlier.opening_stock.of(other))
    }
}

pub fn Menu.add_ingredient(edit self, name: Str, have: Quantity, price: Price, pack: Quantity) {
  claim if succeeds {
    @only_adds(old self, name) and @opening_stock.of(name) == have.amount
  }

  claim if succeeds { @items.get(name) is some(item) and item.batch is none }

  @check_unused(name)
  pack_size = positive(name, amount_in(name, pack, have.measure))
  @items[name] = Item { measure: have.measure, cost_per_unit: F64(price) / F64(pack_size) }
  @opening_stock.amounts[name] = have.amount
}

// What's on hand was made before the evening began, so it takes nothing from the opening stock.
pub fn Menu.add_batch(
  edit self,
  name: Str,
  have: Quantity,
  size: Quantity,
  recipe: Recipe,
  takes: Minutes? = none,
) {
  claim if succeeds {
    @only_adds(old self, name) and @opening_stock.of(name) == have.amount
  }

  claim if succeeds {
    @items.get(name)?.batch is some(batch)
      and identical(batch.needs, recipe.needs)
      and batch.makes == size.amount
      and batch.cooking?.time == takes.map(minutes => 1m * minutes)
  }

  @check_unused(name)
  needs = recipe.finished(name)
  makes = positive(name, amount_in(name, size, have.measure))
  cost_per_unit = @cost_of(needs) / F64(makes)
  cooking = takes.map(minutes => Cooking { time: 1m * minutes, cost: @rounded_cost(name, needs) })
  batch = Batch { needs, makes, cooking }
  @items[name] = Item { measure: have.measure, cost_per_unit, batch }
  @opening_stock.amounts[name] = have.amount
}

pub fn Menu.add_part(edit self, name: Str, recipe: Recipe) {
  claim if succeeds {
    @only_adds(old self, name) and identical(@parts[name], recipe.needs)
  }

  @check_unused(name)
  @parts[name] = recipe.finished(name)
}

pub fn Menu.add_dish(edit self, name: Str, price: Price, recipe: Recipe) {
  claim if succeeds {
    @only_adds(old self, name) and identical(@dishes[name].needs, recipe.needs)
  }

  claim if succeeds { @dishes[name].price == price }

  @check_unused(name)
  needs = recipe.finished(name)
  @dishes[name] = Dish { needs, price, cost: @rounded_cost(name, needs) }
}
