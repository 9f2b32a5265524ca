// The recipes, and what they cost.
//
// Each recipe is flattened as it's added, into what it takes from stock. A *part* is cooked to
// order, so it's replaced by its own needs. A *batch* is made ahead and has stock of its own, so
// flattening stops there, and serving it can't reach its ingredients.
//
// A recipe can use only what was added before it, which rules out cycles.
import ./quantity { Amount, Measure, Quantity }
import ./stock { Need, Needs, Stock }

pub type Money = Decimal(2)
pub type Price = Money where it >= 0

pub data Batch { needs: Needs, makes: Need }

// Something that's kept in stock. It's bought if it has no `batch`.
pub data Item { measure: Measure, cost_per_unit: F64, batch: Batch? = none }

pub data Dish { needs: Needs, price: Price, cost: Price }

pub fn Dish.earns(self) -> Money { @price - @cost }

pub type Menu {
  pub readonly items: Map<Text, Item> = Map(),
  pub readonly dishes: Map<Text, Dish> = Map(),
  pub readonly opening_stock: Stock = Stock { amounts: Map() },
  parts: Map<Text, Needs> = Map(),
}

// The needs of a recipe whose lines are still being added.
pub type Recipe { needs: Map<Text, Need> }

pub data Mistake { message: Text }

pub fn Menu.new() -> Menu { Menu {} }

pub fn Recipe.new() -> Recipe { Recipe { needs: Map() } }

pub fn Menu.quantity(self, item: Str, amount: Amount) -> Quantity {
  Quantity { amount, measure: @items[item].measure }
}

pub fn Recipe.add_line(edit self, menu: Menu, name: Str, used: Quantity) {
  if menu.parts.get(name) is some(part_needs) {
    servings = positive(name, amount_in(name, used, :pieces))
    for item, need in part_needs { @add_need(item, scaled(item, need, servings)) }
  } else {
    item = menu.items.get(name)
      else fail Mistake { message: "there's no ingredient, batch or part called {name} above this" }
    @add_need(name, positive(name, amount_in(name, used, item.measure)))
  }
}

// An item may be reached through several parts, and then its needs add up.
fn Recipe.add_need(edit self, item: Str, need: Need) {
  earlier: Amount = @needs.get(item) else 0
  @needs[item] = earlier.checked_add(need) else fail too_much(item)
}

// Rounding here would make a count wrong, so a product that isn't exact is refused.
fn scaled(item: Str, need: Need, servings: Need) -> Need {
  product = need.mul(servings, :up) else fail too_much(item)
  if need.mul(servings, :down) != product {
    fail Mistake { message: "this share of {item} needs more than three decimal places" }
  }

  product
}

fn too_much(item: Str) -> Mistake { Mistake { message: "that's too much {item} to count" } }

fn amount_in(name: Str, given: Quantity, measure: Measure) -> Amount {
  if given.measure != measure {
    fail Mistake { message: "{name} is measured {measure.described}" }
  }

  given.amount
}

fn positive(name: Str, amount: Amount) -> Need {
  Need.of(amount) else fail Mistake { message: "this amount of {name} can't be 0" }
}

fn Recipe.finished(self, name: Str) -> Needs {
  if @needs.size == 0 { fail Mistake { message: "{name} has no ingredients" } }
  @needs
}

fn Menu.check_unused(self, name: Str) {
  if @items.has(name) or @parts.has(name) or @dishes.has(name) {
    fail Mistake { message: "there's already something called {name}" }
  }
}

fn Menu.cost_of(self, needs: Needs) -> F64 {
  needs.map((item, need) => F64(need) * @items[item].cost_per_unit).sum()
}

pub fn Menu.add_ingredient(edit self, name: Str, have: Quantity, price: Price, pack: Quantity) {
  @check_unused(name)
  pack_size = positive(name, amount_in(name, pack, have.measure))
  @items[name] = Item { measure: have.measure, cost_per_unit: F64(price) / F64(pack_size) }
  @opening_stock.amounts[name] = have.amount
}

// What's on hand was made before the evening began, so it takes nothing from the opening stock.
pub fn Menu.add_batch(edit self, name: Str, have: Quantity, size: Quantity, recipe: Recipe) {
  @check_unused(name)
  needs = recipe.finished(name)
  makes = positive(name, amount_in(name, size, have.measure))
  cost_per_unit = @cost_of(needs) / F64(makes)
  @items[name] = Item { measure: have.measure, cost_per_unit, batch: Batch { needs, makes } }
  @opening_stock.amounts[name] = have.amount
}

pub fn Menu.add_part(edit self, name: Str, recipe: Recipe) {
  @check_unused(name)
  @parts[name] = recipe.finished(name)
}

pub fn Menu.add_dish(edit self, name: Str, price: Price, recipe: Recipe) {
  @check_unused(name)
  needs = recipe.finished(name)
  cost = Money.from_float(@cost_of(needs), :half_even)
    else fail Mistake { message: "the cost of {name} is too large to count" }
  @dishes[name] = Dish { needs, price, cost }
}
