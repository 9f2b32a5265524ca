// An amount of each item, and how many times that lets a recipe be made. The larder keeps three of
// these in step.
import ./quantity { Amount }

pub type Need = Amount where it > 0

// All that one portion or one batch takes from stock, by the item's name.
pub type Needs = Map<Text, Need> where it.size > 0

pub data Stock { amounts: Map<Text, Amount> }

// The scarcest item of a recipe, and how many times it lets the recipe be made.
pub data Limit { item: Text, portions: Int }

pub type Problem = not_enough(item: Text) | too_much(item: Text)

pub spec fn needed(needs: Needs, item: Text) -> Amount { needs.get(item) else 0 }

pub fn Stock.of(self, item: Str) -> Amount {
  // The other claims read the stock through this, so it can't be left to agree with itself.
  claim if @amounts.has(item) { result == @amounts[item] } else { result == 0 }

  @amounts.get(item) else 0
}

pub spec fn Stock.covers(self, needs: Needs, portions: Int) -> Bool {
  every item, need in needs { need.units * portions <= @of(item).units }
}

pub fn Stock.allows(self, item: Str, need: Need) -> Int { @of(item).units / need.units }

pub fn Stock.limit(self, needs: Needs) -> Limit {
  // **The count is right.** That many can be made, and the item that's named rules out one more.
  claim result.portions >= 0 and @covers(needs, result.portions)
  claim needs.has(result.item)
  claim needed(needs, result.item).units * (result.portions + 1) > @of(result.item).units

  var scarcest: Limit? = none
  for item, need in needs {
    portions = @allows(item, need)
    if scarcest is some(known) and known.portions <= portions { continue }
    scarcest = Limit { item, portions }
  }

  scarcest else panic("a recipe needs at least one item")
}

// Takes all of the needs, or nothing.
pub fn Stock.remove(edit self, needs: Needs) {
  claim succeeds == (old self).covers(needs, 1)
  claim if fails { identical(self, old self) }
  claim if succeeds {
    every item: Text { @of(item) == (old self).of(item) - needed(needs, item) }
  }

  for item, need in needs {
    if @of(item) < need { fail Problem.not_enough(item) }
  }

  for item, need in needs { @amounts[item] = @of(item) - need }
}

pub spec fn Stock.has_room_for(self, needs: Needs) -> Bool {
  every item, need in needs { @of(item).units + need.units <= Int.max_value() }
}

// Adds all of the needs, or nothing.
pub fn Stock.add(edit self, needs: Needs) {
  claim succeeds == (old self).has_room_for(needs)
  claim if fails { identical(self, old self) }
  claim if succeeds {
    every item: Text { @of(item) == (old self).of(item) + needed(needs, item) }
  }

  for item, need in needs {
    if @of(item).checked_add(need) is none { fail Problem.too_much(item) }
  }

  for item, need in needs { @amounts[item] = @of(item) + need }
}
