// The food that hasn't been used yet, and how much of it waiting orders hold.
//
// They can hold more than is there, since food can be lost after it was promised.
import ./menu { Batch }
import ./quantity { Amount }
import ./stock { Need, Needs, Stock, needed }

pub type Larder {
  // All that's in the kitchen, including what's held.
  pub readonly there: Stock,
  pub readonly held: Stock,
  pub readonly free: Stock,
}
  // **What's free is what's there less what's held,** or 0 if that's negative.
  claim every item: Text {
    @free.of(item).units == max(@there.of(item).units - @held.of(item).units, 0)
  }

pub fn Larder.new(opening: Stock) -> Larder {
  Larder { there: opening, held: Stock { amounts: Map() }, free: opening }
}

// How much more of an item waiting orders need than is there.
pub fn Larder.shortfall(self, item: Str) -> Amount {
  claim result.units == max(@held.of(item).units - @there.of(item).units, 0)

  excess(@held.of(item), @there.of(item))
}

// Holds all of the needs, or nothing.
pub fn Larder.hold(edit self, needs: Needs) {
  claim succeeds == (old @free).covers(needs, 1)
  claim if fails { identical(self, old self) }
  claim identical(@there, old @there)
  claim if succeeds {
    every item: Text { @held.of(item) == (old @held).of(item) + needed(needs, item) }
  }

  @free.remove(needs)
  @held.add(needs)
}

// Lets go of needs that were held.
pub fn Larder.release(edit self, needs: Needs) {
  proved require @held.covers(needs, 1)
  claim every item: Text { @there.of(item) == (old @there).of(item) }
  claim every item: Text { @held.of(item) == (old @held).of(item) - needed(needs, item) }

  for item, need in needs { @set(item, @there.of(item), @held.of(item) - need) }
}

// Holds `wanted` in place of `given_up`, which counts toward it along with what's free.
pub fn Larder.exchange(edit self, given_up: Needs, wanted: Needs) {
  proved require @held.covers(given_up, 1)
  claim succeeds == every item, need in wanted {
    need.units <= needed(given_up, item).units + (old @free).of(item).units
  }

  claim if fails { identical(self, old self) }
  claim every item: Text { @there.of(item) == (old @there).of(item) }
  claim if succeeds {
    every item: Text {
      @held.of(item) == (old @held).of(item) - needed(given_up, item) + needed(wanted, item)
    }
  }

  for item, need in wanted {
    extra = excess(need, given_up.get(item) else 0)
    if extra > @free.of(item) { fail stock.Problem.not_enough(item) }
  }

  @release(given_up)
  for item, need in wanted { @set(item, @there.of(item), @held.of(item) + need) }
}

// Cooks with needs that were held. Of an item that's short, it uses what there is.
pub fn Larder.use_up(edit self, needs: Needs) {
  proved require @held.covers(needs, 1)
  claim every item: Text { @held.of(item) == (old @held).of(item) - needed(needs, item) }
  claim every item: Text {
    @there.of(item).units == max((old @there).of(item).units - needed(needs, item).units, 0)
  }

  for item, need in needs {
    @set(item, excess(@there.of(item), need), @held.of(item) - need)
  }
}

// Uses all of the needs, which have to be free, or nothing.
pub fn Larder.use_free(edit self, needs: Needs) {
  claim succeeds == (old @free).covers(needs, 1)
  claim if fails { identical(self, old self) }
  claim every item: Text { @held.of(item) == (old @held).of(item) }
  claim if succeeds {
    every item: Text {
      @there.of(item) == (old @there).of(item) - needed(needs, item)
    }
  }

  @hold(needs)
  @use_up(needs)
}

pub fn Larder.add(edit self, item: Str, amount: Need) {
  @set_there(item, @there.of(item).checked_add(amount) else fail stock.Problem.too_much(item))
}

// Uses the batch's needs, which have to be free, and adds what it makes.
pub fn Larder.make(edit self, made: Str, batch: Batch) {
  spec has_room = (old @there).of(made).units + batch.makes.units <= Int.max_value()
  claim succeeds == (has_room and (old @free).covers(batch.needs, 1))
  claim if fails { identical(self, old self) }
  claim every item: Text { @held.of(item) == (old @held).of(item) }
  claim if succeeds {
    every item: Text {
      added = if item == made { batch.makes.units } else { 0 }
      @there.of(item).units == (old @there).of(item).units - needed(batch.needs, item).units + added
    }
  }

  if @there.of(made).checked_add(batch.makes) is none { fail stock.Problem.too_much(made) }
  @use_free(batch.needs)
  @set_there(made, @there.of(made) + batch.makes)
}

pub fn Larder.set_there(edit self, item: Str, amount: Amount) { @set(item, amount, @held.of(item)) }

fn Larder.set(edit self, item: Str, there: Amount, held: Amount) {
  @there.amounts[item] = there
  @held.amounts[item] = held
  @free.amounts[item] = excess(there, held)
}

fn excess(amount: Amount, over: Amount) -> Amount {
  if amount > over { amount - over } else { 0 }
}
