// Which waiting orders are short once food has been lost, and what a short one can be changed to.
part of evening

// The positions of the waiting orders that can't be made whole, once those that were taken earlier
// have set their food aside. A short order sets nothing aside.
pub fn Evening.short_orders(self) -> Set<Int> {
  // **The other waiting orders can all be made together.**
  claim every item: Text {
    @set_aside(result, @tickets.size, item) <= @larder.there.of(item).units
  }

  // **An order is short only if it's waiting, and what the earlier ones leave won't make it.**
  claim every position in result { @is_crowded_out(result, position) }

  if @larder.held.amounts.all((item, _) => @larder.shortfall(item) == 0) {
    prove every item: Text {
      @set_aside(Set(), @tickets.size, item) == @larder.held.of(item).units
    } by {
      all_set_aside(self, @tickets.size, item)
    }

    return Set()
  }

  var rest = copy @larder.there, short = Set<Int>()
  for position in 0..@tickets.size {
    invariant every earlier in short { earlier < position and @is_crowded_out(short, earlier) }
    invariant every item: Text {
      rest.of(item).units == @larder.there.of(item).units - @set_aside(short, position, item)
    }

    ticket = @tickets.value_at(position)
    if ticket.stage is not :waiting { continue }
    rest.remove(@menu.dishes[ticket.dish].needs) catch _ {
      prove @is_crowded_out(short, position)
      spec before = short
      _ = short.add(position)

      // Marking this order doesn't change what the earlier ones set aside.
      prove every count in 0..=position {
        every item: Text {
          @set_aside(short, count, item) == @set_aside(before, count, item)
        }
      } by {
        same_marks(self, short, before, count, item)
      }
    }
  }

  short
}

// A short order holds food that isn't there, so its new needs have to fit in what the orders that
// aren't short leave.
fn Evening.check_fits_if_short(self, position: Int, needs: Needs) {
  proved require 0 <= position < @tickets.size
  spec has_enough = @holds_enough(@tickets.value_at(position), needs)
  claim if succeeds and has_enough { @larder.there.covers(needs, 1) }
  claim if @short_orders() returns short {
    if has_enough {
      succeeds == (not short.has(position) or @fits_beside(short, needs))
    }
  }

  if needs.all((item, _) => @larder.shortfall(item) == 0) {
    prove every short: Set<Int> {
      if short.has(position) and has_enough { @fits_beside(short, needs) }
    } by {
      fits_without_shortfall(self, short, position, needs)
    }

    return
  }

  short = @short_orders()
  if not short.has(position) { return }
  for item, need in needs {
    if need > @left_over(short, item) { fail Refusal.stock(:not_enough(item)) }
  }
}

// What's in the kitchen of an item, once the waiting orders that aren't short have set theirs
// aside.
fn Evening.left_over(self, short: Set<Int>, item: Str) -> Amount {
  claim result.units == @larder.there.of(item).units - @set_aside(short, @tickets.size, item)

  var rest = @larder.there.of(item)
  for position in 0..@tickets.size {
    invariant rest.units == @larder.there.of(item).units - @set_aside(short, position, item)

    ticket = @tickets.value_at(position)
    if ticket.stage is not :waiting or short.has(position) { continue }
    if @menu.dishes[ticket.dish].needs.get(item) is some(need) { rest -= need }
  }

  rest
}

// The rest of this file is the words of the claims above, and the steps of their proofs.

// How much of an item the first `count` orders hold, apart from the short ones.
spec fn Evening.set_aside(self, short: Set<Int>, count: Int, item: Text) -> Int {
  claim every position in 0..min(count, @tickets.size) {
    short.has(position) or holds(@menu, @tickets.value_at(position), item) <= result
  }

  range_list(0, count).sum(position => {
    if short.has(position) or position < 0 or position >= @tickets.size { return 0 }
    holds(@menu, @tickets.value_at(position), item)
  })
}

spec fn Evening.is_crowded_out(self, short: Set<Int>, position: Int) -> Bool {
  0 <= position < @tickets.size and any item: Text {
    holds(@menu, @tickets.value_at(position), item) + @set_aside(short, position, item)
      > @larder.there.of(item).units
  }
}

// The needs can be met along with those of all the waiting orders that aren't short.
spec fn Evening.fits_beside(self, short: Set<Int>, needs: Needs) -> Bool {
  every item, need in needs {
    need.units + @set_aside(short, @tickets.size, item) <= @larder.there.of(item).units
  }
}

proof fn same_marks(tonight: Evening, one: Set<Int>, other: Set<Int>, count: Int, item: Text) {
  require count >= 0, every position in 0..count { one.has(position) == other.has(position) }
  claim tonight.set_aside(one, count, item) == tonight.set_aside(other, count, item)

  if count > 0 { same_marks(tonight, one, other, count - 1, item) }
}

proof fn all_set_aside(tonight: Evening, count: Int, item: Text) {
  require 0 <= count <= tonight.tickets.size
  claim tonight.set_aside(Set(), count, item)
    == tonight.tickets.values()[..count].sum(ticket => holds(tonight.menu, ticket, item))

  if count > 0 { all_set_aside(tonight, count - 1, item) }
}

proof fn short_order_sets_nothing_aside(
  tonight: Evening,
  short: Set<Int>,
  position: Int,
  count: Int,
  item: Text,
) {
  require 0 <= count <= tonight.tickets.size, 0 <= position < tonight.tickets.size

  spec own = holds(tonight.menu, tonight.tickets.value_at(position), item)
  spec left_out = if position < count and short.has(position) { own } else { 0 }
  claim tonight.set_aside(short, count, item) + left_out <= tonight.set_aside(Set(), count, item)

  if count > 0 {
    short_order_sets_nothing_aside(tonight, short, position, count - 1, item)
  }
}

proof fn fits_without_shortfall(tonight: Evening, short: Set<Int>, position: Int, needs: Needs) {
  require 0 <= position < tonight.tickets.size
  require every item, _ in needs {
    tonight.larder.held.of(item) <= tonight.larder.there.of(item)
  }

  spec ticket = tonight.tickets.value_at(position)
  claim if short.has(position) and tonight.holds_enough(ticket, needs) {
    tonight.fits_beside(short, needs)
  }

  if not short.has(position) { return }
  prove every item, _ in needs {
    tonight.set_aside(short, tonight.tickets.size, item) + holds(tonight.menu, ticket, item)
      <= tonight.larder.held.of(item).units
  } by {
    short_order_sets_nothing_aside(tonight, short, position, tonight.tickets.size, item)
    all_set_aside(tonight, tonight.tickets.size, item)
  }
}
