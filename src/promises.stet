// What a cook relies on from one action to the next. The claims on `Evening.apply` restate its
// rules one call at a time, and these say what the rules are for, without looking at them.
//
// The program never calls these functions. Each plays out a story, and is proved to return true.
import ./evening { Action, Evening }
import ./quantity { Amount, Quantity }

fn is_accepted(edit tonight: Evening, action: Action, at: Moment) -> Bool {
  tonight.apply(action, at) catch _ { return false }
  true
}

// **The count on the screen is how many orders will be taken.** One is turned down only at 0, and
// each that's taken lowers the count by exactly one.
pub fn count_is_honored(take tonight: Evening, id: Text, dish: Text, at: Moment) -> Bool {
  require tonight.menu.dishes.has(dish)
  require not tonight.withdrawn.has(dish) and not tonight.tickets.has(id)
  claim result

  shown = tonight.left(dish).portions
  if not is_accepted(edit tonight, :order(id, dish), at) { return shown == 0 }
  shown > 0 and tonight.left(dish).portions == shown - 1
}

// **An order that was keyed in by mistake can be taken back without a trace in the stock.**
pub fn slip_costs_nothing(
  take tonight: Evening,
  id: Text,
  dish: Text,
  item: Text,
  at: Moment,
) -> Bool {
  claim result

  before = tonight.larder.free.of(item)
  if not is_accepted(edit tonight, :order(id, dish), at) { return true }
  is_accepted(edit tonight, :cancel(id), at) and tonight.larder.free.of(item) == before
}

// **Food that's in the pan, on a table or already given back is never counted again,** whatever
// happens before the cancellation. This doesn't suppose that the cook's key was accepted, so it
// would be false if a start of cooking could be wrongly refused.
pub fn used_food_stays_used(
  take tonight: Evening,
  id: Text,
  step: Action,
  later: [Action],
  item: Text,
  at: Moment,
) -> Bool {
  require tonight.tickets.has(id)
  require step == :cook(id) or step == :serve(id) or step == :cancel(id)
  claim result

  if not is_accepted(edit tonight, step, at) and step is :cancel(_) { return true }
  for action in later {
    invariant tonight.tickets.get(id) is some(ticket) and ticket.stage is not :waiting

    _ = is_accepted(edit tonight, action, at)
  }

  before = tonight.larder.free.of(item)
  _ = is_accepted(edit tonight, :cancel(id), at)
  tonight.larder.free.of(item) == before
}

// **Once an order has been cooked, served or canceled, its dish never changes.**
pub fn dish_is_settled(
  take tonight: Evening,
  id: Text,
  step: Action,
  later: [Action],
  at: Moment,
) -> Bool {
  require tonight.tickets.has(id)
  require step == :cook(id) or step == :serve(id) or step == :cancel(id)
  claim result

  dish = copy tonight.tickets[id].dish
  _ = is_accepted(edit tonight, step, at)
  for action in later {
    invariant tonight.tickets.get(id) is some(ticket)
      and ticket.stage is not :waiting
      and ticket.dish == dish

    _ = is_accepted(edit tonight, action, at)
  }

  tonight.tickets[id].dish == dish
}

fn can_bring_more(action: Action, item: Text) -> Bool {
  action is :batch(named) | :ready(named) | :recount(named, _) and named == item
}

// **No more is ever on sale than a recount found,** whatever is canceled afterward, until more is
// made or found.
pub fn recount_is_never_exceeded(
  take tonight: Evening,
  item: Text,
  found: Quantity,
  later: [Action],
  at: Moment,
) -> Bool {
  require not later.any(action => can_bring_more(action, item))
  claim result

  if not is_accepted(edit tonight, :recount(item, found), at) { return true }
  for action in later {
    invariant tonight.larder.there.of(item) <= found.amount

    _ = is_accepted(edit tonight, action, at)
  }

  tonight.larder.free.of(item) <= found.amount
}

// **Wasted food never goes back on sale,** whatever is canceled afterward, until more is made or
// found. This doesn't suppose that the waste was accepted, so it would be false if a real loss
// could be refused.
pub fn waste_stays_lost(
  take tonight: Evening,
  item: Text,
  lost: Amount,
  later: [Action],
  at: Moment,
) -> Bool {
  require tonight.menu.items.has(item) and lost <= tonight.larder.there.of(item)
  require not later.any(action => can_bring_more(action, item))
  claim result

  rest = tonight.larder.there.of(item) - lost
  _ = is_accepted(edit tonight, :waste(item, tonight.menu.quantity(item, lost)), at)
  for action in later {
    invariant tonight.larder.there.of(item) <= rest

    _ = is_accepted(edit tonight, action, at)
  }

  tonight.larder.free.of(item) <= rest
}

// **None of a pot's food can be ordered until a cook says that it's ready,** however late it gets.
pub fn pot_waits_for_the_cook(
  take tonight: Evening,
  item: Text,
  at: Moment,
  later: [(Action, Moment)],
) -> Bool {
  require not later.any(((action, _)) => can_bring_more(action, item))
  claim result

  before = tonight.larder.there.of(item)
  _ = is_accepted(edit tonight, :start(item), at)
  for (action, time) in later {
    invariant tonight.larder.there.of(item) <= before

    _ = is_accepted(edit tonight, action, time)
  }

  tonight.larder.free.of(item) <= before
}

// **No pot adds its food twice, or after it's scrapped.** Whatever happens, each ready and each
// scrap that's accepted has a start of its own.
pub fn each_pot_ends_once(take tonight: Evening, item: Text, actions: [(Action, Moment)]) -> Bool {
  require tonight.stove.due_times(item).is_empty()
  claim result

  var started = 0, ended = 0
  for (action, time) in actions {
    invariant started == ended + tonight.stove.due_times(item).size

    if not is_accepted(edit tonight, action, time) { continue }
    if action == :start(item) { started += 1 }
    if action == :ready(item) or action == :scrap(item) { ended += 1 }
  }

  ended <= started
}

// **A pot comes to the same as a batch that's made at once,** so it uses its ingredients just once.
pub fn pot_matches_batch(take tonight: Evening, made: Text, item: Text, at: Moment) -> Bool {
  require tonight.menu.items.get(made)?.batch?.cooking is not none
  claim result

  var at_once = copy tonight
  if not is_accepted(edit at_once, :batch(made), at) { return true }
  is_accepted(edit tonight, :start(made), at)
    and is_accepted(edit tonight, :ready(made), at)
    and tonight.larder.there.of(item) == at_once.larder.there.of(item)
}
