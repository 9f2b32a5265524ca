// One evening's service: the stock, the orders, the pots, and the rules by which they change.
part short_orders

import ./availability { Availability, Offer }
import ./larder { Larder }
import ./menu { Batch, Menu }
import ./quantity { Amount, Measure, Quantity }
import ./stock { Limit, Needs, needed }
import ./stove { Stove }

pub type Stage = waiting | cooking | served | canceled

// An order for one portion.
pub data Ticket { dish: Text, ordered_at: Moment, stage: Stage }

pub type Action =
  | order(id: Text, dish: Text)
  // Makes a waiting order one for another dish.
  | change(id: Text, dish: Text)
  | cook(id: Text)
  | serve(id: Text)
  | cancel(id: Text)
  | withdraw(dish: Text)
  | restore(dish: Text)
  | batch(item: Text)
  // These make a batch in two steps, as a pot.
  | start(item: Text)
  | ready(item: Text)
  | scrap(item: Text)
  | waste(item: Text, Quantity)
  // Says how much is really in the kitchen, including what waiting orders hold.
  | recount(item: Text, Quantity)

pub type Refusal =
  | unknown_dish(Text)
  | unknown_order(Text)
  | unknown_item(Text)
  | not_a_batch(item: Text)
  | no_cooking_time(item: Text)
  | no_pot(item: Text)
  | wrong_measure(item: Text, Measure)
  | id_taken(Text)
  | withdrawn(dish: Text)
  | already(id: Text, Stage)
  | same_dish(id: Text, dish: Text)
  | more_than_there(item: Text, there: Quantity)
  | stock(stock.Problem)

pub fn Refusal.message(self) -> Text {
  match self {
    :unknown_dish(dish) => "there's no dish called {dish}"
    :unknown_order(id) => "there's no order {id}"
    :unknown_item(item) => "there's no ingredient or batch called {item}"
    :not_a_batch(item) => "there's no batch recipe for {item}"
    :no_cooking_time(item) => "{item} has no cooking time"
    :no_pot(item) => "no pot of {item} is under way"
    :wrong_measure(item, measure) => "{item} is measured {measure.described}"
    :id_taken(id) => "there's already an order {id}"
    :withdrawn(dish) => "{dish} is withdrawn"
    :already(id, stage) => "order {id} is already {stage.name}"
    :same_dish(id, dish) => "order {id} is already for {dish}"
    :more_than_there(item, there) => "not enough {item}: only {there.written()} in the kitchen"
    :stock(:not_enough(item)) => "not enough {item}"
    :stock(:too_much(item)) => "that's too much {item} to count"
  }
}

pub type Evening {
  pub readonly menu: Frozen<Menu>,
  pub readonly larder: Larder,
  pub readonly tickets: Map<Text, Ticket> = Map(),
  pub readonly withdrawn: Set<Text> = Set(),
  pub readonly stove: Stove = Stove(),
  pub readonly availability: Availability,
}
  claim every _, ticket in @tickets { @menu.dishes.has(ticket.dish) }

  // **What's held is exactly what the waiting orders need.**
  claim every item: Text {
    @larder.held.of(item).units == @tickets.values().sum(ticket => holds(@menu, ticket, item))
  }

pub fn Evening.new(take menu: Frozen<Menu>) -> Evening {
  claim identical(result.menu, menu) and identical(result.larder.there, menu.opening_stock)
  claim result.tickets.is_empty() and result.withdrawn.is_empty() and result.stove.pots.is_empty()

  Evening { larder: Larder(menu.opening_stock), availability: Availability(menu), menu }
}

pub fn Evening.left(self, dish: Str) -> Limit {
  require @menu.dishes.has(dish)
  claim @larder.free.covers(@menu.dishes[dish].needs, result.portions)
  claim not @larder.free.covers(@menu.dishes[dish].needs, result.portions + 1)

  @larder.free.limit(@menu.dishes[dish].needs)
}

pub fn Evening.free(self, item: Str) -> Quantity { @menu.quantity(item, @larder.free.of(item)) }

pub fn Evening.there(self, item: Str) -> Quantity { @menu.quantity(item, @larder.there.of(item)) }

// This is the only way in which an evening changes.
pub fn Evening.apply(edit self, action: Action, at: Moment) {
  // **A refusal changes nothing.**
  claim if fails { identical(self, old self) }
  claim identical(@menu, old @menu)

  // **What's in the kitchen moves only as the action says.**
  claim if succeeds {
    every item: Text {
      @larder.there.of(item).units
        == (old @larder).there.of(item).units + (old self).effect(action, item)
    }
  }

  // **An order is taken exactly when it can be made.**
  claim if action is :order(id, dish) {
    succeeds
      == (@menu.dishes.has(dish)
        and not (old @tickets).has(id)
        and not (old @withdrawn).has(dish)
        and (old @larder).free.covers(@menu.dishes[dish].needs, 1))
  }

  // **An order is changed exactly when it's waiting, and there's enough for another dish.** Food
  // that a short order holds counts only if it's really there.
  claim if action is :change(id, dish) {
    if (old self).short_orders() returns short {
      succeeds == (old self).can_change(id, dish, short)
    }
  }

  // **A changed order holds one portion of its new dish,** and none of its old one.
  claim if succeeds and action is :change(id, dish) { @holds_instead(old self, id, dish) }

  // **A change never promises food that isn't in the kitchen, or adds to a shortfall.**
  claim if succeeds and action is :change(_, dish) { @has_real_food(old self, dish) }

  // **A batch is made exactly when its ingredients are free,** unless it would overflow.
  claim if action is :batch(item) and @menu.items.get(item)?.batch is some(batch) {
    if (old @larder).there.of(item).units + batch.makes.units <= Int.max_value() {
      succeeds == (old @larder).free.covers(batch.needs, 1)
    }
  }

  claim if action is :batch(item) and @menu.items.get(item)?.batch is none { fails }

  // **A pot is started exactly when its batch has a cooking time, and its ingredients are free.**
  claim if action is :start(item) {
    succeeds
      == (@menu.items.get(item)?.batch is some(batch)
        and batch.cooking is not none
        and (old @larder).free.covers(batch.needs, 1))
  }

  // **A pot is ended exactly when there is one,** due or not, unless its food would overflow.
  claim if action is :scrap(item) { succeeds == not (old @stove).due_times(item).is_empty() }
  claim if action is :ready(item) {
    succeeds
      == (not (old @stove).due_times(item).is_empty()
        and @menu.items.get(item)?.batch is some(batch)
        and (old @larder).there.of(item).units + batch.makes.units <= Int.max_value())
  }

  // **A start adds one pot, and a ready or a scrap ends the first.** Nothing else touches them.
  claim if succeeds {
    every item: Text {
      (before, after) = ((old @stove).due_times(item), @stove.due_times(item))
      match action {
        :start(named) if named == item => @menu.items.get(item)?.batch?.cooking is some(cooking)
          and is_permutation(after, before + [at + cooking.time])
        :ready(named) | :scrap(named) if named == item => before.size > 0 and after == before[1..]
        else => after == before
      }
    }
  }

  // **Cooking and serving are accepted exactly when it's their turn,** whatever is in stock.
  claim if action is :cook(id) { succeeds == ((old self).stage_of(id) is some(:waiting)) }
  claim if action is :serve(id) {
    succeeds == ((old self).stage_of(id) is some(:waiting | :cooking))
  }

  // **Any order can be canceled once.**
  claim if action is :cancel(id) {
    succeeds == ((old self).stage_of(id) is some(:waiting | :cooking | :served))
  }

  // **Waste and recounts are accepted exactly when they fit the item,** and the waste was there.
  claim if action is :waste(item, lost) {
    succeeds == (@is_measured(item, lost.measure) and lost.amount <= (old @larder).there.of(item))
  }

  claim if action is :recount(item, found) { succeeds == @is_measured(item, found.measure) }

  // **Nothing comes back twice, or after cooking has begun.** A ticket never goes back to
  // waiting, and keeps its dish unless it's changed while it waits.
  claim every id, ticket in old @tickets {
    is_changed = ticket.stage is :waiting and action is :change(named, _) and named == id
    (is_changed or @tickets.get(id)?.dish == some(ticket.dish))
      and (ticket.stage is :waiting or @stage_of(id) != some(:waiting))
  }

  claim if succeeds {
    match action {
      :order(id, dish) => @tickets.get(id) == some(Ticket { dish, ordered_at: at, stage: :waiting })
      :change(id, dish) => @tickets.get(id) == some(Ticket { ..(old @tickets)[id], dish })
      :cook(id) => @stage_of(id) == some(:cooking)
      :serve(id) => @stage_of(id) == some(:served)
      :cancel(id) => @stage_of(id) == some(:canceled)
      else => true
    }
  }

  // **A ticket changes only by an action that names it.**
  claim every id: Text {
    (action is :order(named, _) | :change(named, _) | :cook(named) | :serve(named) | :cancel(named)
        and named == id)
      or @tickets.get(id) == (old @tickets).get(id)
  }

  // **A dish leaves the menu, or comes back, only by an action that names it.**
  claim if action is :withdraw(dish) | :restore(dish) { succeeds == @menu.dishes.has(dish) }
  claim if succeeds {
    every dish: Text {
      @withdrawn.has(dish) == match action {
        :withdraw(named) if named == dish => true
        :restore(named) if named == dish => false
        else => (old @withdrawn).has(dish)
      }
    }
  }

  given_up = @dish_given_up(action)
  match action {
    :order(id, dish) => @take_order(id, dish, at)
    :change(id, dish) => @change_order(id, dish)
    :cook(id) => @advance(id, :cooking)
    :serve(id) => @advance(id, :served)
    :cancel(id) => @advance(id, :canceled)
    :withdraw(dish) => {
      @check_dish(dish)
      _ = @withdrawn.add(dish)
    }
    :restore(dish) => {
      @check_dish(dish)
      _ = @withdrawn.swap_remove(dish)
    }
    :batch(item) => @make_batch(item)
    :start(item) => @start_pot(item, at)
    :ready(item) => @finish_pot(item)
    :scrap(item) => {
      @check_pot(item)
      @stove.take_off(item)
    }
    :waste(item, lost) => {
      @check_measure(item, lost)
      there = @there(item)
      if lost.amount > there.amount { fail Refusal.more_than_there(item, there) }
      @larder.set_there(item, there.amount - lost.amount)
    }
    :recount(item, found) => {
      @check_measure(item, found)
      @larder.set_there(item, found.amount)
    }
  }

  offer = Offer { menu: @menu.value, free: @larder.free, withdrawn: @withdrawn, at }
  note_pauses(edit @availability, action, given_up, offer)
}

fn Evening.check_dish(self, dish: Str) {
  if not @menu.dishes.has(dish) { fail Refusal.unknown_dish(dish) }
}

fn Evening.take_order(edit self, id: Str, dish: Str, at: Moment) {
  @check_dish(dish)
  if @tickets.has(id) { fail Refusal.id_taken(id) }
  if @withdrawn.has(dish) { fail Refusal.withdrawn(dish) }
  @larder.hold(@menu.dishes[dish].needs) catch problem { fail Refusal.stock(problem) }
  @tickets[id] = Ticket { dish, ordered_at: at, stage: :waiting }
}

fn Evening.change_order(edit self, id: Str, dish: Str) {
  claim if (old self).short_orders() returns short {
    succeeds == (old self).can_change(id, dish, short)
  }

  claim if succeeds { (old self).stage_of(id) is some(:waiting) }
  claim if succeeds {
    @holds_instead(old self, id, dish) and @has_real_food(old self, dish)
  }

  claim if fails { identical(self, old self) }
  claim identical(self, Evening { ..old self, larder: @larder, tickets: @tickets })
  claim every item: Text { @larder.there.of(item) == (old @larder).there.of(item) }
  claim every other: Text {
    other == id or @tickets.get(other) == (old @tickets).get(other)
  }

  claim if succeeds {
    @tickets.get(id) == some(Ticket { ..(old @tickets)[id], dish })
  }

  ticket = @tickets.get(id) else fail Refusal.unknown_order(id)
  if ticket.stage is not :waiting { fail Refusal.already(id, ticket.stage) }
  @check_dish(dish)
  if @withdrawn.has(dish) { fail Refusal.withdrawn(dish) }
  if dish == ticket.dish { fail Refusal.same_dish(id, dish) }

  needs = @menu.dishes[dish].needs
  position = @tickets.position(id) else panic("the order was just found")
  @check_fits_if_short(position, needs)
  @larder.exchange(@menu.dishes[ticket.dish].needs, needs) catch problem {
    fail Refusal.stock(problem)
  }

  @tickets[id].dish = dish
}

// A cold dish is served without being cooked, and a served one can still be sent back.
table can_advance(from: Stage, to: Stage) -> Bool {
  :waiting                        | :cooking  => true
  :waiting or :cooking            | :served   => true
  :waiting or :cooking or :served | :canceled => true
  _                               | _         => false
}

fn Evening.advance(edit self, id: Str, to: Stage) {
  claim succeeds == ((old self).stage_of(id) is some(from) and can_advance(from, to))
  claim if fails { identical(self, old self) }
  claim identical(self, Evening { ..old self, larder: @larder, tickets: @tickets })
  claim every other: Text {
    other == id or @tickets.get(other) == (old @tickets).get(other)
  }

  claim if succeeds and (old @tickets).get(id) is some(before) {
    @tickets.get(id) == some(Ticket { ..before, stage: to }) and every item: Text {
      used = if to is :canceled { 0 } else { holds(@menu, before, item) }
      @larder.there.of(item).units == max((old @larder).there.of(item).units - used, 0)
    }
  }

  edit ticket = @tickets.get(id) else fail Refusal.unknown_order(id)
  if not can_advance(ticket.stage, to) { fail Refusal.already(id, ticket.stage) }
  if ticket.stage is :waiting {
    needs = @menu.dishes[ticket.dish].needs
    if to is :canceled { @larder.release(needs) } else { @larder.use_up(needs) }
  }

  ticket.stage = to
}

fn recipe_for(menu: Menu, item: Str) -> read Batch {
  menu.items.get(item)?.batch else fail Refusal.not_a_batch(item)
}

fn Evening.make_batch(edit self, item: Str) {
  batch = recipe_for(@menu, item)
  @larder.make(item, batch) catch problem { fail Refusal.stock(problem) }
}

fn Evening.start_pot(edit self, item: Str, at: Moment) {
  batch = recipe_for(@menu, item)
  cooking = batch.cooking else fail Refusal.no_cooking_time(item)
  @larder.use_free(batch.needs) catch problem { fail Refusal.stock(problem) }
  @stove.put_on(item, at + cooking.time)
}

fn Evening.finish_pot(edit self, item: Str) {
  batch = recipe_for(@menu, item)
  @check_pot(item)
  @larder.add(item, batch.makes) catch problem { fail Refusal.stock(problem) }
  @stove.take_off(item)
}

fn Evening.check_pot(self, item: Str) {
  if @stove.due_times(item).is_empty() { fail Refusal.no_pot(item) }
}

fn Evening.check_measure(self, item: Str, given: Quantity) {
  measure = @menu.items.get(item)?.measure else fail Refusal.unknown_item(item)
  if given.measure != measure { fail Refusal.wrong_measure(item, measure) }
}

// The dish whose portion an order would let go of. It's asked first, since a change replaces it.
fn Evening.dish_given_up(self, action: Action) -> Text? {
  if action is :change(id, _) | :cancel(id) { @tickets.get(id)?.dish } else { none }
}

// Looks at each dish that an accepted action may have taken off sale, or put back on.
fn note_pauses(edit availability: Availability, action: Action, given_up: Text?, offer: Offer) {
  if given_up is some(dish) { availability.note_needs_of(dish, offer) }
  match action {
    :order(_, dish) | :change(_, dish) => availability.note_needs_of(dish, offer)
    :batch(made) | :start(made) => {
      batch = offer.menu.items[made].batch else panic("only a batch is made or started")
      for item, _ in batch.needs { availability.note_item(item, offer) }
      availability.note_item(made, offer)
    }
    :ready(item) | :waste(item, _) | :recount(item, _) => availability.note_item(item, offer)
    :withdraw(dish) | :restore(dish) => availability.note_dish(dish, offer)
    :cancel(_) | :cook(_) | :serve(_) | :scrap(_) => {}  // Nothing else that's free has changed.
  }
}

// The rest of this file is the words of the claims above.

spec fn holds(menu: Menu, ticket: Ticket, item: Text) -> Int {
  claim result >= 0

  if ticket.stage is :waiting { per_portion(menu, ticket.dish, item) } else { 0 }
}

spec fn per_portion(menu: Menu, dish: Text, item: Text) -> Int {
  if menu.dishes.get(dish) is some(found) { needed(found.needs, item).units } else { 0 }
}

// How much of an item an action should add to what's in the kitchen, if it's accepted.
spec fn Evening.effect(self, action: Action, item: Text) -> Int {
  there = @larder.there.of(item).units
  match action {
    :cook(id) | :serve(id) => if @tickets.get(id) is some(ticket) {
      -min(holds(@menu, ticket, item), there)
    } else {
      0
    }
    :batch(made) => if @menu.items.get(made)?.batch is some(batch) {
      (if item == made { batch.makes.units } else { 0 }) - needed(batch.needs, item).units
    } else {
      0
    }
    :start(made) => if @menu.items.get(made)?.batch is some(batch) {
      -needed(batch.needs, item).units
    } else {
      0
    }
    :ready(made) => if item == made and @menu.items.get(made)?.batch is some(batch) {
      batch.makes.units
    } else {
      0
    }
    :waste(wasted, lost) => if item == wasted { -lost.amount.units } else { 0 }
    :recount(counted, found) => if item == counted { found.amount.units - there } else { 0 }
    :order(_, _) | :change(_, _) | :cancel(_) | :withdraw(_) | :restore(_) | :scrap(_) => 0
  }
}

spec fn Evening.stage_of(self, id: Text) -> Stage? { @tickets.get(id)?.stage }

spec fn Evening.is_measured(self, item: Text, measure: Measure) -> Bool {
  @menu.items.get(item)?.measure == some(measure)
}

spec fn Evening.can_change(self, id: Text, dish: Text, short: Set<Int>) -> Bool {
  @tickets.get(id) is some(ticket)
    and ticket.stage is :waiting
    and @menu.dishes.has(dish)
    and not @withdrawn.has(dish)
    and dish != ticket.dish
    and @holds_enough(ticket, @menu.dishes[dish].needs)
    and @tickets.position(id) is some(position)
    and (not short.has(position) or @fits_beside(short, @menu.dishes[dish].needs))
}

// What the order holds and what's free add up to the needs.
spec fn Evening.holds_enough(self, ticket: Ticket, needs: Needs) -> Bool {
  every item, need in needs {
    need.units <= holds(@menu, ticket, item) + @larder.free.of(item).units
  }
}

spec fn Evening.holds_instead(self, before: Evening, id: Text, dish: Text) -> Bool {
  before.tickets.get(id) is some(ticket) and every item: Text {
    @larder.held.of(item).units - before.larder.held.of(item).units
      == per_portion(@menu, dish, item) - per_portion(@menu, ticket.dish, item)
  }
}

spec fn Evening.has_real_food(self, before: Evening, dish: Text) -> Bool {
  every item: Text {
    per_portion(@menu, dish, item) <= @larder.there.of(item).units
      and @larder.shortfall(item) <= before.larder.shortfall(item)
  }
}
