// One evening's service: the stock, the orders, and the rules by which they change.
import ./menu { Menu }
import ./quantity { Amount, Measure, Quantity }
import ./stock { Limit, Stock, needed }

pub type Stage = waiting | cooking | served | canceled

// An order for one portion.
pub data Ticket { dish: Text, ordered_at: Moment, stage: Stage }

pub type Action =
  | order(id: Text, dish: Text)
  | cook(id: Text)
  | serve(id: Text)
  | cancel(id: Text)
  | withdraw(dish: Text)
  | restore(dish: Text)
  | batch(item: Text)
  | waste(item: Text, Quantity)
  // Says how much is really free, after a delivery or a slip.
  | recount(item: Text, Quantity)

pub type Refusal =
  | unknown_dish(Text)
  | unknown_order(Text)
  | unknown_item(Text)
  | not_a_batch(item: Text)
  | wrong_measure(item: Text, Measure)
  | id_taken(Text)
  | withdrawn(dish: Text)
  | already(id: Text, Stage)
  | stock(stock.Problem)

pub fn Refusal.message(self) -> Text {
  match self {
    :unknown_dish(dish) => "there's no dish called {dish}"
    :unknown_order(id) => "there's no order {id}"
    :unknown_item(item) => "there's no ingredient or batch called {item}"
    :not_a_batch(item) => "there's no batch recipe for {item}"
    :wrong_measure(item, measure) => "{item} is measured {measure.described}"
    :id_taken(id) => "there's already an order {id}"
    :withdrawn(dish) => "{dish} is withdrawn"
    :already(id, stage) => "order {id} is already {stage.name}"
    :stock(:not_enough(item)) => "not enough {item}"
    :stock(:too_much(item)) => "that's too much {item} to count"
  }
}

pub type Evening {
  pub readonly menu: Frozen<Menu>,
  // What open orders will use has already been taken out of this.
  pub readonly stock: Stock,
  pub readonly tickets: Map<Text, Ticket> = Map(),
  pub readonly withdrawn: Set<Text> = Set(),
}
  claim every _, ticket in @tickets { @menu.dishes.has(ticket.dish) }

pub fn Evening.new(take menu: Frozen<Menu>) -> Evening {
  claim identical(result.menu, menu) and identical(result.stock, menu.opening_stock)
  claim result.tickets.is_empty() and result.withdrawn.is_empty()

  Evening { stock: menu.opening_stock, menu }
}

pub fn Evening.left(self, dish: Str) -> Limit {
  require @menu.dishes.has(dish)
  claim @stock.covers(@menu.dishes[dish].needs, result.portions)
  claim not @stock.covers(@menu.dishes[dish].needs, result.portions + 1)

  @stock.limit(@menu.dishes[dish].needs)
}

pub fn Evening.on_hand(self, item: Str) -> Quantity { @menu.quantity(item, @stock.of(item)) }

// What waiting orders have taken of an item, which is still in the kitchen but isn't free. It's
// none if that's too much to count.
pub fn Evening.held(self, item: Str) -> Amount? {
  var total: Amount = 0
  for _, ticket in @tickets {
    if ticket.stage is :waiting and @menu.dishes[ticket.dish].needs.get(item) is some(need) {
      total = try total.checked_add(need)
    }
  }

  total
}

// How much of an item an action should add to stock, if it's accepted.
spec fn Evening.effect(self, action: Action, item: Text) -> Int {
  match action {
    :order(_, dish) => -@per_portion(dish, item)
    :cancel(id) => if @tickets.get(id) is some(ticket) and ticket.stage is :waiting {
      @per_portion(ticket.dish, item)
    } else {
      0
    }
    :batch(made) => if @menu.items.get(made)?.batch is some(batch) {
      (if item == made { batch.makes.units } else { 0 }) - needed(batch.needs, item).units
    } else {
      0
    }
    :waste(wasted, lost) => if item == wasted { -lost.amount.units } else { 0 }
    :recount(counted, found) => if item == counted {
      found.amount.units - @stock.of(item).units
    } else {
      0
    }
    :cook(_) | :serve(_) | :withdraw(_) | :restore(_) => 0
  }
}

spec fn Evening.per_portion(self, dish: Text, item: Text) -> Int {
  if @menu.dishes.get(dish) is some(found) { needed(found.needs, item).units } else { 0 }
}

spec fn Evening.stage_of(self, id: Text) -> Stage? { @tickets.get(id)?.stage }

spec fn Evening.is_measured(self, item: Text, measure: Measure) -> Bool {
  @menu.items.get(item)?.measure == some(measure)
}

// This is the only way in which an evening changes.
pub fn Evening.apply(edit self, action: Action, at: Moment) {
  // **A refusal changes nothing.**
  claim if fails { identical(self, old self) }
  claim identical(@menu, old @menu)

  // **Stock moves only as the action says.**
  claim if succeeds {
    every item: Text {
      @stock.of(item).units == (old @stock).of(item).units + (old self).effect(action, item)
    }
  }

  // **An order is taken exactly when it can be made.**
  claim if action is :order(id, dish) {
    succeeds
      == (@menu.dishes.has(dish)
        and not (old @tickets).has(id)
        and not (old @withdrawn).has(dish)
        and (old @stock).covers(@menu.dishes[dish].needs, 1))
  }

  // **A batch is made exactly when its ingredients are there,** unless it would overflow.
  claim if action is :batch(item) and @menu.items.get(item)?.batch is some(batch) {
    if (old @stock).of(item).units + batch.makes.units <= Int.max_value() {
      succeeds == (old @stock).covers(batch.needs, 1)
    }
  }

  claim if action is :batch(item) and @menu.items.get(item)?.batch is none { fails }

  // **Cooking and serving are accepted exactly when it's their turn,** whatever is in stock.
  claim if action is :cook(id) { succeeds == ((old self).stage_of(id) is some(:waiting)) }
  claim if action is :serve(id) {
    succeeds == ((old self).stage_of(id) is some(:waiting | :cooking))
  }

  // **Any order can be canceled once,** unless what comes back would overflow.
  claim if action is :cancel(id) {
    succeeds
      == ((old @tickets).get(id) is some(ticket) and match ticket.stage {
        :waiting => (old @stock).has_room_for(@menu.dishes[ticket.dish].needs)
        :cooking | :served => true
        :canceled => false
      })
  }

  // **Waste and recounts are accepted exactly when they fit the item,** and the waste was there.
  claim if action is :waste(item, lost) {
    succeeds == (@is_measured(item, lost.measure) and lost.amount <= (old @stock).of(item))
  }

  claim if action is :recount(item, found) { succeeds == @is_measured(item, found.measure) }

  // **Nothing comes back twice, or after cooking has begun.** A ticket keeps its dish, and never
  // goes back to waiting.
  claim every id, ticket in old @tickets {
    @tickets.get(id)?.dish == some(ticket.dish)
      and (ticket.stage is :waiting or @stage_of(id) != some(:waiting))
  }

  claim if succeeds {
    match action {
      :order(id, dish) => @tickets.get(id) == some(Ticket { dish, ordered_at: at, stage: :waiting })
      :cook(id) => @stage_of(id) == some(:cooking)
      :serve(id) => @stage_of(id) == some(:served)
      :cancel(id) => @stage_of(id) == some(:canceled)
      else => true
    }
  }

  // **A ticket changes only by an action that names it.**
  claim every id: Text {
    (action is :order(named, _) | :cook(named) | :serve(named) | :cancel(named) and named == id)
      or @tickets.get(id) == (old @tickets).get(id)
  }

  // **A dish leaves the menu, or comes back, only by an action that names it.**
  claim if action is :withdraw(dish) | :restore(dish) { succeeds == @menu.dishes.has(dish) }
  claim if succeeds {
    every dish: Text {
      @withdrawn.has(dish) == match action {
        :withdraw(named) if named == dish => true
        :restore(named) if named == dish => false
        else => (old @withdrawn).has(dish)
      }
    }
  }

  match action {
    :order(id, dish) => @take_order(id, dish, at)
    :cook(id) => @advance(id, :cooking)
    :serve(id) => @advance(id, :served)
    :cancel(id) => @advance(id, :canceled)
    :withdraw(dish) => {
      @check_dish(dish)
      _ = @withdrawn.add(dish)
    }
    :restore(dish) => {
      @check_dish(dish)
      _ = @withdrawn.swap_remove(dish)
    }
    :batch(item) => @make_batch(item)
    :waste(item, lost) => {
      @check_measure(item, lost)
      if lost.amount > @stock.of(item) { fail Refusal.stock(:not_enough(item)) }
      @stock.amounts[item] = @stock.of(item) - lost.amount
    }
    :recount(item, found) => {
      @check_measure(item, found)
      @stock.amounts[item] = found.amount
    }
  }
}

fn Evening.check_dish(self, dish: Str) {
  if not @menu.dishes.has(dish) { fail Refusal.unknown_dish(dish) }
}

fn Evening.take_order(edit self, id: Str, dish: Str, at: Moment) {
  @check_dish(dish)
  if @tickets.has(id) { fail Refusal.id_taken(id) }
  if @withdrawn.has(dish) { fail Refusal.withdrawn(dish) }
  @stock.remove(@menu.dishes[dish].needs) catch problem { fail Refusal.stock(problem) }
  @tickets[id] = Ticket { dish, ordered_at: at, stage: :waiting }
}

// A cold dish is served without being cooked, and a served one can still be sent back.
table can_advance(from: Stage, to: Stage) -> Bool {
  :waiting                        | :cooking  => true
  :waiting or :cooking            | :served   => true
  :waiting or :cooking or :served | :canceled => true
  _                               | _         => false
}

fn Evening.advance(edit self, id: Str, to: Stage) {
  edit ticket = @tickets.get(id) else fail Refusal.unknown_order(id)
  if not can_advance(ticket.stage, to) { fail Refusal.already(id, ticket.stage) }
  if ticket.stage is :waiting and to is :canceled {
    @stock.add(@menu.dishes[ticket.dish].needs) catch problem { fail Refusal.stock(problem) }
  }

  ticket.stage = to
}

fn Evening.make_batch(edit self, item: Str) {
  batch = @menu.items.get(item)?.batch else fail Refusal.not_a_batch(item)
  var after = @stock
  after.remove(batch.needs) catch problem { fail Refusal.stock(problem) }
  after.amounts[item] =
    after.of(item).checked_add(batch.makes) else fail Refusal.stock(:too_much(item))
  @stock = after
}

fn Evening.check_measure(self, item: Str, given: Quantity) {
  measure = @menu.items.get(item)?.measure else fail Refusal.unknown_item(item)
  if given.measure != measure { fail Refusal.wrong_measure(item, measure) }
}
