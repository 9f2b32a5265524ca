// The state of the screen, and what a cook can do to it. The caller says what time it is.
import io
import ./evening { Action, Evening }
import ./journal { Journal }
import ./outlook { Hours, Outlook }
import ./quantity { Quantity }
import ./replay

pub data Notice { text: Text, is_problem: Bool = false }

pub type Adjustment = waste | recount

pub data AmountForm { adjustment: Adjustment, item: Text, typed: Text = "", mistake: Text? = none }

pub type Dialog =
  | change(id: Text, dish: Text)
  | cancel(id: Text)
  | batch(item: Text)
  | amount(AmountForm)
  | dish(name: Text)
  | skipped_lines

pub data App {
  journal: Journal,
  hours: Hours,
  outlook: Outlook,
  dish_row: Size = 0,
  item_row: Size = 0,
  // This is an id, so that it keeps to its order when others come and go, or the log is edited.
  chosen_order: Text? = none,
  dialog: Dialog? = none,
  // What became of the last key.
  notice: Notice? = none,
  // Why the log can't be read. While this is set, the counts may be out of date.
  log_problem: Text? = none,
}

pub fn App.new(take log: Journal, take hours: Hours, now: Moment) -> App {
  App { outlook: Outlook(log.replay.evening, hours, log.replay.began, now), journal: log, hours }
}

pub fn App.tonight(self) -> read Evening { @journal.replay.evening }

pub fn App.selected_dish(self) -> Str { @tonight().menu.dishes.key_at(@dish_row) }

// Batches come first, since they're what a cook makes and watches during service.
pub fn App.listed_items(self) -> List<Text> {
  items = @tonight().menu.items
  items.keys().sorted_by(name => items[name].batch is none)
}

pub fn App.selected_item(self) -> Text { @listed_items()[@item_row] }

// The positions of the tickets that are waiting or cooking.
pub fn App.open_orders(self) -> List<Size> {
  tickets = @tonight().tickets
  var positions = List<Size>()
  for position in 0..tickets.size {
    if tickets.value_at(position).stage is :waiting | :cooking { positions.push(position) }
  }

  positions
}

// If the chosen order has been closed, this is the row of the next one, or else the last. If it has
// been edited out of the log, it's the first.
pub fn App.order_row(self, open: [Size]) -> Size {
  id = @chosen_order else return 0
  chosen = @tonight().tickets.position(id) else return 0
  open.find_where(position => position >= chosen) else max(open.size - 1, 0)
}

pub fn App.selected_order(self) -> Text? {
  open = @open_orders()
  @tonight().tickets.key_at(try open.get(@order_row(open)))
}

pub fn App.refresh(edit self, now: Moment) {
  @follow_log(now)
  @outlook = Outlook(@tonight(), @hours, @journal.replay.began, now)
}

// Takes in what a till or another screen has added to the log.
fn App.follow_log(edit self, now: Moment) {
  _ = @journal.catch_up(now) catch e {
    @log_problem = "Can't read the log, so this may be out of date: {e.unquoted()}"
    return
  }

  @log_problem = none
}

pub fn App.clear_warnings_and_list_skips(edit self) {
  @journal.mark_warnings_seen()
  @dialog = :skipped_lines
}

pub fn App.order(edit self, row: Size, now: Moment) {
  @dish_row = row
  dish: Text = @selected_dish()
  @record(now, tonight => :order(free_id(tonight), dish))
}

// The k keeps a keyed order's id apart from a till's numbers.
fn free_id(tonight: Evening) -> Text {
  var number = tonight.tickets.size + 1
  while tonight.tickets.has("k{number}") { number += 1 }
  "k{number}"
}

pub fn App.withdraw_or_restore(edit self, now: Moment) {
  dish = @selected_dish()
  @perform(if @tonight().withdrawn.has(dish) { :restore(dish) } else { :withdraw(dish) }, now)
}

pub fn App.ask_for_batch(edit self) {
  item = @selected_item()
  if @tonight().menu.items[item].batch is none {
    return @warn("There's no batch recipe for {item}. After a delivery, press r.")
  }

  @dialog = :batch(item)
}

pub fn App.ask_for_amount(edit self, adjustment: Adjustment) {
  @dialog = :amount(AmountForm { adjustment, item: @selected_item() })
}

// An amount that was mistyped leaves the form open, to be corrected.
pub fn App.submit_amount(edit self, form: AmountForm, now: Moment) {
  measure = @tonight().menu.items[form.item].measure
  if Quantity.parse(form.typed) is some(given) and given.measure == measure {
    @dialog = none
    match form.adjustment {
      :waste => @perform(:waste(form.item, given), now)
      :recount => @perform(:recount(form.item, given), now)
    }
  } else {
    @dialog = :amount(AmountForm { ..form, mistake: "Give an amount {measure.described}." })
  }
}

pub fn App.perform(edit self, action: Action, now: Moment) { @record(now, _ => action) }

fn App.record(edit self, now: Moment, choose: fn(Evening) -> Action) {
  // **The screen names an action as done only once the log has recorded that very action.**
  claim before confirmation(done) { Journal.record returned done }

  action = @journal.record(now, choose) catch e {
    @refresh(now)
    return @warn(match e {
      replay.Refused(refused) => "Refused: {refused.reason}."
      io.Error(error) => "Couldn't save, so check before you repeat it: {error.unquoted()}"
    })
  }

  @refresh(now)
  if @journal.is_at_risk {
    return @warn("The disk has failed, so a power cut may lose this. {confirmation(action)}")
  }

  @notice = Notice { text: confirmation(action) }
}

fn App.warn(edit self, text: Str) { @notice = Notice { text, is_problem: true } }

fn confirmation(action: Action) -> Text {
  match action {
    :order(id, dish) => "Order {id}: {dish}."
    :change(id, dish) => "Order {id} is changed to {dish}."
    :cook(id) => "Order {id} is cooking."
    :serve(id) => "Order {id} is served."
    :cancel(id) => "Order {id} is canceled."
    :withdraw(dish) => "{dish} is off the menu."
    :restore(dish) => "{dish} is back on the menu."
    :batch(item) => "Made a batch of {item}."
    :start(item) => "Started a pot of {item}."
    :ready(item) => "A pot of {item} is ready."
    :scrap(item) => "Scrapped a pot of {item}."
    :waste(item, lost) => "Wasted {item}: {lost.written()}."
    :recount(item, found) => "Recounted {item}: {found.written()}."
  }
}
