// What the screen shows, and what each key does while no box is open.
import extra/term_ui as ui
import extra/tui { Style }
import ./app { App }
import ./dialogs
import ./layout { max_start_rows, max_withdrawal_rows }
import ./pot_advice { PotAdvice }
import ./styles { alarm, caution, good, muted, plain, strong }
import ./till_watch { time_to_finish_line }
import ./warnings
import ./withdrawal_advice { WithdrawalAdvice }

pub const refresh_interval = 500ms
const notice_time = 8s
const few_portions = 5
const soon = 30m
const id_end_size = 5
const id_width = 2 * id_end_size + 1

const key_help = [
  " Dish: 1-9, o order  p pull/put back  i info  Stock: w waste  b batch  r recount",
  " Order: c cook  s serve  e change  x cancel   Tab ↑↓ select  l skipped  q quit",
]

data Cell { text: Text, style: Style = plain }

const item_columns = [
  ui.TableColumn { title: "Item" },
  ui.TableColumn { title: "Free", width: :fit, align: :right },
  ui.TableColumn { title: "Can make", width: :fit, align: :right },
]

// These are added while any pot is under way.
const pot_columns = [
  ui.TableColumn { title: "Pots", width: :fit, align: :right },
  ui.TableColumn { title: "Due", width: :fixed(5) },
]

const order_columns = [
  ui.TableColumn { title: "#", width: :at_most(id_width) },
  ui.TableColumn { title: "Dish" },
  ui.TableColumn { title: "Stage", width: :fixed(7) },
]

pub fn show(edit app: App, now: Moment) {
  if ui.every("refresh", refresh_interval) { app.refresh(now) }

  ui.with_size((_, rows) => {
    heading(app)
    ui.with_size((_, room) => panels(edit app, rows, room))
    warning_rows(app, now)
    notice_row(edit app)
    for line in key_help { ui.label(line, style: muted) }
  })

  shortcuts(edit app, now)
  dialogs.show(edit app, now)
}

fn panels(edit app: App, screen_rows: Size, room: Size) {
  contents = layout.Contents {
    dishes: app.tonight().menu.dishes.size,
    has_start: app.outlook.pot_to_start is not none,
    has_withdrawal: app.outlook.dish_to_withdraw is not none,
  }

  heights = layout.heights(contents, screen_rows, room)
  ui.panel("Dishes", height: :fixed(heights.dishes), padding: (1, 0), () => dish_table(edit app))
  ui.column(height: :at_most(heights.suggestions), padding: (1, 0), () => {
    if app.outlook.pot_to_start is some(suggested) { start_suggestion(app, suggested) }
    if app.outlook.dish_to_withdraw is some(suggested) { withdrawal_suggestion(suggested) }
  })

  has_pots = not app.tonight().stove.is_empty()
  ui.row(() => {
    width: ui.Length = :weighted(if has_pots { 3 } else { 2 })
    ui.panel("Stock", width, padding: (1, 0), () => item_table(edit app, has_pots))
    ui.panel("Orders", :weighted(2), padding: (1, 0), () => order_table(edit app))
  })
}

fn heading(app: App) {
  (now, closing) = (app.outlook.at, app.outlook.closing)
  ui.row(gap: 2, padding: (1, 0), () => {
    ui.label("Portions left tonight", style: strong, width: :fill)
    ui.label(app.hours.clock_time(now), style: strong)
    if now <= closing {
      ui.label("closes {app.hours.clock_time(closing)}")
    } else {
      // The date gives away a log that's left over from another evening.
      ui.label("closed {app.hours.zone.format("%H:%M on %d %b", closing)}", style: caution)
    }
  })
}

fn shortcuts(edit app: App, now: Moment) {
  for row, digit in "123456789".char_list().first_items(app.tonight().menu.dishes.size) {
    if ui.is_pressed(:char(digit)) { app.order(row, now) }
  }

  if ui.is_pressed(:char('o')) { app.order(app.dish_row, now) }
  if ui.is_pressed(:char('p')) { app.withdraw_or_restore(now) }
  if ui.is_pressed(:char('i')) { app.dialog = :dish(app.selected_dish()) }
  if ui.is_pressed(:char('w')) { app.ask_for_amount(:waste) }
  if ui.is_pressed(:char('r')) { app.ask_for_amount(:recount) }
  if ui.is_pressed(:char('b')) { app.ask_for_batch() }
  if ui.is_pressed(:char('l')) { app.clear_warnings_and_list_skips() }
  if ui.is_pressed(:char('q')) { ui.quit() }
  if app.selected_order() is some(id) {
    if ui.is_pressed(:char('c')) { app.perform(:cook(id), now) }
    if ui.is_pressed(:char('s')) { app.perform(:serve(id), now) }
    if ui.is_pressed(:char('e')) { app.dialog = :change(id, app.selected_dish()) }
    if ui.is_pressed(:char('x')) { app.dialog = :cancel(id) }
  }
}

// Returns the row that's now selected.
fn cell_table(
  name: Str,
  columns: [ui.TableColumn],
  count: Size,
  selected: Size,
  cells: fn(Size) -> List<Cell>,
) -> Size {
  ui.table_list(name, columns, count, selected, (row, column) => {
    cell = cells(row)[column]
    ui.label(cell.text, style: cell.style, align: columns[column].align)
  })
}

fn dish_columns(app: App) -> List<ui.TableColumn> {
  is_any_back = app.outlook.until_closing.dishes.any(outcome => outcome.comes_back is not none)
  [
    ui.TableColumn { title: "", width: :fixed(1) },
    ui.TableColumn { title: "Dish", width: :weighted(3) },
    ui.TableColumn { title: "Left", width: :fit, align: :right },
    ui.TableColumn { title: "Scarcest", width: :weighted(2) },
    ui.TableColumn { title: "Pace", width: :fit, align: :right },
    ui.TableColumn { title: "Will sell", width: :fit, align: :right },
    ui.TableColumn { title: "Sells out", width: :fixed(if is_any_back { 17 } else { 14 }) },
    ui.TableColumn { title: "Earns", width: :fit, align: :right },
  ]
}

fn dish_table(edit app: App) {
  count = app.tonight().menu.dishes.size
  app.dish_row =
    cell_table("dishes", dish_columns(app), count, app.dish_row, row => dish_cells(app, row))
}

fn dish_cells(app: App, row: Size) -> List<Cell> {
  tonight = app.tonight()
  name = tonight.menu.dishes.key_at(row)
  left = tonight.left(name)
  is_withdrawn = tonight.withdrawn.has(name)
  [
    Cell { text: if row < 9 { "{row + 1}" } else { "" }, style: muted },
    Cell { text: name, style: Style { dim: is_withdrawn, strike: is_withdrawn } },
    Cell { text: "{left.portions}", style: count_style(left.portions) },
    Cell { text: left.item },
    Cell { text: "{app.outlook.pace.dishes[row].per_hour()}/h" },
    Cell { text: "{app.outlook.until_closing.dishes[row].sold}" },
    if is_withdrawn { Cell { text: "withdrawn", style: muted } } else { sell_out_cell(app, row) },
    Cell { text: tonight.menu.dishes[name].earns().text() },
  ]
}

fn sell_out_cell(app: App, row: Size) -> Cell {
  after = app.outlook.with_overtime.dishes[row].sells_out
    else return Cell { text: "lasts", style: good }
  moment = app.outlook.at + after
  time = app.hours.clock_time(moment)
  style = if after <= soon { alarm } else { caution }
  if app.outlook.until_closing.dishes[row].comes_back is some(back) {
    out = if after == 0s { "OUT" } else { time }
    return Cell { text: "{out}, back {app.hours.clock_time(app.outlook.at + back)}", style }
  }

  if after == 0s { return Cell { text: "SOLD OUT", style } }
  if moment > app.outlook.closing { return Cell { text: "lasts to {time}", style: good } }
  Cell { text: "{time} in {rough(after)}", style }
}

fn rough(wait: Duration) -> Text {
  minutes = wait / 1m
  if minutes < 60 { "{minutes}m" } else { "{minutes / 60}h{(minutes % 60).zero_pad(2)}" }
}

fn count_style(portions: Int) -> Style {
  if portions == 0 { alarm } else if portions <= few_portions { caution } else { strong }
}

fn money(cents: i128) -> Text { (F64(cents) / 100).to_fixed(2) }

fn start_suggestion(app: App, suggested: PotAdvice) {
  time = app.hours.clock_time(app.outlook.at + suggested.after)
  when = if suggested.after == 0s { "now" } else { "by {time}" }
  gain = money(suggested.gain_in_cents)
  ui.column(height: :at_most(max_start_rows), () => {
    ui.text("▶ Start {suggested.item} {when}, to earn {gain} extra by closing.", caution)
  })
}

fn withdrawal_suggestion(suggested: WithdrawalAdvice) {
  when = if suggested.after_portions == 0 { "now" } else { "after {suggested.after_portions} more" }
  gain = money(suggested.gain_in_cents)
  dishes = suggested.extra_portions.map(((dish, extra)) => "{extra} {dish}").join(", ")
  ui.column(height: :at_most(max_withdrawal_rows), () => {
    ui.text("▶ Withdraw {suggested.dish} {when}, to earn {gain} extra by closing.", caution)
    ui.label("  Saves {suggested.saved_item} for {dishes}.")
  })
}

fn item_table(edit app: App, has_pots: Bool) {
  items = app.listed_items()
  var columns: List<ui.TableColumn> = copy item_columns[..]
  if has_pots { columns.extend(pot_columns) }
  app.item_row =
    cell_table("stock", columns, items.size, app.item_row, row => item_cells(app, items[row]))
}

fn item_cells(app: App, name: Str) -> List<Cell> {
  tonight = app.tonight()
  batches =
    tonight.menu.items[name].batch.map(batch => tonight.larder.free.limit(batch.needs).portions)
  free = tonight.free(name)
  shortfall = tonight.menu.quantity(name, tonight.larder.shortfall(name))
  pots = tonight.stove.due_times(name)
  pot_style = if tonight.stove.count_due(name, app.outlook.at) > 0 { alarm } else { good }
  [
    Cell { text: name },
    Cell {
      text: if shortfall.amount > 0 { "short {shortfall.written()}" } else { free.written() },
      style: if free.amount == 0 { alarm } else { plain },
    },
    Cell { text: batches?.with_noun("batch", "batches") else "" },
    Cell { text: if pots.is_empty() { "" } else { "{pots.size}" }, style: pot_style },
    Cell { text: pots.first().map(due => app.hours.clock_time(due)) else "", style: pot_style },
  ]
}

fn order_table(edit app: App) {
  open = app.open_orders()
  selected = app.order_row(open)
  chosen =
    cell_table("orders", order_columns, open.size, selected, row => order_cells(app, open[row]))
  if open.get(chosen) is some(position) {
    app.chosen_order = app.tonight().tickets.key_at(position)
  }
}

fn order_cells(app: App, position: Size) -> List<Cell> {
  tickets = app.tonight().tickets
  ticket = tickets.value_at(position)
  [
    Cell { text: short_id(tickets.key_at(position)) },
    Cell { text: ticket.dish },
    if app.outlook.short_orders.has(position) {
      Cell { text: "short", style: alarm }
    } else {
      Cell { text: ticket.stage.name, style: if ticket.stage is :cooking { good } else { plain } }
    },
  ]
}

// A till's ids often differ only at one end, so a long one loses its middle.
fn short_id(id: Str) -> Text {
  chars = id.char_list().map(char => "{char}")
  if chars.size <= id_width { return id }
  "{chars.first_items(id_end_size).join("")}…{chars.last_items(id_end_size).join("")}"
}

fn warning_rows(app: App, now: Moment) {
  for row in warnings.rows(app, now) { ui.label(" {row}", style: alarm) }

  // This redraws the screen just as a missing line break becomes overdue.
  if app.journal.till.unfinished_since() is some(since) {
    _ = ui.after("unfinished since {since}", time_to_finish_line)
  }
}

fn notice_row(edit app: App) {
  notice = app.notice else return ui.label("")
  ui.label(" {notice.text}", style: if notice.is_problem { alarm } else { good })

  // A problem stays until the next action, since nobody may have been looking.
  if not notice.is_problem and ui.after(notice.text, notice_time) { app.notice = none }
}
