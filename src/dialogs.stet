// The boxes that open over the screen.
import extra/term_ui as ui
import extra/tui
import ./app { AmountForm, App }
import ./evening { Action }
import ./menu { Batch }
import ./styles { alarm, caution, muted, plain }

pub fn show(edit app: App, now: Moment) {
  dialog = app.dialog else return
  match dialog {
    :change(id, new_dish) => change(edit app, id, new_dish, now)
    :cancel(id) => cancel(edit app, id, now)
    :batch(item) => batch(edit app, item, now)
    :amount(form) => amount(edit app, form, now)
    :dish(name) => dish(edit app, name)
    :skipped_lines => skipped_lines(edit app)
  }
}

fn change(edit app: App, id: Str, new_dish: Str, now: Moment) {
  ui.dialog("change", "Change this order?", () => {
    ui.text("Order: {id}")

    // The order can be changed, or edited out of the log, while this is open.
    if app.tonight().tickets.get(id) is some(ticket) { ui.text("From:  {ticket.dish}") }
    ui.text("To:    {new_dish}")
    confirm_keys(edit app, :change(id, new_dish), "Enter change it   Esc go back", now)
  })
}

fn cancel(edit app: App, id: Str, now: Moment) {
  ui.dialog("cancel", "Cancel order {id}?", () => {
    // The order can move on, or be edited out of the log, while this is open.
    if app.tonight().tickets.get(id) is some(ticket) {
      ui.text(match ticket.stage {
        :waiting => "{ticket.dish}\nCooking hasn't begun, so its stock comes back."
        :cooking | :served => "{ticket.dish}\nCooking has begun, so no stock comes back."
        :canceled => "{ticket.dish}\nIt has just been canceled."
      })

      needs = app.tonight().menu.dishes[ticket.dish].needs
      is_any_short = needs.any((item, _) => app.tonight().larder.shortfall(item) > 0)
      if ticket.stage is :waiting and is_any_short { ui.text("What's short is made up first.") }
    }

    confirm_keys(edit app, :cancel(id), "Enter cancel it   Esc keep it", now)
  })
}

fn batch(edit app: App, item: Str, now: Moment) {
  menu = copy app.tonight().menu
  recipe = menu.items[item].batch else panic("this opens only for a batch")
  makes = menu.quantity(item, recipe.makes).written()
  if recipe.cooking is some(cooking) {
    ui.dialog("pots", "Pots of {item}", width: :fixed(60), () => {
      ui.text("A pot makes {makes} in {cooking.time / 1m} min, and uses:")
      ingredients(app, recipe)
      ui.text(pots_under_way(app, item))
      action_key(edit app, :char('s'), :start(item), now)
      action_key(edit app, :char('r'), :ready(item), now)
      action_key(edit app, :char('x'), :scrap(item), now)
      escape_key(edit app, "s start one   r it's ready   x scrap it   Esc go back")
    })
  } else {
    ui.dialog("batch", "A fresh batch of {item}?", () => {
      ui.text("It makes {makes}, and uses:")
      ingredients(app, recipe)
      confirm_keys(edit app, :batch(item), "Enter record it   Esc go back", now)
    })
  }
}

fn ingredients(app: App, recipe: Batch) {
  menu = app.tonight().menu
  for used, need in recipe.needs {
    have = app.tonight().free(used)
    style = if have.amount < need { alarm } else { plain }
    ui.text("  {used}: {menu.quantity(used, need).written()} of {have.written()}", style)
  }
}

fn pots_under_way(app: App, item: Str) -> Text {
  due_times = app.tonight().stove.due_times(item)
  first = due_times.first() else return "None is under way."
  "{due_times.size} under way. The first is due at {app.hours.clock_time(first)}."
}

fn amount(edit app: App, take form: AmountForm, now: Moment) {
  (title, question) = match form.adjustment {
    :waste => ("Waste", "How much was lost?")
    :recount => ("Recount", "How much is there in all, with what they hold?")
  }

  ui.dialog("amount", "{title}: {form.item}", () => {
    tonight = app.tonight()
    there = tonight.there(form.item)
    held = tonight.menu.quantity(form.item, tonight.larder.held.of(form.item))
    ui.text("{there.written()} in the kitchen.\nWaiting orders hold {held.written()}.\n{question}")
    is_submitted = ui.text_input("amount", edit form.typed, "an amount {there.measure.described}")
    if form.mistake is some(mistake) { ui.text(mistake, alarm) }
    app.dialog = :amount(form)
    if is_submitted { app.submit_amount(form, now) }
    escape_key(edit app, "Enter record it   Esc go back")
  })
}

fn dish(edit app: App, name: Str) {
  ui.dialog("dish", name, width: :fixed(66), () => {
    tonight = app.tonight()
    recipe = tonight.menu.dishes[name]
    ui.text("Sells for {recipe.price}, and its ingredients cost {recipe.cost}.\n")
    for item, need in recipe.needs {
      allows = tonight.larder.free.allows(item, need)
      amounts = "{tonight.menu.quantity(item, need).written()} of {tonight.free(item).written()}"
      style = if allows == tonight.left(name).portions { caution } else { plain }
      ui.text("{item}: {amounts}, enough for {allows}", style)

      rivals = tonight.menu.dishes.filter((other, its) => other != name and its.needs.has(item))
      if not rivals.is_empty() { ui.label("  also in {rivals.keys().join(", ")}", muted) }
    }

    escape_key(edit app, "Esc go back")
  })
}

fn skipped_lines(edit app: App) {
  ui.dialog(
    "skipped",
    "Log lines that had no effect",
    width: :percent(90),
    height: :percent(70),
    () => {
      skipped = app.journal.replay.skipped
      if skipped.is_empty() { ui.label("There are none.") }
      ui.scroll_list("lines", skipped.size, follows_end: true, index => {
        ui.text("Line {skipped[index].number}: {skipped[index].reason}")
        ui.label("  {skipped[index].line}", style: muted)
      })

      escape_key(edit app, "↑ ↓ scroll   Esc go back")
    },
  )
}

fn confirm_keys(edit app: App, action: Action, help: Str, now: Moment) {
  action_key(edit app, :enter, action, now)
  escape_key(edit app, help)
}

fn action_key(edit app: App, key: tui.Key, action: Action, now: Moment) {
  if ui.is_pressed(key) {
    app.dialog = none
    app.perform(action, now)
  }
}

fn escape_key(edit app: App, help: Str) {
  ui.label("")
  ui.label(help, style: muted)
  if ui.is_pressed(:escape) { app.dialog = none }
}
