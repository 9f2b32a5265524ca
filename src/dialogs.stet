// The boxes that open over the screen.
import extra/term_ui as ui
import ./app { App }
import ./evening { Action }
import ./styles { muted }

pub fn show(edit app: App, now: Moment) {
  dialog = app.dialog else return
  match dialog {
    :cancel(id) => cancel(edit app, id, now)
  }
}

fn cancel(edit app: App, id: Str, now: Moment) {
  ui.dialog("cancel", "Cancel order {id}?", () => {
    // The order can move on, or be edited out of the log, while this is open.
    if app.tonight().tickets.get(id) is some(ticket) {
      ui.text(match ticket.stage {
        :waiting => "{ticket.dish}\nCooking hasn't begun, so its stock comes back."
        :cooking | :served => "{ticket.dish}\nCooking has begun, so no stock comes back."
        :canceled => "{ticket.dish}\nIt has just been canceled."
      })
    }

    confirm_keys(edit app, :cancel(id), "Enter cancel it   Esc keep it", now)
  })
}

fn confirm_keys(edit app: App, action: Action, help: Str, now: Moment) {
  if ui.is_pressed(:enter) {
    app.dialog = none
    app.perform(action, now)
  }

  escape_key(edit app, help)
}

fn escape_key(edit app: App, help: Str) {
  ui.label("")
  ui.label(help, style: muted)
  if ui.is_pressed(:escape) { app.dialog = none }
}
