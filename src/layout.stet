// How the screen's rows are shared out. From the top, it has the dishes, the suggestions, and the
// stock and the orders side by side.

const border_and_titles = 3
const least_panel_rows = border_and_titles + 1
pub const max_start_rows = 2
pub const max_withdrawal_rows = 3
const least_suggestion_rows = 3

// What has to be shown.
pub data Contents { dishes: Size, has_start: Bool, has_withdrawal: Bool }

// The stock and the orders get the rest.
pub data Heights { dishes: Int, suggestions: Int }

// `room` is the rows that the heading, the warnings, the notice and the help leave. With every
// warning on a screen of 20 rows, that's 11.
pub fn heights(contents: Contents, screen_rows: Size, room: Size) -> Heights {
  // The keys act on each panel's selection, so the stock and the orders must have a row for theirs.
  claim if room >= 11 {
    result.dishes + result.suggestions + least_panel_rows <= room
  }

  start = if contents.has_start { max_start_rows } else { 0 }
  withdrawal = if contents.has_withdrawal { max_withdrawal_rows } else { 0 }

  // The suggestions choose first, so it's the dishes that give way.
  suggestions = share(
    wanted: start + withdrawal,
    available: room - 2 * least_panel_rows,
    guaranteed: least_suggestion_rows,
  )
  dishes = share(
    wanted: min(contents.dishes + border_and_titles, screen_rows / 2),
    available: room - suggestions - least_panel_rows,
    guaranteed: least_panel_rows,
  )
  Heights { dishes, suggestions }
}

fn share(wanted: Int, available: Int, guaranteed: Int) -> Int {
  if wanted <= guaranteed { wanted } else { available.clamp(guaranteed, wanted) }
}
