// What the screen shows, and what each key does.
import extra/term_ui as ui
import extra/tui { Style }
import ./app { App }

const refresh_interval = 500ms
const notice_time = 8s
const few_portions = 5

const plain = Style {}
const muted = Style { dim: true }
const caution = Style { color: :yellow, bold: true }
const alarm = Style { color: :red, bold: true }
const good = Style { color: :green }

data Cell { text: Text, style: Style = plain }

const dish_columns = [
  ui.TableColumn { title: "", width: :fixed(1) },
  ui.TableColumn { title: "Dish", width: :weighted(3) },
  ui.TableColumn { title: "Left", width: :fit, align: :right },
  ui.TableColumn { title: "Scarcest", width: :weighted(2) },
  ui.TableColumn { title: "Earns", width: :fit, align: :right },
]

pub fn show(edit app: App, now: Moment) {
  if ui.every("refresh", refresh_interval) { app.refresh() }

  ui.label(" Portions left tonight", style: Style { bold: true })
  ui.panel("Dishes", padding: (1, 0), () => {
    app.dish_row = cell_table(
      "dishes",
      dish_columns,
      app.tonight().menu.dishes.size,
      app.dish_row,
      row => dish_cells(app, row),
    )
  })

  status_line(edit app)
  ui.label(" 1-9 order  o order selected  p pull or put back  q quit", style: muted)
  shortcuts(edit app, now)
}

fn shortcuts(edit app: App, now: Moment) {
  for row, digit in "123456789".char_list().first_items(app.tonight().menu.dishes.size) {
    if ui.is_pressed(:char(digit)) { app.order(row, now) }
  }

  if ui.is_pressed(:char('o')) { app.order(app.dish_row, now) }
  if ui.is_pressed(:char('p')) { app.withdraw_or_restore(now) }
  if ui.is_pressed(:char('q')) { ui.quit() }
}

// Returns the row that's now selected.
fn cell_table(
  name: Str,
  columns: [ui.TableColumn],
  count: Size,
  selected: Size,
  cells: fn(Size) -> List<Cell>,
) -> Size {
  ui.table_list(name, columns, count, selected, (row, column) => {
    cell = cells(row)[column]
    ui.label(cell.text, style: cell.style, align: columns[column].align)
  })
}

fn dish_cells(app: App, row: Size) -> List<Cell> {
  tonight = app.tonight()
  name = tonight.menu.dishes.key_at(row)
  left = tonight.left(name)
  is_withdrawn = tonight.withdrawn.has(name)
  [
    Cell { text: if row < 9 { "{row + 1}" } else { "" }, style: muted },
    Cell { text: name, style: Style { dim: is_withdrawn, strike: is_withdrawn } },
    Cell { text: "{left.portions}", style: count_style(left.portions) },
    Cell { text: left.item },
    Cell { text: tonight.menu.dishes[name].earns().text() },
  ]
}

fn count_style(portions: Int) -> Style {
  if portions == 0 {
    alarm
  } else if portions <= few_portions {
    caution
  } else {
    Style { bold: true }
  }
}

fn status_line(edit app: App) {
  if app.log_problem is some(problem) { ui.label(" {problem}", style: alarm) }
  notice = app.notice else return ui.label("")
  ui.label(" {notice.text}", style: if notice.is_problem { alarm } else { good })

  // A problem stays until the next action, since nobody may have been looking.
  if not notice.is_problem and ui.after(notice.text, notice_time) { app.notice = none }
}
