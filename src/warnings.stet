// The words of each warning. view.stet draws them, above the notice.
import ./app { App }
import ./replay { Skipped }
import ./stove { Stove }

// Some warnings share a row, since a screen of 20 rows has room for only five of these.
pub fn rows(app: App, now: Moment) -> List<Text> {
  (unseen, outlook) = (app.journal.unseen, app.outlook)
  possible: List<Text?> = [
    app.log_problem,
    unseen.skip.map(skip => skipped_line(skip)),
    unseen.clock_error.map(error => wrong_clock(error)),
    line_break_and_edit(app.journal.till.is_line_break_overdue(now), unseen.log_edit),
    side_by_side(
      short_orders(outlook.short_orders.size),
      due_pots(app.tonight().stove, outlook.at),
    ),
  ]
  possible.filter_map(row => row)
}

fn side_by_side(left: Text?, right: Text?) -> Text? {
  if left is some(first) and right is some(second) { "{first} {second}" } else { left else right }
}

fn skipped_line(skip: Skipped) -> Text {
  "Press l: log line {skip.number} was skipped: {skip.reason}."
}

fn wrong_clock(error: Duration) -> Text {
  "Check the till: a line is dated {how_far_out(error)}. l clears this."
}

fn how_far_out(error: Duration) -> Text {
  (size, way) = if error > 0s { (error, "ahead") } else { (-error, "behind") }
  minutes = (size + 30s) / 1m
  hours = (minutes / 60).with_noun("hour", "hours")
  amount = if size >= 48h {
    "{(size + 12h) / 24h} days"
  } else if minutes < 60 {
    "{minutes} minutes"
  } else if minutes % 60 == 0 {
    hours
  } else {
    "{hours} {minutes % 60} min"
  }

  "about {amount} {way}"
}

table line_break_and_edit(lacks_break: Bool, was_edited: Bool) -> Str? {
  true  | false => "Check disk and till: the last log line has no line break, so it doesn't count."
  true  | true  => "Check disk and till: no line break at end. The log was edited. l clears this."
  false | true  => "The log was edited. l clears this."
  false | false => none
}

fn short_orders(count: Int) -> Text? {
  if count == 0 { return none }
  "{count.with_noun("order is", "orders are")} short."
}

fn due_pots(stove: Stove, now: Moment) -> Text? {
  items = stove.pots.keys().filter(item => stove.count_due(item, now) > 0)
  if items.is_empty() { return none }
  count = items.sum(item => stove.count_due(item, now))
  "{count.with_noun("pot is", "pots are")} due: {items.join(", ")}."
}
