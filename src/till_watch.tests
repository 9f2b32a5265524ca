import ./samples { clock }

fn dated(time: Str) -> Line { Line { whole: "{clock(time)} cook 1" } }

test "a line that's read late is judged by when it could have been added" {
  (time, error) = each(
    ("18:54", some(-6m)),
    ("18:55", none),
    ("19:30", none),
    ("20:05", none),
    ("20:06", some(6m)),
  )
  var watch = TillWatch()
  expect watch.note_read([], false, clock("19:00")) is none
  expect watch.note_read([dated(time)], false, clock("20:00")) == error
}

test "the last wrong date is the one that's reported" {
  var watch = TillWatch()
  lines = [dated("21:00"), dated("19:10"), dated("19:00"), Line { whole: "hello" }]
  expect watch.note_read(lines, false, clock("19:00")) == 10m
}

test "a line that agrees with the screen's clock is right, even if that was just put back" {
  var watch = TillWatch()
  expect watch.note_read([], false, clock("20:00")) is none
  expect watch.note_read([dated("19:00")], false, clock("19:00")) is none
}

test "a line that's finished late is judged by when it was begun, and the next by its own time" {
  (late, next, error) =
    each(("18:00", "19:30", some(-1h)), ("19:00", "19:00", some(-30m)), ("19:00", "19:30", none))
  var watch = TillWatch()
  expect watch.note_read([], false, clock("19:00")) is none
  expect watch.note_read([], true, clock("19:00")) is none
  expect watch.note_read([], true, clock("19:30")) is none
  expect watch.note_read([dated(late), dated(next)], false, clock("19:30")) == error
  expect watch.unfinished_since() is none
}

test "an old line that was unfinished at the start isn't taken for a wrong clock" {
  var watch = TillWatch()
  expect watch.note_read([], true, clock("19:00")) is none
  marked = Line { whole: "{dated("18:00").whole}{log_line.cut_short_mark}" }
  expect watch.note_read([marked], false, clock("19:01")) is none
}
