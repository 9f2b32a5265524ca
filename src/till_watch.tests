import ./samples { clock }

fn dated(time: Str) -> Text { "{clock(time)} cook 1" }

test "a line that's read late is judged by when it could have been added" {
  (time, error) = each(
    ("18:54", some(-6m)),
    ("18:55", none),
    ("19:30", none),
    ("20:05", none),
    ("20:06", some(6m)),
  )
  var watch = TillWatch()
  watch.note_read([], clock("19:00"))
  watch.note_read([dated(time)], clock("20:00"))
  expect watch.clock_error == error
}

test "the last wrong date is the one that's reported" {
  var watch = TillWatch()
  watch.note_read([dated("21:00"), dated("19:10"), dated("19:00"), "hello"], clock("19:00"))
  expect watch.clock_error == 10m
}

test "a line that agrees with the screen's clock is right, even if that was just put back" {
  var watch = TillWatch()
  watch.note_read([], clock("20:00"))
  watch.note_read([dated("19:00")], clock("19:00"))
  expect watch.clock_error is none
}
