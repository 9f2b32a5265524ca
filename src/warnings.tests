// Each warning: when it's raised, what it says, and what ends it.
import io
import system { FakeDisk }
import ./log_writers { LogEdit, LogEdits, drawn_words, edit_log, empty_log, till_adds, till_logs }
import ./samples { bistro }
import ./screen { Screen, down, end, escape, four_soups_waiting, to_orders, to_stock }
import ./till_watch { time_to_finish_line }
import ./view { refresh_interval }

with Fs, Disk, FileInfo, FileControl = FakeDisk.new()

const log_edited = "The log was edited"
const sole_order = "2027-01-07T19:00:00Z order 2 Sole meunière"

fn Screen.expect_soup_and_sole(self) {
  expect @app.tonight().tickets.keys() == ["1", "2"]
  for text in ["1 Onion soup waiting", "2 Sole meunière waiting", "Sole meunière 8 sole"] {
    expect @shows(text)
  }

  expect @shows("Press l: log line 2 was skipped: it was cut short.")
  expect not @shows("line break") and not @shows(log_edited)
}

// The steps that the drawn tests take

type EditStep = change(LogEdit) | empty(is_replaced: Bool) | key(u8) | refresh | look

// How far a line's date is from the screen's clock.
table Skew | by: Duration {
  exact    | 0s
  allowed  | 5m
  over     | 5m + 2s
  hours    | 3h
}

type ClockStep =
  | line(Skew, is_behind: Bool, words: u8, is_read_by_key: Bool)
  | wait(minutes: u8)
  | look
  | edit_log
  | restart

type Ticks = Int where 1 <= it <= 14

type BreakStep =
  | add_more
  | finish
  | finish_and_begin
  | wait(Ticks)
  | key
  | look
  | edit_log
  | restart

// Short orders, and pots that are due

test "short orders are marked, and are counted even when they're out of view" {
  var screen = Screen()
  screen.press("r9 l\r{"2".repeat(20)}r4.75 l\r")
  expect screen.shows("1 order is short.") and not screen.shows("k20")
  screen.press("{to_orders}{down.repeat(19)}")
  expect screen.shows("k19 Risotto waiting")
  expect screen.shows("k20 Risotto short")
  screen.press("b\r")
  expect screen.shows("k20 Risotto waiting") and not screen.shows("short")
}

test "the screen says which pots are due when their rows are out of view" {
  var screen = Screen(bistro, (80, 20))
  screen.press("{to_stock}bs{down}bs{down}bs{end}")
  screen.wait(45m)
  expect screen.shows("2 pots are due: stock, demi-glace.")
  expect not screen.shows("│ stock") and not screen.shows("│ demi-glace")
}

// A log that can't be read or saved

test "it says so for as long as the log can't be read" {
  var screen = Screen()
  io.rename("log", "away")
  screen.wait(refresh_interval)
  screen.press("1")
  expect screen.shows("may be out of date") and screen.shows("Couldn't save")
  io.rename("away", "log")
  screen.wait(refresh_interval)
  expect not screen.shows("may be out of date")
}

test "once the disk has failed, orders are still taken, but with a warning" {
  var screen = Screen()
  Disk.failing_syncs = 1
  screen.press("1")
  expect screen.shows("Couldn't save")
  screen.press("1")
  expect screen.shows("a power cut may lose this. Order k2: Soup.")
}

// Skipped lines

test "a till's order that can't be made raises an alarm until someone looks" {
  var screen = Screen()
  screen.press("3333")
  till_logs("19:00", "order 7 Pie")
  till_logs("19:00", "order 8 Steak")
  screen.wait(1m)
  screen.press("c")
  expect screen.shows("log line 6 was skipped: not enough steaks.")
  screen.press("l")
  expect screen.shows("order 7 Pie") and screen.shows("order 8 Steak")
  screen.press(escape)
  expect not screen.shows("was skipped")
}

test "l lists each skipped line with its reason, and a part before the line that's joined to it" {
  for words in ["ready bones", "scrap bones", "cook 4 1"] { till_logs("19:00", words) }
  till_adds("2027-01-08T06:22027-01-07T19:00:00Z order 9 Pie\n")
  var screen = Screen(bistro)
  expect screen.shows("log line 4 was skipped: there's no dish called Pie.")
  screen.press("l")
  listed = screen.rows().filter_map(row => "Line {(try row.cut_text("Line ").1).cut_text("  ").0}")
  expect listed == [
    "Line 1: there's no batch recipe for bones",
    "Line 2: no pot of bones is under way",
    "Line 3: there's no order 4 1",
    "Line 4: it was cut short",
    "Line 4: there's no dish called Pie",
  ]
  expect screen.shows("2027-01-08T06:2 [cut short]")
}

test "an edit that makes an order be skipped raises the alarm again" {
  var screen = Screen()
  till_logs("19:00", "waste steaks: 1")
  screen.press("33")
  till_logs("19:00", "order 7 Pie")
  screen.wait(refresh_interval)
  screen.press("l{escape}")
  edit_log("steaks: 1", "steaks: 3")
  screen.wait(refresh_interval)
  expect not screen.app.tonight().tickets.has("k2") and screen.shows("Press l")
}

test "however the log changes, a skipped line that nobody has seen raises the alarm" (
  steps: List<(LogEdits, Bool)>,
) {
  var screen = Screen(), seen = List<Skipped>()
  for (edits, looks) in steps.first_items(8) {
    for change in edits { change.make() }
    screen.wait(refresh_interval)
    skipped = screen.app.journal.replay.skipped
    seen.retain(skip => skipped.has(skip))
    if seen.size < skipped.size { expect screen.shows("Press l") }
    if looks {
      seen = copy skipped
      screen.press("l{escape}")
      expect not screen.shows("Press l")
    }
  }
}

// An edited log

test "the warning that the log was edited outlasts every key but l" {
  var screen = Screen(bistro)
  screen.press("5s".repeat(9))
  expect screen.shows("Sole meunière 0 sole")
  is_replaced = each(false, true)
  empty_log(is_replaced)
  screen.press("5")
  for text in ["Order k1: Sole meunière.", "Sole meunière 8 sole", log_edited, "l clears this"] {
    expect screen.shows(text)
  }

  for keys in ["1", "p1"] {
    screen.press(keys)
    expect screen.shows(log_edited)
  }

  screen.wait(1m)
  expect screen.shows("Refused") and screen.shows(log_edited)
  screen.press("l{escape}")
  till_logs("19:01", "order 7 Steak frites")
  screen.wait(refresh_interval)
  expect not screen.shows(log_edited)
  empty_log(is_replaced)
  screen.wait(refresh_interval)
  expect screen.shows(log_edited)
}

test "whatever reads an edited log, the screen warns from then until someone presses l" (
  steps: List<EditStep>,
) {
  var screen = Screen(), is_due = false
  screen.press("12")
  var last_read = io.read_text("log")
  for step in steps.first_items(16) {
    log = io.read_text("log")
    match step {
      :change(change) => change.make()
      :empty(is_replaced) => empty_log(is_replaced)
      :key(key) => screen.press(["1", "3", "p", "w9 l\r", "r2 l\r"][Int(key) % 5])
      :refresh => screen.wait(1m)
      :look => {
        screen.press("l{escape}")
        is_due = false
      }
    }

    if step is :key(_) | :refresh {
      if not log.starts_with(last_read) { is_due = true }
      last_read = io.read_text("log")
    }

    expect screen.shows(log_edited) == is_due
  }
}

// A till's clock

test "a till's order that's dated an hour out counts, and warns until someone presses l" {
  (time, warning) = each(("20:00", "about 1 hour ahead"), ("18:00", "about 1 hour behind"))
  var screen = Screen()
  till_logs(time, "order 1 Steak")
  screen.wait(refresh_interval)
  expect screen.shows("Steak 3 steaks 0/h") and screen.shows(warning)
  screen.press("c")
  screen.wait(2h)
  expect screen.shows(warning)
  screen.press("l{escape}")
  screen.wait(refresh_interval)
  expect not screen.shows("is dated")
}

test "the warning says how far out the date is, however far that is" {
  (date, distance) = each(
    ("2027-01-07T19:05:10Z", "5 minutes ahead"),
    ("2027-01-07T18:00:20Z", "1 hour behind"),
    ("2027-01-07T19:00:00-05:30", "5 hours 30 min ahead"),
    ("2027-01-05T19:01:00Z", "47 hours 59 min behind"),
    ("2027-01-04T20:00:00Z", "3 days behind"),
    ("0000-01-01T00:00:00Z", "740354 days behind"),
    ("9999-12-31T23:59:59Z", "2912071 days ahead"),
  )
  var screen = Screen()
  io.append_lines("log", "{date} order 1 Steak\n")
  screen.wait(refresh_interval)
  expect screen.shows("is dated about {distance}. l clears this.")
}

test "a till that's four minutes out raises no warning" {
  var screen = Screen()
  till_logs(each("19:04", "18:56"), "order 1 Steak")
  screen.wait(refresh_interval)
  expect screen.shows("Steak 3 steaks") and not screen.shows("is dated")
}

test "at the start, old lines raise no warning, and ones from the future do" {
  till_logs("18:00", "order 1 Steak")
  expect not Screen().shows("is dated")
  till_logs("20:00", "order 2 Steak")
  expect Screen().shows("about 1 hour ahead")
}

test "whatever a line says, and however it's read, a wrong date warns until someone looks" (
  steps: List<ClockStep>,
) {
  var screen = Screen(), dates = List<Moment>(), is_due = false
  screen.press("p")
  for step in steps.first_items(12) {
    match step {
      :line(skew, is_behind, words, is_read_by_key) => {
        date = if is_behind { screen.now - skew.by } else { screen.now + skew.by }
        choices = drawn_words + ["gibberish"]
        io.append_lines("log", "{date} {choices[Int(words) % choices.size]}\n")
        if is_read_by_key { screen.press("p") } else { screen.wait(refresh_interval) }
        dates.push(date)
        if skew.by > 5m { is_due = true }
      }
      :wait(minutes) => screen.wait(1m * Int(minutes))
      :look => {
        screen.press("l{escape}")
        is_due = false
      }
      :edit_log => {
        io.save("log", "\n{io.read_text("log")}")
        screen.wait(refresh_interval)
        if dates.any(date => date > screen.now + 5m) { is_due = true }
      }
      :restart => {
        screen.restart()
        is_due = dates.any(date => date > screen.now + 5m)
      }
    }

    expect screen.shows("is dated") == is_due
  }
}

// A line with no line break

test "an order with no line break warns until it's finished, and then counts once" {
  var screen = Screen()
  till_adds("2027-01-07T19:00:00Z order 1 Steak")
  for _ in 0..12 { screen.wait(refresh_interval) }
  expect screen.shows("no line break") and screen.shows("Steak 4 steaks")
  till_adds("\n")
  screen.wait(refresh_interval)
  expect not screen.shows("no line break") and screen.shows("Steak 3 steaks")
}

test "a missing line break shares its row with an edit, and has all of it once l is pressed" {
  var screen = four_soups_waiting((80, 20))
  io.save("log", "2027")
  for _ in 0..12 { screen.wait(refresh_interval) }
  expect screen.rows()
    .has("Check disk and till: no line break at end. The log was edited. l clears this.")
  screen.press("l")
  expect screen.shows("There are none.")
  screen.press(escape)
  expect screen.rows()
    .has("Check disk and till: the last log line has no line break, so it doesn't count.")
  expect not screen.shows("edit")
}

test "the screen warns exactly while the same last line has lacked its break for five seconds" (
  steps: List<BreakStep>,
) {
  var screen = Screen(), since: Moment? = none
  screen.press("p")
  for step in [BreakStep.add_more] + steps.first_items(12) {
    match step {
      :add_more => till_adds("order")
      :finish => till_adds("\n")
      :finish_and_begin => till_adds("\norder")
      :wait(ticks) => screen.wait(refresh_interval * ticks)
      :key => screen.press("p")  // This marks the line as cut short.
      :look => screen.press("l{escape}")
      :edit_log => io.save("log", "\n{io.read_text("log")}")
      :restart => screen.restart()
    }

    if step is :restart and since is not none { since = screen.now }
    screen.wait(refresh_interval)
    if step is :finish | :finish_and_begin | :key { since = none }
    if step is :add_more | :finish_and_begin and since is none { since = screen.now }
    is_due = since is some(start) and screen.now - start >= 5s
    expect screen.shows("no line break") == is_due
  }
}

test "a till's order counts after part of a line, on every screen and after a restart" {
  till_logs("19:00", "order 1 Onion soup")
  var screens = [Screen(bistro, (100, 30)), Screen(bistro, (100, 30))]
  till_adds(each("2027-01-08T06:2", "\x00".repeat(30), "2027-01-07T19:00:00Z order 7 Onion soup"))
  for _ in 0..2 { screens[0].wait(time_to_finish_line) }
  till_adds("{sole_order}\n")
  for edit screen in screens { screen.wait(refresh_interval) }
  for screen in screens { screen.expect_soup_and_sole() }
  Screen(bistro, (100, 30)).expect_soup_and_sole()
  till_logs("19:00", "serve 2")
  screens[0].wait(refresh_interval)
  expect screens[0].app.tonight().tickets["2"].stage is :served
}

test "what the screen's own failed write leaves isn't blamed on the till, and swallows nothing" {
  till_logs("19:00", "order 1 Onion soup")
  var screen = Screen(bistro, (100, 30))
  Fs.free_bytes = each(15, "2027-01-07T19:00:00.000Z order k2 Onion soup".size)
  screen.press("1")
  expect screen.shows("Couldn't save")
  Fs.free_bytes = 1 << 20
  screen.wait(time_to_finish_line)
  expect screen.shows("Check disk and till: the last log line has no line break")
  till_adds("{sole_order}\n")
  screen.wait(refresh_interval)
  screen.expect_soup_and_sole()
  Screen(bistro, (100, 30)).expect_soup_and_sole()
}

test "a line with no break of its own doesn't count after part of another" {
  till_adds("2027-01-08T06:2{sole_order}")
  var screen = Screen(bistro)
  screen.press("1")
  expect screen.app.tonight().tickets.keys() == ["k1"] and screen.shows("cut short")
}

test "an order's id may be a time" {
  till_logs("19:00", "order 2027-01-07T19:02:11Z Onion soup")
  screen = Screen(bistro)
  expect screen.app.tonight().tickets.keys() == ["2027-01-07T19:02:11Z"]
  expect not screen.shows("was skipped")
}
