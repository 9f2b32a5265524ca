// Looks at the log, as it's read, for signs of a faulty till. It never changes what a line does.
import ./log_line

const max_clock_error = 5m

// When a line reached the log. `earliest` is none if it was there at the start, or before an edit.
data Arrival { earliest: Moment?, latest: Moment }

// How far ahead the date is, or behind if that's negative. It's none if the date is near enough.
fn Arrival.clock_error(self, date: Moment) -> Duration? {
  if date - @latest > max_clock_error { return date - @latest }
  earliest = try @earliest
  if earliest - date > max_clock_error { date - earliest } else { none }
}

pub type TillWatch {
  // That of the last line with a wrong date, until someone has seen it.
  pub readonly clock_error: Duration? = none,
  // A new line arrived after this. So the till isn't blamed for a screen that was slow to read it.
  last_read: Moment? = none,
}

pub fn TillWatch.new() -> TillWatch { TillWatch {} }

// Call this for every read of the log, with the whole lines that were new.
pub fn TillWatch.note_read(edit self, lines: [Str], now: Moment) {
  arrival = Arrival { earliest: @last_read.map(last => min(last, now)), latest: now }
  for line in lines {
    date = log_line.date_of(line) else continue
    @clock_error = arrival.clock_error(date) else @clock_error
  }

  @last_read = now
}

// The next read begins again from the top.
pub fn TillWatch.note_edit(edit self) { @last_read = none }

pub fn TillWatch.mark_clock_error_seen(edit self) { @clock_error = none }
