// Looks at the log, as it's read, for signs of a faulty till. It never changes what a line does.
import ./log_line { Line }

const max_clock_error = 5m
pub const time_to_finish_line = 5s

// A last line with no line break.
data Unfinished { added_after: Moment?, first_seen: Moment }

pub type TillWatch {
  // A new line was added after this. So the till isn't blamed for a screen that was slow to read
  // it. It's none at the start and after an edit, when a line may be of any age.
  last_read: Moment? = none,
  unfinished: Unfinished? = none,
}

pub fn TillWatch.new() -> TillWatch { TillWatch {} }

// Call this for every read of the log, with the lines that were new. It returns the clock error of
// the last one that has a wrong date.
pub fn TillWatch.note_read(
  edit self,
  lines: [Line],
  ends_mid_line: Bool,
  now: Moment,
) -> Duration? {
  var last_error: Duration? = none
  for line in lines {
    if line.part is some(part) { last_error = @note_write(part, now) else last_error }
    last_error = @note_write(line.whole, now) else last_error
  }

  if not ends_mid_line {
    @unfinished = none
  } else if @unfinished is none {
    @unfinished = Unfinished { added_after: @last_read, first_seen: now }
  }

  @last_read = now
  last_error
}

fn TillWatch.note_write(edit self, text: Str, now: Moment) -> Duration? {
  // Unless this read is from the top, it begins with the write that was unfinished.
  finished = if @last_read is none { none } else { @unfinished.take() }
  added_after = if finished is some(begun) { begun.added_after } else { @last_read }
  clock_error(try log_line.date_of(text), added_after, now)
}

// How far ahead the date is, or behind if that's negative. It's none if the date is near enough.
fn clock_error(date: Moment, added_after: Moment?, now: Moment) -> Duration? {
  if date - now > max_clock_error { return date - now }

  // The screen's own clock may have been put back.
  earliest = min(try added_after, now)
  if earliest - date > max_clock_error { date - earliest } else { none }
}

// The next read begins again from the top.
pub fn TillWatch.note_edit(edit self) { @last_read = none }

pub fn TillWatch.unfinished_since(self) -> Moment? { @unfinished?.first_seen }

pub fn TillWatch.is_line_break_overdue(self, now: Moment) -> Bool {
  @unfinished_since() is some(since) and now - since >= time_to_finish_line
}
