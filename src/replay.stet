// What the log's lines add up to, when they're applied in order from the top.
import ./evening { Evening }
import ./log_line { Event, Line, cut_short_mark }
import ./menu { Menu }

// This line tells other screens, and this one after a restart, that a sync has failed. It has a
// colon, so that no name can be taken for it.
pub const disk_failure_mark = "[warning: the disk failed here]"

const cut_short = "it was cut short"

// A line of the log that had no effect.
pub data Skipped { number: Int, line: Text, reason: Text }

pub data Refused { reason: Text }

pub type Replay {
  pub readonly evening: Evening,
  // The time on the first line that had an effect.
  pub readonly began: Moment? = none,
  pub readonly skipped: List<Skipped> = [],
  pub readonly tells_of_disk_failure: Bool = false,
  line_count: Int = 0,
}

pub fn Replay.new(take menu: Frozen<Menu>) -> Replay { Replay { evening: Evening.new(menu) } }

pub fn Replay.add(edit self, line: Line) {
  @line_count += 1

  // A part is listed with the mark that a screen would have given it.
  if line.part is some(part) { @skip("{part}{cut_short_mark}", cut_short) }
  if line.whole.is_blank() { return }
  @apply_line(line.whole) catch refused { @skip(line.whole, refused.reason) }
}

fn Replay.skip(edit self, take line: Text, reason: Str) {
  @skipped.push(Skipped { number: @line_count, line, reason })
}

fn Replay.apply_line(edit self, line: Str) {
  if line.ends_with(disk_failure_mark) {
    @tells_of_disk_failure = true
    fail Refused { reason: "the disk failed here" }
  }

  if line.ends_with(cut_short_mark) { fail Refused { reason: cut_short } }
  event = Event.parse(line) else fail Refused { reason: "it can't be read" }
  @evening.apply(event.action, event.at) catch why { fail Refused { reason: why.message() } }
  if @began is none { @began = event.at }
}
