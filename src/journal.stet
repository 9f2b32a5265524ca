// The evening's log, which this screen, other screens and a till all append to.
//
// The evening here is only ever what the log's whole lines add up to. Even our own actions take
// effect by being read back, so every screen agrees, before a restart and after it.
import file_details
import io
import ./evening { Action, Evening }
import ./log_line { Event, Line, cut_short_mark }
import ./menu { Menu }
import ./replay { Refused, Replay, Skipped, disk_failure_mark }
import ./till_watch { TillWatch }

const read_write_for_all = 0x1b6

const lock_wait = 2s

// On a long log an attempt takes milliseconds, so a busy till can spoil more than half of them.
const max_attempts = 100

// What has been found in the log since someone last looked. Each raises a warning until then.
pub data Unseen {
  // The last line that was skipped.
  skip: Skipped? = none,
  // How far out the last wrong date was.
  clock_error: Duration? = none,
  log_edit: Bool = false,
}

pub type Journal {
  path: Path,
  // The log as it was last read, up to its last line break, and what that adds up to.
  whole_lines: Frozen<List<u8>> = Frozen.of([]),
  pub readonly replay: Replay,
  // A sync has failed. That can spoil a block of the file without a sign, so a power cut may now
  // lose later lines too, though their own syncs succeed. Mending it would mean cutting or
  // replacing the file, which could lose a till's lines.
  pub readonly is_at_risk: Bool = false,
  pub readonly till: TillWatch = TillWatch(),
  pub readonly unseen: Unseen = Unseen {},
}
  // **No line that has been read changes or goes without a warning, and only looking clears that.**
  claim every method except [mark_warnings_seen] {
    @unseen.log_edit
      or (not old @unseen.log_edit and @whole_lines.value.starts_with((old @whole_lines).value))
  }

// What one reading of the log found. After an edit, all of its lines are new.
pub data Reading { was_edited: Bool, new_lines: List<Line> }

// Creates the log if it's missing.
pub fn Journal.open(path: Path, take menu: Frozen<Menu>, now: Moment) -> Journal {
  _ = io.open_to_write(path)
  var journal = Journal { path, replay: Replay(menu) }
  _ = journal.catch_up(now)
  journal
}

// Applies the lines that are new. If an old one was edited, it starts again from the top.
pub fn Journal.catch_up(edit self, now: Moment) -> Reading {
  // **An edit is never read past.**
  claim if succeeds {
    any io.read(_, _) returned found {
      found.starts_with((old @whole_lines).value) or @unseen.log_edit
    }
  }

  (whole_lines, ends_mid_line) = drop_unfinished_line(io.read(@path))
  was_edited = not whole_lines.starts_with(@whole_lines.value)
  if was_edited { @start_again() }
  new_lines = @replay_lines(whole_lines[@whole_lines.size..])
  if @till.note_read(new_lines, ends_mid_line, now) is some(error) { @unseen.clock_error = error }
  @whole_lines = Frozen.of(whole_lines)
  Reading { was_edited, new_lines }
}

// Also says whether there was one.
fn drop_unfinished_line(take contents: List<u8>) -> (List<u8>, Bool) {
  claim (old contents).starts_with(result.0)

  end = if contents.find_last('\n') is some(last) { last + 1 } else { 0 }
  ends_mid_line = end < contents.size
  contents.truncate(end)
  (contents, ends_mid_line)
}

// Forgets the lines of a log that has been edited. What's known of the disk and the till stays.
fn Journal.start_again(edit self) {
  @whole_lines = Frozen.of([])
  @replay = Replay(@replay.evening.menu)
  @unseen.skip = none
  @unseen.log_edit = true
  @till.note_edit()
}

fn Journal.replay_lines(edit self, added: [u8]) -> List<Line> {
  lines = added.utf8_lossy().lines().map(text => Line.split(text, @replay.evening.menu))
  skipped_before = @replay.skipped.size
  for line in lines { @replay.add(line) }
  if @replay.skipped[skipped_before..].last() is some(skip) { @unseen.skip = skip }
  if @replay.tells_of_disk_failure { @is_at_risk = true }
  lines
}

pub fn Journal.mark_warnings_seen(edit self) { @unseen = Unseen {} }

// Returns once the action has taken effect and, unless `is_at_risk`, is on the disk. `choose` sees
// the evening while other screens are locked out, so that it can pick an id that's free.
//
// After an `io.Error` the line may be in the log all the same, and `catch_up` then finds it.
pub fn Journal.record(edit self, at: Moment, choose: fn(Evening) -> Action) -> Action {
  // **It succeeds only once `append` says that the line is in, and then writes no more.**
  claim if succeeds { last Journal.append returned true }
  claim before Journal.append(_, _, _, _) { not Journal.append returned true }

  // This fails if the log has gone, where taking a turn would quietly start a new evening.
  _ = @catch_up(at)

  for _ in 0..max_attempts {
    var turn = io.open_appender(@path, wait: lock_wait, append_only: true)
    _ = @catch_up(at)
    action = choose(@replay.evening)
    var trial = copy @replay.evening
    trial.apply(action, at) catch why { fail Refused { reason: why.message() } }
    if @append(edit turn, Event { at, action }.written(), at) { return action }
  }

  fail io.error(@path, :changed)
}

// Returns false if the line isn't in the log. A till takes no lock, so it can get in the way, and
// only reading back tells whether it did.
fn Journal.append(edit self, edit turn: io.Appender, line: Str, now: Moment) -> Bool {
  // **A line is written once, and the log is synced after it.**
  claim io.Appender.add.calls.size <= 1
  claim before io.Appender.add(_, _) { io.sync never called }
  claim if succeeds { io.sync(old @path) returned _ }

  skipped_before = @replay.skipped.size
  ending = if turn.size > @whole_lines.size { "{cut_short_mark}\n" } else { "" }
  turn.add("{ending}{line}\n") catch io.Error { reason: :changed, .. } {}
  io.sync(@path) catch error {
    @is_at_risk = true

    // The turn would refuse this if a till had written meanwhile. If it fails all the same, the
    // sync's failure is the one to report.
    file_details.append(@path, "{disk_failure_mark}\n", read_write_for_all) catch _ {}
    fail error
  }

  reading = @catch_up(now)
  if reading.was_edited { fail io.error(@path, :changed) }
  if @replay.skipped[skipped_before..].first_where(skip => skip.line == line) is some(ours) {
    fail Refused { reason: ours.reason }
  }

  reading.new_lines.any(found => found.whole == line)
}
