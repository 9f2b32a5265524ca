import random
import system { FakeDisk }
import ./log_writers { till_adds }
import ./quantity { Quantity }
import ./samples { clock, counts, evening_after, grams, milliliters }

with Fs, Disk, FileInfo, FileControl = FakeDisk.new()

const stamp = "2027-01-07T19:00:00.000Z"

fn open_log() -> Journal { Journal.open("log", evening_after([]).menu, clock("19:00")) }

const nothing_new = Reading { was_edited: false, new_lines: [] }

fn Journal.enter(edit self, action: Action) { _ = @record(clock("19:00"), _ => action) }

test "what's recorded survives a power cut" {
  var journal = open_log()
  journal.enter(:order("1", "Soup"))
  journal.enter(:batch("broth"))
  Disk.restart(each(0..10))
  expect io.read_text("log") == "{stamp} order 1 Soup\n{stamp} batch broth\n"
  expect counts(journal.replay.evening) == [11, 20, 4]
    and counts(open_log().replay.evening) == [11, 20, 4]
  expect open_log().replay.began == clock("19:00")
}

test "a power cut in the middle keeps all that was confirmed, and at most one more" {
  var journal = open_log(), confirmed = 0
  Disk.power_loss_after = each(0..8)
  for id in ["1", "2", "3"] {
    journal.enter(:order(id, "Risotto")) catch _ { break }
    confirmed += 1
  }

  Disk.restart(each(0..10))
  after = open_log().replay.evening
  expect confirmed <= after.tickets.size <= confirmed + 1
  expect after.left("Risotto").portions == 8 - after.tickets.size
}

test "an action is checked against what others have written, and isn't logged if it's refused" {
  var journal = open_log()
  till_adds("{stamp} withdraw Soup\n")
  expect journal.enter(:order("1", "Soup")) fails Refused { reason: "Soup is withdrawn" }
  expect io.read_text("log") == "{stamp} withdraw Soup\n"
}

test "a till's line counts once, when it's whole" {
  var journal = open_log()
  till_adds("{stamp} order 1 So")
  expect journal.catch_up(clock("19:00")) == nothing_new
  till_adds("up\n")
  expect journal.catch_up(clock("19:00"))
    == Reading { was_edited: false, new_lines: [Line { whole: "{stamp} order 1 Soup" }] }
  expect journal.catch_up(clock("19:00")) == nothing_new
  expect counts(journal.replay.evening) == [3, 6, 4] and journal.replay.skipped.is_empty()
}

test "a line that was cut short is never taken for a shorter one" {
  till_adds("{stamp} order 1 Soup\n{stamp} order 12 Soup\n{stamp} cancel 1")
  var journal = open_log()
  journal.enter(:cook("12"))
  expect open_log().replay.evening.tickets.map((_, ticket) => ticket.stage) == [:waiting, :cooking]
  expect journal.replay.skipped.map(skip => skip.reason) == ["it was cut short"]
}

test "spaces before a line are no part of another, and a # before one turns it off" {
  till_adds("  {stamp} order 1 Soup\n# {stamp} order 2 Soup\n")
  journal = open_log()
  expect journal.replay.evening.tickets.keys() == ["1"]
  expect journal.replay.skipped.map(skip => "{skip.number}: {skip.reason}")
    == ["2: it can't be read"]
}

test "a line that follows part of another has its own date checked" {
  var journal = open_log()
  till_adds("{each("2027-01-07T19", "{stamp} order 7 Soup")}{clock("18:00")} order 2 Soup\n")
  _ = journal.catch_up(clock("19:00"))
  expect journal.unseen.clock_error == -1h and journal.replay.began == clock("18:00")
}

// Some of these are refused, and some have names and ids that look like the start of a line.
const awkward_kitchen = """
  {samples.timed_kitchen}
  dish serve à deux: price 9
    rice: 1 kg
  """

fn drawn_line(edit rng: random.Rng) -> Text {
  time = [stamp, "2027-01-07T20:02:11+01:00", "2027-01-07t19:05:00z"][rng.below(3)]
  id = ["1", "12", "k2", stamp][rng.below(4)]
  dish = ["Soup", "Steak", "serve à deux"][rng.below(3)]
  choices: List<Text> = [
    "order {id} {dish}",
    "order {id} {dish}",
    "change {id} {dish}",
    "cook {id}",
    "serve {id}",
    "cancel {id}",
    "withdraw {dish}",
    "restore {dish}",
    "batch broth",
    "start glaze",
    "ready glaze",
    "scrap glaze",
    "waste rice: 10 g",
    "recount steaks: 12",
    "order 9 Pie",
  ]
  "{time} {choices[rng.below(choices.size)]}{["", "\r"][rng.below(2)]}"
}

// What a write that stopped can leave. It may end inside a character, or lack only its line break.
fn drawn_part(edit rng: random.Rng) -> List<u8> {
  line = drawn_line(edit rng)
  match rng.below(5) {
    0 => List.filled(rng.between(1, 40), u8(0))
    1 => copy line.bytes
    else => copy line.bytes[..rng.between(1, line.size)]
  }
}

fn Journal.refusals(self) -> List<Skipped> {
  @replay.skipped.filter(skip => skip.reason != "it was cut short")
}

test "whatever parts of lines come between them, whole lines are judged as if there were none" (
  seed: u64,
) {
  var rng = random.new(seed), broken_lines = List<Int>()
  (menu, now) = (evening_after([], awkward_kitchen).menu, clock("19:00"))
  var running = Journal.open("log", menu, now), clean = Journal.open("clean", menu, now)
  for number in 1..=rng.between(1, 20) {
    parts = rng.below(3)
    if parts > 0 { broken_lines.push(number) }
    for _ in 0..parts {
      till_log().add(drawn_part(edit rng))
      if rng.below(2) == 0 { _ = running.catch_up(now) }
    }

    line = drawn_line(edit rng)
    till_adds("{line}\n")
    io.open_to_write("clean").add("{line}\n")
  }

  _ = running.catch_up(now)
  _ = clean.catch_up(now)
  expect clean.replay.skipped == clean.refusals()
  for journal in [running, Journal.open("log", menu, now)] {
    expect journal.replay.evening == clean.replay.evening
      and journal.refusals() == clean.replay.skipped
    parts = journal.replay.skipped.filter(skip => not clean.replay.skipped.has(skip))
    expect parts.map(skip => skip.number) == broken_lines
  }
}

test "lines that can't be applied are listed, and the rest go on" {
  till_adds("hello\n\n{stamp} order 1 Pie\n{stamp} order 2 Soup\n{stamp} order 2 Soup\n")
  journal = open_log()
  expect counts(journal.replay.evening) == [3, 6, 4]
  expect journal.replay.skipped.map(skip => "{skip.number}: {skip.reason}")
    == ["1: it can't be read", "3: there's no dish called Pie", "5: there's already an order 2"]
}

test "a log that's edited is read again from the top" {
  var journal = open_log()
  journal.enter(:order("1", "Soup"))
  io.save("log", "{stamp} order 1 Steak\n")
  expect journal.catch_up(clock("19:00")).was_edited
  expect counts(journal.replay.evening) == [3, 7, 3]
}

fn empty_log_then(action: Action) -> Action {
  io.save("log", "") catch _ { panic("the disk has room") }
  action
}

test "nothing is confirmed if the log is edited in the middle of a turn" {
  var journal = open_log()
  journal.enter(:order("1", "Soup"))
  now = clock("19:00")
  expect journal.record(now, _ => empty_log_then(:cook("1"))) fails io.Error {
    reason: :changed,
    ..,
  }

  expect journal.replay.evening.tickets.is_empty()
}

test "a log that has gone doesn't start the evening again" {
  var journal = open_log()
  journal.enter(:order("1", "Soup"))
  io.remove("log")
  expect journal.enter(:cook("1")) fails io.Error { reason: :missing, .. }
  expect counts(journal.replay.evening) == [3, 6, 4] and not io.exists("log")
}

test "nothing is confirmed on a full disk, and it works again once there's room" {
  var journal = open_log()
  Fs.free_bytes = each(0, 30)
  expect journal.enter(:order("1", "Soup")) fails io.Error { reason: :full, .. }
  Fs.free_bytes = 1 << 20
  journal.enter(:order("1", "Soup"))
  expect counts(open_log().replay.evening) == [3, 6, 4]
}

// A failed sync can spoil a block of the file for good, along with all that's later written to it.
test "after a failed sync every screen knows that the log is at risk, and carries on" {
  var journal = open_log(), other = open_log()
  Disk.failing_syncs = 1
  expect journal.enter(:order("1", "Risotto")) fails io.Error { .. }
  other.enter(:order("2", "Risotto"))
  journal.enter(:order("3", "Risotto"))
  for screen in [journal, other, open_log()] { expect screen.is_at_risk }
  expect journal.replay.evening.tickets.keys() == ["1", "2", "3"]
  expect journal.replay.skipped.map(skip => skip.reason) == ["the disk failed here"]
}

test "a screen still knows of a failed sync when the lost lines stop reading back" {
  var journal = open_log()
  journal.enter(:order("1", "Risotto"))
  Disk.failing_syncs = 1
  expect journal.enter(:order("2", "Risotto")) fails io.Error { .. }
  reading = journal.catch_up(clock("19:00"))
  expect not reading.was_edited and not reading.new_lines.is_empty()
  io.save("log", "{stamp} order 1 Risotto\n")
  expect journal.catch_up(clock("19:00")).was_edited and journal.is_at_risk
}

test "whichever change the disk fails, what's confirmed survives a power cut, and counts once" {
  var screens = [open_log(), open_log()], confirmed = 0
  Disk.failing_changes = [each(0..8)]
  for turn in 0..4 {
    screens[turn % 2].enter(:waste("rice", grams(1))) catch _ { continue }
    if not screens[turn % 2].is_at_risk { confirmed += 1 }
  }

  Disk.restart(each(0..10))
  wasted = 2000 - open_log().replay.evening.larder.free.of("rice").units / 1000
  expect confirmed <= wasted <= 4
}

// The points in a screen's turn at which a till, which takes no lock, can get in.
type Gap = before_write | after_write

type Till { log: io.File, gap: Gap, writes: List<Text> }

fn Till.get_in(edit self, gap: Gap) {
  if gap == @gap and not @writes.is_empty() {
    @log.add(@writes.remove(0)) catch _ { panic("the disk has room") }
  }
}

Till is FileControl {
  fn append(edit self, file: system.OpenFile, data: [u8]) -> FileControl.append {
    @get_in(:before_write)
    outcome = FileControl.append(file, data)
    @get_in(:after_write)
    outcome
  }

  forward reopen, check_write_access_in, open_append, set_crash_log, set_crash_file, make_pipe_in
  forward remove_in, remove_folder_in, rename_new_in, swap_in, link_in, symlink_in, any_link_in
  forward chmod_in, chown_in, set_times_in, flock, sync_filesystem, send_to_drive, set_attribute
  forward clone_file
}

// The till writes one of `writes` each time that the screen comes to the gap.
fn Journal.order_soup_beside(edit self, take log: io.File, gap: Gap, writes: [Text]) {
  with FileControl = Till { log, gap, writes } { @enter(:order("1", "Soup")) }
}

fn till_log() -> io.File { io.open_to_write("log") }

test "an order counts once, wherever a till's whole or unfinished line gets in" {
  var journal = open_log()
  written = each("{stamp} order 2 Steak\n", "{stamp} order 2 St")
  journal.order_soup_beside(till_log(), each(Gap.all), [written])
  expect io.read_text("log").starts_with(written) or io.read_text("log").ends_with(written)
  Disk.restart(0)
  expect open_log().replay.evening.tickets.count((_, ticket) => ticket.dish == "Soup") == 1
  expect open_log().replay.evening == journal.replay.evening
  expect journal.replay.skipped.all(skip => skip.reason != "there's already an order 1")
}

// Nothing would refuse a second line for this, as it would for an order.
test "waste counts once, whatever part of a line gets in just before it" (seed: u64) {
  var rng = random.new(seed), journal = open_log()
  own_line = "{stamp} waste rice: 1 g"
  part = each(drawn_part(edit rng).utf8_lossy(), own_line)
  with FileControl = Till { log: till_log(), gap: :before_write, writes: [part] } {
    journal.enter(:waste("rice", grams(1)))
  }

  for screen in [journal, open_log()] {
    expect screen.replay.evening.larder.free.of("rice") == 1999
  }
}

test "an order isn't confirmed if a till has just taken the last portion" {
  var journal = open_log()
  journal.enter(:waste("broth", milliliters(1500)))
  expect journal.order_soup_beside(till_log(), :before_write, [
    "{stamp} order 2 Soup\n",
  ]) fails Refused { reason: "not enough broth" }
  expect open_log().replay.evening.tickets.keys() == ["2"]
}

// A till that writes once the turn has begun makes it refuse our line. This one adds stray text in
// each of the first `spoiled` attempts.
fn order_soup_after_stray_text(spoiled: Int) -> Action {
  log = io.read_text("log") catch _ { panic("the log is there") }
  if log.count("stray") < spoiled {
    till_adds("stray") catch _ { panic("the disk has room") }
  }

  :order("1", "Soup")
}

test "an order gets in after a busy till has spoiled many attempts in a row" {
  var journal = open_log()
  _ = journal.record(clock("19:00"), _ => order_soup_after_stray_text(30))
  expect open_log().replay.evening.tickets.keys() == ["1"]
    and io.read_text("log").count("stray") == 30
}

test "it gives up, and confirms nothing, if a till spoils every attempt" {
  var journal = open_log()
  expect journal.record(
    clock("19:00"),
    _ => order_soup_after_stray_text(max_attempts),
  ) fails io.Error { reason: :changed, .. }

  expect open_log().replay.evening.tickets.is_empty()
}

test "other screens hear of a failed sync even if a till wrote during it" {
  var journal = open_log()
  log = till_log()
  Disk.failing_syncs = 1
  written = each("{stamp} order 2 Steak\n", "{stamp} order 2 St")
  expect journal.order_soup_beside(log, each(Gap.all), [written]) fails io.Error { .. }
  expect open_log().is_at_risk
}

test "any name that the kitchen file accepts can be used through the log" (drawn: Text) {
  name = each(drawn, "Pie\t no. 2", "Pie{cut_short_mark}", cut_short_mark, disk_failure_mark)
  kitchen = """
    closes: 22:00
    ingredient eggs: have 9, costs 1 per 1
    batch raw {name}: have 0, makes 2
      eggs: 1
    dish {name}: price 5
      raw {name}: 1
    dish plain {name}: price 5
      eggs: 1
    """
  menu = evening_after([], kitchen).menu catch _ { return }
  (item, dish) = (menu.items.key_at(1), menu.dishes.key_at(0))
  var journal = Journal.open("log", menu, clock("19:00"))
  lost = Quantity { amount: 1, measure: :pieces }
  actions: List<Action> = [
    :batch(item),
    :waste(item, lost),
    :withdraw(dish),
    :restore(dish),
    :order("1", dish),
    :change("1", menu.dishes.key_at(1)),
    :change("1", dish),
  ]
  for action in actions { journal.enter(action) }
  expect journal.replay.evening == evening_after(actions, kitchen)
}
