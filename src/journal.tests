import system { FakeDisk }
import ./samples { clock, counts, evening_after, grams }

with Fs, Disk, FileInfo, FileControl = FakeDisk.new()

const stamp = "2027-01-07T19:00:00.000Z"

fn open_log() -> Journal { Journal.open("log", evening_after([]).menu) }

fn Journal.enter(edit self, action: Action) { _ = @record(clock("19:00"), _ => action) }

fn till_writes(text: Str) {
  file = io.open_to_write("log")
  file.add(text)
}

test "what's recorded survives a power cut" {
  var journal = open_log()
  journal.enter(:order("1", "Soup"))
  journal.enter(:batch("broth"))
  Disk.restart(each(0..10))
  expect io.read_text("log") == "{stamp} order 1 Soup\n{stamp} batch broth\n"
  expect counts(journal.evening) == [11, 20, 4] and counts(open_log().evening) == [11, 20, 4]
  expect open_log().began == clock("19:00")
}

test "a power cut in the middle keeps all that was confirmed, and at most one more" {
  var journal = open_log(), confirmed = 0
  Disk.power_loss_after = each(0..8)
  for id in ["1", "2", "3"] {
    journal.enter(:order(id, "Risotto")) catch _ { break }
    confirmed += 1
  }

  Disk.restart(each(0..10))
  after = open_log().evening
  expect confirmed <= after.tickets.size <= confirmed + 1
  expect after.left("Risotto").portions == 8 - after.tickets.size
}

test "an action is checked against what others have written, and isn't logged if it's refused" {
  var journal = open_log()
  till_writes("{stamp} withdraw Soup\n")
  expect journal.enter(:order("1", "Soup")) fails Refused { reason: "Soup is withdrawn" }
  expect io.read_text("log") == "{stamp} withdraw Soup\n"
}

test "a till's line counts once, when it's whole" {
  var journal = open_log()
  till_writes("{stamp} order 1 So")
  expect journal.catch_up() == :same
  till_writes("up\n")
  expect journal.catch_up() == :grown
  expect journal.catch_up() == :same
  expect counts(journal.evening) == [3, 6, 4]
}

test "a line that was cut short is never taken for a shorter one" {
  till_writes("{stamp} order 1 Soup\n{stamp} order 12 Soup\n{stamp} cancel 1")
  var journal = open_log()
  journal.enter(:cook("12"))
  expect open_log().evening.tickets.map((_, ticket) => ticket.stage) == [:waiting, :cooking]
  expect journal.skipped.map(skip => skip.reason) == ["it was cut short"]
}

test "lines that can't be applied are listed, and the rest go on" {
  till_writes("hello\n\n{stamp} order 1 Pie\n{stamp} order 2 Soup\n{stamp} order 2 Soup\n")
  journal = open_log()
  expect counts(journal.evening) == [3, 6, 4]
  expect journal.skipped.map(skip => "{skip.number}: {skip.reason}")
    == ["1: it can't be read", "3: there's no dish called Pie", "5: there's already an order 2"]
}

test "a log that's edited is read again from the top" {
  var journal = open_log()
  journal.enter(:order("1", "Soup"))
  io.save("log", "{stamp} order 1 Steak\n")
  expect journal.catch_up() == :rewritten
  expect counts(journal.evening) == [3, 7, 3]
}

test "a log that has gone doesn't start the evening again" {
  var journal = open_log()
  journal.enter(:order("1", "Soup"))
  io.remove("log")
  expect journal.enter(:cook("1")) fails io.Error { reason: :missing, .. }
  expect counts(journal.evening) == [3, 6, 4] and not io.exists("log")
}

test "nothing is confirmed on a full disk, and it works again once there's room" {
  var journal = open_log()
  Fs.free_bytes = each(0, 30)
  expect journal.enter(:order("1", "Soup")) fails io.Error { reason: :full, .. }
  Fs.free_bytes = 1 << 20
  journal.enter(:order("1", "Soup"))
  expect counts(open_log().evening) == [3, 6, 4]
}

// A failed sync can spoil a block of the file for good, along with all that's later written to it.
test "after a failed sync every screen knows that the log is at risk, and carries on" {
  var journal = open_log(), other = open_log()
  Disk.failing_syncs = 1
  expect journal.enter(:order("1", "Risotto")) fails io.Error { .. }
  other.enter(:order("2", "Risotto"))
  journal.enter(:order("3", "Risotto"))
  for screen in [journal, other, open_log()] { expect screen.is_at_risk }
  expect journal.evening.tickets.keys() == ["1", "2", "3"]
  expect journal.skipped.map(skip => skip.reason) == ["the disk failed here"]
}

test "whichever change the disk fails, what's confirmed survives a power cut, and counts once" {
  var screens = [open_log(), open_log()], confirmed = 0
  Disk.failing_changes = [each(0..8)]
  for turn in 0..4 {
    screens[turn % 2].enter(:waste("rice", grams(1))) catch _ { continue }
    if not screens[turn % 2].is_at_risk { confirmed += 1 }
  }

  Disk.restart(each(0..10))
  wasted = 2000 - open_log().evening.stock.of("rice").units / 1000
  expect confirmed <= wasted <= 4
}
