// Types into the built program, PROGRAM, on a terminal of its own, and checks what it draws.
import exec
import io
import net
import settings
import tasks
import extra/tui

const kitchen = """
  closes: 22:00
  ingredient eggs: have 7, costs 3 per 12
  ingredient bones: have 4 kg, costs 3 per 1 kg
  batch stock: have 0 l, makes 6 l, takes 45 min
    bones: 4 kg
  dish Omelet: price 8
    eggs: 3
  dish Broth: price 6
    stock: 300 ml
  """

// Plays the program's output on `screen`, which is a terminal emulator, until that shows `text`.
fn wait_for(terminal: net.Conn, edit screen: tui.Pane, text: Str) {
  while not screen.frame(0).text().contains(text) {
    output = tasks.limit_waits(10s, () => terminal.next()) catch _ { none }
    _ = screen.push(output else panic("it didn't show {text}, but {screen.frame(0).text()}"))
  }
}

fn main() {
  program = settings.program("PROGRAM") else panic("PROGRAM isn't set")
  options = exec.Start {
    input: :terminal,
    output: :terminal,
    rows: 24,
    columns: 80,
    input_permit: exec.any_input(),
  }

  io.save("kitchen.txt", kitchen)
  :started(child) =
    exec.start("{program} kitchen.txt tonight.log", options) else panic("it didn't start")
  terminal = Exec.stream(child, :input) else panic("it has no terminal")
  var screen = tui.Pane.new(80, 24, 0)
  wait_for(terminal, edit screen, "Omelet")
  terminal.add("1".bytes)
  wait_for(terminal, edit screen, "Order k1: Omelet")

  // A till takes the last portion.
  io.append_lines("tonight.log", "{Clock.now()} order 7 Omelet\n")
  terminal.add("1".bytes)
  wait_for(terminal, edit screen, "not enough eggs")

  // A pot is started, and is ready early.
  terminal.add("bs".bytes)
  wait_for(terminal, edit screen, "Started a pot of stock")
  terminal.add("br".bytes)
  wait_for(terminal, edit screen, "A pot of stock is ready")

  // Two eggs break, and one of the two waiting omelets can't be made.
  terminal.add("\t\x1b[Bw2\r".bytes)
  wait_for(terminal, edit screen, "1 order is short")

  // The second table has broth instead.
  terminal.add("\t\x1b[B\t\x1b[Be".bytes)
  wait_for(terminal, edit screen, "Change this order?")
  terminal.add("\r".bytes)
  wait_for(terminal, edit screen, "Order 7 is changed to Broth")

  // The till's clock jumps, and it stops ending its lines. No key is pressed to bring these up.
  io.open_to_write("tonight.log").add("{Clock.now() + 1h} cancel 7\n{Clock.now()} cook k1")
  wait_for(terminal, edit screen, "about 1 hour ahead")
  wait_for(terminal, edit screen, "no line break")

  // A whole line after that part counts.
  io.open_to_write("tonight.log").add("{Clock.now()} order 8 Broth\n")
  wait_for(terminal, edit screen, "8  Broth")

  // The log is emptied, and a key is pressed at once.
  io.save("tonight.log", "")
  terminal.add("2".bytes)
  wait_for(terminal, edit screen, "not enough stock")
  wait_for(terminal, edit screen, "The log was edited")
  terminal.add("q".bytes)

  // Read to the end, since it can't end while the terminal's buffer is full.
  while tasks.limit_waits(10s, () => terminal.next()) is not none {}
  if not exec.wait_for_end(child) is :exited(0) { panic("it didn't end cleanly") }
}
