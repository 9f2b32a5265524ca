// What a till, or a person with an editor, does to the log in a test. Each file that uses these
// provides a fake disk.
import io

// Adds a whole line, at a time such as "19:30" on the evening of the tests.
pub fn till_logs(time: Str, words: Str) {
  io.append_lines("log", "2027-01-07T{time}:00Z {words}\n")
}

// Adds just this text, with no line break of its own.
pub fn till_adds(text: Str) { io.open_to_write("log").add(text) }

pub fn edit_log(old_text: Str, new_text: Str) {
  io.save("log", io.read_text("log").replace(old_text, new_text))
}

pub fn empty_log(is_replaced: Bool) {
  if is_replaced { io.save("log", "") } else { io.open_to_write("log").resize(0) }
}

// What a till or a person can do to the log. A line that's added last is like a till's.
pub type LogEdit = insert(position: u8, words: u8) | remove(position: u8)

pub type LogEdits = List<LogEdit> where it.size <= 12

pub const drawn_words: List<Text> = [
  "order a Steak",
  "order b Steak",
  "order c Soup",
  "order d Soup",
  "order e Pie",
  "serve a",
  "cancel c",
  "waste steaks: 3",
  "waste broth: 1 l",
]

pub fn LogEdit.make(self) {
  var lines = io.read_text("log").lines().map(line => "{line}\n")
  match self {
    :insert(position, words) => lines.insert(
      Int(position) % (lines.size + 1),
      "2027-01-07T19:00:00Z {drawn_words[Int(words) % drawn_words.size]}\n",
    )
    :remove(position) => if not lines.is_empty() { _ = lines.remove(Int(position) % lines.size) }
  }

  io.save("log", lines.join(""))
}

// Each line of the log, without its time.
pub fn logged_words() -> List<Text> {
  io.read_text("log").lines().map(line => "{line.cut(' ').1 else ""}")
}
