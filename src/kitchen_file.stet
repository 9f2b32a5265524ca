// Reads the file in which a chef writes the recipes, the costs and tonight's amounts. Each entry is
// a heading such as "batch stock: have 9 l, makes 6 l", with its recipe indented below it.
import time { TimeOfDay }
import unicode
import ./log_line { cut_short_mark }
import ./menu { Menu, Minutes, Mistake, Money, Price, Recipe }
import ./quantity { Quantity }

pub data Kitchen { menu: Menu, closes: TimeOfDay }

data Line { number: Int, text: Str }
data Entry { heading: Line, recipe: List<Line> }

pub fn parse(text: Str) -> Kitchen {
  var menu = Menu.new(), closes: TimeOfDay? = none
  for entry in entries(text) {
    (title, details) = entry.heading.text.cut(':')
    (kind, name) = title.trim().cut(' ')
    if not entry.recipe.is_empty() and kind is not "batch" | "part" | "dish" {
      fail entry.heading.mistake("only a batch, a part or a dish has indented lines below it")
    }

    if title.trim() == "closes" {
      if closes is not none {
        fail entry.heading.mistake("the closing time is given twice")
      }

      closes = TimeOfDay.parse((details else "").trim())
        else fail entry.heading.mistake(expected("closes: 22:30").message)
      continue
    }

    var recipe = Recipe.new()
    for line in entry.recipe {
      add_line(edit recipe, menu, line.text) catch e { fail line.mistake(e.message) }
    }

    add_entry(edit menu, kind, name else "", details else "", recipe) catch e {
      fail entry.heading.mistake(e.message)
    }
  }

  if menu.dishes.is_empty() { fail Mistake { message: "there are no dishes" } }
  Kitchen { menu, closes: closes else fail expected("closes: 22:30") }
}

fn entries(text: Str) -> List<Entry> {
  var found = List<Entry>(), commented_heading: Int? = none
  for index, written in text.trim_prefix("\u{feff}").lines() {
    line = Line { number: index + 1, text: written.trim() }

    // Right below a heading, it's just that heading's old wording.
    if is_commented_heading(written)
        and found.last() is some(above)
        and not above.recipe.is_empty() {
      commented_heading = line.number
    }

    if line.text.is_empty() or line.text.starts_with("#") { continue }
    if written.starts_with(line.text) {
      found.push(Entry { heading: line, recipe: [] })
      commented_heading = none
    } else if commented_heading is some(number) {
      fail line.mistake("its heading on line {number} is a comment, so put a # before this too")
    } else {
      edit entry = found.last() else fail line.mistake("this is indented, but has no heading")
      entry.recipe.push(line)
    }
  }

  found
}

fn is_commented_heading(written: Str) -> Bool {
  if not written.trim().starts_with("#") { return false }

  // With this beginning, even a heading that's only half written counts.
  (kind, _) = written.trim_chars("#").trim_prefix(" ").cut(' ')
  if written.starts_with("#") and kind is "batch" | "part" | "dish" { return true }

  var is_in_word = false
  for (at, char) in unicode.char_indices(written) {
    if not is_in_word and reads_as_heading(written[at..]) { return true }
    is_in_word = unicode.is_letter(char)
  }

  false
}

fn reads_as_heading(text: Str) -> Bool {
  (title, rest) = text.cut(':')
  (kind, some(name)) = title.trim_end().cut(' ') else return false
  details = rest else ""
  match kind {
    "dish" => field(details, "price") is some(price) and price.bytes.any(byte => byte.is_digit())
    "batch" => two_fields(details, "have", "makes") is not none
    // Any words could be a part's name. Taking a note for one only refuses the file, so that's the
    // safer mistake.
    "part" => details.is_blank() and name.words().first() is not some("of" | "is")
    else => false
  }
}

fn Line.mistake(self, message: Str) -> Mistake { Mistake { message: "line {@number}: {message}" } }

fn expected(example: Str) -> Mistake { Mistake { message: "expected a line like \"{example}\"" } }

fn add_line(edit recipe: Recipe, menu: Menu, text: Str) {
  (name, some(used)) = text.cut(':') else fail expected("butter: 20 g")
  recipe.add_line(menu, name.trim(), parse_quantity(used))
}

fn add_entry(edit menu: Menu, kind: Str, written_name: Str, details: Str, recipe: Recipe) {
  name = written_name.trim()

  // The log would skip every line that ended with such a name.
  if " {name}".ends_with(cut_short_mark) {
    fail Mistake { message: "a name can't end with{cut_short_mark}" }
  }

  // A recipe's line that named it would be a comment.
  if kind != "dish" and name.starts_with("#") {
    fail Mistake { message: "only a dish's name can begin with #" }
  }

  if kind is "ingredient" | "part" | "dish" and cut_cooking_time(details).1 is not none {
    fail Mistake { message: "only a batch has a cooking time" }
  }

  match kind {
    "ingredient" if name != "" => {
      misfit = expected("ingredient butter: have 2 kg, costs 2.40 per 250 g")
      (have, costs) = two_fields(details, "have", "costs") else fail misfit
      (price, some(pack)) = costs.cut_text(" per ") else fail misfit
      menu.add_ingredient(name, parse_quantity(have), parse_price(price), parse_quantity(pack))
    }
    "batch" if name != "" => {
      (have, rest) =
        two_fields(details, "have", "makes") else fail expected("batch stock: have 9 l, makes 6 l")
      (makes, takes) = cut_cooking_time(rest)
      minutes = takes.map(written => parse_minutes(written))
      menu.add_batch(name, parse_quantity(have), parse_quantity(makes), recipe, minutes)
    }
    "part" if name != "" => {
      if not details.is_blank() { fail expected("part pan sauce") }
      menu.add_part(name, recipe)
    }
    "dish" if name != "" => {
      price = field(details, "price") else fail expected("dish Onion soup: price 9.00")
      menu.add_dish(name, parse_price(price), recipe)
    }
    else => fail Mistake { message: "expected ingredient, batch, part or dish, and then a name" }
  }
}

fn field(text: Str, label: Str) -> Str? { text.trim().strip_prefix(label) }

fn two_fields(text: Str, first_label: Str, second_label: Str) -> (Str, Str)? {
  (first, second) = text.cut(',')
  (try field(first, first_label), try field(try second, second_label))
}

// Splits off a last field such as ", takes 45 min", if there is one.
fn cut_cooking_time(text: Str) -> (Str, Str?) {
  (before, some(last)) = text.cut_last(',') else return (text, none)
  takes = field(last, "takes") else return (text, none)
  (before, takes)
}

fn parse_minutes(text: Str) -> Minutes {
  number = text.trim().strip_suffix("min")?.trim().parse_digits(10)
  if number is some(whole) and Minutes.of(whole) is some(minutes) { return minutes }
  fail Mistake { message: "\"{text.trim()}\" isn't a whole time from 1 min to 1440 min" }
}

fn parse_quantity(text: Str) -> Quantity {
  Quantity.parse(text)
    else fail Mistake { message: "\"{text.trim()}\" isn't an amount like 250 g, 1.5 l or 3" }
}

fn parse_price(text: Str) -> Price {
  if Money.read(text.trim()) is some(price) and price >= 0 { return price }
  fail Mistake { message: "\"{text.trim()}\" isn't a price like 9.50" }
}
