// Reads the file in which a chef writes the recipes, the costs and tonight's amounts. Each entry is
// a heading such as "batch stock: have 9 l, makes 6 l", with its recipe indented below it.
import time { TimeOfDay }
import ./heading { Fields, Heading, is_commented_heading }
import ./log_line { cut_short_mark }
import ./menu { Menu, Minutes, Mistake, Money, Price, Recipe }
import ./quantity { Quantity }

pub data Kitchen { menu: Menu, closes: TimeOfDay }

type Role = heading | recipe | comment

data Line { number: Int, written: Str, role: Role }
data Entry { heading: Line, recipe: List<Line> }

pub fn parse(text: Str) -> Kitchen {
  lines = lines_of(text)
  entries = group(lines)
  check_for_commented_headings(lines)

  var menu = Menu.new(), closes: TimeOfDay? = none
  for entry in entries {
    heading = Heading.of(entry.heading.text())
    if not entry.recipe.is_empty() and heading.kind()?.has_recipe != true {
      fail entry.heading.mistake("only a batch, a part or a dish has indented lines below it")
    }

    if heading.is_closing_time() {
      if closes is not none {
        fail entry.heading.mistake("the closing time is given twice")
      }

      closes = TimeOfDay.parse(heading.details.trim())
        else fail entry.heading.mistake(expected("closes: 22:30").message)
      continue
    }

    var recipe = Recipe.new()
    for line in entry.recipe {
      add_line(edit recipe, menu, line.text()) catch e { fail line.mistake(e.message) }
    }

    add_entry(edit menu, heading, recipe) catch e { fail entry.heading.mistake(e.message) }
  }

  if menu.dishes.is_empty() { fail Mistake { message: "there are no dishes" } }
  Kitchen { menu, closes: closes else fail expected("closes: 22:30") }
}

// Blank lines are left out.
fn lines_of(file: Str) -> List<Line> {
  var lines = List<Line>()
  for index, written in file.trim_prefix("\u{feff}").lines() {
    text = written.trim()
    if text.is_empty() { continue }
    role: Role = if text.starts_with("#") {
      :comment
    } else if written.starts_with(text) {
      :heading
    } else {
      :recipe
    }

    lines.push(Line { number: index + 1, written, role })
  }

  lines
}

fn group(lines: [Line]) -> List<Entry> {
  var entries = List<Entry>()
  for line in lines {
    match line.role {
      :heading => entries.push(Entry { heading: line, recipe: [] })
      :recipe => {
        edit entry = entries.last() else fail line.mistake("this is indented, but has no heading")
        entry.recipe.push(line)
      }
      :comment => {}
    }
  }

  entries
}

// The recipe below a commented heading would join the one above. Right below a heading, though,
// such a comment is just that heading's old wording.
fn check_for_commented_headings(lines: [Line]) {
  var is_in_recipe = false, commented: Int? = none
  for line in lines {
    match line.role {
      :heading => (is_in_recipe, commented) = (false, none)
      :comment => if is_in_recipe and is_commented_heading(line.written) { commented = line.number }
      :recipe => {
        if commented is some(number) {
          fail line.mistake("its heading on line {number} is a comment, so put a # before this too")
        }

        is_in_recipe = true
      }
    }
  }
}

fn Line.text(self) -> Str { @written.trim() }

fn Line.mistake(self, message: Str) -> Mistake { Mistake { message: "line {@number}: {message}" } }

fn expected(example: Str) -> Mistake { Mistake { message: "expected a line like \"{example}\"" } }

fn add_line(edit recipe: Recipe, menu: Menu, text: Str) {
  (name, some(used)) = text.cut(':') else fail expected("butter: 20 g")
  recipe.add_line(menu, name.trim(), parse_quantity(used))
}

fn add_entry(edit menu: Menu, heading: Heading, recipe: Recipe) {
  check_name(heading)
  name = heading.name
  match fields_of(heading) {
    :ingredient(have, price, pack) =>
      menu.add_ingredient(name, parse_quantity(have), parse_price(price), parse_quantity(pack))
    :batch(have, makes, takes) => {
      minutes = takes.map(written => parse_minutes(written))
      menu.add_batch(name, parse_quantity(have), parse_quantity(makes), recipe, minutes)
    }
    :part => menu.add_part(name, recipe)
    :dish(price) => menu.add_dish(name, parse_price(price), recipe)
  }
}

fn check_name(heading: Heading) {
  // The log would skip every line that ended with such a name.
  if " {heading.name}".ends_with(cut_short_mark) {
    fail Mistake { message: "a name can't end with{cut_short_mark}" }
  }

  // A recipe's line that named it would be a comment.
  if heading.kind() is not some(:dish) and heading.name.starts_with("#") {
    fail Mistake { message: "only a dish's name can begin with #" }
  }
}

fn fields_of(heading: Heading) -> Fields {
  if heading.kind() is some(kind) {
    if kind is not :batch and heading.has_cooking_time() {
      fail Mistake { message: "only a batch has a cooking time" }
    }

    if heading.name != "" { return heading.fields() else fail expected(kind.example) }
  }

  fail Mistake { message: "expected ingredient, batch, part or dish, and then a name" }
}

fn parse_minutes(text: Str) -> Minutes {
  number = text.trim().strip_suffix("min")?.trim().parse_digits(10)
  if number is some(whole) and Minutes.of(whole) is some(minutes) { return minutes }
  fail Mistake { message: "\"{text.trim()}\" isn't a whole time from 1 min to 1440 min" }
}

fn parse_quantity(text: Str) -> Quantity {
  Quantity.parse(text)
    else fail Mistake { message: "\"{text.trim()}\" isn't an amount like 250 g, 1.5 l or 3" }
}

fn parse_price(text: Str) -> Price {
  if Money.read(text.trim()) is some(price) and price >= 0 { return price }
  fail Mistake { message: "\"{text.trim()}\" isn't a price like 9.50" }
}
