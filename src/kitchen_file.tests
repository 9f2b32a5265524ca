import random
import ./drawn_kitchen
import ./samples { bistro }

const start = "closes: 22:00\ningredient egg: have 6, costs 3 per 12\n"

fn mistake_in(text: Str) -> Text {
  _ = parse(text) catch mistake { return mistake.message }
  "no mistake"
}

test "the demo loads" {
  kitchen = parse(bistro)
  expect kitchen.closes == TimeOfDay.of(22, 30, 0)
  expect kitchen.menu.dishes.size == 6 and kitchen.menu.items.size == 16
  expect kitchen.menu.opening_stock.of("demi-glace") == 1500
  expect kitchen.menu.items["stock"].batch?.makes == 6000
  expect kitchen.menu.dishes["Braised short rib"].needs["stock"] == 200
  expect kitchen.menu.dishes["Sole meunière"].earns() == 18.52
}

test "a file from Windows loads, with tabs and stray spaces" {
  text = "\u{feff}{start}dish  Omelet : price 8 \n\tegg : 3\n".replace("\n", "\r\n")
  expect parse(text).menu.dishes["Omelet"].cost == 0.75
}

test "a mistake is reported with its line" {
  (rest, message) = each(
    ("dish A: price 8", "line 3: A has no ingredients"),
    ("dish A: price -8\n egg: 1", `line 3: "-8" isn't a price like 9.50`),
    ("dish A: 8\n egg: 1", `line 3: expected a line like "dish Onion soup: price 9.00"`),
    ("dish A: price 8\n 2 egg", `line 4: expected a line like "butter: 20 g"`),
    ("dish A: price 8\n egg: two", `line 4: "two" isn't an amount like 250 g, 1.5 l or 3`),
    ("dish egg: price 8\n egg: 1", "line 3: there's already something called egg"),
    ("dish A [cut short]: price 8\n egg: 1", "line 3: a name can't end with [cut short]"),
    ("dish: price 8", "line 3: expected ingredient, batch, part or dish, and then a name"),
    ("part a\n a: 1", "line 4: there's no ingredient, batch or part called a above this"),
    ("part a: makes 2\n egg: 1", `line 3: expected a line like "part pan sauce"`),
    ("batch a: have 1 l, makes 0 l\n egg: 1", "line 3: this amount of a can't be 0"),
    ("batch a: have 1 l, makes 1 kg\n egg: 1", "line 3: a is measured in ml or l"),
    ("ingredient a: have 1 kg, costs 2 per 1", "line 3: a is measured in g or kg"),
    (" egg: 1", "line 2: only a batch, a part or a dish has indented lines below it"),
    ("closes: 23:00", "line 3: the closing time is given twice"),
    ("", "there are no dishes"),
  )
  expect mistake_in(start + rest) == message
}

fn with_custard(ending: Str) -> Text {
  "{start}batch custard: have 0 l, makes 1 l{ending}\n egg: 5\ndish Flan: price 6\n custard: 1 l"
}

test "a batch may have a cooking time, and its pot then has a cost" {
  (ending, time) = each((", takes 1 min", 1m), (",takes  45min ", 45m), (", takes 1440 min", 24h))
  expect parse(with_custard(ending)).menu.items["custard"].batch?.cooking
    == menu.Cooking { time, cost: 1.25 }
  expect parse(with_custard("")).menu.items["custard"].batch?.cooking is none
}

test "a cooking time is from 1 to 1440 whole minutes" {
  time = each("0 min", "1.5 min", "1441 min", "-5 min", "45", "1 h", "min", "{"9".repeat(30)} min")
  expect mistake_in(with_custard(", takes {time}"))
    == "line 3: \"{time}\" isn't a whole time from 1 min to 1440 min"
}

test "only a batch has a cooking time, and just one" {
  entry = each("ingredient ham: have 1, costs 2 per 1, takes 5 min", "dish A: price 8, takes 5 min")
  expect mistake_in(start + entry) == "line 3: only a batch has a cooking time"
  expect mistake_in(with_custard(", takes 5 min, takes 6 min"))
    == `line 3: "1 l, takes 5 min" isn't an amount like 250 g, 1.5 l or 3`
}

test "a file needs a closing time, and begins with a heading" {
  omelet = "{start}dish Omelet: price 8\n egg: 3"
  wanted = `expected a line like "closes: 22:30"`
  expect mistake_in(omelet.replace("closes: 22:00", "")) == wanted
  expect mistake_in(omelet.replace("22:00", "25:00")) == "line 1: {wanted}"
  expect mistake_in(" {omelet}") == "line 1: this is indented, but has no heading"
}

test "a damaged file never causes a panic" (position: u16, removed: u8, inserted: Text) {
  before = bistro.first_bytes(Int(position) % bistro.size)
  after = bistro.last_bytes(max(bistro.size - before.size - Int(removed), 0))
  _ = mistake_in("{before}{inserted}{after}")
}

test "a drawn kitchen's needs and costs are those of every path through its recipes" (seed: u64) {
  var rng = random.new(seed)
  drawn = drawn_kitchen.Kitchen.drawn(edit rng)
  loaded = parse(drawn.file()).menu
  for entry in drawn.all(:batch) + drawn.all(:dish) {
    var expected_needs = Map<Text, Int>()
    for item, need in drawn.needs(entry) {
      if need > 0 { expected_needs[drawn.name(item)] = need }
    }

    name = drawn.name(entry)
    needs = loaded.items.get(name)?.batch?.needs else loaded.dishes[name].needs
    expect Map.of_pairs(needs.map((item, need) => (item, need.units))) == expected_needs
  }

  for entry in drawn.all(:dish) {
    dish = loaded.dishes[drawn.name(entry)]
    expect dish.earns().units == drawn.entries[entry].cents - dish.cost.units

    // Costs are worked out in floats, so one that ends in half a cent may be rounded either way.
    expect (F64(dish.cost.units) - drawn.cost_in_cents(entry)).abs() <= 0.500001
  }
}

// In a recipe, its line would be taken for a comment.
test "only a dish's name can begin with #" {
  tin = "ingredient #10 tin: have 2, costs 6 per 1\ndish Eggs: price 8\n #10 tin: 0.25\n egg: 1"
  expect mistake_in(start + tin) == "line 3: only a dish's name can begin with #"
  expect parse("{start}dish #1 special: price 8\n egg: 1").menu.dishes.has("#1 special")
}

test "whatever an entry is called, a recipe that names it uses it, or the file is refused" (
  rest: Text,
) {
  name = "{Char(u8(each(33..127)))}{rest}"
  entry = each(
    "ingredient {name}: have 2, costs 1 per 1",
    "batch {name}: have 2, makes 1\n egg: 1",
    "part {name}\n egg: 2",
  )
  kitchen = parse("{start}{entry}\ndish Pie: price 8\n egg: 1\n {name}: 1") catch _ { return }
  expect kitchen.menu.opening_stock.limit(kitchen.menu.dishes["Pie"].needs).portions == 2
}

test "the recipe below a heading that's commented out doesn't join the one above" {
  omelet = "{start}dish Omelet: price 8\n egg: 3\n"
  expect mistake_in("{omelet}# dish Flan: price 6\n egg: 2")
    == "line 6: its heading on line 5 is a comment, so put a # before this too"
}

const comment_marks: List<Text> = ["# ", "#  ", " # ", "#\t", "# # ", "# 86 ", "# off tonight: "]

fn line_number(text: Str, beginning: Str) -> Int {
  1 + (text.lines().find_where(line => line.starts_with(beginning)) else panic("it has that line"))
}

fn heading_is_a_comment(number: Int) -> Text {
  "line {number + 1}: its heading on line {number} is a comment, so put a # before this too"
}

test "a heading is known for one, however it's commented out" {
  heading = each("dish Braised short rib", "batch mousse", "part pan sauce")
  edited = bistro.replace("\n{heading}", "\n{each(comment_marks)}{heading}")
  expect mistake_in(edited) == heading_is_a_comment(line_number(bistro, heading))
}

test "with its recipe commented out too, the other dishes are as they were" {
  (mark, heading) = (each(comment_marks), line_number(bistro, "dish Braised short rib"))
  var lines = bistro.lines().map(line => "{line}")
  for position in heading - 1..heading + 4 { lines[position] = mark + lines[position] }
  expect dishes_in(lines) == parse(bistro).menu.dishes.filter((name, _) => not name.contains("rib"))
}

test "an ordinary note between two lines of a recipe changes nothing" {
  note = each(
    "use the good stock",
    "part of it is garnish",
    "this dish needs care: price is no object",
    "make a batch early: have it ready by 6",
    "the hard part is the sauce",
    "keep apart from the radish salad: price 2",
    "salé au départ seulement",
    "ribs: 2",
  )
  noted = bistro.replace("  ribs: 1\n", "  ribs: 1\n{each(" ", "  ", "\t")}# {note}\n")
  expect parse(noted).menu.dishes == parse(bistro).menu.dishes
}

test "a note that could be a part's heading, or begins like any heading, is taken for one" {
  note = each("  # keep this part warm", "# part of it is garnish", "# dish Flan")
  noted = bistro.replace("  ribs: 1\n", "  ribs: 1\n{note}\n")
  expect mistake_in(noted) == heading_is_a_comment(line_number(noted, note))
}

test "a note needn't be indented" {
  note = each("use the good stock", "this dish is the best part of the menu")
  noted = bistro.replace("  ribs: 1\n", "  ribs: 1\n# {note}\n")
  expect parse(noted).menu.dishes == parse(bistro).menu.dishes
}

fn dishes_in(lines: [Text]) -> Map<Text, menu.Dish> { parse(lines.join("\n")).menu.dishes }

test "commenting out a heading changes no other dish, or the file is refused" (seed: u64) {
  var rng = random.new(seed)
  lines = drawn_kitchen.Kitchen.drawn(edit rng).file().lines().map(line => "{line}")
  before = dishes_in(lines)
  for position, line in lines {
    if line.starts_with(" ") { continue }
    var edited = copy lines
    edited[position] = ["#", "# ", "## "][rng.below(3)] + line
    after = dishes_in(edited) catch _ { continue }
    for name, dish in after { expect dish == before[name] }
  }
}

test "whatever comes before it, a commented heading that leaves its recipe is refused" (
  seed: u64,
  words: Text,
) {
  var rng = random.new(seed)
  lines = drawn_kitchen.Kitchen.drawn(edit rng).file().lines().map(line => "{line}")
  pieces: List<Text> = [" ", "\t", "#", "86 ", "off: ", "part of ", "{words.replace("\n", "")} "]
  for position in 2..lines.size - 1 {
    if lines[position].starts_with(" ") or not lines[position + 1].starts_with(" ") { continue }
    var edited = copy lines
    between = List.filled_by(rng.below(4), _ => pieces[rng.below(pieces.size)]).join("")
    edited[position] = "{["", " ", "  ", "\t"][rng.below(4)]}#{between}{lines[position]}"
    mistake = mistake_in(edited.join("\n"))
    if lines[position - 1].starts_with(" ") {
      expect mistake == heading_is_a_comment(position + 1)
    } else {
      expect mistake.ends_with("only a batch, a part or a dish has indented lines below it")
    }
  }
}

test "a comment between two lines, or an old heading below the new one, changes nothing" (
  seed: u64,
) {
  var rng = random.new(seed)
  lines = drawn_kitchen.Kitchen.drawn(edit rng).file().lines().map(line => "{line}")
  commented = lines.flat_map(line => [line, "# {line}", "# a note", "  # part of it is garnish"])
  expect dishes_in(commented) == dishes_in(lines)
}

test "a whole dish can be commented out" {
  text = "{start}dish A: price 8\n egg: 3\n# dish B: price 6\n#  egg: 2\ndish C: price 5\n egg: 1"
  expect parse(text).menu.dishes.map((name, dish) => "{name} {dish.cost}") == ["A 0.75", "C 0.25"]
}
