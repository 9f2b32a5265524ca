// Kitchens whose recipes are drawn at random, and a plain model of them.
//
// The model keeps the recipes as a chef writes them, and follows every path through them each time
// that it's asked. It shares no code with the program, which gets only the kitchen file's text.
import random { Rng }
import ./evening { Evening }
import ./log_line { Event }
import ./samples { evening_after, with_stock_put_back }

pub type Kind = ingredient | batch | part | dish

// Entries are known by their positions. Amounts, and servings of a part, are in thousandths.
pub data Line { entry: Int, amount: Int }

pub data Entry {
  kind: Kind,
  unit: Text,
  lines: List<Line>,
  have: Int = 0,
  // What a batch makes, or the size of an ingredient's pack.
  size: Int,
  // The price of a dish, or of an ingredient's pack.
  cents: Int,
  // A batch's cooking time.
  minutes: Int? = none,
}

pub data Kitchen { entries: List<Entry> }

// Four parts can halve an amount four times, so even amounts never need a fourth decimal place.
const max_parts = 4

pub fn Kitchen.drawn(edit rng: Rng) -> Kitchen {
  var middle = List.filled(rng.between(0, max_parts), Kind.part)
  middle.grow_by(rng.between(0, 3), :batch)
  middle.grow_by(rng.between(0, 3), :ingredient)
  rng.shuffle(edit middle)

  var kitchen = Kitchen { entries: [] }
  for _ in 0..2 { kitchen.add(edit rng, :ingredient) }
  for kind in middle { kitchen.add(edit rng, kind) }
  for _ in 0..rng.between(2, 7) { kitchen.add(edit rng, :dish) }
  for item in kitchen.items() {
    kitchen.entries[item].have = kitchen.scarce_amount(edit rng, item)
  }

  // A dish sells for between half and four times its cost, so some lose money.
  for dish in kitchen.all(:dish) {
    cost = kitchen.cost_in_cents(dish).round().to_int() else panic("a drawn cost is small")
    kitchen.entries[dish].cents = cost * rng.between(1, 8) / 2
  }

  kitchen
}

fn Kitchen.add(edit self, edit rng: Rng, kind: Kind) {
  usable = @items() + @all(:part)
  var lines = List<Line>()
  for _ in 0..if kind is :ingredient { 0 } else { rng.between(1, 4) } {
    entry = usable[rng.below(usable.size)]
    step = if @entries[entry].kind is :part { 500 } else { 2000 }
    lines.push(Line { entry, amount: step * rng.between(1, 5) })
  }

  unit = if kind is :part { "" } else { ["g", "ml", ""][rng.below(3)] }
  @entries.push(Entry { kind, unit, lines, size: 1000 * rng.between(1, 60), cents: rng.below(900) })
}

// This is enough for a few uses. Half of the time it comes out even, and otherwise it's just short.
fn Kitchen.scarce_amount(self, edit rng: Rng, item: Int) -> Int {
  users = @all(:dish) + @all(:batch)
  most = users.map(user => @needs(user)[item]).max() else panic("a kitchen has dishes")
  max(most * rng.between(0, 24) - rng.below(2), 0)
}

pub fn Kitchen.all(self, kind: Kind) -> List<Int> {
  List.filled_by(@entries.size, entry => entry).filter(entry => @entries[entry].kind == kind)
}

pub fn Kitchen.items(self) -> List<Int> { @all(:ingredient) + @all(:batch) }

pub fn Kitchen.name(self, entry: Int) -> Text { "{@entries[entry].kind.name} no. {entry}" }

pub fn Kitchen.opening_amounts(self) -> List<Int> { @entries.map(entry => entry.have) }

// Every way down from a recipe to something that's in stock, and how much it takes by that way.
pub fn Kitchen.paths(self, entry: Int, servings: Int = 1_000_000) -> List<Line> {
  @entries[entry].lines.flat_map(line => if @entries[line.entry].kind is :part {
    @paths(line.entry, servings * line.amount / 1000)
  } else {
    [Line { entry: line.entry, amount: servings * line.amount / 1_000_000 }]
  })
}

// How much of each entry one portion or one batch takes from stock.
pub fn Kitchen.needs(self, entry: Int) -> List<Int> {
  var totals = List.filled(@entries.size, 0)
  for path in @paths(entry) { totals[path.entry] += path.amount }
  totals
}

// The cost of a portion, of a batch, or of an ingredient's pack.
pub fn Kitchen.cost_in_cents(self, entry: Int) -> F64 {
  if @entries[entry].kind is :ingredient { return F64(@entries[entry].cents) }
  @paths(entry)
    .map(path => {
      @cost_in_cents(path.entry) * F64(path.amount) / F64(@entries[path.entry].size)
    })
    .sum()
}

fn decimal(number: Int, places: Int) -> Text {
  "{number / 10.pow(places)}.{(number % 10.pow(places)).zero_pad(places)}"
}

fn Entry.quantity(self, amount: Int) -> Text { "{decimal(amount, 3)} {@unit}" }

pub fn Kitchen.file(self) -> Text {
  var text = "closes: 22:00\n"
  for position, entry in @entries {
    (have, size) = (entry.quantity(entry.have), entry.quantity(entry.size))
    details = match entry.kind {
      :ingredient => ": have {have}, costs {decimal(entry.cents, 2)} per {size}"
      :batch => ": have {have}, makes {size}{entry.minutes.map(n => ", takes {n} min") else ""}"
      :part => ""
      :dish => ": price {decimal(entry.cents, 2)}"
    }

    text.add("{entry.kind.name} {@name(position)}{details}\n")
    for line in entry.lines {
      text.add("  {@name(line.entry)}: {@entries[line.entry].quantity(line.amount)}\n")
    }
  }

  text
}

pub fn Kitchen.opened(self) -> Evening { evening_after([], @file()) }

// The events have happened, and recounts that are dated `at` have put the stock back as it opened.
pub fn Kitchen.opened_after(self, events: [Event], at: Moment) -> Evening {
  var tonight = @opened()
  for event in with_stock_put_back(tonight.menu, at, events, at) {
    tonight.apply(event.action, event.at)
  }

  tonight
}

// Takes the needs from the amounts, if they're all there. An amount below 0 is a shortfall.
pub fn take_from(edit amounts: List<Int>, needs: [Int]) -> Bool {
  for item, need in needs {
    if need > max(amounts[item], 0) { return false }
  }

  for item, need in needs { amounts[item] -= need }
  true
}

fn Kitchen.nests(self, outer: Kind, inner: Kind) -> Bool {
  @all(outer).any(entry => @entries[entry].lines.any(line => @entries[line.entry].kind == inner))
}

// If the drawing stopped reaching one of these, the tests that use it would still pass.
test "drawn kitchens often have the shapes that are easy to get wrong" {
  var rng = random.new(1)
  kitchens = List.filled_by(200, _ => Kitchen.drawn(edit rng))
  for (outer, inner) in [
    (Kind.part, Kind.part),
    (:part, :batch),
    (:batch, :part),
    (:batch, :batch),
  ] {
    expect kitchens.count(kitchen => kitchen.nests(outer, inner)) >= 40
  }

  expect kitchens.count(kitchen => kitchen.all(:dish).any(dish => {
    kitchen.paths(dish).size >= kitchen.needs(dish).count(need => need > 0) + 3
  })) >= 40
}
