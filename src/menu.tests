fn some_of(text: Str) -> Quantity { Quantity.parse(text) else panic("{text} isn't a quantity") }

fn recipe_of(menu: Menu, lines: [(Str, Str)]) -> Recipe {
  var recipe = Recipe.new()
  for (name, used) in lines { recipe.add_line(menu, name, some_of(used)) }
  recipe
}

fn sauces() -> Menu {
  var menu = Menu.new()
  menu.add_ingredient("bones", some_of("6 kg"), 4, some_of("1 kg"))
  menu.add_ingredient("butter", some_of("1 kg"), 2.5, some_of("250 g"))
  menu.add_batch("broth", some_of("2 l"), some_of("4 l"), recipe_of(menu, [("bones", "3 kg")]))
  menu.add_part("jus", recipe_of(menu, [("broth", "100 ml")]))
  menu.add_part("sauce", recipe_of(menu, [("jus", "1.5"), ("butter", "20 g")]))
  menu
}

test "parts are followed down and added up, and a batch is not" {
  var menu = sauces()
  menu.add_dish("Stew", 20, recipe_of(menu, [("sauce", "2"), ("jus", "1"), ("broth", "50 ml")]))
  expect menu.dishes["Stew"].needs.map((item, need) => "{need} {item}").join(", ")
    == "450.000 broth, 40.000 butter"
}

test "a dish's cost includes its share of each batch" {
  var menu = sauces()
  menu.add_batch("glaze", some_of("0 l"), some_of("500 ml"), recipe_of(menu, [("broth", "2 l")]))
  menu.add_dish("Stew", 20, recipe_of(menu, [("glaze", "50 ml"), ("sauce", "1")]))

  // Broth is 3.00 a liter, so that's 0.60 of glaze, 0.45 of broth and 0.20 of butter.
  expect menu.dishes["Stew"].cost == 1.25 and menu.dishes["Stew"].earns() == 18.75
}

test "what was prepared before the evening takes nothing from the opening stock" {
  expect sauces().opening_stock.of("bones") == 6000 and sauces().opening_stock.of("broth") == 2000
}

fn mistake_in(menu: Menu, name: Str, used: Str) -> Text {
  _ = recipe_of(menu, [(name, used)]) catch mistake { return mistake.message }
  "no mistake"
}

test "an item's total, or a dish's cost, can be too large to count" {
  huge = ("butter", "9000000000000000 g")
  expect recipe_of(sauces(), [huge, huge]) fails Mistake {
    message: "that's too much butter to count",
  }

  var menu = sauces()
  menu.add_ingredient("saffron", some_of("1 g"), 20, some_of("1 g"))
  recipe = recipe_of(menu, [("saffron", "9000000000000000 g")])
  expect menu.add_dish("Paella", 20, recipe) fails Mistake {
    message: "the cost of Paella is too large to count",
  }
}

test "a line that can't be counted exactly is refused" {
  (name, used, message) = each(
    ("broth", "1 kg", "broth is measured in ml or l"),
    ("jus", "10 ml", "jus is measured by the piece, with no unit"),
    ("butter", "0 g", "this amount of butter can't be 0"),
    ("jus", "9000000000000000", "that's too much broth to count"),
    ("pinch", "0.5", "this share of butter needs more than three decimal places"),
    ("ghee", "1 g", "there's no ingredient, batch or part called ghee above this"),
  )
  var menu = sauces()
  menu.add_part("pinch", recipe_of(menu, [("butter", "0.001 g")]))
  expect mistake_in(menu, name, used) == message
}
