fn larder(broth: Amount, rice: Amount) -> Stock {
  Stock { amounts: Map.of_pairs([("broth", broth), ("rice", rice)]) }
}

fn risotto() -> Needs {
  var needs = Map<Text, Need>()
  needs["broth"] = 300
  needs["rice"] = 90
  needs
}

test "the scarcest item sets the count, which is rounded down" {
  expect larder(1199.999, 900).limit(risotto()) == Limit { item: "broth", portions: 3 }
  expect larder(1200, 900).limit(risotto()) == Limit { item: "broth", portions: 4 }
  expect larder(1200, 89).limit(risotto()) == Limit { item: "rice", portions: 0 }
}

test "in a tie, the first item of the recipe is named" {
  expect larder(600, 180).limit(risotto()) == Limit { item: "broth", portions: 2 }
}

test "what's removed can be added back" {
  var stock = larder(300, 100)
  stock.remove(risotto())
  expect stock == larder(0, 10)
  stock.add(risotto())
  expect stock == larder(300, 100)
}

test "nothing is removed if one item is short" {
  var stock = larder(300, 89)
  expect stock.remove(risotto()) fails :not_enough("rice")
  expect stock == larder(300, 89)
}

test "nothing is added if one item would overflow" {
  var stock = larder(0, 9_223_372_036_854_775)
  expect stock.add(risotto()) fails :too_much("rice")
  expect stock.of("broth") == 0
}
