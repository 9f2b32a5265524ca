test "large units are converted, and the space and the case don't matter" {
  expect Quantity.parse("1.5 kg") == Quantity { amount: 1500, measure: :weight }
  expect Quantity.parse(" 2L ") == Quantity { amount: 2000, measure: :volume }
  expect Quantity.parse("0.125g") == Quantity { amount: 0.125, measure: :weight }
  expect Quantity.parse("3") == Quantity { amount: 3, measure: :pieces }
}

test "what isn't an exact amount is refused" {
  text = each("", "kg", "-1 g", "1,5 l", "1.2.3", "2 cups", "0.0001 g", "9000000000000000 kg")
  expect Quantity.parse(text) is none
}

test "the large unit is written where it loses nothing" {
  expect Quantity { amount: 1250, measure: :volume }.written() == "1.25 l"
  expect Quantity { amount: 990, measure: :volume }.written() == "990 ml"
  expect Quantity { amount: 1000.5, measure: :weight }.written() == "1000.5 g"
  expect Quantity { amount: 2000, measure: :pieces }.written() == "2000"
}

test "a quantity reads back as it was written" (quantity: Quantity) {
  expect Quantity.parse(quantity.written()) == quantity
}

test "any text can be tried" (text: Text) { _ = Quantity.parse(text) }
