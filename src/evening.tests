import ./samples { counts, evening_after }

test "an order lowers the count of every dish that shares its broth" {
  expect counts(evening_after([])) == [4, 8, 4]
  expect counts(evening_after([:order("1", "Soup")])) == [3, 6, 4]
  expect counts(evening_after([:order("1", "Steak")])) == [3, 7, 3]
}

test "cooking and serving take nothing more" {
  ordered = evening_after([:order("1", "Steak")])
  expect evening_after([:order("1", "Steak"), :cook("1"), :serve("1")]).stock == ordered.stock
  expect ordered.stock.of("bones") == 5000
}

test "a cancellation before cooking returns everything" {
  expect evening_after([:order("1", "Steak"), :cancel("1")]).stock == evening_after([]).stock
}

test "a cancellation after cooking or serving returns nothing" {
  begun = each(Action.cook("1"), Action.serve("1"))
  expect evening_after([:order("1", "Steak"), begun, :cancel("1")]).stock
    == evening_after([:order("1", "Steak")]).stock
}

test "an order never goes back a stage, or through one twice" {
  order = Action.order("1", "Soup")
  expect evening_after([order, :cancel("1"), :cancel("1")]) fails Refusal.already("1", :canceled)
  expect evening_after([order, :cancel("1"), :serve("1")]) fails Refusal.already("1", :canceled)
  expect evening_after([order, :serve("1"), :cook("1")]) fails Refusal.already("1", :served)
  expect evening_after([order, :cancel("1"), order]) fails Refusal.id_taken("1")
}

test "the last portion can be ordered, and no more" {
  orders = List.filled_by(5, n => Action.order("{n}", "Soup"))
  expect counts(evening_after(orders[..4])) == [0, 0, 0]
  expect evening_after(orders) fails Refusal.stock(:not_enough("broth"))
}

test "a withdrawn dish takes no orders until it's restored, but its open ones go on" {
  expect evening_after([:withdraw("Soup"), :order("1", "Soup")]) fails Refusal.withdrawn("Soup")
  expect evening_after([:withdraw("Soup"), :restore("Soup"), :order("1", "Soup")]) succeeds
  expect evening_after([:order("1", "Soup"), :withdraw("Soup"), :serve("1")]) succeeds
}

test "unknown dishes and orders are refused" {
  expect evening_after([:order("1", "broth")]) fails Refusal.unknown_dish("broth")
  expect evening_after([:withdraw("Pie")]) fails Refusal.unknown_dish("Pie")
  expect evening_after([:cancel("1")]) fails Refusal.unknown_order("1")
}
