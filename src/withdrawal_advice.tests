import random
import ./drawn_service { Service }
import ./evening { Evening }
import ./quantity { Amount, Thousandths }
import ./samples { clock, evening_after, grams, milliliters, pace_of, small_kitchen, timed_kitchen }

// `orders` are of Soup, Risotto and Steak, in each of the next two hours.
fn advice_in(tonight: Evening, orders: [Int]) -> WithdrawalAdvice? {
  best(Prospect(tonight, pace_of(1h, orders), clock("19:00"), 2h), [])
}

fn advice_with(broth: Amount, orders: [Int], kitchen: Str = small_kitchen) -> WithdrawalAdvice? {
  advice_in(evening_after([:recount("broth", milliliters(broth))], kitchen), orders)
}

test "the poor earner gives way" {
  // Left alone, 2 l makes 2 soups and 4 risottos, for 86.00. It could make 8 risottos, for 152.00.
  expect advice_with(2000, [2, 4, 0]) == WithdrawalAdvice {
    dish: "Soup",
    after_portions: 0,
    saved_item: "broth",
    extra_portions: [("Risotto", 4)],
    gain_in_cents: 6600,
  }
}

test "it stays on for as long as there's broth to spare" {
  expect advice_with(3000, [2, 4, 0])
    is some(WithdrawalAdvice { dish: "Soup", after_portions: 2, .. })
}

test "what counts is the earnings from the scarce item, and not from a plate" {
  dear_soup = small_kitchen.replace("price 6", "price 31")
  expect advice_with(2000, [2, 4, 0], dear_soup)?.dish == "Soup"
  dearer_soup = small_kitchen.replace("price 6", "price 51")
  expect advice_with(2000, [2, 4, 0], dearer_soup)?.dish == "Risotto"
}

test "there's no advice if all lasts, if nothing competes, or if the rivals earn the same" {
  expect advice_with(9000, [2, 4, 1]) is none
  expect advice_with(2000, [9, 0, 0]) is none
  expect advice_with(2000, [0, 0, 0]) is none
  expect advice_with(2000, [2, 4, 0], small_kitchen.replace("price 6", "price 39")) is none
}

test "broth isn't saved for a dish that will run out of something else" {
  expect advice_in(evening_after([:recount("rice", grams(200))]), [4, 4, 0]) is none
}

test "a dish keeps only what's spare before a pot comes, however much is left over after it" {
  // Risotto needs 1 l before the pot comes at 19:45, which leaves enough for one soup.
  kitchen = timed_kitchen.replace("makes 4 l", "makes 9 l").replace("price 6", "price 2")
  tonight = evening_after([:start("broth"), :recount("broth", milliliters(1500))], kitchen)
  expect advice_in(tonight, [4, 6, 0])
    is some(WithdrawalAdvice { dish: "Soup", after_portions: 1, saved_item: "broth", .. })
}

test "an item is saved for a dish that first runs out of another, and comes back" {
  kitchen = timed_kitchen.replace("broth: 500 ml", "rice: 100 g")
  tonight = evening_after(
    [:start("broth"), :recount("broth", milliliters(0)), :recount("rice", grams(600))],
    kitchen,
  )
  expect advice_in(tonight, [2, 4, 0])
    is some(WithdrawalAdvice { dish: "Soup", after_portions: 0, saved_item: "rice", .. })
}

// Soup then loses 0.50 a bowl.
fn with_cheap_soup() -> Text { small_kitchen.replace("price 6", "price 0.50") }

test "a dish that loses money gives way, but keeps what no other dish would use" {
  expect advice_with(2000, [2, 4, 0], with_cheap_soup())
    is some(WithdrawalAdvice { dish: "Soup", after_portions: 0, gain_in_cents: 7700, .. })
  expect advice_with(3000, [2, 4, 0], with_cheap_soup())
    is some(WithdrawalAdvice { dish: "Soup", after_portions: 2, .. })
}

test "a loss alone is no reason to withdraw a dish, and nothing is saved for one" {
  expect advice_with(2000, [9, 0, 0], with_cheap_soup()) is none

  // Risotto loses 1.00 for half as much broth, so pulling it would cut the losses.
  both_lose = with_cheap_soup().replace("price 20", "price 0")
  expect advice_with(2000, [2, 4, 0], both_lose) is none
}

type Few = Int where 0 <= it <= 6

// Takes two hours of real orders, and returns the cents that they earn.
fn play(take tonight: Evening, orders: [Few], pulled: Str = "", limit: Int = 0) -> Int {
  var cents = 0
  for minute in 1..=120 {
    for index, (dish, earns) in [("Soup", 500), ("Risotto", 1900), ("Steak", 2000)] {
      if orders[index] == 0 or minute % (60 / orders[index]) != 0 { continue }
      if dish == pulled and tonight.tickets.count((_, ticket) => ticket.dish == dish) >= limit {
        continue
      }

      tonight.apply(:order("{minute}-{dish}", dish), clock("19:00")) catch _ { continue }
      cents += earns
    }
  }

  cents
}

test "following the advice earns what it says, and no less than pulling any dish now" (
  orders: [Few; 3],
  broth: u8,
  rice: Few,
) {
  tonight = evening_after([
    :recount("broth", milliliters(Thousandths.units(Int(broth) * 50_000))),
    :recount("rice", grams(Thousandths.units(rice * 200_000))),
  ])
  left_alone = play(tonight, orders)
  var advised = left_alone
  if advice_in(tonight, orders.map(n => Int(n))) is some(advice) {
    advised = play(tonight, orders, advice.dish, advice.after_portions)
    expect advised > left_alone and i128(advised - left_alone) == advice.gain_in_cents
    expect advice.saved_item == "broth"
  }

  for dish in ["Soup", "Risotto", "Steak"] { expect play(tonight, orders, dish) <= advised }
}

fn advice_for(service: Service) -> WithdrawalAdvice? { best(service.prospect(), []) }

test "in a drawn kitchen, the advice comes true, and no other dish would gain more" (seed: u64) {
  var rng = random.new(seed)
  service = Service.drawn_either_way(edit rng, has_pots: each(false, true))
  advice = advice_for(service)
  if advice is some(given) { service.expect_to_pay_off(given) }
  for dish in 0..service.orders.size {
    if service.clear_gain(dish) is some(gain) {
      expect i128(gain) <= (advice?.gain_in_cents else 0)
    }
  }
}

test "drawn evenings often call for advice, both at once and after some portions" {
  var rng = random.new(1)
  given = List.filled_by(200, _ => advice_for(Service.drawn(edit rng))).filter_map(advice => advice)
  expect given.count(advice => advice.after_portions == 0) >= 40
  expect given.count(advice => advice.after_portions > 0) >= 10
}
