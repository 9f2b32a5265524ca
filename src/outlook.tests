import random
import ./drawn_service { Service }
import ./log_line { Event }
import ./samples { clock, evening_after }

fn closing_at(text: Str, rule: Str = "UTC0") -> Hours {
  Hours {
    zone: zone.parse_posix(rule) else panic("{rule} isn't a zone"),
    closes: TimeOfDay.parse(text) else panic("{text} isn't a time"),
  }
}

test "closing is by the local clock, and may be after midnight" {
  expect closing_at("22:00").first_closing_from(clock("19:00")) == clock("22:00")
  expect closing_at("01:00").first_closing_from(clock("19:00")) == clock("01:00") + 24h
  expect closing_at("22:00", "CET-1").first_closing_from(clock("19:00")) == clock("21:00")
}

fn in_2027(text: Str) -> Moment {
  time.parse("2027-{text}:00Z") else panic("{text} isn't a time")
}

test "when the clocks change, closing is still the first time that they reach it" {
  hours = closing_at("02:30", "CET-1CEST,M3.5.0,M10.5.0/3")
  (start, closing) = each(
    ("10-30T18:00", "10-31T00:30"),  // The clocks show 02:30 twice.
    ("10-31T00:45", "10-31T01:30"),
    ("10-31T01:45", "11-01T01:30"),
    ("03-27T18:00", "03-28T01:30"),  // They skip it, so it's read by the old time.
  )
  expect hours.first_closing_from(in_2027(start)) == in_2027(closing)
}

test "an evening that has closed doesn't run on until tomorrow's closing" {
  tonight = evening_after([:order("1", "Soup")])
  outlook = Outlook(tonight, closing_at("19:01"), clock("19:00"), clock("19:02"))
  expect outlook.closing == clock("19:01") and outlook.until_closing.dishes[0].sold == 0
}

test "a first event with a wild date doesn't put closing far off" {
  began = time.parse(each("0000-01-01T00:00:00Z", "9999-12-31T23:59:59Z"))
  hours = closing_at("22:00", each("EST5", "JST-9"))
  expect Outlook(evening_after([]), hours, began, clock("19:00")).closing <= clock("19:00") + 24h
}

// Serves one span of the service's orders, which leave the stock at its opening amounts.
fn after_one_span(service: Service, span: Duration, began: Moment) -> Evening {
  var events = List<Event>()
  for dish, count in service.orders {
    for nth in 0..count {
      id = "{dish}-{nth}"
      events.push(Event { at: began + span * nth / count, action: :order(id, service.name(dish)) })
      events.push(Event { at: began, action: :serve(id) })
    }
  }

  service.kitchen.opened_after(events, began)
}

// Its dishes share a span, and nothing is waiting or under way.
fn plain_service(edit rng: random.Rng, has_times: Bool) -> Service {
  drawn = Service.drawn_either_way(edit rng, has_pots: has_times)
  Service { ..drawn, spans: drawn.spans.map(_ => drawn.spans[0]), pots: [], waiting: [] }
}

fn outlook_for(service: Service) -> Outlook {
  (span, now) = (service.spans[0], clock("22:00") - service.remaining)
  began = now - span
  Outlook(after_one_span(service, span, began), closing_at("22:00"), began, now)
}

test "in a drawn kitchen, the suggestion pays off by closing at the pace of real orders" (
  seed: u64,
) {
  var rng = random.new(seed)
  service = plain_service(edit rng, has_times: false)
  outlook = outlook_for(service)
  expect outlook.until_closing.dishes.map(outcome => outcome.sold) == service.play().sold
  if outlook.dish_to_withdraw is some(given) { service.expect_to_pay_off(given) }
}

test "in a drawn kitchen, a withdrawal is the best of the dishes that no pot would help" (
  seed: u64,
) {
  var rng = random.new(seed)
  service = plain_service(edit rng, has_times: true)
  pots = service.kitchen.all(:batch).filter(batch => service.worthwhile_gain(batch) is not none)
  withdrawal = outlook_for(service).dish_to_withdraw
  if withdrawal is some(given) { service.expect_to_pay_off(given) }
  for dish in 0..service.orders.size {
    if pots.any(batch => service.needs(dish)[batch] > 0) {
      expect withdrawal?.dish != service.name(dish)
    } else if service.clear_gain(dish) is some(gain) {
      expect i128(gain) <= (withdrawal?.gain_in_cents else 0)
    }
  }
}
