// All that the screen predicts. It's worked out once for each refresh, and not for each frame.
import time { TimeOfDay }
import zone { LocalTime, Zone }
import ./evening { Evening }
import ./forecast { Forecast, Pace, Prospect }
import ./pot_advice { PotAdvice }
import ./withdrawal_advice { WithdrawalAdvice }

// A sell-out this soon after closing is still shown, since it's a near thing.
const overtime = 2h

pub data Hours { zone: Zone, closes: TimeOfDay }

pub fn Hours.first_closing_from(self, start: Moment) -> Moment {
  today = @zone.to_local(start).date
  if @closings_on(today).first_where(moment => moment >= start) is some(moment) { return moment }
  @closings_on(today.plus_days(1) else panic("the clock isn't at the end of the year 9999"))[0]
}

// There are two on a night when the clocks go back over the closing time.
fn Hours.closings_on(self, date: time.Date) -> List<Moment> {
  match @zone.to_moment(LocalTime { date, time: @closes }) {
    :unique(moment) => [moment]
    :ambiguous(one, other) => [min(one, other), max(one, other)]
    :skipped(one, other) => [max(one, other)]
  }
}

pub fn Hours.clock_time(self, moment: Moment) -> Text { @zone.format("%H:%M", moment) }

pub data Outlook {
  at: Moment,
  closing: Moment,
  pace: Pace,
  until_closing: Forecast,
  with_overtime: Forecast,
  // The two suggestions. Each one's gain is worked out without the other.
  dish_to_withdraw: WithdrawalAdvice?,
  pot_to_start: PotAdvice?,
  // These are positions among the evening's tickets.
  short_orders: Set<Int>,
}

// `began` is the time of the evening's first event, which a till with a wrong clock may have put in
// the future.
pub fn Outlook.new(tonight: Evening, hours: Hours, began: Moment?, now: Moment) -> Outlook {
  // **The withdrawal pays off by closing,** at the pace that's shown, and not only in overtime.
  claim if result.dish_to_withdraw is some(given) {
    given.is_sound(Prospect(tonight, result.pace, now, max(result.closing - now, 0s)))
  }

  // **So does the pot.** Its ingredients are free, and its own food earns more than they cost.
  claim if result.pot_to_start is some(given) {
    prospect = Prospect(tonight, result.pace, now, max(result.closing - now, 0s))
    given.is_sound(prospect, tonight.larder.free)
  }

  // **No dish is withdrawn while a pot that it needs is worth starting,** shown or not.
  claim if result.dish_to_withdraw is some(given) {
    prospect = Prospect(tonight, result.pace, now, max(result.closing - now, 0s))
    every item, _ in tonight.menu.dishes[given.dish].needs {
      not pot_advice.is_worth_starting(prospect, tonight.larder.free, item)
    }
  }

  closing = hours.first_closing_from(min(began else now, now))
  remaining = max(closing - now, 0s)
  pace = Pace.of(tonight, now)
  prospect = Prospect(tonight, pace, now, remaining)
  until_closing = prospect.predict()
  with_overtime = Prospect(tonight, pace, now, remaining + overtime).predict()
  pots = pot_advice.worth_starting(prospect, tonight.larder.free)
  dish_to_withdraw = withdrawal_advice.best(prospect, pots.map(pot => pot.item))
  pot_to_start = pot_advice.most_urgent(pots)
  short_orders = tonight.short_orders()
  Outlook {
    at: now,
    closing,
    pace,
    until_closing,
    with_overtime,
    dish_to_withdraw,
    pot_to_start,
    short_orders,
  }
}
