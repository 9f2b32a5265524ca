// When each dish could be ordered. A dish is *paused* while it has 0 left or is withdrawn.
//
// Dishes are known here by their positions on the menu.
import ./menu { Menu }
import ./stock { Need, Stock }

// This is before any date that a line can have.
const before_opening = Moment.from_seconds(-100_000_000_000)

pub data Stretch { from: Moment, until: Moment }

// Each pause goes by the dates of the lines that began and ended it, so those that are dated out of
// order can overlap, or end before they begin.
data History { pauses: List<Stretch> = [], paused_since: Moment? }

data User { dish: Int, need: Need }

pub type Availability {
  histories: List<History>,
  // The dishes that use each item, so that a line needn't look at the whole menu.
  users: Frozen<Map<Text, List<User>>>,
}

pub fn Availability.new(menu: Menu) -> Availability {
  var histories = List<History>(), users = Map<Text, List<User>>()
  for dish in 0..menu.dishes.size {
    needs = menu.dishes.value_at(dish).needs
    is_out = menu.opening_stock.limit(needs).portions == 0
    histories.push(History { paused_since: if is_out { before_opening } else { none } })
    for item, need in needs { users.get_or_insert(item, []).push(User { dish, need }) }
  }

  Availability { histories, users: Frozen.of(users) }
}

// What decides whether a dish can be ordered, just after a line that's dated `at`.
pub data Offer { menu: read Menu, free: read Stock, withdrawn: read Set<Text>, at: Moment }

fn Offer.has(self, dish: Int) -> Bool {
  @menu.dishes.value_at(dish).needs.all((item, need) => need <= @free.of(item))
    and not @withdrawn.has(@menu.dishes.key_at(dish))
}

// Call this when what's free of an item may have changed.
pub fn Availability.note_item(edit self, item: Str, offer: Offer) {
  users = @users.value.get(item) else return
  free = offer.free.of(item)
  for user in users {
    edit history = @histories[user.dish]
    if user.need > free or history.paused_since is not none {
      history.note(user.need <= free and offer.has(user.dish), offer.at)
    }
  }
}

// Call this when a portion of a dish has been held or released.
pub fn Availability.note_needs_of(edit self, dish: Str, offer: Offer) {
  for item, _ in offer.menu.dishes[dish].needs { @note_item(item, offer) }
}

// Call this when a dish is withdrawn or restored.
pub fn Availability.note_dish(edit self, name: Str, offer: Offer) {
  dish = offer.menu.dishes.position(name) else panic("only a known dish is withdrawn or restored")
  @histories[dish].note(offer.has(dish), offer.at)
}

fn History.note(edit self, can_be_ordered: Bool, at: Moment) {
  if not can_be_ordered {
    @paused_since = @paused_since else at
  } else if @paused_since.take() is some(from) {
    @pauses.push(Stretch { from, until: at })
  }
}

// The parts of `whole` that are in none of the dish's pauses, in order. Each includes its ends,
// since the order that sells a dish out is taken just as its pause begins.
pub fn Availability.open_stretches(self, dish: Int, whole: Stretch) -> List<Stretch> {
  history = @histories[dish]
  var pauses = copy history.pauses
  if history.paused_since is some(from) { pauses.push(Stretch { from, until: whole.until }) }
  pauses.retain(pause => pause.from < min(pause.until, whole.until))
  pauses.sort_by(pause => pause.from)

  var open = List<Stretch>(), from = whole.from
  for pause in pauses {
    if from <= pause.from { open.push(Stretch { from, until: pause.from }) }
    from = max(from, pause.until)
  }

  if from <= whole.until { open.push(Stretch { from, until: whole.until }) }
  open
}
