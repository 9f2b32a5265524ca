# Portions Left Tonight

A kitchen screen. It follows orders through nested recipes, shows how many of each dish are left and when the current pace will sell them out, and suggests which dish to withdraw to save a scarce ingredient for better earners.

```
 Portions left tonight                                      19:11  closes 22:30
╭ Dishes ──────────────────────────────────────────────────────────────────────╮
│   Dish               Left Scarcest      Pace Will sell Sells out      Earns  │
│ 1 Onion soup           19 stock         18/h        10 19:44 in 33m    7.03  │
│ 2 Mushroom risotto     22 stock         12/h         6 19:44 in 33m   17.58  │
│ 3 Braised short rib    22 ribs          12/h         6 19:44 in 33m   21.09  │
│ 4 Steak frites         28 steaks        12/h         7 19:46 in 35m   21.27  │
│ 5 Sole meunière         7 sole          12/h         7 19:46 in 35m   18.52  │
│ 6 Chocolate mousse     14 mousse         6/h        14 21:31 in 2h20   7.40  │
╰──────────────────────────────────────────────────────────────────────────────╯
 ▶ Withdraw Onion soup now, to earn 310.43 extra by closing.
   Saves stock for 6 Mushroom risotto, 7 Braised short rib, 6 Steak frites.
╭ Stock ───────────────────────────────╮╭ Orders ──────────────────────────────╮
│ Item                 Free  Can make  ││ #  Dish                     Stage    │
│ stock              6.85 l 2 batches┃ ││ 1  Onion soup               cooking┃ │
│ demi-glace         1.38 l 2 batches┃ ││ 2  Steak frites             waiting┃ │
│ mousse            1.68 kg 2 batches  ││ 3  Mushroom risotto         waiting┃ │
│ bones                8 kg            ││ 4  Sole meunière            waiting  │
│ onions             8.4 kg            ││ 5  Onion soup               waiting  │
│ butter            1.83 kg            ││ 6  Chocolate mousse         waiting  │
╰──────────────────────────────────────╯╰──────────────────────────────────────╯
 Order 1 is cooking.
 Dish: 1-9, o order  p pull/put back  i info   Order: c cook  s serve  x cancel
 Stock: w waste  b batch  r recount            Tab ↑↓ select  l skipped  q quit
```

**Left** is how many could be made if nothing else were ordered. **Will sell** is how many the dish will get by closing, as the others compete with it. **Earns** is its price less its ingredients. **Free** is what's in the kitchen less what waiting orders hold.

## Running it

    stet build
    tmp/main demo/bistro.txt tonight.log

Press the digits to order, or let a pretend till do it from a second terminal:

    demo/till.sh tonight.log

Everything is saved in the log as it happens. Start again on the same log to carry on, and **use a new log for each evening**. Several screens can share one.

| Key | What it does |
|-|-|
| Tab, ↑, ↓ | Choose a panel and a row. Each key below acts on the row that's selected in its own panel |
| 1 to 9, o | Order that dish, or the selected one |
| p | Pull the dish from the menu, or put it back |
| i | Show what the dish needs, and which dishes share it |
| c, s, x | Start cooking the order, serve it, or cancel it |
| w, b | Record waste of the stock item, or a fresh batch of it |
| r | Recount all that's in the kitchen of the item, after a delivery or a slip |
| l | List the log lines that were skipped, and clear the warning about a till's clock |
| q | Quit |

At 80 columns by 20 lines or more, each panel's selected row shows, whatever the warnings.

## When food is lost

Waste and recounts go by **all that's in the kitchen**, including what waiting orders hold, so subtract nothing. Both forms show those two amounts. An order's food leaves the kitchen when cooking begins, or when it's served uncooked. Waste of more than is there is refused.

If waiting orders need more of an item than is there, it's **short** by the difference, and none is free. The stock panel shows the shortfall. Whatever a cancellation releases, a batch makes or a recount finds goes to the shortfall first.

To show which tables to tell, the waiting orders set their food aside in the order they were taken. One that can't be made whole from what remains sets nothing aside, and its stage shows as `short`. The screen says how many there are. A short order is still waiting, and still holds its other ingredients. Cooking or serving it uses what there is.

## The kitchen file

    closes: 22:30

    ingredient bones: have 8 kg, costs 3.50 per 1 kg
    ingredient steaks: have 30, costs 9.50 per 1

    # A batch is made ahead, and has stock of its own.
    batch stock: have 9 l, makes 6 l
      bones: 4 kg

    # A part is cooked to order. Its recipe is for one serving.
    part pan sauce
      stock: 80 ml

    dish Steak: price 32.00
      steaks: 1
      pan sauce: 1

Amounts are in g, kg, ml or l, or have no unit, and may have three decimal places. A recipe can use any ingredient, batch or part that's above it. `have` is what's there when the log begins. A line that begins with `#` is a comment. To leave an entry out, comment out its recipe as well as its heading.

## The log

Each line is an RFC 3339 time and an action. A till appends whole lines, each in one write, and they show within a second. An order is one portion, and its id is any word that's new that evening.

    2027-01-07T19:02:11Z order 41 Steak
    2027-01-07T19:03:00Z cook 41
    2027-01-07T19:15:00Z serve 41
    2027-01-07T19:16:00Z cancel 41
    2027-01-07T19:20:00Z waste stock: 500 ml
    2027-01-07T19:21:00Z batch stock
    2027-01-07T19:22:00Z recount steaks: 12
    2027-01-07T19:30:00Z withdraw Steak
    2027-01-07T19:45:00Z restore Steak

A recount gives all that's in the kitchen, even in a log from an older version.

A till with a wrong clock spoils the pace. So the screen warns, until someone presses l, if a new line is dated **more than five minutes** from its own clock. Lines that are read at the start, or again after an edit, warn only if they're that far ahead. It also warns once the last line has lacked its **line break** for five seconds, until that's finished or marked as cut short.

## Limits

- **There's no undo key,** so stop the screens and the till before you edit the log. Saving it from an editor loses every line that was added since it was opened.
- **Refused orders set no pace.** A dish that has been sold out for half an hour "lasts" once it's restocked, until new orders come.
- **Withdrawals are tried one at a time.** If only pulling two dishes together would pay, nothing is suggested.

## What's proved

**Recipes** (src/menu.stet)

- Each line of a recipe adds exactly what it calls for, with no rounding. A part adds its share of all that it needs, however deep it goes, and an item that's reached by several paths adds up.
- A line that names a batch takes from that pot alone, and never from the batch's ingredients.
- A line is accepted if its name is known, its amount is above 0 and in the right unit, and the totals can be counted exactly.
- A dish, a batch or a part keeps the needs that its lines added up to, and no later entry changes them.

These begin with lines that have been read. Reading the file, and giving each entry its own lines, is only tested.

**Stock and orders** (src/stock.stet, src/larder.stet, src/evening.stet and src/promises.stet)

- What's held of an item is exactly what the waiting orders need. What's free is what's in the kitchen less that, or 0, and the shortfall is the difference the other way.
- After waste or a recount, no more is on sale than it left in the kitchen, whatever is canceled, until a batch or another recount of that item.
- The waiting orders that aren't marked short can all be made together. An order is marked only if it's waiting, and what the earlier unmarked ones leave isn't enough for it.
- A dish's count can be made from the free stock, and one more can't. Each order of that dish lowers it by exactly one.
- An order holds one portion's needs. It's accepted exactly when they're free, the dish exists and isn't withdrawn, and its id is new.
- Cooking is accepted exactly when the order is waiting, and serving when it's waiting or cooking. Whichever comes first takes the order's needs out of the kitchen, or as much of each as is there.
- A batch takes its recipe's needs once and adds what it makes. It's accepted exactly when they're free, unless the amount would overflow.
- Any order can be canceled once. That adds nothing to the kitchen, and releases what the order held if it was still waiting. Once an order has been cooked, served or canceled, no run of actions makes a cancellation free anything.
- Waste and recounts change only their own item, by or to the amount given. They're accepted exactly when the item exists, the unit fits it and, for waste, that much is in the kitchen.
- Any dish on the menu can be withdrawn or restored. That changes only that dish, and no other action changes what's withdrawn.
- A refused action changes nothing in the evening.

These are about actions, and about the stock as it's recorded. Turning keys and log lines into actions, keeping orders in the order they were taken, and drawing the amounts and the marks, are only tested.

**The suggestion** (src/advice.stet and src/outlook.stet)

- By the forecast, following it earns exactly the amount that it gives by closing, and that's above 0.
- By the forecast, the withdrawn dish uses the item that's said to be saved, and a dish that makes money would have run out of that item and now sells more.

The forecast itself, the pace, the closing time and each dish's cost are only tested. So is the rest of the suggestion: that one is made when it should be, that it's the best, that "after 3 more" costs no other dish a portion, and the list of dishes that gain.

**The log** (src/journal.stet and src/app.stet)

- The screen confirms an action only after the journal has recorded it, and the journal does that only once a sync of the log has succeeded, with no write of the line after the sync.
- Once the journal has found its line in the log, it doesn't write it again.

Finding that line, and what a crash leaves behind, are only tested.

## What's only tested

- **Kitchen files.** Recipes are drawn at random, with parts inside parts and batches made from parts and other batches. Their needs, costs and counts are compared with a model that walks every path. Odd names and comments either leave the recipes as they're written, or are refused.
- **The forecast and the suggestion,** in those same kitchens, with several shared ingredients that run out and dishes that lose money. The evening is played out one order at a time, and every figure in the suggestion has to come true.
- **The pace and the closing time,** on examples, which include the nights when the clocks change.
- **The log,** with kills, power cuts, a full disk, failed syncs, two screens at once, and a till that writes in the middle of a screen's turn.
- **The warnings about a till,** under drawn dates, unfinished lines, keys, edits and restarts.
- **The screen and its keys,** up to 100 dishes and 20,000 orders, and the selection and the alarm while the log is edited. That each panel's selection shows is tested on drawn screens from 80 by 20 up, with every warning at once.

If a sync fails and the disk also refuses the line that says so, only the screen that saw it knows to warn, and only until it's restarted.

## What's checked as it runs

No amount in the forecast may go below 0, and no index or sum may go out of range. Where that isn't proved, it's checked. If a check fails while the screen is up, the last row says so, and the numbers stay as they were, so they may be out of date.
