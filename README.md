# Portions Left Tonight

A kitchen screen. It follows orders through nested recipes, shows how many of each dish are left and when the current pace will sell them out, and suggests when to put a pot on, and which dish to withdraw to save a scarce ingredient for better earners.

```
 Portions left tonight                                      19:11  closes 22:30
╭ Dishes ──────────────────────────────────────────────────────────────────────╮
│   Dish             Left Scarcest     Pace Will sell Sells out         Earns  │
│ 1 Onion soup         19 stock        18/h        18 19:44, back 19:56  7.03  │
│ 2 Mushroom risotto   22 stock        12/h        12 19:44, back 19:56 17.58  │
│ 3 Braised short r…   22 ribs         12/h        11 19:44, back 19:56 21.09  │
│ 4 Steak frites       28 steaks       12/h        15 19:46, back 19:56 21.27  │
│ 5 Sole meunière       7 sole         12/h         7 19:46 in 35m      18.52  │
│ 6 Chocolate mousse   14 mousse        6/h        14 21:31 in 2h20      7.40  │
╰──────────────────────────────────────────────────────────────────────────────╯
 ▶ Start stock by 19:36, to earn 341.52 extra by closing.
╭ Stock ───────────────────────────────────────╮╭ Orders ──────────────────────╮
│ Item              Free  Can make Pots Due    ││ #  Dish             Stage    │
│ stock           6.85 l   1 batch    1 19:56┃ ││ 1  Onion soup       waiting┃ │
│ demi-glace      1.38 l 2 batches             ││ 2  Steak frites     waiting┃ │
│ mousse         1.68 kg 2 batches             ││ 3  Mushroom risotto waiting  │
│ bones             4 kg                       ││ 4  Sole meunière    waiting  │
│ onions          7.9 kg                       ││ 5  Onion soup       waiting  │
╰──────────────────────────────────────────────╯╰──────────────────────────────╯
 Started a pot of stock.
 Dish: 1-9, o order  p pull/put back  i info  Stock: w waste  b batch  r recount
 Order: c cook  s serve  e change  x cancel   Tab ↑↓ select  l skipped  q quit
```

**Left** is how many could be made if nothing else were ordered. **Will sell** is how many the dish will get by closing, as the others compete with it and pots come. **Earns** is its price less its ingredients. **Free** is what's in the kitchen less what waiting orders hold. **Pots** is how many are under way, and **Due** is when the first is.

## Running it

    stet build
    tmp/main demo/bistro.txt tonight.log

Press the digits to order, or let a pretend till do it from a second terminal:

    demo/till.sh tonight.log

Everything is saved in the log as it happens. Start again on the same log to carry on, and **use a new log for each evening**. Several screens can share one.

| Key | What it does |
|-|-|
| Tab, ↑, ↓ | Choose a panel and a row. Each key below acts on the row that's selected in its own panel |
| 1 to 9, o | Order that dish, or the selected one |
| p | Pull the dish from the menu, or put it back |
| i | Show what the dish needs, and which dishes share it |
| c, s, x | Start cooking the order, serve it, or cancel it |
| e | Change the selected order to the selected dish. Enter makes the change, and Esc goes back |
| w, b | Record waste of the stock item, or a fresh batch of it |
| b, and then s, r or x | For a batch with a cooking time: start a pot, say that it's ready, or scrap it |
| r | Recount all that's in the kitchen of the item, after a delivery or a slip |
| l | List the log lines that were skipped, and clear the warnings about a till's clock and an edited log |
| q | Quit |

At 80 columns by 20 lines or more, each panel's selected row shows, whatever the warnings.

## Changing an order

A waiting order can be changed to any other dish that isn't withdrawn. It keeps its id, its time and its place in the list. **What it holds counts toward the new dish,** along with what's free, so the last soup can become a rib although Rib shows 0 left. Whatever the new dish doesn't need is released.

Food that has been lost doesn't count. So an order that's marked `short` can be changed only to a dish that can be made along with all the waiting orders that aren't marked.

## Pots

Starting a pot uses its ingredients, which must be free, and adds nothing. It's due after its cooking time, and from then the screen says so until someone ends it. **Only ready adds its food.** Until then it's no part of counts, waste or recounts. Scrap gives it up, and nothing comes back. Both end that item's pot that was started first, due or not.

The forecast has each pot arrive when it's due, or at once if it's overdue. A dish that will be back by closing shows when it first runs out and when it's back, as in `20:30, back 20:45`, or `OUT, back 20:45` if it has none left now.

The screen suggests one more pot if starting it now would earn more by closing than its ingredients cost. **Its own food must pay for it too:** starting it now has to beat starting it and scrapping it at once, again by more than that cost. Its time is the last whole minute that has it ready when the item would first be too low for a dish on the menu, once the pots under way have come. It says `now` if that time has come, or if starting then would be impossible or earn less.

**A dish stays on while a pot would do.** No withdrawal is suggested for a dish that needs an item, directly or through its parts, while a pot of that item is worth starting, even if a more urgent pot is the one that's shown. The best withdrawal of another dish shows below the start. Each gain is worked out without the other, so they don't add up.

## The pace

A dish's pace is its orders in the last 30 minutes **in which it could be ordered**, and early on in at least 10. So it keeps its pace while it's sold out. A withdrawn dish has none. A changed order counts for its new dish at the order's own time, unless that dish was off sale then.

**If lines are dated out of order,** each goes by its own date. A dish counts as off sale from the date of the line that took it off to the date of the one that put it back, or until now. If that runs backward, nothing is left out, and overlaps count once. An order that's dated inside such a time, or in the future, doesn't count.

## When food is lost

Waste and recounts go by **all that's in the kitchen**, including what waiting orders hold, so subtract nothing. Both forms show those two amounts. An order's food leaves the kitchen when cooking begins, or when it's served uncooked. Waste of more than is there is refused.

If waiting orders need more of an item than is there, it's **short** by the difference, and none is free. The stock panel shows the shortfall. Whatever a cancellation or a change releases, a batch or a pot makes or a recount finds goes to the shortfall first.

To show which tables to tell, the waiting orders set their food aside in the order they were taken. One that can't be made whole from what remains sets nothing aside, and its stage shows as `short`. The screen says how many there are. A short order is still waiting, and still holds its other ingredients. Cooking or serving it uses what there is.

## The kitchen file

    closes: 22:30

    ingredient bones: have 8 kg, costs 3.50 per 1 kg
    ingredient steaks: have 30, costs 9.50 per 1

    # A batch is made ahead, and has stock of its own.
    batch stock: have 9 l, makes 6 l, takes 45 min
      bones: 4 kg

    # A part is cooked to order. Its recipe is for one serving.
    part pan sauce
      stock: 80 ml

    dish Steak: price 32.00
      steaks: 1
      pan sauce: 1

Amounts are in g, kg, ml or l, or have no unit, and may have three decimal places. A recipe can use any ingredient, batch or part that's above it. `have` is what's there when the log begins. A batch's `takes` is from 1 to 1440 whole minutes, and may be left out, but then it can't be started as a pot. A line that begins with `#` is a comment.

To leave an entry out, **comment out its recipe as well as its heading.** Otherwise that recipe would join the one above, so the file is refused. A comment counts as a heading if it reads as one from any word on: `dish NAME: price 9`, `batch NAME: have …, makes …` or `part NAME`. So does any that begins `# dish`, `# batch` or `# part` at the margin.

Any words could be a part's name, so `part` counts unless `of` or `is` comes next. The limit is that a note between two lines of a recipe, such as `# keep this part warm`, is refused until it's reworded or moved above the heading, and that a part whose name begins with one of those two words can be missed. A comment right below a heading is taken for its old wording.

## The log

Each line is an RFC 3339 time and an action. A till appends whole lines, each in one write, and they show within a second. An order is one portion, and its id is any word that's new that evening.

    2027-01-07T19:02:11Z order 41 Steak
    2027-01-07T19:02:40Z change 41 Onion soup
    2027-01-07T19:03:00Z cook 41
    2027-01-07T19:15:00Z serve 41
    2027-01-07T19:16:00Z cancel 41
    2027-01-07T19:20:00Z waste stock: 500 ml
    2027-01-07T19:21:00Z batch stock
    2027-01-07T19:22:00Z recount steaks: 12
    2027-01-07T19:23:00Z start stock
    2027-01-07T19:24:00Z scrap stock
    2027-01-07T19:25:00Z ready mousse
    2027-01-07T19:30:00Z withdraw Steak
    2027-01-07T19:45:00Z restore Steak

A recount gives all that's in the kitchen, even in a log from an older version. A `batch` line makes a whole batch at once, even one with a cooking time, and leaves pots alone.

A write that stops partway, the till's or the screen's, leaves **part of a line.** A whole line that's added after it is judged like any other. The part is skipped, with the alarm, and never counts, even if it lacked only its line break. The whole line is taken to begin at the first time in the line from which the rest is an action on a known dish, a known item or a one-word id. So a line that makes sense as it stands is never split. The limit is that a part and a line that make sense together count as one, as `order ` and a line `cook 5` would if a dish were called `cook 5`. And any other text before a line is taken for a part, so to turn a line off, delete it or begin it with `#`.

A till with a wrong clock spoils the pace. So the screen warns, until someone presses l, if a new line is dated **more than five minutes** from its own clock. Lines that are read at the start, or again after an edit, warn only if they're that far ahead. It also warns once the last line has lacked its **line break** for five seconds, until that's finished, followed by a whole line or marked as cut short. A full disk can cause that too.

If a running screen finds the log **edited, emptied or replaced** with other lines, it reads it again from the top, so food that was used can be back on sale. It warns of that until someone presses l, and keys work meanwhile. Lines that are only added never raise that warning.

## Limits

- **There's no undo key,** so stop the screens and the till before you edit the log. Saving it from an editor loses every line that was added since it was opened.
- **Refused orders set no pace.** A sold-out dish keeps the pace that it had, and one that has had none left all evening has no pace, so no pot is suggested for it.
- **Withdrawals are tried one at a time.** If only pulling two dishes together would pay, nothing is suggested.
- **So are pots.** If a dish needs a pot of each of two items, or a pot that's made from another that isn't ready, neither is suggested for it. In the demo, that's Steak frites with no stock and no demi-glace.
- **A pot's ingredients are counted twice.** Its gain has them taken off, and must then exceed their cost. So a costly pot may not be suggested, though it would all sell at a profit.
- **Editing the kitchen file rewrites the evening so far,** at the next start and with no warning. Eaten food can be back on sale, and a refused order can be taken.
- **The log's first event sets the closing time.** If that's a pot that was started before yesterday's closing, tonight counts as closed, and nothing is suggested.
- **After closing,** a dish with an overdue pot is still shown as coming back.
- **A changed order sets no pace** if its new dish was off sale when the table first ordered.
- **A change can make another table short,** even if it needs less, and the count of short orders may not show it.
- **A short order can't become a dish that would be short too,** even to cut the shortfall. Nor can it use food that another short order holds.
- **s serves at once,** without asking. If a till has just closed the selected order, it serves the next one.
- **Ids with wide characters** may lose their ends in the list of orders, and so look alike.

## What's proved

**Recipes** (src/menu.stet)

- Each line of a recipe adds exactly what it calls for, with no rounding. A part adds its share of all that it needs, however deep it goes, and an item that's reached by several paths adds up.
- A line that names a batch takes from that pot alone, and never from the batch's ingredients.
- A line is accepted if its name is known, its amount is above 0 and in the right unit, and the totals can be counted exactly.
- A dish, a batch or a part keeps the needs that its lines added up to, and no later entry changes them.

These begin with lines that have been read. Reading the file, and giving each entry its own lines, is only tested.

**Stock and orders** (src/stock.stet, src/larder.stet, src/stove.stet, src/evening.stet and src/promises.stet)

- What's held of an item is exactly what the waiting orders need. What's free is what's in the kitchen less that, or 0, and the shortfall is the difference the other way.
- After waste or a recount, no more is on sale than it left in the kitchen, whatever is canceled, until a batch, a ready pot or another recount of that item.
- The waiting orders that aren't marked short can all be made together. An order is marked only if it's waiting, and what the earlier unmarked ones leave isn't enough for it.
- A dish's count can be made from the free stock, and one more can't. Each order of that dish lowers it by exactly one.
- An order holds one portion's needs. It's accepted exactly when they're free, the dish exists and isn't withdrawn, and its id is new.
- After a change, the order holds exactly one portion of its new dish, keeps its time and is still waiting, and what's in the kitchen is as it was. All that the new dish needs is in the kitchen, and no shortfall has grown. During a shortfall, a different order may still become short.
- A change is accepted exactly when the order is waiting, the dish is another that exists and isn't withdrawn, and what the order holds and what's free are enough. For a short order, the dish must also fit in what the unmarked orders leave.
- Once an order has been cooked, served or canceled, no run of actions changes its dish.
- Cooking is accepted exactly when the order is waiting, and serving when it's waiting or cooking. Whichever comes first takes the order's needs out of the kitchen, or as much of each as is there.
- A batch takes its recipe's needs once and adds what it makes. It's accepted exactly when they're free, unless the amount would overflow.
- A start takes its recipe's needs once, adds no food, and adds one pot that's due after its cooking time. It's accepted exactly when the batch has a time and the needs are free.
- Ready adds what the batch makes and uses nothing, and scrap changes no amount. Each ends the item's pot that's due first, and is accepted exactly when there is one, unless the amount would overflow. No other action touches a pot, so none is ended twice.
- None of a pot's food is on sale until it's marked ready, however late it gets.
- Any order can be canceled once. That adds nothing to the kitchen, and releases what the order held if it was still waiting. Once an order has been cooked, served or canceled, no run of actions makes a cancellation free anything.
- Waste and recounts change only their own item, by or to the amount given. They're accepted exactly when the item exists, the unit fits it and, for waste, that much is in the kitchen.
- Any dish on the menu can be withdrawn or restored. That changes only that dish, and no other action changes what's withdrawn.
- A refused action changes no stock, order, pot or dish.

These are about actions, and about the stock as it's recorded. Turning keys and log lines into actions, keeping each order in its place in the list, and drawing the amounts and the marks, are only tested.

They also suppose that **neither file is edited** during the evening. After an edit of the log, or a restart with a changed kitchen file, every line is judged afresh. So food that was used can be back on sale, and an order that was refused can be taken.

**The suggestions** (src/advice.stet, src/pot_advice.stet and src/outlook.stet)

- By the forecast, following a withdrawal earns exactly as much extra by closing as it says, and that's above 0.
- By the forecast, the withdrawn dish uses the item that's said to be saved, and a dish that makes money would have lost an order for lack of that item and now sells more.
- A pot is suggested only if its ingredients are free now. By the forecast, starting it now earns exactly as much extra as it says, which is more than the pot costs. It also beats starting it and scrapping it at once, by more than that cost. Starting it at the suggested time is possible, and earns at least as much.
- No withdrawal is suggested for a dish that needs an item whose pot is worth starting, by the forecast, whether or not that pot is shown.

These amounts count only the portions that sell. The cost of whatever is left in a pot at closing isn't taken off.

The forecast itself, including whether it finds a later start possible, is only tested, and so are the pace, the closing time and the cost of a dish or a pot. So is the rest of each suggestion: that one is made when it should be, that it's the best, that a start's time is the last one that will do, that "after 3 more" costs no other dish a portion, the list of dishes that gain, and how it's all shown.

**The log** (src/journal.stet and src/app.stet)

- The screen confirms an action only after it has done writing, and the disk has then reported the log saved.
- Once the screen has found an action's line in the log, it doesn't write it again.
- If a line that the screen has read is gone or changed when it next reads the log, the warning of an edit is set, whether a key or a refresh did the reading. It stays set until the warnings are marked as seen.

That the right line is written, that it's found, and that it's still there after a crash, are only tested. So is that the warning of an edit is drawn, and that only l marks it as seen.

## What's only tested

- **Kitchen files.** Recipes are drawn at random, with parts inside parts and batches made from parts and other batches. Their needs, costs and counts are compared with a model that walks every path. Odd names either leave the recipes as they're written, or are refused, and a heading that's commented out without its recipe is refused, whatever is drawn to come before it.
- **The forecast and the suggestions,** in those same kitchens, with several shared ingredients that run out, dishes that lose money, pots under way and shortfalls. The evening is played out one order at a time, and every figure in a suggestion has to come true.
- **The pace,** under drawn lines in and out of order, against a model that tries to order each dish after each line.
- **That an order isn't marked short just after it's changed,** under drawn losses and changes.
- **The closing time,** on examples, which include the nights when the clocks change.
- **The log,** with kills, power cuts, a full disk, failed syncs, two screens at once, and a till that writes in the middle of a screen's turn. A log with drawn parts of lines in it has to come to the same as one without them.
- **The warnings about a till and an edited log,** under drawn dates, unfinished lines, keys, edits and restarts.
- **The screen and its keys,** up to 100 dishes, 50 pots and 20,000 orders, and the selection and the alarm while the log is edited. That each panel's selection shows is tested on drawn screens from 80 by 20 up, with every warning and both suggestions at once.

If a sync fails and the disk also refuses the line that says so, only the screen that saw it knows to warn, and only until it's restarted.

## What's checked as it runs

No amount in the forecast may go below 0, and no index or sum may go out of range. Where that isn't proved, it's checked. If a check fails while the screen is up, the last row says so, and the numbers stay as they were, so they may be out of date.
