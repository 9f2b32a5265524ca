# Portions Left Tonight

This is a screen for a restaurant kitchen, where several dishes may depend on the same pot of stock. It follows orders through nested recipes, and shows how many of each dish are left and when the current pace will sell them out. It also suggests when to put a pot on, and which dish to withdraw to save a scarce ingredient for better earners.

## Try it

Run this from the project's top folder, in a terminal of at least 80 columns by 20 lines:

    stet build
    rm -f demo.log
    tmp/main demo/bistro.txt demo.log

Press **1**, **1** and **5** to order two onion soups and a sole. At 19:00, that looks like this:

```
 Portions left tonight                                      19:00  closes 22:30
╭ Dishes ──────────────────────────────────────────────────────────────────────╮
│   Dish               Left Scarcest      Pace Will sell Sells out      Earns  │
│ 1 Onion soup           23 stock         12/h        23 20:55 in 1h55   7.03  │
│ 2 Mushroom risotto     27 stock          0/h         0 20:55 in 1h55  17.58  │
│ 3 Braised short rib    24 ribs           0/h         0 lasts          21.09  │
│ 4 Steak frites         30 steaks         0/h         0 lasts          21.27  │
│ 5 Sole meunière         8 sole           6/h         8 20:20 in 1h20  18.52  │
│ 6 Chocolate mousse     15 mousse         0/h         0 lasts           7.40  │
╰──────────────────────────────────────────────────────────────────────────────╯
 ▶ Start stock by 20:10, to earn 119.51 extra by closing.
╭ Stock ───────────────────────────────╮╭ Orders ──────────────────────────────╮
│ Item                 Free  Can make  ││ #  Dish                     Stage    │
│ stock               8.3 l 2 batches┃ ││ k1 Onion soup               waiting  │
│ demi-glace          1.5 l 2 batches  ││ k2 Onion soup               waiting  │
│ mousse             1.8 kg 2 batches  ││ k3 Sole meunière            waiting  │
│ bones                8 kg            ││                                      │
│ onions             8.6 kg            ││                                      │
╰──────────────────────────────────────╯╰──────────────────────────────────────╯
 Order k3: Sole meunière.
 Dish: 1-9, o order  p pull/put back  i info  Stock: w waste  b batch  r recount
 Order: c cook  s serve  e change  x cancel   Tab ↑↓ select  l skipped  q quit
```

At any hour, you'll see the same orders, stock and Left column. Risotto falls from 30 to 27, since it shares the soup's stock. The predictions depend on how long it is until the next 22:30, when the demo closes. With two and a half hours or more to go, the screen suggests starting stock, and in the last two hours it suggests nothing.

1. Press **c** to start cooking the first soup, and then **x** and **Enter** to cancel it. Onion soup still has 23 left, because cooking had begun.
2. Press **x** and **Enter** again. The second soup was only waiting, so Onion soup has 24 left.
3. Run `demo/till.sh demo.log` in a second terminal. A pretend till adds twelve orders, which leave 18 onion soups.
4. Press **q** to quit.

## Running an evening

Give the program your kitchen file and a log, and **use a new log for each evening**. Everything is saved there as it happens, so you can start again on the same log and carry on. Several screens can share one.

| Key | What it does |
|-|-|
| Tab, ↑, ↓ | Choose a panel and a row. Each key below acts on the selected row of its own panel |
| 1 to 9, o | Order that dish, or the selected one |
| p | Pull the dish from the menu, or put it back |
| i | Show what the dish needs, and which dishes share it |
| c, s, x | Start cooking the order, serve it, or cancel it |
| e | Change the order to the selected dish |
| w, r | Record waste of the stock item, or recount it after a delivery or a slip |
| b | Record a fresh batch. If it has a cooking time, s then starts a pot, r says that it's ready, and x scraps it |
| l | List the log lines that were skipped, and clear the warnings about those, a till's clock and an edited log |
| q | Quit |

**Left** is how many could be made if nothing else were ordered. **Will sell** is how many the dish will get by closing, as the others compete with it and pots come. **Earns** is its price less its ingredients. **Free** is what's in the kitchen less what waiting orders hold.

**Pace** counts a dish's orders in the last 30 minutes in which it could be ordered, so it keeps its pace while it's sold out. A withdrawn dish has none.

### Orders

An order holds its food while it waits. The food leaves the kitchen when cooking begins, or when the order is served uncooked, and a cancellation returns it only before then.

A waiting order can be changed to any other dish that isn't withdrawn, and keeps its id, its time and its place. What it holds counts toward the new dish, along with what's free, so the last soup can become a rib although the rib shows 0 left.

### Pots

Starting a pot uses its ingredients, which must be free. The stock panel then shows how many pots are under way and when the first is due, and the screen warns from that time until someone ends it. **Its food counts only once you say that it's ready.** Scrapping it gives nothing back. Both end the item's pot that was started first, due or not.

The forecast has each pot arrive when it's due, or at once if it's overdue. A dish that will run out and be back by closing shows both times, as in `20:30, back 20:45`, or `OUT, back 20:45` if it has none left now.

### Waste and recounts

These go by **all that's in the kitchen**, including what waiting orders hold but not what's in a pot that's under way. If waiting orders then need more than is there, the item is **short**, and whatever is released, made or found goes to the shortfall first.

To show which tables to tell, the waiting orders set their food aside in the order they were taken. One that can't be made whole sets nothing aside, and is marked `short`. It still holds its other ingredients, and cooking or serving it uses what there is.

### Suggestions

The screen suggests **starting a pot** if that would add more to the earnings by closing than its ingredients cost. The pot's own food must pay for it too, so it also has to beat starting it and scrapping it at once, by more than that cost.

It suggests **withdrawing a dish** if that would save an ingredient for other dishes and earn more by closing. A dish stays on while a pot that it needs is worth starting, even if a more urgent pot is the one that's shown. Each suggestion's gain is worked out without the other, so they don't add up.

## Writing a kitchen file

    closes: 22:30

    ingredient bones: have 8 kg, costs 3.50 per 1 kg
    ingredient steaks: have 30, costs 9.50 per 1

    # A batch is made ahead, and has stock of its own.
    batch stock: have 9 l, makes 6 l, takes 45 min
      bones: 4 kg

    # A part is cooked to order. Its recipe is for one serving.
    part pan sauce
      stock: 80 ml

    dish Steak: price 32.00
      steaks: 1
      pan sauce: 1

    dish Soup: price 9.00
      stock: 350 ml

Amounts are in g, kg, ml or l, or have no unit, and may have three decimal places. A recipe can use any ingredient, batch or part that's above it. `have` is what's there when the log begins. A batch's `takes` is from 1 to 1440 whole minutes, and without it the batch can't be started as a pot.

A line that begins with `#` is a comment. To leave an entry out, **comment out its recipe as well as its heading,** or the file is refused.

## What a till must write

A till appends whole lines to the log, each in one write and with its line break, and they show within a second. A line is an RFC 3339 time and one of these actions. An order is one portion, and its id is any word that's new that evening.

    2027-01-07T19:02:11Z order 41 Steak
    2027-01-07T19:02:40Z change 41 Soup
    2027-01-07T19:03:00Z cook 41
    2027-01-07T19:15:00Z serve 41
    2027-01-07T19:16:00Z cancel 41
    2027-01-07T19:20:00Z waste stock: 500 ml
    2027-01-07T19:21:00Z recount bones: 12 kg
    2027-01-07T19:22:00Z batch stock
    2027-01-07T19:23:00Z start stock
    2027-01-07T19:24:00Z start stock
    2027-01-07T19:25:00Z scrap stock
    2027-01-07T19:30:00Z withdraw Steak
    2027-01-07T19:45:00Z restore Steak
    2027-01-07T20:09:00Z ready stock

A `batch` line makes a whole batch at once, even one with a cooking time, and leaves pots alone.

## Limits

- **There's no undo key, and s serves without asking.** If a till has just closed the selected order, s serves the next one.
- **Refused orders set no pace.** So no pot is suggested for a dish that has had none left all evening.
- **A changed order sets no pace** if its new dish was off sale when the table first ordered.
- **Withdrawals are tried one at a time.** If only pulling two dishes together would pay, nothing is suggested.
- **Pots are tried one at a time too.** If a dish needs two pots, or one that's made from another that isn't ready, neither is suggested for it. In the demo, that's Steak frites with no stock and no demi-glace.
- **A pot's ingredients are counted twice.** Its gain has them taken off, and must then exceed their cost. So a costly pot may not be suggested, though it would all sell at a profit.
- **A change can make another table short,** even if it needs less, and the count of short orders may not show it.
- **A short order can't become a dish that would be short too,** even to cut the shortfall. Nor can it use food that another short order holds.
- **The log's first event sets the closing time.** If that's a pot that was started before yesterday's closing, tonight counts as closed, and nothing is suggested.
- **After closing,** a dish with an overdue pot is still shown as coming back.
- **Editing the kitchen file rewrites the evening so far,** at the next start and with no warning. Eaten food can be back on sale, and a refused order can be taken.
- **A note can be taken for a commented heading.** Between two lines of a recipe, `# keep this part warm` is refused until it's reworded or moved above the heading. And a commented part whose name begins with `of` or `is` can be missed, so that its recipe joins the one above.
- **Ids with wide characters** may lose their ends in the list of orders, and so look alike.

## When something goes wrong

**A line is skipped** if it can't be read or is refused, and the screen warns until someone presses l.

**A till's clock is wrong** if a new line is dated more than five minutes from the screen's. The line counts, but it spoils the pace, so the screen warns until someone presses l.

**If the log is edited, emptied or replaced,** the screen reads it again from the top, which can rewrite the evening as an edit of the kitchen file does. It warns until someone presses l, and keys work meanwhile. Stop the screens and the till before you edit the log, since saving it from an editor loses every line that was added since it was opened. To turn a line off, delete it or begin it with `#`.

**A write that stops partway,** as on a full disk, leaves part of a line. That never counts, even if it lacks only its line break. The screen warns after five seconds, until the line is finished or another follows it. A whole line that follows is judged like any other, and any text before it is skipped as a part. But a part and a line that make sense together count as one, as `order ` and a line `cook 5` would if a dish were called `cook 5`.

**If the disk fails to save the log,** a power cut could lose later lines too. The screen adds the line `[warning: the disk failed here]`, and every screen that reads it goes on taking keys, but warns in place of confirming them. To clear that, stop the screens and the till, and save a copy of the log without the line. If the disk refuses that line too, only the screen that saw the failure warns, and only until it's restarted.

**If a check inside the program fails,** the last row says so, and the numbers stay as they were, so they may be out of date. Where it isn't proved, the program checks that no amount in the forecast goes below 0, and that no index or sum goes out of range.

## What's proved

**Recipes** (src/menu.stet), once their lines have been read:

- A line is accepted if its name is known, its amount is above 0 and in the right unit, and the totals can be counted exactly.
- It adds exactly what it calls for, however deep its parts go. A line that names a batch never takes from that batch's ingredients.
- Each entry keeps the needs that its lines added up to, whatever entries come later.

**Stock and orders** (src/evening.stet and src/promises.stet), as they're recorded, and so long as neither file is edited:

- Waiting orders hold exactly what they need. What's free is the rest, or 0, and the shortfall is the difference the other way.
- A dish's count can be made from what's free, and one more can't. Each order of the dish lowers it by exactly one.
- An order is accepted exactly when its id is new, and its dish is on the menu, isn't withdrawn and has a portion left.
- A waiting order can always be cooked, and a waiting or cooking one served, and no others can. Whichever comes first takes its needs from the kitchen, or as much as is there.
- Any order can be canceled once, which releases its food only if it was waiting. Once it has been cooked, served or canceled, nothing changes its dish or makes it release anything.
- A change is accepted exactly when the order is waiting, and what it holds and what's free are enough for another dish that isn't withdrawn. For a short order, that dish must also fit in what the unmarked orders leave. The order then holds one portion of it, all of which is in the kitchen. Its time and what's in the kitchen are as they were, and no shortfall has grown.
- The waiting orders that aren't marked short can all be made together, and one is marked only if the earlier unmarked ones leave too little for it.
- A batch, or a pot with a cooking time, is accepted exactly when its ingredients are free, and uses them once. A batch adds its food at once, and a pot only when it's marked ready. The exception is food that would be too much to count.
- A pot is due after its cooking time. With that same exception, an item's pots can be marked ready or scrapped, in the order that they're due. None ends twice, or in any other way.
- Waste and recounts are accepted exactly when the unit fits the item and any waste was there, and they change only that item, by or to the amount given. No more of it than they left is on sale, whatever is canceled, until more is made or found.
- Any dish can be withdrawn or restored, and nothing else changes what's withdrawn.
- A refused action changes no stock, order, pot or dish.

**The suggestions** (src/outlook.stet), by the forecast. Their amounts count only the portions that sell, and don't take off the cost of what's left in a pot at closing.

- A withdrawal earns exactly as much extra by closing as it says, which is above 0. Its dish uses the item that's said to be saved, and a dish that makes money would have lost an order for lack of that item and now sells more.
- A suggested pot's ingredients are free, and it beats its cost in both of the ways that Suggestions gives. Starting it now earns exactly what it says. Starting it at the suggested time is possible, and earns at least as much.
- No withdrawal is suggested for a dish that needs an item whose pot is worth starting.

**The log** (src/journal.stet and src/app.stet):

- The screen confirms an action only after it has done writing, and the disk has then reported the log saved. Once it has found the action's line in the log, it doesn't write it again.
- If a line that the screen has read is gone or changed at its next reading, the warning of an edit is set, and stays set until the warnings are marked as seen.

## What's only tested

- **Reading the kitchen file, and all costs,** are compared with a model, on recipes, names and comments that are drawn at random.
- **The pace and the forecast** are compared with models that play out drawn evenings, one order at a time. That includes whether a later start is possible. The closing time is tested on examples.
- **The rest of each suggestion** is tested the same way: that one is made when it should be, that it's the best, that a start's time is the last that will do, that "after 3 more" costs no other dish a portion, and which dishes gain.
- **That a changed order keeps its place and isn't marked short** is tested under losses and changes.
- **That the right line is written, found and kept** is tested with kills, power cuts, a full disk, failed syncs, parts of lines, two screens at once and a till that writes in between.
- **Turning keys and log lines into actions, and all that's drawn,** are tested up to 100 dishes, 50 pots and 20,000 orders. Other tests cover when each warning shows, that only l marks warnings as seen, and that each panel's selected row shows from 80 by 20 up.
