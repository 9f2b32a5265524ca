# Portions Left Tonight

A kitchen screen. It follows orders through nested recipes, shows how many of each dish are left and when the current pace will sell them out, and suggests which dish to withdraw to save a scarce ingredient for better earners.

```
 Portions left tonight                                      19:11  closes 22:30
╭ Dishes ──────────────────────────────────────────────────────────────────────╮
│   Dish               Left Scarcest      Pace Will sell Sells out      Earns  │
│ 1 Onion soup           19 stock         18/h        10 19:44 in 33m    7.03  │
│ 2 Mushroom risotto     22 stock         12/h         6 19:44 in 33m   17.58  │
│ 3 Braised short rib    22 ribs          12/h         6 19:44 in 33m   21.09  │
│ 4 Steak frites         28 steaks        12/h         7 19:46 in 35m   21.27  │
│ 5 Sole meunière         7 sole          12/h         7 19:46 in 35m   18.52  │
│ 6 Chocolate mousse     14 mousse         6/h        14 21:31 in 2h20   7.40  │
╰──────────────────────────────────────────────────────────────────────────────╯
 ▶ Withdraw Onion soup now, to earn 310.43 extra by closing.
   Saves stock for 6 Mushroom risotto, 7 Braised short rib, 6 Steak frites.
╭ Stock ───────────────────────────────╮╭ Orders ──────────────────────────────╮
│ Item                 Free  Can make  ││ #  Dish                     Stage    │
│ stock              6.85 l 2 batches┃ ││ 1  Onion soup               cooking┃ │
│ demi-glace         1.38 l 2 batches┃ ││ 2  Steak frites             waiting┃ │
│ mousse            1.68 kg 2 batches  ││ 3  Mushroom risotto         waiting┃ │
│ bones                8 kg            ││ 4  Sole meunière            waiting  │
│ onions             8.4 kg            ││ 5  Onion soup               waiting  │
│ butter            1.83 kg            ││ 6  Chocolate mousse         waiting  │
╰──────────────────────────────────────╯╰──────────────────────────────────────╯
 Order 1 is cooking.
 Dish: 1-9, o order  p pull/put back  i info   Order: c cook  s serve  x cancel
 Stock: w waste  b batch  r recount            Tab ↑↓ select  l skipped  q quit
```

**Left** is how many could be made if nothing else were ordered. **Will sell** is how many the dish will get by closing, as the others compete with it. **Earns** is its price less its ingredients. **Free** is the stock that no order has claimed.

## Running it

    stet build
    tmp/main demo/bistro.txt tonight.log

Press the digits to order, or let a pretend till do it from a second terminal:

    demo/till.sh tonight.log

Everything is saved in the log as it happens. Start again on the same log to carry on, and **use a new log for each evening**. Several screens can share one.

| Key | What it does |
|-|-|
| Tab, ↑, ↓ | Choose a panel and a row. Each key below acts on the row that's selected in its own panel |
| 1 to 9, o | Order that dish, or the selected one |
| p | Pull the dish from the menu, or put it back |
| i | Show what the dish needs, and which dishes share it |
| c, s, x | Start cooking the order, serve it, or cancel it |
| w, b | Record waste of the stock item, or a fresh batch of it |
| r | Recount the item, after a delivery or a slip |
| l | List the log lines that were skipped |
| q | Quit |

## The kitchen file

    closes: 22:30

    ingredient bones: have 8 kg, costs 3.50 per 1 kg
    ingredient steaks: have 30, costs 9.50 per 1

    # A batch is made ahead, and has stock of its own.
    batch stock: have 9 l, makes 6 l
      bones: 4 kg

    # A part is cooked to order. Its recipe is for one serving.
    part pan sauce
      stock: 80 ml

    dish Steak: price 32.00
      steaks: 1
      pan sauce: 1

Amounts are in g, kg, ml or l, or have no unit, and may have three decimal places. A recipe can use any ingredient, batch or part that's above it. `have` is what's there when the log begins.

## The log

Each line is an RFC 3339 time and an action. A till appends whole lines, each in one write, and they show within a second. An order is one portion, and its id is any word that's new that evening.

    2027-01-07T19:02:11Z order 41 Steak
    2027-01-07T19:03:00Z cook 41
    2027-01-07T19:15:00Z serve 41
    2027-01-07T19:16:00Z cancel 41
    2027-01-07T19:20:00Z waste stock: 500 ml
    2027-01-07T19:21:00Z batch stock
    2027-01-07T19:22:00Z recount steaks: 12
    2027-01-07T19:30:00Z withdraw Steak
    2027-01-07T19:45:00Z restore Steak

## What's proved

- A dish's count can be made from the free stock, and one more can't.
- An order takes one portion's needs. It's accepted exactly when they're there, the dish exists and isn't withdrawn, and its id is new. Cooking and serving take nothing.
- A batch takes its recipe's needs once and adds what it makes. It's accepted exactly when they're there, unless the amount would overflow.
- A cancellation returns what its order took if the order was still waiting, and otherwise nothing. An order never goes back to waiting, so nothing returns twice.
- Waste and recounts change only their own item, by or to the amount given.
- A refused action changes no stock and no order.

These are about the rules in src/stock.stet and src/evening.stet, and take each recipe's needs as given.

## What's only tested

- Reading the kitchen file, and working out needs and costs from nested recipes. That includes stopping at a batch, so that a dish never draws on the batch's ingredients.
- The pace, the sell-out times and the suggestion. The times are compared with a minute-by-minute model, and suggestions are played out as real orders.
- The log, with kills, power cuts, a full disk, two screens at once and a till that takes no lock.
- The screen and its keys, up to 100 dishes and 20,000 orders.
