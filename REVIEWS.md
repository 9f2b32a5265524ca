# Reviews

## 2027-01-08, at b077eb2

Two bugs, and the second is slight. Neither is in changing an order. The examples use this kitchen unless they give another:

    closes: 22:00
    ingredient stock: have 2 l, costs 2.00 per 1 l
    ingredient ribs: have 2, costs 7.00 per 1
    ingredient sole: have 1, costs 11.00 per 1
    dish Soup: price 9.00
      stock: 500 ml
    dish Rib: price 29.00
      ribs: 1
      stock: 250 ml
    dish Risotto: price 21.00
      stock: 750 ml
    dish Sole: price 30.00
      sole: 1

### What I tried

Everything ran through the built program, on a terminal.

- **1,500 drawn kitchens and logs,** with nested recipes, changes, losses and pots, against a separate model. Counts, stock, the list of orders, short marks, paces, sell-out times and each suggestion's gain all agreed. Twice the model found a withdrawal that paid more, by letting a dish sell before a pot came, which NOTES.md rules out.
- **Keys:** typing ahead, Enter twice, other keys inside a box, a till serving the order while e is open, pasted text, long recipes and ids, and screens down to 1 by 1.
- **The log:** two screens racing for the last portions, a restart after a kill, the same lines twice, and a log that's linked, locked, moved away or cut short. Also CRLF, a byte order mark, escape codes in ids, and the years 0 and 9999.
- **Kitchen files** with odd comments, spaces and amounts.
- **Size:** with 100 dishes, 20,000 waiting orders start in 0.04 s, or in 3.4 s with 2,000 changes during a shortfall.

I didn't try power cuts or a failing disk.

### Bugs

**1. A heading that's commented out can still give its recipe to the dish above, with no warning.**

- Input: change Rib's heading to `#  dish Rib: price 29.00`, with two spaces after the `#`, and leave its two recipe lines. Start on an empty log, and press 1 three times.
- Right answer: the file is refused, as it is with one space, or else Soup has 4 left and earns 8.00. The chef has slipped, but README.md says that comments "either leave the recipes as they're written, or are refused", and 854f800 was meant to catch this slip.
- What it did: it started, and Soup had 2 left and earned 0.50. Two soups held both ribs and 1.5 l of stock. The third was refused with "not enough stock", while 500 ml was free.
- Soup also has 2 left with a space before the `#`, with a tab after it, and with `# # dish Rib…` or `# 86 dish Rib…`.

**2. After closing, a dish is shown as coming back.**

- Input: the kitchen below, with a closing time that was 20 minutes ago. The log has six orders of Soup from about 70 minutes ago, and `start stock` from 50 minutes ago, so the pot was due 15 minutes after closing.

      ingredient bones: have 8 kg, costs 3.00 per 1 kg
      batch stock: have 3 l, makes 6 l, takes 45 min
        bones: 4 kg
      dish Soup: price 9.00
        stock: 500 ml

- Right answer: `SOLD OUT`. NOTES.md says that "a dish is shown as coming back only if that's by closing".
- What it did: it showed `OUT, back 06:12`, below the heading `closed 05:52 on 08 Jan`.

### For the owner to decide

Each of these follows README.md or NOTES.md, but could hurt.

1. **Should an edit of the kitchen file rewrite the evening so far?** Serve four soups, which use all the stock. Cut Soup's recipe to 250 ml, and restart. The screen offers 1 l of stock that has been eaten. Or let a till's second Sole be refused, raise sole's `have` to 3, and restart. The refused order is now waiting. Neither gives a warning.
2. **Should a change count for the pace if its new dish was off sale when the table ordered?** With plenty of stock and no ribs, five tables order Soup. Six ribs arrive, and all five change to Rib, all within 20 minutes. Rib has 1 left, yet shows `0/h` and `lasts`, and Soup shows `0/h` too. The ticket says that a changed order counts for its new dish's pace.
3. **Should a pot that's started the day before set the closing time?** A pot may take 24 hours. If its `start` is the log's first line, and is dated before yesterday's closing, tonight counts as closed. The heading says so, but nothing is suggested, Will sell is 0, and a soup that will run out in 20 minutes says `lasts to` that time.
4. **Should a change be able to make another table short?** Orders 1 to 3 are Soup, Risotto and Soup, and stock is recounted to 1 l, so 2 is short. Change 1 to Rib, which needs less. Now 2 is fine and 3 is short, perhaps after table 2 has been told. The warning says "1 order is short" throughout.
5. **Which changes should a short order be allowed?** This adds to the open question in NOTES.md. With a short Risotto and a Soup on 600 ml of stock, the Risotto can't become a Rib, though that would cut the shortfall. And with a short Sole and a short Soup on 400 ml, the Sole can't become a Rib, though it could be made, since the Soup holds stock that it can't use.

## 2027-01-08, a second review, at 4072250

Four more bugs, and the last is slight. The examples use demo/bistro.txt at 80 by 24, with three hours until closing, unless they say otherwise.

### What I tried

I looked where the first review didn't. Everything ran through the built program, on a terminal.

- **3,000 drawn kitchens with pots,** against a separate model. Whether a start is suggested, which, by when and for how much all agreed, and so did when a dish is back. "After 3 more" never cost another dish a portion, and the portions in "Saves…" were right.
- **A failing disk:** writes that stop partway, syncs that fail or take three seconds, a restart afterward, and a log that ends in part of a line or in zeros.
- **Files:** a log that's replaced just before a key, a pipe, a device, a folder, a hard link, a dangling link, and swapped arguments.
- **The terminal:** function and Alt keys, its own replies, the wheel, resizing, no color, signals inside a form, and five ways to give the time zone.
- **Odd text:** typed amounts, closing times, forms of RFC 3339, and ids with wide characters.
- **Size:** 200,000 skipped lines open in 0.2 s. With 100 dishes and 50 timed batches, a key takes 0.1 s at 600 orders an hour with 12 hours to go. It takes up to 18 s at 40,000 an hour with 23 hours to go, which no kitchen would see.

I didn't try a real power cut, only logs that one could leave.

### Bugs

**1. If a key is pressed just after the log is replaced, eaten food goes back on sale with no warning.**

- Input: order and serve nine of Sole meunière, so that it's sold out. Empty the log, or move an empty file over it. Press 5 before the screen next refreshes, which it does twice a second.
- Right answer: "The log was edited, and has been read again from the top", as it says when no key is pressed. That's the only warning that the evening's orders have gone.
- What it did: it said only "Order k1: Sole meunière.", and showed 8 left, with no sole in the kitchen. Moving a file over the log warned in 10 tries of 10 with no key, and in none of 10 with a key straight after.

**2. Part of a line that the screen left behind swallows the till's next order.**

- Input: let the screen's write stop partway, as on a full disk. I limited its file size to 15 bytes more than the log had, pressed 1, and lifted the limit. Six seconds later, append a whole line for `order 2 Sole meunière`, in one write. Starting on a log that ends in `2027-01-08T06:2`, or in zeros, does the same.
- Right answer: order 2 is waiting, and Sole has 8 left. README.md says that a till's whole lines "show within a second", and this till did nothing wrong.
- What it did: it first said "Check the till", for its own line. Then order 2 never showed, and Sole kept 9 left. There was an alarm, that line 2 "can't be read". A later `serve 2` is skipped too, so the sole that was served stays on sale.

**3. The cook is told to start a pot that won't be ready until after closing.**

- Input: closing is 33 minutes away. One Onion soup was ordered 40 minutes ago, and six each of Onion soup and Braised short rib 10 minutes ago. All are served. Recount stock to 1 l, and onions to 600 g.
- Right answer: only "Withdraw Onion soup now, to earn 70.30 extra by closing". Stock takes 45 minutes, so none of the pot can be sold. The formula in NOTES.md does allow the start, but its ticket gave that formula "so that we don't make a pot for one bowl", and this is a pot for none.
- What it did: above that withdrawal, it said "Start stock now, to earn 70.30 extra by closing". Doing so spends 14.60 of bones and onions, and gains only by leaving too few onions for a soup. In 15 of the drawn kitchens, it suggested a pot of something that no dish's own recipe uses.

**4. Short ids with wide characters can't be told apart.**

- Input: a till's orders `テーブル12-1`, `テーブル12-2` and `テーブル12-3`, each of Onion soup.
- Right answer: each id, or at least both its ends. They have 8 characters, and NOTES.md says that the list "shows an id of up to 11 characters, and both ends of a longer one".
- What it did: all three rows showed `テーブル12…`.

### For the owner to decide

Each of these follows README.md or NOTES.md, but could hurt.

1. **Should the two suggestions be shown as a choice?** Following both can lose money. Soup earns 8.50 and Rib 28.50, and each needs 500 ml of stock and sells 6 an hour. There are 3 l, a pot makes 12 l in 20 minutes, and closing is just over two hours away. The screen says to start stock, for 333.00, and to withdraw Soup, for 60.00. Doing both earns 102.00 less than the pot alone, and nothing then says to put Soup back.
2. **Should a pot's ingredients be counted twice?** Its gain already has them taken off, and must then exceed their cost again. A pot of bisque costs 90.00, and makes ten bowls at 17.00. With Bisque sold out at 20 an hour and three hours to go, nothing is suggested, though the whole pot would sell and clear 80.00.
3. **Should s serve an order without asking?** There's no undo, and it's easy to press by mistake. With bones selected in place of stock, b and then s serves the selected order, and the warning about b is replaced at once. And if a till cancels the selected order half a second before s, the next table's order is served.
4. **Should a dish that needs two pots get a suggestion?** README.md gives this limit, but the demo's two best earners both need stock and demi-glace. With none of either, only Steak frites selling, at 12 an hour, and four hours to go, nothing is suggested. There are 23 steaks, and bones for two pots.
