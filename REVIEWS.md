# Reviews

## 2027-01-08, at b077eb2

Two bugs, and the second is slight. Neither is in changing an order. The examples use this kitchen unless they give another:

    closes: 22:00
    ingredient stock: have 2 l, costs 2.00 per 1 l
    ingredient ribs: have 2, costs 7.00 per 1
    ingredient sole: have 1, costs 11.00 per 1
    dish Soup: price 9.00
      stock: 500 ml
    dish Rib: price 29.00
      ribs: 1
      stock: 250 ml
    dish Risotto: price 21.00
      stock: 750 ml
    dish Sole: price 30.00
      sole: 1

### What I tried

Everything ran through the built program, on a terminal.

- **1,500 drawn kitchens and logs,** with nested recipes, changes, losses and pots, against a separate model. Counts, stock, the list of orders, short marks, paces, sell-out times and each suggestion's gain all agreed. Twice the model found a withdrawal that paid more, by letting a dish sell before a pot came, which NOTES.md rules out.
- **Keys:** typing ahead, Enter twice, other keys inside a box, a till serving the order while e is open, pasted text, long recipes and ids, and screens down to 1 by 1.
- **The log:** two screens racing for the last portions, a restart after a kill, the same lines twice, and a log that's linked, locked, moved away or cut short. Also CRLF, a byte order mark, escape codes in ids, and the years 0 and 9999.
- **Kitchen files** with odd comments, spaces and amounts.
- **Size:** with 100 dishes, 20,000 waiting orders start in 0.04 s, or in 3.4 s with 2,000 changes during a shortfall.

I didn't try power cuts or a failing disk.

### Bugs

**1. A heading that's commented out can still give its recipe to the dish above, with no warning.**

- Input: change Rib's heading to `#  dish Rib: price 29.00`, with two spaces after the `#`, and leave its two recipe lines. Start on an empty log, and press 1 three times.
- Right answer: the file is refused, as it is with one space, or else Soup has 4 left and earns 8.00. The chef has slipped, but README.md says that comments "either leave the recipes as they're written, or are refused", and 854f800 was meant to catch this slip.
- What it did: it started, and Soup had 2 left and earned 0.50. Two soups held both ribs and 1.5 l of stock. The third was refused with "not enough stock", while 500 ml was free.
- Soup also has 2 left with a space before the `#`, with a tab after it, and with `# # dish Rib…` or `# 86 dish Rib…`.

**2. After closing, a dish is shown as coming back.**

- Input: the kitchen below, with a closing time that was 20 minutes ago. The log has six orders of Soup from about 70 minutes ago, and `start stock` from 50 minutes ago, so the pot was due 15 minutes after closing.

      ingredient bones: have 8 kg, costs 3.00 per 1 kg
      batch stock: have 3 l, makes 6 l, takes 45 min
        bones: 4 kg
      dish Soup: price 9.00
        stock: 500 ml

- Right answer: `SOLD OUT`. NOTES.md says that "a dish is shown as coming back only if that's by closing".
- What it did: it showed `OUT, back 06:12`, below the heading `closed 05:52 on 08 Jan`.

### For the owner to decide

Each of these follows README.md or NOTES.md, but could hurt.

1. **Should an edit of the kitchen file rewrite the evening so far?** Serve four soups, which use all the stock. Cut Soup's recipe to 250 ml, and restart. The screen offers 1 l of stock that has been eaten. Or let a till's second Sole be refused, raise sole's `have` to 3, and restart. The refused order is now waiting. Neither gives a warning.
2. **Should a change count for the pace if its new dish was off sale when the table ordered?** With plenty of stock and no ribs, five tables order Soup. Six ribs arrive, and all five change to Rib, all within 20 minutes. Rib has 1 left, yet shows `0/h` and `lasts`, and Soup shows `0/h` too. The ticket says that a changed order counts for its new dish's pace.
3. **Should a pot that's started the day before set the closing time?** A pot may take 24 hours. If its `start` is the log's first line, and is dated before yesterday's closing, tonight counts as closed. The heading says so, but nothing is suggested, Will sell is 0, and a soup that will run out in 20 minutes says `lasts to` that time.
4. **Should a change be able to make another table short?** Orders 1 to 3 are Soup, Risotto and Soup, and stock is recounted to 1 l, so 2 is short. Change 1 to Rib, which needs less. Now 2 is fine and 3 is short, perhaps after table 2 has been told. The warning says "1 order is short" throughout.
5. **Which changes should a short order be allowed?** This adds to the open question in NOTES.md. With a short Risotto and a Soup on 600 ml of stock, the Risotto can't become a Rib, though that would cut the shortfall. And with a short Sole and a short Soup on 400 ml, the Sole can't become a Rib, though it could be made, since the Soup holds stock that it can't use.
