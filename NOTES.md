# Notes

## Rules that must always hold
Those about food and orders go by the kitchen file and the log as they now stand.

1. A batch uses its ingredients once, when it's made or its pot is started, and never again when it's ordered, cooked or served. A pot adds its food at most once, and none of it can be ordered until a cook says that it's ready.
2. A cancellation releases exactly what its order held if cooking hadn't begun, and otherwise nothing. Nothing is released twice, and food that's recorded as lost never goes back on sale.
3. What's free of an item is what's in the kitchen less what waiting orders hold, or 0 if that's negative.
4. A dish's count is the whole number of portions that its scarcest ingredient allows, however many of its sub-recipes use that ingredient.
5. We never take an order that we can't make, and never turn one down for a dish that's on the menu and has a portion left.
6. The waiting orders that aren't marked short can all be made together.
7. After a change, the order holds exactly one portion of its new dish, and no food has left or entered the kitchen. Once an order has been cooked, served or canceled, its dish never changes.
8. Whatever is refused changes nothing.
9. We're told to withdraw a dish only if, at the current pace, that saves an ingredient for other dishes and earns more by closing time, and never while a pot that it needs is worth starting.
10. We're told to start a pot only if, by the forecast, its own food earns more than its ingredients cost, and starting it when we're told is possible and earns at least what's said.
11. Whatever the screen has confirmed is still there after a crash, and counts once.
12. Once the screen has found the log edited, it says so until someone presses l.

## Other rules

### The kitchen file
- Names are matched exactly, capitals included, and can't contain a colon or end with `[cut short]`. Only a dish's can begin with `#`.
- A share of a part that would need more than three decimal places is a mistake, and isn't rounded. Only the cost of a dish or a pot is rounded, to the cent.
- A comment counts as a heading if it reads as one from any word on: `dish NAME: price 9`, `batch NAME: have …, makes …` or `part NAME`. So does any that begins `# dish`, `# batch` or `# part` at the margin. Right below a heading, it's taken for that heading's old wording.

### Service
- A count leaves out batches that could still be made, since stock takes hours.
- Batches and pots are whole. A pot's start goes by the date of its line.
- The screen lists only open orders, so only a till can cancel one that has been served.
- The box that e opens keeps to the order and the new dish that were selected then. The change is judged when Enter is pressed.

### The pace and the forecast
- Early on, the pace goes by as much time as the dish has been on sale since the evening's first order, and at least 10 minutes. A withdrawn dish's order can still be the first.
- Canceled orders and those dated in the future set no pace. A changed order counts for its new dish, at the order's own time.
- A dish is off sale from the date of the line that withdrew it or left it with 0 to the date of the one that put it back, or until now. If that runs backward, nothing is left out, and overlaps count once. An order that's dated inside such a time doesn't count.
- The forecast spaces each dish's orders evenly, gives a tie to the dish that's higher on the menu, and supposes that no more batches are made or pots started. Orders that come while a dish is out are lost, and diners don't switch to another.
- In the forecast, a pot arrives, or is started, before an order at the same moment. One that would be too much to count adds nothing.
- The forecast looks two hours past closing, and a dish that gets that far just "lasts".
- Closing is the first time that the local clock shows `closes` after the log's first event. If the clocks go forward over it, it comes when they would have shown it. Nothing is suggested after closing.

### The suggestions
- One withdrawal is suggested at a time, the one that gains most. The dish keeps the portions that no other dish would use ("after 3 more"), either before a pot comes or after.
- A dish isn't withdrawn just for losing money, and nothing is saved for one that does.
- A pot keeps a dish on if the dish needs its item directly or through parts, but not through another batch.
- A pot's own food is measured against scrapping that same pot, with any others left under way.
- One start is suggested at a time: the earliest, then the greater gain, then the first in the kitchen file. All that say "now" are equally urgent.
- A start's time is the last whole minute that has it ready when its item would first be too low for one of its dishes, once that item's pots have come. That leaves out withdrawn dishes, and pots that are due after closing. It says "now" if that time has come, if starting then would be impossible or earn less, or if the item is never too low.

### The log
- Lines apply in the order that they're written, whatever their times, and orders set their food aside in that order too.
- The warning about a till's clock gives the last wrong date, even that of a skipped line, and outlasts an edit of the log. Lines that are read at the start, or again after an edit, raise it only if they're ahead. If the screen was suspended or couldn't read the log, or a line was finished late, it's judged by the times at which it could have been added.
- The five seconds for a missing line break run from when the screen first saw that line, and l doesn't clear the warning. The screen's next action marks the line `[cut short]`, and it's skipped from then on.
- A whole line that's joined to a part begins at the first time from which the rest is an action on a known dish, a known item or a one-word id. The two share a line number, and l lists the part as cut short. If no action can be read after the part, they're skipped as one. A line that begins with `#` is never split.
- The log counts as edited when a whole line that the screen has read has changed or gone, and its skipped lines then raise their warning afresh. Each screen has its own warning of the edit, which a restart loses.

### The screen
- When rows are scarce, the list of dishes shrinks first. A start takes at most two rows and a withdrawal, below it, three, or as few as three between them.
- The warning that pots are due shares a row with the count of short orders, and the one about an edit with a shorter form of the one about a missing line break.
- The stock panel shows an item's shortfall in place of what's free, and is wider while any pot is under way.
- The forms for waste and recounts show what's in the kitchen, and how much of it waiting orders hold.
- The list of orders has 11 columns for an id, and shows both ends of a longer one.
- The exit code is 0 after q, 130 after Ctrl-C, 1 if a file, the time zone or the terminal can't be used, and 2 for a wrong command line.
