# Notes

## Open questions
None. The faults and questions that the owner has left as they are come under Limits in README.md.

## Rules that must always hold
Those about food and orders go by the kitchen file and the log as they now stand. An edit of either can rewrite the evening so far.

1. A batch uses its ingredients once, when it's made. Ordering, cooking and serving never use them again.
2. A cancellation releases exactly what its order held if cooking hadn't begun, and otherwise nothing. Nothing is released twice.
3. A dish's count is the whole number of portions that its scarcest ingredient allows, however many of its sub-recipes use that ingredient.
4. We never take an order that we can't make, and never turn one down for a dish that's on the menu and has a portion left.
5. Whatever is refused changes nothing.
6. We're told to withdraw a dish only if, at the current pace, that saves an ingredient for other dishes and earns more by closing time.
7. Whatever the screen has confirmed is still there after a crash, and counts once.
8. Food that's recorded as lost never goes back on sale, whatever is canceled afterward.
9. What's free of an item is what's in the kitchen less what waiting orders hold, or 0 if that's negative.
10. The waiting orders that aren't marked short can all be made together.
11. A pot uses its ingredients once, when it's started, and adds its food at most once. None of that food can be ordered until a cook says that it's ready.
12. We're told to start a pot only if, by the forecast, starting it when we're told is possible, and earns at least what's said.
13. After a change, the order holds exactly one portion of its new dish, and what's in the kitchen is as it was.
14. Once an order has been cooked, served or canceled, its dish never changes.
15. We're never told to withdraw a dish while a pot that it needs is worth starting.
16. Once the screen has found the log edited, it says so until someone presses l.
17. We're told to start a pot only if, by the forecast, its own food earns more than its ingredients cost.

## Other rules
- A count leaves out batches that could still be made, since stock takes hours. A sub-recipe that's cooked to order is followed down to its ingredients.
- An order holds its ingredients from when it's taken, so that a portion can't be promised twice.
- A waiting order can be changed to another dish that isn't withdrawn, if what it holds and what's free are enough. If the order is marked short, the new dish must also fit in what the unmarked orders leave in the kitchen, so it can't become a dish that would be short too. What a change releases goes to any shortfall first, and a different order may then be the short one.
- A changed order keeps its id, its time and its place. For the pace it's an order for the new dish at that time, so it doesn't count if that dish was off sale then.
- The box that e opens keeps to the order and the new dish that were selected then. The change is judged when Enter is pressed.
- A better earner is judged by its price less the cost of its ingredients, and a withdrawal by what the kitchen earns by closing.
- A dish isn't withdrawn just for losing money. It's treated like any other, but nothing is saved for it.
- A dish's pace is its orders in the last 30 minutes in which it could be ordered, which leaves out when it had 0 left or was withdrawn. Early on it goes by as much of that time as there has been since the evening's first order, and at least 10 minutes. Canceled orders, refused ones, those dated in the future and withdrawn dishes don't count, except that a withdrawn dish's order can still be the first.
- The forecast spaces each dish's orders evenly, gives a tie to the dish that's higher on the menu, and supposes that no more batches are made or pots started. It looks two hours past closing, and a dish that gets that far just "lasts".
- In the forecast, a pot arrives when it's due, or at once if it's overdue, and fills any shortfall first. A pot arrives, or is started, before an order at the same moment. Orders that come while a dish is out are lost. Before closing, a dish is shown as coming back only if that's by closing. After it, an overdue pot still shows its dish as coming back.
- Closing is the first time that the local clock shows `closes` after the log's first event. If the clocks go forward over it, it comes when they would have shown it. Nothing is suggested after closing.
- One withdrawal is suggested at a time, the one that gains most. That leaves out any dish that needs, directly or through its parts, an item whose pot could be suggested, shown or not. The dish keeps the portions that no other dish would use ("after 3 more"), either before a pot comes or after. Diners aren't supposed to switch to another dish.
- A pot that would be too much to count can't be marked ready, and adds nothing in the forecast.
- A pot's gain is how much more the dishes earn by closing if it's started now. It's suggested only if its ingredients are free, and cost less than both that and what its own food earns. The latter is measured against scrapping that same pot at once, with any others left under way. One start is suggested at a time: the earliest, then the greater gain, then the first in the kitchen file. All that say "now" are equally urgent. The gains of a start and a withdrawal are each worked out without the other.
- A start's time is the last whole minute that has it ready when its item would first be too low for one of its dishes, once that item's pots have come. That leaves out withdrawn dishes, and pots that are due after closing. It says "now" if that time has come, if starting then would be impossible or earn less, or if the item is never too low.
- An order can be served without being cooked, and canceled after it's served (by a till, since the screen lists only open orders). Serving counts as cooking having begun.
- When rows are scarce, the list of dishes shrinks first. A withdrawal takes at most three rows and a start two, or as few as three between them.
- While any pot is under way, the stock panel is wider and has two more columns. The warning that pots are due shares a row with the count of short orders, and the one about an edit with a shorter form of the one about a missing line break.
- The list of orders shows an id of up to 11 characters, and both ends of a longer one. It has 11 columns for that, so an id with wide characters may lose its end.
- Batches and pots are whole. One that needs more than is free is refused.
- Only a batch with a cooking time, of 1 to 1440 whole minutes, can be started. Its pot is due at the line's time plus that. A `batch` line makes it at once all the same, and leaves pots alone.
- Ready and scrap end the item's pot that was started first by its line's date, due or not. Until it's ready, a pot is no part of counts, waste or recounts. From when it's due until it's ended, the screen says so.
- A share of a part that would need more than three decimal places is a mistake in the kitchen file, and isn't rounded. Only the cost of a dish or a pot is rounded, to the cent.
- Names are matched exactly, capitals included, and can't contain a colon or end with `[cut short]`. Only a dish's can begin with `#`.
- Log lines apply in the order that they're written, whatever their times, and orders set their food aside in that order too. One that can't be read or is refused is skipped, and raises an alarm until someone presses l.
- The warning about a till's clock gives the last wrong date, even that of a skipped line, and outlasts an edit of the log. If the screen was suspended or couldn't read the log, or a line was finished late, it's judged by the times at which it could have been added.
- A last line with no line break doesn't count. Its five seconds run from when the screen first saw it, and l doesn't clear its warning. The screen's next action marks it `[cut short]`, and it's skipped from then on.
- Part of a line and the whole line that's joined to it share a line number, and l lists the part as cut short. If no action can be read after the part, they're skipped as one. A line that begins with `#` is never split.
- If the disk fails to save the log, a power cut could lose later lines too. The screen adds the line `[warning: the disk failed here]`, and every screen that reads it goes on taking keys, but warns of that in place of confirming them, so rule 7 doesn't cover them. To clear it, stop the screens and the till, and save a copy of the log without that line.
- The log counts as edited when a whole line that the screen has read has changed or gone. It's then read again from the top, and its skipped lines raise the alarm afresh. Each screen has its own warning of the edit, which a restart loses.
- The kitchen file is read only at the start, and the whole log is then applied to it as it now stands.
- The exit code is 0 after q, 130 after Ctrl-C, 1 if a file or the terminal can't be used, and 2 for a wrong command line.
