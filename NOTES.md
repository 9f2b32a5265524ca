# Notes

## Open questions
None.

## Rules that must always hold
1. A batch uses its ingredients once, when it's made. Ordering, cooking and serving never use them again.
2. A cancellation releases exactly what its order held if cooking hadn't begun, and otherwise nothing. Nothing is released twice.
3. A dish's count is the whole number of portions that its scarcest ingredient allows, however many of its sub-recipes use that ingredient.
4. We never take an order that we can't make, and never turn one down for a dish that's on the menu and has a portion left.
5. Whatever is refused changes nothing.
6. We're told to withdraw a dish only if, at the current pace, that saves an ingredient for other dishes and earns more by closing time.
7. Whatever the screen has confirmed is still there after a crash, and counts once.
8. Food that's recorded as lost never goes back on sale, whatever is canceled afterward.
9. What's free of an item is what's in the kitchen less what waiting orders hold, or 0 if that's negative.
10. The waiting orders that aren't marked short can all be made together.

## Other rules
- A count leaves out batches that could still be made, since stock takes hours. A sub-recipe that's cooked to order is followed down to its ingredients.
- An order holds its ingredients from when it's taken, so that a portion can't be promised twice.
- A better earner is judged by its price less the cost of its ingredients, and a withdrawal by what the kitchen earns by closing.
- A dish isn't withdrawn just for losing money. It's treated like any other, but nothing is saved for it.
- A dish's pace is its orders in the last 30 minutes. Early on it goes by the time since the first order, and at least 10 minutes. Canceled orders, refused ones, those dated in the future and withdrawn dishes don't count, except that a withdrawn dish's order can still be the first.
- The forecast spaces each dish's orders evenly, gives a tie to the dish that's higher on the menu, and supposes that no more batches are made. It looks two hours past closing, and a dish that gets that far just "lasts".
- Closing is the first time that the local clock shows `closes` after the log's first event. If the clocks go forward over it, it comes when they would have shown it. Nothing is suggested after closing.
- One withdrawal is suggested at a time, the one that gains most. The dish keeps the portions that no other dish would use ("after 3 more"). Diners aren't supposed to switch to another dish.
- An order can be served without being cooked, and canceled after it's served (by a till, since the screen lists only open orders). Serving counts as cooking having begun.
- When rows are scarce, the list of dishes shrinks first. A suggestion takes at most three rows.
- The list of orders shows an id of up to 11 characters, and both ends of a longer one.
- Batches are whole. One that needs more than is free is refused.
- A share of a part that would need more than three decimal places is a mistake in the kitchen file, and isn't rounded. Only a dish's cost is rounded, to the cent.
- Names are matched exactly, capitals included, and can't contain a colon or end with `[cut short]`. Only a dish's can begin with `#`.
- Log lines apply in the order that they're written, whatever their times, and orders set their food aside in that order too. One that can't be read or is refused is skipped, and raises an alarm until someone presses l.
- The warning about a till's clock gives the last wrong date, even that of a skipped line, and outlasts an edit of the log. If the screen was suspended or couldn't read the log, or a line was finished late, it's judged by the times at which it could have been added.
- A last line with no line break doesn't count. Its five seconds run from when the screen first saw it, and l doesn't clear its warning. The screen's next action marks it `[cut short]`, and it's skipped from then on.
- If the disk fails to save the log, a power cut could lose later lines too. The screen adds the line `[warning: the disk failed here]`, and every screen that reads it goes on taking keys, but warns of that in place of confirming them, so rule 7 doesn't cover them. To clear it, stop the screens and the till, and save a copy of the log without that line.
- If the log is edited, it's read again from the top, and its skipped lines raise the alarm afresh.
- The kitchen file is read only at the start, and the whole log is then applied to it as it now stands.
- The exit code is 0 after q, 130 after Ctrl-C, 1 if a file or the terminal can't be used, and 2 for a wrong command line.
