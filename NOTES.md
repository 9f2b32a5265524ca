# Notes

## Open questions
- **Where do orders come from?** The spec doesn't say. They can be keyed in at the screen, or a till can append them to the evening's log, which the screen follows.
- **Does a count include batches that could still be made?** No. Stock takes hours, so a dish counts only what's in the pot until someone records a fresh batch. A sub-recipe that's cooked to order is followed down to its ingredients.
- **When does an order use its ingredients?** When it's taken, so that a portion can't be promised twice.
- **What is a better earner?** A dish earns its price less the cost of its ingredients. A withdrawal is suggested if the kitchen would earn more by closing time, so the kitchen file has to give that time.

## Rules that must always hold
1. A batch uses its ingredients once, when it's made. Ordering, cooking and serving never use them again.
2. A cancellation gives back exactly what its order took if cooking hadn't begun, and otherwise nothing. Nothing is given back twice.
3. A dish's count is the whole number of portions that its scarcest ingredient allows, however many of its sub-recipes use that ingredient.
4. We never take an order that we can't make, and never turn one down for a dish that's on the menu and has a portion left.
5. Whatever is refused changes nothing.
6. We're told to withdraw a dish only if, at the current pace, that saves an ingredient for other dishes and earns more by closing time.
7. Whatever the screen has confirmed is still there after a crash, and counts once.
