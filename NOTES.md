# Notes

## Rules that must always hold
1. Nothing is gained or lost. However I pour, portion or separate, each component's masses add up to exactly what they did before.
2. No mass is ever negative, and I can't take more than there is. Neither a plan nor a weighing list tells me to take more than is on hand, or any of a stock that's empty or wholly left out.
3. A portion has the same shares as the mixture that it came from, and a separation recovers each component at exactly its rate.
4. If I pour in the suggested addition, I get exactly the share that I asked for.
5. I'm refused only what can't be done. If my mixture has a share to adjust, a target is refused only if no addition reaches it, and a batch with some mass is refused only if none meets my request. A step of 0 is refused before anything else, and otherwise a weighing list is refused just when its plan is, and in the same way.
6. A call that's refused changes nothing, and every figure in the refusal is true and exact. Whenever an addition's target is refused, I'm told exactly what can be reached.
7. `masses` and `shares` show all that's there, and `==` is true just when every mass is the same.
8. No call panics on valid input.
9. A number that I save as bytes loads again. So does one that I save as text, if its numerator and denominator have at most 5,000 digits each.
10. If I take the masses of a plan or a weighing list from my stocks and pour them together, I get exactly its batch, at exactly its cost.
11. A plan's batch has the mass that I asked for and meets every target, and no other that does is cheaper. Among equally cheap ones, the plan takes the most of the first stock, then of the second, and so on.
12. Each mass on a weighing list is a whole number of steps, and less than one step from the plan's. It's the nearest, and a half goes up, unless that's more than is on hand, when it goes down a step.
13. A weighing list reports a target just when its batch misses it, with the share that it really has. An empty batch misses every target, with no share.
14. Planning always ends, whatever is repeated or tied. With 40 stocks, 20 targets and decimal figures of up to four digits, it takes at most 2 seconds. That goes for each of 30 orders if I take each plan from the bins before the next, also when bins run out, and for their weighing lists.
15. Taking a portion and pouring it back doesn't make later work with that mixture slower.
16. A share above 0 is never shown as roughly zero in a range or a refusal.

## Other rules
- A component that's listed twice in `Mixture.of` has its masses added up.
- A component with no mass is the same as one that was never there, and isn't listed.
- A component that was removed entirely counts as new if it comes back, and so is listed last.
- A component that's left out has a share of 0%. If everything is left out, `share_of` is none and `shares` is empty.
- The addition for a target with components left out still contains those components, in the additive's proportions.
- `dilute` raises the share if the solvent is the component itself.
- A number's text has no sign, spaces, exponent or separators, and a digit on each side of its point.
- A number prints as a quotient if its decimal or percentage would have over 5,000 places.
- In a range, or as the share that `NoShare` offers, a share that prints as a quotient also gets a rough percentage. That has two places from 0.1% up. Below that, it has as many as it takes to reach the exact share's second significant digit, so 1/1001 is about 0.100%.
- Rounding for display takes a half upward, unless the caller chooses another mode.
- A batch's target that names no component has a share of 0%.
- The batch of a plan or a weighing list has its components listed as if the stocks were poured in the order given.
