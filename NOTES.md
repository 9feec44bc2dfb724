# Notes

## Open questions
None.

## Rules that must always hold
Each of these holds for bought bricks as it does for my own.

1. Every cube of my model is in exactly one brick, and no brick sticks out of the model.
2. Every face that I can see has the color that I drew.
3. Whatever the plan uses beyond my stock, whichever way a brick is turned, is on my shopping list. The list has nothing else, and never more than the shop offers at that price.
4. Bricks are in one section exactly when a chain of overlaps between adjacent layers joins them, and I'm told of every loose section.
5. The diagrams and the list of bricks show the plan that was checked.
6. I'm only told that my stock is too small, alone or with the shop, when it really is. A search that gives up says so.
7. A file with one of the four slips that README.md lists, such as a color that holds an @ or ends in a comma, is always refused with its line's number. No other file is taken for one.
8. The total that's printed is exactly what I'll pay the seller, and is never over my budget. It's the cost of the list's bricks, with the postage exactly once if I buy a brick, even one at 0.00, and never if I buy none.
9. With a shop and no budget, my own bricks never leave me more cubes loose than an empty stock would.
10. If I'm quoted a total with no budget, a budget of that much or more always gives a plan, with no more left loose.

## Other rules
- No baseplate is assumed, so the underside is visible, and two towers that stand side by side are two sections.
- Loose sections are listed largest first, and each is named by the cube that it starts from. Of two equal sections, the one that starts in the lowest layer, row and column comes first, or is the main one.
- Every brick is one layer tall.
- A stock's lines for one kind add up, and so do a shop's lines for one kind at one price.
- Color names ignore case, extra spaces of any kind, invisible characters and how an accent was typed. They're printed in that one spelling, so Weiß is weiss. Turkish's I and İ don't match its ı and i.
- A size or a last comma is looked for in that spelling of a color, so an invisible character doesn't hide one. A model's color isn't checked for sizes.
- A model's letters are A to Z and a to z, and their case matters.
- A line ends in LF or CR LF. Any other line break inside one, such as a bare CR, is refused.
- A short row ends in empty places, and a layer may be empty. A space in a row, a blank line between two rows and a model with no cubes are refused.
- In staggering, bridging one stud's length of joint is worth one more brick.
- A hidden brick from my stock takes the color that I have the most to spare of. In the diagrams, a color that has no letter in the model gets a number.
- Large bricks get no shorter search than small ones, though it takes longer.
- When the search gives up, it lists the bricks that its last try lacked. Fewer might do. With a shop, they're what neither file had, for whichever try lacked the fewest.
- The same files, seed, effort, budget and postage always give the same plan.
- A budget and a postage are written like a price, so each is at most 1000000. A total may be higher.
- A plan is less loose than another if it leaves fewer cubes loose, or as many in fewer sections.
- When my box nearly suffices, I pay for little more than what's lacking.
- If the search only finds plans over my budget, the lowest total that it gives includes postage, and is never above the total with no budget.
