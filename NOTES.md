# Notes

## Open questions
None.

## Rules that must always hold
1. Every cube of my model is in exactly one brick, and no brick sticks out of the model.
2. Every face that I can see has the color that I drew.
3. The plan never asks for more of a brick than I have, whichever way it's turned, unless the rest are on my shopping list.
4. Bricks are in one section exactly when a chain of overlaps between adjacent layers joins them, and I'm told of every loose section.
5. The diagrams and the list of bricks show the plan that was checked.
6. I'm only told that my stock is too small, alone or with the shop, when it really is. A search that gives up says so.
7. A file with one of the four slips that README.md lists is refused with its line's number, and no other file is taken for one.
8. The shopping list is exactly what the plan uses beyond my stock, and never more than the shop offers at that price.
9. The total that's printed is exactly what I'll pay the seller, for the list's bricks and any postage, and is never over my budget.
10. Bought bricks keep every rule of fill, color and attachment.
11. I'm charged postage exactly once if I buy a brick, even one at 0.00, and never if I buy none.
12. A color that holds an @ or ends in a comma is always refused.
13. With a shop and no budget, my own bricks never leave me more cubes loose than an empty stock would.
14. If I'm quoted a total with no budget, a budget of that much or more always gives a plan, with no more left loose.

## Other rules
- The underside is visible. The walls of a hollow that's sealed on every side are hidden.
- No baseplate is assumed, so two towers that stand side by side are two sections.
- All sections but the one with the most cubes are loose.
- Every brick is one layer tall, and may be turned, so 2x4 and 4x2 are one kind. Stock lines for one kind add up.
- Color names ignore case, extra spaces of any kind, invisible characters and how an accent was typed. They're printed in that one spelling, so Weiß is weiss. Turkish's I and İ don't match its ı and i.
- A size or a last comma is looked for in that spelling of a color, so an invisible character doesn't hide one. A model's color isn't checked for sizes.
- A model's letters are A to Z and a to z, and their case matters.
- A line ends in LF or CR LF. Any other line break inside one, such as a bare CR, is refused.
- A short row ends in empty places, and a layer may be empty. A space in a row, a blank line between two rows and a model with no cubes are refused.
- Staying within the stock, the shop and the budget comes first, then leaving few cubes and sections loose, then a low total, and then buying few bricks. After that, bridging one stud's length of joint is worth one more brick.
- Of two largest sections, the one that starts in the lowest layer, row and column is the main one. Loose sections are listed largest first, with ties broken the same way, and each is named by that starting cube.
- A hidden brick takes the color that I have the most to spare of. If I have none of its size left, it's the cheapest of that size that the shop has left. In the diagrams, a color that has no letter in the model gets a number.
- Every slab of two layers with even sides from 2 to 32 holds together in plenty of 2x4s and 2x2s, with the default seed and effort, in under 10 seconds.
- Large bricks get no shorter search than small ones, though it takes longer.
- When the search gives up, it lists the bricks that its last try lacked. Fewer might do. With a shop, they're what neither file had, for whichever try lacked the fewest.
- The same files, seed, effort, budget and postage always give the same plan.
- A shop's lines for one kind at one price add up, as a stock's do.
- A budget and a postage are written like a price, so each is at most 1000000. A total may be higher.
- Of each kind, I use all of my own, and then buy from its cheapest line first. A brick at 0.00 is still bought, and is on the list.
- If my own bricks give a plan that holds together, a shop doesn't change it. If they give a loose one, I only buy to leave fewer cubes loose, or as many in fewer sections. With no budget, that's worth any price and any postage.
- I get a plan if the shop and the budget cover what the last try without the shop lacked, and its postage. With no budget, I also get one if the shop has a 1x1 for every cube in its drawn color.
- When my box nearly suffices, I pay for little more than what's lacking.
- If the search only finds plans over my budget, it says that no plan was found, and gives the lowest total, which includes postage and is never above the total with no budget.
