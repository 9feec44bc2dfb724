# Staggered Brick Model Builder

`bricks` works out how to build a model of colored cubes from the toy bricks that you have. It staggers the joints so that the layers hold together, and fills hidden places with any color that's spare. It prints a diagram of each layer, the bricks used and any sections that remain loose. Given a seller's price list, it also tells you which bricks to buy.

## Your first plan
Build the program from the project's top folder, and run every example from there too. In the examples, a `$` marks what you type.

    stet build -o tmp/bricks

A plan needs a model, which draws what you want to build, and a stock, which lists the bricks that you have. This model is a wall of two layers, with a blue post at its end:

    $ cat examples/wall.model
    R = red
    B = blue
    --- bottom
    RRRRRRB
    --- top
    RRRRRRB
    $ cat examples/wall.stock
    2 1x4 red
    2 1x2 red
    5 1x1 blue

Give both files to the program:

    $ tmp/bricks examples/wall.model examples/wall.stock
    Colors: R = red, B = blue
    Layers are seen from above. A · is a bare stud of the layer below, and a ! marks a loose brick.

    Layer 1 of 2: 1 of 1x1 blue, 1 of 1x2 red, 1 of 1x4 red
          1   2   3   4   5   6   7
        ┌───────────────┬───────┬───┐
      1 │ R   R   R   R │ R   R │ B!│
        └───────────────┴───────┴───┘

    Layer 2 of 2: 1 of 1x1 blue, 1 of 1x2 red, 1 of 1x4 red
          1   2   3   4   5   6   7
        ┌───────┬───────────────┬───┐
      1 │ R   R │ R   R   R   R │ B!│
        └───────┴───────────────┴───┘

    Bricks used: 6
      used  in stock  brick
         2         5  1x1 blue
         2         2  1x2 red
         2         2  1x4 red

    Loose sections: 1
      2 bricks (2 cubes) from layer 1, row 1, column 7

Each box in a diagram is one brick, and you build from layer 1 upward. Bricks only grip where they overlap in adjacent layers, and those that hold together form a section. Every section but the one with the most cubes is loose. Here the red bricks bridge each other's joints, but no brick can be both red and blue, so the post is loose.

For a larger model that holds together, run `tmp/bricks examples/duck.model examples/box.stock`.

The exit code tells you how a run ended:

| Exit code | Meaning |
|-|-|
| 0 | The plan holds together. |
| 1 | There's a plan, but part of it is loose. |
| 2 | An argument or a file is wrong, or an option that takes a value is given twice. |
| 3 | There's no plan: the stock and any shop have too few studs, the search gave up, or it only found plans over the budget. The message says which. |
| 4 | The plan couldn't be written. |
| 141 | The plan's reader went away, as with `\| head`. |

## The three files
- **A model** gives a letter to each color, and then draws its layers from the bottom up, as seen from above. A line of three or more dashes starts a layer, and may have a label. A `.` is a place with no cube.
- **A stock** has a count, a size and a color on each line, as in `2 1x4 red`. A brick may be turned, so 1x4 and 4x1 are the same size.
- **A shop** is a seller's price list, which you only need if you want to buy bricks. Each line is a stock line, then `@` and the price of one brick, as in `5 1x2 red @ 0.10`. A price runs from 0 to 1000000, with at most two decimals. One kind of brick may have several lines.

In any of them, `#` starts a comment, which may hold anything. Four likely slips are refused, with the line's number:
- A color's name can't hold a `#`. So on a line that names a color, the first `#` needs a space or the line's end after it, and `gray #1` is refused. But `gray # 1` is still gray with a comment, and so the same color as `gray # 2`.
- A layer's label needs a space before it, so `---RR` and `---top` are refused.
- Each kind of brick needs its own line, so no word of a color in a stock or a shop can be a size, as in `2 1x4 red, 3 1x2 blue`. Names such as `gray 2` and `red, dark` are good.
- A color's name can't hold an `@` or end in a comma. So `4 1x2 red,` is refused, and when you paste `2 1x2 red @ 0.04` from a shopping list into your stock, you're told to remove the price.

## Buying bricks
Name a price list with `--shop FILE`. There's one shop to a run, so a second is refused. `--postage PRICE` is the seller's flat charge, which you pay once if you buy any brick, even one at 0.00. `--budget PRICE` caps the total, which includes postage. Both need `--shop`, even at 0.

This post takes four bricks, and the stock has only one:

    $ cat examples/post.model
    R = red
    ---
    RR
    ---
    RR
    ---
    RR
    ---
    RR
    $ cat examples/post.stock
    1 1x2 red
    $ cat examples/post.shop
    5 1x2 red @ 0.10
    2 1x2 red @ 0.04
    20 1x1 red @ 0.06

Its plan ends with a shopping list:

    $ tmp/bricks examples/post.model examples/post.stock --shop examples/post.shop --postage 3.50 --budget 4 | tail -n 10
    Bricks used: 4
      used  in stock  brick
         4         1  1x2 red

    Bricks to buy: 3, for 3.68
      2 1x2 red @ 0.04
      1 1x2 red @ 0.10
      postage 3.50

    Loose sections: none

With a cent too little, there's no plan:

    $ tmp/bricks examples/post.model examples/post.stock --shop examples/post.shop --postage 3.50 --budget 3.67
    bricks: no plan was found that isn't over the budget, and the lowest total was 3.68
    bricks: a cheaper plan may still exist: try a higher --effort or another --seed

With nothing to buy there's no postage, and the list is just `Bricks to buy: none`.

### Keep the plan that came with your shopping list
**Save that plan, and build from it when the bricks arrive.** To save it, end your command with `> plan.txt`. A new run with those bricks in your stock starts a new search, which may miss the first plan and ask for a second order. For example, two red layers of 32x32 are quoted 128 2x8s from an empty stock. With just those bricks in stock, they buy two more and pay the postage again:

    $ tmp/bricks examples/slab.model examples/empty.stock --shop examples/slab.shop --postage 3.50 | grep 'to buy'
    Bricks to buy: 128, for 48.30
    $ cat examples/slab.stock
    128 2x8 red
    $ tmp/bricks examples/slab.model examples/slab.stock --shop examples/slab.shop --postage 3.50 | grep 'to buy'
    Bricks to buy: 2, for 3.88

If you've lost the plan, repeat your first run with the stock and the shop as they were, and you'll get the same plan.

### How a plan is chosen
Of the plans that it finds within the stock, the shop and the budget, the program prefers the one with the fewest loose cubes, and then the fewest loose sections. After that it prefers a low total, then few bricks bought, and then staggered joints. **With no budget, it pays any price to leave less loose,** even for a model that can never hold together, such as a single layer, and even if the postage costs more than the bricks.
- If your own bricks give a plan that holds together, you get that plan and buy nothing. If they give a loose one, you only buy to make it less loose.
- With no budget, your own bricks never leave more cubes loose than an empty stock would.
- If you're quoted a total with no budget, a budget of that much or more gives the same plan. A lower one starts another search, which may leave much more loose.
- If the search gives up without the shop, and the shop and the budget cover what it lacked, with any postage, you get a plan. So you do with no budget, if there's a 1x1 on sale for every cube in its drawn color.
- Of each kind, you use all of your own, and then buy from the cheapest line first. A hidden brick is only bought if you have none of its size to spare, and then in the cheapest color.

## The search
The search covers each layer, and reworks a few bricks at a time until they fit the stock. Where that fails, it covers that part of the layer again by backtracking. It then retries the layers around loose sections. If some are still loose, it shifts bricks one after another across the layers, so that chains of bricks can join end to end, as they have to in a base of 2x4s and 2x2s. Last, it tidies the joints.

It isn't exhaustive, so it can miss a plan or a way to attach a section, mostly when there's hardly a brick to spare or the stock has only one or two sizes. A two-layer base of 2x4s and 2x2s may be left loose if it's larger than about 40x40. `--effort 10` searches up to ten times as long, and `--seed 2` makes other choices. When no cube is hidden, a line of the stock or the shop in a color that no cube has changes nothing in the plan.

With a shop, it first searches without it. If that gives no plan, it looks for the cheapest one. It then buys what joins any loose sections, and trims the bill again. If another plan could still be less loose, it also plans as if your stock were empty, and works your bricks into that. All of this ignores the budget. Only if the best plan costs too much does it search again, within the budget. The total is low, but may not be the lowest, so a very tight budget may need more effort or another seed.

With bricks of up to 2x8, a few thousand cubes take up to four seconds. With a shop they take under 10 seconds, or up to 20 when the plan stays loose or the budget is below the total with no budget. A million cubes take 15 seconds to about a minute. If much has to be bought they take two or three minutes, and longer in those two cases. Larger bricks are slower, above all when something can't be attached: with no shop, a single layer of a thousand or two cubes takes about 10 seconds with bricks of up to 16x16, and 20 with a 32x32.

## What's proved, and what's tested
What's proved holds for every input, and what's tested has only been tried on some. `stet prove --thorough` checks the proofs, and `stet test --thorough --scripts` runs the tests.

Apart from the one about colors' names, the proofs start once your files and options have been read. They stop before the plan is written out. They don't say that a plan is the best one: it may leave a section loose, or buy bricks and pay postage, where another plan wouldn't.

The search itself isn't proved. **Every plan is checked at run time, before it's printed,** and one that fails is never printed. That check is proved to pass a plan exactly when:
- Every cube is in exactly one brick, and no brick sticks out of the model.
- Every visible cube has the color that you drew. A cube is visible if a path of empty places leads outside from one of its faces, so the walls of every sealed hollow are hidden.
- No kind of brick is used more often than the stock and any shop hold it. A kind is one size in one color, whichever way it's turned.

These are **proved** too:
- The shopping list is exactly what the checked plan uses beyond your stock, and never has more than the shop offers at a price. No brick is bought while one of its kind is left for less.
- The list has the postage once if the plan uses any brick beyond your stock. If it doesn't, the list is empty and costs nothing.
- The total is exactly the cost of the list's bricks and its postage. It's checked against the budget on every run, and a plan that's over it is never printed.
- If a run with no budget gives a plan, the same run with a budget of its total or more is never refused, and gives the same bricks and shopping list.
- No color that's read from a model, a stock or a shop holds an `@` or ends in a comma. That such a line is refused, with its number, is only tested.
- The sections hold each brick of the checked plan once, and no other bricks. Two bricks are in one section exactly when a chain of overlaps between adjacent layers joins them.
- The section with the most cubes comes first, and of two equal ones, the one that starts earlier.
- Once a plan is printed, the exit code is 0 if such a chain joins every two of its bricks, and 1 if not. A run that fails to read its files, find a plan or write it out never exits with 0 or 1.
- The stock, with any shop, is only called too small when no plan at all keeps the three rules above, and the cubes and studs are then counted correctly. A stock with enough studs may have no plan either, and then the search gives up.
- You're only told that the search gave up when the stock and any shop have enough studs, and its last try used more of some brick than they hold.
- You're only refused for the budget when the plan that the search chose keeps the three rules and costs too much. The total that you're given is that plan's, and a cheaper plan may exist.

These are **only tested:**
- The files, the postage and the budget are read correctly, and each failure gets the right message and exit code.
- The plan is written out correctly, with its key, its diagrams with their dots and `!` marks, and its lists of bricks used, bricks to buy and loose sections. Separate code reads all of those back and compares them with the bricks, up to row and column 1,000. The postage's line, and a printed total that includes it, are tested on examples.
- The search finds a plan, staggers its joints, uses spare colors and attaches what it can. When it gives up, it lists the bricks that it lacked.
- Each of the 136 slabs of two layers with even sides from 2 to 32 holds together in plenty of 2x4s and 2x2s, with the default seed and effort, within 10 seconds. So do 24 ragged bases that are known to have such a plan, though they aren't timed.
- With a shop, a plan of your own bricks is kept or made less loose, and you get a plan in the two cases where one is promised above. Hidden bricks get the right colors, what's left of a budget after postage goes on joins, and the total is the lowest found.
- Your own bricks never leave more cubes loose than an empty stock. That's tried on random small models and two large bases. Five large blocks, whose boxes are all or mostly 1x1s, hold together within set totals.
- Lines in colors that can't be used change nothing.
- Six models of a few thousand cubes, whose boxes lack one brick in 50, hold together within 10 seconds for at most a quarter more than those bricks cost.
- A seed always gives the same plan, another may give another, and more effort gives each stage of the search more work.
- Each example on this page that has a `$` prints what it shows.
