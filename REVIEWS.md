# Reviews

## 2027-01-08, after postage (6f3b60d)
I found one small bug, in speed. No plan broke a rule, no total was wrong, and nothing panicked.

Below, *the red shop* has 999999 each of 1x1, 1x2, 1x3, 1x4, 1x6, 1x8, 2x2, 2x3, 2x4, 2x6 and 2x8 red, at 0.03 plus 0.02 a stud. Its last line is `999999 2x8 red @ 0.35`.

### Bugs
1. **With a shop, a million cubes take nearly three minutes.**
   - Input: a solid red block of 100x100x100, an empty stock and the red shop.
   - Right answer: a plan in about a minute at most, since README.md says that with bricks of up to 2x8, "a million take 15 seconds to about a minute".
   - What it did: printed a plan that holds together after 170 s, with nothing else running, and after 180 s with postage. With those bricks as the stock and no shop, it took 57 s. With the shop, 70x70x70 already takes 60 s.

### For the owner to decide
README.md or NOTES.md allows each of these, but each could hurt a user.
1. **Buying the list and running again can ask for a second order, with postage.** Two red layers of 32x32, an empty stock, the red shop and `--postage 3.50` give a plan of 128 2x8s that holds together. With `128 2x8 red` as the stock, it buys two more bricks for 3.88, or with no shop leaves 160 cubes loose. With no shop and `--effort 10`, it holds together. Of 49 other models, 11 asked for a second order. Nothing says to keep the first plan, or to try more effort before paying.
2. **A budget of just the quoted total can give a worse plan, or none.** Two red layers of 12 rows by 24 columns, an empty stock, the red shop and `--postage 3.50` hold together for 16.13. With `--budget 16.13`, it pays 16.13 and leaves 64 cubes loose. Of 110 other models, 12 got no plan on such a budget, and 2 came loose.
3. **A slip in a stock's color makes you buy what you own, with no warning.** For README.md's post and shop, with `--postage 3.50`, a stock of `4 1x2 red,` or `4 1x2 red @ 0.04` buys all four bricks for 3.78, since the comma or the price is part of the color's name. The second is what you get by pasting a line of the shopping list into your stock.
4. **A `#` can still change a model with no warning.** `gray # 1` and `gray # 2` are one color, so one brick may cover both. A row that starts with `#` is dropped, and the rows after it move up.

A single layer also pays postage to be a little less loose, but the ticket has settled that.

### What I tried
- 1,200 small random cases of stock, shop, budget and postage, with free bricks and tied prices. A checker of my own read each plan back from its diagrams, and checked fill, colors, sections, lists, postage and total. All passed.
- An exhaustive search of 1,187 of those. The program did as well in 1,183, and in the other four it left one or two more cubes loose, in one section fewer.
- About 600 larger cases through the same checker: balls, shells, houses, walls and mosaics, boxes that lack one brick, and shops with some very dear kinds. All 150 models that I grew from attached bricks held together, given plenty of those kinds.
- Models of 2,000 to 6,000 cubes with a shop of 6,864 lines in 52 colors. Most took under 7 s, and the slowest, a single layer on a budget, took 14 s beside other runs. Also 1,000 layers, one layer of 200x200, and a large model that's mostly empty.
- The largest counts, sizes and prices, bad postages, an empty shop, a shop listed twice or cut short, swapped files, a link, pipes, CR LF, accents, a plan as input, and a full or closed output.
