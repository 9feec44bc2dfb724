# Reviews

## 2027-01-08, after postage (6f3b60d)
I found one small bug, in speed. No plan broke a rule, no total was wrong, and nothing panicked.

Below, *the red shop* has 999999 each of 1x1, 1x2, 1x3, 1x4, 1x6, 1x8, 2x2, 2x3, 2x4, 2x6 and 2x8 red, at 0.03 plus 0.02 a stud. Its last line is `999999 2x8 red @ 0.35`.

### Bugs
1. **With a shop, a million cubes take nearly three minutes.**
   - Input: a solid red block of 100x100x100, an empty stock and the red shop.
   - Right answer: a plan in about a minute at most, since README.md says that with bricks of up to 2x8, "a million take 15 seconds to about a minute".
   - What it did: printed a plan that holds together after 170 s, with nothing else running, and after 180 s with postage. With those bricks as the stock and no shop, it took 57 s. With the shop, 70x70x70 already takes 60 s.

### For the owner to decide
README.md or NOTES.md allows each of these, but each could hurt a user.
1. **Buying the list and running again can ask for a second order, with postage.** Two red layers of 32x32, an empty stock, the red shop and `--postage 3.50` give a plan of 128 2x8s that holds together. With `128 2x8 red` as the stock, it buys two more bricks for 3.88, or with no shop leaves 160 cubes loose. With no shop and `--effort 10`, it holds together. Of 49 other models, 11 asked for a second order. Nothing says to keep the first plan, or to try more effort before paying.
2. **A budget of just the quoted total can give a worse plan, or none.** Two red layers of 12 rows by 24 columns, an empty stock, the red shop and `--postage 3.50` hold together for 16.13. With `--budget 16.13`, it pays 16.13 and leaves 64 cubes loose. Of 110 other models, 12 got no plan on such a budget, and 2 came loose.
3. **A slip in a stock's color makes you buy what you own, with no warning.** For README.md's post and shop, with `--postage 3.50`, a stock of `4 1x2 red,` or `4 1x2 red @ 0.04` buys all four bricks for 3.78, since the comma or the price is part of the color's name. The second is what you get by pasting a line of the shopping list into your stock.
4. **A `#` can still change a model with no warning.** `gray # 1` and `gray # 2` are one color, so one brick may cover both. A row that starts with `#` is dropped, and the rows after it move up.

A single layer also pays postage to be a little less loose, but the ticket has settled that.

### What I tried
- 1,200 small random cases of stock, shop, budget and postage, with free bricks and tied prices. A checker of my own read each plan back from its diagrams, and checked fill, colors, sections, lists, postage and total. All passed.
- An exhaustive search of 1,187 of those. The program did as well in 1,183, and in the other four it left one or two more cubes loose, in one section fewer.
- About 600 larger cases through the same checker: balls, shells, houses, walls and mosaics, boxes that lack one brick, and shops with some very dear kinds. All 150 models that I grew from attached bricks held together, given plenty of those kinds.
- Models of 2,000 to 6,000 cubes with a shop of 6,864 lines in 52 colors. Most took under 7 s, and the slowest, a single layer on a budget, took 14 s beside other runs. Also 1,000 layers, one layer of 200x200, and a large model that's mostly empty.
- The largest counts, sizes and prices, bad postages, an empty shop, a shop listed twice or cut short, swapped files, a link, pipes, CR LF, accents, a plan as input, and a full or closed output.

## 2027-01-08, a second look (58b8cff)
I looked where the review above didn't: at stocks that are large or lopsided, at what NOTES.md promises of the search, and at staggering. I found two bugs, both plans left loose that needn't be. The plan does report its loose sections in each. Nothing panicked. *The red shop* is the one above.

### Bugs
1. **With no budget and a shop that has everything, you pay for bricks and still get a loose plan.**
   - Input: two red layers of 48x48, a stock of `4608 1x1 red`, and the red shop.
   - Right answer: a plan that holds together. README.md says that with no budget "it pays any price to leave less loose". With one brick fewer, `4607 1x1 red`, the program finds such a plan, for 87.59. This shop has eleven sizes and plenty to spare, so it's neither of the cases where README.md warns of a miss.
   - What it did: after half a second, it bought 476 bricks for 77.02, left 248 cubes loose in 86 sections, and exited 1. Seeds 2 to 6 left 154 to 294 loose. Effort 2 and 10 held together, and effort 3 didn't.
   - A mixed box does it too: 4000 1x1, 300 1x2, 50 2x2 and 50 2x4 pay 50.79 and leave 96 cubes loose. With a box of enough 1x1s, two layers of 36x36 leave 4, two of 64x64 leave 1,272, and a block of 30x30x30 leaves 2,010. Each of these models holds together with an empty stock.
2. **Bricks of a color that can't be used make a promised slab come loose.**
   - Input: two red layers of 32x32. The stock is `999 2x4 red`, `999 2x2 red`, and then 5 each in blue of 1x1, 1x2, 1x3, 1x4, 1x6, 1x8, 2x2, 2x3, 2x4, 2x6, 2x8, 4x4, 4x6, 4x8, 6x6, 6x8 and 8x8, in that order.
   - Right answer: a plan that holds together, as it does without the blue lines. NOTES.md promises that for every even slab up to 32x32 "in plenty of 2x4s and 2x2s, with the default seed and effort". No cube is hidden, so no plan can use a blue brick.
   - What it did: left 320 cubes loose, and exited 1. It's rare: with these and similar blue lines, one or two of the 28 slabs with sides from 20 to 32 came loose.

### For the owner to decide
README.md allows the search to miss, but each of these could hurt a user.
1. **An overhang at the top comes loose when large bricks are limited.** Take a red stem of 30 layers of 20x20, centered under two layers of 40x40, and a stock of 99999 1x1, 600 2x4, 40 2x2 and 40 1x2. It leaves 16 cubes loose, or with the red shop and `--postage 3.50` buys one brick for 3.85. Drawn upside down, or with `--effort 10`, it holds together with nothing bought.
2. **When joining bricks are scarce, far more is loose than has to be.** A red block of 30x30x30 with 27000 1x1 and 100 2x4 leaves 24,990 cubes loose, and 11,190 with `--effort 10`. Laying each 2x4 so that it overlaps a column of the main section leaves 5,970.
3. **A second `--shop` replaces the first, with no warning.** With a 1x2 at 0.04 in a.shop and at 0.50 in b.shop, `--shop a.shop --shop b.shop` buys it for 0.50. The last `--budget` and `--postage` win too.

### What I tried
I read each plan's lists and exit code, and didn't check its diagrams again.
- 15 models of 1,500 to 3,300 cubes, cut at random into bricks of three sets of sizes, with just those bricks as the stock, or 10% or 50% more. All held together. So did 57 plans whose own list of bricks used became the stock.
- 700 small random cases, for NOTES.md's promises about a shop: a plan when the shop and the budget just cover what was lacking (499), a plan from 1x1s (613), and buying only to leave less loose (23). All were kept.
- Every even slab up to 32x32, both ways round and with the stock's lines in either order. All held together. The joints of five small walls and blocks were well staggered.
- Twelve kinds of model at 8,000 and 125,000 cubes, such as sponges, noise and 52 colors, and 250,000 loose sections. All took under 10 s. With no shop, a million cubes took 10 s as a wall, and 66 s as a single layer or when the search gave up, in about 500 MB. Also bricks of up to 48x48.
- Colors in Greek, Cyrillic, Chinese and emoji, files in UTF-16 and Latin-1, a folder or `-` as a file, and the extreme seeds.
