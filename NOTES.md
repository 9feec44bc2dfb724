# Notes

## Open questions
- **Is the underside visible?** Taken as yes, since a sculpture can be picked up. The walls of a hollow that's sealed on every side are taken as hidden.
- **Is there a baseplate?** Taken as no, since only overlap between layers attaches bricks. Two towers that stand side by side are two sections.
- **Which sections are "loose"?** Taken as all but the one with the most cubes.

## Rules that must always hold
1. Every cube of my model is in exactly one brick, and no brick sticks out of the model.
2. Every face that I can see has the color that I drew.
3. The plan never asks for more of a brick than I have, whichever way it's turned.
4. Bricks are in one section exactly when a chain of overlaps between adjacent layers joins them, and I'm told of every loose section.
5. The diagrams and the list of bricks show the plan that was checked.
6. I'm only told that my stock is too small when it really is. A search that gives up says so.
