# Notes

## Open questions
None.

## Rules that must always hold
1. A patch that reaches a seam or a corner carries on at the same place on the other side, with the same id and color, through any number of refits. There are two limits. Between two kept panels, patches meet to within 0.5 mm. Where separate points of kept cloth are sewn into one, they may fail to meet within a tenth of a patch of it.
2. At every fitting, every point inside a panel belongs to one patch or to a channel. Nothing is left blank, and no two patches overlap or touch.
3. Every seam whose edges differ in length by more than its ease is refused by name, and no other seam is refused for its length.
4. Patches cross only where the cloth is sewn, and never jump a slit or an open edge.
5. A picture has its panel's true shape and size, and patches come out at the size that was asked for in each area.
6. The same patterns and seed always give the same pictures, whatever is in the folder, so a spoiled panel can be printed again. First coats and first refits, with their codes, also stay the same from version to version.
7. A refused run leaves the folder as it was. A picture never replaces one of the run's patterns, or a kept panel's picture of another coat.
8. A guide runs along each part of the sewing line from which a line straight outward meets the same panel again within two allowances, exactly two included, and nowhere else. No ink shows inside a panel.
9. Deleting a covered area's valid line never changes a pattern's output or pictures.
10. A kept panel's picture never changes, through any number of refits.
11. In a first coat, `pale` never moves a patch or a channel, or changes an id or the coat's code.
12. Every kept edge that's sewn to a panel to print either shows its three notches or is named for notching.

## Other rules

### Patterns
- Coordinates and lengths are rounded to 0.001 mm, and no number may be over a kilometer.
- An edge can't be sewn to itself. To sew a fold shut, split its edge in two at the fold.
- A panel is one outline with no holes, which may not cross or touch itself. So a slit needs some width.
- Names have only the letters a to z in either case, digits, - and _. Two panels' names have to differ by more than case.
- P may have leading zeros, so `pale 040` is `pale 40`, and is printed that way.
- A mistake in the file is reported by its line, one at a time, and before any seam is refused for its ease. Patterns are read oldest first, and only the first that's refused is reported.
- The limit on patches is there because a patch size in the wrong unit would fill the memory. The count is an estimate. A coat of 10,000 takes over a minute and some 3 GB.

### Patches
- Channels are about a tenth as wide as the patches beside them. A piece of cloth or an area that's smaller than its patches may be all one patch, or all channel, as the seed has it.
- Small patches may be slow when they're sewn to far larger ones.

### Pictures
- In an inside corner or a narrow dart, two edges' allowances overlap, and either one's patch may show there. There's no cutting line between them.
- A guide is in the cutting line's ink, with dashes and gaps of at most 3 mm. It's 0.5 mm wide, or less where there's no room, and shows over both allowances. A picture that needs none has no `guides` element.
- Pictures round to 0.01 mm. So a guide that's shorter than that is left out, as at a right angle that's off by a hair, and a slit that's narrower than that may not show. A notch's center line counts as on the panel wherever it's within about 0.005 mm of it.
- Around a corner of 8 to 12 degrees, the allowance's rim may be up to 0.15 mm off if the allowance isn't a whole 0.01 mm, such as 15.875.
- A program that smooths edges as it draws an SVG, as Chromium does, shows a pale line one pixel wide along the sewing line. That's acceptable.
- A caption doesn't tell of a neighbor's P.
- Each picture is saved whole, and replaces any file of the same name that rule 7 doesn't protect. Other files in the folder are left alone. A run that stops partway may leave pictures of two coats, which their codes tell apart.

### Refits
- Panels are matched by their exact names.
- The 0.5 mm that a seam may slip is measured along the earlier partner's own sewing line, from both sides of the seam. A seam that takes in any length of a kept edge that was open, or was sewn to another panel, doesn't meet.
- Slips don't add up over several fittings. A point must also be within 0.5 mm of the partner that it had when the later of the two pictures was drawn, or the second panel is `resewn`.
- A refit looks for another coat's pictures once, after its patterns are accepted and just before it saves, and doesn't lock the folder against other runs. A caption counts whichever panel it names.
- The parts of a divided patch join up across a gusset that's under about two thirds of a patch wide. In a wider one, a channel or other patches lie between them, and they stay apart in a panel that's later sewn across the gusset's end, unless they also meet around a tube.
- Arriving patches keep their size on a panel whose own patches are larger. In a strip under about two thirds of a patch wide, those from its two sides share the room, so fewer than half may run on for a quarter of a patch.
- Refits whose patterns differ only in a P have different second codes in their captions.
