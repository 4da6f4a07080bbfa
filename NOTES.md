# Notes

## Open questions
None.

## Rules that must always hold
1. A patch that reaches a seam carries on at the same place on the other side, as the same patch, in the same color.
2. Every point inside a panel belongs to one patch or to a channel. Nothing is left blank, and no two patches overlap or touch.
3. Every seam whose edges differ in length by more than its ease is refused by name, and no other seam is refused for its length.
4. Patches cross only where the cloth is sewn, and never jump a slit or an open edge.
5. Patches come out at the size that was asked for in each area.
6. A picture has its panel's true shape and size, and the same pattern and seed always give the same pictures, so a spoiled panel can be printed again. A pattern with no covered area keeps its coat and code from version to version.
7. If any pattern of a run is refused, no pictures are written.
8. A guide runs along each part of the sewing line from which a line straight outward meets the same panel again within two allowances, exactly two included, and nowhere else. No ink shows inside a panel.
9. Deleting a covered area's valid line never changes a pattern's output or pictures.
10. A kept panel's picture never changes, through any number of refits.
11. Rules 1 and 2 hold through any number of refits, over seams and corners, with two limits. Between two kept panels, patches meet to within 0.5 mm. Where separate points of kept cloth are sewn into one, they may fail to meet within a tenth of a patch of it.
12. The same patterns and seed always give the same refit.
13. In a first coat, `pale` never moves a patch or a channel, or changes an id or the coat's code.
14. Where every P in every pattern is 0, the pictures of first coats and first refits are byte for byte as they were before there was `pale`.
15. A refit never replaces a kept panel's picture of another coat, and a refused refit leaves the folder as it was. The folder never affects what's drawn.
16. Every kept edge that's sewn to a panel to print either shows its three notches or is named for notching.

## Other rules
- Ease is a length in millimeters. Edges that differ by exactly the ease are accepted. Coordinates and lengths are rounded to 0.001 mm, and no number may be over a kilometer.
- Panels are drawn from the printed side, which settles which ends of two edges meet. The printed seam lines are how the maker checks it.
- An edge is in at most one seam. To sew a fold shut, split its edge in two at the fold.
- A panel is one outline with no holes, which may not cross or touch itself. So a slit needs some width.
- Names have only the letters a to z in either case, digits, - and _. Two panels' names have to differ by more than case.
- A mistake in the file is reported by its line, one at a time, and before any seam is refused for its ease.
- Channels are about a tenth as wide as the patches beside them. A piece of cloth or an area that's smaller than its patches may be all one patch, or all channel, as the seed has it.
- In an inside corner or a narrow dart, two edges' allowances overlap, and either one's patch may show there. There's no cutting line between them. A notch that would fall on the panel itself isn't shown, and with no allowance there are no notches.
- A guide is in the cutting line's ink, with dashes and gaps of at most 3 mm. It's 0.5 mm wide, or less where there's no room. It lies just outside the sewing line and touches it, right up to a dart's tip, and shows over both allowances. A picture that needs none has no `guides` element.
- Pictures round to 0.01 mm. So a guide that's shorter than that is left out, as at a right angle that's off by a hair, and a slit that's narrower than that may not show. For rule 16, a notch's center line is on the panel wherever it's within about 0.005 mm of it.
- Around a corner of 8 to 12 degrees, the allowance's rim may be up to 0.15 mm off if the allowance isn't a whole 0.01 mm, such as 15.875.
- A program that smooths edges as it draws an SVG, as Chromium does, shows a pale line one pixel wide along the sewing line. That's acceptable.
- A coat of more than about 10,000 patches, which takes over a minute and some 3 GB, is refused, since a patch size in the wrong unit would otherwise fill the memory. The count is an estimate, and includes the hidden patches of an area that isn't covered. `--max-patches` raises the limit.
- The seed is 1 unless it's given.
- Each picture is saved whole, and replaces any of the same name, but never one of the patterns, or one that rule 15 protects. Other files in the folder are left alone. A run that stops partway may leave pictures of two coats, which their codes tell apart.
- In a refit, the 0.5 mm is measured along the earlier partner's own sewing line, from both sides of the seam, and exactly 0.5 mm is accepted. A seam that takes in any length of a kept edge that was open, or was sewn to another panel, doesn't meet.
- Slips don't add up over several fittings. A point must also be within 0.5 mm of the partner that it had when the later of the two pictures was drawn, or the second panel is `resewn`.
- A refit matches panels by their exact names. One that comes back after a fitting without it is `new`.
- A refit looks for another coat's pictures once, after its patterns are accepted and just before it saves, and doesn't lock the folder against other runs. A caption counts whichever panel it names.
- Patterns are read oldest first, and only the first that's refused is reported.
- The parts of a divided patch join up across a gusset that's under about two thirds of a patch wide. In a wider one, a channel or other patches lie between them, and they stay apart in a panel that's later sewn across the gusset's end, unless they also meet around a tube.
- Arriving patches keep their size on a panel whose own patches are larger. In a strip under about two thirds of a patch wide, those from its two sides share the room, so fewer than half may run on for a quarter of a patch.
- P may have leading zeros, so `pale 040` is `pale 40`, and is printed that way.
- Refits whose patterns differ only in a P have different second codes in their captions.
- A caption doesn't tell of a neighbor's P.
- Small patches may be slow when they're sewn to far larger ones.
