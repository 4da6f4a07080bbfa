# Notes

## Open questions
- SPEC.md doesn't say whether ease is a length or a percentage. It's taken as a length in millimeters.
- SPEC.md doesn't say how the maker tells which ends of two edges meet. It's taken that every panel is drawn from its printed side and sewn with that side out, which leaves only one way to join two edges.

## Rules that must always hold
1. A patch that reaches a seam carries on at the same place on the other side, as the same patch, in the same color.
2. Every point inside a panel belongs to one patch or to a channel. Nothing is left blank, and no two patches overlap or touch.
3. Every seam whose edges differ in length by more than its ease is refused by name, and no other seam is refused for its length.
4. Patches cross only where the cloth is sewn, and never jump a slit or an open edge.
5. Patches come out at the size that was asked for in each area.
6. A picture has its panel's true shape and size, and the same pattern and seed always give the same pictures, so a spoiled panel can be printed again.
7. A pattern that's refused writes no pictures.
