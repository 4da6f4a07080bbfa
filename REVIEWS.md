# Reviews

## 2027-01-08, at d390b9b

### What was tried
- 1,800 made-up puppets, with up to three refits each: grids, tubes, thin gussets, slits, needles, curves and gathered seams, with panels added, dropped, split, resewn and paled. A separate checker compared the two sides of their seams. On the grids it also checked ids, colors and kept pictures. None panicked or hung.
- Odd numbers and Ps, CRLF, text that isn't UTF-8, pipes, links, and a pattern in the output folder. The exact limits of the ease and of the 0.5 mm slip.
- Outlines of 20,000 points, 2,000 panels and 300 areas, each in about 10 seconds or less. The example with its patch sizes in centimeters is refused, after 28 seconds.
- Guides and allowances were only read, not measured again.

### Bugs
**1. A second refit breaks a patch at a corner where four or more panels meet, though no seam has changed.** Save this as first.txt:

    panel a patches 200
      edge side 300,0 300,300
      edge base 300,300 0,300
      edge rest 0,300 0,0 300,0
    panel b mirrors a
    panel c mirrors a
    panel d mirrors b pale 0
    seam ab a.side b.side
    seam cd c.side d.side
    seam ac a.base c.base
    seam bd b.base d.base

Then alter b and c, which only touch at the corner, and at the next fitting alter d:

    sed 's/mirrors a$/mirrors a pale 20/' first.txt > second.txt
    sed 's/pale 0/pale 20/' second.txt > third.txt
    tmp/main third.txt coat --after first.txt --after second.txt

- **The right answer:** patch-2 lies over the corner, and should carry on from b and c into d as one patch (SPEC.md, and rules 1 and 11 of NOTES.md). Rule 11's limit for separate points that are sewn into one doesn't apply, since this corner is one point in all three patterns.
- **What it did:** it exited with 0 and no warning. On seam `cd`, from 3.2 to 6.1 mm from the corner, c.svg has patch-2 and d.svg has channel. That channel runs on into d, and cuts its patch-2 in two. A seam breaks with 34 of the seeds 1 to 40, and with none of them after the first refit alone. Four squares broke the same way when their patch sizes were altered in place of their Ps.
- **The example does it too.** In a first refit, give `body-left` `patches 200` and `fore-left-inner` `pale 35`. In a second, also give `belly` `pale 50`. Patches 109 and 189 then break on `chest-left`, 357 on `chest-right` and 157 on `ribs-right`, each for 1.6 to 4 mm. test/giraffe.py's own check of the seams fails on those pictures.

**2. README.md miscounts the dark patches.** It says that with its two `pale` lines in the example, 28 of the belly's 75 patches stay dark. The program leaves 33 dark. It's 28 only if the inner hind legs are paled too. The next commit corrects the number.

### For the owner to decide
1. **Should `pale` lighten the patches along a seam with a darker panel?** The ticket says that the panel's patches are paler, and NOTES.md has the question open. With the ticket's two lines, 32% of the belly's patch area and 42% of the inner foreleg's stay fully dark. An 80 by 800 mm gusset at `patches 140 pale 90`, between two dark panels, is reported as `10 patches, pale 90`, and not one of them is paler.
2. **Should a picture's caption tell when a neighbor's P has changed its colors?** Sew two squares together, both at `pale 50`, and then take the second one's `pale` away. The first is captioned `a, coat 25423e, pale 50` both times, but three of its patches go dark, such as patch-1 from #cba37b to #a25d26. A reprint then doesn't match, and nothing on it says so. README.md does say to change a P by a refit.
3. **Should `notch … by hand` also name a kept edge whose notches didn't show?** The refit ticket's rule is met, but the maker isn't told in two cases. One is a panel printed with `allowance 0`, which has no notches, and refitted with `allowance 15`. The other is a gusset set into a kept dart of 20 by 300 mm, where the notches nearest the tip were hidden by the panel.
4. **Should a refit notice a forgotten `--seed`?** Draw the example with `--seed 7`, and refit its forelegs into the same folder without it. The output says `12 kept, 4 to print`, but all 16 files are replaced by another coat's, so the four won't match the printed cloth. The only sign is the coat's code, b69170 for c1ffdf, and README.md's part on refits doesn't say to compare it.
