# Reviews

## 2027-01-08, at d390b9b

### What was tried
- 1,800 made-up puppets, with up to three refits each: grids, tubes, thin gussets, slits, needles, curves and gathered seams, with panels added, dropped, split, resewn and paled. A separate checker compared the two sides of their seams. On the grids it also checked ids, colors and kept pictures. None panicked or hung.
- Odd numbers and Ps, CRLF, text that isn't UTF-8, pipes, links, and a pattern in the output folder. The exact limits of the ease and of the 0.5 mm slip.
- Outlines of 20,000 points, 2,000 panels and 300 areas, each in about 10 seconds or less. The example with its patch sizes in centimeters is refused, after 28 seconds.
- Guides and allowances were only read, not measured again.

### Bugs
**1. A second refit breaks a patch at a corner where four or more panels meet, though no seam has changed.** Save this as first.txt:

    panel a patches 200
      edge side 300,0 300,300
      edge base 300,300 0,300
      edge rest 0,300 0,0 300,0
    panel b mirrors a
    panel c mirrors a
    panel d mirrors b pale 0
    seam ab a.side b.side
    seam cd c.side d.side
    seam ac a.base c.base
    seam bd b.base d.base

Then alter b and c, which only touch at the corner, and at the next fitting alter d:

    sed 's/mirrors a$/mirrors a pale 20/' first.txt > second.txt
    sed 's/pale 0/pale 20/' second.txt > third.txt
    tmp/main third.txt coat --after first.txt --after second.txt

- **The right answer:** patch-2 lies over the corner, and should carry on from b and c into d as one patch (SPEC.md, and rules 1 and 11 of NOTES.md). Rule 11's limit for separate points that are sewn into one doesn't apply, since this corner is one point in all three patterns.
- **What it did:** it exited with 0 and no warning. On seam `cd`, from 3.2 to 6.1 mm from the corner, c.svg has patch-2 and d.svg has channel. That channel runs on into d, and cuts its patch-2 in two. A seam breaks with 34 of the seeds 1 to 40, and with none of them after the first refit alone. Four squares broke the same way when their patch sizes were altered in place of their Ps.
- **The example does it too.** In a first refit, give `body-left` `patches 200` and `fore-left-inner` `pale 35`. In a second, also give `belly` `pale 50`. Patches 109 and 189 then break on `chest-left`, 357 on `chest-right` and 157 on `ribs-right`, each for 1.6 to 4 mm. test/giraffe.py's own check of the seams fails on those pictures.

**2. README.md miscounts the dark patches.** It says that with its two `pale` lines in the example, 28 of the belly's 75 patches stay dark. The program leaves 33 dark. It's 28 only if the inner hind legs are paled too. The next commit corrects the number.

### For the owner to decide
1. **Should `pale` lighten the patches along a seam with a darker panel?** The ticket says that the panel's patches are paler, and NOTES.md has the question open. With the ticket's two lines, 32% of the belly's patch area and 42% of the inner foreleg's stay fully dark. An 80 by 800 mm gusset at `patches 140 pale 90`, between two dark panels, is reported as `10 patches, pale 90`, and not one of them is paler.
2. **Should a picture's caption tell when a neighbor's P has changed its colors?** Sew two squares together, both at `pale 50`, and then take the second one's `pale` away. The first is captioned `a, coat 25423e, pale 50` both times, but three of its patches go dark, such as patch-1 from #cba37b to #a25d26. A reprint then doesn't match, and nothing on it says so. README.md does say to change a P by a refit.
3. **Should `notch … by hand` also name a kept edge whose notches didn't show?** The refit ticket's rule is met, but the maker isn't told in two cases. One is a panel printed with `allowance 0`, which has no notches, and refitted with `allowance 15`. The other is a gusset set into a kept dart of 20 by 300 mm, where the notches nearest the tip were hidden by the panel.
4. **Should a refit notice a forgotten `--seed`?** Draw the example with `--seed 7`, and refit its forelegs into the same folder without it. The output says `12 kept, 4 to print`, but all 16 files are replaced by another coat's, so the four won't match the printed cloth. The only sign is the coat's code, b69170 for c1ffdf, and README.md's part on refits doesn't say to compare it.

## 2027-01-08, a second review, at 1dd9300

### What was tried
- Guides and allowances on 392 made-up outlines: curved slits, keyholes, spirals, scallops and stars, some 900 m from the origin. A separate checker looked at 300 places on each, and found no missing or stray guide, and no patch that wasn't carried into the allowance. Twelve were also viewed in Chromium.
- 120 tubes with round caps, each through 20 refits, and 150 rows of strips and wedges, each through five. The tubes' last pictures met on every seam. The rows' met wherever they were over 10 mm from a corner.
- How far arriving patches run on, after the neighbor's patch size has changed, and over an edge that was open. On 6 m seams, at least 58% always ran on for a quarter of a patch.
- Coats near the limit. The example with 9,208 patches took 104 seconds and 3.4 GB, much as NOTES.md says. With a point at every millimeter of its outlines, it took 10 seconds.
- A pattern cut short at every byte, a picture given as a pattern, hard links and a folder in a picture's place, and four runs into one folder at once. None panicked. `stet build` and `stet release` give the example the same pictures.

### Bugs
**1. A second refit also breaks a patch where only three panels meet, after a gusset has been set in.** It looks like the first review's bug 1, which is still open, so try any cure on both. That review and README.md only warn of corners with four or more panels. Save this as first.txt:

    panel a patches 150
      edge top 0,0 300,0
      edge right 300,0 300,300
      edge base 300,300 0,300
      edge left 0,300 0,0
    panel b mirrors a
    seam ab a.right b.right

For second.txt, set in a gusset, by replacing the last line with these:

    panel gusset mirrors b
    seam ag a.right gusset.left
    seam gb gusset.right b.right

For third.txt, add a hem to second.txt:

    panel hem patches 150
      edge a 0,0 300,0
      edge g 300,0 600,0
      edge b 600,0 900,0
      edge rest 900,0 900,200 0,200 0,0
    seam ha a.base hem.a
    seam hg gusset.base hem.g
    seam hb b.base hem.b

Then run `tmp/main third.txt coat --after first.txt --after second.txt`.

- **The right answer:** patch-3 lies unbroken over the foot of seam `gb`, and should carry on into the hem and round off there (SPEC.md, and rules 1 and 11 of NOTES.md). Rule 11's limit doesn't apply, since the corners of the gusset and b were already one point when the gusset was drawn, and their pictures agree there.
- **What it did:** it exited with 0 and no warning. On seam `hg`, from 1.6 to 3.1 mm from that corner, gusset.svg has patch-3 and hem.svg has channel. Below that, around 600,10 in hem.svg, a ragged bite some 50 mm wide and 20 mm deep is missing from the patch. test/giraffe.py's own check of the seams fails on these pictures.
- **How often:** a seam breaks with 33 of the seeds 1 to 40. It breaks with none of them if the gusset and hem are added in one refit, or if the gusset is in the first coat.

### For the owner to decide
1. **Should small patches beside far larger ones be this slow?** It takes unusual sizes, but a maker might give a huge one to get a plain panel. The pattern below has 789 patches, and the release build takes 106 seconds. Without its seam it has 990, and takes 7. With `patches 2000` on b it takes 37 seconds, and with `patches 100000` about three minutes. The example with its belly at `patches 5000` still takes only 7 seconds.

       panel a patches 15
         edge t 0,0 30,0
         edge r 30,0 30,6000
         edge b 30,6000 0,6000
         edge l 0,6000 0,0
       panel b patches 10000
         edge t 0,0 500,0
         edge r 500,0 500,6000
         edge b 500,6000 0,6000
         edge l 0,6000 0,0
       seam s a.r b.l

2. **Should a refit call a file `unused` when a panel's name has changed only in case?** Rename `b` to `B` in a copy of first.txt, and refit. The output says `B.svg: new` and `b.svg: unused`. On a disk that ignores case those are one file, so a maker who clears out the unused one would delete the picture to print. Only the output was seen, as no such disk was tried.
