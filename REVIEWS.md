# Reviews

## 2027-01-09, at f33f0a7

Three bugs were seen, each in the built page in Chromium. The program wasn't changed.

### 1. A flower with straight petals panics, and then no design gets a pattern

- **Input:** Round, Width 450 mm, Border 25 mm, no motifs, at Practiced with Narrow came. Add flower,
  and set Size 198 mm, Petals 4, Point 0% and then Fullness 0%.
- **Right answer:** a pattern whose pieces pass or are flagged, as SPEC.md says. Every setting is on
  its dial.
- **What it did:** it panicked with "Index at site/src/geometry/cut.stet:222". The spinner then never
  stops, even after turning Fullness back or opening Sunrise.
- **Another:** Round, Width 600 mm, Border 40 mm, Size 432 mm, Petals 3, Rows 3, Point 0%, Fullness 0%.
  The page says "Something went wrong." and goes on showing the last pattern, with Print and Full-size
  SVG disabled. The design is saved, so a reload stops at "Finding the pieces…". Undo and then another
  reload gets out.
- **How often:** as native code, 11 of 310 Round windows with one such flower in the middle (3 or 4
  petals, Size 20% to 50% of the Width). It was also seen with Oval, Arch and Octagon, 5 petals, other
  Points, each skill and lead, and crosscuts off. Each had Fullness 0%.

### 2. The cut list gives the wrong Length and Width for a long piece

- **Input:** Panel, 250 by 250 mm, Border None, no motifs, Narrow came. Draw a level seam 20 mm from
  the top, and open Cut list.
- **Right answer:** piece 1 is a strip of 248.5 by 18.5 mm, and she buys and cuts glass by this list.
- **What it did:** it lists Length 230 mm and Width 129 mm. That's shorter than the strip and seven
  times as wide, and nothing says that these aren't the piece's own sizes.
- **Another:** in the Example Blossom, piece 41 fits in 287 by 83 mm, and is listed as 230 by 183 mm.

### 3. An allowance that's set while looking at a friend's window isn't a step of Undo

- **Input:** with your own design at None, open a friend's link, set 6 mm, open the Example Rose
  window, and press Undo once.
- **Right answer:** the allowance is still 6 mm, since only opening the Example was undone. The ticket
  and README.md both say that each change of it is one step.
- **What it did:** it showed and saved your own window at None, with nothing more to undo. So its
  templates are full size again. Turning one of her dials in place of the Example does the same.
- **Another:** at 6 mm, open a link, and set 4 mm and then 5 mm. One Undo gives 6 mm, and not 4 mm.

### For the owner to decide

README.md names each of these, and they could still hurt.

- **Two tabs can lose a design for good.** Open Sunrise in a second tab, and the first shows it too,
  with Undo off. One change there, even of the allowance, then erases every step back to your design.
- **Only one lobe of a parted template has its number.** In a bare 400 mm Panel at 12 mm, a seam that
  arches to within 10 mm of the top gives piece 1 a lobe on each of two sheets. Once cut out, one has
  no number. The piece is flagged.
- **Choosing the allowance waits for the whole search again,** though no seam can move. A 900 by
  1,800 mm Oval with eight flowers (144 mm, 16 petals, 3 rows) took 40 s in Chromium, and 44 s more to
  set 5 mm. The slowest window found took 50 s as native code. The machine was busy for both.

### What else was tried, and held

- About 30,000 designs as native code, leaning to round numbers, symmetry and the dials' stops, many
  with seams of the maker's and an allowance. A separate checker measured the cover of the window, the
  room for the lead, the allowance, lost glass, the widths and curves of unflagged templates, and both
  sides of each seam. Only bug 1 turned up, and one flagged sliver whose template was a 0.07 mm speck.
  Curves were measured on the templates' steps, so README.md's gap about true curves wasn't tried.
- 150 designs in Chromium had as many pieces, flags and seams as native code. A change of allowance
  moved no line, and the sheets had each number once.
- About 1,500 random clicks, dials, drags, links and Undos gave no error.
- Morning garden printed to its 16 sheets on A4 and on Letter, and its SVG file's page is full size.
- With storage full, the page says that it couldn't save. A saved design that's cut short opens as
  Morning garden, with no warning.
