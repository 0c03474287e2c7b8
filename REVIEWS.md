# Reviews

## 2027-01-09, at f33f0a7

Three bugs were seen, each in the built page in Chromium. The program wasn't changed.

### 1. A flower with straight petals panics, and then no design gets a pattern

- **Input:** Round, Width 450 mm, Border 25 mm, no motifs, at Practiced with Narrow came. Add flower,
  and set Size 198 mm, Petals 4, Point 0% and then Fullness 0%.
- **Right answer:** a pattern whose pieces pass or are flagged, as SPEC.md says. Every setting is on
  its dial.
- **What it did:** it panicked with "Index at site/src/geometry/cut.stet:222". The spinner then never
  stops, even after turning Fullness back or opening Sunrise.
- **Another:** Round, Width 600 mm, Border 40 mm, Size 432 mm, Petals 3, Rows 3, Point 0%, Fullness 0%.
  The page says "Something went wrong." and goes on showing the last pattern, with Print and Full-size
  SVG disabled. The design is saved, so a reload stops at "Finding the pieces…". Undo and then another
  reload gets out.
- **How often:** as native code, 11 of 310 Round windows with one such flower in the middle (3 or 4
  petals, Size 20% to 50% of the Width). It was also seen with Oval, Arch and Octagon, 5 petals, other
  Points, each skill and lead, and crosscuts off. Each had Fullness 0%.

### 2. The cut list gives the wrong Length and Width for a long piece

- **Input:** Panel, 250 by 250 mm, Border None, no motifs, Narrow came. Draw a level seam 20 mm from
  the top, and open Cut list.
- **Right answer:** piece 1 is a strip of 248.5 by 18.5 mm, and she buys and cuts glass by this list.
- **What it did:** it lists Length 230 mm and Width 129 mm. That's shorter than the strip and seven
  times as wide, and nothing says that these aren't the piece's own sizes.
- **Another:** in the Example Blossom, piece 41 fits in 287 by 83 mm, and is listed as 230 by 183 mm.

### 3. An allowance that's set while looking at a friend's window isn't a step of Undo

- **Input:** with your own design at None, open a friend's link, set 6 mm, open the Example Rose
  window, and press Undo once.
- **Right answer:** the allowance is still 6 mm, since only opening the Example was undone. The ticket
  and README.md both say that each change of it is one step.
- **What it did:** it showed and saved your own window at None, with nothing more to undo. So its
  templates are full size again. Turning one of her dials in place of the Example does the same.
- **Another:** at 6 mm, open a link, and set 4 mm and then 5 mm. One Undo gives 6 mm, and not 4 mm.

### For the owner to decide

README.md names each of these, and they could still hurt.

- **Two tabs can lose a design for good.** Open Sunrise in a second tab, and the first shows it too,
  with Undo off. One change there, even of the allowance, then erases every step back to your design.
- **Only one lobe of a parted template has its number.** In a bare 400 mm Panel at 12 mm, a seam that
  arches to within 10 mm of the top gives piece 1 a lobe on each of two sheets. Once cut out, one has
  no number. The piece is flagged.
- **Choosing the allowance waits for the whole search again,** though no seam can move. A 900 by
  1,800 mm Oval with eight flowers (144 mm, 16 petals, 3 rows) took 40 s in Chromium, and 44 s more to
  set 5 mm. The slowest window found took 50 s as native code. The machine was busy for both.

### What else was tried, and held

- About 30,000 designs as native code, leaning to round numbers, symmetry and the dials' stops, many
  with seams of the maker's and an allowance. A separate checker measured the cover of the window, the
  room for the lead, the allowance, lost glass, the widths and curves of unflagged templates, and both
  sides of each seam. Only bug 1 turned up, and one flagged sliver whose template was a 0.07 mm speck.
  Curves were measured on the templates' steps, so README.md's gap about true curves wasn't tried.
- 150 designs in Chromium had as many pieces, flags and seams as native code. A change of allowance
  moved no line, and the sheets had each number once.
- About 1,500 random clicks, dials, drags, links and Undos gave no error.
- Morning garden printed to its 16 sheets on A4 and on Letter, and its SVG file's page is full size.
- With storage full, the page says that it couldn't save. A saved design that's cut short opens as
  Morning garden, with no warning.

## 2027-01-09, again, at cfbeb03

This looked where the review above didn't. Three more bugs were seen, each in the built page in
Chromium. The program wasn't changed. Designs are at Practiced with Narrow came unless it says
otherwise, and places are in millimeters across and down from the top left.

### 1. A flower that just fills a sun's disc gets the rays split or flagged for no reason

- **Input:** Round, Width 450 mm, Border 25 mm, no motifs. Add sunburst and set Size 180 mm: all 25
  pieces pass, with no seam. Add flower, which starts at that Size, and set Across and Down to 50%.
- **Right answer:** no seam in any ray. The petals' tips only touch the disc's rim from inside, so each
  ray is the shape that just passed. SPEC.md adds seams where a piece is too awkward, for the least lead.
- **What it did:** it split four rays for a "sharp notch", with 0.12 m of lead and four more small
  pieces to cut. Two rays of the very same shape, each with a tip on it too, were left whole.
- **Another:** with both Sizes at 108 mm, it splits four rays from end to end, with 0.58 m of lead. At
  that size with 7 petals, at Beginner, two rays are flagged "Sharp notch".
- **How often:** as native code, 36 of 208 such windows at Practiced (Size 90 to 315 mm, 5 to 12
  petals), about as many at Beginner, and none at Expert.

### 2. A seam that's drawn from some corners cuts off a speck, or is idle for a false reason

- **Input:** open the Example Compass. Draw a seam from the border's inner corner at (25, 329), heading
  right at 90°. Dragging and the dials do the same.
- **Right answer:** a seam of 114 mm across the ray, and 50 pieces that pass. That's what its mirror
  images from (25, 151) and (455, 329) give. README.md says that a press snaps to the corner, and that
  a seam runs forward from there.
- **What it did:** it laid a seam 0.11 mm long, and left the ray whole. The speck became piece 36,
  flagged "Sliver", and the pieces after it were renumbered. At 120°, it's idle with "It runs along a
  line", though it heads across open glass. Of nine presses within 3 mm each way of the corner, six
  gave the speck. As native code, each of the eight inner corners fails in some directions.
- **Another:** in Morning garden, press at (378, 438), where a ray's side meets the emerald petal, and
  drag into that petal. At 135° it's a 0.5 mm seam and a "Sliver". At 160°, this straight seam is idle
  with "It reaches no lead". No corner of the other four Examples failed.

### 3. A curved sliver's red ring is drawn on a piece that passes

- **Input:** Round, Width 250 mm, Border 15 mm, no motifs, Edge allowance 8 mm.
- **Right answer:** the rings are on the eight border pieces, which are the flagged ones. SPEC.md says
  "clearly flagged", and the picture in Sunlight has no other mark.
- **What it did:** all eight are on the middle piece, the only one that passes. The report is right.
- **Another:** Round, Width 450 mm, Border 25 mm, no motifs, and a seam at (225, 29), 90°, Bend 200 mm
  right. The sliver's ring is out in the middle piece, nearly 100 mm from the sliver.

### For the owner to decide

- **Holding an arrow key can lose a design for good.** Each repeat is a step of Undo, though a whole
  drag is one. Open Sunrise over your design, and hold Right and then Left on Turn, for 100 repeats
  each. That's about 7 seconds at a usual rate, and Undo no longer gets back to your design.
- **The browser's own Print gives the old templates while a pattern is being made.** Only the page's
  button is disabled. With eight small flowers, the sheets printed just after setting 10 mm were those
  at None, and didn't say so. The new ones took 32 s, on a busy machine.
- **A rival that's shown as longer can save lead,** since lead is judged a piece at a time, as README.md
  says. Take a Panel of 550 by 825 mm, Border 25 mm, at Beginner. In its middle are a sunburst (Size
  154 mm, Curl -70%) and a flower (Size 374 mm, Turn 12°, Petals 5, Rows 2, Point 40%, Heart 23%).
  Seam 1 is said to take 347 mm and its first rival 400 mm, but choosing that takes "Lead in all" from
  12.51 m to 12.27 m. In 14 of 233 designs, a rival of seam 1 saved over 20 mm with no more flags.

### What else was tried, and held

- About 30,000 patterns as native code, 16,000 of them in sessions of drawing, keeping, choosing rivals,
  Repeat and turning dials. None panicked or hung, or lost glass, and every laid seam cut its glass.
  The sessions never turned Fullness to 0%, which the review above covers.
- README.md's gap about true curves, measured on those with the project's own gauge: only two unflagged
  pieces were more than 6° over a limit, by 10° and 12°.
- Two seams were over 0.5 mm from where they were shown once kept, by 0.7 and 4 mm. README.md allows
  for a few. Of 841 designs, 27 had more or fewer flags than their mirror images.
- Printing the cut list, with 88 rows and with 793, and printing sheets from a phone's width or with a
  toast showing.
- A link copied from a page in a subfolder, Back after editing in a later page, Ctrl+Z after Delete and
  after a reload, drawing while zoomed, and drawing and dragging a stud by touch.
