# Reviews

## 2027-01-08, of 5f02e57

Points are on the stage, with x from its middle and y negative above the piano. The window was 800 by 500.

### What I tried

- **On the page:** odd names, a name passed from one drawing to another, double clicks, removing trials by keys, keys in Help and on the slider, letting go over the toolbar, two phone sizes, 450 random steps, and the fullest drawing (400 mirrored dots) from pen to shards. Nothing panicked, and no trial or drawing was lost.
- **Without the page:** about 900 drawings, mostly scribbles, some mirrored and some under heavy putty. Each one that its strongest note breaks shattered by README.md's measures, and none lost a part in cooling. On about 100, the pitches matched a much longer search for them, and on about 80, the notes that only just break the glass did so.

### Bugs

Both change the glass that a student drew. Neither loses work, and I saw both on the page.

1. **A small closed frame cools with a corner torn open.**
   - Input: press Draw, and draw four lines, each from one of these corners to the next: (-6.9, -23.1), (6.9, -23.1), (6.9, -36.9), (-6.9, -36.9), and back to the first. It shows as a square that's fused at every corner. Cool it.
   - Right answer: a closed frame, as drawn. README.md says that "an outline of several lines stays a hollow frame".
   - What it did: the glass has a gap at its top left corner, and its top bar swings free there. So she hunts the notes of a different shape.
2. **A very small circle isn't filled in, and cools into an open C.**
   - Input: press Draw, and draw one line through 40 evenly spaced points on a circle of radius 3.2 about (0, -30), from its rightmost point back to exactly that point. Cool it.
   - Right answer: a solid disc, as a radius of 3.5 gives. README.md says that "a line that ends where it began is filled in", and so does the page.
   - What it did: a hollow ring with a gap in its right side.

### For the owner to decide

1. **Should earlier trials take a drawing's new name?** The ticket says that the notebook and Copy use it "from then on", but the standing rule is that a trial never changes, and README.md follows that. It can make a lab report wrong. Break Drawing 1, rename it Post, and break it again. Rename it Pole, name a second drawing Post, and break that. Copy gives Drawing 1, Post, Post. So one glass has two names, two glasses have one, and Pole isn't there.
2. **Should Copy protect a name from a spreadsheet?** README.md names this limit. With two trials of `"Tall rod`, Python's reader for Excel's tab format took their lines as one row, so a trial went missing. I had no spreadsheet to try.
3. **Should a hum break a glass that has no scratch?** Pick Snowflake, press putty twice at (17, -19), choose Sing, and leave the pointer on 535 Hz without pressing. It breaks within five seconds, and a trial is written. The bare snowflake bears that hum. By their loads, 12 of 600 places for putty on the shelf's glasses do the same, and so do 4 of 880 bare scribbles.
4. **Should Up be kept for later while Scratch or Putty is in hand?** Pick Goblet, put the pointer on E5 above the keys, choose Putty and press Up. She stays silent, though Help says "Sing out". Press Sing five seconds later, and she sings out and breaks it, where she'd otherwise hum. After a melt, that Up also takes away "She's resting", though she's still silent.
5. **Should a double click on Melt it whole, or on Save, start her?** With 120 ms between the clicks, the second lands on the stage. That ends her rest, and moves her pitch to wherever the button was.
6. **Should a name's invisible characters count?** With a zero-width space (U+200B), which a paste can bring, "Swan" and "Drawing 2" are accepted for the first drawing, and so is a name with nothing else in it. The Shelf then has two items that read the same, or a blank one.

## 2027-01-08, a second review, of fc29042

The code is the same as above, and so are the points and the window. I looked where that review didn't, and didn't try its bugs or questions again.

### What I tried

- **On the page, in Chromium:** touch with one finger and two, turning the phone in the middle of a line, windows from 1 by 1 to 5120 by 1440, the toolbar and notebook at 14 widths, held keys, Caps Lock, the right button, a double click and a double tap on Remove, closing the Shelf and Help while she rests, a clipboard that refuses, and Watch on a scratched glass. I also took the largest solid drawing, scratched all over, through 23 trials. Nothing panicked, and no trial or drawing was lost.
- **Without the page:** 240 scratched glasses from the shelf each broke just when the page's own load said that it would, and left every shard's middle in sight. All six glasses could be put back wholly by hand, upright and wide. I compared the notes of combs and zigzags, bare and under putty, with a search for 50 modes.

### Bugs

I saw both on the page. Neither loses work.

1. **A closed line that's drawn with Mirror on can cool hollow.**
   - Input: press Draw and Mirror. Draw a bow tie as one line, through (0, -35), (30, -55), (30, -15), (-30, -55), (-30, -15) and back to (0, -35). Cool it.
   - Right answer: two solid wings, as the same line gives with Mirror off. README.md and the page both say that a line that ends where it began is filled in, and this one is its own mirror image.
   - What it did: both wings are empty frames. It's a different glass, with 8 notes where the solid one has 5.
2. **A floppy drawing under much putty loses notes that are in her range.**
   - Input: press Draw and Mirror. Draw a line from (0, -4) to (0, -70), one from (0, -70) to (42, -70), and six from (x, -70) to (x, -8), for x = 42, 35, 28, 21, 14 and 7. Cool it. Press putty four times on each of the twelve hanging rods, at y = -10.
   - Right answer: 8 notes, since README.md says that the pitches are the lattice's real modes, and that the lowest eight in her range are kept. The longer search gives 123, 140, 325, 351, 423, 430, 444 and 446 Hz.
   - What it did: it has only the first three, and says "3 of 3 notes found". The chart has no peak at the other five. With three presses on each rod it has 6 notes. No bare drawing that I tried lost any.

### For the owner to decide

1. **Should the caption name the pitch that she's on, or the note that broke it?** Pick Snowflake, hum on 526 Hz for three seconds, press for about 1.13 seconds, and then let go and flick the pointer to G3. The glass breaks from the swing that it already has, as she glides away. The page says "E4 · 325 Hz breaks it", and later that the first crack began on that pitch. But set that trial up again and sing out, and the glass bears it. The trial's own note is right. This needs her to leave in the last tenth of a second, which 3 of 10 presses from 1.0 to 1.3 seconds did.
2. **Should a finger be able to hunt at a hum?** On a touch screen every slide is a press, so she sings out all the while. At 390 by 800, slide a finger to the goblet's E5 and linger, as README.md says to. It breaks in about a second and a half, and a trial is written. She only hums once the finger is lifted, and the page doesn't say so.
3. **Should a drawing with two feet stand on both?** With Mirror on, draw one line through (25, -4), (25, -45) and (0, -65), and cool it. The stand holds only the left foot, and the right one swings in the air. So a symmetrical arch rings as a lopsided hook. README.md doesn't say what the stand holds.
