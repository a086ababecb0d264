# Reviews

## 2027-01-08, of 5f02e57

Points are on the stage, with x from its middle and y negative above the piano. The window was 800 by 500.

### What I tried

- **On the page:** odd names, a name passed from one drawing to another, double clicks, removing trials by keys, keys in Help and on the slider, letting go over the toolbar, two phone sizes, 450 random steps, and the fullest drawing (400 mirrored dots) from pen to shards. Nothing panicked, and no trial or drawing was lost.
- **Without the page:** about 900 drawings, mostly scribbles, some mirrored and some under heavy putty. Each one that its strongest note breaks shattered by README.md's measures, and none lost a part in cooling. On about 100, the pitches matched a much longer search for them, and on about 80, the notes that only just break the glass did so.

### Bugs

Both change the glass that a student drew. Neither loses work, and I saw both on the page.

1. **A small closed frame cools with a corner torn open.**
   - Input: press Draw, and draw four lines, each from one of these corners to the next: (-6.9, -23.1), (6.9, -23.1), (6.9, -36.9), (-6.9, -36.9), and back to the first. It shows as a square that's fused at every corner. Cool it.
   - Right answer: a closed frame, as drawn. README.md says that "an outline of several lines stays a hollow frame".
   - What it did: the glass has a gap at its top left corner, and its top bar swings free there. So she hunts the notes of a different shape.
2. **A very small circle isn't filled in, and cools into an open C.**
   - Input: press Draw, and draw one line through 40 evenly spaced points on a circle of radius 3.2 about (0, -30), from its rightmost point back to exactly that point. Cool it.
   - Right answer: a solid disc, as a radius of 3.5 gives. README.md says that "a line that ends where it began is filled in", and so does the page.
   - What it did: a hollow ring with a gap in its right side.

### For the owner to decide

1. **Should earlier trials take a drawing's new name?** The ticket says that the notebook and Copy use it "from then on", but the standing rule is that a trial never changes, and README.md follows that. It can make a lab report wrong. Break Drawing 1, rename it Post, and break it again. Rename it Pole, name a second drawing Post, and break that. Copy gives Drawing 1, Post, Post. So one glass has two names, two glasses have one, and Pole isn't there.
2. **Should Copy protect a name from a spreadsheet?** README.md names this limit. With two trials of `"Tall rod`, Python's reader for Excel's tab format took their lines as one row, so a trial went missing. I had no spreadsheet to try.
3. **Should a hum break a glass that has no scratch?** Pick Snowflake, press putty twice at (17, -19), choose Sing, and leave the pointer on 535 Hz without pressing. It breaks within five seconds, and a trial is written. The bare snowflake bears that hum. By their loads, 12 of 600 places for putty on the shelf's glasses do the same, and so do 4 of 880 bare scribbles.
4. **Should Up be kept for later while Scratch or Putty is in hand?** Pick Goblet, put the pointer on E5 above the keys, choose Putty and press Up. She stays silent, though Help says "Sing out". Press Sing five seconds later, and she sings out and breaks it, where she'd otherwise hum. After a melt, that Up also takes away "She's resting", though she's still silent.
5. **Should a double click on Melt it whole, or on Save, start her?** With 120 ms between the clicks, the second lands on the stage. That ends her rest, and moves her pitch to wherever the button was.
6. **Should a name's invisible characters count?** With a zero-width space (U+200B), which a paste can bring, "Swan" and "Drawing 2" are accepted for the first drawing, and so is a name with nothing else in it. The Shelf then has two items that read the same, or a blank one.
