# The Note That Breaks It

This is a web page on which a student can find out how a note breaks a glass. You pick or draw a glass, hunt for the pitches at which it flexes, and shatter it in slow motion. You can then put the shards back to see where the first crack began, change the glass, and try again.

"She" is the singer who faces the glass, which stands on a piano. You lead her pitch with the pointer or the keys. She's never heard, but you can see her song, and the colors of the strain that it causes.

The glass is a lattice of *specks* that are joined by springs, called *bonds*. A bond's *strain* is how far it's stretched. The glass's *notes* are the pitches at which it likes to vibrate.

## Break a first glass

Run this in the project's folder, and open http://127.0.0.1:8080 in a browser that has WebGPU.

    stet run

1. Open the **Shelf**, and pick **Goblet**.
2. Slide the pointer slowly to the right from the middle of the window, while she hums. Stop once the caption begins "E5". It then says "This is a note that breaks it."
3. Press and hold there. She sings out, and within a few seconds the glass cracks.
4. Once the shards have fallen, press **Reassemble**. The first crack is marked, and the caption begins "The first crack began in unscratched glass, on E5".

## What's proved, and what's only tested

`stet prove` checks the proofs, and `stet test` runs the tests. The proofs are about the glass, the singer, the notebook and the names, and they hold for any inputs in any order. They assume that memory doesn't run out, and that Stet's libraries do as they say.

**The page around them is only tested.** For every rule below, only tests show that the page keeps time, that its controls send the right inputs and no others, and that it shows and copies the right things.

**Every speck belongs to exactly one shard.** It's proved that each speck of a shattered glass is in just one shard and stays in it, that no shard is empty, and that two specks share a shard just when unbroken bonds join them. It's only tested that a cracking glass does come apart, and that each speck moves with its shard.

**Reassembly restores the original outline.** It's proved that every shard is home within 200 steps of Reassemble, at 60 steps a second, not counting time while a drawing hides the glass. No touch delays a shard or takes one from home. A hand picks up at most one loose shard, and drags or drops only what it holds. Once all are home, by hand or not, every speck is exactly where it began. It's only tested that the hand takes the nearest shard, that a shard slips in when it's dragged to its place, and that the specks fill the outline in the first place.

**Bonds break only from measured strain.** It's proved that a bond breaks only when its strain, measured from where its specks are, is over its strength. No input breaks one, and nor does moving both of its specks alike. Until the glass is in shards, a measurement that finds any bond over its own strength does break a bond. That strength is 4%, which scratches can lower to 0.4%. The first bond to fail has all of it. A later one may have as little as a fortieth, but only beside a crack or under the staged stress that's described below. When putty or Polish changes the notes, they start from stillness. The rest of the formula for strain is only tested, and so are which bonds a scratch crosses, where the stress is, and how far a bond is weakened within those bounds.

**The marked origin is the first bond that failed.** It's proved that bonds break one at a time, that the record of their order is only added to, and that the mark is at the middle of the first. If one measurement finds several overloaded, the one that's furthest past its strength breaks. Of several that give way in one step, the origin is the one that passed its strength first, to a 64th of the step, and that's only tested.

**No bond breaks while she rests.** It's proved that the glass is then whole and still, however it's scratched, and that her rest begins and ends just as "Her rest" says below. It's only tested that she's silent meanwhile, that Watch starts her, and that she does sing afterward.

**A trial never changes, except that its shards are counted once.** That's proved, and so is that trials are written, named, numbered, counted and removed as "The notebook" says. Knowing who is leading her is only tested, and so is that a count never goes to an earlier trial that was left blank.

**Set up again gives exactly the glass that broke.** It's proved that a trial keeps that glass and its place on the Shelf, and that setting it up brings back just those, with her silent on the trial's pitch. It's only tested that this is the pitch that she sang, and that she stays on it and finds no new notes.

**A trial's first crack is its glass's marked origin.** That's proved, and so are when a compared trial has a ring, where that is, and its number. The trial's own note is only tested, and so is that the ring leaves the origin's mark clear.

**No two glasses on the Shelf have the same name.** That's proved, even of drawings that are yet to be drawn, and a name that you give differs by more than case from the six glasses' and from your others. It's also proved that a name is refused just when it's empty, too long, taken or reserved, that a renaming changes only that drawing's name, and that a refusal changes none. Which names are reserved, how white space is tidied and characters are counted, and the reason that's given are only tested.

**Renaming never touches the glass.** The compiler checks that nothing in the box sends the world an input, or turns Watch on or off. The rule as a whole is only tested, including opening the box and the keys that are pressed in it.

It's also proved that:

- A glass keeps its shape until it's replaced, which only picking, cooling, melting or setting up one does.
- Only the pen, Undo and Mirror can change or lose a drawing that's large enough to cool.
- No input or step makes the simulation crash or run forever. Working out the caption, or where to draw the specks, can't crash either. That isn't proved of the rest of the page.

Everything else is only tested. That includes these:

- Her voice moves the glass, specks move sensibly before they're home, and the page is right about which notes break a glass.
- A drawing cools as "Drawing" says, which is tried on generated frames, loops and tangles, and the Shelf opens the right one.
- A glass has the right notes, which are compared with the theory of beams and with a separate count, under up to 25 times its weight.
- A glass shatters as "Breaking and mending" says, which is tried on the Shelf's glasses and on drawings of many shapes, sizes and tilts.
- The keys can reach each note that breaks one of the Shelf's glasses, bare or scratched, with 1% to spare.
- The focus moves and double clicks are ignored as "The pointer and the keys" says, and the page outlasts a lost GPU.

No test looks for the glitter or the lamps in the picture, or sees the page say that a copy failed. The page has only been seen on a GPU that's drawn in software, so its frame rate on a real one hasn't been measured.

## The rules and limits

A reload starts afresh, and forgets the drawings, their names and the trials.

### Hunting

A glass's notes are its lowest eight in her range, or all that it has there, whatever putty is on it. Where she lingers, a chart of them rises from the piano's keys. A peak that crosses the dashed line breaks the glass when she sings out, and a hum can break a few unscratched glasses too.

**Scratch** weakens the glass, so that a milder note will do, and **Putty** lowers its pitches. A dab of putty stills the glass, and so does **Polish**, which takes both off. They also go when another glass takes the stage. On **Watch** she works through the Shelf's six glasses by herself, as she does until you first move the pointer.

The strain's colors and the traced cracks' each have a key at the top left, while they show. In an upright window the glass stands right of the middle, to leave room for her face.

### Breaking and mending

An unscratched glass that's broken by its strongest note shatters, with putty or without. Its cracks run on from each other through six seconds of slow motion. They leave at least 12 shards of five or more specks, no shard with over half of the specks, and fewer than one speck in twenty alone. A scratched glass may leave fewer shards, and so may a drawing of little more than one short line, which has only about 250 specks.

A bond that passes its strength and falls back between two measurements doesn't break. The caption and the trial give the pitch that she was on when the first bond failed, even if she was gliding away, so the trial's own note is the one to trust.

You can drag the shards home, or **Reassemble** them all at once. A slider then traces the cracks in order. **Melt it whole** gives the glass back, with its scratches, its putty and the notes that you found.

### Her rest

She rests after a melt or Set up again, so that you can change something or choose a note first. She's then silent, though her pitch follows the pointer.

She starts on Sing, on a press on the stage with Sing in hand, on any key that sings, and on Watch. While a drawing is open, only Watch does that. She also hums at a glass that's picked from the Shelf or cooled. Nothing else starts her, and nor does waiting. While Scratch or Putty keeps her silent, Up ends her rest, but she only sings out once she can sing again.

### The pointer and the keys

**Help** lists the keys for singing, and for most of the buttons. Left and Right move her by half a semitone, or by a tenth with Shift, which can still step over a note that breaks a glass with less than 1% to spare. Drawing, scratching, placing putty and moving one shard need a pointer. A finger on the stage makes her sing out, and she hums on that pitch once it's lifted.

The focus moves to the stage after a pick from the Shelf, after Set up again, and when the Rename box closes, so the keys work straight away. N, or Enter on the Notebook button, puts the focus in the notebook. There Tab goes through the buttons, and the arrow keys scroll and don't sing. After a click, the keys are the stage's again. Escape closes the notebook.

A double click on a button or a menu's item never presses the stage. After a click or a tap on one, or one that closes a box, a press on the stage within half a second and 20 pixels of it does nothing. Every other press counts, however quick.

### Drawing

**Draw** gives you a pen, with a **Mirror** if you like, and your drawings go on the Shelf. The pen can run out of glass, and **Undo** gives back the last line's. These rules hold at any size, with the mirror on or off.

- Lines become rods, and stray parts are joined on by the shortest rods that will do. A small drawing is enlarged as it cools.
- What's drawn closed cools closed. Wherever a line ends or turns on another, or on itself, so that they show as fused, they cool joined. Straight lines that only lie side by side in a small drawing are joined at their ends, and can part in between.
- A line that ends where it began cools solid, and so does half an outline that closes with its image. Neither can have a hole, even where it doubles back to leave one.
- Nothing else is filled in. An outline of several lines stays a hollow frame, which is how to draw a ring. One line that runs well past its start stays hollow too, and so does the air between a closed line and its image.
- The stand holds only one of two feet that are far apart.
- A drawing may have no note that breaks it, and the page then doesn't promise one. A short level line or a low brick has no note in her range, though a long level line has some. A very floppy drawing needs a scratch.

### Naming a drawing

While a cooled drawing is on the stage, whole or broken, the Shelf's menu ends with **Rename**. That opens a box with the present name selected. Save or Enter gives the drawing the new name, and Cancel, Escape or a click outside leaves the old one. The drawing keeps its place on the Shelf. Renaming doesn't stop Watch, and if Watch moves on meanwhile, the name still goes to the drawing that the box was opened for.

White space at the ends is dropped, and any run of it inside becomes one space. The box then refuses a name, and says why, if:

- it's empty, or has more than 24 characters. A letter with its accents, or an emoji, counts as one.
- another glass on the Shelf has it, ignoring case, and however its accents were typed.
- it's "Drawing", a space and a number in the digits 0 to 9, ignoring case, unless this drawing began with that name.

Two names can still look the same, as when one has an invisible character. A drawing that's reopened and cooled unchanged keeps its name. One that's changed is a new drawing, numbered by its place.

### The notebook

**Notebook** lists the trials, newest first. In an upright window it lies over the glass until it's closed.

A *trial* is written when a glass's first bond fails, unless she's leading herself at that moment. Trials are numbered from 1, and no number is used twice. Each has the glass's picture, its scratches and putty, the pitch that she sang, the glass's own note, and where the crack began.

- The own note is the one, found or not, that was stretching that bond most as it failed, or the lower of equals.
- Only the presses of putty that stuck are counted, and not one that missed the glass or came down on a full dab.
- The shards are counted when the glass falls apart, and stay blank if it's replaced first.
- A trial keeps the name that its glass had when it broke, in the notebook, in the line that says what's compared, and in what Copy gives. Setting it up doesn't bring that name back to a drawing that has been renamed.

Opening the notebook, comparing, removing and copying don't touch the glass or stop Watch.

- **Set up again** puts that glass on the stage at any time, whole, with the scratches, putty and found notes that it broke with. Her pitch is the one that she sang, an open drawing goes to the Shelf, and Watch ends.
- **Compare** shows one trial until it's turned off, removed, or another is compared. Its chart, as far as it was explored, is a faint outline behind the present one, which hides it where they're the same. A small ring with its number shows where its crack began, if the glass in sight has the same outline and is whole or reassembled.
- **Remove** deletes that trial, and nothing else deletes one.
- **Copy** puts the trials on the clipboard, oldest first, as tab-separated lines under headings. It gives a name just as it's shown, so a spreadsheet may take one that begins with =, + or - for a formula, or with " for a quoted cell.

## What's physics, and what's theater

The pitches and the shapes of the vibrations are the lattice's real modes, with the putty's mass. The first bond fails from the strain of those modes alone. After that, every speck is moved by the forces on it, and no crack's path is planned. These parts are staged:

- Swings are slowed as if by a strobe, and this glass stretches far more than real glass, so that you can see it flex.
- How hard she drives each mode is a rule of thumb, chosen so that a glass usually has a note that breaks it.
- The note alone would only snap a glass in two, so it breaks as if it were tempered. A shock spreads from the first crack, timed to fill the slow motion, and lets loose a stress that drives most of the later cracks. A shard is let off once it's down to 6% of the glass, which sets the size of the pieces.
- Bonds at a crack's tip are weakened, and more so under that stress, when every edge also has random flaws where new cracks start. A speck's last bond is spared, so there's next to no dust.
- While the cracks run, the specks' motion is damped, and the stand loosens its grip.
- Shards get an extra toss. They bounce on the piano, but pass through each other.

## The code

It's all in site/src, and each file begins by saying what it's for.

- **The glass** is in rules/. Start with glass.stet, which takes one through its life. sketch.stet is the pen, figures.stet says which lines are loops, and cooling.stet turns a drawing into one piece.
- **The world,** in world.stet, adds the singer and the pointer, and knows nothing of the page. trial.stet takes a trial from it, notebook.stet keeps those, names.stet has the rules for names, and status.stet puts the world into words.
- **The canvas** and its loop are in stage.stet. In each frame, inputs.stet gives the world what a person or recital.stet has done, and metronome.stet says how many steps are due. Then draw/painter.stet draws it on the GPU that device.stet has found, and readout.stet tells the rest of the page.
- **The page** is app.stet. controls.stet has its buttons, panel.stet holds and shows its notebook, and renaming.stet holds and changes its names. pointer.stet tracks the mouse and fingers, with clicks.stet to spot double clicks. keys.stet says what the keys do, and focus.stet says who has them.

The tests are in the .tests files, and play.tests checks the main rules from outside, through generated inputs. Look for a helper before you write one: visitor.tests works the page, typist.tests tries the keys, driver.tests works the world, rules/pen.tests draws and cools lines, and rules/notes.tests picks a note to sing. Slow models and spec functions, such as `flooded_shards` and `Names.is_free`, have to stay apart from the code that they check.
