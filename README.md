# The Note That Breaks It

A silent singer faces a glass that stands on a piano. The glass is a lattice of specks and springs, with a few pitches of its own. Find them, and it flexes in the colors of its strain. Find the right one, and it shatters in slow motion.

    stet run     # serves it at http://127.0.0.1:8080, for a browser that has WebGPU
    stet test
    stet prove

- **Hunt.** Slide the pointer to change her pitch. Where you linger, a chart of the glass's notes rises from the keys. Press and hold on a peak that crosses the dashed line, and she sings out and breaks it.
- **Draw** a glass of your own, with a mirror if you like, or take one of six from the **Shelf**. Lines become rods, a line that ends where it began is filled in, and stray parts are joined on by the shortest rods that will do. A small drawing is enlarged as it cools, and wherever a line ends or turns on another, or on itself, so that they show as fused, they cool joined. Your drawings stay on the shelf until the page is reloaded, and **Rename** gives one a name.
- **Scratch** it, so that a milder note will do, or add **Putty** to lower its pitches. A dab of putty, or **Polish**, also stills it.
- **Reassemble** the shards, by hand or all at once. The first crack is marked, and a slider traces the others in order.
- **Melt** it whole to try again, with its scratches, its putty and the notes that you found. She then rests, so that you can change something or choose a note first.
- The **Notebook** keeps each break as a trial, to compare and to set up again.
- **Watch** her work through the shelf by herself, as she does until you first move the pointer.

The Help button lists keys for singing, and for most of the buttons. Left and Right move her by half a semitone, or by a tenth with Shift. A pick from the Shelf moves the focus to the stage, so the keys work straight after one.

While she rests, she's silent and the glass is still, though her pitch follows the pointer. She starts on Sing, on a press on the stage with Sing in hand, on any arrow key that sings, and on Watch, and she hums at a glass that's taken from the shelf or cooled. Nothing else starts her. While a drawing is open, the keys don't sing, so they don't start her either.

A double click on a button or a menu's item never presses the stage. After a click or a tap on one, or one that closes a box, a press on the stage within half a second and 20 pixels of it does nothing. Every other press counts, however quick.

The strain's colors and the traced cracks' each have a key at the top left, while they show. In an upright window the glass stands right of the middle, to leave room for her face.

## Naming a drawing

While a cooled drawing is on the stage, whole or broken, the Shelf's menu ends with **Rename**. That opens a box with the present name selected. Save or Enter gives it the new name, and Cancel, Escape or a click outside leaves the old one. The focus then moves to the stage. The drawing keeps its place on the Shelf.

White space at the ends is dropped, and any run of it inside becomes one space. The box then refuses a name, and says why, if:

- it's empty, or has more than 24 characters. A letter with its accents, or an emoji, counts as one.
- another glass on the Shelf has it, ignoring case, and however its accents were typed.
- it's "Drawing", a space and a number in the digits 0 to 9, ignoring case, unless this drawing began with that name.

A drawing that's reopened and cooled unchanged keeps its name. One that's changed is a new drawing, numbered by its place. A reload forgets the names.

**A trial keeps the name that it was written with,** since a trial never changes. So a new name is in the notebook, in the line that says what's compared and in what Copy gives only for the trials that come after it. Setting up an older trial doesn't bring its name back: the drawing goes by its present one.

Renaming doesn't touch the glass, end her rest or stop Watch. If Watch moves on while the box is open, the name still goes to the drawing that it was opened for.

## The notebook

**Notebook**, or N, lists the trials, newest first. One is written when a glass's first bond fails, unless she's leading herself at that moment, on Watch or as the page opens. It has the glass's name at that moment, its picture, its scratches and putty, the pitch that she sang, the glass's own note, and where the crack began. The own note is the one, found or not, that was stretching that bond most as it failed, or the lower of equals. The shards are counted when the glass falls apart, and stay blank if it's replaced first.

- **Set up again** puts that glass on the stage at any time, whole and still, with the scratches, putty and found notes that it broke with. She rests on the pitch that she sang. An open drawing goes to the Shelf, Watch ends, and the focus moves to the stage.
- **Compare** shows one trial until it's turned off, removed, or another is compared. Its chart, as far as it was explored, is a faint outline behind the present one. On a whole or reassembled glass of the same outline, a small numbered ring shows where its crack began.
- **Remove** deletes a trial. The others keep their numbers, and no number is used twice.
- **Copy** puts the trials on the clipboard, oldest first, as tab-separated lines under headings.

Once written, a trial never changes, except that its shards are counted once. Opening the notebook, comparing, removing and copying don't touch the glass, end her rest or stop Watch.

N, or Enter on its button, puts the focus in the notebook. There Tab goes through the buttons, and the arrow keys scroll and don't sing. After a click, the keys are the stage's again. Escape closes it. In an upright window it lies over the glass, and stays open until it's closed.

## Limits

- Drawing, scratching, placing putty and moving one shard need a pointer.
- A reload starts afresh, with an empty notebook. Scratches and putty go when their glass is replaced, but a melt keeps them, and so does a trial.
- A trial counts only the presses of putty that stuck. One that missed the glass, or came down on a full dab, isn't among them.
- Copy gives a name just as it's shown, so a spreadsheet may take one that begins with =, + or - for a formula, or with " for a quoted cell.
- Where a compared chart is the same as the present one, it's hidden behind it.
- Only a line that ends where it began is filled in, or half an outline that closes with its image. An outline of several lines stays a hollow frame, and so does one line that runs well past its start. So does the air between a closed line and its image.
- A closed line can't have a hole in it, even where it doubles back to leave one. Draw a ring as several lines.
- Straight lines that only lie side by side in a small drawing are joined at their ends, and can part in between as it's enlarged.
- A drawing may have no note that breaks it, and the page then doesn't promise one. A level line or a low brick has no note in her range, and a very floppy drawing needs a scratch.
- A hum can break a few unscratched glasses.
- While Scratch or Putty keeps her silent, Up ends her rest, but she only sings out once she can sing again.
- The caption and the trial give the pitch that she was on when the first bond failed, even if she was gliding away. The trial's own note is the one to trust.
- The stand holds only one of two feet that are far apart.
- A finger on the stage makes her sing out, and she hums on that pitch once it's lifted.
- Even with Shift, the keys can step over a note that breaks a glass with less than 1% to spare. That they reach the others is tested on the shelf's glasses, bare and scratched.

## The rules

A bond is the spring between two specks, and its strain is how far it's stretched. A step is a sixtieth of a second.

The proofs are about the glass, the singer, the notebook and the names, and hold for any inputs in any order. **The page around them is only tested:** that it keeps the steps running, that the buttons, the keys, the pointer and Watch send the right inputs and no others, and that it shows, lists and copies the right things. That goes for every rule below.

**Every speck belongs to exactly one shard.**

- Proved: in a shattered glass, each speck is in just one shard, and stays in it. No shard is empty. Two specks share a shard just when unbroken bonds join them.
- Only tested: that a cracking glass does come apart, and that each speck moves with its shard.

**Reassembly restores the original outline.**

- Proved: every shard is home within 200 steps of Reassemble, not counting time while a drawing hides the glass. No touch delays a shard that's on its way, or takes one from home again. Once all are home, by hand or not, every speck is exactly where it began. A hand picks up at most one loose shard, and drags or drops only what it holds.
- Only tested: that the hand takes the nearest shard, that a shard slips in when it's dragged to its place, and that the specks fill the outline in the first place.

**Bonds break only from measured strain.**

- Proved: a bond breaks only when its strain, measured from where its specks are, is over its strength. No input breaks one, and nor does moving both of its specks alike. Until the glass is in shards, a measurement that finds any bond over its own strength does break a bond. When putty or Polish changes the notes, they start from stillness.
- Proved: a bond's own strength is 4%, and scratches can lower that to 0.4%. The first bond to fail has all of its own strength. A later one can be weaker, down to a fortieth of that, but only beside a crack or under the staged stress that's described below.
- Only tested: the rest of the formula for strain, which bonds a scratch crosses, where the stress is, and how far a bond is weakened within those bounds.

**The marked origin is the first bond that failed.** Of several that give way in one step, it's the one that passed its strength first.

- Proved: bonds break one at a time, and the record of their order is only ever added to. The point that's marked on a reassembled glass is the middle of the first one. If one measurement finds several overloaded, the one that's furthest past its strength breaks.
- Only tested: which bond passed its strength first within a step. That's found to a 64th of the step. A bond that passes its strength and falls back between two measurements doesn't break.

**After a melt, no bond breaks until she's asked to sing.**

- Proved: a melt makes her rest. While she rests, the glass is whole and still, however it's scratched. Choosing or cooling a glass ends her rest. With no drawing open, so do Sing, a key that sings, and a press with Sing in hand. No other input does, and nor does waiting.
- Only tested: that she's silent meanwhile, and that she does sing afterward.

**Once written, a trial never changes, except that its shards are counted once.**

- Proved: nothing changes a trial, its name included, or a count that's been filled in. Only Remove drops a trial, and only that one. Trials are numbered from 1, and no number is used twice. One is written just when a first bond fails while a person is leading her, under the name that its glass has then. Shards are counted just when a glass falls apart.
- Only tested: knowing who is leading her, and that a count never goes to an earlier trial that was left blank.

**Set up again gives exactly the glass that broke, with no bond broken until she's asked to sing.**

- Proved: a trial keeps its glass as it was when it broke, with its scratches, putty, found notes and place on the Shelf. Setting it up, at any time, brings back just those, with the glass whole. She's then silent on the trial's pitch, and rests as after a melt.
- Only tested: that the trial's pitch is the one that she sang, and that she stays on it and finds no new notes.

**A trial's first crack is the first bond that failed in that break.**

- Proved: it's the same bond and the same point as that glass's marked origin. A compared trial has a ring just when the glass is in sight, whole or reassembled, and of the same outline. The ring is at that trial's first crack, and has its number.
- Only tested: that the trial's own note is the one that was stretching that bond most, and that the ring leaves the origin's mark clear.

**No two glasses on the Shelf ever have the same name.**

- Proved: no renaming can give two glasses the same name, even counting drawings that are yet to be drawn. A name that you give differs by more than case from the six glasses' names and from your others. Renaming changes only that drawing's name, and a refusal changes none. A name is refused just when it's empty, too long, taken or reserved.
- Only tested: just which names are reserved as "Drawing" and a number, how white space is tidied and characters are counted, and that the right reason is given.
- Two names can still look the same, as when one has an invisible character.

**Renaming never replaces the glass on the stage, or loses its scratches, putty or found notes.**

- Checked by the compiler: nothing in the box sends the stage an input, or turns Watch on or off.
- Only tested: the rule as a whole, including opening the box, keys that are pressed in it, and which drawing it renames.

**What's drawn closed cools closed, and one closed line cools solid,** at any size and with Mirror on or off.

- Only tested: on generated frames, loops and tangles, from the smallest that can cool. The tests follow the bonds all the way round each frame, and search each solid for trapped air.

**A double click on a button or a menu's item never presses the stage.**

- Only tested: for the buttons that lie by the stage, the Shelf's items and each way to click a box shut, and for taps on two of those.

**A glass's notes are its lowest eight in her range, or all that it has there, whatever putty is on it.**

- Only tested: against a separate count of the modes below each note, on the shelf's glasses, combs, posts and the longest wire, with up to 25 times their weight.

**An unscratched glass that's broken by its strongest note shatters, with putty or without.**

- Only tested: it leaves at least 12 shards of five or more specks, no shard has over half of the specks, and fewer than one speck in twenty is alone. The cracks run on from each other, through six seconds of slow motion. That's tried on the shelf, and on drawn outlines of many shapes, sizes and tilts.
- A drawing that's little more than one short line has so few specks, about 250, that it can fall just short of 12 such shards. A scratched glass may come apart in fewer too.

It's also proved that:

- A glass keeps its shape until it's replaced, and it's only replaced by choosing, cooling, melting or setting up one.
- Only the pen, Undo and Mirror can change or lose a drawing that's large enough to cool.
- No input or step makes the simulation crash or run forever. Working out the caption, or where to draw the specks, can't crash either. That isn't proved of the rest of the page, such as the notebook's text, Copy and renaming.

The proofs don't say that her voice moves the glass, that specks move sensibly before they're home, that a drawing cools to the shape that was drawn, that the Shelf opens the right drawing, or that the page is right about which notes break a glass. Those are only tested. The proofs also assume that memory doesn't run out, and that Stet's libraries do as they say.

site/src/play.tests sends generated inputs to the world, starting from each part of a glass's life. It checks the shards against a plain flood fill, the origin against the first break that it saw, the notebook against jottings of its own while drawings are renamed, that she rests just when she should, and that the glass can always be mended.

Tests also compare the modes with the theory of beams, sing at random scribbles, take the GPU away at awkward moments, press every key after a pick from the Shelf, Set up again or Rename, and look in the picture for the singer, her song, the glass, its springs, colors, scratches, putty, cracks and shards, and the chart. None looks for the glitter or the lamps, or sees the page say that a copy failed, since a test's browser never refuses one. It has only been seen on a GPU that's drawn in software, so its frame rate on a real one hasn't been measured.

## What's physics, and what's theater

The pitches and the shapes of the vibrations are the lattice's real modes, with the putty's mass. Only the lowest eight in her range are kept. The first bond fails from the strain of those modes alone. After that, every speck is moved by the forces on it, some of which are staged, and a crack goes wherever a bond's measured strain is over its strength. No crack's path is planned.

The rest is staged:

- Swings are slowed as if by a strobe, and this glass stretches by 4% before it breaks, so that you can see it flex.
- How hard she drives each mode is a rule of thumb, chosen so that a glass usually has a note that breaks it. A very floppy drawing may need a scratch, and a very squat one may have no note in her range.
- The note alone would only snap a glass in two, so it breaks as if it were tempered. A shock spreads from the first crack, timed to fill the slow motion, and lets loose a stress that stretches the glass and pries its cracks open. That drives most of the later cracks. A shard is let off once it's down to 6% of the glass, which is what sets the size of the pieces.
- Bonds at a crack's tip are weakened. Under that stress they're weaker still, and every edge has random flaws where new cracks start. A speck's last bond is spared, so there's next to no dust.
- While the cracks run, the specks' motion is damped, and the stand loosens its grip.
- Shards get an extra toss. They bounce on the piano, but pass through each other.

## The code

It's all in site/src. Start with rules/glass.stet, which takes a glass through its life. rules/sketch.stet cools a drawing, and rules/cooling.stet welds its joints and fills its holes. world.stet adds the singer and the pointer, and draw/painter.stet draws it all. stage.stet runs those on the canvas, clicks.stet keeps double clicks off it, and app.stet lays the words over it. trial.stet takes a trial from the world, notebook.stet keeps them, and panel.stet shows them. names.stet has what the glasses are called, and renaming.stet is the box that changes that.

The page uses Stet's look, icons, menus, dialog, tooltips and shortcuts, and toasts for what Copy did. It leaves out tabs, since the tools switch no panel, and extra/zoomable, since sliding the pointer is how you sing, and the camera moves by itself. The notebook leaves out these:

- The dialog's Sheet is modal, and the stage has to stay in play.
- extra/panes would narrow the stage, whose keyboard spans the window.
- extra/data_table is for tables, and the trials are pictured cards in one fixed order. Its clipboard_text ends every line with a carriage return, so that a blank count wouldn't end with its tab, and it would put a ' before some names.
