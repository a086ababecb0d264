# The Note That Breaks It

A silent singer faces a glass that stands on a piano. The glass is a lattice of specks and springs, with a few pitches of its own. Find them, and it flexes in the colors of its strain. Find the right one, and it shatters in slow motion.

    stet run     # serves it at http://127.0.0.1:8080, for a browser that has WebGPU
    stet test
    stet prove

- **Hunt.** Slide the pointer to change her pitch. Where you linger, a chart of the glass's notes rises from the keys. Press and hold on a peak that crosses the dashed line, and she sings out and breaks it.
- **Draw** a glass of your own, with a mirror if you like, or take one of six from the **Shelf**. Lines become rods, a line that ends where it began is filled in, and stray parts are joined on by the shortest rods that will do. Your drawings stay on the shelf until the page is reloaded, and **Rename** gives one a name.
- **Scratch** it, so that a milder note will do, or add **Putty** to lower its pitches. A dab of putty, or **Polish**, also stills it.
- **Reassemble** the shards, by hand or all at once. The first crack is marked, and a slider traces the others in order.
- **Melt** it whole to try again, with its scratches, its putty and the notes that you found. She then rests, so that you can change something or choose a note first.
- The **Notebook** keeps each break as a trial, to compare and to set up again.
- **Watch** her work through the shelf by herself, as she does until you first move the pointer.

The Help button lists keys for singing, and for most of the buttons. Left and Right move her by half a semitone, or by a tenth with Shift. A pick from the Shelf moves the focus to the stage, so the keys work straight after one.

While she rests, she's silent and the glass is still, though her pitch follows the pointer. She starts on Sing, on a press on the stage with Sing in hand, on any arrow key that sings, and on Watch, and she hums at a glass that's taken from the shelf or cooled. Nothing else starts her. While a drawing is open, the keys don't sing, so they don't start her either.

The strain's colors and the traced cracks' each have a key at the top left, while they show. In an upright window the glass stands right of the middle, to leave room for her face.

## Naming a drawing

While a cooled drawing is on the stage, whole or broken, the Shelf's menu ends with **Rename**. That opens a box with the present name selected. Save or Enter gives it the new name, and Cancel, Escape or a click outside leaves the old one. The focus then moves to the stage. The drawing keeps its place on the Shelf.

White space at the ends is dropped, and any run of it inside becomes one space. The box then refuses a name, and says why, if:

- it's empty, or has more than 24 characters. A letter with its accents, or an emoji, counts as one.
- another glass on the Shelf has it, ignoring case, and however its accents were typed.
- it's "Drawing", a space and a number in the digits 0 to 9, ignoring case, unless this drawing began with that name.

A drawing that's reopened and cooled unchanged keeps its name. One that's changed is a new drawing, numbered by its place. A reload forgets the names.

**A trial keeps the name that it was written with,** since a trial never changes. So a new name is in the notebook, in the line that says what's compared and in what Copy gives only for the trials that come after it. Setting up an older trial doesn't bring its name back: the drawing goes by its present one.

Renaming doesn't touch the glass, end her rest or stop Watch. If Watch moves on while the box is open, the name still goes to the drawing that it was opened for.

## The notebook

**Notebook**, or N, lists the trials, newest first. One is written when a glass's first bond fails, unless she's leading herself at that moment, on Watch or as the page opens. It has the glass's name at that moment, its picture, its scratches and putty, the pitch that she sang, the glass's own note, and where the crack began. The own note is the one, found or not, that was stretching that bond most as it failed, or the lower of equals. The shards are counted when the glass falls apart, and stay blank if it's replaced first.

- **Set up again** puts that glass on the stage at any time, whole and still, with the scratches, putty and found notes that it broke with. She rests on the pitch that she sang. An open drawing goes to the Shelf, Watch ends, and the focus moves to the stage.
- **Compare** shows one trial until it's turned off, removed, or another is compared. Its chart, as far as it was explored, is a faint outline behind the present one. On a whole or reassembled glass of the same outline, a small numbered ring shows where its crack began.
- **Remove** deletes a trial. The others keep their numbers, and no number is used twice.
- **Copy** puts the trials on the clipboard, oldest first, as tab-separated lines under headings.

Once written, a trial never changes, except that its shards are counted once. Opening the notebook, comparing, removing and copying don't touch the glass, end her rest or stop Watch.

N, or Enter on its button, puts the focus in the notebook. There Tab goes through the buttons, and the arrow keys scroll and don't sing. After a click, the keys are the stage's again. Escape closes it. In an upright window it lies over the glass, and stays open until it's closed.

## Limits

- Drawing, scratching, placing putty and moving one shard need a pointer.
- A reload starts afresh, with an empty notebook. Scratches and putty go when their glass is replaced, but a melt keeps them, and so does a trial.
- A trial counts only the presses of putty that stuck. One that missed the glass, or came down on a full dab, isn't among them.
- Copy gives a name just as it's shown, so a spreadsheet may take one that begins with =, + or - for a formula, or with " for a quoted cell.
- Where a compared chart is the same as the present one, it's hidden behind it.
- Only a line that ends where it began is filled in. An outline of several lines stays a hollow frame, and so does one line that runs well past its start.
- A drawing may have no note that breaks it, and the page then doesn't promise one. A level line or a low brick has no note in her range, and a very floppy drawing needs a scratch.
- Even with Shift, the keys can step over a note that breaks a glass with less than 1% to spare. That they reach the others is tested on the shelf's glasses, bare and scratched.

## The rules

| Rule | Proved | Only tested |
|-|-|-|
| Every speck belongs to exactly one shard. | Each of a shattered glass's specks is listed once, by one shard, and stays in it. No shard is empty. Two specks share a shard just when a chain of that glass's unbroken bonds joins them. | That a cracking glass does come apart, and that each speck and its skin move with their shard. |
| Reassembly restores the original outline. | Within 200 steps of Reassemble, every shard is home, not counting steps while a drawing hides the glass. No touch holds up a shard that's on its way, or takes one from home. Once all are home, by hand or not, every speck has no offset from where it began. Nothing changes a glass's outline or lattice. Picking up takes at most one shard, a loose one, and only a held one is dragged or dropped. | That the pointer picks up, drags and drops, that it takes the nearest shard, that one which is dragged to its place slips in, and that the lattice and its skin follow the outline. |
| Bonds break only from measured strain. | A bond breaks only if its strain, measured from the glass's own offsets, is over its strength. For the first bond that's its own strength, which scratches can lower from 4% to 0.4%. For a later one it's between a fortieth of its own and all of it, and it's all of it unless the bond is under the stress or beside a crack. Whenever a glass that isn't yet in shards is moved, if any whole bond is over its own strength, one does break. A bond whose specks have moved alike isn't stretched. No input breaks a bond, and when putty or polish gives a glass new modes, they start at rest. | The rest of the formula for strain, the motion that's measured, which bonds a scratch crosses, where the stress is, and how far a bond is weakened within those bounds. |
| The marked origin is the first bond that failed. Of several that give way in one step, it's the one that passed its strength first. | Bonds break one at a time, each is recorded once, and the record is only added to. If several are overloaded when they're measured, the one that breaks is the most stretched beyond its strength, and of equals the first in the lattice. The origin is halfway between the homes of the first broken bond's specks. The overlays ask for the mark just when the glass is mended, and only at that point. | Which of several bonds passed its strength first within one step, which is found to a 64th of that step. That the mark then shows there in the picture. |
| After a melt, no bond breaks until she's asked to sing. | A melt makes her rest. That ends just when another glass is chosen or cooled, or when, with no drawing open, she's sent Sing, a key that sings or a press with Sing in hand. While she rests, no bond is broken and every speck is at home, however the glass is scratched. | That she's silent meanwhile, that the page says so, and that she does sing afterward. That the buttons, the keys and Watch ask her to sing, and that nothing else on the page does. |
| Once written, a trial never changes, except that its shards are counted once. | Nothing that's done to the notebook changes a trial, with the name that's in it, or a count that's been filled in. Only Remove drops one, and then just that one. They're numbered from 1, and no number is used twice. A step gives a trial just when a first bond fails, under the name that its glass has then, and it's written just when the notebook is told that a person is leading her. Shards are counted just when that same glass falls apart. | That the page tells it who is leading, and all that the page lists, pictures and copies. |
| Set up again gives exactly the glass that broke, with no bond broken until she's asked to sing. | A trial has the piece as it was when it broke, with its scratches and putty, its place on the shelf, what had been explored, and the last pitch that it heard. Setting it up, at any time, puts just those on the stage, whole. She's then silent on that pitch, and rests as after a melt. | That each button sets up its own trial, that she stays on that pitch and finds nothing new, and that the keys work afterward. |
| A trial's first crack is the first bond that failed in that break. | It has the first bond in that glass's record, and the same point as the origin's mark. Every break has an own note, and the search for it finds a mode that no other outranks. The compared trial has a ring just when the glass is in sight, whole or reassembled, and of the same outline. The ring is at that trial's point, and has its number. | How far each note is stretching the bond, and that the note which was found is the one that's written. That the ring and the faint chart show in the picture, and leave the origin's mark clear. |
| No two glasses on the Shelf ever have the same name. | After any renamings, no two glasses have the same name, counting drawings that are yet to be drawn. A name that was given differs by more than case from the six glasses' and from any other that was given. A renaming changes only its own drawing's name, and none if it's refused. It's refused just when the tidied name is empty, too long, taken or reserved. | How white space is tidied and characters are counted, just which names are reserved, and that they are in any case. That the right reason is given, and that the Shelf shows these names. |
| Renaming never replaces the glass on the stage, or loses its scratches, putty or found notes. | The names are kept apart from the world. The compiler checks that nothing in the box sends the world an input, or turns Watch on or off. | That opening the box doesn't either, that keys which are pressed in it stay there, and that the glass is as it was afterward. When Rename is offered, and for which drawing. |
| An unscratched glass that's broken by its strongest note shatters, with putty or without. | Nothing. | It leaves at least 12 shards of five or more specks, no shard has over half of the specks, and fewer than one speck in twenty is alone. The cracks run on from each other, through six seconds of slow motion. That's tried on the shelf, and on drawn outlines of many shapes, sizes and tilts. |

A drawing that's little more than one short line has so few specks, about 250, that it can fall just short of 12 such shards. A scratched glass may come apart in fewer too.

The main claims are on the types `Glass`, `World`, `Notebook` and `Names`, so they hold for any inputs in any order. It's also proved that a glass is only replaced by choosing, cooling, melting or setting up one, and that a cooled glass has the outline that its drawing cools to. No input but the pen, Undo and Mirror changes or loses a drawing that's large enough to cool, and no input or step makes the world panic or run forever. Nor does working out the page's words or the specks' poses ever panic.

Where the proofs stop:

- Strain is measured at each step, which is a sixtieth of a second, or at each of a step's ticks while cracks run. So to the proofs, "first" means first to break. A step that would overload several bonds of a whole glass is gone through again in 64 parts, and that's only tested. A bond that passes its strength and falls back between two measurements doesn't break.
- They don't say that her voice moves the glass, or that a speck's offset is a sensible number before it's home. Tests look for those.
- They don't say that a drawing cools to the right outline, that the shelf opens the right one, or that the page is right about which notes break a glass. Tests look for those too.
- They leave out the page's handlers, the recital, and all of the drawing but the poses and the call for the mark. Indexes there are checked at run time.
- They take it that memory doesn't run out, and that Stet's libraries do as they say.

site/src/play.tests sends generated inputs to the world, starting from each part of a glass's life. It checks the shards against a plain flood fill, the origin against the first break that it saw, the notebook against jottings of its own while drawings are renamed, that she rests just when she should, and that the glass can always be mended.

Tests also compare the modes with the theory of beams, sing at random scribbles, take the GPU away at awkward moments, press every key after a pick from the Shelf, Set up again or Rename, and look in the picture for the singer, her song, the glass, its springs, colors, scratches, putty, cracks and shards, and the chart. None looks for the glitter or the lamps, or sees the page say that a copy failed, since a test's browser never refuses one. It has only been seen on a GPU that's drawn in software, so its frame rate on a real one hasn't been measured.

## What's physics, and what's theater

The pitches and the shapes of the vibrations are the lattice's real modes, with the putty's mass. Only the lowest eight in her range are kept. The first bond fails from the strain of those modes alone. After that, every speck is moved by the forces on it, some of which are staged, and a crack goes wherever a bond's measured strain is over its strength. No crack's path is planned.

The rest is staged:

- Swings are slowed as if by a strobe, and this glass stretches by 4% before it breaks, so that you can see it flex.
- How hard she drives each mode is a rule of thumb, chosen so that a glass usually has a note that breaks it. A very floppy drawing may need a scratch, and a very squat one may have no note in her range.
- The note alone would only snap a glass in two, so it breaks as if it were tempered. A shock spreads from the first crack, timed to fill the slow motion, and lets loose a stress that stretches the glass and pries its cracks open. That drives most of the later cracks. A shard is let off once it's down to 6% of the glass, which is what sets the size of the pieces.
- Bonds at a crack's tip are weakened. Under that stress they're weaker still, and every edge has random flaws where new cracks start. A speck's last bond is spared, so there's next to no dust.
- While the cracks run, the specks' motion is damped, and the stand loosens its grip.
- Shards get an extra toss. They bounce on the piano, but pass through each other.

## The code

It's all in site/src. Start with rules/glass.stet, which takes a glass through its life. world.stet adds the singer and the pointer, and draw/painter.stet draws it all. stage.stet runs those on the canvas, and app.stet lays the words over it. trial.stet takes a trial from the world, notebook.stet keeps them, and panel.stet shows them. names.stet has what the glasses are called, and renaming.stet is the box that changes that.

The page uses Stet's look, icons, menus, dialog, tooltips and shortcuts, and toasts for what Copy did. It leaves out tabs, since the tools switch no panel, and extra/zoomable, since sliding the pointer is how you sing, and the camera moves by itself. The notebook leaves out these:

- The dialog's Sheet is modal, and the stage has to stay in play.
- extra/panes would narrow the stage, whose keyboard spans the window.
- extra/data_table is for tables, and the trials are pictured cards in one fixed order. Its clipboard_text ends every line with a carriage return, so that a blank count wouldn't end with its tab, and it would put a ' before some names.
