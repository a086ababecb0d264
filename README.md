# The Note That Breaks It

A silent singer faces a glass that stands on a piano. The glass is a lattice of specks and springs, with a few pitches of its own. Find them, and it flexes in the colors of its strain. Find the right one, and it shatters in slow motion.

    stet run     # serves it at http://127.0.0.1:8080, for a browser that has WebGPU
    stet test
    stet prove

- **Hunt.** Slide the pointer to change her pitch. Where you linger, a chart of the glass's notes rises from the keys. Press and hold on a peak that crosses the dashed line, and she sings out and breaks it.
- **Draw** a glass of your own, with a mirror if you like, or take one of six from the **Shelf**. Lines become rods, loops are filled in, and stray parts are joined on.
- **Scratch** it, so that a milder note will do, or add **Putty** to lower its pitches.
- **Reassemble** the shards, by hand or all at once. The first crack is marked, and a slider traces the others in order. Melt it whole to try again.
- **Watch** her work through the shelf by herself, as she does until you first move the pointer.

The Help button lists keys for most of that.

## The rules

| Rule | Proved | Only tested |
|-|-|-|
| Every speck belongs to exactly one shard. | Each speck is listed once, by one shard. No shard is empty, and the two ends of an unbroken bond are in the same one. | That specks which nothing joins are in different shards. |
| Reassembly restores the original outline. | Within 200 steps of being gathered, every shard is home, and further steps leave it there. Every speck is then exactly where it began. No step or touch changes the lattice. | Putting shards back by hand, passing those places on to be drawn, and that the lattice and its skin follow the outline. |
| Bonds break only from measured strain. | A bond breaks only if its strain, measured from its specks' offsets, is over the strength that it's given, and if any whole bond's is, one does break. A ringing glass is measured against its own strengths, scratches included. No touch breaks a bond. | The formula for strain, the motion that's measured, and the strengths that are used once cracks are running. |
| The marked origin is the first bond that failed. | Bonds break one at a time, and each is recorded once. The first becomes the origin, and no later step or touch replaces it. | That the mark is drawn on that bond. |
| An unscratched glass that's broken by its strongest note shatters, with putty or without. | Nothing. | It leaves at least 12 shards of five or more specks, no shard has over half of the specks, and fewer than one speck in twenty is alone. The cracks run on from each other, through six seconds of slow motion. That's tried on the shelf, and on drawn outlines of many shapes, sizes and tilts. |

A drawing that's little more than one short line has so few specks, about 250, that it can fall just short of 12 such shards. A scratched glass may come apart in fewer too.

The claims are in shards, shard, wreck, damage and glass, in site/src/rules. They're about calls that return, and don't rule out a panic.

Tests also compare the modes with the theory of beams, sing at random scribbles, and look in the picture for the singer, her song, the glass, its springs, colors, scratches, putty, cracks and shards, and the chart. None looks for the glitter or the lamps. It has only been seen on a GPU that's drawn in software, so its frame rate on a real one hasn't been measured.

## What's physics, and what's theater

The pitches and the shapes of the vibrations are the lattice's real modes, with the putty's mass. Only the lowest eight in her range are kept. The first bond fails from the strain of those modes alone. After that, every speck is moved by the forces on it, some of which are staged, and a crack goes wherever a bond's measured strain is over its strength. No crack's path is planned.

The rest is staged:

- Swings are slowed as if by a strobe, and this glass stretches by 4% before it breaks, so that you can see it flex.
- How hard she drives each mode is a rule of thumb, chosen so that a glass usually has a note that breaks it. A very floppy drawing may need a scratch, and a very squat one may have no note in her range.
- The note alone would only snap a glass in two, so it breaks as if it were tempered. A shock spreads from the first crack, timed to fill the slow motion, and lets loose a stress that stretches the glass and pries its cracks open. That drives most of the later cracks. A shard is let off once it's down to 6% of the glass, which is what sets the size of the pieces.
- Bonds at a crack's tip are weakened. Under that stress they're weaker still, and every edge has random flaws where new cracks start. A speck's last bond is spared, so there's next to no dust.
- While the cracks run, the specks' motion is damped, and the stand loosens its grip.
- Shards get an extra toss. They bounce on the piano, but pass through each other.

## The code

It's all in site/src. Start with rules/glass.stet, which takes a glass through its life. world.stet adds the singer and the pointer, and draw/painter.stet draws it all. stage.stet runs those on the canvas, and app.stet lays the words over it.

The page uses Stet's look, icons, menus, dialog, tooltips and shortcuts. It leaves out tabs, since the tools switch no panel; toasts, since its advice has to stay in view; and extra/zoomable, since sliding the pointer is how you sing, and the camera moves by itself.
