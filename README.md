# The Engraver's Lines
A banknote whose picture engraves itself. Lines grow across a soft clay relief, swell in its shadows, stop before they crowd, and sow new lines beside themselves. A second layer crosses them in the deepest shade. In about half a minute, a few strokes become a dense print, and the pot of ink runs low.

    stet run      # serves it at http://127.0.0.1:8080, for a browser that has WebGPU
    stet test     # runs the tests, which take ten minutes or more
    stet prove    # proves the claims

## What the owner has settled
- Twelve steps of Undo are enough. There's no Redo, and nothing is kept after a reload.
- Shaping the clay needs a pointer.
- A tap goes ahead of every waiting seed.
- Nearly the same print after Undo or the slider is enough. That and the other points under Limits are accepted as they are.
- A print that can have 60% of the ink that it wants is whole and finer, with no white stripes.
- Both layers stop at the border.

## Using it
- **Raise, Dent, Smooth** and **Darken** work the clay. The lines under the brush go back to the pot, and grow again over the new shape a second after the brush stops. **Undo** takes back a stroke or a change of subject. An undo or a new subject ends any stroke that's under way. A brush does nothing while it's clear of the oval, so a stroke that stays in the margin uses no step.
- **Drag the lamp,** with any tool, and the lines swell and thin to follow it. It stays in sight over the lettering and the loupe. If the window changes shape and leaves it off the note, it shows 24 units inside the nearest edge, where any tool picks it up. Until then the light, the print and the lamp's saved place stay as they were.
- **Engrave** clears a small circle where you tap in the oval, and starts a line there, or close by. **Wipe** returns all the ink but the border's, and waits for a tap. So does blank clay. A new pattern leaves such a plate waiting, and starts any other print again. A print that loses all its lines begins again by itself. The page only asks for a tap while the plate is waiting for one, so clay that needs no ink is finished with 0% on the plate.
- **Ink to spend** takes the print back to a few telling strokes, or on to a full one. A print that wants more than it's allowed keeps all its lines, if it's allowed at least 60% of what it wants, or the whole pot. They're all made finer until it fits, and it then uses at least 97% of its allowance. What a print wants is the sum of its tiles' needs, which is usually under 1% more than its lines really take. So one that turns out to fit keeps its full widths. A smaller share gives fewer lines at their full width. They're spread like the marks on a ruler, and crossing lines only come once a quarter of the main ones are there. The lines from the latest taps are kept too.
- **Border** rules one closed line just inside the rim, as below. It's off on a fresh page.
- The **Loupe** shows the lines close up. Orange lines are still wet, and orange dots are waiting seeds.
- **Save** downloads engraving.svg, which is both the picture and the work. It works at any moment, ends the tour, and changes nothing else.
- **Open** takes such a file, chosen or dropped on the page. It brings back exactly the clay, the subject, the lamp, the pattern, Ink to spend, Border, the line number, the pot and every line. The tool and the brush's size stay as they are. It ends the tour, any stroke and any drag of the lamp, and is one Undo step, which brings back only the earlier clay and its subject.
- Start from a portrait, an ammonite, fruit, hills or blank clay, in ruled lines, waves or rings. Until it's touched, the page tours these by itself.

## A finished print
- **One tap engraves all the shade,** wherever it is. When a whole print is finished, every place in the oval that's at least 25% dark is within 12 units of a main line. If the ink isn't short, the print has what the clay wants, within 5%. Limits has the exceptions.
- Lines spread by sowing seeds beside themselves. When they can go no farther, any ground that's still bare is sown too, such as the far side of a ridge.
- On a slope that just cancels the pattern, the lines that follow the clay leave a gap. It gets *infill* lines, which run as they would on flat ground.

## The border
- Its middle follows the oval whose center is (480, 480) and whose radii are 397 and 463, to within a quarter of a unit. It's always 2 units wide.
- **While Border is on, the plate has the whole border,** unbroken and at its full width. It's ruled all at once, already dry, and so goes ahead of every waiting seed. A brush, a tap, a Wipe, a new subject and a new pattern all leave it there, and a plate that's waiting for a tap goes on waiting.
- **While Border is on, no other ink shows more than a quarter of a unit outside it,** on the note or in the saved picture. Lines of both layers end at least 2.75 units inside its oval, and turning it on lifts any cut that doesn't. It's a line of the main layer, but isn't counted in the note's line number.
- It takes 1.7% of the ink, which counts toward Ink to spend. If that's spent, the print pays at once, with finer lines if it's whole and with fewer if it isn't. The border has no say in the 60%, so it never turns a whole print into a striped one.
- Turning it off returns its ink, and both layers grow on to the rim. The print comes to rest nearly as it would have without it, as after Undo. As with Undo, a print that has fewer lines may end with a few different ones.
- Turning it on or off ends the tour. It doesn't start the print again, and isn't an Undo step.

## The saved file
- The picture is 960 by 960, in the plate's units. It shows all the ink on the plate and nothing else, in the dry ink's color on a clear ground.
- Its groups "main" and "crossing" have one filled outline for each unbroken stretch of a line, shaped as the loupe shows it. Their areas add up to that layer's area of ink, within 3%. As on the note, ends are round and the ink stops at the oval's rim. If that would put a layer's area out by over 2%, as when it's only a few stubs, its outlines are drawn thinner or thicker to make up for it.
- The border is one outline in "main", and is never drawn thinner or thicker. A file opens with Border on just if it holds the border, so one from before there was a switch opens with it off.
- The work follows the picture, in the file's metadata. The finished portrait's file is about 6 MB, and took about a second to save or open in Chromium.
- A print that was saved at rest stays as it was. An unfinished one goes on growing, and a plate that was waiting for a tap goes on waiting. Opened lines are dry.
- A file from before lines stopped at the border opens as it was saved, stray ends too. Turning Border off and on clears those.
- No file can break the three rules below, or add ink beyond the slider's allowance once it's open.
- A file that can't be opened whole is refused, and the page says so until the next action. That changes none of the work, and uses no Undo step. Like any touch, it ends the tour.
- **A file that was edited elsewhere is refused if any byte of it has changed,** since it ends in a checksum. Saving it from a drawing program does that, so keep the original to go on with. Renaming or copying it is fine.
- Even with the right checksum, a file is refused if its lines crowd each other or leave the oval, if it holds more ink than a full pot, if its border is broken or altered, or if it has a number beyond the bounds under Limits. One of over 64 MB isn't read, and Save can't write one that large.
- If several files are dropped together, only the first is opened.

## Limits
- **A pale print can miss the 5%.** Widths go by sixteenths of a unit, so on flat clay all the lines round the same way, by up to 1.2% of the pot. That matters when the lamp is high and the clay wants under about 30%. Flat clay that wants under 1% gets no ink at all.
- **So can a print with Border on,** if it's pale or has most of its shade at the rim. The border adds its 1.7%, and the 7 units or so next to the rim get no other lines, though their shade still counts in what the clay wants. That strip is about 3% of the oval, and wants up to 8% of the pot if it's black.
- **The 12 units are measured, and not proved.** No clay is known to break them. In 1,500 prints of hand-shaped clay the worst was under 11 units. An older file that was saved at rest keeps any bare shade until its next change or tap.
- **A ring usually has a small break,** of 3 to 6 units, since its ends keep the gap from each other. It shows as a white speck.
- **A line in a whole print may have a nick,** which is a short gap on flat ground. It's rare, and has been seen after a tap and an Open.
- **The line number rises after Border is turned on or off,** often by hundreds, since each line that's mended counts as a new one.
- **A file's numbers are only held to loose bounds:** a height of 1,000 and a stain of 2 either way, a lamp within 10,000 units of the plate's corner, a contour's level of a million, and a line number or date of a million million. So a forged file can open with clay or a lamp that the page couldn't have made.
- **Some lines don't come back after Undo, or after the slider goes down and up.** They're short stretches at steep edges. On a whole print, up to one cut in 400 is usual, but that isn't a promise, and one in 271 has been seen. A print with fewer lines can differ far more: 3% of its cuts on 40% of the ink, and 18% on 3%.

## The rules, and what's proved
A line is a chain of short *cuts*, and a *burin* is its growing tip. It starts at a *seed*, and follows one *contour* of the clay, or of flat ground if it's infill. The plate is 960 units across, with 16 *grains* to a unit, and is divided into 1,600 square *tiles*. A tile's *need* is the ink that would make it as dark as the clay is there. The *allowance* is what Ink to spend is set to.

The proofs are about the plate and the work behind the page, and hold for opened prints too, whatever the file holds. They all share two gaps:
- **The page itself is only tested:** that the controls and the pointer reach the work, and that the note shows its lines, its figures and its settings. All that's proved of drawing is that a tile whose cuts change is marked to be drawn again.
- **It isn't proved that the page never stops or hangs.** Indexes and sums that aren't proved safe are checked as it runs.

1. **Lines in the same layer never cross, or come closer than the minimum gap** of 33 grains, which is about 2 units.
   - That's proved of every plate, all along each cut. So is that the plate accepts any cut for which it has room and ink, and which is inside any border (plate.stet, gap.stet).
   - It's proved that a line keeps the gap from itself too, apart from two cuts that share an end, and that it never forks or folds back.
   - It's proved that each new line gets a number that no other on the plate has, so two lines can't pass as one (engraver.stet).
   - The gap is between the middles of lines, so their ink may still touch.
2. **Each new line starts at the waiting seed where the most darkness is still missing.** What's missing is the need of the seed's tile, less the ink of the cuts that begin in it.
   - It's proved that each turn uses up just the neediest seed, and that any line which it starts is on that seed's spot, layer and contour (engraver.stet, seeds.stet).
   - It's proved that the seed does get a burin if a first cut belongs there and has room, and no line runs through the seed already. Otherwise it may be dropped (burin.stet).
   - The compiler checks that lines come only from seeds, apart from the border and those in an opened file (app.stet). It's proved that a burin only cuts on from where it stands.
   - It's proved that seeds are only compared when every tile's need matches the clay and the lamp as they are then (engraver.stet, world.stet). So new lines wait while either is changing, apart from a tap's line and a print's first.
   - A tap goes ahead of the waiting seeds, and it's proved that they're still waiting afterward. If the ink was spent, some contours are given up to pay for the tap, and only their seeds are lost.
   - Only tested: working out a need from the light, where seeds are sown and cuts belong, that a tap finds a seed close by, and that lines keep growing until the print is done. So is that they start again within 60 frames of a change, if there's ink for them.
3. **Ink on the plate plus ink in the pot stays constant,** and the pot is never overdrawn.
   - That's proved of every plate (plate.stet). A cut's ink is counted by its width, since all cuts are within 8% of the same length.
   - It's proved that the two percentages are the true ones, to the nearest whole number, and add up to 100 (report.stet).
   - It's proved that no line, brush, lamp or Border adds ink beyond the allowance (world.stet). The plate can still be over it after the slider is pulled down, or after opening a file that was saved just then. That it comes back under is only tested.
   - A print that's short of ink gets finer lines if it has the whole pot or 60% of what it wants, and otherwise gets fewer. It's proved that this choice is right once the tiles' needs are up to date (world.stet, ration.stet). What follows from it is only tested: the lines' widths, that a finer print is whole and uses 97%, and how fewer lines are spread.

**While Border is on, the plate has the whole border.**
- It's proved that the plate then has all 800 of its cuts, each 2 units wide, at rest or not, and that it has none while Border is off (plate.stet, engraver.stet, world.stet). That they make a closed ring on the right oval is only tested, and that each finds room is checked as it's ruled.
- It's proved that the switch ends the tour and is no Undo step. It leaves the line number alone at that moment.
- Only tested: that the rest of the print survives the switch, how it pays for the border and mends after it, and that a plate that's waiting for a tap stays bare.

**No other ink lies outside the border.**
- It's proved that ruling it leaves no other cut outside it, and that nothing done to the plate afterward adds one. Only opening a file can (plate.stet, app.stet).
- It's proved that even the widest ink round either end of such a cut stays within the quarter of a unit (border.stet).
- Only tested: the outlines in the saved picture, and that both layers reach the border, and then the rim. The note draws the same cuts, but no test looks for stray ink in its pixels.

**The lamp can always be seen and picked up, and the window's shape never changes the print.** It's proved that the place where a lamp shows is on the note, in any window, and that a change of note alters none of the work (layout.stet, world.stet). That it's drawn there, and that each tool picks it up there, is only tested.

**Only a plate that's waiting for a tap asks for one.** That's proved, and so is that a waiting plate does ask (report.stet). When the plate starts and stops waiting is only tested.

**Open brings back what Save took.**
- It's proved that a file that opens brings back exactly the clay, the subject, the lamp, the pattern, Ink to spend, Border, the line number, every cut and whether the plate is waiting for a tap. The tool and the brush's size stay (print_file.stet, world.stet).
- That every saved file does open is only tested, though it's proved that its cuts find room and ink again (plate.stet).
- It's proved that saving, or refusing a file, changes nothing but the tour.
- It's proved that the tiles' needs are worked out afresh from the file's clay and lamp, and that its unfinished lines only go on from the ends of its cuts (engraver.stet).
- Only tested: the picture in the file, that the seeds come back, that an opened print stays at rest or goes on growing, and that a damaged file is refused.

**A stroke can be undone.** It's proved that a brush only changes the clay while Undo has a step to take back (world.stet, app.stet). What Undo brings back, after a stroke or an Open, is only tested. So is that a stroke in the margin uses no step.

## Where the brief is silent
The brief leaves some cases open, and these are the choices made. A seed that has been crowded out is dropped when its turn comes. A tile keeps just one seed for each contour, and lifting the border may move that to the end of its line. When ink is short, seeds are only sown on the contours that will get a line, and the others' are dropped. A tile's need still counts its full darkness. If the shade deepens when a print with fewer lines has spent its allowance, whole contours are lifted to pay for it. Any change to such a print lifts a few, which grow back if they fit. Blank clay that comes back by Undo isn't waiting for a tap unless the plate was. A second finger is ignored while the first is down. The note's green ornament was printed beforehand, and uses none of the ink.

## What's only tested
Everything about the relief, the light and the picture: that lines bow over the form and swell in shadow, that the crossing layer keeps to deep shade, that a print finishes, leaves no shade bare and matches the relief's tone, that it heals after a change or an undo, that it's whole or evenly spread when ink is short, and that the tools and the tour work.

rules.tests plays at random, and measures the gap, the forks, the order of new lines, the allowance and the ink. changes.tests watches the lines that start after a change. short_ink.tests looks for missing lines on the flat ground, and shade.tests for bare shade on hand-shaped clay. sessions.tests gives inputs in any order, and checks Undo, taps all over the oval, and when the plate is left bare. bordering.tests turns Border on and off at all sorts of moments. drawing.tests reads the outlines back, and compares their areas and shapes with the cuts. reopening.tests saves at all sorts of moments, and follows the opened print. print_file.tests tries damaged and forged files, and pins three portraits byte for byte. saving.tests uses Save and Open on the page, and lamp.tests changes the window's shape. app.tests looks in the GPU's picture for the clay, both layers, seeds, burins, lamp, brush, pot and loupe, and tries two fingers at once and a GPU that's lost in the middle of a stroke. It can't see the lettering's pixels, so it only checks that the hole in it follows the lamp. The page has only been run on Chromium's software GPU, with simulated fingers.

## The code
It's in site/src. saved/ records the layout of the work in a file, so that the compiler refuses a change that would stop old files from opening.

| For | Read |
|-|-|
| The rules | cut, tiles, plate, gap, seeds, border |
| The clay and its light | oval, relief, light, modeling, portrait, subjects |
| Where lines go, and how they grow | lay, design, burin, sowing, ration, thrift, engraver |
| What a person does | world, tools, tour |
| Drawing | press, picture, strokes, banknote, inkpot, marks, loupe, layout, colors |
| Save and Open | work, print_file, drawing, outline, stretches |
| The page | app, controls, bench, report |

The page uses Stet's look, its icons, extra/undo, and the file button and drop zone from uploads. It leaves out extra/zoomable, since a drag here shapes the clay and the loupe has to draw the lines afresh. It leaves out tooltips, since every control has a label and a line of help follows the tool, and shortcuts, since every tool needs the pointer anyway.
