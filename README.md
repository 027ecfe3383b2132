# The Engraver's Lines
This web page gives a rough shape the look of an old banknote portrait. You shape soft clay and place a lamp, and engraved lines grow across the clay, on an oval plate in the middle of the note. They swell in its shadows and stop before they crowd, and a second layer crosses them in the deepest shade. You can save the print as an SVG file.

## Make a first print
Run `stet run` in this folder, and open http://127.0.0.1:8080 in a browser that has WebGPU. The page tours its own prints until you touch it.

1. Under the note, change Portrait to **Blank clay**.
2. **Raise** is already chosen. Hold the pointer down in the middle of the oval for two seconds, and a hill rises.
3. Choose **Engrave**, and tap the hill.
4. Wait about half a minute, until the note says "The print is finished". About 47% of the ink is then on the plate.
5. Press **Save**, which downloads engraving.svg.

Nothing is kept after a reload, so press **Open** and choose that file when you want to go on.

## What is proved, and what is only tested
The three rules below are proved, and so is each later rule that says so. **Everything else is only tested,** including the relief, the light, the look of the lines and that a print finishes. The proofs hold for opened prints too, whatever the file holds, but they have two gaps:
- They don't cover the page itself. Only tests show that the controls reach the work, and that the note shows it. All that's proved of drawing is that a changed part of the plate is marked to be drawn again.
- They don't show that the page never stops or hangs. Indexes and sums that aren't proved safe are checked as it runs.

The plate is 960 *units* across, with 16 *grains* to a unit, and is divided into 1,600 *tiles*. A tile's *need* is the ink that would make it as dark as the clay is there. A line is in the *main* layer or the *crossing* one. It's a chain of short *cuts*, and a *burin* is its growing tip. It starts at a *seed*, and follows one *contour* of the clay.

1. **Lines in the same layer never cross, or come closer than the minimum gap** of 33 grains. That's measured between their middles, so their ink may still touch. It's also proved that:
   - A line keeps the gap from itself, apart from two cuts that share an end, and never forks or folds back.
   - Each new line gets a number that no other on the plate has, so two lines can't pass as one.
   - The plate accepts any cut for which it has room and ink, and which is inside any border.
2. **Each new line starts at the waiting seed where the most darkness is still missing.** What's missing is the need of the seed's tile, less the ink of the cuts that begin in it. By the owner's choice, a tap goes ahead of every waiting seed. It's also proved that:
   - Each turn uses up just that seed, and its line starts on the seed's spot, layer and contour. It does start if a first cut belongs there and has room, and no line runs through the seed already. A seed that has been crowded out is dropped.
   - Lines come only from seeds, apart from the border and those in an opened file. A burin only cuts on from where it stands.
   - Seeds are only compared when every need matches the clay and the lamp. So new lines wait while either is changing, apart from a tap's line and a print's first.
   - The other seeds are still waiting after a tap. If the ink was spent, some contours are given up to pay for the tap, and only their seeds are lost.

   Only tests cover how a need is worked out from the light, where seeds are sown and cuts belong, and that lines start again within 60 frames of a change, which is a second, if there's ink for them.
3. **Ink on the plate plus ink in the pot stays constant,** and the pot is never overdrawn. A cut's ink is counted by its width, since all cuts are within 8% of the same length. It's also proved that the note's two percentages are right to the nearest whole number, and add up to 100. The green ornament uses none of the ink.

## The other rules
The owner has accepted each limit that's given here.

### Clay and Undo
- You can start from a portrait, an ammonite, fruit, hills or blank clay, in ruled lines, waves or rings.
- **Raise, Dent, Smooth** and **Darken** work the clay. The lines under the brush go back to the pot, and grow again over the new shape. By the owner's choice this needs a pointer. A second finger is ignored while the first is down.
- **Undo** takes back a stroke, a change of subject or an Open, and brings back only the earlier clay and its subject. The owner chose twelve steps, and no Redo. An Undo, a new subject or an Open ends any stroke.
- A brush does nothing while it's clear of the oval, so a stroke in the margin uses no step. It's proved that a brush only changes the clay while Undo has a step to take back. What Undo brings back is only tested.
- After Undo, or after Ink to spend goes down and up, the print is only nearly the same. A whole print loses short stretches at steep edges, usually up to one cut in 400, though it can be one in 271. A print with fewer lines can differ by 3% of its cuts on 40% of the ink, and by 18% on 3%.

### The lamp and the loupe
- Any tool can drag the lamp, and the lines swell and thin to follow it. It stays in sight over the lettering and the loupe.
- If the window's shape leaves the lamp off the note, it shows 24 units inside the nearest edge, and can be picked up there. It's proved that this place is on the note in any window, and that the window's shape changes neither the light, the print nor the lamp's saved place. That it's drawn and picked up there is only tested.
- The **Loupe** shows the lines close up. Orange lines are still wet, and orange dots are waiting seeds.

### Starting a print
- **Engrave** clears a small circle where you tap in the oval, and starts a line there or close by.
- **Wipe** returns all the ink but the border's to the pot. The plate then waits for a tap, as it does when you choose blank clay. Blank clay that comes back by Undo only waits if the plate was waiting already.
- A new pattern leaves a waiting plate waiting, and starts any other print again. A print that loses all its lines begins again by itself.
- It's proved that the page asks for a tap just when the plate is waiting for one. When the waiting starts and stops is only tested. Clay that needs no ink is finished after its tap, with 0% on the plate.

### Short ink
**Ink to spend** sets the print's *allowance*. What a print *wants* is the sum of its tiles' needs, which count their full darkness however short the ink is.
- It's proved that no line, brush, lamp or border adds ink beyond the allowance. The plate can be over it after the slider is pulled down, or in a file that was saved just then. That it comes back under is only tested.
- By the owner's choice, a print that's allowed the whole pot, or at least 60% of what it wants, is *whole*, with no white stripes. Any other has fewer lines. It's proved that this choice is right once the needs are up to date, and what follows from it is only tested.
- A whole print that wants too much has all its lines made finer, and then uses at least 97% of its allowance. Lines usually take up to 1% less than the print wants, so one that turns out to fit keeps its full widths.
- Fewer lines keep their full width, and are spread like the marks on a ruler. Crossing lines only come once a quarter of the main ones are there, and the lines of the latest taps are kept. The contours that get no line get no seeds, and lose any that they had.
- If the shade deepens when such a print has spent its allowance, whole contours are lifted to pay for it. Any change to it lifts a few, which grow back if they fit.

### A finished print
- Lines sow seeds beside themselves, and a tile keeps one seed for each contour. When they can spread no farther, any bare ground is sown too, such as the far side of a ridge.
- A slope that just cancels the pattern has no contours. It gets *infill* lines, which run as they would on flat ground.
- **One tap engraves all the shade.** In a whole print, every place in the oval that's at least 25% dark is within 12 units of a main line. That's measured and not proved, and no clay is known to break it.
- If the ink isn't short, the print has what the clay wants, within 5%. There are two exceptions:
  - Widths go by grains, so on flat clay all the lines round the same way, by up to 1.2% of the pot. That matters for a pale print, which wants under about 30%. Flat clay that wants under 1% gets no ink.
  - With Border on, a print can miss if it's pale or has most of its shade at the rim. The border adds its own ink, and the 7 units or so next to the rim get no other lines, though their shade still counts. That strip is about 3% of the oval, and wants up to 8% of the pot.
- A ring usually has a break of 3 to 6 units, since its ends keep the gap from each other. Rarely, as after a tap and an Open, a line in a whole print has a short gap on flat ground.

### The border
**Border** rules one closed main line, 2 units wide, just inside the rim. It's off on a fresh page. Its middle is within a quarter of a unit of the oval whose center is (480, 480) and whose radii are 397 and 463.
- It's ruled all at once, already dry, and so goes ahead of every seed. It's proved that the plate has all 800 of its cuts at their full width while Border is on, whatever else is done, and none while it's off. That they make a closed ring on that oval is only tested, and that each finds room is checked as it's ruled.
- By the owner's choice, both layers stop at the border, at least 2.75 units inside its oval. It's proved that ruling it lifts any cut that doesn't, that only opening a file can add one, and that the widest ink round a cut's ends is then at most a quarter of a unit outside the border. Tests check that in the saved picture, but none looks for stray ink in the note's pixels.
- It takes 1.7% of the ink, which counts toward the allowance. If that's spent, the print pays at once, with finer lines if it's whole and with fewer if it isn't. The border has no say in the 60%.
- Turning it off returns its ink, and both layers grow on to the rim, which may move a waiting seed to the end of its line. The print comes to rest nearly as it would have without the border, as after Undo.
- It's proved that the switch ends the tour and is no Undo step. It doesn't start the print again, and a waiting plate stays bare and goes on waiting.
- It's proved that the border isn't counted in the note's line number. But each line that's mended afterward is, so the switch often raises the number by hundreds.

### Save and Open
- **Save** works at any moment. It's proved that saving, or refusing a file, changes nothing but that the tour ends.
- The file's picture is 960 by 960, and shows just the ink on the plate, in the dry ink's color on a clear ground. The work follows in its metadata. The finished portrait takes about 6 MB, and about a second to save or open.
- The groups "main" and "crossing" have one filled outline for each unbroken stretch of a line, shaped as the loupe shows it, with round ends and no ink beyond the rim. Their areas add up to that layer's area of ink, within 3%. If a layer would be out by over 2%, as when it's only a few stubs, it's drawn thinner or thicker. The border is one outline in "main", and always keeps its width.
- **Open** takes a file that's chosen or dropped on the page, or the first of several. It ends the tour and any drag of the lamp.
- It's proved that a file that opens brings back exactly the clay, the subject, the lamp, the pattern, Ink to spend, Border, the line number, the pot, every cut and whether the plate is waiting for a tap. The tool and the brush's size stay as they are. Border is on just if the file holds the border.
- It's proved that the needs are worked out afresh, that unfinished lines only go on from the ends of their cuts, and that saved cuts find room and ink again. That every saved file does open, and that its seeds come back, is only tested.
- Opened lines are dry. An unfinished print goes on growing, and one that was saved at rest stays as it was. So an older file keeps any bare shade until its next change or tap, and any ends outside its border until Border is turned off and on.
- **A file is refused if any byte of it has changed,** since it ends in a checksum. A drawing program changes it, so keep the original. Renaming or copying it is fine. The page shows a refusal until the next action.
- A file is also refused if its lines crowd each other or leave the oval, if it holds more than a pot of ink, or if its border is broken or altered. One of over 64 MB isn't read, and Save can't write one that large.
- Its numbers are only held to loose bounds: a height of 1,000 and a stain of 2 either way, a lamp within 10,000 units of the plate's corner, a contour's level of a million, and a line number or date of a million million. So a forged file can open with clay or a lamp that the page couldn't have made.

## The code
`stet prove` proves the claims, and `stet test` runs the tests, which take ten minutes or more. To run one file's, name it, as in `stet test site/src/border.tests`.

The code is in site/src, and each claim is beside the code that it's about. Those on who may call what are in app.stet. saved/ records the layout of a file's work, so that the compiler refuses a change that would stop old files from opening.

| For | Read |
|-|-|
| The plate and its rules | cut, tiles, plate, gap, seeds, border |
| The clay and its light | oval, relief, light, modeling, portrait, subjects |
| Where lines go | lay, design, burin, sowing |
| How a print grows | engraver and its parts in engraver/, review, ration, thrift |
| What a person does | world, tools, tour |
| What the GPU shows | press, scene, strokes, banknote, inkpot, marks, loupe, layout, colors |
| Save and Open | work, print_file, svg_picture, outline, stretches |
| The page | app, controls, bench, report |

A module's tests are in the .tests file of the same name, and each other .tests file begins by saying what it covers. They import their shared helpers from helpers/, and never from each other. Many play at random, and print_file.tests pins six prints byte for byte.

The page has only been run on Chromium's software GPU, with simulated fingers. Its tests read the canvas's pixels, but can't see the lettering's, so they only check that the hole in the lettering follows the lamp.

The page uses Stet's look, its icons, extra/undo, and the file button and drop zone from uploads. It leaves out extra/zoomable, since a drag here shapes the clay and the loupe has to draw the lines afresh. It leaves out tooltips, since every control has a label and a line of help follows the tool, and shortcuts, since every tool needs the pointer anyway.
