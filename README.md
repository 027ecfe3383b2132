# The Engraver's Lines
A banknote whose picture engraves itself. Lines grow across a soft clay relief, swell in its shadows, stop before they crowd, and sow new lines beside themselves. A second layer crosses them in the deepest shade. In about half a minute, a few strokes become a dense print, and the pot of ink runs low.

    stet run      # serves it at http://127.0.0.1:8080, for a browser that has WebGPU
    stet test     # runs the tests, which take a few minutes
    stet prove    # proves the claims

- **Raise, Dent, Smooth** and **Darken** work the clay. The lines under the brush go back to the pot, and grow again over the new shape. **Undo** takes a stroke back.
- **Drag the lamp,** with any tool, and the lines swell and thin to follow it.
- **Engrave** starts a line where you tap. **Wipe** returns all the ink, and waits for a tap.
- **Ink to spend** takes the print back to a few telling strokes, or on to a full one.
- The **Loupe** shows the lines close up. Orange lines are still wet, and orange dots are waiting seeds.
- Start from a portrait, an ammonite, fruit, hills or blank clay, in ruled lines, waves or rings. Until it's touched, the page tours these by itself. Nothing is kept after a reload.

## The rules, and what's proved
A line is a chain of short cuts, measured in whole grains. The plate is 15,360 grains across.

1. **Lines in the same layer never cross, or come closer than the minimum gap** of 33 grains. That's proved of every plate that the program can make, all along each cut and not just at its ends (plate.stet, gap.stet). A line keeps the gap from itself too, apart from cuts that share an end. The gap is between the middles of lines, so it doesn't say that their ink never touches. It's also proved that the plate accepts any cut for which it has room and ink.
2. **Each new line starts at the waiting seed where the most darkness is still missing.** That's proved of the one function that starts lines (engraver.stet, seeds.stet). What's missing is the ink that the seed's tile wants, less the ink of the cuts that begin in it. How much a tile wants is worked out from the light, which is only tested, and it lags a second or so behind a change, or a few while a brush is held.
3. **Ink on the plate plus ink in the pot stays constant,** and the pot is never overdrawn. That's proved of every plate (plate.stet). So is it that the two percentages for the page add up to 100. A cut's ink is counted by its width, since all cuts are within 8% of the same length.

The brief leaves some cases open, and these are the choices made. A seed that has been crowded out is dropped when its turn comes. A tap becomes the only waiting seed, so the second rule holds for it too, and the others are sown again afterward. If the shade deepens when the pot is dry, the newest lines are lifted to pay for it. The note's green ornament was printed beforehand, and uses none of the ink.

## What's only tested
Everything about the relief, the light and the picture: that lines bow over the form and swell in shadow, that the crossing layer keeps to deep shade, that a print finishes and matches the relief's tone, that it heals after a change, that it keeps to the slider's allowance, and that the tools and the tour work. app.tests looks in the GPU's picture for the clay, both layers, seeds, burins, lamp, brush, pot and loupe. The page has only been run on Chromium's software GPU, and nothing tests two fingers at once.

## The code
It's in site/src.

| For | Read |
|-|-|
| The rules | cut, tiles, plate, gap, seeds |
| The clay and its light | oval, relief, light, modeling, portrait, subjects |
| Where lines go, and how they grow | lay, design, burin, sowing, thrift, engraver |
| What a person does | world, tools, tour |
| Drawing | press, picture, strokes, banknote, inkpot, marks, loupe, layout, colors |
| The page | app, controls, bench, report |

The page uses Stet's look, its icons and extra/undo. It leaves out extra/zoomable, since a drag here shapes the clay and the loupe has to draw the lines afresh. It leaves out tooltips, since every control has a label and a line of help follows the tool, and shortcuts, since every tool needs the pointer anyway.
