# Reviews
Every point below has since been mended, or accepted by the owner as one of README.md's limits.

## 2027-01-08, at e2fe3e9 (a second look, mostly at hand-shaped clay)
Three more bugs. None loses work or breaks one of the three rules. The code is the same as in the review below, so its four bugs still stand.

### What I tried
- **900 prints of clay shaped by long strokes and held brushes,** with a caller that I didn't commit. I compared each with the ink that its tiles need. The 400 that also varied the lamp, the ink and Border all came to rest within their allowance, and stayed at rest after Save and Open.
- **500 changes to a finished print:** a tap, a stroke and its Undo, the lamp moved away and back, and the slider down and up. No stroke's Undo lost more than one cut in 400. Also 400 runs of taps on short ink, 200 first taps on the four subjects, and 44 minutes of the tour.
- **The built page in Chromium,** where I repeated all three bugs. Also 13 strokes and 12 Undos, a release outside the note, a second mouse button, arrow keys in the lists, and windows from 150 to 3840 wide, short ones too. In four files that it saved, no two lines were closer than 52 grains.

### Bugs, worst first
1. **A print stops at a ridge, and says that it's finished with over half the oval bare.**
   - Input: on a fresh page, choose Blank clay. Drag Raise straight from (30, 655) to (930, 305) eight times, taking two seconds each. Choose Engrave, and tap at (300, 200).
   - Right: the whole oval is engraved. The clay wants 67% of the ink and may have it all, and README.md says that such a print is whole and matches the relief's tone.
   - Seen: "The print is finished", with 17% on the plate. There's no line on the ridge, in its shadow or on the flat ground beyond. A second tap at (480, 800) brings it to 64%, but the page doesn't ask for one.
   - The ridge has to run along the lines. It happened in 4 of 500 prints of ridges and hollows, in Ruled lines and Waves, and the worst had 9% of its ink. It never happened on an untouched subject.
2. **A deep dent in the middle of Rings has a pale band through its shadow.**
   - Input: choose Rings and Blank clay, and set Brush to its largest. Hold Dent at (480, 480) for seven seconds, and tap Engrave at (450, 760).
   - Right: the hollow's upper left wall is in deep shade, as the small model shows, so it has heavy main lines with crossing ones over them.
   - Seen: that wall has no main line from 111 to 162 units out from the center, where flat ground has ten. It has only crossing lines, so it's about as pale as the flat ground, between two dark rings. The print is "finished" 10% short of its ink, and a tap in the band doesn't fill it.
   - Holding the default brush there for five seconds leaves the whole hollow without main lines. Moving the large dent 10 units off center halves the shortfall.
3. **The page asks for a tap that it has had, and that can't help.**
   - Input: choose Blank clay, put the lamp at (480, 380), and tap Engrave at (450, 760). Wait half a minute.
   - Right: flat clay under that lamp needs no ink, so the print is finished. Only a plate that's waiting for a tap should ask for one.
   - Seen: "The plate is bare. Choose Engrave, and tap it", under "Line № 00526". Another tap only raises the number, and the page asks again. It's the same with the lamp up to 140 units from the center.

### For the owner to decide
- **Should a ring close?** On flat clay in Rings, 72 of the 75 full rings have a break of 3 to 6 units, even with all the ink. They show as white specks on the note and in the saved picture. A comment in short_ink.tests allows for it, but README.md doesn't mention it.
- **Should pulling the slider down and back up keep the print, as Undo has to?** After a trip to between 3% and 50%, 20 of 100 prints had lost more than one cut in 400 (at worst one in 296).

## 2027-01-08, at ae8ed65 (after Border)
Four bugs, all small. None loses work or breaks one of the three rules.

### What I tried
- **The built page in Chromium,** on its software GPU: Border, the loupe, Save, reload and Open, dropping a folder and two files at once, Undo after Open, and windows from 320 to 1440 wide. A file that was opened and saved again had the same bytes.
- **1,380 random sessions** of Border, Ink to spend, brushes, taps, the lamp, subjects, patterns, Undo, and Save and Open. Each came to rest within its allowance, the border was whole, and every file opened and had the right areas. In 150 of them I also measured the gap, the forks, the tiles' needs and the ink total, which all held.
- **Border on and off, and Undo,** for every subject and pattern. Also taps on 3% to 10% of the ink, every setting of the slider, and saving at 60 moments of one print.
- **80 random sessions without Border,** on this commit and on 061d8a4, from before the switch. Their files matched by size and checksum.

### Bugs, worst first
1. **A piece of a main line is engraved outside the border.**
   - Input: on a fresh page, turn Border on, and choose Waves and then the hills. Let it finish, and Save.
   - Right: the border is the outermost outline in "main". README.md says that the other main lines stop short of it, and the ticket wants it in place of a ragged edge.
   - Seen: "main" has a loose dash, 6 units by 2, beyond the frame at (436, 942). It's plain to see when the file is enlarged in a browser. Finishing Pear and apple in Rings and then turning Border on left one at (878, 517). In tests, 7 of 60 prints had such a piece, all in Rings or Waves.
2. **The lamp vanishes when the note changes from wide to tall.**
   - Input: in a window of 1000 by 700, put the lamp at (-300, 300), below the title. Make the window 390 by 800.
   - Right: the lamp can be seen and picked up. README.md says that it can be dragged with any tool, and stays in sight.
   - Seen: there's no lamp anywhere on the page, though it still lights the clay. The Lamp tool can place it afresh, but that changes the light.
3. **Undo loses more of the print than the owner agreed to.**
   - Input: on a fresh page, choose Waves and let the portrait finish. Choose Blank clay, wait two seconds, Undo, and let it finish.
   - Right: at most one cut in 400 doesn't come back, as README.md says.
   - Seen, by the measure in world.tests: 140 of 50,625 were lost in Chromium, and 187 of 50,683 in a test, which is one in 271. Undoing a change of subject went over the limit in 4 of 60 cases. The others were the portrait in Waves after the ammonite, and the ammonite in Rings after the fruit or blank clay.
4. **A forged file opens with numbers that the page couldn't have made.**
   - Input: a saved file with its checksum made right, and the lamp at (9000, 0), or a cell of clay 999 high, or one with a stain of -2. No drag takes the lamp past 1380, and the brushes stop at a height of 340 and make no negative stain.
   - Right: README.md says that such a file is refused.
   - Seen: all three opened. Nobody could do this by accident.

### For the owner to decide
- **Should crossing lines stop at the border?** README.md says that their tips show outside it in deep shade. That includes the default portrait, where 93 do, and the hills in Waves have 147. So the saved frame has whiskers, which an illustrator would have to trim.
- **Does the one-in-400 limit on Undo apply when ink is short?** README.md allows "a few different" lines there. After one stroke and its Undo, up to 3% of the cuts were gone at 40% of the ink, and up to 18% at 3%. Border on and then off is much the same.
- **Should Border move the line number?** The border isn't counted, but the lines that are cut again are. On the finished portrait, turning it off took the number from 1,714 to 2,067.
- **Is a nick in a whole print acceptable?** 3 of the random sessions ended with a short gap in one line on flat ground. Each had a tap and an Open in it.
