# Reviews

## 2027-01-08, at ae8ed65 (after Border)
Four bugs, all small. None loses work or breaks one of the three rules.

### What I tried
- **The built page in Chromium,** on its software GPU: Border, the loupe, Save, reload and Open, dropping a folder and two files at once, Undo after Open, and windows from 320 to 1440 wide. A file that was opened and saved again had the same bytes.
- **1,380 random sessions** of Border, Ink to spend, brushes, taps, the lamp, subjects, patterns, Undo, and Save and Open. Each came to rest within its allowance, the border was whole, and every file opened and had the right areas. In 150 of them I also measured the gap, the forks, the tiles' needs and the ink total, which all held.
- **Border on and off, and Undo,** for every subject and pattern. Also taps on 3% to 10% of the ink, every setting of the slider, and saving at 60 moments of one print.
- **80 random sessions without Border,** on this commit and on 061d8a4, from before the switch. Their files matched by size and checksum.

### Bugs, worst first
1. **A piece of a main line is engraved outside the border.**
   - Input: on a fresh page, turn Border on, and choose Waves and then the hills. Let it finish, and Save.
   - Right: the border is the outermost outline in "main". README.md says that the other main lines stop short of it, and the ticket wants it in place of a ragged edge.
   - Seen: "main" has a loose dash, 6 units by 2, beyond the frame at (436, 942). It's plain to see when the file is enlarged in a browser. Finishing Pear and apple in Rings and then turning Border on left one at (878, 517). In tests, 7 of 60 prints had such a piece, all in Rings or Waves.
2. **The lamp vanishes when the note changes from wide to tall.**
   - Input: in a window of 1000 by 700, put the lamp at (-300, 300), below the title. Make the window 390 by 800.
   - Right: the lamp can be seen and picked up. README.md says that it can be dragged with any tool, and stays in sight.
   - Seen: there's no lamp anywhere on the page, though it still lights the clay. The Lamp tool can place it afresh, but that changes the light.
3. **Undo loses more of the print than the owner agreed to.**
   - Input: on a fresh page, choose Waves and let the portrait finish. Choose Blank clay, wait two seconds, Undo, and let it finish.
   - Right: at most one cut in 400 doesn't come back, as README.md says.
   - Seen, by the measure in world.tests: 140 of 50,625 were lost in Chromium, and 187 of 50,683 in a test, which is one in 271. Undoing a change of subject went over the limit in 4 of 60 cases. The others were the portrait in Waves after the ammonite, and the ammonite in Rings after the fruit or blank clay.
4. **A forged file opens with numbers that the page couldn't have made.**
   - Input: a saved file with its checksum made right, and the lamp at (9000, 0), or a cell of clay 999 high, or one with a stain of -2. No drag takes the lamp past 1380, and the brushes stop at a height of 340 and make no negative stain.
   - Right: README.md says that such a file is refused.
   - Seen: all three opened. Nobody could do this by accident.

### For the owner to decide
- **Should crossing lines stop at the border?** README.md says that their tips show outside it in deep shade. That includes the default portrait, where 93 do, and the hills in Waves have 147. So the saved frame has whiskers, which an illustrator would have to trim.
- **Does the one-in-400 limit on Undo apply when ink is short?** README.md allows "a few different" lines there. After one stroke and its Undo, up to 3% of the cuts were gone at 40% of the ink, and up to 18% at 3%. Border on and then off is much the same.
- **Should Border move the line number?** The border isn't counted, but the lines that are cut again are. On the finished portrait, turning it off took the number from 1,714 to 2,067.
- **Is a nick in a whole print acceptable?** 3 of the random sessions ended with a short gap in one line on flat ground. Each had a tap and an Open in it.
