# Reviews

## 2027-01-08, of c5255a9

One small bug, and four questions for the owner.

### Bug: a double click on a dialog's button erupts on the island behind it

**Input.** Open a paused island in the year 278, with 921,888 m³ erupted, in a window of 900 by 600. Click the sea once, and wait three seconds. Erupted is 939,708 m³. Click "Take back the eruption", which offers the year 278. Double-click "Cancel", with about 150 ms from one press to the next. Then ask again, and say yes.

**Right answer.** Erupted stays at 939,708 m³ after the no, and the yes goes back to the year 278 and 921,888 m³. The ticket says "After a no, nothing changes", its second case asks again after a no, and it treats a double click as one slip of the hand.

**What it did.** The second click erupted where the button had been, and Erupted became 957,528 m³. The question then offered the year 291, and a yes left 939,708 m³. So the island from before the first click was lost for good.

A finger's double tap does the same. A double click on "Take it back", or on the chart's "Close", also erupts and ends the pause, though that eruption can be taken back.

### For the owner to decide

Each of these was seen, and none breaks a rule in README.md.

1. **Should a kept island that can't be read be overwritten?** With a kept copy marked as a later version's, the page said "The kept island couldn't be read." Four seconds later, with that notice still up, a new world had replaced the copy. Nothing was asked, and it couldn't be saved first. Going back to an older release after the format changes would do this to every visitor.
2. **Should an older tab keep its island again once the newer one has closed?** A second tab was opened and closed, and the first was played from the year 278 to 353. Its notice stayed, and a reload, the only way to have it keep again, went back to 278. The notice doesn't say that another tab was the cause.
3. **Should any click on the sea use up the chance to take back the eruption before it?** The ticket says so, but a stray click is what the button is for, and two that are over a second apart can't both be undone.
4. **Should letting go of the left button stop the vent while the middle one is down?** It went on erupting until the middle one was let go too, though that one never starts a press.

### Tried, and found sound

- **In Chromium, in real time, on a GPU in software.** Taking back and then reloading gave the same file, byte for byte, and held even with a reload 150 ms after the yes. Holding Enter or Space on either button that asks, or double-tapping "Empty the sea" where "Empty it" appears under the finger, was never taken for a yes. Also a release over a panel or outside the window, a second finger on a button, windows from 1 by 1 to 9,000 by 200, a GPU lost while the question was open, and a press of over four minutes and then a reload.
- **Storage and files.** Storage refused as the page opened, and then an eruption taken back, left the hidden island alone. So did reads that failed for 12 seconds. Also new tabs opened while an older one was keeping, leaving and coming back, and files that were empty, cut short, doubled or plain text. A file of 10,000 centuries was opened, erupted on, taken back, reloaded and saved unchanged.
- **The rules.** Four hours of erupting by itself (765 centuries), presses of three minutes at the map's corners and edges, and rests of 160 centuries. Nothing panicked, every world's file opened again, and the rested islands vanished. The page and native code reached the same bytes from three files, over as many as 520 years, hurried on the page and not natively.

Not tried: a real GPU, a phone, Safari or Firefox. A run that included a forged file with 1,200 km of lava in one cell was stopped after ten minutes, and wasn't followed up, since no play could make that file.

## 2027-01-08, of aec7afc

A second look at the same code, in places that the review above didn't try. One small bug, and four more questions for the owner.

### Bug: with the browser's text set larger, the chart covers buttons

**Input.** Set Chromium's font size to "Large" (20 px, where the default is 16). In a window of 360 by 500, open an island, click the sea, and then click the middle of "Take back the eruption". Do the same with "Empty the sea".

**Right answer.** Each asks its question. README.md says that from 360 by 360 up, "no two panels overlap, and every button can be reached", and makes no exception for the size of text. The ticket says that those rules hold with six buttons.

**What it did.** Both clicks opened the chart, whose corner lay over all of "Empty the sea" and most of "Take back the eruption". Other windows went wrong too, though none of the 19 that were tried did at the default size:

| Text | Window | What was wrong |
|-|-|-|
| Large | 360 by 481 | Both of those buttons are hidden. |
| Large | 375 by 553 | Most of "Empty the sea" is hidden. |
| Large | 667 by 375, and 844 by 390 | The cross-section overlaps the figures. |
| Very large (24 px) | 375 by 553 | Both of those buttons are hidden. |
| Very large | 667 by 375 | The cross-section is a thin strip that runs off the top and covers the year, and buttons cover the title. |
| Very large | 768 by 1,024 | The buttons overlap the title's panel. |
| Very large | 1,024 by 768 | The hint reaches into the middle of the window. |

The four windows that were tried from 1,280 by 600 up were sound at both sizes.

### For the owner to decide

Each of these was seen. The numbers go on from the review above.

5. **Should a click on the cross-section erupt?** It looks like the chart beside it, which a click enlarges. But a click on it went through to the sea that it hides, ended the pause and erupted 17,820 m³. So did a click on the figures. Like any stray click, that uses up the chance to take back the eruption before it.
6. **Should an upright phone show the whole shoal, and only what can be pressed?** At 390 by 844 it shows under half of the map's width, and can't pan. An island that was built in the west at 844 by 390 was nearly all off the screen once the window was turned. The top and bottom sixths of that window are beyond the map, and look like any deep water. A finger 40 px from the top opened the vent about 100 px below it, though README.md says that a press opens one "at the pointer".
7. **Should a click erupt while the page says "This page needs WebGPU."?** A paused island lost its GPU, and the blank page was clicked once. When a GPU came back five seconds later, the pause was over and 17,820 m³ had erupted where the click had been. It could be taken back.
8. **Should an island be savable while there's no GPU?** That same page has no buttons, so there's no chart and no "Save to a file". The kept island is safe, but can't be carried to a browser that can show it.

### Tried, and found sound

- **Keeping, in Chromium, in real time, on a GPU in software.** Closing the tab, quitting the browser and killing it each lost only the last few seconds. Keeping went on after the tab was frozen and thawed, and after the site's data was cleared under a running page. A newer tab with no GPU left the kept island alone, even when it was clicked. Memory and storage stayed about level through 15 minutes of erupting by itself, hurried.
- **Files.** The same file chosen twice, a second chosen while the question was up, the chart closed just as one was chosen, and one overwritten on disk before the yes. An island with as many centuries as the one that it replaced got its own outlines on the chart.
- **Input and the picture.** A click or a tap outside the chart, a double click that opens it, a click on the disabled button, Space let go with Shift down, taking back by keys alone, a finger lifted while a question was up, and a screen of double density. In a scratch copy whose clock began a week on, the picture still looked right.
- **The rules, natively.** Twelve random histories, each of twelve eruptions: circular drags, rings of vents, showers of taps and plain holds. They made up to 48 hectares and ten shores. A twin that was saved and opened about every eight seconds of eruption had the same bytes after each one. Left alone, all lava set within 70 years, every island vanished within 49 centuries, and every file opened.

Not tried: a real GPU, a phone, Safari or Firefox. Phones were only windows of their size in Chromium, with simulated touch, and a phone's own setting for larger text may act differently.
