# Reviews

## 2027-01-08, of c5255a9

One small bug, and four questions for the owner.

### Bug: a double click on a dialog's button erupts on the island behind it

**Input.** Open a paused island in the year 278, with 921,888 m³ erupted, in a window of 900 by 600. Click the sea once, and wait three seconds. Erupted is 939,708 m³. Click "Take back the eruption", which offers the year 278. Double-click "Cancel", with about 150 ms from one press to the next. Then ask again, and say yes.

**Right answer.** Erupted stays at 939,708 m³ after the no, and the yes goes back to the year 278 and 921,888 m³. The ticket says "After a no, nothing changes", its second case asks again after a no, and it treats a double click as one slip of the hand.

**What it did.** The second click erupted where the button had been, and Erupted became 957,528 m³. The question then offered the year 291, and a yes left 939,708 m³. So the island from before the first click was lost for good.

A finger's double tap does the same. A double click on "Take it back", or on the chart's "Close", also erupts and ends the pause, though that eruption can be taken back.

### For the owner to decide

Each of these was seen, and none breaks a rule in README.md.

1. **Should a kept island that can't be read be overwritten?** With a kept copy marked as a later version's, the page said "The kept island couldn't be read." Four seconds later, with that notice still up, a new world had replaced the copy. Nothing was asked, and it couldn't be saved first. Going back to an older release after the format changes would do this to every visitor.
2. **Should an older tab keep its island again once the newer one has closed?** A second tab was opened and closed, and the first was played from the year 278 to 353. Its notice stayed, and a reload, the only way to have it keep again, went back to 278. The notice doesn't say that another tab was the cause.
3. **Should any click on the sea use up the chance to take back the eruption before it?** The ticket says so, but a stray click is what the button is for, and two that are over a second apart can't both be undone.
4. **Should letting go of the left button stop the vent while the middle one is down?** It went on erupting until the middle one was let go too, though that one never starts a press.

### Tried, and found sound

- **In Chromium, in real time, on a GPU in software.** Taking back and then reloading gave the same file, byte for byte, and held even with a reload 150 ms after the yes. Holding Enter or Space on either button that asks, or double-tapping "Empty the sea" where "Empty it" appears under the finger, was never taken for a yes. Also a release over a panel or outside the window, a second finger on a button, windows from 1 by 1 to 9,000 by 200, a GPU lost while the question was open, and a press of over four minutes and then a reload.
- **Storage and files.** Storage refused as the page opened, and then an eruption taken back, left the hidden island alone. So did reads that failed for 12 seconds. Also new tabs opened while an older one was keeping, leaving and coming back, and files that were empty, cut short, doubled or plain text. A file of 10,000 centuries was opened, erupted on, taken back, reloaded and saved unchanged.
- **The rules.** Four hours of erupting by itself (765 centuries), presses of three minutes at the map's corners and edges, and rests of 160 centuries. Nothing panicked, every world's file opened again, and the rested islands vanished. The page and native code reached the same bytes from three files, over as many as 520 years, hurried on the page and not natively.

Not tried: a real GPU, a phone, Safari or Firefox. A run that included a forged file with 1,200 km of lava in one cell was stopped after ten minutes, and wasn't followed up, since no play could make that file.
