# Reviews

## 2027-01-08, at 509d1e8

Three bugs, none of which loses sorting or breaks a proved rule. Each was seen on the page, in Chromium at 960 by 600 and 10 frames a second. Pixels are counted from the chart's top left corner.

### Bugs

**1. After a scan that missed a kind, the advice sends her after peaks that aren't there.**

- Input: an unknown of 27 Ruby and 12 Orchid. Pour it all, click 72 beats and 300 volts, and wait 15 seconds, so that the Ruby is on the poles. From here, do as the advice says. It asks for a scan, which reads 0, 0, 0, 0 and 12. Hold Orchid, shake, and fill its jar.
- Right: the advice has her scan the specks that were never read, as it does if all of them fall before the first scan. README.md says that a student who follows the advice can finish.
- Seen: with the only peak in its jar, it says "Match each peak to a jar's mass ÷ charge". After a move of the ring it asks for "one of the peaks that you have left to sort", and after a shake at 335 beats and 1400 volts it says "Keep just one of your peaks held". It never asks for another scan.
- It does the same with no peaks at all. Pour an unknown, click 60 beats and 1400 volts, and press C 0.3 seconds later. The spectrum says "finished" over five zeros, and the advice says to match each peak.

**2. The spectrum stays in front when Show me starts a new mixture.**

- Input: let "Three gems" pour, press Scan, and 2 seconds later press Show me. Wait 40 seconds, until it starts "The same weight".
- Right: the chart comes back. README.md says "A new mixture brings the chart back", and the chart is where Show me moves the ring.
- Seen: an empty spectrum that says "no scan yet" hides the chart and the legend, all through that mixture and on into the next.

**3. A shake can leave specks aloft at a rhythm that's far from any that holds them.**

- Input: pour all of "The same weight", and click pixel 109, 10, which reads 58 beats and 1352 volts. Wait 10 seconds, shake, and wait 40.
- Right: an empty trap. README.md says that a kind loses every speck if no beat within 15% would hold it, "whether you jump, drag or shake". The chart holds Cobalt at that strength only above about 160 beats.
- Seen: Cobalt "swings out" with 2 in the trap. After another shake it has 5, and two minutes later it still does.
- This is rare: 2 of 2,800 random rhythms, in tests of the bench. The owner has accepted that the chart leaves out Mathieu's further regions, but README.md gives that exception only for a lone, cold speck.

### For the owner to decide

- **Should a scan say when specks fell before its sweep?** README.md's limit is "a few specks", and it measured up to four. Near an edge it can be far more, and the spectrum still says "finished". Pour "A pinch of amber", click pixel 89, 208 (51 beats and 173 volts), and press Scan after 7 seconds. Cobalt was "held" with 140, and the scan counts 108. In 10,000 scans of the bench, each begun once nothing had fallen for five seconds, 21 lost more than four. One of those was an unknown that lost all 27 of its Ruby, which nothing but the table would tell her.
- **Should the page ask before it drops an unknown that has been scanned?** With its jars empty, a pick from the menu replaces it at once, even a pick of the ticked "An unknown". That's as README.md says, but a scan can take over a minute, and that unknown can't be had again.
- **Should the least sizes hold on a narrow upright phone?** They're promised from 568 pixels wide. At 320 by 568, which is that phone turned upright, all is in view but the smallest button is 21 pixels.

### What else was tried, and held

- On the page: shortcuts while the menu, the help or the question is open, and after the focused button goes off; a drag that the help interrupts; a double click on "Empty the jars"; pictures at 320 by 568, 360 by 740 and 568 by 320; and 200 random steps, through which the table added up.
- In tests of the bench, which aren't committed: Show me finished all of 600 random muddles, within 95 seconds. Both rules for crowds held at 2,800 random rhythms, but for bug 3. No held speck was lost in 1,330 runs of a click, a shake and a tip in quick succession. All of 1,436 scans of part-spilled mixtures were exact, once they'd been held again at their first rhythm.
- The limit under 300 volts is no worse than README.md says: of 2,022 shakes there, one spilled one speck.
- Not tried: a real GPU, a screen reader, the sound, or any browser but Chromium.
