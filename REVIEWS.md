# Reviews

## 2027-01-08, at 509d1e8

Three bugs, none of which loses sorting or breaks a proved rule. Each was seen on the page, in Chromium at 960 by 600 and 10 frames a second. Pixels are counted from the chart's top left corner.

### Bugs

**1. After a scan that missed a kind, the advice sends her after peaks that aren't there.**

- Input: an unknown of 27 Ruby and 12 Orchid. Pour it all, click 72 beats and 300 volts, and wait 15 seconds, so that the Ruby is on the poles. From here, do as the advice says. It asks for a scan, which reads 0, 0, 0, 0 and 12. Hold Orchid, shake, and fill its jar.
- Right: the advice has her scan the specks that were never read, as it does if all of them fall before the first scan. README.md says that a student who follows the advice can finish.
- Seen: with the only peak in its jar, it says "Match each peak to a jar's mass ÷ charge". After a move of the ring it asks for "one of the peaks that you have left to sort", and after a shake at 335 beats and 1400 volts it says "Keep just one of your peaks held". It never asks for another scan.
- It does the same with no peaks at all. Pour an unknown, click 60 beats and 1400 volts, and press C 0.3 seconds later. The spectrum says "finished" over five zeros, and the advice says to match each peak.

**2. The spectrum stays in front when Show me starts a new mixture.**

- Input: let "Three gems" pour, press Scan, and 2 seconds later press Show me. Wait 40 seconds, until it starts "The same weight".
- Right: the chart comes back. README.md says "A new mixture brings the chart back", and the chart is where Show me moves the ring.
- Seen: an empty spectrum that says "no scan yet" hides the chart and the legend, all through that mixture and on into the next.

**3. A shake can leave specks aloft at a rhythm that's far from any that holds them.**

- Input: pour all of "The same weight", and click pixel 109, 10, which reads 58 beats and 1352 volts. Wait 10 seconds, shake, and wait 40.
- Right: an empty trap. README.md says that a kind loses every speck if no beat within 15% would hold it, "whether you jump, drag or shake". The chart holds Cobalt at that strength only above about 160 beats.
- Seen: Cobalt "swings out" with 2 in the trap. After another shake it has 5, and two minutes later it still does.
- This is rare: 2 of 2,800 random rhythms, in tests of the bench. The owner has accepted that the chart leaves out Mathieu's further regions, but README.md gives that exception only for a lone, cold speck.

### For the owner to decide

- **Should a scan say when specks fell before its sweep?** README.md's limit is "a few specks", and it measured up to four. Near an edge it can be far more, and the spectrum still says "finished". Pour "A pinch of amber", click pixel 89, 208 (51 beats and 173 volts), and press Scan after 7 seconds. Cobalt was "held" with 140, and the scan counts 108. In 10,000 scans of the bench, each begun once nothing had fallen for five seconds, 21 lost more than four. One of those was an unknown that lost all 27 of its Ruby, which nothing but the table would tell her.
- **Should the page ask before it drops an unknown that has been scanned?** With its jars empty, a pick from the menu replaces it at once, even a pick of the ticked "An unknown". That's as README.md says, but a scan can take over a minute, and that unknown can't be had again.
- **Should the least sizes hold on a narrow upright phone?** They're promised from 568 pixels wide. At 320 by 568, which is that phone turned upright, all is in view but the smallest button is 21 pixels.

### What else was tried, and held

- On the page: shortcuts while the menu, the help or the question is open, and after the focused button goes off; a drag that the help interrupts; a double click on "Empty the jars"; pictures at 320 by 568, 360 by 740 and 568 by 320; and 200 random steps, through which the table added up.
- In tests of the bench, which aren't committed: Show me finished all of 600 random muddles, within 95 seconds. Both rules for crowds held at 2,800 random rhythms, but for bug 3. No held speck was lost in 1,330 runs of a click, a shake and a tip in quick succession. All of 1,436 scans of part-spilled mixtures were exact, once they'd been held again at their first rhythm.
- The limit under 300 volts is no worse than README.md says: of 2,022 shakes there, one spilled one speck.
- Not tried: a real GPU, a screen reader, the sound, or any browser but Chromium.

## 2027-01-08, second review, at 11580b8

Two bugs, neither of which loses sorting or breaks a proved rule. The code hasn't changed since the review above, so its three still stand. This one looked at the built site in real time, at faster frame rates, and at the wand, the sound, Steady and the ticket's cases. Each bug was seen on the page, in Chromium at 960 by 600.

### Bugs

**1. The ticket's case 3 fails more often than not, since the shake spills some of the Jade.**

- Input: pick "Three gems", press Pour, and wait 8 seconds. Click 104 beats and 278 volts, which is pixel 207, 162 of the chart. Wait 25 seconds, shake the poles, and wait 30.
- Right: the legend reads 0, 90 and 0, as TICKET.md says. Case 4 then needs all 90 to fill the jar and tip it back.
- Seen, in a page test at 10 frames a second: Jade is "held" with 88, the advice says to fill its jar, and the jar then reads "88/90". The legend's count is true, and the two specks are on the poles.
- It turns on the moment of the shake. On the built site in real time, with the ticket's wait of 20 seconds, six tries ended with 89, 90, 89, 89, 90 and 88. In 1,000 runs of the bench, with waits of 20 to 23 seconds and 10 to 144 frames a second, 630 lost from 1 to 8 Jade. legend.tests tries one moment, at which none is lost.
- README.md promises a crowd nothing at this rhythm, which is within 10% of "loosely held". The ticket does promise it, but also says that the motion doesn't change, so the owner may have to choose between the two.

**2. If part of an unknown is scanned, the advice drops the scan that it promised for the rest.**

- Input: an unknown of 10 Ruby, 60 Jade and 60 Orchid. Press Pour, and Stop pouring 0.7 seconds later. Wait 7 seconds, and scan, which reads 0, 0, 2, 0 and 3. The advice says "Pour them all in, and a scan will tell you what they are". Press Pour.
- Right: the advice has her scan the whole sample, since 125 of its 130 specks were never read.
- Seen: during the pour it says to let the cloud settle and then scan it, but the ring is where the scan left it, and every speck hits a pole. It then says "Match each peak to a jar's mass ÷ charge", over a spectrum of five specks that has no Ruby.
- This is close to bug 1 of the review above, but here nothing was on the poles when the scan began, so a fix for that one could miss it.

### For the owner to decide

- **Should Steady also stop the flash where a speck hits a pole?** README.md says that it "stops the flashing", and it starts on for those who ask for less motion. It stops only the poles' alternating colors. Turn it on with "Three gems" poured, and click 40 beats and 1400 volts. Over a hundred rings flash within a second, and light two poles' faces nearly white.
- **Should the advice promise a catch where the hold is very loose?** With all of "The whole rainbow" on the poles, at 38 beats and 126 volts, it says "this rhythm will catch some of what falls". Five shakes left 0, 8, 2, 7 and 3 of the 60 Orchid aloft, and it never suggested a firmer hold. At 1,500 random rhythms where it says that, 22 first shakes caught nothing, and a later shake always caught a few.
- **Should the page suit high-contrast themes?** With Chromium's dark forced colors, the chosen tab's name is pale gold on cyan, and can hardly be read. The rest is legible.

### What else was tried, and held

- On the built site, with drawing turned off but for pictures: the notes that are played, and that an unknown's specks have just one on the poles; the order of Tab; shortcuts with Ctrl, Alt and Meta; a right click during a drag; a pinch, and turns of eight phones and tablets; a lost GPU; and leaving the page and coming back. Six minutes of Show me with the sound on went through all five mixtures, with no growth in the script's memory.
- In 16 windows, nothing overlaps once the rainbow or an unknown is finished. On a sideways phone "Empty the jars" opens under the menu's "An unknown", but a double click or tap there doesn't accept it.
- In runs of the bench at 30 to 144 frames a second, which aren't committed: the ticket's cases 2, 5 and 6 held in all of 120 runs. Show me finished all of 400 mixtures, most of them first muddled by random moves, the wand and scans. With 10% of the beat to spare, a kind lost nothing in 1,000 pours, 200 holds of over five minutes, or 1,000 brief touches of the wand, as a scrolling finger gives.
- Scans were exact, and took under 70 seconds, for 3,682 clouds of a dozen specks or fewer. They were also exact for 400 unknowns with 10 or 60 of each kind, and for 1,000 with the wand held still in the trap for up to 3 seconds. Of 600 scans from a rhythm that held one kind with 10% to spare, 9 missed up to three of another kind, which is within README.md's limit.
- Not tried: a real GPU, a real screen reader, hearing the sound, or any browser but Chromium.
