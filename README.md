# Dancing Between the Poles

An ion trap in the browser, drawn by WebGPU. Four poles squeeze charged specks one way and then the other, faster than they can escape. Specks of the wrong weight for their charge go wider until they hit a pole, and the rest cool into shells. The task is to get each kind into its own jar, through five mixtures and any number of unknowns.

- **Pour** a mixture in, and **drag across the chart** to set the beat and the strength. Each color covers the rhythms that hold that kind.
- The chart's **legend** says what the ring should do to each kind, and how many of its specks are in the trap.
- When one kind is left, **fill** its jar. Then choose another rhythm, and **shake the poles** to bring the rest back. A jar with strays in it can be **tipped back**.
- **Scan** to find out what's in the trap. The beat slows until every speck has hit a pole, and each adds its mass per charge to a spectrum.
- **An unknown**, at the end of the menu, is a sample of gray specks. Scan it, work out its kinds from the jars' labels, and sort it.
- **Press on the trap** to stir it with a charged wand. With a keyboard, Tab to the chart or the trap and use the arrow keys.
- **Show me** sorts one mixture after another while you watch. **Slow** shows each squeeze. **Steady** draws each speck at the middle of its swing and stops the flashing, and starts on if your device asks for less motion. There's sound too, and **?** lists the keys.

The bench isn't saved. So while an unfinished mixture has specks in a jar, the page asks before it starts another, and has the browser ask before you leave. An unknown whose jars are empty is replaced without a question, even after a scan. A phone that discards the tab loses the sorting without asking.

To run it:

    stet run                 # serves it at http://127.0.0.1:8080
    stet prove && stet test --scripts

## Its rules

The proofs are about the specks and the figures that are worked out from them. None of them reaches the page, so it's only tested that each button makes its move, and that the words, the picture and the notes follow those figures.

**Mass and charge in the trap, on the poles and in the jars always equal what was poured.** A speck that's being carried counts as being where it's going, so the table and a jar's label count specks as soon as they're sent, a few seconds before the picture shows them there.

- Proved, after any moves, at any rhythm and with the wand anywhere: no speck that has left the flask is lost or counted twice. Each is aloft, being carried or at rest. The figures for the trap, the poles and the jars are the sums over those specks, and they add up to what's gone from the flask, for both mass and charge.
- Proved of the moves: filling, shaking or tipping back moves all of one place's specks and no others. It does nothing if that place is empty, or has specks still on their way to it, or if the jar to fill isn't on the shelf. Time alone never puts a speck in a jar, takes one out, or frees one that's stuck to a pole. The forces take a speck out of the cloud exactly when it touches a pole.
- Proved of the help that she gets: the checks for which kinds are in a place, and for an impure jar, never miss a stray. The advice and the glowing Fill button go by those checks, but what the advice then says is only tested. Show me never throws away the specks of an unfinished mixture.
- Those proofs count specks, and don't follow their paths. Only tested: that specks do pour and arrive, where the poles are, that a speck sticks to the pole that it touches, and that specks stay in the chamber or have their own slots in a jar.

**Each number in the legend is a count of actual specks, and agrees with the table.** A speck counts from the moment that it's sent to the trap, until it sticks to a pole or is sent to a jar. A kind with none there shows 0.

- If a kind "swings out" or "drifts out" and still has specks in the trap, its number is bold and on a solid patch, which doesn't blink.
- The numbers stand in a column, and nothing shifts as they change. A screen reader gets "90 in the trap", and isn't told of each change.
- The one exception is an unknown that has specks in the trap, as its rule below says.
- Proved: each number is how many specks of that kind are aloft or on their way to the trap. Multiplied by each kind's mass or charge, the numbers add up to the table's figure for the trap. Every kind in the trap has a row, and only an unknown's numbers are ever hidden. In a known mixture, a number is marked to stand out exactly when it's above 0 and the forecast says "swings out" or "drifts out".
- Only tested: that the page shows those numbers and marks, keeps them in place, and gives a screen reader those words outside any live region. No real screen reader was tried, and the patch's look was only checked in pictures.

**A jar's purity comes from its actual contents.**

- Proved: purity is the percentage of the jar's specks that are of its own kind, by count and rounded down. An empty jar has none, and a jar with a stray in it never reads 100%.
- Only tested: that each jar shows its own purity and its own specks.

**The task is done when each kind is in its own jar.**

- Proved: a kind counts as sorted exactly when its jar has all of that kind that the mixture had, and nothing else. A mixture counts as finished exactly when every speck is at rest in its own jar, and each jar then has its full count and reads 100%.
- Only tested: that each mixture can be finished, and that the glow, the rosette and the advice follow.

**The chart predicts stability from each kind's charge and mass.** It uses Mathieu's equation, and leaves out that equation's further regions of stability. It's proved that the specks' motion never consults that prediction. Whether the prediction is right is only tested.

- The forecast and the motion share one formula for the poles' force, so each is compared with a separate model of Newton's law. The forecast's edges are within 1% of the model's beat, for each kind at 11 strengths. Paths agree within 2% of the widest swing over three beats, for a lone speck and for five together, with the wand and without. With no drag, the edges also match published values at five points.
- On a grid over the whole chart, a lone speck of each kind stays aloft just where the forecast says, leaving out a thin strip along each edge. One that has cooled for a minute still leaves soon. But a cold speck can stay in one of those further regions, in a sliver under 1% of the beat wide, as Jade does at 72.5 beats and 1500 volts.
- Along eight rows of the wide layout's picture, each kind's edges are within 2 pixels of the forecast's, and its stripes are bold where it's "held" and faint where it's "loosely held". Along one, the legend changes at the edges that are drawn. A press in line with a number on an axis sets that number within 1%, on a phone too.

**The forecast is for a lone speck, and a crowd follows it only away from the edges.** The chart is drawn for a lone speck too, with no shaded margins for crowds. How a crowd behaves is only tested. The tests have no wand. Those of the first two rules below start with a whole mixture at its first rhythm, and count the specks 40 seconds after the change.

- A kind keeps every speck if it would still be "held" at beats 10% slower and 10% faster, whether you jump there, drag there over 3 seconds, or shake it in from the poles.
- A kind loses every speck if no beat within 15% would hold it even loosely, whether you jump, drag or shake, except in the slivers that are described below.
- Those two are tried at just those distances, for each kind of each mixture, at three or four strengths. The first is also tried on generated runs of jumps and quick drags that stay that far inside. Nothing is promised in between, and each of the following is tested too.
- Even a drag spills a crowd where the hold is loose, which the chart shows by fading its stripes, or very near where it swings out.
- A held kind can shelter the whole of another. In "Three gems" at 159 beats and 954 volts, Jade "swings out", and all 90 stay aloft.

The first rule has a limit, which was measured and has no test. At that very margin and under about 400 volts, a crowd now and then spills a few specks, however long you wait before a shake. From 300 volts up, about one shake in a thousand did, and just under 300, a few in a hundred. Where the hold is very loose, a shake can catch nothing, though the advice says that it will catch some.

The second rule has a limit too. The further regions of stability that the forecast leaves out can hold a few of a crowd, as they can a lone speck. Each is a sliver under 1% of the beat wide, far to the left of its kind's color, and the chart doesn't show it. Shake "The same weight" at 57.7 beats and 1352 volts, and a few Cobalt may stay aloft for minutes. The legend says that they swing out, counts them and makes the number stand out.

**To get such specks down, move the ring left or right.** Waiting or shaking again may not do it. One press of an arrow key is enough, and so is a drag to 70 beats in that example. That's tested at three such rhythms, where the trap is empty 10 seconds after the key. How often it happens was only measured: of 39,783 shakes at closely spaced beats and eight strengths, 43 left from one to eight specks, all of them at 600 volts or more.

**There's no need to wait between a click and a shake.** A kind that's held with 10% of the beat to spare keeps every speck that's shaken in or tipped back straight after a click, in "Slow" too. This is only tested, on generated clicks at that margin, from 300 volts up.

- The press is taken at once, and the table changes. If the poles are still following the ring, the specks set off slowly and twice as far apart, and the first arrives as the poles get there. Moving the ring again doesn't add beats to that wait.
- A shake lasts through the wait. A speck that hits a pole meanwhile is shaken in with the rest, and counts as being in the trap all along.

**A scan's spectrum comes from actual hits.** Scan, or the C key, takes the ring to 335 beats and 1400 volts, lets the poles get there, and then slows the beat until the trap is empty. That takes 75 seconds at most, or longer in "Slow", and leaves the ring where it ended. Scan is off while the trap is empty, or specks are on their way to it, as they are from the moment that Pour is pressed.

- Each speck that hits a pole during the sweep adds one reading, a mass per charge. Specks leave late, so every reading is divided by the same measured figure. Each of the marks 12, 17, 24, 34 and 48 counts the readings that are nearest to it by ratio. A crowd's peak stands a little below its mark, and a lone speck's a little above.
- A speck that hits between the press and the sweep adds no reading. A scan that runs to its end says how many did, as in "finished, but 13 fell before the sweep", and with none it says "finished".
- Scan again, moving the ring, pouring, shaking, filling, tipping back or Show me stops it, and that move still happens. The spectrum then says "stopped early". The wand doesn't stop it, and nor does the key of a button that's off.
- The spectrum stays until the next scan or mixture. It shares the chart's place, and a tab above them switches. A scan brings the spectrum to the front. A new mixture brings the chart back, whoever starts it, and so does a press of Show me when there's no scan to stop.
- Proved: the spectrum gains one reading for each speck that sticks to a pole during the sweep, and none at any other time. That reading depends on the poles' rhythm alone, and earlier ones don't change. The five counts add up to the number of readings. Left alone, a scan runs for as long as the trap has specks, and no longer. Tuning, pouring, shaking, filling and tipping back each stop it and keep its readings, and nothing is on its way to the trap while it runs.
- Proved: when a scan has run to its end, its readings and its count of the specks that fell add up to how many were in the trap when it was started.
- Only tested: that the sweep begins and empties the trap in that time, that a reading is near the speck's true mass per charge, which mark is nearest, the peaks in the picture, and the page's button, key and words, including the number that fell.

**If the cloud had been held for five seconds, and the wand isn't used, a whole scan counts each kind exactly.** This is only tested, on each mixture, on generated parts of them that were held at other rhythms, and on generated unknowns. What the wand knocks out counts where it's read.

That rule has a limit, which was measured and has no test. A cloud that's still slowly leaking, or that fills a weak hold to the brim, can lose specks as the poles make for 335 beats. Those hit before the sweep, so they aren't read, and the spectrum says how many fell. In 8,000 scans, many from rhythms that barely held the cloud, about one in 80 lost up to four specks that way. All of those began with a kind that was less than "held", or under 250 volts. No speck was read at the wrong mark. Near an edge it can be far more: in another 10,000 scans, 21 lost more than four, and one lost a whole kind.

**An unfinished unknown gives away its kinds only by how its specks move, the spectrum, the table and what's in the jars.** Each pick draws two to four of the five kinds, with 10 to 60 specks of each. All five jars are on the shelf, and all five regions on the chart.

- Its specks have one gray, one size and one note. While they rest in a jar, they have their kind's.
- A jar's label gives how many specks it has and its purity. No Fill button lights up, and until she finishes no jar glows and no region fades. Regions that the ring is outside are dimmer, as for any mixture.
- While any of its specks are in the trap, the legend has "?" for all five numbers, and none stands out. Counts would name its kinds as soon as it was poured. With the trap empty they're all 0, which the table shows anyway.
- The advice goes by the ring, the jars, the stage of the scan, whether it missed a speck, and which places are empty. So it can't tell her whether the ring is in the right place.
- It's finished when every speck rests in its own jar. The page then names its kinds and counts, and offers another. Show me is off for an unknown, and never starts one.
- Proved: the rules above for mass and charge, purity and finishing hold for unknowns and during scans, and no speck goes to a jar that isn't on the shelf. Show me leaves an unknown alone, and never starts one.
- Proved of what's hidden: a speck is gray unless it rests in a jar, no Fill button lights up, and no jar glows until she finishes. The legend gets no number but 0, and none stands out. Two unfinished unknowns get the same advice if they differ only in which kinds are outside the jars, and their scans both missed one of those specks or both missed none.
- Only tested: that nothing else in the picture, the notes or the labels gives a kind away.

**The advice speaks of an unknown's peaks only when the latest scan ran to its end, and read every speck that's now outside the jars.** Otherwise it has her pour what's left, gather what's on the poles at 335 beats and 1400 volts, and only then scan. An impure jar comes first. She may also sort and finish without any scan.

- It goes speck by speck. One that the scan missed doesn't matter while it's in a jar, and does again if that's tipped back. A pour that's under way counts as done.
- Proved: a scan counts a speck as read exactly when it stuck to a pole during that sweep. The advice is of peaks only after a whole scan, with the flask empty and every speck in the trap or on the poles read, and in that state she's never told to pour, gather or scan. She's told to gather or scan only once the flask is empty or pouring, and of those two it's to gather exactly when the poles have specks.
- Only tested: that one of those pieces of advice is always given, that an impure jar comes first, and the words. It's also only tested that a student who follows the advice can finish, from the flask or from a generated muddle, and that the rhythm for gathering keeps all of the largest unknowns.

**With Steady on, nothing in the trap flashes.** The poles keep one color, the wand's sparks stand still, and a speck sticks with no flash, ring or afterglow. Steady doesn't change the sound, so its note still plays. The look is only tested, in pictures of a held cloud, a spill and the wand, and on what's drawn of each stuck speck after generated moves.

**Everything can be read, reached and pressed in any window of at least 568 by 320.** No text is under 9 pixels, no button is under 24 by 24, and nothing overlaps or is cut off. The page may scroll down, but never sideways. Nothing is promised of narrower windows, or of high-contrast themes.

- An upright window under 900 pixels wide has the bench in a column. Any other that's under 960 wide or 600 high, such as a sideways phone's, has the trap beside the chart, and scrolls down to the jars. Wherever the window is wider than it's high, the poles and the whole chart or spectrum can be in view together.
- A finger scrolls the page, except on the chart, where it moves the ring. Turning the phone loses nothing.
- The legend lies over the chart's lower right corner. With five rows, its first names reach the faint edge of Ruby's region, and a dark halo keeps them readable.
- This is only tested, in Chromium. The sizes and the room are measured in at least 80 windows, with five jars and the chart, and again with three jars and the spectrum, and for the words of a scan that lost specks. An unknown's stages, and the legend's widest numbers, are measured in seven. That the labels, the ring and the wand line up with the picture is tried in a few, and after a scroll.

It's also tested that a held mixture of two kinds cools into shells. The page's tests look in the picture for the specks, poles, chart and glassware. Nothing is proved of the forces or the drawing. The questions before sorting is lost, and the keyboard and touch, are only tested. The choice of notes is tested, but no test hears them.

## Liberties

The kinds are made up, and the beat is slow enough to watch. The world is flat, so specks push each other with a force that falls as 1/r. The cooling gas takes a fixed share of their speed in each beat, and not in each second. While anything is aloft, the poles take a few beats to follow the ring, since a sudden change would jolt a held crowd onto them. A stray field, too slight to see, keeps a lone speck from balancing at the very center. A speck that slips out between two poles is drawn onto the nearer one. Between the flask, the trap and the jars, and off the poles, specks are carried along set paths.

## The code

It's all in site/src, but for test/text_size.py, which measures the text with Python and Chromium.

- ledger.stet has the record of every speck, forecast.stet the prediction, and trap.stet the motion.
- mixtures.stet and samples.stet say what's in the flask, and the page gets its unknowns from stockroom.stet. scan.stet has the sweep and its readings, which peaks.stet lays out.
- lab.stet joins those into a bench, which advice.stet comments on and demonstrator.stet plays for Show me.
- The claims are beside the code that they're about, and conservation.stet draws them together. newton.tests has the separate model, crowds.tests the crowds, and chart.tests measures the picture. hands.tests has the keys and fingers, keeping.tests the ways to lose work, and windows.tests the shapes of window. legend.tests, spectrum.tests and unknowns.tests try the legend's numbers, scans and unknowns on the page.
- layout.stet and scenery.stet say where things are, and draw/ has the shaders, starting from scene.stet.
- session.stet has the page's state, and panels/ the text and controls that lie over the picture.

The page uses Stet's look, data table, menu, tabs, dialog, tooltips, shortcuts and icons. It leaves out toasts, since its one line of advice has to stay in view. The legend is a plain list and not a data table, since it has no headings or controls, and presses pass through it to the chart.
