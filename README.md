# Dancing Between the Poles

This is an ion trap that runs in a browser, for a chemistry student who wants to see how one works. She pours in a mixture of charged specks, finds a setting that holds one kind and throws out the rest, and empties each kind into its own jar. There are five mixtures to sort, and any number of unknown ones.

The **bench** is all of her equipment: a flask, the trap, a chart and a shelf of jars. In the **trap**, four **poles** squeeze the cloud of specks one way and then the other, faster than they can escape. One such pair of squeezes is a **beat**. A **rhythm** is a number of beats a minute together with a strength in volts. Specks of the wrong mass for their charge swing wider until they stick to a pole, and the rest stay aloft and cool into shells.

The **chart** has a point for every rhythm, with faster ones to the right and stronger ones higher up. Each colored region covers the rhythms that hold one kind. The white **ring** marks the rhythm that's set, and she drags it to choose another. The **legend**, in the chart's corner, forecasts whether each kind is "held", is "loosely held", "swings out" or "drifts out" there. A **table** under the jars adds up the mass and charge, and a line of **advice** says what to try next.

## Sort a first mixture

You need Stet, and a browser that has WebGPU. Run this in the project's folder, and open http://127.0.0.1:8080.

    stet run

The mixture "Three gems" pours itself, so give it 8 seconds. It has 70 Orchid, 90 Jade and 50 Ruby specks. The chart shows the ring's beats and volts as you drag, and it does no harm to be a beat or a few volts off.

1. Drag the ring to 93 beats and 600 volts. Wait 20 seconds while the Jade and the Ruby hit the poles, and then press **Fill** under the Orchid jar.
2. Drag it to 132 beats and 600 volts, and press **Shake the poles** to drop the stuck specks back in. Wait 20 seconds, and fill the Jade jar.
3. Drag it to 186 beats and 600 volts, shake the poles, wait 20 seconds, and fill the Ruby jar.

The table's row for mass follows each step.

| After step | in the trap | on poles | in jars | poured |
|-|-|-|-|-|
| 1 | 0 | 2,760 | 6,720 | 9,480 |
| 2 | 0 | 600 | 8,880 | 9,480 |
| 3 | 0 | 0 | 9,480 | 9,480 |

The jars now read 70/70, 90/90 and 50/50, each 100% pure. Five seconds later the advice is "Every kind is in its own jar, and not a speck was lost."

## The other controls

- The menu above the chart starts another mixture, which waits in the flask until you press **Pour**. Its last item is **An unknown**, a sample of gray specks whose kinds you work out from a scan and the jars' labels.
- The arrow under a jar **tips it back** into the trap, which is the cure for a jar with strays in it.
- **Scan** finds out what's in the trap, and shows it as a **spectrum** with a peak at each kind's mass per charge.
- Pressing on the trap stirs it with a charged **wand**. With a keyboard, Tab to the chart or the trap and use the arrow keys.
- **Show me** sorts one mixture after another while you watch. **Slow** shows each squeeze, and **Steady** draws each speck at the middle of its swing. There's sound too, and **?** lists the keys.

## The rules

### Specks and jars

**Mass and charge in the trap, on the poles and in the jars always equal what was poured.** A speck that's being carried counts as being where it's going. So the table, the legend and a jar's label count it a few seconds before the picture shows it there.

**Filling, shaking or tipping back moves all of one place's specks, and no others.** It does nothing if that place is empty or has specks still on their way to it, or if the jar to fill isn't on the shelf. Time alone never puts a speck in a jar, takes one out, or frees one from a pole.

**A jar's purity comes from its actual contents.** It's the percentage of the jar's specks that are of its own kind, rounded down, so a jar with a stray never reads 100%. An empty jar has no purity. A kind is sorted when its jar has all of that kind and nothing else, and the task is finished when every speck rests in its own jar. A Fill button lights up when its kind is alone in the trap, and a sorted kind's jar glows while its region fades.

**Each number in the legend counts a kind's actual specks in the trap, and agrees with the table.** A kind with none there shows 0, and only an unknown's numbers are ever hidden. If a kind swings out or drifts out and still has specks in the trap, its number is bold, on a solid patch that doesn't blink. The numbers stand in a column that doesn't shift as they change. A screen reader gets "90 in the trap", and isn't told of each change.

**The bench isn't saved.** So while an unfinished mixture has specks in a jar, the page asks before it starts another, and has the browser ask before you leave. Show me never throws away an unfinished mixture. An unknown whose jars are empty is replaced without a question, even after a scan, and a phone that discards the tab loses the sorting without asking.

### The chart

**The chart predicts stability from each kind's charge and mass.** It uses Mathieu's equation, and its stripes are bold where a kind is held and faint where it's loosely held. The specks' motion never consults that prediction: a speck is lost exactly when it touches a pole.

**The forecast is for a lone speck, and a crowd follows it only away from the edges.** The chart has no shaded margins for crowds, but these two rules hold whether you click on a rhythm, drag there over 3 seconds or shake the specks in.

- A kind keeps every speck if it would still be "held" at beats 10% slower and 10% faster.
- A kind loses every speck if no beat within 15% would hold it even loosely.

Nothing is promised in between. Even a drag spills a crowd where the hold is loose, or very near where it swings out. A held kind can also shelter the whole of another: in "Three gems" at 159 beats and 954 volts, Jade "swings out", and all 90 stay aloft.

**There's no need to wait between a click and a shake.** From 300 volts up, a kind with that 10% to spare keeps every speck that's shaken in or tipped back straight after a click, in Slow too. The press is taken at once. If the poles are still following the ring, the specks set off slowly and twice as far apart, and the first arrives as the poles get there. Moving the ring again doesn't add beats to that wait. A speck that hits a pole during a shake's wait is shaken in with the rest, and counts as being in the trap all along.

These rules have three limits.

- At the very edge of the 10% margin and under about 400 volts, a crowd now and then spills a few specks, however long you wait before a shake. That's rare from 300 volts up, and more common below.
- Where the hold is very loose, a shake can catch nothing, though the advice says that it will catch some.
- The chart leaves out the equation's further regions of stability. Each is a sliver under 1% of the beat wide, far to the left of its kind's color. One can hold a cold lone speck, or from about 600 volts up, a few of a crowd. Shake "The same weight" at 57.7 beats and 1352 volts, and a few Cobalt may stay aloft for minutes while the legend says that they swing out. Waiting or shaking again may not get them down, but **one press of the left or right arrow key does,** and so does a drag to 70 beats.

### Scans

**A scan's spectrum comes from actual hits.** Scan, or the C key, takes the ring to 335 beats and 1400 volts and lets the poles get there. Then comes the **sweep**, which slows the beat until the trap is empty. It all takes 75 seconds at most, or longer in Slow, and leaves the ring where it ended. Scan is off while the trap is empty or specks are on their way to it, as they are from the moment that Pour is pressed.

- Each speck that hits a pole during the sweep adds one reading of its mass per charge. Specks leave late, so every reading is divided by the same measured figure. Each of the marks 12, 17, 24, 34 and 48 counts the readings that are nearest to it by ratio. A crowd's peak stands a little below its mark, and a lone speck's a little above.
- A speck that hits before the sweep adds no reading. A scan that runs to its end says "finished", or if any did, something like "finished, but 13 fell before the sweep".
- Pressing Scan again, moving the ring, pouring, shaking, filling, tipping back or Show me stops a scan, and that move still happens. The spectrum then says "stopped early". The wand doesn't stop it, and nor does the key of a button that's off.
- The spectrum stays until the next scan or mixture. It shares the chart's place, and a tab above them switches. A scan brings the spectrum to the front. A new mixture brings the chart back, whoever starts it, and so does a press of Show me when there's no scan to stop.

**If the cloud had been held for five seconds, and the wand isn't used, a whole scan counts each kind exactly.** What the wand knocks out counts where it's read. The limit is a cloud that's still slowly leaking, or that fills a weak hold to the brim, as it may if a kind is less than "held" or the strength is under 250 volts. That can lose specks before the sweep. It's usually four or fewer, but near an edge it can be a whole kind.

### Unknowns

**An unfinished unknown gives away its kinds only by how its specks move, the spectrum, the table and what's in the jars.** Each pick draws two to four of the five kinds, with 10 to 60 specks of each. All five jars are on the shelf, and all five regions are on the chart.

- Its specks have one gray, one size and one note, except while they rest in a jar.
- A jar's label gives how many specks it has, and its purity. No Fill button lights up, and until she finishes, no jar glows and no region fades. Regions that the ring is outside are dimmer, as for any mixture.
- While any of its specks are in the trap, the legend has "?" for all five numbers, and none stands out.
- The advice goes by the ring, the jars, the stage of the scan, whether it missed a speck, and which places are empty. So it can't tell her whether the ring is in the right place.
- Once it's finished, the page names its kinds and counts, and offers another. Show me is off for an unknown, and never starts one.

**The advice speaks of an unknown's peaks only when the latest scan ran to its end, and read every speck that's now outside the jars.** Otherwise it has her pour what's left, gather what's on the poles at 335 beats and 1400 volts, and only then scan. An impure jar comes first, and a pour that's under way counts as done. A speck that the scan missed doesn't matter while it's in a jar, and does again if that's tipped back. She may also sort and finish without any scan.

### The screen

**With Steady on, nothing in the trap flashes.** The poles keep one color, the wand's sparks stand still, and a speck sticks with no flash, circle of light or afterglow, though its note still plays. Steady starts on if the device asks for less motion.

**Everything can be read, reached and pressed in any window of at least 568 by 320.** No text is under 9 pixels, no button is under 24 by 24, and nothing overlaps or is cut off. The page may scroll down, but never sideways. Nothing is promised of narrower windows, or of high-contrast themes.

- An upright window under 900 pixels wide has the bench in a column. Any other that's under 960 wide or 600 high has the trap beside the chart, and scrolls down to the jars. Wherever the window is wider than it's high, the poles and the whole chart or spectrum can be in view together.
- A finger scrolls the page, except on the chart, where it moves the ring. Turning the phone loses nothing.
- With five rows, the legend's first names reach the faint edge of Ruby's region, and a dark halo keeps them readable.

### Liberties

The kinds are made up, and the beat is slow enough to watch. The world is flat, so specks push each other with a force that falls as 1/r. The cooling gas takes a fixed share of their speed in each beat, and not in each second. While anything is aloft, the poles take a few beats to follow the ring, since a sudden change would jolt a held crowd onto them. A stray field, too slight to see, keeps a lone speck from balancing at the very center. A speck that slips out between two poles is drawn onto the nearer one. Between the flask, the trap and the jars, and off the poles, specks are carried along set paths.

## What is proved

These hold after any moves, at any rhythm and with the wand anywhere. The proofs are about the specks and the figures that are worked out from them, and none of them reaches the page.

- No speck is lost or counted twice. The table's figures are the sums over the specks in each place, and they add up to what's gone from the flask.
- Filling, shaking, tipping back and time change a speck's place only as their rule says. The forces take a speck out of the cloud exactly when it touches a pole, and never consult the forecast.
- Purity, a sorted kind and a finished task are as their rule defines them. The checks for which kinds are in a place, and for an impure jar, never miss a stray.
- The legend's numbers count the specks that are aloft or on their way to the trap, agree with the table, and are hidden or marked to stand out exactly when the rules say. Every kind in the trap has a row.
- Show me asks for the next mixture only once the last is finished, and never clears the bench itself. It leaves an unknown alone, and can't ask for one.
- A scan reads each speck that sticks during its sweep, once, and no other. A reading depends on the poles' rhythm alone and never changes, and the five counts add up to the number of readings.
- Left alone, a scan runs until the trap is empty, and then its readings and the specks that fell add up to how many it began with. Tuning, pouring, shaking, filling and tipping back each stop it and keep its readings, and nothing is on its way to the trap while it runs.
- An unknown's speck is gray unless it rests in a jar, no Fill button lights up, and no jar glows until she finishes. Two unfinished unknowns get the same advice if they differ only in which kinds are outside the jars, and their scans both missed one of those specks or both missed none.
- The advice is of peaks only when its rule allows, and is then never to pour, gather or scan. It's to gather or scan only once the flask is empty or pouring, and of those two it's to gather exactly when the poles have specks.

## What is only tested

- **The motion is only tested,** since the proofs count specks and don't follow their paths. So is the fact that each mixture can be finished.
- **Whether the forecast is right is only tested.** It shares a formula with the motion, so each is compared with a separate model of Newton's law. Its edges are within 1% of the model's beat, and paths agree within 2% of the widest swing over three beats. All over the chart, a lone speck stays aloft just where the forecast says, but for a thin strip along each edge.
- **The rules for crowds, and for a shake after a click, are only tested,** with no wand. They're tried at just the margins of 10% and 15%, starting from each mixture's first rhythm, and on generated clicks and drags. The slivers are tested too. The other two limits for crowds, and the one on exact scans, were measured and have no test.
- **A scan's accuracy is only tested,** including how long it takes, which mark is nearest, and that it counts each kind exactly.
- **The rest of the advice is only tested,** including its words, and that a student who follows it can finish an unknown from any of the muddles that the tests generate.
- **The whole page is only tested,** in Chromium. That includes the controls, starting the mixture that Show me asks for, the questions before sorting is lost, the picture, Steady, and that nothing else gives an unknown away. The chart's drawn edges are within 2 pixels of the forecast's, and a press in line with a number on an axis sets it within 1%. The layout is measured in at least 80 windows.

The choice of notes is tested, but no test hears them. No real screen reader was tried, and the patch behind a legend's number was only checked by eye. This command runs the proofs and the tests, which need Chromium and Python.

    stet prove && stet test --scripts

## The code

It's all in site/src, but for test/text_size.py, which measures the text in Chromium.

- ledger.stet has the record of every speck, forecast.stet the prediction, and trap.stet the motion. rhythm.stet has the chart's scales, and the one rhythm that holds every kind.
- mixtures.stet and samples.stet say what's in the flask, and the page gets its unknowns from stockroom.stet. scan.stet has the sweep and its readings, which peaks.stet lays out.
- lab.stet joins those into a bench, and states what always holds of it. Its parts are in lab/: task.stet judges the sorting, disguise.stet hides an unknown's kinds, moves.stet has what the student does, scanning.stet runs a scan, carrying.stet takes specks from place to place, and time.stet steps it all on.
- advice.stet comments on a bench, and demonstrator.stet plays one for Show me.
- session.stet has the page's state, and starts every new mixture. panels/ has the text and controls that lie over the picture. layout.stet and scenery.stet say where things are, and draw/ has the shaders, starting from scene.stet.
- The claims are beside the code that they're about. proofs/lab.stet has the bench's lemmas, and conservation.stet proves that the table and the legend add up the specks themselves.
- The bench's tests are named for the modules that they try, but for crowds.tests and the separate model in newton.tests. Their shared helpers and samples are in benchwork.tests.
- The page's tests share the helpers in watching.tests. app.tests sorts mixtures, hands.tests has the keys and fingers, keeping.tests the ways to lose work, and windows.tests the shapes of window. picture.tests, chart.tests and steady.tests look at what's drawn, and legend.tests, spectrum.tests and unknowns.tests try what they're named for.

Some likenesses are checks, and must stay apart from the code that they check. They include newton.tests, `Onlooker` in advice.tests, both of `census`, the places and scales that the page's tests write out, and spec functions such as `measured` and `has_unread_speck`.

The page uses Stet's look, data table, menu, tabs, dialog, tooltips, shortcuts and icons. It leaves out toasts, since its one line of advice has to stay in view. The legend is a plain list and not a data table, since it has no headings or controls, and presses pass through it to the chart.
