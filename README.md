# Dancing Between the Poles

An ion trap in the browser, drawn by WebGPU. Four poles squeeze charged specks one way and then the other, faster than they can escape. Specks of the wrong weight for their charge go wider until they hit a pole, and the rest cool into shells. The task is to get each kind into its own jar, through five mixtures.

- **Pour** a mixture in, and **drag across the chart** to set the beat and the strength. Each color covers the rhythms that hold that kind.
- When one kind is left, **fill** its jar. Then choose another rhythm, and **shake the poles** to bring the rest back. A jar with strays in it can be **tipped back**.
- **Press on the trap** to stir it with a charged wand.
- **Show me** sorts one mixture after another while you watch. **Slow** shows each squeeze. **Steady** draws each speck at the middle of its swing and stops the flashing, and starts on if your device asks for less motion. There's sound too, and **?** lists the keys.

To run it:

    stet run                 # serves it at http://127.0.0.1:8080
    stet prove && stet test

## Its rules

**Mass and charge in the trap, on the poles and in the jars always equal what was poured.** A speck that's being carried counts as being where it's going.

- Proved, of the ledger: the three places add up to what was poured, for both mass and charge. Pouring adds one speck to the trap. A hit moves just that speck from the trap to the poles. Emptying a place moves all of its specks and no others. None of those changes a speck's kind.
- Only tested: that the ledger's specks are the ones that left the flask, that the specks on the bench are where it says, and that the page shows its figures.

**A jar's purity comes from its actual contents.**

- Proved, of the ledger: purity is the percentage of the jar's specks that are of its own kind, by count and rounded down. An empty jar has none, and a jar with a stray in it never reads 100%.
- Only tested: that each jar shows its own purity and its own specks.

**The chart predicts stability from each kind's charge and mass.** It uses Mathieu's equation, and the specks' motion never consults the prediction.

- Only tested: on a grid over the whole chart, a lone speck of each kind stays aloft just where the forecast says, leaving out a thin strip along each edge. With no drag, the edges match published values at five points.

**The forecast is for a lone speck, and a crowd follows it only away from the edges.** This is only tested. Each test starts with a whole mixture at its first rhythm, has no wand, and counts the specks 40 seconds after the change.

- A kind keeps every speck if it would still be "held" at a beat 10% slower or faster, and you drag straight there over 3 seconds, or shake it in from the poles.
- A kind loses every speck if it would still be lost at a beat 15% slower or faster, whether you jump, drag or shake.
- Those two are tried at just those distances, for each kind of each mixture, at three or four strengths. Nothing is promised in between, and each of the following is tested too.
- A jump can spill a "held" kind, even far from an edge. In "A pinch of amber", a jump to 146 beats and 1032 volts leaves under a quarter of the Cobalt, where a drag keeps all 150.
- Even a drag spills a crowd where the hold is loose, which the chart shows by fading its stripes, or very near where it swings out.
- A held kind can shelter the whole of another. In "Three gems" at 159 beats and 954 volts, Jade "swings out", and all 90 stay aloft.

It's also tested that each mixture can be sorted to the last speck, and that a held mixture of two kinds cools into shells. The page's tests look in the picture for the specks, poles, chart and glassware. Nothing is proved of motion or drawing. The choice of notes is tested, but no test hears them.

## Liberties

The kinds are made up, and the beat is slow enough to watch. The world is flat, so specks push each other with a force that falls as 1/r. The cooling gas takes a fixed share of their speed in each beat, and not in each second. Between the flask, the trap and the jars, and off the poles, specks are carried along set paths. Nothing is saved when the page closes.

## The code

It's all in site/src.

- ledger.stet has the proved rules, forecast.stet the prediction, and trap.stet the motion.
- lab.stet joins those into a bench, which advice.stet comments on and demonstrator.stet plays.
- layout.stet and scenery.stet say where things are, and draw/ has the shaders, starting from scene.stet.
- session.stet has the page's state, and panels/ the text and controls that lie over the picture.

The page uses Stet's look, data table, menu, dialog, tooltips, shortcuts and icons. It leaves out toasts, since its one line of advice has to stay in view, and tabs, since five mixtures fit a phone better in a menu.
