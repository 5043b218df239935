# Reviews

## 2027-01-09, of 6c06509

It found three small bugs. None loses work or shows a wrong figure, and no proved rule was broken.

**Tried in Chromium, on the built page:** the ticket's seven cases, evening during a tug or a drag and against a lock, Undo and Redo in mid-move, replacing a lacing and getting it back, odd addresses, two fingers, five sizes of window, and 2,800 random presses and drags. The lengths always added up to 1,200.

**Tried on the simulation alone:** tens of thousands of random sessions of pulls, locks, knots, letting out and evening, and every run of six moves (pull, tug an end, wiggle, even) on each pattern and foot. Evening never overshot the longer end by more than the 5 mm that count as even. Following the advice on Even came to an end on each of about 47,000 random lacings.

### Bugs, worst first

**1. A third message about the ends covers *Pull both ends* and *Wiggle the foot*.**

- Input: on a fresh page at 1280 by 800, press *Even the ends* three times within five seconds. Then click *Wiggle the foot* and *Pull both ends*.
- Right: both work. README.md says "The message lies over the title, where there are no buttons."
- Seen: the third message hides both buttons and takes the clicks, so nothing happens. With the pointer left there, all three messages were still up eight seconds later.

**2. *Even the ends* stops a tug on the shorter end.**

- Input: on a fresh page, tug the end at L1 and press L four times, letting the shoe settle each time. The ends are 233 and 187 mm. Tug the end at R1, and press E about 150 ms later.
- Right: the tug runs its course, which by itself takes that end to 244 mm. README.md says that evening doesn't "stop a tug or a wiggle that's under way".
- Seen: the end stops at 235 mm. From ends of 200 and 187, left by a light drag, it stops at 201 mm in place of 244. The ends do come out even, so the owner may prefer this to the rule.

**3. Very rarely, the shoe never settles.**

- Input: open `?lacing=L1-L6-R5-R4-L3-L5-R2-L4-R3-R1-R6-L2`. Tug the ends at L1, L2 and L1, lock R1, pull both ends, and tug the end at L1, letting it settle each time. It depends on the frames' timing, and a steady 30, 40, 60 or 120 a second doesn't show it. It shows at 120, if the frames after the lock come at 15 a second. This shows it every time, given to `stet eval site/src/tug.stet`:

      var shoe = Shoe(threaded("L1-L6-R5-R4-L3-L5-R2-L4-R3-R1-R6-L2")); for s in [0, 12, 0] { tug_and_settle(edit shoe, s) }; lock_and_settle(edit shoe, "R1"); tug_both_ends(edit shoe); settle(edit shoe); tug_and_settle(edit shoe, 0); 1

- Right: it settles within seconds, the pull is judged, and the advice turns to "Shake the leg", as it does at the other timings. SPEC.md has the shoe settle, and README.md has it "coming to rest and staying there".
- Seen: with ends of 251 and 228 mm and no lace sliding, it hadn't settled after five minutes' worth of frames. The page went on simulating, a screen reader was told nothing, and the advice stayed at "Keep pulling". Pressing E freed it. No other random session did this.

### For the owner to decide

README.md allows each of these.

- **Should evening always get the ends even?** The ticket says that a press brings the shorter end out to the longer, and that a tighter shoe is fine. On Straight bar, two tugs on the end at R1 and a press leave 354 and 382 mm, though no row is above 20 N. A second press gains nothing. Even two presses of *Pull both ends* there leave a gap that it can't close: 8 mm becomes 7. The message is true each time.
- **Should it pull on an end that's locked?** After pull, pull, wiggle, pull, wiggle, lock R1 and tug the end at L1. A press leaves the ends at 347 and 329 mm, as they were, but takes row 1 from 33 to 43 N. Nothing says that the lock is why.
- **May the message cover buttons on a phone that's scrolled down?** At 390 by 800, with the buttons scrolled to the top, it overlaps all four, including *Even the ends*.
- **Should an end that's been let out always be long enough to tie again?** Pull twice, press L 60 times, tug the span L1 to R2 six times, and untie. *Half knot* and *Bow* are disabled, and the advice says to pull that end out.

## 2027-01-09, a second review, of 8ffca30

It looked where the first didn't, and found four more bugs. None shows a wrong figure or loses anything that Undo can't bring back. No claim was broken, but bug 1 goes against the heading of README.md's rule 9.

**Tried in Chromium, on the built page:** taps as wide as a fingertip, scrolling by touch, phones on their side, some 20 sizes of window, threading by keyboard, drags that end off the picture or with another button down, the address while Undo and Redo are held, evening on a processor slowed six times, dark mode and forced colors. Touch was emulated, and no real phone was used. Through 1,100 random moves of up to four fingers, with keys and turns of the screen, the lengths, gauges, tally, grips and locked-in length agreed in every frame.

**Tried on the simulation alone:** obeying the advice on both ankle fits, including what it says about locks, from 12 starts on each pattern and foot. Also 6,000 random sessions of long drags, locks and changes of foot, which all settled.

### Bugs, worst first

**1. The advice goes round for ever between locking row 4 and opening it.**

- Input: on a fresh page (Criss-cross, Everyday), choose Easy ankle, pull both ends four times and wiggle, letting it settle each time. Then do as it says: lock row 4 by its padlock, let out five times, open the padlock, and so on.
- Right: it leads to a snug shoe, or gives up. README.md says that locking row 4 "suits Criss-cross", and that "On a knotted shoe, the advice can't ask for ever". Rule 9's details leave locks out, but the ticket for the advice (3fbaf78) says "it mustn't lead them in circles".
- Seen: "Row 4 is locked in, and isn't snug. Open a lock to change it." Once it's open, "The toe is snug. Lock row 4 to keep it so." Those two took turns for all eight rounds that were tried, with the rows at 7 11 17 22 20 17 throughout. In the simulation, the same start does it on the other two feet.
- Shorter, on Lattice: open `?lacing=L1-R4-R5-L2-L3-R6-L6-R3-R2-L5-L4-R1&foot=wide_toes&fit=firm_ankle`, pull twice, and keep pressing row 4's padlock.
- The ticket for zones (8aa24fb) asks for each of the two sentences, so the owner may want a say in the cure.

**2. One tap of a finger can both lock an eyelet and thread its empty neighbor, which loosens the whole shoe.**

- Input: on a touch screen of 390 by 800, open `?lacing=L1-R2-L3-R3-L2-R1`, tie a half knot, pull and wiggle. The rows are 13 11 11 1 0 0. Tap L3 on its rim, 5 px below its center, with a touch of radius 12 px (`radiusX` and `radiusY` in DevTools' `Input.dispatchTouchEvent`). L4's center is 28 px below L3's.
- Right: L3 is locked, and nothing else changes. README.md says "Lock a threaded eyelet by tapping it".
- Seen, every time: L4 is threaded, the knot is untied, and every row is at 0 N. The tap is two steps to undo, and the first Undo brings back the tight shoe with L3 locked.
- A touch of radius 1 px does it from 8 px below the center. On the loose shoe, one of radius 16 px does it at the very center.

**3. On a small phone held sideways, the page gets stuck at the shoe.**

- Input: on a touch screen with 800 by 280 left for the page, scroll down and tap *Army*. The page scrolls back to the shoe. Swipe up or down on the bare floor.
- Right: there's a plain way to scroll back to the buttons, since a phone has no keys for Undo, the knot or letting out.
- Seen: the picture fills the screen, and none of 27 swipes across it moved the page. Only a swipe that starts on the *See inside* switch does, and nothing suggests that. At 740 by 304, the picture leaves a strip of 16 px to swipe on.

**4. On a phone 320 px wide, the buttons run off the screen.**

- Input: open the page on a touch screen of 320 by 568.
- Right: it fits, as it does at 344 px. The tests count 320 among the widths that it's made for.
- Seen: the page is 334 px wide and scrolls sideways. The right edges of *Wiggle the foot*, *Even the ends* and *Bow* are cut off.

### For the owner to decide

- **Should a double click on an empty eyelet lock it?** The first click threads it and the second locks it. Threading the next eyelet clears that lock.
- **Should the page work in forced colors,** as in Windows' high contrast? The gauges' bars and snug bands, the straight lace's bars and the color key all vanish there. The figures, the words and the shoe stay.
