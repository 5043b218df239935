# Reviews

## 2027-01-09, of 6c06509

It found three small bugs. None loses work or shows a wrong figure, and no proved rule was broken.

**Tried in Chromium, on the built page:** the ticket's seven cases, evening during a tug or a drag and against a lock, Undo and Redo in mid-move, replacing a lacing and getting it back, odd addresses, two fingers, five sizes of window, and 2,800 random presses and drags. The lengths always added up to 1,200.

**Tried on the simulation alone:** tens of thousands of random sessions of pulls, locks, knots, letting out and evening, and every run of six moves (pull, tug an end, wiggle, even) on each pattern and foot. Evening never overshot the longer end by more than the 5 mm that count as even. Following the advice on Even came to an end on each of about 47,000 random lacings.

### Bugs, worst first

**1. A third message about the ends covers *Pull both ends* and *Wiggle the foot*.**

- Input: on a fresh page at 1280 by 800, press *Even the ends* three times within five seconds. Then click *Wiggle the foot* and *Pull both ends*.
- Right: both work. README.md says "The message lies over the title, where there are no buttons."
- Seen: the third message hides both buttons and takes the clicks, so nothing happens. With the pointer left there, all three messages were still up eight seconds later.

**2. *Even the ends* stops a tug on the shorter end.**

- Input: on a fresh page, tug the end at L1 and press L four times, letting the shoe settle each time. The ends are 233 and 187 mm. Tug the end at R1, and press E about 150 ms later.
- Right: the tug runs its course, which by itself takes that end to 244 mm. README.md says that evening doesn't "stop a tug or a wiggle that's under way".
- Seen: the end stops at 235 mm. From ends of 200 and 187, left by a light drag, it stops at 201 mm in place of 244. The ends do come out even, so the owner may prefer this to the rule.

**3. Very rarely, the shoe never settles.**

- Input: open `?lacing=L1-L6-R5-R4-L3-L5-R2-L4-R3-R1-R6-L2`. Tug the ends at L1, L2 and L1, lock R1, pull both ends, and tug the end at L1, letting it settle each time. It depends on the frames' timing, and a steady 30, 40, 60 or 120 a second doesn't show it. It shows at 120, if the frames after the lock come at 15 a second. This shows it every time, given to `stet eval site/src/tug.stet`:

      var shoe = Shoe(threaded("L1-L6-R5-R4-L3-L5-R2-L4-R3-R1-R6-L2")); for s in [0, 12, 0] { tug_and_settle(edit shoe, s) }; lock_and_settle(edit shoe, "R1"); tug_both_ends(edit shoe); settle(edit shoe); tug_and_settle(edit shoe, 0); 1

- Right: it settles within seconds, the pull is judged, and the advice turns to "Shake the leg", as it does at the other timings. SPEC.md has the shoe settle, and README.md has it "coming to rest and staying there".
- Seen: with ends of 251 and 228 mm and no lace sliding, it hadn't settled after five minutes' worth of frames. The page went on simulating, a screen reader was told nothing, and the advice stayed at "Keep pulling". Pressing E freed it. No other random session did this.

### For the owner to decide

README.md allows each of these.

- **Should evening always get the ends even?** The ticket says that a press brings the shorter end out to the longer, and that a tighter shoe is fine. On Straight bar, two tugs on the end at R1 and a press leave 354 and 382 mm, though no row is above 20 N. A second press gains nothing. Even two presses of *Pull both ends* there leave a gap that it can't close: 8 mm becomes 7. The message is true each time.
- **Should it pull on an end that's locked?** After pull, pull, wiggle, pull, wiggle, lock R1 and tug the end at L1. A press leaves the ends at 347 and 329 mm, as they were, but takes row 1 from 33 to 43 N. Nothing says that the lock is why.
- **May the message cover buttons on a phone that's scrolled down?** At 390 by 800, with the buttons scrolled to the top, it overlaps all four, including *Even the ends*.
- **Should an end that's been let out always be long enough to tie again?** Pull twice, press L 60 times, tug the span L1 to R2 six times, and untie. *Half knot* and *Bow* are disabled, and the advice says to pull that end out.
