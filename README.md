# Tug the Shoelaces

Lace a floppy shoe any way you like, then pull one strand and watch the slack work its way from eyelet to eyelet. Can you get all six rows snug?

- **Pull** by dragging a loose end or any span. Two fingers can pull two strands. The color of a strand shows its tension, and an eyelet lights up while lace slides through it.
- **Wiggle** by shaking the leg, and the slack creeps around until the shoe settles.
- **Lock** a threaded eyelet by tapping it or its name, or a whole row by its padlock. No lace passes a lock, so the toe can stay roomy while the ankle is firm.
- **Let out a little** to give 5 mm of each end back through the knot, without untying it.
- **Even the ends** to draw the shorter one out to the length of the longer.
- **Lace it** in one of six patterns, or press *Thread your own* and pick eyelets in any order.
- **Read** the lace laid out straight below the shoe. Point at a strand to see the forces at its eyelets, or press it there to tug it, which works from the keyboard too.

It's a page of HTML and SVG, written in Stet. Stet's pages are experimental, and this one has been tried only in Chromium.

    stet run --watch    # serves it at http://127.0.0.1:8080
    stet test           # runs the tests
    stet prove          # proves the claims
    stet release        # writes the site to site/dist

## Limits

- **A reload keeps only what the address keeps:** the lacing, the foot's shape and the fit. The tightness, the knot, the locks, the advice's count of tries and the steps to undo or redo are lost.
- **Undo goes back 100 steps.** A pattern replaces a lacing of your own without asking, and only Undo brings it back.
- **The keyboard has no gentle pull.** A drag can be as light as you like, but a key or a button always gives the same firm tug, except in evening the ends.
- **A double click on an empty eyelet threads it, and then locks it.** Each click is its own step to undo.
- **The buttons run off the edge of a phone 320 px wide,** so the page scrolls sideways there.
- **Forced colors hide the bars and the color key,** as in Windows' high contrast. The figures, the words and the shoe stay.
- **A message may cover buttons on a phone that's scrolled down,** since it stays at the top of the window.
- **A phone leaves out a force** on the straight lace where it would run into its neighbor. Tap that strand on the shoe, away from its eyelets, to read it.

## Fits, locks and letting out

A row is snug when it squeezes the foot within its fit's limits, which are included:

| Fit | Rows 1, 2 | Rows 3, 4 | Rows 5, 6 |
|-|-|-|-|
| Even | 8–25 N | 8–25 N | 8–25 N |
| Firm ankle | 26–50 N | 8–40 N | 8–20 N |
| Easy ankle | 2–12 N | 4–20 N | 12–25 N |

- **A fit** changes only how the rows are judged. An address that names none, or an unknown one, means Even.
- **The lace between two locks keeps its length,** through any pull, wiggle, untying or letting out. With two or more, the page shows how much lies between the first and the last.
- **Only a tap locks an eyelet,** and not a drag that starts or ends there. Locking doesn't end a drag. Rethreading and *Loosen it all* clear the locks.
- **A tap does one thing,** and is at most one step to undo. One that locks or unlocks an eyelet, or wiggles the leg, threads none.
- **A row is locked in** if it's laced, and each of its threaded eyelets is locked or lies between two locks.
- **Letting out** undoes a bow, and leaves friction to decide what slides. An end keeps the 20 mm that a knot needs, and a few more for its stretch while the knot is tight. Near that, it gives only the whole millimeters that it can spare.
- **An end that's been let out may need pulling out before it can be tied again,** since later moves can draw it further in.
- **Each lock, padlock, letting out and change of fit** is one step to undo. Letting out is none if it has nothing to give and no bow to undo.

## Evening the ends

The ends are even when their lengths, as shown over the straight lace, differ by 5 mm or less. *Even the ends*, or E, needs a knot.

- **A press draws the shorter end out** to the length of the longer, which may tighten the shoe. The pulling is over within six seconds.
- **It may leave the ends apart, and tighten the shoe against a lock.** It pulls no harder than any other hand, and opens no lock. So a tight shoe, a lock or a lacing with little slack can stop it, and it then lets go after five seconds. The knot holds the longer end meanwhile, even if that had been let out.
- **Once the shoe has settled, a message says how the ends stand:** "The ends are even." or, say, "The ends are 14 mm apart." Until then, a second press does nothing.
- **If they're even already, it only says so.** A bow stays tied, and there's no step to undo. If the shoe is still moving, that message waits too, and goes by the ends as they come to rest.
- **Otherwise it undoes a bow, and is one step to undo.** It isn't a try, and it restarts the advice's count and best.
- **Undo, Redo or any other step to undo cuts it short,** with no message. A key that has nothing to do, such as Redo's with nothing to redo, doesn't.
- **It doesn't take an end from a pointer** that's holding it, or stop a wiggle.
- **It takes over from a tug that's under way on the shorter end,** so that end may come out less far than the tug would have drawn it. Any other tug runs its course.
- **Only the latest message shows,** whether it's this one or *Copy link*'s. It lies over the title, where there are no buttons. Dismissing it shows the one before, if that hasn't timed out.

## Where the brief was silent

- **Threading isn't pulling.** Each change of the threading, and *Loosen it all*, takes the lace out and lays it in again loosely, with even ends. *Undo* (Ctrl+Z) brings back an earlier shoe, and *Redo* (Ctrl+Shift+Z) takes back the latest Undo, until a new move is made. None of these goes through the friction rule, and each lets go of whatever is being dragged.
- **A half knot holds the ends,** since one pointer can't hold both. It lets them be drawn out and keeps what's drawn. A shoe gets one when its last eyelet is threaded, if the ends are long enough. A bow holds in the same way, and pulling an end undoes it.
- **Two untied ends on one side** are folded, one up the floor and one down it. So is any end that's too long to wind down a phone's floor. That's only how they're drawn.
- **A shoe that's left alone settles within 15 seconds.** One that's still moving after ten is *overdue*: it's stepped six times as fast, and its leather feels the tensions without their rounding, which stops any tremble. The lace slides by the same rule.
- **No strand gets shorter than 15 mm,** so an end jams at its aglet and can't be pulled out.
- **Friction** follows the capstan equation, but the numbers were chosen to feel right, and weren't measured from a shoe. Strands don't rub where they cross.
- **A row is laced** if either of its eyelets is threaded. The advice goes by those rows, and the gauges and the tally by all six.
- **The address** follows the lacing, the foot's shape and the fit. Back doesn't undo a change to them.
- **A swipe on the picture never scrolls,** so the picture leaves at least 44 px of the window's height to swipe on, in windows from 260 px high.
- **Of two fingers on one strand,** the first keeps it. On the leg, the second takes over.

## The advice

Once the ends are knotted, it asks you to pull, shake or let out, for the sake of the laced rows that aren't locked in. If that's getting nowhere, it gives up. Once those rows are snug, it names the locked-in row that's furthest from snug, or else the rows that aren't laced.

- **It never asks for a pull while any row pinches,** even one that's locked in. That rule is older than the locks, and outranks going by the other rows alone. Where they need a pull, it asks you to open a lock first.
- **In place of letting out,** it asks for a shake if both ends pull under 1 N, or neither has any to give. That shake is a try, and letting out isn't.
- **On Firm ankle and Easy ankle,** a fully threaded shoe that has no lock and isn't yet snug is told to get the toe snug, and then to lock row 4. That suits Criss-cross, and won't suit every lacing.
- **It asks for that lock only if every row that it would lock in is snug.** Otherwise it names a row, as in "Get row 4 snug before you lock the toe in." That's whichever of those rows is furthest from snug, and of equals the one nearest the toe. It doesn't say how.
- **An untied end that's too short to tie** may be held by a lock, so on a shoe with locks the advice says to open any that holds it.
- **A try** is a pull of one end or both, or a wiggle, that the advice asked for. It's judged once the shoe settles, and tries made before then count as one, the last. Undo and Redo drop a try that's still to be judged.
- **A drag counts only if it's firm:** it has to take an end 40 mm further from the knot, the leg 20 mm to one side, or a span 20 mm in any direction. For scale, the rows are 23 mm apart. A tap on the leg counts as a wiggle.
- **After a pull that changed no row by more than 1 N,** it asks for a shake in place of a pull, until the next try.
- **After five tries in a row that don't beat the best tally,** it gives up, and names the laced row that's furthest from snug and isn't locked in. Of equals, that's the one nearest the toe.
- **A new best tally** restarts the count, whatever brought it about. A tug on a span, evening the ends, *Loosen it all*, or a change of knot, foot, fit, lock or lacing restarts the best too. Undoing a bow, by a pull or by letting out, is a change of knot. Undo and Redo bring the count and the best back with the shoe.

On Even, following it makes five of the patterns snug within six moves, on every foot. On Lattice it gives up within 20, and it does on many lacings of your own.

**It doesn't find the right span to tug,** or know whether there is one. Tugging the right strands makes Lattice snug on every foot, in 7 to 15 moves, but the advice doesn't say which.

## The rules, and how they're checked

The page moves the shoe in *steps*, 240 to a second unless it's overdue. These rules are proved for every input, apart from any part that's called only tested:

1. **The spans and loose ends always add up to the same whole number:** 120,000 hundredths of a millimeter. None is shorter than 15 mm. The lengths rounded to whole millimeters add up to 1,200, and each is within 1 mm of the truth.
2. **The lace slides through an eyelet only when the difference in tension beats the friction there.** It goes toward the tighter side, and it does slide then, unless the eyelet is locked or the slacker strand is down to its last 15 mm or so. That holds at every step, and no pull, drag, knot, wiggle, lock, letting out, evening or change of foot or fit moves the lace in any other way.
3. **Pulling never changes the order of the threading.** Nor does a knot, a wiggle, a lock, letting out, evening the ends, a change of foot or fit, or *Loosen it all*. That's proved of the functions that the buttons, shortcuts and drags call. Threading adds just the eyelet that was picked, *Back one* takes out just the last, and no eyelet is threaded twice.
4. **The tensions, turns and grips given to the page are those that decided the latest step.** An eyelet counts as sliding exactly when lace passed it in that step, and as locked exactly when it was. If it's neither, it holds exactly when the difference was no more than its grip. Otherwise it jams.
5. **The shoe doesn't stop early.** It never counts as settled while a strand or the leg is held, lace is sliding, an eyelet is moving by half a millimeter a second, or a wiggle is still going on. Any change to it wakes it. That it does settle, within 15 seconds of being left alone, is only tested.
6. **At the same tension, a sharper turn grips more.**
7. **A row is loose below its fit's limits, pinching above them, and otherwise snug,** by its reading in whole newtons. The gauges' words and the tally follow that. The foot says "just right" exactly when all six are snug, unless it's wiggling, or has a bow and says "Perfect". Any part or row that it complains of has that fault, and it never calls one part both pinching and loose: it names the two rows instead.
8. **The advice calls a shoe snug** exactly when it's snug, laced, knotted and not wiggling. The rest is about a knotted shoe that isn't wiggling, where an *open* row is one that's laced and isn't locked in.
   - It asks for a pull only if an open row is loose and no row at all pinches, and for a shake only if an open row isn't snug.
   - It says "Too tight" only if an open row pinches, an end pulls 1 N or more, and an end has some to give.
   - It blames a lock whenever the only laced rows at fault are locked in, and otherwise only if one of those pinches. It blames the rows that aren't laced exactly when the laced ones are snug and another isn't.
   - On the two ankle fits, a fully threaded shoe with no lock is never asked for a move. It's told about the toe exactly when an open row isn't snug, and to get the toe snug first if row 5 or 6 is at fault.
   - If rows 5 and 6 are snug, it says instead to lock row 4 when every row that this would lock in is snug, and otherwise to get a row snug first. It doesn't blame that lock while the rows stay as they are.
9. **On a knotted shoe whose locks stay as they are, the advice can't ask for moves for ever,** as long as the page counts each try and the shoe then settles. Those two are only tested. So is that following it comes to an end with locks included: a move can put a locked-in row out, and it may then ask to open the lock, and later to shut it again.
   - After five tries in a row that don't beat the best tally, it asks for neither a pull nor a shake. It gives up only then, and only if an open row isn't snug.
   - On any fit and with any locks, it asks for 35 tries at most, unless the count is restarted or undone.
   - Each letting out that it asks for takes at least 1 mm from what the knot holds, and restarts nothing unless it undoes a bow.
10. **Redo gives back the shoe that Undo took away,** with the advice's count and best. Any hand that was on it is let go, and it moves on by one step.
11. **No lace passes a locked eyelet, so the lace between two locks keeps its length,** whatever is done to the shoe. Locking lets go of nothing but an end that's being evened. A lace that's laid in afresh has no locks. The length that's shown as locked in is within 1 mm of that between the first lock and the last. That a tap or a padlock locks the right eyelets, and no others, is only tested.
12. **Letting out gives back at most 5 mm of an end, and leaves the knot holding at least 20 mm of any end that gave.** That's proved of the length that the knot is set to hold, which includes the end's stretch. That letting out by itself leaves a tight shoe's end long enough to tie again is only tested.
13. **The message about the ends agrees with the two whole-millimeter lengths** that the straight lace is given at that moment. It says "even" exactly when they differ by 5 mm or less, and otherwise gives their difference. Whatever the rounding, ends that are 7 mm apart or more are never called even.
14. **Evening the ends keeps the lace's length and order,** and stops pulling within five seconds' worth of steps. That it brings the ends any closer is only tested.
    - A press leaves the shoe, the advice's count and Undo as they were if the shoe is untied, the ends are even, or the last press's message is still to come. Otherwise it restarts the count and the best.
    - Saving a move for Undo stops the pulling, and cancels the message. That each move is saved is only tested.

The compiler also checks the whole page for other routes. A new shoe comes only from the address, the Lacing panel, an empty eyelet or *Loosen it all*, and only those, Undo, Redo and the clock step it. Only a padlock, a name in the order or a tap locks or unlocks it.

Where the proofs stop:

- They take each strand's reach, each eyelet's turn and speed, each row's squeeze and the vigor of a wiggle as given.
- They don't say that a button or a drag does anything, only that it keeps the rules.
- They don't say that a knot goes on holding an end, or that only a pull or evening adds to what it holds. Rules 9 and 12 rely on that, and it's only tested.
- Laying the lace in afresh, Undo and Redo replace the shoe, so rules 2 and 11 don't cover them. Undo and Redo can bring back another order too.
- A new method of Lace or Shoe has to keep the order, and only Shoe's step may move its lace. But bench.stet can replace the whole shoe, with the address's or a copy that it has kept, so a new function there needs its own claim, like its neighbors'.
- They say nothing of a call that panics, and those about the page's state rest on Stet's experimental model of a page.

These are only tested:

- Measuring the reaches, turns and squeezes from the shoe, turning forces into newtons, and that the friction follows the capstan equation.
- How the leather and the foot move. That includes the top tightening first, a wiggle evening it out, a shoe settling in time, and a settled one staying at rest.
- That the lace is long enough for every order. The test works out the longest.
- Where following the advice leads, on the six patterns and on drawn lacings, fits and locks, including the locks that it asks for. Also which moves are tries, what restarts them, how firm a drag must be, and that the advice's words name the right rows.
- That evening gets the ends even, or else was pulling its hardest when time ran out. Also that it undoes a bow, that it's one step to undo, that its message waits for the shoe to settle, and that Undo and Redo cancel it.
- That the latest message shows, and that no run of them covers a button on the first screen, in five shapes of window.
- What Undo brings back, several Redos in a row, that each ends a drag, that every move ends what could be redone, and what the address keeps.
- That the whole shoe shows, with the tally level with it, and a pointer finds what's under it, in fifteen shapes of window. Also that the picture leaves 44 px of the window's height, and that a swipe there scrolls while a drag doesn't.
- That two untied ends lie apart, and that resting ends fit on an upright phone, for every pair of eyelets. Also that a phone's figures don't overlap.
- That a tap locks the eyelet under it and a drag doesn't, and that a second finger can lock while the first holds a strand.
- That the views draw the figures, words and colors that they're given, and that each pointer, key and button calls the right function.
- That the click which ends a pull, a lock or a tap on the leg doesn't thread an empty eyelet, and that one Undo takes back any tap.

## The code

It's all in site/src, and a file's tests and styles are beside it. evening.tests has the page's tests of *Even the ends*.

| Part | Files |
|-|-|
| The rules, in whole numbers | threading, friction, lace, ends |
| The simulation | shoe, which joins leather, foot, hand, tug and course. Also patterns |
| What the foot says, and the advice | bands, fit, tries |
| The shapes to draw | outline, drape, slack, curves, tints, vector |
| The page's state | bench, pointers, keys, sharing |
| The views | app, and the rest |

It uses Stet's look, icons, toasts, shortcuts and extra/undo. It leaves extra/gestures, which merges fingers into one pan or pinch where here each holds its own strand. It also leaves the tooltips, since a strand's figures have to stay in view while it's dragged.
