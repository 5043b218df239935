# Tug the Shoelaces

This is a web page for anyone who fusses over laces. You lace a floppy shoe any way you like, pull one strand, and watch the slack work its way from eyelet to eyelet. Each eyelet grips the lace, so the top tightens first while the toe stays loose. The aim is to get all six rows of eyelets *snug*, so that each squeezes the foot neither too little nor too much.

## Running it

The page is HTML and SVG, written in Stet, and has no server. Run these from this folder:

    stet run --watch    # serves it at http://127.0.0.1:8080
    stet test           # runs the tests, some of them in Chromium
    stet prove          # proves the claims
    stet release        # writes the site to site/dist

## Your first snug shoe

The page opens with a loose Criss-cross lacing on the Everyday foot. Six gauges show each row's squeeze in newtons (N), from row 1 at the ankle to row 6 at the toe, and you want them all from 8 to 25. Press these buttons, and let the shoe come to rest after each one.

| Press | Key | The rows are then | The advice then begins |
|-|-|-|-|
| *Pull both ends* | P | 12 7 3 1 0 0 | "Keep pulling" |
| *Pull both ends* | P | 29 18 10 6 2 1 | "Shake the leg" |
| *Wiggle the foot* | W | 10 8 9 10 8 5 | "Keep pulling" |
| *Pull both ends* | P | 45 28 17 11 8 5 | "Shake the leg" |
| *Wiggle the foot* | W | 23 19 15 14 16 19 | "Every row is snug" |

Now press *Bow* (B), and wiggle once more. The rows come to 19 18 19 19 16 15, and the foot says "Perfect. Let's go for a walk!"

## The rules of play

### The lace

A *strand* is a span between two eyelets, or one of the two loose ends. The strands always add up to 1,200 mm. None gets shorter than 15 mm, so an end jams at its aglet and can't be pulled out.

Lace slides through an eyelet only when the difference in tension beats the friction there, and a sharper turn grips more. A strand's color shows its tension, and an eyelet lights up while lace slides through it. The lace is also laid out straight below the shoe. Point at a strand to see the forces at its eyelets.

A shoe that's left alone *settles* within 15 seconds. It moves in 240 steps a second, but after ten seconds alone the steps come six times as fast, and the leather feels the tensions without their rounding, which stops any tremble.

### Snug rows

A row is loose below its fit's limits, pinching above them, and otherwise snug. It goes by the whole newtons on its gauge, and the *tally* counts the snug rows out of all six. A fit changes only how the rows are judged.

| Fit | Rows 1, 2 | Rows 3, 4 | Rows 5, 6 |
|-|-|-|-|
| Even | 8–25 N | 8–25 N | 8–25 N |
| Firm ankle | 26–50 N | 8–40 N | 8–20 N |
| Easy ankle | 2–12 N | 4–20 N | 12–25 N |

The foot says "just right" exactly when all six are snug, unless it's wiggling, or has a bow and says "Perfect". Otherwise it says where it's loose or pinched. If one part of it is both, it names the two rows.

### Pulling and wiggling

Drag any strand to pull it, or press it on the straight lace to give it a tug, which works from the keyboard too. Two fingers can pull two strands, but of two on one strand the first keeps it. Holding P down is one pull, and the right mouse button does nothing to the shoe.

Shake the leg or tap it to wiggle the foot, which lets the slack creep around. Of two fingers on the leg, the second takes over.

### Threading

Choose one of six patterns, or press *Thread your own* and pick eyelets in any order, once each. *Back one* takes out the last. No pull or other move changes the order.

Each change of the threading, and *Loosen it all*, lays the lace in again loosely, with even ends and no locks, and lets go of whatever is being dragged.

### Knots and letting out

A half knot holds the ends, since one pointer can't hold both. It lets them be drawn out, and keeps what's drawn. A shoe gets one when its last eyelet is threaded, if the ends are long enough. A bow holds in the same way, and becomes a half knot when an end is pulled, let out or drawn out to even it.

*Let out a little* (L) gives 5 mm of each end back through the knot, and leaves friction to decide what slides. An end keeps the 20 mm that a knot needs, and a few more for its stretch while the knot is tight. Near that, it gives only the whole millimeters that it can spare.

### Locks

No lace passes a locked eyelet, so the toe can stay roomy while the ankle is firm. With two or more locks, the page shows how much lace lies between the first and the last.

Tap a threaded eyelet or its name to lock or unlock it, or use a row's padlock. A drag that starts or ends on an eyelet doesn't lock it, and locking doesn't end a drag. A tap does one thing, so one that locks, unlocks or wiggles threads nothing.

A row is *laced* if either of its eyelets is threaded. A laced row is *locked in* if each of its threaded eyelets is locked or lies between two locks, and otherwise it's *open*.

### Evening the ends

The ends are even when the lengths that the page shows differ by 5 mm or less. *Even the ends* (E) needs a knot. It draws the shorter end out to the length of the longer, which may tighten the shoe. The knot holds the longer end meanwhile, even if that had been let out.

- It pulls no harder than any other hand, opens no lock, and lets go after five seconds at most.
- It takes over from a tug on the shorter end, which may then come out less far. Any other tug or wiggle runs its course, and a pointer keeps an end that it's holding.
- Once the shoe has settled, a message says "The ends are even." or, say, "The ends are 14 mm apart." Until then, a second press does nothing.
- If the ends are even already, a press only brings that message, which still waits for the shoe to settle.
- Undo, Redo or any new step to undo cuts it short, with no message. A key that has nothing to do doesn't.

Only the latest message shows, whether it's this one or *Copy link*'s. It lies over the title, where there are no buttons. Dismissing it shows the one before, if that hasn't timed out.

### Undo and the address

*Undo* (Ctrl+Z) brings back an earlier shoe, and *Redo* (Ctrl+Shift+Z) takes back the latest Undo, until a new move is made. Each lets go of whatever is being dragged. Every move is one step to undo, including a tap, a padlock and a change of fit. Letting out is no step if it has nothing to give and no bow to undo, and nor is evening ends that are even.

The address follows the lacing, the foot's shape and the fit, and Back doesn't undo a change to them. An address that names no fit, or an unknown one, means Even.

### The advice

The first of these that applies is what the advice says. Where it names the row that's furthest from snug, of equals that's the one nearest the toe.

1. On a bare, wiggling or untied shoe, it talks about threading, the wiggle or tying. If a fully threaded shoe has locks and an end that's too short to tie, it says to open any that holds it.
2. If every row is snug, it says so.
3. If the open rows are snug, it blames the locked-in row that's furthest from snug. If those are snug too, it names the rows that aren't laced.
4. On the two ankle fits, a fully threaded shoe with no lock is told to get the toe (rows 5 and 6) snug, and then to lock row 4. If that would lock in a row that isn't snug, it names the furthest from snug instead, as in "Get row 4 snug before you lock the toe in."
5. It says "Too tight" if an open row pinches and a shake wouldn't be enough, so long as an end pulls 1 N or more and an end has some to give.
6. After five tries in a row that don't beat the best tally, it gives up, and names the open row that's furthest from snug.
7. It asks for a shake if that might be enough, or if a row pinches that isn't locked in. After a pull that changed no row by more than 1 N, it asks for one in any case, until the next try.
8. It asks for a pull, but never while any row pinches. If a locked-in row does, it asks you to open a lock.

A *try* is a pull of one end or both, or a wiggle, that the advice asked for, so letting out and evening aren't tries. It's judged once the shoe settles, and tries made before then count as one, the last.

A drag counts only if it's firm. It has to take an end 40 mm further from the knot, the leg 20 mm to one side, or a span 20 mm in any direction. For scale, the rows are 23 mm apart.

A new best tally restarts the count of tries, whatever brought it about. A tug on a span, evening uneven ends, *Loosen it all*, or a change of knot, foot, fit, lock or lacing restarts the best too, and undoing a bow is a change of knot. Undo and Redo bring back the count and the best with the shoe, but drop a try that's still to be judged.

### The picture

Two untied ends on one side are drawn folded, one up the floor and one down it. So is any end that's too long to wind down a phone's floor. A swipe on the picture never scrolls, so in windows from 260 px high it leaves at least 44 px of the height to swipe on.

## Limits

- **The advice can't solve every shoe.** On Even, following it makes five of the patterns snug within six moves, on every foot. It gives up on Lattice within 20, and on many lacings of your own. Tugging the right strands makes Lattice snug on every foot in 7 to 15 moves, but the advice doesn't know which, or whether there are any.
- **Locking row 4 suits Criss-cross,** and won't suit every lacing. The advice doesn't say how to get a row snug first.
- **Evening may leave the ends apart,** and may tighten the shoe against a lock. A tight shoe, a lock or a lacing with little slack can stop it.
- **An end that's been let out may need pulling out before it can be tied again,** since later moves can draw it further in.
- **The friction wasn't measured from a shoe.** It follows the capstan equation with numbers that feel right, and strands don't rub where they cross.
- **A reload keeps only what's in the address.** The tightness, the knot, the locks, the count of tries and the steps to undo or redo are lost.
- **Undo goes back 100 steps.** A pattern replaces a lacing of your own without asking, and only Undo brings it back.
- **The keyboard has no gentle pull.** A drag can be as light as you like, but a key or a button always gives the same firm tug, except in evening the ends.
- **A double click on an empty eyelet threads it, and then locks it,** in two steps to undo.
- **A phone leaves out a force** on the straight lace where it would run into its neighbor. Tap that strand on the shoe, away from its eyelets, to read it.
- **A message may cover buttons on a phone that's scrolled down,** since it stays at the top of the window.
- **The buttons run off the edge of a phone 320 px wide,** so the page scrolls sideways there.
- **Forced colors hide the bars and the color key,** as in Windows' high contrast. The figures, the words and the shoe stay.
- **The page has been tried only in Chromium,** and Stet's pages are experimental.

## What is proved

These hold for every input.

- **The lace keeps its total and its shortest length,** in whole hundredths of a millimeter. The rounded lengths add up too, and each is within 1 mm of the truth, as is the length that's shown as locked in.
- **Only the friction rule moves the lace.** At each step it goes toward the tighter side exactly when the friction is beaten, unless the eyelet is locked or the slacker strand is down to its last 15 mm or so. At the same tension, a sharper turn grips more.
- **Only threading changes the order.** A pick adds just that eyelet, *Back one* takes out just the last, and no eyelet is threaded twice.
- **The lace between two locks keeps its length,** and a lace that's laid in afresh has no locks. Locking lets go of nothing but an end that's being evened.
- **The tensions, turns and grips given to the page are those that decided the latest step.** Whether an eyelet is said to slide, hold, jam or be locked agrees with them, and with what the lace did.
- **The shoe doesn't settle early.** It never does while a strand or the leg is held, lace is sliding, an eyelet is moving by half a millimeter a second, or a wiggle is going on. Any change wakes it.
- **The rows, the tally and the foot's words follow the fit's limits.** Any part or row that the foot complains of has that fault.
- **Letting out gives back no more than it should,** and leaves what a knot needs. That's proved of the length that the knot is set to hold, which includes the end's stretch.
- **Evening stops pulling in time,** and its message agrees with the lengths on show, so ends that are truly 7 mm apart or more are never called even. A press that isn't needed leaves the shoe, the count of tries and Undo alone, and any other restarts the count and the best. Saving a move for Undo cuts it short.
- **Redo gives back the shoe that Undo took away,** with its count and best, once it's been let go and has moved on by one step.
- **The advice on a knotted shoe that isn't wiggling has good reason.** It gives items 2 to 4 whenever they apply. It asks to let out only for an open row that pinches, to pull only for one that's loose, and to shake or give up only for one that isn't snug. It never breaks what items 5 to 8 say of the ends, the five tries, a pull that changed nothing or pulling while a row pinches. Apart from item 3, it blames a lock only if a locked-in row pinches, and it never blames the lock that it has just asked for while the rows stay as they are.
- **The advice can't ask for moves for ever** while the locks stay as they are, provided that the page counts each try and the shoe then settles. It asks for 35 tries at most, unless the count is restarted or undone. Each letting out that it asks for takes at least 1 mm from what the knot holds, and restarts nothing unless it undoes a bow.

The compiler also checks the whole page for other routes. A new shoe comes only from the address, the Lacing panel, an empty eyelet or *Loosen it all*, and only those, Undo, Redo and the clock step it. Only a padlock, a name in the order or a tap locks or unlocks it.

The proofs stop at these places:

- They take each strand's reach, each eyelet's turn and speed, each row's squeeze and the vigor of a wiggle as given.
- They say that the functions behind the buttons, keys and drags keep the rules, and not that a button or a drag does anything.
- Laying the lace in afresh, Undo and Redo replace the shoe, so the proofs about friction and locks don't cover them. Undo and Redo can bring back another order too.
- They say nothing of a call that panics, and those about the page's state rest on Stet's experimental model of a page.

## What is only tested

- **The physics is tested.** That covers measuring the reaches, turns and squeezes, turning forces into newtons, the capstan equation, and how the leather and the foot move. It also covers that a shoe settles in time and stays at rest, and that the lace is long enough for every order.
- **The knot is tested** to go on holding an end, and to gain only from a pull or evening, which the proofs about letting out and the advice's end rely on. So is that letting out by itself leaves a tight shoe's end long enough to tie again.
- **Evening is tested** to get the ends even, or else to be pulling its hardest when time runs out. So are its undoing a bow, its message's wait, and that Undo, Redo and each move cut it short.
- **Where the advice leads is tested** on the six patterns and on drawn lacings, fits and locks. That includes its coming to an end when it asks for locks, since a move can put a locked-in row out, and it may then ask to open the lock and later to shut it again. So are its choice between a shake and another move, the rows that it names, which moves are tries, what restarts them, and how firm a drag must be.
- **Undo and the address are tested,** including what each keeps, several Redos in a row, that each move is one step and ends what could be redone, and that Undo and Redo end a drag.
- **The controls are tested** to call the right functions. That includes which eyelets a tap or a padlock locks, that a drag locks none, that a second finger can lock while the first holds a strand, and that the click which ends a pull or a tap threads nothing more.
- **The views are tested** to draw the figures, words and colors that they're given. The shoe, the tally and pointing are tried in fifteen shapes of window, the messages in five, and the loose ends' places for every pair of eyelets. So are the strip to swipe on, and that a phone's figures don't overlap.

## The code

It's all in site/src, and a file's tests and styles are beside it.

| Part | Files |
|-|-|
| The rules, in whole numbers | threading, friction, lace, ends, fits |
| The simulation | shoe, whose parts are evening and settling, with leather, foot, hand, tug, course and patterns |
| Reading the rows, and what the foot says | rows, remarks |
| The advice | advice, whose part needs chooses it, and tries |
| The shapes to draw | outline, drape, slack, curves, tints, vector |
| The page's state | bench, pointers, keys, sharing |
| The views | app, and the rest |
| Page tests with no file of their own | evening_page.tests, messages.tests |
| What the tests share | helpers.tests and moves.tests for a shoe off the page, driving.tests and reading.tests for the page, and places.tests |

A new method of Lace or Shoe is held to their claims, so it has to keep the order, and only Shoe's step may move its lace. But bench.stet can replace the whole shoe, so a new function there needs its own claim, like its neighbors'. A spec function, a claim or a test spells out its own figures on purpose, so that one slip can't change both it and the code.

The page uses Stet's look, icons, toasts, shortcuts and extra/undo. It leaves extra/gestures, which merges fingers into one pan or pinch where here each holds its own strand. It also leaves the tooltips, since a strand's figures have to stay in view while it's dragged.
