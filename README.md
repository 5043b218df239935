# Tug the Shoelaces

Lace a floppy shoe any way you like, then pull one strand and watch the slack work its way from eyelet to eyelet. Can you get all six rows snug?

- **Pull** by dragging a loose end or any span. Two fingers can pull two strands. The color of a strand shows its tension, and an eyelet lights up while lace slides through it.
- **Wiggle** by shaking the leg, and the slack creeps around until the shoe settles.
- **Lace it** in one of six patterns, or press *Thread your own* and pick eyelets in any order.
- **Read** the lace laid out straight below the shoe. Point at a strand to see the forces at its eyelets, or press it there to tug it, which works from the keyboard too.

It's a page of HTML and SVG, written in Stet. Stet's pages are experimental, and this one has been tried only in Chromium.

    stet run --watch    # serves it at http://127.0.0.1:8080
    stet test           # runs the tests
    stet prove          # proves the claims
    stet release        # writes the site to site/dist

## Where the brief was silent

- **Threading isn't pulling.** Each change of the threading, and *Loosen it all*, takes the lace out and lays it in again loosely, with even ends. *Undo* brings back an earlier shoe. Neither goes through the friction rule.
- **A half knot holds the ends,** since one pointer can't hold both. It lets them be drawn out and keeps what's drawn. A shoe gets one when its last eyelet is threaded, if the ends are long enough. A bow holds in the same way, and pulling an end undoes it.
- **No strand gets shorter than 15 mm,** so an end jams at its aglet and can't be pulled out.
- **A row is snug** when it squeezes the foot with 8 to 25 N. Friction follows the capstan equation, but the numbers were chosen to feel right, and weren't measured from a shoe. Strands don't rub where they cross.
- **The address** keeps the lacing and the foot's shape, and not how tight the lace is.

## The rules, and how they're checked

These are proved for every input:

1. **The spans and loose ends always add up to the same whole number:** 120,000 hundredths of a millimeter. The lengths rounded to whole millimeters add up to 1,200, and each is within 1 mm of the truth.
2. **The lace slides through an eyelet only when the difference in tension beats the friction there.** It goes toward the tighter side, and it does slide then, unless the slacker strand is down to its last 15 mm or so.
3. **Pulling never changes the order of the threading.** Nor does a knot, a wiggle or anything else that's done to a laced shoe. No eyelet is threaded twice.
4. **At the same tension, a sharper turn grips more.**
5. **A fit counts as snug** exactly when every row's reading is from 8 to 25 N.

The proofs take each strand's reach and each eyelet's turn as given. These are only tested:

- Measuring those from the shoe, and the sizes of the tension and the friction that come of them.
- How the leather and the foot move. That includes the top tightening first, a wiggle evening it out, and the shoe coming to rest.
- That the lace is long enough for every order. The test works out the longest.
- What the page draws and says, and that its pointers, keys and buttons call the right rule.

## The code

It's all in site/src, and a file's tests and styles are beside it.

| Part | Files |
|-|-|
| The rules, in whole numbers | threading, friction, lace |
| The simulation | shoe, which joins leather, foot, hand, tug and course. Also patterns and fit |
| The shapes to draw | outline, drape, slack, curves, tints, vector |
| The page's state | bench, pointers, keys, sharing |
| The views | app, and the rest |

It uses Stet's look, icons, toasts, shortcuts and extra/undo. It leaves extra/gestures, which merges fingers into one pan or pinch where here each holds its own strand. It also leaves the tooltips, since a strand's figures have to stay in view while it's dragged.
