// What the mouse and the fingers are doing to the picture. Each has its own press, so two fingers
// can pull two strands.
import ./bench
import ./outline
import ./threading { Eyelet, all_eyelets }
import ./tries { Effect }
import ./vector { Vector, point }

// The picture always shows this many millimeters from top to bottom, and as many across as fit.
pub const picture_height = 340.0

// A press becomes a drag once it has moved this far, and a drag this long leans the leg all the
// way.
const drag_threshold = 3.0
const full_lean = 35.0

// The advice takes no notice of a drag until it has drawn an end this much further out, or moved a
// span or the leg this far. Any less hardly changes a loose shoe.
const firm_pull = 40.0
const firm_drag = 20.0

pub type Target = strand(Int) | leg

// A press is a tap until it moves, and a drag from then on.
data Press {
  start: Vector,
  // What it landed on. A strand may lie across a threaded eyelet, so it can have both.
  target: Target?,
  eyelet: Eyelet?,
  is_drag: Bool = false,
  // What the drag does to the advice's count once it's firm. That's decided as the drag starts.
  effect: Effect = :nothing,
}

var presses = Map<Int, Press>()
pub var hovered: Target? = none

// The latest press has dragged, locked or tickled, so the click that follows it must do nothing.
var is_click_spent = false

// The strand that was last pointed at or pressed, whose figures stay on show.
pub var picked: Int? = none

pub live is_pressed = @presses.any((_, pressed) => pressed.target is not none)

fn place_of(event: PointerEvent) -> Vector {
  point(event.x - event.width / 2.0, event.y) * (picture_height / max(event.height, 1.0))
}

fn target_of(event: PointerEvent) -> Target? {
  place = place_of(event)
  radius = if event.touch { 14.0 } else { 7.0 }
  if not bench.shoe.order().is_empty()
      and bench.drape.strand_near(bench.shoe, place, radius) is some(strand) {
    return :strand(strand)
  }

  if outline.is_on_leg(bench.shoe, place) { :leg } else { none }
}

// An empty eyelet's button has this radius too, and where the two overlap it gets the press.
pub const eyelet_radius = 11.5

fn threaded_eyelet_under(event: PointerEvent) -> Eyelet? {
  (place, leather, order) = (place_of(event), bench.shoe.leather, bench.shoe.order())
  near = all_eyelets.filter(eyelet => leather.position(eyelet).distance_to(place) <= eyelet_radius)
  if near.any(eyelet => not order.has(eyelet)) { return none }
  near.min_by(eyelet => leather.position(eyelet).distance_to(place))
}

pub fn press(event: PointerEvent) {
  claim bench.shoe.has_lengths_forces_and_locks_of(old bench.shoe)

  if event.button != 0 { return }
  cancel(event.id)
  @is_click_spent = false
  target = target_of(event)
  @presses[event.id] = Press {
    start: place_of(event),
    target,
    eyelet: threaded_eyelet_under(event),
  }

  if target is some(:strand(strand)) { @picked = strand }
}

pub fn move(event: PointerEvent) {
  claim bench.shoe.has_lengths_forces_and_locks_of(old bench.shoe)

  place = place_of(event)
  if @presses.get(event.id) is some(pressed)
      and not pressed.is_drag
      and place.distance_to(pressed.start) >= drag_threshold {
    effect = take_hold(event.id, pressed.target, pressed.start)
    @presses[event.id] = Press { ..pressed, is_drag: true, effect }
  }

  if @presses.get(event.id) is some(Press { start, target: some(target), is_drag, .. }) {
    if is_drag { drag(event.id, target, start, place) }
  } else if not event.touch {
    hover(target_of(event))
  }
}

// Starts a drag, and returns the effect that it will have if it gets firm.
fn take_hold(pointer: Int, target: Target?, start: Vector) -> Effect {
  match target {
    none => :nothing
    some(:strand(strand)) => {
      effect = bench.effect_of_pulling(strand)
      bench.grab(pointer, strand, start)
      effect
    }
    some(:leg) => {
      effect = bench.effect_of(:wiggle)
      bench.grab_leg(pointer)
      effect
    }
  }
}

fn drag(pointer: Int, target: Target, start: Vector, place: Vector) {
  match target {
    :strand(_) => bench.move_hand(pointer, place)
    :leg => bench.lean(pointer, (place.x - start.x) / full_lean)
  }

  if is_firm(pointer, start, place) and edit @presses.get(pointer) is some(pressed) {
    bench.count(pressed.effect)

    // A try counts once, even if the drag outlasts a restart, as when its strand is locked.
    if pressed.effect is :counts(_) { pressed.effect = :nothing }
  }
}

// This asks the shoe what the pointer holds, since a knot or an Undo may have made it let go.
fn is_firm(pointer: Int, start: Vector, place: Vector) -> Bool {
  if bench.shoe.leg_hold?.pointer == pointer { return (place.x - start.x).abs() >= firm_drag }
  hand = bench.shoe.hands.first_where(held => held.owner == :pointer(pointer)) else return false
  end = bench.shoe.end_at(hand.strand) else return place.distance_to(start) >= firm_drag
  anchor = bench.shoe.anchor(end)
  anchor.distance_to(place) - anchor.distance_to(start) >= firm_pull
}

// A tap on a threaded eyelet locks or unlocks it, and one on the leg tickles it. This doesn't wait
// for a click, since a browser sends none for a finger that taps while another is down.
pub fn lift(event: PointerEvent) {
  claim bench.shoe.has_lengths_and_forces_of(old bench.shoe)
  spec is_tap_on_eyelet =
    (old @presses).get(event.id) is some(Press { eyelet: some(_), is_drag: false, .. })
  claim is_tap_on_eyelet or bench.shoe.has_lengths_forces_and_locks_of(old bench.shoe)

  pressed = @presses.get(event.id) else return
  cancel(event.id)
  if pressed.is_drag { return }
  if pressed.eyelet is some(eyelet) {
    @is_click_spent = true

    // An Undo may have unthreaded it meanwhile.
    if bench.shoe.order().has(eyelet) { bench.toggle_locks([eyelet]) }
  } else if pressed.target == :leg {
    @is_click_spent = true
    bench.wiggle()
  }
}

pub fn cancel(pointer: Int) {
  claim bench.shoe.has_lengths_forces_and_locks_of(old bench.shoe)

  pressed = @presses.swap_remove(pointer) else return
  if pressed.target is none { return }
  @hovered = none
  if not pressed.is_drag { return }

  // This waits for the drag's end, since another pointer's press would have cleared it by now.
  @is_click_spent = true
  bench.release(pointer)
}

// A browser sends a click at the end of a drag too, and aims a finger's at any button that's near.
// One from a screen reader has a count of 0.
pub fn is_spent(click: PointerEvent) -> Bool { @is_click_spent and click.click_count > 0 }

pub fn hover(target: Target?) {
  @hovered = target
  if target is some(:strand(strand)) { @picked = strand }
}

// A button that's let go in another window is never reported.
task let_go_when_away {
  loop {
    await Window.wait_for(["blur"])
    for pointer in @presses.keys() { cancel(pointer) }
  }
}
