// What the mouse and the fingers are doing to the picture. Each has its own press, so two fingers
// can pull two strands.
import ./bench
import ./outline
import ./threading { Eyelet, all_eyelets }
import ./tries { Try }
import ./vector { Vector, point }

// The picture always shows this many millimeters from top to bottom, and as many across as fit.
pub const picture_height = 340.0

// A press becomes a drag once it has moved this far, and a drag this long leans the leg all the
// way.
const drag_threshold = 3.0
const full_lean = 35.0

// The advice takes no notice of a drag until it has drawn an end this much further out, or moved a
// span or the leg this far. Any less hardly changes a loose shoe.
const firm_pull = 40.0
const firm_drag = 20.0

pub type Target = strand(Int) | leg

// `asked` is the try that the drag will be if it gets firm, by the advice and the rows at its
// start.
data Press { target: Target, start: Vector, is_dragging: Bool = false, asked: Try? = none }

// A press on a threaded eyelet, until it moves. It may be a press on a strand there too.
data Tap { eyelet: Eyelet, start: Vector }

var presses = Map<Int, Press>()
var taps = Map<Int, Tap>()
pub var hovered: Target? = none

// The latest press has dragged, locked or tickled, so the click that follows it must do nothing.
var is_click_spent = false

// The strand that was last pointed at or pressed, whose figures stay on show.
pub var picked: Int? = none

pub live is_pressed = not @presses.is_empty()

fn place_of(event: PointerEvent) -> Vector {
  point(event.x - event.width / 2.0, event.y) * (picture_height / max(event.height, 1.0))
}

fn target_of(event: PointerEvent) -> Target? {
  place = place_of(event)
  radius = if event.touch { 14.0 } else { 7.0 }
  if not bench.shoe.order().is_empty()
      and bench.drape.strand_near(bench.shoe, place, radius) is some(strand) {
    return :strand(strand)
  }

  if outline.is_on_leg(bench.shoe, place) { :leg } else { none }
}

// An empty eyelet's button has this radius too, and where the two overlap it gets the press.
pub const eyelet_radius = 11.5

fn threaded_eyelet_under(event: PointerEvent) -> Eyelet? {
  (place, leather, order) = (place_of(event), bench.shoe.leather, bench.shoe.order())
  near = all_eyelets.filter(eyelet => leather.position(eyelet).distance_to(place) <= eyelet_radius)
  if near.any(eyelet => not order.has(eyelet)) { return none }
  near.min_by(eyelet => leather.position(eyelet).distance_to(place))
}

pub fn press(event: PointerEvent) {
  claim bench.shoe.has_lengths_forces_and_locks_of(old bench.shoe)

  if event.button != 0 { return }
  cancel(event.id)
  @is_click_spent = false
  if threaded_eyelet_under(event) is some(eyelet) {
    @taps[event.id] = Tap { eyelet, start: place_of(event) }
  }

  target = target_of(event) else return
  @presses[event.id] = Press { target, start: place_of(event) }
  if target is :strand(strand) { @picked = strand }
}

pub fn move(event: PointerEvent) {
  claim bench.shoe.has_lengths_forces_and_locks_of(old bench.shoe)

  if @taps.get(event.id) is some(tap) and place_of(event).distance_to(tap.start) >= drag_threshold {
    _ = @taps.swap_remove(event.id)
  }

  pressed = @presses.get(event.id) else {
    if not event.touch { hover(target_of(event)) }
    return
  }

  (target, start, place) = (pressed.target, pressed.start, place_of(event))
  if not pressed.is_dragging {
    if place.distance_to(start) < drag_threshold { return }
    bench.begin_move()
    asked = match target {
      :strand(strand) if bench.shoe.end_at(strand) is none => none
      :strand(_) => bench.start_move(:pull)
      :leg => bench.start_move(:wiggle)
    }

    @presses[event.id] = Press { target, start, is_dragging: true, asked }
    match target {
      :strand(strand) => bench.grab(event.id, strand, start)
      :leg => bench.grab_leg(event.id)
    }
  }

  match target {
    :strand(_) => bench.move_hand(event.id, place)
    :leg => bench.lean(event.id, (place.x - start.x) / full_lean)
  }

  count_if_firm(event.id, place)
}

// This asks the shoe what the pointer holds, since a knot or an Undo may have made it let go.
fn count_if_firm(pointer: Int, place: Vector) {
  Press { start, .. } = @presses.get(pointer) else return
  if bench.shoe.leg_hold?.pointer == pointer and (place.x - start.x).abs() >= firm_drag {
    count_once(pointer)
  }

  hand = bench.shoe.hands.first_where(held => held.owner == :pointer(pointer)) else return
  if bench.shoe.end_at(hand.strand) is some(end) {
    anchor = bench.shoe.anchor(end)
    if anchor.distance_to(place) - anchor.distance_to(start) >= firm_pull { count_once(pointer) }
  } else if place.distance_to(start) >= firm_drag {
    bench.restart_tries()
  }
}

// A drag can outlast a restart of the count, as when its strand is locked, and isn't counted again.
fn count_once(pointer: Int) {
  if edit @presses.get(pointer) is some(pressed) { bench.count_try(pressed.asked.take()) }
}

// A tap on a threaded eyelet locks or unlocks it, and one on the leg tickles it. This doesn't wait
// for a click, since a browser sends none for a finger that taps while another is down.
pub fn lift(event: PointerEvent) {
  claim bench.shoe.has_lengths_and_forces_of(old bench.shoe)
  claim (old @taps).has(event.id) or bench.shoe.has_lengths_forces_and_locks_of(old bench.shoe)

  tap = @taps.swap_remove(event.id)
  is_tickle = @presses.get(event.id) is some(Press { target: :leg, is_dragging: false, .. })
  cancel(event.id)
  if tap is not none or is_tickle { @is_click_spent = true }
  if tap is some(Tap { eyelet, .. }) {
    // An Undo may have unthreaded it meanwhile.
    if bench.shoe.order().has(eyelet) { bench.toggle_locks([eyelet]) }
  } else if is_tickle {
    bench.wiggle()
  }
}

pub fn cancel(pointer: Int) {
  claim bench.shoe.has_lengths_forces_and_locks_of(old bench.shoe)

  _ = @taps.swap_remove(pointer)
  pressed = @presses.swap_remove(pointer) else return
  @hovered = none
  if not pressed.is_dragging { return }

  // This waits for the drag's end, since another pointer's press would have cleared it by now.
  @is_click_spent = true
  bench.release(pointer)
}

// A browser sends a click at the end of a drag too, and aims a finger's at any button that's near.
// One from a screen reader has a count of 0.
pub fn is_spent(click: PointerEvent) -> Bool { @is_click_spent and click.click_count > 0 }

pub fn hover(target: Target?) {
  @hovered = target
  if target is some(:strand(strand)) { @picked = strand }
}

// A button that's let go in another window is never reported.
task let_go_when_away {
  loop {
    await Window.wait_for(["blur"])
    @taps.clear()
    for pointer in @presses.keys() { cancel(pointer) }
  }
}
