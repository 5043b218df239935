// The page's state: the shoe that's being played with, and the clock that moves it.
import router
import extra/undo { History }
import ./drape { Drape }
import ./foot { Foot, Shape }
import ./patterns { Pattern }
import ./shoe { Knot, Shoe, steps_per_second }
import ./threading { Eyelet, Threading }
import ./tug
import ./vector { Vector }

// A tick is two of the shoe's steps, and one of the drape's.
const ticks_per_second = steps_per_second / 2

pub var shoe = shoe_in_address()
pub var drape = Drape(@shoe)
pub var history = History<Shoe>.new(max_steps: 100)

// Whatever the address leaves out or gets wrong is as it is on a first visit.
pub fn shoe_in_address() -> Shoe {
  threading = Threading.parse(router.query("lacing") else Pattern.criss_cross.spelling)
  shape = Shape.from_name(router.query("foot") else "") else :everyday
  Shoe(threading else Pattern.criss_cross.threading(), foot: Foot { shape })
}

// The simulation takes steps of a fixed length, so it's the same at any frame rate.
task simulate {
  run while not @shoe.is_settled()

  var last_frame = await Window.next_frame()
  var ticks_due = 0.0
  loop {
    now = await Window.next_frame()

    // A hidden tab gets no frames, so a long gap counts as a short one.
    ticks_due += min(now - last_frame, 100.0) / 1000.0 * F64(ticks_per_second)
    last_frame = now
    while ticks_due >= 1.0 {
      tick()
      ticks_due -= 1.0
    }
  }
}

fn tick() {
  @shoe.step()
  @shoe.step()
  @drape.follow(@shoe)
}

// Keeps the shoe as it is, for Undo to come back to.
pub fn remember() { @history.record(copy @shoe) }

pub fn undo() {
  if not @history.undo(edit @shoe) { return }

  // The shoe may have been remembered in the middle of a pull, whose hand has gone by now.
  @shoe.let_go()
  @shoe.step()
  @drape = @drape.rethreaded(@shoe)
}

pub fn pull_both_ends() {
  if @shoe.order().is_empty() { return }
  remember()
  tug.tug_both_ends(edit @shoe)
}

pub fn tug_strand(strand: Int) {
  remember()
  tug.tug(edit @shoe, strand)
}

pub fn wiggle() {
  remember()
  @shoe.wiggle()
}

pub fn grab(pointer: Int, strand: Int, place: Vector) {
  @shoe.grab(:pointer(pointer), strand, place, place)
}

pub fn move_hand(pointer: Int, goal: Vector) { @shoe.move_hand(pointer, goal) }

pub fn release(pointer: Int) { @shoe.release(pointer) }

pub fn lean(aim: F64) { @shoe.lean(aim) }

// To change the threading, the lace is taken out and laid in again loosely.
pub fn relace(threading: Threading) {
  remember()
  @shoe = Shoe(threading, foot: @shoe.foot, start: @shoe.leather)
  @drape = @drape.rethreaded(@shoe)
}

pub fn thread(eyelet: Eyelet) {
  var threading = copy @shoe.lace.threading
  if threading.add(eyelet) { relace(threading) }
}

pub fn unthread_last() {
  var threading = copy @shoe.lace.threading
  threading.remove_last()
  relace(threading)
}

pub fn tie(knot: Knot) {
  if knot == @shoe.knot or not @shoe.can_change_knot() { return }
  remember()
  @shoe.tie(knot)
}

pub fn change_foot(shape: Shape) {
  if shape == @shoe.foot.shape { return }
  remember()
  @shoe.change_foot(shape)
}

pub fn loosen() { relace(copy @shoe.lace.threading) }
