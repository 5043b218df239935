// The page's state: the shoe that's being played with, and the clock that moves it.
import ./drape { Drape }
import ./patterns { Pattern }
import ./foot { Shape }
import ./shoe { Knot, Shoe, steps_per_second }
import ./threading { Eyelet, Threading }
import ./tug
import ./vector { Vector }

// A tick is two of the shoe's steps, and one of the drape's.
const ticks_per_second = steps_per_second / 2

pub var shoe = Shoe(Pattern.criss_cross.threading())
pub var drape = Drape(@shoe)

// The simulation takes steps of a fixed length, so it's the same at any frame rate.
task simulate {
  run while not @shoe.is_settled()

  var last_frame = await Window.next_frame()
  var ticks_due = 0.0
  loop {
    now = await Window.next_frame()

    // A hidden tab gets no frames, so a long gap counts as a short one.
    ticks_due += min(now - last_frame, 100.0) / 1000.0 * F64(ticks_per_second)
    last_frame = now
    while ticks_due >= 1.0 {
      tick()
      ticks_due -= 1.0
    }
  }
}

fn tick() {
  @shoe.step()
  @shoe.step()
  @drape.follow(@shoe)
}

pub fn pull_both_ends() { tug.tug_both_ends(edit @shoe) }

pub fn tug_strand(strand: Int) { tug.tug(edit @shoe, strand) }

pub fn wiggle() { @shoe.wiggle() }

pub fn grab(pointer: Int, strand: Int, place: Vector) {
  @shoe.grab(:pointer(pointer), strand, place, place)
}

pub fn move_hand(pointer: Int, goal: Vector) { @shoe.move_hand(pointer, goal) }

pub fn release(pointer: Int) { @shoe.release(pointer) }

pub fn lean(aim: F64) { @shoe.lean(aim) }

// This is the only way that the threading changes. The lace is taken out, and laid in again
// loosely.
pub fn relace(threading: Threading) {
  @shoe = Shoe(threading, foot: @shoe.foot, start: @shoe.leather)
  @drape = @drape.rethreaded(@shoe)
}

pub fn thread(eyelet: Eyelet) {
  var threading = copy @shoe.lace.threading
  if threading.add(eyelet) { relace(threading) }
}

pub fn unthread_last() {
  var threading = copy @shoe.lace.threading
  threading.remove_last()
  relace(threading)
}

pub fn tie(knot: Knot) { @shoe.tie(knot) }

pub fn change_foot(shape: Shape) { @shoe.change_foot(shape) }
