// The page's state: the shoe that's being played with, and the clock that moves it.
import ./patterns { Pattern }
import ./shoe { Shoe, steps_per_second }
import ./tug

pub var shoe = laced_and_knotted()

fn laced_and_knotted() -> Shoe {
  var fresh = Shoe(Pattern.criss_cross.threading())
  fresh.tie(:half_knot)
  fresh
}

// The simulation takes steps of a fixed length, so it's the same at any frame rate.
task simulate {
  run while not @shoe.is_settled()

  var last_frame = await Window.next_frame()
  var steps_due = 0.0
  loop {
    now = await Window.next_frame()

    // A hidden tab gets no frames, so a long gap counts as a short one.
    steps_due += min(now - last_frame, 100.0) / 1000.0 * F64(steps_per_second)
    last_frame = now
    while steps_due >= 1.0 {
      @shoe.step()
      steps_due -= 1.0
    }
  }
}

pub fn pull_both_ends() { tug.tug_both_ends(edit @shoe) }

pub fn wiggle() { @shoe.wiggle() }
