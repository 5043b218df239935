// The moves that a test can draw at random, and how each is made.
import ./foot { Shape }
import ./shoe { End, Knot, Shoe }
import ./threading { Eyelet }
import ./tug
import ./vector { point }

type Finger = Int where 0 <= it < 3
type Strand = Int where 0 <= it <= 12

pub type Move =
  | grab(finger: Finger, strand: Strand, x: i8, y: i8)
  | drag(finger: Finger, x: i16, y: i16)
  | shake(finger: Finger, aim: i8)
  | release(finger: Finger)
  | pull_ends
  | tug_end(End)
  | tug_strand(Strand)
  | tie(Knot)
  | change_foot(Shape)
  | lock(Eyelet)
  | set_locks(eyelets: [Eyelet; 3], is_locked: Bool)
  | let_out
  | wiggle

pub fn play(edit shoe: Shoe, move: Move) {
  match move {
    :grab(finger, strand, x, y) =>
      shoe.grab(:pointer(finger), strand, point(0, 160), point(F64(x), 160.0 + F64(y)))
    :drag(finger, x, y) => shoe.move_hand(finger, point(F64(x), F64(y)))
    :shake(finger, aim) => {
      shoe.grab_leg(finger)
      shoe.lean(finger, F64(aim) / 100.0)
    }
    :release(finger) => shoe.release(finger)
    :pull_ends => tug.tug_both_ends(edit shoe)
    :tug_end(end) => tug.tug(edit shoe, shoe.strand_of(end))
    :tug_strand(strand) => tug.tug(edit shoe, min(strand, shoe.order().size))
    :tie(knot) => shoe.tie(knot)
    :change_foot(shape) => shoe.change_foot(shape)
    :lock(eyelet) => shoe.set_locks([eyelet], true)
    :set_locks(eyelets, is_locked) => shoe.set_locks(eyelets, is_locked)
    :let_out => shoe.let_out()
    :wiggle => shoe.wiggle()
  }
}
