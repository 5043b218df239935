// Places in the picture, in its millimeters. Those on the lace are where it lies before any pull.
import ./vector { Vector, point }

pub const leg = point(0, 30)
pub const eyelet_l1 = point(-36, 106)

// Criss-cross's ends cross in the knot, so the right one comes from L1 and the left one from R1.
pub const right_end = point(60, 79)
pub const left_end = point(-60, 86)

// This is the middle of Criss-cross's span from R6 to L6.
pub const toe_span = point(0, 232)

// There's nothing to take hold of here.
pub const bare_floor = point(170, 300)

// A place to haul an end to, this far right of the shoe's middle, or left if it's negative.
pub fn beside_leg(x: F64) -> Vector { point(x, 60) }
