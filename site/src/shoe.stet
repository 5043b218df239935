// The whole simulation: a lace, the leather that it pulls on, the foot inside, and the hands.
import ./course { Course, in_millimeters, in_newtons }
import ./fits { Fit }
import ./foot { Foot, Shape }
import ./friction { Contest, Tension }
import ./hand { Hand, Owner }
import ./lace { Lace, Route, shortest_strand, stiffness }
import ./leather { Leather }
import ./threading { Eyelet, Row, Threading, eyelet_count }
import ./vector { Vector, point }

part evening, settling

pub const steps_per_second = 240

const wiggle_steps = 3 * steps_per_second

// A knot needs this many millimeters of each end, beyond what it takes to get there.
const shortest_tail = 20.0

// Letting out gives back this many millimeters of each end.
const let_out_length = 5

// A button's hand hauls an end this many millimeters.
const end_stroke = 90.0

// A half knot lets the ends be drawn out, and holds them when they're let go. So does a bow.
pub table Knot | label: Str {
  untied       | "Untied"
  half_knot    | "Half knot"
  bow          | "Bow"
}

// The two loose ends. The last is the one that's threaded through new eyelets.
pub type End = first | last

// What the lace did at an eyelet. It jams if it beat the friction, but there was no more to come.
pub type Outcome = holds | slides | jams | locked

// A pointer that has hold of the leg, and the lean that it asks for.
pub data LegHold { pointer: Int, aim: F64 = 0.0 }

pub type Shoe {
  pub readonly lace: Lace,
  pub readonly leather: Leather,
  pub readonly foot: Foot,
  pub readonly knot: Knot = :untied,
  pub readonly hands: List<Hand> = [],
  pub readonly leg_hold: LegHold? = none,
  // These three are as the latest step found them, so the forces on show are those that decided it.
  pub readonly courses: List<Course> = [],
  route: Route,
  lace_before: Lace,
  tails: [F64; 2] = [0.0, 0.0],
  wiggle_steps_left: Int = 0,
  settling: Settling = Settling {},
}
  claim @route.turns.size == @lace.threading.order.size
  // No pull, knot or wiggle changes the order of the threading.
  claim every method { @lace.threading == old @lace.threading }
  // Whatever is done to the shoe, lace passes an eyelet only if the friction there is beaten.
  claim every method {
    every at in 0..@route.turns.size {
      if @lace.marks[at + 1] != old @lace.marks[at + 1] { (old @lace).contest(@route, at).slips() }
    }
  }
  // Only a step moves the lace, or changes the forces on show.
  claim every method except [step] { @has_lengths_and_forces_of(old self) }
  // The lace between two locks keeps its length, and only `set_locks` opens one.
  claim every method {
    spec was = old @lace
    every last in 0..was.locks.size {
      every first in 0..last {
        if was.locks[first] and was.locks[last] {
          @lace.marks[last + 1] - @lace.marks[first + 1]
            == was.marks[last + 1] - was.marks[first + 1]
        }
      }
    }
  }
  claim every method except [set_locks] { @lace.locks == old @lace.locks }
  // The page stops stepping a settled shoe, so whatever changes the shoe has to wake it.
  claim every pub method except [step] {
    if @is_settled() { identical(self, old self) }
  }
  claim @settling.calm_steps == 0 or (@hands.is_empty() and @leg_hold is none)

// The lace is in the same order and hasn't slid, and the same tensions and grips are on show.
pub spec fn Shoe.has_lengths_and_forces_of(self, other: Shoe) -> Bool {
  @lace.threading == other.lace.threading
    and @lace.marks == other.lace.marks
    and @lace_before == other.lace_before
    and @route == other.route
}

pub spec fn Shoe.has_lengths_forces_and_locks_of(self, other: Shoe) -> Bool {
  @has_lengths_and_forces_of(other) and @lace.locks == other.lace.locks
}

// Laces a shoe loosely, with a half knot if every eyelet is used. Given the leather as it was, it
// springs open from there.
pub fn Shoe.new(threading: Threading, foot: Foot = Foot {}, start: Leather = Leather()) -> Shoe {
  claim result.lace.threading == threading and not result.lace.locks.has(true)

  order = threading.order
  spans = List.filled_by(
    max(order.size - 1, 0),
    at => course.whole_reach(loose_span(order[at], order[at + 1])),
  )
  route = Route { reaches: List.filled(order.size + 1, 0), turns: List.filled(order.size, 0) }
  laid = Lace(threading, spans)
  var shoe = Shoe { lace: laid, lace_before: laid, leather: Leather(), foot, route }

  // The knot is tied on the open shoe, or it would hold the top row as it was.
  if threading.is_full() { shoe.tie(:half_knot) }
  shoe.leather = start
  shoe.step()
  shoe
}

fn loose_span(start: Eyelet, stop: Eyelet) -> F64 {
  leather.home(start).distance_to(leather.home(stop)) + 4.0
}

pub fn Shoe.order(self) -> [Eyelet] { @lace.threading.order }
pub fn Shoe.length(self, strand: Int) -> F64 { in_millimeters(@lace.length(strand)) }
pub fn Shoe.tension(self, strand: Int) -> F64 { in_newtons(@lace_before.tension(@route, strand)) }
pub fn Shoe.contest(self, at: Int) -> Contest { @lace_before.contest(@route, at) }
pub fn Shoe.is_sliding(self, at: Int) -> Bool { @lace.marks[at + 1] != @lace_before.marks[at + 1] }
pub fn Shoe.eyelet_position(self, at: Int) -> Vector { @leather.position(@order()[at]) }
pub fn Shoe.holder(self, strand: Int) -> Hand? { @hands.first_where(hand => hand.strand == strand) }

pub fn Shoe.is_wiggling(self) -> Bool {
  // A wiggle isn't over until it has been played out, and its ripple has all but died away.
  claim result or (@wiggle_steps_left <= 0 and @foot.vigor < 0.002)

  @wiggle_steps_left > 0 or not @foot.is_still()
}

pub fn Shoe.outcome(self, at: Int) -> Outcome {
  if @lace_before.locks[at] { return :locked }
  if @is_sliding(at) { :slides } else if @contest(at).slips() { :jams } else { :holds }
}

// How hard the shoe presses on the foot at this row, in newtons.
pub fn Shoe.squeeze(self, row: Row) -> F64 { @foot.push(row, @leather.closure(row)) }

pub fn Shoe.end_at(self, strand: Int) -> End? {
  if strand == 0 { :first } else if strand == @order().size { :last } else { none }
}

pub fn Shoe.strand_of(self, end: End) -> Int {
  if end == :first { 0 } else { @order().size }
}

// The rest of what's about the ends is only for a lace that's in at least one eyelet.
pub fn Shoe.eyelet_of(self, end: End) -> Eyelet { @order()[max(@strand_of(end) - 1, 0)] }
pub fn Shoe.root(self, end: End) -> Vector { @leather.position(@eyelet_of(end)) }
pub fn Shoe.knot_position(self) -> Vector { @root(:first).toward(@root(:last), 0.5) }

// Where an end starts to hang free.
pub fn Shoe.anchor(self, end: End) -> Vector {
  if @knot == :untied { @root(end) } else { @knot_position() }
}

pub fn Shoe.free_length(self, end: End) -> F64 {
  @length(@strand_of(end)) - @root(end).distance_to(@anchor(end))
}

// The side that an end falls to, as a sign of x. In a knot the two ends cross over.
pub fn Shoe.falls_to(self, end: End) -> F64 {
  if @knot == :untied and @order().size > 1 { return @eyelet_of(end).side.outward }
  crossed = -@eyelet_of(:first).side.outward
  if end == :first { crossed } else { -crossed }
}

// Where a button's hand takes hold of an end, and how it travels.
pub fn Shoe.sideways_stroke(self, end: End) -> (Vector, Vector) {
  heading = point(@falls_to(end), -0.3).unit()
  (@anchor(end) + heading * min(@free_length(end), 30.0), heading * end_stroke)
}

pub fn Shoe.can_tie(self) -> Bool {
  @order().size >= 2 and End.all.all(end => @tail_if_tied(end) >= shortest_tail)
}

pub fn Shoe.can_change_knot(self) -> Bool { @knot != :untied or @can_tie() }

fn Shoe.tail_if_tied(self, end: End) -> F64 {
  @length(@strand_of(end)) - @root(end).distance_to(@knot_position())
}

// Ties or unties the ends. They stay untied if they're too short for a knot.
pub fn Shoe.tie(edit self, knot: Knot) {
  if @knot == :untied {
    if not @can_tie() { return }
    @tails = [@tail_if_tied(:first), @tail_if_tied(:last)]
  }

  @knot = knot
  @hands.clear()
  @wake()
}

// How many millimeters of this end would be let out. It has to be long enough for a knot even
// without its stretch, and it may come to be stretched as much as the tighter end is now.
pub fn Shoe.to_let_out(self, end: End) -> Int {
  claim 0 <= result <= 5 and (@knot != :untied or result == 0)

  // It leaves 20 mm, and gives all 5 unless it's near that. A newton stretches it by 1/6 mm.
  spec tail = @tails[Int(end)]
  claim if result > 0 and tail.abs() <= 1e6 { tail - F64(result) >= 19.999 }
  claim if @knot != :untied and 45.0 <= tail <= 1e6 and @pull_on_knot() <= 100_000 { result == 5 }

  if @knot == :untied { return 0 }
  stretch = in_millimeters(@pull_on_knot() / stiffness)
  (@tails[Int(end)] - stretch - shortest_tail).floor().to_int_clamped(0, let_out_length)
}

// The tension in the tighter of the two ends.
pub fn Shoe.pull_on_knot(self) -> Tension {
  claim if not @order().is_empty() {
    result == max(@contest(0).before, @contest(@order().size - 1).after)
  }

  max(@lace_before.tension(@route, 0), @lace_before.tension(@route, @order().size))
}

pub fn Shoe.has_any_to_let_out(self) -> Bool { @to_let_out(:first) + @to_let_out(:last) > 0 }

// Gives a little of each end back through the knot. It's the steps that then move the lace.
pub fn Shoe.let_out(edit self) {
  claim @knot == if old @knot == :untied { Knot.untied } else { Knot.half_knot }
  claim if old @knot != :untied {
    every end: End {
      identical(@tails[Int(end)], old @tails[Int(end)] - F64((old self).to_let_out(end)))
    }
  }

  if @knot == :untied { return }
  @tails = [@tails[0] - F64(@to_let_out(:first)), @tails[1] - F64(@to_let_out(:last))]
  @knot = :half_knot
  @wake()
}

// Takes hold of a strand at `place` and heads for `goal`, unless a pointer has it. A tug gives way.
pub fn Shoe.grab(edit self, owner: Owner, strand: Int, place: Vector, goal: Vector) {
  if @order().is_empty() or not (0 <= strand <= @order().size) { return }
  if @holder(strand)?.owner is some(:pointer(_)) { return }
  @hands.retain(other => other.strand != strand)

  var hand = Hand { owner, strand, aim: place, goal }
  if @end_at(strand) is some(end) {
    // The fingers gather up the slack, so that an end answers at once wherever it's grabbed.
    hand.dangling = max(@free_length(end) - @anchor(end).distance_to(place), 0.0)
    if @knot == :bow { @knot = :half_knot }
  }

  @wake()
  @hands.push(hand)
}

pub fn Shoe.move_hand(edit self, pointer: Int, goal: Vector) {
  for edit hand in @hands {
    if hand.owner == :pointer(pointer) { hand.goal = goal }
  }
}

pub fn Shoe.release(edit self, pointer: Int) {
  @hands.retain(hand => hand.owner != :pointer(pointer))
  if @leg_hold?.pointer == pointer { @leg_hold = none }
}

// Lets go of the lace and the foot.
pub fn Shoe.let_go(edit self) {
  @hands.clear()
  @leg_hold = none
  @wiggle_steps_left = 0
  @wake()
}

// The way that a span's slack falls: toward the toe, or outward if it runs along one flap.
pub fn Shoe.slack_side(self, strand: Int) -> Vector {
  (start, stop) = (@order()[strand - 1], @order()[strand])
  across = @leather.position(start).direction_to(@leather.position(stop)).perpendicular()
  wanted = if start.side == stop.side { point(start.side.outward, 0.0) } else { point(0.0, 1.0) }
  if across.dot(wanted) < 0.0 { -across } else { across }
}

pub fn Shoe.wiggle(edit self) {
  @wiggle_steps_left = wiggle_steps
  @wake()
}

// Takes hold of the leg, from any other pointer that has it.
pub fn Shoe.grab_leg(edit self, pointer: Int) {
  @wake()
  @leg_hold = LegHold { pointer }
}

// Leans the foot, from -1 at the left to 1 at the right, if this pointer has hold of it.
pub fn Shoe.lean(edit self, pointer: Int, aim: F64) {
  if @leg_hold?.pointer != pointer { return }
  @leg_hold = LegHold { pointer, aim }
  @wiggle_steps_left = 0
}

// Whatever is being held stays held, so a strand can be drawn tight and locked there.
pub fn Shoe.set_locks(edit self, eyelets: [Eyelet], is_locked: Bool) {
  claim identical(@hands, old @hands) and identical(@leg_hold, old @leg_hold)
  claim every at, eyelet in @order() {
    @lace.locks[at] == if eyelets.has(eyelet) { is_locked } else { old @lace.locks[at] }
  }

  @lace.set_locks(eyelets, is_locked)
  @wake()
}

pub fn Shoe.change_foot(edit self, shape: Shape) {
  @foot.shape = shape
  @wake()
}

pub fn Shoe.change_fit(edit self, fit: Fit) {
  spec foot = Foot { ..old @foot, fit }
  spec settling = Settling { calm_steps: 0, steps_alone: 0 }
  claim identical(self, Shoe { ..old self, foot, settling })

  @foot.fit = fit
  @wake()
}

pub fn Shoe.step(edit self) {
  // The forces on show afterward are those that were on the lace as the step found it, where it ran
  // along the courses that are drawn.
  claim @route == course.route_of(@courses)
  claim every at in 0..@order().size { @contest(at) == (old @lace).contest(@route, at) }
  claim every strand in 0..=@order().size {
    identical(@tension(strand), in_newtons((old @lace).tension(@route, strand)))
  }

  // An eyelet lights up exactly when lace has passed through it.
  claim every at in 0..@order().size {
    @is_sliding(at) == (@lace.marks[at + 1] != old @lace.marks[at + 1])
  }

  // By those forces, lace passes an eyelet exactly when the friction there is beaten, unless it's
  // locked or the slacker strand has none to spare. It goes toward the tighter one.
  claim every at in 0..@order().size {
    spec contest = @contest(at)
    spec drawn_back = @lace.marks[at + 1] - old @lace.marks[at + 1]
    spec slacker = if contest.before < contest.after { at } else { at + 1 }
    if @lace.locks[at] or not contest.slips() {
      drawn_back == 0
    } else if drawn_back == 0 {
      (old @lace).length(slacker) < shortest_strand + 2
    } else {
      (drawn_back > 0) == (contest.before > contest.after)
    }
  }

  // What the page says of an eyelet agrees with the two figures beside it, and with what happened.
  claim every at in 0..@order().size {
    spec has_moved = @lace.marks[at + 1] != old @lace.marks[at + 1]
    spec grips = @contest(at).difference() <= @contest(at).friction()
    (@outcome(at) == :locked) == @lace.locks[at]
      and (@outcome(at) == :holds) == (grips and not @lace.locks[at])
      and (@outcome(at) == :slides) == has_moved
  }

  // Each step uses up some of the time that evening has left, and it lets go when there's none.
  claim every hand in @hands {
    if hand.owner is :evening(left) {
      any was in old @hands { was.owner is :evening(had) and 0 <= left < had }
    }
  }

  // The shoe never comes to rest while a hand is on it, or the lace, leather or foot is moving.
  claim if @is_settled() {
    @hands.is_empty()
      and @leg_hold is none
      and @lace == old @lace
      and @leather.is_still()
      and not @is_wiggling()
  }

  @move_hands_and_foot()
  @courses = List.filled_by(@order().size + 1, strand => @course(strand))
  @route = course.route_of(@courses)
  @take_up_tails()
  @lace_before = @lace
  @leather.give(@pulls(), @foot)
  @lace.slide(@route)
  @count_toward_settling()
}

fn Shoe.move_hands_and_foot(edit self) {
  @hands.retain(hand => not hand.has_let_go())
  @hands = @hands.map(hand => @moved(hand))

  if @wiggle_steps_left > 0 {
    @wiggle_steps_left -= 1
    @foot.lean_toward((F64(wiggle_steps - @wiggle_steps_left) * 0.044).sin())
  } else {
    @foot.lean_toward(@leg_hold?.aim else 0.0)
  }
}

fn Shoe.moved(self, take hand: Hand) -> Hand {
  hand.count_down()
  if hand.is_evening() and @end_at(hand.strand) is some(end) {
    @draw_out(edit hand, end)
  } else {
    hand.glide()
  }

  hand
}

fn Shoe.course(self, strand: Int) -> Course {
  if @order().is_empty() { return course.free_end(Vector {}, Vector {}, 0.0, none) }

  (length, holder) = (@length(strand), @holder(strand))
  end = @end_at(strand)
    else return course.span(@eyelet_position(strand - 1), @eyelet_position(strand), length, holder)

  if @knot == :untied {
    return course.free_end(@root(end), point(@falls_to(end), 0.0), length, holder)
  }

  course.knotted_end(@root(end), @knot_position(), @tails[Int(end)], length, holder)
}

// The knot keeps whatever a hand has drawn through it.
fn Shoe.take_up_tails(edit self) {
  if @knot == :untied { return }
  for end in End.all {
    tail = @courses[@strand_of(end)].reach - @root(end).distance_to(@knot_position())
    @tails[Int(end)] = @tail_while_evening(end, tail)
  }
}

// The force of the lace on each eyelet.
fn Shoe.pulls(self) -> [Vector; eyelet_count] {
  var pulls = [Vector {}; eyelet_count]
  for at, eyelet in @order() {
    (before, after) = (@courses[at], @courses[at + 1])
    pulls[eyelet.index()] = before.from_stop * (@felt_tension(at) * before.share)
      + after.from_start * (@felt_tension(at + 1) * after.share)
  }

  pulls
}
