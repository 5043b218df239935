// The page's state: the shoe that's being played with, and the clock that moves it.
import router
import extra/undo { History }
import widgets/toasts
import ./advice { try_at }
import ./drape { Drape }
import ./ends
import ./fits { Fit }
import ./foot { Foot, Shape }
import ./patterns { Pattern }
import ./rows { squeezes }
import ./shoe { Knot, Shoe, steps_per_second }
import ./threading { Eyelet, Threading, eyelet_count }
import ./tries { Effect, Move, Tries }
import ./tug
import ./vector { Vector }

// A tick is two of the shoe's steps, and one of the drape's.
const ticks_per_second = steps_per_second / 2

pub var shoe = shoe_in_address()
pub var drape = Drape(@shoe)
pub var tries = Tries()
pub var history = History<Snapshot>.new(max_steps: 100)

// "Even the ends" has been pressed, and its message is still to come. The pulling may be over.
var is_report_due = false

pub data Snapshot { shoe: Shoe, tries: Tries }

// Whatever the address leaves out or gets wrong is as it is on a first visit.
pub fn shoe_in_address() -> Shoe {
  threading = Threading.parse(router.query("lacing") else Pattern.criss_cross.spelling)
  shape = Shape.from_name(router.query("foot") else "") else :everyday
  fit = Fit.from_name(router.query("fit") else "") else :even
  Shoe(threading else Pattern.criss_cross.threading(), foot: Foot { shape, fit })
}

// The simulation takes steps of a fixed length, so it's the same at any frame rate.
task simulate {
  run while not @shoe.is_settled()

  var last_frame = await Window.next_frame()
  var ticks_due = 0.0
  loop {
    now = await Window.next_frame()

    // A hidden tab gets no frames, so a long gap counts as a short one.
    ticks_due += min(now - last_frame, 100.0) / 1000.0 * F64(ticks_per_second * @shoe.pace())
    last_frame = now
    while ticks_due >= 1.0 {
      tick()
      ticks_due -= 1.0
    }
  }
}

fn tick() {
  // All that time does to the shoe is done by its steps, which keep the rules.
  claim identical(@shoe, stepped(stepped(old @shoe)))
  claim @shoe.order() == old @shoe.order()
  claim @shoe.lace.locks == old @shoe.lace.locks

  @shoe.step()
  @shoe.step()
  @drape.follow(@shoe)
  if @shoe.is_settled() { @tries.judge(squeezes(@shoe), @shoe.foot.fit) }
}

// This is for claims, which can't call a method that edits.
fn stepped(take shoe: Shoe) -> Shoe {
  shoe.step()
  shoe
}

// Every move begins with this. It cuts short any evening of the ends, and then keeps the shoe as it
// is for Undo to come back to, which ends what could be redone.
fn begin_move() {
  claim @shoe.has_lengths_forces_and_locks_of(old @shoe)
  claim not @history.can_redo()
  claim not @is_report_due and every hand in @shoe.hands { hand.owner is not :evening(_) }

  cut_evening_short()
  @history.record(snapshot())
}

fn snapshot() -> Snapshot { Snapshot { shoe: @shoe, tries: @tries } }

pub fn undo() {
  // What Undo takes away is what Redo would bring back.
  claim if old @history.can_undo() {
    spec kept = next_to_redo(@history, @shoe, @tries)
    @history.can_redo() and identical(kept.shoe, old @shoe) and kept.tries == old @tries
  }

  var kept = snapshot()
  if @history.undo(edit kept) { bring_back(kept) }
}

pub fn redo() {
  claim if old @history.can_redo() {
    spec kept = next_to_redo(old @history, old @shoe, old @tries)
    identical(@shoe, let_go_of(kept.shoe))
      and @tries.misses == kept.tries.misses
      and @tries.best_tally == kept.tries.best_tally
  }

  var kept = snapshot()
  if @history.redo(edit kept) { bring_back(kept) }
}

// The shoe may have been kept in the middle of a pull, whose hand has gone by now.
fn bring_back(take kept: Snapshot) {
  @is_report_due = false
  @shoe = kept.shoe
  @shoe.let_go()
  @shoe.step()
  @drape = @drape.rethreaded(@shoe)
  @tries = kept.tries
  @tries.abandon()
}

// These two are for claims.
fn next_to_redo(take steps: History<Snapshot>, shoe: Shoe, tries: Tries) -> Snapshot {
  var now = Snapshot { shoe, tries }
  steps.redo(edit now)
  now
}

fn let_go_of(take shoe: Shoe) -> Shoe {
  shoe.let_go()
  stepped(shoe)
}

// These two go by the advice and the rows as they are now, so ask before making the move.
pub fn effect_of(move: Move) -> Effect {
  if try_at(move, @shoe, @tries) is some(asked) { :counts(asked) } else { :nothing }
}

pub fn effect_of_pulling(strand: Int) -> Effect {
  if @shoe.end_at(strand) is none { :restarts } else { effect_of(:pull) }
}

pub fn count(effect: Effect) {
  claim identical(@shoe, old @shoe)

  match effect {
    :nothing => {}
    :counts(asked) => @tries.begin(copy asked)
    :restarts => restart_tries()
  }
}

// Taking hold of an end undoes a bow, which is a change of knot like any other.
fn restart_tries_if_knot_changed(before: Knot) {
  if @shoe.knot != before { restart_tries() }
}

fn restart_tries() {
  claim identical(@shoe, old @shoe)

  @tries = Tries()
}

pub fn pull_both_ends() {
  claim @shoe.has_lengths_forces_and_locks_of(old @shoe)

  if @shoe.order().is_empty() { return }
  begin_move()
  (effect, knot) = (effect_of(:pull), @shoe.knot)
  tug.tug_both_ends(edit @shoe)
  restart_tries_if_knot_changed(knot)
  count(effect)
}

pub fn tug_strand(strand: Int) {
  claim @shoe.has_lengths_forces_and_locks_of(old @shoe)

  begin_move()
  (effect, knot) = (effect_of_pulling(strand), @shoe.knot)
  tug.tug(edit @shoe, strand)
  restart_tries_if_knot_changed(knot)
  count(effect)
}

// This isn't a try. If the ends are even already, it only has that said. evening.stet has the rest.
pub fn even_the_ends() {
  claim @shoe.has_lengths_forces_and_locks_of(old @shoe)
  spec is_needed =
    old @shoe.knot != :untied and not old @is_report_due and ends.gap(old @shoe.lace) > 5
  claim is_needed or (identical(@shoe, old @shoe) and @tries == old @tries)
  claim is_needed or identical(@history, old @history)
  claim if is_needed { @tries == Tries() }

  if @shoe.knot == :untied or @is_report_due { return }
  if not ends.are_even(@shoe.lace) {
    begin_move()
    restart_tries()
    @shoe.start_evening()
  }

  @is_report_due = true
}

// A task starts after a frame's last tick, so this goes by the lengths that are then drawn.
task report_ends {
  run while @is_report_due and @shoe.is_settled()

  claim before toasts.show(text, _, _) { text == ends.message(@shoe.lace) }

  @is_report_due = false
  toasts.show(ends.message(@shoe.lace))
}

fn cut_evening_short() {
  @shoe.stop_evening()
  @is_report_due = false
}

pub fn wiggle() {
  claim @shoe.has_lengths_forces_and_locks_of(old @shoe)

  begin_move()
  count(effect_of(:wiggle))
  @shoe.wiggle()
}

// This isn't a try, but undoing a bow is a change of knot.
pub fn let_out() {
  claim @shoe.has_lengths_forces_and_locks_of(old @shoe)
  claim old @shoe.knot == :bow or @tries == old @tries

  if @shoe.knot != :bow and not @shoe.has_any_to_let_out() { return }
  begin_move()
  if @shoe.knot == :bow { restart_tries() }
  @shoe.let_out()
}

pub fn grab(pointer: Int, strand: Int, place: Vector) {
  claim @shoe.has_lengths_forces_and_locks_of(old @shoe)

  begin_move()
  knot = @shoe.knot
  @shoe.grab(:pointer(pointer), strand, place, place)
  restart_tries_if_knot_changed(knot)
}

pub fn move_hand(pointer: Int, goal: Vector) {
  claim @shoe.has_lengths_forces_and_locks_of(old @shoe)

  @shoe.move_hand(pointer, goal)
}

pub fn release(pointer: Int) {
  claim @shoe.has_lengths_forces_and_locks_of(old @shoe)

  @shoe.release(pointer)
}

pub fn grab_leg(pointer: Int) {
  claim @shoe.has_lengths_forces_and_locks_of(old @shoe)

  begin_move()
  @shoe.grab_leg(pointer)
}

pub fn lean(pointer: Int, aim: F64) {
  claim @shoe.has_lengths_forces_and_locks_of(old @shoe)

  @shoe.lean(pointer, aim)
}

// To change the threading, the lace is taken out and laid in again loosely.
pub fn relace(threading: Threading) {
  claim @shoe.lace.threading == threading and not @shoe.lace.locks.has(true)

  begin_move()
  restart_tries()
  @shoe = Shoe(threading, foot: @shoe.foot, start: @shoe.leather)
  @drape = @drape.rethreaded(@shoe)
}

pub fn thread(eyelet: Eyelet) {
  spec was = old @shoe.order()
  claim @shoe.order()
    == if was.has(eyelet) or was.size == eyelet_count { was } else { was + [eyelet] }

  var threading = copy @shoe.lace.threading
  if threading.add(eyelet) { relace(threading) }
}

pub fn unthread_last() {
  claim @shoe.order() == (old @shoe.order())[..max(old @shoe.order().size - 1, 0)]

  var threading = copy @shoe.lace.threading
  threading.remove_last()
  relace(threading)
}

pub fn tie(knot: Knot) {
  claim @shoe.has_lengths_forces_and_locks_of(old @shoe)

  if knot == @shoe.knot or not @shoe.can_change_knot() { return }
  begin_move()
  restart_tries()
  @shoe.tie(knot)
}

// Locks these threaded eyelets, or unlocks them if they're all locked.
pub fn toggle_locks(eyelets: [Eyelet]) {
  claim @shoe.has_lengths_and_forces_of(old @shoe)
  claim identical(@shoe.hands, (old @shoe).hands_but_for_evening())
  claim identical(@shoe.leg_hold, old @shoe.leg_hold)
  claim @tries == Tries()

  begin_move()
  restart_tries()
  are_locked = eyelets.all(eyelet => @shoe.lace.is_locked(eyelet))
  @shoe.set_locks(eyelets, not are_locked)
}

pub fn change_foot(shape: Shape) {
  claim @shoe.has_lengths_forces_and_locks_of(old @shoe)

  if shape == @shoe.foot.shape { return }
  begin_move()
  restart_tries()
  @shoe.change_foot(shape)
}

pub fn change_fit(fit: Fit) {
  claim @shoe.has_lengths_forces_and_locks_of(old @shoe)
  claim @shoe.foot.fit == fit and (old @shoe.foot.fit == fit or @tries == Tries())

  if fit == @shoe.foot.fit { return }
  begin_move()
  restart_tries()
  @shoe.change_fit(fit)
}

pub fn loosen() {
  claim @shoe.order() == old @shoe.order()

  relace(copy @shoe.lace.threading)
}
