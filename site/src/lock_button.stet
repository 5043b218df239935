// A button that locks some threaded eyelets, or unlocks them if they're all locked.
import ./bench
import ./pointers
import ./threading { Eyelet }

pub view LockButton(eyelets: [Eyelet], children: view(), ...button) {
  live locked = eyelets.count(eyelet => bench.shoe.lace.is_locked(eyelet))
  var has_toggled = false

  // A browser sends no click for a finger that taps while another holds the lace. It does if the
  // mouse holds it, and then that click has to be ignored.
  fn lift(finger: PointerEvent) {
    @has_toggled = finger.touch
      and pointers.is_pressed
      and not eyelets.is_empty()
      and 0.0 <= finger.x <= finger.width
      and 0.0 <= finger.y <= finger.height
    if @has_toggled { bench.toggle_locks(eyelets) }
  }

  <button
    aria-pressed={
      if @locked == 0 { "false" } else if @locked < eyelets.size { "mixed" } else { "true" }
    }
    disabled={eyelets.is_empty()}
    on.pointerup={lift(event)}
    on.click={if not @has_toggled or event.click_count == 0 { bench.toggle_locks(eyelets) }}
    ...
  >
    children()
  </button>
}
