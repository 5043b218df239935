import extra/undo { History }
import widgets/toasts
import ./bench
import ./captions { Captions }
import ./controls { Controls }
import ./empty_eyelets { EmptyEyelets }
import ./ends
import ./fit_gauges { FitGauges }
import ./keys
import ./lacing_picker { LacingPicker }
import ./lock_button { LockButton }
import ./pointers
import ./ribbon { Ribbon }
import ./shoe { Shoe }
import ./stage { Stage }

// A new shoe comes only from the address or from lacing it afresh, and an old one only from Undo
// or Redo. Otherwise only the clock moves the lace.
claim never uses Shoe.new except [bench.shoe_in_address, bench.relace]
claim never uses History.undo except [bench.undo]
claim never uses History.redo except [bench.redo]
claim never uses Shoe.step except [Shoe.new, bench.tick, bench.undo, bench.redo]
claim never uses bench.tick except [bench.simulate]

// The lace is laid in afresh only from the Lacing panel, an empty eyelet or "Loosen it all".
claim never uses bench.relace except [LacingPicker, bench.thread, bench.loosen]
claim never uses bench.thread except [EmptyEyelets]
claim never uses bench.loosen except [Controls]
claim never uses bench.undo except [Controls, keys.press]
claim never uses bench.redo except [Controls, keys.press]

// A lock is shut or opened only by its button, or by a tap.
claim never uses Shoe.set_locks except [bench.toggle_locks]
claim never uses bench.toggle_locks except [LockButton, pointers.lift]

// The message about the ends comes only from the one function that claims it's true.
claim never uses ends.message except [bench.report_ends]

view Page() {
  var shows_foot = false

  <main on.keydown={keys.press(event)}>
    <header class="masthead">
      <h1>"Tug the Shoelaces"</h1>
      <p>"Pull one strand, and watch the slack work its way from eyelet to eyelet."</p>
    </header>
    <div class="floor">
      <Stage shows_foot={@shows_foot}/>
      <Captions/>
      <label class="peek">
        <input type="checkbox" role="switch" checked={edit @shows_foot}/>"See inside"
      </label>
    </div>
    <div class="panel">
      <div class="controls"><Controls/></div>
      <div class="settings"><FitGauges/><LacingPicker/><keys.KeyList/></div>
    </div>
    <Ribbon/>
    <toasts.ToastList/>
  </main>
}
