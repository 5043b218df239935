import widgets/toasts
import ./captions { Captions }
import ./controls { Controls }
import ./fit_gauges { FitGauges }
import ./keys
import ./lacing_picker { LacingPicker }
import ./ribbon { Ribbon }
import ./stage { Stage }

view Page() {
  var shows_foot = false

  <main on.keydown={keys.press(event)}>
    <header class="masthead">
      <h1>"Tug the Shoelaces"</h1>
      <p>"Pull one strand, and watch the slack work its way from eyelet to eyelet."</p>
    </header>
    <div class="floor">
      <Stage shows_foot={@shows_foot}/>
      <Captions/>
      <label class="peek">
        <input type="checkbox" role="switch" checked={edit @shows_foot}/>"See inside"
      </label>
    </div>
    <div class="panel">
      <div class="controls"><Controls/></div>
      <div class="settings"><FitGauges/><LacingPicker/><keys.KeyList/></div>
    </div>
    <Ribbon/>
    <toasts.ToastList/>
  </main>
}
