import ./bench
import ./lacing_picker { LacingPicker }
import ./stage { Stage }

view Page() {
  <main>
    <header class="masthead">
      <h1>"Tug the Shoelaces"</h1>
      <p>"Pull one strand, and watch the slack work its way from eyelet to eyelet."</p>
    </header>
    <div class="floor"><Stage/></div>
    <div class="panel">
      <div class="actions">
        <button class="primary" on.click={bench.pull_both_ends()}>"Pull both ends"</button>
        <button on.click={bench.wiggle()}>"Wiggle the foot"</button>
      </div>
      <LacingPicker/>
    </div>
  </main>
}
