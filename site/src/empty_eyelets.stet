// Each empty eyelet is a button that threads the lace through it.
import ./bench
import ./curves { spot }
import ./pointers
import ./threading { Eyelet, all_eyelets }

pub view EmptyEyelets() {
  live order = bench.shoe.lace.threading.order

  // The group takes the focus when a threaded eyelet's button goes.
  <g tabindex="-1">
    if @order.last() is some(last) and not bench.shoe.lace.threading.is_full() {
      <circle
        class="working-end"
        r="8"
        transform="translate({spot(bench.shoe.leather.position(last))})"
      />
    }
    for eyelet in all_eyelets key eyelet.index() {
      if not @order.has(eyelet) { <EmptyEyelet eyelet={eyelet}/> }
    }
  </g>
}

// The two empty handlers keep a press's click here. The press still reaches the stage, since it may
// be the start of a pull on a strand that lies across this eyelet.
view EmptyEyelet(eyelet: Eyelet) {
  live center = bench.shoe.leather.position(eyelet)

  <g
    class="empty-eyelet"
    role="button"
    tabindex="0"
    aria-label="Thread {eyelet.name()}"
    on.pointerdown={}
    on.pointermove={}
    on.click={if not pointers.is_spent(event) { bench.thread(eyelet) }}
    on.keydown.enter.prevent={bench.thread(eyelet)}
    on.keydown.space.prevent={bench.thread(eyelet)}
  >
    <g transform="translate({spot(@center)})">
      <circle class="target" r={pointers.eyelet_radius}/>
      <circle class="halo" r="7.6"/>
      <text x={eyelet.side.outward * 18.0} y="2.4">{eyelet.name()}</text>
    </g>
  </g>
}
