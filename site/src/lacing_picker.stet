// Choosing a lacing, or building one's own.
import ./bench
import ./curves { jointed }
import ./leather { home }
import ./lock_button { LockButton }
import ./patterns { Pattern, recognize }
import ./threading { Threading, all_eyelets }

// On a phone these buttons are a long way below the shoe.
fn start_over(threading: Threading) {
  bench.relace(threading)
  Window.scroll_into_view("stage")
}

pub view LacingPicker() {
  live threading = bench.shoe.lace.threading
  live chosen = recognize(@threading)

  <section aria-labelledby="lacing">
    <h2 id="lacing">"Lacing"</h2>
    <div class="patterns">
      for pattern in Pattern.all {
        <button
          class="plain"
          aria-pressed={@chosen == pattern}
          on.click={start_over(pattern.threading())}
        >
          <Diagram threading={pattern.threading()}/>
          {pattern.label}
        </button>
      }
    </div>
    <ol class="order" aria-label="The order of the threading">
      for eyelet in @threading.order key eyelet.index() {
        <li>
          <LockButton class="plain" aria-label="Lock {eyelet.name()}" eyelets={[eyelet]}>
            {eyelet.name()}
          </LockButton>
        </li>
      }
    </ol>
    <div class="tools">
      <button
        class="small"
        disabled={@threading.order.is_empty()}
        on.click={start_over(Threading())}
      >
        "Thread your own"
      </button>
      <button class="small" disabled={@threading.order.is_empty()} on.click={bench.unthread_last()}>
        "Back one"
      </button>
      <button
        class="small"
        disabled={@threading.order.size < 2 or @threading.is_full()}
        on.click={bench.relace(@threading.reversed())}
      >
        "Other end"
      </button>
    </div>
  </section>
}

view Diagram(threading: Threading) {
  <svg viewBox="-46 96 92 135" aria-hidden="true">
    <path d={jointed(threading.order.map(eyelet => home(eyelet)))}/>
    for eyelet in all_eyelets key eyelet.index() {
      <circle cx={home(eyelet).x} cy={home(eyelet).y} r="6.5"/>
    }
  </svg>
}
