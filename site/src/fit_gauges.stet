// Shows how hard each row squeezes the foot, and lets the foot and the fit be changed.
import icons { Icon }
import ./bench
import ./fits { Fit, feel, rows_that_feel }
import ./foot { Shape }
import ./lock_button { LockButton }
import ./rows
import ./threading { row_count }

// A gauge is full at this many newtons.
const full_scale = 50

fn percent(newtons: Int) -> Int { min(newtons * 100 / full_scale, 100) }

pub view FitGauges() {
  live squeezes = rows.squeezes(bench.shoe)
  live faults = rows.faults_of(bench.shoe)

  <section aria-labelledby="foot">
    <header>
      <h2 id="foot">"The foot"</h2>
      if bench.shoe.lace.length_locked_in() is some(length) {
        <span class="locked-in">"{length} mm locked in"</span>
      }
      <span class="tally">"{rows_that_feel(@faults, :snug)} of {row_count} rows snug"</span>
    </header>
    <ol class="gauges">
      for row, squeeze in @squeezes key row {
        (band, feeling) = (bench.shoe.foot.fit.band(row), feel(@faults[row]))
        <li class="gauge feels-{feeling.name}">
          <span>"Row {row + 1}"</span>
          <div class="track">
            <div
              class="snug-band"
              style.left="{percent(band.least)}%"
              style.width="{percent(band.most - band.least)}%"
            ></div>
            <div class="fill" style.width="{percent(squeeze)}%"></div>
          </div>
          <span class="number">"{squeeze} N"</span>
          <span class="word">{feeling.name}</span>
          <Padlock row={row}/>
        </li>
      }
    </ol>
    <div class="segmented" role="group" aria-label="The fit">
      for choice in Fit.all {
        <button aria-pressed={bench.shoe.foot.fit == choice} on.click={bench.change_fit(choice)}>
          {choice.label}
        </button>
      }
    </div>
    <div class="segmented" role="group" aria-label="The foot's shape">
      for shape in Shape.all {
        <button aria-pressed={bench.shoe.foot.shape == shape} on.click={bench.change_foot(shape)}>
          {shape.label}
        </button>
      }
    </div>
  </section>
}

view Padlock(row: Int) {
  live eyelets = bench.shoe.lace.threading.eyelets_in(row)
  live is_shut =
    not @eyelets.is_empty() and @eyelets.all(eyelet => bench.shoe.lace.is_locked(eyelet))

  <LockButton class="plain padlock" aria-label="Lock row {row + 1}" eyelets={@eyelets}>
    <Icon name={if @is_shut { icons.lock } else { icons.lock_open }}/>
  </LockButton>
}
