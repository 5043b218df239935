// The buttons that pull, wiggle and tie.
import icons { Icon }
import ./bench
import ./shoe { Knot }

pub view Controls() {
  live shoe_is_bare = bench.shoe.order().is_empty()
  live can_knot = bench.shoe.knot != :untied or bench.shoe.can_tie()

  <section aria-label="Pull and tie">
    <div class="actions">
      <button class="primary" disabled={@shoe_is_bare} on.click={bench.pull_both_ends()}>
        <Icon name={icons.move_horizontal}/>"Pull both ends"
      </button>
      <button on.click={bench.wiggle()}><Icon name={icons.footprints}/>"Wiggle the foot"</button>
    </div>
    <div class="segmented" role="group" aria-label="The knot">
      for knot in Knot.all {
        <button
          aria-pressed={bench.shoe.knot == knot}
          disabled={knot != :untied and not @can_knot}
          on.click={bench.tie(knot)}
        >
          {knot.label}
        </button>
      }
    </div>
  </section>
}
