// The buttons that pull, wiggle, let out, even the ends and tie.
import icons { Icon }
import ./bench
import ./sharing { CopyLink }
import ./shoe { Knot }

pub view Controls() {
  live shoe_is_bare = bench.shoe.order().is_empty()

  <section aria-label="Pull and tie">
    <div class="actions">
      <button class="primary" disabled={@shoe_is_bare} on.click={bench.pull_both_ends()}>
        <Icon name={icons.move_horizontal}/>"Pull both ends"
      </button>
      <button on.click={bench.wiggle()}><Icon name={icons.footprints}/>"Wiggle the foot"</button>
      <button disabled={bench.shoe.knot == :untied} on.click={bench.let_out()}>
        <Icon name={icons.fold_horizontal}/>"Let out a little"
      </button>
      <button disabled={bench.shoe.knot == :untied} on.click={bench.even_the_ends()}>
        <Icon name={icons.equal}/>"Even the ends"
      </button>
    </div>
    <div class="segmented" role="group" aria-label="The knot">
      for knot in Knot.all {
        <button
          aria-pressed={bench.shoe.knot == knot}
          disabled={knot != :untied and not bench.shoe.can_change_knot()}
          on.click={bench.tie(knot)}
        >
          {knot.label}
        </button>
      }
    </div>
    <div class="extras">
      <button class="ghost small" disabled={not bench.history.can_undo()} on.click={bench.undo()}>
        <Icon name={icons.undo_2}/>"Undo"
      </button>
      <button class="ghost small" disabled={not bench.history.can_redo()} on.click={bench.redo()}>
        <Icon name={icons.redo_2}/>"Redo"
      </button>
      <button class="ghost small" disabled={@shoe_is_bare} on.click={bench.loosen()}>
        <Icon name={icons.waves}/>"Loosen it all"
      </button>
      <CopyLink/>
    </div>
  </section>
}
