// The words that float over the picture: what the foot says, and what to try next.
import ./bench
import ./fit

pub view Captions() {
  live squeezes = fit.squeezes(bench.shoe)
  live advice = fit.advice(bench.shoe)
  live is_happy = fit.is_snug(@squeezes) and not bench.shoe.is_wiggling()

  <p class="remark" class.happy={@is_happy}>
    if bench.shoe.is_wiggling() {
      "Wiggle, wiggle…"
    } else if @is_happy and bench.shoe.knot == :bow {
      "Perfect. Let's go for a walk!"
    } else {
      {fit.remark(@squeezes)}
    }
  </p>
  <p class="advice">{@advice}</p>

  // A screen reader hears the outcome once, and not each change along the way.
  <p class="sr-only" role="status">
    if bench.shoe.is_settled() { "{fit.remark(@squeezes)} {@advice}" }
  </p>
}
