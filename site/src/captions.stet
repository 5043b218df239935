// The words that float over the picture: what the foot says, and what to try next.
import ./bench
import ./fit

pub view Captions() {
  live advice = fit.advice(bench.shoe, bench.tries)

  <p class="remark" class.happy={fit.is_happy(bench.shoe)}>{fit.saying(bench.shoe)}</p>
  <p class="advice">{@advice}</p>

  // A screen reader hears the outcome once, and not each change along the way.
  <p class="sr-only" role="status">
    if bench.shoe.is_settled() { "{fit.remark(fit.faults_of(bench.shoe))} {@advice}" }
  </p>
}
