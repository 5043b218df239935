// The words that float over the picture: what the foot says, and what to try next.
import ./advice
import ./bench
import ./remarks { remark, saying }
import ./rows { faults_of, is_happy }

pub view Captions() {
  live words = advice.advice(bench.shoe, bench.tries)

  <p class="remark" class.happy={is_happy(bench.shoe)}>{saying(bench.shoe)}</p>
  <p class="advice">{@words}</p>

  // A screen reader hears the outcome once, and not each change along the way.
  <p class="sr-only" role="status">
    if bench.shoe.is_settled() { "{remark(faults_of(bench.shoe))} {@words}" }
  </p>
}
