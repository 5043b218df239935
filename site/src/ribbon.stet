// The whole lace, laid out straight. Each strand is as wide as it's long and as tall as it's tight,
// and is a button that tugs it.
import ./bench
import ./inspector { Inspector, strand_name }
import ./lace { total_length }
import ./pointers
import ./tints { tint }

// A strand's bar is at its full height at this many newtons.
const full_scale = 45.0

// On a phone, a digit is no wider than this many millimeters of the lace. A strand has its force's
// unit there too if it's ample.
const digit_width = 24
const ample_length = 100

pub view Ribbon() {
  live lengths = bench.shoe.lace.whole_millimeters()
  live forces = List.filled_by(@lengths.size, strand => force_figure(bench.shoe.tension(strand)))
  live crowded = crowded_figures(@lengths, @forces)

  <section class="ribbon" aria-labelledby="ribbon">
    <header>
      <h2 id="ribbon">"The lace, laid out straight"</h2>
      <p class="sum">{sum_of(@lengths)}</p>
      <Legend/>
    </header>
    <div class="strands">
      for strand, length in @lengths key strand {
        <Strand
          strand={strand}
          millimeters={length}
          force={@forces[strand]}
          is_crowded={@crowded[strand]}
        />
      }
    </div>
    <Inspector/>
  </section>
}

fn sum_of(lengths: [Int]) -> Text {
  if lengths.size < 2 { return "{lengths.sum()} mm, not yet threaded" }
  last = lengths.size - 1
  "end {lengths[0]} + spans {lengths[1..last].sum()} + end {lengths[last]} = {lengths.sum()} mm"
}

fn force_figure(tension: F64) -> Text {
  if tension >= 0.5 { tension.to_fixed(0) } else { "" }
}

// Which forces a phone has to leave out, since each would run into the last one that's shown.
fn crowded_figures(lengths: [Int], forces: [Text]) -> List<Bool> {
  var crowded = List<Bool>(), start = 0, taken_to: Int? = none
  for strand, length in lengths {
    digits = forces[strand].size + if length >= ample_length { 2 } else { 0 }
    left = start + (length - digits * digit_width) / 2
    is_crowded = taken_to is some(edge) and left < edge
    if not is_crowded and not forces[strand].is_empty() { taken_to = left + digits * digit_width }
    crowded.push(is_crowded)
    start += length
  }

  crowded
}

view Strand(strand: Int, millimeters: Int, force: Str, is_crowded: Bool) {
  live tension = bench.shoe.tension(strand)
  live color = tint(@tension).color()

  <button
    class="plain strand"
    class.cramped={millimeters < 24}
    class.roomy={millimeters >= 44}
    class.ample={millimeters >= ample_length}
    class.picked={pointers.picked == strand}
    aria-label="Tug {strand_name(bench.shoe, strand)}"
    disabled={bench.shoe.order().is_empty()}
    style.width="{(100.0 * F64(bench.shoe.lace.length(strand)) / F64(total_length)).round_to(2)}%"
    style.color="{@color}"
    on.pointerenter={pointers.hover(:strand(strand))}
    on.pointerleave={pointers.hover(none)}
    on.focus={pointers.hover(:strand(strand))}
    on.blur={pointers.hover(none)}
    on.click={bench.tug_strand(strand)}
  >
    <span class="force" class.crowded={is_crowded}>
      if not force.is_empty() { <span>{force}</span> }
    </span>
    <span
      class="bar"
      style.height="{(min(@tension / full_scale, 1.0) * 2.4).round_to(2)}rem"
    ></span>
    <span class="cord"><span class="length">"{millimeters}"</span></span>
    if bench.shoe.order().get(strand) is some(eyelet) {
      <span
        class="eyelet"
        class.sliding={bench.shoe.is_sliding(strand)}
        class.locked={bench.shoe.lace.locks[strand]}
      >
        <span>{eyelet.name()}</span>
      </span>
    }
  </button>
}

view Legend() {
  <p class="legend">
    "slack"
    <span class="swatches">
      for newtons in 0..=40 by 2 {
        <span style.background-color="{tint(F64(newtons)).color()}"></span>
      }
    </span>
    "40 N"
  </p>
}
