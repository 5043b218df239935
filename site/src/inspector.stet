// Explains the picked strand, and the contest at each of its eyelets.
import ./bench
import ./course { in_newtons }
import ./pointers
import ./shoe { Shoe }

pub fn strand_name(shoe: Shoe, strand: Int) -> Text {
  if shoe.order().is_empty() { return "the lace" }
  if shoe.end_at(strand) is some(end) {
    // A lace that's in one eyelet has both of its ends there.
    other = if strand == 1 and end == :last { "other " } else { "" }
    return "the {other}end at {shoe.eyelet_of(end).name()}"
  }

  "the span {shoe.order()[strand - 1].name()} to {shoe.order()[strand].name()}"
}

pub view Inspector() {
  live count = bench.shoe.order().size

  <div class="inspector">
    if pointers.picked is some(strand) and 0 < @count and strand <= @count {
      <p>
        <b>{strand_name(bench.shoe, strand)}</b>
        " is {bench.shoe.lace.whole_millimeters()[strand]} mm long, and pulls {bench.shoe.tension(strand).to_fixed(1)} N."
      </p>
      for at in max(strand - 1, 0)..min(strand + 1, @count) { <Grip at={at}/> }
    } else if @count > 0 {
      <p class="invitation">
        "Point at a strand to see how hard its eyelets grip. Press one on this line to give it a tug."
      </p>
    }
  </div>
}

view Grip(at: Int) {
  live contest = bench.shoe.contest(at)

  <p class="grip">
    <b>{bench.shoe.order()[at].name()}</b>
    if bench.shoe.outcome(at) == :locked {
      " is locked, so it " <b>"holds"</b>
      ". The difference is " <Force amount={@contest.difference()}/>
    } else {
      " turns it {@contest.turn}° and grips " <Force amount={@contest.friction()}/>
      ". The difference is " <Force amount={@contest.difference()}/> ", so it "
      <b>{bench.shoe.outcome(at).name}</b>
    }
    "."
  </p>
}

view Force(amount: Int) {
  <span class="figure">"{in_newtons(amount).to_fixed(1)} N"</span>
}
