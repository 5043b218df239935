// The shoe's eyelets, and the order in which a lace goes through them.

pub const row_count = 6
pub const eyelet_count = 2 * row_count

// Row 0 is by the ankle, and the last row is by the toe.
pub type Row = Int where 0 <= it < row_count

// The sides are as they're seen on the screen. `outward` is the sign of x on that side.
pub table Side | letter: Str | outward: F64 {
  left         | "L"         | -1.0
  right        | "R"         | 1.0
}

pub data Eyelet { side: Side, row: Row }

pub const all_eyelets = List.filled_by(eyelet_count, index => Eyelet {
  side: if index % 2 == 0 { :left } else { :right },
  row: index / 2,
})

// Where this eyelet is in `all_eyelets`.
pub fn Eyelet.index(self) -> Int { 2 * @row + Int(@side) }

// People count rows from 1, so the top left eyelet is "L1".
pub fn Eyelet.name(self) -> Text { "{@side.letter}{@row + 1}" }

pub type Threading { pub readonly order: List<Eyelet> }
  claim @order.size <= eyelet_count
  // The lace goes through no eyelet twice.
  claim every later in 0..@order.size {
    every earlier in 0..later { @order[earlier] != @order[later] }
  }

pub fn Threading.new() -> Threading { Threading { order: [] } }

pub fn Threading.is_full(self) -> Bool { @order.size == eyelet_count }

// A row is laced if either of its eyelets is threaded.
pub fn Threading.laces(self, row: Int) -> Bool { @order.any(eyelet => eyelet.row == row) }

pub fn Threading.eyelets_in(self, row: Int) -> List<Eyelet> {
  @order.filter(eyelet => eyelet.row == row)
}

// Any empty eyelet may come next. Returns false for one that's taken.
pub fn Threading.add(edit self, eyelet: Eyelet) -> Bool {
  claim result == not (old @order.has(eyelet) or old @is_full())
  claim if result { @order == old @order + [eyelet] } else { identical(self, old self) }

  if @order.has(eyelet) or @is_full() { return false }
  @order.push(eyelet)
  true
}

pub fn Threading.remove_last(edit self) {
  claim @order == (old @order)[..max(old @order.size - 1, 0)]

  _ = @order.pop()
}

// The same threading, read from the lace's other end.
pub fn Threading.reversed(self) -> Threading {
  claim result.order == @order.reversed()

  Threading { order: @order.reversed() }
}

// Writes the order as in "L1-R2-L3".
pub fn Threading.spelled(self) -> Text { @order.map(eyelet => eyelet.name()).join("-") }

// Reads what `spelled` writes. It's none if a name is unknown or repeated.
pub fn Threading.parse(text: Str) -> Threading? {
  var threading = Threading()
  if text.is_empty() { return threading }
  for name in text.split('-') {
    eyelet = try all_eyelets.first_where(eyelet => eyelet.name() == name)
    if not threading.add(eyelet) { return none }
  }

  threading
}
