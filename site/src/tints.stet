// The colors that show tension, from the pale blue of a slack lace to the red of a straining one.
import colors { Color }

pub data Tint { hue: F64, saturation: F64, lightness: F64 }

data Stop { newtons: F64, tint: Tint }

const stops: List<Stop> = [
  Stop { newtons: 0.0, tint: Tint { hue: 205.0, saturation: 70.0, lightness: 91.0 } },
  Stop { newtons: 3.0, tint: Tint { hue: 192.0, saturation: 80.0, lightness: 68.0 } },
  Stop { newtons: 9.0, tint: Tint { hue: 135.0, saturation: 62.0, lightness: 58.0 } },
  Stop { newtons: 18.0, tint: Tint { hue: 54.0, saturation: 95.0, lightness: 58.0 } },
  Stop { newtons: 28.0, tint: Tint { hue: 22.0, saturation: 100.0, lightness: 58.0 } },
  Stop { newtons: 40.0, tint: Tint { hue: -12.0, saturation: 95.0, lightness: 56.0 } },
]

pub fn tint(newtons: F64) -> Tint {
  next = stops.find_where(stop => stop.newtons > newtons) else return stops[stops.size - 1].tint
  (low, high) = (stops[max(next - 1, 0)], stops[max(next, 1)])
  share = (newtons - low.newtons) / (high.newtons - low.newtons)
  Tint {
    hue: mix(low.tint.hue, high.tint.hue, share),
    saturation: mix(low.tint.saturation, high.tint.saturation, share),
    lightness: mix(low.tint.lightness, high.tint.lightness, share),
  }
}

fn mix(from: F64, to: F64, share: F64) -> F64 { (from + (to - from) * share).round() }

// A view can be handed a Color, but not a ready-made `hsl(...)`. This is CSS's own conversion.
pub fn Tint.color(self) -> Color { colors.rgb(@channel(0.0), @channel(8.0), @channel(4.0)) }

fn Tint.channel(self, offset: F64) -> u8 {
  twelfths = (offset + @hue / 30.0 + 12.0) % 12.0
  swing = @saturation / 100.0 * min(@lightness, 100.0 - @lightness)
  percent = @lightness - swing * min(twelfths - 3.0, 9.0 - twelfths).clamp(-1.0, 1.0)
  u8((percent * 255.0 / 100.0).round().to_int_clamped())
}

expect tint(3.0).color() == colors.rgb(108, 213, 239)
expect tint(0.0).hue == 205.0
expect tint(23.0) == Tint { hue: 38.0, saturation: 98.0, lightness: 58.0 }
expect tint(900.0).hue == -12.0

test "a tighter strand is never a cooler color" {
  for tenths in 0..500 {
    expect tint(F64(tenths + 1) / 10.0).hue <= tint(F64(tenths) / 10.0).hue
  }
}
