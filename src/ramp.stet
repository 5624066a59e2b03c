// The colors from an empty reserve to a full one.
import shading { Rgb, srgb }
import ./reserve { Capacity }
import ./units { Joules }

// Evenly spaced from empty to full. Each is lighter than the one before, so that the strip can be
// read in grayscale, or by someone who can't tell red from green.
const stops: [Rgb; 5] = [
  srgb(0x2e0a30),
  srgb(0xb81e3c),
  srgb(0xee7624),
  srgb(0xeec04a),
  srgb(0xa4e6c4),
]

pub data Color { red: u8, green: u8, blue: u8 }

pub fn Color.css(self) -> Text { "#{@red.hex(2)}{@green.hex(2)}{@blue.hex(2)}" }

// Returns a cell's color for each balance.
pub fn cells(balances: [Joules], capacity: Capacity) -> List<Color> {
  proved require every balance in balances { balance <= capacity }

  claim result.size == balances.size
  claim every a in 0..balances.size {
    every b in 0..balances.size {
      if balances[a] == balances[b] { result[a] == result[b] }
    }
  }

  balances.map(balance => color_at(F64(balance.units) / F64(capacity.units)))
}

// `fullness` is 0 for an empty reserve, and 1 for a full one.
pub fn color_at(fullness: F64) -> Color {
  position = fullness * F64(stops.size - 1)
  below = position.to_int(0, stops.size - 1) else panic("fullness is from 0 to 1")
  above = min(below + 1, stops.size - 1)
  pixel = stops[below].mix(stops[above], F32(position - F64(below))).opaque().to_packed()
  [red, green, blue, _] = pixel.le_bytes()
  Color { red, green, blue }
}
