import ./geometry { mix }

pub data Pigment { red: F64, green: F64, blue: F64 }

pub fn Pigment.new(hex: Int) -> Pigment {
  Pigment { red: F64(hex >> 16), green: F64((hex >> 8) & 255), blue: F64(hex & 255) }
}

pub fn Pigment.mixed(self, other: Pigment, part: F64) -> Pigment {
  Pigment {
    red: mix(@red, other.red, part),
    green: mix(@green, other.green, part),
    blue: mix(@blue, other.blue, part),
  }
}

// The pigment as a CSS color, thinned to this opacity.
pub fn Pigment.css(self, opacity: F64) -> Text {
  "rgb({@red.to_int_clamped()} {@green.to_int_clamped()} {@blue.to_int_clamped()} / {opacity.to_fixed(3)})"
}

// `depth` goes from 0 at sunset to 1 at nightfall.
pub data Dusk { depth: F64 }

pub fn Dusk.tint(self, sunset: Int, nightfall: Int) -> Pigment {
  Pigment(sunset).mixed(Pigment(nightfall), @depth)
}

// Ochre is always yours, and indigo is always theirs.
pub const ochre = Pigment(0xf0a830)
pub const indigo = Pigment(0x27349a)

pub const cotton = Pigment(0xf8ead2)
pub const madder = Pigment(0xb5432f)
pub const sand = Pigment(0xd9a273)
pub const umber = Pigment(0x6b3d33)
pub const plum = Pigment(0x4a2f52)
pub const ink = Pigment(0x1f1630)
pub const lamplight = Pigment(0xffd88a)

expect Pigment(0x102030).mixed(Pigment(0x304050), 0.5).css(0.25) == "rgb(32 48 64 / 0.250)"
