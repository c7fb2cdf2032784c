import ../rules/curves { mix }

// Each part is from 0 to 255.
pub data Color { red: F64, green: F64, blue: F64 }

pub fn rgb(hex: Int) -> Color {
  Color { red: F64(hex >> 16), green: F64((hex >> 8) & 0xff), blue: F64(hex & 0xff) }
}

pub fn Color.toward(self, other: Color, share: F64) -> Color {
  Color {
    red: mix(@red, other.red, share),
    green: mix(@green, other.green, share),
    blue: mix(@blue, other.blue, share),
  }
}

pub fn Color.css(self, opacity: F64 = 1.0) -> Text {
  "rgb({@red.round()} {@green.round()} {@blue.round()} / {opacity})"
}

// Spores are gold, water is blue, wind is silver and a rival is pale, wherever they're shown.
pub const gold = rgb(0xffd479)
pub const water_blue = rgb(0x7fd4ff)
pub const silver = rgb(0xd8efff)
pub const pale = rgb(0xe4dcff)
pub const moss_green = rgb(0x86e8a0)
