import json { Json }

// The papers that lanterns are made of. `hex` is the color as CSS writes it.
pub table Color | hex: u32 {
  midnight      | 0x1c2466
  blue          | 0x2458f0
  sky           | 0x48ccff
  jade          | 0x10b070
  lime          | 0xa0e838
  gold          | 0xffc828
  orange        | 0xff7818
  red           | 0xf02428
  pink          | 0xff70b4
  violet        | 0x8c3ce8
  white         | 0xfff2dc
}

pub Color is Json

// Red, green and blue, each from 0 to 255.
pub fn Color.channels(self) -> (Int, Int, Int) {
  (Int(@hex >> 16), Int((@hex >> 8) & 255), Int(@hex & 255))
}
