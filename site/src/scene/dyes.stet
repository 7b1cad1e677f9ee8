// The colors of the dyes.
import shading { Rgb, sqrt, srgb }
import ../rules/fabric { Dye, lightest }

// Each dye at its darkest, its middle and its lightest tone.
table ramp(dye: Dye) -> (u32, u32, u32) {
  :madder => (0x610f1c, 0xdc4f43, 0xfdeee0)
  :rust   => (0x4f1d10, 0xd9702f, 0xfdf0d8)
  :gold   => (0x401c12, 0xdb9a1e, 0xfff6d6)
  :moss   => (0x18361c, 0x76a040, 0xf4f6d8)
  :teal   => (0x06353f, 0x27a09a, 0xe8f8ec)
  :indigo => (0x111c4d, 0x4a7fc9, 0xedf3fa)
  :plum   => (0x36124a, 0xa462b8, 0xf8ecf5)
  :rose   => (0x5c0f38, 0xe8628a, 0xffefec)
  :ash    => (0x22232b, 0x8e8b88, 0xfaf5ea)
}

pub fn dyed(dye: Dye, tone: F32) -> Rgb {
  (dark, middle, light) = ramp(dye)
  lean = shading.clamp(tone / F32(lightest) * 2 - 1, -1, 1)

  // Tones move away from the middle quickly, so that lights and darks stay apart from across the
  // room. Square roots mix more evenly to the eye than amounts of light do.
  reach = 1 - (1 - lean.abs()).pow(1.9)
  root = srgb(middle).map(sqrt).mix(srgb(if lean < 0 { dark } else { light }).map(sqrt), reach)
  root * root
}

test "a lighter tone looks lighter, whatever the two dyes are" (a: Dye, b: Dye) {
  tone = F32(each(0..=lightest - 2))
  (darker, lighter) = (dyed(a, tone), dyed(b, tone + 2))
  gain = lighter - darker
  expect gain.r * 0.21 + gain.g * 0.72 + gain.b * 0.07 > 0
}
