// How a fabric looks: its colors, its print and its weave.
import shading { Rgb, Vec2, noise, sin, smoothstep, vec2 }
import ../rules/fabric { Fabric, Print }
import ./dyes { dyed }
import ./loud_prints
import ./quiet_prints

// The print repeats every `repeat` centimeters.
pub data Cloth { print: Print, ground: Rgb, ink: Rgb, accent: Rgb, repeat: F32 }

// Dark and light cloths are printed in medium inks, and medium cloth in pale ones.
pub fn Cloth.new(fabric: Fabric) -> Cloth {
  (tone, loudness) = (F32(fabric.tone), F32(fabric.print.loudness))
  ground = dyed(fabric.dye, tone)
  ink_tone: F32 = match fabric.tone {
    0..=2 => 3.75
    3..=5 => 6
    else => 4.1
  }

  Cloth {
    print: fabric.print,
    ground,
    ink: ground.mix(dyed(fabric.dye, ink_tone), 0.5 + loudness * 0.15),
    accent: dyed(fabric.accent, ink_tone),
    repeat: 2.6 + loudness * 0.35 + shading.random(fabric.remnant) * 1.2,
  }
}

// `at` is in centimeters from the corner of the remnant.
pub fn Cloth.color_at(self, at: Vec2, blur: F32) -> Rgb {
  @printed(at / @repeat, blur / @repeat) * weave(at, blur)
}

fn Cloth.printed(self, at: Vec2, blur: F32) -> Rgb {
  match @print {
    :plain => @ground
    :pinstripe => quiet_prints.pinstripe(self, at, blur)
    :dots => quiet_prints.dots(self, at, blur)
    :gingham => quiet_prints.gingham(self, at, blur)
    :plaid => quiet_prints.plaid(self, at, blur)
    :calico => quiet_prints.calico(self, at, blur)
    :vines => quiet_prints.vines(self, at, blur)
    :scallops => quiet_prints.scallops(self, at, blur)
    :daisies => loud_prints.daisies(self, at, blur)
    :zigzag => loud_prints.zigzag(self, at, blur)
    :harlequin => loud_prints.harlequin(self, at, blur)
    :moons => loud_prints.moons(self, at, blur)
    :leopard => loud_prints.leopard(self, at, blur)
    :maze => loud_prints.maze(self, at, blur)
    :fish => loud_prints.fish(self, at, blur)
    :eyes => loud_prints.eyes(self, at, blur)
  }
}

// Uneven yarn shows from afar, and single threads from close by.
pub fn weave(at: Vec2, blur: F32) -> F32 {
  slubs = noise(at * vec2(0.5, 4)) + noise(at * vec2(4, 0.5)) - 1
  threads = sin(at.x * 24) * sin(at.y * 24) * smoothstep(0.12, 0.05, blur)
  1 + slubs * 0.08 + threads * 0.1
}
