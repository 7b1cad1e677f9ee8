// What a remnant is made of, and how well that suits a wanted tone.

// Tones run from the darkest, 0, to the lightest.
pub const lightest = 8
pub type Tone = Int where 0 <= it <= lightest

pub table tone_name(tone: Tone) -> Str {
  0..=2 => "dark"
  3..=5 => "medium"
  else  => "light"
}

// A loud print has both light and dark in it, so it never quite reads as any one tone.
pub table Print | label: Str        | loudness: u8 {
  plain         | "linen"           | 0
  pinstripe     | "pinstripe"       | 0
  dots          | "polka dots"      | 0
  gingham       | "gingham"         | 0
  plaid         | "plaid"           | 0
  calico        | "calico"          | 0
  vines         | "vines"           | 0
  scallops      | "scallops"        | 0
  daisies       | "daisies"         | 1
  zigzag        | "zigzags"         | 1
  harlequin     | "harlequin"       | 1
  moons         | "moons and stars" | 2
  leopard       | "leopard spots"   | 2
  maze          | "maze"            | 2
  fish          | "fish"            | 3
  eyes          | "staring eyes"    | 3
}

pub type Dye = madder | rust | gold | moss | teal | indigo | plum | rose | ash

// `remnant` numbers the length of cloth that this was part of, and `accent` colors the print.
pub data Fabric {
  remnant: u32 = 0,
  print: Print = :plain,
  dye: Dye = :ash,
  accent: Dye = :ash,
  tone: Tone,
}

// How badly this fabric would pass for the wanted tone, where 0 is perfectly. Since loudness counts
// against a print, the strange ones stay in the bag until the quiet ones have gone.
pub fn Fabric.mismatch(self, wanted: Tone) -> Int {
  claim result >= 0
  claim (result == 0) == (@tone == wanted and @print.loudness == 0)
  claim result == max(@tone, wanted) - min(@tone, wanted) + @print.loudness

  (@tone - wanted).abs() + Int(@print.loudness)
}

// However far off two fabrics both are, the nearer or the quieter one is still the better.
pub proof fn nearer_or_quieter_is_better(a: Fabric, b: Fabric, wanted: Tone) {
  claim if a.print == b.print and (wanted <= a.tone < b.tone or b.tone < a.tone <= wanted) {
    a.mismatch(wanted) < b.mismatch(wanted)
  }

  claim if a.tone == b.tone and a.print.loudness < b.print.loudness {
    a.mismatch(wanted) < b.mismatch(wanted)
  }
}

expect [2, 3, 5, 6].map(tone => tone_name(tone)) == ["dark", "medium", "medium", "light"]
expect Print.all.filter(kind => kind.loudness == 3) == [:fish, :eyes]
expect Fabric { tone: 8 }.mismatch(0) == 8
expect Fabric { tone: 2 }.mismatch(5) == 3
expect Fabric { tone: 6, print: :eyes }.mismatch(5) == 4
