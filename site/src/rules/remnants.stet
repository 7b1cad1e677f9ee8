// Made-up remnants to fill the bag with.
import random { Rng }
import ./bag { Scrap }
import ./fabric { Dye, Fabric, Print, Tone, lightest }
import ./rect { Rect }

part proofs/remnants

// A dye that's listed twice turns up twice as often.
pub table Palette | label: Str       | dyes: [Dye; 6] {
  farmhouse       | "Farmhouse"      | [:madder, :madder, :indigo, :indigo, :gold, :teal]
  indigo_vat      | "Indigo vat"     | [:indigo, :indigo, :indigo, :indigo, :teal, :ash]
  harvest         | "Harvest"        | [:rust, :rust, :gold, :gold, :madder, :moss]
  garden          | "Cottage garden" | [:rose, :rose, :moss, :teal, :plum, :gold]
  peacock         | "Peacock"        | [:teal, :teal, :plum, :plum, :indigo, :gold]
}

// There are 17 owners and 9 things of each kind. Those have no common factor, so every pairing
// comes round before any is repeated.
const pairings = 17 * 9

const owners: [Str; 17] = [
  "Aunt Ida", "Grandpa Joe", "Cousin Pearl", "Mrs. Okafor", "Uncle Bram", "Little Wren",
  "Father Tom", "Granny Mae", "Doctor Lin", "Miss Delia", "Captain Roy", "Sister Agnes",
  "Mr. Alvarez", "Nurse Ruth", "Old Silas", "Widow Hale", "Farmer Ames",
]

const wide_things: [Str; 9] = [
  "apron", "work shirt", "Sunday coat", "curtains", "nightgown", "tablecloth", "pajamas", "smock",
  "bedspread",
]

const narrow_things: [Str; 9] = [
  "necktie", "hatband", "scarf", "sash", "trouser cuffs", "bow tie", "collar", "ribbon", "belt",
]

fn things_in(print: Print) -> [Str; 9] {
  if print.loudness < 2 { wide_things } else { narrow_things }
}

// What a remnant used to be, such as "Aunt Ida's apron". Once the pairings have all been used,
// they're numbered.
pub fn story(fabric: Fabric) -> Text {
  (number, things) = (Int(fabric.remnant), things_in(fabric.print))
  name = "{owners[number % owners.size]}’s {things[number % things.size]}"
  if number < pairings { name } else { "{name} #{number / pairings + 1}" }
}

// Whatever their prints, remnants that have different numbers have different names.
pub proof fn a_name_has_one_number(a: Fabric, b: Fabric) {
  claim if story(a) == story(b) { a.remnant == b.remnant }

  spec (m, n) = (Int(a.remnant), Int(b.remnant))
  owners_differ(m % 17, n % 17)
  things_differ(a.print, m % 9, b.print, n % 9)
  a_name_gives_its_parts(
    owners[m % 17],
    owners[n % 17],
    things_in(a.print)[m % 9],
    things_in(b.print)[n % 9],
    m / pairings + 1,
    n / pairings + 1,
  )
}

// The place where remnants are found. It gives each one its own number.
pub type Attic { rng: Rng, palette: Palette, pub readonly found: u32 = 0 }

pub fn Attic.new(seed: Int, palette: Palette) -> Attic { Attic { rng: random.new(seed), palette } }

// A remnant of the quilter's own devising, measured from its own corner.
pub fn Attic.make(edit self, fabric: Fabric, cloth: Rect) -> Scrap {
  @found = @found.checked_add(1) else out_of_numbers()
  Scrap { fabric: Fabric { ..fabric, remnant: @found }, cloth: Rect { ..cloth, x: 0, y: 0 } }
}

// The one panic that the world's claims allow.
pub fn out_of_numbers() -> never { panic("one quilt has had four billion remnants") }

// Loudnesses and tones are dealt in turn, so that chance never leaves a bag without its darks, or a
// tone without its quiet prints.
const dealt_loudnesses: [u8] = [0, 2, 0, 3, 1, 2, 0]

// A few are medium, for starting patches. Multiples of the golden ratio spread the lights evenly
// among the rest.
fn dealt_tone(number: Size, light_share: F64) -> Tone {
  if number % 20 == 0 { return 3 + (number + 1) % 3 }
  is_light = (F64(number) * 0.618034).floor_mod(1.0) < light_share
  number % 3 + (if is_light { lightest - 2 } else { 0 })
}

// A remnant at random. Nobody wore much of a loud print, so the louder it is, the narrower.
pub fn Attic.rummage(edit self, light_share: F64) -> Scrap {
  tone = dealt_tone(@found, light_share)
  loudness = dealt_loudnesses[Int(@found) % dealt_loudnesses.size]
  prints = Print.all.filter(kind => kind.loudness == loudness)
  print = prints[@rng.below(prints.size)]
  broadest = [30, 20, 12, 9][print.loudness]
  cloth = Rect { width: @rng.between(24, 42), height: @rng.between(broadest * 2 / 3, broadest) }
  @make(Fabric { print, tone, dye: @any_dye(), accent: @any_dye() }, cloth)
}

fn Attic.any_dye(edit self) -> Dye { @palette.dyes[@rng.below(@palette.dyes.size)] }
