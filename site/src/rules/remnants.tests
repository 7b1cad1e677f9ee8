test "an armful has its share of lights, only its palette's dyes, and no number twice" {
  var attic = Attic(each(1, 2, 3), :indigo_vat)
  fabrics = List.filled_by(60, _ => attic.rummage(0.25).fabric)
  expect Set.of(fabrics.map(found => found.tone)).size == lightest + 1
  expect Set.of(fabrics.map(found => found.remnant)).size == 60
  expect 13 <= fabrics.count(found => found.tone > 5) <= 16
  expect fabrics.all(found => found.dye is :indigo | :teal | :ash)
}

expect story(Fabric { remnant: 7, tone: 0 }) == "Granny Mae’s smock"
expect story(Fabric { remnant: 7, tone: 0, print: :fish }) == "Granny Mae’s ribbon"
expect story(Fabric { remnant: 160, tone: 0, print: :fish }) == "Granny Mae’s ribbon #2"

test "the first 150 names have no number, and a loud print is always from something narrow" {
  for number in 1..=1000 {
    for print in Print.all {
      name = story(Fabric { remnant: u32(number), print, tone: 0 })
      if number <= 150 {
        expect not name.bytes.any(byte => byte.is_digit() or byte == '#')
      }

      expect narrow_things.any(thing => name.contains("’s {thing}")) == (print.loudness >= 2)
    }
  }
}
