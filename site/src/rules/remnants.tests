test "an armful has its share of lights, only its palette's dyes, and no number twice" {
  var attic = Attic(each(1, 2, 3), :indigo_vat)
  fabrics = List.filled_by(60, _ => attic.rummage(0.25).fabric)
  expect Set.of(fabrics.map(found => found.tone)).size == lightest + 1
  expect Set.of(fabrics.map(found => found.remnant)).size == 60
  expect 13 <= fabrics.count(found => found.tone > 5) <= 16
  expect fabrics.all(found => found.dye is :indigo | :teal | :ash)
}

expect story(Fabric { remnant: 7, tone: 0 }) == "Aunt Ida’s work shirt"
expect story(Fabric { remnant: 7, tone: 0, print: :fish }) == "Aunt Ida’s scarf"
