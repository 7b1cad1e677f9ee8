test "an armful has every tone, only its palette's dyes, and no number twice" {
  var attic = Attic(each(1, 2, 3), :indigo_vat)
  fabrics = List.filled_by(15, _ => attic.rummage().fabric)
  expect Set.of(fabrics.map(found => found.tone)).size == lightest + 1
  expect Set.of(fabrics.map(found => found.remnant)).size == 15
  expect fabrics.all(found => found.dye is :indigo | :teal | :ash)
}

expect story(Fabric { remnant: 7, tone: 0 }) == "Aunt Ida’s work shirt"
expect story(Fabric { remnant: 7, tone: 0, print: :fish }) == "Aunt Ida’s scarf"
