// Lemmas for `story`: a name gives its parts, and those give its number.
part of remnants

// This is the first byte of the ’ that ends an owner.
const apostrophe: u8 = 0xE2

proof fn a_name_gives_its_parts(a: Str, b: Str, x: Str, y: Str, m: Int, n: Int) {
  require not a.bytes.has(apostrophe) and not b.bytes.has(apostrophe)
  require not x.bytes.has('#') and not y.bytes.has('#')
  claim if "{a}’s {x}" == "{b}’s {y}" { a == b and x == y }
  claim "{a}’s {x}" != "{b}’s {y} #{n}" and "{a}’s {x} #{m}" != "{b}’s {y}"
  claim if "{a}’s {x} #{m}" == "{b}’s {y} #{n}" { a == b and x == y and m == n }
}

proof fn owners_differ(i: Int, j: Int) {
  require 0 <= i < owners.size and 0 <= j < owners.size
  claim not owners[i].bytes.has(apostrophe) and not owners[j].bytes.has(apostrophe)
  claim if owners[i] == owners[j] { i == j }
}

proof fn things_differ(a: Print, i: Int, b: Print, j: Int) {
  require 0 <= i < things_in(a).size and 0 <= j < things_in(b).size
  claim not things_in(a)[i].bytes.has('#') and not things_in(b)[j].bytes.has('#')
  claim if things_in(a)[i] == things_in(b)[j] { i == j }
}
