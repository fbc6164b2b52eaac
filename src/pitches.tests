import ./fixtures { site }

test "a double site stays within one area" {
  expect sites_of_width(2).map(each => each.name()).join(" ") == "AB BC DE FG GH IJ JK KL"
  expect find_site(each("CD", "AC", "ABC", "M", "")) is none
  expect site("ab") == Site { first: :a, last: :b }
}

test "only sites that stand side by side are next to each other" {
  expect site("AB").is_next_to(site("C")) and site("KL").is_next_to(site("IJ"))
  expect not site("A").is_next_to(site("C")) and not site("C").is_next_to(site("D"))
}

test "each pitch has its own square, and neighbors are neighbors on the map too" {
  (one, other) = (each(Pitch.all), each(Pitch.all))
  expect (one.square == other.square) == (one == other)
  expect site(one.name).is_next_to(site(other.name)) == ((one.square - other.square).abs() == 1)
}
