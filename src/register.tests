import ./fixtures { booking, party, site }

fn with_family_on_ab() -> Register {
  var register = Register.new()
  register.put(booking(party("Ito", :family, 3, 5), "AB"))
  register
}

test "either half of a double site is taken, from its first night to its last" {
  var register = with_family_on_ab()
  night = each(3, 4, 5)
  expect register.put(booking(party("Kim", :couple, night, night), each("A", "B"))) fails Taken {
    ..,
  }

  expect register.put(booking(party("Kim", :students, 1, 9), "BC")) fails Taken { .. }
  expect register.bookings.size == 1
}

test "the same ground is free on the nights before and after" {
  var register = with_family_on_ab()
  register.put(booking(party("Kim", :couple, 1, 2), "A"))
  register.put(booking(party("Lund", :couple, 6, 7), "A"))
  expect register.in_order().map(each => each.party.name) == ["Kim", "Ito", "Lund"]
}

test "a party can shift onto half of its own site, which frees the other half" {
  var register = with_family_on_ab()
  register.put(booking(party("Ito", :family, 3, 5), "BC"))
  register.put(booking(party("Kim", :couple, 3, 5), "A"))
  expect register.bookings.size == 2
}

test "neighbors have to be there on the same night" {
  register = with_family_on_ab()
  (early, late) = (party("Kim", :surfers, 1, 2), party("Kim", :surfers, 5, 6))
  expect register.neighbors(early, site("C"), early.stay).is_empty()
  expect register.neighbors(late, site("C"), late.stay).size == 1
}
