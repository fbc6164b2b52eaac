import ./fixtures { booking, party, site }

// Writes a booking in, once its ground has been found to be free.
fn Register.check_and_put(edit self, entry: Booking) {
  expect @obstacle(entry.party, entry.site) is none
  @put(entry)
}

fn with_family_on_ab() -> Register {
  var register = Register.new()
  register.check_and_put(booking(party("Ito", :family, 3, 5), "AB"))
  register
}

test "either half of a double site is taken, from its first night to its last" {
  register = with_family_on_ab()
  ito = register.bookings["Ito"]
  night = each(3, 4, 5)
  expect register.obstacle(party("Kim", :couple, night, night), site(each("A", "B"))) == ito
  expect register.obstacle(party("Kim", :students, 1, 9), site("BC")) == ito
}

test "the same ground is free on the nights before and after" {
  var register = with_family_on_ab()
  register.check_and_put(booking(party("Kim", :couple, 1, 2), "A"))
  register.check_and_put(booking(party("Lund", :couple, 6, 7), "A"))
  expect register.in_order().map(each => each.party.name) == ["Kim", "Ito", "Lund"]
}

test "a party can shift onto half of its own site, which frees the other half" {
  var register = with_family_on_ab()
  register.check_and_put(booking(party("Ito", :family, 3, 5), "BC"))
  register.check_and_put(booking(party("Kim", :couple, 3, 5), "A"))
  expect register.bookings.size == 2
}

test "neighbors have to be there on the same night" {
  register = with_family_on_ab()
  (early, late) = (party("Kim", :surfers, 1, 2), party("Kim", :surfers, 5, 6))
  expect register.neighbors(early, site("C"), early.stay).is_empty()
  expect register.neighbors(late, site("C"), late.stay).size == 1
}
