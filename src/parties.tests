import ./fixtures { site }

test "callers have different names, and ask for nights that are still to come" (seed: u32) {
  var rng = random.new(seed), names = Set<Text>()
  for days_before, callers in possible_callers(edit rng) {
    for party in callers {
      names.add(party.name.lower_ascii())
      expect days_before < party.stay.first <= days_before + 1 + longest_notice
    }
  }

  expect names.size == season_nights * busiest_day
}

test "the price depends on the pitches and on the party" {
  expect Kind.couple.price_of(site("A")) == 70 and Kind.surfers.price_of(site("A")) == 40
  expect Kind.family.price_of(site("FG")) == 60 and Kind.students.price_of(site("IJ")) == 18
}

test "one party can arrive on the day that another leaves" {
  expect not Stay { first: 1, last: 3 }.overlaps(Stay { first: 4, last: 5 })
  expect Stay { first: 1, last: 4 }.overlaps(Stay { first: 4, last: 5 })
}

pub fn every_name() -> List<Text> { surnames }
