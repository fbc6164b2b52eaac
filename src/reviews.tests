fn rating_of(scores: [Stars]) -> Rating {
  rating(scores.map(score => Review { name: "Ito", stars: score, remark: "" }))
}

test "what each kind of trouble costs" {
  expect stars(Grievances { moves_before_arrival: 1 }, :finished) == 4
  expect stars(Grievances { moves_after_pitching: 1 }, :finished) == 3
  expect stars(Grievances { noisy_nights: 2 }, :finished) == 3
  expect stars(Grievances { cut_off_nights: 1, missed_wish: true }, :finished) == 3
  expect stars(Grievances { noisy_nights: 6 }, :finished) == 1
  expect stars(Grievances {}, :canceled) == 2
}

test "a review names each complaint" {
  review = write_review("Ito", Grievances { moves_before_arrival: 1, noisy_nights: 1 }, :finished)
  expect review.remark == "Not the pitch we booked. Next door knew one song."
}

test "the rating starts at three stars, and forgets all but ten reviews" {
  expect rating_of([]) == 30 and rating_of([5, 5, 1]) == 32
  expect rating_of([1, 5, 5, 5, 5, 5, 5, 5, 5, 5, 5]) == 50
}

test "one more star never lowers the rating" (
  before: List<Stars>,
  score: Stars,
  after: List<Stars>,
) {
  if score < 5 {
    expect rating_of(before + [score] + after) <= rating_of(before + [score + 1] + after)
  }
}

test "even the worst campground gets a call on a lucky day" { expect calls_in_a_day(10, 9) == 1 }
