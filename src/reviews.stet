// What guests make of a stay, and what their reviews do to demand.
import ./parties { busiest_day }

pub type Stars = Int where 1 <= it <= 5

// Everything that a party holds against the campground so far.
pub data Grievances {
  moves_before_arrival: Size = 0,
  moves_after_pitching: Size = 0,
  noisy_nights: Size = 0,
  cut_off_nights: Size = 0,
  missed_wish: Bool = false,
}

pub spec fn Grievances.include(self, others: Grievances) -> Bool {
  others.moves_before_arrival <= @moves_before_arrival
    and others.moves_after_pitching <= @moves_after_pitching
    and others.noisy_nights <= @noisy_nights
    and others.cut_off_nights <= @cut_off_nights
    and (@missed_wish or not others.missed_wish)
}

pub type Ending = finished | canceled | soaked

pub fn stars(grievances: Grievances, ending: Ending) -> Stars {
  // Five stars mean that nothing went wrong.
  claim (result == 5) == (grievances == Grievances {} and ending is :finished)

  // Guests hate being asked to move, and a wet sleeping bag is as bad as it gets.
  claim if grievances.moves_after_pitching > 0 { result <= 3 }
  claim if ending is :soaked { result == 1 }

  lost = grievances.moves_before_arrival
    + 2 * grievances.moves_after_pitching
    + grievances.noisy_nights
    + grievances.cut_off_nights
    + (if grievances.missed_wish { 1 } else { 0 })

  match ending {
    :finished => max(5 - lost, 1)
    :canceled => max(2 - lost, 1)
    :soaked => 1
  }
}

pub proof fn trouble_never_improves_a_review(less: Grievances, more: Grievances, ending: Ending) {
  require more.include(less)
  claim stars(more, ending) <= stars(less, ending) <= stars(less, :finished)
}

pub data Review { name: Text, stars: Stars, remark: Text }

pub fn write_review(name: Str, grievances: Grievances, ending: Ending) -> Review {
  Review { name, stars: stars(grievances, ending), remark: remark(name, grievances, ending) }
}

// A review names every complaint, so the player can see where each star went.
fn remark(name: Str, grievances: Grievances, ending: Ending) -> Text {
  if ending is :soaked { return in_voice_of(name, soaked_remarks) }

  var complaints = List<Text>()
  if ending is :canceled { complaints.push("They canceled on us.") }
  if grievances.moves_after_pitching > 0 { complaints.push(in_voice_of(name, moved_remarks)) }
  if grievances.moves_before_arrival > 0 { complaints.push("Not the pitch we booked.") }
  if grievances.noisy_nights > 0 { complaints.push(in_voice_of(name, noise_remarks)) }
  if grievances.cut_off_nights > 0 { complaints.push(in_voice_of(name, cut_off_remarks)) }
  if grievances.missed_wish { complaints.push("We'd hoped for a different spot.") }
  if complaints.is_empty() { in_voice_of(name, happy_remarks) } else { complaints.join(" ") }
}

const soaked_remarks: List<Text> = [
  "Woke up afloat. There was a crab in my sleeping bag.",
  "We asked for a holiday by the sea, not in it.",
  "The air bed left without us.",
]

const moved_remarks: List<Text> = [
  "Forty pegs in, and they made us move.",
  "We spent our holiday carrying a tent.",
]

const noise_remarks: List<Text> = [
  "Next door knew one song.",
  "Bongos until three in the morning.",
  "Not a wink of sleep.",
]

const cut_off_remarks: List<Text> = [
  "We had to wade to the toilets.",
  "Nobody said that we'd be on an island.",
]

const happy_remarks: List<Text> = [
  "Fell asleep to the waves. Perfect.",
  "Best brew we ever had.",
  "Curlews at dawn, stars at night.",
  "The warden really knows the tides.",
  "Sand in everything, and we loved it.",
  "See you next summer.",
]

fn in_voice_of(name: Str, remarks: [Text]) -> Text {
  remarks[name.bytes.sum(byte => Int(byte)) % remarks.size]
}

// The average of the latest ten reviews, in tenths of a star.
pub type Rating = Int where 10 <= it <= 50

// Until there are ten reviews, last year's three-star ones make up the number.
pub fn rating(reviews: [Review]) -> Rating {
  latest = reviews.last_items(10)
  latest.sum(review => Int(review.stars)) + 3 * (10 - latest.size)
}

pub proof fn better_reviews_never_lower_the_rating(worse: [Review], better: [Review]) {
  require worse.size == better.size
  require every at in 0..worse.size { worse[at].stars <= better[at].stars }
  claim rating(worse) <= rating(better)
}

pub type Luck = Int where 0 <= it < 10

// On average, a day brings half a call fewer than the rating has stars.
pub fn calls_in_a_day(rating: Rating, luck: Luck) -> Int {
  claim 0 <= result <= busiest_day

  (rating - 5 + luck) / 10
}

pub proof fn a_better_rating_never_brings_fewer_calls(worse: Rating, better: Rating, luck: Luck) {
  require worse <= better
  claim calls_in_a_day(worse, luck) <= calls_in_a_day(better, luck)
  claim if better >= worse + 10 { calls_in_a_day(worse, luck) < calls_in_a_day(better, luck) }
}
