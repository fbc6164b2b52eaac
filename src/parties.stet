// The parties who call, and what they ask for.
import random
import ./pitches { Area, Site }
import ./weather { Night, season_nights }

pub table Wish | request: Str {
  sea_view     | "They hope for a sea view."
  shelter      | "They hope for the Hollow."
  nothing      | "Anywhere will do."
}

pub fn Wish.is_met_by(self, area: Area) -> Bool {
  match self {
    :sea_view => area.has_sea_view
    :shelter => area is :hollow
    :nothing => true
  }
}

// A loud party keeps a light sleeper next door awake.
pub type Habit = loud | light_sleeper | sound_sleeper

// `width` is the pitches that they need, `percent` is how much of the list price they'll pay, and
// those who wade don't mind a flooded path.
pub table Kind | title: Str     | width: Int | percent: Int | habit: Habit   | wish: Wish | wades: Bool {
  couple       | "a couple"     | 1          | 140          | :light_sleeper | :sea_view  | false
  family       | "a family"     | 2          | 100          | :light_sleeper | :shelter   | false
  birders      | "birdwatchers" | 1          | 120          | :light_sleeper | :shelter   | true
  surfers      | "surfers"      | 1          | 80           | :loud          | :sea_view  | true
  students     | "students"     | 2          | 60           | :loud          | :nothing   | true
  reunion      | "a reunion"    | 2          | 120          | :loud          | :sea_view  | false
  cyclists     | "cyclists"     | 1          | 100          | :sound_sleeper | :nothing   | false
}

// How often each kind calls, and the fewest and most nights that it stays.
table pattern(kind: Kind) -> (F64, Int, Int) {
  :couple   => (4.0, 2, 4)
  :family   => (3.0, 3, 6)
  :birders  => (2.0, 2, 5)
  :surfers  => (4.0, 2, 6)
  :students => (2.0, 2, 5)
  :reunion  => (1.0, 2, 3)
  :cyclists => (3.0, 1, 2)
}

// The nights from `first` to `last`. The party leaves on the morning after the last.
pub data Stay { first: Night, last: Night } where first <= last

pub fn Stay.nights(self) -> Int { @last - @first + 1 }

pub fn Stay.includes(self, night: Int) -> Bool { @first <= night <= @last }

pub fn Stay.overlaps(self, other: Stay) -> Bool { @first <= other.last and other.first <= @last }

pub data Party { name: Text, kind: Kind, stay: Stay }

// A name picks out the same party however it's capitalized.
pub spec fn Party.key(self) -> [u8] { @name.bytes.lower_ascii() }

// What this kind of party pays for a night on the site, in whole pounds.
pub fn Kind.price_of(self, site: Site) -> Int {
  claim result == @share_of_list_price(site)

  site.pitches().sum(pitch => pitch.price) * @percent / 100
}

pub spec fn Kind.share_of_list_price(self, site: Site) -> Int {
  claim result > 0

  list_price = site.first.price + (if site.last == site.first { 0 } else { site.last.price })
  list_price * @percent / 100
}

// The most days ahead that anyone calls.
const longest_notice = 7

const phone_book = """
  Abara Acheson Adeyemi Ainsley Akhtar Alder Amato Archer Ashby Baines Banerjee Barlow Bello Birch
  Blythe Bowen Brandt Brook Byrne Calder Carver Castro Chan Chandra Clegg Cohen Conti Costa Crane
  Dalby Darzi Dawes Devlin Diallo Doyle Drake Dubois Dunne Eames Eklund Ellery Engel Evans Farah
  Farrow Fenwick Finch Flores Frost Fujita Gale Garcia Gill Goode Gray Gupta Haddad Hale Hansen Hart
  Heron Holt Hughes Ibarra Ingram Iqbal Irwin Ito Jansen Jarvis Jones Joshi Kaur Keane Kemp Khan Kim
  Kovac Lamb Larkin Lind Lloyd Lopez Lowry Lund Mackay Malik Marsh Mensah Meyer Moreau Moss Murphy
  Nagy Nair Nash Nguyen Nolan Novak Oakes Okafor Olsen Ortiz Owen Park Patel Penn Petrov Pike Price
  Quill Quinn Rahman Reed Reyes Rhys Rossi Rowan Ruiz Sato Shah Shaw Silva Singh Soto Stone Swift
  Tan Tate Thorne Torres Tran Tudor Underhill Usman Vance Varga Vega Vidal Wade Walsh Webb Weiss Wolfe
  Wong Wren Yates Yilmaz Young Zamora Zhang Ziegler
  """

const surnames: List<Text> = phone_book.words().map(name => "{name}")

// The build works this out, since the list is too long for a proof to go through.
const surnames_differ: Bool = all_differ(surnames)

fn all_differ(names: [Text]) -> Bool {
  every at in 0..names.size {
    every earlier in 0..at { not names[at].equals_no_case_ascii(names[earlier]) }
  }
}

// The most calls that a day can bring.
pub const busiest_day = 5

// Each day's callers ask for that night or later ones.
pub spec fn call_in_time(days: [List<Party>]) -> Bool {
  every days_before, callers in days {
    every party in callers { party.stay.first > days_before }
  }
}

pub spec fn have_their_own_names(days: [List<Party>]) -> Bool {
  every day, callers in days {
    every at, party in callers {
      every other_day, others in days {
        every other_at, other in others {
          if party.key() == other.key() { day == other_day and at == other_at }
        }
      }
    }
  }
}

// Everyone who might call on each day of the season. Reviews decide how many of them do. No two
// have the same name, so a name is enough to pick out a booking.
pub fn possible_callers(edit rng: random.Rng) -> List<List<Party>> {
  claim call_in_time(result)
  claim have_their_own_names(result)

  var names = copy surnames
  prove surnames_differ
  prove surnames.all_distinct(name => name.bytes.lower_ascii())
  rng.shuffle(edit names)
  proof permutation_distinct(names, surnames, name => name.bytes.lower_ascii())
  List.filled_by(season_nights, days_before => draw_day(names, days_before + 1, edit rng))
}

// Each day has its own names, which are dealt from the end of the list.
fn draw_day(names: [Text], today: Night, edit rng: random.Rng) -> List<Party> {
  claim result.size == busiest_day
  claim every at, party in result {
    party.name == names[names.size - 1 - (today - 1) * busiest_day - at]
      and party.stay.first >= today
  }

  top = names.size - 1 - (today - 1) * busiest_day
  List.filled_by(busiest_day, at => draw_party(names[top - at], today, edit rng))
}

fn draw_party(name: Str, today: Night, edit rng: random.Rng) -> Party {
  kind = Kind.all[rng.weighted(Kind.all.map(each => pattern(each).0)) else panic("someone calls")]
  (_, shortest, longest) = pattern(kind)

  // Cyclists turn up at short notice. So does everyone as the campground opens, or it would stand
  // empty for a week.
  notice = if kind is :cyclists { 1 } else { min(2 * today - 1, longest_notice) }
  first = rng.between(today, min(today + notice, season_nights))
  last = min(first + rng.between(shortest, longest) - 1, season_nights)
  Party { name, kind, stay: Stay { first, last } }
}
