// A second set of books for the whole game, kept from what each reply says. They have their own
// prices and their own rules for stars, so that a slip in the game's isn't repeated here.
import ./game { Game }
import ./pages
import ./parties { Kind }
import ./pitches
import ./random_play { Turn, each_turn }
import ./register { Booking }
import ./screens { opening, show }
import ./session { Reply }

table list_price(letter: u8) -> Int {
  'A'        => 50
  'B' or 'E' => 45
  'C' or 'D' => 40
  'F'..='H'  => 30
  else       => 15
}

table percent(kind: Kind) -> Int {
  :couple              => 140
  :birders or :reunion => 120
  :family or :cyclists => 100
  :surfers             => 80
  :students            => 60
}

fn price(letters: Str, kind: Kind) -> Int { letters.bytes.sum(list_price) * percent(kind) / 100 }

table wished_for(kind: Kind) -> Str {
  :couple or :surfers or :reunion => "ABCDE"
  :family or :birders             => "FGH"
  :students or :cyclists          => "ABCDEFGHIJKL"
}

// A party, as the test has it in its books. `ground` is the letters of its pitches.
data Guest {
  kind: Kind,
  ground: Text,
  first: Int,
  last: Int,
  quote: Int,
  owes: Int = 0,
  stars_lost: Int = 0,
  missed_wish: Bool = false,
}

fn Guest.rate_on(self, letters: Str) -> Int { min(@quote, price(letters, @kind)) }

fn Guest.stars(self, from: Int) -> Int {
  max(from - @stars_lost - (if @missed_wish { 1 } else { 0 }), 1)
}

fn Guest.wakes(self, sleeper: Guest) -> Bool {
  rows = "ABC DE FGH IJKL"
  @kind is :surfers | :students | :reunion
    and sleeper.kind is :couple | :family | :birders
    and (rows.contains(@ground + sleeper.ground) or rows.contains(sleeper.ground + @ground))
}

fn Guest.move_to(edit self, letters: Str) {
  @ground = letters
  has_slept = @owes > 0
  @stars_lost += if has_slept { 2 } else { 1 }
}

data Books { guests: Map<Text, Guest> = Map(), takings: Int = 0, stars: Map<Text, Int> = Map() }

fn Books.note(edit self, reply: Reply) {
  match reply {
    :booked(booking) => {
      (party, letters) = (booking.party, booking.site.name())
      expect not @guests.has(party.name)
      @guests[party.name] = Guest {
        kind: party.kind,
        ground: letters,
        first: party.stay.first,
        last: party.stay.last,
        quote: price(letters, party.kind),
      }
    }
    :moved(booking) => @guests[booking.party.name].move_to(booking.site.name())
    :swapped(first, second) => {
      (one, other) = (first.party.name, second.party.name)
      (ones_ground, others_ground) = (@guests[one].ground, @guests[other].ground)
      @guests[one].move_to(others_ground)
      @guests[other].move_to(ones_ground)
    }
    :canceled(departure) => {
      guest = @guests.swap_remove(departure.booking.party.name) else panic("it was booked")
      @takings += guest.owes
      @stars[departure.booking.party.name] = guest.stars(2)
    }
    :morning(report) => @note_night(report)
    else => {}
  }
}

fn Books.note_night(edit self, report: game.Report) {
  in_camp = @guests.values().filter(guest => guest.first <= report.night <= guest.last)
  var occupied = Set<u8>()
  for name in @guests.keys() {
    edit guest = @guests[name]
    if not guest.first <= report.night <= guest.last { continue }
    for letter in guest.ground.bytes {
      expect not occupied.has(letter)
      occupied.add(letter)
    }

    guest.owes += guest.rate_on(guest.ground)
    if not wished_for(guest.kind).contains(guest.ground) { guest.missed_wish = true }
    if in_camp.any(other => other.wakes(guest)) { guest.stars_lost += 1 }
    slept = report.sleeps.first_where(each => each.booking.party.name == name)
      else panic("everyone in camp is in the report")
    if slept.impact is :cut_off and guest.kind is not :birders | :surfers | :students {
      guest.stars_lost += 1
    }

    is_soaked = pitches.Pitch.all.any(
      pitch => guest.ground.contains(pitch.letter()) and report.water[pitch.square] is not none
    )
    if is_soaked or guest.last == report.night {
      @takings += if is_soaked { -100 * guest.ground.size } else { guest.owes }
      @stars[name] = if is_soaked { 1 } else { guest.stars(5) }
      _ = @guests.swap_remove(name)
    }
  }
}

// The nights of a new booking's stay on which the tide table lists one of its pitches as flooding.
fn floods_in_tide_table(season: Game, booking: Booking) -> List<Int> {
  pages.tides(season).lines()[1..].filter_map(line => {
    tonight = line.words().first()?.to_int() else panic("a row starts with its night")
    flooded = try line.cut_text(" floods ").1
    is_hit = booking.site.name().bytes.any(letter => flooded.has(letter))
    if is_hit and booking.party.stay.includes(tonight) { tonight } else { none }
  })
}

fn placed_by(reply: Reply) -> List<Booking> {
  match reply {
    :booked(booking) | :moved(booking) => [booking]
    :swapped(first, second) => [first, second]
    else => []
  }
}

test "in any season, the books balance and every flood was on the screen before" (seed: u32) {
  set_time_limit(120s)
  var books = Books {}, last_screen = opening(Game.new(seed), seed)
  each_turn(seed, (Turn { reply, playing, .. }, edit _rng) => {
    for booking in placed_by(reply) {
      for tonight in floods_in_tide_table(playing.game, booking) {
        expect last_screen.contains("night {tonight}: {booking.site.name()} FLOODS")
      }
    }

    books.note(reply)
    expect playing.game.takings == books.takings
    expect playing.game.register.bookings.size == books.guests.size
    expect playing.game.duckboards.size <= 3
    last_screen = show(reply, playing.game)
    expect last_screen.ends_with("\n")
    if playing.game.is_over {
      expect books.guests.is_empty()
      expect Map.of(playing.game.reviews, review => (review.name, Int(review.stars))) == books.stars
    }
  })
}

// The price on each row of a screen that has one, by the row's first word.
fn prices_on(shown: Str) -> Map<Text, Int> {
  var prices = Map<Text, Int>()
  for row in shown.lines() {
    (left, some(right)) = row.cut_text("£") else continue
    label = left.words().first() else panic("a row has a label")
    prices[label] = right.words().first()?.to_int() else panic("a price is a number")
  }

  prices
}

test "in any season, the prices in the tables and the bookings are the ones that get paid" (
  seed: u32,
) {
  set_time_limit(120s)
  var books = Books {}
  each_turn(seed, (Turn { reply, playing, .. }, edit _rng) => {
    books.note(reply)
    expect playing.game.takings == books.takings
    expect prices_on(pages.bookings(playing.game))
      == Map.of_pairs(books.guests.map((name, guest) => (name, guest.rate_on(guest.ground))))

    if reply is :options(booking) {
      guest = books.guests[booking.party.name]
      nights = guest.last - max(guest.first, playing.game.today) + 1
      for letters, shown in prices_on(show(reply, playing.game)) {
        expect shown == guest.rate_on(letters) * nights
      }
    } else if reply is :page(:call) | :turned_away(_) and playing.game.caller() is some(party) {
      for letters, shown in prices_on(show(reply, playing.game)) {
        expect shown == price(letters, party.kind) * party.stay.nights()
      }
    }
  })
}
