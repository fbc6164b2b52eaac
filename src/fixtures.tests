// Helpers that several modules' tests share.
import ./parties { Kind, Party, Stay }
import ./pitches { Site }
import ./register { Booking }

pub fn site(name: Str) -> Site { pitches.find_site(name) else panic("no such site") }

pub fn party(name: Str, kind: Kind, first: Int, last: Int) -> Party {
  Party { name, kind, stay: Stay { first, last } }
}

pub fn booking(guests: Party, site_name: Str) -> Booking {
  Booking { party: guests, site: site(site_name), rate: guests.kind.price_of(site(site_name)) }
}
