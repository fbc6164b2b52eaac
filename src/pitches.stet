// The twelve pitches, and the sites that parties take on them.
import ./grid { Square }

pub table Area | title: Str | has_sea_view: Bool {
  strand       | "Strand"   | true
  point        | "Point"    | true
  hollow       | "Hollow"   | false
  field        | "Field"    | false
}

// An area's pitches are listed as they stand, side by side. The price is in pounds for a night.
pub table Pitch | area: Area | square: Square | price: Int {
  a             | :strand    | 11             | 50
  b             | :strand    | 12             | 45
  c             | :strand    | 13             | 40
  d             | :point     | 17             | 40
  e             | :point     | 18             | 45
  f             | :hollow    | 67             | 30
  g             | :hollow    | 68             | 30
  h             | :hollow    | 69             | 30
  i             | :field     | 61             | 15
  j             | :field     | 62             | 15
  k             | :field     | 63             | 15
  l             | :field     | 64             | 15
}

pub fn Pitch.letter(self) -> Text { @name.upper_ascii() }

// The ground that one party holds: one pitch, or two side by side.
pub data Site { first: Pitch, last: Pitch }
  where 0 <= Int(last) - Int(first) <= 1 and first.area == last.area

// A site is written as its letters, such as "C" or "AB".
pub fn Site.name(self) -> Text { @pitches().map(pitch => pitch.letter()).join("") }

pub fn Site.pitches(self) -> List<Pitch> {
  if @first == @last { [@first] } else { [@first, @last] }
}

pub spec fn Site.width(self) -> Int { Int(@last) - Int(@first) + 1 }

pub fn Site.covers(self, pitch: Pitch) -> Bool { pitch == @first or pitch == @last }

pub fn Site.overlaps(self, other: Site) -> Bool { @covers(other.first) or @covers(other.last) }

pub fn Site.is_next_to(self, other: Site) -> Bool {
  @first.area == other.first.area
    and (Int(@last) + 1 == Int(other.first) or Int(other.last) + 1 == Int(@first))
}

// Every site of this many pitches, from west to east within each area.
pub fn sites_of_width(width: Int) -> List<Site> {
  var sites = List<Site>()
  for first in Pitch.all {
    last = Pitch.all.get(Int(first) + width - 1) else continue
    if first.area == last.area { sites.push(Site { first, last }) }
  }

  sites
}

pub fn find_site(name: Str) -> Site? {
  wanted = name.upper_ascii()
  (sites_of_width(1) + sites_of_width(2)).first_where(site => site.name() == wanted)
}
