// Reads a line that the player typed.
import ./ground { Dip }
import ./pitches { Site }

// The things that can be looked up.
pub type Page = call | map | tides | pitches | bookings | reviews | help | rules

pub type Command =
  | look(Page)
  | options(name: Text)
  | book(Site)
  | refuse
  | move(name: Text, Site)
  | swap(first: Text, second: Text)
  | cancel(name: Text)
  | confirm
  | lay(Dip)
  | lift(Dip)
  | night
  | save(name: Text)
  | quit

pub type Mistake = unknown | usage(Text) | no_such_site | no_such_dip

// An empty line shows the current call again.
pub fn parse(line: Str) -> Command {
  lower = line.lower_ascii()
  words = lower.words().list()
  match words {
    [] => :look(:call)
    ["book" | "b", name] => :book(parse_site(name))
    ["refuse" | "r"] => :refuse
    ["yes" | "y"] => :confirm
    ["no" | "n"] => :look(:call)
    ["move", name] => :options(name)
    ["move", name, to] => :move(name, parse_site(to))
    ["swap", first, second] => :swap(first, second)
    ["cancel", name] => :cancel(name)
    ["lay", dip] => :lay(parse_dip(dip))
    ["lift", dip] => :lift(parse_dip(dip))
    ["night"] => :night
    ["save", _] => :save(line.words().list()[1])  // A file's name keeps its capitals.
    ["quit"] => :quit
    ["?"] => :look(:help)
    ["book" | "b", ..] => fail Mistake.usage("book SITE, as in `book C` or `book FG`")
    ["move", ..] => fail Mistake.usage("move NAME SITE, or just move NAME to see what's free")
    ["swap", ..] => fail Mistake.usage("swap NAME NAME")
    ["cancel", ..] => fail Mistake.usage("cancel NAME")
    ["save", ..] => fail Mistake.usage("save NAME")
    ["lay" | "lift", ..] => fail Mistake.usage("{words[0]} DIP, as in `{words[0]} 3`")
    [word] => :look(Page.from_name(word) else fail Mistake.unknown)
    else => fail Mistake.unknown
  }
}

fn parse_site(name: Str) -> Site { pitches.find_site(name) else fail Mistake.no_such_site }

fn parse_dip(digits: Str) -> Dip {
  number = digits.to_int() else fail Mistake.no_such_dip
  Dip.of(number) else fail Mistake.no_such_dip
}
