// Helpers that several modules' tests share.
import ./pitches { Site }

pub fn site(name: Str) -> Site { pitches.find_site(name) else panic("no such site") }
