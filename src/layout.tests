import ./fixtures { site }

fn sample() -> List<u8> {
  changes: List<Change> = [:booked(site("FG")), :moved("Drake", site("IJ")), :laid(3), :turned_away]
  encode(Journal { seed: 1, changes })
}

test "any journal reads back, and a new change only adds to its bytes" (
  written: Journal,
  change: Change,
) {
  body = encode(written)
  expect body_in(contents(body)) == body and decode(body) == written
  expect encode(Journal { ..written, changes: written.changes + [change] }).starts_with(body)
}

test "a file that's cut anywhere is refused" {
  file = header(sample(), each(Stage.all)) + sample()
  for size in 0..file.size { expect body_in(file[..size]) is none }
}

test "a file with any byte changed to any other is refused" {
  whole = header(sample(), each(Stage.all)) + sample()
  for at in 0..whole.size {
    for flipped in u8(1)..=255 {
      var file = copy whole
      file[at] ^= flipped
      expect body_in(file) is none
    }
  }
}

test "bytes after the body are only passed over while a change is being added" (extra: List<u8>) {
  expect body_in(header(sample(), :adding) + sample() + extra) == sample()
  expect (body_in(contents(sample()) + extra) is none) == not extra.is_empty()
}

test "a body that isn't a journal is refused" {
  expect decode(sample()[..3]) is none
  expect decode(sample() + [0xff]) is none
}
