// Phrases that several screens share.
import ./parties { Stay }
import ./reviews { Rating, Review }
import ./weather { Prediction }

pub fn meters(centimeters: Int) -> Text { "{centimeters / 100}.{(centimeters % 100).zero_pad(2)}" }

pub fn pounds(amount: Int) -> Text {
  "{if amount < 0 { "-" } else { "" }}£{amount.abs().with_commas()}"
}

pub fn rating(tenths: Rating) -> Text { "{tenths / 10}.{tenths % 10} stars" }

pub fn nights(stay: Stay) -> Text {
  if stay.first == stay.last { "night {stay.first}" } else { "nights {stay.first}-{stay.last}" }
}

pub fn review(written: Review) -> Text {
  "{"*".repeat(written.stars).pad_end(5, '.')} \"{written.remark}\""
}

pub fn prediction(predicted: Prediction) -> Text {
  wind = predicted.wind else return "tide {meters(predicted.tide)} m"
  "tide {meters(predicted.tide)} m, {wind.title}, so about {meters(predicted.level())} m"
}

// A file's name as it's typed to a shell. `shlex.quote` would leave one such as a+b bare.
pub fn shell_word(name: Str) -> Text {
  is_plain = name.bytes.all(byte => byte is 'a'..='z' | 'A'..='Z' | '0'..='9' | '.' | '_' | '-')
  if is_plain { name } else { "'" + name.replace("'", `'\''`) + "'" }
}

// Joins lines into a screen, without the padding that a table leaves at their ends.
pub fn screen(lines: [Text]) -> Text {
  claim every line in lines { result.contains(line.trim_end()) }

  lines.map(line => "{line.trim_end()}\n").join("")
}

expect meters(405) == "4.05" and pounds(1200) == "£1,200" and rating(38) == "3.8 stars"
expect pounds(-100) == "-£100"
expect review(Review { name: "Ito", stars: 3, remark: "Fine." }) == "***.. \"Fine.\""
