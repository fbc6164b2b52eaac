// The example in README.md.
import server/scenarios
import ./harness { transcript, with_tool }

const readme: [u8] = embed "../../README.md"

test "the README's first day runs as it's shown" with scenarios {
  section = readme.utf8()?.split_text("### ").first_where(part => part.starts_with("A first day"))
    else panic("the README has that section")
  var typed = "", shown = ""
  for line in section.lines() {
    if line.strip_prefix("    > ") is some(command) {
      typed.add("{command}\n")
    } else if line.is_empty() or line.starts_with("    ") {
      shown.add("{line.trim_prefix("    ")}\n")
    }
  }

  expect section.contains("`tmp/main --seed 66`") and shown.starts_with("\n=== Day 1")
  with_tool(() => {
    expect transcript(66, typed).trim_end().ends_with(shown.trim_end())
  })
}
