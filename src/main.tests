// These tests run the real main on a simulated machine.
import server/scenarios { becomes_true, run_command, start_command }

fn with_tool(scene: fn()) { scenarios.run(main, autostart: false, scene) }

fn transcript(seed: Int, input: Str) -> Text {
  result = run_command("--seed {seed}", input: input)
  expect result.exit_code == 0 and result.stderr == ""
  result.stdout
}

// No day has more than five calls.
const idle_day = "refuse\n".repeat(5) + "night\n"

test "a season ends by itself after its last night" with scenarios {
  with_tool(() => {
    output = transcript(1, idle_day.repeat(30))
    expect output.count("--- Night") == 28
    expect output.ends_with("The landlord lets the dunes go back to the rabbits.\n\n")
  })
}

test "quit and the end of the input both stop the game" with scenarios {
  with_tool(() => {
    expect transcript(1, "quit\nmap\n")
      == transcript(1, "") + "You hang up your waders with £0 in the tin.\n\n"
  })
}

test "a seed repeats its season" with scenarios {
  with_tool(() => {
    input = idle_day.repeat(3)
    expect transcript(7, input) == transcript(7, input)
    expect transcript(7, input).lines()[1..] != transcript(8, input).lines()[1..]
  })
}

test "each line is answered before the next is read" with scenarios {
  with_tool(() => {
    process = start_command("")
    expect becomes_true(1s, () => process.stdout().contains("=== Day 1 of 28"))
    process.type_bytes([0xff, '\n'])
    expect becomes_true(1s, () => process.stdout().contains("That isn't a command."))
    process.close_input()
    expect process.wait_for_exit(1s) == 0
  })
}

test "a bad seed is refused" with scenarios {
  with_tool(() => {
    expect run_command(each("--seed x", "--seed -1", "--seed 4294967296")).exit_code == 2
  })
}
