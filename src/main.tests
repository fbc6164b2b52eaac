// How the program starts, reads its lines and stops. The tests in scenes/ run it for the other
// subjects.
import server/scenarios { becomes_true, run_command, start_command }
import ./scenes/harness { goodbye, idle_day, transcript, with_tool }

test "a season ends by itself after its last night" with scenarios {
  with_tool(() => {
    output = transcript(1, idle_day.repeat(30))
    expect output.count("--- Night") == 28
    expect output.ends_with("The landlord lets the dunes go back to the rabbits.\n\n")
  })
}

test "quit and the end of the input both stop the game" with scenarios {
  with_tool(() => {
    expect transcript(1, "quit\nmap\n") == transcript(1, "") + goodbye()
  })
}

test "a seed repeats its season" with scenarios {
  with_tool(() => {
    input = idle_day.repeat(3)
    expect transcript(7, input) == transcript(7, input)
    expect transcript(7, input).lines()[1..] != transcript(8, input).lines()[1..]
  })
}

test "each line is answered before the next is read" with scenarios {
  with_tool(() => {
    process = start_command("")
    expect becomes_true(1s, () => process.stdout().contains("=== Day 1 of 28"))
    process.type_bytes([0xff, '\n'])
    expect becomes_true(1s, () => process.stdout().contains("That isn't a command."))
    process.close_input()
    expect process.wait_for_exit(1s) == 0
  })
}

test "a bad seed is refused" with scenarios {
  with_tool(() => {
    expect run_command(each("--seed x", "--seed -1", "--seed 4294967296")).exit_code == 2
  })
}

test "--resume can't be given with --seed" with scenarios {
  with_tool(() => {
    _ = transcript(1, "save Fresh\n")
    result = run_command("--resume Fresh --seed 1")
    expect result.exit_code == 2 and result.stdout == ""
  })
}
