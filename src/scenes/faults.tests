// Saving while the disk fails, the power is cut or the game is killed.
import sim
import server/scenarios { main_host, read_file_bytes, remove_file, run_command, set_disk_fault }
import ../fixtures { site }
import ../journal { Change }
import ./harness {
  Mishap, cause, files_on_disk, goodbye, name_taken, not_saved_in, replies, resumed, saved_changes,
  saved_in, saving_game, transcript, with_tool,
}

const left_behind = "Couldn't save to Z.\nZ was left behind, and won't be kept up to date.\n\n"

test "if the file can't be made, play goes on unsaved" with scenarios {
  with_tool(() => {
    set_disk_fault(:full)
    expect transcript(1, "save Dunes\nbook FG\nquit\n")
      == transcript(1, "")
        + not_saved_in("Dunes")
        + transcript(1, "book FG\nquit\n").trim_prefix(transcript(1, ""))
    expect files_on_disk().is_empty()
  })
}

test "a save that can't lock its file says that it left it behind" with scenarios {
  with_tool(() => {
    main_host().edit_disk(disk => { disk.has_flock = false })
    output = transcript(1, "save Z\nbook FG\nsave Z\nquit\n")
    expect output
      == transcript(1, "") + left_behind + replies(1, "", "book FG") + name_taken("Z") + goodbye()
    expect saved_changes("Z").is_empty()
  })
}

test "whichever call on the disk fails, save says whether it left a file" with scenarios {
  with_tool(() => {
    opening = transcript(1, "")
    passing = each(0..=60)
    main_host().edit_disk(disk => { disk.failing_calls = [passing] })
    reply = transcript(1, "save Z\n").trim_prefix(opening)
    unused = main_host().edit_disk(disk => replace(edit disk.failing_calls, []))
    if passing == 60 { expect not unused.is_empty() }  // So no call was left out.

    if read_file_bytes("Z") is none {
      expect reply == not_saved_in("Z")
    } else {
      expect reply == saved_in("Z") or (unused.is_empty() and reply == left_behind)
      expect saved_changes("Z").is_empty()
    }
  })
}

test "a file that's lost as soon as it's made is only left behind if it's there" with scenarios {
  with_tool(() => {
    mishap = each(Mishap.removed, :replaced_by_folder, :overwritten, :added_to, :made_unreadable)
    for operation in 1..=60 {
      (output, was_made) = sim.pause_at_file_operation(
        operation,
        1m,
        () => transcript(1, "save Z\n"),
        _ => {
          is_there = read_file_bytes("Z") is not none
          if is_there { cause(mishap, "Z") }
          is_there
        },
      )

      if was_made == true {
        is_left = mishap is :added_to | :made_unreadable
        expect output.ends_with(if is_left { left_behind } else { not_saved_in("Z") })
        return
      }

      remove_file("Z")
    }

    panic("the file was never made")
  })
}

test "whatever fails, a save leaves a whole season or no file of that name" with scenarios {
  with_tool(() => {
    shown = simulate(() => run_command("--seed 1", input: "book FG\nsave Dunes\n")).stdout
    if shown.contains("Saved in Dunes.") or read_file_bytes("Dunes") is not none {
      expect resumed("Dunes", "").contains("Ring ring! Birch")
    }
  })
}

test "a change that can't be saved ends the game without its reply" with scenarios {
  with_tool(() => {
    process = saving_game()
    set_disk_fault(each(:full, :error))
    process.type_text("reviews\nbook FG\n")
    expect process.wait_for_exit(1s) == 1
    expect process.stdout().ends_with("the more people call.\n\n")
    expect process.stderr().contains("Dunes")
  })
}

test "whatever fails, the file resumes with every change whose reply was seen" with scenarios {
  with_tool(() => {
    _ = transcript(1, "book FG\nsave Dunes\n")
    typed = ["move Drake AB\nyes\n", "lay 3\n"]
    shown = simulate(() => run_command("--resume Dunes", input: typed.join(""))).stdout
    seen = shown.count("Drake moves to AB") + shown.count("Duckboards: on 3")

    // The next change is shorter than the move, part of which may be in the file.
    output = resumed("Dunes", "refuse\n")
    changes = saved_changes()
    kept = changes.size - 2
    all: List<Change> = [:booked(site("FG")), :moved("Drake", site("AB")), :laid(3)]
    expect seen <= kept <= seen + 1 and changes == all[..1 + kept] + [:turned_away]
    expect output.ends_with(replies(1, "book FG\n{typed[..kept].join("")}", "refuse\n"))
  })
}

test "whatever fails, the file has all of a swap or none of it" with scenarios {
  with_tool(() => {
    earlier = "book G\nbook C\n"
    _ = transcript(7, "{earlier}save Dunes\n")
    shown = simulate(() => run_command("--resume Dunes", input: "swap Blythe Wade\n")).stdout
    output = resumed("Dunes", "night\n")
    expect output.ends_with(replies(7, "{earlier}swap Blythe Wade\n", "night"))
      or (not shown.contains("moves to") and output.ends_with(replies(7, earlier, "night")))
  })
}
