// The tests in this folder run the real main on a simulated machine, with a file for each subject.
// These are the helpers that they share.
import file_details
import io
import server/scenarios {
  HostProcess, becomes_true, main_host, read_file_bytes, run_command, start_command, write_file,
}
import ../journal { Change, Journal }
import ../layout
import ../main

pub fn with_tool(scene: fn()) { scenarios.run(main.main, autostart: false, scene) }

// No day has more than five calls.
pub const idle_day = "refuse\n".repeat(5) + "night\n"

// All that a game prints, which has to end without an error.
fn output_of(options: Str, input: Str) -> Text {
  result = run_command(options, input: input)
  expect result.exit_code == 0 and result.stderr == ""
  result.stdout
}

pub fn transcript(seed: Int, input: Str) -> Text { output_of("--seed {seed}", input) }

pub fn resumed(file: Str, input: Str) -> Text { output_of("--resume {file}", input) }

// What a new season prints in reply to the `later` lines, the last of which needs no newline. The
// `earlier` ones are played twice, so they mustn't save.
pub fn replies(seed: Int, earlier: Str, later: Str) -> Text {
  transcript(seed, "{earlier}{later.trim_suffix("\n")}\n").trim_prefix(transcript(seed, earlier))
}

// A game that has saved its season in Dunes, and is waiting for a command.
pub fn saving_game() -> HostProcess {
  process = start_command("--seed 1")
  process.type_text("save Dunes\n")
  expect becomes_true(1s, () => process.stdout().contains(saved_in("Dunes")))
  process
}

// Types a line to a game that's waiting for one, and returns its reply.
pub fn ask(process: HostProcess, line: Str) -> Text {
  before = process.stdout()
  process.type_text("{line}\n")
  expect becomes_true(1s, () => process.stdout() != before)
  process.stdout().trim_prefix(before)
}

pub fn files_on_disk() -> List<Text> { main_host().edit_disk(disk => disk.files.keys()) }

pub fn saved_changes(name: Str = "Dunes") -> List<Change> {
  file = read_file_bytes(name) else panic("it's saved")
  body = layout.body_in(file) else panic("the file isn't whole")
  layout.decode(body)?.changes else panic("the body isn't a journal")
}

// What another program may do to a season's file.
pub type Mishap =
  | removed
  | renamed
  | replaced_by_copy
  | replaced_by_folder
  | overwritten
  | cut_short
  | added_to
  | made_unreadable

pub fn cause(mishap: Mishap, name: Str) {
  path: Path = "./{name}"
  contents = read_file_bytes(name) else panic("it's saved")
  match mishap {
    :removed => io.remove(path)
    :renamed => io.rename(path, "Elsewhere")
    :replaced_by_copy => io.save(path, contents)
    :replaced_by_folder => {
      io.remove(path)
      io.make_folders(path)
    }
    :overwritten => write_file(name, layout.contents(layout.encode(Journal { seed: 2 })))
    :cut_short => io.open_to_write(path).resize(contents.size - 1)
    :added_to => io.open_to_write(path).add("\n")
    :made_unreadable => file_details.chmod(path, 0o200)
  }
}

// The rest are replies that many tests expect, each with the empty line that follows it. They don't
// come from `screens`, since they check its words.

pub const nothing_to_confirm = "There's nothing to say yes to.\n\n"

pub fn saved_in(name: Str) -> Text {
  "Saved in {name}. Go on another day with `--resume {name}`.\n\n"
}

pub fn already_saved_in(name: Str) -> Text { "This season is already saved in {name}.\n\n" }

pub fn name_taken(name: Str) -> Text { "{name} already exists. Choose another name.\n\n" }

pub fn not_saved_in(name: Str) -> Text { "Couldn't save to {name}.\n\n" }

// `file` is where the season is saved, if it is.
pub fn goodbye(file: Str? = none, takings: Int = 0) -> Text {
  assurance = file.map(name => "Your season is saved in {name}.\n") else ""
  "You hang up your waders with £{takings} in the tin.\n{assurance}\n"
}
