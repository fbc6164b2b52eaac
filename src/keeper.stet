// Keeps the journal of the season that's being played, in its file once it has one.
import io
import ./journal { Journal, Progress }
import ./save_file { LeftBehind, SaveFile, Unusable }
import ./session { Reply }

// The answer to `save` or `quit`.
pub type Notice =
  | saved(name: Text)
  | already_saved(name: Text)
  | name_taken(name: Text)
  | save_failed(name: Text)
  | save_failed_leaving_file(name: Text)
  | file_lost(name: Text)     // `quit` gives the player a chance to save again.
  | goodbye(saved_in: Text?)  // The game ends.

pub type Keeper { pub readonly written: Journal, file: SaveFile? = none }

pub fn Keeper.new(seed: u32) -> Keeper { Keeper { written: Journal { seed } } }

pub fn resume(name: Str) -> (Keeper, Progress) {
  file = save_file.open(name)
  written = file.journal() else fail Unusable.not_a_season(name)
  progress = written.replay() else fail Unusable.not_a_season(name)
  (Keeper { written, file }, progress)
}

// Does what has to be done before this reply is shown. Fails if a saved season's change can't be
// put in its file.
pub fn Keeper.keep(edit self, reply: Reply) -> Notice? {
  // The player is only told that the season is in a file that has just been found to hold it.
  claim if succeeds and result is some(:saved(name) | :already_saved(name) | :goodbye(some(name))) {
    @file is some(file)
      and file.name == name
      and any io.File.read_all(_, _) returned contents { file.is_held_by(contents) }
  }

  // A saved season stays saved, unless `save` or `quit` finds that its file is lost.
  claim if old @file is not none {
    (@file is not none and save_file.create never called)
      or (reply is :save(_) | :quit and SaveFile.is_intact returned false)
  }

  // `save` and `quit` always get an answer, and nothing else does.
  claim if succeeds { (result is not none) == (reply is :save(_) | :quit) }

  // Only `quit` says goodbye. It always does, naming any file, unless it finds the file lost.
  claim if succeeds and result is some(:goodbye(_)) { reply is :quit }
  claim if succeeds and reply is :quit {
    if old @file is some(file) {
      result == if @file is none { Notice.file_lost(file.name) } else { :goodbye(file.name) }
    } else {
      result == Notice.goodbye(none)
    }
  }

  // Each of a saved season's changes is added to its file, once.
  claim if succeeds and old @file is not none and journal.change_in(reply) is some(change) {
    any SaveFile.add(_, added) returned _ { added == change }
  }

  claim SaveFile.add.calls.size <= 1
  claim if journal.change_in(reply) is none { SaveFile.add never called }

  // Only `save` makes a file for one that isn't.
  claim if old @file is none and reply is not :save(_) {
    @file is none and save_file.create never called and SaveFile.add never called
  }

  if journal.change_in(reply) is some(change) {
    if edit @file is some(file) { file.add(change) }
    @written.changes.push(change)
  }

  match reply {
    :save(name) => @save(name)
    :quit => @quit()
    else => none
  }
}

// Makes the season an unsaved one if its file no longer holds it, and returns that file's name.
fn Keeper.drop_lost_file(edit self) -> Text? {
  if @file is some(file) and file.is_intact() { return none }
  @file.take()?.name
}

fn Keeper.quit(edit self) -> Notice {
  if @drop_lost_file() is some(name) { :file_lost(name) } else { :goodbye(@file?.name) }
}

fn Keeper.save(edit self, name: Str) -> Notice {
  _ = @drop_lost_file()  // A season whose file is lost is saved like any unsaved one.
  if @file is some(file) { return :already_saved(file.name) }
  if name.has('/') { return :save_failed(name) }

  @file = save_file.create(name, @written) catch e {
    return match e {
      LeftBehind(_) => :save_failed_leaving_file(name)
      io.Error(error) if error.reason is :exists => :name_taken(name)
      io.Error(_) => :save_failed(name)
    }
  }

  :saved(name)
}
