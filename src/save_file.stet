// The file that a season is saved in. It's changed in place, and never replaced, so that its lock
// keeps out other games by whatever name or link they come. The lock ends with the process.
import bytes
import io
import system
import ./journal { Change, Journal }
import ./layout

// `name` is as the player gave it, and `body` is what this game last left in the file. `size` is
// that of the whole file, which may end in part of a change that a kill cut short.
pub type SaveFile {
  pub readonly name: Text,
  path: Path,
  file: io.File,
  is_read_only: Bool = false,
  body: List<u8>,
  size: Size,
}

// Why a file that can be read can't be resumed.
pub type Unusable = not_a_season(name: Text) | in_use(name: Text)

pub Unusable is Shown {
  fn text(self) -> LogLine {
    match self {
      :not_a_season(name) => "{name} isn't a saved season"
      :in_use(name) => "{name} is in use by another game"
    }
  }
}

// A new file was made and is still there, but it can't be kept up to date.
pub type LeftBehind {}

// Makes a new file in the current folder. Fails with `exists` if the name is taken.
pub fn create(name: Str, written: Journal) -> SaveFile {
  // Nothing that's there is replaced or written to.
  claim never uses files except [files.read, io.save_new, io.open_to_write, io.File.lock]

  path: Path = "./{name}"

  // A name that's taken is reported as that, even in a folder that can't be written.
  if name is "." | ".." or io.exists(path) { fail io.error(path, :exists) }

  body = layout.encode(written)
  io.save_new(path, layout.contents(body)) catch e {
    // This leaves no file, unless it's only the folder that couldn't be synced. So one is only
    // reported if it's found.
    if e.reason is not :exists and look_for(path, body) is :found { fail LeftBehind {} }
    fail e
  }

  take_up(name, path, body) catch e {
    // By now the file has certainly been made, so it's reported unless it's known to have gone.
    if look_for(path, body) is :found | :unknown { fail LeftBehind {} }
    fail e
  }
}

// Opens and locks the file that has just been made with this body.
fn take_up(name: Str, path: Path, body: [u8]) -> SaveFile {
  file = io.open_to_write(path, create: false)
  file.lock(0s)
  made = SaveFile { name, path, file, body, size: layout.header_size + body.size }
  made.check_unchanged()  // Another game could have resumed it before it was locked.
  made
}

// It's `unknown` if the disk won't say.
type Presence = found | absent | unknown

// Whether a name that was free now has the file that was made with this body, which may have been
// added to. A file that can't be read is taken to be it.
fn look_for(path: Path, body: [u8]) -> Presence {
  named = io.stat(path) catch _ { return :unknown }
  if named?.kind is not some(:file) { return :absent }
  start = io.open(path).read_exact(layout.header_size, body.size) catch _ { return :found }
  if start == body { :found } else { :absent }
}

// Opens a season's file, to go on saving in it. This writes nothing.
pub fn open(name: Str) -> SaveFile {
  claim never uses files except [files.read, io.open_to_write, io.File.lock]
  claim before io.open_to_write(_, creates, _) { not creates }

  path = system.any_path(name)  // The player gave it on the command line.
  found = io.stat(path) else fail io.error(path, :missing)
  if found.kind is not :file { fail Unusable.not_a_season(name) }

  // Some other file may be huge, so it's turned down by its first bytes.
  var file = io.open(path), is_read_only = true
  if file.read_exact(0, layout.signature.size) != layout.signature.bytes {
    fail Unusable.not_a_season(name)
  }

  // A season in a read-only file can still be looked at, though only under a shared lock.
  {
    file = io.open_to_write(path, create: false)
    is_read_only = false
  } catch io.Error { reason: :denied | :read_only, .. } {}

  file.lock(0s, shared: is_read_only) catch io.Error { reason: :busy, .. } {
    fail Unusable.in_use(name)
  }

  contents = file.read_all()
  body = layout.body_in(contents) else fail Unusable.not_a_season(name)
  SaveFile { name, path, file, is_read_only, body, size: contents.size }
}

pub fn SaveFile.journal(self) -> Journal? { layout.decode(@body) }

pub spec fn SaveFile.is_held_by(self, contents: [u8]) -> Bool { layout.body_in(contents) == @body }

// The change is on the disk when this returns. If it's stopped or fails, the file still resumes,
// with all of the change or none of it.
pub fn SaveFile.add(edit self, change: Change) {
  // Nothing is written unless the file has just been read, and held this season.
  claim before io.File.write_at(_, _, _) { SaveFile.check_unchanged returned _ }
  claim before io.File.resize(_, _) { SaveFile.check_unchanged returned _ }

  // The changes that are there already are never written over or cut off.
  claim before io.File.write_at(_, at, data) {
    at + data.size <= layout.header_size or at >= layout.header_size + old @body.size
  }

  claim before io.File.resize(_, size) { size >= layout.header_size + old @body.size }
  claim never uses files except [files.read, io.File.write_at, io.File.resize, io.File.sync]

  // All that's written has been synced.
  claim if succeeds {
    after io.File.write_at(_, _, _) returned _ { io.File.sync returned _ }
  }

  if @is_read_only { fail @file.error(:denied) }
  @check_unchanged()
  added = bytes.encode(change)
  end = layout.header_size + @body.size

  // Each step is synced before the next. The header is in the file's first sector, so it's written
  // whole or not at all.
  @file.write_at(0, layout.header(@body, :adding))
  @file.sync()
  @file.resize(end)  // A kill or a failed sync may have left some of an earlier change.
  @file.write_at(end, added)
  @file.sync()
  @file.write_at(0, layout.header(@body + added, :settled))
  @file.sync()
  @body.append(added)
  @size = end + added.size
}

// Whether the file's name still leads to it, unchanged, and it can be read.
pub fn SaveFile.is_intact(self) -> Bool {
  claim never uses files except [files.read]

  {
    @check_unchanged()
    _ = io.open(@path)  // A file that's open already can be read whatever its mode has become.
  } catch _ {
    return false
  }

  true
}

// Only other games heed the lock, so anything may have happened to the file since the last change.
fn SaveFile.check_unchanged(self) {
  claim if succeeds {
    any io.File.read_all(_, _) returned contents { @is_held_by(contents) }
  }

  named = io.stat(@path) else fail @file.error(:missing)
  if not named.is_same_file(@file.stat())
      or named.size != @size
      or layout.body_in(@file.read_all()) != @body {
    fail @file.error(:changed)
  }
}
