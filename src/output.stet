// Prints or saves what a command made, without ever replacing a recording.
import file_changes
import file_details
import io
import ./results

// The output's name is taken by something that may be a recording.
pub data Occupied { name: Text }

// Prints what `fill` adds if `out` is none.
pub fn save(out: Path?, fill: fn(fn([u8]) fails io.Error) fails io.Error) {
  claim never uses files except [files.read, io.save_or_print, save_new]
  claim before io.save_or_print(saved, _) {
    identical(saved, out) and any check_replaceable(checked) returned _ { identical(checked, out) }
  }

  // A name that was free is never given to a save that can replace a file.
  claim before io.save_or_print(_, _) {
    if out is some(named) and not is_stream(named) {
      any io.stat_no_follow(seen) returned found { identical(seen, named) and found is not none }
    }
  }

  if out is some(path) and not is_stream(path) and io.stat_no_follow(path) is none {
    save_new(path, fill)
    return
  }

  check_replaceable(out)
  io.save_or_print(out, add => {
    fill(add)

    // A long simulation takes a while, and a recording may have been given the name meanwhile.
    check_replaceable(out)
  })
}

// Like `io.save_new`, but a piece at a time. The rename itself fails if the name has been taken.
fn save_new(path: Path, fill: fn(fn([u8]) fails io.Error) fails io.Error) {
  claim never uses files except [
    file_details.with_parent,
    file_changes.save_many,
    file_changes.SaveBatch.stage,
  ]
  claim before file_changes.SaveBatch.stage(options: given) { given.overwrite is :nothing }

  options = file_changes.SaveOptions { mode: 0o666, overwrite: :nothing }
  file_details.with_parent(path, (folder, name) => {
    file_changes.save_many((edit batch) => batch.stage(folder, name, options, fill))
  }) catch io.Error { reason: :exists, .. } {
    fail Occupied { name: path.display() }
  }
}

fn check_replaceable(out: Path?) {
  claim if succeeds and out is some(named) and not is_stream(named) {
    any io.stat(path) returned found {
      identical(path, named) and if found?.kind is some(:file) { is_replaceable returned true }
    }
  }

  path = out else return
  if is_stream(path) or io.stat(path)?.kind is not some(:file) { return }

  if not is_replaceable(io.open(path)) or is_being_written(path) {
    fail Occupied { name: path.display() }
  }
}

// A logger's file is empty until its buffer fills. Some systems can't tell that it's open.
fn is_being_written(path: Path) -> Bool {
  // This is denied for a descriptor such as /dev/fd/3, which a save writes to and never replaces.
  is_open = io.is_open_for_writing(
    file_details.resolve_link(path)
  ) catch io.Error { reason: :denied, .. } {
    return false
  }

  is_open == true
}

// These are added to, and never replaced, even when the shell has sent them to a file.
fn is_stream(path: Path) -> Bool {
  // The claims above let off whatever this accepts, and /dev/shm may hold recordings.
  claim if result {
    ["/dev/stdout", "/dev/fd/1", "/dev/stderr"].any(name => name == path.display())
  }

  path.display() is "/dev/stdout" | "/dev/fd/1" | "/dev/stderr"
}

// A recording may be damaged, packed or in a format that this program can't read, so there's no
// telling one by its looks. Only a result can be told, and that can be made again.
fn is_replaceable(file: io.File) -> Bool {
  var start = List.filled(results.start_size, u8(0))
  size = file.read_at(0, edit start)
  size == 0 or (results.may_begin_with(start[..size]) and results.is_whole(file.read_all()))
}
