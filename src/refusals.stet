// Decides which files a command may write to. It only looks at files, and main.stet does the
// reading and saving. These are refused, under any name or link, in this order:
//
// Before the input is read
// - Standard output, if it's a regular file that is the shot or the copy.
// - An -o that leads to a regular file through a descriptor, as /dev/fd/3 does.
// - A --list that is the shot, the regular file that standard output goes to, or the copy.
// - A --list that leads to a regular file through a descriptor.
//
// Just before a save
// - An -o that is the input.
// - A --list that has turned out to be one of those three files. The copy is saved by then, so this
//   is a failed write.
import cli
import file_details
import io
import system { FileKind }
import ./failure { Failure }

pub const standard_output: Path = "/dev/stdout"
const standard_error: Path = "/dev/stderr"

// What a file can be to a command, which keeps it from being anything else.
pub table Use  | words: Str {
  shot         | "the shot"
  filled_copy  | "the copy"
  printed_into | "standard output"
}

// ## What each command refuses before it reads

// These come first, or a shot that `> SHOT` has emptied would only be called damaged.
pub fn for_check(shot: cli.File, out: cli.File, list: cli.File?) {
  claim io.printed() == []  // This spares the proof of `check` a long search.

  refuse_to_print_into(shot, :shot)
  refuse_to_print_into(out, :filled_copy)
  refuse_unreplaceable(out)
  if list is some(file) {
    refuse_list_in_use(file, shot, out)
    refuse_unreplaceable(file)
  }
}

// `pack` prints nothing, so standard output may go anywhere.
pub fn for_pack(out: cli.File) { refuse_unreplaceable(out) }

pub fn for_show(shot: cli.File) { refuse_to_print_into(shot, :shot) }

// ## No file has two uses

pub fn refuse_to_save_over(input: Path, out: Path) {
  if io.is_same_file(input, out) { fail Failure.refused("--out can't be the input file") }
}

fn refuse_to_print_into(file: cli.File, use: Use) {
  // A file that can't be looked at can't be used either, so this fails as using it would: the shot
  // is bad input, and the copy is a failed write.
  is_printed_into = is_standard_output(file.path()) catch e {
    fail if use == :shot {
      Failure.refused(e.unquoted())
    } else {
      Failure.write_failed(e.unquoted())
    }
  }

  if is_printed_into { fail Failure.refused("standard output can't be {use.words}") }
}

fn refuse_list_in_use(list: cli.File, shot: cli.File, out: cli.File) {
  // A list that can't be looked at is reported when it's saved, so that there's still a copy.
  use = other_use(list.path(), shot.path(), out.path()) catch _ { return }
  if use is some(other) { fail Failure.refused("--list can't be {other.words}") }
}

// Says what else the list's file is in this run, if anything. Ask again once the copy is saved,
// since some names only lead to it then, as with a link to nothing or a disk that ignores case.
pub fn other_use(list: Path, shot: Path, out: Path) -> Use? {
  if io.is_same_file(shot, list) { return :shot }
  if is_standard_output(list) { return :printed_into }
  if would_spoil_the_copy(list, out) { :filled_copy } else { none }
}

fn would_spoil_the_copy(list: Path, out: Path) -> Bool {
  match kind_of(list) {
    // The list would replace the copy, which may not exist yet.
    none | some(:file) => io.is_same_file(out, list) or have_one_full_path(list, out)

    // The reader would take the list for a part of the copy. A standard stream may take both.
    some(:pipe) => not is_standard_stream(list) and io.is_same_file(out, list)

    // A device, such as /dev/null, keeps neither.
    else => false
  }
}

// Two paths are one if each is within the other. A pipe may have no full path to compare.
fn have_one_full_path(list: Path, out: Path) -> Bool {
  kind_of(out) != :pipe and io.is_within(list, out) and io.is_within(out, list)
}

// ## A regular file is replaced in one step

fn refuse_unreplaceable(file: cli.File) {
  // A path that can't be looked at can't be saved either, and is reported then.
  is_refused = is_behind_descriptor(file) catch _ { return }
  if is_refused {
    fail Failure.refused(
      "{file}: a file can't be replaced in one step by this name, so give its own"
    )
  }
}

// `io.save` can't replace a regular file that it reaches through a descriptor. It writes in place
// to a path that's spelled as one in /dev, and it won't follow a link to a descriptor.
fn is_behind_descriptor(file: cli.File) -> Bool {
  names = names_in_dev(file.text())
  match kind_of(file.path()) {
    // This would be a new file, in a folder that's open as a descriptor.
    none => names is ["fd", _, _, ..] | ["stdin" | "stdout" | "stderr", _, ..]
    some(:file) => not is_standard_stream(file.path())
      and (not names.is_empty() or is_link_that_save_refuses(file.path()))
    else => false
  }
}

// Returns the names after /dev, if `io.save` would write the path in place, and otherwise none at
// all. It goes by the spelling. It leaves out /dev/shm, which is an ordinary folder that's kept in
// memory, so a file there is replaced as any other is.
fn names_in_dev(path: Str) -> List<Str> {
  names = path.split('/').filter(name => name is not "" | ".")
  is_in_dev = path.starts_with("/") and names is ["dev", ..] and not names.has("..")
  if is_in_dev and names is not ["dev", "shm", ..] { names[1..] } else { [] }
}

fn is_link_that_save_refuses(path: Path) -> Bool {
  _ = file_details.resolve_link(path) catch io.Error { reason: :denied, .. } { return true }
  false
}

// ## What a path leads to

// Returns none if there's nothing there.
fn kind_of(path: Path) -> FileKind? { io.stat(path)?.kind }

fn is_standard_stream(file: Path) -> Bool {
  io.is_same_file(file, standard_output) or io.is_same_file(file, standard_error)
}

// Only a regular file counts, since printing can't damage a pipe or a device.
fn is_standard_output(file: Path) -> Bool {
  kind_of(standard_output) == :file and io.is_same_file(file, standard_output)
}
