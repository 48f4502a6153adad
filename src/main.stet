// The command line. Only this module reads or writes files.
import cli
import file_changes
import file_details
import io
import system
import ./checker
import ./file_rules { is_file_of }
import ./fill_rules
import ./following { Reach }
import ./holes { Limit }
import ./painter_list
import ./shot { Shot }
import ./shot_file
import ./sketch

claim never uses files except [files.read, save_shot, save_list]

// No save skips the check that its file can be replaced in one step.
claim before save(path, _) {
  any refuse_unreplaceable(file) returned _ { file.path() == path }
}

// No list or sketch is printed into a regular file that was read or saved.
claim never uses Stdout except [io.write_stdout, io.with_stdout, cli.read, cli.report]

claim before io.write_stdout(_) {
  any io.stat(output) returned stat {
    output == standard_output
      and if is_regular_file(stat) {
        (every io.read(path, _) returned _ { io.is_same_file(path, output) returned false })
          and every save(path, _) returned _ { io.is_same_file(path, output) returned false }
      }
  }
}

claim before io.with_stdout(_) {
  any io.stat(output) returned stat {
    output == standard_output
      and if is_regular_file(stat) {
        (every io.read(path, _) returned _ { io.is_same_file(path, output) returned false })
          and save never called
      }
  }
}

const standard_output: Path = "/dev/stdout"
const standard_error: Path = "/dev/stderr"

spec fn is_regular_file(stat: io.Stat?) -> Bool { stat is some(file) and file.kind == :file }

// Finds unpainted specks and likely wrong colors in an animation shot.
type Command =
  | check(shot: cli.File, Check)  // write a copy with safe holes filled, and print a list
  | pack(sketch: cli.File, Pack)  // make a shot file from a sketch, which is a shot as text
  | show(shot: cli.File)          // print a shot file as a sketch

data Check {
  out: cli.File,      // where to write the copy
  limit: Limit = 10,  // an unpainted region is a hole if it has fewer pixels than this
  follow: Reach?,     // also follow regions that move up to this far in each drawing, from 1 to 500
  list: cli.File?,    // save the list in this file, and print only its totals
}

data Pack {
  out: cli.File,  // where to write the shot file
}

Command is cli.Cli

Check is cli.Cli {
  out as "-o --out COPY",
  limit as "--limit PIXELS",
  follow as "--follow PIXELS",
  list as "--list FILE"
}

Pack is cli.Cli { out as "-o --out SHOT" }

// Each case holds the message for the user.
type Failure = refused(Text) | write_failed(Text)

spec fn is_filled_file(file: [u8], saved: [u8], limit: Int) -> Bool {
  any before: Shot {
    any after: Shot {
      is_file_of(file, before)
        and before.is_whole()
        and is_file_of(saved, after)
        and after.is_whole()
        and fill_rules.is_filled_copy(before, after, limit)
    }
  }
}

spec fn is_list_save(path: Path, saved: [u8], options: Check) -> Bool {
  options.list is some(file)
    and path == file.path()
    and any painter_list.text(_, _) returned list { saved == list.bytes }
}

// The path was seen not to be the copy, or not to be a regular file.
spec fn is_apart_from_copy(path: Path, out: Path) -> Bool {
  last io.is_same_file(out, path) returned false
    or any io.stat(seen) returned some(stat) { seen == path and stat.kind != :file }
}

// Returns the exit code, which is 1 if there's something for the painter to check.
fn check(source: cli.File, options: Check) -> u8 {
  // Nothing is saved over the file that was read. What's saved first is that file, with its safe
  // holes filled. The only other save is of the whole list, once the copy is written.
  claim io.read.calls.size <= 1
  claim save.calls.size <= if options.list is none { 1 } else { 2 }
  claim before save(path, saved) {
    any io.read(from, _) returned file {
      io.is_same_file(from, path) returned false
        and if save never called {
          path == options.out.path() and is_filled_file(file, saved, options.limit)
        } else {
          save(options.out.path()) returned _
            and is_apart_from_copy(path, options.out.path())
            and is_list_save(path, saved, options)
        }
    }
  }

  // There's one set of findings, and it's right for that file and the copy.
  claim checker.check.calls.size <= 1
  claim if succeeds {
    any io.read(_, _) returned file {
      any checker.check(after, _, _) returned findings {
        (any before: Shot {
          is_file_of(file, before)
            and before.is_whole()
            and checker.are_right(findings, before, after, options.limit, options.follow)
        }) and any save(_, saved) returned _ { is_file_of(saved, after) }
      }
    }
  }

  // The exit code is 0 if, and only if, the findings are all fills.
  claim if succeeds {
    any checker.check(_, _, _) returned findings {
      result == if every found in findings { found.are_all_filled() } { 0 } else { 1 }
    }
  }

  // There's one list, which is worded from those findings. All of it is printed, or with --list,
  // only the totals are.
  claim painter_list.text.calls.size <= 1
  claim if succeeds {
    any checker.check(_, _, _) returned findings {
      any painter_list.text(_, worded) returned list {
        worded == findings
          and if options.list is none {
            io.printed() == list.bytes
          } else {
            any painter_list.totals(counted) returned totals {
              counted == findings and io.printed() == totals.bytes
            }
          }
      }
    }
  }

  // With --list, nothing is printed until all of the list is saved.
  claim before io.write_stdout(_) {
    if options.list is not none {
      any save(path, saved) returned _ { is_list_save(path, saved, options) }
    }
  }

  refuse_to_print_into_shot(source)
  refuse_to_print_into_copy(options.out)
  refuse_unreplaceable(options.out)
  if options.list is some(list_file) {
    refuse_misplaced_list(list_file, source, options.out)
    refuse_unreplaceable(list_file)
  }

  var shot = read_shot(source)
  spec unfilled = shot
  findings = checker.check(edit shot, options.limit, options.follow)
  proof fill_rules.stays_whole(unfilled, shot, options.limit)

  // The copy is saved first, so that the list never tells of fills that were lost.
  save_shot(shot, source.path(), options.out.path())
  list = painter_list.text(shot, findings)
  if options.list is some(list_file) {
    save_list(list, source.path(), options.out.path(), list_file)
    io.write_stdout(painter_list.totals(findings)) catch e {
      fail Failure.write_failed("the copy and the list were written, but not the totals: {e}")
    }
  } else {
    io.write_stdout(list) catch e {
      fail Failure.write_failed("the copy was written, but the list is incomplete: {e}")
    }
  }

  if findings.any(found => found.open_count() > 0) { 1 } else { 0 }
}

fn pack(source: cli.File, options: Pack) {
  refuse_unreplaceable(options.out)
  text = io.read_text(source.path()) catch e { fail Failure.refused(e.unquoted()) }
  shot = sketch.parse(text) catch e { fail Failure.refused("{source}: {e}") }
  save_shot(shot, source.path(), options.out.path())
}

fn show(source: cli.File) {
  refuse_to_print_into_shot(source)
  shot = read_shot(source)
  io.with_stdout(add => sketch.write(shot, add)) catch e {
    fail Failure.write_failed("the sketch is incomplete: {e}")
  }
}

// Call this before reading the shot, or one that `> SHOT` has emptied would only be called damaged.
fn refuse_to_print_into_shot(shot: cli.File) {
  is_output = is_standard_output(shot.path()) catch e { fail Failure.refused(e.unquoted()) }
  if is_output { fail Failure.refused("standard output can't be the shot") }
}

fn refuse_to_print_into_copy(out: cli.File) {
  is_output = is_standard_output(out.path()) catch e { fail Failure.write_failed(e.unquoted()) }
  if is_output { fail Failure.refused("standard output can't be the copy") }
}

fn refuse_misplaced_list(file: cli.File, source: cli.File, out: cli.File) {
  // A path that can't be looked at is reported when it's used, so a bad --list still gets a copy.
  use = other_use(file.path(), source.path(), out.path()) catch _ { return }
  if use is some(name) { fail Failure.refused("--list can't be {name}") }
}

fn refuse_unreplaceable(file: cli.File) {
  // A path that can't be looked at can't be saved either, and is reported then.
  is_refused = is_behind_descriptor(file) catch _ { return }
  if is_refused {
    fail Failure.refused(
      "{file}: a file can't be replaced in one step by this name, so give its own"
    )
  }
}

// A save can't replace a regular file that it reaches through a descriptor. It would write one in
// place by a name such as /dev/fd/3, and it won't follow a link to one.
fn is_behind_descriptor(file: cli.File) -> Bool {
  names = names_in_dev(file.text())
  stat = io.stat(file.path()) else {
    // This would be a new file, in a folder that's open as a descriptor.
    return names is ["fd", _, _, ..] | ["stdin" | "stdout" | "stderr", _, ..]
  }

  if stat.kind != :file or is_standard_stream(file.path()) { return false }
  if names is [first, ..] and first != "shm" { return true }
  _ = file_details.resolve_link(file.path()) catch io.Error { reason: :denied, .. } { return true }
  false
}

// Returns the names that come after /dev, or none at all if the path doesn't plainly lead there.
// `io.save` goes by the spelling too.
fn names_in_dev(path: Str) -> List<Str> {
  names = path.split('/').filter(name => name is not "" | ".")
  if path.starts_with("/") and names is ["dev", ..] and not names.has("..") {
    names[1..]
  } else {
    []
  }
}

fn is_standard_stream(file: Path) -> Bool {
  io.is_same_file(file, standard_output) or io.is_same_file(file, standard_error)
}

// Only a regular file counts, since printing can't damage a pipe or a device.
fn is_standard_output(file: Path) -> Bool {
  io.stat(standard_output) is some(output)
    and output.kind == :file
    and io.is_same_file(file, standard_output)
}

fn read_shot(source: cli.File) -> Shot {
  file = io.read(source.path()) catch e { fail Failure.refused(e.unquoted()) }
  shot_file.decode(file) catch e { fail Failure.refused("{source}: {e}") }
}

fn save_shot(shot: Shot, source: Path, out: Path) {
  claim before save(path, _) { io.is_same_file(source, path) returned false }
  claim before save(path, saved) { path == out and is_file_of(saved, shot) }
  claim if succeeds {
    any save(_, saved) returned _ { is_file_of(saved, shot) }
  }

  claim never uses files except [files.read, save]

  {
    if io.is_same_file(source, out) { fail Failure.refused("--out can't be the input file") }
    save(out, shot_file.encode(shot))
  } catch io.Error(e) {
    fail Failure.write_failed(e.unquoted())
  }
}

// Call this once the copy is saved. It looks at the files again, since some names only lead to the
// copy once it exists, as with a link to nothing or a disk that ignores case.
fn save_list(list: Str, source: Path, out: Path, file: cli.File) {
  claim never uses files except [files.read, save]

  problem = "the copy was written, but the list couldn't be saved in {file}"
  {
    if other_use(file.path(), source, out) is some(use) {
      fail Failure.write_failed("{problem}: it's {use}")
    }

    save(file.path(), list)
  } catch io.Error(e) {
    fail Failure.write_failed("{problem}: {e.reason}")
  }
}

fn save(path: Path, contents: [u8]) {
  // All of the contents are handed over, once. Only a pipe is opened to be written in place.
  claim never uses files except [files.read, io.save, file_changes.create, io.File.add]
  claim io.save.calls.size + io.File.add.calls.size <= 1
  claim if succeeds { io.save returned _ or io.File.add returned _ }
  claim before io.save(to, saved, _) { to == path and saved == contents }
  claim before io.File.add(_, added) { file_changes.create(path) returned _ and added == contents }
  claim before file_changes.create(to, _) {
    to == path and any io.stat(seen) returned some(stat) { seen == path and stat.kind == :pipe }
  }

  if is_pipe(path) { file_changes.create(path).add(contents) } else { io.save(path, contents) }
}

fn is_pipe(path: Path) -> Bool { io.stat(path) is some(stat) and stat.kind == :pipe }

// Says what else the list's file is in this run, if anything.
fn other_use(file: Path, source: Path, out: Path) -> Str? {
  if io.is_same_file(source, file) { return "the shot" }
  if is_standard_output(file) { return "standard output" }

  // A device, such as /dev/null, can take both the copy and the list, and so can a standard stream.
  // In any other pipe, the list would become part of the copy.
  if io.stat(file) is some(stat) and stat.kind != :file {
    is_shared = stat.kind == :pipe and not is_standard_stream(file) and io.is_same_file(out, file)
    return if is_shared { "the copy" } else { none }
  }

  if io.is_same_file(out, file) { return "the copy" }

  // The copy may not exist yet. Two paths are one if each is within the other, but a pipe may have
  // no full path to compare.
  if is_pipe(out) { return none }
  if io.is_within(file, out) and io.is_within(out, file) { "the copy" } else { none }
}

fn run(command: Command) -> u8 {
  match command {
    :check(source, options) => return check(source, options)
    :pack(source, options) => pack(source, options)
    :show(source) => show(source)
  }

  0
}

fn report_error(exit_code: u8, message: Str) -> u8 {
  io.report(exit_code, "paintcheck: {system.unquoted_line(message)}")
}

fn main() -> u8 {
  command = cli.read<Command>("paintcheck") catch e { return cli.report(e) }
  run(command) catch failure {
    match failure {
      :refused(message) => report_error(2, message)
      :write_failed(message) => report_error(3, message)
    }
  }
}
