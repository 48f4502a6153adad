// The command line. Only this module reads or writes files, and refusals.stet says which it may.
import cli
import file_changes
import io
import system
import ./checker
import ./failure { Failure }
import ./file_rules { is_file_of }
import ./fill_rules
import ./finding_rules
import ./following { Reach }
import ./holes { Limit }
import ./painter_list
import ./refusals { standard_output }
import ./shot { Shot }
import ./shot_file
import ./sketch

claim never uses files except [files.read, save_shot, save_list]

// No save skips the check that its file can be replaced in one step.
claim before save(path, _) {
  any refusals.refuse_unreplaceable(file) returned _ { file.path() == path }
}

// No list or sketch is printed into a regular file that was read or saved.
claim never uses Stdout except [io.write_stdout, io.with_stdout, cli.read, cli.report]

claim before io.write_stdout(_) {
  any io.stat(output) returned stat {
    output == standard_output
      and if is_regular_file(stat) {
        (every io.read(path, _) returned _ { io.is_same_file(path, output) returned false })
          and every save(path, _) returned _ { io.is_same_file(path, output) returned false }
      }
  }
}

claim before io.with_stdout(_) {
  any io.stat(output) returned stat {
    output == standard_output
      and if is_regular_file(stat) {
        (every io.read(path, _) returned _ { io.is_same_file(path, output) returned false })
          and save never called
      }
  }
}

spec fn is_regular_file(stat: io.Stat?) -> Bool { stat is some(file) and file.kind == :file }

// Finds unpainted specks and likely wrong colors in an animation shot.
type Command =
  | check(shot: cli.File, Check)  // write a copy with safe holes filled, and print a list
  | pack(sketch: cli.File, Pack)  // make a shot file from a sketch, which is a shot as text
  | show(shot: cli.File)          // print a shot file as a sketch

data Check {
  out: cli.File,      // where to write the copy
  limit: Limit = 10,  // an unpainted region is a hole if it has fewer pixels than this
  follow: Reach?,     // also follow regions that move up to this far in each drawing, from 1 to 500
  list: cli.File?,    // save the list in this file, and print only its totals
}

data Pack {
  out: cli.File,  // where to write the shot file
}

Command is cli.Cli

Check is cli.Cli {
  out as "-o --out COPY",
  limit as "--limit PIXELS",
  follow as "--follow PIXELS",
  list as "--list FILE"
}

Pack is cli.Cli { out as "-o --out SHOT" }

spec fn is_filled_file(file: [u8], saved: [u8], limit: Int) -> Bool {
  any original: Shot {
    any filled: Shot {
      is_file_of(file, original)
        and original.is_whole()
        and is_file_of(saved, filled)
        and filled.is_whole()
        and fill_rules.is_filled_copy(original, filled, limit)
    }
  }
}

spec fn is_list_save(path: Path, saved: [u8], options: Check) -> Bool {
  options.list is some(file)
    and path == file.path()
    and any painter_list.text(_, _) returned list { saved == list.bytes }
}

// The path was seen not to be the copy, or not to be a regular file.
spec fn is_apart_from_copy(path: Path, out: Path) -> Bool {
  last io.is_same_file(out, path) returned false
    or any io.stat(seen) returned some(stat) { seen == path and stat.kind != :file }
}

// Returns the exit code, which is 1 if there's something for the painter to check.
fn check(source: cli.File, options: Check) -> u8 {
  // Nothing is saved over the file that was read. What's saved first is that file, with its safe
  // holes filled. The only other save is of the whole list, once the copy is written.
  claim io.read.calls.size <= 1
  claim save.calls.size <= if options.list is none { 1 } else { 2 }
  claim before save(path, saved) {
    any io.read(from, _) returned file {
      io.is_same_file(from, path) returned false
        and if save never called {
          path == options.out.path() and is_filled_file(file, saved, options.limit)
        } else {
          save(options.out.path()) returned _
            and is_apart_from_copy(path, options.out.path())
            and is_list_save(path, saved, options)
        }
    }
  }

  // There's one set of findings, and it's right for that file and the copy.
  claim checker.check.calls.size <= 1
  claim if succeeds {
    any io.read(_, _) returned file {
      any checker.check(filled, _, _) returned findings {
        (any original: Shot {
          is_file_of(file, original)
            and original.is_whole()
            and finding_rules.are_right(findings, original, filled, options.limit, options.follow)
        }) and any save(_, saved) returned _ { is_file_of(saved, filled) }
      }
    }
  }

  // The exit code is 0 if, and only if, the findings are all fills.
  claim if succeeds {
    any checker.check(_, _, _) returned findings {
      result == if every found in findings { found.are_all_filled() } { 0 } else { 1 }
    }
  }

  // There's one list, which is worded from those findings. All of it is printed, or with --list,
  // only the totals are.
  claim painter_list.text.calls.size <= 1
  claim if succeeds {
    any checker.check(_, _, _) returned findings {
      any painter_list.text(_, worded) returned list {
        worded == findings
          and if options.list is none {
            io.printed() == list.bytes
          } else {
            any painter_list.totals(counted) returned totals {
              counted == findings and io.printed() == totals.bytes
            }
          }
      }
    }
  }

  // With --list, nothing is printed until all of the list is saved.
  claim before io.write_stdout(_) {
    if options.list is not none {
      any save(path, saved) returned _ { is_list_save(path, saved, options) }
    }
  }

  refusals.for_check(source, options.out, options.list)
  var shot = read_shot(source)
  spec original = shot
  findings = checker.check(edit shot, options.limit, options.follow)
  proof fill_rules.stays_whole(original, shot, options.limit)

  // The copy is saved first, so that the list never tells of fills that were lost.
  save_shot(shot, source.path(), options.out.path())
  list = painter_list.text(shot, findings)
  if options.list is some(list_file) {
    save_list(list, source.path(), options.out.path(), list_file)
    io.write_stdout(painter_list.totals(findings)) catch e {
      fail Failure.write_failed("the copy and the list were written, but not the totals: {e}")
    }
  } else {
    io.write_stdout(list) catch e {
      fail Failure.write_failed("the copy was written, but the list is incomplete: {e}")
    }
  }

  if findings.any(found => found.open_count() > 0) { 1 } else { 0 }
}

fn pack(source: cli.File, options: Pack) {
  refusals.for_pack(options.out)
  text = io.read_text(source.path()) catch e { fail Failure.refused(e.unquoted()) }
  shot = sketch.parse(text) catch e { fail Failure.refused("{source}: {e}") }
  save_shot(shot, source.path(), options.out.path())
}

fn show(source: cli.File) {
  refusals.for_show(source)
  shot = read_shot(source)
  io.with_stdout(add => sketch.write(shot, add)) catch e {
    fail Failure.write_failed("the sketch is incomplete: {e}")
  }
}

fn read_shot(source: cli.File) -> Shot {
  file = io.read(source.path()) catch e { fail Failure.refused(e.unquoted()) }
  shot_file.decode(file) catch e { fail Failure.refused("{source}: {e}") }
}

fn save_shot(shot: Shot, source: Path, out: Path) {
  claim before save(path, _) { io.is_same_file(source, path) returned false }
  claim before save(path, saved) { path == out and is_file_of(saved, shot) }
  claim if succeeds {
    any save(_, saved) returned _ { is_file_of(saved, shot) }
  }

  claim never uses files except [files.read, save]
  claim io.printed() == []  // This spares the proof of `check` a long search.

  {
    refusals.refuse_to_save_over(source, out)
    save(out, shot_file.encode(shot))
  } catch io.Error(e) {
    fail Failure.write_failed(e.unquoted())
  }
}

// Call this once the copy is saved.
fn save_list(list: Str, source: Path, out: Path, file: cli.File) {
  claim never uses files except [files.read, save]
  claim io.printed() == []  // This spares the proof of `check` a long search.

  problem = "the copy was written, but the list couldn't be saved in {file}"
  {
    if refusals.other_use(file.path(), source, out) is some(use) {
      fail Failure.write_failed("{problem}: it's {use.words}")
    }

    save(file.path(), list)
  } catch io.Error(e) {
    fail Failure.write_failed("{problem}: {e.reason}")
  }
}

fn save(path: Path, contents: [u8]) {
  // All of the contents are handed over, once. Only a pipe is opened to be written in place.
  claim never uses files except [files.read, io.save, file_changes.create, io.File.add]
  claim io.save.calls.size + io.File.add.calls.size <= 1
  claim if succeeds { io.save returned _ or io.File.add returned _ }
  claim before io.save(to, saved, _) { to == path and saved == contents }
  claim before io.File.add(_, added) { file_changes.create(path) returned _ and added == contents }
  claim before file_changes.create(to, _) {
    to == path and any io.stat(seen) returned some(stat) { seen == path and stat.kind == :pipe }
  }

  if is_pipe(path) { file_changes.create(path).add(contents) } else { io.save(path, contents) }
}

fn is_pipe(path: Path) -> Bool { io.stat(path) is some(stat) and stat.kind == :pipe }

fn run(command: Command) -> u8 {
  match command {
    :check(source, options) => return check(source, options)
    :pack(source, options) => pack(source, options)
    :show(source) => show(source)
  }

  0
}

fn report_error(exit_code: u8, message: Str) -> u8 {
  io.report(exit_code, "paintcheck: {system.unquoted_line(message)}")
}

fn main() -> u8 {
  command = cli.read<Command>("paintcheck") catch e { return cli.report(e) }
  run(command) catch failure {
    match failure {
      :refused(message) => report_error(2, message)
      :write_failed(message) => report_error(3, message)
    }
  }
}
