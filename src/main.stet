// sidepatch ORIGINAL [PASTE]
//
// Prints the patch on standard output or saves it, and lists what was held back on standard error.
import cli
import io
import system
import ./answers
import ./columns { TabSize }
import ./comparison
import ./patch
import ./recover
import ./report
import ./sheet { Reply }

claim never uses files except [files.read, save_output]

// Recovers a patch from a pasted side-by-side comparison, and lists the changes that it can't
// recover. Exits with 0 if the patch has every change, and with 1 if some were held back.
data Options {
  original: cli.File,       // the file that the left side shows
  paste: cli.FileOrDash?,   // the comparison, which is otherwise read from standard input
  name: Text?,              // the file's name in the patch, if it isn't ORIGINAL
  tab_size: TabSize?,       // the columns between tab stops, if not the best fit of 8, 4 and 2
  trust: List<LineNumber>,  // take the new text on this line of the paste as it stands
  ask: Bool,                // print a sheet of questions for the contributor, in place of the patch
  answers: List<cli.File>,  // take the answers on this filled sheet
  output: cli.FileOrDash?,  // save the patch or the sheet in this file, in place of printing it
}

Options is cli.Cli {
  original as "ORIGINAL",
  paste as "PASTE",
  name as "--name NAME",
  tab_size as "--tab-size N",
  trust as "--trust LINE",
  ask as "--ask",
  answers as "--answers FILE",
  output as "--output FILE"
}

type LineNumber = Int where it >= 1

const some_held_back: u8 = 1
const bad_input: u8 = 2
const output_lost: u8 = 3

// The output was saved in the file that --output names, or else it's all that was printed.
spec fn is_delivered(given: Options, output: [u8]) -> Bool {
  match given.output?.file() {
    some(named) => io.write_stdout never called
      and any save_output(file, saved) returned _ { identical(file, named) and saved == output }
    none => io.printed() == output
  }
}

fn main() -> u8 {
  // The exit code is 0 only if nothing was held back or left unread, and 1 only if something was.
  claim if result <= 1 {
    any recover.judge_all(compared, _, _) returned judged {
      (result == 0)
        == (compared.reading.damaged_lines.is_empty()
          and every verdict in judged { verdict.recovered() is not none })
    }
  }

  // Either way, it prints the list for all of the verdicts, and delivers their patch or its sheet.
  claim if result <= 1 {
    any cli.read<Options>(_) returned given {
      any report.write(file_name, compared, judged, is_short) returned list {
        io.print_error(list.text) called
          and is_delivered(
            given,
            if given.ask {
              sheet.write(list.entries).bytes
            } else {
              patch.with_header(
                if is_short { patch.last_part(file_name) } else { file_name },
                patch.hunks(compared.reading.file.lines, recover.edits(judged)),
              )
            },
          )
      }
    }
  }

  claim before report.write(_, compared, listed, _) {
    any recover.judge_all(given, _, _) returned judged {
      identical(given, compared) and identical(judged, listed)
    }
  }

  // The lines that are patched are those of the file that was read.
  claim before recover.judge_all(compared, _, _) {
    any io.read(_, _) returned bytes { compared.reading.file.lines.flat_map(line => line) == bytes }
  }

  // Only the lines that the maintainer named are trusted.
  claim before recover.judge_all(_, trusted, _) {
    any cli.read<Options>(_) returned given { trusted == given.trust }
  }

  // Only answers that were accepted are used, and input that's refused prints and saves nothing.
  claim before recover.judge_all(_, _, used) {
    any answers.accept(_, _) returned accepted { identical(used, accepted) }
  }

  claim if result == bad_input { io.write_stdout never called and save_output never called }

  // Only the file that --output names is written, once, and only if it's found not to be an input.
  claim save_output.calls.size <= 1
  claim before save_output(saved, _) {
    any cli.read<Options>(_) returned given {
      given.output?.file() is some(named)
        and identical(named, saved)
        and any is_input(checked, inputs, _) returned false {
          identical(checked, saved) and identical(inputs, given)
        }
    }
  }

  claim if save_output failed { result == output_lost }

  options = cli.read<Options>("sidepatch") catch e { return cli.report(e) }
  stdin_file = Stdin.stat_file()  // This has to be asked before the paste is read.
  contents = io.read(options.original.path()) catch e { return report_error(bad_input, "{e}") }
  paste = read_paste(options.paste) catch e { return report_error(bad_input, "{e}") }
  replies = read_sheets(options.answers) catch e { return report_error(bad_input, "{e}") }
  starts = answers.named_starts(replies)
  found = comparison.read_paste(paste, contents, options.tab_size, starts) else return report_error(
    bad_input,
    "the paste has no two columns with a change marked between them",
  )

  answered = answers.accept(replies, found) catch e {
    io.print_error(e.messages.map(message => "sidepatch: {message}").join("\n"))
    return bad_input
  }

  verdicts = recover.judge_all(found, options.trust, answered)
  name = options.name else options.original.text()
  hunks = patch.hunks(found.reading.file.lines, recover.edits(verdicts))
  is_shortened = options.name is none and not hunks.is_empty() and patch.may_leave_folder(name)
  name_in_patch = if is_shortened { patch.last_part(name) } else { name[..] }
  summary = report.write(name, found, verdicts, is_shortened)
  (noun, output) = if options.ask {
    ("sheet", sheet.write(summary.entries).into_bytes())
  } else {
    ("patch", patch.with_header(name_in_patch, hunks))
  }

  if options.output?.file() is some(file) {
    {
      if is_input(file, options, stdin_file) {
        return report_error(bad_input, "--output would replace an input: {file.text()}")
      }

      save_output(file, output)
    } catch e {
      return report_error(output_lost, "can't save the {noun}: {e.text()}")
    }
  } else {
    io.write_stdout(output) catch e {
      return report_error(output_lost, "the {noun} is incomplete: {e.text()}")
    }
  }

  io.print_error(summary.text)
  if summary.is_complete { 0 } else { some_held_back }
}

fn read_paste(paste: cli.FileOrDash?) -> List<u8> { io.reader_or_stdin(paste?.path()).read_all() }

fn read_sheets(sheets: [cli.File]) -> List<Reply> {
  var replies = List<Reply>()
  for file in sheets {
    replies.append(sheet.read(file.text(), io.reader(file.path()).read_all()))
  }

  replies
}

// Returns true if this is the original, the paste or a sheet, under any name. A device such as
// /dev/null keeps nothing that could be lost, so it doesn't count.
fn is_input(file: cli.File, options: Options, stdin_file: Stdin.stat_file) -> Bool {
  stat = io.stat(file.path()) else return false
  if stat.kind is not :file { return false }
  is_paste = match options.paste?.path() {
    some(paste) => io.is_same_file(file.path(), paste)
    none => stdin_file is :ok(redirected) and stat.is_same_file(redirected)
  }

  is_paste
    or io.is_same_file(file.path(), options.original.path())
    or options.answers.any(filled => io.is_same_file(file.path(), filled.path()))
}

// The file gets all of the output or stays as it was, even after a crash.
fn save_output(file: cli.File, output: [u8]) { io.save_or_print(file.path(), add => add(output)) }

// Prints the message on standard error, with any control characters escaped, and returns the code.
fn report_error(exit_code: u8, message: Str) -> u8 {
  io.report(exit_code, "sidepatch: {system.unquoted_line(message)}")
}
