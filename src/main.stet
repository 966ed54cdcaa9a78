// boundary-cases LAYOUT FOLDER
import cli
import io
import scan { ParseError }
import system
import ./finished
import ./layouts { Layout }
import ./names { SetName, in_set }
import ./parser
import ./plans { MaxBytes }
import ./report
import ./suites { Suite }

// No file is ever replaced or removed.
claim never uses files except [
  files.read,
  io.Folder.open_or_create,
  io.Folder.lock,
  io.Folder.save_new,
  io.Folder.sync,
  io.Folder.sync_all,
]

// Only `save` writes a file, and the limit and the name that it's given are those on the command
// line.
claim never uses io.Folder.save_new except [save]

claim before save(_, _, _, max_bytes, set) {
  any cli.read<Options>(_, _, _, _, _) returned options {
    max_bytes == options.max_bytes and set == options.name
  }
}

// Writes valid and deliberately faulty files for a binary layout, with their expected results.
data Options {
  layout: cli.File,  // the description of the format
  folder: cli.File,  // where to write, which has to be new or empty unless the set has a name
  max_bytes: MaxBytes = 1 << 20,  // make no test file larger than this
  name: SetName?,  // begin each file's name with NAME-, so that sets can share the folder
}

Options is cli.Cli {
  layout as "LAYOUT", folder as "FOLDER", name as "--name NAME"
}

type Refusal = folder_in_use(Text) | no_valid_file

fn run(options: Options) {
  // A set only goes into a folder that had nothing in its way once it was locked. Without a name,
  // that's an empty one.
  claim before save(_) {
    after io.Folder.lock(_) returned _ {
      any io.Folder.list_names(_) returned files {
        (if options.name is none { files.is_empty() })
          and every file in files { not names.is_in_the_way(options.name, file) }
      }
    } and io.Folder.lock returned _
  }

  // The name has no bearing on the set's bytes, labels or order.
  claim before save(_, saved_layout, saved_suite, _, _) {
    last parser.parse returned parsed
      and identical(saved_layout, parsed)
      and identical(saved_suite, suites.generate(parsed, options.max_bytes))
  }

  layout = parser.parse(io.read_text(options.layout.path()))
  folder = io.Folder.open_or_create(options.folder.path())
  _lock = folder.lock()
  for file in folder.list_names() {
    if names.is_in_the_way(options.name, file) { fail Refusal.folder_in_use(file) }
  }

  suite = suites.generate(layout, options.max_bytes)
  save(folder, layout, suite, options.max_bytes, options.name)
  Console.print(report.summary(layout, suite))
  if suite.examples.all(example => example.broken is not none) { fail Refusal.no_valid_file }
}

spec fn has_saved_the_rest(layout: Layout, suite: Suite, set: SetName?) -> Bool {
  io.Folder.save_new(path: in_set(set, "uncovered.tsv")) returned _
    and every index in 0..suite.examples.size {
      io.Folder.save_new(path: in_set(set, report.file_name(layout, suite, index))) returned _
    }
}

// Since each file was saved, its bytes have been synced, and so have the folder's names.
spec fn has_synced_what_was_saved() -> Bool {
  after io.Folder.save_new(_, file) returned _ {
    io.Folder.sync(path: "") returned _
      and any io.Folder.sync_all(_, files) returned _ { files.has(file) }
  }
}

fn save(folder: io.Folder, layout: Layout, suite: Suite, max_bytes: MaxBytes, set: SetName?) {
  proved require finished.is_finished(layout, suite, max_bytes)

  // It writes the set's files, each under its own name, and the two lists, and nothing else. The
  // list of results waits until all the rest is saved and synced.
  claim before io.Folder.save_new(_, name, bytes) {
    (any index, example in suite.examples {
      name == in_set(set, report.file_name(layout, suite, index)) and bytes == example.bytes
    })
      or (name == in_set(set, "uncovered.tsv") and bytes == report.uncovered(layout, suite).bytes)
      or (name == in_set(set, "expected.tsv")
        and bytes == report.expected_results(layout, suite, set).bytes
        and has_saved_the_rest(layout, suite, set)
        and has_synced_what_was_saved())
  }

  // Every file of a named set begins with its name and a hyphen.
  claim before io.Folder.save_new(_, path, _) {
    if set is some(name) { path.bytes.starts_with(name.bytes + ['-']) }
  }

  claim if succeeds {
    has_saved_the_rest(layout, suite, set)
      and io.Folder.save_new(path: in_set(set, "expected.tsv")) returned _
  }

  var saved = List<Text>()
  for index, example in suite.examples {
    invariant every io.Folder.save_new(_, name) returned _ { saved.has(name) }

    file = in_set(set, report.file_name(layout, suite, index))
    folder.save_new(file, example.bytes, durable: false)
    saved.push(file)
  }

  uncovered = in_set(set, "uncovered.tsv")
  folder.save_new(uncovered, report.uncovered(layout, suite), durable: false)
  saved.push(uncovered)

  // This leaves out the rest of the folder, which we may not be allowed to open.
  folder.sync_all(saved)
  folder.sync()

  // This comes last, so a folder that has it has the whole set.
  folder.save_new(in_set(set, "expected.tsv"), report.expected_results(layout, suite, set))
}

pub fn main() -> u8 {
  options = cli.read<Options>("boundary-cases") catch e { return cli.report(e) }
  run(options) catch failure {
    return match failure {
      ParseError(e) => stop(1, "{options.layout.text()}:{e.line}:{e.column}: {e.message}")
      Refusal(:no_valid_file) =>
        stop(1, "no valid file was found: see {in_set(options.name, "uncovered.tsv")}")
      Refusal(:folder_in_use(file)) => {
        problem = options.name.map(name => "already has a set named {name}, with the file {file}")
        stop(2, "{options.folder.text()} {problem else "isn't empty"}")
      }
      io.Error(e) => stop(2, "{e}")
    }
  }

  0
}

fn stop(exit_code: u8, message: Str) -> u8 {
  io.report(exit_code, "boundary-cases: {system.unquoted_line(message)}")
}
