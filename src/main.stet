// syncedit LIST INVENTORY [--sync PATH]... [--exclude PATH]... [--restore FOLDER]... [--note TEXT]
//
// Reads the arguments and the files, saves the edited list, and prints the report.
import cli
import io
import system
import ./editor { Edit }
import ./goal { Aim, Goal }
import ./inventory { Inventory }
import ./note { Note }
import ./report

// Edits LIST, a file of gitignore patterns, so that the chosen paths start or stop syncing, and
// every other file in INVENTORY stays as it is. INVENTORY has a path on each line, or is - for
// standard input. A PATH that isn't in INVENTORY is taken as a file unless it ends in a slash, or
// another PATH is inside it. A FOLDER that's restored syncs, and LIST decides what's in it as
// usual, but without the blanket rules, such as /FOLDER/* or *, that exclude all that's in it.
// A note is saved as a comment, with # before each of its lines.
data Options {
  list: cli.File,
  inventory: cli.FileOrDash,
  wishes: List<Wish>,
  note: NoteText?,      // say why, in a comment above each group of rules that's added or narrowed
  dry_run: Bool,        // show the edit, but don't save it
  allow_missing: Bool,  // accept a PATH that isn't in the inventory (end a folder with a slash)
} where not wishes.is_empty(), "give at least one --sync or --exclude, or a folder to --restore"

type NoteText = Text where not it.is_blank(), "can't be empty or all spaces"

type Wish =
  | sync(Text)     // make this file, or this folder and all that's in it, sync
  | exclude(Text)  // stop this file or folder from syncing
  | restore(Text)  // sync this folder, except for what your ordinary rules, such as *.key, exclude

Options is cli.Cli {
  list as "LIST", inventory as "INVENTORY", note as "--note TEXT", dry_run as "-n --dry-run"
}

Wish is cli.Cli {
  sync as "-s --sync PATH", exclude as "-x --exclude PATH", restore as "-r --restore FOLDER"
}

table Trouble | exit_code: u8 {
  refused     | 1
  bad_file    | 2
  bad_option  | 2
  bug         | 3
}

data Failure { trouble: Trouble, message: Text }

fn bad_file(take message: Text) -> Failure { Failure { trouble: :bad_file, message } }

fn decode(contents: [u8], name: Str) -> Str {
  contents.utf8() else {
    index = contents.split('\n').list().find_where(line => line.utf8() is none)
      else panic("valid lines make a valid text")
    fail bad_file("line {index + 1} of the {name} isn't UTF-8")
  }
}

// Git ends a rule at a NUL byte and the library doesn't, so such a list has no one meaning.
fn decode_list(contents: [u8]) -> Str {
  text = decode(contents, "list")
  if text.lines().find_where(line => line.has('\0')) is some(index) {
    fail bad_file("line {index + 1} of the list has a NUL byte (was it saved as UTF-16?)")
  }

  text
}

fn read_inventory(path: Path?) -> Inventory {
  claim before io.reader_or_stdin(opened) { identical(opened, path) }
  claim if succeeds {
    any io.Reader.read_all(_, _) returned contents {
      contents.utf8() is some(text) and result.has_every_line(text)
    }
  }

  contents = io.reader_or_stdin(path).read_all()
  Inventory.parse(decode(contents, "inventory")) catch inventory.BadLine(line) {
    fail bad_file("line {line.number} of the inventory: {line.problem.message()}")
  }
}

fn Wish.request(self) -> (Text, Aim) {
  claim if succeeds {
    (path, aim) = result
    match self {
      :sync(argument) => aim is :synced and path.bytes == system.raw_name_bytes(argument)
      :exclude(argument) => aim is :excluded and path.bytes == system.raw_name_bytes(argument)
      :restore(argument) => aim is :restored and path.bytes == system.raw_name_bytes(argument)
    }
  }

  (argument, aim) = match self {
    :sync(path) => (path, Aim.synced)
    :exclude(path) => (path, Aim.excluded)
    :restore(path) => (path, Aim.restored)
  }

  path = system.raw_name_bytes(argument).into_text()
    else fail Failure { trouble: :refused, message: "a requested path isn't UTF-8" }
  (path, aim)
}

fn Options.requests(self) -> List<(Text, Aim)> {
  claim if succeeds {
    result.size == @wishes.size and every index, wish in @wishes { result[index] == wish.request() }
  }

  @wishes.map(wish => wish.request())
}

fn read_note(argument: Str) -> Note {
  text = system.raw_name_bytes(argument).into_text()
    else fail Failure { trouble: :bad_option, message: "--note isn't UTF-8" }
  Note(text)
}

fn read_goal(options: Options) -> Goal {
  // The requests are just those on the command line.
  claim if succeeds {
    options.requests() returns wishes and result.asks_exactly(wishes)
  }

  // So is the note.
  claim if succeeds {
    match options.note {
      some(argument) => read_note(argument) returns given and identical(result.note, given)
      none => result.note is none
    }
  }

  // All of the inventory is there, and only --allow-missing adds to it. The requests that it
  // adds are marked, for the report.
  claim if succeeds {
    any read_inventory(path) returned known {
      identical(path, options.inventory.path())
        and every entry in known.entries { result.inventory.entries.has(entry) }
        and (options.allow_missing or result.inventory.entries == known.entries)
        and result.knows_what_is_missing_from(known)
    }
  }

  note = options.note.map(argument => read_note(argument))
  wishes = options.requests()
  Goal(read_inventory(options.inventory.path()), wishes, options.allow_missing, note)
}

// Whether this is the edit that passed the editor's checks, for a list with these contents.
spec fn is_checked(change: Edit, contents: [u8], goal: Goal) -> Bool {
  any editor.edit_list(text, checked_goal) returned checked {
    text.bytes == contents and identical(checked_goal, goal) and identical(checked, change)
  }
}

fn edit_contents(contents: [u8], goal: Goal) -> Edit {
  from goal
  claim if succeeds { is_checked(result, contents, goal) }

  editor.edit_list(decode_list(contents), goal)
}

// Other runs wait between the read and the save, and a list that needs no change isn't replaced.
fn edit_file(path: Path, goal: Goal) -> Edit {
  var saved: Edit? = none
  io.update(path, found => {
    // What's saved is exactly the text that was checked against what the file holds now.
    claim if succeeds {
      found is some(contents)
        and saved is some(change)
        and is_checked(change, contents, goal)
        and result == change.text.bytes
    }

    contents = found else fail io.error(path, :missing)
    change = edit_contents(contents, goal)
    saved = change
    copy change.text.bytes
  })

  saved else panic("an update that succeeds has made the edit")
}

fn run(options: Options) -> Text {
  // The only write is one atomic update, which a dry run never makes.
  claim never uses files except [files.read, io.update]
  claim io.update.calls.size <= 1
  claim if options.dry_run { io.update never called }

  // It's `edit_file`'s update, of LIST, for the goal that was read. A real run can't succeed
  // without it.
  claim never uses io.update except [edit_file]
  claim before io.update(path) { identical(path, options.list.path()) }
  claim before editor.edit_list(_, goal) {
    any read_goal(given) returned wanted { identical(given, options) and identical(wanted, goal) }
  }

  claim if succeeds and not options.dry_run { io.update returned _ }

  goal = read_goal(options)
  list = options.list.path()
  if options.inventory.path() is some(other) and io.is_same_file(list, other) {
    fail bad_file("the list and the inventory are the same file")
  }

  change = if options.dry_run { edit_contents(io.read(list), goal) } else { edit_file(list, goal) }
  report.describe(change, goal, options.dry_run)
}

fn main() -> u8 {
  claim never uses files except [run]
  claim run.calls.size <= 1
  claim before run(options) {
    any cli.read<Options>(_, _, _, _, _) returned given { identical(given, options) }
  }

  // A script can trust the exit code: it's only 0 if the requests were carried out.
  claim if result == 0 {
    after cli.read<Options>(_, _, _, _, _) returned _ { run returned _ }
  }

  claim result == 3 or not run failed editor.FailedCheck

  options = cli.read<Options>("syncedit", reject_repeats: true) catch e { return cli.report(e) }
  output = run(options) catch e {
    failure = match e {
      Failure(own) => own
      io.Error(error) => bad_file("{error}")
      goal.Refusal(refusal) => Failure { trouble: :refused, message: refusal.message() }
      editor.FailedCheck(_) => Failure {
        trouble: :bug,
        message: "bug: the planned edit was wrong, so nothing was saved",
      }
    }

    return io.report(failure.trouble.exit_code, "syncedit: {system.unquoted_line(failure.message)}")
  }

  Console.print(output.trim_suffix("\n"))
  0
}
