// syncedit LIST INVENTORY [--sync PATH]... [--exclude PATH]...
//
// Reads the arguments and the files, saves the edited list, and prints the report.
import cli
import io
import system
import ./editor { Edit }
import ./goal { Goal }
import ./inventory { Inventory }
import ./report
import ./rule { State }

// Edits LIST, a file of gitignore patterns, so that the chosen paths start or stop syncing, and
// every other file in INVENTORY stays as it is. INVENTORY has a path on each line, or is - for
// standard input.
data Options {
  list: cli.File,
  inventory: cli.FileOrDash,
  wishes: List<Wish>,
  dry_run: Bool,        // show the edit, but don't save it
  allow_missing: Bool,  // accept a PATH that isn't in the inventory
} where not wishes.is_empty(), "give at least one --sync or --exclude"

type Wish =
  | sync(Text)     // make this file, or this folder and all that's in it, sync
  | exclude(Text)  // stop this file or folder from syncing

Options is cli.Cli {
  list as "LIST", inventory as "INVENTORY", dry_run as "-n --dry-run"
}

Wish is cli.Cli { sync as "-s --sync PATH", exclude as "-x --exclude PATH" }

table Trouble | exit_code: u8 {
  refused     | 1
  bad_file    | 2
  bug         | 3
}

data Failure { trouble: Trouble, message: Text }

fn bad_file(take message: Text) -> Failure { Failure { trouble: :bad_file, message } }

fn decode(contents: [u8], name: Str) -> Str {
  contents.utf8() else {
    index = contents.split('\n').list().find_where(line => line.utf8() is none)
      else panic("valid lines make a valid text")
    fail bad_file("line {index + 1} of the {name} isn't UTF-8")
  }
}

fn read_inventory(path: Path?) -> Inventory {
  contents = io.reader_or_stdin(path).read_all()
  Inventory.parse(decode(contents, "inventory")) catch inventory.BadLine(line) {
    fail bad_file("line {line.number} of the inventory: {line.problem.message}")
  }
}

fn Wish.request(self) -> (Text, State) {
  (argument, state) = match self {
    :sync(path) => (path, State.synced)
    :exclude(path) => (path, State.excluded)
  }

  path = system.raw_name_bytes(argument).into_text()
    else fail Failure { trouble: :refused, message: "a requested path isn't UTF-8" }
  (path, state)
}

fn edit_contents(contents: [u8], goal: Goal) -> Edit {
  editor.edit_list(decode(contents, "list"), goal)
}

// Other runs wait between the read and the save, and a list that needs no change isn't replaced.
fn edit_file(path: Path, goal: Goal) -> Edit {
  var saved: Edit? = none
  io.update(path, found => {
    contents = found else fail io.error(path, :missing)
    change = edit_contents(contents, goal)
    saved = change
    copy change.text.bytes
  })

  saved else panic("an update that succeeds has made the edit")
}

fn run(options: Options) -> Text {
  // The only write is one atomic update, which a dry run never makes.
  claim never uses files except [files.read, io.update]
  claim io.update.calls.size <= 1
  claim if options.dry_run { io.update never called }

  wishes = options.wishes.map(wish => wish.request())
  goal = Goal(read_inventory(options.inventory.path()), wishes, options.allow_missing)
  list = options.list.path()
  if options.inventory.path() is some(other) and io.is_same_file(list, other) {
    fail bad_file("the list and the inventory are the same file")
  }

  change = if options.dry_run { edit_contents(io.read(list), goal) } else { edit_file(list, goal) }
  report.describe(change, goal, options.dry_run)
}

fn main() -> u8 {
  options = cli.read<Options>("syncedit") catch e { return cli.report(e) }
  output = run(options) catch e {
    failure = match e {
      Failure(own) => own
      io.Error(error) => bad_file("{error}")
      goal.Refusal(refusal) => Failure { trouble: :refused, message: refusal.message() }
      editor.FailedCheck(_) => Failure {
        trouble: :bug,
        message: "bug: the planned edit was wrong, so nothing was saved",
      }
    }

    return io.report(failure.trouble.exit_code, "syncedit: {system.unquoted_line(failure.message)}")
  }

  Console.print(output.trim_suffix("\n"))
  0
}
