// Whatever the shape of the rules, a run may only take a few times as long as trying the list once
// on each file. That's timed here too, so the limit suits any machine.
import exec
import glob
import io

// A run needs up to four passes. The rest is for a busy machine.
const max_passes = 10

// A # stands for the rule's number.
const shapes =
  "/top/p#/build/* /top/p#/x/** *name#* *.e#.* **/name#/* **/name#/** .n#* *.e# name#/ !*keep#*"

// Each has a line to put above the others, and one to put below them.
table Run         | above: Str | below: Str {
  exclude         | ""         | ""
  sync_again      | ""         | ""
  sync_buried     | "*"        | ""
  restore_blanket | ""         | "*"
  restore_closed  | "*.js"     | "/top/"
}

fn Run.command(self) -> Command {
  program = Env.get("PROGRAM") else panic("PROGRAM isn't set")
  match self {
    :exclude => "{program} list files -n --exclude top/p1"
    :sync_again | :sync_buried => "{program} list files -n --sync top"
    :restore_blanket | :restore_closed => "{program} list files -n --restore top"
  }
}

fn time_of_one_pass(list: Str, files: [Text]) -> Duration {
  patterns = list.lines().filter_map(line => glob.GitPattern.parse(line.trim_prefix("!")))
  start = Clock.monotonic()
  for file in files {
    if patterns.any(pattern => pattern.matches(file, false)) { panic("no rule should match") }
  }

  Clock.monotonic() - start
}

fn main() -> u8 {
  // The files are deep, so that it shows if the list is tried on their folders again for each.
  files = List.filled_by(2000, i => "top/p{i % 3}/{"folder/".repeat(30)}f{i}.js")
  io.save("files", files.join("\n"))

  var exit_code: u8 = 0
  for shape in shapes.words() {
    list = List.filled_by(200, i => shape.replace("#", "{i}")).join("\n")
    limit = time_of_one_pass(list, files) * max_passes + 500ms
    for run in Run.all {
      io.save("list", "{run.above}\n{list}\n{run.below}\n")
      start = Clock.monotonic()
      _ = exec.output(run.command(), timeout: 10m)
      taken = Clock.monotonic() - start
      if taken > limit {
        Console.print("{run.name} under {shape} took {taken}, and may take {limit}")
        exit_code = 1
      }
    }
  }

  exit_code
}
