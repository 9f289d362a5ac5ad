// linkrot's commands. README.md describes them.
import cli
import io
import system
import ./citations
import ./storage

// Compares crawls of outside links with the versions that editors approved.
data Options {
  data: cli.File?,  // the folder that holds the ledger (default: linkrot-data)
  command: Command,
}

type Command =
  | cite(citations: cli.File)  // set the links to watch, from a CSV of page, url and readers

Options is cli.Cli { data as "--data FOLDER", command as "COMMAND" }

// A command that can't be carried out. It has changed nothing.
data Refused { message: Text }

table Ending    | code: u8 {
  done          | 0
  skipped_lines | 1
  failed        | 2
}

fn main() -> u8 {
  options = cli.read<Options>("linkrot") catch e { return cli.report(e) }
  folder: Path = if options.data is some(named) { named.path() } else { "linkrot-data" }
  ending = run(folder, options.command) catch e {
    warn(match e {
      Refused(refused) => refused.message
      io.Error(error) => "{error.unquoted()}"
      storage.Error(:no_ledger) => "there's no ledger: start with `linkrot cite`, or check --data"
      storage.Error(:damaged(reason)) => "the ledger can't be read: {reason}"
    })

    Ending.failed
  }

  ending.code
}

fn run(folder: Path, command: Command) -> Ending {
  match command {
    :cite(file) => cite(folder, file)
  }
}

fn cite(folder: Path, file: cli.File) -> Ending {
  list = citations.parse(io.read_text(file.path())) catch citations.BadCitations(bad) {
    fail Refused { message: "{file.text()}: {bad.reason}" }
  }

  for line in list.skipped_lines { warn("skipped line {line}: not an http or https address") }
  storage.create(folder)
  storage.update(folder, (edit ledger) => ledger.cite(list.audiences))
  Console.print("Watching {list.audiences.size.with_noun("link", "links")}.")
  if list.skipped_lines.is_empty() { :done } else { :skipped_lines }
}

fn warn(message: Str) { Log.line("linkrot: {system.unquoted_line(message)}") }
