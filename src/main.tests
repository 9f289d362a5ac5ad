// These tests run the real main on a simulated machine.
import server/scenarios { CommandResult, read_file, run_command, write_file }

const citations_file = """
  page,url,readers
  /floods,https://a.org/flood,9000
  /storms,https://a.org/flood,500
  /storms,https://b.org/wind,500
  """

const ledger_file = "linkrot-data/ledger.json"

// Runs a scene on a machine where the two links above are being watched.
fn with_tool(scene: fn()) {
  scenarios.run(main, autostart: false, files: [("links.csv", citations_file)], () => {
    expect run_command("cite links.csv") == CommandResult { stdout: "Watching 2 links.\n" }
    scene()
  })
}

fn refusal(message: Str) -> CommandResult {
  CommandResult { exit_code: 2, stderr: "linkrot: {message}\n" }
}

test "cite skips what isn't a web address" with scenarios {
  with_tool(() => {
    write_file("more.csv", "{citations_file}\n/storms,tel:999,500")
    expect run_command("--data other cite more.csv") == CommandResult {
      exit_code: 1,
      stdout: "Watching 2 links.\n",
      stderr: "linkrot: skipped line 5: not an http or https address\n",
    }

    expect read_file("other/ledger.json") == read_file(ledger_file)
  })
}

test "cite refuses a missing or wrong file" with scenarios {
  with_tool(() => {
    before = read_file(ledger_file)
    write_file("bad.csv", "address\n")
    expect run_command("cite none.csv") == refusal("none.csv: no such file or folder")
    expect run_command("cite bad.csv")
      == refusal("bad.csv: the first line must name the columns page, url and readers")
    expect read_file(ledger_file) == before
  })
}

test "a damaged ledger isn't overwritten" with scenarios {
  with_tool(() => {
    write_file(ledger_file, `{"cited":`)
    answer = run_command("cite links.csv")
    expect answer.exit_code == 2 and answer.stderr.starts_with("linkrot: the ledger can't be read")
    expect read_file(ledger_file) == `{"cited":`
  })
}
