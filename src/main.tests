// Runs the real main on a simulated machine. The tests here are of reading input and of keeping the
// ledger safe. Each rule's tests and its model are in tests/, by subject, and use these helpers.
import server/scenarios { CommandResult, read_file, run_command, write_file }
import ./samples { casino_text, crawl_line, flood_text }

pub const citations_file = """
  page,url,readers
  /floods,https://a.org/flood,9000
  /storms,https://a.org/flood,500
  /storms,https://b.org/wind,500
  """

pub const ledger_file = "linkrot-data/ledger.json"

// Runs a scene on a machine that has one file, and no ledger yet.
pub fn with_file(name: Str, text: Str, scene: fn()) {
  scenarios.run(main, autostart: false, files: [(name, text)], scene)
}

// Runs a scene on a machine where the two links above are being watched.
pub fn with_tool(scene: fn()) {
  with_file("links.csv", citations_file, () => {
    expect run_command("cite links.csv") == CommandResult { stdout: "Watching 2 links.\n" }
    scene()
  })
}

// The flood page works, and the wind page doesn't.
pub fn first_crawl() -> Text {
  crawl_line("https://a.org/flood", 1, 200, flood_text) + crawl_line("https://b.org/wind", 1, 404)
}

// Runs a command that should succeed, and returns what it printed.
pub fn output_of(arguments: Str, input: Str = "") -> Text {
  answer = run_command(arguments, input: input)
  expect answer.exit_code == 0 and answer.stderr == ""
  answer.stdout
}

pub fn refusal(message: Str) -> CommandResult {
  CommandResult { exit_code: 2, stderr: "linkrot: {message}\n" }
}

pub const flood = "https://a.org/flood"

pub fn crawl_flood(on: Int, status: Int, text: Str = "") {
  _ = output_of("check -", crawl_line("https://a.org/flood", on, status, text))
}

pub fn flood_state() -> Text {
  output_of("show {flood}").lines()[1].trim_prefix("State").trim()
}

test "cite skips what isn't a web address" with scenarios {
  with_tool(() => {
    write_file("more.csv", "{citations_file}\n/storms,tel:999,500")
    expect run_command("--data other cite more.csv") == CommandResult {
      exit_code: 1,
      stdout: "Watching 2 links.\n",
      stderr: "linkrot: skipped line 5: not an http or https address\n",
    }

    expect read_file("other/ledger.json") == read_file(ledger_file)
  })
}

test "cite refuses a missing or wrong file" with scenarios {
  with_tool(() => {
    before = read_file(ledger_file)
    write_file("bad.csv", "address\n")
    expect run_command("cite none.csv") == refusal("none.csv: no such file or folder")
    expect run_command("cite bad.csv")
      == refusal("bad.csv: the first line must name the columns page, url and readers")
    expect read_file(ledger_file) == before
  })
}

// It has a collapse that two failing links are held in, a move that raised doubt, a vouch and
// a 304.
const current_ledger: [u8] = embed "../test/ledger-current.json"

test "a ledger keeps its form when it's loaded and saved" with scenarios {
  with_tool(() => {
    write_file(ledger_file, current_ledger)
    _ = output_of("check -", "")
    expect scenarios.read_file_bytes(ledger_file) is some(saved) and saved == current_ledger
  })
}

test "a damaged ledger isn't overwritten" with scenarios {
  damaged = each(`{"cited":`, `{"cited":{"https://a.org/":{}},"links":{}}`)
  with_tool(() => {
    write_file(ledger_file, damaged)
    answer = run_command("cite links.csv")
    expect answer.exit_code == 2 and answer.stderr.starts_with("linkrot: the ledger can't be read")
    expect read_file(ledger_file) == damaged
  })
}

test "check says what it made of each line" with scenarios {
  with_tool(() => {
    expect output_of("check -", first_crawl()).lines()[0] == "Crawl: 2 recorded."
    crawl = crawl_line("https://b.org/wind", 1, 404) + "\{}\n" + crawl_line("https://c.org", 1, 404)
    answer = run_command("check -", input: crawl)
    expect answer.exit_code == 1
    expect answer.stderr == "linkrot: skipped line 2: \"url\": is needed\n"
    expect answer.stdout.lines()[0]
      == "Crawl: 1 already recorded or older, 1 never cited, 1 cited but missing."
  })
}

test "an empty crawl changes nothing" with scenarios {
  with_tool(() => {
    _ = output_of("check -", first_crawl())
    before = read_file(ledger_file)
    expect output_of("check -", "\n").lines()[0] == "The crawl has no fetches."
    expect read_file(ledger_file) == before
  })
}

test "only cite starts a ledger" with scenarios {
  with_tool(() => {
    expect run_command("--data typo report")
      == refusal("there's no ledger: start with `linkrot cite`, or check --data")
    expect run_command("--data typo check -")
      == refusal("there's no ledger: start with `linkrot cite`, or check --data")
  })
}

table Change | arguments: Str {
  cite       | "cite fewer.csv"
  check      | "check second.jsonl"
  recheck    | "check unchanged.jsonl"
  approve    | "approve --by Ann https://a.org/flood"
  vouch      | "vouch --by Bo --until 1970-01-09 https://b.org/wind"
  unvouch    | "unvouch https://b.org/wind"
}

fn prepare_changes() {
  _ = output_of("check -", first_crawl())
  _ = output_of("check -", crawl_line("https://b.org/wind", 2, 403))
  _ = output_of("vouch --by Ann --until 1970-01-02 https://b.org/wind")
  write_file("fewer.csv", "page,url,readers\n/floods,https://a.org/flood,70\n")
  write_file("unchanged.jsonl", crawl_line("https://a.org/flood", 3, 304))
  write_file(
    "second.jsonl",
    crawl_line("https://a.org/flood", 2, 200, casino_text)
      + crawl_line("https://b.org/wind", 3, 403),
  )
}

const show_links: List<Text> = ["show https://a.org/flood", "show https://b.org/wind"]

test "two commands at once act as if one ran after the other" (first: Change, second: Change)
    with scenarios {
  with_tool(() => {
    prepare_changes()
    scenarios.check_concurrent(first.arguments, second.arguments, reads: show_links)
  })
}

test "whatever fails, the ledger is the old one or the new one" with scenarios {
  change = each(Change.all)
  with_tool(() => {
    prepare_changes()
    scenarios.check_all_or_nothing(change.arguments, reads: show_links)
  })
}
