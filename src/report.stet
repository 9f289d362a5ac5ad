// The repair list, and the summaries around it.
import ./crawl { Crawl }
import ./ledger { Ledger }
import ./link { State }
import ./repairs { Repair }
import ./wording

pub fn crawl_summary(ledger: Ledger, crawl: Crawl, recorded: Int) -> Text {
  fetched = crawl.addresses()
  if fetched.is_empty() { return "The crawl has no fetches." }
  never_cited = fetched.count(address => not ledger.links.has(address))
  missing = ledger.cited.count((address, _) => not fetched.has(address))
  tally("Crawl", [
    (recorded, "recorded"),
    (fetched.size - recorded - never_cited, "already recorded or older"),
    (never_cited, "never cited"),
    (missing, "cited but missing"),
  ])
}

pub fn repair_list(ledger: Ledger, top: Size) -> Text {
  claim result.starts_with(numbered(repairs.most_read(repairs.needed(ledger), top)))

  needed = repairs.needed(ledger)
  numbered(repairs.most_read(needed, top)) + footer(ledger, needed, top)
}

// An entry for each repair, in the order given.
fn numbered(ranked: [Repair]) -> Text {
  claim result == range_list(0, ranked.size).flat_map(at => entry(at + 1, ranked[at]).bytes)

  var text = ""
  for at, repair in ranked { text.add(entry(at + 1, repair)) }
  text
}

fn footer(ledger: Ledger, needed: [Repair], top: Size) -> Text {
  var lines = List<Text>()
  if needed.is_empty() { lines.push("Nothing to repair.") }
  if needed.size > top {
    lines.push("...and {needed.size - top} more, which --top {needed.size} would show.")
  }

  lines.push("")
  hosts = repairs.hosts_to_watch(ledger, needed)
  if not hosts.is_empty() {
    lines.push("Down for one crawl so far: {wording.first_few(hosts, 5)}.")
  }

  lines.push(totals(ledger))
  lines.join("\n")
}

fn entry(rank: Int, repair: Repair) -> Text {
  claim result.starts_with("{rank}. {repair.subject} ({repair.readers.text().with_commas()} reader")

  label = "{rank}. "
  noun = if repair.readers == 1 { "reader" } else { "readers" }
  lines: List<Text> = [
    "{label}{repair.subject} ({repair.readers.text().with_commas()} {noun})",
    wording.problem(repair.problem),
    "Cited on {wording.first_few(wording.pages(repair.audience), 3)}",
  ]
  lines.join("\n" + " ".repeat(label.size)) + "\n"
}

fn totals(ledger: Ledger) -> Text {
  if ledger.cited.is_empty() { return "No links are cited." }
  counts = State.all.map(state => (ledger.cited_in_state(state).size, state.name))
  tally(ledger.cited.size.with_noun("link", "links"), counts)
}

// Lists the counts that aren't zero.
fn tally(heading: Str, counts: [(Int, Str)]) -> Text {
  shown = counts.filter(((count, _)) => count > 0)
  "{heading}: {shown.map(((count, label)) => "{count.with_commas()} {label}").join(", ")}."
}
