// The text that editors read.
import ./crawl { Crawl }
import ./ledger { Ledger }

pub fn crawl_summary(ledger: Ledger, crawl: Crawl, recorded: Int) -> Text {
  never_cited = crawl.fetches.count((address, _) => not ledger.links.has(address))
  missing = ledger.cited.count((address, _) => not crawl.fetches.has(address))
  others = tally([
    (crawl.fetches.size - recorded - never_cited, "already recorded or older"),
    (never_cited, "never cited"),
    (missing, "cited but missing"),
  ])
  "Crawl: {recorded} recorded{others}."
}

// Lists the counts that aren't zero, each after a comma.
fn tally(counts: [(Int, Str)]) -> Text {
  counts.filter(((count, _)) => count > 0).map(((count, label)) => ", {count} {label}").join("")
}
