import ./crawl { Failure, Fetch, Outcome }
import ./samples { address_of, casino_text, day, edited_flood_text, flood_text, page_of }
import ./tests/site { approved_site, cited_site, crawl_of, last_outcome, standings, urls }

test "a link's last page outlasts failed fetches, and is the newest in whatever order they're read" {
  (first, second) = (Outcome.page(page_of(flood_text)), Outcome.page(page_of("Page not found")))
  failure = Outcome.failed(:no_answer("timeout"))
  outcomes = [first, second, failure, failure]
  var ledger = cited_site()
  for at in each([0, 1, 2, 3], [0, 2, 1, 3], [3, 2, 0, 1], [2, 3, 1, 0]) {
    _ = ledger.record(crawl_of(urls[..1], at + 1, _ => outcomes[at]))
    ledger = json.decode_saved<Ledger>(json.encode(ledger))
  }

  expect last_outcome(ledger) == second
}
