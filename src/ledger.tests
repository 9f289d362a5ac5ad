import ./crawl { Failure, Fetch, Outcome }
import ./samples { address_of, casino_text, day, edited_flood_text, flood_text, page_of }
import ./tests/site { approved_site, cited_site, crawl_of, last_outcome, standings, urls }

test "a collapse is remembered through vouching and blocked fetches" {
  home = page_of("{flood_text} Welcome home, visitor", "https://a.org/")
  back_on = each(4, 5, 6)
  var ledger = approved_site()
  _ = ledger.record(crawl_of(urls, 2, _ => :page(home)))
  _ = ledger.record(crawl_of(urls, 3, _ => :failed(:bad_status(403))))
  ledger.vouch_for(address_of(urls[0]), "Ann", time.date(day(9)))
  for today in 4..back_on {
    _ = ledger.record(crawl_of(urls, today, _ => :failed(:bad_status(403))))
  }

  expect standings(ledger)[0] == :sound
  ledger = json.decode_saved<Ledger>(json.encode(ledger))
  _ = ledger.record(crawl_of(urls[..1], back_on, _ => :page(home)))
  expect standings(ledger)[0] == :suspect(:collapsed(3, home.landing))
  expect ledger.links[address_of(urls[0])].vouch is none
}

test "a vouch hides neither a collapse nor an outage" {
  changed = flood_text + " {casino_text}".repeat(8)
  var ledger = approved_site()
  _ = ledger.record(crawl_of(urls, 2, url => :page(page_of("{changed} {url}", url))))
  for url in urls { ledger.vouch_for(address_of(url), "Ann", time.date(day(9))) }
  _ = ledger.record(crawl_of(urls, 3, _ => :failed(:bad_status(503))))
  expect standings(ledger).all(standing => standing is :suspect(:host_down(_)))
  _ = ledger.record(crawl_of(urls, 4, url => :page(page_of("{changed} {url}", url))))
  expect ledger.cited_in_state(:vouched).size == 3
  _ = ledger.record(crawl_of(urls, 5, url => :page(page_of(changed, url))))
  expect standings(ledger).all(standing => standing is :suspect(:collapsed(3, _)))
}

test "a vouched link isn't approved in bulk until its vouch has ended" {
  var ledger = cited_site()
  _ = ledger.record(crawl_of(urls[..1], 1, _ => :failed(:bad_status(403))))
  ledger.vouch_for(address_of(urls[0]), "Ann", time.date(day(2)))
  for today in [2, 3] {
    _ = ledger.record(crawl_of(urls[..1], today, url => :page(page_of(flood_text, url))))
    expect ledger.approvable_in_bulk().is_empty() == (today == 2)
  }
}

test "a link's last page outlasts failed fetches, and is the newest in whatever order they're read" {
  (first, second) = (Outcome.page(page_of(flood_text)), Outcome.page(page_of("Page not found")))
  failure = Outcome.failed(:no_answer("timeout"))
  outcomes = [first, second, failure, failure]
  var ledger = cited_site()
  for at in each([0, 1, 2, 3], [0, 2, 1, 3], [3, 2, 0, 1], [2, 3, 1, 0]) {
    _ = ledger.record(crawl_of(urls[..1], at + 1, _ => outcomes[at]))
    ledger = json.decode_saved<Ledger>(json.encode(ledger))
  }

  expect last_outcome(ledger) == second
}
