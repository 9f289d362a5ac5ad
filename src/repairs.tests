import ./crawl { Crawl, Fetch, Outcome }
import ./samples { address_of, day, page_of }

const urls: List<Text> = List.filled_by(4, n => "https://a.org/{n}")

// Which of the host's links a crawl tried, and whether the host answered.
data HostCrawl { tried: [Bool; 4], is_up: Bool }

fn ledger_after(visits: [HostCrawl]) -> Ledger {
  var ledger = Ledger()
  ledger.cite(Map.of(urls, url => (address_of(url), Audience())))
  for at, visit in visits {
    var crawl = Crawl {}
    for n, url in urls {
      outcome: Outcome = if visit.is_up {
        :page(page_of("Advice{n}", url))
      } else {
        :failed(:bad_status(503))
      }

      if visit.tried[n] {
        crawl.fetches[address_of(url)] = Fetch { at: day(at + 1), outcome }
      }
    }

    _ = ledger.record(crawl)
  }

  ledger
}

fn watched(ledger: Ledger) -> List<Text> { hosts_to_watch(ledger, needed(ledger)) }

test "a host isn't down for one crawl once it's been down for two, or has come back" {
  first = HostCrawl { tried: [true, true, true, false], is_up: false }
  second = each(
    HostCrawl { tried: [true, true, true, true], is_up: false },
    HostCrawl { tried: [true, true, false, true], is_up: true },
  )
  expect watched(ledger_after([first])) == ["a.org"]
  expect watched(ledger_after([first, second])).is_empty()
}

fn HostCrawl.is_outage(self) -> Bool { not @is_up and @tried.count(is_tried => is_tried) >= 3 }
fn HostCrawl.has_answer(self) -> Bool { @is_up and @tried.has(true) }

test "a host is watched from an outage until it answers, unless it has a repair" (
  visits: List<HostCrawl>,
) {
  ledger = ledger_after(visits)
  is_watched = watched(ledger).has("a.org")
  has_repair = needed(ledger).any(repair => repair.subject == "a.org")
  if is_watched {
    expect not has_repair
    expect visits.last_where(visit => visit.is_outage() or visit.has_answer())?.is_up == false
  }

  if visits.last() is some(visit) and visit.is_outage() { expect is_watched or has_repair }
}
