// Works out what a crawl's 304s stand for. One that's accepted becomes a fetch of the link's last
// page, and is judged like any other, so it clears a good link and never a bad one.
import ./address { Address }
import ./crawl { Crawl, Fetch, NotModified, Reading }
import ./link { Link, newer_page }

pub table Gap | message: Str {
  no_page     | "no page is on record for it"
  elsewhere   | "its last page was at another address"
}

pub data Skipped { line_number: Int, address: Address, gap: Gap }

// Whether a fetch stands for a 304 in the file: it has that line's time and the link's last page,
// or its last before some time, and the line ends where that page did.
spec fn repeats_last_page(
  reading: Reading,
  links: Map<Address, Link>,
  address: Address,
  fetch: Fetch,
  before: Moment?,
) -> Bool {
  some(link) = links.get(address) else return false
  some(lines) = reading.not_modified.get(address) else return false
  repeats(fetch, lines, link, reading.crawl.last_brought(address, before))
}

spec fn repeats(fetch: Fetch, lines: [NotModified], link: Link, brought: read Fetch?) -> Bool {
  last = if brought is some(page) { newer_page(link, page) } else { link.last_page() }
  link.is_news(fetch)
    and identical(last?.outcome, some(fetch.outcome))
    and fetch.outcome is :page(page)
    and any line in lines { line.at == fetch.at and line.landing == page.landing }
}

// Each fetch is as it was read, or repeats the last page.
spec fn is_settled(reading: Reading, links: Map<Address, Link>, crawl: Crawl) -> Bool {
  (every address, fetch in crawl.fetches {
    identical(reading.crawl.fetches.get(address), some(fetch))
      or repeats_last_page(reading, links, address, fetch, none)
  })
    and every address, fetch in crawl.earlier_304s {
      identical(reading.crawl.earlier_304s.get(address), some(fetch))
        or repeats_last_page(reading, links, address, fetch, fetch.at)
    }
}

// A fetch only gives way to an accepted 304 that beats it, and no page is lost or made up.
spec fn keeps_fetches(reading: Reading, links: Map<Address, Link>, crawl: Crawl) -> Bool {
  every address, fetch in reading.crawl.fetches {
    earlier = reading.crawl.pages_before_latest(address)
    crawl.fetches.get(address) is some(kept)
      and if identical(kept, fetch) {
        identical(crawl.pages_before_latest(address), earlier)
      } else {
        repeats_last_page(reading, links, address, kept, none)
          and (kept.at > fetch.at or (kept.at == fetch.at and fetch.outcome is :failed(_)))
          and identical(
            crawl.pages_before_latest(address),
            if fetch.outcome is :page(_) { earlier + [fetch] } else { earlier },
          )
      }
  }
}

// Returns the crawl with its 304s in it, and those that were skipped, in the order of their lines.
pub fn settle(take reading: Reading, links: Map<Address, Link>) -> (Crawl, List<Skipped>) {
  claim if (old reading).not_modified.is_empty() {
    identical(result.0, (old reading).crawl) and result.1.is_empty()
  }

  claim is_settled(old reading, links, result.0)
  claim keeps_fetches(old reading, links, result.0)

  spec was = reading
  not_modified = take reading.not_modified
  var crawl = take reading.crawl, skipped = List<Skipped>()
  for address, lines in not_modified {
    invariant is_settled(was, links, crawl)
    invariant keeps_fetches(was, links, crawl)
    invariant every other, _ in was.not_modified {
      if _rest.has(other) {
        identical(crawl.fetches.get(other), was.crawl.fetches.get(other))
          and identical(crawl.earlier_pages.get(other), was.crawl.earlier_pages.get(other))
      }
    }

    link: read Link? = links.get(address)
    page = copy cached_page(link, crawl.last_brought(address))
    newest = lines.filter(line => gap_in(line, link, page) is none).max_by(line => line.at)
    for line in lines {
      if gap_in(line, link, page) is some(gap)
          and line.at >= (newest?.at else line.at)
          and crawl.is_beaten_by(address, line) {
        skipped.push(Skipped { line_number: line.line_number, address, gap })
      }
    }

    earlier = lines.filter(line => {
      is_news(line, link)
        and (line.at < (newest?.at else line.at) or not crawl.is_beaten_by(address, line))
    })

    if first_repeat(earlier, link, crawl, address) is some(fetch) {
      crawl.earlier_304s[address] = fetch
    }

    accepted = newest else continue
    if not crawl.is_beaten_by(address, accepted) { continue }
    if is_news(accepted, link) and page is some(fetch) {
      crawl.add(address, fetch.repeated_at(accepted.at))
    } else {
      crawl.unrecorded_304s.add(address)
    }
  }

  skipped.sort_by(line => line.line_number)
  (crawl, skipped)
}

// The first of these 304s that stands for the page that the crawler had before any of them. The
// others could clear nothing more, since each repeats that page or a new one in the crawl.
fn first_repeat(lines: [NotModified], link: read Link?, crawl: Crawl, address: Address) -> Fetch? {
  first = try lines.min_by(line => line.at)
  had = cached_page(link, crawl.last_brought(address, before: first.at))
  repeat = try lines.filter(line => gap_in(line, link, had) is none).min_by(line => line.at)

  // A new page may have come between the two.
  page = try cached_page(link, crawl.last_brought(address, before: repeat.at))
  if gap_in(repeat, link, page) is none { page.repeated_at(repeat.at) } else { none }
}

// The page that the crawler has: the newer of the link's last page and the one in this crawl.
fn cached_page(link: read Link?, brought: read Fetch?) -> read Fetch? {
  known = try link
  if brought is some(fetch) and known.is_newer_page(fetch) { fetch } else { known.last_page() }
}

fn is_news(line: NotModified, link: read Link?) -> Bool {
  link is some(known) and known.is_news_at(line.at)
}

// Why a 304 can't stand for this page. One that won't be recorded needs no page.
fn gap_in(line: NotModified, link: read Link?, last: read Fetch?) -> Gap? {
  if not is_news(line, link) { return none }
  some(:page(page)) = last?.outcome else return :no_page
  if line.landing == page.landing { none } else { :elsewhere }
}
