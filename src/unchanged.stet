// Works out what a crawl's 304s stand for. One that's accepted becomes a fetch of the link's last
// page, and is judged like any other, so it clears a good link and never a bad one.
part specs/unchanged

import ./address { Address }
import ./crawl { Crawl, Fetch, NotModified, Reading }
import ./link { Link }

pub table Gap | message: Str {
  no_page     | "no page is on record for it"
  elsewhere   | "its last page was at another address"
}

pub data Skipped { line_number: Int, address: Address, gap: Gap }

// Returns the crawl with its 304s in it, and those that were skipped, in the order of their lines.
pub fn settle(take reading: Reading, links: Map<Address, Link>) -> (Crawl, List<Skipped>) {
  claim if (old reading).not_modified.is_empty() {
    identical(result.0, (old reading).crawl) and result.1.is_empty()
  }

  claim is_settled(old reading, links, result.0)
  claim keeps_fetches(old reading, links, result.0)

  spec was = reading
  not_modified = take reading.not_modified
  var crawl = take reading.crawl, skipped = List<Skipped>()
  for address, lines in not_modified {
    invariant is_settled(was, links, crawl)
    invariant keeps_fetches(was, links, crawl)
    invariant every other, _ in was.not_modified {
      if _rest.has(other) {
        identical(crawl.fetches.get(other), was.crawl.fetches.get(other))
          and identical(crawl.earlier_pages.get(other), was.crawl.earlier_pages.get(other))
      }
    }

    link: read Link? = links.get(address)
    revisits =
      Revisits.of(address, lines, link, copy cached_page(link, crawl.last_brought(address)))
    skipped.append(revisits.skipped(crawl))
    if revisits.earlier_fetch(crawl) is some(fetch) { crawl.earlier_304s[address] = fetch }

    latest = revisits.latest_line(crawl) else continue
    if revisits.fetch_for(latest) is some(fetch) {
      crawl.add(address, fetch)
    } else {
      // There's nothing to record, but it shows that the host answered.
      crawl.unrecorded_304s.add(address)
    }
  }

  skipped.sort_by(line => line.line_number)
  (crawl, skipped)
}

// The 304s that a file has for one address.
data Revisits {
  address: read Address,
  lines: [NotModified],
  link: read Link?,
  page: Fetch?,              // What the crawler had once the crawl was over.
  newest_fit: NotModified?,  // The newest line that has no gap.
}

fn Revisits.of(
  address: Address,
  lines: [NotModified],
  link: read Link?,
  take page: Fetch?,
) -> Revisits {
  newest_fit = copy lines.filter(line => gap_in(line, link, page) is none).max_by(line => line.at)
  Revisits { address, lines, link, page, newest_fit }
}

// Whether a later 304, or one of the crawl's other lines, counts instead of this one.
fn Revisits.gives_way(self, line: NotModified, crawl: Crawl) -> Bool {
  (@newest_fit is some(newest) and newest.at > line.at) or not crawl.is_beaten_by(@address, line)
}

// The lines that would have counted, if there had been a page for them to stand for.
fn Revisits.skipped(self, crawl: Crawl) -> List<Skipped> {
  @lines.filter_map(line => {
    gap = try gap_in(line, @link, @page)
    if @gives_way(line, crawl) { return none }
    some(Skipped { line_number: line.line_number, address: @address, gap })
  })
}

// The 304 that's the address's latest line, if one is.
fn Revisits.latest_line(self, crawl: Crawl) -> read NotModified? {
  if @newest_fit is some(line) and crawl.is_beaten_by(@address, line) { line } else { none }
}

// Returns none if the line is out of date, or its link was never cited.
fn Revisits.fetch_for(self, line: NotModified) -> Fetch? {
  if is_news(line, @link) and @page is some(page) { page.repeated_at(line.at) } else { none }
}

// Of the new 304s that gave way, the first that stands for the page that the crawler had before any
// of them. The others could clear nothing more, since each repeats that page or a new one in the
// crawl.
fn Revisits.earlier_fetch(self, crawl: Crawl) -> Fetch? {
  earlier = @lines.filter(line => is_news(line, @link) and @gives_way(line, crawl))
  first = try earlier.min_by(line => line.at)
  had = cached_page(@link, crawl.last_brought(@address, before: first.at))
  repeat = try earlier.filter(line => gap_in(line, @link, had) is none).min_by(line => line.at)

  // A new page may have come between the two.
  page = try cached_page(@link, crawl.last_brought(@address, before: repeat.at))
  if gap_in(repeat, @link, page) is none { page.repeated_at(repeat.at) } else { none }
}

// The page that the crawler has: the newer of the link's last page and the one in this crawl.
fn cached_page(link: read Link?, brought: read Fetch?) -> read Fetch? {
  known = try link
  if brought is some(fetch) and known.is_newer_page(fetch) { fetch } else { known.last_page() }
}

fn is_news(line: NotModified, link: read Link?) -> Bool {
  link is some(known) and known.is_news_at(line.at)
}

// Why a 304 can't stand for this page. One that won't be recorded needs no page.
fn gap_in(line: NotModified, link: read Link?, last: read Fetch?) -> Gap? {
  if not is_news(line, link) { return none }
  some(:page(page)) = last?.outcome else return :no_page
  if line.landing == page.landing { none } else { :elsewhere }
}
