// Reads a crawler's file, which has a JSON object on each line.
import json { Json }
import ./address { Address }
import ./page { Page }

pub type Status = Int where 100 <= it <= 999

pub type Outcome = page(Page) | failed(Failure)
pub type Failure = no_answer(reason: Text) | bad_status(Status) | bad_redirect

// Whether the site may only be refusing the crawler.
pub fn Failure.is_block(self) -> Bool { self is :bad_status(401 | 403 | 429) }

// A host that says "not found" is up.
pub fn Outcome.shows_host_is_up(self) -> Bool {
  self is not :failed(:no_answer(_) | :bad_status(500..=599))
}

pub data Fetch {
  at: Moment,
  outcome: Outcome,
  unchanged_since: Moment? = none,  // For a 304, when the crawler received the page in `outcome`.
}

pub type PageFetch = Fetch where it.outcome is :page(_)

pub fn Fetch.received_at(self) -> Moment { @unchanged_since else @at }

// What a later 304 amounts to.
pub fn Fetch.repeated_at(self, at: Moment) -> Fetch {
  Fetch { at, outcome: @outcome, unchanged_since: @received_at() }
}

// A line with status 304. It has no landing if it redirects to something that isn't a web address.
pub data NotModified { line_number: Int, at: Moment, landing: Address? }

// Only an address's latest fetch is recorded, so a crawler's retries can't add up to several
// strikes. The answers that gave way to it are kept, since they may raise doubt or clear strikes.
pub data Crawl {
  fetches: Map<Address, Fetch> = Map(),              // The latest of each address.
  earlier_pages: Map<Address, List<Fetch>> = Map(),  // Every page that gave way to that fetch.
  earlier_304s: Map<Address, PageFetch> = Map(),     // A 304 that gave way to it.

  // The addresses whose latest line is a 304 that's out of date, or for a link that was never
  // cited.
  unrecorded_304s: Set<Address> = Set(),
}

pub fn Crawl.addresses(self) -> Set<Address> {
  var addresses = copy @unrecorded_304s
  for address, _ in @fetches { addresses.add(address) }
  addresses
}

pub fn Crawl.pages_before_latest(self, address: Address) -> [Fetch] {
  if @earlier_pages.get(address) is some(pages) { pages } else { [] }
}

// Those pages, and any 304 that gave way too.
pub fn Crawl.answers_before_latest(self, address: Address) -> List<read Fetch> {
  var answers = List<read Fetch>()
  for page in @pages_before_latest(address) { answers.push(page) }
  if @earlier_304s.get(address) is some(unchanged) { answers.push(unchanged) }
  answers
}

// The fetch with the last page that this crawl brought for an address, or the last before some
// time. The later line wins a tie.
pub fn Crawl.last_brought(self, address: Address, before: Moment? = none) -> read Fetch? {
  fetch = try @fetches.get(address)
  if fetch.outcome is :page(_) and fetch.is_before(before) { return fetch }
  last_of(@pages_before_latest(address), before)
}

fn last_of(pages: [Fetch], before: Moment?) -> read Fetch? {
  claim never panics
  claim every page in pages {
    if page.is_before(before) { result is some(last) and last.at >= page.at }
  }

  claim if result is some(last) {
    last.is_before(before) and any page in pages { identical(page, last) }
  }

  var last: read Fetch? = none
  for page in pages {
    is_outdated = last is some(found) and found.at > page.at
    if page.is_before(before) and not is_outdated { last = page }
  }

  last
}

fn Fetch.is_before(self, limit: Moment?) -> Bool {
  if limit is some(at) { @at < at } else { true }
}

type LineKind = page | not_modified | failure

// The later line wins. In a tie, a page beats whatever was read before it, a 304 only beats a
// failure, and a failure beats nothing.
fn Fetch.gives_way_to(self, kind: LineKind, at: Moment) -> Bool {
  if at != @at { return at > @at }
  match kind {
    :page => true
    :not_modified => @outcome is :failed(_)
    :failure => false
  }
}

pub fn Crawl.is_beaten_by(self, address: Address, line: NotModified) -> Bool {
  fetch = @fetches.get(address) else return true
  fetch.gives_way_to(:not_modified, line.at)
}

// A crawler's file as it was read. Its 304s are kept apart, since it takes the ledger to tell what
// they stand for.
pub data Reading { crawl: Crawl = Crawl {}, not_modified: Map<Address, List<NotModified>> = Map() }

pub data BadLine { reason: Text }

// Many crawlers write 0 when there's no answer.
type LineStatus = Int where it == 0 or 100 <= it <= 999, "must be 100 to 999, or 0"

data Line is Json {
  url: Address,
  fetched: Moment,
  status: LineStatus?,
  error: Text?,
  redirects: List<Text> = [],
  text: Text?,
}

// How far the crawler's clock may be ahead, as when it passes off local time as UTC.
const clock_allowance = 24h

pub fn Reading.add_line(edit self, line_number: Int, source: [u8], now: Moment) {
  // A line that's skipped counts against no link.
  claim if fails { identical(self, old self) }

  if source.trim().is_empty() { return }
  line = json.decode<Line>(source) catch e { fail BadLine { reason: "{e}" } }

  // A fetch dated far ahead would make every real one look old, and so be ignored.
  if line.fetched > now + clock_allowance { fail BadLine { reason: `"fetched" is in the future` } }

  if line.status == 304 and line.error_given() is none {
    landing = line.route().map(((end, _)) => copy end)
    @not_modified.get_or_insert(line.url, [])
      .push(NotModified { line_number, at: line.fetched, landing })
  } else {
    @crawl.add(line.url, Fetch { at: line.fetched, outcome: line.outcome() })
  }
}

pub fn Crawl.add(edit self, address: Address, take fetch: Fetch) {
  // The later fetch is kept, and a page wins a tie.
  claim @fetches.get(address) is some(kept) and match (old @fetches).get(address) {
    some(had) if had.at > (old fetch).at => identical(kept, had)
    some(had) if had.at == (old fetch).at and (old fetch).outcome is :failed(_) =>
      identical(kept, had)
    else => identical(kept, old fetch)
  }

  edit kept = @fetches.get(address) else {
    @fetches[address] = fetch
    return
  }

  kind: LineKind = if fetch.outcome is :page(_) { :page } else { :failure }
  loser = if kept.gives_way_to(kind, fetch.at) { replace(edit kept, fetch) } else { fetch }
  if loser.outcome is :page(_) { @earlier_pages.get_or_insert(address, []).push(loser) }
}

fn Line.error_given(self) -> Str? {
  if @error is some(reason) and not reason.is_blank() { reason } else { none }
}

fn Line.outcome(self) -> Outcome {
  if @error_given() is some(reason) { return :failed(:no_answer(reason)) }
  status = @status else fail BadLine { reason: `it needs a "status" or an "error"` }
  if status == 0 { return :failed(:no_answer("status 0")) }
  if status is not 200..=299 { return :failed(:bad_status(status)) }

  (landing, via) = @route() else return :failed(:bad_redirect)
  :page(Page.of(landing, @text else "", via))
}

// Where the redirects end, and the addresses on the way, unless one of them isn't a web address.
fn Line.route(self) -> (Address, List<Address>)? {
  var landing = copy @url, via = List<Address>()
  for location in @redirects {
    via.push(landing)
    landing = try landing.follow(location)
  }

  (landing, via)
}
