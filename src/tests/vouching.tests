// The vouch and unvouch commands. ../link.tests takes a vouch through one link's fetches.
import json
import time
import server/scenarios { read_file, run_command, write_file }
import ../ledger { Ledger }
import ../main { crawl_flood, flood, ledger_file, output_of, refusal, with_tool }
import ../samples { CrawlLine, address_of, casino_text, crawl_line, day, flood_text, page_of }
import ./condemning { is_enough_to_condemn }
import ./older_forms { Site, ledger_before_vouches }
import ./site { approved_site, cited_site, crawl_of, standings, urls }

pub const vouch_by_ann = "vouch --by Ann --until 1970-01-09"

// Half of the first text's words are in the second, and none of them in the casino's.
const news_text = "Council news: parking fees."
pub const later_news_text = "Council news: tram strike."

// By day 3, the flood link is condemned for drift, and the wind link for being blocked.
pub fn drift_and_block() {
  crawl_flood(1, 200, news_text)
  _ = output_of("approve --by Ann --new")
  for today in [2, 3] {
    crawl_flood(today, 200, later_news_text)
    _ = output_of("check -", crawl_line("https://b.org/wind", today, 403))
  }
}

test "vouching takes blocked and drifted links off the repair list" with scenarios {
  with_tool(() => {
    drift_and_block()
    expect output_of("{vouch_by_ann} https://b.org/wind https://A.org/flood") == """
      Vouched for https://b.org/wind until 1970-01-09
      Vouched for https://a.org/flood until 1970-01-09

      """
    expect output_of("report") == "Nothing to repair.\n\n2 links: 2 vouched.\n"
  })
}

test "if one address can't be vouched for, none is" with scenarios {
  changed = "its latest fetch didn't find the problem that it's listed for"
  other = `its problem isn't "Blocked" or "Drifted"`
  (status, text, reason) = each(
    (403, "", changed),
    (200, "Page not found", changed),
    (200, casino_text, other),
    (200, "{later_news_text} Buy this domain", other),
    (200, news_text, "it has no problem to excuse"),
  )
  with_tool(() => {
    drift_and_block()
    crawl_flood(4, status, text)
    before = read_file(ledger_file)
    expect run_command("{vouch_by_ann} https://b.org/wind https://a.org/flood")
      == refusal("can't vouch for https://a.org/flood: {reason}")
    expect read_file(ledger_file) == before
  })
}

test "a link that's unknown, unfetched or in doubt can't be vouched for" with scenarios {
  with_tool(() => {
    expect run_command("{vouch_by_ann} https://c.org")
      == refusal("can't vouch for https://c.org/: it has never been cited")
    expect run_command("{vouch_by_ann} https://a.org/flood")
      == refusal("can't vouch for https://a.org/flood: no crawl has fetched it yet")
    for at, status in [200, 403, 403] {
      crawl_flood(at + 1, status, "Buy this domain")
      expect run_command("{vouch_by_ann} https://a.org/flood") == refusal(
        "can't vouch for https://a.org/flood: it's in doubt, as it has been for sale or on another site"
      )
    }
  })
}

test "a vouch needs a name, an address and a date within a year of the fetch" with scenarios {
  with_tool(() => {
    drift_and_block()
    before = read_file(ledger_file)
    for date in ["1970-01-02", "1971-01-05"] {
      expect run_command("vouch --by Ann --until {date} https://b.org/wind") == refusal(
        "can't vouch for https://b.org/wind: the date must be 0 to 366 days after the UTC day of its latest fetch"
      )
    }

    for date in ["1970-02-30", "1970-1-9", "8", "1970-01-09T00:00:00Z"] {
      expect run_command("vouch --by Ann --until {date} https://b.org/wind").exit_code == 2
    }

    for wrong in ["--by Ann", "--until 1970-01-09", "--by ' ' --until 1970-01-09"] {
      expect run_command("vouch {wrong} https://b.org/wind").exit_code == 2
    }

    expect run_command(vouch_by_ann).exit_code == 2
    expect read_file(ledger_file) == before
    for date in ["1971-01-04", "1970-01-03"] {
      _ = output_of("vouch --by Ann --until {date} https://b.org/wind")
    }
  })
}

test "list and show say who vouches, for what and until when" with scenarios {
  with_tool(() => {
    expect output_of("list vouched") == "No link is vouched.\n"
    drift_and_block()
    _ = output_of("{vouch_by_ann} https://b.org/wind https://a.org/flood")
    expect output_of("list vouched") == """
      9,500  https://a.org/flood  Changing: Ann vouches until 1970-01-09
        500  https://b.org/wind   Blocked: Ann vouches until 1970-01-09

      """

    // A link that has a strike as well is listed for that.
    _ = output_of("check -", crawl_line("https://b.org/wind", 4, 404))
    expect output_of("list suspect") == "500  https://b.org/wind  Dead: status 404\n"
    expect output_of("show https://b.org/wind") == """
      Link          https://b.org/wind
      State         suspect
      Problem       Dead: status 404
      First strike  1970-01-04 00:00 UTC
      Last fetched  1970-01-04 00:00 UTC, status 404
      Vouched       Blocked: Ann vouches until 1970-01-09
      Cited on      /storms

      """
  })
}

test "vouching again keeps the kind, unless the link has a strike for the other" with scenarios {
  with_tool(() => {
    drift_and_block()
    _ = output_of("{vouch_by_ann} https://a.org/flood")
    crawl_flood(4, 200, news_text)
    _ = output_of("vouch --by Bo --until 1970-01-05 https://a.org/flood")
    expect output_of("list vouched").ends_with("Changing: Bo vouches until 1970-01-05\n")
    crawl_flood(5, 429)
    _ = output_of("{vouch_by_ann} https://a.org/flood")
    expect output_of("list vouched").ends_with("Blocked: Ann vouches until 1970-01-09\n")
  })
}

test "unvouch withdraws every vouch that's named, or none" with scenarios {
  with_tool(() => {
    drift_and_block()
    _ = output_of("{vouch_by_ann} https://b.org/wind")
    before = read_file(ledger_file)
    expect run_command("unvouch https://b.org/wind https://a.org/flood")
      == refusal("can't withdraw a vouch for https://a.org/flood: nobody vouches for it")
    expect run_command("unvouch https://b.org/wind https://c.org")
      == refusal("can't withdraw a vouch for https://c.org/: it has never been cited")
    expect run_command("unvouch").exit_code == 2
    expect read_file(ledger_file) == before

    _ = output_of("{vouch_by_ann} https://a.org/flood")
    expect output_of("unvouch https://b.org/wind https://a.org/flood https://B.org/wind") == """
      Withdrew the vouch for https://b.org/wind
      Withdrew the vouch for https://a.org/flood

      """
    expect output_of("report") == "Nothing to repair.\n\n2 links: 2 suspect.\n"
  })
}

test "doubt withdraws a vouch, and only the latest fetch earns a strike" with scenarios {
  (sold_on, blocked_on) = each((1, 2), (1, 4), (3, 4))
  with_tool(() => {
    crawl_flood(2, 403)
    _ = output_of("{vouch_by_ann} {flood}")
    sale = crawl_line(flood, sold_on, 200, "Buy this domain")
    _ = output_of("check -", sale + crawl_line(flood, blocked_on, 403))
    expect output_of("list suspect").contains("Blocked: status 403")
    expect output_of("show {flood}").contains("First strike  1970-01-0{blocked_on}")
    expect run_command("{vouch_by_ann} {flood}").stderr.contains("doubt")
  })
}

test "a collapse is remembered through vouching and blocked fetches" {
  home = page_of("{flood_text} Welcome home, visitor", "https://a.org/")
  back_on = each(4, 5, 6)
  var ledger = approved_site()
  _ = ledger.record(crawl_of(urls, 2, _ => :page(home)))
  _ = ledger.record(crawl_of(urls, 3, _ => :failed(:bad_status(403))))
  ledger.vouch_for(address_of(urls[0]), "Ann", time.date(day(9)))
  for today in 4..back_on {
    _ = ledger.record(crawl_of(urls, today, _ => :failed(:bad_status(403))))
  }

  expect standings(ledger)[0] == :sound
  ledger = json.decode_saved<Ledger>(json.encode(ledger))
  _ = ledger.record(crawl_of(urls[..1], back_on, _ => :page(home)))
  expect standings(ledger)[0] == :suspect(:collapsed(3, home.landing))
  expect ledger.links[address_of(urls[0])].vouch is none
}

test "a vouch hides neither a collapse nor an outage" {
  changed = flood_text + " {casino_text}".repeat(8)
  var ledger = approved_site()
  _ = ledger.record(crawl_of(urls, 2, url => :page(page_of("{changed} {url}", url))))
  for url in urls { ledger.vouch_for(address_of(url), "Ann", time.date(day(9))) }
  _ = ledger.record(crawl_of(urls, 3, _ => :failed(:bad_status(503))))
  expect standings(ledger).all(standing => standing is :suspect(:host_down(_)))
  _ = ledger.record(crawl_of(urls, 4, url => :page(page_of("{changed} {url}", url))))
  expect ledger.cited_in_state(:vouched).size == 3
  _ = ledger.record(crawl_of(urls, 5, url => :page(page_of(changed, url))))
  expect standings(ledger).all(standing => standing is :suspect(:collapsed(3, _)))
}

test "a vouched link isn't approved in bulk until its vouch has ended" {
  var ledger = cited_site()
  _ = ledger.record(crawl_of(urls[..1], 1, _ => :failed(:bad_status(403))))
  ledger.vouch_for(address_of(urls[0]), "Ann", time.date(day(2)))
  for today in [2, 3] {
    _ = ledger.record(crawl_of(urls[..1], today, url => :page(page_of(flood_text, url))))
    expect ledger.approvable_in_bulk().is_empty() == (today == 2)
  }
}

// Status 0 stands for a timeout.
fn check_sites(fetched: Str, answers: [(Site, Int, Str)]) -> Text {
  lines = answers.map(((site, status, text)) => if status == 0 {
    CrawlLine { url: site.url, fetched, error: "timeout" }.written()
  } else {
    CrawlLine { url: site.url, fetched, status, text }.written()
  })

  output_of("check -", lines.join(""))
}

const four_repairs = """
  1. https://debtline.example/advice (31,000 readers)
     Blocked: status 403, perhaps only for the crawler
     Cited on /money-worries
  2. https://events.example/diary (6,000 readers)
     Drifted: 75% different from the approved version
     Cited on /days-out
  3. https://clinic.example/hours (3,000 readers)
     Blocked: status 403, perhaps only for the crawler
     Cited on /health
  4. https://library.example/join (900 readers)
     Blocked: status 403, perhaps only for the crawler
     Cited on /reading
  """

test "vouches set links aside for three crawls, and each ends in its own way" with scenarios {
  with_tool(() => {
    write_file(ledger_file, ledger_before_vouches)
    vouching = "vouch --by Ann --until 2026-11-30"
    refused = run_command("{vouching} {Site.library.url} {Site.debtline.url}")
    expect refused.exit_code == 2 and refused.stdout == "" and refused.stderr.contains("doubt")
    named = Site.all[1..6].map(site => site.url).join(" ")
    expect output_of("{vouching} {named}") == """
      Vouched for https://bank.example/accounts until 2026-11-30
      Vouched for https://council.example/news until 2026-11-30
      Vouched for https://rail.example/times until 2026-11-30
      Vouched for https://events.example/diary until 2026-11-30
      Vouched for https://clinic.example/hours until 2026-11-30

      """

    first = check_sites("2026-11-23T02:00:00Z", [
      (:debtline, 403, ""),
      (:bank, 401, ""),
      (:council, 200, "Council news: road gritting, housing plan, museum reopens."),
      (:rail, 0, ""),
      (:events, 200, "Buy this domain today."),
      (:clinic, 403, ""),
      (:library, 403, ""),
    ])
    expect first == """
      Crawl: 7 recorded.

      1. https://debtline.example/advice (31,000 readers)
         Blocked: status 403, perhaps only for the crawler
         Cited on /money-worries
      2. https://library.example/join (900 readers)
         Blocked: status 403, perhaps only for the crawler
         Cited on /reading

      7 links: 2 condemned, 2 suspect, 3 vouched.

      """

    expect output_of("unvouch {Site.clinic.url}")
      == "Withdrew the vouch for https://clinic.example/hours\n"
    second = check_sites("2026-11-30T23:59:59Z", [
      (:debtline, 403, ""),
      (:bank, 403, ""),
      (:council, 200, "Council news: bridge repairs, festive lights, tram strike."),
      (:rail, 429, ""),
      (:events, 200, "Events diary: poker night, slots bonus, roulette party."),
      (:clinic, 403, ""),
      (:library, 403, ""),
    ])
    expect second == "Crawl: 7 recorded.\n\n{four_repairs}\n\n7 links: 4 condemned, 3 vouched.\n"

    expect output_of("vouch --by Bob --until 2027-12-01 {Site.council.url}")
      == "Vouched for https://council.example/news until 2027-12-01\n"
    expect output_of("list vouched") == """
      24,000  https://bank.example/accounts  Blocked: Ann vouches until 2026-11-30
      18,000  https://council.example/news   Changing: Bob vouches until 2027-12-01
       9,000  https://rail.example/times     Blocked: Ann vouches until 2026-11-30

      """

    third = check_sites("2026-12-01T00:00:00Z", [
      (:bank, 403, ""),
      (:council, 200, "Council news: snow closures, tax rebate, bus routes."),
      (:rail, 200, "Train times, fares, engineering works."),
    ])
    expect third == """
      Crawl: 3 recorded, 4 cited but missing.

      {four_repairs}

      7 links: 4 condemned, 1 suspect, 1 vouched, 1 sound.

      """
  })
}

table Answer | status: Int | body: Str {
  forbidden  | 403         | ""
  throttled  | 429         | ""
  later_news | 200         | later_news_text
  news       | 200         | news_text
  casino     | 200         | casino_text
  parked     | 200         | "Buy this domain"
  error_page | 200         | "Page not found"
  gone       | 404         | ""
  unchanged  | 304         | ""
}

type Finding = blocked | dead | drifted | wrong

// The rules for vouching, over the whole history of one link. There's one crawl a day.
data VouchedLink {
  today: Int = 0,
  latest: Answer = :news,  // After a 304, the page that it stood for.
  last_page: Answer = :news,
  approved: Answer? = none,
  is_in_doubt: Bool = false,
  strikes: List<Finding> = [],    // Since it was last sound, approved or vouched for.
  vouch: (Finding, Int)? = none,  // What's excused, and the last day.
  is_excusing: Bool = false,
}

fn VouchedLink.finding(self) -> Finding? {
  match @latest {
    :forbidden | :throttled => :blocked
    :error_page | :gone => :dead
    :parked => :wrong
    _ if @is_in_doubt => :wrong
    _ if @approved is none or @approved == @latest => none
    _ if @latest is :casino or @approved == :casino => :wrong
    else => :drifted
  }
}

fn VouchedLink.state(self) -> Str {
  if is_enough_to_condemn(@strikes.map(found => found is :blocked | :dead)) { return "condemned" }
  if not @strikes.is_empty() { return "suspect" }
  if @vouch is not none { return "vouched" }
  if @approved is none { "unapproved" } else { "sound" }
}

fn VouchedLink.fetch(edit self, answer: Answer) {
  @today += 1
  if answer.status == 200 { @last_page = answer }
  @latest = if answer is :unchanged { @last_page } else { answer }
  if answer is :parked and @approved is none { @is_in_doubt = true }
  if @vouch is some((_, last_day)) and @today > last_day { @vouch = none }
  @is_excusing = @vouch is some((kind, _)) and @finding() == kind
  if @finding() is some(found) and not @is_excusing {
    @strikes.push(found)
    if found is :drifted | :wrong or @state() == "condemned" { @vouch = none }
  } else {
    @strikes.clear()
  }
}

// This and the next two return false if they're refused.
fn VouchedLink.vouch_until(edit self, last_day: Int) -> Bool {
  if @is_in_doubt or last_day < @today { return false }
  if @strikes.is_empty() {
    some((kind, _)) = @vouch else return false
    @vouch = (kind, last_day)
    return true
  }

  // A link that was condemned before its latest fetch is only listed as blocked if that's its
  // second failure in a row.
  earlier = @strikes[..@strikes.size - 1].map(found => found is :blocked | :dead)
  found = @strikes[@strikes.size - 1]
  is_listed = found is :drifted or not is_enough_to_condemn(earlier) or earlier.last() == true
  if found is :dead | :wrong or not is_listed { return false }
  @strikes.clear()
  @vouch = (found, last_day)
  @is_excusing = true
  true
}

fn VouchedLink.unvouch(edit self) -> Bool {
  some((kind, _)) = @vouch else return false
  if @is_excusing { @strikes.push(kind) }
  @vouch = none
  true
}

fn VouchedLink.approve(edit self) -> Bool {
  if @latest is not :news | :later_news | :casino { return false }
  @approved = @latest
  @is_in_doubt = false
  @is_excusing = false
  @strikes.clear()
  true
}

type DaysAhead = Int where -1 <= it <= 4
type Act = vouch(DaysAhead) | unvouch | approve | approve_new | read_again | miss | cite_again

// Runs a command for the flood link, and does the same to the model.
fn Act.carry_out(self, edit model: VouchedLink) {
  url = "https://a.org/flood"
  match self {
    :vouch(days) => {
      until = time.date(day(model.today + days))
      answer = run_command("vouch --by Ann --until {until} {url}")
      expect answer.stderr.contains("doubt") == model.is_in_doubt
      expect answer.exit_code == if model.vouch_until(model.today + days) { 0 } else { 2 }
    }
    :unvouch => expect run_command("unvouch {url}").exit_code == if model.unvouch() { 0 } else { 2 }
    :approve => expect run_command("approve --by Bo {url}").exit_code
      == if model.approve() { 0 } else { 2 }
    :approve_new => expect output_of("approve --by Bo --new").contains(url)
      == (model.state() == "unapproved" and model.approve())
    :read_again => crawl_flood(model.today, model.latest.status, model.latest.body)
    :miss => _ = output_of("check -", crawl_line("https://b.org/wind", model.today + 9, 404))
    :cite_again => for file in ["none.csv", "links.csv"] { _ = output_of("cite {file}") }
  }
}

fn VouchedLink.expect_shown(self) {
  rows = output_of("show https://a.org/flood").lines().map(line => line.words().list().join(" "))
  expect rows[1] == "State {@state()}"
  expected = @vouch.map(((kind, last_day)) => {
    label = if kind is :blocked { "Blocked" } else { "Changing" }
    "Vouched {label}: Ann vouches until {time.date(day(last_day))}"
  })

  expect rows.filter(row => row.starts_with("Vouched")).first() == expected
}

test "any series of runs agrees with a model of vouching" (days: List<(Answer, Act?, Act?)>)
    with scenarios {
  // Each history begins with a vouch, which a random one would seldom reach.
  (is_approved, problem) =
    each((true, Answer.later_news), (true, Answer.forbidden), (false, Answer.forbidden))
  var history: List<(Answer, Act?, Act?)> = [
    (:news, if is_approved { Act.approve } else { none }, none),
    (problem, Act.vouch(3), none),
  ]
  history.extend(days)
  with_tool(() => {
    write_file("none.csv", "page,url,readers\n")
    var model = VouchedLink {}
    for (answer, first, second) in history {
      model.fetch(answer)
      crawl_flood(model.today, answer.status, answer.body)
      model.expect_shown()
      for act in [first, second].filter_map(act => act) {
        act.carry_out(edit model)
        model.expect_shown()
      }
    }
  })
}
