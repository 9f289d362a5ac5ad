// Lines with status 304, and the last page that they stand for.
import json
import server/scenarios { CommandResult, read_file, run_command, write_file }
import ../crawl { Outcome }
import ../ledger { Ledger }
import ../main {
  citations_file, crawl_flood, first_crawl, flood, flood_state, ledger_file, output_of, with_file,
  with_tool,
}
import ../samples { casino_text, crawl_line, flood_text, page_of }
import ./site { cited_site, crawl_of, last_outcome, urls }

pub fn skip_warning(line_number: Int, url: Str, reason: Str) -> Text {
  "linkrot: skipped line {line_number}: status 304 for {url}, but {reason}, so fetch it in full\n"
}

pub const no_page = "no page is on record for it"
const page_elsewhere = "its last page was at another address"

test "a link's last page outlasts failed fetches, and is the newest in whatever order they're read" {
  (first, second) = (Outcome.page(page_of(flood_text)), Outcome.page(page_of("Page not found")))
  failure = Outcome.failed(:no_answer("timeout"))
  outcomes = [first, second, failure, failure]
  var ledger = cited_site()
  for at in each([0, 1, 2, 3], [0, 2, 1, 3], [3, 2, 0, 1], [2, 3, 1, 0]) {
    _ = ledger.record(crawl_of(urls[..1], at + 1, _ => outcomes[at]))
    ledger = json.decode_saved<Ledger>(json.encode(ledger))
  }

  expect last_outcome(ledger) == second
}

test "a 304 clears a good link's failures, even if they condemned it" with scenarios {
  is_approved = each(true, false)
  failures = each(0, 1, 2)
  with_tool(() => {
    crawl_flood(1, 200, flood_text)
    if is_approved { _ = output_of("approve --by Ann --new") }
    for count in 0..failures { crawl_flood(2 + count, 503) }
    crawl_flood(4, 304, "Buy this domain")
    expect flood_state() == if is_approved { "sound" } else { "unapproved" }
    crawl_flood(5, 0)
    expect flood_state() == "suspect"
  })
}

test "a 304 confirms a wrong page or a disguised error page" with scenarios {
  text = each(casino_text, "Buy this domain", "Page not found", "")
  with_tool(() => {
    crawl_flood(1, 200, flood_text)
    _ = output_of("approve --by Ann --new")
    crawl_flood(2, 200, text)
    listed = output_of("list suspect")
    crawl_flood(3, 304, flood_text)
    expect output_of("list condemned") == listed
  })
}

test "a 304 with no page to stand for is read as if it weren't there" with scenarios {
  (url, via, reason) = each(
    ("https://b.org/wind", "", no_page),
    (flood, "/flood/", page_elsewhere),
    (flood, "https://www.a.org/flood", page_elsewhere),
    (flood, "market://app", page_elsewhere),
  )
  with_tool(() => {
    _ = output_of("check -", first_crawl())
    line = crawl_line(url, 3, 304, via: [via])
    before = read_file(ledger_file)
    expect run_command("check -", input: line) == CommandResult {
      exit_code: 1,
      stdout: output_of("check -", ""),
      stderr: skip_warning(1, url, reason),
    }

    expect read_file(ledger_file) == before

    // The failure that it would have beaten counts, and so the host is down.
    others = ["/2", "/3"].map(path => crawl_line(url + path, 2, 503)).join("")
    answer = run_command("check -", input: crawl_line(url, 2, 503) + others + line)
    expect answer.stderr == skip_warning(4, url, reason)
    expect output_of("show {url}").contains("Whole host down: status 503")
  })
}

test "a 304 shows that its host is up, even if it's out of date or was never cited" with scenarios {
  (url, on) = each((flood, 2), (flood, 1), ("https://a.org/uncited", 2))
  with_tool(() => {
    write_file("more.csv", "{citations_file}\n/ice,https://a.org/1,7")
    _ = output_of("cite more.csv")
    crawl_flood(1, 200, flood_text)
    outage = [1, 2, 3].map(path => crawl_line("https://a.org/{path}", 2, 503)).join("")
    _ = output_of("check -", outage + crawl_line(url, on, 304))
    expect output_of("list suspect") == "7  https://a.org/1  Dead: status 503\n"
  })
}

const revisited_citations = """
  page,url,readers
  /flooding,https://floodhelp.example/kit,52000
  /money-worries,https://debtline.example/advice,31000
  /renting,https://tenants.example/deposits,19000
  /renting,https://tenants.example/repairs,19000
  /eviction,https://tenants.example/eviction,7000
  /rent-rises,https://tenants.example/rent,4000
  /caring,https://carers.example/grants,900
  """

test "four crawls that are mostly 304s keep good links off the repair list" with scenarios {
  (kit, debt) = ("https://floodhelp.example/kit", "https://debtline.example/advice")
  (grants, to_www) = ("https://carers.example/grants", "https://www.debtline.example/advice")
  deposits = "https://tenants.example/deposits"
  repairs = "https://tenants.example/repairs"
  eviction = "https://tenants.example/eviction"
  rent = "https://tenants.example/rent"
  with_file("citations.csv", revisited_citations, () => {
    expect output_of("cite citations.csv") == "Watching 7 links.\n"
    first = crawl_line(kit, 2, 200, "Pack a flood kit with a torch, water and medicines.")
      + crawl_line(debt, 2, 200, "Free debt advice on budgets, bailiffs and arrears.", [to_www])
      + crawl_line(deposits, 2, 200, "Landlords protect deposits.")
      + crawl_line(repairs, 2, 200, "Report damp, mould and broken boilers.")
      + crawl_line(eviction, 2, 200, "Eviction needs notice and a court order.")
      + crawl_line(rent, 2, 200, "Challenge unfair rent increases at a tribunal.")
      + crawl_line(grants, 2, 304)
    expect run_command("check -", input: first) == CommandResult {
      exit_code: 1,
      stdout: "Crawl: 6 recorded, 1 cited but missing.\n\nNothing to repair.\n\n"
        + "7 links: 1 unfetched, 6 unapproved.\n",
      stderr: skip_warning(7, grants, no_page),
    }

    expect output_of("approve --by Ann {kit} {debt}") == "Approved {kit}\nApproved {debt}\n"
    second = [kit, debt].map(url => crawl_line(url, 9, 0, error: "timeout")).join("")
      + [deposits, repairs, eviction].map(url => crawl_line(url, 9, 503)).join("")
      + crawl_line(rent, 9, 304)
    expect output_of("check -", second) == """
      Crawl: 6 recorded, 1 cited but missing.

      Nothing to repair.

      7 links: 5 suspect, 1 unfetched, 1 unapproved.

      """

    third = crawl_line(kit, 16, 304)
      + crawl_line(debt, 16, 404)
      + crawl_line(deposits, 16, 304)
      + crawl_line(repairs, 16, 0, error: "timeout")
      + crawl_line(repairs, 16, 304)
      + crawl_line(eviction, 16, 304)
      + crawl_line(eviction, 16, 0, error: "timeout")
      + crawl_line(rent, 9, 304)
      + crawl_line("https://elsewhere.example/", 16, 304)
    expect output_of("check -", third) == """
      Crawl: 5 recorded, 1 already recorded or older, 1 never cited, 1 cited but missing.

      1. https://debtline.example/advice (31,000 readers)
         Dead: status 404
         Cited on /money-worries

      7 links: 1 condemned, 1 unfetched, 4 unapproved, 1 sound.

      """

    fourth = crawl_line(kit, 23, 0, error: "timeout")
      + crawl_line(debt, 23, 304, via: [to_www])
      + crawl_line(deposits, 23, 304, "Page not found")
      + crawl_line(repairs, 23, 304)
      + crawl_line(eviction, 23, 304)
      + crawl_line(rent, 23, 304, via: ["/rent-rises"])
    expect run_command("check -", input: fourth) == CommandResult {
      exit_code: 1,
      stdout: "Crawl: 5 recorded, 2 cited but missing.\n\nNothing to repair.\n\n"
        + "7 links: 1 suspect, 1 unfetched, 4 unapproved, 1 sound.\n",
      stderr: skip_warning(6, rent, page_elsewhere),
    }

    expect output_of("show {deposits}") == """
      Link          https://tenants.example/deposits
      State         unapproved
      Last fetched  1970-01-23 00:00 UTC, at https://tenants.example/deposits
      Main words    landlords, deposits, protect
      Cited on      /renting

      """
    expect output_of("approve --by Ann --new")
      == [deposits, repairs, eviction, rent].map(url => "Approved {url}\n").join("")
  })
}

// What one line says of the flood link. In a tie, the higher rank wins.
table Reply       | status: Int | body: Str        | path: Str | rank: Int {
  advice          | 200         | flood_text       | "/flood"  | 2
  moved_advice    | 200         | flood_text       | "/moved"  | 2
  error_page      | 200         | "Page not found" | "/flood"  | 2
  unchanged       | 304         | ""               | "/flood"  | 1
  moved_unchanged | 304         | ""               | "/moved"  | 1
  timeout         | 0           | ""               | "/flood"  | 0
}

type Lag = Int where 0 <= it <= 3
data Sent { reply: Reply, on: Int, line_number: Int }

// The rules for 304s, over crawls with any number of lines for one link, in any order.
data RevisitedLink { pages: List<Sent> = [], latest_day: Int? = none, failures: Int = 0 }

// Returns the warnings.
fn RevisitedLink.read(edit self, crawl: [Sent]) -> Text {
  // Of two pages with one time, a crawl's later line wins, and so does the earlier crawl.
  @pages.extend(crawl.reversed().filter(sent => sent.reply.status == 200))
  page = @pages.max_by(sent => sent.on)?.reply
  news = crawl.filter(sent => @latest_day is none or (@latest_day is some(last) and sent.on > last))
  unfit = news.filter(sent => sent.reply.status == 304 and page?.path != sent.reply.path)
  fit = news.filter(sent => not unfit.has(sent))
  newest = fit.max_by(sent => (sent.on, sent.reply.rank))
  skipped = unfit.filter(sent => fit.all(other => (other.on, other.reply.rank) <= (sent.on, 1)))

  if newest is some(sent) {
    is_good = page != :error_page
    if news.any(other => @is_good_answer(other)) { @failures = 0 }
    @failures = if is_good and sent.reply is not :timeout { 0 } else { @failures + 1 }
    @latest_day = sent.on
  }

  reason = if page is none { no_page } else { page_elsewhere }
  skipped.map(sent => skip_warning(sent.line_number, flood, reason)).join("")
}

// A 304 stands for the last page before it, and has to end where that page did.
fn RevisitedLink.is_good_answer(self, sent: Sent) -> Bool {
  if sent.reply.status != 304 { return sent.reply is :advice | :moved_advice }
  page = @pages.filter(other => other.on < sent.on).max_by(other => other.on) else return false
  page.reply is not :error_page and page.reply.path == sent.reply.path
}

fn RevisitedLink.state(self) -> Str {
  if @latest_day is none { return "unfetched" }
  ["unapproved", "suspect", "condemned"][min(@failures, 2)]
}

test "any series of crawls agrees with a model of 304s, and reading one twice changes nothing" (
  crawls: List<List<(Reply, Lag)>>,
) with scenarios {
  with_tool(() => {
    var model = RevisitedLink {}
    for index, lines in crawls {
      crawl = List.filled_by(lines.size, at => Sent {
        reply: lines[at].0,
        on: 2 * index - lines[at].1,
        line_number: at + 1,
      })

      input = crawl
        .map(sent => {
          crawl_line(flood, sent.on, sent.reply.status, sent.reply.body, [sent.reply.path])
        })
        .join("")
      warnings = model.read(crawl)
      answer = run_command("check -", input: input)
      expect answer.stderr == warnings
      expect answer.exit_code == if warnings.is_empty() { 0 } else { 1 }
      expect flood_state() == model.state()

      saved = read_file(ledger_file)
      _ = run_command("check -", input: input)
      expect read_file(ledger_file) == saved
    }
  })
}
