// Links that are found for sale or on another site before they have an approved version.
import server/scenarios { read_file, write_file }
import ../main { crawl_flood, flood, flood_state, ledger_file, output_of, with_file, with_tool }
import ../samples { address_of, casino_text, crawl_line, flood_text, page_of }
import ../strikes { Standing }
import ./condemning { is_enough_to_condemn }
import ./new_links { Content, NewLinksCrawl, cite_new_links }
import ./site { cited_site, crawl_of, standings, urls }

pub const perhaps_sold = "Perhaps sold: it has been for sale or on another site"

test "before approval, another site is the wrong page, and so is its own after that" {
  host = each("win.bet", "nota.org", "a.org.win.bet")
  elsewhere = page_of(each(casino_text, flood_text, ""), "https://{host}/kit")
  back = page_of(flood_text, each("http://a.org/kit", "https://www.a.org/", "https://help.a.org/"))
  var ledger = cited_site()
  _ = ledger.record(crawl_of(urls[..1], 1, _ => :page(elsewhere)))
  expect standings(ledger)[0] == :suspect(:sold_or_moved(host))
  _ = ledger.record(crawl_of(urls[..1], 2, _ => :failed(:bad_status(404))))
  expect standings(ledger)[0] == :suspect(:dead(:bad_status(404)))
  _ = ledger.record(crawl_of(urls[..1], 3, _ => :page(elsewhere)))
  expect standings(ledger)[0] == :condemned(:sold_or_moved(host))
  expect ledger.approvable_in_bulk().is_empty()

  _ = ledger.record(crawl_of(urls[..1], 4, _ => :page(back)))
  expect standings(ledger)[0] == :condemned(:perhaps_sold)
  expect ledger.approvable_in_bulk().is_empty()

  // The same page is no move for a link that has never left.
  _ = ledger.record(crawl_of(urls[1..2], 4, _ => :page(back)))
  expect ledger.cited_in_state(:unapproved) == [address_of(urls[1])]
  expect ledger.approvable_in_bulk() == [address_of(urls[1])]
}

test "a sale, an error page or a collapse on another site is reported as that" {
  findings: List<(Text, Standing)> = [
    ("Buy this domain", :suspect(:for_sale("buy this domain"))),
    ("Page not found", :suspect(:error_page("page not found"))),
    (casino_text, :suspect(:collapsed(3, address_of("https://win.bet/")))),
  ]
  for (text, standing) in findings {
    var ledger = cited_site()
    _ = ledger.record(crawl_of(urls, 1, _ => :page(page_of(text, "https://win.bet/"))))
    expect standings(ledger) == [standing, standing, standing]
  }
}

test "a sold domain stays on the list when its buyer moves in" with scenarios {
  with_tool(() => {
    for at, text in ["Buy this domain", "Buy this domain", casino_text] {
      _ = output_of("check -", crawl_line("https://a.org/flood", at + 1, 200, text))
    }

    expect output_of("approve --by Ann --new") == "Nothing new to approve.\n"
    expect output_of("list condemned") == "9,500  https://a.org/flood  {perhaps_sold}\n"
  })
}

test "a redirect can't hide another site behind a backslash" with scenarios {
  location = each(`https://win.bet\@a.org/`, `https://win.bet\.a.org/`, `/\win.bet`)
  with_tool(() => {
    _ = output_of("check -", crawl_line("https://a.org/flood", 1, 200, casino_text, [location]))
    expect output_of("approve --by Ann --new") == "Nothing new to approve.\n"
    expect output_of("list suspect").ends_with("an unfamiliar page on win.bet\n")
  })
}

test "a sale or a move raises doubt, even if a timeout follows it or its file is read late"
    with scenarios {
  sold = each(
    crawl_line(flood, 1, 200, casino_text, ["https://casino.example/"]),
    crawl_line(flood, 1, 200, "Buy this domain"),
  )
  timeout = crawl_line(flood, 2, 0)
  files = if each(true, false) { [sold + timeout, ""] } else { [timeout, sold] }
  with_tool(() => {
    for file in files { _ = output_of("check -", file) }
    for (today, state) in [(8, "suspect"), (15, "condemned")] {
      crawl_flood(today, 200, casino_text)
      expect output_of("approve --by Ann --new") == "Nothing new to approve.\n"
      expect output_of("list {state}") == "9,500  {flood}  {perhaps_sold}\n"
    }
  })
}

test "a sale that's read late earns no strike, even behind a 304" with scenarios {
  unchanged = each("", crawl_line(flood, 2, 304))
  with_tool(() => {
    crawl_flood(2, 200, casino_text)
    _ = output_of("check -", crawl_line(flood, 1, 200, "Buy this domain") + unchanged)
    expect flood_state() == "unapproved"
    expect output_of("approve --by Ann --new") == "Nothing new to approve.\n"
  })
}

// Links that lead to a subdomain, a casino, a parked domain and a PDF behind a link shortener.
const redirected_citations = """
  page,url,readers
  /flooding,http://floodhelp.example/kit,52000
  /money-worries,https://debtline.example/advice,31000
  /caring,https://carers.example/grants,8400
  /research,https://short.example/r7,900
  """

fn redirected_crawl(on: Int, is_debtline_sold: Bool = true) -> Text {
  kit = "Pack a flood kit with a torch, water and medicines."
  to_kit: List<Text> = ["https://www.floodhelp.example/kit", "https://advice.floodhelp.example/kit"]
  slots = "Play slots and roulette. Claim your jackpot bonus."
  advice = "Free debt advice on budgets, arrears and bailiffs."
  sale = "Buy this domain today."
  debtline = if is_debtline_sold {
    crawl_line("https://debtline.example/advice", on, 200, slots, ["https://casino.example/"])
  } else {
    crawl_line("https://debtline.example/advice", on, 200, advice)
  }

  crawl_line("http://floodhelp.example/kit", on, 200, kit, to_kit)
    + debtline
    + crawl_line("https://carers.example/grants", on, 200, sale, ["https://parking.example/lot"])
    + crawl_line("https://short.example/r7", on, 200, via: ["https://journal.example/study.pdf"])
}

test "a link that left its site before its first approval needs an editor" with scenarios {
  with_file("citations.csv", redirected_citations, () => {
    expect output_of("cite citations.csv") == "Watching 4 links.\n"
    expect output_of("check -", redirected_crawl(1))
      == "Crawl: 4 recorded.\n\nNothing to repair.\n\n4 links: 3 suspect, 1 unapproved.\n"
    expect output_of("list suspect") == """
      31,000  https://debtline.example/advice  Sold or moved: it leads to an unfamiliar page on casino.example
       8,400  https://carers.example/grants    Domain for sale: it says "buy this domain"
         900  https://short.example/r7         Sold or moved: it leads to an unfamiliar page on journal.example

      """
    expect output_of("approve --new --by Ann") == "Approved http://floodhelp.example/kit\n"
    expect output_of("check -", redirected_crawl(8)) == """
      Crawl: 4 recorded.

      1. https://debtline.example/advice (31,000 readers)
         Sold or moved: it leads to an unfamiliar page on casino.example
         Cited on /money-worries
      2. https://carers.example/grants (8,400 readers)
         Domain for sale: it says "buy this domain"
         Cited on /caring
      3. https://short.example/r7 (900 readers)
         Sold or moved: it leads to an unfamiliar page on journal.example
         Cited on /research

      4 links: 3 condemned, 1 sound.

      """
    expect output_of("approve --by Ann https://short.example/r7")
      == "Approved https://short.example/r7\n"
    expect output_of("check -", redirected_crawl(15, is_debtline_sold: false)) == """
      Crawl: 4 recorded.

      1. https://debtline.example/advice (31,000 readers)
         Perhaps sold: it has been for sale or on another site
         Cited on /money-worries
      2. https://carers.example/grants (8,400 readers)
         Domain for sale: it says "buy this domain"
         Cited on /caring

      4 links: 2 condemned, 2 sound.

      """
  })
}

const doubtful_citations = """
  page,url,readers
  /money-worries,https://debtline.example/advice,31000
  /health,https://clinic.example/hours,12000
  /reading,https://library.example/join,7000
  /forms,https://gone.example/forms,4000
  /flooding,https://floodhelp.example/kit,900
  """

// The debt line is sold, the clinic is hijacked for a week, the library is down for maintenance,
// the forms are gone, and the flood page is parked for a week after its approval.
fn doubtful_crawl(week: Int) -> Text {
  sale = "Buy this domain today."
  debt = if week <= 2 { sale } else { "Play slots and roulette. Claim your jackpot bonus." }
  kit = if week == 2 { sale } else { "Pack a flood kit with a torch, water and medicines." }
  var crawl = crawl_line("https://debtline.example/advice", week, 200, debt)

  (clinic, library) = ("https://clinic.example/hours", "https://library.example/join")
  if week == 1 {
    (pills, notice) = ("Cheap pills, shipped overnight.", "This site is down for maintenance.")
    crawl.add(crawl_line(clinic, week, 200, pills, ["https://pills.example/"]))
    crawl.add(crawl_line(library, week, 200, notice, ["https://hosting.example/status"]))
  } else {
    hours = "The clinic opens on weekdays for vaccinations and checkups."
    timeout = crawl_line(clinic, week, 0, error: "timeout")
    crawl.add(if week == 2 { timeout } else { crawl_line(clinic, week, 200, hours) })
    crawl.add(crawl_line(library, week, 200, "Join the library to borrow books, films and music."))
  }

  forms = "https://gone.example/forms"
  crawl.add(
    if week == 3 { crawl_line(forms, 3, 0) } else { crawl_line(forms, week, 0, error: "dns") }
  )
  crawl + crawl_line("https://floodhelp.example/kit", week, 200, kit)
}

test "doubtful and dead links stay listed, while those that recover are let off" with scenarios {
  with_file("citations.csv", doubtful_citations, () => {
    expect output_of("cite citations.csv") == "Watching 5 links.\n"
    expect output_of("check -", doubtful_crawl(1))
      == "Crawl: 5 recorded.\n\nNothing to repair.\n\n5 links: 4 suspect, 1 unapproved.\n"
    expect output_of("approve --by Ann --new") == "Approved https://floodhelp.example/kit\n"
    expect output_of("check -", doubtful_crawl(2)) == """
      Crawl: 5 recorded.

      1. https://debtline.example/advice (31,000 readers)
         Domain for sale: it says "buy this domain"
         Cited on /money-worries
      2. https://gone.example/forms (4,000 readers)
         Dead: no answer (dns)
         Cited on /forms

      5 links: 2 condemned, 2 suspect, 1 unapproved.

      """
    expect output_of("check -", doubtful_crawl(3)) == """
      Crawl: 5 recorded.

      1. https://debtline.example/advice (31,000 readers)
         Perhaps sold: it has been for sale or on another site
         Cited on /money-worries
      2. https://clinic.example/hours (12,000 readers)
         Perhaps sold: it has been for sale or on another site
         Cited on /health
      3. https://gone.example/forms (4,000 readers)
         Dead: no answer (status 0)
         Cited on /forms

      5 links: 3 condemned, 1 unapproved, 1 sound.

      """
    expect output_of("approve --by Ann --new") == "Approved https://library.example/join\n"
    expect output_of("approve --by Ann https://clinic.example/hours")
      == "Approved https://clinic.example/hours\n"
    expect output_of("check -", doubtful_crawl(4)) == """
      Crawl: 5 recorded.

      1. https://debtline.example/advice (31,000 readers)
         Perhaps sold: it has been for sale or on another site
         Cited on /money-worries
      2. https://gone.example/forms (4,000 readers)
         Dead: no answer (dns)
         Cited on /forms

      5 links: 2 condemned, 3 sound.

      """
  })
}

// The rules for a link with no approved version, over its whole history.
data NewLink {
  is_in_doubt: Bool = false,
  failed: List<Bool> = [],  // For each strike since it was last sound, whether the fetch failed.
  finding: Text = "",
}

fn NewLink.visit(edit self, visit: NewLinksCrawl) {
  is_for_sale = visit.content is :sale | :sale_and_error
  has_failed = visit.content is :error_page | :gone
  finding = match visit.content {
    :gone => "Dead: status 404"
    :error_page => `Disguised error page: it says "page not found"`
    _ if is_for_sale => `Domain for sale: it says "buy this domain"`
    _ if visit.is_collapsed =>
      "Collapsed: 3 pages have become the one at https://{visit.host()}/home"
    _ if visit.is_elsewhere => "Sold or moved: it leads to an unfamiliar page on win.bet"
    _ if @is_in_doubt => perhaps_sold
    else => {
      self = NewLink {}
      return
    }
  }

  // One failure doesn't replace the reason that a link was condemned for.
  if @state() != "condemned" or not has_failed or @failed.last() == true { @finding = finding }
  @failed.push(has_failed)
  if not has_failed and (is_for_sale or visit.is_elsewhere) { @is_in_doubt = true }
}

fn NewLink.state(self) -> Str {
  if is_enough_to_condemn(@failed) { return "condemned" }
  if @failed.is_empty() { "unapproved" } else { "suspect" }
}

data Week { visit: NewLinksCrawl, is_uncited: Bool, is_read_twice: Bool, is_unchanged: Bool }

test "until a link is approved, any series of runs agrees with a model of doubt" (weeks: List<Week>)
    with scenarios {
  with_tool(() => {
    cite_new_links()
    write_file("none.csv", "page,url,readers\n")

    var model = NewLink {}, last_page: NewLinksCrawl? = none
    for index, week in weeks {
      repeated = if week.is_unchanged { last_page } else { none }
      visit = repeated else week.visit
      crawl = visit.crawl(index + 1, is_304: repeated is not none)
      if visit.content.status == 200 { last_page = visit }

      if week.is_uncited { _ = output_of("cite none.csv") }
      _ = output_of("check -", crawl)
      if week.is_read_twice { _ = output_of("check -", crawl) }
      if week.is_uncited { _ = output_of("cite new.csv") }

      model.visit(visit)
      expect output_of("list {model.state()}").lines()[0]
        == "9  https://a.org/flood  {model.finding}".trim_end()
      if model.state() != "unapproved" {
        expect output_of("approve --by Ann --new --force") == "Nothing new to approve.\n"
      }
    }

    // Whatever came before, an editor can approve an ordinary page, and then it's sound.
    ordinary = NewLinksCrawl { content: :ordinary, is_elsewhere: false, is_collapsed: false }
    _ = output_of("check -", ordinary.crawl(weeks.size + 1))
    expect output_of("approve --by Ann --new").contains("a.org/flood") == not model.is_in_doubt
    _ = output_of("approve --by Ann https://a.org/flood")
    _ = output_of("check -", ordinary.crawl(weeks.size + 2))
    expect output_of("list sound").contains("a.org/flood")
  })
}

type FewDays = Int where 1 <= it <= 4
data DatedLine { content: Content, is_elsewhere: Bool, on: FewDays }

fn DatedLine.line(self) -> Text {
  landing = if @is_elsewhere { "https://win.bet/" } else { flood }
  crawl_line(flood, @on, @content.status, @content.body, [landing])
}

fn DatedLine.is_sale_or_move(self) -> Bool {
  @content is :sale | :sale_and_error or (@is_elsewhere and @content is :ordinary | :wordless)
}

test "whatever the order of lines and files, a link is in doubt exactly if one has a sale or a move" (
  files: List<List<DatedLine>>,
  is_vouched: Bool,
) with scenarios {
  with_tool(() => {
    if is_vouched {
      crawl_flood(2, 403)
      _ = output_of("vouch --by Ann --until 1970-01-04 {flood}")
    }

    var is_in_doubt = false
    for file in files {
      crawl = file.map(seen => seen.line()).join("")
      _ = output_of("check -", crawl)
      if file.any(seen => seen.is_sale_or_move()) { is_in_doubt = true }
      if is_in_doubt {
        expect output_of("approve --by Ann --new --force") == "Nothing new to approve.\n"
        expect not output_of("show {flood}").contains("Vouched")
      }

      saved = read_file(ledger_file)
      _ = output_of("check -", crawl)
      expect read_file(ledger_file) == saved
    }

    crawl_flood(5, 200, casino_text)
    expect output_of("show {flood}").contains(perhaps_sold) == is_in_doubt
    expect output_of("approve --by Ann --new").contains(flood) == not is_in_doubt
  })
}
