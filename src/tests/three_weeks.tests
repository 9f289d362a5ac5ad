// One story in which several rules meet: an outage, a collapse, a vouch and a sale that's read
// late.
import server/scenarios { run_command }
import ../main { output_of, with_file }
import ../samples { CrawlLine, crawl_line, day }

const council_citations = """
  page,url,readers
  /floods,https://floodhelp.example/kit,52000
  /floods,https://floodhelp.example/maps,52000
  /storms,https://floodhelp.example/kit,8000
  /storms,https://floodhelp.example/claims,8000
  /banking,https://bank.example/accounts,24000
  /renting,https://tenants.example/deposits,19000
  /heating,https://warmhomes.example/scheme,19000
  /damp,https://tenants.example/repairs,7000
  /eviction,https://tenants.example/eviction,6000
  /rent-rises,https://tenants.example/rent,4000
  /reading,https://library.example/join,900
  /contact,mailto:help@council.example,300
  """

const bank = "https://bank.example/accounts"
const library = "https://library.example/join"
const scheme = "https://warmhomes.example/scheme"
const rent = "https://tenants.example/rent"
const rent_text = "Challenge unfair rent increases."

fn at_home(path: Str, on: Int) -> Text {
  crawl_line("https://tenants.example/{path}", on, 200, "Welcome, visitor. Read today's news.", [
    "/",
  ])
}

fn first_week() -> Text {
  pages = [
    ("https://floodhelp.example/kit", "Pack torch, water, medicines."),
    ("https://floodhelp.example/maps", "Flood maps show river risk."),
    ("https://floodhelp.example/claims", "Claim insurance after storm damage."),
    ("https://tenants.example/deposits", "Landlords protect deposits."),
    ("https://tenants.example/repairs", "Report damp, mould, broken boilers."),
    ("https://tenants.example/eviction", "Eviction needs notice, court order."),
    (rent, rent_text),
    (scheme, "Free loft insulation helps pensioners."),
    (library, "Borrow books, films, music."),
  ]
  pages.map(((url, text)) => crawl_line(url, 2, 200, text)).join("") + crawl_line(bank, 2, 403)
}

// The flood site is down, the heating scheme is a casino, and the library has an error page.
fn lasting_rot(on: Int) -> Text {
  ["kit", "maps", "claims"]
      .map(path => crawl_line("https://floodhelp.example/{path}", on, 503))
      .join("")
    + crawl_line(scheme, on, 200, "Play slots, win jackpots.")
    + crawl_line(library, on, 200, "Sorry, page not found.")
}

fn second_week() -> Text {
  lasting_rot(9)
    + ["deposits", "repairs", "eviction"].map(path => at_home(path, 9)).join("")
    + crawl_line(rent, 9, 200, rent_text)
    + crawl_line(bank, 9, 403)
}

// Two links of the collapse fail as a fourth joins it, and the bank's line is from an earlier day.
fn third_week() -> Text {
  lasting_rot(16)
    + at_home("deposits", 16)
    + CrawlLine {
      url: "https://tenants.example/repairs",
      fetched: "{day(16)}",
      error: "timeout",
    }.written()
    + crawl_line("https://tenants.example/eviction", 16, 404)
    + at_home("rent", 16)
    + crawl_line(bank, 5, 200, "Buy this domain today.")
}

test "three weeks of crawls, with approvals and a vouch between them" with scenarios {
  with_file("citations.csv", council_citations, () => {
    cited = run_command("cite citations.csv")
    expect cited.exit_code == 1 and cited.stdout == "Watching 10 links.\n"
    expect cited.stderr.contains("skipped")
    expect output_of("check -", first_week())
      == "Crawl: 10 recorded.\n\nNothing to repair.\n\n10 links: 1 suspect, 9 unapproved.\n"
    expect output_of("approve --new --by Ann") == """
      Approved https://floodhelp.example/kit
      Approved https://floodhelp.example/maps
      Approved https://floodhelp.example/claims
      Approved https://tenants.example/deposits
      Approved https://warmhomes.example/scheme
      Approved https://tenants.example/repairs
      Approved https://tenants.example/eviction
      Approved https://tenants.example/rent
      Approved https://library.example/join

      """
    expect output_of("check -", second_week()) == """
      Crawl: 10 recorded.

      1. https://bank.example/accounts (24,000 readers)
         Blocked: status 403, perhaps only for the crawler
         Cited on /banking

      Down for one crawl so far: floodhelp.example.
      10 links: 1 condemned, 8 suspect, 1 sound.

      """
    expect output_of("vouch --by Ann --until 1970-03-02 {bank}")
      == "Vouched for {bank} until 1970-03-02\n"
    expect output_of("check - --top 3", third_week()) == """
      Crawl: 9 recorded, 1 already recorded or older.

      1. floodhelp.example (60,000 readers)
         Whole host down: status 503
         Cited on /floods, /storms
      2. https://tenants.example/deposits (19,000 readers)
         Collapsed: 3 pages have become the one at https://tenants.example/
         Cited on /renting
      3. https://warmhomes.example/scheme (19,000 readers)
         Replaced or sold: 100% different from the approved version
         Cited on /heating
      ...and 1 more, which --top 4 would show.

      10 links: 6 condemned, 4 suspect.

      """

    refused = run_command("approve --by Ann {rent} {library}")
    expect refused.exit_code == 2 and refused.stdout == "" and refused.stderr.contains("--force")
    expect output_of("list suspect") == """
      24,000  https://bank.example/accounts     Blocked: status 403, perhaps only for the crawler
       7,000  https://tenants.example/repairs   Dead: no answer (timeout)
       6,000  https://tenants.example/eviction  Dead: status 404
       4,000  https://tenants.example/rent      Collapsed: 4 pages have become the one at https://tenants.example/

      """
  })
}
