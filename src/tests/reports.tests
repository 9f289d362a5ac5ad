// What `report`, `list` and `show` print.
import time
import server/scenarios { run_command, write_file }
import ../main { first_crawl, output_of, refusal, with_tool }
import ../samples { casino_text, crawl_line, edited_flood_text }

test "the repair list has links that failed twice, most read first" with scenarios {
  with_tool(() => {
    _ = output_of("check -", first_crawl())
    _ = output_of("check -", first_crawl())
    expect output_of("report") == "Nothing to repair.\n\n2 links: 1 suspect, 1 unapproved.\n"

    for today in [2, 3] {
      _ = output_of(
        "check -",
        crawl_line("https://b.org/wind", today, 404)
          + crawl_line("https://a.org/flood", today, 410),
      )
    }

    expect output_of("report") == """
      1. https://a.org/flood (9,500 readers)
         Dead: status 410
         Cited on /floods, /storms
      2. https://b.org/wind (500 readers)
         Dead: status 404
         Cited on /storms

      2 links: 2 condemned.

      """
    expect output_of("report --top 1").lines()[3] == "...and 1 more, which --top 2 would show."

    write_file("fewer.csv", "page,url,readers\n")
    _ = output_of("cite fewer.csv")
    expect output_of("report") == "Nothing to repair.\n\nNo links are cited.\n"
  })
}

test "list prints the links in one state" with scenarios {
  with_tool(() => {
    expect output_of("list unfetched") == "9,500  https://a.org/flood\n  500  https://b.org/wind\n"
    _ = output_of("check -", first_crawl())
    expect output_of("list suspect") == "500  https://b.org/wind  Dead: status 404\n"
    expect output_of("list condemned") == "No link is condemned.\n"
  })
}

test "the most read come first in a list, and a report has 20 of them" with scenarios {
  with_tool(() => {
    rows = List.filled_by(21, n => "/p{n},https://h{n}.org/,{n}\n/p{n},https://b.org/wind,{n}\n")
    write_file("many.csv", "page,url,readers\n{rows.join("")}")
    _ = output_of("cite many.csv")
    for today in [1, 2] {
      crawl = List.filled_by(21, n => crawl_line("https://h{n}.org/", today, 404)).join("")
      _ = output_of("check -", crawl + crawl_line("https://b.org/wind", today, 404))
    }

    listed = output_of("list condemned").lines().map(line => line.words().first()?.to_int())
    expect listed.first() == 210 and listed[1..] == List.filled_by(21, n => some(20 - n))

    report = output_of("report")
    expect report.lines()[2] == "   Cited on /p20, /p19, /p18 and 18 more"
    expect report.lines()[57] == "20. https://h2.org/ (2 readers)"
    expect report.lines()[60] == "...and 2 more, which --top 22 would show."
  })
}

test "show says who approved a link and when, and since when it has been failing" with scenarios {
  with_tool(() => {
    expect output_of("show https://b.org/wind")
      == "Link      https://b.org/wind\nState     unfetched\nCited on  /storms\n"
    _ = output_of("check -", first_crawl())
    _ = output_of("approve --new --by Ann")
    for today in [2, 3] {
      _ = output_of("check -", crawl_line("https://a.org/flood", today, 410))
    }

    write_file("none.csv", "page,url,readers\n")
    _ = output_of("cite none.csv")
    expect output_of("show https://a.org/flood") == """
      Link          https://a.org/flood
      State         condemned
      Problem       Dead: status 410
      First strike  1970-01-02 00:00 UTC
      Approved      {time.date(Clock.now())} by Ann, at https://a.org/flood
      Last fetched  1970-01-03 00:00 UTC, status 410
      Cited on      no page any more

      """
  })
}

test "show compares with the approved version, which outlasts crawls and citation lists"
    with scenarios {
  with_tool(() => {
    _ = output_of("check -", first_crawl())
    _ = output_of("approve --new --by Ann")
    write_file("none.csv", "page,url,readers\n")
    _ = output_of("cite none.csv")
    _ = output_of("check -", crawl_line("https://a.org/flood", 2, 200, casino_text))
    _ = output_of("cite links.csv")
    _ = output_of("check -", crawl_line("https://a.org/flood", 3, 200, edited_flood_text))
    expect output_of("show https://a.org/flood").cut_text("by Ann, ").1 == """
      at https://a.org/flood
      Last fetched  1970-01-03 00:00 UTC, at https://a.org/flood
      Main words    flood, electricity, households, emergency, valuables, upstairs, updated, advice and 11 more
      Drift         19%
      Words lost    warnings, leaving, prepare, kit
      Words gained  updated, alerts, pack, bag
      Cited on      /floods, /storms

      """
    expect run_command("show https://c.org") == refusal("https://c.org/ has never been cited")
  })
}

// A link for each way to rot. Three of them make an outage, and three a collapse.
table Rot     | url: Str          | finding: Str {
  healthy     | "https://a.org/"  | ""
  dead        | "https://b.org/"  | "Dead: status 404"
  blocked     | "https://c.org/"  | "Blocked: status 403, perhaps only for the crawler"
  misdirected | "https://d.org/"  | "Dead: it redirects to something that isn't a web address"
  disguised   | "https://e.org/"  | `Disguised error page: it says "page not found"`
  blank       | "https://f.org/"  | "Disguised error page: its words are gone"
  parked      | "https://g.org/"  | `Domain for sale: it says "buy this domain"`
  moved       | "https://h.org/"  | "Sold or moved: it leads to an unfamiliar page on win.bet"
  replaced    | "https://i.org/"  | "Replaced or sold: 100% different from the approved version"
  down_1      | "https://j.org/1" | "Whole host down: status 503"
  down_2      | "https://j.org/2" | "Whole host down: status 503"
  down_3      | "https://j.org/3" | "Whole host down: status 503"
  merged_1    | "https://k.org/1" | "Collapsed: 3 pages have become the one at https://k.org/"
  merged_2    | "https://k.org/2" | "Collapsed: 3 pages have become the one at https://k.org/"
  merged_3    | "https://k.org/3" | "Collapsed: 3 pages have become the one at https://k.org/"
}

fn Rot.healthy_line(self, on: Int) -> Text { crawl_line(@url, on, 200, "Advice{Int(self)}") }

fn Rot.rotten_line(self, on: Int) -> Text {
  match self {
    :healthy => @healthy_line(on)
    :dead => crawl_line(@url, on, 404)
    :blocked => crawl_line(@url, on, 403)
    :misdirected => crawl_line(@url, on, 200, via: ["market://app"])
    :disguised => crawl_line(@url, on, 200, "Page not found")
    :blank => crawl_line(@url, on, 200)
    :parked => crawl_line(@url, on, 200, "Buy this domain")
    :moved => crawl_line(@url, on, 200, "Slots", ["https://win.bet/"])
    :replaced => crawl_line(@url, on, 200, casino_text)
    :down_1 | :down_2 | :down_3 => crawl_line(@url, on, 503)
    :merged_1 | :merged_2 | :merged_3 => crawl_line(@url, on, 200, "Welcome", ["/"])
  }
}

fn Rot.subject(self) -> Str {
  if self is :down_1 | :down_2 | :down_3 { "j.org" } else { @url }
}

table OurPage | readers: Int {
  unread      | 0
  obscure     | 1
  popular     | 9000
}

fn cite_all(cited: [(OurPage, Rot)]) {
  rows = cited.map(((page, rot)) => "/{page.name},{rot.url},{page.readers}\n")
  write_file("rots.csv", "page,url,readers\n{rows.join("")}")
  _ = output_of("cite rots.csv")
}

// The entries of the repair list, worked out from the citations alone.
fn expected_entries(cited: [(OurPage, Rot)]) -> List<Text> {
  var jobs = List<(Rot, List<OurPage>)>()
  for (_, rot) in cited {
    if rot is :healthy or jobs.any(job => job.0.subject() == rot.subject()) { continue }
    pages = OurPage.all.reversed().filter(page => {
      cited.any(other => other.0 == page and other.1.subject() == rot.subject())
    })

    jobs.push((rot, pages))
  }

  var entries = List<Text>()
  while jobs.find_max_by(job => job.1.sum(page => page.readers)) is some(at) {
    (rot, pages) = jobs.remove(at)
    readers = pages.sum(page => page.readers).with_noun("reader", "readers")
    label = "{entries.size + 1}. "
    margin = " ".repeat(label.size)
    entries.push("""
      {label}{rot.subject()} ({readers})
      {margin}{rot.finding}
      {margin}Cited on {pages.map(page => "/{page.name}").join(", ")}

      """)
  }

  entries
}

fn expect_repair_list(cited: [(OurPage, Rot)], top: Size) {
  with_tool(() => {
    cite_all(Rot.all.map(rot => (OurPage.obscure, rot)))
    _ = output_of("check -", Rot.all.map(rot => rot.healthy_line(1)).join(""))
    _ = output_of("approve --by Ann --new")
    cite_all(cited)
    _ = output_of("check -", Rot.all.map(rot => rot.rotten_line(2)).join(""))
    checked = output_of("check - --top {top}", Rot.all.map(rot => rot.rotten_line(3)).join(""))

    entries = expected_entries(cited)
    var expected = entries.first_items(top).join("")
    if entries.is_empty() { expected.add("Nothing to repair.\n") }
    if entries.size > top {
      expected.add("...and {entries.size - top} more, which --top {entries.size} would show.\n")
    }

    report = output_of("report --top {top}")
    expect report.cut_text("\n\n").0 + "\n" == expected
    expect checked.cut_text("\n\n").1 == report
  })
}

test "every kind of rot is listed, even if nobody reads it, and ties keep their order"
    with scenarios {
  page = each(OurPage.all)
  expect_repair_list(Rot.all.reversed().map(rot => (page, rot)), top: 20)
}

test "the repair list agrees with a model" (cited: List<(OurPage, Rot)>, top: u8) with scenarios {
  expect_repair_list(cited, top % 16)
}
