import ./samples { address_of, crawl_line, day }

fn reading_of(lines: [Str]) -> Reading {
  var reading = Reading {}
  for at, line in lines { reading.add_line(at + 1, line, day(10)) }
  reading
}

fn crawl_of(lines: [Str]) -> Crawl { reading_of(lines).crawl }

fn line_with(fields: Str, at: Moment = day(1)) -> Text {
  `{"url":"https://a.org/x","fetched":"` + "{at}\",{fields}}"
}

fn outcome_of(fields: Str) -> Outcome { crawl_of([line_with(fields)]).fetches.value_at(0).outcome }

expect outcome_of(`"status":404,"text":"Gone"`) == :failed(:bad_status(404))
expect outcome_of(`"status":301`) == :failed(:bad_status(301))
expect outcome_of(`"status":null,"error":"timeout"`) == :failed(:no_answer("timeout"))
expect outcome_of(`"status":200,"error":"cut off","text":"Flo"`) == :failed(:no_answer("cut off"))
expect outcome_of(`"status":200,"redirects":["market://app"]`) == :failed(:bad_redirect)
expect outcome_of(`"status":200,"error":"","ms":31`) is :page(page) and page.profile.is_blank()

expect outcome_of(`"status":200,"redirects":["https://b.org/y/","z"],"text":"Flood"`)
  == :page(Page.of(address_of("https://b.org/y/z"), "Flood"))

test "exactly the 2xx statuses bring a page" {
  for status in 100..=999 {
    if status == 304 { continue }
    outcome = outcome_of(`"status":` + "{status}")
    expect if status / 100 == 2 {
      outcome is :page(_)
    } else {
      outcome == :failed(:bad_status(status))
    }
  }
}

test "any status, with or without an error, is read or skipped by the rules" {
  error = each("", `,"error":null`, `,"error":""`, `,"error":" "`, `,"error":"dns"`)
  for status in -100..=1100 {
    fields = `"text":"Flood","redirects":["/y"],"status":` + "{status}{error}"
    if status is not 0 | 100..=999 {
      expect outcome_of(fields) fails BadLine { .. }
    } else if error.contains("dns") {
      expect outcome_of(fields) == :failed(:no_answer("dns"))
    } else if status == 0 {
      expect outcome_of(fields) == :failed(:no_answer("status 0"))
    } else if status == 304 {
      reading = reading_of([line_with(fields)])
      expect reading.crawl == Crawl {}
      expect reading.not_modified.values()
        == [[NotModified { line_number: 1, at: day(1), landing: address_of("https://a.org/y") }]]
    } else {
      expect outcome_of(fields) is not :failed(:no_answer(_))
    }
  }
}

test "a line that doesn't say what happened is refused" {
  fields = each(`"text":"Flood"`, `"status":7`, `"status":"200"`, `"status":`)
  expect outcome_of(fields) fails BadLine { .. }
}

test "a fetch from the future is refused" {
  expect crawl_of([line_with(`"status":200`, day(11))]).fetches.size == 1
  expect crawl_of([line_with(each(`"status":200`, `"status":304`), day(11) + 1s)]) fails BadLine {
    ..,
  }
}

test "of an address's fetches the latest is kept, and a page wins a tie" {
  failed_on = each(1, 2, 3)
  var lines = [line_with(`"status":500`, day(failed_on)), "", line_with(`"status":200`, day(2))]
  if each(false, true) { lines.reverse() }
  expect crawl_of(lines.map(line => line[..])).fetches.values() is [kept]
    and (kept.outcome is :failed(_)) == (failed_on == 3)
}

test "a damaged line is read or refused whole" (position: u8, byte: u8) {
  var line = line_with(`"status":200,"redirects":["/y"],"text":"Flood é"`).into_bytes()
  line[Int(position) % line.size] = byte
  var reading = Reading {}
  reading.add_line(1, line, day(10)) catch _ {
    expect reading == Reading {}
    return
  }

  expect reading.crawl.fetches.size == 1
}

table Host | host: Str           | domain: Str {
  bare     | "floods.org"        | "floods.org"
  www      | "www.floods.org"    | "floods.org"
  parking  | "ww1.floods.org"    | "floods.org"
  deep     | "a.help.floods.org" | "floods.org"
  british  | "help.rain.co.uk"   | "rain.co.uk"
  neighbor | "www.cars.co.uk"    | "cars.co.uk"
  german   | "ww1.hochwasser.de" | "hochwasser.de"
  broker   | "broker.example"    | "broker.example"
}

test "a page is for sale exactly if it says so of a domain that the link passed through" (
  cited: Host,
  redirects: List<Host>,
  named: Host,
  is_sure: Bool,
) {
  text = "{named.domain} {if is_sure { "is" } else { "may be" }} for sale!"
  line = crawl_line("https://{cited.host}/x", 1, 200, text, redirects.map(to => "//{to.host}/"))
  is_own = cited.domain == named.domain or redirects.any(to => to.domain == named.domain)
  expect crawl_of([line]).fetches.value_at(0).outcome is :page(page)
    and page.sale_phrases.is_empty() == not is_own
}

test "a crawl keeps the last page of an address, whatever fails after it" (
  lines: List<(Bool, u8)>,
) {
  var reading = Reading {}, expected: (Int, Text)? = none
  for index, (is_page, number) in lines {
    today = Int(number % 4)
    status = if is_page { 200 } else { 500 }
    reading.add_line(
      index + 1,
      line_with(`"status":` + "{status},\"text\":\"Page{index}\"", day(today)),
      day(10),
    )
    if is_page and today >= (expected?.0 else 0) { expected = (today, "Page{index}") }
  }

  address = address_of("https://a.org/x")
  expect reading.crawl.last_brought(address)
    == expected.map(((on, text)) => Fetch { at: day(on), outcome: :page(Page.of(address, text)) })
}
