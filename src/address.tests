import ./samples { address_of }

test "spellings of one address are equal" {
  spelling = each(
    "https://example.org/a%20b",
    " HTTPS://Example.ORG./a b ",
    "https://example.org:443/x/../a%20b#top",
    "https://ann:secret@example.org/a%20b",
  )
  expect address_of(spelling).text() == "https://example.org/a%20b"
}

expect address_of("http://example.org").text() == "http://example.org/"
expect address_of("http://example.org:443/A?b=C").text() == "http://example.org:443/A?b=C"
expect address_of("http://example.org/é") == address_of("http://example.org/%C3%A9")

test "only web addresses are read" {
  expect Address.read(each("", "example.org", "/a", "mailto:a@b.org", "https://", "http://./"))
    is none
}

// Addresses are saved as text, and a redirect lets an outside site choose one.
test "an address reads back as it was written" {
  pieces = ["B", ".", "/", ":", "80", "?", "#", "@", "%2e", "[", "]", " ", "é"]
  var typed: List<Text> = ["http://", "http://a"]
  for _ in 0..4 {
    typed = typed.flat_map(start => pieces.map(piece => start + piece))
    for text in typed {
      if Address.read(text) is some(address) { expect Address.read(address.text()) == address }
    }
  }
}

test "a redirect may be relative" {
  start = address_of("https://example.org/a/b")
  expect start.follow("../new page") == address_of("https://example.org/new%20page")
  expect start.follow("//other.org") == address_of("https://other.org/")
  expect start.follow("market://details") is none
}

// By the URL Standard, a browser takes a backslash before the query for a slash, and passes over
// tabs and line breaks.
test "a redirect leads where a browser would go, however it's spelled" (marks: [u8; 32]) {
  (plain, landing) = each(
    ("https://win.bet/@a.org/", "https://win.bet/@a.org/"),
    ("http://win.bet/.a.org", "http://win.bet/.a.org"),
    ("//win.bet/x/y", "https://win.bet/x/y"),
    ("../x/y?z", "https://a.org/x/y?z"),
  )
  var spelled = ""
  for at, c in plain.char_list() {
    spelled.add(if c == '/' and marks[at] % 2 == 1 { `\` } else { "{c}" })
    spelled.add(["", "\t", "\r", "\n"][Int(marks[at]) / 2 % 4])
  }

  expect address_of("https://a.org/a/b").follow(spelled)?.text() == landing
}

expect address_of("https://a.org/").follow(`x\y?q=\`)?.text() == "https://a.org/x/y?q=%5C"

test "a subdomain is on its parent's site" {
  parent = address_of("https://www.example.org/")
  expect address_of("http://help.example.org/").is_on_site_of(parent)
  expect parent.is_on_site_of(address_of("http://help.example.org/"))
  expect not address_of("https://badexample.org/").is_on_site_of(parent)
  expect not address_of("https://example.org.evil.net/").is_on_site_of(parent)
}

expect address_of("https://www.dw.de/").domain() == "dw.de"
expect address_of("https://a.b.charity.org.uk/").domain() == "charity.org.uk"
expect address_of("https://intranet/").domain() == "intranet"

test "aliases share a place, and other pages don't" {
  place = address_of("https://example.org/a?id=1").place()
  expect address_of("http://www.example.org/a/?utm_source=gov&id=1").place() == place
  expect address_of("https://example.org/a?id=2").place() != place
  expect address_of("https://example.org:8443/a?id=1").place() != place
}

test "one site is within another exactly if it ends with all of that one's labels" {
  var sites: List<Text> = [""]
  for _ in 0..4 {
    sites = [""] + sites.flat_map(site => List.filled_by(3, at => site + "ab."[at..at + 1]))
  }

  for site in sites {
    for parent in sites {
      expect is_within(site, parent) == ".{site}".ends_with(".{parent}")
    }
  }
}
