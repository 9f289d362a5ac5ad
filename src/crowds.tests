import ./samples { address_of, page_of }

const home = "https://a.org/"
const urls: List<Text> = ["https://a.org/flood", "https://a.org/wind", "https://a.org/snow"]

fn collapses(cited: [Text], approved: fn(Str) -> Page?, now: fn(Str) -> Page) -> List<Int?> {
  links = cited.map(url => (address_of(url), approved(url), now(url)))
  var arrivals = List<Arrival>()
  for link in links {
    arrivals.push(Arrival { address: link.0, approved: link.1, spot: link.2.spot() })
  }

  crowds = Crowds.of(arrivals)
  arrivals.map(arrival => crowds.collapse_of(arrival))
}

fn own_page(url: Str) -> Page? { page_of("All about {url}", url) }

test "three pages that redirect to the home page have collapsed, even if its text varies" {
  expect collapses(urls, own_page, url => page_of("Hello from {url}", home)) == [3, 3, 3]
  expect collapses(urls, _ => none, _ => page_of("Hello", home)) == [3, 3, 3]
  expect collapses(urls[..2], own_page, _ => page_of("Hello", home)) == [none, none]
}

test "the home page itself hasn't" {
  expect collapses(urls + [home], own_page, _ => page_of("Hello", home)) == [4, 4, 4, none]
}

test "one text at three addresses is a collapse, but no text isn't" {
  expect collapses(urls, own_page, url => page_of("Heb ei ganfod", url)) == [3, 3, 3]
  expect collapses(urls, _ => none, url => page_of("", url)) == [none, none, none]
}

test "aliases of one page may move together" {
  moved = page_of("New advice", "https://a.org/new")
  expect collapses(urls, url => page_of("Advice {url}", home), _ => moved) == [none, none, none]
  expect collapses(urls, url => page_of("Advice", url), _ => moved) == [none, none, none]
}

test "two pages that merge aren't a collapse, though each was cited under two names" {
  cited: List<Text> = ["https://a.org/0", "https://a.org/1", "https://a.org/2", "https://a.org/3"]
  approved = [
    page_of("Flood advice at noon", "https://a.org/flood"),
    page_of("Flood advice at night", "https://a.org/flood"),
    page_of("Wind advice", cited[2]),
    page_of("Wind advice", cited[3]),
  ]
  merged = page_of("Weather advice", "https://a.org/weather")
  expect collapses(cited, url => approved[try cited.find(url)], _ => merged)
    == [none, none, none, none]
}

// Where a link was approved, and with what text. One without words has no text to match.
data Former { place: Few, text: Few? }
type Few = Int where 0 <= it <= 4

fn Former.page(self) -> Page {
  page_of(if @text is some(text) { "Advice{text}" } else { "" }, "https://a.org/was{@place}")
}

// How many different pages there were. A link brings in all that share its place or its text.
fn pages_among(formers: [Former]) -> Int {
  var groups = List<List<Former>>()
  for former in formers {
    var joined: List<Former> = [former], apart = List<List<Former>>()
    for group in groups {
      is_same = group.any(other => {
        other.place == former.place or (other.text is not none and other.text == former.text)
      })

      if is_same { joined.extend(group) } else { apart.push(group) }
    }

    groups = apart + [joined]
  }

  groups.size
}

// Link number n was approved as formers[n], and now leads to now(n).
fn collapses_from(formers: [Former], now: fn(Int) -> Page) -> List<Int?> {
  cited = List.filled_by(formers.size, n => "https://a.org/cited{n}")
  collapses(
    cited,
    url => formers[try cited.find(url)].page(),
    url => now(cited.find(url) else panic("not cited")),
  )
}

test "links that redirect to one address count as the different pages that they were" (
  formers: List<Former>,
) {
  pages = pages_among(formers)
  expected = if pages >= 3 { some(pages) } else { none }
  expect collapses_from(formers, n => page_of("Hello{n}", home)).all(found => found == expected)
}

// A link stays where it was approved, or leads to where some link may have been.
data Route { former: Former, redirected_to: Few? }

fn Route.landing(self) -> Few { @redirected_to else @former.place }
fn Route.has_moved(self) -> Bool { @landing() != @former.place }

test "different pages that now have one text have collapsed, however each is reached" (
  routes: List<Route>,
) {
  formers = routes.map(route => route.former)
  pages = pages_among(formers)
  found = collapses_from(formers, n => page_of("Hello", "https://a.org/was{routes[n].landing()}"))
  landings = Set.of(routes.map(route => route.landing())).size
  for n, route in routes {
    // A page that others redirect to is still itself, unless its text is at two more addresses.
    is_itself = not route.has_moved()
      and routes.any(other => other.has_moved() and other.landing() == route.landing())
      and landings < 3
    expect (found[n] is not none) == (pages >= 3 and not is_itself)
  }
}

test "links that were one page are still one when the link that joined them is elsewhere" {
  formers = [
    Former { place: 0, text: 2 },
    Former { place: 1, text: none },
    Former { place: 2, text: none },
    Former { place: 1, text: 2 },
  ]
  expect collapses_from(formers, n => if n == 3 { formers[3].page() } else { page_of("Hi", home) })
    == [none, none, none, none]
}
