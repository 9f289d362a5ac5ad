import ./samples { casino_text, edited_flood_text, flood_text, page_of }

fn problem_with(now: Page, approved: Page?) -> Problem? { diagnose(:page(now), approved) }

expect diagnose(:failed(:bad_status(404)), none) == :dead(:bad_status(404))
expect problem_with(page_of(edited_flood_text), page_of(flood_text)) is none
expect problem_with(page_of(casino_text), page_of(flood_text)) == :drifted(100)
expect problem_with(page_of(casino_text), none) is none

test "a page has drifted once half of its words have changed" {
  approved = page_of("flood ".repeat(100))
  expect problem_with(page_of("flood ".repeat(51) + "tax ".repeat(49)), approved) is none
  expect problem_with(page_of("flood ".repeat(50) + "tax ".repeat(50)), approved) == :drifted(50)
}

test "error pages and parked domains are caught, approved version or not" {
  approved = if each(true, false) { some(page_of(flood_text)) } else { none }
  expect problem_with(page_of("Oops! Page not found."), approved) == :error_page("page not found")
  expect problem_with(page_of("Buy this domain"), approved) == :for_sale("buy this domain")
}

test "an error page is caught inside the site's usual menus" {
  menus = List.filled_by(40, n => "menu{n}").join(" ")
  expect problem_with(page_of("{menus} Page not found"), page_of("{menus} {flood_text}"))
    == :error_page("page not found")
}

test "a page may talk about errors and domains" {
  about_errors = "If you see error 404, perhaps your domain has expired."
  expect problem_with(
    page_of("{edited_flood_text} {about_errors}"),
    page_of("{flood_text} {about_errors}"),
  ) is none
  expect problem_with(page_of("{flood_text} Error 404?"), page_of(flood_text)) is none
}

test "a page may move to another site, if it's recognized there" {
  approved = page_of(flood_text)
  expect problem_with(page_of(edited_flood_text, "https://new.org/"), approved) is none
  expect problem_with(page_of(casino_text, "https://win.bet/"), approved)
    == :sold_or_moved("win.bet")
  expect problem_with(page_of("", "https://win.bet/"), page_of("")) == :sold_or_moved("win.bet")
}

expect problem_with(page_of(""), page_of(flood_text)) == :blank_page
expect problem_with(page_of(""), page_of("")) is none

table Place | url: Str                   | is_home: Bool | is_own_site: Bool {
  file      | "https://a.org/damp.pdf"   | false         | true
  folder    | "https://a.org/files/"     | false         | true
  index     | "https://a.org/index.html" | false         | true
  home      | "https://a.org/"           | true          | true
  bare      | "http://www.a.org"         | true          | true
  queried   | "https://a.org/?gone=1"    | true          | true
  subdomain | "https://files.a.org/x/.." | true          | true
  sold_file | "https://win.bet/damp.pdf" | false         | false
  sold_home | "https://win.bet/"         | true          | false
}

test "a page with no words is wrong exactly if it has left its site, or gone to a home page" {
  was = each(Place.all.filter(place => place.is_own_site))
  now = each(Place.all)
  collapsed_pages: Int? = each(none, some(3))
  page = page_of("", now.url)
  found = diagnose(:page(page), page_of("", was.url), Context { collapsed_pages })
  if now.is_own_site and collapsed_pages is some(pages) {
    expect found == :collapsed(pages, page.landing)
  } else if not now.is_own_site or (now.is_home and not was.is_home) {
    expect found == :sold_or_moved(page.landing.host)
  } else {
    expect found is none
  }
}

// A page with words is known by those, wherever it is.
expect problem_with(page_of(flood_text, "https://a.org/"), page_of(flood_text)) is none
expect problem_with(page_of("", "https://a.org/"), page_of(flood_text)) == :blank_page
expect problem_with(page_of(flood_text, "https://a.org/"), page_of("")) == :drifted(100)
