import ./samples { casino_text, edited_flood_text, flood_text, page_of }

fn problem_with(now: Page, approved: Page?) -> Problem? { diagnose(:page(now), approved) }

expect diagnose(:failed(:bad_status(404)), none) == :dead(:bad_status(404))
expect problem_with(page_of(edited_flood_text), page_of(flood_text)) is none
expect problem_with(page_of(casino_text), page_of(flood_text)) == :drifted(100)
expect problem_with(page_of(casino_text), none) is none

test "a page has drifted once half of its words have changed" {
  approved = page_of("flood ".repeat(100))
  expect problem_with(page_of("flood ".repeat(51) + "tax ".repeat(49)), approved) is none
  expect problem_with(page_of("flood ".repeat(50) + "tax ".repeat(50)), approved) == :drifted(50)
}

test "error pages and parked domains are caught, approved version or not" {
  approved = if each(true, false) { some(page_of(flood_text)) } else { none }
  expect problem_with(page_of("Oops! Page not found."), approved) == :error_page("page not found")
  expect problem_with(page_of("Buy this domain"), approved) == :for_sale("buy this domain")
}

test "an error page is caught inside the site's usual menus" {
  menus = List.filled_by(40, n => "menu{n}").join(" ")
  expect problem_with(page_of("{menus} Page not found"), page_of("{menus} {flood_text}"))
    == :error_page("page not found")
}

test "a page may talk about errors and domains" {
  about_errors = "If you see error 404, perhaps your domain has expired."
  expect problem_with(
    page_of("{edited_flood_text} {about_errors}"),
    page_of("{flood_text} {about_errors}"),
  ) is none
  expect problem_with(page_of("{flood_text} Error 404?"), page_of(flood_text)) is none
}

test "a page may move to another site, if it's recognized there" {
  approved = page_of(flood_text)
  expect problem_with(page_of(edited_flood_text, "https://new.org/"), approved) is none
  expect problem_with(page_of(casino_text, "https://win.bet/"), approved) == :other_site("win.bet")
  expect problem_with(page_of("", "https://win.bet/"), page_of("")) == :other_site("win.bet")
}

expect problem_with(page_of(""), page_of(flood_text)) == :blank_page
expect problem_with(page_of(""), page_of("")) is none
