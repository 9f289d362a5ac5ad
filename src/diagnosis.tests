import ./samples { casino_text, edited_flood_text, flood_text, page_of }

fn problem_with(now: Page, approved: Page?) -> Problem? { diagnose(:page(now), approved) }

expect diagnose(:failed(:bad_status(404)), none) == :dead(:bad_status(404))
expect problem_with(page_of(edited_flood_text), page_of(flood_text)) is none
expect problem_with(page_of(casino_text), page_of(flood_text)) == :drifted(100)
expect problem_with(page_of(casino_text), none) is none

test "a page has drifted once half of its words have changed" {
  approved = page_of("flood ".repeat(100))
  expect problem_with(page_of("flood ".repeat(51) + "tax ".repeat(49)), approved) is none
  expect problem_with(page_of("flood ".repeat(50) + "tax ".repeat(50)), approved) == :drifted(50)
}
