// Says what's wrong with one fetch of a link. It's given no earlier crawl to compare with, only the
// approved version, so that small changes add up.
import json { Json }
import ./address { Address }
import ./crawl { Failure, Outcome }
import ./page { Page }
import ./profile { Percent, drift }

const slight_drift = 10  // Up to this, it's plainly the same page.
const drift_limit = 50   // From this on, it no longer says what was approved.

pub const replacement_drift = 90  // From this on, it's another page altogether.

pub type Problem =
  | dead(Failure)
  | host_down(Failure)
  | error_page(phrase: Text)
  | blank_page
  | for_sale(phrase: Text)
  | sold_or_moved(host: Text)  // On another site, or a home page in place of a wordless page.
  | collapsed(pages: Int, landing: Address)
  | drifted(Percent)
  | perhaps_sold

pub Problem is Json { sold_or_moved as "other_site" }

// Whether the fetch failed, openly or in disguise, as opposed to bringing back the wrong page.
pub fn Problem.is_failed_fetch(self) -> Bool {
  match self {
    :dead(_) | :host_down(_) | :error_page(_) | :blank_page => true
    :for_sale(_) | :sold_or_moved(_) | :collapsed(_, _) | :drifted(_) | :perhaps_sold => false
  }
}

// What only shows when a fetch is seen beside its cited address, its past and the other links.
pub data Context {
  collapsed_pages: Int? = none,
  is_host_down: Bool = false,
  has_left_cited_site: Bool = false,
  is_in_doubt: Bool = false,
}

// Returns none if the link is sound.
pub fn diagnose(outcome: Outcome, approved: read Page?, context: Context = Context {}) -> Problem? {
  claim if outcome is :failed(_) { result is some(:dead(_) | :host_down(_)) }

  // The drift that's reported is from the approved version, and a page that's half changed never
  // passes as sound.
  claim if result is some(:drifted(amount)) {
    outcome is :page(now) and approved is some(was) and amount == drift(was.profile, now.profile)
  }

  claim if outcome is :page(now)
      and approved is some(was)
      and drift(was.profile, now.profile) >= 50 {
    result is not none
  }

  // The page that was approved is sound. One without words could only be taken for a collapse.
  claim if outcome is :page(now)
      and approved is some(was)
      and now == was
      and (context.collapsed_pages is none or not now.profile.is_blank()) {
    result is none
  }

  // A home page with no words never passes for a page that was approved elsewhere.
  claim if outcome is :page(now)
      and approved is some(was)
      and now.profile.is_blank()
      and now.landing.is_home_page()
      and not was.landing.is_home_page() {
    result is not none
  }

  match outcome {
    :failed(failure) => if context.is_host_down { :host_down(failure) } else { :dead(failure) }
    :page(page) => if approved is some(version) {
      compare(page, version, context)
    } else {
      inspect(page, context)
    }
  }
}

// For a page that has no approved version.
fn inspect(page: Page, context: Context) -> Problem? {
  if page.sale_phrases.first() is some(phrase) { return :for_sale(phrase) }
  if page.error_phrases.first() is some(phrase) { return :error_page(phrase) }
  if context.collapsed_pages is some(pages) { return :collapsed(pages, page.landing) }
  if context.has_left_cited_site { return :sold_or_moved(page.landing.host) }
  if context.is_in_doubt { :perhaps_sold } else { none }
}

// The more specific explanations come first.
fn compare(page: Page, approved: Page, context: Context) -> Problem? {
  amount = drift(approved.profile, page.profile)
  if first_new(page.sale_phrases, approved.sale_phrases) is some(phrase) {
    return :for_sale(phrase)
  }

  if amount > slight_drift
      and first_new(page.error_phrases, approved.error_phrases) is some(phrase) {
    return :error_page(phrase)
  }

  is_recognized =
    amount < drift_limit and not page.profile.is_blank() and not approved.profile.is_blank()
  if not is_recognized and not page.landing.is_on_site_of(approved.landing) {
    return :sold_or_moved(page.landing.host)
  }

  if page.profile.is_blank() and not approved.profile.is_blank() { return :blank_page }
  if context.collapsed_pages is some(pages) and (amount > slight_drift or page.profile.is_blank()) {
    return :collapsed(pages, page.landing)
  }

  // With no words to compare, only its address shows that a document has been taken down.
  if page.profile.is_blank()
      and page.landing.is_home_page()
      and not approved.landing.is_home_page() {
    return :sold_or_moved(page.landing.host)
  }

  if amount >= drift_limit { :drifted(amount) } else { none }
}

// A phrase that an editor has approved is part of what the page is about.
fn first_new(phrases: [Text], approved: [Text]) -> read Text? {
  phrases.first_where(phrase => not approved.has(phrase))
}

// Doubt only changes the finding of a page that has no approved version, and would be sound.
pub proof fn doubt_hides_no_problem(outcome: Outcome, approved: read Page?, context: Context) {
  spec without = diagnose(outcome, approved, Context { ..context, is_in_doubt: false })
  claim diagnose(outcome, approved, Context { ..context, is_in_doubt: true })
    == if without is none and approved is none { some(Problem.perhaps_sold) } else { without }
}
