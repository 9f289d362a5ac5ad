// The terms that link.stet's claims are stated in. None of this runs. Some of it looks like the
// code that it checks, and has to stay apart from it, so that one slip can't change both.
part of link

import ../profile { exact_drift }

// ## Strikes

// Which strike a fetch earns, if any.
pub spec fn gets_due_strike(was: Link, now: Link, fetch: Fetch) -> Bool {
  // No fetch counts twice.
  if was.latest is some(latest) and fetch.at <= latest.at {
    return differs_only_in_last_page(was, now)
  }

  excuse = excuse_on(was, fetch)
  identical(now.latest, some(fetch))
    and not (was.strikes.standing is :sound and now.strikes.is_condemned())
    and not (was.strikes.is_condemned() and now.strikes.standing is :suspect(_))
    and (now.strikes.failures == 0 or has_counted_failure(was.strikes, now.strikes))
    and match fetch.outcome {
      :failed(:bad_status(401 | 403 | 429)) if excuse == :blocked => now.strikes.standing is :sound
        or (now.strikes.failures > 0 and now.strikes.problem() is some(:host_down(_)))
      :failed(_) => now.strikes.failures > 0
      :page(page) => match was.approval {
        some(approval) => measures_drift_from(approval.page, page, excuse, now.strikes)
          and is_judged_against(approval.page, page, excuse, was.strikes, now.strikes)
        none => is_judged_alone(page, was.strikes, now.strikes)
      }
    }
}

spec fn has_counted_failure(was: Strikes, now: Strikes) -> Bool {
  now.failures > 0
    and now.wrong_pages == was.wrong_pages
    and now.is_condemned() == (was.is_condemned() or was.failures > 0)
}

spec fn has_counted_wrong_page(was: Strikes, now: Strikes) -> Bool {
  now.failures == 0
    and now.wrong_pages == was.wrong_pages + 1
    and now.is_condemned() == (was.is_condemned() or was.wrong_pages > 0)
}

// Whatever the earlier crawls saw, a page is held to the approved version. After a disguised
// failure, the drift that's on record is still that of the last real page.
spec fn measures_drift_from(approved: Page, page: Page, excuse: Excuse?, strikes: Strikes) -> Bool {
  amount = exact_drift(approved.profile, page.profile)
  match strikes.problem() {
    none => amount < drift_limit(excuse)
    some(:drifted(reported)) => reported == amount or strikes.failures > 0
    some(_) => true
  }
}

// Which strike a page earns once there's an approved version. The cited address has no part in it.
spec fn is_judged_against(
  approved: Page,
  page: Page,
  excuse: Excuse?,
  was: Strikes,
  now: Strikes,
) -> Bool {
  amount = exact_drift(approved.profile, page.profile)
  is_blank = page.profile.is_blank()
  if has_new_phrase(page.sale_phrases, approved.sale_phrases) {
    return has_counted_wrong_page(was, now)
  }

  if amount > 10 and has_new_phrase(page.error_phrases, approved.error_phrases) {
    return has_counted_failure(was, now)
  }

  if (is_blank or approved.profile.is_blank() or amount >= 50)
      and not page.landing.is_on_site_of(approved.landing) {
    return has_counted_wrong_page(was, now) and now.problem() == :sold_or_moved(page.landing.host)
  }

  if is_blank and not approved.profile.is_blank() { return has_counted_failure(was, now) }
  if amount >= drift_limit(excuse) {
    return has_counted_wrong_page(was, now)
      and now.problem() is some(:drifted(_) | :collapsed(_, _))
  }

  if is_blank and page.landing.is_home_page() and not approved.landing.is_home_page() {
    return has_counted_wrong_page(was, now)
      and now.problem() is some(:sold_or_moved(_) | :collapsed(_, _))
  }

  now.standing is :sound
    or ((is_blank or amount > 10)
      and has_counted_wrong_page(was, now)
      and now.problem() is some(:collapsed(_, _)))
}

// Which strike a page earns before there's an approved version. `is_held_to_site` covers a move,
// and `tracks_doubt` a link that's in doubt.
spec fn is_judged_alone(page: Page, was: Strikes, now: Strikes) -> Bool {
  if not page.sale_phrases.is_empty() { return has_counted_wrong_page(was, now) }
  if not page.error_phrases.is_empty() { return has_counted_failure(was, now) }
  now.standing is :sound
    or (has_counted_wrong_page(was, now)
      and now.problem() is some(:collapsed(_, _) | :sold_or_moved(_) | :perhaps_sold))
}

spec fn has_new_phrase(phrases: [Text], approved: [Text]) -> Bool {
  any phrase in phrases { not approved.has(phrase) }
}

// A page that's just as it was approved is sound, whatever has become of the other links.
pub spec fn is_sound_if_unchanged(was: Link, now: Link, fetch: Fetch) -> Bool {
  if brings_approved_page(was, fetch) { now.strikes.standing is :sound }
}

pub spec fn brings_approved_page(link: Link, fetch: Fetch) -> Bool {
  :page(page) = fetch.outcome else return false
  some(approval) = link.approval else return false

  // Page.of gives no other kind of page.
  is_well_formed = (page.fingerprint is none) == page.profile.is_blank()
  is_well_formed and page == approval.page and link.is_news(fetch)
}

// Until it has an approved version, a link is held to the site that it's cited at.
pub spec fn is_held_to_site(cited: Address, was: Link, now: Link, fetch: Fetch) -> Bool {
  :page(page) = fetch.outcome else return true
  if was.approval is not none or not was.is_news(fetch) { return true }

  // A disguised error page is a failed fetch, wherever it is.
  if now.strikes.failures > 0 { return not page.error_phrases.is_empty() }
  if page.landing.is_on_site_of(cited) {
    return now.strikes.problem() is not some(:sold_or_moved(_))
  }

  has_counted_wrong_page(was.strikes, now.strikes)
}

// A link as it is after a page that earns no strike.
pub spec fn cleared_by(link: Link, fetch: Fetch) -> Link {
  vouch = if excuse_on(link, fetch) is none { none } else { link.vouch }
  Link { approval: link.approval, latest: fetch, vouch }
}

spec fn is_cleared_if_sound(was: Link, now: Link, fetch: Fetch) -> Bool {
  if was.is_news(fetch) and fetch.outcome is :page(_) and now.strikes.standing is :sound {
    identical(now, cleared_by(was, fetch))
  }
}

pub spec fn without_strikes(link: Link) -> Link {
  Link { ..link, strikes: Strikes.new(), interrupted_collapse: none, held_spot: none }
}

// ## The last page

pub spec fn differs_only_in_last_page(was: Link, now: Link) -> Bool {
  identical(now, Link { ..was, page_source: now.page_source })
}

// Whichever the crawler received later: the link's last page or this one. If an older ledger has
// lost that page, the failure that it was lost to is compared in its place.
pub spec fn newer_page(link: Link, fetch: Fetch) -> Fetch? {
  some(known) = link.source_fetch() else return fetch
  is_newer = (fetch.unchanged_since else fetch.at) > (known.unchanged_since else known.at)
  if is_newer { fetch } else { known }
}

// A new page becomes the link's last page, and no failure costs it the one that it had.
spec fn tracks_last_page(was: Link, now: Link, fetch: Fetch) -> Bool {
  if was.is_news(fetch) and fetch.outcome is :page(_) {
    identical(now.source_fetch(), some(fetch))
  } else {
    identical(now.source_fetch(), was.source_fetch())
  }
}

// ## Doubt

pub spec fn is_sale_or_move(fetch: Fetch, cited: Address) -> Bool {
  :page(page) = fetch.outcome else return false
  if not page.sale_phrases.is_empty() { return true }
  page.error_phrases.is_empty() and not page.landing.is_on_site_of(cited)
}

pub spec fn with_doubt(link: Link) -> Link {
  Link { ..link, is_marked_in_doubt: true, vouch: none }
}

// What doubt does to a link that has no new fetch. The page that raised it earns no strike.
pub spec fn has_doubted_in_hindsight(was: Link, now: Link) -> Bool {
  identical(now, Link { ..with_doubt(was), strikes: now.strikes, page_source: now.page_source })
    and if was.vouch is none {
      identical(now.strikes, was.strikes)
    } else {
      has_withdrawn(was, now)
    }
}

// Doubt begins with a wrong page that's for sale or on another site, and no fetch ends it. A link
// in doubt earns a strike from every fetch, and no other link is found to be perhaps sold.
pub spec fn tracks_doubt(cited: Address, was: Link, now: Link, fetch: Fetch) -> Bool {
  if not was.is_news(fetch) { return true }
  if was.is_in_doubt(cited) {
    return now.is_in_doubt(cited) and now.strikes.standing is not :sound
  }

  is_raised = was.approval is none
    and has_counted_wrong_page(was.strikes, now.strikes)
    and fetch.outcome is :page(page)
    and (not page.sale_phrases.is_empty() or not page.landing.is_on_site_of(cited))
  now.is_in_doubt(cited) == is_raised
    and (now.strikes.failures > 0 or now.strikes.problem() is not some(:perhaps_sold))
}

// ## Approvals

// What approving a link does to it.
pub spec fn has_approved(was: Link, now: Link) -> Bool {
  identical(now.latest, was.latest)
    and now.vouch == was.vouch
    and was.latest?.outcome is some(:page(seen))
    and now.approval is some(approval)
    and identical(approval.page, seen)
    and now.strikes.standing is :sound
}

// Whether `approve --new` may take a link: it has no version, no strike, no vouch, no doubt, and a
// page on its own site.
pub spec fn awaits_first_approval(cited: Address, link: Link) -> Bool {
  link.approval is none
    and link.strikes.standing is :sound
    and link.vouch is none
    and not link.is_in_doubt(cited)
    and link.latest?.outcome is some(:page(seen))
    and seen.landing.is_on_site_of(cited)
}

spec fn is_ordinary(page: Page) -> Bool {
  page.error_phrases.is_empty() and page.sale_phrases.is_empty() and not page.profile.is_blank()
}

// ## Vouches

spec fn kind_of(problem: Problem) -> Excuse? {
  if problem is :dead(:bad_status(401 | 403 | 429)) { return :blocked }
  if problem is :drifted(amount) and amount <= 89 { :drift } else { none }
}

// The kind of problem that's excused in a fetch, if the link has a vouch that runs to its date.
spec fn excuse_on(link: Link, fetch: Fetch) -> Excuse? {
  if link.vouch is some(vouch) and time.date(fetch.at) <= vouch.until { vouch.excuse } else { none }
}

// The least drift that earns a strike.
spec fn drift_limit(excuse: Excuse?) -> Int {
  if excuse == :drift { 90 } else { 50 }
}

// No problem goes without a strike, unless it's the kind that was vouched for, and is in time.
spec fn strikes_unless_excused(was: Link, now: Link, fetch: Fetch, context: Context) -> Bool {
  if was.is_news(fetch) and diagnose(fetch.outcome, was.approved_page(), context) is some(found) {
    (now.strikes.standing is :sound)
      == (excuse_on(was, fetch) is some(excuse) and kind_of(found) == excuse)
  }
}

// A fetch never changes a vouch, but to end it. It does that exactly when it's too late, earns a
// strike for a wrong page or condemns the link.
pub spec fn tracks_vouch(was: Link, now: Link, fetch: Fetch) -> Bool {
  if not was.is_news(fetch) { return true }
  is_kept = excuse_on(was, fetch) is not none
    and (now.strikes.standing is :sound or now.strikes.failures > 0)
    and not now.strikes.is_condemned()
  if is_kept { now.vouch == was.vouch } else { now.vouch is none }
}

// What a new vouch would excuse: the listed problem if the latest fetch found it, or with no
// strike, what the last vouch did. A page that's listed earned the latest strike if no failure has.
spec fn excuse_due(link: Link) -> Excuse? {
  some(problem) = link.strikes.problem() else return link.vouch?.excuse
  is_current = if problem.is_failed_fetch() {
    link.latest?.outcome is some(:failed(:bad_status(401 | 403 | 429)))
  } else {
    link.strikes.failures == 0
  }

  if is_current { kind_of(problem) } else { none }
}

spec fn may_vouch(cited: Address, link: Link, until: Date) -> Bool {
  not link.is_in_doubt(cited)
    and excuse_due(link) is not none
    and link.latest is some(fetch)
    and 0 <= time.days_between(time.date(fetch.at), until) <= 366
}

// A vouch, given or withdrawn, has no bearing on any of these.
spec fn keeps_history(was: Link, now: Link) -> Bool {
  identical(now.approval, was.approval)
    and identical(now.latest, was.latest)
    and now.collapse() == was.collapse()
}

// What vouching for a link does to it.
pub spec fn has_vouched(cited: Address, was: Link, now: Link, editor: Str, until: Date) -> Bool {
  may_vouch(cited, was, until)
    and keeps_history(was, now)
    and now.strikes.standing is :sound
    and now.vouch is some(vouch)
    and excuse_due(was) == vouch.excuse
    and vouch.editor == editor
    and vouch.until == until
}

// What withdrawing its vouch does to a link.
pub spec fn has_withdrawn(was: Link, now: Link) -> Bool {
  some(vouch) = was.vouch else return false
  now.vouch is none
    and keeps_history(was, now)
    and if was.strikes.standing is :sound
        and was.latest is some(fetch)
        and diagnose(fetch.outcome, was.approved_page()) is some(problem)
        and kind_of(problem) == vouch.excuse {
          now.strikes.standing == :suspect(problem)
            and now.strikes.failures + now.strikes.wrong_pages == 1
        } else {
          identical(now.strikes, was.strikes)
        }
}

// ## What Link.record relies on its context for

spec fn is_right_about_site(context: Context, cited: Address, fetch: Fetch) -> Bool {
  if fetch.outcome is :page(page) {
    context.has_left_cited_site == not page.landing.is_on_site_of(cited)
  }
}

spec fn is_right_about_doubt(context: Context, cited: Address, link: Link) -> Bool {
  context.is_in_doubt == link.is_in_doubt(cited) and (link.vouch is none or not context.is_in_doubt)
}

spec fn has_wordless_collapse(context: Context, fetch: Fetch) -> Bool {
  fetch.outcome is :page(page) and page.fingerprint is none and context.collapsed_pages is not none
}
