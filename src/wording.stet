// Short phrases that the reports share.
import printf
import zone
import ./citations { Audience }
import ./crawl { Failure }
import ./diagnosis { Problem, replacement_drift }
import ./vouch { Vouch }

pub fn problem(found: Problem) -> Text {
  match found {
    :dead(cause) if cause.is_block() => "Blocked: {failure(cause)}, perhaps only for the crawler"
    :dead(cause) => "Dead: {failure(cause)}"
    :host_down(cause) => "Whole host down: {failure(cause)}"
    :error_page(phrase) => "Disguised error page: it says \"{phrase}\""
    :blank_page => "Disguised error page: its words are gone"
    :for_sale(phrase) => "Domain for sale: it says \"{phrase}\""
    :sold_or_moved(host) => "Sold or moved: it leads to an unfamiliar page on {host}"
    :collapsed(count, landing) => "Collapsed: {count} pages have become the one at {landing}"
    :drifted(amount) if amount >= replacement_drift =>
      "Replaced or sold: {amount}% different from the approved version"
    :drifted(amount) => "Drifted: {amount}% different from the approved version"
    :perhaps_sold => "Perhaps sold: it has been for sale or on another site"
  }
}

pub fn failure(cause: Failure) -> Text {
  match cause {
    :no_answer(reason) => "no answer ({printf.replace_control_chars(reason)})"
    :bad_status(status) => "status {status}"
    :bad_redirect => "it redirects to something that isn't a web address"
  }
}

pub fn vouch(given: Vouch) -> Text {
  label = match given.excuse {
    :blocked => "Blocked"
    :drift => "Changing"
  }

  "{label}: {printf.replace_control_chars(given.editor)} vouches until {given.until}"
}

// The names of the pages, most read first.
pub fn pages(audience: Audience) -> List<Text> {
  ranked = audience.entry_list().sorted_by(entry => -entry.value)
  ranked.map(entry => printf.replace_control_chars(entry.key))
}

pub fn first_few(names: [Text], limit: Size) -> Text {
  shown = names.first_items(limit).join(", ")
  if names.size > limit { "{shown} and {names.size - limit} more" } else { shown }
}

pub fn moment(at: Moment) -> Text { zone.format("%Y-%m-%d %H:%M UTC", at) }
