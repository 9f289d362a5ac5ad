// What an editor reads before repairing or approving a link.
import time
import unicode
import ./address { Address }
import ./citations { readership }
import ./ledger { Ledger }
import ./link { Link, State }
import ./page { Page }
import ./profile { drift }
import ./wording

const words_shown = 8

// A table of the cited links in one state, most read first.
pub fn list(ledger: Ledger, state: State) -> Text {
  var links =
    ledger.cited_in_state(state).map(address => (readership(ledger.cited[address]), copy address))
  if links.is_empty() { return "No link is {state.name}." }
  links.sort_by(((readers, _)) => -readers)

  var rows = List<List<Text>>()
  for (readers, address) in links {
    var row: List<Text> = [readers.text().with_commas(), address.text()]
    link = ledger.links[address]
    if link.strikes.problem() is some(problem) {
      row.push(wording.problem(problem))
    } else if link.vouch is some(vouch) {
      row.push(wording.vouch(vouch))
    }

    rows.push(row)
  }

  unicode.format_table(rows, [:right]).trim_end()
}

// Returns none for a link that has never been cited.
pub fn show(ledger: Ledger, address: Address) -> Text? {
  link = try ledger.links.get(address)
  var rows: List<List<Text>> = [["Link", address.text()], ["State", link.state().name]]
  if link.strikes.problem() is some(problem) { rows.push(["Problem", wording.problem(problem)]) }
  if link.strikes.since is some(since) { rows.push(["First strike", wording.moment(since)]) }
  rows.append(version_rows(link))
  if link.vouch is some(vouch) { rows.push(["Vouched", wording.vouch(vouch)]) }

  pages = ledger.cited.get(address).map(audience => wording.pages(audience).join(", "))
  rows.push(["Cited on", pages else "no page any more"])
  unicode.format_table(rows, []).trim_end()
}

fn version_rows(link: Link) -> List<List<Text>> {
  var rows = List<List<Text>>()
  if link.approval is some(approval) {
    rows.push([
      "Approved",
      "{time.date(approval.at)} by {approval.editor}, at {approval.page.landing}",
    ])
  }

  latest = link.latest else return rows
  fetched = wording.moment(latest.at)
  match latest.outcome {
    :failed(cause) => rows.push(["Last fetched", "{fetched}, {wording.failure(cause)}"])
    :page(page) => {
      rows.push(["Last fetched", "{fetched}, at {page.landing}"])
      rows.push(word_row("Main words", page.profile.main_words()))
      if link.approved_page() is some(approved) { rows.append(change_rows(approved, page)) }
    }
  }

  rows
}

fn change_rows(approved: Page, page: Page) -> List<List<Text>> {
  [
    ["Drift", "{drift(approved.profile, page.profile)}%"],
    word_row("Words lost", approved.profile.words_not_in(page.profile)),
    word_row("Words gained", page.profile.words_not_in(approved.profile)),
  ]
}

fn word_row(label: Str, words: [Text]) -> List<Text> {
  [label, if words.is_empty() { "(none)" } else { wording.first_few(words, words_shown) }]
}
