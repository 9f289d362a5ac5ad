// linkrot's commands. README.md describes them.
import cli
import io
import system
import time { Date }
import ./address { Address }
import ./citations
import ./crawl { Reading }
import ./details
import ./ledger {
  Ledger, adds_no_vouch, approves_only, is_crawl_fair, is_fair, keeps_approvals, keeps_doubts,
  keeps_links, ledger_follows_crawl, vouches_only, withdraws_only,
}
import ./link { State, has_approved }
import ./report
import ./storage
import ./unchanged

// Only the approve command saves a ledger whose approved versions differ from those that it loaded.
claim before storage.save(_, now) {
  (any cli.read<Options>(_, _, _, _, _) returned options { options.command is :approve(_) })
    or (last storage.load returned was and keeps_approvals(was, now))
}

// `approve` replaces the versions that the editor names and no others, so `--new` replaces none.
// It only gives a first version to a link that's on its own site.
claim before storage.save(_, now) {
  every cli.read<Options>(_, _, _, _, _) returned options {
    if options.command is :approve(request) {
      last storage.load returned was and approves_only(was, now, request.urls)
    }
  }
}

// `cite` changes no link, `check` saves just what one crawl does, `vouch` and `unvouch` change just
// the links that are named, and the commands that only print save nothing.
claim before storage.save(_, now) {
  last storage.load returned was and any cli.read<Options>(_, _, _, _, _) returned options {
    match options.command {
      :cite(_) => keeps_links(was, now)
      :check(_, _) =>
        last Ledger.record(_, settled) returned _ and ledger_follows_crawl(was, now, settled)
      :approve(_) => identical(now.cited, was.cited)
      :vouch(urls, terms) => vouches_only(was, now, urls, terms.editor, terms.until)
      :unvouch(urls) => withdraws_only(was, now, urls)
      :report(_) | :list(_) | :show(_) => false
    }
  }
}

// That crawl is the one that was read, with its 304s settled by the ledger that was loaded.
claim before Ledger.record(_, settled) {
  last read_crawl returned input
    and last storage.load returned was
    and identical(settled, unchanged.settle(input.0, was.links).0)
}

// No run puts a link on the repair list, or takes one off, without cause.
claim before storage.save(_, now) {
  last storage.load returned was and any cli.read<Options>(_, _, _, _, _) returned options {
    match options.command {
      :approve(request) => is_fair(was, now, request.urls)
      :vouch(urls, _) => is_fair(was, now, urls)
      :check(_, _) => last Ledger.record(_, settled) returned _ and is_crawl_fair(was, now, settled)
      else => is_fair(was, now, [])
    }
  }
}

// No run clears or approves a link that's in doubt, unless the editor approves it by its address.
claim before storage.save(_, now) {
  last storage.load returned was and any cli.read<Options>(_, _, _, _, _) returned options {
    if options.command is :approve(request) {
      keeps_doubts(was, now, request.urls)
    } else {
      keeps_doubts(was, now, [])
    }
  }
}

// Only the vouch command begins or lengthens a vouch.
claim before storage.save(_, now) {
  (any cli.read<Options>(_, _, _, _, _) returned options { options.command is :vouch(_, _) })
    or (last storage.load returned was and adds_no_vouch(was, now))
}

// A run saves at most once, so these rules hold of the whole run.
claim before storage.save(_, _) { not storage.save called }

claim never uses files except [files.read, io.lock, storage.create, storage.save]

// Compares crawls of outside links with the versions that editors approved.
data Options {
  data: cli.File?,  // the folder that holds the ledger (default: linkrot-data)
  command: Command,
}

type Command =
  | cite(citations: cli.File)             // set the links to watch, from a CSV file
  | check(crawl: cli.FileOrDash, Length)  // record a crawl, and print the repair list
  | report(Length)                        // print the repair list
  | list(Listing)                         // list the links in one state
  | show(url: Address)                    // compare a link's latest fetch with its approved version
  | approve(Approve)                      // approve pages as they were last fetched
  | vouch(urls: Urls, Terms)              // set aside links that are blocked or keep changing
  | unvouch(urls: Urls)                   // withdraw the vouches for links

data Length {
  top: Size = 20,  // how many repairs to list
}

Length is cli.Cli { top as "--top N" }

data Listing {
  state: State,  // condemned, suspect, unfetched, unapproved, vouched or sound
}

Listing is cli.Cli { state as "STATE" }

data Approve {
  urls: List<Address>,
  editor: Editor,  // who is approving
  new: Bool,       // approve every sound link that has no approved version yet
  force: Bool,     // approve even what looks like an error page or a parked domain
} where new == urls.is_empty(), "name some addresses or give --new, but not both"

data Terms {
  editor: Editor,  // who is vouching
  until: Date,     // the last day, in UTC, whose fetches are excused
}

type Urls = List<Address> where it.size > 0
type Editor = Text where not it.is_blank(), "can't be blank"

Approve is cli.Cli { urls as "URL", editor as "--by NAME" }
Terms is cli.Cli { editor as "--by NAME", until as "--until YYYY-MM-DD" }
Options is cli.Cli { data as "--data FOLDER", command as "COMMAND" }

// A command that can't be carried out. It has changed nothing.
data Refused { message: Text }

table Ending    | code: u8 {
  done          | 0
  skipped_lines | 1
  failed        | 2
}

fn main() -> u8 {
  options = cli.read<Options>("linkrot") catch e { return cli.report(e) }
  folder: Path = if options.data is some(named) { named.path() } else { "linkrot-data" }
  ending = run(folder, options.command) catch e {
    warn(match e {
      Refused(refused) => refused.message
      io.Error(error) => "{error.unquoted()}"
      storage.Error(:no_ledger) => "there's no ledger: start with `linkrot cite`, or check --data"
      storage.Error(:damaged(reason)) => "the ledger can't be read: {reason}"
    })

    Ending.failed
  }

  ending.code
}

fn run(folder: Path, command: Command) -> Ending {
  claim if succeeds and command is not :report(_) | :list(_) | :show(_) { storage.save returned _ }

  // `report` prints the repair list of the ledger that it loaded, and `check` of the one it saved.
  claim if succeeds and command is :report(length) {
    last storage.load returned loaded
      and io.printed() == "{report.repair_list(loaded, length.top)}\n".bytes
  }

  claim if succeeds and command is :check(_, length) {
    last storage.save(_, saved) returned _
      and io.printed() is some(output)
      and output.ends_with("\n\n{report.repair_list(saved, length.top)}\n")
  }

  match command {
    :cite(file) => cite(folder, file)
    :check(file, length) => check_crawl(folder, file, length.top)
    :report(length) => finish(report.repair_list(storage.load(folder), length.top))
    :list(listing) => finish(details.list(storage.load(folder), listing.state))
    :show(address) => show(folder, address)
    :approve(request) => approve(folder, request)
    :vouch(urls, terms) => vouch(folder, urls, terms)
    :unvouch(urls) => unvouch(folder, urls)
  }
}

fn cite(folder: Path, file: cli.File) -> Ending {
  list = citations.parse(io.read_text(file.path())) catch citations.BadCitations(bad) {
    fail Refused { message: "{file.text()}: {bad.reason}" }
  }

  for line in list.skipped_lines { warn("skipped line {line}: not an http or https address") }
  storage.create(folder)
  _ = storage.update(folder, (edit ledger) => ledger.cite(list.audiences))
  Console.print("Watching {list.audiences.size.with_noun("link", "links")}.")
  if list.skipped_lines.is_empty() { :done } else { :skipped_lines }
}

fn check_crawl(folder: Path, file: cli.FileOrDash, top: Size) -> Ending {
  var (reading, ending) = read_crawl(file)
  (saved, (crawl, skipped, recorded)) = storage.update(folder, (edit ledger) => {
    // Without `replace`, the whole crawl would be copied.
    (settled, skips) = unchanged.settle(replace(edit reading, Reading {}), ledger.links)
    count = ledger.record(settled)
    (settled, skips, count)
  })

  for line in skipped {
    warn(
      "skipped line {line.line_number}: status 304 for {line.address}, but {line.gap.message}, so fetch it in full"
    )
  }

  summary = report.crawl_summary(saved, crawl, recorded)
  Console.print("{summary}\n\n{report.repair_list(saved, top)}")
  if skipped.is_empty() { ending } else { :skipped_lines }
}

fn read_crawl(file: cli.FileOrDash) -> (Reading, Ending) {
  var reading = Reading {}, line_number = 0, ending = Ending.done
  io.reader_or_stdin(file.path()).each_line(line => {
    line_number += 1
    reading.add_line(line_number, line, Clock.now()) catch bad {
      warn("skipped line {line_number}: {bad.reason}")
      ending = :skipped_lines
    }
  })

  (reading, ending)
}

fn show(folder: Path, address: Address) -> Ending {
  text = details.show(storage.load(folder), address)
    else fail Refused { message: "{address} has never been cited" }
  finish(text)
}

// If any address is refused, none is approved.
fn approve(folder: Path, request: Approve) -> Ending {
  now = Clock.now()
  (_, approved) = storage.update(folder, (edit ledger) => {
    addresses = if request.new { ledger.approvable_in_bulk() } else { request.urls }
    spec was = ledger
    for done, address in addresses {
      invariant every other, link in was.links {
        ledger.links.get(other) is some(kept)
          and if addresses[..done].has(other) {
            has_approved(link, kept)
          } else {
            identical(kept, link)
          }
      }

      ledger.approve(address, request.editor, now, request.force) catch refusal {
        fail Refused { message: "can't approve {address}: {refusal.message}" }
      }
    }

    addresses
  })

  if approved.is_empty() { return finish("Nothing new to approve.") }
  finish(approved.map(address => "Approved {address}").join("\n"))
}

// If any address is refused, none is vouched for.
fn vouch(folder: Path, addresses: [Address], terms: Terms) -> Ending {
  _ = storage.update(folder, (edit ledger) => {
    spec was = ledger
    for done, address in addresses {
      invariant vouches_only(was, ledger, addresses[..done], terms.editor, terms.until)

      ledger.vouch_for(address, terms.editor, terms.until) catch refusal {
        fail Refused { message: "can't vouch for {address}: {refusal.message}" }
      }
    }
  })

  finish(addresses.map(address => "Vouched for {address} until {terms.until}").join("\n"))
}

// If any address is refused, no vouch is withdrawn. One that's named twice isn't refused for that.
fn unvouch(folder: Path, named: [Address]) -> Ending {
  addresses = Set.of(named).keys()
  _ = storage.update(folder, (edit ledger) => {
    spec was = ledger
    for done, address in addresses {
      invariant withdraws_only(was, ledger, addresses[..done])

      ledger.unvouch(address) catch refusal {
        fail Refused { message: "can't withdraw a vouch for {address}: {refusal.message}" }
      }
    }
  })

  finish(addresses.map(address => "Withdrew the vouch for {address}").join("\n"))
}

fn finish(output: Str) -> Ending {
  Console.print(output)
  :done
}

fn warn(message: Str) { Log.line("linkrot: {system.unquoted_line(message)}") }
