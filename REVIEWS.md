# Reviews

## 2027-01-08, of b7df434
Four bugs were found, all on the built tool. The program wasn't changed.

### What was tried
- Odd times, addresses, redirects, JSON lines and CSV, ordinary text that resembles an error page, and each limit in README.md.
- 600 random histories of 13 crawls, with approvals and vouches between them. Reading a crawl twice changed nothing, and a skipped 304 was as if it weren't there. With one line for each address, a 304 was just like fetching its page again.
- 30 runs at once, the tool piped into itself, linked folders and files, and ledgers that were cut short, empty or another program's. Nothing was lost.
- 100,000 links on one host through `cite`, `check`, `approve`, `list` and `report`, 300,000 lines for one address, and a page of 88 MB. No run took over 5 s.

### Bugs, worst first
Each begins with a new ledger that cites `https://a.example/x`. Every line has that `url`, and is `fetched` at 00:00 UTC on the day of December 2026 that's given. Each row is one `check`. The good page is `"status": 200, "text": "Free insulation for pensioners. The council scheme covers lofts, walls and boilers."`, and a timeout is `"error": "timeout"`.

**1. A sold domain is approved in bulk, if a failure followed the sale in its crawl.**

| Crawl | Lines |
|-|-|
| 1 | On the 1st, `"status": 200, "redirects": ["https://casino.example/"], "text": "casino bonus poker"`. An hour later, a timeout. |
| 2 and 3 | On the 8th and the 15th, `"status": 200, "text": "casino bonus poker"`. |

Then run `approve --new --by Ann`.
- **Right:** it's listed as "Perhaps sold" and passed over, as it is when crawl 1's lines come in two files. NOTES.md's rule 7 says that a link that a crawl finds on another site is never approved in bulk. README.md says that one only passes "if no crawl found it for sale or on another site".
- **Seen:** `Approved https://a.example/x`. The casino is the approved version, and the link is `sound`. The same happens if the first page says "Buy this domain" with no redirect, or if its file is read after the timeout's.
- NOTES.md also says that a crawl's latest fetch counts, and rule 14 keeps the old answers for crawls with no 304. Neither can hold here along with rule 7.

**2. Two timeouts with an accepted 304 between them condemn a good link, if its page moved after the 304.** Check the good page on the 1st, and approve it. Then:

| Crawl | Lines |
|-|-|
| 2 | On the 2nd, a timeout. |
| 3 | On the 3rd, `"status": 304`. On the 4th, the good page with `"redirects": ["/x/"]`. On the 5th, a timeout. |

- **Right:** `suspect`, by the ticket's first "must hold" and NOTES.md's rule 12. The 304 ended where the last page before it did. The link is `suspect` if the line of the 4th is left out, or if crawl 3 comes in three files.
- **Seen:** `condemned`, and listed as "Dead: no answer (timeout)", with no warning and exit code 0.

**3. A 304 clears nothing if a disguised error page or a wrong page follows it in its crawl.** Check the good page on the 1st, and approve it. Then:

| Crawl | Lines |
|-|-|
| 2 | On the 2nd, a timeout. |
| 3 | On the 3rd, `"status": 304`. On the 4th, `"status": 200, "text": "Down for maintenance"`. |

- **Right:** `suspect`, as it is when crawl 3 comes in two files, or ends with a timeout. The ticket has a 304 clear a good link's strikes. NOTES.md says that it still does when a failure follows in the same crawl, and README.md counts this page as a failure.
- **Seen:** `condemned`, as "Disguised error page", on one failed fetch since the link was sound. A page with no words does the same. And after two timeouts, a crawl with a 304 and then one wrong page leaves the link `condemned`, where two files leave it `suspect`.

**4. A working link is condemned for a redirect that a browser follows.** Check the good page on the 1st, and approve it. On the 2nd and the 3rd, in two crawls, give the good page with `"redirects": ["https:///a.example/x/"]`.
- **Right:** `sound`, at `https://a.example/x/`. NOTES.md says that a redirect is read as a browser would read it, and the URL Standard passes over extra or missing slashes there.
- **Seen:** `condemned`, as "Dead: it redirects to something that isn't a web address". `approve --force` and `vouch` both refuse it. `///b.example/`, `https:/y` and `http:/a.example/y` are taken for failures too.

### For the owner to decide
Each was seen. Most are deliberate, or are limits in README.md, but could hurt a reader or an editor.

**A bad link can pass as good**
- If the line that brought a changed page is lost or cut short, later 304s stand for the page before it. A domain that said "buy this domain" in that line stayed `sound`, with only the one warning about a bad line.
- `approve --new` takes a first page that says only "Not Found", "Seite nicht gefunden" or "Just a moment... Enable JavaScript and cookies to continue". It takes one that became a casino or lost all its words since its first fetch, and a subdomain that now redirects to its hosting company's home page. It also takes a casino whose earlier move an older ledger has forgotten.
- A 403 that comes after a redirect to another site is just "Blocked". A vouch excuses it, and `show` doesn't mention the redirect.
- An approved link that was condemned as for sale, and then gives two 403s, is listed as only "Blocked". Nothing tells the editor of the sale, and `vouch` takes it.
- "Page not found" under menus that fill the profile stays `sound`. So do a changed phone number, a copy of the page on another site with casino words added, and a PDF that now redirects to a wordless home page.
- Four weeks of timeouts in one file are one strike.
- A crawler that respells a non-ASCII host as `xn--` leaves a dead link `sound`. Only the summary's counts show it.

**A good link can be listed**
- Two timeouts condemn it if a good page in full comes between them, in the second one's crawl, though a 304 there would spare it. They also do if a 304 between them is read late, or is in the second one's crawl and ends at another address than the last page. Neither 304 gets a warning.
- Two timeouts a second apart condemn it, if they're in two files.
- If its redirect has a new session id each time, every 304 is skipped, so it stays condemned after two timeouts until it's fetched in full. 304s are also skipped if an older ledger has lost its page.
- A link shortener is "Whole host down" when it's only the targets that give 503.
- A blocked link that's in doubt can be neither approved nor vouched for.

## 2027-01-08, second review, of 4ccf8d2
Seven more bugs were found, all on the built tool. The program wasn't changed, so the four above are still open.

### What was tried
This review looked where the first didn't: several links together, other languages, and what's saved.
- Collapses and outages across partial crawls, links that are cited again or no longer, non-ASCII hosts, and pages in five other languages.
- 500 random histories of five links, with collapses, outages, ties, late crawls, approvals and vouches. With no 304, each answer was that of the build at 6db03b2, even when this build took over its ledger partway. With 304s, reading a crawl twice changed nothing.
- Over 100,000 random redirect chains and addresses, and times from year 0 to nanoseconds. None damaged the ledger or made a second reading count, and a 304 by the same redirects always found its page.
- A save that fails, and warnings sent to a closed pipe or a full disk. The exit code told truly whether the crawl was saved.
- Pages of millions of words or 600,000 accents, and 5,000 redirects, each in under 2 s. 100,000 links with full profiles took at most 11 s a run, 1.9 GB of memory and a ledger of 245 MB.

### Bugs, worst first
The ledger, the dates, the good page and a timeout are as in the first review, unless other addresses are given. A page has `"status": 200`.

**1. A sold domain stays sound if both pages are in Spanish.** Check the first text on the 1st, and approve it. On the 2nd and the 3rd, in two crawls, give the second with `"redirects": ["https://casino.example/"]`.

> El programa de ayudas del ayuntamiento cubre el aislamiento de las viviendas de los pensionistas. La solicitud se presenta en la oficina de la ciudad o en la sede de la red, y el plazo es de un mes.

> El casino de moda te ofrece el mejor bono de bienvenida de la red. La ruleta y el póquer se juegan en la sala de los campeones o en la mesa de las estrellas, y el premio es de un millón.

- **Right:** `condemned`, as "Sold or moved", as it is when both are put into English. A page on council grants has become a casino on another site, which SPEC.md says is caught. README.md says that only common English words are left out of a profile, but its limits don't warn that this can hide a sale.
- **Seen:** `sound`, with 44% drift and "Nothing to repair". It's `sound` without the redirect too.
- That pair was written to be short, and long pages fail without any such help. Texts of 1,500 words from the messages of eight unrelated programs make 28 pairs. Of those, 7 stayed `sound` in Spanish, 6 in French, 3 in German and none in English, where the least drift was 81%. At 500 words, and for two ordinary pairs of under 200, all were caught.

**2. One timeout lets the rest of a known collapse be approved in bulk.** Cite `https://t.example/a`, `/b` and `/c`. The home page is `"redirects": ["/"], "text": "Welcome to our home page"`.

| Crawl | Lines |
|-|-|
| 1 | On the 1st, the home page for `/a` and `/b`. |
| 2 | On the 2nd, the home page for `/c`. |
| 3 | On the 3rd, a timeout for `/c`. |

Then run `approve --new --by Ann`.
- **Right:** "Nothing new to approve", as it is before crawl 3. NOTES.md says that `approve --new` passes over a link that was fetched before the rest of its collapse was seen, and that `/c` stays collapsed through failed fetches.
- **Seen:** `/a` and `/b` are approved, with the home page as their version. In later crawls that bring the home page for all three, they're `sound`, while `/c` is listed as "Collapsed: 3 pages have become the one at https://t.example/".

**3. A parked domain with a non-ASCII name is approved in bulk.** Cite `https://münchen.example/x`, check `"text": "münchen.example is for sale."` with that `url`, and run `approve --new --by Ann`.
- **Right:** "Domain for sale", and passed over, as `munchen.example` is. NOTES.md says that "NAME is for sale" marks a parked domain if NAME is the cited domain. The two are spelled alike here, so this isn't README.md's limit on `xn--`.
- **Seen:** `Approved https://m%c3%bcnchen.example/x`, and the link is `sound` from then on.

**4. A dead link is never listed if its host's case differs in a non-ASCII letter.** Cite `https://Österreich.example/x`. On the 1st and the 2nd, in two crawls, give `"status": 404` for `https://österreich.example/x`.
- **Right:** `condemned`. NOTES.md says that addresses match whatever the case of the host.
- **Seen:** `unfetched`, with "1 never cited, 1 cited but missing" and exit code 0. `show` says that the second spelling has never been cited.

**5. A good page is condemned for a phrase that spans two sentences.** With no approved version, check the good page on the 1st and the 2nd, in two crawls, with ` Print this page. Not found what you need? Call us.` added to its text.
- **Right:** `unapproved`. It's an ordinary footer, and the page doesn't say "page not found".
- **Seen:** `condemned`, as `Disguised error page: it says "page not found"`. `approve` refuses it without `--force`.

**6. Two more redirects aren't read as a browser reads them.** NOTES.md says that they are. Both are rare, and go with the first review's bug 4.
- Check `"redirects": ["\u0001https://casino.example/"], "text": "casino bonus poker"`, and run `approve --new --by Ann`. **Right:** "Sold or moved", since the URL Standard drops leading control characters. **Seen:** it's taken for a path on a.example, and approved.
- Approve the good page, and then check it twice with `"redirects": ["2026-12-01T10:00"]`. **Right:** `sound`, since a scheme can't begin with a digit, so that's a relative path. **Seen:** `condemned`, as "Dead: it redirects to something that isn't a web address".

**7. A host that has answered is named as down again, on one timeout.** Cite the three links of bug 2. All three time out on the 1st. On the 2nd a crawl has only the good page for `/a`, and on the 3rd only a timeout for `/a`.
- **Right:** no host is named. NOTES.md says that it's named until one of its links answers, and no crawl has found it down since.
- **Seen:** "Down for one crawl so far: t.example." goes after crawl 2, and is back after crawl 3.

### For the owner to decide
Each was seen, and may be deliberate.

**A bad link can pass as good**
- If a condemned link is cited again with `https` for `http`, it's a new link with no history. One that was listed as "Replaced or sold" left the list, and `approve --new` took its casino.
- `approve` takes the latest fetch, even if a crawl has come since the editor ran `show`. It took a casino on another site that way, and printed only "Approved" and the cited address.

**A good link can be listed, or listed wrongly**
- Links that are no longer cited still count toward a collapse. An unapproved guide that was cited at `/2024/guide`, then `/2025/guide` and then `/2026/guide`, with one text, was condemned as "Collapsed: 3 pages", though it was the only link.
- Drift counts repeats, which README.md doesn't say. The approved text three times over is condemned as "Drifted: 50%", and `show` gives no word as lost or gained.
- "Whole host down" stays listed after one of the host's links answers, until the others are fetched. One that times out in a crawl by itself becomes a separate "Dead" repair, and the host loses its readers.
- Status 999, which some sites give to crawlers, is "Dead" and not "Blocked", so nobody can vouch for it.
