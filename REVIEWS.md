# Reviews

## 2027-01-08, of b7df434
Four bugs were found, all on the built tool. The program wasn't changed.

### What was tried
- Odd times, addresses, redirects, JSON lines and CSV, ordinary text that resembles an error page, and each limit in README.md.
- 600 random histories of 13 crawls, with approvals and vouches between them. Reading a crawl twice changed nothing, and a skipped 304 was as if it weren't there. With one line for each address, a 304 was just like fetching its page again.
- 30 runs at once, the tool piped into itself, linked folders and files, and ledgers that were cut short, empty or another program's. Nothing was lost.
- 100,000 links on one host through `cite`, `check`, `approve`, `list` and `report`, 300,000 lines for one address, and a page of 88 MB. No run took over 5 s.

### Bugs, worst first
Each begins with a new ledger that cites `https://a.example/x`. Every line has that `url`, and is `fetched` at 00:00 UTC on the day of December 2026 that's given. Each row is one `check`. The good page is `"status": 200, "text": "Free insulation for pensioners. The council scheme covers lofts, walls and boilers."`, and a timeout is `"error": "timeout"`.

**1. A sold domain is approved in bulk, if a failure followed the sale in its crawl.**

| Crawl | Lines |
|-|-|
| 1 | On the 1st, `"status": 200, "redirects": ["https://casino.example/"], "text": "casino bonus poker"`. An hour later, a timeout. |
| 2 and 3 | On the 8th and the 15th, `"status": 200, "text": "casino bonus poker"`. |

Then run `approve --new --by Ann`.
- **Right:** it's listed as "Perhaps sold" and passed over, as it is when crawl 1's lines come in two files. NOTES.md's rule 7 says that a link that a crawl finds on another site is never approved in bulk. README.md says that one only passes "if no crawl found it for sale or on another site".
- **Seen:** `Approved https://a.example/x`. The casino is the approved version, and the link is `sound`. The same happens if the first page says "Buy this domain" with no redirect, or if its file is read after the timeout's.
- NOTES.md also says that a crawl's latest fetch counts, and rule 14 keeps the old answers for crawls with no 304. Neither can hold here along with rule 7.

**2. Two timeouts with an accepted 304 between them condemn a good link, if its page moved after the 304.** Check the good page on the 1st, and approve it. Then:

| Crawl | Lines |
|-|-|
| 2 | On the 2nd, a timeout. |
| 3 | On the 3rd, `"status": 304`. On the 4th, the good page with `"redirects": ["/x/"]`. On the 5th, a timeout. |

- **Right:** `suspect`, by the ticket's first "must hold" and NOTES.md's rule 12. The 304 ended where the last page before it did. The link is `suspect` if the line of the 4th is left out, or if crawl 3 comes in three files.
- **Seen:** `condemned`, and listed as "Dead: no answer (timeout)", with no warning and exit code 0.

**3. A 304 clears nothing if a disguised error page or a wrong page follows it in its crawl.** Check the good page on the 1st, and approve it. Then:

| Crawl | Lines |
|-|-|
| 2 | On the 2nd, a timeout. |
| 3 | On the 3rd, `"status": 304`. On the 4th, `"status": 200, "text": "Down for maintenance"`. |

- **Right:** `suspect`, as it is when crawl 3 comes in two files, or ends with a timeout. The ticket has a 304 clear a good link's strikes. NOTES.md says that it still does when a failure follows in the same crawl, and README.md counts this page as a failure.
- **Seen:** `condemned`, as "Disguised error page", on one failed fetch since the link was sound. A page with no words does the same. And after two timeouts, a crawl with a 304 and then one wrong page leaves the link `condemned`, where two files leave it `suspect`.

**4. A working link is condemned for a redirect that a browser follows.** Check the good page on the 1st, and approve it. On the 2nd and the 3rd, in two crawls, give the good page with `"redirects": ["https:///a.example/x/"]`.
- **Right:** `sound`, at `https://a.example/x/`. NOTES.md says that a redirect is read as a browser would read it, and the URL Standard passes over extra or missing slashes there.
- **Seen:** `condemned`, as "Dead: it redirects to something that isn't a web address". `approve --force` and `vouch` both refuse it. `///b.example/`, `https:/y` and `http:/a.example/y` are taken for failures too.

### For the owner to decide
Each was seen. Most are deliberate, or are limits in README.md, but could hurt a reader or an editor.

**A bad link can pass as good**
- If the line that brought a changed page is lost or cut short, later 304s stand for the page before it. A domain that said "buy this domain" in that line stayed `sound`, with only the one warning about a bad line.
- `approve --new` takes a first page that says only "Not Found", "Seite nicht gefunden" or "Just a moment... Enable JavaScript and cookies to continue". It takes one that became a casino or lost all its words since its first fetch, and a subdomain that now redirects to its hosting company's home page. It also takes a casino whose earlier move an older ledger has forgotten.
- A 403 that comes after a redirect to another site is just "Blocked". A vouch excuses it, and `show` doesn't mention the redirect.
- An approved link that was condemned as for sale, and then gives two 403s, is listed as only "Blocked". Nothing tells the editor of the sale, and `vouch` takes it.
- "Page not found" under menus that fill the profile stays `sound`. So do a changed phone number, a copy of the page on another site with casino words added, and a PDF that now redirects to a wordless home page.
- Four weeks of timeouts in one file are one strike.
- A crawler that respells a non-ASCII host as `xn--` leaves a dead link `sound`. Only the summary's counts show it.

**A good link can be listed**
- Two timeouts condemn it if a good page in full comes between them, in the second one's crawl, though a 304 there would spare it. They also do if a 304 between them is read late, or is in the second one's crawl and ends at another address than the last page. Neither 304 gets a warning.
- Two timeouts a second apart condemn it, if they're in two files.
- If its redirect has a new session id each time, every 304 is skipped, so it stays condemned after two timeouts until it's fetched in full. 304s are also skipped if an older ledger has lost its page.
- A link shortener is "Whole host down" when it's only the targets that give 503.
- A blocked link that's in doubt can be neither approved nor vouched for.
