// Three links that have no approved version, for the tests of doubt and of collapses.
import server/scenarios { write_file }
import ../main { output_of }
import ../samples { casino_text, crawl_line }

pub table Content | status: Int | body: Str {
  ordinary        | 200         | casino_text
  wordless        | 200         | ""
  sale            | 200         | "Buy this domain"
  sale_and_error  | 200         | "Page not found. Buy this domain"
  error_page      | 200         | "Page not found"
  gone            | 404         | "Buy this domain"
}

// What a crawl finds at each of three links that have no approved version.
pub data NewLinksCrawl { content: Content, is_elsewhere: Bool, is_collapsed: Bool }

const new_paths: List<Text> = ["flood", "kit", "maps"]

pub fn cite_new_links() {
  rows = new_paths.map(path => "/floods,https://a.org/{path},9\n")
  write_file("new.csv", "page,url,readers\n{rows.join("")}")
  _ = output_of("cite new.csv")
}

pub fn NewLinksCrawl.host(self) -> Str {
  if @is_elsewhere { "win.bet" } else { "www.a.org" }
}

pub fn NewLinksCrawl.crawl(self, on: Int, is_304: Bool = false) -> Text {
  lines = new_paths.map(path => {
    name = if @is_collapsed { "home" } else { path }
    text = if @content is :wordless { "" } else { "{@content.body} {name}" }
    status = if is_304 { 304 } else { @content.status }
    crawl_line("https://a.org/{path}", on, status, text, ["https://{@host()}/{name}"])
  })

  lines.join("")
}
