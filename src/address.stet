// Web addresses, in one spelling, so that a citation and a crawl agree on which link they mean.
import url

pub type Address {
  is_secure: Bool,
  pub readonly host: Text,
  port: Int?,  // None for the scheme's usual port.
  path: Text,
  query: Text?,
}

// The characters that a browser sends as they are.
const unescaped = ascii_set_where(c => c is '!'..='~' and c is not '"' | '<' | '>' | '\\' | '`')

pub Address is Shown {
  fn text(self) -> Text {
    scheme = if @is_secure { "https" } else { "http" }
    query = if @query is some(query) { "?{query}" } else { "" }
    "{scheme}://{@host}{@port_suffix()}{@path}{query}"
  }
}

pub Address is FromText {
  misfit = "must be an http or https address"

  // Reads an http or https address. A fragment is dropped, since no server sees it.
  fn read(text: Str) -> Address? {
    escaped = text.trim().percent_encode(unescaped)
    parts = try Url.raw_parts(escaped)
    is_secure = match (try parts.scheme).lower_ascii() {
      "https" => true
      "http" => false
      else => return none
    }

    host = (try parts.host).trim_end_chars(".").lower_ascii()
    if host.is_empty() { return none }

    usual_port = if is_secure { 443 } else { 80 }
    Address {
      is_secure,
      host,
      port: if parts.port == usual_port { none } else { parts.port },
      path: if parts.path.is_empty() { "/" } else { url.remove_dot_segments(parts.path) },
      query: parts.query,
    }
  }
}

// Where a redirect from this address leads. Its location may be relative.
pub fn Address.follow(self, location: Str) -> Address? {
  escaped = as_a_browser_reads(location).percent_encode(unescaped)
  Address.read(try url.resolve_as_written(@text(), escaped))
}

// A browser passes over tabs and line breaks, and takes a backslash before the query for a slash.
fn as_a_browser_reads(location: Str) -> Text {
  joined = location.trim().split_in(ascii_set("\t\r\n")).join("")
  query_at = joined.find_or_end('?')
  joined[..query_at].replace(`\`, "/") + joined[query_at..]
}

// The host, as people think of it.
pub fn Address.site(self) -> Str { @host.trim_prefix("www.") }

// The name that the site's owner registered, without subdomains. There's no list of registries to
// go by, so a short label under a country's code is taken for one, as in co.uk or gov.au.
pub fn Address.domain(self) -> Text {
  labels = @site().split('.').list()
  has_registry = labels is [.., second, top] and second.size <= 3 and top.size == 2
  labels.last_items(if has_registry { 3 } else { 2 }).join(".")
}

pub fn Address.is_home_page(self) -> Bool { @path == "/" }

// Whether the hosts are the same, or one is a subdomain of the other.
pub fn Address.is_on_site_of(self, other: Address) -> Bool {
  claim never panics
  claim if @host == other.host { result }

  is_within(@site(), other.site()) or is_within(other.site(), @site())
}

fn is_within(site: Str, parent: Str) -> Bool {
  site == parent or (site.strip_suffix(parent) is some(labels) and labels.ends_with("."))
}

// A key that the usual aliases of one page share: with or without https, www, a final slash or
// campaign parameters.
pub fn Address.place(self) -> Text {
  parameters = (@query else "").split('&').filter(parameter => not parameter.starts_with("utm_"))
  "{@site()}{@port_suffix()}{@path.trim_suffix("/")}?{parameters.join("&")}"
}

fn Address.port_suffix(self) -> Text {
  if @port is some(number) { ":{number}" } else { "" }
}
