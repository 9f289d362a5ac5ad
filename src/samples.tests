// Sample data and helpers that the tests share.
import json { Json }
import ./address { Address }
import ./page { Page }

pub fn address_of(text: Str) -> Address { Address.read(text) else panic("not an address") }

pub fn page_of(text: Str, at: Str = "https://a.org/flood") -> Page { Page.of(address_of(at), text) }

// Days count from the start of 1970, which is in the past on any clock.
pub fn day(number: Int) -> Moment { Moment.epoch() + 24h * (number - 1) }

// A line of a crawler's file. A field that's none is left out.
pub data CrawlLine {
  url: Text,
  fetched: Text,
  status: Int? = none,
  error: Text? = none,
  redirects: List<Text>? = none,
  text: Text? = none,
}

pub CrawlLine is Json

pub fn CrawlLine.written(self) -> Text { json.encode(self) + "\n" }

// The usual line, for a fetch at the start of a day.
pub fn crawl_line(
  url: Str,
  on: Int,
  status: Int,
  text: Str = "",
  via: List<Text> = [],
  error: Str? = none,
) -> Text {
  CrawlLine { url, fetched: "{day(on)}", status, error, redirects: via, text }.written()
}

pub const flood_text = """
  Flood advice for households. Check your flood risk, sign up for flood warnings and prepare an
  emergency kit. Move valuables upstairs, and turn off gas, water and electricity before leaving.
  """

pub const edited_flood_text = """
  Flood advice for households, updated 3 May 2026. Check your flood risk, sign up for flood alerts
  and pack an emergency bag. Move valuables upstairs, and turn off gas, water and electricity.
  """

pub const casino_text = "Best online casino bonuses. Play slots, poker and roulette, and win big."

// Thirty words that any long text in the language is full of.
pub table Language | filler: Str {
  english          | "the of and to in is that it was for on are as with his they at be this from have or by one had not but what all were"
  spanish          | "de la que el en los del se las por un para con no una su al lo como más pero sus le ya este porque esta entre es son"
  french           | "de la le et les des en un du une que est pour qui dans par plus pas au sur ne se ce il sont à qu été avec aux"
  german           | "der die und in den von zu das mit sich des auf für ist im dem nicht ein eine als auch es an werden aus er hat daß sie war"
}
