// Sample data and helpers that the tests share.
import ./address { Address }
import ./page { Page }

pub fn address_of(text: Str) -> Address { Address.read(text) else panic("not an address") }

pub fn page_of(text: Str, at: Str = "https://a.org/flood") -> Page { Page.of(address_of(at), text) }

// Days count from the start of 1970, which is in the past on any clock.
pub fn day(number: Int) -> Moment { Moment.epoch() + 24h * (number - 1) }

pub const flood_text = """
  Flood advice for households. Check your flood risk, sign up for flood warnings and prepare an
  emergency kit. Move valuables upstairs, and turn off gas, water and electricity before leaving.
  """

pub const edited_flood_text = """
  Flood advice for households, updated 3 May 2026. Check your flood risk, sign up for flood alerts
  and pack an emergency bag. Move valuables upstairs, and turn off gas, water and electricity.
  """

pub const casino_text = "Best online casino bonuses. Play slots, poker and roulette, and win big."
