// Sample data and helpers that the tests share.
import ./address { Address }

pub fn address_of(text: Str) -> Address { Address.read(text) else panic("not an address") }
