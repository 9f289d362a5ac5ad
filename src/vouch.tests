test "only statuses 401, 403 and 429 count as blocked" {
  for status in 100..=999 {
    expect (excuse_for(:dead(:bad_status(status))) == :blocked) == [401, 403, 429].has(status)
  }
}

expect excuse_for(:drifted(50)) == :drift
expect excuse_for(:drifted(89)) == :drift
expect excuse_for(:drifted(90)) is none
expect excuse_for(:dead(:no_answer("status 403"))) is none

fn date_of(text: Str) -> Date { Date.parse(text) else panic("not a date") }
fn moment_of(text: Str) -> Moment { time.parse(text) else panic("not a time") }

test "a vouch runs for 0 to 366 days from the UTC day of the latest fetch" {
  fetched = moment_of(
    each(
      "2026-11-16T00:00:00Z",
      "2026-11-16T23:59:59.999999Z",
      "2026-11-17T01:00:00+02:00",
      "2026-11-15T23:00:00-02:00",
    )
  )
  expect not is_allowed_date(date_of(each("0000-01-01", "2026-11-15")), fetched)
  expect is_allowed_date(date_of("2026-11-16"), fetched)
  expect is_allowed_date(date_of("2027-11-17"), fetched)
  expect not is_allowed_date(date_of(each("2027-11-18", "9999-12-31")), fetched)
}

test "a vouch lasts to the end of its day in UTC" {
  vouch = Vouch { excuse: :blocked, editor: "Ann", until: date_of("2026-11-30") }
  last = moment_of(each("2026-11-30T23:59:59.999999Z", "2026-12-01T00:59:59+01:00"))
  next = moment_of(each("2026-12-01T00:00:00Z", "2026-11-30T19:00:00-05:00"))
  expect not vouch.has_expired(last) and vouch.has_expired(next)
}
