import ./samples { address_of, casino_text, day, flood_text, page_of }

fn serving(text: Str, on: Int) -> Fetch { Fetch { at: day(on), outcome: :page(page_of(text)) } }
fn failing(on: Int) -> Fetch { Fetch { at: day(on), outcome: :failed(:bad_status(404)) } }

fn approved_link(text: Str) -> Link {
  var link = Link()
  link.record(serving(text, on: 1))
  link.approve("Ann", day(1))
  link
}

// A page of twenty words, of which one is replaced every day.
fn text_on(day_number: Int) -> Text { List.filled_by(20, n => "word{day_number + n}").join(" ") }

test "small changes add up, until an editor approves them" {
  var link = approved_link(text_on(1))
  for today in 2..=12 {
    link.record(serving(text_on(today), on: today))
    expect link.strikes.standing == match today {
      11 => :suspect(:drifted(50))
      12 => :condemned(:drifted(55))
      else => :sound
    }
  }

  link.approve("Bo", day(12))
  expect link.strikes.standing == :sound
  link.record(serving(text_on(1), on: 13))
  expect link.strikes.standing == :suspect(:drifted(55))
}

test "a fetch that's read again, or late, changes nothing" {
  var link = approved_link(flood_text)
  link.record(failing(on: 3))
  before = copy link
  link.record(each(failing(on: 3), failing(on: 2), serving(casino_text, on: 2)))
  expect link == before
}

test "only a page can be approved" {
  var link = Link()
  expect link.approve("Ann", day(1)) fails :never_fetched
  link.record(failing(on: 1))
  expect link.approve("Ann", day(1)) fails :fetch_failed
}

test "a collapse is forgotten once the link is sound or approved" {
  var link = approved_link(flood_text)
  link.record(serving(casino_text, on: 2), Context { collapsed_pages: 3 })
  link.record(serving("Page not found", on: 3))
  expect link.collapse()?.pages == 3
  if each(true, false) {
    link.record(serving(flood_text, on: 4))
  } else {
    link.approve("Bo", day(4), force: true)
  }

  expect link.collapse() is none
}

test "a page that has lost its words is only approved by force" {
  var link = approved_link(flood_text)
  link.record(serving("", on: 2))
  expect link.approve("Bo", day(2)) fails :placeholder
  expect link.approve("Bo", day(2), force: true) succeeds
}

fn refusing(on: Int) -> Fetch { Fetch { at: day(on), outcome: :failed(:bad_status(403)) } }

// On day 3, Ann vouches until day 9 for a link that has been blocked, or has drifted by 50%.
fn vouched_link(excuse: Excuse) -> Link {
  var link = approved_link(text_on(1))
  for today in [2, 3] {
    link.record(if excuse is :blocked { refusing(today) } else { serving(text_on(11), today) })
  }

  link.vouch_for(address_of("https://a.org/flood"), "Ann", time.date(day(9)))
  link
}

test "a vouch for drift covers up to 89% from the approved version, however slowly it comes" {
  var link = vouched_link(:drift)
  for today in 4..=6 {
    link.record(serving(text_on(today + 12), on: today))
    expect link.state() == :vouched
  }

  link.record(serving(text_on(19), on: 7))
  expect link.strikes.standing == :suspect(:drifted(90)) and link.vouch is none
}

test "a vouch doesn't excuse the other kind of problem" {
  var blocked = vouched_link(:blocked), changing = vouched_link(:drift)
  blocked.record(serving(text_on(11), on: 4))
  expect blocked.strikes.standing == :suspect(:drifted(50)) and blocked.vouch is none
  changing.record(refusing(on: 4))
  expect changing.state() == :suspect and changing.vouch?.excuse == :drift
}

test "a vouch outlasts one failed fetch, but not two in a row" {
  var link = vouched_link(:blocked)
  link.record(failing(on: 4))
  expect link.state() == :suspect
  link.record(refusing(on: 5))
  expect link.state() == :vouched
  link.record(failing(on: 6))
  expect link.state() == :suspect
  link.record(failing(on: 7))
  expect link.state() == :condemned and link.vouch is none
}

test "the first fetch after a vouch's date ends it, and is only one strike" {
  excuse = each(Excuse.all)
  var link = vouched_link(excuse)
  for today in [9, 10] {
    link.record(if excuse is :blocked { refusing(today) } else { serving(text_on(11), today) })
    expect link.state() == if today == 9 { :vouched } else { :suspect }
  }

  expect link.vouch is none
}

test "withdrawing a vouch gives the fetch that it was excusing one strike" {
  excuse = each(Excuse.all)
  last_day = each(3, 4, 5)
  var link = vouched_link(excuse)
  for today in 4..=last_day {
    link.record(if excuse is :blocked { refusing(today) } else { serving(text_on(11), today) })
  }

  link.unvouch()
  problem: Problem = if excuse is :blocked { :dead(:bad_status(403)) } else { :drifted(50) }
  expect link.strikes.standing == :suspect(problem) and link.strikes.since == day(last_day)
  expect link.unvouch() fails :no_vouch
}

test "withdrawing a vouch adds no strike for a sound or failed fetch" {
  var link = vouched_link(each(Excuse.all))
  link.record(each(serving(text_on(2), on: 4), failing(on: 4), serving("Page not found", on: 4)))
  before = copy link.strikes
  link.unvouch()
  expect link.strikes == before and link.vouch is none
}

test "a vouch outlasts an approval, which leaves it nothing to excuse" {
  var link = vouched_link(:drift)
  link.approve("Bo", day(3))
  expect link.state() == :vouched
  link.unvouch()
  expect link.state() == :sound
}
