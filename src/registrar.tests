import ./samples { date }

const account = `{"contact_email": "ann@a.org",`
  + `"cards": [{"id": "c1", "brand": "Visa", "last4": "4242", "exp_year": 2027, "exp_month": 4}]}`

fn page(total: Int, domain_names: [Str]) -> Text {
  rest = `"expires_on": "2027-06-01", "period_years": 2, "auto_renew": true, "card_id": "c1",`
    + `"charge_days_before": 30, "grace_days": 25`
  domains = domain_names.map(name => "\{\"name\": \"{name}\", {rest}\}")
  "\{\"total\": {total}, \"domains\": [{domains.join(", ")}]\}"
}

fn read_from(bodies: [Str]) -> Entries<Subscription> {
  var http = web.FakeHttp { replies: bodies.map(body => web.reply(200, body)) }
  with Http = edit http {
    subscriptions(web.Client { site: web.site("https://registrar.example") })
  }
}

test "every page is read, and each domain gets its card" {
  first = page(3, ["a.org", "b.org"])
  second = page(3, ["c.org"])
  found = read_from([account, first, second, first, second]).good
  expect found.map(subscription => subscription.service().name) == ["a.org", "b.org", "c.org"]
  visa = Card { id: "c1", label: "Visa 4242", expires: time.YearMonth { year: 2027, month: 4 } }
  expect found[2].terms == Terms {
    renews_on: date("2027-06-01"),
    months: 24,
    charge_days_before: 30,
    grace_days: 25,
    payment: :automatic(visa),
  }
}

test "a domain's own contact address takes the place of the account's" {
  own = page(2, ["b.org"]).replace(`"name"`, `"contact_email": "bo@b.org", "name"`)
  found = read_from([account, page(2, ["a.org"]), own, page(2, ["a.org"]), own]).good
  expect found.map(subscription => subscription.reminders_to) == ["ann@a.org", "bo@b.org"]
}

table Letter | written: Str {
  space      | " "
  tab        | `\t`
  no_break   | "\u{a0}"
  other      | "b"
}

test "a contact address of nothing but spaces counts as left out" (letters: List<Letter>) {
  address = letters.map(letter => letter.written).join("")
  own = page(1, ["b.org"]).replace(`"name"`, "\"contact_email\": \"{address}\", \"name\"")
  expect (read_from([account, own]).good[0].reminders_to == "ann@a.org") == not letters.has(:other)
}

test "an account may have no domains" { expect read_from([account, page(0, [])]).size() == 0 }

test "a list that's short, repeats itself or changes as it's read is refused" {
  second = each(page(2, []), page(2, ["A.org"]), page(3, ["b.org"]), page(2, ["b.org", "c.org"]))
  expect read_from([account, page(2, ["a.org"]), second]) fails error.Error { status: 502, .. }
}

test "a domain with a value that's missing or out of range is unreadable" {
  (good, bad) = each(
    (`"period_years": 2`, `"period_years": 0`),
    (`"grace_days": 25`, `"grace_days": -1`),
    (`"auto_renew": true,`, ""),
    ("2027-06-01", "2027-02-30"),
  )
  found = read_from([account, page(1, ["a.org"]).replace(good, bad)])
  expect found.good.is_empty() and found.unreadable.map(domain => domain.name) == ["a.org"]
}

test "a card that's out of range is refused, with the whole account" {
  bodies: [Str] = [account.replace(`"exp_year": 2027`, `"exp_year": 27`), page(1, ["a.org"])]
  expect read_from(bodies) fails error.Error { .. }
}

fn undated(total: Int, domain_names: [Str]) -> Text {
  page(total, domain_names).replace(`"2027-06-01"`, "null")
}

test "malformed domains don't excuse a list that's short, repeats itself or changes" {
  first = undated(2, ["a.org"])
  second =
    each(page(2, []), page(2, ["A.org"]), undated(2, ["A.org"]), undated(2, ["b.org", "c.org"]))
  expect read_from([account, first, second, first, second]) fails error.Error { status: 502, .. }

  good = page(2, ["b.org"])
  expect read_from([account, first, good, undated(2, ["c.org"]), good]) fails error.Error {
    status: 502,
    ..,
  }
}
