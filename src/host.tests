import error
import ./samples { card, date }

const account = `{"billing_email": "ann@a.org",`
  + `"payment_methods": [{"id": "c1", "label": "Visa c1", "expires": "2027-04"}]}`

const plans = `{"plans": [{"id": "41", "name": "Shared", "renews_on": "2027-02-15",`
  + `"cycle_months": 3, "auto_renew": true, "payment_method": "c1", "charge_days_before": 5,`
  + `"grace_days": 14, "dns_zones": ["a.org"], "websites": ["www.a.org"],`
  + `"mailboxes": [{"address": "info@a.org", "forwards_to": "ann@b.org"}]}]}`

fn read_from(bodies: [Str]) -> Entries<Subscription> {
  var http = web.FakeHttp { replies: bodies.map(body => web.reply(200, body)) }
  with Http = edit http {
    subscriptions(web.Client { site: web.site("https://host.example") })
  }
}

test "a plan is read with its card and all that it hosts" {
  plan = Plan {
    name: "Shared #41",
    dns_zones: ["a.org"],
    websites: ["www.a.org"],
    mailboxes: [Mailbox { address: "info@a.org", forwards_to: "ann@b.org" }],
  }

  terms = Terms {
    renews_on: date("2027-02-15"),
    months: 3,
    charge_days_before: 5,
    grace_days: 14,
    payment: :automatic(card("2027-04")),
  }

  expect read_from([account, plans])
    == Entries { good: [Subscription { product: :plan(plan), terms, reminders_to: "ann@a.org" }] }
}

test "a reply that leaves out a list isn't taken for an empty account" {
  reply = each("\{\}", `{"plans": null}`, "<html>")
  expect read_from([account, reply]) fails error.Error { .. }
}

test "a plan that leaves out a list isn't taken to host nothing" {
  found = read_from([account, plans.replace("websites", "sites")])
  expect found.good.is_empty()
  expect found.unreadable.map(plan => (plan.name, plan.reason))
    == [("Shared #41", "websites: is needed")]
}
