import ./accounts { Mailbox }
import ./samples { day, domain, hosting, inventory_of, yearly }

const early = yearly("2027-02-01", :manual)
const late = yearly("2030-02-01", :manual)

// Every sample sends its reminders to an address that's in neither account.
const reminder_gaps = [Kind.registrar_reminders, Kind.host_reminders].map(kind => {
  Gap.mailbox("me@mail.example", named(kind, "me@mail.example"))
})

// The chain of services that ends in this one's stop, by name.
fn chain(inventory: Inventory, kind: Kind, name: Str) -> List<Text> {
  inventory.stops()[Service { kind, name }].chain.map(link => link.name)
}

test "a mailbox needs both its plan and its domain, however they're spelled" {
  plan = Plan { name: "Mail", mailboxes: [Mailbox { address: "Ann@Harbor.org" }] }
  by_domain = inventory_of([hosting(plan, late), domain("HARBOR.org.", early)])
  expect chain(by_domain, :mailbox, "ann@harbor.org") == ["harbor.org", "ann@harbor.org"]
  expect by_domain.gaps == Set.of(reminder_gaps)

  by_plan = inventory_of([hosting(plan, early), domain("harbor.org", late)])
  expect chain(by_plan, :mailbox, "ann@harbor.org") == ["Mail", "ann@harbor.org"]
}

test "a name with an accent is the same as its xn-- form" {
  spellings = ["bücher.org", "xn--bcher-kva.org", "bu\u{308}cher.org"]
  plan = Plan { name: "Mail", mailboxes: [Mailbox { address: "ann@{each(spellings)}" }] }
  inventory = inventory_of([hosting(plan, late), domain(each(spellings), early)])
  expect inventory.gaps == Set.of(reminder_gaps)
  expect chain(inventory, :mailbox, "ann@bücher.org") == ["bücher.org", "ann@bücher.org"]
}

test "a website needs the domain that it's under, and not one that only ends the same way" {
  plan = Plan { name: "Web", websites: ["give.harbor.org", "safeharbor.org"] }
  inventory = inventory_of([domain("harbor.org", early), hosting(plan, late)])
  expect chain(inventory, :website, "give.harbor.org") == ["harbor.org", "give.harbor.org"]
  expect chain(inventory, :website, "safeharbor.org") == ["Web", "safeharbor.org"]
  expect inventory.gaps
    == Set.of(reminder_gaps + [Gap.domain_of(named(:website, "safeharbor.org"))])
}

test "a website needs the plan that serves its DNS" {
  inventory = inventory_of([
    domain("harbor.org", late),
    hosting(Plan { name: "Web", websites: ["www.harbor.org"] }, late),
    hosting(Plan { name: "Old", dns_zones: ["harbor.org"] }, early),
  ])
  expect chain(inventory, :website, "www.harbor.org") == ["Old", "harbor.org", "www.harbor.org"]
  expect chain(inventory, :domain, "harbor.org") == ["harbor.org"]
}

test "a forwarder needs its target, or the domain of a target that's hosted elsewhere" {
  mailboxes: List<Mailbox> = [
    Mailbox { address: "info@new.org", forwards_to: "Ann@old.org" },
    Mailbox { address: "jobs@new.org", forwards_to: "bo@old.org" },
    Mailbox { address: "ann@old.org" },
  ]
  inventory = inventory_of([
    domain("old.org", early),
    domain("new.org", late),
    hosting(Plan { name: "Mail", mailboxes }, late),
  ])
  expect chain(inventory, :mailbox, "info@new.org") == ["old.org", "ann@old.org", "info@new.org"]
  expect chain(inventory, :mailbox, "jobs@new.org") == ["old.org", "jobs@new.org"]
  expect inventory.gaps
    == Set.of(reminder_gaps + [Gap.mailbox("bo@old.org", named(:mailbox, "jobs@new.org"))])
}

test "a website that's on two plans needs both" {
  inventory = inventory_of([
    hosting(Plan { name: "New", websites: ["harbor.org"] }, late),
    hosting(Plan { name: "Old", websites: ["harbor.org"] }, early),
  ])
  expect chain(inventory, :website, "harbor.org") == ["Old", "harbor.org"]
}

test "reminders need the mailbox that they go to, or else its domain" {
  plan = Plan { name: "Mail", mailboxes: [Mailbox { address: "ann@a.org" }] }
  inventory = inventory_of([
    domain("a.org", early, reminders_to: "Ann@A.org"),
    hosting(plan, late, reminders_to: "gone@a.org"),
  ])
  expect chain(inventory, :registrar_reminders, "ann@a.org") == ["a.org", "ann@a.org", "ann@a.org"]
  expect chain(inventory, :host_reminders, "gone@a.org") == ["a.org", "gone@a.org"]
  expect inventory.gaps.keys() == [Gap.mailbox("gone@a.org", named(:host_reminders, "gone@a.org"))]
}

test "only one final dot is dropped from an address that gets reminders" {
  plan = Plan { name: "Mail", mailboxes: [Mailbox { address: "ann@a.org" }] }
  inventory =
    inventory_of([domain("a.org", early, "ann@a.org."), hosting(plan, late, "ann@a.org..")])
  mail = Service { kind: :host_reminders, name: "ann@a.org." }
  expect inventory.gaps.keys() == [Gap.mailbox("ann@a.org.", mail)]
}

test "what's elsewhere needs its domain and zone, and mail to it needs it" {
  forwarder = Mailbox { address: "info@a.org", forwards_to: "IT@b.org" }
  inventory = inventory_of(
    [
      domain("a.org", late, "it@b.org"),
      domain("b.org", early, "it@b.org"),
      hosting(Plan { name: "Mail", mailboxes: [forwarder] }, late, "it@b.org"),
      hosting(
        Plan { name: "DNS", dns_zones: ["a.org"] },
        yearly("2028-01-01", :manual),
        "it@b.org",
      ),
    ],
    "elsewhere mailbox it@b.org checked 2027-01-05\nelsewhere website w.a.org checked 2027-01-05",
  )
  expect chain(inventory, :mailbox, "info@a.org") == ["b.org", "it@b.org", "info@a.org"]
  expect chain(inventory, :host_reminders, "it@b.org") == ["b.org", "it@b.org", "it@b.org"]
  expect chain(inventory, :website, "w.a.org") == ["DNS", "a.org", "w.a.org"]
  expect inventory.gaps.is_empty()
}

test "what's elsewhere is only unchecked after 365 days, even if its domain isn't listed" {
  accounts: List<Subscription> = [domain("a.org", late)]
  line = "elsewhere mailbox me@mail.example checked"
  expect inventory_of(accounts, "{line} 2026-01-07").gaps.is_empty()
  expect inventory_of(accounts, "{line} 2026-01-06").gaps.keys()
    == [Gap.checked_long_ago(named(:mailbox, "me@mail.example"), day("2026-01-06"))]
}

test "an elsewhere line is ignored if the host lists the service too" {
  accounts: List<Subscription> = [hosting(Plan { name: "Web", websites: ["a.org"] }, early)]
  expect inventory_of(accounts, "elsewhere website a.org checked 2020-01-01")
    == inventory_of(accounts)
}

test "a declared need counts like any other, even in a circle" {
  plan = Plan { name: "Web", websites: ["a.org", "w.a.org"] }
  inventory = inventory_of(
    [domain("a.org", late), domain("b.org", early), hosting(plan, late)],
    """
      website a.org needs website w.a.org
      website w.a.org needs website a.org
      website w.a.org needs website shop.example
      website shop.example needs website shop.example
      website shop.example needs domain b.org
      elsewhere website shop.example checked 2027-01-05
      """,
  )
  expect chain(inventory, :website, "a.org") == ["b.org", "shop.example", "w.a.org", "a.org"]
  expect inventory.gaps == Set.of(reminder_gaps)
}

test "a line that names what isn't listed is ignored, and each such name is a gap" {
  accounts: List<Subscription> = [domain("b.org", early)]
  inventory = inventory_of(
    accounts,
    "website c.org needs domain b.org\n\nwebsite c.org needs plan Web\ndrop domain C.org",
  )
  expect inventory.stops() == inventory_of(accounts).stops()
  expect inventory.gaps.keys()[1..] == [
    Gap.unlisted(Mention { line: 1, service: named(:website, "c.org") }),
    Gap.unlisted(Mention { line: 3, service: named(:website, "c.org") }),
    Gap.unlisted(Mention { line: 3, service: Service { kind: :plan, name: "Web" } }),
    Gap.unlisted(Mention { line: 4, service: named(:domain, "c.org") }),
  ]
}

test "an inventory without some services is the one that the others would have" {
  kept = domain("a.org", early)
  gone: List<Service> = [
    named(:domain, "b.org"),
    Service { kind: :plan, name: "Web" },
    named(:website, "a.org"),
    named(:website, "c.org"),
  ]
  web = hosting(Plan { name: "Web", websites: ["a.org", "c.org"] }, late, reminders_to: "")
  rest = inventory_of([kept, domain("b.org", early), web]).without(Set.of(gone))
  alone = inventory_of([kept])
  expect rest.stops() == alone.stops() and rest.threats == alone.threats
  expect rest.gaps == alone.gaps and rest.reminders == alone.reminders
  expect rest.services == alone.services
}
