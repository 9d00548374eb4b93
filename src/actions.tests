import ./days
import ./accounts { Mailbox, Plan, Subscription }
import ./samples { card, day, domain, hosting, inventory_of, yearly }

fn actions_for(subscriptions: List<Subscription>) -> List<Action> {
  needed(inventory_of(subscriptions))
}

fn Action.rescue(self) -> Rescue {
  :rescue(rescue) = @task else panic("this action isn't a rescue")
  rescue
}

fn Action.saved(self) -> List<Text> { @rescue().saves.keys().map(service => service.name).sorted() }

const visa = card("2027-01")
const mail = Plan { name: "Mail", mailboxes: [Mailbox { address: "ann@a.org" }] }

test "one new card saves all that it pays for, and is due before its first charge" {
  actions = actions_for([
    domain("a.org", yearly("2027-09-01", :automatic(visa))),
    domain("b.org", yearly("2027-03-01", :automatic(visa))),
    hosting(mail, yearly("2027-02-01", :manual)),
  ])
  expect actions.map(action => action.deadline) == [day("2027-02-01"), day("2027-03-01")]
  expect actions[0].rescue().remedy == :renew(Service { kind: :plan, name: "Mail" })
  expect actions[0].saved() == ["Mail", "ann@a.org"]
  expect actions[1].rescue().remedy == :replace_card(:registrar, visa)
  expect actions[1].saved() == ["a.org", "ann@a.org", "b.org"]
}

test "a card is replaced at each provider, and a tie hides nothing from either action" {
  terms = yearly("2027-03-01", :automatic(visa))
  actions = actions_for([domain("a.org", terms), hosting(mail, terms)])
  expect actions.map(action => action.rescue().remedy)
    == [Remedy.replace_card(:registrar, visa), Remedy.replace_card(:host, visa)]
  expect actions.all(action => action.saved().has("ann@a.org"))
}

test "the order is by when to act, and not by when the service stops" {
  long_grace = billing.Terms { ..yearly("2027-02-01", :manual), grace_days: 90 }
  actions =
    actions_for([domain("b.org", yearly("2027-03-01", :no_card)), domain("a.org", long_grace)])
  expect actions.flat_map(action => action.saved()) == ["a.org", "b.org"]
}

test "after a missed charge, the renewal has to be paid and the card replaced" {
  expired = card("2026-11")
  actions = actions_for([domain("a.org", yearly("2027-01-02", :automatic(expired)))])
  expect actions.map(action => (action.rescue().remedy, action.deadline)) == [
    (Remedy.renew(Service { kind: :domain, name: "a.org" }), day("2027-01-02")),
    (Remedy.replace_card(:registrar, expired), day("2028-01-02")),
  ]
}

test "empty accounts need no action" { expect actions_for([]).is_empty() }

// Each move of reminders, as its deadline and the subscriptions that they're about.
fn moves_for(subscriptions: List<Subscription>) -> List<Text> {
  actions_for(subscriptions).filter_map(action => {
    :move(lost) = action.task else return none
    "{days.text(action.deadline)} {lost.about.map(service => service.name).join(" ")}"
  })
}

test "reminders have to move if their address stops first, and not if it outlasts the lapse" {
  mail_setup: List<Subscription> = [hosting(mail, yearly("2027-03-01", :manual))]
  expect moves_for(mail_setup + [domain("b.org", yearly("2027-03-02", :manual), "ann@a.org")])
    == ["2027-03-01 b.org"]
  expect moves_for(mail_setup + [domain("b.org", yearly("2027-02-28", :manual), "ann@a.org")])
    .is_empty()
}

test "reminders have to move if they go to the domain that they're about" {
  expect moves_for([domain("a.org", yearly("2027-03-01", :manual), "ann@a.org")])
    == ["2027-03-01 a.org"]
}
