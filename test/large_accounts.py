#!/usr/bin/env python3
# Runs the built program over real sockets, on accounts far larger than a nonprofit's, then with a
# last day, then with a large file of decisions, then with many of the domains malformed, and then
# with both providers gone.
import os
import pathlib
import re
import sys

sys.dont_write_bytecode = True
sys.path.insert(0, str(pathlib.Path(__file__).resolve().parent.parent / "demo"))
from providers import Provider, card, day, domain, plan, run

COUNT = 2000
names = [f"d{n}.example" for n in range(COUNT)]
domains = [
    domain(name, 20 + n % 300, "v" if n % 2 else None, contact_email=f"a@{name}")
    for n, name in enumerate(names)
]
registrar = Provider({
    "/account": dict(contact_email="a@d0.example", cards=[card("v", "Visa", "4242", 900)]),
    "/domains": domains,
})
host = Provider({
    "/billing": dict(billing_email="a@d0.example", payment_methods=[
        dict(id="m", label="Amex 0005", expires=str(day(2000))[:7]),
    ]),
    "/plans": dict(plans=[
        plan(str(n), "Shared", 5 + n % 20, 1, "m", [name], [name], [
            dict(address=f"a@{name}"), dict(address=f"b@{name}", forwards_to=f"a@{name}"),
        ])
        for n, name in enumerate(names)
    ]),
})

current = run(os.environ["PROGRAM"], registrar, host, "saved")
assert current.returncode == 0, current.stdout[:500]
stops, actions = current.stdout.split("WHAT STOPS IF NOTHING IS DONE\n")[1].split("WHAT TO DO\n")
for kind, count in [("domain", COUNT), ("plan", COUNT), ("website", COUNT), ("mailbox", 2 * COUNT)]:
    assert stops.count(f"\n  {kind} ") == count, kind
assert stops.startswith(str(day(30)))

# Half of the domains are renewed by hand. There are two cards, and an address for each domain and
# for the host.
deadlines = re.findall(r"^\d+\. Before (\S+)", actions, re.MULTILINE)
assert len(deadlines) == COUNT // 2 + 2 + COUNT + 1 and deadlines == sorted(deadlines)
assert os.stat("saved/host.json").st_mode & 0o077 == 0

# The last day is read from the report, in case the runs straddle midnight.
soon = run(os.environ["PROGRAM"], registrar, host, "saved", "--within", "100")
showing = soon.stdout.splitlines()[1]
last_day = showing.removeprefix("Showing up to ")[:10]
assert soon.returncode == 4 and last_day in [str(day(100)), str(day(101))]
shown = [deadline for deadline in deadlines if deadline <= last_day]
assert re.findall(r"^\d+\. Before (\S+)", soon.stdout, re.MULTILINE) == shown


def stops_by_day(report):
    return re.findall(r"^([\d-]{10}) .*\n((?:  .*\n)+)", report, re.MULTILINE)


assert stops_by_day(soon.stdout) == [group for group in stops_by_day(stops) if group[0] <= last_day]
later = sum(lines.count("\n") for date, lines in stops_by_day(stops) if date > last_day)
assert showing.endswith(f"leaves out {later:,} stops and {len(deadlines) - len(shown):,} actions.")

# Everything listed is dropped. One shop elsewhere keeps half of the domains and plans through their
# websites, and many misspelled websites elsewhere keep nothing.
lines = [f"elsewhere website shop.test checked {day(0)}"]
for n, name in enumerate(names):
    lines += [f"drop {kind} {name}" for kind in ["domain", "DNS zone", "website"]]
    lines += [f"drop plan Shared #{n}", f"drop mailbox a@{name}", f"drop mailbox b@{name}"]
    lines.append(f"elsewhere website {name}x checked {day(0)}")
    if n < COUNT // 2:
        lines.append(f"website shop.test needs website {name}")
decisions = pathlib.Path("decisions.txt")
decisions.write_text("\n".join(lines))
decided = run(os.environ["PROGRAM"], registrar, host, "saved", "--decisions", decisions)
assert decided.returncode == 0 and decisions.read_text() == "\n".join(lines)
kept, let_go = decided.stdout.split("WHAT YOU'RE LETTING GO\n")
assert set(re.findall(r"^  domain (\S+):", let_go, re.MULTILINE)) == set(names[COUNT // 2:])
assert set(re.findall(r"^  domain (\S+):", kept, re.MULTILINE)) == set(names[:COUNT // 2])
assert let_go.count("is kept, since website shop.test needs it") == COUNT // 2
assert kept.count("turn off automatic renewal") == COUNT // 4 + COUNT // 2
assert kept.count("It will then stop on") == COUNT // 4 + COUNT // 2
assert let_go.count("it's tied to nothing on this list") == COUNT

for entry in domains[1::2]:
    entry["expires_on"] = None
partial = run(os.environ["PROGRAM"], registrar, host, "first-run")
assert partial.returncode == 1 and not os.path.exists("first-run/registrar.json")
assert partial.stdout.count("\n  domain ") == COUNT // 2
unreadable = re.findall(r"^  the registrar's entry (\d+) \((\S+)\)", partial.stdout, re.MULTILINE)
assert unreadable == [(str(n + 1), names[n]) for n in range(1, COUNT, 2)]

registrar.stop()
host.stop()
last_known = run(os.environ["PROGRAM"], registrar, host, "saved")
assert last_known.returncode == 1


def entries(report):
    """Leaves out the header and the countdowns, which change if the runs straddle midnight."""
    return re.sub(r" \(in [\d,]+ days\)", "", report[report.index("WHAT STOPS"):])


age = r" \[\d+ minutes? old\]"
assert re.sub(age, "", entries(last_known.stdout)) == entries(current.stdout)
assert all(re.search(age, line) for line in last_known.stdout.splitlines() if ".example" in line)
