#!/usr/bin/env python3
# Runs the built program for the exit codes that a simulated machine can't show: when standard
# output is full, and when the program has been copied without its stet-tls file.
import json
import os
import pathlib
import shutil
import subprocess
import sys

sys.dont_write_bytecode = True
sys.path.insert(0, str(pathlib.Path(__file__).resolve().parent.parent / "demo"))
from providers import Provider, card, domain, run

if not os.path.exists("/dev/full"):
    pathlib.Path(os.environ["SKIP_FILE"]).write_text("this system has no device that's always full")
    sys.exit()

registrar = Provider({
    "/account": dict(contact_email="ann@mail.example", cards=[card("v", "Visa", "2222", 1200)]),
    "/domains": [domain("a.org", 200, "v")],
})
host = Provider({
    "/billing": dict(billing_email="ann@mail.example", payment_methods=[]),
    "/plans": dict(plans=[]),
})

with open("/dev/full", "w") as full:
    unprinted = run(os.environ["PROGRAM"], registrar, host, "saved",
                    stdout=full, stderr=subprocess.PIPE)
assert unprinted.returncode == 3, unprinted
assert unprinted.stderr.startswith("lapse: the report wasn't printed: "), unprinted
for provider, count in [("registrar", 1), ("host", 0)]:
    saved = json.loads(pathlib.Path(f"saved/{provider}.json").read_text())
    assert len(saved["subscriptions"]) == count

shutil.copy(os.environ["PROGRAM"], "alone")
alone = run("./alone", registrar, host, "saved", stderr=subprocess.PIPE)
assert alone.returncode == 101 and "stet-tls-" in alone.stderr, alone
