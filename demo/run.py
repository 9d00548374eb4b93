"""Runs the command on a made-up nonprofit's accounts, and then again with the host switched off.

    python3 demo/run.py PROGRAM
"""
import sys
import tempfile

from providers import Provider, card, day, domain, plan, run

registrar = Provider({
    "/account": dict(contact_email="admin@harbor.example", cards=[card("v", "Visa", "4242", 40)]),
    "/domains": [
        domain("harbor.example", 120, "v"),
        domain("gala.example", 20, None, contact_email="founder@oldjob.example"),
    ],
})
host = Provider({
    "/billing": dict(billing_email="admin@harbor.example", payment_methods=[
        dict(id="m", label="Mastercard 4444", expires=str(day(400))[:7]),
    ]),
    "/plans": dict(plans=[
        plan("7", "Mail", 12, 1, "m", mailboxes=[
            dict(address="admin@harbor.example"),
            dict(address="tickets@gala.example", forwards_to="admin@harbor.example"),
        ]),
        plan("3", "Web", 200, 12, None, dns_zones=["harbor.example"], websites=["harbor.example"]),
    ]),
})

with tempfile.TemporaryDirectory() as folder:
    print(run(sys.argv[1], registrar, host, folder).stdout)
    host.stop()
    print("=== The same, with the host switched off ===\n")
    print(run(sys.argv[1], registrar, host, folder).stdout, end="")
