"""A made-up registrar and host on this machine, for the demo and the scripts in test/."""
import datetime
import http.server
import json
import os
import subprocess
import threading
import urllib.parse

PAGE_SIZE = 100
TODAY = datetime.datetime.now(datetime.timezone.utc).date()


def day(offset):
    return TODAY + datetime.timedelta(days=offset)


def card(id, brand, last4, days_left):
    end = day(days_left)
    return dict(id=id, brand=brand, last4=last4, exp_year=end.year, exp_month=end.month)


def domain(name, days_left, card_id, **rest):
    return dict(name=name, expires_on=str(day(days_left)), period_years=1, card_id=card_id,
                auto_renew=card_id is not None, charge_days_before=14, grace_days=10, **rest)


def plan(id, name, days_left, months, method, dns_zones=(), websites=(), mailboxes=()):
    return dict(id=id, name=name, renews_on=str(day(days_left)), cycle_months=months,
                auto_renew=method is not None, payment_method=method, charge_days_before=0,
                grace_days=7, dns_zones=dns_zones, websites=websites, mailboxes=mailboxes)


class Provider:
    """Serves one account until it's stopped. `replies` has the reply for each path."""

    def __init__(self, replies):
        class Handler(http.server.BaseHTTPRequestHandler):
            def do_GET(self):
                url = urllib.parse.urlsplit(self.path)
                reply = replies[url.path.removeprefix("/v1")]
                if url.path.endswith("/domains"):
                    start = (int(urllib.parse.parse_qs(url.query)["page"][0]) - 1) * PAGE_SIZE
                    reply = dict(total=len(reply), domains=reply[start:start + PAGE_SIZE])
                body = json.dumps(reply).encode()
                self.send_response(200)
                self.send_header("Content-Length", str(len(body)))
                self.end_headers()
                self.wfile.write(body)

            def log_message(self, *_):
                pass

        self.server = http.server.HTTPServer(("127.0.0.1", 0), Handler)
        self.url = f"http://127.0.0.1:{self.server.server_port}/v1"
        threading.Thread(target=self.server.serve_forever, daemon=True).start()

    def stop(self):
        self.server.shutdown()
        self.server.server_close()


def run(program, registrar, host, folder, *options, stdout=subprocess.PIPE, stderr=None):
    settings = dict(REGISTRAR_URL=registrar.url, REGISTRAR_TOKEN="placeholder", HOST_URL=host.url,
                    HOST_TOKEN="placeholder", LAPSE_DATA=folder)
    return subprocess.run([program, *options], env={**os.environ, **settings},
                          stdout=stdout, stderr=stderr, text=True)
