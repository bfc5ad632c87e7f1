#!/usr/bin/env python3
"""Presses Place all in the built site, in Chromium, on plans with two years of finished builds."""
import datetime
import functools
import http.server
import json
import os
import shutil
import subprocess
import sys
import tempfile
import threading
import time

LIMIT_SECONDS = 10
EPOCH = datetime.date(1970, 1, 1)
TODAY = (datetime.date(2027, 3, 1) - EPOCH).days
ALLOYS = ["steel", "titanium", "aluminum", "inconel"]

# For each waiting order: each of its builds, that build's printer, and its earliest loading in hours from
# the start of today. These are the placements that the page made when it took far longer over them.
PLACEMENTS = [
    (601, 0, 24), (604, 1, 72), (613, 1, 10), (614, 0, 72), (601, 0, 24), (604, 1, 72),
    (606, 1, 120), (607, 0, 192), (609, 0, 240), (615, 1, 72), (606, 1, 120), (607, 0, 192),
    (614, 0, 72), (609, 0, 240), (601, 0, 24), (612, 1, 288), (616, 1, 336), (608, 1, 192),
    (602, 1, 24), (617, 1, 48), (616, 1, 336), (608, 1, 192), (618, 1, 360)]


def person(name, arrives, leaves, days):
    week = [day < days for day in range(7)]
    return {"name": name, "shift": {"from": arrives * 60, "to": leaves * 60}, "week": week}


def printer(name, area, lasers, recoat, rate):
    return {"name": name, "usable_area": area, "lasers": lasers, "melt_percent": 100,
            "recoat_seconds": recoat, "hourly_rate": rate}


def two_years():
    """600 finished builds and 12 coming ones, with three orders in each, and 20 waiting orders."""
    orders, builds = [], []

    def add_order(alloy, height, footprint, volume, copies, due, build=None):
        part = {"alloy": alloy, "height": height, "footprint": footprint, "volume": volume}
        details = {"name": f"Part {len(orders) + 1}", "customer": "Acme", "shape": "block",
                   "part": part, "due": str(EPOCH + datetime.timedelta(due))}
        orders.append([len(orders) + 1, {
            "details": details, "quantity": copies, "waiting": 0 if build else copies,
            "placed": [[build, copies]] if build else []}])

    for at in range(612):
        day = TODAY + 7 * (at // 6 - 100) + 2 * (at % 6 // 2) + (at >= 600)
        alloy = ALLOYS[at // 2 % 4]
        builds.append({"id": at + 1, "printer": at % 2, "alloy": alloy, "not_before": day * 1440})
        for lot in range(3):
            add_order(alloy, 30 + 10 * lot, 40, 20.0, 2, day + 7, build=at + 1)

    for at in range(20):
        add_order(ALLOYS[at % 4], 30 + 5 * at, 20 + 3 * at, 15.0 + at, 4, TODAY + 4 + at)

    return {
        "crew": [person("Ana", 6, 14, 5), person("Ben", 9, 17, 5), person("Chloe", 10, 19, 4)],
        "printers": [printer("Castor", 576, 1, 9, 60), printer("Pollux", 729, 2, 8, 90)],
        "orders": orders, "builds": builds,
        "next_order": len(orders) + 1, "next_build": len(builds) + 1}


def histories():
    """However the finished builds were kept up, they shouldn't matter to the coming ones."""
    yield "unreported", two_years()

    plan = two_years()
    for build in plan["builds"][:600]:
        settings = plan["printers"][build["printer"]]
        start = build["not_before"] + [7, 9][build["printer"]] * 60
        build["not_before"] = start
        build["report"] = {"loader": build["printer"], "start": start, "stop": start + 20 * 60,
                           "hourly_rate": 50}
        build["loaded_with"] = {**settings, "hourly_rate": 50}
    plan["past_settings"] = [
        [{"settings": {**settings, "hourly_rate": 50}, "until": (TODAY - 7 * weeks) * 1440}
         for weeks in range(100, -1, -4)]
        for settings in plan["printers"]]
    yield "reported, with earlier settings", plan


class Browser:
    """Talks to Chromium's debugger through a pair of pipes."""

    def __init__(self, program, profile):
        commands, self.commands = os.pipe()
        self.replies, replies = os.pipe()
        flags = ["--headless", "--remote-debugging-pipe", f"--user-data-dir={profile}"]
        if os.geteuid() == 0:
            flags.append("--no-sandbox")  # Root can't have one.
        self.process = subprocess.Popen(
            ["bash", "-c", f'exec "$@" 3<&{commands} 4>&{replies}', "-", program, *flags],
            pass_fds=[commands, replies], env={**os.environ, "TZ": "UTC"},
            stdout=subprocess.DEVNULL, stderr=subprocess.DEVNULL)
        os.close(commands)
        os.close(replies)
        self.count, self.unread, self.session = 0, b"", {}
        tab = self.call("Target.createTarget", url="about:blank")
        self.session = self.call("Target.attachToTarget", flatten=True, **tab)
        self.call("Page.enable")

    def call(self, method, **params):
        self.count += 1
        message = {"id": self.count, "method": method, "params": params, **self.session}
        with open(self.commands, "wb", closefd=False) as pipe:
            pipe.write(json.dumps(message).encode() + b"\0")
        while True:
            while b"\0" not in self.unread:
                self.unread += os.read(self.replies, 1 << 20) or sys.exit("Chromium has gone.")
            text, _, self.unread = self.unread.partition(b"\0")
            reply = json.loads(text)
            if reply.get("id") == self.count:
                return reply["result"]

    def run(self, code):
        return self.call("Runtime.evaluate", expression=code)["result"].get("value")

    def wait_for(self, code):
        deadline = time.monotonic() + 200
        while not self.run(f"Boolean({code})"):
            if time.monotonic() > deadline:
                sys.exit(f"Gave up waiting for {code}")
            time.sleep(0.05)


def place_all(browser, url, plan):
    """Returns how many seconds it took, and where the waiting orders went."""
    opening = browser.call("Page.addScriptToEvaluateOnNewDocument", source=f"""
        Date.now = () => {(TODAY * 24 + 9) * 3_600_000};
        localStorage.plan = {json.dumps(json.dumps(plan))};""")
    browser.call("Page.navigate", url=url)
    browser.wait_for("document.querySelector('#waiting-1837')")
    browser.call("Page.removeScriptToEvaluateOnNewDocument", **opening)

    began = time.monotonic()
    browser.run("document.querySelector('#tray header button').click()")
    browser.wait_for("document.querySelector('.toast')?.textContent.includes('Placed 80 copies')")
    seconds = time.monotonic() - began

    placed = json.loads(browser.run("localStorage.plan"))
    builds = {build["id"]: build for build in placed["builds"]}
    return seconds, [
        (build, builds[build]["printer"], builds[build]["not_before"] // 60 - TODAY * 24)
        for _, order in placed["orders"][-20:] for build, _ in order["placed"]]


class QuietHandler(http.server.SimpleHTTPRequestHandler):
    def log_message(self, *_):
        pass


def main():
    names = [os.environ.get("CHROME_PATH", "chromium"), "chromium-browser", "google-chrome"]
    program = next(filter(None, map(shutil.which, names)), None) or sys.exit("There's no Chromium.")
    handler = functools.partial(QuietHandler, directory=os.environ["SITE"])
    server = http.server.ThreadingHTTPServer(("127.0.0.1", 0), handler)
    url = f"http://127.0.0.1:{server.server_port}/"
    threading.Thread(target=server.serve_forever, daemon=True).start()
    with tempfile.TemporaryDirectory(ignore_cleanup_errors=True) as profile:
        browser = Browser(program, profile)
        try:
            for name, plan in histories():
                seconds, placements = place_all(browser, url, plan)
                print(f"{name}: {seconds:.1f} s", flush=True)
                assert placements == PLACEMENTS, placements
                assert seconds < LIMIT_SECONDS, f"Place all took {seconds:.0f} s."
        finally:
            browser.process.terminate()
            browser.process.wait()


if __name__ == "__main__":
    main()
