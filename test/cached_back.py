#!/usr/bin/env python3
"""Goes Back to a link's page that Chromium has kept in its back/forward cache.

A page test can't, since its browser loads each page afresh.
"""
import fcntl, functools, http.server, json, os, shutil, subprocess, tempfile, threading, time
from urllib.parse import quote

FORKS = ("if perch then rest, if beam and thinner 4 then thicken, "
         "if longer 5 and fewer 2 then fork 31, seek 10")
STARS = [["Ember", -8, 10, 2], ["Rowan", -5, 13, 1], ["Haw", -2, 11, 2],
         ["Sloe", 2, 11, 2], ["Bramble", 5, 13, 1], ["Cinder", 8, 10, 2]]


class Tab:
    """A tab of a new Chromium, which takes commands on descriptor 3 and answers on 4."""

    def __init__(self, profile, site):
        (commands, self.commands), (answers, answering) = os.pipe(), os.pipe()
        ends = [fcntl.fcntl(end, fcntl.F_DUPFD, 10) for end in (commands, answering)]
        self.process = subprocess.Popen(
            # Root can't have Chromium's sandbox, and it loads nothing but our own site.
            [shutil.which("chromium") or os.environ["CHROME_PATH"], "--headless", "--no-sandbox",
             "--remote-debugging-pipe", f"--user-data-dir={profile}"],
            preexec_fn=lambda: [os.dup2(end, 3 + at) for at, end in enumerate(ends)],
            close_fds=False, stderr=subprocess.DEVNULL)
        for end in [commands, answering, *ends]:
            os.close(end)
        self.answers, self.site, self.session = open(answers, "rb"), site, {}
        target = self.ask("Target.createTarget", url="about:blank")
        self.session = self.ask("Target.attachToTarget", **target, flatten=True)

    def ask(self, method, **params):
        command = {"id": 1, "method": method, "params": params, **self.session}
        os.write(self.commands, json.dumps(command).encode() + b"\0")
        while True:
            answer = json.loads(b"".join(iter(lambda: self.answers.read(1).strip(b"\0"), b"")))
            if "id" in answer:
                return answer.get("result", {})

    def value(self, code):
        return self.ask("Runtime.evaluate", expression=code).get("result", {}).get("value")

    def wait_for(self, code):
        deadline = time.monotonic() + 60
        while not self.value(code):
            assert time.monotonic() < deadline, f"never true: {code}"
            time.sleep(0.05)

    def wait_for_title(self, title):
        self.wait_for(f"document.readyState == 'complete' && "
                      f"document.querySelector('.caption h2').textContent == {json.dumps(title)}")

    def visit(self, address, title):
        self.ask("Page.navigate", url=self.site + address)
        self.wait_for_title(title)

    def click(self, label):
        self.wait_for("[...document.querySelectorAll('button')]"
                      f".find(it => it.textContent == {json.dumps(label)}).click() ?? true")


def autumn(number, rules):
    return f"/?autumn={number}&rules={quote(rules)}"


def sky(name, ration, rules):
    return f"/?rules={quote(rules)}#sky={quote(json.dumps([name, ration, STARS]))}"


def check(tab, first, second, held):
    tab.visit(*first)
    tab.value("window.is_cached = true")
    tab.visit(*second)
    tab.value("history.back()")
    tab.wait_for_title(first[1])
    if not tab.value("window.is_cached"):
        with open(os.environ["SKIP_FILE"], "w") as reason:
            reason.write("This Chromium didn't keep the page in its cache.")
    tab.click("Let the sky settle")
    tab.click("Skip to the end")
    tab.wait_for_title(held)
    ending = tab.value("document.querySelector('.caption p').textContent")
    assert ending == ("All 6 stars rest on 120 units of bone. "
                      "These rules are borrowed, so they set no record."), ending
    assert tab.value("document.querySelectorAll('.award').length") == 0


http.server.SimpleHTTPRequestHandler.log_message = lambda *_: None
files = functools.partial(http.server.SimpleHTTPRequestHandler, directory=os.environ["SITE"])
server = http.server.ThreadingHTTPServer(("127.0.0.1", 0), files)
threading.Thread(target=server.serve_forever, daemon=True).start()
with tempfile.TemporaryDirectory(ignore_cleanup_errors=True) as profile:
    tab = Tab(profile, f"http://127.0.0.1:{server.server_port}")
    try:
        check(tab, (autumn(1, FORKS), "Autumn 1: The Crown"),
              (autumn(2, "extend"), "Autumn 2: The Geese"), "The Crown is held")
        check(tab, (sky("Ring", 200, FORKS), "Ring"),
              (sky("Hoop", 190, "extend"), "Hoop"), "Held: Ring")
    finally:
        tab.process.terminate()
        tab.process.wait()
