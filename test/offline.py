#!/usr/bin/env python3
"""Opens the built site in Chromium, and takes its server away. Page tests have no service worker."""
import functools, http.server, json, os, pathlib, shutil, signal, socket, subprocess, tempfile
import threading, time

with socket.create_server(("127.0.0.1", 0)) as probe:
    PORT = probe.getsockname()[1]

HOME = f"http://127.0.0.1:{PORT}/"
CHROME = os.environ.get("CHROME") or os.environ.get("CHROME_PATH") or "chromium"

# The page's clocks stand still, at the minute that the script has set.
CLOCK = """
  const minutes = () => Number(localStorage.getItem("test-minute")) * 60000
  Date.now = () => Date.UTC(2027, 0, 11, 9) + minutes()
  performance.now = minutes
"""


class Files(http.server.SimpleHTTPRequestHandler):
    def end_headers(self):
        # So the browser's ordinary cache can't stand in for the saved copy.
        self.send_header("Cache-Control", "no-store")
        super().end_headers()

    def log_message(self, *_):
        pass


class Server:
    """The network is there for just the length of a `with`."""

    def __init__(self, folder):
        files = functools.partial(Files, directory=folder)
        self.server = http.server.ThreadingHTTPServer(("127.0.0.1", PORT), files)

    def __enter__(self):
        threading.Thread(target=self.server.serve_forever, daemon=True).start()

    def __exit__(self, *_):
        self.server.shutdown()
        self.server.server_close()


class Browser:
    def __init__(self, profile):
        # Chromium takes its commands on descriptor 3, and answers on 4. The name that's mapped here
        # is on plain HTTP, where a browser allows no service worker.
        self.process = subprocess.Popen(
            ["sh", "-c", 'exec "$@" 3<&0 4>&1 >/dev/null 2>&1', "sh", CHROME, "--headless",
             "--no-sandbox", "--remote-debugging-pipe", f"--user-data-dir={profile}",
             "--host-resolver-rules=MAP office.test 127.0.0.1", "--no-proxy-server"],
            stdin=subprocess.PIPE, stdout=subprocess.PIPE)
        self.unread, self.count = b"", 0

    def __enter__(self):
        return self

    def __exit__(self, *_):
        self.process.stdin.close()
        self.process.wait()

    def call(self, method, session=None, **params):
        self.count += 1
        message = {"id": self.count, "method": method, "params": params}
        if session:
            message["sessionId"] = session
        self.process.stdin.write(json.dumps(message).encode() + b"\0")
        self.process.stdin.flush()
        while True:
            while b"\0" not in self.unread:
                more = self.process.stdout.read1()
                assert more, "Chromium has gone"
                self.unread += more
            text, self.unread = self.unread.split(b"\0", 1)
            reply = json.loads(text)
            if reply.get("id") == self.count:
                return reply.get("result", {})


def eventually(what, look):
    for _ in range(600):
        if found := look():
            return found
        time.sleep(0.05)
    raise AssertionError(what())


class Tab:
    def __init__(self, browser, address):
        self.browser = browser
        self.target = browser.call("Target.createTarget", url="about:blank")["targetId"]
        attached = browser.call("Target.attachToTarget", targetId=self.target, flatten=True)
        self.call = functools.partial(browser.call, session=attached["sessionId"])
        self.call("Page.enable")
        self.call("Emulation.setTimezoneOverride", timezoneId="UTC")
        self.call("Page.addScriptToEvaluateOnNewDocument", source=CLOCK)
        self.call("Page.navigate", url=address)

    def run(self, code):
        answer = self.call("Runtime.evaluate", expression=code, awaitPromise=True, returnByValue=True)
        return answer.get("result", {}).get("value")

    def screen(self):
        return " ".join((self.run("document.body?.innerText") or "").split())

    def expect(self, code):
        eventually(lambda: f"never true: {code}\nThe page shows: {self.screen()}", lambda: self.run(code))

    def shows(self, text):
        eventually(lambda: f"no {text!r} in: {self.screen()}", lambda: text in self.screen())

    def click(self, label):
        self.expect(f"""(() => {{
          const found = [...document.querySelectorAll("button, [role=tab], [role=menuitem]")]
            .find(it => (it.ariaLabel ?? it.textContent.trim()) == {json.dumps(label)} && !it.disabled)
          found?.click()
          return !!found
        }})()""")

    def set_minute(self, minute):
        self.run(f"localStorage.setItem('test-minute', {minute})")

    def reload(self):
        self.run("window.isOld = true")
        self.call("Page.reload")
        self.expect("!window.isOld")

    def close(self):
        self.browser.call("Target.closeTarget", targetId=self.target)


def tally_goes_on_offline(browser, site, downloads):
    with Server(site):
        tab = Tab(browser, HOME)
        tab.click("New tally")
        tab.click("Start the clock")
        tab.shows("Running since 09:00")
        tab.set_minute(1)
        tab.click("Filing: someone joins")
        tab.shows("Filing 1 waiting")
        tab.run("Promise.race([navigator.serviceWorker.ready, new Promise(go => setTimeout(go, 20000))])")

    tab.reload()
    tab.shows("Running since 09:00")
    tab.set_minute(2)
    tab.click("Filing window 1: next person reaches it")
    tab.click("Waits")
    tab.shows("Filing 09:01:00 1 min Exact")
    tab.close()

    tab = Tab(browser, HOME)
    tab.set_minute(3)
    tab.click("Filing window 1: done")
    tab.click("Findings")
    tab.shows("1 finished, 0 gave up, 0 still there")
    tab.click("Move a clerk")
    tab.shows("would likely leave total waiting as it is")
    browser.call("Browser.setDownloadBehavior", behavior="allow", downloadPath=str(downloads))
    tab.click("Studies")
    tab.click("Download this study")
    kept = downloads / "Registry visit.json"
    eventually(lambda: "nothing was downloaded", lambda: kept.exists() and kept.stat().st_size)
    assert [tap["at"] for tap in json.loads(kept.read_text())["taps"]] == [0, 0, 0, 60, 120, 180]


def opens_offline_by_any_address(browser):
    for ending in ["", "index.html", "?from=a-message"]:
        Tab(browser, HOME + ending).shows("Running since 09:00")


def newer_version_arrives(browser, site):
    page = site / "index.html"
    page.write_text(page.read_text().replace("<title>", "<title>Newer "))
    with Server(site):
        tab = Tab(browser, HOME)
        tab.shows("Running since 09:00")
        assert tab.run("document.title") == "Newer Counter Queue Study"


def works_with_no_service_worker(browser, site):
    with Server(site):
        tab = Tab(browser, f"http://office.test:{PORT}/")
        tab.click("New tally")
        tab.click("Start the clock")
        tab.shows("Running since 09:00")
        assert tab.run("'serviceWorker' in navigator") is False
        assert tab.run("document.querySelector('[role=alert]')?.textContent ?? ''") == ""


def main():
    signal.alarm(180)
    with tempfile.TemporaryDirectory(ignore_cleanup_errors=True) as scratch:
        site, profile, downloads = (pathlib.Path(scratch, name) for name in ["site", "profile", "files"])
        shutil.copytree(os.environ["SITE"], site)
        with Browser(profile) as browser:
            tally_goes_on_offline(browser, site, downloads)

        # The browser has been closed and started again.
        with Browser(profile) as browser:
            opens_offline_by_any_address(browser)
            newer_version_arrives(browser, site)
            works_with_no_service_worker(browser, site)


if __name__ == "__main__":
    main()
