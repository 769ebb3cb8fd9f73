#!/usr/bin/env python3
"""The page takes its turn whatever becomes of its worker's script.

A page test can't take the worker away, so this serves the built site to Chromium.
"""
import functools
import http.server
import os
import queue
import shutil
import signal
import subprocess
import tempfile
import threading

CHROMIUM = os.environ.get("CHROME_PATH") or shutil.which("chromium") or "google-chrome"
PATIENCE_SECONDS = 60
FIRST_STEP = "Crafty moved Gus. Blue falls from 8 to 6, and Orange falls from 9 to 8."

# This is added to the page, and reports what the caller says once it's the player's turn.
REPORTER = b"""<script>setInterval(() => {
  if (document.querySelector(".caller h2")?.textContent == "Your turn")
    navigator.sendBeacon("/said", document.querySelector(".caller p").textContent)
}, 200)</script>"""


def never_answers(request):
    request.server.is_over.wait()


def stalls_partway(request):
    request.send("text/javascript", b"// The rest never comes.")
    request.server.is_over.wait()


def is_empty(request):
    request.send("text/javascript", b"")


def is_missing(request):
    request.send_error(404)


def is_another_page(request):
    request.send("text/html", b"<p>Sign in to use this network.</p>")


FAULTS = [never_answers, stalls_partway, is_empty, is_missing, is_another_page]


class Request(http.server.SimpleHTTPRequestHandler):
    def do_GET(self):
        if self.headers["Sec-Fetch-Dest"] == "worker":
            self.server.met_fault = True
            self.server.fault(self)
        elif self.path == "/":
            with open(os.path.join(self.directory, "index.html"), "rb") as page:
                self.send("text/html", REPORTER + page.read())
        else:
            super().do_GET()

    def do_POST(self):
        said = self.rfile.read(int(self.headers["Content-Length"])).decode()
        self.send("text/plain", b"")
        self.server.said.put(said)

    def send(self, content_type, body):
        self.send_response(200)
        self.send_header("Content-Type", content_type)
        self.end_headers()
        self.wfile.write(body)

    def log_message(self, *_):
        pass


def first_step_despite(fault):
    handler = functools.partial(Request, directory=os.environ["SITE"])
    server = http.server.ThreadingHTTPServer(("127.0.0.1", 0), handler)
    server.fault, server.met_fault = fault, False
    server.said, server.is_over = queue.Queue(), threading.Event()
    threading.Thread(target=server.serve_forever, daemon=True).start()
    with server, tempfile.TemporaryDirectory(ignore_cleanup_errors=True) as profile:
        browser = subprocess.Popen(
            [CHROMIUM, "--headless", "--no-sandbox", "--disable-background-networking",
             f"--user-data-dir={profile}", f"http://127.0.0.1:{server.server_port}/"],
            stdout=subprocess.DEVNULL, stderr=subprocess.DEVNULL, start_new_session=True)
        try:
            said = server.said.get(timeout=PATIENCE_SECONDS)
            return said if server.met_fault else "The page asked for no worker."
        except queue.Empty:
            return "The page never stepped."
        finally:
            os.killpg(browser.pid, signal.SIGKILL)
            browser.wait()
            server.is_over.set()
            server.shutdown()


results = {fault.__name__: first_step_despite(fault) for fault in FAULTS}
wrong = {fault: said for fault, said in results.items() if said != FIRST_STEP}
assert not wrong, wrong
