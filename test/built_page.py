"""Runs the built page in Chromium, for the scripts in this folder."""
import http.server
import json
import os
import queue
import shutil
import signal
import subprocess
import sys
import tempfile
import threading
from pathlib import Path

SITE = Path(os.environ["SITE"])


class Site(http.server.SimpleHTTPRequestHandler):
    """Serves the built page with a script added, and takes what that script reports."""

    def __init__(self, *args):
        super().__init__(*args, directory=SITE)

    def do_GET(self):
        if self.path == "/":
            page = (SITE / "index.html").read_text()
            page = page.replace("<title>", '<script src="/script"></script><title>')
            self.reply("text/html", page)
        elif self.path == "/script":
            self.reply("text/javascript", self.server.script)
        else:
            super().do_GET()

    def do_POST(self):
        report = json.loads(self.rfile.read(int(self.headers["Content-Length"])))
        self.reply("text/plain", "")
        self.server.reports.put(report)

    def reply(self, content_type, text):
        self.send_response(200)
        self.send_header("Content-Type", content_type)
        self.end_headers()
        self.wfile.write(text.encode())

    def log_message(self, *_):
        pass


def start_chromium(address, profile):
    names = [os.environ.get("CHROME"), os.environ.get("CHROME_PATH"), "chromium", "google-chrome"]
    program = next((name for name in names if name and shutil.which(name)), None)
    if not program:
        sys.exit("Chromium isn't on the PATH.")
    flags = ["--headless", "--disable-background-networking", f"--user-data-dir={profile}"]
    if os.environ.get("STET_NO_BROWSER_SANDBOX") == "1":
        flags.append("--no-sandbox")
    return subprocess.Popen(
        [program, *flags, address],
        env={**os.environ, "TMPDIR": profile},
        stdout=subprocess.DEVNULL,
        stderr=subprocess.DEVNULL,
        start_new_session=True,
    )


def run(function, design, settings=None):
    """Opens the design, calls a JavaScript function ahead of the page, and gives its answer."""
    script = f"""
        ({function})({json.dumps(settings)})
          .catch((error) => ({{ error: String(error) }}))
          .then((report) => fetch("/report", {{ method: "POST", body: JSON.stringify(report) }}))
    """
    with (
        http.server.ThreadingHTTPServer(("127.0.0.1", 0), Site) as server,
        tempfile.TemporaryDirectory(ignore_cleanup_errors=True) as profile,
    ):
        server.script, server.reports = script, queue.Queue()
        threading.Thread(target=server.serve_forever, daemon=True).start()
        chromium = start_chromium(f"http://127.0.0.1:{server.server_port}/#{design}", profile)
        try:
            report = server.reports.get(timeout=120)
        except queue.Empty:
            report = {"error": "Chromium sent no report."}
        finally:
            os.killpg(chromium.pid, signal.SIGKILL)
            chromium.wait()
            server.shutdown()
    if "error" in report:
        sys.exit(report["error"])
    return report
