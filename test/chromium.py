# Runs JavaScript in the built page, for the scripts beside this file.
import html, http.server, os, re, shutil, subprocess, sys, tempfile, threading

prelude = """
const pause = (ms = 1) => new Promise(done => setTimeout(done, ms));
const texts = selector => [...document.querySelectorAll(selector)].map(element => element.textContent);
while (!document.querySelector("#soak")) await pause();
"""


# `setup` runs before the page starts, and `probe` once it's drawn. The probe leaves its answer in
# the title, and this exits with that answer unless it's "ok".
def run_in_page(probe, setup="", query=""):
    site = os.environ["SITE"]
    chromium = os.environ.get("CHROME_PATH") or os.environ.get("CHROME") or shutil.which("chromium")
    if not chromium:
        with open(os.environ["SKIP_FILE"], "w") as file:
            file.write("Chromium wasn't found")
        sys.exit(0)

    class Site(http.server.SimpleHTTPRequestHandler):
        def __init__(self, *args):
            super().__init__(*args, directory=site)

        def do_GET(self):
            if self.path == "/setup.js":
                self.answer("text/javascript", setup)
            elif self.path == "/probe.js":
                self.answer("text/javascript", prelude + probe)
            elif self.path == f"/{query}":
                scripts = '<script src="/setup.js"></script><script type="module" src="/probe.js"></script>'
                with open(f"{site}/index.html") as file:
                    self.answer("text/html", file.read() + scripts)
            else:
                super().do_GET()

        def answer(self, content_type, body):
            self.send_response(200)
            self.send_header("Content-Type", content_type)
            self.end_headers()
            self.wfile.write(body.encode())

        def log_message(self, *args):
            pass

    server = http.server.ThreadingHTTPServer(("127.0.0.1", 0), Site)
    threading.Thread(target=server.serve_forever, daemon=True).start()
    with tempfile.TemporaryDirectory(ignore_cleanup_errors=True) as profile:
        page = subprocess.run(
            [chromium, "--headless", "--no-sandbox", f"--user-data-dir={profile}", "--dump-dom",
             "--virtual-time-budget=20000", f"http://127.0.0.1:{server.server_port}/{query}"],
            capture_output=True, text=True, timeout=120, check=True,
        ).stdout

    answer = html.unescape(re.search("<title>(.*?)</title>", page)[1])
    sys.exit(0 if answer == "ok" else answer)
