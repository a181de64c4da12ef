#!/usr/bin/env python3
# Whatever soaks when it's pressed has to block the context menu, and nothing else may.
# A page test can't see whether an event's default was prevented, so this asks Chromium itself.
import html, http.server, os, re, shutil, subprocess, sys, tempfile, threading

site = os.environ["SITE"]
chromium = os.environ.get("CHROME_PATH") or os.environ.get("CHROME") or shutil.which("chromium")
if not chromium:
    with open(os.environ["SKIP_FILE"], "w") as file:
        file.write("Chromium wasn't found")
    sys.exit(0)

# This runs in the page, and leaves its answer in the title.
probe = """
const pause = () => new Promise(done => setTimeout(done, 1));
const allowsMenu = element =>
  element.dispatchEvent(new MouseEvent("contextmenu", { bubbles: true, cancelable: true }));

async function soaksAfter(type, element) {
  element.dispatchEvent(new PointerEvent(type, { bubbles: true, pointerId: 1, isPrimary: true }));
  await pause();
  return document.querySelector("#soak").ariaPressed == "true";
}

while (!document.querySelector("#soak")) await pause();
const faults = [], soakers = [];
for (const element of document.querySelectorAll("main *")) {
  if (!element.isConnected) continue;
  const blocksMenu = !allowsMenu(element), soaks = await soaksAfter("pointerdown", element);
  await soaksAfter("pointerup", document.querySelector("main"));
  if (soaks) soakers.push(element);
  if (soaks != blocksMenu) faults.push(`<${element.localName} class="${element.classList}">`);
}

for (const selector of ["#soak", ".sponge"]) {
  if (!soakers.includes(document.querySelector(selector))) faults.push(`${selector} doesn't soak`);
}

document.title = faults.length ? `${faults.length} faults, such as ${faults[0]}` : "ok";
"""


class Site(http.server.SimpleHTTPRequestHandler):
    def __init__(self, *args):
        super().__init__(*args, directory=site)

    def do_GET(self):
        if self.path == "/probe.js":
            self.answer("text/javascript", probe)
        elif self.path == "/":
            with open(f"{site}/index.html") as file:
                self.answer("text/html", file.read() + '<script type="module" src="/probe.js"></script>')
        else:
            super().do_GET()

    def answer(self, content_type, body):
        self.send_response(200)
        self.send_header("Content-Type", content_type)
        self.end_headers()
        self.wfile.write(body.encode())

    def log_message(self, *args):
        pass


server = http.server.ThreadingHTTPServer(("127.0.0.1", 0), Site)
threading.Thread(target=server.serve_forever, daemon=True).start()
with tempfile.TemporaryDirectory(ignore_cleanup_errors=True) as profile:
    page = subprocess.run(
        [chromium, "--headless", "--no-sandbox", f"--user-data-dir={profile}", "--dump-dom",
         "--virtual-time-budget=5000", f"http://127.0.0.1:{server.server_port}/"],
        capture_output=True, text=True, timeout=120, check=True,
    ).stdout

answer = html.unescape(re.search("<title>(.*?)</title>", page)[1])
sys.exit(0 if answer == "ok" else answer)
