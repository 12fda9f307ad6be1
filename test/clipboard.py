#!/usr/bin/env python3
"""Presses Share on the built page, in a browser that refuses the clipboard.

A page test's browser always allows it, so only this sees what the page does in its place.
"""
import re
import sys

import built_page

SHARE = """async () => {
  navigator.clipboard.writeText = navigator.clipboard.write = () =>
    Promise.reject(new DOMException("Write permission denied.", "NotAllowedError"))
  document.execCommand = () => false
  const sleep = (ms) => new Promise((resolve) => setTimeout(resolve, ms))
  while (document.querySelectorAll(".lane").length !== 2) await sleep(20)
  const buttons = [...document.querySelectorAll("button")]
  buttons.find((button) => button.textContent.trim() === "Share").click()
  await sleep(12_000)
  return { site: location.origin, text: document.body.innerText }
}"""

# The link that's shared leaves out an order of A alone.
DESIGN = "c3e4g4a5s1-d4g3a3c5z2.fff-fbr-rrr-rrr.A.24.80.roll"
SHARED = "c3e4g4a5s1-d4g3a3c5z2.fff-fbr-rrr-rrr.24.80.roll"

page = built_page.run(SHARE, DESIGN)
offered = set(re.findall(r"Copy this link to share the design: (\S+)", page["text"]))
if offered != {f"{page['site']}/#{SHARED}"}:
    sys.exit(f"12 s after Share, the links on the page were {sorted(offered)}.")
