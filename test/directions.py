#!/usr/bin/env python3
"""Measures where Chromium draws Arabic and Hebrew names, and the text around them."""
import sys, tempfile
from built_server import serving
from chromium import browsing

# Each paragraph's characters in the text's order, as [character, left, top, bottom].
MEASURE = """selector => {
  const paragraphs = new Map(), range = new Range()
  for (const root of document.querySelectorAll(selector)) {
    const texts = document.createTreeWalker(root, NodeFilter.SHOW_TEXT)
    while (texts.nextNode()) {
      const text = texts.currentNode
      let block = text.parentElement
      if (!block.checkVisibility()) continue
      while (getComputedStyle(block).display == "inline") block = block.parentElement
      if (!paragraphs.has(block)) paragraphs.set(block, [])
      for (const found of text.data.matchAll(/[^\\s\\p{Cf}]/gu)) {
        range.setStart(text, found.index)
        range.setEnd(text, found.index + found[0].length)
        const box = range.getBoundingClientRect()
        paragraphs.get(block).push([found[0], box.left, box.top, box.bottom])
      }
    }
  }
  return [...paragraphs.values()]
}"""

mistakes = set()


class Event:
    """One heat, whose swimmers are given as (name, club)."""

    def __init__(self, referee, meet, swimmers, final_size, name="100 Free"):
        lines = "\n".join(f"1,{i + 1},{swimmer},{club}" for i, (swimmer, club) in enumerate(swimmers))
        self.referee, self.swimmers, self.entries = referee, swimmers, 0
        self.id = referee.call("setup/add_event", meet_id=meet, name=name, final_size=final_size, start_list=lines)

    def write(self, name, **arguments):
        self.referee.call(name, event_id=self.id, **arguments)
        self.entries += 1

    def enter(self, lane, **typed):
        self.write("timing/enter", spot=spot(lane), swimmer=self.swimmers[lane - 1][0], typed=typed)

    def propose(self, lane, time):
        self.write("timing/propose", spot=spot(lane), typed={"time": time, "reason": "Soft touch"})

    def rule(self, **ruling):
        self.write("rulings/sign", ruling=ruling, seen=self.entries, reason="Checked")


def spot(lane):
    return {"heat": 1, "lane": lane}


def expect_order(tab, selector, *pieces):
    """The first element that matches has these pieces, and draws them from left to right."""
    characters = tab.run(MEASURE, selector)[0]
    text, start, lefts = "".join(it[0] for it in characters), 0, []
    for piece in pieces:
        piece = piece.replace(" ", "")
        start = text.index(piece, start) + len(piece)
        drawn = [it[1] for it in characters[start - len(piece) : start]]
        lefts += drawn if piece.isascii() else sorted(drawn)
    if lefts != sorted(lefts):
        mistakes.add(f"{selector} isn't drawn as {pieces}")


def check_proposal(referee, meet, tab):
    nour = "نور خليل"
    event = Event(referee, meet, [("Ada", "Otters"), (nour, "Otters")], 8)
    event.enter(1, pad="59.00")
    event.enter(2, pad="1:00.00")
    event.rule(confirm_heat=1)
    event.propose(2, "58.00")
    tab.visit(f"/events/{event.id}?tab=history")
    expect_order(tab, ".proposal p", "Correction proposed for", nour, "1:00.00", "→", "58.00")
    expect_order(tab, ".entry-proposal h3", nour, "#4")


def check_history(referee, meet, tab):
    noa, mia, sara, renamed, club = "נועה כהן", "מיה לוי", "שרה גל", "שרה דן", "מכבי"
    event = Event(referee, meet, [(noa, club), (mia, club), (sara, club)], 1)
    for lane, time in enumerate(["59.00", "59.00", "1:00.00"], 1):
        event.enter(lane, pad=time)
    event.rule(confirm_heat=1)
    event.rule(settle_swim_off=[spot(1), spot(2)])
    event.rule(declare=[])
    event.rule(relist=[spot(3), renamed, club])
    tab.visit(f"/events/{event.id}?tab=history")
    expect_order(tab, ".entry-swim_off .entry-detail", "1st", noa, "2nd", mia)
    expect_order(tab, ".list-lines p:last-child", "Reserves:", mia, renamed)
    expect_order(tab, ".entry-relisting .entry-detail", sara, club, "→", renamed, club)


with tempfile.TemporaryDirectory() as folder, serving(folder) as referee, browsing(referee) as tab:
    meet = referee.call("setup/add_meet", name="Gala", date="2027-03-01")
    check_proposal(referee, meet, tab)
    check_history(referee, meet, tab)

sys.exit("\n".join(sorted(mistakes)) or None)
