#!/usr/bin/env python3
"""Measures where Chromium draws Arabic and Hebrew names, and the text around them."""
import itertools, re, sys, tempfile, unicodedata
from built_server import serving
from chromium import browsing

# Each paragraph's characters in the text's order, as [character, left, top, bottom].
MEASURE = """selector => {
  const paragraphs = new Map(), range = new Range()
  for (const root of document.querySelectorAll(selector)) {
    const texts = document.createTreeWalker(root, NodeFilter.SHOW_TEXT)
    while (texts.nextNode()) {
      const text = texts.currentNode
      let block = text.parentElement
      if (!block.checkVisibility()) continue
      while (getComputedStyle(block).display == "inline") block = block.parentElement
      if (!paragraphs.has(block)) paragraphs.set(block, [])
      for (const found of text.data.matchAll(/[^\\s\\p{Cf}]/gu)) {
        range.setStart(text, found.index)
        range.setEnd(text, found.index + found[0].length)
        const box = range.getBoundingClientRect()
        paragraphs.get(block).push([found[0], box.left, box.top, box.bottom])
      }
    }
  }
  return [...paragraphs.values()]
}"""

# The same for texts that the page would show in an error, a title or a list of choices.
MEASURE_TEXTS = """texts => {
  const samples = texts.map(textContent =>
    Object.assign(document.createElement("p"), { className: "sample", textContent }))
  document.body.append(...samples)
  const paragraphs = (%s)(".sample")
  for (const sample of samples) sample.remove()
  return paragraphs
}""" % MEASURE

# A press that comes before the page's script is dropped, so this is tried until it's true.
OPEN_DIALOG = """(buttons, i) => {
  if (!document.querySelector("dialog")) document.querySelectorAll(buttons)[i].click()
  return !!document.querySelector("dialog[open]:not(:has(.skeleton))")
}"""

mistakes = set()


class Event:
    """One heat, whose swimmers are given as (name, club)."""

    def __init__(self, referee, meet, swimmers, final_size, name="100 Free"):
        lines = "\n".join(f"1,{i + 1},{swimmer},{club}" for i, (swimmer, club) in enumerate(swimmers))
        self.referee, self.swimmers, self.entries, self.pads = referee, swimmers, 0, {}
        self.id = referee.call("setup/add_event", meet_id=meet, name=name, final_size=final_size, start_list=lines)

    def write(self, name, **arguments):
        self.referee.call(name, event_id=self.id, **arguments)
        self.entries += 1

    def enter(self, lane, **typed):
        self.pads[lane] = typed["pad"]
        self.write("timing/enter", spot=spot(lane), swimmer=self.swimmers[lane - 1][0], typed=typed)

    def propose(self, lane, time):
        self.write("timing/propose", spot=spot(lane), typed={"time": time, "reason": "Soft touch"})

    def rule(self, **ruling):
        self.write("rulings/sign", ruling=ruling, seen=self.entries, reason="Checked")


def spot(lane):
    return {"heat": 1, "lane": lane}


def expect_order(tab, selector, *pieces):
    """The first element that matches has these pieces, and draws them from left to right."""
    characters = tab.run(MEASURE, selector)[0]
    text, start, lefts = "".join(it[0] for it in characters), 0, []
    for piece in pieces:
        piece = piece.replace(" ", "")
        start = text.index(piece, start) + len(piece)
        drawn = [it[1] for it in characters[start - len(piece) : start]]
        lefts += drawn if piece.isascii() else sorted(drawn)
    if lefts != sorted(lefts):
        mistakes.add(f"{selector} isn't drawn as {pieces}")


def check_proposal(referee, meet, tab):
    nour = "نور خليل"
    event = Event(referee, meet, [("Ada", "Otters"), (nour, "Otters")], 8)
    event.enter(1, pad="59.00")
    event.enter(2, pad="1:00.00")
    event.rule(confirm_heat=1)
    event.propose(2, "58.00")
    tab.visit(f"/events/{event.id}?tab=history")
    expect_order(tab, ".proposal p", "Correction proposed for", nour, "1:00.00", "→", "58.00")
    expect_order(tab, ".entry-proposal h3", nour, "#4")


def check_history(referee, meet, tab):
    noa, mia, sara, renamed, club = "נועה כהן", "מיה לוי", "שרה גל", "שרה דן", "מכבי"
    event = Event(referee, meet, [(noa, club), (mia, club), (sara, club)], 1)
    for lane, time in enumerate(["59.00", "59.00", "1:00.00"], 1):
        event.enter(lane, pad=time)
    event.rule(confirm_heat=1)
    event.rule(settle_swim_off=[spot(1), spot(2)])
    event.rule(declare=[])
    event.rule(relist=[spot(3), renamed, club])
    tab.visit(f"/events/{event.id}?tab=history")
    expect_order(tab, ".entry-swim_off .entry-detail", "1st", noa, "2nd", mia)
    expect_order(tab, ".list-lines p:last-child", "Reserves:", mia, renamed)
    expect_order(tab, ".entry-relisting .entry-detail", sara, club, "→", renamed, club)


# Each ends in a period, which is only drawn at its left if it reads in its own direction. Some have
# the stray marks that come with pasted text.
SWIMMERS = ["נועה כ.", "\u2069نور خ.", "מיה\u2067 ל.", "שרה\u2029ג.", "Ada\u202e"]
CLUB, OTHER_CLUB, RENAMED, MEET, EVENT, REFEREE = "מכבי ח.", "الأهلي م.", "רות ד.", "גביע א.", "חופשי ב.", "דנה ש."


def letters(text):
    return "".join(it for it in text if not it.isspace() and unicodedata.category(it) != "Cf")


NAMES = [letters(it) for it in [*SWIMMERS, CLUB, OTHER_CLUB, RENAMED, MEET, EVENT, REFEREE]]
PIECE = re.compile("|".join([*map(re.escape, NAMES), "."]))


def expect_english_order(paragraphs):
    """On each line, a name runs its own way, and the names and all else run from left to right."""
    for characters in paragraphs:
        text = "".join(it[0] for it in characters)
        if not any(name in text for name in NAMES):
            continue
        drawn = []
        for piece in PIECE.finditer(text):
            for _, line in itertools.groupby(characters[piece.start() : piece.end()], lambda it: it[2]):
                drawn += list(line)[:: 1 if piece[0].isascii() else -1]
        for (_, left, top, bottom), (_, next_left, next_top, next_bottom) in itertools.pairwise(drawn):
            if top < (next_top + next_bottom) / 2 < bottom and next_left < left:
                mistakes.add(f"out of order: {text}")


def expect_screen_in_order(tab, address):
    """Takes in the screen's title and choices, its printout, and every dialog that it can open."""
    tab.visit(address)
    texts = tab.run("() => [...document.querySelectorAll('title, option')].map(it => it.text)")
    expect_english_order(tab.run(MEASURE_TEXTS, texts))
    for media in ["print", "screen"]:
        tab.send("Emulation.setEmulatedMedia", media=media)
        expect_english_order(tab.run(MEASURE, "body"))
    buttons = "main :is(.actions, .call:not(.heats-waiting), .heat) button"
    for i in range(tab.run("selector => document.querySelectorAll(selector).length", buttons)):
        tab.wait_until(OPEN_DIALOG, buttons, i)
        expect_english_order(tab.run(MEASURE, "dialog"))
        expect_fields_in_order(tab)
        tab.run("() => document.querySelector('dialog').requestClose()")
        tab.wait_until("() => !document.querySelector('dialog')")
    expect_fields_in_order(tab)


def expect_fields_in_order(tab):
    for value in tab.run("() => [...document.querySelectorAll('input:dir(ltr)')].map(it => it.value)"):
        if letters(value) in NAMES and not letters(value).isascii():
            mistakes.add(f"a field runs from left to right: {value}")


def refusals(event):
    """Every refusal that a lane's rulings, readings, proposals and notes would get now."""
    kinds = "disqualify reinstate approve reject reverse_correction reverse_swim_off withdraw reverse_withdrawal"
    rulings = [{"confirm_heat": 1}, {"declare": []}, {"settle_swim_off": []}]
    calls = [("setup/add_swimmers", {"start_list": f"{at},{SWIMMERS[0]},{CLUB}"}) for at in ["1,2", "2,1"]]
    for lane, (swimmer, club) in enumerate(event.swimmers, 1):
        rulings += [{kind: spot(lane)} for kind in kinds.split()] + [{"relist": [spot(lane), swimmer, club]}]
        at = {"spot": spot(lane)}
        if lane in event.pads:
            calls += [
                ("setup/remove_swimmer", at | {"swimmer": swimmer}),
                ("timing/enter", at | {"swimmer": swimmer, "typed": {"is_no_time": True}}),
                ("timing/enter", at | {"swimmer": swimmer, "typed": {"pad": "50.00"}}),
                ("timing/propose", at | {"typed": {"time": event.pads[lane], "reason": "Again"}}),
            ]
        else:
            calls.append(("notes/add", at | {"text": "Early"}))
    ask = lambda ruling: event.referee.call("rulings/preview", event_id=event.id, ruling=ruling, seen=event.entries)
    problems = [ask(ruling).get("problem") for ruling in rulings]
    return [it for it in problems if it] + [event.referee.refusal(name, event_id=event.id, **it) for name, it in calls]


def check_every_screen(referee, tab):
    referee.call("account/rename", name={"was": "Meet referee", "now": REFEREE})
    meet = referee.call("setup/add_meet", name=MEET, date="2027-03-01")
    event = Event(referee, meet, [(it, CLUB) for it in SWIMMERS], 2, EVENT)
    board = f"/events/{event.id}"

    def look():
        lanes = [f"{board}/heats/1/lanes/{lane}" for lane in range(1, 6)]
        for address in [board, f"{board}?tab=heats", f"{board}?tab=history", *lanes]:
            expect_screen_in_order(tab, address)
        expect_english_order(tab.run(MEASURE_TEXTS, refusals(event)))

    for lane in [1, 2, 3]:
        event.enter(lane, pad="59.00", watch_1="58.00")
    event.propose(1, "58.00")
    look()
    event.rule(reject=spot(1))
    event.enter(4, pad="1:00.00")
    event.enter(5, pad="1:00.00")
    look()
    event.rule(confirm_heat=1)
    look()
    event.rule(resize=3)
    look()
    event.rule(declare=[spot(2), spot(1), spot(3)])
    event.rule(resize=2)
    event.rule(settle_swim_off=[spot(2), spot(1), spot(3)])
    event.propose(4, "59.00")
    event.rule(approve=spot(4))
    for kind in ["reverse_correction", "withdraw", "reverse_withdrawal", "disqualify", "reinstate"]:
        event.rule(**{kind: spot(4 if kind == "reverse_correction" else 2)})
    event.rule(relist=[spot(3), RENAMED, OTHER_CLUB])
    event.swimmers[2] = (RENAMED, OTHER_CLUB)
    event.rule(declare=[])
    event.rule(withdraw=spot(1))
    event.rule(disqualify=spot(5))
    referee.call("notes/add", event_id=event.id, spot=spot(1), text="Cramp")
    look()
    missed = referee.call("rulings/preview", event_id=event.id, ruling={"declare": []}, seen=0)["missed"]
    expect_english_order(tab.run(MEASURE_TEXTS, [it["summary"] for it in missed]))
    for address in [f"{board}/final/1", f"{board}/final/2", f"/meets/{meet}", "/meets", "/people", "/account"]:
        expect_screen_in_order(tab, address)


with tempfile.TemporaryDirectory() as folder, serving(folder) as referee, browsing(referee) as tab:
    meet = referee.call("setup/add_meet", name="Gala", date="2027-03-01")
    check_proposal(referee, meet, tab)
    check_history(referee, meet, tab)
    check_every_screen(referee, tab)

sys.exit("\n".join(sorted(mistakes)) or None)
