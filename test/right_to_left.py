#!/usr/bin/env python3
"""Measures where Chromium draws Hebrew wordings. Side by side, they have to come in the order that English ones would."""
import itertools
import json

from built_server import call, headers, running
from chromium import open_tab

# Each word of an element that's in a right-to-left script, and each arrow, with its paragraph and its box.
MEASURE = """(root) => {
  const found = [], texts = document.createTreeWalker(root, NodeFilter.SHOW_TEXT), range = new Range()
  const paragraphs = []
  while (texts.nextNode()) {
    let parent = texts.currentNode.parentElement
    while (getComputedStyle(parent).display == "inline") parent = parent.parentElement
    if (parent.matches(".proof")) continue  // A draft is the translator's own text, and runs its own way.
    if (!paragraphs.includes(parent)) paragraphs.push(parent)
    const paragraph = paragraphs.indexOf(parent)
    for (const word of texts.currentNode.data.matchAll(/[\\u0590-\\u06ff][\\u0590-\\u06ff'’]*|→/g)) {
      range.setStart(texts.currentNode, word.index)
      range.setEnd(texts.currentNode, word.index + word[0].length)
      const box = range.getBoundingClientRect()
      if (box.width > 0) found.push({ word: word[0], paragraph, left: box.left, top: box.top, bottom: box.bottom })
    }
  }
  return found
}"""


def as_drawn(tab, selector):
    words = tab.run(f"({MEASURE})(document.querySelector({json.dumps(selector)}))")
    first = words[0]
    assert all(it["top"] < first["bottom"] for it in words), "they aren't on one line"
    return [it["word"] for it in sorted(words, key=lambda it: it["left"])]


def new_scope(client, language):
    return {f"{kind}_id": call("labels/add", kind=kind, name=name) for kind, name in [("client", client), ("language", language)]}


def log(scope, replaced, replacement, **more):
    call("corrections/log", scope=scope, proposal={"replaced": replaced, "replacement": replacement} | more)


def rule(scope, *answers):
    dispute = call("entries/one", scope=scope, wording=answers[0][0])["dispute"]
    call("rulings/decide", seen=dispute, answers=[{"wording": it[0], "meaning": it[1]} for it in answers], reason="")


def entry_of(scope, wording, screen=""):
    return f"/entries/{scope['client_id']}/{scope['language_id']}{screen}?wording={wording}"


def form_of(screen, scope):
    return f"/{screen}?client={scope['client_id']}&language={scope['language_id']}"


def type_correction(tab, scope, replaced, replacement, notice):
    tab.visit(form_of("log", scope))
    tab.wait_for_text(notice, lambda: (tab.type("#replaced", replaced), tab.type("#replacement", replacement)))


def check_withdrawal(tab):
    scope = new_scope("Acme", "Hebrew")
    log(scope, "כניסה", "התחברות")
    log(scope, "התחברות", "כניסה")
    tab.visit(entry_of(scope, "כניסה"))
    tab.wait_for_text("Withdraw this correction?", lambda: tab.click("[aria-label^=Withdraw]"))
    drawn = as_drawn(tab, ".change"), as_drawn(tab, "dialog[open]")
    assert drawn[0] == drawn[1] == ["כניסה", "→", "התחברות"], drawn


def check_meanings(tab):
    scope = new_scope("Zenith", "Ivrit")
    answers = [("אחד", "מפה"), ("שניים", "כרטיס"), ("שלוש", "תפריט")]
    for at in range(3):
        log(scope, answers[at][0], answers[(at + 1) % 3][0])
    rule(scope, *answers)
    type_correction(tab, scope, "בית", "אחד", "A lead chose")
    drawn = as_drawn(tab, ".forecast p")
    assert drawn == [word for answer in answers for word in answer], drawn


def reversed_pairs(tab):
    """Each wording is one word, so any two on a line have to be drawn in the order that they're written."""
    words = tab.run(f"({MEASURE})(document.body)")
    assert len(words) > 1, "there's nothing to compare"
    return [
        (one["word"], other["word"])
        for one, other in itertools.combinations(words, 2)
        if one["paragraph"] == other["paragraph"] and other["top"] < (one["top"] + one["bottom"]) / 2 and other["left"] < one["left"]
    ]


def check_every_screen(tab):
    """The book has each kind of entry, in Hebrew and Arabic, and every sentence about them is looked at."""
    scope, elsewhere = new_scope("Birke", "Mixed"), new_scope("Cedar", "Arabic")
    for replaced, replacement, term in [
        ("אב", "גד", "מפה"), ("גד", "הו", "דף"), ("הו", "אב", "עץ"), ("זח", "אב", "מפה"), ("טי", "הו", ""),
        ("دار", "بيت", "منزل"), ("بيت", "حجرة", "سكن"), ("حجرة", "دار", ""), ("دار", "قصر", ""), ("بيت", "كوخ", ""), ("شقة", "دار", ""),
        ("ים", "הר", ""), ("ים", "גן", ""), ("יד", "הר", ""),
    ]:
        log(scope, replaced, replacement, source_term=term)
    rule(scope, ("אב", "מפה"), ("גד", "דף"), ("גד", "עץ"))
    log(scope, "גד", "הר")
    dispute = call("entries/opening", scope=scope, wording="יד")["dispute"]
    answers = [{"wording": "יד", "meaning": "גוף"}, {"wording": "הר", "meaning": "נוף"}, {"wording": "הר", "meaning": "טבע"}]
    call("rulings/decide", seen=dispute, answers=answers, reason="")
    log(scope, "עט", "דיו")
    log(scope, "גד", "דיו")
    log(elsewhere, "دار", "بيت")
    [moved] = call("entries/one", scope=elsewhere, wording="دار")["corrections"]
    call("corrections/move", id=moved["id"], destination=scope, keeps_spelling=False)

    faults = {}

    def look(name):
        if pairs := reversed_pairs(tab):
            faults[name] = pairs

    pages = [("/", "Proposed, but not adopted"), ("/circles", "Unsettled circle"), (entry_of(scope, "ים", "/rule"), "Your ruling")]
    pages += [(entry_of(scope, "دار"), "Moved from"), (entry_of(scope, "דיו"), "Challenges the ruling")]
    pages += [(entry_of(scope, "גן"), "has also been corrected"), (entry_of(scope, "אב"), "Review the ruling")]
    for path, text in pages:
        tab.visit(path)
        tab.wait_for_text(text)
        look(text)
    tab.wait_for_text("Stands for", lambda: tab.click(".segmented button"))
    look("Stands for")

    tab.visit(form_of("check", scope))
    tab.wait_for_text("is right for", lambda: tab.type(".draft", "אב גד הו זח טי دار ים הר"))
    look("the draft check")
    for replaced, replacement, notice in [
        ("אב", "הו", "shown as a challenge"),
        ("סל", "אב", "If you mean one of those"),
        ("دار", "سقف", "already disagree"),
        ("דיו", "עט", "closes a circle"),
    ]:
        type_correction(tab, scope, replaced, replacement, notice)
        look(notice)
    log(elsewhere, "ג’יפ", "רכב")
    type_correction(tab, elsewhere, "ג'יפ", "אוטו", "To match the book's spelling")
    look("respelling")

    for button, text in [("Withdraw", "Withdraw this correction?"), ("Move", "Move this correction")]:
        tab.visit("/log")
        tab.wait_for_text(text, lambda: tab.click(f"[aria-label^={button}]"))
        look(text)
    assert not faults, faults


with running(), open_tab(headers["cookie"]) as tab:
    check_withdrawal(tab)
    check_meanings(tab)
    check_every_screen(tab)
