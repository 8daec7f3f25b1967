#!/usr/bin/env python3
"""Measures where Chromium draws Hebrew wordings. Side by side, they have to come in the order that English ones would."""
import json

from built_server import call, headers, running
from chromium import open_tab

# Each word of an element that's in a right-to-left script, and each arrow, with its line and its place on that.
MEASURE = """(root) => {
  const found = [], texts = document.createTreeWalker(root, NodeFilter.SHOW_TEXT), range = new Range()
  while (texts.nextNode()) {
    for (const word of texts.currentNode.data.matchAll(/[\\u0590-\\u06ff]+|→/g)) {
      range.setStart(texts.currentNode, word.index)
      range.setEnd(texts.currentNode, word.index + word[0].length)
      const box = range.getBoundingClientRect()
      if (box.width > 0) found.push({ word: word[0], left: box.left, top: box.top, bottom: box.bottom })
    }
  }
  return found
}"""


def as_drawn(tab, selector):
    words = tab.run(f"({MEASURE})(document.querySelector({json.dumps(selector)}))")
    first = words[0]
    assert all(it["top"] < first["bottom"] for it in words), "they aren't on one line"
    return [it["word"] for it in sorted(words, key=lambda it: it["left"])]


def new_scope(client, language):
    return {f"{kind}_id": call("labels/add", kind=kind, name=name) for kind, name in [("client", client), ("language", language)]}


def log(scope, replaced, replacement, **more):
    call("corrections/log", scope=scope, proposal={"replaced": replaced, "replacement": replacement} | more)


def rule(scope, *answers):
    dispute = call("entries/one", scope=scope, wording=answers[0][0])["dispute"]
    call("rulings/decide", seen=dispute, answers=[{"wording": it[0], "meaning": it[1]} for it in answers], reason="")


def entry_of(scope, wording, screen=""):
    return f"/entries/{scope['client_id']}/{scope['language_id']}{screen}?wording={wording}"


def form_of(screen, scope):
    return f"/{screen}?client={scope['client_id']}&language={scope['language_id']}"


def type_correction(tab, scope, replaced, replacement, notice):
    tab.visit(form_of("log", scope))
    tab.wait_for_text(notice, lambda: (tab.type("#replaced", replaced), tab.type("#replacement", replacement)))


def check_withdrawal(tab):
    scope = new_scope("Acme", "Hebrew")
    log(scope, "כניסה", "התחברות")
    log(scope, "התחברות", "כניסה")
    tab.visit(entry_of(scope, "כניסה"))
    tab.wait_for_text("Withdraw this correction?", lambda: tab.click("[aria-label^=Withdraw]"))
    drawn = as_drawn(tab, ".change"), as_drawn(tab, "dialog[open]")
    assert drawn[0] == drawn[1] == ["כניסה", "→", "התחברות"], drawn


def check_meanings(tab):
    scope = new_scope("Zenith", "Ivrit")
    answers = [("אחד", "מפה"), ("שניים", "כרטיס"), ("שלוש", "תפריט")]
    for at in range(3):
        log(scope, answers[at][0], answers[(at + 1) % 3][0])
    rule(scope, *answers)
    type_correction(tab, scope, "בית", "אחד", "A lead chose")
    drawn = as_drawn(tab, ".forecast p")
    assert drawn == [word for answer in answers for word in answer], drawn


with running(), open_tab(headers["cookie"]) as tab:
    check_withdrawal(tab)
    check_meanings(tab)
