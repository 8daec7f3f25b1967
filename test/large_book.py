#!/usr/bin/env python3
"""Fills the built server with years' worth of corrections, and checks and times its answers."""
import itertools
import random
import time
from concurrent.futures import ThreadPoolExecutor

from built_server import call, running

CLIENTS, PAIRS_PER_CLIENT, CIRCLE_SIZE = 20, 475, 500
TANGLE_SIZE = 1500


def timed(route, **arguments):
    start = time.monotonic()
    result = call(route, **arguments)
    print(f"{route}: {(time.monotonic() - start) * 1000:.0f} ms")
    return result


def recommended(entry):
    return [it["wording"] for it in entry["answers"]]


def log_all(steps, **options):
    def log(step):
        call("corrections/log", scope=step[0], proposal={"replaced": step[1], "replacement": step[2]} | options)

    with ThreadPoolExecutor(8) as reviewers:
        list(reviewers.map(log, steps))


def fill():
    """Returns the scope that has the one long circle."""
    language = call("labels/add", kind="language", name="German")
    clients = [call("labels/add", kind="client", name=f"Client {n}") for n in range(CLIENTS)]
    scopes = [{"client_id": client, "language_id": language} for client in clients]
    steps = [(scope, f"früher {n}", f"später {n}") for scope in scopes for n in range(PAIRS_PER_CLIENT)]
    steps += [(scopes[0], f"Kreis {n}", f"Kreis {(n + 1) % CIRCLE_SIZE}") for n in range(CIRCLE_SIZE)]
    log_all(steps)
    return scopes[0]


def check(scope):
    counts = timed("book/search", wanted={})["counts"]
    assert [it["count"] for it in counts] == [1, 0, 0, CLIENTS * PAIRS_PER_CLIENT], counts
    found = timed("book/search", wanted={"words": "FRUHER 321"})["entries"]
    assert [recommended(it) for it in found] == [["später 321"]] * CLIENTS

    assert timed("disputes/waiting_count") == 1
    circle = timed("entries/one", scope=scope, wording="Kreis 7")
    assert len(circle["choices"]) == CIRCLE_SIZE and recommended(circle["summary"]) == []
    assert len(timed("book/terms", scope=scope)) == 2 * PAIRS_PER_CLIENT + CIRCLE_SIZE


def check_long_text(scope):
    """Text that's as long as a request allows is read once, and not again for each wording."""
    texts = ["r " * 800_000, "É" * 800_000, " ".join(f"{n}" for n in range(200_000))]
    slow = []
    for text in texts:
        for route, arguments in {
            "book/search": {"wanted": {"words": text}},
            "corrections/suggest": {"scope": scope, "typed": text},
            "entries/one": {"scope": scope, "wording": text},
            "entries/opening": {"scope": scope, "wording": text},
            "corrections/meanings": {"scope": scope, "replaced": text, "replacement": ""},
        }.items():
            start = time.monotonic()
            call(route, **arguments)
            if time.monotonic() - start > 3:  # Each takes about a thirtieth of that.
                slow.append((route, text[:6]))
    assert not slow, slow
    assert call("book/search", wanted={"words": texts[0]}) == call("book/search", wanted={"words": "r"})


def check_moves(scope):
    """The long circle is broken by moving a correction to another client, and closed by moving it back."""
    others = call("book/search", wanted={"words": "FRUHER 321"})["entries"]
    elsewhere = next(it["scope"] for it in others if it["scope"] != scope)
    for origin, destination, circle_count in ((scope, elsewhere, 0), (elsewhere, scope, 1)):
        listed = call("entries/one", scope=origin, wording="Kreis 7")["corrections"]
        [seen] = [it for it in listed if it["replaced"] == "Kreis 7"]
        move_id = seen.get("last_move", {}).get("id")
        timed("corrections/move", id=seen["id"], seen_move_id=move_id, destination=destination, keeps_spelling=False)
        assert call("disputes/waiting_count") == circle_count
    assert len(call("entries/one", scope=scope, wording="Kreis 7")["corrections"]) == CIRCLE_SIZE
    assert [it["may_withdraw"] for it in timed("corrections/my_latest")] == [True] * 6


def tangles():
    """Ways to link wordings so that many entries share the same corrections."""
    half, third, rng = range(TANGLE_SIZE // 2), range(TANGLE_SIZE // 3), random.Random(1)
    yield "hub", [("0", f"end {n}") for n in range(TANGLE_SIZE)]
    yield "comb", [(f"{n}", to) for n in half for to in (f"{n + 1}", f"end {n}")]
    yield "hourglass", [step for n in half for step in ((f"start {n}", "0"), ("0", f"end {n}"))]
    yield "circles", [step for n in third for step in (("0", f"a {n}"), (f"a {n}", f"b {n}"), (f"b {n}", f"a {n}"))]
    yield "drawn", [(f"{rng.randint(0, n // 20)}", f"{n + 1}") for n in range(TANGLE_SIZE)]


def check_tangle(name, steps):
    """Every screen still gets its answer, and the lead can put the tangle away."""
    print(f"{name}:")
    scope = {kind + "_id": call("labels/add", kind=kind, name=name) for kind in ("client", "language")}
    waiting_before = call("disputes/waiting_count")
    log_all([(scope, replaced, replacement) for replaced, replacement in steps])

    wordings = {wording for step in steps for wording in step}
    ends = wordings - {replaced for replaced, _ in steps}
    circle_count = len(set(steps) & {step[::-1] for step in steps}) // 2
    assert timed("disputes/waiting_count") == len(timed("disputes/waiting")) == waiting_before + circle_count
    counts = timed("book/search", wanted={"words": "0"} | scope)["counts"]
    assert [it["count"] for it in counts] == [circle_count, 0, 0, len(ends)], counts
    assert {it["wording"] for it in timed("book/terms", scope=scope)} == wordings
    listed = timed("entries/one", scope=scope, wording="0")["corrections"]
    assert sum(it["replaced"] == "0" for it in listed) == sum(replaced == "0" for replaced, _ in steps)
    call("labels/set_archived", id=scope["client_id"], is_archived=True)


def check_spellings():
    """Hundreds of circles have one wording between them, in other capitals, until one ruling ends them all."""
    print("spellings:")
    scope = {kind + "_id": call("labels/add", kind=kind, name="spellings") for kind in ("client", "language")}
    waiting_before = call("disputes/waiting_count")
    cases = itertools.product(*((letter, letter.upper()) for letter in "kreditkarte"))
    spellings = ["".join(letters) for letters in itertools.islice(cases, TANGLE_SIZE)]
    pairs = list(zip(spellings[::2], spellings[1::2]))
    log_all([(scope, *step) for pair in pairs for step in (pair, pair[::-1])], keeps_spelling=True)
    assert timed("disputes/waiting_count") == len(timed("disputes/waiting")) == waiting_before + len(pairs)
    assert timed("book/search", wanted=scope)["counts"][0]["count"] == len(pairs)
    assert {it["advice"] for it in timed("book/terms", scope=scope)} == {"wait"}

    chosen = spellings[0]
    circle = timed("entries/one", scope=scope, wording=chosen)
    assert len(circle["corrections"]) == TANGLE_SIZE
    timed("rulings/decide", seen=circle["dispute"], answers=[{"wording": chosen}], reason="")
    assert timed("disputes/waiting_count") == waiting_before
    assert [recommended(it) for it in timed("book/search", wanted=scope)["entries"]] == [[chosen]]
    terms = timed("book/terms", scope=scope)
    assert len(terms) == TANGLE_SIZE and [it["wording"] for it in terms if "keep" in it["advice"]] == [chosen]


def check_lookalikes(name, parts, gap):
    """Hundreds of wordings have the same capitals, so each is compared with all the others."""
    print(f"{name}:")
    scope = {kind + "_id": call("labels/add", kind=kind, name=name) for kind in ("client", "language")}
    waiting_before = call("disputes/waiting_count")
    wordings = [gap.join(it) for it in itertools.islice(itertools.product(parts, repeat=11), TANGLE_SIZE)]
    circling, others = wordings[: TANGLE_SIZE // 2], wordings[TANGLE_SIZE // 2 :]
    pairs = list(zip(circling[::2], circling[1::2]))
    steps = [step for pair in pairs for step in (pair, pair[::-1])] + [(it, "end") for it in others]
    log_all([(scope, *step) for step in steps], keeps_spelling=True)

    start = time.monotonic()
    assert timed("disputes/waiting_count") == len(timed("disputes/waiting")) == waiting_before + len(pairs)
    assert {it["wording"] for it in timed("book/terms", scope=scope)} == {*wordings, "end"}
    assert time.monotonic() - start < 20  # They take under a second.
    call("labels/set_archived", id=scope["client_id"], is_archived=True)


def check_meanings():
    """A lead gives six meanings to a wording with hundreds of replacements, and long chains lead into it."""
    print("meanings:")
    scope = {kind + "_id": call("labels/add", kind=kind, name="meanings") for kind in ("client", "language")}
    names, length = [f"{n}" * 120 for n in range(6)], TANGLE_SIZE // 12
    log_all([(scope, "hub", f"end {n}") for n in range(TANGLE_SIZE // 2)])
    for n, name in enumerate(names):
        chain = [f"start {n} {step}" for step in range(length)] + ["hub"]
        log_all([(scope, *step) for step in zip(chain, chain[1:])], source_term=name)

    assert len(timed("entries/one", scope=scope, wording="hub")["open_to_ruling"]) == 6 * length + 1
    dispute = timed("entries/opening", scope=scope, wording="hub")["dispute"]
    assert len(dispute["wordings"]) == TANGLE_SIZE // 2 + 1
    answers = [{"wording": f"end {n}", "meaning": name} for n, name in enumerate(names)]
    timed("rulings/decide", seen=dispute, answers=answers, reason="")

    advice = {it["wording"]: it["advice"] for it in timed("book/terms", scope=scope)}
    assert advice["end 2"] == {"keep": [answers[2]]} and advice["hub"] == advice["end 7"]
    assert all(advice[f"start {n} 0"] == {"replace": [answer]} for n, answer in enumerate(answers))
    assert len(timed("entries/one", scope=scope, wording="hub")["summary"]["narrowed"]) == 6 * length
    assert [it["answers"] for it in timed("book/search", wanted={"words": names[5]})["entries"]] == [answers]
    assert timed("corrections/meanings", scope=scope, replaced="HUB", replacement="") == names


with running():
    scope = fill()
    check(scope)
    check_moves(scope)
    check_long_text(scope)
    for name, steps in tangles():
        check_tangle(name, steps)
    check_spellings()
    check_lookalikes("accents", ["πο", "πό"], "")
    check_lookalikes("capitals", ["aß", "ASS"], " ")
    check_meanings()
