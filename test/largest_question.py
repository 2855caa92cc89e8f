#!/usr/bin/env python3
"""Puts the largest question to a panel that bets all at once, on the built server, and checks the
pooled odds against exact fractions. Then grows the largest tree below it, asks it again, and checks
the odds of a rare outcome."""
import json, os, random, re, subprocess, time, urllib.request
from concurrent.futures import ThreadPoolExecutor
from fractions import Fraction
from pathlib import Path

PANEL_SIZE, OUTCOMES, PASSWORD = 12, 8, "a-long-password"
LOW_LOTTERIES = [1, 3, 10, 20, 30, 50, 70, *range(100, 500, 50)]
LOTTERIES = [*LOW_LOTTERIES, 500, *(1000 - odds for odds in reversed(LOW_LOTTERIES))]
LOG = Path("server.log")


class Client:
    def __init__(self):
        self.opener = urllib.request.build_opener(
            urllib.request.ProxyHandler({}), urllib.request.HTTPCookieProcessor())

    def call(self, export, **arguments):
        request = urllib.request.Request(
            f"{os.environ['URL']}/_calls/{export}", json.dumps(arguments).encode(),
            {"content-type": "application/json", "origin": os.environ["URL"]})
        return json.loads(self.opener.open(request, timeout=60).read() or "null")


def wait_for(find):
    for _ in range(600):
        try:
            if found := find():
                return found
        except OSError:
            pass
        time.sleep(0.1)
    raise TimeoutError(LOG.read_text())


def signed_in(email):
    client = Client()
    client.call("account/sign_in", email=email, password=PASSWORD)
    return client


def invited(admin, number):
    email = f"scientist{number}@example.com"
    admin.call("people/invite", name=f"Scientist {number}", email=email, role="scientist")
    code = wait_for(lambda: re.findall(r"/reset#([\w.-]+)", LOG.read_text())[number:])[0]
    Client().call("reset/set_password", code=code, password=PASSWORD)
    return signed_in(email)


def largest_wording():
    outcomes = [{"id": i, "name": f"{i}" + "🌋" * 79, "definition": "🌋" * 300} for i in range(OUTCOMES)]
    return {"volcano": "🌋" * 60, "title": "🌋" * 200, "briefing": "🌋" * 4000, "outcomes": outcomes}


def open_largest_question(admin):
    asked = largest_wording()
    question = admin.call("drafts/add", asked=asked)
    admin.call("panels/add", id=question, person_ids=[it["id"] for it in admin.call("people/list")])
    admin.call("questions/open", id=question, seen=asked)
    return question


def random_beliefs(seed):
    cuts = [0, *sorted(random.Random(seed).sample(range(1000), OUTCOMES - 1)), 1000]
    return [end - start for start, end in zip(cuts, cuts[1:])]


def answer(scientist, question, beliefs):
    """Bets honestly on these beliefs, submits, and returns her exact best estimates."""
    ranges = []
    for outcome, belief in enumerate(beliefs):
        low, high = 0, 1000
        while inside := [odds for odds in LOTTERIES if low < odds < high]:
            odds = inside[len(inside) // 2]
            scientist.call("answers/choose", id=question, outcome=outcome, seen={"low": low, "high": high},
                           choice="outcome" if belief >= odds else "lottery")
            low, high = (odds, high) if belief >= odds else (low, odds)
        ranges.append({"low": low, "high": high})

    scientist.call("answers/submit", id=question, seen=ranges, reasoning="🌋" * 2000)
    lows, highs = sum(it["low"] for it in ranges), sum(it["high"] for it in ranges)
    return [it["low"] + Fraction(1000 - lows, highs - lows) * (it["high"] - it["low"]) for it in ranges]


def rounded(exact):
    odds = [int(it) for it in exact]
    for i in sorted(range(OUTCOMES), key=lambda i: odds[i] - exact[i])[:1000 - sum(odds)]:
        odds[i] += 1
    return odds


def average(estimates):
    return [Fraction(sum(column), len(estimates)) for column in zip(*estimates)]


def close(admin, question):
    waiting = [it["id"] for it in admin.call("questions/details", id=question)["panel"] if not it["has_submitted"]]
    admin.call("questions/close", id=question, warning={"has_odds": True, "left_out": waiting})


def check_largest_tree(admin, scientist, top):
    """Gives every outcome a follow-up, five questions deep, and has the first path answered."""
    asked = largest_wording() | {"briefing": ""}  # A tree doesn't show these, and they'd take 75 MB.
    level, path = [top], [top]
    for depth in range(2, 6):
        def follow_up(i):
            question = admin.call("drafts/add_follow_up", id=level[i // OUTCOMES], outcome=i % OUTCOMES, asked=asked)
            if depth < 5 or i == 0:
                admin.call("questions/open", id=question, seen=asked)
            return question

        with ThreadPoolExecutor(PANEL_SIZE) as threads:
            level = list(threads.map(follow_up, range(len(level) * OUTCOMES)))
        answer(scientist, level[0], random_beliefs(depth))
        close(admin, level[0])
        path.append(level[0])

    tree = {node["id"]: node for node in admin.call("trees/drawing", id=level[-1])}
    assert len(tree) == len(admin.call("questions/list")) == 4681
    assert len(scientist.call("trees/drawing", id=top)) == 4681 - 4095  # less the drafts

    reached = 1
    for question in path:
        node = tree[question]
        overall = [0 if it["has_zero"] else Fraction(it["parts"], it["whole"]) for it in node["overall"]]
        assert overall == [reached * Fraction(odds, 1000) for odds in node["pooled"]] and sum(overall) == reached > 0
        reached = overall[0]
    assert admin.call("trees/overall_odds", id=path[-1]) == tree[path[-1]]["overall"]


def check_kept_round(admin, panel, last_round, last_odds):
    """Asks it again, and has the whole panel keep their answers at once."""
    question = admin.call("drafts/ask_again", id=last_round)
    admin.call("questions/open", id=question, seen=largest_wording())

    def keep(scientist):
        submitted, own = scientist.call("answers/mine", id=last_round), scientist.call("answers/mine", id=question)
        assert own["keepable"] == submitted["ranges"]
        scientist.call("answers/keep", id=question, seen=own["ranges"], reasoning="🔥" * 2000)
        assert scientist.call("answers/mine", id=question) == submitted | {"reasoning": "🔥" * 2000}

    with ThreadPoolExecutor(PANEL_SIZE) as threads:
        list(threads.map(keep, panel))
    close(admin, question)
    assert [row["odds"] for row in admin.call("results/pooled", id=question)["outcomes"]] == last_odds


def check_false_limit(admin, panel):
    """Has the panel find an outcome so rare that rounding twice would wrongly call it "<0.1%"."""
    kinds = [[440, 20, 170, 20, 120, 60, 170, 0], [249, 170, 60, 60, 170, 170, 120, 1], [640, *[60] * 6, 0]]
    question = open_largest_question(admin)
    estimates = [answer(scientist, question, kinds[i % 3]) for i, scientist in enumerate(panel)]
    close(admin, question)
    exact, twice = average(estimates), rounded(average([rounded(it) for it in estimates]))
    assert twice[-1] == 0 and exact[-1] >= 1, (twice, exact)
    assert [row["odds"] for row in admin.call("results/pooled", id=question)["outcomes"]] == rounded(exact)


def run():
    wait_for(lambda: Client().opener.open(f"{os.environ['URL']}/healthz", timeout=5))
    admin = signed_in("admin@example.com")
    panel = [invited(admin, number) for number in range(PANEL_SIZE)]
    question = open_largest_question(admin)
    with ThreadPoolExecutor(PANEL_SIZE) as threads:
        estimates = list(threads.map(lambda i: answer(panel[i], question, random_beliefs(i)), range(PANEL_SIZE)))

    assert admin.call("results/pooled", id=question) is None
    close(admin, question)
    odds = [row["odds"] for row in admin.call("results/pooled", id=question)["outcomes"]]
    assert len(odds) == OUTCOMES and sum(odds) == 1000, odds

    # Each estimate is rounded to a tenth of a point, and then so is their average.
    assert odds == rounded(average([rounded(it) for it in estimates])), (odds, estimates)

    check_largest_tree(admin, panel[0], question)
    check_kept_round(admin, panel, question, odds)
    check_false_limit(admin, panel)


settings = {"ADMIN_EMAIL": "admin@example.com", "ADMIN_PASSWORD": PASSWORD, "SMTP": "log"}
with LOG.open("w") as log:
    server = subprocess.Popen([os.environ["PROGRAM"]], env=os.environ | settings, stdout=log, stderr=log)
    try:
        run()
    finally:
        server.terminate()
        server.wait()
