"""Scores 200 shearers and their finals on the real server, against Python's fractions."""
import json
import random
import sys
import tempfile
import time
import urllib.error
from fractions import Fraction

from server import appointed, running, signed_in

SHEARERS, SHEEP, STANDS, SECONDS_PER_POINT = 200, 50, 12, 120


def fill_entries(admin, contest_id):
    for number in range(SHEARERS):
        admin.call("entries/add", contest_id=contest_id, name=f"{number:03}".ljust(100, "ā"))
    try:
        admin.call("entries/add", contest_id=contest_id, name="One too many")
    except urllib.error.HTTPError as refusal:
        assert "full" in json.load(refusal)["message"]
    else:
        raise AssertionError("a full contest took another entry")


def score(tenths, sheep, faults):
    charged = min(sheep, SHEEP) + 2 * max(0, SHEEP - sheep)  # as in any new contest
    time_points = Fraction(tenths, 10) / sheep * charged / SECONDS_PER_POINT
    return time_points + Fraction(faults, sheep), Fraction(faults, sheep)


def check_places(standings, runs):
    scores = [score(*run) for run in runs.values()]

    def place(*run):
        own = score(*run)
        return 1 + sum(other < own for other in scores)

    assert len(standings) == len(runs)
    for row in standings:
        tenths, sheep, faults = runs[row["card"]["entry_id"]]
        given, needed = row["placing"]["place"], row["placing"].get("tenths_needed")
        assert given == place(tenths, sheep, faults)
        if needed is None:
            assert place(1, sheep, faults) == given
        else:
            assert place(tenths - needed, sheep, faults) < given
            assert place(tenths - needed + 1, sheep, faults) == given


def check_late_entries(admin, details, officials):
    """Fills a second contest after its start. Nobody has a time, so each heat fills up."""
    contest_id = admin.call("contests/create", details=details)
    for it in filter(lambda it: not it["is_me"], officials):
        admin.call("officials/appoint", contest_id=contest_id, job=it["job"], user_id=it["user_id"])
    admin.call("entries/add", contest_id=contest_id, name="On time")
    admin.call("draw/start", contest_id=contest_id)
    began = time.monotonic()
    for number in range(1, SHEARERS):
        admin.call("entries/add", contest_id=contest_id, name=f"Late {number}")
    print(f"The late entries took {time.monotonic() - began:.3f} s.")
    spots = [(it["heat"], it["stand"]) for it in admin.call("entries/list", contest_id=contest_id)]
    assert spots == [(at // STANDS + 1, at % STANDS + 1) for at in range(SHEARERS)]
    starters = timed(admin, "start_list/of", contest_id=contest_id)["starters"]
    assert [(it["slot"]["heat"], it["slot"]["stand"]) for it in starters] == spots


def timed(person, export, **arguments):
    began = time.monotonic()
    answer = person.call(export, **arguments)
    print(f"{export} took {time.monotonic() - began:.3f} s.")
    return answer


def shear_and_release(admin, officials, contest_id, seed):
    timekeeper, board_judge, pen_judge = officials
    admin.call("draw/start", contest_id=contest_id)

    def record(official, sheet, mark, **subject):
        change = {"was": None, "now": mark}
        official.call(f"{sheet}/record", contest_id=contest_id, change=change, **subject)

    starters = timed(admin, "start_list/of", contest_id=contest_id)["starters"]
    sheet = timed(timekeeper, "timekeeping/sheet", contest_id=contest_id)
    assert [it["slot"] for it in starters] == [it["slot"] for it in sheet]

    runs, dice = {}, random.Random(seed)
    for entrant in admin.call("entries/list", contest_id=contest_id):
        tenths, sheep = dice.randint(1, 59_999), dice.randint(1, SHEEP)
        board, pen = dice.randint(0, 999), dice.randint(0, 999)
        reading = {"minutes": tenths // 600, "seconds": tenths % 600 / 10, "sheep": sheep}
        record(timekeeper, "timekeeping", reading, entry_id=entrant["id"])
        record(board_judge, "board_judging", board, entry_id=entrant["id"])
        record(pen_judge, "pen_judging", pen, number=entrant["pen"])
        runs[entrant["id"]] = (tenths, sheep, board + pen)

    standings = admin.call("results/visible", contest_id=contest_id)["standings"]
    admin.call("results/release", contest_id=contest_id, seen=[row["card"] for row in standings])
    released = timed(pen_judge, "results/visible", contest_id=contest_id)
    check_places(released["standings"], runs)
    return released["standings"], runs


def check_qualifiers(admin, final_id, cut, standings, runs):
    listed = timed(admin, "rounds/qualifiers", contest_id=final_id)
    scores = sorted(score(*run) for run in runs.values())
    last_in = scores[cut - 1]
    for shearer, row in zip(listed["listed"], standings, strict=True):
        tenths, sheep, faults = runs[row["card"]["entry_id"]]
        is_in, needed = score(tenths, sheep, faults) <= last_in, shearer.get("tenths_needed")
        assert (shearer["name"], shearer["place"]) == (row["card"]["name"], row["placing"]["place"])
        assert shearer["status"] == ("finalist" if is_in else "reserve")
        if needed is None:
            assert is_in or score(1, sheep, faults) > last_in
        else:
            assert score(tenths - needed, sheep, faults) <= last_in
            assert score(tenths - needed + 1, sheep, faults) > last_in
    return listed["listed"]


def check_finals(admin, officials, contest_id, details, standings, runs):
    """Takes all 200 through to a second round, and half to a third, whose best one is scratched."""
    for cut in [SHEARERS, SHEARERS // 2]:
        contest_id = timed(admin, "finals/create", contest_id=contest_id, details=details, cut=cut)
        listed = check_qualifiers(admin, contest_id, cut, standings, runs)
        if cut < SHEARERS:
            best = {"contest_id": contest_id, "entry_id": listed.pop(0)["entry_id"]}
            timed(admin, "finals/set_scratched", **best, is_scratched=True)
        entrants = admin.call("entries/list", contest_id=contest_id)
        assert [it["name"] for it in entrants] == [it["name"] for it in listed[:cut]]
        earlier = standings
        standings, runs = shear_and_release(admin, officials, contest_id, seed=cut)

    lines = timed(admin, "rounds/overall_list", contest_id=contest_id)
    expected = standings + earlier[:1] + earlier[cut + 1 :]
    assert [it["name"] for it in lines] == [row["card"]["name"] for row in expected]
    assert [it["place"] for it in lines] == list(range(1, SHEARERS + 1))


def run_contest(site, log):
    admin = signed_in(site, "admin")
    scoring = {"sheep": SHEEP, "stands": STANDS, "seconds_per_point": SECONDS_PER_POINT}
    details = {"title": "Open", "venue": "", "date": "2027-03-06", "format": scoring}
    contest_id = admin.call("contests/create", details=details)
    officials = [
        appointed(admin, contest_id, job, log) for job in ["timekeeper", "board_judge", "pen_judge"]
    ]
    fill_entries(admin, contest_id)
    standings, runs = shear_and_release(admin, officials, contest_id, seed=1)
    assert len(standings) == SHEARERS
    check_finals(admin, officials, contest_id, details, standings, runs)
    check_late_entries(admin, details, admin.call("officials/list", contest_id=contest_id))


with tempfile.TemporaryDirectory() as folder, running(sys.argv[1], folder) as (site, log):
    run_contest(site, log)
