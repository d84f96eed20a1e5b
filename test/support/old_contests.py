"""Checks that contests which the first release saved keep their heats, stands, totals and places.

That release's server wrote first_release_data.zip, with a contest at each stage. In the two that
have started, Ann shore five sheep in 5:00.0 with 15 faults, and Bo one in 0:55.0 with 2. Cy, Dot
and Eve were entered after that, and the first two joined heat 1. The released one can have a final.
"""
import sys
import tempfile
import zipfile
from pathlib import Path

from server import running, signed_in

SPOTS = [("Ann", 1, 1), ("Bo", 1, 2), ("Cy", 1, 3), ("Dot", 1, 4), ("Eve", 2, 1)]


def spots(admin, contest):
    entrants = admin.call("entries/list", contest_id=contest["id"])
    starters = admin.call("start_list/of", contest_id=contest["id"])["starters"]
    found = [(it["name"], it["heat"], it["stand"]) for it in entrants]
    assert [(it["slot"]["name"], it["slot"]["heat"], it["slot"]["stand"]) for it in starters] == found
    return found


def places(admin, contest):
    rows = admin.call("results/visible", contest_id=contest["id"])["standings"]
    ranked = [(row["card"]["name"], row["placing"]) for row in rows if "placing" in row]
    return [(name, placed["place"], float(placed["total"])) for name, placed in ranked]


def check_contests(admin, late_spots):
    contests = {it["stage"]: it for it in admin.call("contests/list")}
    assert contests["entries_open"]["details"] == {
        "title": "entries_open",
        "venue": "Top shed",
        "date": "2027-03-06",
        "format": {"sheep": 7, "stands": 3, "seconds_per_point": 15, "doubles_unshorn": False},
    }
    for stage in ["shearing", "released"]:
        assert contests[stage]["details"]["format"]["doubles_unshorn"] is False
        assert places(admin, contests[stage]) == [("Bo", 1, 15.75), ("Ann", 2, 18)]
    assert spots(admin, contests["released"]) == SPOTS
    assert spots(admin, contests["shearing"]) == SPOTS + late_spots
    return contests


with tempfile.TemporaryDirectory() as folder:
    zipfile.ZipFile(Path(__file__).with_name("first_release_data.zip")).extractall(folder)
    with running(sys.argv[1], folder) as (site, _):
        admin = signed_in(site, "admin")
        shearing = check_contests(admin, late_spots=[])["shearing"]
        admin.call("entries/add", contest_id=shearing["id"], name="Fay")

    # The data now has rows from both releases.
    with running(sys.argv[1], folder) as (site, _):
        admin = signed_in(site, "admin")
        released = check_contests(admin, late_spots=[("Fay", 2, 2)])["released"]
        final_id = admin.call(
            "finals/create", contest_id=released["id"], details=released["details"], cut=2
        )
        assert spots(admin, {"id": final_id}) == [("Bo", 1, 1), ("Ann", 1, 2)]
        assert admin.call("draw/still_needed", contest_id=final_id) == []
