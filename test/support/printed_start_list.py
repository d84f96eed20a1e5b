"""Prints the start lists of 200 shearers from the real server, and checks that no heat is split."""
import sys
import tempfile

from chromium import browser_tab, visit, wait_for_text
from paper import pages_of
from server import running, signed_in


def check_printout(admin, tab, stands, name_length):
    details = {"title": "Open", "venue": "", "date": "2027-03-06", "format": {"stands": stands}}
    contest_id = admin.call("contests/create", details=details)
    names = [f"Shearer {number}" for number in range(200)]

    def enter(name):
        admin.call("entries/add", contest_id=contest_id, name=f"{name}.".ljust(name_length, "W"))

    for name in names[:-1]:
        enter(name)
    visit(tab, admin, f"/contests/{contest_id}/start-list")
    wait_for_text(tab, names[-2])

    # A page is redrawn as it starts, which would drop the links. It has started once it shows this.
    enter(names[-1])
    wait_for_text(tab, names[-1])
    pages = pages_of(tab, ".heat :is(h3, strong)")
    print(f"On {stands} stands, the start list took {len(pages)} pages.")
    assert len(pages) > 1 and all(pages)
    for number, first in enumerate(range(0, len(names), stands), start=1):
        heat = {f"Heat {number}", *names[first : first + stands]}
        assert [page & heat for page in pages if page & heat] == [heat], f"heat {number} is split"


with tempfile.TemporaryDirectory(ignore_cleanup_errors=True) as folder:
    with running(sys.argv[1], folder) as (site, _), browser_tab(folder) as tab:
        admin = signed_in(site, "admin")
        for stands, name_length in [(6, 0), (1, 0), (12, 24), (12, 100)]:
            check_printout(admin, tab, stands, name_length)
