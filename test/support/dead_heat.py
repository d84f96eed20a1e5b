"""Lifts several fingers in one instant on a slow phone. A scene's tab can only lift them in turn."""
import sys
import tempfile
import time

from chromium import browser_tab, visit, wait_for_text
from server import appointed, eventually, running, signed_in

NAMES = ["Ann", "Bo", "Cy", "Di"]


def value_of(tab, expression):
    return tab("Runtime.evaluate", expression=expression, returnByValue=True)["result"].get("value")


def touch_together(tab, selector):
    boxes = f"[...document.querySelectorAll('{selector}')].map(it => it.getBoundingClientRect())"
    fingers = value_of(tab, boxes + ".map((box, id) => ({id, x: box.x + 20, y: box.y + 20}))")
    tab("Input.dispatchTouchEvent", type="touchStart", touchPoints=fingers)
    time.sleep(0.1)
    tab("Input.dispatchTouchEvent", type="touchEnd", touchPoints=[])


with tempfile.TemporaryDirectory(ignore_cleanup_errors=True) as folder:
    with running(sys.argv[1], folder) as (site, log), browser_tab(folder) as tab:
        admin = signed_in(site, "admin")
        details = {"title": "Open", "venue": "", "date": "2027-03-06", "format": {"stands": 4}}
        contest_id = admin.call("contests/create", details=details)
        jobs = ["timekeeper", "board_judge", "pen_judge"]
        timekeeper, _, _ = [appointed(admin, contest_id, job, log) for job in jobs]
        for name in NAMES[:-1]:
            admin.call("entries/add", contest_id=contest_id, name=name)
        admin.call("draw/start", contest_id=contest_id)

        tab("Emulation.setDeviceMetricsOverride", width=390, height=900, deviceScaleFactor=1, mobile=True)
        tab("Emulation.setTouchEmulationEnabled", enabled=True, maxTouchPoints=10)
        visit(tab, timekeeper, f"/contests/{contest_id}/clock")
        wait_for_text(tab, "Start heat 1")

        # The page's script has started once it shows this.
        admin.call("entries/add", contest_id=contest_id, name=NAMES[-1])
        wait_for_text(tab, f"4 · {NAMES[-1]}")
        time.sleep(1)  # A press is dropped if its button has only just moved.
        value_of(tab, "document.querySelector('.stopwatch > button').click()")
        wait_for_text(tab, "Reset")

        # Each finger keeps this phone busy for over a tenth of a second.
        stall = "for (const end = performance.now() + 120; performance.now() < end; );"
        value_of(tab, f"addEventListener('pointerup', () => {{ {stall} }})")
        touch_together(tab, ".stop")

        def all_readings():
            lines = timekeeper.call("timekeeping/sheet", contest_id=contest_id)
            readings = [line.get("reading") for line in lines]
            return all(readings) and readings

        readings = eventually(all_readings)
        assert readings == [readings[0]] * len(NAMES), readings
