#!/usr/bin/env python3
"""Runs the largest uploads and holiday changes through the built server, takes a whole upload's
clinics off, and kills it to see that all of that was saved."""
import datetime
import json
import os
import subprocess
import time
import urllib.request

MAX_ROWS = 1000
MAX_DATES = 50


def start():
    env = dict(os.environ, EDITOR_NAME="eve", EDITOR_PASSWORD="a long password")
    server = subprocess.Popen([os.environ["PROGRAM"]], env=env, stdout=subprocess.PIPE)
    assert server.stdout.readline(), "the server didn't start"
    return server


def call(path, token=None, body=None, method=None):
    headers = {"content-type": "application/json"}
    if token:
        headers["authorization"] = f"Bearer {token}"
    data = None if body is None else json.dumps(body).encode()
    began = time.monotonic()
    request = urllib.request.Request(os.environ["URL"] + path, data, headers, method=method)
    with urllib.request.urlopen(request) as reply:
        answer = None if reply.status == 204 else json.load(reply)
    if (took := time.monotonic() - began) > 0.2:
        print(f"{took:.1f} s for {path}")
    return answer


def all_pages(path, key, token=None):
    """A page of large items ends early, whatever its limit."""
    items, cursor = [], ""
    while cursor is not None:
        page = call(f"{path}?limit=200&cursor={cursor}", token)
        items += page[key]
        cursor = page.get("next")
    return items


def log_in(name):
    return call("/login", body={"name": name, "password": "a long password"})["token"]


def upload(clerk, phrases, prefix="c"):
    rows = [{"clinic": f"{prefix}{n}", "name": f"Clinic {n}", "district": "hull", "hours": hours}
            for n, hours in enumerate(phrases)]
    return call("/uploads", clerk, {"rows": rows})


def accept(editor, sent):
    preview = call(f"/uploads/{sent['id']}/preview", editor)
    call(f"/uploads/{sent['id']}/accept", editor, {"preview": preview["preview"]})
    return preview


def busiest_phrase(first_minute, count=64):
    """Has single minutes on every day. A schedule may have 64 rules."""
    starts = [13 * 60 + first_minute + 10 * n for n in range(count)]
    return "daily " + ",".join(f"{m // 60}:{m % 60:02}-{m // 60}:{m % 60 + 1:02}" for m in starts)


def most_breaks():
    """Has 32 ranges of hours in one clause, and 32 breaks that each cut all of them."""
    hours = ",".join(f"13:{m:02}-13:{m + 1:02}" for m in range(32))
    breaks = ",".join(f"13:00-14:{m:02}" for m in range(32))
    return f"daily {hours}; closed {breaks}"


def most_closures_before_hours():
    """Has 32 closures that hours follow. Only the last isn't set apart from them."""
    pairs = [f"closed May {day} 1pm-5pm. July {day} 9am-noon" for day in range(1, 32)]
    return ". ".join(pairs + ["closed June 1 1pm-5pm, Aug 1 9am-noon"])


def check(editor, clerk):
    sent = upload(clerk, [busiest_phrase(0)] * MAX_ROWS)
    assert sent["clear"] == MAX_ROWS
    assert accept(editor, sent)["losing"] == []

    # Moving every opening by two minutes loses each one. Some of today's may be over already.
    sent = upload(clerk, [busiest_phrase(2)] * MAX_ROWS)
    lost = call(f"/uploads/{sent['id']}/preview/hull", editor)["lost"]
    assert 64 * 365 <= len(lost["periods"]) == lost["minutes"] <= 64 * 366
    assert accept(editor, sent)["losing"] == ["hull"]
    assert len(call("/districts/hull/gaps?days=366", editor)["gaps"]) > 64 * 365
    assert len(call("/regions/west/clinics/c0/calendar?days=366")["open"]) == 64 * 366

    assert upload(clerk, [most_breaks()] * MAX_ROWS)["clear"] == MAX_ROWS

    # This many nearly fill the body.
    sent = upload(clerk, [most_closures_before_hours()] * 700)
    rows = all_pages(f"/uploads/{sent['id']}/rows", "rows", clerk)
    assert [row["reading"]["held"]["code"] for row in rows] == ["ambiguous"] * 700

    # These fill the body with the longest phrases: unknown signs, and then one endless list.
    sent = upload(clerk, ["?" * 8000] * 128)
    rows = all_pages(f"/uploads/{sent['id']}/rows", "rows", clerk)
    assert [len(row["reading"]["held"]["words"]) for row in rows] == [8000] * 128
    assert upload(clerk, ["closed " + "May 1," * 1330] * 128)["held"] == 128


def check_holidays(editor, clerk):
    sent = upload(clerk, [busiest_phrase(0, 63) + "; closed holidays"] * MAX_ROWS)
    assert sent["clear"] == MAX_ROWS
    last = datetime.date.fromisoformat(accept(editor, sent)["through"])

    # JSON takes six bytes for each of a name's 200, so this nearly fills the body.
    dates = [str(last - datetime.timedelta(days=7 * n)) for n in range(MAX_DATES)]
    change = {"add": [{"date": date, "name": "\x01" * 200} for date in dates]}
    preview = call("/holidays/preview", editor, change)
    assert len(preview["districts"][0]["lost"]["periods"]) == 63 * MAX_DATES
    call("/holidays", editor, dict(change, preview=preview["preview"]))

    assert call("/districts/hull/gaps?days=366", editor)["last_holiday"] == str(last)
    assert len(call("/regions/west/clinics/c0/calendar?days=366")["open"]) == 63 * (366 - MAX_DATES)
    gained = call("/holidays/preview", editor, {"remove": dates})["districts"][0]["gained"]
    assert gained["minutes"] == 63 * MAX_DATES
    assert accept(editor, upload(clerk, [busiest_phrase(0)] * MAX_ROWS))["losing"] == []


def check_taking_off(editor, clerk):
    """Leaves the directory as it was. Returns an older upload of the clinics that it took off."""
    older = upload(clerk, ["24/7"] * MAX_ROWS, prefix="closed")
    accept(editor, upload(clerk, ["closed permanently"] * MAX_ROWS, prefix="closed"))
    for n in range(MAX_ROWS):
        call(f"/regions/west/clinics/closed{n}", editor, method="DELETE")
    return older


def main():
    server = start()
    try:
        editor = log_in("eve")
        call("/districts", editor, {"id": "hull", "name": "Hull", "region": "west"})
        call("/clerks", editor, {"name": "ann", "password": "a long password", "region": "west"})
        clerk = log_in("ann")
        older = check_taking_off(editor, clerk)
        check(editor, clerk)
        check_holidays(editor, clerk)

        listed = all_pages("/districts/hull/clinics", "clinics")
        server.kill()
        server.wait()
        server = start()
        assert len(listed) == MAX_ROWS
        assert all_pages("/districts/hull/clinics", "clinics") == listed
        assert len(all_pages("/holidays", "holidays")) == MAX_DATES
        assert accept(editor, older)["returned_rows"] == MAX_ROWS

        server.terminate()
        assert server.wait(10) == 0, "the server didn't stop cleanly"
    finally:
        server.kill()


main()
