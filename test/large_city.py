#!/usr/bin/env python3
"""Runs a large city through the built server: 500 schools, each with every grade and big figures.

Each discards a revision. It then kills the server, starts it again, and checks the totals that
planners and visitors get.
Last, it takes a grade from every school, checks the places in doubt, and closes the year.
"""
import json
import os
import re
import subprocess
import time
import urllib.error
import urllib.request
from pathlib import Path

URL = os.environ["URL"]
SCHOOLS = 500
GRADES = ["pre_k", "kindergarten"] + [f"grade_{n}" for n in range(1, 13)]
PASSWORD = "a-long-test-password"
LOG = Path("server.log")


def wait_for(find):
    for _ in range(600):
        try:
            if found := find():
                return found
        except OSError:
            pass
        time.sleep(0.1)
    raise SystemExit(f"The server never got there:\n{LOG.read_text()}")


def start_server():
    settings = {"ADMIN_EMAIL": "admin@example.com", "ADMIN_PASSWORD": PASSWORD, "SMTP": "log"}
    with LOG.open("a") as log:
        return subprocess.Popen(
            [os.environ["PROGRAM"]], env=os.environ | settings, stdout=log, stderr=log
        )


def wait_until_serving():
    wait_for(lambda: urllib.request.urlopen(f"{URL}/healthz"))


def browser():
    opener = urllib.request.build_opener(urllib.request.HTTPCookieProcessor())

    def call(export, **arguments):
        headers = {"content-type": "application/json", "origin": URL}
        body = json.dumps(arguments).encode()
        try:
            reply = opener.open(urllib.request.Request(f"{URL}/_calls/{export}", body, headers))
        except urllib.error.HTTPError as refusal:
            raise SystemExit(f"{export}: {refusal.code} {refusal.read()}")
        return json.loads(reply.read() or "null")

    return call


def invite_principal(planner):
    planner("people/invite", name="Ann", email="ann@example.com", role="principal")
    code = wait_for(lambda: re.search(r"/reset#([\w.-]+)", LOG.read_text()))[1]
    principal = browser()
    principal("reset/set_password", code=code, password=PASSWORD)
    principal("account/sign_in", email="ann@example.com", password=PASSWORD)
    return principal, next(it["id"] for it in planner("people/list") if it["name"] == "Ann")


def publish_school(number, planner, principal, principal_id):
    profile = {"name": f"School {number}", "neighborhood": f"Ward {number}".ljust(60, "é"), "lowest": "pre_k", "highest": "grade_12"}
    school = planner("schools/add", profile=profile)
    planner("schools/add_principal", id=school, person_id=principal_id)
    blank = principal("sheets/open", id=school)["review"]["figures"]
    entries = [{"grade": it, "enrolled": 1, "capacity": 9999, "places": 9990} for it in GRADES]
    change = {"was": blank, "now": {"entries": entries, "note": "é" * 1000}}
    principal("sheets/save", id=school, change=change, intent="hand_in")
    planner("decisions/accept", seen=planner("sheets/open", id=school)["review"])


def discard_revisions(principal):
    slowest = 0
    for summary in principal("overview/all")["summaries"]:
        school = summary["id"]
        accepted = principal("sheets/open", id=school)["review"]["figures"]
        entries = [it | {"enrolled": 9999, "places": 9999} for it in accepted["entries"]]
        change = {"was": accepted, "now": {"entries": entries, "note": "ü" * 1000}}
        principal("sheets/save", id=school, change=change, intent="keep_draft")
        revised = principal("sheets/open", id=school)
        assert revised["last_accepted"] == accepted["entries"]
        seen = revised["review"]
        began = time.monotonic()
        principal("revisions/discard", seen=seen, closes_shown=0)
        slowest = max(slowest, time.monotonic() - began)
        sheet = principal("sheets/open", id=school)
        assert (sheet["status"], sheet["review"]["figures"]) == ("accepted", accepted)
    print(f"The slowest discard took {slowest:.3f} s.")


def check_totals(planner):
    began = time.monotonic()
    summaries = planner("overview/all")["summaries"]
    schools = browser()("places/directory")["schools"]
    rows = urllib.request.urlopen(f"{URL}/places.csv").read().splitlines()
    first_screen = urllib.request.urlopen(URL).read().decode()
    print(f"The overview, directory, download and first screen took {time.monotonic() - began:.2f} s.")

    lines = SCHOOLS * len(GRADES)
    assert sum(it["could_add"] for it in summaries) == 8 * lines
    assert sum(line["places"] for it in schools for line in it["places"]) == 9990 * lines
    assert len(rows) == 1 + lines
    assert f"at {SCHOOLS} schools" in first_screen


def check_places_in_doubt(planner):
    for summary in planner("overview/all")["summaries"]:
        sheet = planner("sheets/open", id=summary["id"])
        planner("decisions/send_back", seen=sheet["review"], reason="Pre-K is closing.")
        change = {"was": sheet["profile"], "now": sheet["profile"] | {"lowest": "kindergarten"}}
        planner("schools/set_profile", id=summary["id"], change=change)

    rows = urllib.request.urlopen(f"{URL}/places.csv").read().splitlines()
    schools = browser()("places/directory")["schools"]
    expected = ([9990] + [0] * 13) * SCHOOLS
    assert [int(row.split(b",")[-1]) for row in rows[1:]] == expected
    assert [line["in_doubt"] for it in schools for line in it["places"]] == expected


def close_year(planner):
    listed = browser()("places/directory")["schools"]
    download = urllib.request.urlopen(f"{URL}/places.csv").read()
    planner("school_year/set_name", change={"was": None, "now": 2027})
    began = time.monotonic()
    closing = planner("school_year/current")["closing"]
    print(f"Counting for the confirmation took {time.monotonic() - began:.2f} s.")
    assert (closing["awaited"], closing["dropped"]) == (0, SCHOOLS)
    assert (closing["outdated_places"], closing["outdated_schools"]) == (9990 * SCHOOLS, SCHOOLS)
    began = time.monotonic()
    planner("school_year/close", seen=closing)
    print(f"Closing took {time.monotonic() - began:.2f} s.")
    return listed, download


def check_closed_year(planner, listed, download):
    assert browser()("places/closed", year=2027)["schools"] == listed
    assert urllib.request.urlopen(f"{URL}/years/2027/places.csv").read() == download
    assert f"at {SCHOOLS} schools" in urllib.request.urlopen(f"{URL}/years/2027").read().decode()
    assert browser()("places/directory")["awaited"] == SCHOOLS
    for school in listed:
        entries = planner("sheets/open", id=school["id"])["review"]["figures"]["entries"]
        assert [it.get("enrolled") for it in entries] == [None] + [9991] * 12


def restart(server):
    server.kill()
    server.wait()
    return start_server()


def main():
    server = start_server()
    try:
        wait_until_serving()
        planner = browser()
        planner("account/sign_in", email="admin@example.com", password=PASSWORD)
        principal, principal_id = invite_principal(planner)
        for number in range(SCHOOLS):
            publish_school(number, planner, principal, principal_id)
        discard_revisions(principal)

        server = restart(server)
        wait_until_serving()
        check_totals(planner)
        check_places_in_doubt(planner)
        listed, download = close_year(planner)

        server = restart(server)
        wait_until_serving()
        check_closed_year(planner, listed, download)
    finally:
        server.kill()
        server.wait()


main()
