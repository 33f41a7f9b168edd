#!/usr/bin/env python3
"""Runs the built server through a sale of the largest set, with eight connections claiming at once.

It checks that no place is given out twice, that the sets are the same after a kill, that ending
the sale releases just the claims that are waiting, and that its orders can be found by set and
all written off.
It then runs a sale in which half of the characters are tied to all the others, and changes
some pairs' partners.
"""
import http.client
import json
import os
import subprocess
import sys
import time
import uuid
from concurrent.futures import ThreadPoolExecutor

FIGURES = 24
SETS = int(sys.argv[1]) if len(sys.argv) > 1 else 40
PORT = int(os.environ["PORT"])
LOGIN = {"email": "admin@example.com", "password": "a-long-password"}
headers = {"content-type": "application/json", "origin": f"http://127.0.0.1:{PORT}"}


def call(name, **arguments):
    connection = http.client.HTTPConnection("127.0.0.1", PORT, timeout=60)
    sent = {**headers, "idempotency-key": str(uuid.uuid4())}
    connection.request("POST", f"/_calls/{name}", json.dumps(arguments), sent)
    reply = connection.getresponse()
    body = reply.read()
    connection.close()
    assert reply.status < 300, f"{name}: {reply.status} {body}"
    if cookies := reply.headers.get_all("set-cookie"):
        headers["cookie"] = "; ".join(cookie.split(";")[0] for cookie in cookies)
    return json.loads(body) if body else None


def start():
    settings = {"ADMIN_EMAIL": LOGIN["email"], "ADMIN_PASSWORD": LOGIN["password"]}
    server = subprocess.Popen(
        [os.environ["PROGRAM"]], env={**os.environ, **settings}, stderr=subprocess.DEVNULL
    )
    for _ in range(600):
        try:
            call("account/sign_in", **LOGIN)
            return server
        except ConnectionError:
            time.sleep(0.1)
    server.kill()
    sys.exit("the server didn't start")


def put_on_sale():
    figures = [{"id": n, "name": f"No. {n}", "price": 59, "color": "pink"} for n in range(FIGURES)]
    details = {"title": "Big box", "note": "", "stock": 999, "limit": 999, "figures": figures}
    listing = call("listings/add", details=details)
    call("listings/open", seen=call("listings/one", id=listing))
    return listing


def claim_everything(listing):
    def claim(n):
        return n % FIGURES, call("claims/make", id=listing, figure_id=n % FIGURES, shown_price=59)

    began = time.monotonic()
    with ThreadPoolExecutor(8) as pool:
        places = sorted(pool.map(claim, range(FIGURES * SETS)))
    print(f"{len(places)} claims in {time.monotonic() - began:.1f} s")
    assert places == [(figure, n + 1) for figure in range(FIGURES) for n in range(SETS)]


def change_partners(listing):
    """Changes the last pair in each tied line to the next partner, so the lines keep their sizes."""
    half = FIGURES // 2

    def tied_claims():
        return [it for it in call("claims/mine") if it["character"]["id"] < half]

    def change(tied):
        partner = {"figure_id": half + (tied["character"]["id"] + 1) % half, "shown_price": 59}
        return call("claims/change_partner", id=listing, shown=tied["changeable"], partner=partner)

    before, offers = tied_claims(), call("shop/sale", id=listing)["offers"]
    began = time.monotonic()
    with ThreadPoolExecutor(8) as pool:
        sets = list(pool.map(change, before[-half:]))
    print(f"{len(sets)} changes in {time.monotonic() - began:.2f} s")

    after = tied_claims()
    assert [(it["ticket"], it["set"]) for it in after] == [(it["ticket"], it["set"]) for it in before]
    assert [it["other_half"]["character"]["id"] for it in after[-half:]] == [*range(half + 1, FIGURES), half]
    assert call("shop/sale", id=listing)["offers"] == offers


def sell_pairs():
    """The studio fills a third of the tied figures' lines, so each partner is confirmed first."""
    listing, half, lag = put_on_sale(), FIGURES // 2, SETS // 3
    owed = call("orders/mine")["owed"]
    partners = list(range(half, FIGURES))
    for figure in range(half):
        call("ties/set", id=listing, figure_id=figure, change={"was": [], "now": partners})

    def claim(n):
        tied, partner = ({"figure_id": at + n % half, "shown_price": 59} for at in (0, half))
        return call("claims/make_pair", id=listing, tied=tied, partner=partner)

    # The studio only takes a figure for a set that has a claim.
    for _ in range(lag):
        call("claims/make", id=listing, figure_id=half, shown_price=59)
    for n in range(half * lag):
        call("sets/fill_gap", id=listing, figure_id=n % half, set=n // half + 1, shown_price=59)
    for waiting in call("claims/mine"):
        call("claims/withdraw", id=listing, ticket=waiting["ticket"])

    began = time.monotonic()
    with ThreadPoolExecutor(8) as pool:
        places = list(pool.map(claim, range(half * (SETS - lag))))
    print(f"{len(places)} pairs in {time.monotonic() - began:.1f} s")
    assert all(place["tied"] == place["partner"] + lag for place in places)
    change_partners(listing)

    for _ in range(2 * lag):
        call("sets/confirm", seen=call("desk/one", id=listing)["ready"]["next"])
    held = call("desk/one", id=listing)["takings"]["held"]
    assert held["figures"] == half * lag
    assert call("orders/mine")["owed"] == owed + 59 * FIGURES * lag

    call("releases/end_sale", seen=call("listings/one", id=listing), full_sets=SETS, shown_kept=held)
    takings = call("desk/one", id=listing)["takings"]
    assert [takings[it]["figures"] for it in ("sold", "held", "kept")] == [FIGURES * lag, 0, FIGURES * lag]
    assert call("orders/mine")["owed"] == owed + 59 * FIGURES * lag


server = start()
try:
    listing = put_on_sale()
    claim_everything(listing)
    for _ in range(SETS // 2):
        call("sets/confirm", seen=call("desk/one", id=listing)["ready"]["next"])
    board = call("board/trays", id=listing, shelf="open", page=1)

    server.kill()
    server.wait()
    server = start()
    assert call("board/trays", id=listing, shelf="open", page=1) == board
    assert call("orders/mine")["owed"] == 59 * FIGURES * (SETS // 2)

    call("releases/end_sale", seen=call("listings/one", id=listing), full_sets=SETS)
    assert call("claims/mine") == []
    assert [len(notice["names"]) for notice in call("releases/mine")] == [FIGURES]
    assert call("orders/mine")["owed"] == 59 * FIGURES * (SETS // 2)

    query = {"search": "", "filter": "", "sort": "", "page": 1, "page_size": 1000}
    unpaid = call("packing/list", stage="to_pay", query=query)["rows"]
    found = call("packing/list", stage="to_pay", query={**query, "search": "Big box, set 1"})["rows"]
    assert [row["set"] for row in found] == [1]
    call("packing/mark", seen=unpaid, stage="written_off")
    assert call("orders/mine")["owed"] == 0
    takings = call("desk/one", id=listing)["takings"]
    assert takings["written_off"]["figures"] == FIGURES * (SETS // 2)
    assert takings["sold"]["figures"] == 0

    sell_pairs()
finally:
    server.kill()
    server.wait()
