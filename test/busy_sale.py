#!/usr/bin/env python3
"""Runs the built server through a sale of the largest set, with eight connections claiming at once.

It checks that no place is given out twice, that the sets are the same after a kill, that ending
the sale releases just the claims that are waiting, and that all its orders can be written off.
"""
import http.client
import json
import os
import subprocess
import sys
import time
import uuid
from concurrent.futures import ThreadPoolExecutor

FIGURES = 24
SETS = int(sys.argv[1]) if len(sys.argv) > 1 else 40
PORT = int(os.environ["PORT"])
LOGIN = {"email": "admin@example.com", "password": "a-long-password"}
headers = {"content-type": "application/json", "origin": f"http://127.0.0.1:{PORT}"}


def call(name, **arguments):
    connection = http.client.HTTPConnection("127.0.0.1", PORT, timeout=60)
    sent = {**headers, "idempotency-key": str(uuid.uuid4())}
    connection.request("POST", f"/_calls/{name}", json.dumps(arguments), sent)
    reply = connection.getresponse()
    body = reply.read()
    connection.close()
    assert reply.status < 300, f"{name}: {reply.status} {body}"
    if cookies := reply.headers.get_all("set-cookie"):
        headers["cookie"] = "; ".join(cookie.split(";")[0] for cookie in cookies)
    return json.loads(body) if body else None


def start():
    settings = {"ADMIN_EMAIL": LOGIN["email"], "ADMIN_PASSWORD": LOGIN["password"]}
    server = subprocess.Popen(
        [os.environ["PROGRAM"]], env={**os.environ, **settings}, stderr=subprocess.DEVNULL
    )
    for _ in range(600):
        try:
            call("account/sign_in", **LOGIN)
            return server
        except ConnectionError:
            time.sleep(0.1)
    server.kill()
    sys.exit("the server didn't start")


def put_on_sale():
    figures = [{"id": n, "name": f"No. {n}", "price": 59, "color": "pink"} for n in range(FIGURES)]
    details = {"title": "Big box", "note": "", "stock": 999, "limit": 999, "figures": figures}
    listing = call("listings/add", details=details)
    call("listings/open", seen=call("listings/one", id=listing))
    return listing


def claim_everything(listing):
    def claim(n):
        return n % FIGURES, call("claims/make", id=listing, figure_id=n % FIGURES, shown_price=59)

    began = time.monotonic()
    with ThreadPoolExecutor(8) as pool:
        places = sorted(pool.map(claim, range(FIGURES * SETS)))
    print(f"{len(places)} claims in {time.monotonic() - began:.1f} s")
    assert places == [(figure, n + 1) for figure in range(FIGURES) for n in range(SETS)]


server = start()
try:
    listing = put_on_sale()
    claim_everything(listing)
    for _ in range(SETS // 2):
        call("sets/confirm", seen=call("desk/one", id=listing)["ready"]["next"])
    board = call("board/trays", id=listing, shelf="open", page=1)

    server.kill()
    server.wait()
    server = start()
    assert call("board/trays", id=listing, shelf="open", page=1) == board
    assert call("orders/mine")["owed"] == 59 * FIGURES * (SETS // 2)

    call("releases/end_sale", seen=call("listings/one", id=listing), full_sets=SETS)
    assert call("claims/mine") == []
    assert [len(notice["names"]) for notice in call("releases/mine")] == [FIGURES]
    assert call("orders/mine")["owed"] == 59 * FIGURES * (SETS // 2)

    query = {"search": "", "filter": "", "sort": "", "page": 1, "page_size": 1000}
    unpaid = call("packing/list", stage="to_pay", query=query)["rows"]
    call("packing/mark", seen=unpaid, stage="written_off")
    assert call("orders/mine")["owed"] == 0
    takings = call("desk/one", id=listing)["takings"]
    assert takings["written_off"]["figures"] == FIGURES * (SETS // 2)
    assert takings["sold"]["figures"] == 0
finally:
    server.kill()
    server.wait()
