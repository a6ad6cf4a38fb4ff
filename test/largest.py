#!/usr/bin/env python3
"""Runs the built server with the largest household that its limits allow, and then kills it."""
import concurrent.futures
import datetime
import json
import os
import subprocess
import time
import urllib.error
import urllib.request

SERVICES, RECORDS, MONTHS, DISCOUNTS, MOST_CENTS = 50, 100, 120, 10, 100_000_000
LONGEST_NAME = "\x01" * 80  # No character takes more JSON than this one's six bytes.
TODAY = datetime.datetime.now(datetime.timezone.utc).date()
opener = urllib.request.build_opener(urllib.request.ProxyHandler({}))


def start():
    settings = {**os.environ, "ADMIN_NAME": "boss", "ADMIN_PASSWORD": "a long password"}
    with open("server.log", "a") as log:
        server = subprocess.Popen([os.environ["PROGRAM"]], env=settings, stdout=subprocess.PIPE, stderr=log)
    assert server.stdout.readline(), "the server didn't start"
    return server


def send(token, path, body=None, method=None):
    headers = {"Content-Type": "application/json"}
    if token:
        headers["Authorization"] = f"Bearer {token}"
    data = None if body is None else json.dumps(body).encode()
    began = time.monotonic()
    request = urllib.request.Request(os.environ["URL"] + path, data, headers, method=method)
    with opener.open(request, timeout=60) as reply:
        text = reply.read()
    if len(text) > 1_000_000:
        print(f"{path.split('/')[-1].split('?')[0]}: {len(text) / 1e6:.0f} MB in {time.monotonic() - began:.1f} s")
    return text


def call(token, path, body=None):
    return json.loads(send(token, path, body))


def refusal(token, path, body=None, method=None):
    try:
        send(token, path, body, method)
    except urllib.error.HTTPError as refused:
        return refused.code, json.load(refused)["error"]


def day(offset):
    return str(TODAY + datetime.timedelta(days=offset))


def largest_offer(kind):
    # Each discount needs the only broadband service, and makes a jump in the bills when it expires.
    discounts = [
        {
            "name": LONGEST_NAME,
            "monthly_cents": MOST_CENTS // 11,
            "months": 1,
            "requires": {"kind": "broadband"},
        }
    ] * DISCOUNTS
    return {
        "name": LONGEST_NAME,
        "kind": kind,
        "monthly_cents": MOST_CENTS,
        "minimum_term_months": 60,
        "notice_days": 0,
        "exit_fee_per_month_cents": MOST_CENTS,
        "discounts": discounts,
    }


def add_busy_service(admin, home, offer):
    new = {"label": LONGEST_NAME, "offer": offer, "starts_on": day(-200)}
    path = f"{home}/services/" + call(admin, f"{home}/services", new)["id"]
    for n in range(RECORDS):
        # These keep clear of the days on which discounts expire, so that each has its own reasons.
        send(admin, f"{path}/suspensions", {"first_day": day(n * 36 + 20), "last_day": day(n * 36 + 21)})
        send(admin, f"{path}/price-increases", {
            "monthly_cents": MOST_CENTS,
            "announced_on": day(-n - 2),
            "free_through": day(-n - 2),
            "effective_on": day(n),
        })
    for n in range(RECORDS):
        send(admin, f"{path}/upgrades", {"offer": offer, "starts_on": day(n * 36 + 50)})
    return path


def total_billed(token, home):
    bills = call(token, f"{home}/bills?from={TODAY:%Y-%m}&months={MONTHS}")["bills"]
    assert len(bills) == MONTHS
    for before, bill in zip(bills, bills[1:]):
        assert sum(reason["cents"] for reason in bill["reasons"]) == bill["total_cents"] - before["total_cents"]
    return sum(bill["total_cents"] for bill in bills)


def restart(server):
    server.kill()
    server.wait()
    return start()


server = start()
try:
    admin = call(None, "/login", {"name": "boss", "password": "a long password"})["token"]
    ann = call(None, "/join", {"name": "ann", "password": "another long password"})["token"]
    home = "/households/" + call(ann, "/me")["id"]
    broadband, phone = (call(admin, "/offers", largest_offer(kind))["id"] for kind in ["broadband", "phone"])
    leaving = add_busy_service(admin, home, broadband)
    with concurrent.futures.ThreadPoolExecutor(8) as agents:
        list(agents.map(lambda _: add_busy_service(admin, home, phone), range(SERVICES - 1)))

    # Whatever can be stored can be read, with the defaults and with the longest span.
    for path in [f"{home}/services", f"{home}/bills", f"{leaving}/quotes"]:
        send(ann, path)
    found = call(ann, f"{leaving}/quotes?months={MONTHS}")
    quote = found["quotes"][1000]
    assert len(quote["discounts_lost"]) == SERVICES - 1 and quote["exit_fee_cents"] > 0
    assert found["staying_costs_least"] == all(each["total_cents"] >= found["staying_cents"] for each in found["quotes"])

    # The two are compared over the same months, unless a new month has begun since the start.
    is_same_month = found["costs_from"] == f"{TODAY:%Y-%m}-01"
    billed = total_billed(ann, home)
    others = billed - found["staying_cents"]
    call(admin, f"{leaving}/notice", {"last_day": quote["last_day"]})

    # Moving it as far as it can go, and then back, leaves the bills as they were quoted.
    for last_day in ["2999-12-31", quote["last_day"]]:
        moved = json.loads(send(admin, f"{leaving}/notice", {"last_day": last_day}, "PUT"))
        assert moved["notice"]["last_day"] == last_day
    assert moved["notice"]["exit_fee_cents"] == quote["exit_fee_cents"]

    # The next upgrade would raise the fee, and removing the last one leaves the bills as they are.
    booked = [deal["starts_on"] for deal in moved["deals"] if deal["starts_on"] > quote["last_day"]]
    assert refusal(admin, f"{leaving}/notice", {"last_day": booked[0]}, "PUT") == (409, "raises_fee")
    send(admin, f"{leaving}/upgrades/{booked[-1]}", method="DELETE")

    server = restart(server)
    ids = [service["id"] for service in call(ann, f"{home}/services")["services"]]
    assert len(ids) == SERVICES
    assert total_billed(ann, home) == others + quote["total_cents"] or not is_same_month

    # A switch of half of the services has both shares and losses, and one of all has the largest notice.
    send(admin, f"{leaving}/notice", method="DELETE")
    send(admin, f"{leaving}/upgrades", {"offer": broadband, "starts_on": booked[-1]})
    for named in [ids[:SERVICES // 2], ids]:
        prices = f"new_monthly_cents={MOST_CENTS}&new_setup_cents={MOST_CENTS}"
        found = call(ann, f"{home}/switch-quotes?services={','.join(named)}&{prices}&months={MONTHS}")
        quote = found["quotes"][1000]
        assert [share["service"] for share in quote["services"]] == named
        assert len(quote["discounts_lost"]) == SERVICES - len(named)

    is_same_month = found["costs_from"] == f"{TODAY:%Y-%m}-01"
    given = call(admin, f"{home}/notice", {"services": ids, "last_day": quote["last_day"]})["services"]
    assert sum(service["notice"]["exit_fee_cents"] for service in given) == quote["exit_fee_cents"]

    server = restart(server)
    assert found["staying_cents"] == billed or not is_same_month
    assert total_billed(ann, home) + quote["replacement_cents"] == quote["total_cents"] or not is_same_month

    assert refusal(ann, f"{home}/bills?" + "months&" * 1000 + "month") == (400, "unknown_name")

    # Two of the longest passwords fit in one request.
    password = "another long password"
    for new in ["\x01" * 4096, "\x02" * 4096]:
        change = {"old_password": password, "new_password": new}
        earlier, ann, password = ann, json.loads(send(ann, "/me/password", change, "PUT"))["token"], new
        assert refusal(earlier, "/me")[0] == 401
    assert home.endswith(call(None, "/login", {"name": "ann", "password": password})["id"])

    server.terminate()
    assert server.wait(10) == 0, "the server didn't stop cleanly"
finally:
    server.kill()
