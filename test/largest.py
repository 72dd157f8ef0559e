#!/usr/bin/env python3
"""Takes the largest order, 100 albums of 500 photos, through the built server and a full remake.

While its first approval is under way, 50 calls wait on it, and another couple's have to be dated.
Then it fills one album with approvals, remakes that again, and takes it past the limit.
Last, each album's layout is changed and remade, and one album takes every proposal that it can.
Both times that every album is remade, the start of the jobs that were replaced is corrected.
"""
import json
import os
import subprocess
import time
import urllib.error
import urllib.request
from concurrent.futures import ThreadPoolExecutor
from datetime import datetime, timedelta, timezone

STAFF = "the admin's token for this script"
PHOTOS, ALBUMS, COST = 500, 100, 100_000_000
FIRST_FILE, SECOND_FILE = "ab" * 32, "cd" * 32


def call(method, path, body=None, token=STAFF, refusal=None):
    request = urllib.request.Request(
        os.environ["URL"] + path,
        method=method,
        data=None if body is None else json.dumps(body).encode(),
        headers={"authorization": f"Bearer {token}", "content-type": "application/json"},
    )
    began = time.monotonic()
    try:
        with urllib.request.urlopen(request, timeout=60) as reply:
            text = reply.read()
    except urllib.error.HTTPError as error:
        text = error.read()
        if refusal and error.code == 409 and json.loads(text)["code"] == refusal:
            return None
        raise SystemExit(f"{method} {path}: {error.code} {text}")
    assert refusal is None, f"{method} {path} wasn't refused"
    if time.monotonic() - began > 0.2:
        print(f"{method} {path}: {time.monotonic() - began:.1f} s, {len(text)} bytes")
    return json.loads(text) if text else None


def wait_until_up():
    for _ in range(300):
        try:
            return urllib.request.urlopen(os.environ["URL"] + "/healthz", timeout=5).close()
        except OSError:
            time.sleep(0.1)
    raise SystemExit("the server didn't start")


def parse_time(text):
    return datetime.fromisoformat(text.replace("Z", "+00:00"))


def add_order(name):
    couple_id = call("POST", "/accounts", {"name": name, "role": "couple"})["id"]
    couple = call("POST", f"/accounts/{couple_id}/token")["token"]
    return couple, "/orders/%d" % call("POST", "/orders", {"couple_id": couple_id, "title": name})["id"]


def check_dates_during(long_change, waiting_call, couple, order):
    """This couple's request and proposal are dated as they arrive, behind 50 calls that wait."""
    photo = {"name": "photo", "sha256": FIRST_FILE}
    p, q = (call("POST", f"{order}/photos", photo)["id"] for _ in range(2))
    album = {"kind": "main_album", "family": "Roy", "quantity": 1, "remake_cost_cents": 9000}
    product = call("POST", f"{order}/products", {**album, "photo_ids": [p, q]})["id"]
    layouts = f"{order}/products/{product}/layouts"

    def sent_at(path, body):
        now = datetime.now(timezone.utc)
        call("POST", path, body, couple)
        return now

    with ThreadPoolExecutor(53) as pool:
        busy = [pool.submit(long_change)]
        time.sleep(0.3)
        busy += [pool.submit(waiting_call) for _ in range(50)]
        time.sleep(0.5)
        asked = pool.submit(sent_at, f"{order}/photos/{p}/requests", {"note": "Warmer"})
        proposed = pool.submit(sent_at, layouts, {"photo_ids": [q]})
    for each in busy:
        each.result()

    request = call("GET", f"{order}/photos/{p}")["revisions"][1]
    for saved, sent in [(request, asked), (call("GET", layouts)["items"][1], proposed)]:
        delay = (parse_time(saved["at"]) - sent.result()).total_seconds()
        assert 0 <= delay < 0.5, f"{saved} is dated {delay} s after it was sent"


def run():
    other_couple, other_order = add_order("Cy and Di")
    couple, order = add_order("Ann and Bo")
    photo = {"name": "photo", "sha256": FIRST_FILE}
    photos = [call("POST", f"{order}/photos", photo)["id"] for _ in range(PHOTOS)]
    album = {
        "kind": "parent_album",
        "family": "Lee",
        "quantity": 1,
        "remake_cost_cents": COST,
        "photo_ids": photos,
    }
    products = [call("POST", f"{order}/products", album) for _ in range(ALBUMS)]
    items = [product["item_ids"][0] for product in products]

    def images(version):
        return [{"photo_id": id, "version": version} for id in photos]

    def approve(version):
        reply = call("POST", f"{order}/approvals", {"images": images(version)}, couple)
        assert reply == {"recorded": PHOTOS * ALBUMS}

    def produce(version):
        lines = [{"item_id": id, "images": images(version)} for id in items]
        batch = call("POST", "/batches", {"lab": "Acme", "items": lines})
        sent_at = call("GET", f"/batches/{batch['id']}")["sent_at"]
        call("POST", f"/batches/{batch['id']}/start", {"began_at": sent_at})
        return [job["id"] for job in batch["jobs"]]

    def correct_start(batch_id):
        """Moves it later, so each of the couple's charges is checked, and then too late."""
        path = f"/batches/{batch_id}"
        sent_at = parse_time(call("GET", path)["sent_at"])
        later = {"began_at": (sent_at + timedelta(microseconds=1)).isoformat()}
        reply = call("POST", f"{path}/start/correction", later)
        assert len(reply["job_ids"]) == ALBUMS
        too_late = {"began_at": datetime.now(timezone.utc).isoformat(), "job_ids": reply["job_ids"]}
        call("POST", f"{path}/start/correction", too_late, refusal="couple_charged")
        assert {job["began_at"] for job in call("GET", path)["jobs"]} == {reply["began_at"]}

    def change(id):
        call("POST", f"{order}/photos/{id}/requests", {"note": "Warmer"}, couple)
        call("POST", f"{order}/photos/{id}/versions", {"sha256": SECOND_FILE})

    check_dates_during(
        lambda: approve(1), lambda: call("POST", f"{order}/photos", photo), other_couple, other_order
    )
    produce(1)
    with ThreadPoolExecutor(8) as pool:
        list(pool.map(change, photos))
    approve(2)
    due = call("GET", f"{order}/remakes/due", token=couple)["items"]
    assert [(each["payer"], len(each["mismatches"])) for each in due] == [("couple", PHOTOS)] * ALBUMS

    jobs = produce(2)
    correct_start(1)
    assert len(call("GET", f"{order}/remakes", token=couple)["items"]) == ALBUMS
    assert call("GET", f"{order}/costs")["couple_cents"] == COST * ALBUMS

    wrong = call("POST", f"{order}/jobs/{jobs[0]}/inspection", {"images": images(1) * 2})
    assert len(wrong["mismatches"]) == 2 * PHOTOS
    call("POST", f"{order}/jobs/{jobs[1]}/inspection", {"images": images(2)})
    call("POST", f"{order}/jobs/{jobs[1]}/delivery")
    flawed = {"images": images(2), "defects": ["print_flaw"]}
    call("POST", f"{order}/jobs/{jobs[1]}/inspection", flawed)
    call("POST", f"{order}/jobs/{jobs[1]}/inspection", {"images": images(2)})
    call("POST", f"{order}/jobs/{jobs[1]}/delivery")
    family = call("GET", "/board")["items"][0]["families"][0]
    assert (len(family["awaiting_production"]), len(family["delivered"])) == (ALBUMS - 1, 1)

    def change_mind(chosen, refusal=None):
        seen = [{**image, "seen_revision": 3} for image in chosen]
        body = {"images": seen, "product_ids": [products[-1]["id"]]}
        call("POST", f"{order}/approvals", body, couple, refusal)

    # The last album has 1,000 approvals. These make 9,999, which leaves room for one more.
    for version in [1, 2] * 8:
        change_mind(images(version))
    change_mind(images(1))
    change_mind(images(2)[1:])
    change_mind(images(2)[:2] + images(1)[2:3], refusal="over_quota")
    change_mind(images(1)[1:2])
    change_mind(images(2)[:1], refusal="over_quota")

    wanted = images(1)[:2] + images(2)[2:]
    call("POST", "/batches", {"lab": "Acme", "items": [{"item_id": items[-1], "images": wanted}]})
    assert call("GET", f"{order}/costs")["couple_cents"] == COST * (ALBUMS + 1)

    # A request about each photo holds that remake up. Dropping them takes it above its limit.
    def last_status():
        return call("GET", f"{order}/items/{items[-1]}")["status"]

    for id in photos:
        call("POST", f"{order}/photos/{id}/requests", {"note": "Who is that?"}, couple)
    assert last_status() == "needs_recall"
    kept = [{**image, "seen_revision": 4} for image in wanted]
    body = {"images": kept, "product_ids": [products[-1]["id"]]}
    assert call("POST", f"{order}/approvals", body, couple) == {"recorded": PHOTOS}
    assert last_status() == "at_lab"

    ruined = {"images": images(2)[::2], "defects": ["damaged_at_studio"]}
    found = call("POST", f"{order}/jobs/{jobs[2]}/inspection", ruined)["mismatches"]
    assert [each["cause"] for each in found] == ["damaged_at_studio"]

    def change_layout(product, photo_ids, token):
        path = f"{order}/products/{product['id']}/layouts"
        number = call("POST", path, {"photo_ids": photo_ids}, token)["number"]
        call("POST", f"{path}/{number}/decision", {"accept": True}, couple)

    # The last album's remake hasn't begun. One other gets 100 proposals, and all end up reversed.
    full = products[3]
    for turn in range(1, 100):
        change_layout(full, photos[turn:] + photos[:turn], STAFF if turn <= 50 else couple)
    for product in products[:-1]:
        change_layout(product, photos[::-1], couple)
    path = f"{order}/products/{full['id']}/layouts"
    for token in [couple, STAFF]:
        call("POST", path, {"photo_ids": photos}, token, refusal="over_quota")
    assert [len(each["photo_ids"]) for each in call("GET", path)["items"]] == [PHOTOS] * 101

    payers = [each["payer"] for each in call("GET", f"{order}/remakes/due")["items"]]
    assert payers == ["lab", "couple", "studio", "studio"] + ["couple"] * (ALBUMS - 5)

    # The requests are still open in these albums, and the last has other versions.
    kept = [{**image, "seen_revision": 4} for image in images(2)]
    call("POST", f"{order}/approvals", {"images": kept}, couple, refusal="products_differ")
    body = {"images": kept, "product_ids": [product["id"] for product in products[:-1]]}
    call("POST", f"{order}/approvals", body, couple)
    lines = [{"item_id": id, "images": images(2)[::-1]} for id in items[:-1]]
    call("POST", "/batches", {"lab": "Acme", "items": lines})
    correct_start(2)
    assert call("GET", f"{order}/costs")["couple_cents"] == COST * (2 * ALBUMS - 3)


server = subprocess.Popen(
    [os.environ["PROGRAM"]],
    env={**os.environ, "ADMIN_TOKEN": STAFF},
    stdout=subprocess.DEVNULL,
    stderr=open("server.log", "w"),
)
try:
    wait_until_up()
    run()
except BaseException:
    print("".join(open("server.log").readlines()[-20:]))
    raise
finally:
    server.terminate()
    server.wait()
