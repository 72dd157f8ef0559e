#!/usr/bin/env python3
"""Takes the largest order, 100 albums of 500 photos, through the built server.

`run` lists the scenes. Each goes on from where the last one left the order.
"""
import json
import os
import subprocess
import time
import urllib.error
import urllib.request
from concurrent.futures import ThreadPoolExecutor
from datetime import datetime, timedelta, timezone

STAFF = "the admin's token for this script"
PHOTOS, ALBUMS, COST = 500, 100, 100_000_000
FIRST_FILE, SECOND_FILE = "ab" * 32, "cd" * 32


def call(method, path, body=None, token=STAFF, refusal=None):
    request = urllib.request.Request(
        os.environ["URL"] + path,
        method=method,
        data=None if body is None else json.dumps(body).encode(),
        headers={"authorization": f"Bearer {token}", "content-type": "application/json"},
    )
    began = time.monotonic()
    try:
        with urllib.request.urlopen(request, timeout=60) as reply:
            text = reply.read()
    except urllib.error.HTTPError as error:
        text = error.read()
        if refusal and error.code == 409 and json.loads(text)["code"] == refusal:
            return None
        raise SystemExit(f"{method} {path}: {error.code} {text}")
    assert refusal is None, f"{method} {path} wasn't refused"
    if time.monotonic() - began > 0.2:
        print(f"{method} {path}: {time.monotonic() - began:.1f} s, {len(text)} bytes")
    return json.loads(text) if text else None


def wait_until_up():
    for _ in range(300):
        try:
            return urllib.request.urlopen(os.environ["URL"] + "/healthz", timeout=5).close()
        except OSError:
            time.sleep(0.1)
    raise SystemExit("the server didn't start")


def parse_time(text):
    return datetime.fromisoformat(text.replace("Z", "+00:00"))


class Order:
    """A new couple's order, with some photos, and albums that each have all of them."""

    def __init__(self, name, photos, albums):
        couple_id = call("POST", "/accounts", {"name": name, "role": "couple"})["id"]
        self.couple = call("POST", f"/accounts/{couple_id}/token")["token"]
        order_id = call("POST", "/orders", {"couple_id": couple_id, "title": name})["id"]
        self.path = f"/orders/{order_id}"
        self.photos = [self.add_photo() for _ in range(photos)]
        album = {
            "kind": "parent_album",
            "family": "Lee",
            "quantity": 1,
            "remake_cost_cents": COST,
            "photo_ids": self.photos,
        }
        added = [self.post("products", album) for _ in range(albums)]
        self.products = [product["id"] for product in added]
        self.items = [product["item_ids"][0] for product in added]

    def get(self, path, token=STAFF):
        return call("GET", f"{self.path}/{path}", token=token)

    def post(self, path, body=None, token=STAFF, refusal=None):
        return call("POST", f"{self.path}/{path}", body, token, refusal)

    def add_photo(self):
        return self.post("photos", {"name": "photo", "sha256": FIRST_FILE})["id"]

    def images(self, version):
        return [{"photo_id": id, "version": version} for id in self.photos]

    def request(self, photo_id):
        self.post(f"photos/{photo_id}/requests", {"note": "Warmer"}, self.couple)

    def approve_all(self, version):
        reply = self.post("approvals", {"images": self.images(version)}, self.couple)
        assert reply == {"recorded": PHOTOS * ALBUMS}

    def keep(self, images, seen, only=None, refusal=None):
        """Approves these images, whose photos are at revision `seen`."""
        body = {"images": [{**image, "seen_revision": seen} for image in images]}
        if only is not None:
            body["product_ids"] = only
        return self.post("approvals", body, self.couple, refusal)

    def propose(self, product_id, photo_ids, token, refusal=None):
        return self.post(f"products/{product_id}/layouts", {"photo_ids": photo_ids}, token, refusal)

    def change_layout(self, product_id, photo_ids, token):
        number = self.propose(product_id, photo_ids, token)["number"]
        self.post(f"products/{product_id}/layouts/{number}/decision", {"accept": True}, self.couple)

    def inspect(self, job_id, images, defects=()):
        body = {"images": images, "defects": defects}
        return self.post(f"jobs/{job_id}/inspection", body)["mismatches"]

    def couple_cents(self):
        return self.get("costs")["couple_cents"]


def send(item_ids, images):
    lines = [{"item_id": id, "images": images} for id in item_ids]
    return call("POST", "/batches", {"lab": "Acme", "items": lines})


def produce(order, version):
    """Sends every album, and has the lab begin at once. Returns the batch."""
    batch = send(order.items, order.images(version))
    sent_at = call("GET", f"/batches/{batch['id']}")["sent_at"]
    call("POST", f"/batches/{batch['id']}/start", {"began_at": sent_at})
    return batch


# ## Scenes


def approve_behind_a_crowd(order, other):
    """While 50 calls wait on the first approval, another couple's are dated as they arrive."""
    (p, q), [product] = other.photos, other.products

    def sent_at(send_call):
        now = datetime.now(timezone.utc)
        send_call()
        return now

    with ThreadPoolExecutor(53) as pool:
        busy = [pool.submit(order.approve_all, 1)]
        time.sleep(0.3)
        busy += [pool.submit(order.add_photo) for _ in range(50)]
        time.sleep(0.5)
        asked = pool.submit(sent_at, lambda: other.request(p))
        proposed = pool.submit(sent_at, lambda: other.propose(product, [q], other.couple))
    for each in busy:
        each.result()

    request = other.get(f"photos/{p}")["revisions"][1]
    proposal = other.get(f"products/{product}/layouts")["items"][1]
    for saved, sent in [(request, asked), (proposal, proposed)]:
        delay = (parse_time(saved["at"]) - sent.result()).total_seconds()
        assert 0 <= delay < 0.5, f"{saved} is dated {delay} s after it was sent"


def remake_for_every_photo(order):
    """The couple changes every photo late, and pays for every album. Returns the remakes' batch."""

    def change(id):
        order.request(id)
        order.post(f"photos/{id}/versions", {"sha256": SECOND_FILE})

    with ThreadPoolExecutor(8) as pool:
        list(pool.map(change, order.photos))
    order.approve_all(2)
    due = order.get("remakes/due", order.couple)["items"]
    assert [(each["payer"], len(each["mismatches"])) for each in due] == [("couple", PHOTOS)] * ALBUMS

    batch = produce(order, 2)
    assert len(order.get("remakes", order.couple)["items"]) == ALBUMS
    return batch


def correct_start(order, batch, remakes_charged):
    """Moves it later, so each of the couple's charges is checked, and then too late."""
    path = f"/batches/{batch['id']}"
    sent_at = parse_time(call("GET", path)["sent_at"])
    later = {"began_at": (sent_at + timedelta(microseconds=1)).isoformat()}
    reply = call("POST", f"{path}/start/correction", later)
    assert len(reply["job_ids"]) == ALBUMS
    too_late = {"began_at": datetime.now(timezone.utc).isoformat(), "job_ids": reply["job_ids"]}
    call("POST", f"{path}/start/correction", too_late, refusal="couple_charged")
    assert {job["began_at"] for job in call("GET", path)["jobs"]} == {reply["began_at"]}
    assert order.couple_cents() == COST * remakes_charged


def inspect_three_albums(order, batch):
    """The first is misprinted, the second is delivered twice, and the studio ruins the third."""
    misprinted, delivered, ruined = (job["id"] for job in batch["jobs"][:3])
    assert len(order.inspect(misprinted, order.images(1) * 2)) == 2 * PHOTOS

    order.inspect(delivered, order.images(2))
    order.post(f"jobs/{delivered}/delivery")
    order.inspect(delivered, order.images(2), ["print_flaw"])
    order.inspect(delivered, order.images(2))
    order.post(f"jobs/{delivered}/delivery")
    family = call("GET", "/board")["items"][0]["families"][0]
    assert (len(family["awaiting_production"]), len(family["delivered"])) == (ALBUMS - 1, 1)

    found = order.inspect(ruined, order.images(2)[::2], ["damaged_at_studio"])
    assert [each["cause"] for each in found] == ["damaged_at_studio"]


def use_up_approvals(order):
    """Fills the last album with approvals, and sends its remake. Returns the images in that."""
    first, second = order.images(1), order.images(2)

    def change_mind(images, refusal=None):
        order.keep(images, seen=3, only=order.products[-1:], refusal=refusal)

    # It has 1,000 approvals. These make 9,999, which leaves room for one more.
    for images in [first, second] * 8 + [first, second[1:]]:
        change_mind(images)
    change_mind(second[:2] + first[2:3], refusal="over_quota")
    change_mind(first[1:2])
    change_mind(second[:1], refusal="over_quota")

    wanted = first[:2] + second[2:]
    send(order.items[-1:], wanted)
    assert order.couple_cents() == COST * (ALBUMS + 1)
    return wanted


def drop_requests_past_the_limit(order, images):
    """A request about each photo holds that remake up. Dropping them takes it above its limit."""
    last_item = f"items/{order.items[-1]}"
    for id in order.photos:
        order.request(id)
    assert order.get(last_item)["status"] == "needs_recall"
    assert order.keep(images, seen=4, only=order.products[-1:]) == {"recorded": PHOTOS}
    assert order.get(last_item)["status"] == "at_lab"


def reverse_layouts(order):
    """Reverses every album but the last. The fourth gets there by all 100 of its proposals."""
    photos, full = order.photos, order.products[3]
    for turn in range(1, 100):
        proposer = STAFF if turn <= 50 else order.couple
        order.change_layout(full, photos[turn:] + photos[:turn], proposer)
    for product in order.products[:-1]:
        order.change_layout(product, photos[::-1], order.couple)
    for token in [order.couple, STAFF]:
        order.propose(full, photos, token, refusal="over_quota")
    layouts = order.get(f"products/{full}/layouts")["items"]
    assert [len(each["photo_ids"]) for each in layouts] == [PHOTOS] * 101

    payers = [each["payer"] for each in order.get("remakes/due")["items"]]
    assert payers == ["lab", "couple", "studio", "studio"] + ["couple"] * (ALBUMS - 5)


def remake_reversed_albums(order):
    """Their requests are dropped first, by name, since the last album has other versions."""
    order.keep(order.images(2), seen=4, refusal="products_differ")
    order.keep(order.images(2), seen=4, only=order.products[:-1])
    send(order.items[:-1], order.images(2)[::-1])


def run():
    other = Order("Cy and Di", photos=2, albums=1)
    order = Order("Ann and Bo", PHOTOS, ALBUMS)
    approve_behind_a_crowd(order, other)
    originals = produce(order, 1)
    remakes = remake_for_every_photo(order)
    correct_start(order, originals, remakes_charged=ALBUMS)
    inspect_three_albums(order, remakes)
    last_images = use_up_approvals(order)
    drop_requests_past_the_limit(order, last_images)
    reverse_layouts(order)
    remake_reversed_albums(order)
    correct_start(order, remakes, remakes_charged=2 * ALBUMS - 3)


server = subprocess.Popen(
    [os.environ["PROGRAM"]],
    env={**os.environ, "ADMIN_TOKEN": STAFF},
    stdout=subprocess.DEVNULL,
    stderr=open("server.log", "w"),
)
try:
    wait_until_up()
    run()
except BaseException:
    print("".join(open("server.log").readlines()[-20:]))
    raise
finally:
    server.terminate()
    server.wait()
