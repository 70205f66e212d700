#!/usr/bin/env python3
"""Drives the built server on a map of 300 junctions, far more than a small firm would enter.

Each score is compared with one from Dijkstra's method, and her misses with a plain list of them.
She then runs a round of 20 stops, twice, and the legs that she has left are compared too.
A round then grows to 20 stops a drop at a time, and each place is compared with all the others.
The slowest call of each kind is printed.
"""
import heapq
import http.client
import json
import os
import random
import subprocess
import tempfile
import time
import uuid

COLUMNS, ROWS, JOURNEYS = 20, 15, 25
PORT = int(os.environ["PORT"])
OWNER = {"email": "olive@example.com", "password": "a-long-enough-password"}


class Client:
    def __init__(self):
        self.connection = http.client.HTTPConnection("127.0.0.1", PORT, timeout=60)
        self.cookie = ""
        self.slowest = {}

    def call(self, export, **arguments):
        headers = {
            "content-type": "application/json",
            "cookie": self.cookie,
            "idempotency-key": str(uuid.uuid4()),
            "origin": f"http://127.0.0.1:{PORT}",
        }
        began = time.monotonic()
        self.connection.request("POST", f"/_calls/{export}", json.dumps(arguments), headers)
        reply = self.connection.getresponse()
        body = reply.read()
        self.slowest[export] = max(self.slowest.get(export, 0), time.monotonic() - began)
        assert reply.status < 300, (export, reply.status, body)
        self.cookie = reply.getheader("set-cookie", self.cookie).split(";")[0]
        return json.loads(body) if body else None


def wait_for_server():
    for _ in range(300):
        try:
            return http.client.HTTPConnection("127.0.0.1", PORT).connect()
        except ConnectionRefusedError:
            time.sleep(0.1)
    raise TimeoutError("the server didn't start")


def draw_grid(client, rng):
    """Returns each way that may be driven, as (from, to, minutes)."""
    ids = {}
    for x in range(COLUMNS):
        for y in range(ROWS):
            place, details = {"x": 25 + 50 * x, "y": 25 + 46 * y}, {"name": f"{x}/{y}", "landmark": ""}
            ids[x, y] = client.call("junctions/add", place=place, details=details)

    ways = []
    for (x, y), start in ids.items():
        for end in filter(None, [ids.get((x + 1, y)), ids.get((x, y + 1))]):
            minutes = rng.randint(1, 5)
            traffic = rng.choice(["both_ways"] * 7 + ["forward", "backward", "closed"])
            details = {"name": "A lane", "minutes": minutes, "traffic": traffic}
            client.call("lanes/add", **{"from": start, "to": end, "details": details})
            if traffic in ("both_ways", "forward"):
                ways.append((start, end, minutes))
            if traffic in ("both_ways", "backward"):
                ways.append((end, start, minutes))
    return ways


def times_to(destination, ways):
    times, queue = {}, [(0, destination)]
    while queue:
        minutes, junction = heapq.heappop(queue)
        if junction not in times:
            times[junction] = minutes
            for start, end, length in ways:
                if end == junction:
                    heapq.heappush(queue, (minutes + length, start))
    return times


def drive_a_journey(client, ways, misses, rng):
    """`misses` has the junction and destination of each that she has to put right, oldest first."""
    oldest = misses[0] if misses else None
    journey = client.call("drill/start")
    page = client.call("journeys/one", id=journey)
    destination = page["driving"]["destination"]
    times, wrong_at = times_to(destination, ways), set()
    quickest, taken, costs = times[page["driving"]["start"]], 0, []
    while "driving" in page:
        choices = page["driving"]["choices"]
        best = min(choices, key=lambda way: way["minutes"] + times[way["to"]])
        way = rng.choice(choices) if rng.random() < 0.25 else best
        client.call("drill/turn", id=journey, turns_seen=len(costs), lane_id=way["lane"])
        taken += way["minutes"]
        costs.append(way["minutes"] + times[way["to"]] - times[way["from"]])
        page = client.call("journeys/one", id=journey)

        miss = (way["from"], destination)
        if miss in misses and (costs[-1] > 0 or way["from"] not in wrong_at):
            misses.remove(miss)
        if costs[-1] > 0:
            misses.append(miss)
            wrong_at.add(way["from"])

    review = page["ended"]
    assert oldest is None or (review["errand"]["reason"]["missed"], destination) == oldest
    assert [turn["lost"] for turn in review["turns"]] == costs
    assert (review["quickest"], review["minutes"]) == (quickest, taken)
    assert sum(way["minutes"] for way in review["quickest_route"]) == quickest
    assert review["credit"] == 100 * quickest // taken


def drive_a_run(client, ways, round_id, stops, slips, rng):
    """She takes any turn this often. Returns the legs on which she lost time."""
    run, taken, quickest, slow_legs = client.call("runs/start", round_id=round_id), 0, 0, []
    for finished, (start, destination) in enumerate(zip(stops, stops[1:])):
        times, here, minutes, turns = times_to(destination, ways), start, 0, 0
        while here != destination:
            leg = client.call("journeys/one", id=run)["running"]["leg"]
            assert (leg["position"], leg["destination"]) == (here, destination)
            best = min(leg["choices"], key=lambda way: way["minutes"] + times[way["to"]])
            way = rng.choice(leg["choices"]) if rng.random() < slips else best
            client.call("runs/turn", id=run, legs_seen=finished, turns_seen=turns, lane_id=way["lane"])
            here, minutes, turns = way["to"], minutes + way["minutes"], turns + 1
        taken, quickest = taken + minutes, quickest + times[start]
        if minutes > times[start]:
            slow_legs.append({"start": start, "destination": destination})

    review = client.call("journeys/one", id=run)["run_ended"]
    assert (review["minutes"], review["quickest"], review["credit"]) == (taken, quickest, 100 * quickest // taken)
    assert sum(turn["lost"] for leg in review["legs"] for turn in leg["turns"]) == taken - quickest
    assert client.call("rounds/one", id=round_id)["summary"]["minutes"] == quickest
    return slow_legs


def learn_a_round(client, ways, misses, rng):
    """No stop is a destination of hers already, so a leg is only left if she loses time on it."""
    avoided = set(client.call("map/cut_off")) | {destination for _, destination in misses}
    stops = rng.sample([it for it in client.call("map/current")["junctions"] if it not in avoided], 20)
    round_id = client.call("rounds/add", round={"name": "The long way", "stops": stops})
    for slips in (0, 0.1):
        slow_legs = drive_a_run(client, ways, round_id, stops, slips, rng)
        assert bool(slow_legs) == bool(slips)
        assert client.call("progress/mine")["rounds"][0]["left"] == slow_legs


def fit_in_drops(client, ways, rng):
    cut_off = client.call("map/cut_off")
    chosen = rng.sample([it for it in client.call("map/current")["junctions"] if it not in cut_off], 21)
    times = {junction: times_to(junction, ways) for junction in chosen}

    def quickest(stops):
        return sum(times[destination][start] for start, destination in zip(stops, stops[1:]))

    stops = chosen[:3]
    round_id = client.call("rounds/add", round={"name": "A growing round", "stops": stops})
    for drop in chosen[3:20]:
        best = min((stops[:place] + [drop] + stops[place:] for place in range(1, len(stops))), key=quickest)
        answer = client.call("drops/ask", id=round_id, drop=drop)
        added = quickest(best) - quickest(stops)
        assert answer == {"fits": {"stops": best, "place": best.index(drop), "added": added, "minutes": quickest(best)}}
        client.call("drops/confirm", id=round_id, drop=drop, seen=answer)
        page, stops = client.call("rounds/one", id=round_id), best
        assert (page["round"]["stops"], page["summary"]["minutes"]) == (best, quickest(best))
    assert "already has 20 stops" in client.call("drops/ask", id=round_id, drop=chosen[20])["refused"]


def main():
    with tempfile.TemporaryDirectory() as folder:
        settings = {"DATA": folder, "ADMIN_EMAIL": OWNER["email"], "ADMIN_PASSWORD": OWNER["password"]}
        server = subprocess.Popen([os.environ["PROGRAM"]], env=os.environ | settings, stderr=subprocess.DEVNULL)
        try:
            wait_for_server()
            client, rng = Client(), random.Random(1)
            client.call("account/sign_in", **OWNER)
            ways, misses = draw_grid(client, rng), []
            for _ in range(JOURNEYS):
                drive_a_journey(client, ways, misses, rng)
                rows = client.call("progress/mine")["junctions"]
                assert sorted((row["id"], place) for row in rows for place in row["missed_for"]) == sorted(misses)
            assert client.call("progress/mine")["journey_count"] == JOURNEYS
            learn_a_round(client, ways, misses, rng)
            assert client.call("progress/mine")["journey_count"] == JOURNEYS + 2 * 19
            fit_in_drops(client, ways, rng)
            for export, seconds in client.slowest.items():
                print(f"{export}: {seconds * 1000:.0f} ms")
        finally:
            server.terminate()
            server.wait()


main()
