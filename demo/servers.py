"""Stands in for both servers, with made-up traffic from 2026-03-02 on.

    python3 demo/servers.py [PORT]

Lane 1 goes up the bridge, lane 2 comes down it, and lane 3 is a slip road that doesn't cross it.
The station is at /station and the fault log at /log. It stops by itself after ten minutes.
"""
import bisect
import datetime
import http.server
import json
import random
import sys
import threading
import time
import urllib.parse

START = datetime.datetime(2026, 3, 2, tzinfo=datetime.timezone.utc)
HOUR_MS = 3_600_000

# Each layout has the axles' spacings in meters, and what they usually carry when full, in kg.
LAYOUTS = [
    ([0, 5.2], [6500, 11000]),
    ([0, 1.9, 2.8, 1.4], [7000, 7000, 9000, 9000]),
    ([0, 3.7, 5.8, 1.3, 1.3], [7000, 11000, 7500, 7500, 7500]),
    ([0, 2.6, 1.4, 5.6, 1.3, 1.3], [6500, 6000, 9500, 7500, 7500, 7500]),
]


def stamp(ms):
    return (START + datetime.timedelta(milliseconds=ms)).isoformat(timespec="milliseconds")


def ms_of(text):
    moment = datetime.datetime.fromisoformat(text.replace("Z", "+00:00"))
    return (moment - START) / datetime.timedelta(milliseconds=1)


class Traffic:
    """Each truck is (ms after START, km/h, spacings, axle weights), and its id is its index.

    `lanes` has each one's lane.
    """

    def __init__(self, count, mean_gap_s, page_size=1000, layouts=LAYOUTS):
        rng = random.Random(1)
        self.page_size = page_size
        self.faults = [(9 * HOUR_MS, 10 * HOUR_MS)]
        self.fetched = []
        self.trucks = []
        ms = 0
        for _ in range(count):
            ms += 200 + round(rng.expovariate(1 / mean_gap_s) * 1000)
            spacings, full = rng.choice(layouts)
            load = rng.triangular(0.3, 1.15, 0.8) * (3 if self.is_faulty(ms) else 1)
            weights = [round(kg * load) for kg in full]
            self.trucks.append((ms, round(rng.uniform(70, 90), 1), spacings, weights))
        self.times = [truck[0] for truck in self.trucks]
        self.lanes = rng.choices([1, 2, 3], weights=[9, 9, 2], k=count)

    def is_faulty(self, ms):
        return any(first <= ms <= last for first, last in self.faults)

    def answer(self, path, query):
        match path.split("/")[1:]:
            case ["log", "faults"]:
                return {"items": [{"from": stamp(a), "to": stamp(b)} for a, b in self.faults]}
            case ["station", "trucks"]:
                start = int(query.get("cursor", bisect.bisect_left(self.times, ms_of(query["from"]))))
                end = bisect.bisect_left(self.times, ms_of(query["to"]))
                stop = min(start + self.page_size, end)
                items = [
                    {"id": id, "time": stamp(ms), "lane": self.lanes[id], "speed_kmh": kmh, "weight_kg": sum(weights)}
                    for id, (ms, kmh, _, weights) in enumerate(self.trucks[start:stop], start)
                ]
                return {"items": items, "next": str(stop) if stop < end else None}
            case ["station", "trucks", id, "axles"]:
                self.fetched.append(int(id))
                _, _, spacings, weights = self.trucks[int(id)]
                return {"axles": [{"spacing_m": m, "weight_kg": kg} for m, kg in zip(spacings, weights)]}


def serve(traffic, port):
    """Serves in the background until the process ends, and returns the command's settings."""

    class Handler(http.server.BaseHTTPRequestHandler):
        protocol_version = "HTTP/1.1"
        disable_nagle_algorithm = True

        def do_GET(self):
            url = urllib.parse.urlsplit(self.path)
            answer = traffic.answer(url.path, dict(urllib.parse.parse_qsl(url.query)))
            body = json.dumps(answer).encode()
            self.send_response(200 if answer else 404)
            self.send_header("Content-Length", str(len(body)))
            self.end_headers()
            self.wfile.write(body)

        def log_message(self, *_):
            pass

    class Server(http.server.ThreadingHTTPServer):
        request_queue_size = 32

    server = Server(("127.0.0.1", port), Handler)
    threading.Thread(target=server.serve_forever, daemon=True).start()
    url = f"http://127.0.0.1:{server.server_port}"
    return {"STATION_URL": f"{url}/station", "FAULTS_URL": f"{url}/log"}


if __name__ == "__main__":
    serve(Traffic(count=25_000, mean_gap_s=30), int(sys.argv[1]) if sys.argv[1:] else 8040)
    time.sleep(600)
