#!/usr/bin/env python3
"""Runs the built server on real sockets, with the largest layout that it accepts.

The test runner starts this in an empty folder, and sets PROGRAM and PORT.
"""
import hashlib
import hmac
import json
import os
import signal
import socket
import subprocess
import time

SHARDS, COPIES, MACHINES = 16384, 7, 4096
SECRET = "a-secret-for-this-test"
PORT = int(os.environ["PORT"])

client = socket.socket(socket.AF_INET, socket.SOCK_DGRAM)
client.connect(("127.0.0.1", PORT))
client.settimeout(1)
last_id = 0


def ask_all(requests, window=64):
    """Sends a window of requests at a time, again if need be, and returns the replies in order."""
    global last_id
    replies = []
    for start in range(0, len(requests), window):
        batch = {f"{last_id + i:032}": text for i, text in enumerate(requests[start:start + window])}
        last_id += window
        answered, deadline = {}, time.monotonic() + 60
        while len(answered) < len(batch):
            assert time.monotonic() < deadline, "the server stopped answering"
            for request_id in batch.keys() - answered.keys():
                client.send(f"{request_id} {batch[request_id]}".ljust(500).encode())
            try:
                while len(answered) < len(batch):
                    datagram = client.recv(65536)
                    assert len(datagram) <= 1452, len(datagram)
                    request_id, reply = datagram.decode().rstrip("\n").split(" ", 1)
                    if request_id in batch:
                        answered[request_id] = reply
            except TimeoutError:
                pass
        replies += [answered[request_id] for request_id in batch]
    return replies


def ask(request):
    return ask_all([request])[0]


def listing(request):
    lines, first = [], "0"
    while first != "end":
        heading, *page = ask(f"{request} {first}").split("\n")
        assert heading.startswith("OK "), heading
        lines += page
        first = heading.split()[-1]
    return lines


def moves():
    return listing("MOVES *")


def ask_signed(verb, lines):
    requests = [f"{verb} {line}" for line in lines]
    signed = [f"{r} {hmac.digest(SECRET.encode(), r.encode(), 'sha256').hex()}" for r in requests]
    return set(ask_all(signed))


def confirm(lines):
    assert ask_signed("CONFIRM", lines) == {"OK"}


def placement():
    """Returns each shard's read and write destinations."""
    replies = [reply.split() for reply in ask_all([f"SHARD {n}" for n in range(SHARDS)])]
    return [(set(words[6].split(",")), set(words[8].split(","))) for words in replies]


def costs(requests):
    """Returns how long each request takes. The best of many tries leaves out a busy machine's noise."""
    best = dict.fromkeys(requests, float("inf"))
    for _ in range(30):
        for request in requests:
            began = time.perf_counter()
            ask_all([request] * 64)
            best[request] = min(best[request], time.perf_counter() - began)
    return best


def check_costs(requests):
    """Anyone may send these. So that a few can't crowd out the lookups, each may cost only about as
    much as a lookup for each line of its reply."""
    cost = costs(["LOOKUP k", *requests])
    for request, seconds in cost.items():
        lookups = seconds / cost["LOOKUP k"]
        assert lookups < 4 + len(ask(request).split("\n")), f"{request} costs {lookups:.0f} lookups"


def cluster(prefix, racks):
    return [
        {"name": f"{prefix}{n}".ljust(63, "x"), "rack": f"r{n % racks}".ljust(63, "x"), "capacity": 1 + n % 5}
        for n in range(MACHINES)
    ]


def write_layout(machines, dead=()):
    with open("layout.new", "w") as file:
        json.dump({"shards": SHARDS, "copies": COPIES, "machines": machines, "dead": dead}, file)
    os.rename("layout.new", "layout.json")


def change_layout(machines, number, dead=()):
    write_layout(machines, dead)
    server.send_signal(signal.SIGHUP)
    deadline = time.monotonic() + 60
    while not ask("STATUS").startswith(f"OK layout {number} "):
        assert time.monotonic() < deadline, "the layout wasn't applied"
        time.sleep(0.01)


def start(*options):
    command = [os.environ["PROGRAM"], "--listen", f"127.0.0.1:{PORT}", "--layout", "layout.json", *options]
    process = subprocess.Popen(command, env={**os.environ, "CONFIRM_SECRET": SECRET}, stdout=subprocess.PIPE)
    assert process.stdout.readline().startswith(b"listening")
    return process


first = cluster("old", racks=8)
write_layout(first)
server = start("--new-cluster")
try:
    confirm(moves())
    before = placement()
    rack_of = {machine["name"]: machine["rack"] for machine in first}
    assert all(len({rack_of[name] for name in read}) == COPIES and read == write for read, write in before)

    key = b"\xff" * 1024
    shard = int.from_bytes(hashlib.sha256(key).digest()[:8], "big") % SHARDS
    assert ask("LOOKUP " + "%FF" * 1024) == ask(f"SHARD {shard}")

    # Removing a machine moves only its own copies.
    removed = first[4]["name"]
    change_layout([machine for machine in first if machine["name"] != removed], 2)
    lines = moves()
    assert [int(line.split()[0]) for line in lines] == [n for n in range(SHARDS) if removed in before[n][0]]
    confirm(lines)
    before = placement()

    # Replacing every machine makes the largest change, and the longest replies.
    second = cluster("new", racks=MACHINES)
    change_layout(second, 3)
    during = placement()
    assert all(now[0] == was[0] and len(now[1]) == 2 * COPIES for was, now in zip(before, during))

    arriving = moves()[0].split()[1]
    public = ["STATUS", f"STATUS {arriving}", "MOVES * 0", f"MOVES {arriving} 0", "HEALTH", "SHORT 0"]
    public += ["CONFIRM 0 a 1 00", "RECOVER 0 a 1 00"]
    check_costs(public)

    server.kill()
    server.wait()
    server = start()
    assert placement() == during

    # Renaming every machine changes every shard, and no ticket. The restart finds each `was` again.
    renamed = cluster("renamed", racks=MACHINES)
    new_names = {was["name"]: now["name"] for was, now in zip(second, renamed)}
    lines = [f"{n} {new_names[name]} {ticket}" for n, name, ticket in map(str.split, moves())]
    second = [{**now, "was": was["name"]} for was, now in zip(second, renamed)]
    change_layout(second, 4)
    server.kill()
    server.wait()
    server = start()
    during = [(read, {new_names.get(name, name) for name in write}) for read, write in during]
    assert placement() == during and moves() == lines
    assert ask("STATUS").startswith("OK layout 4 ")
    public = [request.replace(arriving, new_names[arriving]) for request in public]
    arriving = new_names[arriving]

    # The longest list of dead machines loses every shard, and makes the longest lines for SHORT.
    revisions = [int(reply.split()[4]) + 1 for reply in ask_all([f"SHARD {n}" for n in range(SHARDS)])]
    change_layout(second, 5, dead=[machine["name"] for machine in first])
    lost = [f"{n} lost {revisions[n]} {','.join(sorted(during[n][0]))}" for n in range(SHARDS)]
    assert listing("SHORT") == lost and moves() == []
    assert ask("HEALTH") == f"OK short {SHARDS} lost {SHARDS}"
    check_costs(public)

    # Undoing every rename retires those names, and raises each lost shard's revision.
    old_names = {now: was for was, now in new_names.items()}
    second = [{**machine, "name": machine["was"], "was": machine["name"]} for machine in second]
    change_layout(second, 6, dead=[machine["name"] for machine in first])
    assert set(ask_all([f"STATUS {name}" for name in old_names])) == {"ERR renamed"}
    revisions = [revision + 1 for revision in revisions]
    assert ask_signed("RECOVER", [f"{n} {arriving} {revisions[n]}" for n in range(SHARDS)]) == {"ERR renamed"}
    during = [(read, {old_names.get(name, name) for name in write}) for read, write in during]
    lost = [f"{n} lost {revisions[n]} {','.join(sorted(during[n][0]))}" for n in range(SHARDS)]
    public = [request.replace(arriving, old_names[arriving]) for request in public]
    arriving = old_names[arriving]

    server.kill()
    server.wait()
    server = start()
    assert listing("SHORT") == lost

    assert ask_signed("RECOVER", [f"{n} {removed} {revisions[n]}" for n in range(SHARDS)]) == {"ERR dead_machine"}
    assert ask_signed("RECOVER", [f"{n} {arriving} {revisions[n]}" for n in range(SHARDS)]) == {"OK"}
    assert placement() == [({arriving}, write - read | {arriving}) for read, write in during]
    assert listing("SHORT") == [f"{n} 1" for n in range(SHARDS)]
    assert ask("HEALTH") == f"OK short {SHARDS} lost 0"
    check_costs(public)

    server.terminate()
    assert server.wait(30) == 0
finally:
    server.kill()
