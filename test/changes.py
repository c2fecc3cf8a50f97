#!/usr/bin/env python3
# Has a crowd race to change the largest sales through the built daemon, and checks the books against
# Python's own arithmetic.
import os
import random
import subprocess
import time

from harness import PROGRAM, connect, running_daemon

CLIENTS = 200
ROUNDS = int(os.environ.get("ROUNDS", 100))
LARGEST = 2**63 - 1

rng = random.Random(1)
entries = {}  # For each number, its sale's first number and its details, which a void lacks.
latest = {}  # For each first number, the latest one.


def new_client():
    with connect() as connection:
        return connection.makefile("rw", encoding="utf-8")


def ask_all(clients, requests):
    for client, fields in zip(clients, requests):
        print(*fields, sep="\t", file=client, flush=True)
    return [client.readline().rstrip("\n").split("\t") for client in clients]


def fixed(units, places):
    return f"{units // 10**places}.{units % 10**places:0{places}}"


def make_details():
    boat, buyer = (rng.choice("aBøZ") * 100 for _ in range(2))
    weight, price = (LARGEST - rng.randrange(1000) for _ in range(2))
    return [boat, "c" * 200, fixed(weight, 3), buyer, fixed(price, 2)]


def sell(clients, round):
    requests = [["sale", f"s{round}-{at}", *make_details()] for at in range(CLIENTS)]
    for request, (word, number) in zip(requests, ask_all(clients, requests)):
        assert word == "confirmed"
        entries[int(number)] = (int(number), request[2:])
        latest[int(number)] = int(number)


# Each of some sales gets two changes at once. Returns the requests that won, with their replies.
def race(clients, round):
    named = [latest[first] for first in rng.sample(sorted(latest)[:1000], CLIENTS // 2)] * 2
    requests = []
    for at, number in enumerate(named):
        id = f"c{round}-{at}".ljust(64, "x")
        is_void = entries[number][1] and rng.random() < 0.3
        requests.append(["void", id, number] if is_void else ["correct", id, number, *make_details()])

    answered = list(zip(requests, ask_all(clients, requests)))
    winners = []
    for pair in zip(answered, answered[CLIENTS // 2 :]):
        (request, reply), (_, refusal) = sorted(pair, key=lambda each: each[1][0])
        first, was = entries[request[2]]
        assert reply[0] == "confirmed" and reply[2:] == (was or ["void"]), reply
        assert refusal == ["refused", f"#{request[2]} was replaced, and the latest is #{reply[1]}"]
        entries[int(reply[1])] = (first, request[3:])
        latest[first] = int(reply[1])
        winners.append((request, reply))
    return winners


def rows_of(command, *operands):
    began = time.monotonic()
    printed = subprocess.check_output([PROGRAM, command, "market", *operands], encoding="utf-8")
    print(f"{command} of {len(entries)} entries took {time.monotonic() - began:.1f} s")
    return [line.split(",") for line in printed.splitlines()[1:]]


def total_row(name, sales):
    units = [[int(sale[column].replace(".", "")) for column in (2, 4)] for sale in sales]
    amount = sum((weight * price + 500) // 1000 for weight, price in units)
    return [name, str(len(sales)), fixed(sum(weight for weight, _ in units), 3), fixed(amount, 2)]


def check_books():
    standing = {first: entries[last][1] for first, last in sorted(latest.items()) if entries[last][1]}
    assert [(int(row[0]), row[2:]) for row in rows_of("list")] == list(standing.items())
    assert [(int(row[0]), row[4:]) for row in rows_of("history")] == [
        (number, details or [""] * 5) for number, (_, details) in sorted(entries.items())
    ]

    sales = list(standing.values())
    for party, column in [("boats", 0), ("buyers", 3)]:
        names = sorted({sale[column] for sale in sales}, key=str.encode)
        rows = [total_row(name, [sale for sale in sales if sale[column] == name]) for name in names]
        assert rows_of("totals", party) == rows + [total_row("", sales)]


with running_daemon():
    clients = [new_client() for _ in range(CLIENTS)]
    for round in range(ROUNDS):
        sell(clients, round)
        winners = race(clients, round)

with running_daemon():
    retries = ask_all([new_client() for _ in winners], [request for request, _ in winners])
    assert retries == [["already", *reply[1:]] for _, reply in winners]
    check_books()
