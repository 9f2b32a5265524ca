#!/usr/bin/env python3
"""Runs the built program, $PROGRAM, on 100 dishes, 50 pots and 20,000 orders, and keys in more
orders while a till appends its own without taking any lock."""
import datetime
import fcntl
import os
import pty
import struct
import subprocess
import termios
import threading
import time

EARLIER_ORDERS, CHANGES, KEYED_ORDERS = 20_000, 2000, 30
TIMED_ITEMS = range(0, 500, 10)
now = datetime.datetime.now(datetime.timezone.utc)

with open("kitchen.txt", "w") as kitchen:
    print(f"closes: {now + datetime.timedelta(hours=5):%H:%M}", file=kitchen)
    print("ingredient saffron: have 200, costs 0.01 per 1", file=kitchen)
    print("ingredient bones: have 500 kg, costs 9 per 1 kg", file=kitchen)
    for item in range(500):
        have = f"have {12 + item % 20} kg"
        if item in TIMED_ITEMS:
            print(f"batch i{item}: {have}, makes 400 g, takes {10 + item // 5} min", file=kitchen)
            print("  bones: 1 kg", file=kitchen)
        else:
            print(f"ingredient i{item}: {have}, costs 9 per 1 kg", file=kitchen)
    for dish in range(100):
        print(f"dish Dish {dish}: price {10 + dish * 7 % 30}", file=kitchen)
        for line in range(10):
            print(f"  i{(dish * 5 + line) % 500}: 20 g", file=kitchen)
    print("  saffron: 1", file=kitchen)

log = open("tonight.log", "a", buffering=1)
for number in range(EARLIER_ORDERS):
    at = now - datetime.timedelta(hours=3) * (1 - number / EARLIER_ORDERS)
    log.write(f"{at.isoformat()} order {number} Dish {number % 100}\n")

# The pots that take half an hour or less are due.
for item in TIMED_ITEMS:
    log.write(f"{(now - datetime.timedelta(minutes=30)).isoformat()} start i{item}\n")

# Only the last dish needs this, and 200 orders of it are waiting.
log.write(f"{now.isoformat()} recount saffron: 50\n")

# The last tables all change to the next dish. The 20 that leave the last dish are no longer short,
# and the 20 that want it are refused.
for number in range(EARLIER_ORDERS - CHANGES, EARLIER_ORDERS):
    log.write(f"{now.isoformat()} change {number} Dish {(number + 1) % 100}\n")

keyboard, terminal = pty.openpty()
fcntl.ioctl(terminal, termios.TIOCSWINSZ, struct.pack("4H", 24, 80, 0, 0))
program = subprocess.Popen(
    [os.environ["PROGRAM"], "kitchen.txt", "tonight.log"],
    stdin=terminal,
    stdout=terminal,
    env={**os.environ, "TZ": "UTC"},
)
os.close(terminal)

screen = b""
while b"Scarcest" not in screen:
    screen += os.read(keyboard, 65536)

till_orders = []


def till():
    while program.poll() is None and len(till_orders) < 5000:
        till_orders.append(f"t{len(till_orders)}")
        log.write(f"{now.isoformat()} order {till_orders[-1]} Dish {len(till_orders) % 100}\n")
        time.sleep(0.005)


till_thread = threading.Thread(target=till)
till_thread.start()
os.write(keyboard, b"1" * KEYED_ORDERS + b"q")
try:
    while output := os.read(keyboard, 65536):
        screen += output
except OSError:
    pass  # The program has closed the terminal.

assert program.wait() == 0
till_thread.join()
assert b"Withdraw Dish" in screen
assert b"Start i" in screen
assert b"was skipped: not enough saffron" in screen
assert b"130 orders are short. 11 pots are due" in screen

with open("tonight.log") as lines:
    ids = [line.split()[2] for line in lines if line.split()[1] == "order"]
assert len(ids) == len(set(ids)), "an order was logged twice"
assert [id for id in ids if id.startswith("t")] == till_orders, "a till's order was lost"
keyed = sum(id.startswith("k") for id in ids)
assert keyed == KEYED_ORDERS, f"{keyed} keyed orders were logged"
