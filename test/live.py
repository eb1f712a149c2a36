#!/usr/bin/env python3
"""Plays the devices for the built program, $PROGRAM, over real pipes and in real time."""
import json
import os
import select
import signal
import subprocess
import time

signal.alarm(120)  # A missing order fails the test, and doesn't hang it.

BATTERY = {"type": "battery", "charge_wh": 6000, "max_watts": 3000, "load_watts": 0}


def command(appliances, folder, **timing):
    with open("cabin.json", "w") as file:
        json.dump({
            "appliances": appliances,
            "reserve_wh": 2000,
            "charged_wh": 9000,
            "generator": {"watts": 3000, "fuel_ml_per_hour": 3600},
            "timing": {"answer_seconds": 3, "surge_seconds": 0.5, **timing},
        }, file)
    return [os.environ["PROGRAM"], "cabin.json", folder]


def request(name, surge, steady, run, deadline):
    return {"type": "request", "appliance": name, "surge_watts": surge, "steady_watts": steady,
            "run_seconds": run, "deadline_seconds": deadline, "can_pause": True}


def read_log(folder):
    with open(f"{folder}/log.jsonl") as file:
        return [json.loads(line) for line in file]


def launch(arguments, stderr=None):
    pipe = subprocess.PIPE
    return subprocess.Popen(arguments, stdin=pipe, stdout=pipe, stderr=stderr, bufsize=0)


def send(worker, *messages):
    worker.stdin.write("".join(json.dumps(message) + "\n" for message in messages).encode())


def receive(worker, within_seconds=None):
    assert select.select([worker.stdout], [], [], within_seconds)[0], "no order came in time"
    return json.loads(worker.stdout.readline())


def expect(worker, *orders, within_seconds=None):
    """Each order is its type and any appliance, as in "stop saw"."""
    for wanted in orders:
        order = receive(worker, within_seconds)
        assert f"{order['type']} {order.get('appliance', '')}".strip() == wanted, order


def a_generator_run_ended_by_sigterm():
    arguments = command({"pump": "essential", "saw": "optional"}, "live")
    with launch(arguments) as worker:
        expect(worker, "stop pump", "stop saw")
        assert subprocess.run(arguments, input=b"", capture_output=True).returncode == 2
        send(worker, BATTERY, request("saw", 4200, 1400, 600, 600), request("pump", 2100, 700, 300, 900))
        expect(worker, "start pump", "start_generator")
        send(worker, {"type": "running", "appliance": "pump", "watts": 700})
        send(worker, {"type": "generator", "state": "running"})
        expect(worker, "start saw")
        send(worker, {"type": "running", "appliance": "saw", "watts": 1400})
        time.sleep(1)
        worker.terminate()
        expect(worker, "stop pump", "stop saw", "stop_generator")
        assert worker.wait() == -signal.SIGTERM

    log = read_log("live")
    assert {line["appliance"] for line in log if line["event"] == "postponed"} == {"pump", "saw"}
    assert log[-1]["event"] == "fuel" and log[-1]["ml"] == log[-1]["seconds"] >= 1, log[-1]


def a_broken_log_and_nobody_reading_standard_error():
    os.makedirs("broken/log.jsonl")
    with launch(command({"saw": "optional"}, "broken"), stderr=subprocess.PIPE) as worker:
        expect(worker, "stop saw", within_seconds=8)
        send(worker, BATTERY, request("saw", 2000, 1400, 600, 600))
        expect(worker, "start saw", within_seconds=8)
        send(worker, {"type": "running", "appliance": "saw", "watts": 1400}, *[{}] * 2000)
        time.sleep(1)  # The lines that it couldn't log are more than the pipe holds.
        send(worker, {**BATTERY, "charge_wh": 2000})
        expect(worker, "stop saw", within_seconds=8)
        worker.stdin.close()
        assert worker.wait(60) == 1


def a_level_that_survives_sigkill():
    arguments = command({"saw": "optional"}, "tank")
    with launch(arguments) as worker:
        send(worker, {"type": "tank", "ml": 2}, {"type": "generator", "state": "running"})
        expect(worker, "stop saw")
        assert receive(worker) == {"type": "low_fuel", "ml": 0}
        while not os.path.exists("tank/tank-copy.json"):  # It's begun once the first is saved.
            time.sleep(0.1)
        worker.kill()

    again = subprocess.run(arguments, input='{"type":"status"}', capture_output=True, text=True)
    status = json.loads(again.stdout.splitlines()[1])
    assert status == {"type": "status", "fuel_ml": 2, "turns": [], "waiting": []}, status


def a_hush_that_runs_out():
    with launch(command({"saw": "optional"}, "hush")) as worker:
        expect(worker, "stop saw")
        began = time.monotonic()
        send(worker, BATTERY, {"type": "generator", "state": "running"}, {"type": "hush", "seconds": 5})
        expect(worker, "stop_generator")
        send(worker, {"type": "generator", "state": "off"}, request("saw", 4200, 1400, 600, 600))
        expect(worker, "start_generator")
        assert time.monotonic() - began >= 5

        worker.stdin.close()
        assert worker.wait() == 0

    assert [line["seconds"] for line in read_log("hush") if line["event"] == "hush"] == [5]


def an_opening_stop_that_is_missed():
    arguments = command({"pump": "essential", "washer": "optional"}, "missed", report_lifetime_seconds=5)
    began = time.monotonic()
    with launch(arguments) as worker:
        send(worker, {"type": "off", "appliance": "pump"})
        for name in ["pump", "washer", "washer", "washer"]:
            assert receive(worker) == {"type": "stop", "appliance": name}
        assert time.monotonic() - began >= 10

        worker.stdin.close()
        assert worker.wait() == 0

    assert [(line["event"], line["appliance"]) for line in read_log("missed")] == [("not_stopping", "washer")]


def the_largest_numbers_and_many_messages():
    names = [f"tool{number}" for number in range(50)]
    year = 365 * 86400
    messages = [
        {"type": "battery", "charge_wh": 10**9, "max_watts": 10**6, "load_watts": 10**6},
        {"type": "forecast", "hourly_watts": [10**6] * 10000},
    ]
    messages += [request(name, 10**6, 10**6, year, year) for name in names]
    messages += [{"type": "running", "appliance": name, "watts": 10**6} for name in names[:25]]
    messages += [BATTERY] * 20000
    messages += [{"type": "tank", "ml": ml} for ml in range(0, 10**9 + 1, 10**5)]
    messages += [{"type": "status"}] * 10000
    messages += [{"type": "hush", "seconds": 86400}, {"type": "generator", "state": "running"}] * 2000
    arguments = command(dict.fromkeys(names, "optional"), "large")
    with subprocess.Popen(arguments, stdin=subprocess.PIPE, stdout=subprocess.DEVNULL, text=True) as worker:
        time.sleep(3)  # The planner does little until the opening stops have had their time.
        worker.communicate("".join(json.dumps(message) + "\n" for message in messages))
        assert worker.returncode == 0

    postponed = {line["appliance"] for line in read_log("large") if line["event"] == "postponed"}
    assert postponed == set(names)
    with open("large/tank.json") as file:
        assert json.load(file)["ml"] == 10**9


a_generator_run_ended_by_sigterm()
a_broken_log_and_nobody_reading_standard_error()
a_level_that_survives_sigkill()
a_hush_that_runs_out()
an_opening_stop_that_is_missed()
the_largest_numbers_and_many_messages()
