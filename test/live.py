#!/usr/bin/env python3
"""Plays the devices for the built program, $PROGRAM, over real pipes and in real time."""
import json
import os
import select
import signal
import subprocess
import time

signal.alarm(120)  # A missing order fails the test, and doesn't hang it.

BATTERY = {"type": "battery", "charge_wh": 6000, "max_watts": 3000, "load_watts": 0}


def command(appliances, folder, **timing):
    with open("cabin.json", "w") as file:
        json.dump({
            "appliances": appliances,
            "reserve_wh": 2000,
            "charged_wh": 9000,
            "generator": {"watts": 3000, "fuel_ml_per_hour": 3600},
            "timing": {"answer_seconds": 3, "surge_seconds": 0.5, **timing},
        }, file)
    return [os.environ["PROGRAM"], "cabin.json", folder]


def request(name, surge, steady, run, deadline):
    return {"type": "request", "appliance": name, "surge_watts": surge, "steady_watts": steady,
            "run_seconds": run, "deadline_seconds": deadline, "can_pause": True}


def read_log(folder):
    with open(f"{folder}/log.jsonl") as file:
        return [json.loads(line) for line in file]


def a_generator_run_ended_by_sigterm():
    arguments = command({"pump": "essential", "saw": "optional"}, "live")
    with subprocess.Popen(arguments, stdin=subprocess.PIPE, stdout=subprocess.PIPE, text=True) as worker:
        def send(*messages):
            for message in messages:
                print(json.dumps(message), file=worker.stdin, flush=True)

        def expect(*orders):
            for wanted in orders:
                order = json.loads(worker.stdout.readline())
                assert f"{order['type']} {order.get('appliance', '')}".strip() == wanted, order

        expect("stop pump", "stop saw")
        assert subprocess.run(arguments, input=b"", capture_output=True).returncode == 2
        send(BATTERY, request("saw", 4200, 1400, 600, 600), request("pump", 2100, 700, 300, 900))
        expect("start pump", "start_generator")
        send({"type": "running", "appliance": "pump", "watts": 700})
        send({"type": "generator", "state": "running"})
        expect("start saw")
        send({"type": "running", "appliance": "saw", "watts": 1400})
        time.sleep(1)
        worker.terminate()
        expect("stop pump", "stop saw", "stop_generator")
        assert worker.wait() == -signal.SIGTERM

    log = read_log("live")
    assert {line["appliance"] for line in log if line["event"] == "postponed"} == {"pump", "saw"}
    assert log[-1]["event"] == "fuel" and log[-1]["ml"] == log[-1]["seconds"] >= 1, log[-1]


def a_broken_log_and_nobody_reading_standard_error():
    os.makedirs("broken/log.jsonl")
    arguments = command({"saw": "optional"}, "broken")
    pipe = subprocess.PIPE
    with subprocess.Popen(arguments, stdin=pipe, stdout=pipe, stderr=pipe, bufsize=0) as worker:
        def send(*messages):
            worker.stdin.write("".join(json.dumps(message) + "\n" for message in messages).encode())

        def expect(wanted):
            assert select.select([worker.stdout], [], [], 8)[0], f"no {wanted} was ordered"
            assert json.loads(worker.stdout.readline())["type"] == wanted

        expect("stop")
        send(BATTERY, request("saw", 2000, 1400, 600, 600))
        expect("start")
        send({"type": "running", "appliance": "saw", "watts": 1400}, *[{}] * 2000)
        time.sleep(1)  # The lines that it couldn't log are more than the pipe holds.
        send({**BATTERY, "charge_wh": 2000})
        expect("stop")
        worker.stdin.close()
        assert worker.wait(60) == 1


def a_level_that_survives_sigkill():
    arguments = command({"saw": "optional"}, "tank")
    with subprocess.Popen(arguments, stdin=subprocess.PIPE, stdout=subprocess.PIPE, text=True) as worker:
        print(json.dumps({"type": "tank", "ml": 2}), file=worker.stdin)
        print(json.dumps({"type": "generator", "state": "running"}), file=worker.stdin, flush=True)
        assert json.loads(worker.stdout.readline())["type"] == "stop"
        assert json.loads(worker.stdout.readline()) == {"type": "low_fuel", "ml": 0}
        while not os.path.exists("tank/tank-copy.json"):  # It's begun once the first is saved.
            time.sleep(0.1)
        worker.kill()

    again = subprocess.run(arguments, input='{"type":"status"}', capture_output=True, text=True)
    status = json.loads(again.stdout.splitlines()[1])
    assert status == {"type": "status", "fuel_ml": 2, "turns": [], "waiting": []}, status


def a_hush_that_runs_out():
    arguments = command({"saw": "optional"}, "hush")
    with subprocess.Popen(arguments, stdin=subprocess.PIPE, stdout=subprocess.PIPE, text=True) as worker:
        def send(*messages):
            for message in messages:
                print(json.dumps(message), file=worker.stdin, flush=True)

        def expect(wanted):
            assert json.loads(worker.stdout.readline())["type"] == wanted

        expect("stop")
        began = time.monotonic()
        send(BATTERY, {"type": "generator", "state": "running"}, {"type": "hush", "seconds": 5})
        expect("stop_generator")
        send({"type": "generator", "state": "off"}, request("saw", 4200, 1400, 600, 600))
        expect("start_generator")
        assert time.monotonic() - began >= 5

        worker.stdin.close()
        assert worker.wait() == 0

    assert [line["seconds"] for line in read_log("hush") if line["event"] == "hush"] == [5]


def an_opening_stop_that_is_missed():
    arguments = command({"pump": "essential", "washer": "optional"}, "missed", report_lifetime_seconds=5)
    began = time.monotonic()
    with subprocess.Popen(arguments, stdin=subprocess.PIPE, stdout=subprocess.PIPE, text=True) as worker:
        print(json.dumps({"type": "off", "appliance": "pump"}), file=worker.stdin, flush=True)
        for name in ["pump", "washer", "washer", "washer"]:
            assert json.loads(worker.stdout.readline()) == {"type": "stop", "appliance": name}
        assert time.monotonic() - began >= 10

        worker.stdin.close()
        assert worker.wait() == 0

    assert [(line["event"], line["appliance"]) for line in read_log("missed")] == [("not_stopping", "washer")]


def the_largest_numbers_and_many_messages():
    names = [f"tool{number}" for number in range(50)]
    year = 365 * 86400
    messages = [
        {"type": "battery", "charge_wh": 10**9, "max_watts": 10**6, "load_watts": 10**6},
        {"type": "forecast", "hourly_watts": [10**6] * 10000},
    ]
    messages += [request(name, 10**6, 10**6, year, year) for name in names]
    messages += [{"type": "running", "appliance": name, "watts": 10**6} for name in names[:25]]
    messages += [BATTERY] * 20000
    messages += [{"type": "tank", "ml": ml} for ml in range(0, 10**9 + 1, 10**5)]
    messages += [{"type": "status"}] * 10000
    messages += [{"type": "hush", "seconds": 86400}, {"type": "generator", "state": "running"}] * 2000
    arguments = command(dict.fromkeys(names, "optional"), "large")
    with subprocess.Popen(arguments, stdin=subprocess.PIPE, stdout=subprocess.DEVNULL, text=True) as worker:
        time.sleep(3)  # The planner does little until the opening stops have had their time.
        worker.communicate("".join(json.dumps(message) + "\n" for message in messages))
        assert worker.returncode == 0

    postponed = {line["appliance"] for line in read_log("large") if line["event"] == "postponed"}
    assert postponed == set(names)
    with open("large/tank.json") as file:
        assert json.load(file)["ml"] == 10**9


a_generator_run_ended_by_sigterm()
a_broken_log_and_nobody_reading_standard_error()
a_level_that_survives_sigkill()
a_hush_that_runs_out()
an_opening_stop_that_is_missed()
the_largest_numbers_and_many_messages()
