# Reviews

## 2027-01-09, after the hush (7858ba6)

I ran the built program on odd lines and configs, the edges of `hush`, files that were cut short or
replaced, a linked folder, a kill, a suspension, 300 appliances and its own output. For what takes
hours, I drove `Cabin.step` from a simulated cabin: the cases below, and 600 generated cabins with
and without a hush. No hush made freeze protection more than ten minutes later in those, and nothing
panicked or lost data. Each bug's wrong order was seen in the built program, and the hours that
follow it in the simulation.

The inputs use examples/cabin.json, and begin after the opening ten seconds. `battery C L` is a
reading of C Wh, with `max_watts` 3000 and a load of L. `request A S/W R D` has a surge of S, W
steady watts, a run of R seconds and a deadline of D, and can pause unless it's marked `cycle`. Each
`start` is answered by `running` at the steady watts, and six seconds' wait.

### Bugs

**1. Sunshine that will come too late keeps the generator off, and an unbreakable cycle is broken.**
It needs no hush and no failure, and the forecast is right.

    forecast [0, 2500, 2500]
    battery 3400 0
    request washer 1800/600 7200 7200 cycle
    request heat_trace 1000/1000 3600 5400
    battery 2300 1600
    battery 2061 1600
    battery 2059 1600

- Right: `start_generator` by the reading of 2300 at the latest. The reserve is then 11 minutes
  away, and no sun is expected in this hour. NOTES.md calls the reserve threatened "when what's
  running would reach it within 15 minutes, or before the unbreakable cycles end", and SPEC.md
  starts the generator for that. With an empty forecast, it's started as soon as the heat trace is.
- Seen: no order until 2059, and then `stop washer` (`reserve`) together with `start_generator`. In
  the simulation the wash was broken after 50 minutes, run again, and finished 51 minutes late.

**2. A hush stops the generator while the reserve is threatened, and the cycle is broken.** The
forecast is right here too, so this isn't the open question in NOTES.md.

    forecast [1000, 1000, 1000]
    battery 2150 0
    generator running
    request washer 1800/600 7200 72000 cycle
    request heat_trace 2000/2000 900 1800
    battery 2150 2600
    hush 3600

- Right: no stop yet, by the ticket's item 3. Even with the sun, the battery would give 1600 W, and
  reach the reserve in under six minutes.
- Seen: `stop_generator` at once. After its `off`, nothing at `battery 2100 2600`, and at 2059
  `stop washer` with `start_generator`.
- A cloudy hour does it too, with no heat trace: `forecast [700, 0, 2000]`, `battery 2300 0`,
  `generator running`, `request washer 1800/600 10800 72000 cycle`, `hush 28800`. The generator is
  stopped at once, and the wash is broken 95 minutes in. Without the hush it finishes.

**3. The generator runs for a day or more with the battery full, for a few hundred watts.**

    battery 9500 0
    request freezer 300/300 72000 72000
    request saw 5800/1400 1800 1800
    generator running

- Right: no long run while the saw can't use it. Its surge doesn't fit beside the freezer even with
  the generator, and it may not pause the freezer. No owner would spend a tank on that wait.
- Seen: `start_generator` (`deadline`), and the saw waits as `no_room`. The generator ran for 19.5
  hours, until the freezer was done, with the battery above `charged_wh` throughout. That's 23
  litres, for an optional job of half an hour.
- One long job that can pause does it alone: `battery 9500 0`, `request freezer 200/200 604800
  608400`, `generator running`. It was still on after 72 hours (86 litres), with the battery full.
  The battery could carry that job for over 30 hours between runs.

To see either at once in the built program, set `min_run_seconds` to 1 and `max_charge_seconds` to
2, and send a reading of 10000 Wh. No `stop_generator` comes.

### For the owner to decide

README.md or NOTES.md allows each of these, or doesn't rule it out, but each could hurt.

1. **A generator that keeps running after a stop is never used, while the battery can carry what's
   on.** With its switch left on, and a hush, a heat trace of 4000/1500 waited as `no_room` for all
   12 hours that I tried, beside a running generator. Should freeze protection be able to use it?
2. **Freeze protection that isn't due holds up everything else.** With one 300 W heat trace on all
   day, a second (2800/900, due in 12 hours) didn't fit, and didn't yet start the generator. The
   pump and the freezer fitted, but waited 11.5 hours as `urgent_job_first`.
3. **One wild report can stop the pump and the freezer, and run the generator, for days.** You
   settled that a figure which only doesn't fit beside other freeze protection doesn't lapse. After
   one `running` of 5800 W from a second heat trace, that trace, the pump and the freezer all got no
   turn in 24 hours, and the generator ran throughout, even with a full battery.
4. **A long heat trace that can't pause defeats a hush.** 300 W for 48 hours counts as a threat to
   the reserve even at 9500 Wh, so the generator ran for all nine hours. Marked `can_pause`, it
   didn't run at all.
5. **Optional jobs can prolong a run in a hush** (the first open question). A run by hand went on
   for two hours and not 15 minutes, since a wash and a compressor were granted on it.
6. **A wrong forecast in a hush can break one wash over and over** (the second open question). With
   1000 W promised and none coming, it was broken seven times in eight hours, took seven generator
   runs, and never finished.
7. **A hush can stop the generator and start it again within a minute,** since it stops the moment
   that the threat has gone. That happened three times in one hush in 5 of the 600 cabins.
8. **In a hush, a battery just above the reserve keeps essential work off.** At 2080 Wh with nothing
   drawing, the freezer waited as `low_charge` for the whole of a 24-hour hush.
9. **The answer to a `status` is itself a valid `status` request.** On a bus that gives the worker
   its own lines back, one request brought 98,000 answers in three seconds, without end.

I also tried these limits that README.md or NOTES.md gives, and they're as described: a wash that
goes on beside a kettle at 4200 W on a 3000 W inverter, both lapses, a wild figure from an appliance
that won't stop (freeze protection stays off), and a restart that forgets the hush.
