# Reviews

Since these were written, the first review's three bugs and the second's bugs 2, 3 and 4 have been
fixed, and so have the first review's cases 4 and 6. The owner has settled its case 5: a hush pauses
no work. The other findings stand.

## 2027-01-09, after the hush (7858ba6)

I ran the built program on odd lines and configs, the edges of `hush`, files that were cut short or
replaced, a linked folder, a kill, a suspension, 300 appliances and its own output. For what takes
hours, I drove `Cabin.step` from a simulated cabin: the cases below, and 600 generated cabins with
and without a hush. No hush made freeze protection more than ten minutes later in those, and nothing
panicked or lost data. Each bug's wrong order was seen in the built program, and the hours that
follow it in the simulation.

The inputs use examples/cabin.json, and begin after the opening ten seconds. `battery C L` is a
reading of C Wh, with `max_watts` 3000 and a load of L. `request A S/W R D` has a surge of S, W
steady watts, a run of R seconds and a deadline of D, and can pause unless it's marked `cycle`. Each
`start` is answered by `running` at the steady watts, and six seconds' wait.

### Bugs

**1. Sunshine that will come too late keeps the generator off, and an unbreakable cycle is broken.**
It needs no hush and no failure, and the forecast is right.

    forecast [0, 2500, 2500]
    battery 3400 0
    request washer 1800/600 7200 7200 cycle
    request heat_trace 1000/1000 3600 5400
    battery 2300 1600
    battery 2061 1600
    battery 2059 1600

- Right: `start_generator` by the reading of 2300 at the latest. The reserve is then 11 minutes
  away, and no sun is expected in this hour. NOTES.md calls the reserve threatened "when what's
  running would reach it within 15 minutes, or before the unbreakable cycles end", and SPEC.md
  starts the generator for that. With an empty forecast, it's started as soon as the heat trace is.
- Seen: no order until 2059, and then `stop washer` (`reserve`) together with `start_generator`. In
  the simulation the wash was broken after 50 minutes, run again, and finished 51 minutes late.

**2. A hush stops the generator while the reserve is threatened, and the cycle is broken.** The
forecast is right here too, so this isn't the open question in NOTES.md.

    forecast [1000, 1000, 1000]
    battery 2150 0
    generator running
    request washer 1800/600 7200 72000 cycle
    request heat_trace 2000/2000 900 1800
    battery 2150 2600
    hush 3600

- Right: no stop yet, by the ticket's item 3. Even with the sun, the battery would give 1600 W, and
  reach the reserve in under six minutes.
- Seen: `stop_generator` at once. After its `off`, nothing at `battery 2100 2600`, and at 2059
  `stop washer` with `start_generator`.
- A cloudy hour does it too, with no heat trace: `forecast [700, 0, 2000]`, `battery 2300 0`,
  `generator running`, `request washer 1800/600 10800 72000 cycle`, `hush 28800`. The generator is
  stopped at once, and the wash is broken 95 minutes in. Without the hush it finishes.

**3. The generator runs for a day or more with the battery full, for a few hundred watts.**

    battery 9500 0
    request freezer 300/300 72000 72000
    request saw 5800/1400 1800 1800
    generator running

- Right: no long run while the saw can't use it. Its surge doesn't fit beside the freezer even with
  the generator, and it may not pause the freezer. No owner would spend a tank on that wait.
- Seen: `start_generator` (`deadline`), and the saw waits as `no_room`. The generator ran for 19.5
  hours, until the freezer was done, with the battery above `charged_wh` throughout. That's 23
  litres, for an optional job of half an hour.
- One long job that can pause does it alone: `battery 9500 0`, `request freezer 200/200 604800
  608400`, `generator running`. It was still on after 72 hours (86 litres), with the battery full.
  The battery could carry that job for over 30 hours between runs.

To see either at once in the built program, set `min_run_seconds` to 1 and `max_charge_seconds` to
2, and send a reading of 10000 Wh. No `stop_generator` comes.

### For the owner to decide

README.md or NOTES.md allows each of these, or doesn't rule it out, but each could hurt.

1. **A generator that keeps running after a stop is never used, while the battery can carry what's
   on.** With its switch left on, and a hush, a heat trace of 4000/1500 waited as `no_room` for all
   12 hours that I tried, beside a running generator. Should freeze protection be able to use it?
2. **Freeze protection that isn't due holds up everything else.** With one 300 W heat trace on all
   day, a second (2800/900, due in 12 hours) didn't fit, and didn't yet start the generator. The
   pump and the freezer fitted, but waited 11.5 hours as `urgent_job_first`.
3. **One wild report can stop the pump and the freezer, and run the generator, for days.** You
   settled that a figure which only doesn't fit beside other freeze protection doesn't lapse. After
   one `running` of 5800 W from a second heat trace, that trace, the pump and the freezer all got no
   turn in 24 hours, and the generator ran throughout, even with a full battery.
4. **A long heat trace that can't pause defeats a hush.** 300 W for 48 hours counts as a threat to
   the reserve even at 9500 Wh, so the generator ran for all nine hours. Marked `can_pause`, it
   didn't run at all.
5. **Optional jobs can prolong a run in a hush** (the first open question). A run by hand went on
   for two hours and not 15 minutes, since a wash and a compressor were granted on it.
6. **A wrong forecast in a hush can break one wash over and over** (the second open question). With
   1000 W promised and none coming, it was broken seven times in eight hours, took seven generator
   runs, and never finished.
7. **A hush can stop the generator and start it again within a minute,** since it stops the moment
   that the threat has gone. That happened three times in one hush in 5 of the 600 cabins.
8. **In a hush, a battery just above the reserve keeps essential work off.** At 2080 Wh with nothing
   drawing, the freezer waited as `low_charge` for the whole of a 24-hour hush.
9. **The answer to a `status` is itself a valid `status` request.** On a bus that gives the worker
   its own lines back, one request brought 98,000 answers in three seconds, without end.

I also tried these limits that README.md or NOTES.md gives, and they're as described: a wash that
goes on beside a kettle at 4200 W on a 3000 W inverter, both lapses, a wild figure from an appliance
that won't stop (freeze protection stays off), and a restart that forgets the hush.

## 2027-01-09, a second look (6526c81)

I looked where the review above didn't: small generators, how the charge is shared out, appliances
that jam or go silent, kettles, low fuel and frozen batteries. I drove `Cabin.step` from a simulated
cabin, on the cases below and on 1,400 generated cabins. No run panicked, and in the 800 where I
checked it, freeze protection was never over a minute late while the generator worked. The built
program was sound on a line of 100 MB, deep nesting, a forecast of three million hours, the largest
numbers, a flood of 400,000 lines, one socket as both input and output, and a moved log.

Each bug's order, or the lack of one, was seen in the built program, and the hours that follow it in
the simulation. The inputs are written as above, and each `stop` is answered by `off`.

### Bugs

**1. One cycle is broken over and over, and the generator never stops.** It needs no hush, no
forecast and no failure. Set `generator.watts` to 1000.

    battery 3000 0
    generator running
    request washer 1800/1400 7200 7200 cycle
    request heat_trace 600/600 1200 1800       (and again every hour)
    done heat_trace
    battery 2059 1400
    battery 2862 0

- Right: the wash is finished in the end, and the generator stops. NOTES.md lets freeze protection
  break a cycle, but says that a late job still runs, and README.md that each job the cabin could
  carry is finished. From 3400 Wh, this wash finishes at its first try.
- Seen: `stop washer` (`reserve`), and then `start washer` at 2862 Wh, less than it had just failed
  with. In 72 hours it was broken 28 times and never finished, and the generator ran throughout (86
  litres). It never finished in 9 of 144 mixes of generator, wash and heat trace.

**2. The pump waits for days as `low_charge`, with the battery full and the generator running.** Set
`generator.watts` to 1000.

    battery 10000 0
    request heat_trace 400/400 604800 608400 cycle
    generator running
    request pump 2100/700 300 300

- Right: `start pump`. It's essential and due, it fits, and it would take about 10 Wh of the 7,940
  above the reserve, which the generator puts back in a minute. So the reason isn't true either.
- Seen: no order for 88 hours. With the heat trace marked `can_pause`, the pump starts at once.
- The example's own generator does it too: beside `heat_trace 1000/1000 172800 176400 cycle`, a `saw
  2400/2400 600 600` waited 28 hours.

**3. Optional work takes the charge that the pump is waiting for.** It hurts whenever the generator
can't make up for it, as in a hush or a breakdown.

    hush 32400
    battery 2300 0
    request pump 2100/700 1800 1800
    request saw 600/600 300 900                (and again every 15 minutes)

- Right: the saw waits. The pump is due, and NOTES.md says that it goes ahead of optional work.
- Seen: the pump waits as `low_charge`, and the saw is started. With 200 W of sun, the saw ran 36
  times in nine hours and the pump never did. Without the saw, the pump starts after 35 minutes.
- Nor does a saw that's on give way: `hush 32400`, `battery 2600 0`, `request saw 1400/1400 1200
  1200`, `request pump 1400/700 1800 1800`. There's charge for either one. The saw isn't paused and
  uses it, and the pump is nine hours late.

**4. An opening `stop` that isn't answered is never repeated.** Start the worker while the washer is
on, as after a crash, and let it miss its `stop`. Then send `battery 2500 600`, `battery 2050 600`
and `battery 1500 600`, 25 seconds apart.

- Right: `stop washer` again after ten seconds. NOTES.md says that an order to stop is repeated
  until it's answered, and that only freeze protection gets the reserve.
- Seen: `start_generator`, but no second `stop` and no `not_stopping` in the log, even 500 Wh into
  the reserve.

**5. A kettle ends the pump's turn.**

    battery 6000 0
    request washer 1800/600 7200 7200 cycle
    request pump 2100/700 900 3600
    battery 5990 3000

- Right: the pump goes on. The load fits, the charge is nearly 4000 Wh above the reserve, and
  NOTES.md says that draw which the worker didn't grant ends no turn.
- Seen: `stop pump` (`making_room`), and `start_generator`. The pump was started again as soon as
  the generator ran.

### For the owner to decide

README.md or NOTES.md allows each of these, or doesn't rule it out, but each could hurt. All but the
last were seen in the simulation.

1. **A generator that you switch off by hand is told to start 30 seconds later,** if it's still
   needed. You could be refuelling it, and a hush doesn't prevent that at the reserve. Should there
   be a message that keeps it off?
2. **A heat trace that restarts during its turn isn't heard.** If it sends no `off`, its requests
   are ignored. One that restarted an hour into a 24-hour run was off for 23 hours, asking every
   minute, with the meter at 0 W and nothing in the log.
3. **A jammed pump that needs the generator burns 17 litres a day.** It's given up, asks again, and
   starts another run. A pump of 4200/700 took 57 runs and 14 hours in one day, with a full battery.
4. **A dead meter and one silent appliance keep the generator on for good.** With the washer
   unplugged during its turn, it ran for 47.9 hours of 48, where the heat trace needed 16.
5. **An unplugged appliance stays counted while a heat trace is on.** Beside one of 800 W, a silent
   1400 W saw was never presumed off. Each pump run then took a generator run: 16 in two days, not 4.
6. **A frozen battery at the reserve means no water, though the generator is running.** At 2050 Wh
   it ran for 48 hours for a 300 W heat trace, and the pump got none of the other 2700 W.
7. **Three minutes of kettle during a wash start the generator,** as in bug 5. It ran for 82
   minutes, or for 15 in a hush, although the battery had ample charge for both.
8. **The generator can be stopped and started again within seconds, with no hush.** It happens as a
   long heat trace that can't pause comes within the battery's reach, and costs a run at full charge.
9. **A good run doesn't clear the generator's failures.** After two failed starts and three hours of
   running, one stall was its third "in a row", and it rested ten minutes while the reserve was used.
10. **One unusable copy of the level keeps the other from being saved.** With a folder in place of
    either file, `tank` 1000 was logged as `level_not_saved`, and a restart brought back 20000.
