# Notes

## Rules that must always hold
1. The appliances that have a turn, with their starting surges, never draw more than the supply
   that's confirmed. A forecast, an old reading or a generator that hasn't answered isn't supply.
2. Only freeze protection gets the energy that's reserved for it.
3. An unbreakable cycle is never paused to make room for something else, and never stopped to leave
   room for work that could pause.
4. No two motors start at once.
5. Power isn't handed on while it may still be in use. A start never overloads the supply with watts
   that the worker had granted or been told of, by the meter or by an appliance, and that nothing
   since has shown to be gone. The two exceptions are a figure and an allowance that have lapsed.
6. The worker never turns the generator off under a load that the battery can't carry, except as it
   exits. That load includes all the watts of rule 5, and no fuel level or hush changes this.
7. Every request that has to wait is in the log, with the reason, and so is the fuel of every
   generator run.
8. The generator doesn't run without end just to charge a battery that takes no charge.
9. While the generator works, neither an old reading nor one wild report keeps freeze protection off
   for good. Where that clashes with rule 5 or 6, they win.
10. Optional work never starts the generator or keeps it on when fuel is low, except to finish an
    unbreakable cycle that has begun.
11. No fuel level, right or wrong, keeps freeze protection off or breaks a cycle.
12. The level never rises without a `tank` message, except by what a crash forgets.
13. During a hush, only a threatened reserve or freeze protection starts the generator, and the hush
    never delays a start for either.
14. An appliance that misses a stop is told again, even after a restart.
15. No forecast, right or wrong, keeps the generator off when a cycle that has begun needs its
    charge.
16. No optional job starts while the pump or the freezer is due and waiting as `low_charge`.

## Other rules
These are the ones that neither SPEC.md nor README.md gives.

**The line**
- An appliance has one request at a time. Repeating it updates its figures, but can't move its
  deadline back. A job that misses its deadline still runs, and the log says how late it finished.
- Jobs are served by priority, and then by how soon they have to start. A job is *due* once it has
  just enough time left to start the generator and run. One that can't run without the generator
  allows for two failed starts, and a heavy job allows for the heavy jobs with later deadlines. It
  doesn't allow for one that's short of fuel, unless it's short of fuel too.
- A job that's due, and freeze protection at any time, may pause work of a lower priority, but only
  if that makes enough room. Otherwise it waits for a turn to end, or for the generator. Meanwhile
  the jobs behind it wait too, unless it's crowded out and the generator is running. Until it's due,
  a job can be crowded out by a turn that it may pause later.
- A job that couldn't run in one go with the generator and a charged battery waits as `too_big`, and
  burns no fuel.
- Of the reasons to wait, `starting_up`, `still_stopping`, `no_reading` and `too_big` come before
  `low_fuel`, and the rest come after it.

**Charge**
- A job starts only if the charge at the last reading and the running generator can see it through,
  with its surge and the unbreakable cycles. Work that can pause is paused before it uses the charge
  that a cycle needs. Freeze protection isn't, so a run of it that's asked for later can break a
  cycle.
- Draw that the worker didn't grant ends no turn just by overloading the supply. But it's taken to
  last, so it leaves less room and less charge, and work that can pause may have to give way. A
  kettle during a wash can get the pump paused, to save the charge that the wash needs.
- Behind an essential job that's due and short of charge, an optional job waits as
  `urgent_job_first` only if it has no reason of its own. It doesn't start the generator or keep it
  on. One that can pause also waits like that if its start would leave a due essential job short of
  charge while that waits for room.
- The reserve is threatened when what's running would reach it within 15 minutes, or before the
  unbreakable cycles end.
- The next 6 hours' sunshine counts toward `charged_wh`, but only for the upper half of the way
  there from the reserve.

**Turns that end early**
- A cycle that's broken is later run again from its beginning. Until then it waits like any other
  job, even if it's short of fuel.
- When the supply falls, work that can pause goes before unbreakable cycles. Within each, turns
  keep their watts by priority and then by age, and only those that don't fit in what's left end.
- After a failure, an appliance or the generator rests for 30 seconds, then 2 minutes, and then 10
  minutes each time. A job is given up at its third failure, but freeze protection and the generator
  never are. An appliance's next job waits out the rest, and counts its own failures. A running
  generator is kept on for a job's retries, but not for freeze protection's or for that next job.
- A job that overruns is over, even if it's unbreakable. When a job that can pause loses its turn
  with no time left, the log gives the usual reason, and a failure still brings its rest.
- An appliance that's switched off during its turn isn't started again until it asks. That's logged
  as `finished`, and so is a request that's withdrawn.

**Higher figures**
- A job that can pause, and draws more than it asked for, goes on if those watts are free. When a
  cycle does so, work that can pause gives way as when the supply falls, even freeze protection, and
  that's logged as `making_room`. Either job fails if it can't go on, and is tried at the higher
  figure.
- A higher figure counts even if the appliance had no turn, and even after its job is given up or
  overruns.
- The ten minutes toward `figure_lapsed` add up while the job is counted above its request and waits
  as `too_big`. Repeating the request, or waiting a while for another reason, doesn't begin them
  again, but a turn does.

**Stops**
- An appliance's stop, other than the opening one, is repeated after each `answer_seconds`. A silent
  appliance counts as off once a report's lifetime has passed and the whole cabin draws no more than
  half of its steady watts.
- A motor that's told to stop as it starts counts as surging until it's off, or until both its surge
  and its time to answer are over.
- An appliance that comes on without a turn holds up other starts as `staggered`, even in the
  opening seconds. It's counted for just the watts that it reports, and ends no other turn unless it
  won't stop.
- An opening stop doesn't keep a reading from lowering the allowance. The wait after its repeat
  holds back only that appliance's own start, and its job still counts toward running the generator.

**The generator**
- A generator that was started by hand is used, and stopped, like any other. One that's switched off
  by hand counts as stalled.
- While its stop waits for the battery to take over, a quiet generator is taken to burn fuel, is
  started again if it's needed, and is supply again once it says that it's running.
- Its stop is repeated after each `answer_seconds`, and it counts as off after a report's lifetime
  of silence. It's supply again only if it says that it's running after the time to answer its last
  stop and a report's lifetime.
- The time toward `not_charging` adds up while the generator is running and a fresh `load_watts` is
  under half its watts. A kettle, a stall or the end of a run pauses it. It begins again once the
  charge has gained 100 Wh, or is at `charged_wh`. Only a reading can bring the verdict. So a steady
  load of half its watts keeps it on, even for a frozen battery.
- After `not_charging`, a job that waits as `reserve` or `low_charge` is low charge like any other,
  unless the generator's own watts would see it through. Then its deadline, or the work that has
  piled up, still starts the generator. The time off counts from the end of any run.

**Fuel**
- For the fuel rules, the generator is running for as long as the `fuel` lines count it: not while
  it's only starting, but after a stop until it's off.
- A job that's short of fuel needs room on the battery for its surge beside the other turns' steady
  watts. What has to leave halfway is the steady watts of it and of every turn, each to its end, and
  the ungranted draw until the last has ended. Sunshine doesn't count.
- While fuel is low, the charge that an optional turn which can pause would use is no threat to the
  reserve, and holds back no more important job, since it's paused at halfway. Nor does it count as
  a turn after `not_charging`.
- A saved level that's low brings the alarm straight after the opening stops. A generator that burns
  nothing doesn't bring it again until fuel has stopped being low.

**The hush**
- During a hush, the rules here that start the generator or keep it on for a job apply only to
  freeze protection. A hush never makes a run longer, and a job that was waiting for the generator
  doesn't get a run that's about to be stopped.
- For a hush's stop, freeze protection needs the generator while it's waiting, due or not, if it
  wouldn't fit on the battery even with other work paused, or would threaten the reserve once it had
  started. One that's too big, is still stopping or is resting after a failure doesn't need it.
- After `not_charging`, while no appliance has a turn, a threatened reserve holds up a hush's stop
  only until the end of the shortest run (rule 8).
- A run from before a hush has no shortest run until the generator is off or is told to start again,
  even if it goes quiet or misses a stop meanwhile. A `hush` that comes at or after the end of the
  last one begins a new hush.

**The worker**
- If the worker is held up for less than a report's lifetime it goes on, and a reading that came
  meanwhile counts for up to that much longer.
- Nothing is kept between runs of the worker but the log and the fuel level.
