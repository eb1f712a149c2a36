# Notes

## Open questions
- **An unbreakable cycle, when the supply fails or the battery reaches the reserve.** The spec
  forbids pausing it "just to make room", but never allows an overload or a raid on the reserve. So
  here it's stopped in those two cases, and later run again from its beginning.
- **Freeze protection against an unbreakable cycle.** The cycle wins, as the spec says. Freeze
  protection waits for it, or for the generator.
- **Are the pump and the freezer "optional work"?** Here they go ahead of it, but they don't get the
  reserve either, unless the owner lists them as freeze protection.
- **Do the generator and the battery add up?** It's assumed that the inverter can assist the
  generator, so that their watts do.
- **What should run while the worker is down?** Nobody is watching the supply then, so it stops
  everything as it exits, even freeze protection. Run it under something that restarts it.

## Rules that must always hold
1. The appliances that have a turn, with their starting surges, never draw more than the supply
   that's confirmed. A forecast, an old reading or a generator that hasn't answered isn't supply.
2. Only freeze protection gets the energy that's reserved for it.
3. My unbreakable cycle is never paused to make room for something else.
4. No two motors start at once.
5. Power isn't handed on while the appliance that had it may still be drawing it.
6. The worker never turns the generator off under a load that the battery can't carry.
7. Every request that has to wait is in the log, with the reason, and so is the fuel of every
   generator run.
