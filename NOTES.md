# Notes

There are no open questions about the spec.

## Rules that must always hold
1. Process gas never flows unless the furnace is above the safe temperature that was last given. The quench temperature of a load that's being treated is above it too, and a command or a restart that would break this is refused.
2. Losing heat shuts off the gas and starts a purge at once, and nothing cuts a purge short. Cooling to a quench temperature isn't losing heat.
3. No load moves to the quench unless the oil is ready and its calculated profile has the wanted depth, whatever interrupted it. One with a quench temperature only does so straight from a whole, unbroken soak.
4. Carbon only enters or leaves the steel through its surface, while process gas flows. An amendment never changes the carbon that's already there.
5. The expected finish comes true unless something else goes wrong, with all cooling, reheating and soaking counted, and a load that missed its order is never reported as good.
6. A write that was confirmed is never lost, and one that was refused changes nothing.
7. A parked load gets no process gas, and once it has cooled, its profile stays the same however long it's parked.
8. Writing the form without command 4 never changes a load that has started.
9. An amendment that's put back before the chamber leaves the band costs no soaked time.

## Other rules

### Time
- A write takes effect at once, and a tick goes by the faults that there are as it ends. So a fault or a power cut that comes and goes inside one tick doesn't spoil a quench, and a purge or a wait that starts partway through a tick is up to 10 s short.
- A soak time and a wait limit are rounded up to a tick.

### Heat and gas
- The chamber is only heated while it treats a load, at 6 °C a minute. A cold load takes half of its heat. It cools to a quench temperature as fast as it does unheated.
- Enriching is at a carbon potential of 1.15%. Diffusing is at 0.80%, raised as needed to keep the surface from going lean. Carbon keeps spreading without gas, down to 727 °C.
- A fault, parking, an abort, a quench or a restart only starts a purge if gas is flowing.

### The plan
- Enriching stops early if the wanted depth would otherwise come before the oil is warm enough. Cooling starts as late as it can without that depth coming before the soak ends or the oil is warm enough.
- Both times are chosen again after an interruption, and the load goes back toward 925 °C if that's quicker. After that or an amendment, a soak is kept if going back would gain only one tick, which may be rounding.
- If going to 925 °C would make a thin skin too deep, it's only heated part of the way, or straight to its quench temperature, and may never show as cooling.
- The outlook goes by the furnace's own plan, which never waits on purpose for a skin that's too deep to spread out, or heats a load so that it parks sooner.

### The soak
- A soak begins with its first whole tick in the band, but not as the load passes through on the way to 925 °C. Once one is over, the next begins in the same way, so an amendment doesn't count the time on the way to it.
- A load that's reheating to its quench temperature shows the phases that it would on the way to 925 °C. One whose soak is complete shows as soaking until its skin is complete too.

### Waiting and parking
- A power cut holds a load up, so one that's still held up when the power comes back may be parked at once.
- An amendment that leaves a load held up doesn't start its wait again. One that makes it held up, by asking for a depth that it already has, starts the wait then.
- A load that's going back toward 925 °C has no soak to keep it from parking.
- A load that parked before its soak stays parked as it cools through the band, unless an amendment has it judged again.
- When the furnace runs many ticks at once, a spared load is judged after 10 furnace minutes of them, and then at gaps that double. It parks from the tick that its reason to wait ended, but a reason that ends and comes back inside one gap is missed.

### The quench
- A cycle resumes by itself after a repair, and the quench needs no command. A load that's ready is quenched even during a heater or gas fault, and even if it has parked for want of gas, so long as it's still hot enough.
- Only the skin is judged, and not the core. A load that has gone too deep is still quenched, and one that's also spoiled is reported as spoiled.
- A quench warms the oil by 35 °C. The oil's cooler has no fault, and goes on working in a power cut.
- A load can't be aborted once it's in the oil. It can only be unloaded when it's finished or aborted and the purge has ended, and the next can't start until then.

### The server
- Downtime passes at the speed that the furnace last ran at, and outages of under a tick add up. Faults and the order form survive a restart.
- The server doesn't start if it can't save, and a start that can't listen changes nothing.
- Writes are done one at a time, and reads don't wait for them. One that makes the furnace plan again takes up to about 0.2 s on the deepest order, so a hundred at once can hold up the next for 20 s. The longest soak makes that two and a half times as long.
- A connection is closed after a bad header, or ten idle minutes.
