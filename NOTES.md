# Notes

## Rules that must always hold
1. Process gas never flows unless the furnace is above the safe temperature that was last given.
2. Losing heat shuts off the gas and starts a purge at once, and nothing cuts a purge short. Cooling to a quench temperature isn't losing heat.
3. No load moves to the quench unless the oil is ready.
4. No load is quenched until its calculated profile has the wanted depth, whatever interrupted it.
5. Carbon only enters or leaves the steel through its surface, while process gas flows.
6. The expected finish comes true unless something else goes wrong, with all cooling, reheating and soaking counted, and a load that missed its order is never reported as good.
7. A write that was confirmed is never lost, and one that was refused changes nothing.
8. A load with a quench temperature only reaches the oil straight from a whole, unbroken soak.
9. A parked load gets no process gas, and once it has cooled, its profile stays the same however long it's parked.
10. The quench temperature of a load that's being treated is above the safe temperature. A command or a restart that would break this is refused.
11. An amendment never changes the carbon that's already in the steel.
12. Writing the form without command 4 never changes a load that has started.
13. An amendment that's put back before the chamber leaves the band costs no soaked time.

## Other rules
- The furnace moves in ticks of 10 furnace seconds. A write takes effect at once, and a tick goes by the faults that there are as it ends. So still or low oil, or a power cut, that comes and goes inside one tick doesn't spoil a quench, and a purge or a wait that starts partway through a tick is up to 10 s short.
- Hard skin is the steel with at least 0.40% carbon. An order is met from the wanted depth to its allowance beyond that, with 0.70% to 0.90% at the surface. The core isn't judged.
- A load that has gone too deep is still quenched, and is reported as missing its order. The outlook goes by the furnace's own plan, which never waits on purpose for such a skin to spread out, or heats a load so that it parks sooner.
- The chamber is only heated while it treats a load, at 6 °C a minute. A cold load takes half of its heat.
- Enriching is at a carbon potential of 1.15%. Diffusing is at 0.80%, raised as needed to keep the surface from going lean.
- Enriching stops early if the wanted depth would otherwise come before the oil is warm enough.
- A load cools to its quench temperature as fast as an unheated chamber does. Its soak time is rounded up to a tick. Passing that temperature on the way to 925 °C doesn't begin a soak.
- Cooling starts as late as it can without the wanted depth coming before the soak ends, or before the oil is warm enough. That's chosen again after an interruption or an amendment, and the load goes back toward 925 °C if that's quicker. A soak is kept if going back would gain only one tick, which may be rounding.
- If going to 925 °C would make a thin skin too deep, it's only heated part of the way, or straight to its quench temperature, and may never show as cooling.
- A load can be held up, and park, during its soak. Its wait limit is rounded up to a tick. Any break starts the wait again, however short it is.
- A load that parked before its soak stays parked as it cools through the band, unless an amendment has it judged again.
- A load that's waiting past its limit also parks once parking would no longer leave it too deep, as after an amendment to its allowance. One that's going back toward 925 °C has no soaked time to keep it from parking.
- When the furnace runs many ticks at once, such a load is judged after 10 furnace minutes of them, and then at gaps that double. It parks from the tick that its reason to wait ended, but a reason that ends and comes back inside one gap is missed.
- A power cut holds a load up, so one that's still held up when the power comes back may be parked at once.
- A load that parked for want of gas is still quenched if it becomes ready while it's hot enough and the oil is ready.
- An amendment that leaves a load held up doesn't start its wait again. One that makes it held up, by asking for a depth that it already has, starts the wait then.
- A soak begins with its first whole tick in the band. It's over for good once the chamber is outside 825 to 905 °C, where no order's band reaches. The next begins as the first did, so an amendment doesn't count the time on the way to it.
- Time that was soaked under a build without command 4 has no record of its temperatures, so it only counts while the quench temperature stays the same.
- A load that's reheating to its quench temperature shows the phases that it would on the way to 925 °C. One whose soak is complete shows as soaking until its skin is complete too.
- Carbon keeps spreading without gas, down to 727 °C.
- Whatever stops the gas starts a purge of 15 minutes, including a failed heater or supply, parking, an abort, a quench and a restart. If no gas is flowing, none starts.
- A cycle resumes by itself after a repair, and the quench needs no command. A load whose skin is complete is quenched even during a heater or gas fault, if it's still hot enough and any soak is complete.
- The quench takes 15 minutes, and is spoiled if the agitator is off or the oil is low for a tick of it, as in a power cut. It warms the oil by 35 °C.
- A load that's both spoiled and too deep is reported as spoiled.
- The oil's cooler has no fault, and goes on working in a power cut.
- A load can't be aborted once it's in the oil. It can only be unloaded when it's finished or aborted and the purge has ended, and the next can't start until then.
- Downtime passes at the speed that the furnace last ran at, and outages of under a tick add up. Faults and the order form survive a restart. The server doesn't start if it can't save, and a start that can't listen changes nothing.
- Writes are done one at a time. One that makes the furnace plan again takes up to about 0.2 s on the deepest order, so a hundred at once can hold up the next for 20 s. The longest soak makes that two and a half times as long. Reads don't wait for them.
- A connection is closed after a bad header, or ten idle minutes.
