# Notes

## Open questions
- **Is "losing heat" a failed heater, or a fall to the safe temperature?** Both start a purge. That's the safer reading, but even a brief heater trip costs a whole purge. If no process gas is flowing, there's nothing to purge, and none starts.
- **What is "hard skin", and how close must it come?** It's the steel with at least 0.40% carbon. An order is met from the wanted depth to an allowance beyond it, with 0.70% to 0.90% at the surface.
- **Should a load that has gone too deep be quenched?** It is, and it's reported as missing its order, so that the plant can decide what to do with it.
- **Is a stopped server an interruption?** It's taken as a power cut, which lasts until the server starts again.
- **Should a load be cooled while it waits for the oil or the gas?** It stays at heat. With the default allowance, a wait for the oil loses a 1 mm order in 80 minutes to 5 hours, depending on the steel, and a 0.2 mm one in as little as 25 minutes. Cooling would save some loads, but delay them.
- **Does the core's carbon matter?** Only the skin is judged. After a month at heat without gas, a 3 mm order on 0.05% steel can read as good with 0.37% at a depth of 6 mm.
- **Should the furnace try to save a skin that's too deep?** "Can still meet its order" goes by the furnace's own plan, which only chooses when to stop enriching. A long spell without gas can spread such a skin until it's shallow again, and the outlook then recovers, but no plan does that on purpose.
- **Is a tick of 10 s fine enough?** Still or low oil, or a power cut, that comes and goes inside one tick doesn't spoil a quench. A purge that starts partway through a tick is up to 10 s short of 15 minutes. Rounding up would be safer, but at speed 1 even an instant restart would spoil a quench.
- **What should an aborted load show as its expected depth and surface?** It shows those that it had at the abort, or at the latest fault or restart since then, though its real ones go on changing as it cools. They could read as 0 instead.

## Rules that must always hold
1. Process gas never flows unless the furnace is above the configured safe temperature.
2. Losing heat shuts off the gas and starts a purge at once, and nothing cuts a purge short.
3. No load moves to the quench unless the oil is ready.
4. No load is quenched until its calculated profile has the wanted depth, whatever interrupted it.
5. Carbon only enters or leaves the steel through its surface, while process gas flows.
6. The expected finish comes true unless something else goes wrong, and a load that missed its order is never reported as good.
7. A write that was confirmed is never lost, and one that was refused changes nothing.

## Other rules
- The furnace moves in ticks of 10 furnace seconds. A write takes effect at once, and a tick goes by the faults that there are as it ends.
- The chamber is only heated while it treats a load, at 6 °C a minute. A cold load takes half of its heat.
- Enriching is at a carbon potential of 1.15%. Diffusing is at 0.80%, raised as needed to keep the surface from going lean.
- Enriching stops early if the wanted depth would otherwise come before the oil is warm enough.
- Carbon keeps spreading without gas, down to 727 °C.
- Whatever stops the gas starts a purge of 15 minutes, including a failed supply, an abort, a quench and a restart.
- A cycle resumes by itself after a repair, and the quench needs no command. A load whose skin is complete is quenched even during a heater or gas fault, if it's still hot enough.
- The quench takes 15 minutes, and is spoiled if the agitator is off or the oil is low for a tick of it, as in a power cut. It warms the oil by 35 °C.
- A load that's both spoiled and too deep is reported as spoiled.
- The oil's cooler has no fault, and goes on working in a power cut.
- A load can't be aborted once it's in the oil. It can only be unloaded when it's finished or aborted and the purge has ended, and the next can't start until then.
- Downtime passes at the speed that the furnace last ran at, and outages of under a tick add up. If the date was set back, it counts as one tick, which spoils a quench. Faults and the order form survive a restart. The server doesn't start if it can't save, and a start that can't listen changes nothing.
- Writes are done one at a time. One that makes the furnace plan again takes up to about 0.2 s on the deepest order, so a hundred at once can hold up the next for 20 s. Reads don't wait for them.
- A connection is closed after a bad header, or ten idle minutes.
