# Notes

## Open questions
- **Is "losing heat" a failed heater, or a fall to the safe temperature?** Both start a purge. That's the safer reading, but even a brief heater trip costs a whole purge.
- **What is "hard skin", and how close must it come?** It's the steel with at least 0.40% carbon. An order is met from the wanted depth to an allowance beyond it, with 0.70% to 0.90% at the surface.
- **Should a load that has gone too deep be quenched?** It is, and it's reported as missing its order, so that the plant can decide what to do with it.
- **Is a stopped server an interruption?** It's taken as a power cut, which lasts until the server starts again.

## Rules that must always hold
1. Process gas never flows unless the furnace is above the configured safe temperature.
2. Losing heat shuts off the gas and starts a purge at once, and nothing cuts a purge short.
3. No load moves to the quench unless the oil is ready.
4. No load is quenched until its calculated profile has the wanted depth, whatever interrupted it.
5. Carbon only enters or leaves the steel through its surface, while process gas flows.
6. The expected finish comes true unless something else goes wrong, and a load that missed its order is never reported as good.
7. A write that was confirmed is never lost, and one that was refused changes nothing.
