# Reviews

## 2027-01-09, at bf4e70b, after command 4 was added

**No bug was found.** The gaps below are ones that README.md or NOTES.md already name, but they can cost a load, so they're for the owner to decide.

### What was tried
- Amendments on the built server: while enriching, soaking, interrupted and parked, at the edge of the soak's band, between the deepest and the thinnest order, and refused ones. Also weeks of faults at the top speed.
- 40 kills during amendments, eight clients amending at once, 30 of the slowest amendments queued while reading, a paused process, and split, joined and foreign frames.
- A data folder from the build before command 4, one reached through a link, one opened twice, one removed while in use, and each of its files cut short, emptied or removed. No confirmed write was lost without a warning.
- About 23,000 drawn cycles with amendments and faults, on a scratch port of the furnace and its planner, compared with a grid of other plans. No cycle failed to end, and no repair changed the forecast. Three loads that were expected to go too deep could have ended 1 or 2 µm shallower. Those three weren't run on the server.
- Not tried: a full disk, or a date that's set back.

### For the owner to decide
Each of these was seen on the built server. An order or an amendment is one write from holding register 0.

1. **Should a mistaken amendment that's corrected at once cost the soak?** Today it does, and that can scrap a good load. Start 200, 600, 50, 1, 8500, 7200, 0. At 20,520 s it has 570 s left to soak, and is expected to end at 600 µm with outlook 1. Send any one of these, and then at once 200, 600, 50, 4, 8500, 7200, 0 to put the order back:

   | The mistake | Soak left after the correction | The load ends at |
   |-|-|-|
   | 200, 600, 50, 4, **8600**, 7200, 0 | 7200 s | 684 µm, outlook 2 |
   | 200, **900**, 50, 4, 8500, 7200, 0 | 7200 s | 684 µm, outlook 2 |
   | 200, 600, 50, 4, 8500, **720**, 0 | 6480 s | 676 µm, outlook 2 |

   The chamber stayed from 850 to 852 °C, so the real soak was unbroken, and rule 8 didn't need a new one. NOTES.md describes each loss, but the ticket says that an amendment "loses nothing that has been done". The first two are its first two open questions. The third isn't asked there. With it the chamber never leaves the band, so a correction at any time before the quench loses a soak that's really unbroken.
2. **Should shortening a soak that has begun bring the finish forward?** Start 200, 1000, 150, 1, 8300, 7200, 0, and at 27,780 s amend the soak to 600. The finish stays at 35,680 s. Asking for 1001 µm as well moves it to 32,310 s, so the deeper order is 56 minutes quicker.
3. **Should command 4 use a form that another client has changed?** With 200, 1000, 150, 1, 8500, 1800, 0 at 5 h, one client wrote 200, 400, 50 for the next load. Another wrote 8400 to register 4, and then 4 to register 3. The load's wanted depth became 400, and its outlook 2. That's what the ticket asks for, and README.md warns of it. Neither client has to sign in.
4. **Should old data keep its soak at a new quench temperature?** A load that had soaked 1950 s at 830 °C under the build before command 4 lost all of that when it was amended to 830.1 °C. This only touches a load that's soaking during the upgrade.

The owner has already accepted these two, and they still behave as NOTES.md says:
- A load that reads as too deep may recover. With 200, 600, 30, 1 and the gas supply failed from 4 h, the outlook was 2 from 18,970 s to 35,520 s, and the load met its order after a later repair. An operator might have aborted it.
- Eight seconds of still oil inside one tick of a quench left the outlook at 1.

## 2027-01-09, at d82f15d, looking where the review above didn't

**No bug was found.** The questions above are still open, and four more are below.

### What was tried
- Saves that fail, by a file size limit on the server, followed by a recovery, a kill or a stop. Writes got exception 4 and changed nothing, reads got it after 5 s, and the time was made up on recovery. The disk itself wasn't filled.
- The server's date set back by 30 s, by an hour and to 1970, and forward by 400 days. It was also set back between runs, during enriching, a soak and a quench.
- Data from each of the three earlier saved layouts, with a load that was enriching, waiting for oil, quenching, finished or aborted, and then amended.
- README.md's Python program, odd options and data folders, and a second server taking over the port and the data.
- Ten minutes of polling beside idle clients, with memory and the data folder staying small. Also 500 writes and a half close, a client that never reads, 30 clients repeating a refused write during a fault, and one core.
- About 4,400 drawn cycles on the program's own modules, through a scratch caller, with amendments, power cuts, faults of up to months, and safe temperatures from 750 to 924 °C. Each ended as forecast, and no repair changed the forecast. No load that was expected to go too deep was saved by asking for more depth or a longer soak. Also 990 undisturbed orders with no soak and the least allowance, which were all expected to be met.
- Not tried: a machine that's suspended, or a third party's Modbus client.

### For the owner to decide
Each of these was seen on the built server, and agrees with README.md and NOTES.md.

1. **Should a load park when that costs its soak?** Parking is there to stop a load deepening, but late in a soak it can scrap one that waiting would have saved. The chamber leaves the band about 90 s after the load parks, and the whole soak is then done again. Start 200, 600, 50, 1, 8500, 7200 and a wait limit:

   | The fault | With a wait limit | With none |
   |-|-|-|
   | The oil is low for 13 minutes from 21,100 s | 697 µm and outlook 2, with a limit of 600 | 612 µm, outlook 1 |
   | The gas supply fails for 3 minutes from 20,520 s | 686 µm and outlook 2, with a limit of 60 | 600 µm, outlook 1 |

2. **Should the safe temperature be remembered?** Run with `--safe-temperature 900`, start 200, 1000, 150, 1, and restart without that option. The safe temperature goes back to 760 °C with no warning, and gas flowed to the same load at 834 °C.
3. **Should an outage of unknown length break a soak?** Start 300, 400, 50, 1, 8500, 1800, 0 at speed 1000, and stop the server with 710 s left to soak. Start it 10 s later, with the date an hour back. That's nearly three furnace hours without heat, but it counts as one tick, so the soak goes on and the load ends with outlook 1. A quench is spoiled in the same case.
4. **Should a restart turn time that couldn't be saved into a power cut?** Start 200, 600, 50, 1, 8500, 1800, 0 at speed 1000, and make saves fail for 7 s once it's enriching. If saving recovers, the load is at 925 °C and 509 µm. If the server is restarted first, even cleanly, it's at about 470 °C and 0 µm. Meanwhile the load can't be aborted, since every write gets exception 4.
