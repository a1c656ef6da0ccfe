# Reviews

## 2027-01-09, at bf4e70b, after command 4 was added

**No bug was found.** The gaps below are ones that README.md or NOTES.md already name, but they can cost a load, so they're for the owner to decide.

### What was tried
- Amendments on the built server: while enriching, soaking, interrupted and parked, at the edge of the soak's band, between the deepest and the thinnest order, and refused ones. Also weeks of faults at the top speed.
- 40 kills during amendments, eight clients amending at once, 30 of the slowest amendments queued while reading, a paused process, and split, joined and foreign frames.
- A data folder from the build before command 4, one reached through a link, one opened twice, one removed while in use, and each of its files cut short, emptied or removed. No confirmed write was lost without a warning.
- About 23,000 drawn cycles with amendments and faults, on a scratch port of the furnace and its planner, compared with a grid of other plans. No cycle failed to end, and no repair changed the forecast. Three loads that were expected to go too deep could have ended 1 or 2 µm shallower. Those three weren't run on the server.
- Not tried: a full disk, or a date that's set back.

### For the owner to decide
Each of these was seen on the built server. An order or an amendment is one write from holding register 0.

1. **Should a mistaken amendment that's corrected at once cost the soak?** Today it does, and that can scrap a good load. Start 200, 600, 50, 1, 8500, 7200, 0. At 20,520 s it has 570 s left to soak, and is expected to end at 600 µm with outlook 1. Send any one of these, and then at once 200, 600, 50, 4, 8500, 7200, 0 to put the order back:

   | The mistake | Soak left after the correction | The load ends at |
   |-|-|-|
   | 200, 600, 50, 4, **8600**, 7200, 0 | 7200 s | 684 µm, outlook 2 |
   | 200, **900**, 50, 4, 8500, 7200, 0 | 7200 s | 684 µm, outlook 2 |
   | 200, 600, 50, 4, 8500, **720**, 0 | 6480 s | 676 µm, outlook 2 |

   The chamber stayed from 850 to 852 °C, so the real soak was unbroken, and rule 8 didn't need a new one. NOTES.md describes each loss, but the ticket says that an amendment "loses nothing that has been done". The first two are its first two open questions. The third isn't asked there. With it the chamber never leaves the band, so a correction at any time before the quench loses a soak that's really unbroken.
2. **Should shortening a soak that has begun bring the finish forward?** Start 200, 1000, 150, 1, 8300, 7200, 0, and at 27,780 s amend the soak to 600. The finish stays at 35,680 s. Asking for 1001 µm as well moves it to 32,310 s, so the deeper order is 56 minutes quicker.
3. **Should command 4 use a form that another client has changed?** With 200, 1000, 150, 1, 8500, 1800, 0 at 5 h, one client wrote 200, 400, 50 for the next load. Another wrote 8400 to register 4, and then 4 to register 3. The load's wanted depth became 400, and its outlook 2. That's what the ticket asks for, and README.md warns of it. Neither client has to sign in.
4. **Should old data keep its soak at a new quench temperature?** A load that had soaked 1950 s at 830 °C under the build before command 4 lost all of that when it was amended to 830.1 °C. This only touches a load that's soaking during the upgrade.

The owner has already accepted these two, and they still behave as NOTES.md says:
- A load that reads as too deep may recover. With 200, 600, 30, 1 and the gas supply failed from 4 h, the outlook was 2 from 18,970 s to 35,520 s, and the load met its order after a later repair. An operator might have aborted it.
- Eight seconds of still oil inside one tick of a quench left the outlook at 1.
