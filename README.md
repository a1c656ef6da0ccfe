# Gear Hardening Furnace

A simulated gas carburizing furnace, which plant software commands over Modbus TCP.

You give it the steel's starting carbon and the wanted depth of hard skin. It heats the load to 925 °C, enriches the surface, lets the carbon spread, and quenches the load in oil when the calculated profile meets the order. After an interruption it plans the rest of the cycle again, from the profile as it then is.

An order can also ask for the load to be cooled and soaked before its quench, so that it distorts less, and to be parked if it has to wait for a repair, so that it stops deepening. If a load was started with the wrong order, that can be amended while it's being treated.

## Running it

    stet build
    tmp/main --listen 127.0.0.1:5020 --speed 3600

| Option | Meaning |
|-|-|
| `--listen HOST:PORT` | Where plant software connects. Modbus has no sign-in, so anyone who can reach it can command the furnace |
| `--safe-temperature N` | Process gas only flows above this, from 750 to 924 °C. Without it, the furnace keeps the one that it last ran with, and a new furnace gets 760. If it isn't below the quench temperature of a load that's being treated, the server says so and exits with 2 |
| `--speed N` | Furnace seconds for each real second, up to 100,000 (1 by default) |
| `--data PATH` | The folder to save in (`data` by default). Time that the server is down counts as a power cut |

If a restart finds the date earlier than when the server stopped, there's no telling how long the power was off. That counts as one tick, but it spoils a quench, and any soak starts again. No amendment brings that soaked time back. A smaller change of date can't be noticed, and makes an outage look shorter.

This Python program orders 1 mm of skin on 0.20% steel, to be soaked for 30 minutes at 850 °C and parked after a wait of 10 minutes. It fails the gas supply for two hours on the way:

```python
import socket, struct, time

link = socket.create_connection(("127.0.0.1", 5020))

def call(function, address, value):
    link.sendall(struct.pack(">HHHBBHH", 1, 0, 6, 1, function, address, value))
    return link.recv(260)[9:]

for register, value in [(0, 200), (1, 1000), (4, 8500), (5, 1800), (6, 600), (3, 1)]:
    call(6, register, value)

for step in range(24):
    hour = step / 2
    call(5, 1, 0xFF00 if 4 <= hour < 6 else 0)
    r = struct.unpack(">27H", call(4, 0, 27))
    left = (r[2] << 16 | r[3]) // 60
    cooling = (r[25] << 16 | r[26]) // 60
    print(f"{hour:4} h: phase {r[0]:2}, {r[16] / 10:3.0f} C, {r[8]:4} um, outlook {r[1]},",
          f"cooling in {cooling:3} min, {r[24] // 60:2} min to soak, {left:3} min left")
    time.sleep(0.5)
```

## Registers

It answers functions 1 to 6, 15 and 16, for any unit id. Addresses start at 0. Carbon is in thousandths of a percent, depths are in micrometres, and temperatures are in tenths of a degree Celsius. Times are in furnace seconds, with the high word first.

| Holding register | Meaning |
|-|-|
| 0 | The next load's starting carbon, from 50 to 300, or 0 for blank |
| 1 | Its wanted depth, from 200 to 3000, or 0 for blank. The skin ends where carbon falls below 0.40% |
| 2 | How much deeper it may go, from 10 to 1000 (150 at first) |
| 3 | A command: 1 starts a load, 2 aborts it, 3 unloads it, 4 amends its order. It reads as 0, and writing 0 does nothing |
| 4 | Its quench temperature, from 8300 to 9000, or 0 to quench without cooling or soaking (0 at first) |
| 5 | Its soak time, from 600 to 7200 (1800 at first) |
| 6 | Its wait limit, from 60 to 36000, or 0 never to park (0 at first) |

Write all seven in one request to be sure that no other client changes the order before it starts. A start or an amendment uses every value in its request, including those after the command.

| Input register | Meaning |
|-|-|
| 0 | Phase: 0 empty, 1 heating, 2 enriching, 3 diffusing, 4 interrupted, 5 waiting for oil, 6 quenching, 7 finished, 8 aborted, 9 cooling, 10 soaking, 11 parked |
| 1 | Outlook: 0 no load, 1 meets its order, 2 too deep, 3 quench spoiled, 4 aborted |
| 2, 3 | Time to the expected finish, which is the end of the quench |
| 4, 5 | Time that the cycle has run |
| 6, 7 | Enriching time that's left |
| 8, 9 | Depth and surface carbon now |
| 10, 11 | Depth and surface carbon expected at the finish. For an aborted load, these mean nothing |
| 12 | How often this load's treatment has lost heat or gas |
| 13 to 15 | This load's order, as in holding registers 0 to 2 |
| 16 to 18 | Chamber temperature, safe temperature and oil temperature |
| 19 | The gas's carbon potential, or 0 if it isn't flowing |
| 20 | Purge time that's left |
| 21 to 23 | This load's quench temperature, soak time and wait limit, as in holding registers 4 to 6 |
| 24 | Soak time that's left |
| 25, 26 | Time until cooling starts |
| 100 to 219 | The profile: carbon in each 50 µm layer, from the surface down |

The outlook, the time until cooling and all that's "expected" assume that any fault is repaired now. Registers 24 to 26 read 0 unless a load with a quench temperature is being treated.

Parked shows before any other phase, and interrupted before cooling or soaking. Waiting for oil only shows once any soak is complete.

| Address | Discrete input | Coil (set it to stage a fault, and clear it to repair it) |
|-|-|-|
| 0 | The load can still meet its order | The heater has failed |
| 1 | Process gas is flowing | The gas supply has failed |
| 2 | A purge is running | The oil's heater has failed |
| 3 | The chamber is above the safe temperature | The oil's agitator has stopped |
| 4 | The oil is ready | The oil is low |

| Exception | Meaning |
|-|-|
| 1 | An unknown function, or a command that the furnace isn't in a state for |
| 2 | An address that isn't listed here |
| 3 | A malformed request, a value out of range, a start with a blank in the order, an amendment with a blank wanted depth, or either with a quench temperature that isn't above the safe temperature |
| 4 | For a write, saving failed, so read back to see if it took effect. For a read, the saved furnace is over 5 s behind |

A write that gets exception 1, 2 or 3 changes nothing.

## Soaking and parking

A load with a quench temperature cools to it with the gas still flowing, and must then spend its soak time within 5 °C of it. Leaving that band starts the soak again. The furnace chooses when to start cooling so that the wanted depth comes as the soak ends. If the soak makes a thin skin too deep whatever it chooses, the outlook says so from the start.

A load is held up while the gas supply has failed, or while it has its wanted depth and the oil isn't ready. Once that has lasted for its wait limit without a break, it parks: the gas stops, and the chamber goes to 700 °C, where carbon doesn't spread. It reheats and resumes as soon as it's no longer held up, and can be aborted meanwhile. Neither cooling nor parking counts as an interruption.

Parking costs a load its soak. So one that has soaked time and outlook 1 doesn't park if cooling to 700 °C, reheating and soaking again would leave it too deep. It waits as it would with no limit, and parks at once if it loses its soak or its outlook becomes 2, provided its limit has run out. A long fault still scraps such a load, since it goes on deepening while it waits.

## Amending an order

Holding registers 0 to 2 and 4 to 6 are only a form, and writing them doesn't change a load that has started. Command 4 gives the load that's being treated the form's wanted depth, allowance, quench temperature and soak time. Its starting carbon and wait limit stay as they were, whatever the form holds. For example, writing 0, 1200, 150, 4, 8500, 1800, 0 from holding register 0 asks for 1.2 mm and a soak of 30 minutes at 850 °C. The form may have been written since the load started, so send all four values with the command.

The load keeps its profile, its cycle time and its count of interruptions. The furnace plans the rest of the cycle again at once, and judges the load by its new order. An amendment is accepted even if the load will now end too deep, so read the outlook afterward.

The time since a soak began counts toward the new one, back to when the chamber was last more than 5 °C from the quench temperature that's now ordered. That includes time beyond an earlier soak time, and it doesn't matter what was ordered in between. So a slip that's put back before the chamber leaves that band costs no soaked time, though register 24 may read the whole soak meanwhile. After any amendment, the load goes back toward 925 °C and soaks again if that's quicker, and otherwise keeps its soak.

A load can be amended any number of times, including while it's interrupted, waiting for oil or parked. A parked load resumes at once if it's no longer held up. A blank wanted depth gets exception 3. Otherwise an empty furnace, or a load that's quenching, finished or aborted, gets exception 1, and then a quench temperature that isn't above the safe temperature gets exception 3.

## How it's built

All of these are in src/.
- **carbon** is the diffusion, **chamber** has the heat and gas valves, and **oil** is the quench tank.
- **furnace** joins them around a **load** and its **order**, and has the interlocks.
- **planner** runs copies of the furnace ahead, to choose when to enrich, cool and park, **controller** decides when to plan again, and **pace** keeps time.
- **modbus** is the wire format, **controls** and **readings** are the addresses, and **talk** serves a connection.
- **future** and **register_map** only serve the proofs. One says what a furnace does when it's left alone, and the other has the tables of inputs above as claims.

## What's proved

The furnace moves in ticks of 10 furnace seconds.

**Gas**
- Process gas only flows above the safe temperature, and never while the heater has failed. Only a restart changes the safe temperature.
- Losing heat or the gas supply while gas flows starts a purge at once. A purge lasts 90 ticks, counting the one that it starts in, and nothing cuts it short.
- Cooling to a quench temperature doesn't stop the gas. That temperature is above the safe one throughout a load's treatment. A restart's new safe temperature is only refused if it would break that.

**The quench**
- A load only moves to the quench when it's at 820 °C or more, and the oil is from 50 to 80 °C, stirred and not low. It does move then, if its skin and any soak are complete and it wasn't aborted.
- A load with a quench temperature only moves to the quench straight from its whole soak time, spent without a break within 5 °C of that temperature. For an amended load, those are the latest soak time and temperature that were ordered.
- Every quenched load's calculated profile has at least the wanted depth, and 0.70% to 0.90% at the surface.
- A quench is spoiled if the oil is still or low as one of its ticks ends, as it is in a power cut, and not otherwise.
- Downtime counts as at least one tick, unless the dates show that it was shorter.
- Downtime has an unknown length just when the date is earlier than at the last saved tick. Such a power cut leaves no soaked time, and no record for an amendment to count.

**Parking**
- A load only parks once it has been held up for its wait limit without a break, in whole ticks, and stops being parked as soon as it isn't held up.
- It does park then, unless it has soaked time, and it parks on the tick that it loses that. Each new plan leaves it waiting only if it has soaked time and outlook 1. Whether parking would leave it too deep is only tested.
- A parked load gets no process gas. Its chamber moves toward 700 °C and stays there, unless the heater has failed. Once that's below 727 °C, its profile stays the same for as long as it's parked.

**Amending**
- Command 4 gives a load the form's wanted depth, allowance, quench temperature and soak time, including any that are in the same request. The load keeps its starting carbon, wait limit, profile, cycle time and count of interruptions. No purge starts, unless it parks a load that was waiting past its limit.
- No other write changes the order of a load that has started, and writing the form with no command doesn't change the furnace at all.
- An amendment is only accepted if it has a wanted depth, the load is being treated, and any quench temperature is above the safe one.
- A load's soaked time is the time since a soak began, back to when the chamber was last outside the band that's now ordered, up to the longest soak. A soak is over once the chamber is outside 825 to 905 °C. No amendment or plan changes the record of temperatures that it's counted from. At a new quench temperature, that leaves out time that was soaked under a build without command 4.

**Carbon**
- Until the quench, every tick that the furnace is given works on the profile, with the heat and gas that there are then. For a load with a wait limit during a fault, that's proved of each run of ticks between two plans. No command changes a load's profile.
- A load's total carbon only changes while process gas flows. During a power cut, a load gains none and isn't moved to the oil.

**The forecast**
- After any commands, faults and power cuts, the expected finish, depth, surface and outlook come true exactly, if the furnace follows its present plan with no faults from now on. That leaves out an aborted load's depth and surface. A repair makes the furnace plan again, and it's only tested that this gives the forecast that was shown just before it.
- A load whose cycle has ended reads as meeting its order if it was quenched without being spoiled and is within its allowance, and never otherwise. A spoiled quench stops reading as good at once.

**Modbus**
- Each input shows the part of the furnace that the tables above list, in their units. Each coil sets and shows its own fault.
- The order form only takes the listed values, and holds what was written. A write of such values is accepted if it leaves out the command register.
- A start uses the form's order, including any values that are in the same request.
- A request's body is read just when it's well formed, with its addresses and values as they were sent. A reply's bits and registers are packed as they were given.
- A write is only confirmed after the store has reported a saved change. This relies on Stet's store, which isn't proved.

The proofs don't rule out a panic. They also measure depth with the program's own `Profile.depth`. As a check on that, it's proved that a quenched load has at least 0.40% carbon in every layer whose middle is inside its wanted depth.

## What's only tested

- The diffusion's accuracy, against a finer model of the same equations. It treats a gear as a flat slab of plain carbon steel, and hasn't been compared with a real furnace.
- How fast the chamber and the oil heat and cool, that a load is brought to its quench temperature when it's planned to be, the gas's carbon potential, and the count of interruptions.
- The choice of when to stop enriching and when to start cooling, and that an undisturbed load of any depth meets its order, unless its soak alone makes it too deep. For orders up to 0.7 mm, the tests also look for other times that would save a load that's expected to go too deep, or finish a soaked one much sooner. They do that for amended orders of about that depth too.
- That every cycle ends. The tests need it to take under a week from a repair, with drawn orders, profiles and temperatures. They also draw interruptions and amendments for orders of every depth.
- That the furnace is given the right number of ticks, both while it runs and across restarts, and that the options reach it. That includes keeping the safe temperature when none is given, and telling the furnace that an outage's length is unknown.
- That a load only gives up its soak to go back toward 925 °C if that finishes it sooner, and that a slip that's put back in time doesn't make it do so.
- That a soaked load waits past its limit just while parking would leave it too deep and its outlook is 1, at any speed. Drawn loads of up to 0.7 mm are compared with ones that have no limit.
- That a request's header is read rightly, and that the request reaches the right table and addresses.
- That a write that includes the command register is accepted when it should be, as with a start or an amendment. Also that commands 2 and 3 abort and unload, and which exception a refusal gets.
- That confirmed writes survive crashes, and that refused ones change nothing.

## What's checked at run time

- The planner panics if a copy of the furnace runs for 30 days without ending its cycle.
- A saved furnace is checked as it's read, for gas that shouldn't be flowing, for a quenched load without its skin, and for a soak or a quench temperature that doesn't fit the chamber or the order.
