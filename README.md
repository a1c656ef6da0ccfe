# Gear Hardening Furnace

This is a simulated furnace for hardening steel gears. Plant software commands it over Modbus TCP, as it would a real one, and can stage faults to see what they do to a load. You order a depth of hard skin, and the furnace works out how to get there. After any interruption it plans the rest of the cycle again, and says when the load will finish and whether it will still meet its order.

## How a gear is hardened

A gear needs a hard skin to resist wear, over a tough core. Steel only hardens where it has enough carbon, so a batch of gears, called a *load*, goes through these steps:

1. **Carburizing** adds carbon to the skin. The load is heated to 925 °C in a carbon-rich *process gas*. A rich gas first *enriches* the surface, and a leaner one then lets that carbon *diffuse* inward. The furnace calculates the carbon at each depth, which is the load's *profile*.
2. **The soak** is optional, and makes the gears distort less. The load cools to a lower *quench temperature*, and is held there for a set time, so that it's evenly hot.
3. **The quench** plunges the hot load into oil for 15 minutes, which hardens the skin. The oil is only *ready* for that when it's from 50 to 80 °C, stirred and not low.

An *order* gives the steel's starting carbon, the wanted depth of skin, and an *allowance* for how much deeper it may go. Carbon goes on spreading for as long as the steel is hot, so a load that waits for a repair can end too deep. An order can therefore have a *wait limit*, after which the load is *parked*: it's cooled until its carbon stops moving. The *outlook* says whether the load is still expected to meet its order.

Process gas can explode in a cool chamber, so it only flows above a *safe temperature*. Whenever it stops, a *purge* flushes the chamber with nitrogen for 15 minutes.

## Running it

Build the server and start it. At this speed, an hour in the furnace takes one second.

    stet build
    tmp/main --listen 127.0.0.1:5020 --speed 3600

Then run this Python program in another terminal. It orders 1 mm of skin on steel with 0.20% carbon, to be soaked for 30 minutes at 850 °C and parked after a wait of 10 minutes. On the way, it fails the gas supply for two hours.

```python
import socket, struct, time

PHASES = ("empty heating enriching diffusing interrupted waiting quenching "
          "finished aborted cooling soaking parked").split()
link = socket.create_connection(("127.0.0.1", 5020))

def call(function, address, value):
    link.sendall(struct.pack(">HHHBBHH", 1, 0, 6, 1, function, address, value))
    return link.recv(260)[9:]

# Fill in the order, and then start the load.
for register, value in [(0, 200), (1, 1000), (4, 8500), (5, 1800), (6, 600), (3, 1)]:
    call(6, register, value)

for step in range(24):
    hour = step / 2
    call(5, 1, 0xFF00 if 4 <= hour < 6 else 0)  # Fail or repair the gas supply.
    r = struct.unpack(">27H", call(4, 0, 27))
    left = (r[2] << 16 | r[3]) // 60
    print(f"{hour:4} h: {PHASES[r[0]]:11} {r[16] / 10:3.0f} C, {r[8]:4} um deep,",
          f"outlook {r[1]}, {left:3} min left")
    time.sleep(0.5)

call(6, 3, 3)  # Unload it.
```

Here are some of the lines that it prints. The numbers vary a little from run to run. Outlook 1 means that the load will meet its order.

```
 0.0 h: heating      30 C,    0 um deep, outlook 1, 524 min left
 2.5 h: enriching   925 C,  159 um deep, outlook 1, 374 min left
 4.0 h: interrupted 925 C,  502 um deep, outlook 1, 291 min left
 4.5 h: parked      843 C,  564 um deep, outlook 1, 275 min left
 5.5 h: parked      700 C,  577 um deep, outlook 1, 291 min left
 6.5 h: enriching   912 C,  595 um deep, outlook 1, 256 min left
 9.5 h: diffusing   925 C,  940 um deep, outlook 1,  76 min left
10.0 h: cooling     857 C,  980 um deep, outlook 1,  46 min left
10.5 h: soaking     850 C,  999 um deep, outlook 1,  15 min left
11.0 h: finished    754 C, 1000 um deep, outlook 1,   0 min left
```

| Option | Meaning |
|-|-|
| `--listen HOST:PORT` | Where plant software connects. Modbus has no sign-in, so anyone who can reach it can command the furnace |
| `--safe-temperature N` | Process gas only flows above this, from 750 to 924 °C. Without it, the furnace keeps the one that it last ran with, and a new furnace gets 760. If it isn't below the quench temperature of a load that's being treated, the server says so and exits with 2 |
| `--speed N` | Furnace seconds for each real second, up to 100,000 (1 by default) |
| `--data PATH` | The folder to save in (`data` by default). An earlier build's folder opens too, but that build may then refuse it, so copy it first if you might go back |

The furnace carries on from its saved state after a restart, and counts the time that the server was down as a power cut. If the date is then earlier than when the server stopped, there's no telling how long the power was off. That counts as 10 furnace seconds, but it spoils a quench, and any soak starts again. No amendment brings that soaked time back. A smaller change of date can't be noticed, and makes an outage look shorter.

## Registers

The server answers Modbus functions 1 to 6, 15 and 16, for any unit id. Addresses start at 0. Carbon is in thousandths of a percent, depths are in micrometres, and temperatures are in tenths of a degree Celsius. Times are in furnace seconds, with the high word first.

The holding registers are a form for the order, with one more for commands.

| Holding register | Meaning |
|-|-|
| 0 | The next load's starting carbon, from 50 to 300, or 0 for blank |
| 1 | Its wanted depth, from 200 to 3000, or 0 for blank. The skin ends where carbon falls below 0.40% |
| 2 | How much deeper it may go, from 10 to 1000 (150 at first) |
| 3 | A command: 1 starts a load, 2 aborts it, 3 unloads it, 4 amends its order. It reads as 0, and writing 0 does nothing |
| 4 | Its quench temperature, from 8300 to 9000, or 0 to quench without cooling or soaking (0 at first) |
| 5 | Its soak time, from 600 to 7200 (1800 at first) |
| 6 | Its wait limit, from 60 to 36000, or 0 never to park (0 at first) |

Write all seven in one request to be sure that no other client changes the order before it starts. A start or an amendment uses every value in its request, including those after the command.

The input registers show the furnace and its load. A load is *being treated* from its start until it's quenched or aborted.

| Input register | Meaning |
|-|-|
| 0 | Phase: 0 empty, 1 heating, 2 enriching, 3 diffusing, 4 interrupted, 5 waiting for oil, 6 quenching, 7 finished, 8 aborted, 9 cooling, 10 soaking, 11 parked |
| 1 | Outlook: 0 no load, 1 meets its order, 2 too deep, 3 quench spoiled, 4 aborted |
| 2, 3 | Time to the expected finish, which is the end of the quench |
| 4, 5 | Time that the cycle has run |
| 6, 7 | Enriching time that's left |
| 8, 9 | Depth and surface carbon now |
| 10, 11 | Depth and surface carbon expected at the finish. For an aborted load, these mean nothing |
| 12 | How often this load's treatment has lost heat or gas |
| 13 to 15 | This load's order, as in holding registers 0 to 2 |
| 16 to 18 | Chamber temperature, safe temperature and oil temperature |
| 19 | The carbon level that the gas draws the surface toward (its potential), or 0 if it isn't flowing |
| 20 | Purge time that's left |
| 21 to 23 | This load's quench temperature, soak time and wait limit, as in holding registers 4 to 6 |
| 24 | Soak time that's left |
| 25, 26 | Time until cooling starts |
| 100 to 219 | The profile: carbon in each 50 µm layer, from the surface down |

The outlook, the time until cooling and all that's "expected" assume that any fault is repaired now. Registers 24 to 26 read 0 unless a load with a quench temperature is being treated.

If several phases apply, a parked load shows as parked, and an interrupted one shows as interrupted even while it cools or soaks. A load only shows as waiting for oil once any soak is complete.

| Address | Discrete input | Coil (set it to stage a fault, and clear it to repair it) |
|-|-|-|
| 0 | The load can still meet its order | The heater has failed |
| 1 | Process gas is flowing | The gas supply has failed |
| 2 | A purge is running | The oil's heater has failed |
| 3 | The chamber is above the safe temperature | The oil's agitator has stopped |
| 4 | The oil is ready | The oil is low |

| Exception | Meaning |
|-|-|
| 1 | An unknown function, or a command that the furnace isn't in a state for |
| 2 | An address that isn't listed here |
| 3 | A malformed request, a value out of range, a start with a blank in the order, an amendment with a blank wanted depth, or either with a quench temperature that isn't above the safe temperature |
| 4 | For a write, saving failed, so read back to see if it took effect. For a read, the saved furnace is over 5 s behind |

A write that gets exception 1, 2 or 3 changes nothing.

## Soaking

A load with a quench temperature cools to it with the gas still flowing. It must then spend its whole soak time in the *band* within 5 °C of that temperature, and leaving the band starts the soak again. The furnace chooses when to start cooling so that the wanted depth comes as the soak ends. If the soak makes a thin skin too deep whatever it chooses, the outlook says so from the start.

## Waiting and parking

A load is *held up* while the gas supply has failed, or while it has its wanted depth and the oil isn't ready. Once that has lasted for its wait limit without a break, it parks. The gas stops, and the chamber goes to 700 °C, where carbon doesn't spread. The load reheats and resumes as soon as it's no longer held up, and it can be aborted meanwhile. Neither cooling nor parking counts as an interruption.

Parking costs a load its soak, and reheating and soaking again make its skin deeper. If that would scrap a load that has begun its soak and could still meet its order, the load is *spared*: it goes on waiting past its limit, at its quench temperature. It parks as soon as it loses its soak, can no longer meet its order, or could be parked without ending too deep. A long fault still scraps a spared load, since it goes on deepening while it waits.

## Amending an order

Writing the form doesn't change a load that has started. To correct its order, send command 4, which gives it the form's wanted depth, allowance, quench temperature and soak time. Its starting carbon and wait limit stay as they were, whatever the form holds. For example, writing 0, 1200, 150, 4, 8500, 1800, 0 from holding register 0 asks for 1.2 mm and a soak of 30 minutes at 850 °C. The form may have been written since the load started, so send all four values with the command.

The load keeps its profile, its cycle time and its count of interruptions. The furnace plans the rest of the cycle again at once, and judges the load by its new order. An amendment is accepted even if the load will now end too deep, so read the outlook afterward.

Time that the load has already soaked counts toward its amended soak, back to when the chamber was last outside the band that's now ordered. That includes time beyond an earlier soak time, and it doesn't matter what was ordered in between. So a mistaken amendment costs no soaked time if you put it back before the chamber leaves the band, though register 24 may read the whole soak meanwhile. After any amendment, the load goes back toward 925 °C and soaks again if that's quicker, and otherwise keeps its soak.

A load can be amended any number of times, including while it's interrupted, waiting for oil or parked. A parked load resumes at once if it's no longer held up. An amendment with a blank wanted depth gets exception 3. Otherwise, one for a furnace with no load being treated gets exception 1, and then one whose quench temperature isn't above the safe temperature gets exception 3.

## What's proved

Stet's prover has checked these for every possible input. The furnace moves in *ticks* of 10 furnace seconds.

**Gas**
- Process gas only flows above the safe temperature, and never while the heater has failed. Only a restart changes the safe temperature.
- Losing heat or the gas supply while gas flows starts a purge at once. A purge lasts 90 ticks, counting the one that it starts in, and nothing cuts it short.
- Cooling to a quench temperature doesn't stop the gas. That temperature is above the safe one throughout a load's treatment. A restart's new safe temperature is only refused if it would break that.

**The quench**
- A load only moves to the quench when it's at 820 °C or more and the oil is ready. It does move then, if its skin and any soak are complete and it wasn't aborted.
- A load with a quench temperature only moves to the quench straight from its whole soak time, spent in the band without a break. For an amended load, those are the latest soak time and band that were ordered.
- Every quenched load's calculated profile has at least the wanted depth, and 0.70% to 0.90% carbon at the surface.
- A quench is spoiled if the oil is still or low as one of its ticks ends, as it is in a power cut, and not otherwise.

**Restarts**
- The time that the server was down counts as at least one tick, unless the dates show that it was shorter.
- Its length is only treated as unknown if the date is earlier than at the last saved tick, and always is then. Such a power cut leaves the load with no soaked time, and no amendment can bring that back.

**Parking**
- A load only parks once it has been held up for its wait limit without a break, in whole ticks. It stops being parked as soon as it isn't held up.
- A load with no soak to lose does park then, and one that's waiting past its limit parks on the tick that it loses its soak.
- Whenever the furnace plans again, it parks a load that's past its limit, unless that load has begun its soak and is still expected to meet its order.
- A parked load gets no process gas. Its chamber moves toward 700 °C and stays there, unless the heater has failed. Once that's below 727 °C, its profile stays the same for as long as it's parked.

**Amending**
- Command 4 gives a load the form's wanted depth, allowance, quench temperature and soak time, including any that are in the same request. The load keeps its starting carbon, wait limit, profile, cycle time and count of interruptions. No purge starts, unless the amendment parks a load that was waiting past its limit.
- No other write changes the order of a load that has started, and writing the form with no command doesn't change the furnace at all.
- An amendment is only accepted if it has a wanted depth, the load is being treated, and any quench temperature is above the safe one.
- A load's soaked time counts back to when its soak began or the chamber was last outside the band that's now ordered, up to two hours. No amendment or plan changes the temperatures that it's counted from, and they're kept until the chamber is outside 825 to 905 °C, where no band reaches. Time that was soaked under a build without command 4 is left out if the quench temperature changes.

**Carbon**
- Until the quench, every tick that the furnace is given works on the profile, with the heat and gas that there are then. That holds however many ticks are run at once, even if the load parks partway through them. No command changes a load's profile.
- A load's total carbon only changes while process gas flows. During a power cut, a load gains none and isn't moved to the oil.

**The forecast**
- After any commands, faults and power cuts, the expected finish, depth, surface and outlook come true exactly, if the furnace follows its present plan with no faults from now on. That leaves out an aborted load's depth and surface.
- A load whose cycle has ended reads as meeting its order if it was quenched without being spoiled and is within its allowance, and never otherwise. A spoiled quench stops reading as good at once.

**Modbus**
- Each input shows the part of the furnace that the tables above list, in their units. Each coil sets and shows its own fault.
- The order form only takes the listed values, and holds what was written. A write of such values is accepted if it leaves out the command register.
- A start uses the form's order, including any values that are in the same request.
- A request's body is accepted if it's well formed, and never otherwise. Its addresses and values are read as they were sent, and a reply's bits and registers are packed as they were given.
- A write is only confirmed after the store has reported a saved change. This relies on Stet's store, which isn't proved.

The proofs don't rule out a panic. They also measure depth with the program's own `Profile.depth`. As a check on that, it's proved that a quenched load has at least 0.40% carbon in every layer whose middle is inside its wanted depth.

## What's only tested

Tests check these on chosen examples, and on inputs that are drawn at random.

- The diffusion agrees with a finer model of the same equations. It treats a gear as a flat slab of plain carbon steel, and hasn't been compared with a real furnace.
- The chamber and the oil heat and cool at the right rates, and a load is brought to its quench temperature when it's planned to be. The gas is as rich as it should be, and interruptions are counted rightly.
- The furnace chooses well when to stop enriching and when to start cooling. An undisturbed load of any depth meets its order, unless its soak alone makes it too deep. For orders up to about 0.7 mm, amended or not, the tests also look for other times that would save a load that's expected to go too deep, or finish a soaked one much sooner.
- A repair makes the furnace plan again, and that gives the forecast that was shown just before it.
- Every cycle ends within a week of a repair, from any order, profile and temperature. Cycles of every depth also end after interruptions and amendments.
- The furnace is given the right number of ticks, both while it runs and across restarts, and the options reach it. That includes keeping the safe temperature when none is given, and telling the furnace that an outage's length is unknown.
- A load only gives up its soak to go back toward 925 °C if that finishes it sooner, and a mistaken amendment that's put back in time doesn't make it do so.
- A load is spared when parking would scrap it and waiting wouldn't, and only then, at any speed. Loads of up to 0.7 mm are compared with ones that have no wait limit.
- A request's header is read rightly, and the request reaches the right table and addresses.
- A write that includes the command register is accepted when it should be, commands 2 and 3 abort and unload, and a refusal gets the right exception.
- Confirmed writes survive crashes, refused ones change nothing, and a load that an earlier build saved keeps all that it had.

## What's checked at run time

- The planner panics if a copy of the furnace runs for 30 days without ending its cycle.
- A saved furnace is checked as it's read. It's refused if gas is flowing when it shouldn't be, if a quenched load lacks its skin, or if a soak, a quench temperature or a wait doesn't fit the chamber or the order.

## Working on it

`stet test` runs the tests, and `stet prove` checks the proofs. NOTES.md has the rules that a change must keep, and the finer points that this page leaves out. These modules are in src/:

- **carbon** is the diffusion, **chamber** has the heat and the gas valves, and **oil** is the quench tank.
- **furnace** joins them around a **load** and its **order**, and has the interlocks. **wait** has the states that a held-up load goes through.
- **planner** runs copies of the furnace ahead, to choose when to enrich, cool and park. **controller** runs the furnace's time and has it planned again, and **pace** keeps that in step with real time.
- **modbus** is the wire format, **controls** and **readings** are the addresses, and **talk** serves a connection.
- **state** is what's saved, and **load_v1** opens a load that an earlier build saved.
- **stated**, **future** and **register_map** only serve the proofs. They restate this page's terms, what a furnace does when it's left alone, and the tables of inputs.

A module's tests are beside it. cycles.tests follows whole cycles through the registers, main.tests runs the server on a simulated network and disk, and test/plant.py runs the built server. samples.tests and soak_watch.tests have what the tests share.
