// The carbon in a load's steel, layer by layer, and how it spreads by Fick's law. The steel is a
// flat slab with one face in the furnace's atmosphere.
import bytes { Bytes }
import ./order { StartingCarbon }
import ./units { degree, Temperature, tick_seconds, working_temperature }

pub const layer_count = 120
pub const layer_microns = 50

// Carbon is counted in parts per billion by weight, so that slow flows aren't rounded away.
pub const percent = 10_000_000
pub const millipercent = percent / 1_000

// The richest atmosphere, which is a little under the level at which brittle carbides form.
pub const max_carbon = 1_150 * millipercent

// Steel with at least this much carbon counts as hard skin.
const hard_carbon = 400 * millipercent

pub type Carbon = Int where 0 <= it <= max_carbon
pub type Depth = Int where 0 <= it <= layer_count * layer_microns

// The first layer is the surface.
pub type Profile { pub readonly layers: [Carbon; layer_count] }

pub Profile is Bytes

pub fn Profile.uniform(carbon: StartingCarbon) -> Profile {
  Profile { layers: [carbon * millipercent; layer_count] }
}

pub fn Profile.surface(self) -> Carbon { @layers[0] }

// The depth of hard skin in micrometres, interpolated between the middles of two layers.
pub fn Profile.depth(self) -> Depth {
  // No layer inside the skin is soft, and the skin ends within a layer of one that is.
  claim every at, carbon in @layers {
    if middle(at) < result { carbon >= hard_carbon }
  }

  claim result == layer_count * layer_microns or any at, carbon in @layers {
    carbon < hard_carbon and middle(at) <= result + layer_microns
  }

  soft = @layers.find_where(carbon => carbon < hard_carbon) else return layer_count * layer_microns
  if soft == 0 { return 0 }
  outer = @layers[soft - 1]
  middle(soft - 1) + layer_microns * (outer - hard_carbon) / (outer - @layers[soft])
}

fn middle(layer: Size) -> Int { layer * layer_microns + layer_microns / 2 }

// Advances by one tick. `potential` is the carbon level that the process gas draws the surface
// toward, or none if no gas flows.
pub fn Profile.diffuse(edit self, temperature: Temperature, potential: Carbon?) {
  // Without gas, carbon only moves between layers.
  claim if potential is none { @layers.sum() == old @layers.sum() }

  // Gas only gives carbon to a leaner surface, and only takes it from a richer one.
  claim if potential is some(level) and level >= old @surface() {
    @layers.sum() >= old @layers.sum()
  }

  claim if potential is some(level) and level <= old @surface() {
    @layers.sum() <= old @layers.sum()
  }

  // All of that crosses the surface, so it's at most half of what the surface layer differs by.
  claim if potential is some(level) {
    2 * (@layers.sum() - old @layers.sum()).abs() <= (level - old @surface()).abs()
  }

  claim if temperature < 727 * degree { self == old self }

  celsius = temperature / degree
  if celsius < austenite_celsius { return }
  rates = rate_table[celsius - austenite_celsius]

  var inflow = 0
  if potential is some(level) {
    inflow = flow(level, @surface(), surface_rate(rates[@surface() / rate_step]))
  }

  spec total = @layers.sum() + inflow
  for at in 0..layer_count - 1 {
    invariant @layers.sum() + inflow == total

    // Each neighbor takes at most half of a layer's carbon, or fills at most half of its room, so
    // the layer stays in range.
    invariant -@layers[at] <= 2 * inflow <= max_carbon - @layers[at]

    outer = @layers[at]
    inner = @layers[at + 1]
    outflow = flow(outer, inner, rates[(outer + inner) / 2 / rate_step])
    @layers[at] = outer + inflow - outflow
    inflow = outflow
  }

  @layers[layer_count - 1] += inflow
}

// ## Rates

// The share of a difference in carbon that flows in one tick. Above a half, layers would overshoot
// their neighbors and oscillate.
const rate_scale = 1 << 20
type Rate = Int where 0 <= it <= rate_scale / 2

fn flow(outer: Carbon, inner: Carbon, rate: Rate) -> Int {
  claim min(outer - inner, 0) <= 2 * result <= max(outer - inner, 0)

  (outer - inner) * rate / rate_scale
}

// Below this temperature steel dissolves almost no carbon, so the profile stays as it is.
const austenite_celsius = 727

// This has a row for each degree from there up, and a column for each step of carbon.
const rate_step = 10 * millipercent

const rate_table: List<List<Rate>> = List.filled_by(
  working_temperature / degree - austenite_celsius + 1,
  row => List.filled_by(
    max_carbon / rate_step + 1,
    column => diffusion_rate(austenite_celsius + row, column * rate_step + rate_step / 2),
  ),
)

// This is the diffusivity of carbon in austenite, from Tibbetts, J. Appl. Phys. 51 (1980).
fn diffusion_rate(celsius: Int, carbon: Int) -> Rate {
  carbon_percent = F64(carbon) / F64(percent)
  calories_per_mole = 1.987 * (F64(celsius) + 273.15)
  exponent = -1.6 * carbon_percent - (37_000.0 - 6_600.0 * carbon_percent) / calories_per_mole
  square_microns_per_second = 0.47e8 * exponent.exp()
  share = square_microns_per_second * F64(tick_seconds) / F64(layer_microns * layer_microns)
  (share * F64(rate_scale)).round().to_int(0, rate_scale / 2)
    else panic("a tick is too long for layers this thin")
}

// Gas passes carbon to steel with a transfer coefficient of 150 nanometres a second.
const transfer_rate = rate_scale * 150 * tick_seconds / (1_000 * layer_microns)

// Carbon has to cross the surface and then half a layer, like two resistances in series.
fn surface_rate(steel: Rate) -> Rate { 2 * steel * transfer_rate / (2 * steel + transfer_rate) }
