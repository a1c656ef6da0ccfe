import ./units { ticks_per_hour }

data Soak { hours: Int, celsius: Int, potential: Carbon? }

fn soaked(soaks: [Soak]) -> Profile {
  var profile = Profile.uniform(200)
  for soak in soaks {
    for _ in 0..soak.hours * ticks_per_hour {
      profile.diffuse(soak.celsius * degree, soak.potential)
    }
  }

  profile
}

fn model_diffusivity(celsius: Int, carbon: F64) -> F64 {
  energy = (37_000.0 - 6_600.0 * carbon) * 4.184
  0.47 * (-1.6 * carbon).exp() * (-energy / (8.314 * (F64(celsius) + 273.15))).exp()
}

// The same physics in floats, centimetres and percent, with steps of 2 s. It has a point on the
// surface and then one every 25 micrometres, so the odd ones are the middles of the layers.
fn model(soaks: [Soak]) -> List<F64> {
  spacing = 0.0025
  var points = List.filled(241, 0.2)
  for soak in soaks {
    for _ in 0..soak.hours * 1_800 {
      uptake = soak.potential.map(level => 1.5e-5 * (F64(level) / 1.0e7 - points[0])) else 0.0
      fluxes = List.filled_by(240, at => {
        mean = (points[at] + points[at + 1]) / 2.0
        model_diffusivity(soak.celsius, mean) * (points[at] - points[at + 1]) / spacing
      })

      points[0] += 2.0 * (uptake - fluxes[0]) / (spacing / 2.0)
      for at in 1..240 { points[at] += 2.0 * (fluxes[at - 1] - fluxes[at]) / spacing }
    }
  }

  points
}

test "every layer is within 0.002% carbon of a finer model, through an interrupted cycle" {
  cycle = [
    Soak { hours: 2, celsius: 925, potential: max_carbon },
    Soak { hours: 1, celsius: 800, potential: none },
    Soak { hours: 1, celsius: 860, potential: max_carbon },
    Soak { hours: 1, celsius: 925, potential: 800 * millipercent },
  ]
  soaks = cycle[..each(1, 2, 4)]
  points = model(soaks)
  for at, carbon in soaked(soaks).layers {
    expect (F64(carbon) / 1.0e7 - points[2 * at + 1]).abs() < 0.002
  }
}

test "cold steel doesn't change" {
  boost = Soak { hours: 1, celsius: 925, potential: max_carbon }
  expect soaked([boost, Soak { hours: 5, celsius: 726, potential: none }]) == soaked([boost])
}

test "the skin ends where carbon first falls below 0.40%" {
  var profile = Profile.uniform(300)
  expect profile.depth() == 0

  for at in [0, 1, 9] { profile.layers[at] = 500 * millipercent }
  expect profile.depth() == 100
  expect Profile { layers: [400 * millipercent; layer_count] }.depth() == 6_000
}
