// What has failed. The plant sets these to stage an interruption.
pub data Faults {
  heater: Bool = false,
  gas_supply: Bool = false,
  oil_heater: Bool = false,
  agitator: Bool = false,
  oil_level: Bool = false,
}

pub fn Faults.interrupts_treatment(self) -> Bool { @heater or @gas_supply }

// A power cut stops everything but the oil's cooler and the nitrogen, whose valve falls open.
pub fn Faults.without_power(self) -> Faults {
  Faults { ..self, heater: true, gas_supply: true, oil_heater: true, agitator: true }
}
