// What has failed. The plant sets these to stage an interruption.
pub data Faults {
  heater: Bool = false,
  gas_supply: Bool = false,
  oil_heater: Bool = false,
  agitator: Bool = false,
  oil_level: Bool = false,
}

pub fn Faults.interrupts_treatment(self) -> Bool { @heater or @gas_supply }
