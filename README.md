# Gear Hardening Furnace

A simulated gas carburizing furnace, which plant software commands over Modbus TCP.
