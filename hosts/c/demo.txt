Sound machine: held for 200.0 ms, moved 18 mm, hottest coil 20.2 C
  coil 2, slew rate: first at 20.5 ms, last at 70.5 ms
  coil 3, slew rate: first at 20.5 ms, last at 70.5 ms
  coil 2, lowest voltage: first at 20.6 ms, last at 20.9 ms
  coil 3, highest voltage: first at 20.6 ms, last at 20.9 ms
  coil 2, highest voltage: first at 70.6 ms, last at 70.8 ms
  coil 3, lowest voltage: first at 70.6 ms, last at 70.8 ms
4 ms of delay: touched segment 12 after 62.1 ms, moved 299 mm, hottest coil 21.6 C
  coil 2, slew rate: first at 24.2 ms, last at 24.2 ms
  coil 3, slew rate: first at 24.2 ms, last at 24.2 ms
  coil 2, lowest voltage: first at 24.3 ms, last at 62.1 ms
  coil 3, highest voltage: first at 24.3 ms, last at 62.1 ms
  coil 2, highest voltage: first at 37.3 ms, last at 49.2 ms
  coil 3, lowest voltage: first at 37.3 ms, last at 49.2 ms
15 V supplies: touched segment 12 after 39.4 ms, moved 299 mm, hottest coil 20.1 C
  coil 2, lowest voltage: first at 20.5 ms, last at 39.4 ms
  coil 3, highest voltage: first at 20.5 ms, last at 39.4 ms
Light coils: touched segment 12 after 77.5 ms, moved 299 mm, hottest coil 106.1 C
  coil 2, slew rate: first at 20.5 ms, last at 20.5 ms
  coil 3, slew rate: first at 20.5 ms, last at 20.5 ms
  coil 2, lowest voltage: first at 20.6 ms, last at 20.9 ms
  coil 3, highest voltage: first at 20.6 ms, last at 20.9 ms
  coil 2, overheating: first at 54.8 ms, last at 77.5 ms
  coil 3, overheating: first at 54.8 ms, last at 77.5 ms
Anti-series pair: held for 200.0 ms, moved 20 mm, hottest coil 20.2 C
  coil 2, lowest voltage: first at 20.5 ms, last at 20.5 ms
  coil 2, slew rate: first at 70.5 ms, last at 70.5 ms
Pair limited to 1,000 A: touched segment 12 after 44.0 ms, moved 299 mm, hottest coil 20.1 C
  coil 2, lowest voltage: first at 20.5 ms, last at 36.6 ms
  coil 2, current limit: first at 22.0 ms, last at 44.0 ms
