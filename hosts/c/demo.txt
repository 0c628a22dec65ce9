Sound machine: held for 200.0 ms, moved 18 mm, hottest coil 20.2 C
  coil 2, slew rate: first at 20.5 ms, last at 70.5 ms
  coil 3, slew rate: first at 20.5 ms, last at 70.5 ms
  coil 2, lowest voltage: first at 20.6 ms, last at 20.9 ms
  coil 3, highest voltage: first at 20.6 ms, last at 20.9 ms
  coil 2, highest voltage: first at 70.6 ms, last at 70.8 ms
  coil 3, lowest voltage: first at 70.6 ms, last at 70.8 ms
3 ms of delay: touched segment 12 after 73.8 ms, moved 299 mm, hottest coil 23.1 C
  coil 2, slew rate: first at 23.2 ms, last at 23.2 ms
  coil 3, slew rate: first at 23.2 ms, last at 23.2 ms
  coil 2, lowest voltage: first at 23.3 ms, last at 73.8 ms
  coil 3, highest voltage: first at 23.3 ms, last at 73.8 ms
  coil 2, highest voltage: first at 34.1 ms, last at 39.4 ms
  coil 3, lowest voltage: first at 34.1 ms, last at 39.4 ms
15 V supplies: touched segment 12 after 38.9 ms, moved 299 mm, hottest coil 20.1 C
  coil 2, lowest voltage: first at 20.5 ms, last at 38.9 ms
  coil 3, highest voltage: first at 20.5 ms, last at 38.9 ms
Light coils: touched segment 12 after 73.8 ms, moved 299 mm, hottest coil 106.1 C
  coil 2, slew rate: first at 20.5 ms, last at 20.5 ms
  coil 3, slew rate: first at 20.5 ms, last at 20.5 ms
  coil 2, lowest voltage: first at 20.6 ms, last at 20.9 ms
  coil 3, highest voltage: first at 20.6 ms, last at 20.9 ms
  coil 2, overheating: first at 52.0 ms, last at 73.8 ms
  coil 3, overheating: first at 52.0 ms, last at 73.8 ms
