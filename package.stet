stet 55 sha384:26ddffcae810c9e652173bd82c143449b901fbec22662ef3d37be99e9c436ea6b13803723d2f2c6d0cbd96cded67af8a

// All that this program may access. If its code needs more, stet check says what to add.
limits src/main.stet
  may read nothing

  // The seal: only main can build the simulator, and only the lab and main can call it.
  only src/main, src/simulator/ may use src/simulator/
  only src/main, src/lab may use src/calls.Volume

// The exhaustive check takes main's part, and builds the systems that the detective probes.
limits slow/every_layout.stet
  may read nothing
  only slow/every_layout, src/simulator/ may use src/simulator/
