# Heading Across the Current
A stateless UDP server that finds the steady compass heading for a kayak crossing through changing
tidal currents, and compares departure times.
