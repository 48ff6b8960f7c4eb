expect distance(0.0) == "0 m" and distance(999.4) == "999 m" and distance(999.6) == "1.00 km"
expect distance(300.0) == "300 m" and distance(300.2) == "301 m"
expect speed(0.05) == "5.0 cm/s" and speed(0.0502) == "5.1 cm/s" and speed(0.07) == "7.0 cm/s"
expect orbits(2160) == "1.50 orbits"
expect puffs(1) == "1 puff" and puffs(0) == "0 puffs"
