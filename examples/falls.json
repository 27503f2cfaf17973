{
  "moon": [
    {"time": "19:00", "azimuth": 101.2, "altitude": -8.5},
    {"time": "20:00", "azimuth": 110.2, "altitude": 2.9},
    {"time": "21:00", "azimuth": 120.1, "altitude": 13.6},
    {"time": "22:00", "azimuth": 131.8, "altitude": 23.3},
    {"time": "23:00", "azimuth": 145.5, "altitude": 31.1},
    {"time": "00:00", "azimuth": 161.8, "altitude": 36.4},
    {"time": "01:00", "azimuth": 180.0, "altitude": 38.3},
    {"time": "02:00", "azimuth": 198.2, "altitude": 36.4},
    {"time": "03:00", "azimuth": 214.5, "altitude": 31.1},
    {"time": "04:00", "azimuth": 228.2, "altitude": 23.3},
    {"time": "05:00", "azimuth": 239.9, "altitude": 13.6}
  ],
  "viewpoints": [
    {"name": "Footbridge", "at": [35, 5, 4]},
    {"name": "East ledge", "at": [48, 30, 31.6]},
    {"name": "Meadow", "at": [-20, -50, 1.6]}
  ],
  "cliffs": [
    {"from": [-160, 90, 0], "to": [-7, 160, 64]},
    {"from": [-7, 96, 0], "to": [7, 160, 54]},
    {"from": [7, 90, 0], "to": [160, 160, 72]},
    {"from": [-150, -20, 0], "to": [-75, 110, 50], "turn": 14},
    {"from": [-78, 62, 0], "to": [-44, 100, 34], "turn": 30},
    {"from": [47.8, 29.8, 0], "to": [100, 48, 30]}
  ],
  "spray": [
    {"center": [0, 93, 20], "radii": [7, 5, 39], "droplet_mm": 2.0, "visibility": 2},
    {"center": [-5, 62, 5], "radii": [70, 38, 46], "droplet_mm": 0.6, "visibility": 90},
    {"center": [0, 84, 2], "radii": [26, 14, 16], "droplet_mm": 0.25, "visibility": 10},
    {"center": [-40, 15, 0], "radii": [45, 40, 16], "droplet_mm": 0.04, "visibility": 120}
  ]
}
