{
  "colors": [
    {"name": "panel", "value": "#1b2233", "locked": true},
    {"name": "brand-gold", "value": "#e8b030", "locked": true},
    {"name": "parchment", "value": "#f1e6cc"},
    {"name": "terrain", "value": "#22301f"},
    {"name": "snow", "value": "#f4f6fa"},
    {"name": "muted", "value": "#5f6678"},
    {"name": "team-red", "value": "#e5534b"},
    {"name": "team-green", "value": "#57a33e"},
    {"name": "team-blue", "value": "#4d94f0"},
    {"name": "epic", "value": "#a878ec"}
  ],
  "visions": [
    {"name": "Protanopia", "matrix": [[0.152286, 1.052583, -0.204868], [0.114503, 0.786281, 0.099216], [-0.003882, -0.048116, 1.051998]]},
    {"name": "Deuteranopia", "matrix": [[0.367322, 0.860646, -0.227968], [0.280085, 0.672501, 0.047413], [-0.01182, 0.04294, 0.968881]]},
    {"name": "Tritanopia", "matrix": [[1.255528, -0.076749, -0.178779], [-0.078411, 0.930809, 0.147602], [0.004733, 0.691367, 0.3039]]}
  ],
  "pairs": [
    {"screen": "HUD", "name": "Score", "front": "snow", "back": "panel", "contrast": 7},
    {"screen": "HUD", "name": "Low health", "front": "team-red", "back": "panel", "contrast": 4.5},
    {"screen": "HUD", "name": "Key hints", "front": "muted", "back": "panel", "contrast": 4.5},
    {"screen": "HUD", "name": "Empty slots", "front": "muted", "back": "panel", "contrast": 3, "sample": "markers"},
    {"screen": "Map", "name": "Red and green teams", "front": "team-red", "back": "team-green", "distance": 12},
    {"screen": "Map", "name": "Red and blue teams", "front": "team-red", "back": "team-blue", "distance": 12},
    {"screen": "Map", "name": "Green and blue teams", "front": "team-green", "back": "team-blue", "distance": 12},
    {"screen": "Map", "name": "Green on terrain", "front": "team-green", "back": "terrain", "contrast": 3, "sample": "markers"},
    {"screen": "Map", "name": "Blue on terrain", "front": "team-blue", "back": "terrain", "contrast": 3, "sample": "markers"},
    {"screen": "Shop", "name": "Item details", "front": "muted", "back": "parchment", "contrast": 4.5},
    {"screen": "Shop", "name": "Prices", "front": "brand-gold", "back": "parchment", "contrast": 3},
    {"screen": "Loot", "name": "Rare and epic gems", "front": "epic", "back": "team-blue", "distance": 10},
    {"screen": "Loot", "name": "Epic item names", "front": "epic", "back": "panel", "contrast": 4.5},
    {"screen": "Chat", "name": "Green players", "front": "team-green", "back": "panel", "contrast": 4.5},
    {"screen": "Chat", "name": "Blue players", "front": "team-blue", "back": "panel", "contrast": 4.5},
    {"screen": "Title", "name": "Logo", "front": "brand-gold", "back": "panel", "contrast": 4.5}
  ]
}
