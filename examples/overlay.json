{
  "colors": [
    {"name": "night", "value": "#101820", "locked": true},
    {"name": "forest", "value": "#3d5a36", "locked": true},
    {"name": "snow", "value": "#f0f0f0"},
    {"name": "panel", "value": "#00000066"},
    {"name": "text", "value": "#ffffff"},
    {"name": "hint", "value": "#ffffffb3"},
    {"name": "mud", "value": "#767676"},
    {"name": "zone-red", "value": "#e5534b80"},
    {"name": "zone-green", "value": "#57a33e80"}
  ],
  "visions": [
    {"name": "Protanopia", "matrix": [[0.152286, 1.052583, -0.204868], [0.114503, 0.786281, 0.099216], [-0.003882, -0.048116, 1.051998]]},
    {"name": "Deuteranopia", "matrix": [[0.367322, 0.860646, -0.227968], [0.280085, 0.672501, 0.047413], [-0.01182, 0.04294, 0.968881]]},
    {"name": "Tritanopia", "matrix": [[1.255528, -0.076749, -0.178779], [-0.078411, 0.930809, 0.147602], [0.004733, 0.691367, 0.3039]]}
  ],
  "pairs": [
    {"screen": "HUD", "name": "Score", "front": "text", "back": "panel", "over": ["night", "forest", "snow"], "contrast": 4.5},
    {"screen": "HUD", "name": "Key hints", "front": "hint", "back": "panel", "over": ["night", "forest", "snow"], "contrast": 3},
    {"screen": "Chat", "name": "Messages", "front": "text", "back": "panel", "over": ["night", "forest"], "contrast": 7},
    {"screen": "Map", "name": "Zones", "front": "zone-red", "back": "zone-green", "over": ["night", "snow"], "distance": 12},
    {"screen": "Map", "name": "Tracks", "front": "mud", "back": "snow", "contrast": 4.5},
    {"screen": "Pause", "name": "Key hints", "front": "hint", "back": "night", "contrast": 4.5}
  ]
}
