# Colors Too Close to Call

A full-screen review queue for a game's color pairs. It shows the worst pair as each kind of vision sees it, suggests nearby colors that fix it, and shows which other screens each one would help or harm. You change the shared color, split off a new one or request a symbol, and then save.

    stet build
    cp examples/skirmish.json tmp/game.json
    tmp/main tmp/game.json

It's laid out for 80 by 24 or larger.

| Key | What it does |
|-|-|
| ↑ ↓ | Choose a replacement color. Δ is how far it is from the old one. |
| ← → | Choose where it goes: the shared color, a new color for this screen, or a new one for this pair. |
| Enter | Apply it. One that isn't safe lists what it breaks, and waits for `y`. |
| f, b | Preview a front or a back color of your own. |
| r | Request a symbol instead. |
| Tab | Move to the list of effects to scroll it, or back. |
| n, p | Go to the next or the previous pair in the queue. |
| v | Show more visions, if they don't all fit. |
| a | List all pairs, and open any of them. |
| u, s, q, ? | Undo, save, quit, help. |

## The file

```json
{
  "colors": [
    {"name": "panel", "value": "#1b2233", "locked": true},
    {"name": "red", "value": "#e5534b"},
    {"name": "green", "value": "#57a33e"}
  ],
  "visions": [
    {"name": "Deuteranopia", "matrix": [[0.367, 0.861, -0.228], [0.28, 0.673, 0.047], [-0.012, 0.043, 0.969]]}
  ],
  "pairs": [
    {"screen": "HUD", "name": "Low health", "front": "red", "back": "panel", "contrast": 4.5},
    {"screen": "Map", "name": "Teams", "front": "red", "back": "green", "distance": 12}
  ]
}
```

- **A pair has one target,** with at most two decimals. `contrast` is WCAG 2's ratio, from 1 to 21. `distance` is measured in Oklab, where black to white is about 100. It counts hue too, so it suits rival markers. `"sample": "text"` or `"markers"` chooses how the swatches look.
- **A vision is a matrix** whose rows give red, green and blue. It multiplies linear light, or with `"space": "srgb"` the stored values. The untransformed colors are always checked too, as "Typical". The example's matrices are from Machado, Oliveira and Fernandes (2009).
- **Saving rewrites this file.** It adds `repairs`, a record of what you changed, and `findings`, each pair that still fails with its scores and any symbol requested. Open it again to carry on.

## What's proved

These hold for any palette. They take as given whether two colors meet a target, since that arithmetic is only tested.

- A repair's preview calls it safe exactly when it makes no pair fail under a vision where that pair passed. A safe repair adds nothing to the queue.
- A color that's locked when a review begins keeps its name, value and lock through any repairs, symbols and undos.
- A pair that a repair breaks is in the queue afterward, even if it had a symbol.
- A pair is in the queue exactly when it has a failure that no symbol excuses.
- A repair gives its value to the uses in its scope, and changes no other use's value, no target and no vision. Which uses a scope covers is only tested.

## What's only tested

- The scores, against published values and separate arithmetic, and that they're the same on terminals with fewer colors.
- The queue's order, the helps and harms that are listed, and that each suggestion fixes its pair. The search samples a few thousand colors, so it can miss a nearer fix, or a safe one.
- The screen and its keys, including that they show and apply the selected preview.
- Loading and saving, including damaged files, a failing disk and two testers who save at once.
- Size: with 5,000 pairs, a decision takes about a third of a second.
