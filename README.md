# Colors Too Close to Call

A full-screen review queue for a game's color pairs. It shows the worst pair as each kind of vision sees it, suggests nearby colors that fix it, and shows which other screens each one would help or harm. You change the shared color, split off a new one, use one that the palette already has or request a symbol, and then save.

    stet build
    cp examples/skirmish.json tmp/game.json
    tmp/main tmp/game.json

It's laid out for 80 by 24 or larger. For a translucent HUD, try examples/overlay.json.

| Key | What it does |
|-|-|
| ↑ ↓ | Choose a replacement color. Δ is how different it looks from the old one. |
| ← → | Choose where it goes: the shared color, a new color for this screen, or a new one for this pair. |
| Enter | Apply it. It waits for `y` if it isn't safe, takes uses from a locked color, lowers a failing score of the open pair or replaces a scene by name. One question gives every reason. |
| f, b | Preview a front or a back color: the name of one in the palette, or digits of your own. Six digits are opaque. |
| r | Request a symbol instead. |
| Tab | Move to the list of effects to scroll it, or back. |
| n, p | Go to the next or the previous pair in the queue. |
| v | Show more visions, if they don't all fit. |
| a | List all pairs, and open any of them. |
| u, s, q, ? | Undo, save, quit, help. |

While a pair is open, `f`, `b` and `r` always open their prompt. If it can accept nothing, as for a locked color or a pair that needs no symbol, it says why, and Escape closes it.

The search for repairs is a quick one, so "0 safe" means that none was found, and not that there is none. You can still try a color of your own.

## Using a color that the palette has

At `f` or `b`, type a color's exact name, such as `snow`. The uses in the chosen scope go to that color, even if it's locked, and no color is added or changed. A name comes before digits, so if a color is called `facade`, write `#facade` for the digits.

A name may take a color's last use, which is how to retire a near-duplicate. The unused color stays in the palette. A locked color keeps its last use, though, and gives up any other only after your `y`.

If the color is also a scene, the name replaces it there, and those pairs are no longer checked over it. Their rows say so, as in "snow→night", the repair waits for your `y`, and its record names the scenes and the pairs. If a pair had both colors as scenes, it's left with the one that you named.

## The file

```json
{
  "colors": [
    {"name": "panel", "value": "#1b2233", "locked": true},
    {"name": "red", "value": "#e5534b"},
    {"name": "green", "value": "#57a33e"}
  ],
  "visions": [
    {"name": "Deuteranopia", "matrix": [[0.367, 0.861, -0.228], [0.28, 0.673, 0.047], [-0.012, 0.043, 0.969]]}
  ],
  "pairs": [
    {"screen": "HUD", "name": "Low health", "front": "red", "back": "panel", "contrast": 4.5},
    {"screen": "Map", "name": "Teams", "front": "red", "back": "green", "distance": 12}
  ]
}
```

- **A pair has one target,** with at most two decimals. `contrast` is WCAG 2's ratio, from 1 to 21. `distance` is measured in Oklab, where black to white is about 100. It counts hue too, so it suits rival markers. `"sample": "text"` or `"markers"` chooses how the swatches look.
- **A vision is a matrix** whose rows give red, green and blue. It multiplies linear light, or with `"space": "srgb"` the stored values. The untransformed colors are always checked too, as "Typical". The example's matrices are from Machado, Oliveira and Fernandes (2009).
- **Saving rewrites this file.** It adds `repairs`, a record of what you changed, and `findings`, each pair that still fails with its scores and any symbol requested. Open it again to carry on.
- **A symbol is saved on its pair,** with the scores that you accepted: `"symbol": {"note": "star", "metric": "contrast", "excuses": ["Typical"], "scores": {"Typical": 2.68}}`. If a repair or an edit by hand takes one lower, or you change the pair from `contrast` to `distance` or back, it's in the queue again.

## Translucent colors

A color may be `#rrggbbaa`, where `aa` is its opacity. One that ends in `ff` is opaque, and is saved with six digits. A pair lists the scenes that may be behind it, which are opaque colors of the palette:

```json
{"screen": "HUD", "name": "Score", "front": "text", "back": "panel", "over": ["night", "snow"], "contrast": 4.5}
```

- **The blend.** In a `contrast` pair, the back lies on the scene, and the front lies on that result. In a `distance` pair they stand side by side, each on the scene. Each laying gives, for each stored channel, (aa × top + (255 − aa) × under) / 255, rounded to the nearest whole value. A vision transforms the finished blends. So a panel of #00000066 looks #0a0e13 over a night of #101820, and #909090 over snow of #f0f0f0, and white text on it scores 19.35 and 3.19.
- **A pair needs scenes** only if a translucent color would lie directly on one. A file that lacks them is refused, and so is a typed color that would leave a pair without them, or make a scene translucent.
- **A pair is checked under each vision over each scene,** and ranked by its lowest score. Each swatch shows the scene that scores lowest, with its name. A name that has to be cut begins with its place in the pair's `over`, as in "3:bac…ht". That number is what tells cut names apart, since the rest may read the same. Its findings and its symbol have `"scene_scores": {"Typical": {"snow": 3.19}}` in place of `scores`.
- **Being a scene is a use of a color.** A change of the shared color reaches it, and so does a split for its screen, but a split for a pair doesn't.
- **Suggestions keep a color's opacity,** except for one: the same color at the least higher opacity that fixes the pair. For that panel it's #00000082.

## What's proved

These hold for any palette, and for every action that finishes. They're about the review that the program holds in memory. Reading the file, turning what you type into a repair, the arithmetic of blends and scores, drawing the screen and the saved file's contents are only tested.

**Repairs and locks**
- A repair gives its value to every use of the color, to its uses on that screen, or to that one use, as you chose, and scenes count as uses. It changes no other use's value, no target and no vision.
- Choosing a color by name adds no color, removes none, and changes no color's name, value or lock. The uses in its scope become that color's, and no others move.
- A repair is refused exactly when it would:
  - change a locked color, or take its last use
  - split off a color's last use, or give the new color a name that's taken
  - name the color that the side already has
  - make a scene translucent, or leave a pair without scenes that it needs.
- A color that's locked when a review begins keeps its name, value, opacity and lock through any repairs, symbols and undos. Its uses can be split off or moved by name, but no series of repairs takes the last.
- A repair that replaces a locked color, by a split or by name, waits for `y`. No other repair, and no symbol, takes a use from a locked color.

**Previews**
- A preview calls a repair safe exactly when it makes no pair fail under a vision and over a scene where that pair passed, even a pair that uses the color only as a scene. If the repair replaces a scene, the pair is then checked over the new one, and no longer over the old.
- A safe repair adds a pair to the queue only by taking it below a score that you accepted with a symbol.
- A preview lists every pair whose colors or scenes would change in value. Each has its true outcome and colors, and its true scores under one vision and over one scene. If a name replaces that scene, the new score is over the named color. "Better" stands beside a failing score that rose, and "worse" beside one that fell.
- It says exactly which pairs with a symbol would return to the queue. Any other pair that would join the queue is listed as breaking.
- Where both are allowed, a name previews with the same verdict as that color's digits in the same scope, and gives every pair the same scores.
- It lists exactly the pairs where a name would replace a scene.
- The previews on offer are always of the current palette.
- Applying makes the very repair that's selected, and the name that you give a split changes no pair's colors. An unsafe one waits for `y`. Apart from an undo, nothing else makes a passing pair fail.
- Apart from an undo, nothing lowers a failing score of the open pair, or gives a scene's place to another color of the palette, without your `y`. A repair with none of the four reasons for a question is accepted without one.

**The queue**
- A pair is scored under every vision over every one of its scenes. One without scenes would score the same over any.
- A pair is in the queue exactly when it fails under some vision and over some scene, and no symbol excuses that failure. The queue runs from the worst pair to the least bad, with ties in the file's order.
- A pair that a repair breaks is in the queue afterward, even if it had a symbol.
- A symbol excuses a failure only while it scores no lower than you accepted. A repair ends an excuse just when it fixes that failure or takes it below that score. It changes no accepted score.

**Symbols, undo and saving**
- While a pair is open, asking to try a color or to request a symbol always opens that prompt. A request for a pair that passes changes nothing.
- Requesting a symbol excuses the open pair under the visions and over the scenes where it fails now, at their present scores, and changes no color, target, vision or other pair.
- Undo takes back one decision, and restores the palette, the symbols, the record of repairs and the queue exactly.
- Only a save replaces a file, and a save counts only once its write has succeeded.

## What's checked as it runs

Each time a palette is made, it's checked to have a vision, every color that its pairs use, only opaque scenes, and scenes for each pair that needs them.

## What's only tested

- The blends and the scores, in both metrics and both spaces, against published values and separate arithmetic, and that they're the same on terminals with fewer colors.
- The order of a preview's rows, which vision and scene each one names, the summary of screens helped and harmed, and Δ.
- That each suggestion fixes its pair, that a higher opacity is the least that does, and their order. The search samples a few thousand colors, so it can miss a nearer fix, or a safe one.
- That the screen shows the selected preview, shows each swatch over its lowest scene, labels each score with the scene that it's over, and gives every reason in a question, and that each key starts the action listed above.
- That nothing typed at a prompt runs as a command, and that a prompt says why at once just when it can accept nothing.
- Which color typed text means, and that `f` and `b` preview that color on that side, unless the repair is refused.
- The words in the record of repairs.
- That a scene's name is whole, or else begins with its place.
- That what's saved reads back the same, with the right findings and accepted scores. Two scenes that a name has made one are saved once, and excuse no more than before.
- That an older file's symbols accept the scores that it opens with, that a new kind of target ends a symbol's excuses, and that damaged files are handled.
- That a failed save leaves the file as it was, whichever disk call fails, and that two testers can't overwrite each other unasked. A crash during a save leaves the old file or the new one, whole. So does a disk that fails again while the old file is being put back, and then the screen says so.
- That quitting asks about unsaved work, that "save and quit" quits just when its save succeeds, and that Ctrl-C or a signal puts unsaved work in a new file, even if the program is in a slow step or is stopped twice. slow/rescue.py tries that on larger palettes. It takes minutes, so `stet test` leaves it out.
- Size: with 5,000 pairs, a decision takes about a tenth of a second, or a quarter if each has three scenes.
