# Colors Too Close to Call

This is a terminal program for a game's accessibility testers. You give it the game's palette and the pairs where its colors meet, such as text on a panel or rival teams' markers. It finds the pairs that are too hard to tell apart under some kind of vision, and shows them to you, the worst first. For each one it suggests nearby colors that fix it, and shows which other screens they would help or harm. You repair the pair or request a symbol for it, and then save the palette with your findings.

## A first review

Build the program, and open a copy of an example, since saving rewrites the file. The terminal should be 80 by 24 or larger.

    stet build
    cp examples/skirmish.json tmp/game.json
    tmp/main tmp/game.json

The worst pair comes up. On your terminal, the swatches are in color.

```text
 Colors Too Close to Call             8 to review · 0 with a symbol · 8 passing
╭ Map: Red and green teams · 1 of 8 ───────────────────────────────────────────╮
│ team-red #e5534b on team-green #57a33e                      distance ≥ 12.00 │
│      Typical           Protanopia        Deuteranopia         Tritanopia     │
│   ▄▄▄▄     ▄▄▄▄      ▄▄▄▄     ▄▄▄▄       ▄▄▄▄     ▄▄▄▄      ▄▄▄▄     ▄▄▄▄    │
│   ████  →  ████      ████  →  ████       ████  →  ████      ████  →  ████    │
│   ▀▀▀▀     ▀▀▀▀      ▀▀▀▀     ▀▀▀▀       ▀▀▀▀     ▀▀▀▀      ▀▀▀▀     ▀▀▀▀    │
│ ✓ 28.16  ✓ 31.04   ✓ 13.70   ✓ 13.49    ✗ 0.44  ✓ 12.20   ✓ 30.96   ✓ 26.85  │
╰──────────────────────────────────────────────────────────────────────────────╯
╭ Repairs · ↑↓ color · ←→ where ───────────────────────────────────────────────╮
│ [Change shared: 5 safe]  Split for screen: 6 safe   Split for pair: 6 safe   │
│ ✓ safe   team-red      →   #fd799e Δ12.35  helps HUD                       ┃ │
│ ✓ safe   team-green    →   #8bc72f Δ12.36  helps Map                       ┃ │
│ ✓ safe   team-green    →   #a0bf00 Δ12.45  helps Map                         │
│ ✓ safe   team-red      →   #d691a2 Δ14.32  helps HUD                         │
╰──────────────────────────────────────────────────────────────────────────────╯
╭ Effect on 2 other uses of the front color, team-red ─────────────────────────╮
│ ✓ fixed  HUD: Low health             Aa → Aa   3.18→5.16  ≥4.5 Protanopia    │
│ ✓ passes Map: Red and blue teams     ▐▌ → ▐▌  24.67→12.78 ≥12  Protanopia    │
│                                                                              │
│                                                                              │
╰──────────────────────────────────────────────────────────────────────────────╯

enter apply  r symbol  n next  a all  u undo  s save  ? help  q quit
```

1. **Read the pair.** The top panel shows it as each kind of vision sees it, before and after the selected repair. The two teams have to be 12 apart, and under Deuteranopia they're only 0.44.
2. **Look at the repair.** The selected one changes team-red to #fd799e, which raises that score to 12.20. Δ is how different the new color looks from the old. The bottom panel shows the other pairs that use team-red. The repair is *safe*, which means that it makes no pair fail where it passed.
3. **Press Enter** to apply it. The screen says "Changed team-red from #e5534b to #fd799e.", the header says "unsaved · 6 to review", and the next pair comes up, Loot: Rare and epic gems.
4. **Press `s`** to save. The screen says "Saved the palette and the findings."
5. **Press `q`** to quit.

Now tmp/game.json has the new color, a record of the repair, and a finding for each of the six pairs that still fail. Open it again to carry on. These are three of its lines:

```text
{"name":"team-red","value":"#fd799e","locked":false},
"Changed team-red from #e5534b to #fd799e. Fixed Map: Red and green teams; HUD: Low health."
{"pair":"Shop: Item details","status":"needs_review","metric":"contrast","target":4.50,"scores":{"Protanopia":4.46}}
```

## The keys

| Key | What it does |
|-|-|
| ↑ ↓ | Choose a replacement color. |
| ← → | Choose its scope: change the shared color, or split off a new one for this screen or for this pair. |
| Enter | Apply the selected repair. |
| f, b | Try a front or a back color of your own. |
| r | Request a symbol instead of a repair. |
| Tab | Move to the list of effects to scroll it, or back. |
| n, p | Go to the next or the previous pair in the queue. |
| v | Show more visions, if they don't all fit. |
| a | List all pairs, and open any of them. |
| u | Undo the last repair or request. |
| s, q, ? | Save, quit, or show the help. |

Escape closes a prompt, a question, the list or the help. Until then, the keys above don't reach the pair behind it.

## Making decisions

**Choose how far a repair goes.** Changing the shared color changes every use of it. If that would harm another screen, split off a new color instead, and give it a name. A split can't take a color's last use. A locked color never changes and always keeps its last use, but its other uses can be split off or moved to another color.

**Try a color of your own.** At `f` or `b`, type digits such as `#999999`, or the exact name of a color in the palette, such as `snow`. It's previewed like a suggestion, and stays on offer until a pair is opened again. A name moves the uses in the chosen scope to that color, even if it's locked, and adds or changes no color. It may take an unlocked color's last use, which is how to retire a near-duplicate, and the unused color stays in the palette. If a color is called `facade`, that text means the name, so write `#facade` for the digits.

**Request a symbol** where color alone won't do. Press `r` and say what it should be, starting from the note of any earlier request. The pair leaves the queue, and comes back if it later scores lower than you accepted, or fails somewhere new.

If the prompt at `f`, `b` or `r` can accept nothing, as for a locked color or a pair that needs no symbol, it opens anyway and says why at once.

**Some repairs wait for your `y`.** There are four reasons, and one question gives all that apply:
- The repair isn't safe.
- It lowers a score of the open pair that already fails.
- It takes uses from a locked color.
- It replaces a scene by name, as "Translucent colors" explains below.

**Your work is kept.** Quitting asks about unsaved work, and a save asks before it replaces a file that something else has changed. After Ctrl-C, or if the terminal closes, unsaved work goes to a new file in the working folder, such as tooclose-unsaved-1.json.

## Your own palette

A palette is a JSON file of colors, visions and pairs.

```json
{
  "colors": [
    {"name": "panel", "value": "#1b2233", "locked": true},
    {"name": "red", "value": "#e5534b"},
    {"name": "green", "value": "#57a33e"}
  ],
  "visions": [
    {"name": "Deuteranopia", "matrix": [[0.367, 0.861, -0.228], [0.28, 0.673, 0.047], [-0.012, 0.043, 0.969]]}
  ],
  "pairs": [
    {"screen": "HUD", "name": "Low health", "front": "red", "back": "panel", "contrast": 4.5},
    {"screen": "Map", "name": "Teams", "front": "red", "back": "green", "distance": 12}
  ]
}
```

- **A pair has one target,** with at most two decimals. `contrast` is WCAG 2's ratio, from 1 to 21. `distance` is measured in Oklab, where black to white is about 100. It counts hue too, so it suits rival markers. `"sample": "text"` or `"markers"` chooses how the swatches look.
- **A vision is a matrix** whose rows give red, green and blue. It multiplies linear light, or with `"space": "srgb"` the stored values. The untransformed colors are always checked too, as "Typical". The examples' matrices are from Machado, Oliveira and Fernandes (2009).
- **Saving adds two lists.** `repairs` is a record of what you changed, and `findings` has each pair that still fails, with its scores and any symbol requested.
- **A symbol is saved on its pair,** with the scores that you accepted: `"symbol": {"note": "star", "metric": "contrast", "excuses": ["Typical"], "scores": {"Typical": 2.68}}`. If a repair or an edit by hand takes one lower, or you change the pair from `contrast` to `distance` or back, it's in the queue again.

## Translucent colors

A color may be `#rrggbbaa`, where `aa` is its opacity. Six digits are opaque, and a color that ends in `ff` is saved with six. A pair then lists the *scenes* that may be behind it, which are opaque colors of the palette. examples/overlay.json is a translucent HUD to try.

```json
{"screen": "HUD", "name": "Score", "front": "text", "back": "panel", "over": ["night", "snow"], "contrast": 4.5}
```

- **A pair needs scenes** only if a translucent color would lie directly on one. A file that lacks them is refused, and so is a typed color or name that would leave a pair without them, or make a scene translucent.
- **A pair is checked under each vision over each scene,** and ranked by its lowest score. Each swatch shows the scene that scores lowest, with its name. A name that has to be cut begins with its place in the pair's `over`, as in "3:bac…ht". The pair's findings and its symbol have `"scene_scores": {"Typical": {"snow": 3.19}}` in place of `scores`.
- **Colors are blended as in most games.** In a `contrast` pair, the back lies on the scene, and the front lies on that result. In a `distance` pair they stand side by side, each on the scene. Each laying gives, for each stored channel, (aa × top + (255 − aa) × under) / 255, rounded to the nearest whole value. A vision transforms the finished blends. So a panel of #00000066 looks #0a0e13 over a night of #101820, and #909090 over snow of #f0f0f0, and white text on it scores 19.35 and 3.19.
- **Suggestions keep a color's opacity,** except for one: the same color at the least higher opacity that fixes the pair, if there is one. For that panel it's #00000082.
- **Being a scene is a use of a color.** A change of the shared color reaches it, and so does a split for its screen, but a split for a pair doesn't.
- **A name can replace a scene.** If you move a color's uses by name, the pairs that had it as a scene are checked over the named color instead. Their rows say so, as in "snow→night", and the record names the scenes and the pairs.

## Limits

- The search for repairs samples a few thousand colors, so it can miss a nearer fix, or a safe one. "0 safe" means that none was found, and you can still try a color of your own.
- Long names of visions can be cut so that they read alike, and so can pairs' titles in the effects' rows. A wider terminal shows more of them.
- Memory grows with each decision, since undo has no limit. With 5,000 pairs of three scenes, 800 decisions took 1.3 GB. To free it, save and start the program again.
- With 5,000 pairs, a decision takes about a tenth of a second, or a quarter if each has three scenes.

## What's proved

The compiler proves these for any palette, and for every action that finishes. They're about the review that the program holds in memory, and take each score as it's calculated.

- **A repair does just what you chose.** It recolors the uses in its scope, and no others. It changes no target or vision, and a repair by name changes none of the palette's colors. It's refused only for the reasons given above, or if it names the color that's there already, or a split's name is taken.
- **Locked colors never change,** and no series of repairs takes a locked color's last use.
- **"Safe" is right.** A preview calls a repair safe exactly when no pair would fail under a vision and over a scene where it passed. If a name replaces a scene, the pair is judged over the new one.
- **A preview tells the truth.** It's always of the current palette, and lists every pair whose colors would change, with its true outcome, and its true scores under one vision and over one scene. It also lists every pair that would join the queue or have a scene replaced. Where both are allowed, a name gets the same verdict and scores as that color's digits.
- **You get the repair that you selected,** whatever you name a split.
- **Your `y` can't be skipped.** Without it, only an undo can make a passing pair fail, lower a failing score of the open pair, take a use from a locked color or replace a scene by name. A repair that has none of the four reasons isn't asked about.
- **The queue misses nothing.** It has exactly the pairs with a failure that no symbol excuses, under any vision and over any scene, and the worst is first. A pair that a repair breaks is back in it, even if it had a symbol.
- **A symbol hides only what you accepted.** It excuses its pair's failures at the time of the request, and each only while it scores no lower.
- **Undo goes back exactly,** by one decision.
- **A prompt always opens** when you ask to try a color or request a symbol for the open pair.
- **Only a save replaces a file,** and a save counts only once its write has succeeded.

One more rule is checked each time a palette is made: it has a vision, every color that its pairs use, only opaque scenes, and scenes for each pair that needs them.

## What's only tested

- **The scores and the blends** are compared with published values and separate arithmetic, and on terminals with fewer colors.
- **The suggestions** are tested to fix their pair, and to come in the right order with the right Δ.
- **The screen and the keys** are tested by typing into the program, in fixed and in generated sessions. That covers the swatches, the rows and their order, the labels, the words of each question and refusal, which color your text means, and that nothing typed at a prompt runs as a command.
- **Reading and saving** are tested on old, damaged and generated files. What's saved reads back the same, with the right findings, symbols and record of repairs.
- **Failed saves** are simulated. A save that fails leaves the file as it was. A crash, or a second disk failure, leaves the old file or the new one, whole. Two testers can't overwrite each other unasked.
- **Quitting and the rescue of unsaved work** are tested with Ctrl-C and signals, even in the middle of a slow step.

`stet prove` checks the proofs, and `stet test --scripts` runs the tests. The scripts need Python 3 and Linux. slow/rescue.py tries the rescue on larger palettes, and takes minutes, so it's run by hand.
