# Reviews

## 2027-01-08, after "Repair a pair with a color that the palette already has"

One bug, in the scenes' labels. I found no wrong score, verdict or queue, no panic, and no lost work beyond the gaps that NOTES.md names.

### What I tried
All of it was on the built program, in a terminal, at 80 by 24 unless the size mattered.
- 80 random sessions of 14 steps: names, digits, symbols, undo, saving and reopening, with locks, scenes and translucent colors. A separate model agreed on every refusal, verdict and question, and on the saved colors, uses, findings and scores.
- Odd text at `f`, pasted text, unusual names, scenes and visions with names that are much alike, and resizing down to 1 by 1.
- Files that are cut short, empty, doubled, piped in, linked or deleted while open. Two testers on one file, Ctrl-C, a hangup, and reopening the rescued file.
- Size: 20,000 pairs with 10 scenes each take about a second to open, decide or save, and 100 pairs with 200 scenes about two.

### Bug: a scene's label can read as another scene of the same pair
The ticket says "Let me tell which of a pair's scenes is meant", and README.md says that a long name is cut so that you can. In both cases below, the two labels differ as text, but they point a reader to the wrong scene, or to neither. The scores are right. Both start from examples/overlay.json, at 80 by 24.

**a. Rename night to `background1_night`, and snow to `background11_night`. Open HUD: Score.**
- Right: its 3.19 is over background11_night, so the label shouldn't read as background1_night.
- Seen: every swatch says `…1_night`, and so does the effects' row for HUD: Key hints. That's how background1_night ends too, and the pair scores 19.35 over that one. Its own label, on Map: Zones, is `…_night`.

**b. Rename night to `level-desert-day`, snow to `level-desert-daybreak` and forest to `level-forest-day`. Open HUD: Score.**
- Right: its 3.19 is over level-desert-daybreak. NOTES.md says that cut names "show the parts where they differ", which here is "break".
- Seen: each 3.19 has `des…day…` under it, which shows only what the two desert scenes share. Add level-forest-day to the `over` of Map: Zones, and that pair shows `des…day…` under 14.28 (daybreak) and `…des…day` under 0.93 (day). They differ only in where an ellipsis stands.

### For the owner to decide
Each of these follows NOTES.md, but could hurt a tester.
1. **A name can drop a scene from a pair, while the preview shows that scene as fixed.** In overlay.json, on Map: Tracks, under "Change shared", try `night` as the back color. It's safe, and a row reads "✓ fixed HUD: Score 3.19→19.35 Typical snow". But the 19.35 is over night, and snow is still #f0f0f0. Enter applies it at once, and the saved HUD: Score has only night and forest in `over`. The record says "Fixed HUD: Score", and neither it nor the preview says that a scene went. Should the preview name the new scene, or ask first?
2. **A safe repair can make text invisible without a question.** In skirmish.json, on HUD: Key hints, under "Split for screen", try `panel` as the front color. That's panel on panel, 2.76→1.00, and it's "✓ safe" since both pairs already fail. The preview shows the harm, but Enter applies it at once, and the record doesn't mention it.
3. **Visions can get the same label.** Add "Deuteranomaly 40% severity" to overlay.json, and the same with 50% and 60%. All three tiles read "Deuteranomal…0% severity". Only scenes' labels are kept apart.
4. **A name can't take a locked color's last use** (an open question in NOTES.md), and the refusal doesn't mention the lock. In skirmish.json, move Shop: Prices off brand-gold, and press `f` on Title: Logo under "Split for pair". It says "That would leave the color with no use, so it can't be split here.", though the ticket says that a last use isn't in itself a reason to refuse.
5. **Ctrl-C loses unsaved work if the working folder can't be written,** even where the palette's own folder can. I saw it with a working folder that had been deleted. A message says so.
6. **A save leaves the file's other hard links with the old palette,** and says nothing of it.

## 2027-01-08, a second look, where the review above didn't

One bug: a signal can lose unsaved work, though only with a large palette. I found no wrong suggestion, score or verdict, and no panic. I didn't try the findings above again.

### What I tried
All of it was on the built program, in a terminal.
- **Suggestions and what the screen says of them,** on 276 random palettes with locks, `srgb` visions, opacities from 00 to fe, a color on both sides of a pair, and a pair's own color as its scene. A separate model agreed on all 1,333 suggestions: that each fixes its pair, and its verdict, Δ, order, screens helped and harmed, and swatches' scores. It also agreed on 103 least opacities and 742 rows of effects.
- **Files:** a byte-order mark, CRLF, UTF-16, Latin-1, repeated and misspelled fields, odd numbers, colors and matrices, and an empty palette. Each was read rightly or refused with a reason. Odd file names work, redirected input or output is refused, and a save keeps the file's mode.
- **Stopping:** Ctrl-Z followed by `fg`, `bg`, `kill`, leaving the shell or closing the terminal. SIGQUIT, a signal while the terminal takes no output, and 40 hangups around a save. The work was saved or rescued each time.
- **Size:** up to 30 visions, 400 scenes with long names, and 800 decisions in one run.

### Bug: closing the terminal or SIGTERM during a slow step loses all unsaved work
**Input.** This makes a 17 KB file from the translucent example, with 30 visions, and with Map: Zones checked over every gray:

```python
import json
d = json.load(open("examples/overlay.json"))
d["visions"] = [{**v, "name": f"{v['name']} {k}"} for v in d["visions"] for k in range(10)]
d["colors"] += [{"name": f"g{i}", "value": "#" + f"{i:02x}" * 3} for i in range(256)]
zones = d["pairs"][3]
zones["over"] = [f"g{i}" for i in range(256)]
d["pairs"] += [{**zones, "name": "Edges", "over": ["night"]}, {**zones, "screen": "Lobby", "over": ["night"]}]
json.dump(d, open("tmp/game.json", "w"))
```

Open it, press `r`, type `star` and press Enter. The header says "unsaved". Press `a` and open Map: Zones again, which leaves the screen frozen for about 9 seconds. Within the first second, close the terminal or send SIGTERM.

- **Right:** the symbol is in a new tooclose-unsaved-1.json. NOTES.md says so of a hangup and of SIGTERM, and README.md adds "even if the program is busy". A frozen screen is just when a tester would close the window.
- **Seen:** about 5 seconds after the signal, the program ends with no such file, and game.json has no symbol. After SIGTERM it prints "stopped: the grace period after a signal ran out", and nothing says that work was lost.
- **How far it goes:** it also happened with 200 grays (a 7-second step), and on requesting a second symbol among 20,000 pairs with 10 scenes and 30 visions. The work was rescued with 100 grays (4 seconds), after Ctrl-C in the 9-second step, and when the signal came after the step. A faster machine may need a larger file.

### For the owner to decide
1. **When a lock keeps the prompt shut, the name that I type runs as commands.** NOTES.md says that it doesn't open. In skirmish.json, request a symbol for the first pair. Then on Shop: Prices, under "Change shared", press `f`, and type `muted` and Enter. The `u` undoes the symbol, which can't be redone, and Enter changes team-red to #fd799e everywhere. By then "That color is locked." and "Undone." are both gone from the screen. Should the prompt open, and refuse there?
2. **Two pairs can read the same in the effects' rows.** In overlay.json, rename snow to `level-snowfield`, HUD: Key hints to Inventory: Item name, and Chat: Messages to Inventory: Item count. At 80 by 24, on HUD: Score, try #00000033 as the shared back color. One "Inventory: Item…" is worse and the other "Inventory: Item…" passes. The repair is safe, so no question names the harmed pair in full.
3. **Memory grows with every decision.** With 5,000 pairs of three scenes, it went from 18 MB to 1.3 GB over 800 requests for a symbol. Should undo have a limit?
