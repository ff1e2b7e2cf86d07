# Reviews

## 2027-01-08, after "Repair a pair with a color that the palette already has"

One bug, in the scenes' labels. I found no wrong score, verdict or queue, no panic, and no lost work beyond the gaps that NOTES.md names.

### What I tried
All of it was on the built program, in a terminal, at 80 by 24 unless the size mattered.
- 80 random sessions of 14 steps: names, digits, symbols, undo, saving and reopening, with locks, scenes and translucent colors. A separate model agreed on every refusal, verdict and question, and on the saved colors, uses, findings and scores.
- Odd text at `f`, pasted text, unusual names, scenes and visions with names that are much alike, and resizing down to 1 by 1.
- Files that are cut short, empty, doubled, piped in, linked or deleted while open. Two testers on one file, Ctrl-C, a hangup, and reopening the rescued file.
- Size: 20,000 pairs with 10 scenes each take about a second to open, decide or save, and 100 pairs with 200 scenes about two.

### Bug: a scene's label can read as another scene of the same pair
The ticket says "Let me tell which of a pair's scenes is meant", and README.md says that a long name is cut so that you can. In both cases below, the two labels differ as text, but they point a reader to the wrong scene, or to neither. The scores are right. Both start from examples/overlay.json, at 80 by 24.

**a. Rename night to `background1_night`, and snow to `background11_night`. Open HUD: Score.**
- Right: its 3.19 is over background11_night, so the label shouldn't read as background1_night.
- Seen: every swatch says `…1_night`, and so does the effects' row for HUD: Key hints. That's how background1_night ends too, and the pair scores 19.35 over that one. Its own label, on Map: Zones, is `…_night`.

**b. Rename night to `level-desert-day`, snow to `level-desert-daybreak` and forest to `level-forest-day`. Open HUD: Score.**
- Right: its 3.19 is over level-desert-daybreak. NOTES.md says that cut names "show the parts where they differ", which here is "break".
- Seen: each 3.19 has `des…day…` under it, which shows only what the two desert scenes share. Add level-forest-day to the `over` of Map: Zones, and that pair shows `des…day…` under 14.28 (daybreak) and `…des…day` under 0.93 (day). They differ only in where an ellipsis stands.

### For the owner to decide
Each of these follows NOTES.md, but could hurt a tester.
1. **A name can drop a scene from a pair, while the preview shows that scene as fixed.** In overlay.json, on Map: Tracks, under "Change shared", try `night` as the back color. It's safe, and a row reads "✓ fixed HUD: Score 3.19→19.35 Typical snow". But the 19.35 is over night, and snow is still #f0f0f0. Enter applies it at once, and the saved HUD: Score has only night and forest in `over`. The record says "Fixed HUD: Score", and neither it nor the preview says that a scene went. Should the preview name the new scene, or ask first?
2. **A safe repair can make text invisible without a question.** In skirmish.json, on HUD: Key hints, under "Split for screen", try `panel` as the front color. That's panel on panel, 2.76→1.00, and it's "✓ safe" since both pairs already fail. The preview shows the harm, but Enter applies it at once, and the record doesn't mention it.
3. **Visions can get the same label.** Add "Deuteranomaly 40% severity" to overlay.json, and the same with 50% and 60%. All three tiles read "Deuteranomal…0% severity". Only scenes' labels are kept apart.
4. **A name can't take a locked color's last use** (an open question in NOTES.md), and the refusal doesn't mention the lock. In skirmish.json, move Shop: Prices off brand-gold, and press `f` on Title: Logo under "Split for pair". It says "That would leave the color with no use, so it can't be split here.", though the ticket says that a last use isn't in itself a reason to refuse.
5. **Ctrl-C loses unsaved work if the working folder can't be written,** even where the palette's own folder can. I saw it with a working folder that had been deleted. A message says so.
6. **A save leaves the file's other hard links with the old palette,** and says nothing of it.
