# Notes

## Rules that always hold
1. A repair that's called safe makes no pair fail under a vision and over a scene where it passed. That holds for a pair that already fails elsewhere, and for one that uses the color only as a scene.
2. A locked color never changes, even in opacity, and never loses its last use. Being a scene is a use.
3. A pair that a repair breaks is back in the queue, even if I'd asked for a symbol for it.
4. The queue has every failing pair that I haven't dealt with, the worst first. A pair is out of it only if, under every vision and over every one of its scenes, it passes or scores no lower than I accepted there, also after an undo, or saving and reopening.
5. Scores come from the exact colors in my file, whatever my terminal can show.
6. A repair does what its preview showed, and touches nothing else.
7. Without my `y`, no repair makes a passing pair fail, lowers a failing score of the open pair, takes a use from a locked color or replaces a pair's scene by name.
8. Choosing a color by name adds no color, removes none, and changes no color's name, value or lock. Where both are allowed, it previews with the same verdict and scores as that color's digits in the same scope.
9. While a pair is open and no dialog is in front of it, `f`, `b` and `r` open their prompt, and nothing that I type there runs as a command.
10. What I save is what I get back, and a save that fails leaves my file as it was. The exception is a second disk failure while the old file is being put back. Then the screen says that the file may be the old one or the new, and the work counts as unsaved until a save succeeds.
11. After a hangup or SIGTERM, every decision that I'd finished is in the rescue file, however slow the step that was under way.

## Other rules

### Scores and the queue
- Scores are shown rounded down, and a score that equals its target, to about 14 digits, passes. A transformed color is clipped to what a screen can show, but isn't rounded before it's measured.
- The worst pair is the one whose lowest score, under any vision and over any scene, is the smallest share of the way from two equal colors to its target. Ties keep the file's order. The worst pair comes up after each decision, and at `n` or `p` from a pair that isn't in the queue.

### Suggestions
- Each side of a pair gets up to three suggestions in each scope that keep its opacity, none with a Δ more than 15 above the nearest of them. The one with a higher opacity is offered however far off it is. No repair is offered for a scene.
- The search looks for fixes that break nothing, but not for ones that also lower no failing score.
- The safe suggestions are listed first. Among those, and again among the unsafe, splits off a locked color come last. Within each group the harmless come first, and then the smallest.
- A pair opens on the widest scope that has a safe repair of an unlocked color. Failing that, it's the widest with a safe repair, and then the widest with any.
- Δ is the greatest distance, under Typical, between how the old and the new color look in the open pair, over its scenes.

### Previews
- A repair harms a pair if it breaks it, or lowers a score that fails. It helps if it fixes it, or raises a failing score and lowers none. So a safe repair can harm a pair that already fails, and return it to the queue if it has a symbol.
- An offer's row says "locked" if it takes uses from a locked color. It lists the open pair's screen as harmed, ahead of any other, if it harms that pair. It lists a screen as helped only for its other pairs.
- The title of the effects says which side the selected repair replaces. Above their rows, a preview counts and names the pairs that rely on a symbol and would return to the queue, the open pair among them. Their rows are marked ◆.
- An effect's row shows one vision and scene: the lowest-scoring afterward of those that break or worsen, or for "better", of those that failed and rose. It's the one that was worst if the pair is fixed, and otherwise the one that's worst afterward. A tie goes to the first vision, and then the first scene.
- Each swatch, before or after, has its own lowest scene under its vision, the first on a tie. The chips in a list show the blends over the scene where their pair scores lowest now.

### Names on the screen
- A color's name that doesn't fit beside its value loses its start. A vision's or a scene's name that doesn't fit, in an effect's row or by its swatches, loses its middle.
- In a preview, a scene that digits change or split keeps its present name. If a name replaces the scene, the swatch after the repair has the new name.
- A cut scene's number counts from 1, and a name that fits has none. A cut name that replaces a scene has its present place in that pair's `over`, or if it isn't there yet, the place of the scene that it replaces. Then both sides of the arrow have one number, and the question gives the names in full.

### Prompts and questions
- Typed text is trimmed, and is a color's name only if it's exactly that. Text that's neither a name nor digits is refused, and so is a repair that isn't allowed, and I can type again. If a color can't be blended, the first such pair in the file is named. At a last use, digits are refused once they're typed.
- A prompt that could accept nothing refuses Enter. That's so where a lock rules out any repair, at a last use that no other color could take, and for a symbol on a pair that passes.
- The question before a repair names the locked color, the pairs that would break, and both scenes with their pairs, even if no score changes. If the repair harms the open pair but breaks nothing there, it gives the lowered failing score that ends up lowest, before and after, with its vision and any scene.
- A split is asked for its name after any question. The new color is unlocked, and needs a name that no other color has.

### Symbols and undo
- A symbol excuses each vision and scene where its pair failed when it was requested, down to the score there. A lower score ends that excuse, and so does passing. Only a new request, which excuses the present scores, or an undo brings it back. The request itself stays on the pair, and one left blank reads "any symbol".
- A symbol in the file that has no scores, as in an older file, takes those that the file opens with if its pair has no scenes, and that isn't unsaved work. One with no kind of target takes its pair's. If it has scores, a vision or a scene that's missing from them isn't excused, so a symbol that was requested before its pair had scenes excuses none of them. Changing only a target's number ends no excuse.
- The file knows a scene by its name, and an excuse follows a scene that's split off or moved by name. Two scenes of a pair that a name has made one are saved once, in the earlier place. That scene is excused only where both still are, down to the higher of their accepted scores.
- Undo reaches past a save, but not into an earlier run.

### The file
- A file with an unknown field, a color that isn't #rrggbb or #rrggbbaa, two colors or two visions of one name, or a matrix weight beyond ±1000 is refused. So is one with a pair that lacks scenes that it needs, or has an unknown, repeated or translucent one, and the message names that pair. An empty `over` is no scenes. A file's `findings` have no effect on a review.
- A name's record reads "Used snow #f4f6fa in place of muted #5f6678", and then "everywhere.", "for HUD." or "for HUD: Key hints." If it replaced a scene, it ends "Replaced the scene snow with night in HUD: Score; Map: Zones.", with the pairs in the file's order.
- A save follows symbolic links, refuses a pipe or a device, and leaves a file's other hard links with the old contents.

### Stopping
- "Save and quit" quits once its save succeeds, even if it had to ask about overwriting. It stays if the save fails or I go back. A plain save never quits.
- After Ctrl-C, a hangup or SIGTERM, unsaved work is rescued to the working folder, and nowhere else. If it can't be written there, it's lost, and a message says so.
- The rescue comes after a decision or an undo that's under way, however long that takes, and after a terminal that has stopped taking output resumes or is closed. A signal cuts a search for repairs short and drops any keys that are still waiting, and a second one doesn't stop the rescue. Ctrl-C is a key, so it waits for the step to end.
- The exit code is 0 after a quit, 1 if the file or the terminal can't be used, 2 for a wrong command line and 130 after Ctrl-C.
