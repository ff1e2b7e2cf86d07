# Notes

## Open questions
- **Which number does a cut name get when it replaces a scene?** In the preview it has its present place in that pair's `over`, or if it isn't there yet, the place of the scene that it replaces. So in that last case both sides of the arrow have one number, and the question gives the names in full. The alternative is to number them all as they'd be saved, which can shift the others.

## Rules that always hold
1. A repair that's called safe makes no pair fail under a vision and over a scene where it passed. That holds for a pair that already fails elsewhere, and for one that uses the color only as a scene.
2. A locked color never changes, even in opacity, and never loses its last use. Being a scene is a use.
3. A pair that a repair breaks is back in the queue, even if I'd asked for a symbol for it.
4. The queue has every failing pair that I haven't dealt with, the worst first.
5. Scores come from the exact colors in my file, whatever my terminal can show.
6. A repair does what its preview showed, and touches nothing else.
7. What I save is what I get back, and a save that fails leaves my file as it was. The exception is a second disk failure while the old file is being put back. Then the screen says that the file may be the old one or the new, and the work counts as unsaved until a save succeeds.
8. A pair is out of the queue only if, under every vision and over every one of its scenes, it passes or scores no lower than I accepted there, also after an undo, or saving and reopening.
9. No use leaves a locked color without my `y`.
10. Choosing a color by name adds no color, removes none, and changes no color's name, value or lock.
11. Where both are allowed, a name previews with the same verdict and scores as that color's digits in the same scope.
12. While a pair is open, `f`, `b` and `r` open their prompt, and nothing that I type there runs as a command.
13. After a hangup or SIGTERM, every decision that I'd finished is in the rescue file, however slow the step that was under way.
14. No repair lowers a failing score of the open pair without my `y`.
15. No name replaces a pair's scene without my `y`.

## Other rules
- The worst pair is the one whose lowest score, under any vision and over any scene, is the smallest share of the way from two equal colors to its target. Ties keep the file's order, and the worst pair comes up after each decision.
- Scores are shown rounded down, and a score that equals its target, to about 14 digits, passes. A transformed color is clipped to what a screen can show, but isn't rounded before it's measured.
- A repair harms a pair if it breaks it, or lowers a score that fails. It helps if it fixes it, or raises a failing score and lowers none. So a safe repair can harm a pair that already fails, and return it to the queue if it has a symbol.
- An offer's row lists the open pair's screen as harmed, ahead of any other, if it harms that pair. It lists a screen as helped only for its other pairs. If the repair breaks nothing in the open pair, the question gives the lowered failing score that ends up lowest, before and after, with its vision and any scene.
- Above its rows, a preview counts and names the pairs that rely on a symbol and would return to the queue, the open pair among them. Their rows are marked ◆.
- An effect's row shows one vision and scene: the lowest-scoring afterward of those that break or worsen, or for "better", of those that failed and rose. It's the one that was worst if the pair is fixed, and otherwise the one that's worst afterward. A tie goes to the first vision, and then the first scene.
- The search is a quick one that samples colors, so "0 safe" means that none was found. It looks for fixes that break nothing, but not for ones that also lower no failing score.
- Δ is the greatest distance, under Typical, between how the old and the new color look in the open pair, over its scenes.
- Each side of a pair gets up to three suggestions in each scope that keep its opacity, none with a Δ more than 15 above the nearest of them. A translucent side gets one more, however far off: the same color at the least higher opacity that makes the pair pass everywhere, if there is one. The safe ones are listed first. Among those, and again among the unsafe, splits off a locked color come last. Within each group the harmless come first, and then the smallest.
- A pair opens on the widest scope that has a safe repair of an unlocked color. Failing that, it's the widest with a safe repair, and then the widest with any.
- Changing a shared color reaches its uses as a scene, and so does a split for their screen. A split for a pair moves only the front or the back, and no repair is offered for a scene.
- Typed text that's exactly a color's name, once trimmed, means that color, and anything else is read as digits, of which six are opaque. Text that's neither, or that names the color which that side has, is refused, and I can type again.
- A typed color or name is refused if it would make a scene translucent, or leave a pair without scenes that it needs. The first such pair in the file is named.
- A name moves the uses in its scope, scenes included, to that color, which may be locked. It may take an unlocked color's last use, which a split by digits may not, but never a locked one's. At such a last use, digits are refused once they're typed.
- If a prompt could accept nothing, it says why at once and refuses Enter. That's so where a lock rules out any repair, at a last use that no other color could take, and for a symbol on a pair that passes. While a question, a list or the help is in front of the pair, the keys are its own, and `f`, `b` and `r` do nothing.
- A name's record reads "Used snow #f4f6fa in place of muted #5f6678", and then "everywhere.", "for HUD." or "for HUD: Key hints." If it replaced a scene, it ends "Replaced the scene snow with night in HUD: Score; Map: Zones.", with the pairs in the file's order.
- A name that replaces a scene waits for `y`, even if no score changes, and the question names both scenes and the pairs. A row whose scores are over that scene reads "snow→night", and the swatch after the repair has the new name.
- Two scenes of a pair that a name has made one are saved once, in the earlier place. That scene is excused only where both still are, down to the higher of their accepted scores.
- A use may be split off a locked color. The offer's row says "locked", and the split, suggested or typed, waits for `y` before it asks for a name. The question names the color. A name that takes uses from a locked color is marked and confirmed in the same way.
- Where a repair needs `y` for several reasons, one question gives them all.
- A color that's split off is unlocked, and needs a name that no other color has.
- A symbol excuses each vision and scene where its pair failed when it was requested, down to the score there. A lower score ends that excuse, and so does passing. Only a new request, which excuses the present scores, or an undo brings it back. The request itself stays on the pair, and one left blank reads "any symbol".
- A symbol in the file that has no scores, as in an older file, takes those that the file opens with if its pair has no scenes, and that isn't unsaved work. If it has scores, a vision or a scene that's missing from them isn't excused. The file knows a scene by its name, and an excuse follows a scene that's split off or moved by name.
- A symbol that was requested before its pair had scenes excuses none of them.
- A symbol's excuses end if I change its pair from `contrast` to `distance` by hand, or back. Changing only the number doesn't end them. An older file's symbols take the kind of target that they open with.
- Undo goes back exactly, so it also restores what a symbol excused. It reaches past a save, but not into an earlier run.
- A file with an unknown field, a color that isn't #rrggbb or #rrggbbaa, two colors or two visions of one name, or a matrix weight beyond ±1000 is refused. So is one with a pair that lacks scenes that it needs, or has an unknown, repeated or translucent one, and the message names that pair. An empty `over` is no scenes. A file's `findings` have no effect on a review.
- A save asks before it replaces a file that something else has changed, and quitting asks about unsaved work. A save follows symbolic links, refuses a pipe or a device, and leaves a file's other hard links with the old contents.
- "Save and quit" quits once its save succeeds, even if it had to ask about overwriting. It stays if the save fails or I go back. A plain save never quits.
- Each swatch, before or after, shows the blend over the scene that scores lowest under its vision, the first on a tie, with that score and the scene's name. The chips in a list show the blends over the scene where their pair scores lowest now.
- A color's name that doesn't fit beside its value loses its start. A vision's or a scene's name that doesn't fit, in an effect's row or by its swatches, loses its middle. The title of the effects says which side the selected repair replaces.
- Every scene's name that's cut begins with its place in that pair's `over`, counting from 1, as in "2:lev…ht". One that fits has no number. A scene that digits change or split keeps its present name in the preview.
- After Ctrl-C, a hangup or SIGTERM, unsaved work goes to a new tooclose-unsaved-N.json in the working folder, and nowhere else. If it can't be written there, it's lost, and a message says so. A signal drops any keys that are still waiting, and a second one doesn't stop that file from being written.
- A signal cuts a search for repairs short. A decision or an undo that's under way is finished first, however long that takes, and is in the rescue. If the terminal has stopped taking output, the rescue waits until it resumes or is closed. Ctrl-C is a key, so it waits for the step to end.
- The exit code is 0 after a quit, 1 if the file or the terminal can't be used, 2 for a wrong command line and 130 after Ctrl-C.
