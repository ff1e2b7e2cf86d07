# Notes

## Open questions
- **Should a symbol's excuses end if its pair's target is edited by hand?** They don't, since the file keeps only the scores. So if a `contrast` becomes a `distance`, the accepted contrast is compared with the distance. The alternative is to save the target too, and queue the pair when it changes.

## Rules that always hold
1. A repair that's called safe makes no pair fail under any vision where it passed. That's judged vision by vision, even for a pair that already fails under another.
2. A locked color never changes, and never loses its last use.
3. A pair that a repair breaks is back in the queue, even if I'd asked for a symbol for it.
4. The queue has every failing pair that I haven't dealt with, the worst first.
5. Scores come from the exact colors in my file, whatever my terminal can show.
6. A repair does what its preview showed, and touches nothing else.
7. What I save is what I get back, and a save that fails leaves my file as it was. The exception is a second disk failure while the old file is being put back. Then the screen says that the file may be the old one or the new, and the work counts as unsaved until a save succeeds.
8. A failure is out of the queue only while its score is no lower than the one that I accepted, also after an undo, or saving and reopening.
9. No use leaves a locked color without my `y`.

## Other rules
- The worst pair is the one whose lowest score is the smallest share of the way from two equal colors to its target. Ties keep the file's order, and the worst pair comes up after each decision.
- Scores are shown rounded down, and a score that equals its target, to about 14 digits, passes. A transformed color is clipped to what a screen can show, but isn't rounded before it's measured.
- A repair harms a pair if it breaks it, or lowers a score that fails. It helps if it fixes it, or raises a failing score and lowers none. So a safe repair can harm a pair that already fails, and return it to the queue if it has a symbol.
- Above its rows, a preview counts and names the pairs that rely on a symbol and would return to the queue, the open pair among them. Their rows are marked ◆.
- An effect's row shows one vision: the lowest-scoring afterward of those that break or worsen, or for "better", of those that failed and rose. It's the one that was worst if the pair is fixed, and otherwise the one that's worst afterward. A tie goes to the first.
- The search is a quick one that samples colors, so "0 safe" means that none was found. It looks for fixes that break nothing, but not for ones that also lower no failing score.
- Each side of a pair gets up to three suggestions in each scope, none more than 15 farther off than that side's nearest fix. The safe ones are listed first. Among those, and again among the unsafe, splits off a locked color come last. Within each group the harmless come first, and then the smallest.
- A pair opens on the widest scope that has a safe repair of an unlocked color. Failing that, it's the widest with a safe repair, and then the widest with any.
- A use may be split off a locked color. The offer's row says "locked", and the split, suggested or typed, waits for `y` before it asks for a name. The question names the color, and if the split is also unsafe, one question says both.
- A color that's split off is unlocked, and needs a name that no other color has.
- A symbol excuses the visions that its pair failed under when it was requested, each down to the score that was shown then. A lower score ends that excuse, and so does passing. Only a new request, which excuses the present scores, or an undo brings it back. The request itself stays on the pair, and one left blank reads "any symbol".
- A symbol in the file that has no `scores`, as in an older file, takes the scores that the file opens with, and that isn't unsaved work. If it has `scores`, a vision that's missing from them isn't excused.
- Undo goes back exactly, so it also restores what a symbol excused. It reaches past a save, but not into an earlier run.
- A file with an unknown field, a color that isn't #rrggbb, two colors or two visions of one name, or a matrix weight beyond ±1000 is refused. Its `findings` have no effect on a review.
- A save asks before it replaces a file that something else has changed, and quitting asks about unsaved work. A save follows symbolic links, refuses a pipe or a device, and leaves a file's other hard links with the old contents.
- "Save and quit" quits once its save succeeds, even if it had to ask about overwriting. It stays if the save fails or I go back. A plain save never quits.
- A color's name that doesn't fit beside its value loses its start. A vision's name that doesn't fit, in an effect's row or above its swatches, loses its middle. The title of the effects says which side the selected repair replaces.
- After Ctrl-C, a hangup or SIGTERM, unsaved work goes to a new tooclose-unsaved-N.json in the working folder, and nowhere else. If it can't be written there, it's lost, and a message says so. A signal drops any keys that are still waiting, and a second one doesn't stop that file from being written.
- The exit code is 0 after a quit, 1 if the file or the terminal can't be used, 2 for a wrong command line and 130 after Ctrl-C.
