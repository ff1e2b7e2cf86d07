# Notes

## Open questions
- **What is a "passing pair" when it passes under only some visions?** The stricter reading is used: a repair isn't safe if it makes any pair fail under a vision where it passed, even a pair that already failed under another.
- **May a use be split off a locked color?** Yes. The lock is on the palette's entry, which keeps its value and its other uses. A split that would take its last use is refused.

## Rules that always hold
1. A repair that's called safe makes no pair fail under any vision where it passed.
2. A locked color never changes.
3. A pair that a repair breaks is back in the queue, even if I'd asked for a symbol for it.
4. The queue has every failing pair that I haven't dealt with, the worst first.
5. Scores come from the exact colors in my file, whatever my terminal can show.
6. A repair does what its preview showed, and touches nothing else.
7. What I save is what I get back, and a save that fails leaves my file as it was.
