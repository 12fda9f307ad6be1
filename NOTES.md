# Notes

## Open questions about the spec
- What is a clashing chord? Here it's one with two notes a semitone or a tritone apart, in any octaves. The yarns are the natural notes from C3 to B5, so that's E with F, F with B, or B with C.
- When does the page unwind? Here it's when a pass of the plan leaves any card at the design's twist limit or over it, or when the player asks.
- Must a group stay together while it unwinds? Here each card turns separately, and may rest or turn aside.
- On a real loom, a card that reverses shows the same thread twice. The spec says that a quarter turn brings a different thread to the top, so here it always does.

## Rules that must always hold
- The color woven and the note heard come from the same top thread.
- Each card's twist equals its forward turns minus its back turns.
- An unwinding passage brings every card's twist to exactly zero.

## Other rules
- A resting card's thread is still woven, as a level stitch, and is plucked more softly.
- Among the passages that it finds, the page prefers fewer clashes, and then fewer rows.
- Every passage ends with each card's first hole on top. If that chord clashes, so does the passage.
- Rethreading during a passage composes the rest of it again. After a passage, the plan starts from its first step.
- New belt starts with no rows and no turns. A reload, a pattern, a link or a different number of cards also starts a new belt, with 16 rows already woven in silence.
- A design has 1 to 16 cards, 4 groups and 1 to 16 steps. Cards are added and removed in pairs, one at each edge.
- One row pauses the loom, and Unwind now starts it.
- Undo takes back changes to the design, and never unpicks the belt. Its history ends at a reload.
- The browser keeps one design, the one that was changed last in any tab. Opening a link saves nothing until a change is made.
