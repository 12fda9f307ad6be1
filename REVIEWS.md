# Reviews

## 2027-01-08, at 4871e13

I found two small bugs, both in what the page shows. Nothing that I tried broke a must-hold rule.

### What I tried

All of it was on the built page in headless Chromium. Phones were emulated, and I read the notes from the buffers that the page gave to Web Audio.

- The ticket's eight cases, by mouse, touch and keyboard. At 360 pixels the counts and the chord names are in type of 12 pixels.
- 29 random designs of 1 to 16 cards, against a model written for this review. That came to about 4,000 rows, 4,000 turns by hand and 240 finished unwindings, mixed with edits, Undo, Redo and Unwind now. The counts, colors, notes, dimmed buttons, starts of unwindings and the strip's mark all agreed.
- 19 odd or damaged links, full storage that's then freed, two tabs, Undo after a reload, and 1,000 edits.
- 15 designs of 16 cards and 264 to 416 rows. The slowest edit took 0.55 s. At tempo 200, composing an unwinding made a row about 0.05 s late.
- 13 screen sizes from 320 to 1,280 pixels wide. The turn buttons stay still as the loom weaves.

### Bugs, worst first

**1. The tempo that's shown can stick at a number that isn't being played, through other designs too.**

- Input: open `#c3e4g4a5s1-d4g3a3c5z2.fff-fbr-rrr-rrr.24.72.roll`. Drag the tempo's knob to the right, back to where it was, and let go. Choose River Harp from Patterns, and press Weave.
- Right answer: "45 rows/min", which is River Harp's tempo, and what the loom plays.
- What it did: the slider and its label stayed at 70, while the loom wove 7 rows in 8.3 s. After Undo they still said 70, for a design whose tempo is 72.
- A second way, with no link: on a touch screen, drag the first pattern's tempo from 60 to 200, and have the system cancel the touch (I sent `touchCancel`). The page then says "200 rows/min", and weaves 6 rows in 5.2 s.

**2. The strip stops following its mark when a phone is turned upright.**

- Input: on a touch screen of 740 by 360, choose Weaver's Song, and press One row six times. The mark is on row 22, in sight. Turn the screen to 360 by 740, and press Weave. Never scroll the strip.
- Right answer: the mark comes back into sight. README.md says "The strip follows its mark, unless the player has scrolled the mark out of sight."
- What it did: the mark was out of sight from row 23 to row 60, the end of the piece, which is about 27 s. It came back only when the piece began again. On a screen that's 360 wide from the start, it's always in sight.

### For the owner to decide

README.md names the first three, and they behave as it says.

- **A design can be lost without warning.** I saved one, chose First Lesson, and rethreaded that about 1,050 times. The first design was then gone from the browser, and the page said nothing. Should a design that the player has left outlast the small edits to another?
- **A turn by hand on a new belt doesn't last, if the order has two or more entries.** Choose Weaver's Song, press New belt, and turn card 3 forward. The first row is an unwinding that turns it back. The ticket says that the card "carries on from its new position", but such an order must begin untwisted. Which should give way?
- **A slip of the hand between entries can't be taken back.** Open `#c3e4g4a5s1-d4g3a3c5z2.fff-fbr-rrr-rrr.4.80.roll`, press New belt, and weave three rows. Turn card 1 forward and then back. It's at +3 again, under the limit, but three rows of unwinding follow in place of the plan. In the ticket's case 3, which is in the middle of an entry, the same two turns change nothing. Should they here?
- **A narrow desktop window has smaller counts than the ticket complained of on a phone.** They're 5 pixels in a window 640 wide, and 7.5 at 900. At 640 the first pattern's turn buttons are 13 by 12. Should those windows get the stacked layout too?

One blemish: the strip and both charts overflow their boxes by a pixel when they'd fit, so a desktop window shows a scrollbar with nothing to scroll to.
