# Reviews

## 2027-01-08, at 4871e13

I found two small bugs, both in what the page shows. Nothing that I tried broke a must-hold rule.

### What I tried

All of it was on the built page in headless Chromium. Phones were emulated, and I read the notes from the buffers that the page gave to Web Audio.

- The ticket's eight cases, by mouse, touch and keyboard. At 360 pixels the counts and the chord names are in type of 12 pixels.
- 29 random designs of 1 to 16 cards, against a model written for this review. That came to about 4,000 rows, 4,000 turns by hand and 240 finished unwindings, mixed with edits, Undo, Redo and Unwind now. The counts, colors, notes, dimmed buttons, starts of unwindings and the strip's mark all agreed.
- 19 odd or damaged links, full storage that's then freed, two tabs, Undo after a reload, and 1,000 edits.
- 15 designs of 16 cards and 264 to 416 rows. The slowest edit took 0.55 s. At tempo 200, composing an unwinding made a row about 0.05 s late.
- 13 screen sizes from 320 to 1,280 pixels wide. The turn buttons stay still as the loom weaves.

### Bugs, worst first

**1. The tempo that's shown can stick at a number that isn't being played, through other designs too.**

- Input: open `#c3e4g4a5s1-d4g3a3c5z2.fff-fbr-rrr-rrr.24.72.roll`. Drag the tempo's knob to the right, back to where it was, and let go. Choose River Harp from Patterns, and press Weave.
- Right answer: "45 rows/min", which is River Harp's tempo, and what the loom plays.
- What it did: the slider and its label stayed at 70, while the loom wove 7 rows in 8.3 s. After Undo they still said 70, for a design whose tempo is 72.
- A second way, with no link: on a touch screen, drag the first pattern's tempo from 60 to 200, and have the system cancel the touch (I sent `touchCancel`). The page then says "200 rows/min", and weaves 6 rows in 5.2 s.

**2. The strip stops following its mark when a phone is turned upright.**

- Input: on a touch screen of 740 by 360, choose Weaver's Song, and press One row six times. The mark is on row 22, in sight. Turn the screen to 360 by 740, and press Weave. Never scroll the strip.
- Right answer: the mark comes back into sight. README.md says "The strip follows its mark, unless the player has scrolled the mark out of sight."
- What it did: the mark was out of sight from row 23 to row 60, the end of the piece, which is about 27 s. It came back only when the piece began again. On a screen that's 360 wide from the start, it's always in sight.

### For the owner to decide

README.md names the first three, and they behave as it says.

- **A design can be lost without warning.** I saved one, chose First Lesson, and rethreaded that about 1,050 times. The first design was then gone from the browser, and the page said nothing. Should a design that the player has left outlast the small edits to another?
- **A turn by hand on a new belt doesn't last, if the order has two or more entries.** Choose Weaver's Song, press New belt, and turn card 3 forward. The first row is an unwinding that turns it back. The ticket says that the card "carries on from its new position", but such an order must begin untwisted. Which should give way?
- **A slip of the hand between entries can't be taken back.** Open `#c3e4g4a5s1-d4g3a3c5z2.fff-fbr-rrr-rrr.4.80.roll`, press New belt, and weave three rows. Turn card 1 forward and then back. It's at +3 again, under the limit, but three rows of unwinding follow in place of the plan. In the ticket's case 3, which is in the middle of an entry, the same two turns change nothing. Should they here?
- **A narrow desktop window has smaller counts than the ticket complained of on a phone.** They're 5 pixels in a window 640 wide, and 7.5 at 900. At 640 the first pattern's turn buttons are 13 by 12. Should those windows get the stacked layout too?

One blemish: the strip and both charts overflow their boxes by a pixel when they'd fit, so a desktop window shows a scrollbar with nothing to scroll to.

## 2027-01-08, a second look, at 6490c0c

I found three more bugs, all small. Nothing that I tried broke a must-hold rule. The code hasn't changed since the review above, so its bugs and questions stand.

### What I tried

I looked where that review didn't, again on the built page in headless Chromium, with phones and tablets emulated.

- The strip's totals for 150 random designs of 1 to 3 cards, against a search that tries every move. Over their 302 unwindings, the page always had the fewest clashes, and then the fewest rows.
- 1,200 random uses of the threading, plan, section and order editors, with Mirror my changes, Undo and Redo, against a model. What was saved, and the threading, order and limit shown, always agreed.
- The chord name or clash for all 127 sets of notes, and the belt's keys.
- Eight minutes of weaving at tempo 200, which kept time and didn't leak memory. With the processor slowed four times, a piece of 16 cards and 256 rows had a row about 0.1 s late at worst.
- Sixteen cards in unison at 16 to 96 kHz, which didn't clip. Sound that's interrupted, and no Web Audio at all.
- Blocked storage, a refused clipboard, 1,000 large saved designs, Back and Forward, and leaving the page while another tab saves.
- The first touch on a fresh page, shortcuts in menus and lists, and pressing twice in one place.

### Bugs, worst first

**1. Two presses on one square of the plan can change another group's turn.**

- Input: on a touch screen of 768 by 1,024, choose Weaver's Song. Scroll until the plan's four groups are just in sight at the bottom. Tap the middle of group II's step 1 twice, in the same place, which is how a forward turn is made a rest.
- Right answer: that step rests, and nothing else changes. Section A is then `ffffffff-rfffffff-ffffffff-rrrrrrrr`, as it is after the same taps on a phone.
- What it did: after the first tap the plan moved down 24 pixels, and the second tap changed group I. It saved `bfffffff-bfffffff-ffffffff-rrrrrrrr`. Undo takes that back, if the player notices.
- It also happens at 820 by 1,100, and with a mouse in a window of 1,024 by 900. I didn't see it at 1,280 or 1,920 wide.
- More cards and Fewer cards move too, by 22 pixels, in every desktop window that I tried. At 1,280 by 900, choose First Lesson, scroll until More cards is just in sight, and click it three times without moving. That should give 10 cards, and gave 6.

**2. On a touch screen, the belt is silent if it's the first thing that's touched.**

- Input: open the page on a touch screen of 360 by 740, where the belt is on the first screen, and tap one of its rows.
- Right answer: that row's chord. How it works says "Touch a row of the belt to hear it again."
- What it did: nothing sounded in the next six seconds, and the page's sound stayed suspended. A second tap plays, and after a reload the first is silent again. A first click with a mouse plays, and so does a first tap on Weave, One row, a turn button, a yarn or the strip.

**3. The strip doesn't follow its mark after the last row in sight is chosen.**

- Input: on a touch screen of 360 by 740, choose Weaver's Song, and press New belt and One row. Press the strip's right arrow once. Tap row 24, which is the last in sight, with 22 of its 24 pixels clear of the arrow. Don't scroll again.
- Right answer: the strip follows the mark from there, as it does if row 23 is tapped. README.md says "The strip follows its mark, unless the player has scrolled the mark out of sight", and the player has just put the mark in sight.
- What it did: the mark was out of sight from row 25 to row 60, and on to row 11 of the next time round, which is about 33 s. Unlike the first review's bug 2, this needs no change of screen.

### For the owner to decide

- **A design that's opened from a link is never kept, unless Undo or Redo returns to it.** Open a link in a fresh browser, and press Surprise me or rethread a hole. Reload. Undo is dimmed, and the link has gone from the address, so only the original message leads back. README.md says "Opening a link saves nothing until a change is made." Should that change save the link's design too?
- **Scrolling a phone's page plays a chord, if the swipe starts on the belt.** That happens even while the loom is paused, once the page has made any sound. Should only a tap play it?

Two blemishes: the W and R keys do nothing while Twist limit or an entry's list has the focus, as it does after a choice there. On a belt that fills its box, Home plays a row that has all but faded out at the left edge.
