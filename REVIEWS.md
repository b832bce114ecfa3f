# Reviews

## 2027-01-08, of commit 0780741

Three bugs were found. Each breaks SPEC.md's rule that "a dot or crossbar is never automatically placed before the stroke it belongs to", and the page gives no warning.

Each was seen on the built page in Chromium, starting from a blank card. Places are (across, down) in the card's units, an upright at x runs from (x, 900) to (x, 1500), and strokes are numbered as they're drawn.

### Bugs

**1. Write words left to right puts a crossbar before its stem.**

- Input: write "Tl" with the T's bar just clear of its stem. Draw (1200, 960) to (1200, 1500), then the bar from (1000, 900) to (1400, 900), then (1500, 850) to (1500, 1500). Press the button. The gap of 60 is under 4 pixels on a phone, and the nib's width hides some of that.
- Right answer: 1, 2, 3, with the button disabled. README.md has a limit by which this bar counts as a letter, but it also says that what may be a crossbar doesn't overtake what may be its stem.
- The page gave 2, 1, 3, by mouse and by finger. With a gap of 40 or 50 it's right.
- It also gave 2, 1 for an upright at 1000 and then a steep bar from (880, 1220) to (1120, 980), though README.md says that a steep bar follows the upright that it crosses. So it did for a bar that stops short, from (800, 1100) to (940, 1100).
- This isn't rare. On 1,500 of the tests' printed cards, each mark was shifted at random, sideways and upward, by up to 15% of a small letter's height. Sorting put a mark before its stem on 32 of them, and on none without the shift.

**2. Write words left to right puts a dot before its stem, in large lettering or if the dot is a ring.**

- Input: write "Li". Draw (2600, 1400) through (2600, 2100) to (2850, 2100), then (3000, 1780) to (3000, 2100), and tap at (2985, 1560). The track calls the tap "Dot 3". Choose Arrange and Select all, press Larger four times, and press the button.
- Right answer: 1, 2, 3. It's the same dot over the same stem, and README.md invites people to write large and to resize.
- The page gave 1, 3, 2, which outlasts a reload.
- It gave 1, 3, 2 without Arrange too, for (1000, 600) through (1000, 2600) to (1700, 2600), then (2000, 1700) to (2000, 2600), and a tap at (1980, 1200).
- So it did at an ordinary size, for (1000, 700) through (1000, 1500) to (1300, 1500), then (1480, 1200) to (1480, 1500), and a ring of radius 90 round (1480, 950).

**3. The offer puts a T's bar before its stem, if a tail from the line above crosses the bar.**

- Input: write a y, as (1300, 700) to (1450, 1050) and (1600, 700) to (1300, 1450). Write a T under it, as (1200, 1460) to (1200, 2000) and then the bar from (950, 1400) to (1450, 1400). Accept the offer.
- Right answer: 1, 2, 3, 4, and no offer. README.md says that a guess that could put a mark before its stem isn't acted on.
- The page gave 1, 2, 4, 3, and then said "The dots and crossbars that were found come at the end of their words."

### For the owner to decide

README.md names each of these gaps, and each could hurt.

- **Sorting can leave a bar ahead of a redrawn stem,** which is the case that the button is for. Draw uprights at 1000 and 1300, and a bar from (980, 1100) to (1200, 1100). Erase the first upright, draw it again, and press. The bar is written first of all, and nothing says so.
- **Sorting can shuffle two lines together.** Draw uprights at 1000 and 1200, a tall stroke such as an & from (1400, 800) to (1400, 2600), and strokes from 2000 to 2600 down at 1000 and 1200. The press gives 1, 4, 2, 5, 3, so a card that was in order now hops between its lines.
- **A late full stop can't always be put back.** Draw uprights at 1000 and 1300, then (1150, 1620) to (1150, 2200), and tap at (1150, 1490). The button is disabled, and the stop is written after the line below.
- **A stored card that's damaged gives way to the sample with no message.** This was tried by cutting the stored text short. That text is set aside in the browser's storage at the next change, but the page has no way to get it back.

### Tried, with nothing found

- The ticket's cases 1, 2, 3 and 5 by simulated touch, 390 pixels wide.
- About 2,700 random keys, presses and drags, some with a key in mid-drag. Nothing panicked, and reloads kept the card. Each of the 56 sorts kept all clips and ink, disabled the button, and came back by one Undo.
- Shortcuts while a dialog is open, while the ruler has the focus, and after the focused button is disabled.
- Two tabs, with a change in mid-stroke, a frozen tab and the Back button. Undo after Clear the card and Show the sample. Full storage, which the page reports.
- Titles with markup, control characters, emoji, Hebrew and 80 Chinese characters, in the SVG picture and the web page. The project's own script that plays the saved files passes too.
- Large cards. One of 40,000 points opens in 0.4 s, and its GIF of 22 minutes is made in 1.3 s. The slowest was a patch of 400 crosshatched strokes, where each new stroke takes 1.7 s.

No other browser, and no real phone or stylus, was tried.
