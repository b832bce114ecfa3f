# Reviews

## 2027-01-08, of commit 0780741

Three bugs were found. Each breaks SPEC.md's rule that "a dot or crossbar is never automatically placed before the stroke it belongs to", and the page gives no warning.

Each was seen on the built page in Chromium, starting from a blank card. Places are (across, down) in the card's units, an upright at x runs from (x, 900) to (x, 1500), and strokes are numbered as they're drawn.

### Bugs

**1. Write words left to right puts a crossbar before its stem.**

- Input: write "Tl" with the T's bar just clear of its stem. Draw (1200, 960) to (1200, 1500), then the bar from (1000, 900) to (1400, 900), then (1500, 850) to (1500, 1500). Press the button. The gap of 60 is under 4 pixels on a phone, and the nib's width hides some of that.
- Right answer: 1, 2, 3, with the button disabled. README.md has a limit by which this bar counts as a letter, but it also says that what may be a crossbar doesn't overtake what may be its stem.
- The page gave 2, 1, 3, by mouse and by finger. With a gap of 40 or 50 it's right.
- It also gave 2, 1 for an upright at 1000 and then a steep bar from (880, 1220) to (1120, 980), though README.md says that a steep bar follows the upright that it crosses. So it did for a bar that stops short, from (800, 1100) to (940, 1100).
- This isn't rare. On 1,500 of the tests' printed cards, each mark was shifted at random, sideways and upward, by up to 15% of a small letter's height. Sorting put a mark before its stem on 32 of them, and on none without the shift.

**2. Write words left to right puts a dot before its stem, in large lettering or if the dot is a ring.**

- Input: write "Li". Draw (2600, 1400) through (2600, 2100) to (2850, 2100), then (3000, 1780) to (3000, 2100), and tap at (2985, 1560). The track calls the tap "Dot 3". Choose Arrange and Select all, press Larger four times, and press the button.
- Right answer: 1, 2, 3. It's the same dot over the same stem, and README.md invites people to write large and to resize.
- The page gave 1, 3, 2, which outlasts a reload.
- It gave 1, 3, 2 without Arrange too, for (1000, 600) through (1000, 2600) to (1700, 2600), then (2000, 1700) to (2000, 2600), and a tap at (1980, 1200).
- So it did at an ordinary size, for (1000, 700) through (1000, 1500) to (1300, 1500), then (1480, 1200) to (1480, 1500), and a ring of radius 90 round (1480, 950).

**3. The offer puts a T's bar before its stem, if a tail from the line above crosses the bar.**

- Input: write a y, as (1300, 700) to (1450, 1050) and (1600, 700) to (1300, 1450). Write a T under it, as (1200, 1460) to (1200, 2000) and then the bar from (950, 1400) to (1450, 1400). Accept the offer.
- Right answer: 1, 2, 3, 4, and no offer. README.md says that a guess that could put a mark before its stem isn't acted on.
- The page gave 1, 2, 4, 3, and then said "The dots and crossbars that were found come at the end of their words."

### For the owner to decide

README.md names each of these gaps, and each could hurt.

- **Sorting can leave a bar ahead of a redrawn stem,** which is the case that the button is for. Draw uprights at 1000 and 1300, and a bar from (980, 1100) to (1200, 1100). Erase the first upright, draw it again, and press. The bar is written first of all, and nothing says so.
- **Sorting can shuffle two lines together.** Draw uprights at 1000 and 1200, a tall stroke such as an & from (1400, 800) to (1400, 2600), and strokes from 2000 to 2600 down at 1000 and 1200. The press gives 1, 4, 2, 5, 3, so a card that was in order now hops between its lines.
- **A late full stop can't always be put back.** Draw uprights at 1000 and 1300, then (1150, 1620) to (1150, 2200), and tap at (1150, 1490). The button is disabled, and the stop is written after the line below.
- **A stored card that's damaged gives way to the sample with no message.** This was tried by cutting the stored text short. That text is set aside in the browser's storage at the next change, but the page has no way to get it back.

### Tried, with nothing found

- The ticket's cases 1, 2, 3 and 5 by simulated touch, 390 pixels wide.
- About 2,700 random keys, presses and drags, some with a key in mid-drag. Nothing panicked, and reloads kept the card. Each of the 56 sorts kept all clips and ink, disabled the button, and came back by one Undo.
- Shortcuts while a dialog is open, while the ruler has the focus, and after the focused button is disabled.
- Two tabs, with a change in mid-stroke, a frozen tab and the Back button. Undo after Clear the card and Show the sample. Full storage, which the page reports.
- Titles with markup, control characters, emoji, Hebrew and 80 Chinese characters, in the SVG picture and the web page. The project's own script that plays the saved files passes too.
- Large cards. One of 40,000 points opens in 0.4 s, and its GIF of 22 minutes is made in 1.3 s. The slowest was a patch of 400 crosshatched strokes, where each new stroke takes 1.7 s.

No other browser, and no real phone or stylus, was tried.

## 2027-01-08, a second review, of commit 0d84280

Three more bugs were found, and the page gives no warning of any. The code is the same as above, so the first review's bugs stand too. Each was seen on the built page in Chromium, with places and numbers as above.

### Bugs

**1. The offer and sorting both put the dot of "Pia" before its i.**

- Input: draw (1000, 900) to (1000, 1500). Draw the P's bowl from (1000, 900) through (1200, 900), (1300, 980), (1300, 1100) and (1200, 1180) to (1000, 1180). Draw (1400, 1150) to (1400, 1500), and tap at (1370, 950). Draw the a from (1740, 1190) through (1620, 1150), (1500, 1270), (1500, 1410), (1600, 1500), (1740, 1400) and (1740, 1150) to (1740, 1500). Then accept the offer, or press Write words left to right.
- Right answer: the offer gives 1, 2, 3, 5, 4, and the button is disabled. SPEC.md says that a dot is never automatically placed before its stroke. This is one neat word of an ordinary size, and the dot is 2 pixels off center on a phone.
- Both gave 1, 2, 4, 3, 5, by mouse and by finger. After the offer, the page said "The dots and crossbars that were found come at the end of their words."
- With the tap at (1400, 950) it's right. But it's wrong with the dot exactly over its stem too, if the i and its dot are at 1360 and the a is 40 further left.
- On 700 cards of names and short words in the tests' printed hand, each mark was shifted by up to a fifth of a small letter's height. The offer put a mark before its stem on 19. The 11 that were looked at were all "Pia".

**2. Ink is lost from a stroke that's begun soon after another, on a full card or a slow device.**

- Input: start from a stored card with a patch of 200 crosshatched strokes: 100 level and 100 upright, 10 apart, filling the square from (4400, 2200) to (5400, 3200). Draw five rings of radius 200 by mouse, round (1000, 3000), (1600, 3000) and so on. Take 0.6 s over each, with a move every 10 ms, and 0.15 s between them. Send the moves by the clock, as a hand does, without waiting for the page.
- Right answer: five rings, as on a blank card, where they're true to 2 units. SPEC.md says that the last frame shows exactly the strokes that were drawn. The browser delivered all 300 of the pointer's places to the page.
- The page kept one ring and four dots. With a patch of 100 strokes, 20 apart, four rings had a side cut off, by 44 to 74 units.
- Plain lettering does it too, on a slower device. The card had five printed lines, of 154 strokes, and was drawn on by simulated touch, 390 pixels wide, with the processor slowed four times. The worst ring in each of four runs was cut by 138, 181, 156 and 38 units, so that an O became a D. By mouse at full speed, that card was right.

**3. Write words left to right doesn't put back a redrawn T or P that begins a name.**

- Input: write "Tom". Draw (1200, 900) to (1200, 1500), and the bar from (950, 900) to (1450, 900). Draw the o from (1570, 1150) through (1450, 1240), (1450, 1410), (1570, 1500), (1690, 1410) and (1690, 1240) back to its start. Draw the m from (1790, 1150) through (1790, 1500), (1790, 1250), (1890, 1150), (1980, 1240), (1980, 1500), (1980, 1250), (2090, 1150) and (2170, 1240) to (2170, 1500). For a date, draw from 2200 to 2700 down at 1200 and at 1400. Erase the T's two strokes, and draw them again in the same places.
- Right answer: the button puts the T before "om", which is the job that TICKET.md gives it. The o starts right under the end of the bar. README.md's measure of a word can be read to allow the split, but none of its limits says that a name may come apart.
- The button was disabled, so the card writes "om", the date, and then the T. The track colors the T as a word of its own.
- So it was with the P of bug 1 in place of the T, and the o and m 120 further left, though the bowl is then only 30 from the o.
- In the tests' printed hand, upright and closely spaced, it failed for the first letters of Tom, Tara, Tim, Peter and Pia, with small letters 250 or 350 high. It worked for Lily, Fred, Emma, Kate and MATT.
- The offer is wrong on the same card. Before anything is erased, the T's bar is written ahead of "om", yet there's no offer, and the page says that the crossbars come at the end of their words.

### For the owner to decide

Both follow the ticket's rules, and both could disappoint a couple.

- **A redrawn & is never put back.** It's a word of its own, so with the sample's & at the track's end, sorting leaves it after the date and the flourish. Write earlier is the way to move it.
- **A last letter whose tail sweeps back under its name is written first.** Draw uprights at 1000 and 1200, and then (1400, 1150) through (1400, 1700) to (800, 1650). The press gives 3, 1, 2, so mending one letter elsewhere would disorder this name.

### Tried, with nothing found

- Each of the sample's other 21 strokes put at the track's end, and then sorted back.
- Dragging clips on the track by mouse and by keyboard, with Erase, Undo, Split or Escape in mid-drag. Dragging one by finger to the end of a track that has to scroll.
- Double clicks on Clear the card, the offer, Reverse and Erase. Undo after three sliders in a row, one of them dragged back to where it began.
- A reload straight after a stroke, a browser with no IndexedDB, and one with no storage at all, which the page reports.
- Arrange in windows from 320 to 1,500 pixels wide, at three heights. No button was cut off, and selecting never shifted the card.
- A line and a ring, each drawn in 30 moves and in 300. The slow one plays for up to a fifth longer, or two thirds with a tremble of a pixel.
- A card with one stroke of 150,000 units, saved as an SVG picture and a GIF, and played side by side in `<img>` tags.

No other browser, and no real phone or stylus, was tried.
