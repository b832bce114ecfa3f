# Inkling

Inkling turns lettering that you draw into an announcement that writes itself, such as a couple's names and their wedding date. You draw as slowly as you like, and it replaces your timing with that of a practiced pen. You can then adjust the writing, and save it as one file to send.

It's a web page with no server, written in Stet. Stet's pages are experimental, and this one has been tried only in Chromium, with no real phone or stylus.

## Making an announcement

You need Stet, and Node 22.15 or later. Run this in the project's folder, and leave it running:

    stet run --watch

1. Open http://127.0.0.1:8080. The first time, a sample writes itself.
2. Press **Start your own**, and print "Tim" on the card. Cross the T and dot the i before you go on to the m.
3. The page asks "Dot the i’s last?". Press **Save them for each word’s end**, and watch the pen write the name and then go back for the bar and the dot.
4. Press **Save animation**, type `Tim and Ann` as the title, and press **Download**.

Your downloads now have `Tim-and-Ann.gif`, which plays by itself. Press `?` on the page to see its keys.

## Serve it over HTTPS

To put Inkling on the web, run `stet release`, and serve the folder site/dist at the top of a site that uses HTTPS. A browser merges the pointer's moves while a page is busy, and it lists them only for a site that's secure or on your own computer. Over plain HTTP, a busy page can therefore cut the corners of your strokes.

## What's proved, and what's only tested

Stet's prover shows that these hold for every card:

- The last frame has exactly the strokes that were drawn, as they've been arranged.
- One pen never draws two strokes at once, or skips part of one.
- An edit leaves the other clips alone, and moving or resizing keeps each stroke's shape.
- The page never takes a dot or a crossbar ahead of a stroke that it has found could be its stem.

Finding the dots, crossbars and words is a guess by shape and place, and is only tested. So are turning the pointer's moves into strokes, the controls, Undo, storage, drawing the page, and the saved files' bytes. A rule below is only tested unless it's said to be proved. The proofs cover calls that return, and rule out a panic only where they say so.

## Drawing

Sizes here and below are in the card's units, of which it's 6000 across and 3600 down.

- **A stroke follows every place of the pointer,** however busy the page is, if the browser lists its merged moves. The ink may show late, but it's the same ink. A stroke that leaves the card follows the edge.
- **Ink is never smoothed afterward.** **Steady hand** acts as you draw, and it and **Guides** help with a mouse. A resting hand adds nothing if it trembles by up to two pixels. A larger tremble is ink, which the pen goes over too, unless Steady hand is on.
- **A tap draws a tiny dab,** so that it shows with the italic nib.
- **An interrupted stroke is kept,** as is one that's under way when Arrange is chosen. Escape gives one up.
- **A stylus takes over from a touch** that's on the card, since that's most likely a palm. A palm that comes and goes with no stylus down draws as a finger does.
- **Drawing needs a pointer.** Everything else can be done by keyboard.

## The pen and the clips

**Play** writes the card. Each stroke is a clip on the track, colored by its word, with a graph of the pen's speed. Drag clips to reorder them. Move the playhead by the ruler, by a clip, or by touching the ink with **Pick**. Then split, join, reverse, move, retime or erase what's under it.

- **Your timing is never recorded.** The pen slows in tight curves. It takes time to lift, unless the next clip carries on in the same stroke from the same place.
- **Tempo** scales strokes and lifts, but not a pause that you've set.
- **A split** alone changes no timing. Its parts keep the clip's speed and direction, and only the first has its pause. Joined parts take the timing of the first.
- **Erase** takes a whole stroke with all its parts, since erasing one part would have the pen skip it.
- **An edit changes only what it's about.** Drawing, erasing, splitting, joining, moving and retiming leave all other clips with their order and their own speed, pause and direction.

It's proved that edits keep to that last rule, that parts get the speed, direction and pause given above, that the pen takes time to lift, and that:

- Every step of every stroke is in exactly one clip, and splitting, joining, moving and retiming change no stroke. For any track and tempo, the ink worked out for the last frame has every step of the strokes, and no other.
- A clip has ink only once all the clips before it are complete, and the pen reaches its points one by one. Between two points, the ink's tip and the editor's pen are on that step, as far along as the time has gone, to the nearest unit.
- Where the page measures a radius of 150 or less at both ends of a step, the pen's natural speed is at most about half of its top speed. That supposes that the measurements are in range and that Stet's cube root is right.
- However a stroke is split or reversed, each step takes its natural time, scaled by its clip's speed and the tempo.

The measuring, the cube root and the scaling itself are only tested, as are the pen's speed on a straight line and how long lifts and pauses last. That an edit names a clip that's there, and a place where it can be split or joined, is checked at run time.

## Arranging

**Arrange** lays out lettering that's already drawn, so you can write large, wherever it's comfortable. It never draws, and hides Steady hand.

- **A selection is whole strokes,** with all their clips, wherever the playhead is. A press on unselected ink selects its word, and with Shift adds or removes a word. A box from bare paper replaces the selection with the strokes wholly inside it, with or without Shift. **Select word** takes the word under the playhead.
- **It never gains or swaps strokes by itself.** Escape, a tap on bare paper outside it, or another tool clears it. So does anything that adds or erases a stroke, and any change in another tab. It outlasts the Undo of a move or a resize.
- **A move** is by a drag, by the arrow keys (10 units, or 100 with Shift), or by **Center across** and **Center down**. It stops at the card's edge, and can slide along it.
- **A resize** is by a corner handle, which holds the opposite corner still, or by **Larger** and **Smaller**, which scale by 5/4 and 4/5 about the middle. It stops at the edge, or where any stroke is a quarter or four times its drawn size. The selection stops as a whole, a bare point isn't resized, and the nib keeps its width.
- **Laying out keeps the clips'** order, splits, speeds, pauses and directions. Lifts follow the new distances, the pen's speed follows the new lengths and curves, and words and marks are found afresh.
- **Write earlier** gathers the selection's clips before the run of one word's clips that precedes the first of them, and **Write later** after the run that follows the last. **Erase selection** removes the selected strokes. So does Backspace, which erases nothing else here.
- **Each drag or press that changes the card is one step of Undo,** as is a held arrow key. Escape or an interruption gives up a drag. A button that can change nothing on the card is disabled, though the two that select never are.
- **By keyboard,** A chooses the tool, W selects the word and Ctrl+A selects all. The arrows are left to a slider, a tab or a clip's handle while that has the focus.

It's proved that:

- A stroke's ink is always its drawn points, moved, evenly scaled within those limits, and rounded once to the nearest unit. Laying out never changes the drawn points, so shrinking and enlarging can't roughen it.
- No move or resize changes an unselected stroke or any clip, puts a point off the card, or panics.
- A move takes every selected point the same way, and a resize scales every selected stroke by one factor about one point, to a hundredth of a unit before rounding. Each goes as far as it's asked to, or to a limit above.
- Write earlier and Write later change no stroke, and lose no clip. They leave the selection's clips together and in their own order, and the others in theirs.
- A box and Erase selection take just the strokes named above.

Which distance, point and factor each button, key or handle asks for is only tested, against a slow model and worked cases. So are which word the clips pass, what a press takes hold of, that a move keeps a stroke's time, and that the selection never swaps strokes.

## Marks and words

A *mark* is a dot or a crossbar, and its *stem* is the stroke that it belongs to. Accents count as dots, and a full stop is no mark. The page goes by the ink as it's been arranged, and where it can't tell, it treats a stroke as a letter, which the offer below leaves in its place.

**A stroke that stands in a line of writing, beside the letters of that line, is a letter.** It's never the dot of something on the line below, however small the hand is. Nor is a stroke that starts or ends at a taller upright a dot, as the bowl of a P isn't. A dot may be level with a tall letter, so long as it's much shorter than that letter and its stem is in the same line. The limits are:

- A small letter with no other beside it, within about three times its own size, makes no line. It can be taken for an accent of what's under it.
- So can a word whose every stroke looks like an accent, such as "oo" or "x", if the letters under it are very close or at least two and a half times as tall. Over such tall letters, any stroke of 50 or less looks like a dot, as does one of up to 80 that's near them.
- A dot that's level with the tip of a tail from the line above can be taken for a letter. So can the dot of a stem that's 50 high or less.
- A full stop just over the tail of a y or a p can be taken for its dot.

**A dot is doubtful, and so counts as a letter,** if it's among the tails of one line and over a letter of the next, or if something else stands between it and its supposed stem. So is a stroke that seems a mark but has a smaller dot over it or bar across it, since that may be a small i or t. The limits are:

- Where lines are crowded, the page misses more marks.
- A dot that's left among tails counts as a letter of the word above, whose marks then wait for it.
- A crossbar that the page has found doesn't count as a stem for another mark that it has found.

**A crossbar stands out on both sides of an upright,** as on a t or a T, **or joins two sides partway up,** as in an A or an H. A level stroke that starts or ends at an upright, and sticks out on one side only, is part of its letter, like the arms of an E or an F and the top of a 5. The limits are:

- An arm may overshoot by a quarter of its length, and by no more than 50 or an eighth of the upright's height, whichever is more. One that overshoots further is a crossbar, and the bar of a t that stands out less is an arm.
- A stroke may stop short of an upright by a third of its length, or by a sixth if it's to join two sides, and never by more than 50. So a middle arm that all but touches the next letter's upright is taken for the bar of an H.

**Strokes are in one word if they're level and close,** which is within three fifths of a small letter's height, or within 110 in any hand. A bar, an arm or a bowl counts as reaching down to the foot of its upright, so the T of Tom and the P of Pia are in their names. A swash is only in the words that its ink comes close to. Ink that's in none, such as a frame or a heart round the lettering, is a word of its own. The limits are:

- A space is measured from the end of a bar, so one that hangs over most of a space joins two words. A bar that's over twice as long as its upright doesn't reach down, and may leave its T a word of its own.
- In a hand under about 120, a space can be too narrow to count, and the marks then wait for both words.
- A frame or a swash that passes just under a dot, or through a crossbar, joins that word, so that the mark waits for both.
- A tall stroke that's close to two lines, such as a large & or one side of a frame that's drawn in pieces, makes one word of both. An underline that crosses the tails of two words joins them too.

These guesses are tested on printed cards with hasty marks and small letters from 50 to 800 high.

## When the page changes the order

Two buttons in the Timing tab reorder the clips for you: the offer, and **Write words left to right**, which sorts them. Both go by the marks and words above, with those limits. The page moves nothing unasked. You may put a dot first yourself, by drawing, dragging or arranging, and the page then says so and offers to mend it.

### Neither button puts a mark before its stem

**Neither takes a stroke ahead of one that it follows, if by its place it could be that one's dot or bar.** That holds whatever the page took it for, and goes by proportions, so it holds at any size.

- **It could be a dot** if it's smaller than a stem and above it, by up to one and a half times the stem's height, or no more than an eighth below its top. It may be a third of that height to one side, and more the higher it is. Each letter of a joined-up word is a stem.
- **It could be a bar** if it's fairly straight and not upright, and crosses a taller stroke or comes within an eighth of that one's height. A level one may stop short of the upper half by a quarter, and one may float over it by a half, but never by more than its own length.
- **It couldn't be a dot of the line below** if it stands in its own line, if it's an arm or a bowl that's over half that stem's height above it, or if its own letter is in the way. So a redrawn letter or a late dot can still go back.

A mark that's further off, or past the limits below, is kept behind its stem only if the page has matched the two. Otherwise either button can put it first, with no warning.

- A dot's size may be up to four fifths of its stem's height. If it's over three fifths of that height up, and isn't a ring, the limit is two fifths.
- A bar that touches another tall upright may float over its own by a quarter at most, and stop short by a fifth, or by an eighth if it looks like the other's arm.
- A dot that's over three quarters of its stem's height up, and between two tails from the line above, passes for a full stop. A large one that's level with small letters of the line above passes for one of them.

The rule also has these costs:

- Some strokes that aren't marks are left behind if they've been redrawn: a hyphen before a p or a y, an arm that all but touches the next letter, a full stop or a hyphen over the next line, and a small letter there with none beside it but o's or much taller ones. So a late full stop may not go back.
- A doubtful mark that's already ahead of its stem may stay there.

For the marks that the page finds, and the strokes that it finds could be marks, it's proved that:

- The offer leaves each mark after every part of its stem, and of each stroke that could be its stem.
- Sorting lets no stroke overtake one that could be its stem.
- Sorting leaves a mark after every part of its stem, wherever the two were, unless that stem could be a mark itself, or sorting can't tell the line of either.

Finding what could be a mark is only tested, on the same cards as above, and so is that nothing moves until you ask. The compiler checks that nothing moves a clip but these two buttons, the track, the clip's buttons and Arrange's buttons. That check leaves out erasing and redrawing a stroke, and replacing the whole track, as Undo does.

### The offer

**Save them for each word’s end** moves the marks, and then plays the card from its start.

- **Each mark goes to the end of its word,** even a late dot. If it could belong to two words, it waits until both have ended, even if the second is on the next line. A word's marks keep their own order.
- **Only marks move,** and so nothing that could be a stem. The other clips keep their order, and every clip keeps its timing.
- **The offer is made just when accepting would change something,** and goes afterward.

The last two rules are proved, as is that moving the marks can't panic. Of the first, it's proved that a mark ends up at the end of a word, and after all the letters of each word that it could belong to. That it waits no longer is only tested, as is which marks the offer counts.

### Write words left to right

This sorts the whole card, whatever the tool, the selection or the playhead. Use it to put back a letter that you've erased and drawn again. The rule about stems outranks the first two here, so a bar across two uprights waits for both.

- **Each word's clips are brought together,** a late dot among them. The words go in the order of their first clips on the track, wherever they are on the card. So a redrawn &, which is a word of its own, isn't put back. Write earlier moves it.
- **Within a word, the letters go from left to right,** by their leftmost points as they're now arranged, and ties keep their order. Each stroke that isn't a mark counts as a letter, even a slanted E's arms or a tail that sweeps back under its name.
- **A mark comes after its stem,** however far left it reaches. It also stays behind all of its word that it follows now. So sorting neither accepts the offer nor takes it back, though the offer comes again if a word's last letter has been redrawn.
- **Lines that were written one after the other stay so.** If a tail or a large & has made one word of two lines, its strokes keep their order, and pass nothing. The page knows such a word by a letter that ends well above the feet of those below it. Nor is a word brought forward by a first stroke that could belong to another line. The limits are:
  - A redrawn letter doesn't go back in a word that's on two lines, or that looks so because it climbs very steeply.
  - Where one line's only stroke in such a word is a hyphen, could be a mark, or is a tail that hangs deep into the other, the page misses that there are two. That stroke is then sorted into the other line.
- **The parts of a split stroke are brought together,** in their present order, and stay split.
- **Only the order changes.** Every clip keeps its speed, pause and direction, lifts follow the new order, and a selection stays selected. Playing stops, and the playhead keeps its time.
- **A press is one step of Undo.** The button is disabled when it would change nothing, as it is straight after a press.

For any track, it's proved that the strokes and clips change only in their order, that split strokes are gathered as above, and that a second press changes nothing. Counting a stroke whose line can't be told as a word of its own, it's proved that the words begin in the order that they did, and that no mark overtakes a stroke of its word. It's also proved that the strokes which aren't marks, and couldn't be, go word by word and from left to right.

The rest is only tested, against a plain model and worked cases: where the other strokes go in their words, that marks stay with their words, that ties keep their order, which strokes' lines can't be told, and that lines stay apart. So are the button, its being disabled, and the new order in the saved files.

## Saving the animation

Choose paper, a nib and a border under **Stationery**. **Save animation** gives one self-contained file: a GIF, a web page or an SVG picture. It shows the ink appearing, without the editor's pen, and can't be opened for editing again.

The files keep the rules about the last frame and the one pen. These proofs stop just short of their bytes.

- For the SVG picture, it's proved that there's one path for each clip, through all its points. All start hidden and end whole, and none shows until those before it are whole. Each grows as one dash, which never shrinks, and which reaches each point when the pen does, give or take rounding. The web page holds that same picture. The proof covers one playing, and relies on a short model of how a browser times an animation. Writing the numbers into tags, the nib's transform and repeating are only tested.
- For the GIF, it's proved that the frames, painted one over another, show the ink of just the steps that are finished by each one's time, pixel for pixel. So the first has none, the last has every clip's, and none has ink beyond an unfinished step. Which pixels one step inks is only tested, as are the colors, the border, the delays and packing the frames into bytes.

That the files play is only tested: plain readers play generated cards, and Chromium plays four cards in each format. No other browser, and no mail or message app, has been tried.

## Keeping the card

- **The card is kept in this browser,** with its layout, and outlasts a crash.
- **Tabs share one card,** and a change in one clears the others' Undo.
- **Clear the card doesn't ask.** Undo brings the lettering back, though not after a reload, or once another tab has changed the card.
- **A damaged card gives way to the sample,** with no message. That a stored card has every step in exactly one clip, and that its arranged ink matches what was drawn, is checked each time that it's read.
- **A card from before there was Arrange** counts as drawn at the size that it has. An earlier version of the page opens an arranged card as it looks, and forgets its drawn sizes at the next change.

## The code

    stet test           # runs the tests, of which the page's need Chromium
    stet test --scripts # also runs the scripts in site/test
    stet prove          # proves the claims

In site/src, rules/ has the strokes, the track and the timing, files/ writes the saved files, and ui/ has the state and the views. Only ui/ and app.stet have vars. The claims are in the three files named for promises, and beside the code in app.stet, rules/ and files/.

**The reading of the lettering** is in rules/reading.stet, which puts together the guesses in rules/guessing/. The offer acts on it in offering.stet, and sorting in standing.stet and sorting.stet.

**Tests** are beside the files that they test, and rules/overtaking.tests checks that neither button puts a mark before its stem. The scripts in site/test use the built page, to try a stylus and a palm, a crash, a busy page, 1,000 strokes and the saved files. The tests' helpers are:

- rules/shapes.tests and printing.tests, which make strokes and printed cards, and pressing.tests, which presses either button
- ui/person.tests, which uses the page and reads it back
- files/svg_viewer.tests and gif_reader.tests, which read the saved files apart from the code that writes them
- site/test/helpers/, which drives Chromium, and judges pixels by the strokes alone

The page uses Stet's look, icons, extra/sortable and extra/undo, and the widgets for dialogs, toasts, tabs, tooltips and shortcuts. It leaves out extra/zoomable, because that pans by a drag, and a drag on the card has to draw. It leaves out extra/panes, because the card has a fixed shape and the track has one lane, so resizing would gain nothing. Arrange's drags leave out extra/gestures, which is for panning and pinching, and extra/sortable/dragging, where a finger has to rest before it drags.
