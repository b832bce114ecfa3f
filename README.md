# Inkling

Inkling turns lettering that you draw into an announcement that writes itself. It's a web page with no server, written in Stet. Stet's pages are experimental, and this one has been tried only in Chromium.

    stet run --watch    # serves the page, and needs Node 22.15 or later
    stet test           # the page's tests need Chromium
    stet test --scripts # also plays the saved files, and tries a stylus, a crash and a full card
    stet prove          # proves the claims
    stet release        # writes the site to site/dist

## Using it

1. Press **Start your own**, and letter the card as slowly as you like. **Steady hand** and **Guides** help with a mouse.
2. Press **Play**. Your timing is never recorded. A pen slows in tight curves, and lifts between strokes.
3. Each stroke is a clip on the track, colored by its word, with a graph of the pen's speed. Drag clips to reorder them, or accept the offer to save dots and crossbars for each word's end. If you've erased a letter and drawn it again, **Write words left to right** puts it back in its word.
4. Move the playhead by the ruler, by a clip, or by touching the ink with **Pick**. Then split, join, reverse, move, retime or erase what's under it. Press `?` for the keys.
5. Choose **Arrange** to move, resize, center and reorder whole words. So write large, wherever it's comfortable, and lay out the card afterward.
6. Choose paper, a nib and a border under **Stationery**. **Save animation** gives one self-contained file: a GIF, a web page or an SVG picture. Those show the ink appearing, without the editor's pen.

The card is kept in this browser, and outlasts a crash. Its layout is kept with it. A saved animation can't be opened for editing again.

**A stroke follows every place of the pointer, however busy the page is.** Its ink may show late, but it's the same ink. That takes a browser that lists the moves which it has merged, and none does on a site that's served without HTTPS, except from your own computer. There a busy page can still cut corners.

## Arranging

**Arrange** lays out lettering that's already drawn, and never draws. Sizes here are in the card's units, of which it's 6000 across and 3600 down.

- **A selection is whole strokes,** with all their clips, wherever the playhead is. A press on unselected ink selects its word, and with Shift adds or removes a word. A box from bare paper selects the strokes wholly inside it. **Select word** takes the word under the playhead.
- **It never gains or swaps strokes by itself.** Escape, a tap on bare paper outside it, or another tool clears it. So does anything that adds or erases a stroke, and any change in another tab. It outlasts the Undo of a move or a resize.
- **A move** is by a drag, by the arrow keys (10 units, or 100 with Shift), or by **Center across** and **Center down**. It stops at the card's edge, and can slide along it.
- **A resize** is by a corner handle, which holds the opposite corner still, or by **Larger** and **Smaller**, which scale by 5/4 and 4/5 about the middle. It stops at the edge, or where any stroke is a quarter or four times its drawn size. The selection stops as a whole, and the nib keeps its width.
- **Laying out keeps the clips'** order, splits, speeds, pauses and directions. Lifts follow the new distances, the pen's speed follows the new lengths and curves, and words and marks are found afresh.
- **Write earlier** gathers the selection's clips before the run of one word's clips that precedes the first of them, and **Write later** after the run that follows the last. **Erase selection**, or Backspace, removes the selected strokes.
- Each drag or press that changes the card is one step of Undo, and Escape gives up a drag. A button that can change nothing on the card is disabled, though the two that select never are.
- **By keyboard,** A chooses the tool, W selects the word and Ctrl+A selects all. The arrows are left to a slider, a tab or a clip's handle while that has the focus.

## Writing words left to right

**Write words left to right**, in the Timing tab, sorts the whole card, whatever the tool, the selection or the playhead. The page never sorts unasked.

- **Each word's clips are brought together.** The words go in the order of their first clips on the track, wherever they are on the card. Ink that's in no word, such as a frame, is a word of its own.
- **Within a word, the letters go from left to right,** by their leftmost points as they're now arranged. Each stroke that isn't a dot or a crossbar counts as a letter, and ties keep their order.
- **A dot or a crossbar comes after its stem,** however far left it reaches. It also stays behind all of its word that it follows now. So sorting neither accepts the offer nor takes it back, though the offer comes again if a word's last letter has been redrawn.
- **What could be a dot or a bar doesn't overtake what could be its stem,** as the next section says. That outranks the first two rules. A bar across two uprights waits for both.
- **Lines that were written one after the other stay so.** If a tail or a large & has made one word of two lines, its strokes keep their order, and pass nothing. The page knows such a word by a letter that ends well above the feet of those below it. Nor is a word brought forward by a first stroke that could belong to another line.
- **The parts of a split stroke are brought together,** in their present order, and stay split.
- **Only the order changes.** Every clip keeps its speed, pause and direction, lifts follow the new order, and a selection stays selected. Playing stops, and the playhead keeps its time.
- A press is one step of Undo. The button is disabled when it would change nothing, as it is straight after a press.

Sorting goes by the words and marks that the page finds, so the limits under "Telling marks from letters" apply to it. It has these too:

- A redrawn letter doesn't go back in a word that's on two lines, or that looks so because it climbs very steeply.
- Where one line's only stroke in such a word is a hyphen, could be a mark, or is a tail that hangs deep into the other, the page misses that there are two. That stroke is then sorted into the other line.

## In doubt, a stroke is left behind

**Neither the offer nor sorting takes a stroke ahead of one that it follows, if by its place it could be that one's dot or bar.** That holds whatever the page took it for, and goes by proportions, so it holds at any size.

- **It could be a dot** if it's smaller than a stem and above it, by up to one and a half times the stem's height. It may be a third of that height to one side, and more the higher it is. Each letter of a joined-up word is a stem.
- **It could be a bar** if it's fairly straight and not upright, and crosses a taller stroke or comes within an eighth of that one's height. A level one may stop short of the upper half by a quarter, and one may float over it by a half, but never by more than its own length.
- **A letter that stands in its line is no dot** of the line below, and nor is an arm or a bowl. So a redrawn letter goes back. So does a late dot, since it doesn't reach past its own letter to the next line.

If a mark could belong to two words, the offer saves it until both have ended, even if the second is on the next line. The limits are:

- A mark that's further off than that is kept behind its stem only if the page has matched the two. So is a dot that's more than four fifths of its stem's height in size, or more than two fifths if it's high up and isn't a ring.
- A bar that touches another tall upright may float over its own by a quarter at most, and stop short by a fifth, or by an eighth if it looks like the other's arm.
- A crossbar that the page has found doesn't count as a stem for another mark that it has found.
- A dot that's high above its stem, and between two tails from the line above, passes for a full stop. A large one that's level with small letters of the line above passes for one of them.
- Some strokes that aren't marks are left behind too, if they've been redrawn: a hyphen before a p or a y, an arm that all but touches the next letter, a full stop or a hyphen over the next line, and a small letter there with none beside it but o's or much taller ones.

## The rules, and what's proved

**The last frame shows exactly the strokes that were drawn, as they've been arranged.** It's proved that every step of every stroke is in exactly one clip, and that splitting, joining, moving and retiming clips change no stroke. For any track and tempo, it's proved that the ink worked out for the last frame has every step of the strokes, and no other.

**One pen never draws two strokes at once, or skips part of one.** It's proved that a clip has ink only once all the clips before it are complete, and that the pen reaches a clip's points one by one. Between two points, the ink's tip and the editor's pen are on that step, as far along as the time has gone, to the nearest unit. The pen takes time to lift, unless the next clip carries on in the same stroke from the same place.

**The saved files keep both of those rules.** These proofs stop just short of the files' bytes.

- For the SVG picture, it's proved that there's one path for each clip, through all its points. All start hidden and end whole, and none shows until those before it are whole. Each grows as one dash, which never shrinks, and which reaches each point when the pen does, give or take rounding. The web page holds that same picture. The proof covers one playing, and relies on a short model of how a browser times an animation. Writing the numbers into tags, the nib's transform and repeating are only tested.
- For the GIF, it's proved that the frames, painted one over another, show the ink of just the steps that are finished by each one's time, pixel for pixel. So the first has none, the last has every clip's, and none has ink beyond an unfinished step. Which pixels one step inks is only tested, as are the colors, the border, the delays and packing the frames into bytes.

**A dot or crossbar is never automatically placed before its stroke.** This is proved for the marks that the page finds, and for the strokes that it finds could be marks. Finding those, their stems and the words goes by shape and place, and is only tested, on printed cards with hasty marks and small letters from 50 to 800 high. Past the limits under "In doubt, a stroke is left behind", the offer and sorting can both break the rule, with no warning.

For what the page finds, it's proved that:

- The offer leaves each mark after every part of its stem, and of each stroke that could be its stem. It puts the mark at the end of a word, and after all the letters of each word that it could belong to. That it waits no longer than that is only tested.
- The offer keeps the other clips' order and every clip's timing, so it moves nothing that could be a stem. Moving the marks can't panic.
- The page finds marks to offer just when accepting would change something, and finds none afterward.
- Sorting lets no stroke overtake one that could be its stem, and no mark overtake a stroke of its word.
- Sorting leaves a mark after every part of its stem, wherever the two were, unless that stem could be a mark itself, or sorting can't tell the line of either.

The offer and sorting are the page's only automatic changes of order. The compiler checks that nothing else moves a clip but the track, the clip's buttons and Arrange's buttons. That check leaves out erasing and redrawing a stroke, and replacing the whole track, as Undo does. That nothing moves until a person asks is only tested.

**Sorting changes only the order of the clips, and a second press would change nothing.** For any track, it's proved that:

- The strokes are unchanged, and the track has just the clips that it had, each with its own timing.
- Sorting the result again leaves it as it is.
- A split stroke's parts end up together, in the order that they had.
- The words begin in the order that they did. Here and below, a stroke whose line can't be told counts as a word of its own.
- Plain letters go word by word, and from left to right by their leftmost points. A plain letter is a stroke that has no dot or crossbar, and that couldn't be one.

The rest is only tested, against a plain model and the ticket's cases: where an i, a t or any other stroke with a mark goes in its word, that marks stay with their words, that ties keep their order, which strokes' lines can't be told, and that lines stay apart. So are the button, its being disabled, and the new order in the saved files.

**An edit changes only what it's about.** It's proved that drawing, erasing, and splitting, joining, moving and retiming a clip leave all other clips with their order and their own speed, pause and direction. The parts of a split keep the clip's speed and direction, and only the first has its pause. Joined parts take the timing of the first.

**However often it's arranged, each stroke is what was drawn, only moved and evenly scaled.** A stroke keeps its drawn points, and one scale and offset. It's proved that its ink is always those points, scaled by between a quarter and four and rounded once to the nearest unit, and that laying out never changes the drawn points. So shrinking and enlarging can't roughen it.

**Arranging changes no stroke outside the selection, and puts none off the card.** It's proved that:

- No move or resize changes an unselected stroke or any clip, puts a point off the card, or panics.
- A move takes every selected point the same way, as far as it's asked to or until the edge.
- A resize scales every selected stroke by one factor about one point, to a hundredth of a unit before rounding. That's the factor that was asked for, unless the edge or a stroke's limit stops it, or the selection is a bare point.
- Write earlier and Write later change no stroke, and lose no clip. They leave the selection's clips together and in their own order, and the others in theirs.
- Erase selection leaves just the unselected strokes, and a box selects just the strokes that are wholly inside it.

Which distance, point and factor each button, key or handle asks for is only tested, against a slow model and the ticket's cases. So are which word the clips pass, what a press takes hold of, that a move keeps a stroke's time, and that the selection never swaps strokes.

**The pen slows in tight curves.** Where the page measures a radius of 150 or less at both ends of a step, it's proved that the pen's natural speed is at most about half of its top speed. That proof supposes that the measurements are in range and that Stet's cube root is right. It's also proved that however a stroke is split or reversed, each step takes its natural time, scaled by its clip's speed and the tempo. The measuring, the cube root and the scaling itself are only tested, as is that the pen is fast on a straight line.

The claims are in site/src: the three files named for promises, and beside the code in app.stet, rules/ and files/. They cover calls that return, and rule out a panic only where they say so.

These are checked at run time:

- that a stored card has every step in exactly one clip, and that its arranged ink matches what was drawn. One that doesn't is refused, and the sample shows in its place, with no message.
- that an edit names a clip that's there, and a place where it can be split or joined

These are only tested, besides what's named above:

- turning the pointer's moves into strokes, and how long lifts and pauses last
- which marks the offer counts, and that a word's marks keep their own order
- the controls, Undo, storage, and drawing the frames and the offer on the page. site/test/keep_what_is_drawn.mjs gives Chromium a simulated stylus and palm, and kills it to see that the card is kept. site/test/draw_on_a_busy_page.mjs draws on full cards and a stalled page without waiting. site/test/arrange_a_full_card.mjs sorts and arranges 1,000 strokes. No real stylus or phone has been tried.
- that the saved files play. Plain readers in the tests play the SVG's text on generated cards, and read frames back from the GIF's bytes. site/test/play_saved_files.mjs saves four cards, one of them arranged, from the built page in all three formats, plays them in Chromium, and judges their pixels by the strokes alone. No other browser, and no mail or message app, has been tried.

## Telling marks from letters

Where the page can't tell, it treats a stroke as a letter, and the offer leaves it in its place. Sizes here are in the card's units, and go by the ink as it's been arranged.

**A stroke that stands in a line of writing, beside the letters of that line, is a letter.** It's never the dot of something on the line below, however small the hand is. Nor is a stroke that starts or ends at a taller upright a dot, as the bowl of a P isn't. A dot or an accent may be level with a tall letter, so long as it's much shorter than that letter and its stem is in the same line. The limits are:

- A small letter with no other beside it, within about three times its own size, makes no line. It can be taken for an accent of what's under it.
- So can a word whose every stroke looks like an accent, such as "oo" or "x", if the letters under it are very close or at least two and a half times as tall. Over such tall letters, any stroke of 50 or less looks like a dot, as does one of up to 80 that's near them.
- A dot or an accent that's level with the tip of a tail from the line above can be taken for a letter. So can the dot of a stem that's 50 high or less.
- A full stop just over the tail of a y or a p can be taken for its dot.

**A doubtful mark isn't offered.** A dot stays where it was drawn if it's among the tails of one line and over a letter of the next, or if something else stands between it and its supposed stem. So does a stroke that seems a mark but has a smaller dot over it or bar across it, since that may be a small i or t. So where lines are crowded, the offer misses more marks. A dot that's left among tails counts as a letter of the word above, whose marks then wait for it.

**A level stroke that starts or ends at an upright, and sticks out on one side only, is part of its letter.** So the offer leaves the arms of an E or an F and the top of a 5 where they were drawn. A bar that stands out on both sides, as on a t or a T, is a crossbar. So is one that joins two sides partway up, as in an A or an H. The limits are:

- An overshoot is slight if it's within a quarter of the stroke's length, and within 50 or an eighth of the upright's height, whichever is more. An arm that overshoots further is a crossbar, and the bar of a t that stands out less is an arm.
- A stroke may stop short of an upright by a third of its length, or by a sixth if it's to join two sides, and never by more than 50. So a middle arm that all but touches the next letter's upright is taken for the bar of an H.

**Strokes are in one word if they're level and close,** which is within three fifths of a small letter's height, or within 110 in any hand. A bar, an arm or a bowl counts as reaching down to the foot of its upright, so the T of Tom and the P of Pia are in their names. A frame or a heart that goes round the lettering is in no word, and a swash is only in those that its ink comes close to. The limits are:

- A space is measured from the end of a bar, so one that hangs over most of a space joins two words. A bar that's over twice as long as its upright doesn't reach down, and may leave its T a word of its own.
- In a hand under about 120, a space can be too narrow to count, and the marks then wait for both words.
- A frame or a swash that passes just under a dot, or through a crossbar, joins that word, so that the mark waits for both.
- A tall stroke that's close to two lines, such as a large & or one side of a frame that's drawn in pieces, makes one word of both, which sorting leaves alone. An underline that crosses the tails of two words joins them too.

## What the owner has settled

- A late dot goes back to its word when the offer is accepted. Only that and Write words left to right, which brings each word together, have the page move a mark earlier.
- "Automatically placed" means the page's own reordering. A person may put a dot first, by drawing, dragging or arranging. The page then says so and offers to mend it, but moves nothing unasked.
- Clear the card doesn't ask. Undo brings the lettering back, though not after a reload, or once another tab has changed the card.
- The limits under "Telling marks from letters" stand.
- A redrawn & is a word of its own, so sorting doesn't put it back. Write earlier moves it.
- Apart from marks, strokes go by their leftmost points, even a slanted E's arms or a tail that sweeps back under its name.
- A doubtful mark that's already ahead of its stem may stay there, and a late full stop may not go back.
- A damaged card gives way to the sample.
- A tremble of over two pixels is ink, which the pen goes over too, unless Steady hand is on.
- A stroke that leaves the card while it's being drawn follows the edge.
- Drawing needs a pointer. Everything else can be done by keyboard.

## Where the brief was silent

- Accents count as dots, and the bar of an A or an H counts as a crossbar. A full stop is neither.
- A tap draws a tiny dab, so that it shows with the italic nib. Steady hand acts as you draw, and ink is never smoothed afterward.
- A resting hand adds nothing if it trembles by up to two pixels.
- An interrupted stroke is kept, and Escape gives one up.
- A stylus takes over from a touch that's on the card, since that's most likely a palm. A palm that comes and goes with no stylus down draws as a finger does.
- Erase takes a whole stroke with all its parts, since erasing one part would have the pen skip it.
- A split alone changes no timing. Joined parts take the timing of the first.
- Tempo scales strokes and lifts, but not a pause that you've set.
- In Arrange, an interrupted drag is given up, and a held arrow key is one step of Undo. Backspace erases only a selection there, and Steady hand is hidden. Choosing Arrange ends a stroke that's under way.
- Shift acts only on a press on ink, so a box always replaces the selection.
- A card from before there was Arrange counts as drawn at the size that it has. An earlier version of the page opens an arranged card as it looks, and forgets its drawn sizes at the next change.
- Tabs share one card, and a change in one clears the others' Undo.

## The code

In site/src, rules/ has the strokes, the track and the timing, files/ writes the saved files, and ui/ has the state and the views. Only ui/ and app.stet have vars.

The page uses Stet's look, icons, extra/sortable and extra/undo, and the widgets for dialogs, toasts, tabs, tooltips and shortcuts. It leaves out extra/zoomable, because that pans by a drag, and a drag on the card has to draw. It leaves out extra/panes, because the card has a fixed shape and the track has one lane, so resizing would gain nothing. Arrange's drags leave out extra/gestures, which is for panning and pinching, and extra/sortable/dragging, where a finger has to rest before it drags.
