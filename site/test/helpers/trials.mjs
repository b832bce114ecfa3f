// The cards that play_saved_files.mjs saves and plays.
import { through } from "./cards.mjs";

const strokes = [
  through([400, 1500], [1400, 500], [1400, 1500], [600, 600]), // It crosses itself.
  through([2000, 600], [2000, 1500], [2000, 1000], [2500, 900]), // It doubles back.
  through([3000, 400], [3014, 414]), // A tap.
  through([3600, 400], [3600, 400]), // A dot with no length.
  through([5200, 3600], [6000, 3600], [6000, 2900]), // It follows the card's edge.
  through([3000, 2000], [3400, 2400], [3000, 2800], [2600, 2400], [3000, 2000]), // It closes.
];

function clip(stroke, { from = 0, to = strokes[stroke].points.length - 1, ...timing } = {}) {
  return { stroke, from, to, timing: { pace: 100, pause: 0, is_reversed: false, ...timing } };
}

const asDrawn = strokes.map((_, stroke) => clip(stroke));

const edited = [
  clip(0, { from: 70, is_reversed: true }),
  clip(3),
  clip(5, { to: 40, pace: 50 }),
  clip(5, { from: 40, pace: 200 }),
  clip(1, { is_reversed: true, pause: 300 }),
  clip(0, { to: 70 }),
  clip(4),
  clip(2, { pace: 400 }),
];

function card(clips, tempo, paper, nib) {
  return { track: { strokes, clips }, tempo, look: { paper, nib, border: "plain" } };
}

// The strokes run from 400 to 6000 across and from 400 to 3600 down, so this is Smaller.
function shrunk({ track, ...rest }) {
  const smaller = ({ x, y }) => ({ x: Math.round(3200 + 0.8 * (x - 3200)), y: Math.round(2000 + 0.8 * (y - 2000)) });
  return { ...rest, track: { ...track, strokes: track.strokes.map(({ points }) => ({ points: points.map(smaller) })) } };
}

// A trial may `start` from another card, and get to its own by pressing some `buttons`.
export const trials = [
  { name: "edited", card: card(edited, 100, "ivory", "italic"), repeats: true },
  { name: "hurried", card: card(edited, 400, "midnight", "fine"), repeats: false },
  { name: "untouched", card: card(asDrawn, 150, "ivory", "bold"), repeats: false },
  {
    name: "arranged",
    start: card(edited, 200, "ivory", "italic"),
    buttons: ["Arrange", "Select all", "Smaller"],
    card: shrunk(card(edited, 200, "ivory", "italic")),
    repeats: false,
  },
];
