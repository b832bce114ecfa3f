// Presses the offer or Write words left to right, and reads back what the page would show. Strokes
// count from 1 here, as they do on the track.
import ./offering
import ./printing { Printed, strokes_of }
import ./reading { Reading }
import ./shapes { track_of }
import ./sorting
import ./standing { standings_of }
import ./stroke { Stroke }
import ./track { Track }

pub type Button = offer | sort

pub fn pressed(take track: Track, button: Button) -> Track {
  reading = Reading(track.strokes)
  match button {
    :offer => offering.save_marks_for_last(edit track, reading)
    :sort => sorting.sort(edit track, standings_of(reading))
  }

  track
}

pub fn order(track: Track) -> List<Int> { track.clips.map(clip => clip.stroke + 1) }

pub fn order_after(strokes: [Stroke], button: Button) -> List<Int> {
  order(pressed(track_of(strokes), button))
}

// A card's strokes as the pen writes them after a press.
pub fn rewritten(card: [Printed], button: Button) -> List<Printed> {
  order_after(strokes_of(card), button).map(number => card[number - 1])
}

// The strokes that are taken for dots and crossbars.
pub fn marks_among(strokes: [Stroke]) -> List<Int> {
  var found = List<Int>()
  for number, mark in Reading(strokes).marks {
    if mark is not none { found.push(number + 1) }
  }

  found
}

// Erases a stroke, and draws it again in the same place.
pub fn redrawn(take track: Track, number: Size) -> Track {
  stroke = copy track.strokes[number - 1]
  track.erase(number - 1)
  track.draw(stroke)
  track
}
