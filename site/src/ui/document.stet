// The card that's being edited, and what follows from it.
import ../rules/card { Card }
import ../rules/sample
import ../rules/schedule { Schedule }

pub var current = Card { track: sample.lettering() }

pub live track = @current.track
pub live look = @current.look
pub live tempo = @current.tempo
pub live timed = Schedule(@track, @tempo)
