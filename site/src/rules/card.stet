import json { Json }
import ./look { Look }
import ./track { Pace, Track }

// All that a person has made. `tempo` is the pace of the whole animation.
pub data Card is Json { track: Track, tempo: Pace = 100, look: Look = Look {} }
