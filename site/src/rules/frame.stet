// What's on the card at one moment: the ink so far, and the pen.
import math { pi }
import ./schedule { Pass, Schedule }
import ./stroke { Point }

pub fn points_reached(pass: Pass, time: Int) -> Size {
  claim result <= pass.times.size
  claim every i, arrival in pass.times { (i < result) == (arrival <= time) }

  pass.times.partition_point(arrival => arrival <= time)
}

// The line that a pass has drawn so far, which may end partway along a step.
pub fn ink(pass: Pass, time: Int) -> List<Point> {
  claim result.is_empty() == (time < pass.start())
  claim if time >= pass.end() { result == pass.points }
  claim never panics

  reached = points_reached(pass, time)
  var line = pass.points[..reached].list()
  if 0 < reached < pass.points.size {
    (from, to) = (pass.points[reached - 1], pass.points[reached])
    (gone, whole) = (time - pass.times[reached - 1], pass.times[reached] - pass.times[reached - 1])
    line.push(Point {
      x: partway(from.x, to.x, gone, whole),
      y: partway(from.y, to.y, gone, whole),
    })
  }

  line
}

pub fn partway(from: Size, to: Size, gone: Int, whole: Int) -> Int {
  require 0 <= gone <= whole and whole > 0
  claim is_partway(result, from, to, gone, whole)

  weighted = i128(from) * (whole - gone) + i128(to) * gone
  Int((2 * weighted + whole) / (2 * i128(whole)))
}

// Whether `at` is between two numbers, and `gone / whole` of the way along, to the nearest unit.
pub spec fn is_partway(at: Int, from: Int, to: Int, gone: Int, whole: Int) -> Bool {
  min(from, to) <= at <= max(from, to)
    and -whole <= 2 * ((at - from) * whole - (to - from) * gone) <= whole
}

// The clip that's being written, or that the pen is on its way to. At the end it's the last one.
pub fn clip_at(schedule: Schedule, time: Int) -> Size? {
  claim if result is some(at) { at < schedule.passes.size } else { schedule.passes.is_empty() }

  if schedule.passes.is_empty() { return none }
  schedule.passes.find_where(pass => time < pass.end()) else (schedule.passes.size - 1)
}

// `height` is 0 on the paper, and 1 at the top of a lift.
pub data Pen { tip: Point, height: F64 }

// There's no pen once the writing is done.
pub fn pen(schedule: Schedule, time: Int) -> Pen? {
  at = try clip_at(schedule, time)
  if time >= schedule.length { return none }
  pass = schedule.passes[at]
  if ink(pass, time).last() is some(tip) { return Pen { tip, height: 0.0 } }

  share = share_between(pass.lifts_at, pass.start(), time)
  if at == 0 { return Pen { tip: pass.points[0], height: 1.0 - share } }
  takeoff = try schedule.passes[at - 1].points.last()
  eased = share * share * (3.0 - 2.0 * share)
  Pen { tip: takeoff.toward(pass.points[0], eased), height: (pi * share).sin() }
}

// How many steps would go in the first part of a split, if that leaves some for both parts.
pub fn split_at(pass: Pass, time: Int) -> Size? {
  claim if result is some(steps) { 0 < steps < pass.points.size - 1 }

  steps = points_reached(pass, time) - 1
  if 0 < steps < pass.points.size - 1 { steps } else { none }
}

// How much of a clip's time has gone, from 0 to 1.
pub fn share_written(pass: Pass, time: Int) -> F64 {
  share_between(pass.start(), pass.end(), time).clamp(0.0, 1.0)
}

// The reverse of `share_written`. It stops short of the very end, which belongs to the next clip.
pub fn time_within(pass: Pass, share: F64) -> Int {
  claim pass.start() <= result < pass.end()

  duration = pass.end() - pass.start()
  pass.start() + (F64(duration) * share).to_int_clamped(0, duration - 1)
}

fn share_between(start: Int, end: Int, time: Int) -> F64 { F64(time - start) / F64(end - start) }

// When the pen passes nearest to a place, if it ever comes within `reach`.
pub fn time_near(schedule: Schedule, place: Point, reach: F64) -> Int? {
  var nearest = reach, found: Int? = none
  for pass in schedule.passes {
    for i, point in pass.points {
      if point.distance(place) >= nearest { continue }
      nearest = point.distance(place)
      found = min(pass.times[i], pass.end() - 1)
    }
  }

  found
}
