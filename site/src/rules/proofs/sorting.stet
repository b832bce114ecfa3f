part of sorting

// What `gap_for` finds for the clip at `at`, once those before it are in `arranged`.
spec fn is_gap(clips: [Clip], at: Int, arranged: [Clip], gap: Int, standings: [Standing]) -> Bool {
  if not (0 <= at < clips.size and 0 <= gap <= arranged.size) { return false }
  stroke = clips[at].stroke
  if arranged.any(clip => clip.stroke == stroke) {
    return gap > 0
      and arranged[gap - 1].stroke == stroke
      and every i in gap..arranged.size { arranged[i].stroke != stroke }
  }

  (every i in gap..arranged.size { not waits_for(stroke, arranged[i].stroke, standings) })
    and (gap == arranged.size or is_due_before(stroke, arranged[gap].stroke, clips, standings))
    and every i in 0..gap {
      if is_due_before(stroke, arranged[i].stroke, clips, standings) {
        any between in i..gap { waits_for(stroke, arranged[between].stroke, standings) }
      }
    }
}

spec fn is_step(clips: [Clip], at: Int, arranged: [Clip], gap: Int, standings: [Standing]) -> Bool {
  clips.all(clip => clip.stroke < standings.size)
    and arranged.all(clip => clip.stroke < standings.size)
    and is_gap(clips, at, arranged, gap, standings)
    and is_permutation(arranged, clips[..at])
}

spec fn inserted(arranged: [Clip], gap: Int, clip: Clip) -> [Clip] {
  arranged[..gap] + [clip] + arranged[gap..]
}

proof fn parts_stay_together(
  clips: [Clip],
  at: Size,
  arranged: [Clip],
  gap: Size,
  standings: [Standing],
) {
  require is_step(clips, at, arranged, gap, standings) and are_parts_together(arranged)
  claim are_parts_together(inserted(arranged, gap, clips[at]))
}

proof fn parts_keep_order(
  clips: [Clip],
  at: Size,
  arranged: [Clip],
  gap: Size,
  standings: [Standing],
) {
  require is_step(clips, at, arranged, gap, standings)
  claim every stroke: Size {
    parts_of(stroke, inserted(arranged, gap, clips[at]))
      == parts_of(stroke, arranged) + parts_of(stroke, [clips[at]])
  }
}

proof fn turns_are_kept(
  clips: [Clip],
  at: Size,
  arranged: [Clip],
  gap: Size,
  standings: [Standing],
) {
  require is_step(clips, at, arranged, gap, standings) and is_in_turn(arranged, clips, standings)
  claim is_in_turn(inserted(arranged, gap, clips[at]), clips, standings)
}

proof fn group_order_is_kept(
  clips: [Clip],
  at: Size,
  arranged: [Clip],
  gap: Size,
  standings: [Standing],
) {
  require is_step(clips, at, arranged, gap, standings)
    and keeps_group_order(arranged, clips, standings)
  claim keeps_group_order(inserted(arranged, gap, clips[at]), clips, standings)
}

proof fn nothing_is_overtaken(
  clips: [Clip],
  at: Size,
  arranged: [Clip],
  gap: Size,
  standings: [Standing],
) {
  require is_step(clips, at, arranged, gap, standings)
    and none_overtakes(arranged, clips, standings)
  claim none_overtakes(inserted(arranged, gap, clips[at]), clips, standings)
}

proof fn clip_in_order_goes_last(
  clips: [Clip],
  at: Size,
  arranged: [Clip],
  gap: Size,
  standings: [Standing],
) {
  require is_step(clips, at, arranged, gap, standings)
  claim if are_parts_together(clips)
      and is_in_turn(clips, clips, standings)
      and arranged == clips[..at] {
    gap == at
  }
}

// Since the groups are in the same order, each stroke's turn is as it was.
proof fn turns_stand(order: [Clip], clips: [Clip], standings: [Standing]) {
  require clips.all(clip => clip.stroke < standings.size) and is_permutation(order, clips)
  require is_in_turn(order, clips, standings) and keeps_group_order(order, clips, standings)
  claim is_in_turn(order, order, standings)

  prove every one in order {
    every other in order {
      if group_start(one.stroke, clips, standings) < group_start(other.stroke, clips, standings) {
        group_start(one.stroke, order, standings) < group_start(other.stroke, order, standings)
      }
    }
  }

  permutation_has_same_items(order, clips)
}
