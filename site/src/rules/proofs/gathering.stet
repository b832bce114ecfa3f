part of gathering

// Sorting the gathered clips again gives the same two lists.
proof fn parts_keep_order(clips: [Clip], selected: Selection, gap: Size) {
  require gap <= clips.size

  spec (before, after) = (outside(clips[..gap], selected), outside(clips[gap..], selected))
  spec together = inside(clips, selected)
  spec all = before + together + after
  claim all.filter(clip => selected.has(clip.stroke)) == together
  claim all.filter(clip => not selected.has(clip.stroke)) == outside(clips, selected)

  filter_none(before, clip => selected.has(clip.stroke))
  filter_all(together, clip => selected.has(clip.stroke))
  filter_none(after, clip => selected.has(clip.stroke))
  filter_all(before, clip => not selected.has(clip.stroke))
  filter_none(together, clip => not selected.has(clip.stroke))
  filter_all(after, clip => not selected.has(clip.stroke))
  filter_join(clips[..gap], clips[gap..], clip => not selected.has(clip.stroke))
}
