// Why the cuts of a clip can be found from its segments.
part of mapping

spec fn are_segments_of(segments: [Segment], clip: Clip) -> Bool {
  segments.size > 0
    and segments[0].ticks.start == 0
    and every tick: Int {
      fills(clip, tick) == (0 <= tick < segments[segments.size - 1].ticks.end)
    }
    and every i in 1..segments.size { segments[i - 1].ticks.end == segments[i].ticks.start }
    and every segment in segments { segment.is_part_of(clip) }
}

spec fn Segment.is_part_of(self, clip: Clip) -> Bool {
  @ticks.start < @ticks.end and every tick in @ticks.start..@ticks.end {
    origin = clip.origin_of(Instant.start_of(tick))
    fills(clip, tick) and origin.shot == @shot and origin.route == @route.sides()
  }
}

proof fn cuts_fall_between_segments(clip: Clip, segments: [Segment], index: Int) {
  require are_segments_of(segments, clip), 0 <= index < segments.size

  spec segment = segments[index]
  claim fills(clip, segment.ticks.end - 1)
  claim every tick in segment.ticks.start + 1..segment.ticks.end { not has_cut_at(clip, tick) }
  claim has_cut_at(clip, segment.ticks.end)
    == (index + 1 == segments.size or not segments[index + 1].continues(segment))
}
