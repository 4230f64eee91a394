// Why the spare frames can be found from a list of what's on screen.
part of render_list

spec fn is_around(shown: [Frame], frame: Frame, count: Int) -> Bool {
  is_below = every seen in shown { frame.number < seen.number }
  is_above = every seen in shown { frame.number > seen.number }
  (is_below or is_above) and any seen in shown { is_near(frame, seen, count) }
}

proof fn an_appearance_has_one_shot(clip: Clip, shown: [Frame], ticks: Ticks, tick: Int) {
  require mapping.are_frames_of(shown, clip), mapping.is_appearance(clip, ticks), ticks.has(tick)
  decreases tick
  claim tick < shown.size and shown[tick].shot == shown[ticks.start].shot

  if tick > ticks.start { an_appearance_has_one_shot(clip, shown, ticks, tick - 1) }
}

proof fn an_appearance_is_a_slice(clip: Clip, shown: [Frame], ticks: Ticks, count: Int) {
  require mapping.are_frames_of(shown, clip), mapping.is_appearance(clip, ticks)
  claim ticks.end <= shown.size

  spec slice = shown[ticks.start..ticks.end]
  claim every seen in slice { seen.shot == slice[0].shot }
  claim every frame: Frame {
    is_around(slice, frame, count) == is_just_outside(clip, ticks, frame, count)
  }

  prove every tick in ticks.start..ticks.end { shown[tick].shot == shown[ticks.start].shot } by {
    an_appearance_has_one_shot(clip, shown, ticks, tick)
  }

  prove every seen in slice { shows_during(clip, ticks, seen) }
  prove every seen: Frame {
    if shows_during(clip, ticks, seen) { slice.has(seen) }
  }
}

proof fn needed_is_near(final_cut: [Clip], spare: Size, frame: Frame) {
  require is_needed(final_cut, spare, frame)
  claim any seen: Frame {
    is_on_screen(final_cut, seen) and is_near(frame, seen, spare)
  }
}
