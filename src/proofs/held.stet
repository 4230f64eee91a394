// Why the three parts of a hold add up to the clip with one frame frozen.
part of clip

// Whether `rest` is what's left of `clip` from frame `at`, with that frame held.
spec fn is_held_from(rest: Clip, clip: Clip, at: Int, extra: Int) -> Bool {
  rest.length.ratio().equals(clip.length.ratio().plus(Ratio.whole(extra - at)))
    and every instant: Instant {
      if is_from_start(instant) {
        rest.plays(instant, clip, instant.shifted(Ratio.whole(at)).without_hold(at, extra))
      }
    }
}

proof fn pause_then_rest(clip: Clip, at: Int, extra: Int, still: Clip, rest: Clip, joined: Clip) {
  require extra > 0,
    joined.is_join_of(still, rest, :seamless),
    still.length.ratio() == Ratio.whole(extra)
  require still.content is :still(source, pause)
    and source.value == clip
    and pause.ratio() == Ratio.whole(at)
  require rest.length.ratio().equals(clip.length.ratio().minus(Ratio.whole(at)))
  require every instant: Instant {
    rest.origin_of(instant) == clip.origin_of(instant.shifted(Ratio.whole(at)))
  }

  claim is_held_from(joined, clip, at, extra)

  left = clip.length.ratio().minus(Ratio.whole(at))
  fraction.sums_are_equal(
    joined.length.ratio(),
    still.length.ratio(),
    rest.length.ratio(),
    Ratio.whole(extra),
    left,
  )
  prove every instant: Instant {
    if is_from_start(instant) {
      joined.plays(instant, clip, instant.shifted(Ratio.whole(at)).without_hold(at, extra))
    }
  } by {
    wanted = instant.shifted(Ratio.whole(at)).without_hold(at, extra)
    prove joined.origin_of(instant) == clip.origin_of(wanted)
    origins_are_alike(clip, wanted, wanted)
  }
}

proof fn moved_back_and_on(instant: Instant, length: Ratio, at: Int, extra: Int) {
  require instant.time.bottom > 0, length.bottom > 0, length.equals(Ratio.whole(at))
  require not instant.is_before(length)

  spec later = instant.shifted(length.negated())
  claim is_from_start(later)
  claim are_alike(
    later.shifted(Ratio.whole(at)).without_hold(at, extra),
    instant.without_hold(at, extra),
  )

  back = later.shifted(Ratio.whole(at))
  prove are_alike(back, instant)
}

proof fn opening_then_pause(
  clip: Clip,
  at: Int,
  extra: Int,
  opening: Clip,
  rest: Clip,
  joined: Clip,
) {
  require joined.is_join_of(opening, rest, :seamless), is_held_from(rest, clip, at, extra)
  require opening.length.ratio().equals(Ratio.whole(at))
  require every instant: Instant { opening.origin_of(instant) == clip.origin_of(instant) }
  claim joined.length.ratio().equals(clip.length.ratio().plus(Ratio.whole(extra)))
  claim every instant: Instant {
    if is_from_start(instant) { joined.plays(instant, clip, instant.without_hold(at, extra)) }
  } by {
    length = opening.length.ratio()
    fraction.equals_compare_alike(length, Ratio.whole(at), instant.time)
    if instant.is_before(length) {
      origins_are_alike(clip, instant, instant)
    } else {
      later = instant.shifted(length.negated())
      in_clip = later.shifted(Ratio.whole(at)).without_hold(at, extra)
      moved_back_and_on(instant, length, at, extra)
      origins_are_alike(clip, in_clip, instant.without_hold(at, extra))
      plays_is_transitive(rest, later, clip, in_clip, clip, instant.without_hold(at, extra))
    }
  }

  left = clip.length.ratio().plus(Ratio.whole(extra - at))
  fraction.sums_are_equal(
    joined.length.ratio(),
    opening.length.ratio(),
    rest.length.ratio(),
    Ratio.whole(at),
    left,
  )
}
