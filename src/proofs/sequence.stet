// Why clips that are joined in halves play one after another.
part of clip

proof fn lengths_add_up(clips: [Clip], middle: Int) {
  require 0 <= middle <= clips.size
  decreases clips.size
  claim total_length(clips) == total_length(clips[..middle]).plus(total_length(clips[middle..]))

  if middle < clips.size {
    shorter = clips[..clips.size - 1]
    lengths_add_up(shorter, middle)
    plus_is_associative(
      total_length(clips[..middle]),
      total_length(shorter[middle..]),
      clips[clips.size - 1].length.ratio(),
    )
  }
}

proof fn plus_is_associative(a: Ratio, b: Ratio, c: Ratio) {
  claim a.plus(b).plus(c) == a.plus(b.plus(c))
}

proof fn one_clip_is_a_sequence(clips: [Clip]) {
  require clips.size == 1
  claim clips[0].is_sequence_of(clips)

  prove total_length(clips[..0]) == Ratio.whole(0)
  prove every instant: Instant {
    if is_from_start(instant) { clips[0].plays_in_turn(clips, 0, instant) }
  } by {
    origins_are_alike(clips[0], instant, instant)
  }
}

proof fn stays_inside_its_sequence(clips: [Clip], index: Int, instant: Instant, length: Ratio) {
  require 0 <= index < clips.size, is_inside(instant, clips[index].length.ratio())
  require length.bottom > 0, length.equals(total_length(clips))
  claim is_inside(instant.shifted(total_length(clips[..index])), length)

  start = total_length(clips[..index])
  end = total_length(clips[..index + 1])
  lengths_add_up(clips, index + 1)
  prove not total_length(clips).is_below(end)
  trim_stays_inside(instant, clips[index].length.ratio(), start, length)
}

proof fn moved_past_the_first(instant: Instant, start: Ratio, offset: Ratio, first: Ratio) {
  require instant.time.bottom > 0, start.bottom > 0, offset.bottom > 0, first.bottom > 0
  require is_from_start(instant.shifted(start)), first.equals(offset)
  claim not instant.shifted(offset.plus(start)).is_before(first)
  claim are_alike(
    instant.shifted(offset.plus(start)).shifted(first.negated()),
    instant.shifted(start),
  )

  inside = instant.shifted(start)
  moved_on_and_back(inside, offset, first)
}

proof fn moved_on_and_back(instant: Instant, offset: Ratio, first: Ratio) {
  require offset.bottom > 0, first.bottom > 0, is_from_start(instant), first.equals(offset)
  claim not instant.shifted(offset).is_before(first)
  claim are_alike(instant.shifted(offset).shifted(first.negated()), instant)
}

proof fn halves_make_a_sequence(
  clips: [Clip],
  middle: Int,
  first: Clip,
  second: Clip,
  joined: Clip,
) {
  require 0 < middle == clips.size / 2, joined.is_join_of(first, second, :cut)
  require first.is_sequence_of(clips[..middle]), second.is_sequence_of(clips[middle..])
  claim joined.is_sequence_of(clips)

  lengths_add_up(clips, middle)
  fraction.sums_are_equal(
    joined.length.ratio(),
    first.length.ratio(),
    second.length.ratio(),
    total_length(clips[..middle]),
    total_length(clips[middle..]),
  )
  prove every index in 0..clips.size {
    every instant: Instant {
      if is_inside(instant, clips[index].length.ratio()) {
        joined.plays_in_turn(clips, index, instant)
      }
    }
  } by {
    if index < middle {
      plays_in_first_half(clips, middle, first, second, joined, index, instant)
    } else {
      plays_in_second_half(clips, middle, first, second, joined, index, instant)
    }
  }
}

proof fn plays_in_first_half(
  clips: [Clip],
  middle: Int,
  first: Clip,
  second: Clip,
  joined: Clip,
  index: Int,
  instant: Instant,
) {
  require 0 <= index < middle == clips.size / 2, is_inside(instant, clips[index].length.ratio())
  require joined.is_join_of(first, second, :cut), first.is_sequence_of(clips[..middle])
  claim joined.plays_in_turn(clips, index, instant)

  prove clips[..middle][..index] == clips[..index] and clips[..middle][index] == clips[index]

  stays_inside_its_sequence(clips[..middle], index, instant, first.length.ratio())
  prove first.plays_in_turn(clips[..middle], index, instant)
}

proof fn plays_in_second_half(
  clips: [Clip],
  middle: Int,
  first: Clip,
  second: Clip,
  joined: Clip,
  index: Int,
  instant: Instant,
) {
  require 0 < middle <= index < clips.size, middle == clips.size / 2
  require is_inside(instant, clips[index].length.ratio())
  require joined.is_join_of(first, second, :cut), second.is_sequence_of(clips[middle..])
  require first.length.ratio().equals(total_length(clips[..middle]))
  claim joined.plays_in_turn(clips, index, instant)

  start = total_length(clips[middle..][..index - middle])
  prove clips[..index][..middle] == clips[..middle]
    and clips[..index][middle..] == clips[middle..][..index - middle]
  prove clips[middle..][index - middle] == clips[index]
  lengths_add_up(clips[..index], middle)
  stays_inside_its_sequence(clips[middle..], index - middle, instant, second.length.ratio())
  moved_past_the_first(instant, start, total_length(clips[..middle]), first.length.ratio())
  in_second = instant.shifted(total_length(clips[..index])).shifted(first.length.ratio().negated())
  prove second.plays_in_turn(clips[middle..], index - middle, instant)
  origins_are_alike(second, in_second, instant.shifted(start))
  alike_is_transitive(
    second.origin_of(in_second).instant,
    second.origin_of(instant.shifted(start)).instant,
    clips[index].origin_of(instant).instant,
  )
}
