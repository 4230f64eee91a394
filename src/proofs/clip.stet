// Why a clip samples one frame at a time, stays inside its shots and survives two reverses.
part of clip

proof fn retimes_keep_alike(a: Instant, b: Instant, amount: Ratio) {
  require are_alike(a, b), amount.bottom > 0
  claim are_alike(a.shifted(amount), b.shifted(amount))
  claim are_alike(a.scaled(amount), b.scaled(amount))
  claim are_alike(a.mirrored(amount), b.mirrored(amount))
}

// It doesn't matter whether a time is written as 1/2 or 2/4.
proof fn origins_are_alike(clip: Clip, a: Instant, b: Instant) {
  require are_alike(a, b)
  claim clip.plays(a, clip, b)

  match clip.content {
    :footage(_) => {}
    :trimmed(source, start) => {
      origins_are_alike(source.value, a.shifted(start.ratio()), b.shifted(start.ratio()))
    }
    :sped(source, speed) => {
      origins_are_alike(source.value, a.scaled(speed.ratio()), b.scaled(speed.ratio()))
    }
    :reversed(source) => {
      length = source.length.ratio()
      retimes_keep_alike(a, b, length)
      origins_are_alike(source.value, a.mirrored(length), b.mirrored(length))
    }
    :still(source, at) => {
      pause = Instant { time: at.ratio(), direction: :forward }
      origins_are_alike(source.value, pause, pause)
    }
    :joined(first, second, _) => {
      offset = first.length.ratio().negated()
      fraction.equals_compare_alike(a.time, b.time, first.length.ratio())
      retimes_keep_alike(a, b, offset)
      origins_are_alike(first.value, a, b)
      origins_are_alike(second.value, a.shifted(offset), b.shifted(offset))
    }
  }
}

proof fn alike_in_frame(a: Instant, b: Instant, frame: Int) {
  require are_alike(a, b)
  claim a.is_in_frame(frame) == b.is_in_frame(frame)
}

proof fn share_a_frame(a: Instant, b: Instant, frame_a: Int, frame_b: Int) {
  require are_alike(a, b), a.is_in_frame(frame_a), b.is_in_frame(frame_b)
  claim frame_a == frame_b

  alike_in_frame(a, b, frame_a)
}

pub proof fn shows_one_frame(clip: Clip, tick: Int, a: Frame, b: Frame) {
  require clip.shows(tick, a), clip.shows(tick, b)
  claim a == b
}

pub proof fn two_reverses_show_the_same(clip: Clip, tick: Int, a: Frame, b: Frame) {
  require clip.shows(tick, a), clip.reversed().reversed().shows(tick, b)
  claim a == b

  start = Instant.start_of(tick)
  back = start.mirrored(clip.length.ratio()).mirrored(clip.length.ratio())
  origins_are_alike(clip, start, back)
  share_a_frame(
    clip.origin_of(start).instant,
    clip.origin_of(back).instant,
    a.number - a.shot.first,
    b.number - b.shot.first,
  )
}

proof fn is_before_later_times(instant: Instant, time: Ratio, later: Ratio) {
  require instant.time.bottom > 0, time.bottom > 0, later.bottom > 0
  require instant.is_before(time), not later.is_below(time)
  claim instant.is_before(later)
}

proof fn trim_stays_inside(instant: Instant, length: Ratio, start: Ratio, whole: Ratio) {
  require length.bottom > 0, start.bottom > 0, whole.bottom > 0, is_inside(instant, length)
  require start.top >= 0, not whole.is_below(start.plus(length))
  claim is_inside(instant.shifted(start), whole)

  is_before_later_times(instant.shifted(start), start.plus(length), whole)
}

proof fn speed_stays_inside(instant: Instant, length: Ratio, speed: Ratio, whole: Ratio) {
  require length.bottom > 0, speed.bottom > 0, whole.bottom > 0, is_inside(instant, length)
  require speed.top > 0, length.times(speed).equals(whole)
  claim is_inside(instant.scaled(speed), whole)

  is_before_later_times(instant.scaled(speed), length.times(speed), whole)
}

proof fn join_stays_inside(instant: Instant, length: Ratio, first: Ratio, second: Ratio) {
  require length.bottom > 0, first.bottom > 0, second.bottom > 0, is_inside(instant, length)
  require length.equals(first.plus(second)), not instant.is_before(first)
  claim is_inside(instant.shifted(first.negated()), second)
}

pub proof fn origin_is_inside_its_shot(clip: Clip, instant: Instant) {
  require is_inside(instant, clip.length.ratio())

  spec origin = clip.origin_of(instant)
  claim is_inside(origin.instant, Ratio.whole(origin.shot.last - origin.shot.first + 1))

  length = clip.length.ratio()
  match clip.content {
    :footage(_) => {}
    :trimmed(source, start) => {
      trim_stays_inside(instant, length, start.ratio(), source.length.ratio())
      origin_is_inside_its_shot(source.value, instant.shifted(start.ratio()))
    }
    :sped(source, speed) => {
      speed_stays_inside(instant, length, speed.ratio(), source.length.ratio())
      origin_is_inside_its_shot(source.value, instant.scaled(speed.ratio()))
    }
    :reversed(source) => origin_is_inside_its_shot(source.value, instant.mirrored(length))
    :still(source, at) =>
      origin_is_inside_its_shot(source.value, Instant { time: at.ratio(), direction: :forward })
    :joined(first, second, _) => if instant.is_before(first.length.ratio()) {
      origin_is_inside_its_shot(first.value, instant)
    } else {
      join_stays_inside(instant, length, first.length.ratio(), second.length.ratio())
      origin_is_inside_its_shot(second.value, instant.shifted(first.length.ratio().negated()))
    }
  }
}

spec fn Clip.is_join_of(self, first: Clip, second: Clip, join: Join) -> Bool {
  @content is :joined(a, b, how) and a.value == first and b.value == second and how == join
}

proof fn alike_is_transitive(a: Instant, b: Instant, c: Instant) {
  require are_alike(a, b), are_alike(b, c)
  claim are_alike(a, c)
}

proof fn plays_is_transitive(
  a: Clip,
  in_a: Instant,
  b: Clip,
  in_b: Instant,
  c: Clip,
  in_c: Instant,
) {
  require a.plays(in_a, b, in_b), b.plays(in_b, c, in_c)
  claim a.plays(in_a, c, in_c)
}

proof fn forward_rounds_down(instant: Instant, frame: Int) {
  require instant.direction is :forward, instant.time.top >= 0, instant.time.bottom > 0
  claim instant.is_in_frame(frame) == (frame == instant.time.top / instant.time.bottom)
}

proof fn shows_what_it_plays(clip: Clip, tick: Int, source: Clip, source_tick: Int, frame: Frame) {
  require clip.plays(Instant.start_of(tick), source, Instant.start_of(source_tick))
  claim clip.shows(tick, frame) == source.shows(source_tick, frame)
}
