// The stretches of the final cut that won't play, since their frames aren't rendered.
import ./clip { Clip }
import ./mapping
import ./playhead { Ticks }
import ./render_list { is_on_screen, samples }
import ./rendered_list { RenderedList }
import ./shot { Frame }

// One frame of the final cut.
pub data Showing { frame: Frame, follows_cut: Bool }

spec fn are_showings_of(shown: [Showing], clip: Clip) -> Bool {
  mapping.are_frames_of(shown.map(showing => showing.frame), clip)
    and every tick, showing in shown { showing.follows_cut == mapping.has_cut_at(clip, tick) }
}

fn showings(clip: Clip) -> List<Showing> {
  claim are_showings_of(result, clip)
  claim every frame: Frame {
    result.any(showing => showing.frame == frame) == samples(clip, frame)
  }

  frames = mapping.frames(clip)
  appearances = mapping.appearances(clip)
  cuts = Set.of(appearances.map(ticks => ticks.start))
  prove every tick in 0..frames.size {
    cuts.has(tick) == any ticks in appearances { ticks.start == tick }
  }

  List.filled_by(frames.size, tick => Showing { frame: frames[tick], follows_cut: cuts.has(tick) })
}

// Whether `shown` has each frame of each clip in turn, and nothing else.
pub spec fn is_playback(shown: [Showing], clips: [Clip]) -> Bool {
  any parts: List<List<Showing>> {
    parts.size == clips.size
      and (every index, clip in clips { are_showings_of(parts[index], clip) })
      and shown == parts.flat_map(of_clip => of_clip)
  }
}

pub fn playback(clips: [Clip]) -> List<Showing> {
  claim is_playback(result, clips)
  claim every frame: Frame {
    result.any(showing => showing.frame == frame) == is_on_screen(clips, frame)
  }

  clips.map(showings).flat_map(of_clip => of_clip)
}

// Whether `holes` has just the ticks whose frames aren't rendered, in playing order. None has a cut
// inside it, and two only meet at a cut.
pub spec fn are_holes_in(holes: [Ticks], shown: [Showing], rendered: RenderedList) -> Bool {
  (every tick, showing in shown {
    (any hole in holes { hole.has(tick) }) == not rendered.has(showing.frame)
  })
    and (every hole in holes {
      hole.start < hole.end <= shown.size
        and every tick in hole.start + 1..hole.end { not shown[tick].follows_cut }
    })
    and every later in 1..holes.size {
      (end, start) = (holes[later - 1].end, holes[later].start)
      end < start or (end == start and shown[start].follows_cut)
    }
}

pub fn find(shown: [Showing], rendered: RenderedList) -> List<Ticks> {
  claim are_holes_in(result, shown, rendered)
  claim result.is_empty() == every showing in shown { rendered.has(showing.frame) }

  lacking = rendered.lacking(Set.of(shown.map(showing => showing.frame)))
  var holes = List<Ticks>()
  for tick, showing in shown {
    // These are the holes that the final cut would have if it ended here.
    invariant are_holes_in(holes, shown[..tick], rendered)

    if not lacking.has(showing.frame) { continue }

    if holes.last()?.end == tick and not showing.follows_cut {
      holes[holes.size - 1].end += 1
    } else {
      holes.push(Ticks { start: tick, end: tick + 1 })
    }
  }

  holes
}
