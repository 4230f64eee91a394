// What each command prints and exits with, once its files have been read. Above each function is a
// spec function that says what its answer has to be.
import ./clip { Clip }
import ./comparison { Comparison }
import ./holes { Showing }
import ./playhead { Ticks }
import ./render_list { RenderList, is_needed, is_on_screen }
import ./rendered_list { RenderedList }
import ./report
import ./shot { Frame, FrameCount }
import ./strays
import ./timeline { Timeline }

// The exit code is 1 if a comparison finds a difference, or there's a hole.
pub data Answer { text: Text, exit_code: u8 = 0 }

pub spec fn is_list_of_frames(answer: Answer, clips: [Clip], shot_names: [Text]) -> Bool {
  answer.exit_code == 0 and report.is_playback_of(answer.text, clips, shot_names)
}

pub fn list_frames(clips: [Clip], shot_names: [Text]) -> Answer {
  claim is_list_of_frames(result, clips, shot_names)

  Answer { text: report.frames(clips, shot_names) }
}

// Returning the field frees the rest of the render list, which is as large again.
fn needed_frames(clips: [Clip], spare: FrameCount) -> Set<Frame> { RenderList(clips, spare).frames }

pub spec fn is_render_list(answer: Answer, clips: [Clip], spare: Int, shot_names: [Text]) -> Bool {
  answer.exit_code == 0 and any listed: Set<Frame> {
    report.is_list_of(answer.text, listed, shot_names, "")
      and every frame: Frame { listed.has(frame) == is_needed(clips, spare, frame) }
  }
}

pub fn list_to_render(clips: [Clip], spare: FrameCount, shot_names: [Text]) -> Answer {
  claim is_render_list(result, clips, spare, shot_names)

  Answer { text: report.list(needed_frames(clips, spare), shot_names) }
}

pub spec fn is_left_to_render(
  answer: Answer,
  clips: [Clip],
  spare: Int,
  rendered: RenderedList,
  shot_names: [Text],
) -> Bool {
  answer.exit_code == 0 and any listed: Set<Frame> {
    report.is_list_of(answer.text, listed, shot_names, "") and every frame: Frame {
      listed.has(frame) == (is_needed(clips, spare, frame) and not rendered.has(frame))
    }
  }
}

pub fn list_left_to_render(
  clips: [Clip],
  spare: FrameCount,
  rendered: RenderedList,
  shot_names: [Text],
) -> Answer {
  claim is_left_to_render(result, clips, spare, rendered, shot_names)

  left = rendered.lacking(needed_frames(clips, spare))
  Answer { text: report.list(left, shot_names) }
}

pub spec fn is_comparison(
  answer: Answer,
  clips: [Clip],
  spare: Int,
  rendered_frames: Set<Frame>,
  shot_names: [Text],
) -> Bool {
  do_agree = every frame: Frame { rendered_frames.has(frame) == is_needed(clips, spare, frame) }
  answer.exit_code == (if do_agree { 0 } else { 1 }) and any found: Comparison {
    report.is_report_of(answer.text, found, shot_names) and every frame: Frame {
      (on_screen, needed) = (is_on_screen(clips, frame), is_needed(clips, spare, frame))
      found.missed_on_screen.has(frame) == (on_screen and not rendered_frames.has(frame))
        and found.missed_spare.has(frame)
          == (needed and not on_screen and not rendered_frames.has(frame))
        and found.needless.has(frame) == (rendered_frames.has(frame) and not needed)
    }
  }
}

pub fn compare(
  clips: [Clip],
  spare: FrameCount,
  rendered_frames: Set<Frame>,
  shot_names: [Text],
) -> Answer {
  claim is_comparison(result, clips, spare, rendered_frames, shot_names)

  comparison = Comparison(RenderList(clips, spare), rendered_frames)
  Answer {
    text: report.differences(comparison, shot_names),
    exit_code: if comparison.is_match() { 0 } else { 1 },
  }
}

// Whether the answer is the usual comparison, and then the strays.
pub spec fn is_comparison_with_strays(
  answer: Answer,
  clips: [Clip],
  spare: Int,
  rendered: RenderedList,
  shot_names: [Text],
) -> Bool {
  any usual: Answer, in_shots: Set<Frame>, layout: strays.Layout, fourth: List<u8> {
    answer.text.bytes == usual.text.bytes + fourth
      and answer.exit_code == (if layout.frames.is_empty() { usual.exit_code } else { 1 })
      and (every frame: Frame { in_shots.has(frame) == rendered.has(frame) })
      and is_comparison(usual, clips, spare, in_shots, shot_names)
      and layout.is_of(rendered.strays)
      and report.is_report_of_strays(fourth, layout)
  }
}

pub fn compare_with_strays(
  clips: [Clip],
  spare: FrameCount,
  rendered: RenderedList,
  shot_names: [Text],
) -> Answer {
  claim is_comparison_with_strays(result, clips, spare, rendered, shot_names)

  usual = compare(clips, spare, rendered.frames(), shot_names)
  layout = rendered.strays.layout()
  Answer {
    text: usual.text + report.stray_section(layout),
    exit_code: if layout.frames.is_empty() { usual.exit_code } else { 1 },
  }
}

pub spec fn is_list_of_holes(
  answer: Answer,
  clips: [Clip],
  rendered: RenderedList,
  timeline: Timeline,
  shot_names: [Text],
) -> Bool {
  any shown: List<Showing>, found: List<Ticks> {
    holes.is_playback(shown, clips)
      and holes.are_holes_in(found, shown, rendered)
      and report.is_report_of_holes(answer.text, found, shown, timeline, shot_names)
      and answer.exit_code == (if found.is_empty() { 0 } else { 1 })
  }
}

pub fn list_holes(
  clips: [Clip],
  rendered: RenderedList,
  timeline: Timeline,
  shot_names: [Text],
) -> Answer {
  claim is_list_of_holes(result, clips, rendered, timeline, shot_names)

  // **It will play.** There's no hole just when all that's on screen is rendered, so rendering the
  // render list leaves none.
  claim (result.exit_code == 0) == every frame: Frame {
    if is_on_screen(clips, frame) { rendered.has(frame) }
  }

  shown = holes.playback(clips)
  found = holes.find(shown, rendered)
  Answer {
    text: report.hole_lines(found, shown, timeline, shot_names),
    exit_code: if found.is_empty() { 0 } else { 1 },
  }
}
