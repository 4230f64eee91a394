import ./model { EventPlan, Plan }
import ./old_model
import ./parser
import ./render_list { RenderList }
import ./report
import ./shot { max_frames }

fn old_list(clip: Str) -> Text {
  cuts = parser.parse("rate 24\nshot unused 0-9\nshot a 0-9\nfinal\nclip a {clip}")
  report.list(frames_to_render(cuts, 0), cuts.shot_names)
}

test "the old mapping rounds at every step" { expect old_list("speed 3 speed 1/3") == "a 0-9x3\n" }

test "a hold on a frame that floating point has lost stays inside the shot" {
  expect old_list("speed 0.99999999999999999999 reverse hold 00:00:00:10 for 1") == "a 0-9\n"
}

test "a speed that floating point can't hold is an error" {
  expect old_list("speed {"9".repeat(400)}/1") fails glue.LibraryError { .. }
}

test "the old mapping rounds as its model does, at any depth" (plan: Plan, spare: u8) {
  cuts = plan.cut_list()
  expect frames_to_render(cuts, spare % 4)
    == model.frames_to_render(old_model.watch(cuts), spare % 4)
}

// Few generated edits are long enough for floating point to slip. Here it does in a position, since
// 45 * 1.4 is just below 63, and in a length, since 84 / 1.4 is just above 60.
test "the old mapping's floating point slips as its model's does" {
  cuts = parser.parse("""
    shot a 1-84
    shot b 1-9
    sequence both
      clip a speed {each(10..=300)}%
      clip b
    final
      clip both speed {each("1", "2", "1.1")}
    """)

  expect frames_to_render(cuts, 0) == model.frames_to_render(old_model.watch(cuts), 0)
}

// Half speed keeps every length whole, and is exact in floating point.
fn use_half_speed(edit events: [EventPlan]) {
  for edit event in events {
    for edit retime in event.retimes {
      if retime is some(:speed(_, _) | :ratio(_, _) | :percent(_)) { retime = :speed(1, 2) }
    }
  }
}

test "the two mappings agree where rounding can't matter" (generated: Plan, spare: u8) {
  var plan = copy generated
  use_half_speed(edit plan.inner)
  use_half_speed(edit plan.outer)
  use_half_speed(edit plan.final_cut)
  cuts = plan.cut_list(longest: max_frames)  // So that no half speed is turned into a double one.
  expect frames_to_render(cuts, spare % 4) == RenderList(cuts.final_clips(), spare % 4).frames
}
