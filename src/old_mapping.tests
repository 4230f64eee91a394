import ./model { EventPlan, Plan }
import ./parser
import ./render_list { RenderList }
import ./report

fn old_list(clip: Str) -> Text {
  cuts = parser.parse("rate 24\nshot unused 0-9\nshot a 0-9\nfinal\nclip a {clip}")
  report.list(rendered_frames(cuts, 0), cuts.shot_names)
}

test "the old mapping rounds at every step" { expect old_list("speed 3 speed 1/3") == "a 0-9x3\n" }

test "a hold on a frame that floating point has lost stays inside the shot" {
  expect old_list("speed 0.99999999999999999999 reverse hold 00:00:00:10 for 1") == "a 0-9\n"
}

test "a speed that floating point can't hold is an error" {
  expect old_list("speed {"9".repeat(400)}") fails glue.LibraryError { .. }
}

// Half speed keeps every length whole, and is exact in floating point.
fn use_half_speed(edit events: [EventPlan]) {
  for edit event in events {
    for edit retime in event.retimes {
      if retime is some(:speed(_, _) | :ratio(_, _) | :percent(_)) { retime = :speed(1, 2) }
    }
  }
}

test "the two mappings agree where rounding can't matter" (generated: Plan, spare: u8) {
  var plan = copy generated
  use_half_speed(edit plan.inner)
  use_half_speed(edit plan.outer)
  use_half_speed(edit plan.final_cut)
  cuts = plan.cut_list()
  expect rendered_frames(cuts, spare % 4) == RenderList(cuts.final_clips(), spare % 4).frames
}
