import ./model { Plan }
import ./parser
import ./report

test "nested edits need what the model needs" (plan: Plan, spare: u8) {
  cuts = plan.cut_list()
  expect RenderList(cuts.final_clips(), spare % 4).frames
    == model.frames_to_render(model.watch(cuts), spare % 4)
}

// `pair` plays frames 10 to 19, and then 50 to 59.
fn with_two_spare(clip: Str) -> Text {
  cuts = parser.parse("""
    rate 60
    shot a 0-60
    sequence pair
      clip a 00:00:00:10 00:00:00:20
      clip a 00:00:00:50 00:00:01:00
    final
      clip {clip}
    """)

  report.list(RenderList(cuts.final_clips(), 2).frames, cuts.shot_names)
}

test "a cut inside a sequence gets spare frames, as far as the shot goes" {
  expect with_two_spare(each("pair", "pair reverse", "pair speed 1/7")) == "a 8-21,48-60\n"
}

test "spare frames go outside a fast clip, and not in its gaps" {
  expect with_two_spare("pair speed 9") == "a 8-10,19-21,56-60\n"
}

test "a hold neither makes a cut nor hides one" {
  expect with_two_spare("a speed 20/1 hold 00:00:00:01 for 5") == "a 0-60x20\n"
  expect with_two_spare("pair hold 00:00:00:10 for 5") == "a 8-21,48-60\n"
}

test "a clip that's never sampled gets no frames" {
  expect with_two_spare("pair speed 20/1") == "a 8-12\n"
}
