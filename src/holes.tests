import ./cut_list { CutList }
import ./farm { Farm }
import ./model { Plan }
import ./parser
import ./rendered_parser

fn holes_in(cuts: CutList, rendered: Str) -> List<(Int, Int)> {
  find(playback(cuts.final_clips()), rendered_parser.parse(rendered, cuts))
    .map(hole => (hole.start, hole.end))
}

// `pair` plays frames 0 to 5, with a cut before 3.
fn with_pair(clips: Str, rendered: Str) -> List<(Int, Int)> {
  cuts = parser.parse("""
    rate 24
    shot a 0-5
    sequence pair
      clip a 00:00:00:00 00:00:00:03
      clip a 00:00:00:03 00:00:00:06
    final
      clip {clips}
    """)

  holes_in(cuts, rendered)
}

test "a hole ends at a rendered frame, but not at one that's skipped" {
  expect with_pair("a", "a 0,3") == [(1, 3), (4, 6)]
  expect with_pair("a speed 2", "a 1,3") == [(0, 3)]
  expect with_pair("a", "a 0-5") == []
}

test "a hole ends at a cut of any depth, even if the shot plays straight on" {
  expect with_pair(each("pair", "pair reverse"), "") == [(0, 3), (3, 6)]
  expect with_pair("a\nclip a", "") == [(0, 6), (6, 12)]
}

test "a hold neither ends a hole nor hides a cut" {
  expect with_pair("a hold 00:00:00:02 for 4", "") == [(0, 10)]
  expect with_pair("pair hold 00:00:00:03 for 4", "") == [(0, 3), (3, 10)]
}

test "nested edits have the holes that the model has" (plan: Plan, generated: Farm) {
  cuts = plan.cut_list()
  var farm = copy generated
  while farm.first_bad_retake(cuts) is some(index) { farm.jobs.remove(index) }
  expect holes_in(cuts, farm.write()) == model.holes(model.watch(cuts), farm.frames(cuts))
}
