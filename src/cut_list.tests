import ./model { Plan }

test "nested edits show what the model shows" (plan: Plan) {
  cuts = plan.cut_list()
  expect cuts.final_clips().flat_map(clip => mapping.frames(clip))
    == model.watch(cuts).map(seen => seen.frame)
}

// The final cut is made from a sequence that lasts 10/3 frames.
fn final_lengths(trim: Trim?, retimes: [Retime], copies: Size = 1) -> List<Text> {
  fast = Event { line: 1, source: :shot(0), trim: none, retimes: [:speed(Fraction.whole(3))] }
  cuts = CutList {
    shots: [Shot { id: 0, first: 1, last: 10 }],
    sequences: [[fast]],
    final_cut: List.filled_by(copies, index => Event {
      line: 2 + index,
      source: :sequence(0),
      trim,
      retimes,
    }),
  }

  cuts.final_clips().map(clip => "{clip.length}")
}

test "an out point may follow a partial last frame, but go no further" {
  expect final_lengths(Trim { start: 3, end: 4 }, []) == ["1/3"]
  expect final_lengths(Trim { start: 0, end: 5 }, []) fails Mistake {
    line: 2,
    message: "the out point is 5 frames in, but the source lasts 10/3",
  }
}

test "a hold has to be inside its clip" {
  expect final_lengths(none, [:hold(3, 1)]) == ["13/3"]
  expect final_lengths(Trim { start: 0, end: 3 }, [:hold(3, 1)]) fails Mistake {
    line: 2,
    message: "the hold is 3 frames in, but the clip lasts 3",
  }
}

test "the limit on length is for the whole final cut" {
  half_a_day = [Retime.hold(0, 2_591_996)]
  expect final_lengths(none, half_a_day, copies: 2).size == 2
  expect final_lengths(none, half_a_day, copies: 3) fails Mistake {
    line: 4,
    message: "the final cut is longer than 5,184,000 frames",
  }
}
