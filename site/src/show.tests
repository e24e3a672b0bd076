import ./helpers { c, d }
import ./history { History }
import ./steps { steps_of }

fn steps_with(for_c: Size, for_d: Size) -> List<Step> {
  steps_of(List.filled(for_c, History([c])) + List.filled(for_d, History([d])))
}

fn poses(steps: [Step], tooth: Tooth) -> List<Pose> {
  List.filled_by(6, beat => pose_at(steps, beat, tooth))
}

test "the winner and its rival both wobble, and then the winner falls" {
  steps = steps_with(1, 2)
  expect last_beat(steps) == 5
  expect poses(steps, d)[..3] == [:firm, :loose, :gone(1, false)]
  expect poses(steps, c)[..5] == [:firm, :loose, :firm, :loose, :gone(2, false)]
  expect poses(steps, :top_left_back)[4..] == [:firm, :unknown]
  expect scene_at(steps, 1).spotlight() == :pair(c, d)
  expect scene_at(steps, 3).spotlight() == :one(c)
}

test "the closer the vote, the longer the grin hesitates" {
  expect scene_at(steps_with(4, 0), 1).duration() == 800ms
  expect scene_at(steps_with(3, 1), 1).duration() == 2200ms
  expect scene_at(steps_with(2, 2), 1).duration() == 3600ms
}

test "with no steps, nothing happens" (beat: Size, tooth: Tooth) {
  expect scene_at([], beat) == :ready and pose_at([], beat, tooth) == :firm
}
