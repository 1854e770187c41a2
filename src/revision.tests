import ./samples { cut, gold_plumes, sew, short_cut, stones, varnish, white_plumes, zigzag }

test "a piece that hasn't reached the changed step carries on" {
  expect judge([], [short_cut]) == Verdict { fate: :carry_on, kept: 0 }
  expect judge([cut, sew], [cut, sew, gold_plumes]) == Verdict { fate: :carry_on, kept: 2 }
}

test "rework undoes the changed step and all that's over it" {
  done = [cut, sew, white_plumes]
  expect judge(done, [cut, sew, gold_plumes]) == Verdict { fate: :rework, kept: 2 }
  expect judge(done, [cut, zigzag, white_plumes]) == Verdict { fate: :rework, kept: 1 }
}

test "a step that's inserted or left out is a change at that place" {
  done = [cut, sew, white_plumes]
  expect judge(done, [cut, sew, stones, white_plumes]) == Verdict { fate: :rework, kept: 2 }
  expect judge(done, [cut, sew]) == Verdict { fate: :rework, kept: 2 }
}

test "a piece that was cut wrong gives up its trimmings, and keeps its seams" {
  expect judge([cut, sew, stones, white_plumes], [short_cut]) == Verdict { fate: :give_up, kept: 2 }
  expect judge([cut, sew], [short_cut]) == Verdict { fate: :give_up, kept: 2 }
}

test "a permanent step seals the change and the trimmings beneath it" {
  done = [cut, sew, stones, varnish, white_plumes]
  expect judge(done, [cut, zigzag, stones, varnish]) == Verdict { fate: :give_up, kept: 4 }
}

test "a piece of a dropped part gives up its trimmings" {
  expect judge([sew, stones], []) == Verdict { fate: :give_up, kept: 1 }
}

test "a change of permanence alone is a change, and the step on the piece says if it can come off" {
  glued = Step { ..stones, is_permanent: true }
  expect judge([cut, stones], [cut, glued]) == Verdict { fate: :rework, kept: 1 }
  expect judge([cut, glued], [cut, stones]) == Verdict { fate: :give_up, kept: 2 }
  expect judge([cut], [cut, glued]) == Verdict { fate: :carry_on, kept: 1 }
}
