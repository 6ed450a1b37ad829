fn distance(a: Pose, b: Pose) -> F64 {
  (a.lean - b.lean).abs()
    + (a.head_x - b.head_x).abs()
    + (a.head_y - b.head_y).abs()
    + (a.tilt - b.tilt).abs()
    + (a.gape - b.gape).abs()
    + 60.0 * (a.wings - b.wings).abs()
}

test "every gesture starts and ends at rest" (gesture: Gesture) {
  expect distance(during(gesture, 0.0), Pose {}) < 0.001
  expect distance(during(gesture, 1.0), Pose {}) < 0.001
}

test "no two gestures look alike" (a: Gesture, b: Gesture) {
  expect a == b or distance(during(a, 0.3), during(b, 0.3)) > 30.0
}
