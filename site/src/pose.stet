// How a bird holds itself at each moment of a gesture. It faces right, with its feet at the origin.
import math { pi, tau }
import ./gesture { Gesture }

// The defaults are a bird at rest. Angles are in degrees, clockwise.
pub data Pose {
  lean: F64 = 0.0,
  head_x: F64 = 46.0,
  head_y: F64 = -164.0,
  tilt: F64 = 10.0,
  gape: F64 = 0.0,
  wings: F64 = 0.0,  // From 0, folded, to 1, stretched.
  tiptoe: F64 = 0.0,
}

// `phase` runs from 0 to 1 over a beat. Every gesture starts and ends at rest, so that any one can
// follow any other.
pub fn during(gesture: Gesture, phase: F64) -> Pose {
  swell = min((pi * phase.clamp(0.0, 1.0)).sin() * 1.25, 1.0)
  Pose {}.toward(at_height(gesture, phase), swell)
}

fn at_height(gesture: Gesture, phase: F64) -> Pose {
  swing = (tau * phase).sin()
  flutter = (3.0 * pi * phase).sin().abs()
  match gesture {
    :bow => Pose { lean: 20.0, head_x: 84.0, head_y: -98.0, tilt: 48.0 }
    :clack => Pose { lean: 5.0, head_x: 62.0, head_y: -150.0, tilt: -8.0, gape: 30.0 * flutter }
    :sway => Pose { lean: -7.0 * swing, head_x: 34.0 - 38.0 * swing, tilt: 10.0 - 26.0 * swing }
    :flap => Pose { lean: -12.0, head_y: -168.0, tilt: 14.0, wings: 1.0, tiptoe: 10.0 }
    :moo => Pose {
      lean: -14.0,
      head_x: 46.0,
      head_y: -186.0,
      tilt: -66.0,
      gape: 10.0,
      tiptoe: 14.0,
    }
    :whinny => Pose { head_x: 40.0 + 9.0 * flutter, tilt: -34.0 * flutter, gape: 24.0, wings: 0.2 }
    :whistle => Pose {
      lean: -4.0,
      head_x: 66.0,
      head_y: -180.0,
      tilt: -36.0,
      gape: 7.0,
      tiptoe: 6.0,
    }
  }
}

pub fn Pose.toward(self, other: Pose, amount: F64) -> Pose {
  Pose {
    lean: mix(@lean, other.lean, amount),
    head_x: mix(@head_x, other.head_x, amount),
    head_y: mix(@head_y, other.head_y, amount),
    tilt: mix(@tilt, other.tilt, amount),
    gape: mix(@gape, other.gape, amount),
    wings: mix(@wings, other.wings, amount),
    tiptoe: mix(@tiptoe, other.tiptoe, amount),
  }
}

fn mix(from: F64, to: F64, amount: F64) -> F64 { from + (to - from) * amount }
