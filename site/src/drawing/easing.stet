// Shapes for a progress that runs from 0 to 1.

// Runs from 0 to 1 while `progress` runs from `start` to `end`.
pub fn during(progress: F64, start: F64, end: F64) -> F64 {
  ((progress - start) / (end - start)).clamp(0.0, 1.0)
}

// Starts and stops gently.
pub fn smooth(progress: F64) -> F64 { progress * progress * (3.0 - 2.0 * progress) }

// Gathers speed as a dropped thing does, and lands with one small bounce.
pub fn drop(progress: F64) -> F64 {
  bounce = during(progress, 0.8, 1.0)
  during(progress, 0.0, 0.8).powi(2) - 0.1 * bounce * (1.0 - bounce)
}

pub fn mix(from: F64, to: F64, share: F64) -> F64 { from + (to - from) * share }

expect smooth(0.0) == 0.0 and smooth(1.0) == 1.0 and drop(0.0) == 0.0 and drop(1.0) == 1.0
