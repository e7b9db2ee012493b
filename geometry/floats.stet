// Arithmetic that takes as few vector instructions as it can.

import vectors { Vec2, vec2 }

// One instruction each, where `min` and `max` take several. If `a` is NaN, the result is `b`.
pub inline fn lesser<T: Float + Ordered>(a: T, b: T) -> T {
  if a < b { a } else { b }
}

pub inline fn greater<T: Float + Ordered>(a: T, b: T) -> T {
  if a > b { a } else { b }
}

// The nearest number to `x` in a range, or `low` if `x` is NaN.
pub inline fn within<T: Float + Ordered>(x: T, low: T, high: T) -> T {
  lesser(greater(x, low), high)
}

pub inline fn dot<T: Float>(a: Vec2<T>, b: Vec2<T>) -> T { a.x.mul_add(b.x, a.y * b.y) }

pub inline fn cross<T: Float>(a: Vec2<T>, b: Vec2<T>) -> T { a.x.mul_add(b.y, -(a.y * b.x)) }

// `from + step * count`.
pub inline fn stepped<T: Float>(from: Vec2<T>, step: Vec2<T>, count: T) -> Vec2<T> {
  vec2(step.x.mul_add(count, from.x), step.y.mul_add(count, from.y))
}

// Turns `vector` by the angle of the unit vector `by`.
pub inline fn rotated<T: Float>(vector: Vec2<T>, by: Vec2<T>) -> Vec2<T> {
  vec2(vector.x.mul_add(by.x, -(vector.y * by.y)), vector.x.mul_add(by.y, vector.y * by.x))
}
