// The limiter works on rows of consecutive samples, which the compiler keeps in vectors.

pub const size = 64

pub inline fn load<T: Plain>(from: [T], at: Int) -> [T; size] {
  require 0 <= at <= from.size - size
  claim every k in 0..size { identical(result[k], from[at + k]) }

  var lanes = [from[at]; size]
  for k in 0..size { lanes[k] = from[at + k] }
  lanes
}

pub inline fn store<T: Plain>(edit to: [T], at: Int, lanes: [T; size]) {
  require 0 <= at <= to.size - size
  claim every i in 0..to.size {
    identical(to[i], if at <= i < at + size { lanes[i - at] } else { (old to)[i] })
  }

  for k in 0..size { to[at + k] = lanes[k] }
}
