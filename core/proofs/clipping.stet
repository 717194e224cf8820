// Bounds the rounding in `clip`.

part of clipping

proof fn height_is_close(s: Segment, n: Int, share: F64, rise: F64) {
  require 0 <= n <= run_of(s), rise == F64(rise_of(s))
  require share == F64(n) * (1.0 / F64(run_of(s))) or (share == 1.0 and n == run_of(s))

  claim is_about(share.mul_add(rise, F64(s.start.y)), fine_height(s, n))
  claim is_share(F32(share), n, run_of(s))

  share_is_close(share, n, run_of(s))
  scaled_is_close(s.start.y, rise, F64(rise_of(s)), share, F64(n) / F64(run_of(s)))
  heights.near_plain_is_about(s, n, share.mul_add(rise, F64(s.start.y)))
}

proof fn share_is_close(share: F64, n: Int, run: Int) {
  require 0 <= n <= run, 1 <= run < 1 << 32
  require share == F64(n) * (1.0 / F64(run)) or (share == 1.0 and n == run)

  claim 0.0 <= F64(n) / F64(run) <= 1.001 and 0.0 <= share <= 1.001
  claim (share - F64(n) / F64(run)).abs() <= 5e-16
}

proof fn scaled_is_close(y: i32, rise: F64, whole_rise: F64, share: F64, plain: F64) {
  require rise == whole_rise, rise.abs() <= 4.3e9, 0.0 <= share <= 1.001, 0.0 <= plain <= 1.001
  require (share - plain).abs() <= 5e-16

  claim (share.mul_add(rise, F64(y)) - (F64(y) + plain * whole_rise)).abs() <= 2e-5
  claim (F64(F32(share)) - plain).abs() <= 1.1 * unit
}

proof fn rounds_outward(first: F64, last: F64, fine_first: Int, fine_last: Int) {
  require is_about(first, fine_first), is_about(last, fine_last)
  require max(fine_first, fine_last) <= ((1 << 31) - 1) << 20

  spec low = coordinate(lesser(first, last).floor())
  spec high = coordinate(greater(first, last).ceil())

  claim (4 * low - 1) << 18 <= min(fine_first, fine_last) < (4 * low + 5) << 18
  claim (4 * high - 5) << 18 <= max(fine_first, fine_last) < (4 * high + 1) << 18

  rounds_to_whole(first, fine_first)
  rounds_to_whole(last, fine_last)
  heights.order_is_close(first, fine_first, last, fine_last)
}

proof fn rounds_to_whole(y: F64, fine: Int) {
  require is_about(y, fine), fine <= ((1 << 31) - 1) << 20

  claim -128 <= fine - (coordinate(y.floor()) << 20) <= (1 << 20) + 128
  claim -128 <= (coordinate(y.ceil()) << 20) - fine <= (1 << 20) + 128
}

proof fn tolerance_is_enough(s: Segment, width: F64, rise: F64) {
  require width == F64(s.end.x - s.start.x), rise == F64(rise_of(s))

  claim is_tolerance(tolerance_for(greater(width, rise.abs()) + 1.0), size_of(s))

  tolerance_grows_with_size(greater(width, rise.abs()), size_of(s))
}

proof fn tolerance_grows_with_size(side: F64, size: Int) {
  require 1 <= size <= 1 << 32, F64(size - 1) - 0.0001 <= side <= 1e10
  require size < 1 << 30 or side >= 1073741823.0

  claim is_tolerance(tolerance_for(side + 1.0), size)
}
