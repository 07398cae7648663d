// Why a shear stays in range.
part of material

proof fn size_is_in_range(shear: Shear) {
  require shear.is_within(8 * one)
  claim 0 <= shear.size_squared() < 1 << 60
  claim 3 * shear.xx * shear.xx <= 2 * shear.size_squared()
  claim 3 * shear.yy * shear.yy <= 2 * shear.size_squared()
  claim 3 * shear.xy * shear.xy <= 2 * shear.size_squared()
  claim 3 * shear.xz * shear.xz <= 2 * shear.size_squared()
  claim 3 * shear.yz * shear.yz <= 2 * shear.size_squared()
}

proof fn scaling_fits(shear: Shear, size: Int, kept: Int, factor: Int) {
  require shear.is_within(8 * one), 0 <= size, shear.size_squared() < (size + 1) * (size + 1)
  require 0 <= kept <= min(size, largest_shear), factor == kept * one / max(size, 1)
  claim shear.scaled(factor).is_within(one / 2)
  claim if kept == size { shear.scaled(factor) == shear }

  size_is_in_range(shear)
  entry_fits(shear.xx, size, kept, factor)
  entry_fits(shear.yy, size, kept, factor)
  entry_fits(shear.xy, size, kept, factor)
  entry_fits(shear.xz, size, kept, factor)
  entry_fits(shear.yz, size, kept, factor)
}

// No entry is over 0.82 of a shear's size, and 0.82 of `largest_shear` is under a half.
proof fn entry_fits(entry: Int, size: Int, kept: Int, factor: Int) {
  require 0 <= size, 3 * entry * entry < 2 * (size + 1) * (size + 1)
  require 0 <= kept <= min(size, largest_shear), factor == kept * one / max(size, 1)
  claim 0 <= factor <= one and -(one / 2 - 1) * one <= entry * factor <= (one / 2 - 1) * one
  claim if kept == size { entry * factor == entry * one }

  quotient_bound(kept * one, max(size, 1), one + 1)
  roots_keep_order(50 * entry, 41 * (size + 1))
  roots_keep_order(-50 * entry, 41 * (size + 1))
}

proof fn roots_keep_order(a: Int, b: Int) {
  require 0 <= b, a * a <= b * b
  claim a <= b
}

// The other two entries of the diagonal have to make up for a large one.
proof fn long_pulls_are_large(shear: Shear) {
  require shear.is_within(8 * one)
  claim if max(max(shear.xx, shear.yy), shear.zz()) >= 2 * one / 3 {
    shear.size_squared() >= (4 * one / 5) * (4 * one / 5)
  }
}
