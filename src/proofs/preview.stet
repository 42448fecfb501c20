// Why comparing with `tenths` rounds the logarithm down exactly.
part of preview

// The lowest 1 + b that has this grey, in 256ths.
spec fn start_of(wanted: Int) -> Int {
  if wanted < 0 or wanted > 255 { return 0 }
  raised = if wanted % 10 == 0 { 1 << 33 } else { tenths[wanted % 10 - 1] }
  ((raised - 1) >> (25 - wanted / 10)) + 1
}

proof fn start_is_exact(stored: Int, wanted: Int) {
  require 0 <= wanted <= 255
  claim model.reaches(stored, wanted) == (256 + max(stored, 0) >= start_of(wanted))

  prove every n in 0..256 {
    start_of(n) > 0 and (start_of(n) - 1).power(10) < 2.power(80 + n) <= start_of(n).power(10)
  }

  spec level = 256 + max(stored, 0)
  if level >= start_of(wanted) {
    power_grows_with_base(start_of(wanted), level, 10)
  } else {
    power_grows_with_base(level, start_of(wanted) - 1, 10)
  }
}
