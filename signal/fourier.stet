// Convolves lists of numbers in n log n time.
//
// A list is a polynomial. A real one of under 2n terms is kept modulo x^n - i, which folds its
// upper half into the imaginary parts. The transform splits a remainder modulo x^2m - r^2 into
// those modulo x^m - r and x^m + r, until only numbers are left. Products don't depend on the order
// of those, so they're never sorted.

import math { pi }

// The roots of unity for one size of transform. Block 1 is the whole list, and block b is split by
// root b into blocks 2b and 2b + 1.
pub type Plan { cosines: List<F64>, sines: List<F64> }

pub type Spectrum { real: List<F64>, imaginary: List<F64> }

// Makes a plan for convolutions of up to `terms` terms.
pub fn Plan.new(terms: Size) -> Plan {
  var size = 2
  while 2 * size < terms {
    decreases terms - size

    size *= 2
  }

  var angles = List.filled(size, pi / 4.0)
  for block in 2..size {
    angles[block] = (angles[block / 2] + F64(block % 2) * pi) / 2.0
  }

  Plan { cosines: angles.map(angle => angle.cos()), sines: angles.map(angle => angle.sin()) }
}

pub fn Plan.spectrum(self, values: [F64]) -> Spectrum {
  require values.size <= 2 * @cosines.size

  size = @cosines.size
  middle = min(values.size, size)
  var real = copy values[..middle], imaginary = copy values[middle..]
  real.grow_to(size, 0.0)
  imaginary.grow_to(size, 0.0)
  for level in 0..@levels() { @split_blocks(edit real, edit imaginary, 1 << level) }
  Spectrum { real, imaginary }
}

// Item k of the result is the sum of a[i] * b[k - i], for the lists that these are the spectra of.
// It has at least as many terms as the plan was made for.
pub fn Plan.convolve(self, a: Spectrum, b: Spectrum) -> List<F64> {
  size = @cosines.size
  scale = 1.0 / F64(size)
  var terms = List.filled(2 * size, 0.0)
  for at in 0..size {
    terms[at] = (a.real[at] * b.real[at] - a.imaginary[at] * b.imaginary[at]) * scale
    terms[size + at] = (a.real[at] * b.imaginary[at] + a.imaginary[at] * b.real[at]) * scale
  }

  for level in reverse 0..@levels() {
    @join_blocks(edit terms[..size], edit terms[size..], 1 << level)
  }

  terms
}

pub fn Plan.convolve_lists(self, a: [F64], b: [F64]) -> List<F64> {
  @convolve(@spectrum(a), @spectrum(b))
}

fn Plan.levels(self) -> Int { u64(@cosines.size).trailing_zeros() }

simd fn Plan.split_blocks(self, edit real: [F64], edit imaginary: [F64], blocks: Size) {
  half = real.size / blocks / 2
  for block in 0..blocks {
    cosine = @cosines[blocks + block]
    sine = @sines[blocks + block]
    start = 2 * half * block
    for low in start..start + half {
      high = low + half
      x = real[high] * cosine - imaginary[high] * sine
      y = real[high] * sine + imaginary[high] * cosine
      real[high] = real[low] - x
      imaginary[high] = imaginary[low] - y
      real[low] += x
      imaginary[low] += y
    }
  }
}

// Undoes split_blocks, but leaves every number doubled.
simd fn Plan.join_blocks(self, edit real: [F64], edit imaginary: [F64], blocks: Size) {
  half = real.size / blocks / 2
  for block in 0..blocks {
    cosine = @cosines[blocks + block]
    sine = @sines[blocks + block]
    start = 2 * half * block
    for low in start..start + half {
      high = low + half
      x = real[low] - real[high]
      y = imaginary[low] - imaginary[high]
      real[low] += real[high]
      imaginary[low] += imaginary[high]
      real[high] = x * cosine + y * sine
      imaginary[high] = y * cosine - x * sine
    }
  }
}
