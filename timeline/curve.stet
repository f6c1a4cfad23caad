// Averages recordings into one curve.

// One moment of a curve. Its value is the mean of `count` samples, or none if there weren't any.
pub data Point { value: F64? = none, count: Size = 0 }

// Returns the curve from moment 0 to the end of the last recording. One with no start is left out.
pub fn combine(recordings: [List<F64?>], starts: [Size?]) -> List<Point> {
  require starts.size == recordings.size

  claim terminates
  claim every moment, point in result {
    point.count == samples_at(moment, recordings, starts, starts.size)
      and (point.value is none) == (point.count == 0)
  }

  claim every moment, point in result {
    identical(point.value, mean_of(values_at(moment, recordings, starts, starts.size)))
  }

  claim every index, each in starts {
    if each is some(start) { start + recordings[index].size <= result.size }
  }

  claim result.size == 0 or any index, each in starts {
    each is some(start) and start + recordings[index].size == result.size
  }

  var points = List.filled(length(recordings, starts), Point {})
  for index, samples in recordings {
    invariant every moment, point in points {
      point.count == samples_at(moment, recordings, starts, index)
        and (point.value is none) == (point.count == 0)
    }

    invariant every moment, point in points {
      identical(point.value, mean_of(values_at(moment, recordings, starts, index)))
    }

    if starts[index] is some(start) { mix_in(edit points, samples, start) }
  }

  points
}

fn length(recordings: [List<F64?>], starts: [Size?]) -> Size {
  var end: Size = 0
  for index, samples in recordings {
    if starts[index] is some(start) { end = max(end, start + samples.size) }
  }

  end
}

fn mix_in(edit points: [Point], samples: [F64?], start: Size) {
  claim every moment, point in points {
    if is_recorded(samples, moment - start) {
      point.count == (old points)[moment].count + 1 and point.value is not none
    } else {
      identical(point, (old points)[moment])
    }
  }

  claim every moment, point in points {
    if 0 <= moment - start < samples.size and samples[moment - start] is some(value) {
      identical(point.value, some(mean_with((old points)[moment].value, value, point.count)))
    }
  }

  for at, sample in samples {
    if sample is some(value) { points[start + at].add(value) }
  }
}

internal fn Point.add(edit self, sample: F64) {
  mean = @value else 0.0
  @count += 1

  // Each is divided first, since their difference could overflow.
  @value = mean + (sample / F64(@count) - mean / F64(@count))
}

// The samples that the first `among` recordings have at this moment, if they have a start.
pub spec fn values_at(moment: Int, recordings: [List<F64?>], starts: [Size?], among: Int) -> [F64] {
  require 0 <= among <= starts.size, starts.size == recordings.size
  claim result.size == samples_at(moment, recordings, starts, among)

  if among == 0 { return [] }
  earlier = values_at(moment, recordings, starts, among - 1)
  if starts[among - 1] is some(start)
      and recordings[among - 1].get(moment - start) is some(some(value)) {
    earlier + [value]
  } else {
    earlier
  }
}

// A running mean, which takes in one value at a time.
pub spec fn mean_of(values: [F64]) -> F64? {
  require values.size <= Int.max_value()

  last = values.last() else return none
  mean_with(mean_of(values[..values.size - 1]), last, values.size)
}

spec fn mean_with(earlier: F64?, value: F64, count: Int) -> F64 {
  require 1 <= count <= Int.max_value()

  mean = earlier else 0.0
  mean + (value / F64(count) - mean / F64(count))
}

// How many of the first `among` recordings have a start, and a sample at this moment.
pub spec fn samples_at(moment: Int, recordings: [List<F64?>], starts: [Size?], among: Int) -> Int {
  range_list(0, among)
    .count(index => starts[index] is some(start) and is_recorded(recordings[index], moment - start))
}

pub spec fn is_recorded(samples: [F64?], at: Int) -> Bool {
  0 <= at < samples.size and samples[at] is not none
}

// The spec takes the same steps as the code, so this shows that they make a mean: the total that it
// stands for grows by the new value, apart from rounding.
pub proof fn mean_keeps_the_total(earlier: F64, value: F64, count: Int) {
  require earlier.abs() <= 1.0e6, value.abs() <= 1.0e6, 1 <= count <= 1000
  claim (mean_with(earlier, value, count) * F64(count) - (earlier * F64(count - 1) + value)).abs()
    <= 1.0e-5
}
