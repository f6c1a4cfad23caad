// Averages recordings into one curve.

// One moment of a curve. Its value is the mean of `count` samples, or none if there weren't any.
pub data Point { value: F64? = none, count: Size = 0 }

// Returns the curve from moment 0 to the end of the last recording. One with no start is left out.
pub fn combine(recordings: [List<F64?>], starts: [Size?]) -> List<Point> {
  require starts.size == recordings.size

  claim terminates
  claim every moment, point in result {
    point.count == samples_at(moment, recordings, starts, starts.size)
      and (point.value is none) == (point.count == 0)
  }

  claim every index, each in starts {
    if each is some(start) { start + recordings[index].size <= result.size }
  }

  claim result.size == 0 or any index, each in starts {
    each is some(start) and start + recordings[index].size == result.size
  }

  var points = List.filled(length(recordings, starts), Point {})
  for index, samples in recordings {
    invariant every moment, point in points {
      point.count == samples_at(moment, recordings, starts, index)
        and (point.value is none) == (point.count == 0)
    }

    if starts[index] is some(start) { mix_in(edit points, samples, start) }
  }

  points
}

fn length(recordings: [List<F64?>], starts: [Size?]) -> Size {
  var end: Size = 0
  for index, samples in recordings {
    if starts[index] is some(start) { end = max(end, start + samples.size) }
  }

  end
}

fn mix_in(edit points: [Point], samples: [F64?], start: Size) {
  claim every moment, point in points {
    if is_recorded(samples, moment - start) {
      point.count == (old points)[moment].count + 1 and point.value is not none
    } else {
      identical(point, (old points)[moment])
    }
  }

  for at, sample in samples {
    if sample is some(value) { points[start + at].add(value) }
  }
}

internal fn Point.add(edit self, sample: F64) {
  mean = @value else 0.0
  @count += 1

  // Each is divided first, since their difference could overflow.
  @value = mean + (sample / F64(@count) - mean / F64(@count))
}

// How many of the first `among` recordings have a start, and a sample at this moment.
pub spec fn samples_at(moment: Int, recordings: [List<F64?>], starts: [Size?], among: Int) -> Int {
  range_list(0, among)
    .count(index => starts[index] is some(start) and is_recorded(recordings[index], moment - start))
}

pub spec fn is_recorded(samples: [F64?], at: Int) -> Bool {
  0 <= at < samples.size and samples[at] is not none
}
