// The shape of a peak, and how high that makes its top.
//
// A peak is a match, and so it's at a whole offset. Its top is where the correlation is really
// highest, which may be between two of those. Its crest is all that's known of that: the
// correlations at the peak and on either side. tops.stet finds where the top is.
//
// Half a sample from its top, the peak of a hum with four samples to a period has only 71% of its
// height. So peaks that fit equally can look very unequal. They have one shape, though, and the
// highest shows it best. That's the `model` here.

import ./hills

// A wave that's faster than this is too near the sample rate's limit to show its phase.
const least_cosine = -0.999

// The correlation at one whole offset, and how many moments it rests on.
pub data Height { correlation: F64, overlap: F64 }

// The correlations at three successive whole offsets. Each rests on at least `overlap` moments.
pub data Crest { before: F64, middle: F64, after: F64, overlap: F64 }

// There's none if gaps leave the offset on either side with few moments.
pub fn Crest.of(before: Height, middle: Height, after: Height) -> Crest? {
  fewest = min(before.overlap, after.overlap)
  if hills.is_thin(fewest, middle.overlap) { return none }
  Crest {
    before: before.correlation,
    middle: middle.correlation,
    after: after.correlation,
    overlap: min(fewest, middle.overlap),
  }
}

// The top's correlation, if the peak is as round as a wave.
pub fn Crest.round_top(self, model: Crest) -> F64 {
  if not @is_highest_in_the_middle() { return @middle }
  cosine = model.cosine() else return @middle
  tilt = (@after - @before) / 2.0
  top = (@middle * @middle + tilt * tilt / (1.0 - cosine * cosine)).sqrt()
  min(top, min(@middle * model.greatest_rise(), 1.0))
}

// The top's correlation, if the peak comes to a point, as a sharp signal's does. That overrates a
// round one, so it's no reason to put a peak above the model.
pub fn Crest.pointed_top(self, model: Crest) -> F64 {
  if not @is_highest_in_the_middle() { return @middle }
  cosine = model.cosine() else return @middle

  // A peak that's level on both sides is at its top already, though it may be broader than the
  // model.
  pointed = min(
    (@middle + max(@before, @after)) / (1.0 + cosine),
    @middle + (@after - @before).abs() / min(1.0 + cosine, 1.0),
  )
  max(@round_top(model), min(pointed, model.round_top(model)))
}

// How many times higher a round top of this shape is than the offsets half a sample from it.
pub fn Crest.greatest_rise(self) -> F64 {
  @cosine().map(cosine => (2.0 / (1.0 + cosine)).sqrt()) else 1.0
}

fn Crest.is_highest_in_the_middle(self) -> Bool {
  @middle > 0.0 and @middle >= max(@before, @after)
}

// The cosine of the angle that the wave turns through in one sample.
fn Crest.cosine(self) -> F64? {
  cosine = (@before + @after) / (2.0 * @middle)
  if @middle > 0.0 and cosine < 1.0 { max(cosine, least_cosine) } else { none }
}
