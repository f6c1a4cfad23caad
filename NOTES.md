# Notes

## Open questions
- Should several recordings of one repeat be able to outvote the longer recordings' own pairings? They still can, where different instruments saw each time, since votes that agree are added up. That breaks rule 4, but the ticket left REVIEWS.md's question about it out, so README.md warns of it.
- Should a chain hold under true windows with a `loop_tolerance` of 0? Only where the pairings that round the other way have stand-ins. Any other would be rejected, and rule 5 outranks rule 11 there.

## Rules that must always hold
1. A missing sample never counts as evidence, even beside a curved drift, and never adds to the combined curve. Nor does the pattern that missing samples make, so where the gaps fall never chooses an offset.
2. An overlap below the minimum never wins.
3. The final offsets add up to zero around every loop of recordings. So do the fine offsets, apart from rounding.
4. A recording that fits nearly equally on two separate peaks, however close together and wherever their tops fall between whole offsets, is reported as ambiguous, and left out of the combined curve, whether one instrument saw both times or different ones saw each. Only a recording that can tell the two apart may settle it, so a copy of it can't, and nor can one that overlaps just it.
5. A pairing that disagrees with the rest is rejected, and moves nothing.
6. A recording is placed only on convincing evidence, and its baseline, drift and gain don't move it.
7. If the whole of a shorter recording fits nearly equally at two places on the timeline that longer ones make without it, it's the ambiguous one, however high its matches score. The longer ones keep the starts and the curve that they have without it.
8. If a recording has a convincing match, and at another place it lies beside the same samples, apart from their baseline, drift, gain and a like amount of hiss, those are nearly equal placements. So a clip that's the same, sample for sample, at two allowed places is never placed.
9. What happened before a recording began, after it ended or during its gaps never chooses between its placements.
10. No group of two or more that's left out would have placed more samples than the timeline does.
11. The placed recordings fit their windows, all at once, and the times given for moment 0 are exactly those at which they do. The loop tolerance never stretches a window, and rounding to whole samples never costs a chain its recordings under true ones.
12. Windows only rule out. They place nothing without a convincing match, and windows so wide that they allow everything change no placement, pairing or curve.
13. An offset that windows don't allow is no match and no rival, and hides nothing that's allowed. So rules 4, 7 and 8 are about allowed places.
14. Fine offsets change no placement, pairing or curve, and no time of moment 0.
15. Two recordings have a fine offset just when they have a whole one, and it's always a finite number.
16. A recording's baseline, straight drift and gain don't change a fine offset, apart from rounding.

## Other rules
- The combined curve has no slow trends, since each instrument's own drift would leave a step wherever one starts or stops.
- Of the groups of two or more recordings, the timeline is the one with the most samples in the recordings that it would place. Missing samples don't count. One recording by itself is the timeline only if no two hold together.
- Starts on one broad peak are one placement, whatever `loop_tolerance` is, and an ambiguous recording gets one start on each peak. The most convincing pairings set the starts. One on the same peak votes with them, but is rejected if it misses by more than the tolerance.
- Two peaks are separate if the correlation between them dips under four fifths of both, and by more than hiss explains. Two pairings around a loop are on one peak if they miss by no more than its width at two thirds of its height, so always if they miss by 1.
- A recording that shows no bend has just straight lines for its trend. One that shows a bend anywhere is straightened throughout.
- "A like amount of hiss" is measured against the signal. A repeat with far less gain under the same hiss is a noisier one, and may not be a rival.
- A copy that only straightening hid can rival a match, but isn't a match by itself.
- If a bang or a trend hides a recording's only match, it's placed only if that match has twice the least score on the shared moments.
- A repeat may tie two recordings together when nothing else does, when it's most of what they heard, or when hundreds of recordings heard it.
- Rule 8 doesn't cover a place where under half of the clip was seen, or up to two thirds while another instrument saw just the other time. The clip is placed at the time that was seen whole.
- A glitch isn't ignored, since it can't be told from a happening. It only has no say in how a drift bends.
- A single shared event places a recording only if the caller sets `trust_lone_event`.
- A shorter recording can't settle where an ambiguous longer one goes, if it would be a clip of a repeat at one of that one's starts. It's reported as ambiguous too. Of more than 16 starts, just 16 are tried, spread from the earliest to the latest.
- If a shorter recording fits twice only because two longer ones are falsely paired, and one of them covers the other's place and saw something else there, it's no repeat. Rule 5 wins, and the recording keeps its vote against the pairing.
- Missing samples before a recording's first sample or after its last don't change how thoroughly it's searched, so recordings may be padded to one length.
- Moment 0 is the first sample of the earliest placed recording, even if that sample is missing. A rival start may be negative.
- Of two groups with as many samples, the one with more recordings is the timeline. If those tie too, it's the one that's tied to more ambiguous recordings, and then the one whose fullest recording has more samples.
- Ambiguity is relative, so one recording is always placed if any pair matches. Of two that only match each other, in rival ways, that's the one with more samples.
- A recording that's given alone is placed at 0. If there are several and no pair matches, none is placed, and the curve is empty.
- Scores within 2 of each other are nearly equal whatever the margin, since noise alone moves them that far.
- In a pair, an offset with nearly the best correlation is a rival if it has two thirds of the best score. So a hum is ambiguous, though one of its offsets has the longest overlap. Between pairs, that holds only for a match that covers nearly all of the recording.
- A peak also contends by the height of its top, but its match has the correlation and score of its nearest whole offset. So a fast hum's rivals can look far from equal. A top only adds rivals, and places nothing.
- Once a recording has a convincing match, a nearly equal placement on any placed recording is a rival, even if its own score is under the least score. That pairing's verdict is still `no_match`.
- If the recordings' own trends lowered or hid one of a pair's peaks, its matches have the correlations and scores of just the moments that both recorded, with trends fitted to those. Both are straightened there if either bends. The curve always uses each recording's own trend.
- A pair has no match if a peak that overlaps too little outscores its best one, within `min_overlap` samples of it. That one is probably just the signal's ringing or echo.
- A `min_score` above the default only drops matches, and changes no score.
- A pair with rival matches places nothing. Either recording can still be placed by a clear match with a third, unless the third is a clip of a repeat.
- The shorter of two recordings is the one with fewer samples. The whole of it fits at two places if one place holds both its ends, and more than two thirds of it was seen at both. Scattered missing samples don't count against that.
- A clip of a repeat doesn't count toward a group's samples or recordings. If its group isn't the timeline, it's detached.
- A pairing is patchy if two sixths of its overlap have a correlation under 0.25, though each of its recordings has a pairing with 0.5 in five sixths. It can win a vote alone, but its score is never added to another's.
- When a loop is tied, the recordings on its smaller side are the ambiguous ones.
- A recording that's tied to the timeline only through an ambiguous one is left out too.
- Recordings that hang together, and together fit the rest at two starts, are a group of their own. So they're the timeline if they have more samples than the rest.
- A signal that rings has fewer independent samples, so it needs a longer overlap to convince. A hum that never dies away is the exception: any two recordings of one match, in rival ways.
- Starts that fit only a hum aren't rivals to a recording's clear match, if they wouldn't be within a pair, or fit far less closely. The hum's pairings keep their `rival_matches`. Any matches that are less than half their overlap apart count as a hum.
- A negative correlation isn't a match, so an instrument that's wired backward has to be negated first.
- A constant, a straight line or a parabola matches nothing.
- Starts on separate peaks aren't rivals if only a loop misses by that much, and that's within `loop_tolerance`. The pairing is `adjusted`.
- A signal's own slow wander is a drift that bends, if it bends by more than its smoothness explains. So a walk, a run of steps or a very smooth signal is often straightened, and its scores and curve change though no drift was added.
- Rule 1 covers a baseline that jumps at each gap only if the gaps are at least `trend_radius` long. Across a shorter one, a jump counts as a happening.
- Two recordings are in short bursts if each has gaps of half `trend_radius` or more, with no more than twice that radius between them on average. Their match goes where the changes within the bursts fit best. If the bursts share too little there, they have no match.
- A burst of under 20 samples is straightened by no more than a cubic.
- If a peak's top is ruled out, its best allowed offset stands in for it with its own correlation and score, provided that their correlations are within the ambiguity margin. Lower down, its flank is no match. The top is listed as ruled out either way.
- A recording passes on its window, and those of the recordings that it's tied to, only by pairings that hold it firmly. An ambiguous one passes on nothing, so two of those don't settle each other.
- If what a pairing's limits uncover would overturn that pairing, it passes on no limits. A recording that this leaves with fewer than two allowed starts is detached, and keeps its matches.
- A pairing that would be rejected is ruled out instead if it breaks two windows together with accepted ones.
- A shorter recording, more than two thirds of which fits nearly equally on longer ones that windows keep apart, is placed on neither, however many saw each time.
- A match that was hidden, and was found beside one that's now ruled out, needs only the least score. A rival under the least score is no match by itself.
- Where pairings together would break two windows, they vote as in a loop, and the losers are ruled out. If the vote is nearly equal, neither side places anything.
- A pair with rival matches that would all break two windows isn't ruled out by a pairing that's less convincing, or nearly equal. That pairing places nothing either.
- A clip of a repeat doesn't take on the window of a recording that's tied to it, since that one may have seen a different time of the repeat. It stays ambiguous unless its own window settles it.
- If a pairing breaks two windows together with a weaker one, the weaker gives way, even if the stronger has a lesser match that wouldn't break them. A window on the recording between them brings out the lesser match.
- Nearly equal pairings that together would break two windows keep their matches, and are `unused`. A recording that's left out by that is `detached`.
- If a group's whole offsets don't fit its windows but their tops do, its starts are rounded from the tops. A pairing that's rounded the other way is `adjusted` by 1, and its match isn't ruled out. With a `loop_tolerance` of 0 it needs a stand-in there, or the chain parts.
- A top is trusted to within three standard errors, and up to 0.1 more if it's off its whole offset. With no sound fraction, that's half a sample. Those add up along a chain, so a long one accepts a window that's a little wrong.
- A window that reaches past ±10^18 is refused.
- A fraction comes from where the top of a pairing's correlation lies between whole offsets. On a clear match of a signal that's smooth over a few samples, it's within 0.1 of the truth.
- A fraction isn't sound if hiss leaves it less certain than a whole offset is, or if a wide `loop_tolerance` has adjusted its pairing onto a separate peak.
- A pairing with no sound fraction counts at the whole offset that its recordings have on the timeline, even if its match was adjusted. Beside sound ones, it has next to no say.
- If windows rule out a peak's top and another offset stands in for it, the fine offset still goes by the top, provided that's less than a sample away. So even two recordings alone can have a fine offset that's more than half a sample from their whole one.
- A pairing that's rejected only because rounding built up along a chain has no say in fine offsets.
