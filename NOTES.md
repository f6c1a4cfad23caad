# Notes

These are the package's rules, beyond what SPEC.md and README.md say. No question about the spec is open.

A *peak* is a whole offset at which a pair fits more closely than at those around it. Its *top* is where the correlation is really highest, which may be between two whole offsets.

## Rules that must always hold
1. **What wasn't recorded is never evidence.** A missing sample never counts, even beside a curved drift, and never adds to the combined curve. Where the gaps fall never chooses an offset. What happened before a recording began, after it ended or during its gaps never chooses between its placements.
2. **An overlap below the minimum never wins.**
3. **The final offsets add up to zero around every loop of recordings.** So do the fine offsets, apart from rounding.
4. **A recording that fits nearly equally at two allowed places is ambiguous, and is left out of the combined curve.** The places are any two separate peaks, however close together, wherever their tops fall between whole offsets, and whether one instrument saw both times or different ones saw each.
   - If it has a convincing match, and at another place it lies beside the same samples, apart from their baseline, drift, gain and a like amount of hiss, those places are nearly equal. So a clip that's the same at both, sample for sample, is never placed.
   - If the whole of a shorter recording fits twice on the timeline that longer ones make without it, it's a *clip of a repeat*. It's the ambiguous one, however high its matches score, and the longer ones keep the starts and the curve that they have without it.
   - Only a recording that can tell the two places apart may settle it. A copy of it can't, and nor can one that overlaps just it.
   - One exception is settled, and stays a known fault: where different instruments saw each time, several recordings of one repeat can outvote the longer recordings' own pairings.
5. **A pairing that disagrees with the rest is rejected, and moves nothing.**
6. **A recording is placed only on convincing evidence, and its baseline, drift and gain don't move it.** Nor do its baseline, straight drift and gain change a fine offset, apart from rounding.
7. **No group of two or more that's left out would have placed more samples than the timeline does.**
8. **The placed recordings fit their windows, all at once,** and the times given for moment 0 are exactly those at which they do. The loop tolerance never stretches a window. Rounding to whole samples never costs a chain its recordings under true windows.
   - One exception is settled: with a `loop_tolerance` of 0, each pairing that has to round the other way needs a stand-in there. Without one, rule 5 rejects it, and the chain parts.
9. **Windows only rule out.** They place nothing without a convincing match, and windows that allow everything change no placement, pairing or curve. An offset that they don't allow is no match and no rival, and hides nothing that's allowed.
10. **Two recordings have a fine offset just when they have a whole one,** and it's always a finite number. Fine offsets are fitted to the finished timeline, so no placement, pairing, curve or time of moment 0 depends on them.

## Other rules

### Trends and gaps
- A recording that shows a bend anywhere is straightened throughout, and any other has just straight lines for its trend. A signal's own slow wander is a bend, if it bends by more than its smoothness explains. A glitch has no say in how a drift bends.
- If the recordings' own trends lowered or hid one of a pair's peaks, its matches have the correlations and scores of just the moments that both recorded, with trends fitted to those. Both are straightened there if either bends. The curve always uses each recording's own trend.
- Two recordings are in short bursts if each has gaps of half `trend_radius` or more, with no more than twice that radius between them on average. Their match goes where the changes within the bursts fit best.
- Missing samples before a recording's first sample or after its last don't change how thoroughly it's searched, so recordings may be padded to one length.

### What makes a match
- A constant, a straight line or a parabola matches nothing. A negative correlation isn't a match, so an instrument that's wired backward has to be negated first.
- A signal that rings has fewer independent samples, so it needs a longer overlap to convince. A hum that never dies away is the exception: any two recordings of one match, in rival ways.
- A pair has no match if a peak that overlaps too little outscores its best one, within `min_overlap` samples of it. That one is probably just the signal's ringing or echo.
- If a bang or a trend hides a recording's only match, that match needs twice the least score on the shared moments. It needs only the least score if it was found beside one that windows have since ruled out.
- A rival under the least score, or a copy that only straightening hid, is no match by itself.

### Peaks and rivals
- Two peaks are separate if the correlation between them dips under four fifths of both, and by more than hiss explains. Starts on one broad peak are one placement, whatever `loop_tolerance` is, and an ambiguous recording gets one start on each peak.
- Scores within 2 of each other are nearly equal whatever the margin, since noise alone moves them that far.
- In a pair, an offset with nearly the best correlation is a rival if it has two thirds of the best score. So a hum is ambiguous, though one of its offsets has the longest overlap. Between pairs, that holds only for a match that covers nearly all of the recording.
- A peak also contends by the height of its top, but its match has the correlation and score of its nearest whole offset. So a fast hum's rivals can look far from equal. A top only adds rivals, and places nothing.
- Once a recording has a convincing match, a nearly equal placement on any placed recording is a rival, even if its own score is under the least score. That pairing's verdict is still `no_match`.
- Starts that fit only a hum aren't rivals to a recording's clear match, if they wouldn't be within a pair, or fit far less closely. The hum's pairings keep their `rival_matches`. Any matches that are less than half their overlap apart count as a hum.
- A pair with rival matches places nothing. Either recording can still be placed by a clear match with a third, unless the third is a clip of a repeat.

### Clips of repeats
- The shorter of two recordings is the one with fewer samples. The whole of it fits at two places if one place holds both its ends, and more than two thirds of it was seen at both. Scattered missing samples don't count against that.
- Rule 4 doesn't cover a place where under half of the clip was seen, or up to two thirds while another instrument saw just the other time. The clip is placed at the time that was seen whole. Hiss is measured against the signal, so a repeat with far less gain under the same hiss is a noisier one, and may not be a rival either.
- A shorter recording can't settle where an ambiguous longer one goes, if it would be a clip of a repeat at one of that one's starts. It's reported as ambiguous too. Of more than 16 starts, just 16 are tried, spread from the earliest to the latest.
- If a shorter recording fits twice only because two longer ones are falsely paired, and one of them covers the other's place and saw something else there, it's no repeat. Rule 5 wins, and the recording keeps its vote against the pairing.
- A repeat may tie two recordings together when nothing else does, when it's most of what they heard, or when hundreds of recordings heard it.

### Loops and votes
- The most convincing pairings set the starts. Another on the same peak votes with them, but is rejected if it misses by more than `loop_tolerance`. Two pairings around a loop are on one peak if they miss by no more than its width at two thirds of its height, so always if they miss by 1.
- Starts on separate peaks aren't rivals if only a loop misses by that much, and that's within `loop_tolerance`. The pairing is `adjusted`.
- A pairing is patchy if two sixths of its overlap have a correlation under 0.25, though each of its recordings has a pairing with 0.5 in five sixths. It can win a vote alone, but its score is never added to another's.
- When a loop is tied, the recordings on its smaller side are the ambiguous ones. A recording that's tied to the timeline only through an ambiguous one is left out too.

### Which group is the timeline
- A group's samples are those of the recordings that it would place. Missing samples don't count, and a clip of a repeat counts toward neither its samples nor its recordings. A clip on a group that isn't the timeline is detached.
- Recordings that hang together, and together fit the rest at two starts, are a group of their own. So they're the timeline if they have more samples than the rest.
- Of two groups with as many samples, the one with more recordings is the timeline. If those tie too, it's the one that's tied to more ambiguous recordings, and then the one whose fullest recording has more samples.
- One recording by itself is the timeline only if no two hold together. Of two that only match each other, in rival ways, that's the one with more samples. If there are several and no pair matches, none is placed, and the curve is empty.
- Moment 0 is the first sample of the earliest placed recording, even if that sample is missing. A rival start may be negative.

### Windows
- A stand-in has its own correlation and score, and a flank that's too low to stand in is no match. The peak's best offset is listed as ruled out either way.
- A recording passes on its window, and those of the recordings that it's tied to, only by pairings that hold it firmly. An ambiguous one passes on nothing, so two of those don't settle each other. A pairing passes on nothing if what its limits uncover would overturn it. A recording that this leaves with fewer than two allowed starts is detached, and keeps its matches.
- Pairings that together would break two windows vote as in a loop. The losers are ruled out, and so is a pairing that would otherwise be rejected, if it breaks two windows together with accepted ones. The weaker gives way even if the stronger has a lesser match that wouldn't break them, which a window on the recording between them brings out.
- If that vote is nearly equal, both sides keep their matches and are `unused`, and a recording that this leaves out is `detached`. Likewise, a pair whose rival matches would all break two windows isn't ruled out by a pairing that's less convincing or nearly equal, and that pairing places nothing either.
- A clip of a repeat stays ambiguous unless its own window settles it. It doesn't take on the window of a recording that's tied to it, since that one may have seen a different time of the repeat. If more than two thirds of it fits nearly equally on longer recordings that windows keep apart, it's placed on neither, however many saw each time.
- If a group's whole offsets don't fit its windows but their tops do, its starts are rounded from the tops. A pairing that's rounded the other way is `adjusted` by 1, and its match isn't ruled out. For that, a top is trusted to within three standard errors, and up to 0.1 more if it's off its whole offset. With no sound fraction, it's trusted to within half a sample.

### Fine offsets
- A pairing's fraction comes from its top. On a clear match of a signal that's smooth over a few samples, it's within 0.1 of the truth.
- A fraction isn't sound if hiss leaves it less certain than a whole offset is, or if a wide `loop_tolerance` has adjusted its pairing onto a separate peak. That pairing counts at the whole offset that its recordings have on the timeline, even if its match was adjusted. Beside sound ones, it has next to no say.
- A stand-in's fine offset still goes by its peak's top, provided that's less than a sample away. So even two recordings alone can have a fine offset that's more than half a sample from their whole one.
- A rejected pairing has no say, even if it's rejected only because rounding built up along a chain.
