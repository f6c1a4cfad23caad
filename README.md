# lineup

Several instruments recorded the same happenings, but each started at an unknown moment, and some have gaps. This Stet package works out when each one started, by correlating their samples. It puts them on one timeline, combines them into one curve, and tells you which recordings it couldn't place and why.

## Lining up some recordings

Add the package to your program with `stet add PATH/TO/THIS/FOLDER local/lineup`, and pass your recordings to `align`. They must all have the same sample rate, but their baselines, slow drifts and gains can differ.

```stet
import local/lineup
import random

fn main() {
  var rng = random.new(1)
  ground = List.filled_by(500, _ => rng.normal())

  // A recording is a List<F64?>, with none for a missing sample. from_floats turns NaN into none.
  early = lineup.from_floats(ground[..300])
  var late = lineup.from_floats(ground[120..])
  late[40..60].fill(none)
  unrelated = lineup.from_floats(List.filled_by(300, _ => rng.normal()))

  alignment = lineup.align([late, early, unrelated])
  for index, placement in alignment.placements { Console.print("{index}: {placement}") }
  Console.print("The curve has {alignment.curve.size} moments.")
}
```

```text
0: starts at 120
1: starts at 0
2: left out: it matches nothing
The curve has 500 moments.
```

The call fails with `BadSample` if a sample is NaN, infinite, or so large that removing its trend overflows. Before you rely on an answer, read the [limits and known faults](#limits-and-known-faults), since some inputs are misplaced with no warning.

[demo/main.stet](demo/main.stet) is a longer example, which draws six recordings on their timeline. You can run it with `stet run demo/main.stet`.

### Reading the answer

The timeline is counted in samples, and its moment 0 is the start of the earliest placed recording. A recording that's given alone is placed at 0. The `placements` say what became of each recording, in the order that you gave them.

| Placement | What it means |
|-|-|
| `placed(start)` | It starts at this moment, and is part of the curve. |
| `ambiguous(starts)` | It fits nearly equally at each of these starts, so it's left out. `alignment.ambiguous()` lists the indexes of such recordings. |
| `detached` | It has a match, but nothing ties it to the timeline. If the recordings fall into groups that don't overlap, the timeline is the group of two or more with the most samples. |
| `unmatched` | It matches no other recording. |

- `offset(a, b)` says how long after recording a recording b started, if both were placed.
- `curve` has a point for each moment. Its `value` is the mean of the placed recordings without their slow trends, and its `count` is the number of samples in that mean. Gains do affect the curve, so convert your recordings to one unit if you'll use it.
- `pairings` has the evidence for each pair. Each of its `matches` has an offset, an overlap, a correlation and a score. Its `verdict` says whether its one match `agrees` with the timeline, was `adjusted` to fit, was `rejected`, or is `unused` because they weren't both placed. Otherwise it has `rival_matches` or `no_match`.

### Options

You can pass options too, as in `lineup.align(recordings, lineup.Options { min_overlap: 50 })`.

| Option | Default | What it sets |
|-|-|-|
| `trend_radius` | 50 | A sample's trend is fitted to the samples within this distance. Keep it well above the length of a happening. |
| `min_overlap` | 30 | A match needs this many moments at which both recordings have a sample. |
| `min_score` | 6 | A match must be this far above chance, roughly in standard deviations. Raising it above 6 only drops matches, and changes no score. |
| `ambiguity_margin` | 0.1 | Placements are nearly equal if they're within this fraction of each other. |
| `loop_tolerance` | 1 | A pairing may miss the timeline by this many samples, and be `adjusted` rather than `rejected`. Smooth, hissy recordings often miss by a few, and are placed all the same. |
| `trust_lone_event` | false | One event can make a match only if this is set. **Set it if all you have is a single clap or flash.** It's off because any bang matches any other. |

## Windows: saying roughly when each started

If you know roughly when some recordings started, call `align_within` and give each of them a window. That's the earliest and the latest time of its first sample, missing or not. Both are included, and they're whole samples on a clock of your own.

```stet
import local/lineup { Window }
import random

fn main() {
  var rng = random.new(1)
  pump = List.filled_by(200, _ => rng.normal())
  ground = pump + List.filled_by(800, _ => rng.normal()) + pump
  recordings = [lineup.from_floats(ground), lineup.from_floats(pump)]
  Console.print("Without windows: {lineup.align(recordings).placements[1]}")

  // Each window goes with a recording's index.
  windows = Map.of_pairs([
    (0, Window { earliest: 5000, latest: 5200 }),
    (1, Window { earliest: 5900, latest: 6150 }),
  ])

  alignment = lineup.align_within(recordings, windows)
  Console.print("With windows: {alignment.placements[1]}")
  for found in alignment.pairings[0].ruled_out { Console.print("Ruled out: {found.offset}") }
  if alignment.moment_zero is some(zero) {
    Console.print("Moment 0 is from {zero.earliest} to {zero.latest}.")
  }
}
```

```text
Without windows: left out: it could start at any of [0, 1000]
With windows: starts at 1000
Ruled out: 0
Moment 0 is from 5000 to 5150.
```

- Starts are allowed if one shift onto your clock puts all those recordings inside their windows, so a single window restricts nothing. A recording with no window passes on the limits of those that it's tied to.
- Windows only rule offsets out. The rest still need `min_overlap` and `min_score`, even with exact starts, so windows never tie recordings together or rescue a match that's too weak or that a glitch or a drift hides.
- If a pair's best offset is ruled out, an allowed one beside it *stands in* for it, provided that their correlations are within `ambiguity_margin`.
- `moment_zero` has the times that moment 0 can have on your clock, if a placed recording has a window.
- The call fails with `BadWindow`, which has the recording's index, if a window ends before it begins, has no recording, or reaches past ±10^18.

## Fine offsets: fractions of a sample

Instruments don't tick at the same instants, so a whole offset can be half a sample out, and that builds up along a chain. `fine_offset` has the fraction too.

```stet
import local/lineup
import random

fn main() {
  // This makes smooth ground, with ten values to each sample.
  var rng = random.new(1), ground = List.filled_by(41_000, _ => rng.normal())
  for _ in 0..2 { ground = List.filled_by(ground.size - 20, at => ground[at..at + 20].sum()) }

  // Each of six recordings starts 600.4 samples after the one before.
  recordings = List.filled_by(6, index => {
    lineup.from_floats(List.filled_by(1000, at => ground[6004 * index + 10 * at]))
  })

  alignment = lineup.align(recordings)
  for other in [1, 5] {
    if alignment.offset(0, other) is some(whole) and alignment.fine_offset(0, other) is some(fine) {
      Console.print("0 to {other}: whole {whole}, fine {fine.to_fixed(1)}")
    }
  }
}
```

```text
0 to 1: whole 600, fine 600.4
0 to 5: whole 3000, fine 3002.0
```

Any two placed recordings have a fine offset, even if they don't overlap. It comes from the `corrections` to their starts, which are the best fit to all the pairings that agree or are adjusted, with more say for the more precise ones. So it can be more than half a sample from the whole offset. The starts and the curve stay on whole samples.

## What's proved, and what's only tested

**No proof says that a start is the true one, or that a recording which could be placed is.** Code that found no matches, placed just one recording or found no fractions would meet every claim. The proofs say that an answer is consistent, and the statistical judgments behind it are only tested.

These are proved for every call of `align` or `align_within` that returns:
- There's one pairing for each pair, in order, and its verdict is the right one for its matches and the timeline.
- No match has an `overlap` below the minimum. For a pair's first 32 matches, that's the true number of moments that both recorded. Only a cycle or a much repeated clip has more, and those overlaps are only tested.
- A pair has no matches unless one has `min_score`. Of several recordings, the `unmatched` ones are just those with no match.
- Something is placed if any pair matches or a recording is given alone, and the earliest start is 0. If two or more are placed, each has a pairing that `agrees` or is `adjusted`. That such pairings connect them all is only tested.
- Whole offsets add up to zero around any loop of placed recordings.
- An ambiguous recording has two or more different starts, in rising order.
- The curve ends with the last placed recording. Each point counts just the placed recordings that have a sample there, and its `value` is the mean of those samples without their trends, or none if there aren't any.
- The placed recordings' whole starts fit their windows all at once. `moment_zero` has just the times at which they do, or is none if none of them has a window. No match breaks its pair's own two windows, though a fine offset can. A call with a window that ends before it begins, or that has no recording, returns no answer.
- Two recordings have a fine offset just when they have a whole one, and it's a finite number. That rests on the corrections being in range, which is checked on every call.

These are proved of single stages of a call:
- Removing a trend, preparing a signal, matching a pair, placing the recordings, making the curve and fitting the fine offsets each come to an end. Neither a whole call nor the passes that windows add have such a claim.
- Without windows, a `min_score` above the default leaves a pair's matches as they were, or drops them all if none reaches it.
- The timeline is made with the clips of repeats set aside, and those are tied to no other recording. If any two others hold together, it's the group of two or more with the most samples. Finding the clips and the groups, and counting each recording's samples, are only tested.
- A pairing has a say in fine offsets only if it has one match, both its recordings are placed, and it's within `loop_tolerance`. That its fraction is under a sample is checked on every call.

The rest is only tested, on made-up recordings:
- Trends, correlations, fits and the curve are compared with slow, plain versions on input with gaps. That's what shows that missing samples add nothing to a correlation. Straightening a bent drift has no plain version, and is tested by what it leaves.
- Tests show that the right offsets are found, false pairings are rejected, rivals are noticed with the true start among them, and a clip of a repeat moves nothing. They cover bends, bangs, hums, ringing, bursts and regular gaps.
- They show that a baseline, a straight drift, a gain or padding changes no placement, and that fine offsets are close to the truth and add up around loops.
- They show that windows rule out nothing that's allowed, reach through other recordings, cost a true chain nothing and leave only allowed starts in an ambiguous recording's list. They also cover stand-ins and `ruled_out`.
- They show that a call only fails for a bad sample or window. The scripts in test/ run recordings of a million samples, long hums, and hundreds of recordings and windows.

It isn't proved that a call never panics. Indexes, integer overflow and the options' ranges are checked at run time where they aren't proved.

## Limits and known faults

The wrong answers below come with no warning. A window can cure any false match, but only if it rules that offset out.

### Signals

| Limit | Cure |
|-|-|
| A glitch or an out-of-range reading counts as a happening. One sample of 100 times the signal can hide a match, and one of 10 times can put a clip at a repeat's other time. It also spoils the curve within twice `trend_radius`. | Mark it as missing first. |
| A loud event that both recordings heard can hide their match. | Set `trust_lone_event`. |
| A match that's very short, faint, smooth or ringing may not convince, and the recording is then unmatched, even if it's a clip that fits twice. | Lower `min_score`, at more risk of a false match. |
| Unrelated recordings are sometimes placed, if they have only a handful of events, or nearly regular ones such as heartbeats. | Give windows. |
| A hum has a start in every period, and its list lacks the true one if that overlap is under about half of the longest. A clip of a very long cycle may also lack a start that's beside a bang. | Give two windows that together are well under a period wide. Wider ones shorten the list. |
| A hum with under about 2.1 samples to a period can be placed a period out, or be unmatched. | Sample it faster. |
| Hiss can move a smooth signal by a few samples, and can split a very faint peak into rival starts. | There's no cure. |
| A very smooth, wandering signal can be a sample or two out with no hiss at all, and so can its fine offset. | Lower `trend_radius`. |
| Rounding can tip a close call, in recordings with no hiss or an enormous bang. The order of the recordings can tip one too, or break a tie. | There's no cure. |
| Whole offsets drift around a long loop, which can make recordings ambiguous between starts a few samples apart. | Raise `loop_tolerance`. |

### Drifts that bend

A warm-up or a daily swing is straightened out, and does no harm if it's slow enough for its size. These limits were measured on white noise, and a radius is `trend_radius`, or 20 if that's more.

| Drift | It's harmless up to this many times the signal | It's too much at |
|-|-|-|
| A swing with a period of 15 radii or more, a warm-up with a time constant of 2 radii or more, or a parabola | 1,000,000 | No size that was tried |
| A swing of 10 radii, or a warm-up of 1 radius | 10,000 | 100,000 |
| A swing of 6 radii | 40 | 100 |

**A sharper bend counts as a happening, and can hide a match or make a false one.** So can a baseline that jumps across a gap shorter than `trend_radius`. The cure for both is a smaller `trend_radius`. A burst of under 20 samples is straightened by no more than a cubic, so a drift has to be gentler there.

Straightening has costs of its own, with no cure. A signal that wanders, steps or is very smooth is often straightened though it has no drift, which changes its scores and its curve. A barely convincing match can be lost, most often in smooth recordings of a few hundred samples, or in very smooth bursts under a large drift. A step or a long disturbance can ripple the curve up to 12 radii away.

### Gaps and bursts

Between gaps of `trend_radius` or more, each burst of samples has a trend of its own, which takes in much of a smooth signal. A `trend_radius` that's well above the gaps is the cure for the first three of these.
- Two loggers in bursts are unmatched unless the bursts share about five samples each, and more if the signal is very smooth or hissy.
- Short bursts can pull a fine offset out by a quarter of a sample, even on an exact copy.
- A lone reading between long gaps is its own trend, so it counts as 0 in the curve.
- A signal that's smooth over a whole burst can be placed a few samples toward where the gaps line up. That was seen mostly with gaps shorter than `trend_radius`, and has no cure.

### Repeats

A short clip of something that happened twice is normally ambiguous, and changes nothing else. Its window settles it if that allows just one time, and what it lies on has a window or is tied to one that has. In these cases a repeat can misplace something instead. Windows cure them if they rule out the wrong time.

| Limit | Another cure |
|-|-|
| If nobody else recorded the clip's own time, it's placed at the other. With windows, it's unmatched. | There's none. |
| If the repeat is the best tie or the only one between two instruments that each saw one time, they're lined up as if they'd seen the same moment. Adding a clip can cause that. | Overlap the long recordings more. |
| If the clip fits one time clearly better, it's placed there. That happens if the other was much noisier or only partly seen, or if the clip caught more than the repeat. Its matches can then outweigh a short overlap between longer recordings, and leave those ambiguous or misplaced. | Overlap the long recordings more. |
| If the repeat makes the longer recordings ambiguous, and each time is split between two of them, the clip can change which of them is placed, and where. | Overlap the long recordings more. |
| Several recordings of one repeat each get a vote, even if they're copies. Together they can outvote the longer recordings' own pairings, and misplace those. | Pass just one of them. |
| A bell that keeps ringing can leave much of a chain ambiguous and misplace some of it, if it's over about twice as loud as the rest or hundreds of recordings heard it. | There's none, and most of the recordings need a window, not just the ends. |
| A time that was seen only in pieces goes unnoticed, and the clip is placed at the other, unless one piece has `min_overlap` moments and a fifth of the clip. That piece must also be an almost exact copy, or have two thirds of `min_score`. | There's none. |
| A time goes unnoticed if the signal is sharper than its samples, and the instruments didn't tick nearly together then. | Sample it faster. |
| A bang that the clip missed can hide a time, if the clip is barely convincing, its drift bends too sharply, or gaps leave it few samples close together. | Mark the bang as missing. |

### Windows

- **A window that misses the truth by one sample can leave a recording unmatched, or put a clip at a repeat's other time.** `loop_tolerance` never stretches it. So make windows generous, since they only have to be narrower than the time between two repeats. If a recording that should match doesn't, look at its pairings' `ruled_out`, because your clock may be wrong.
- To fit its windows, a chain may round some pairings the other way, and those are `adjusted`. With a `loop_tolerance` of 0 the chain parts unless they have stand-ins, so leave that at 1 or more.
- A chain accepts a window that's out by a tenth of a sample or two for each pairing between, or more in hiss. There's no cure.

### Fine offsets

**A pairing with no sound fraction counts at its whole offset,** if no sound ones tie its recordings together. That happens if hiss hides the fraction, if gaps leave the offsets on either side with few moments (as when both loggers kept every other sample), or if its match is a stand-in that's a sample or more from the best fit. The cure is less hiss, fewer gaps or a wider window.

The table has the error, in samples, that 19 in 20 placed pairs stayed within. It's for an overlap of 2,000 samples, and in brackets of 300, so a longer overlap helps. Hiss is measured against the signal.

| Signal | No hiss | Hiss of 0.1 | Hiss of 0.3 | Hiss of 1 |
|-|-|-|-|-|
| Smooth over a few samples | 0.01 (0.02) | 0.01 (0.02) | 0.03 (0.06) | 0.12 (0.30) |
| Smooth over about 20 samples | 0.01 (0.03) | 0.07 (0.21) | 0.30 (0.70) | 1.7 (seldom placed) |
| Ringing, with a period of 6 samples | 0.04 (0.04) | 0.04 (0.05) | 0.04 (0.07) | 0.08 (0.20) |
| Sharp: each sample is the mean of white noise since the last | 0.09 (0.12) | 0.09 (0.12) | 0.09 (0.13) | 0.13 (0.21) |
| A walk, which is sharp close up | 0.10 (0.12) | 0.10 (0.15) | 0.14 (0.25) | 0.85 (seldom placed) |

A sharp signal's fraction is pulled toward the whole offset, so its error builds up along a chain. A signal that's sharper than that matches only if the instruments tick nearly together. The cure for both is to sample faster. Scattered gaps cost accuracy too: the first row's errors double with 30% missing, and are 0.1 with 70% missing.

### Time and memory

Time grows with the number of pairs, so pass fewer recordings if a call is too slow. On four cores, 300 recordings of 1,000 samples take about 5 s. Ten of a million samples take 12 s and 1.7 GB, or 19 s and 2.4 GB with many gaps. A pair takes about a tenth longer if it's straightened. Windows can double the time, and many wrong ones can multiply it by eight. A loud bell makes a chain of 300 take over two minutes, which windows on most of it cure.

## How it works

1. **signal/** removes each recording's trend, and adds up a pair's overlap at every offset by Fourier transforms.
2. **matching/** scores each offset by its correlation and the evidence that this rests on, and keeps the best peak and any that are nearly as good. [search.stet](matching/search.stet) has the stages that then look for what trends or gaps have hidden or moved.
3. **timeline/** joins the most convincing offsets first, votes on those that don't add up around a loop, and leaves out the recordings that have rival starts. [timeline.stet](timeline/timeline.stet) has those steps. Last, it makes the curve and fits the fine offsets.

[NOTES.md](NOTES.md) has the exact rules, and [AGENTS.md](AGENTS.md) says where the tests go.
