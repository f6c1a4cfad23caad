# lineup

Several instruments recorded the same happenings, but each started at an unknown moment, and some have gaps. This Stet package finds their offsets by correlation. It returns a shared timeline, a combined curve, and the recordings that have rival placements.

## Using it

Add it to your program with `stet add PATH/TO/THIS/FOLDER local/lineup`.

```stet
import local/lineup
import random

fn main() {
  var rng = random.new(1)
  ground = List.filled_by(500, _ => rng.normal())

  // A recording is a List<F64?>, with none for a missing sample. from_floats turns NaN into none.
  early = lineup.from_floats(ground[..300])
  var late = lineup.from_floats(ground[120..])
  late[40..60].fill(none)

  alignment = lineup.align([late, early], lineup.Options { min_overlap: 50 })
  for placement in alignment.placements { Console.print("{placement}") }  // starts at 120, starts at 0
  Console.print("{alignment.curve.size} moments")  // 500 moments
}
```

The recordings must have the same sample rate. Every start, offset and length is in whole samples, apart from a [fine offset](#offsets-to-a-fraction-of-a-sample). `align` fails with `BadSample` if a sample is NaN, infinite, or so large that removing its trend overflows.

| In an `Alignment` | What it holds |
|-|-|
| `placements` | For each recording: `placed(start)`, `ambiguous(starts)`, `detached` (it has a match, but nothing ties it to the timeline) or `unmatched` |
| `offset(a, b)` | How long after recording a recording b started, if both were placed |
| `fine_offset(a, b)` | The same, to a fraction of a sample. It comes from the `corrections` to their starts |
| `ambiguous()` | The indexes of the recordings with rival placements |
| `curve` | For each moment, the mean `value` of the placed recordings without their trends, and the `count` of samples in it |
| `pairings` | For each pair, its `matches` (offset, overlap, correlation and score), those that windows `ruled_out`, and a `verdict`: `agrees`, `adjusted`, `rejected`, `unused`, `rival_matches` or `no_match` |
| `moment_zero` | The earliest and latest time of moment 0 on your clock, if a placed recording has a [window](#saying-roughly-when-each-started) |

Mark a glitch or an out-of-range reading as missing first. Otherwise it counts as a happening: it can hide a match or choose between two, and it spoils the curve within twice `trend_radius`. One sample of 100 times the signal can leave a recording unmatched, and one of 10 times can put a clip at a repeat's other time.

If the recordings fall into groups that don't overlap, the group of two or more with the most samples is the timeline.

Offsets don't depend on an instrument's gain. The curve does, so convert to one unit first if you'll use it.

| Option | Default | What it sets |
|-|-|-|
| `trend_radius` | 50 | A sample's trend is fitted to those within this distance. Keep it well above the length of a happening. Lower it if the drift [bends too sharply](#drifts-that-bend) |
| `min_overlap` | 30 | The fewest moments at which both recordings must have a sample |
| `min_score` | 6 | How far above chance a match must be, roughly in standard deviations. Lower it for very short, smooth or ringing recordings, at more risk of a false match |
| `ambiguity_margin` | 0.1 | Placements within this fraction of each other are nearly equal |
| `loop_tolerance` | 1 | How many samples a pairing may miss the timeline by, and be `adjusted` rather than `rejected`. Smooth, hissy recordings often miss by a few, and are placed all the same |
| `trust_lone_event` | false | Whether one event can make a match. **Set it if all you have is a single clap or flash.** It's off because any bang matches any other |

[demo/main.stet](demo/main.stet) is a whole program to start from. Build it with `stet build demo/main.stet -o tmp/demo`, and `tmp/demo` prints:

```text
roof     ━━━━━━━━━━━━━━━━━━━━━━━━ starts at 0
cellar              ━━━━··━━━━━━━━━━━━━━━━━━━━ starts at 275
porch                    ━━━━━━━━━━━━━━━━━━━ starts at 412
garden                            ━━━━━━━━━━━━━━━━━━━━━━━ starts at 630
shed     left out: it could start at any of [0, 1100]
van      left out: it matches nothing
combined ▆▇█▆▄█████▅▅▄▂▂▂▃▄▄▆█▆█▅█▅▆▃▄▄▂▂▃▄▆▄▇▅██▇▄▃▂▆██▇
rejected roof and garden at an offset of -470
```

## Offsets to a fraction of a sample

Instruments don't tick at the same instants, so a whole offset can be half a sample out, and that builds up along a chain. `fine_offset` has the fraction too.

```stet
import local/lineup
import random

fn main() {
  // Smooth ground, with ten values to each sample.
  var rng = random.new(1), ground = List.filled_by(41_000, _ => rng.normal())
  for _ in 0..2 { ground = List.filled_by(ground.size - 20, at => ground[at..at + 20].sum()) }

  // Each of six recordings starts 600.4 samples after the one before.
  recordings = List.filled_by(6, index => {
    lineup.from_floats(List.filled_by(1000, at => ground[6004 * index + 10 * at]))
  })

  alignment = lineup.align(recordings)
  for other in [1, 5] {
    if alignment.offset(0, other) is some(whole) and alignment.fine_offset(0, other) is some(fine) {
      Console.print("{whole} {fine.to_fixed(1)}")  // 600 600.4, and then 3000 3002.0
    }
  }
}
```

- Any two placed recordings have one, even if they don't overlap, and no others do. It can be more than half a sample from their whole offset. The starts and the curve stay on whole samples.
- Fine offsets are the best fit to the tops of all the pairings that agree or are adjusted, and a more precise one has more say. So they add up around any loop, apart from rounding.
- **A pairing with no sound fraction counts at its whole offset, with no warning,** if no sound ones tie its recordings together. That happens if hiss hides its top, if gaps leave the offsets on either side with few moments (as when both loggers kept every other sample), or if it stands in for a top that [windows](#saying-roughly-when-each-started) rule out and that's a sample or more away.

These errors, in samples, were measured on pairs that overlap by 2,000 samples, and in brackets by 300. Of the pairs that were placed, 19 in 20 were this close or closer. Hiss is measured against the signal, and each recording has its own.

| Signal | No hiss | Hiss of 0.1 | Hiss of 0.3 | Hiss of 1 |
|-|-|-|-|-|
| Smooth over a few samples, like the ground above | 0.01 (0.02) | 0.01 (0.02) | 0.03 (0.06) | 0.12 (0.30) |
| Very smooth, over about 20 samples | 0.01 (0.03) | 0.07 (0.21) | 0.30 (0.70) | 1.7 (seldom placed) |
| Ringing, with a period of 6 samples | 0.04 (0.04) | 0.04 (0.05) | 0.04 (0.07) | 0.08 (0.20) |
| Sharp: each sample is the mean of white noise since the last | 0.09 (0.12) | 0.09 (0.12) | 0.09 (0.13) | 0.13 (0.21) |
| A walk, which is sharp close up | 0.10 (0.12) | 0.10 (0.15) | 0.14 (0.25) | 0.85 (seldom placed) |

A sharp signal's fraction is pulled toward the whole offset, so its error can build up along a chain. One that's sharper still says little of what happened between samples, and only matches if the instruments tick nearly together. Scattered gaps cost accuracy too: with 30% missing from each, the errors in the first row were about twice as large, and with 70% they were 0.1 even with no hiss.

Every call works out the fractions. That took up to 3% longer on most inputs, and 9% on very smooth recordings with no hiss.

## Saying roughly when each started

Call `align_within` to give any of the recordings a window: the earliest and latest time of its first sample, missing or not. Both are included, and they're whole samples on a clock of your own.

```stet
import local/lineup { Window }
import random

fn main() {
  var rng = random.new(1)
  pump = List.filled_by(200, _ => rng.normal())
  ground = pump + List.filled_by(800, _ => rng.normal()) + pump
  recordings = [lineup.from_floats(ground), lineup.from_floats(pump)]
  Console.print("{lineup.align(recordings).placements[1]}")  // left out: it could start at any of [0, 1000]

  // Each window goes with a recording's index.
  windows = Map.of_pairs([
    (0, Window { earliest: 5000, latest: 5200 }),
    (1, Window { earliest: 5900, latest: 6150 }),
  ])

  alignment = lineup.align_within(recordings, windows)
  Console.print("{alignment.placements[1]}")  // starts at 1000
  for found in alignment.pairings[0].ruled_out { Console.print("ruled out {found.offset}") }  // ruled out 0
  if alignment.moment_zero is some(zero) {
    Console.print("moment 0 is from {zero.earliest} to {zero.latest}")  // from 5000 to 5150
  }
}
```

**Make windows generous.** They only have to be narrower than the time between two repeats. One that misses the truth by a single sample can leave a recording unmatched, or put a clip at a repeat's other time, and `loop_tolerance` never stretches it. If a recording that should match doesn't, look at its pairings' `ruled_out`: your clock may be wrong.

- Starts are allowed if one shift onto your clock puts all those recordings inside their windows. So a single window restricts nothing.
- Windows only rule out. An offset that isn't allowed is no match and no rival, and hides nothing. The rest still need `min_overlap` and `min_score`, even with exact starts.
- If a peak's top is ruled out, its best allowed offset stands in for it, provided that their correlations are within `ambiguity_margin`.
- Whole offsets drift along a chain, so windows are tested against the pairings' tops. If a chain needs it, its starts are rounded from those, and the pairings that round the other way are `adjusted`. **That needs a `loop_tolerance` of 1 or more,** unless they have stand-ins. Tops are a little uncertain, so a chain also accepts a window that's out by a tenth of a sample or two for each pairing between, or more in hiss.
- A recording with no window passes on the limits of those that it's tied to. Where pairings together would break two windows, the least convincing is ruled out, as in a loop. If two are nearly equal, neither places anything.
- The call fails with `BadWindow`, which has the recording's index, if a window ends before it begins, has no recording, or reaches past ±10^18.

| Limit | Do windows cure it? |
|-|-|
| A clip of a repeat is ambiguous | Yes, if its window allows just one time, and what it lies on has a window or is tied to one that has |
| A hum has a start in every period | Yes, if the two windows together are well under a period wide. Wider ones shorten the list |
| [A repeat that the recordings can't settle](#repeats-that-the-recordings-cant-settle) misplaces something | Yes, if they rule out the wrong time. A clip whose own time nobody else recorded is then unmatched |
| A loud bell misplaces a chain, and makes it slow | Yes, if most recordings have one. Windows on just its ends aren't enough |
| A glitch, a sharp bend or a jumping baseline makes a false match | Only if that offset is ruled out |
| A match is too short, faint or smooth to convince, or something in the recordings hides it | No |
| Groups that don't overlap are detached | No. Windows never tie recordings together |

A pair is searched again when one of its peaks is ruled out, so windows can make a call take about twice as long. Many wrong ones cost more: 150 recordings that all overlapped, with 50 windows from three clocks that disagreed, took 8 s in place of 1.

## How it works

1. **signal/** removes trends with a sliding straight-line fit, after straightening a drift that bends with polynomials. It adds up each pair's overlap at every offset by Fourier transforms.
2. **matching/** scores each offset by its correlation and by how much independent evidence that rests on. It keeps the best peak, and any that are nearly as good. Peaks that fall just short of `min_score` place nothing, but can still rival a match with another recording. A trend takes in what happened while the other instrument wasn't recording, which can lower a peak or hide it. So the pair is also slid by its changes over a few samples, and a peak that's in doubt is scored again on just the moments that both recorded. If either was straightened, the ways that their raw samples turn or step are slid too, to find a copy that straightening hid. A peak's top is found between whole offsets from its height at three of them, and peaks contend by their tops too. A match of two loggers in short bursts is checked against the changes within the bursts.
3. **timeline/** joins the most convincing offsets first, and rejects those that don't add up around a loop. Several pairings that agree can outvote a stronger one, unless they match in only a part of their overlaps, as those that share just a bell or a jingle do. Offsets on one broad peak vote together. A tied vote, or a recording that fits the others in two places, is ambiguous, and those that would move with it can't settle that. Starts that fit only a hum don't rival a clearly better match. A short clip that fits in two places is judged on the timeline that's made without it, so it can't move the longer recordings. With windows, the ties that this makes rule out more offsets, and it's all done again until they don't. Last, the fine offsets are fitted to the pairings' tops by least squares.

Time grows with the number of pairs. On four cores, 10 recordings of 100,000 samples took 1 s, 10 of a million took 12 s and 1.7 GB, and 300 of 1,000 took 5 s. With more than a few gaps in each, the 10 of a million took 19 s and 2.4 GB.

## Drifts that bend

A warm-up or a daily swing neither hides a match nor makes one, with or without gaps, if it's slow enough for its size. These limits were measured on white noise of 3,000 samples, and a radius is `trend_radius`, or 20 if that's more:

| Drift | Harmless up to this many times the signal | Too much at |
|-|-|-|
| A swing with a period of 15 radii or more, a warm-up with a time constant of 2 radii or more, or a parabola | 1,000,000 | Not found |
| A swing of 10 radii, or a warm-up of 1 radius | 10,000 | 100,000 |
| A swing of 6 radii | 40 | 100 |

**A sharper bend counts as a happening.** It can hide a match or make a false one, with no warning. So can a baseline that jumps across gaps shorter than `trend_radius`. A smaller `trend_radius` is the cure for both.

A burst of under 20 samples is straightened by no more than a cubic, so a drift has to be gentler there.

A recording is only straightened if it shows a bend, and a smooth signal looks like one. That has some costs:
- A match that's barely convincing can still be lost. For smooth recordings of a few hundred samples, up to half were, at the worst sizes of drift. A very smooth signal in short bursts lost more, under a drift of 1,000 times its size.
- A signal that wanders, steps or is smooth over a whole radius is often straightened though it has no drift. Of barely convincing matches, that cost steps 4% and the smoothest signals 8%, and gained walks 5%.
- A pair takes about a tenth longer if either is straightened.
- In a recording that's straightened, a step or a long disturbance can ripple the curve up to 12 radii away.

## Loggers that record in bursts

Between gaps of `trend_radius` or more, each burst has a trend of its own, which takes in much of a smooth signal. **The bursts have to share about five samples each, and more if the signal is very smooth or hissy. Otherwise the recordings are unmatched.** With the smooth ground above, two loggers that kept 10 samples in 60 were placed if their bursts were up to 5 samples out of step, and two that kept 5 in 60 only if they were in step. A `trend_radius` that's well above the gaps is the cure.

A signal that's smooth over a whole burst can still be placed a few samples toward where the gaps line up. That was seen mostly with gaps shorter than `trend_radius`.

## Repeats that the recordings can't settle

A clip of something that happened twice is ambiguous, and changes nothing else, if the longer recordings line up without it and it fits both times nearly equally. Their baseline, drift and gain don't matter, and nor does what happened before the clip began, after it ended or during its gaps. Otherwise it can look just like a clip of something that happened once:
- **Nobody else recorded one of the times.** The clip is placed at the other.
- **The repeat is the best tie, or the only one, between two instruments that each saw one time.** They're lined up as if they'd seen the same moment. This can be caused by adding a clip, if they didn't match at all without it.
- **It fits one time clearly better,** because the other time was much noisier for its loudness or only partly seen, or because the clip caught more than the repeat. It's placed at the better one. Both its matches vote, and can outweigh a short overlap between the longer recordings, which leaves those ambiguous or misplaced.
- **The repeat makes the longer recordings ambiguous, and each time is split between two of them.** The clip can then change which of them is placed, and where.

A longer overlap between the long recordings is the cure for the last three, and windows can cure all four.

Something that keeps happening, such as a bell, seldom upsets a chain of a few dozen recordings if it's no more than about twice as loud as the rest. If it's louder, or hundreds of recordings heard it, many are left ambiguous and **some can be misplaced with no warning**. So many false pairings are slow too: a chain of 300 took over two minutes.

Even a repeat that was seen whole can go unnoticed, and the clip be placed at the other time:
- **It was seen only in pieces, and no piece stands out.** One has to have `min_overlap` moments and a fifth of the clip. Unless it's an almost exact copy, it also needs two thirds of `min_score`, which a hissy piece of a smooth signal may lack.
- **The signal is sharper than its samples,** and at that time the instruments didn't tick nearly together.
- **A bang that the clip missed hides it, and the changes don't show it.** They may not if the clip is barely convincing, if its drift bends too sharply, or if gaps leave few pairs of samples a short way apart.

A clip that's too short or smooth to convince anywhere is unmatched, not ambiguous. A clip of a cycle with very many periods is ambiguous, but its starts may lack one that's beside a bang.

## Known faults

[REVIEWS.md](REVIEWS.md) has inputs for all but the last.
- **Short bursts can pull a fine offset out** by a quarter of a sample, even on an exact copy.
- **A very smooth, wandering signal can be placed a sample or two out,** with no hiss, and so can its fine offset. A smaller `trend_radius` helps.
- **Several recordings of one repeat each get a vote,** even if they're copies. Together they can outvote the longer recordings' own pairings, and misplace those with no warning.
- **Rounding around a long loop can make recordings ambiguous** between starts a few samples apart. Raise `loop_tolerance`.
- **A loud event that both heard can hide their match,** unless you set `trust_lone_event`.
- **A hum's list of starts lacks the true one** if that overlap is under about half of the longest.
- **A lone reading between long gaps is its own trend,** so it counts as 0 in the curve.
- **Unrelated heartbeats, or other nearly regular pulses, are sometimes placed.**
- **A hum with under about 2.1 samples to a period can be placed a period out,** or be unmatched, since one of its peaks may hardly show at any whole offset.

## What's proved, and what's tested

Proved of `align_within`, for every call that returns, and so of `align`, which is proved to be the same with no windows:
- **Pairings.** There's one for each pair, in order. Its verdict is the right one for its matches and the whole offsets on the timeline.
- **Overlaps.** No match has an `overlap` below the minimum, and for a pair's first 32 matches, that's the true number of moments that both recorded. Only a cycle or a much repeated clip has more, and their overlaps are only tested.
- **Evidence.** A pair has no matches unless one has `min_score`. Of several recordings, the `unmatched` ones are just those with no match. If two or more are placed, each has a pairing that `agrees` or is `adjusted`. That such pairings connect them all is only tested.
- **The timeline.** An `offset` is the difference of two starts, so whole offsets add up to zero around any loop of placed recordings. The earliest start is 0, and something is placed if any pair matches or a recording is given alone.
- **Ambiguity.** An ambiguous recording has two or more different starts, in rising order. That every rival is noticed, and that the true start is among them, are only tested.
- **The curve.** It ends with the last placed recording. Each point's `count` is the number of placed recordings with a sample there, so it includes no missing sample and no ambiguous recording. Its `value` is the mean of just those samples, without their trends, or none if there aren't any. That the trends are right, and that rounding leaves it close to the exact mean, are tested.
- **Windows.** The placed recordings' whole starts fit their windows all at once, and `moment_zero` has just the times at which they do, or is none if none of them has one. No match breaks its pair's own two windows, though a fine offset can. A call with a window that ends before it begins, or that has no recording, doesn't return an answer.

Proved of any `Alignment`: two recordings have a fine offset just when they have a whole one, and it's a finite number. That rests on the corrections being in range, which is checked on every call. It isn't proved that fine offsets add up around a loop.

**None of this says that a start is the true one, or that a recording which could be placed is.** Code that found no matches, placed just one recording or found no fractions would meet every claim here. Those jobs are only tested, and [REVIEWS.md](REVIEWS.md) has inputs on which they go wrong.

Proved of single stages of a call:
- Removing a trend, preparing a signal, matching a pair, placing the recordings and making the curve each come to an end. That says nothing of how long they take, and neither `align` nor the passes that windows add have such a claim.
- Without windows, a `min_score` above the default leaves a pair's matches as they were, or drops them all if none reaches it.
- If any two recordings hold together without the clips of repeats, the timeline is the group of two or more with the most samples. That the groups are right, and each recording's count of samples, are only tested.
- The timeline is the one that's made with the clips of repeats set aside, and those are tied to no other recording. Which recordings are clips is only tested, and so is that the longer ones keep their starts.
- A pairing has a say in fine offsets only if it has one match, both its recordings are placed, and it's within `loop_tolerance`. That its top is less than a sample from its match is checked on every call, and one that's further gives no fraction. Finding a top, and fitting the fine offsets, each come to an end.

Only tested:
- Trends, correlations and fits, against plain versions on generated input with gaps. That includes the matches that are scored again on their shared moments. This is what shows that missing samples add nothing to a correlation. Straightening has no plain version, and is tested by what it leaves of parabolas, swings and glitches.
- That a slow bend of up to 10,000 times the signal neither hides a match nor makes one, that a straight drift isn't straightened, and that short, smooth and spiky clips are placed about as often as by straight lines.
- That starts on one broad peak are one placement, and those on separate peaks rivals. Very faint matches can still be split.
- That a baseline, a straight drift, a gain or missing samples after a recording's end change no placement. Rounding can still tip a close call, in recordings that have no hiss at all or an enormous bang. The order of the recordings can tip one too, or break a tie.
- That the right offsets are found, false pairings rejected and ambiguity noticed, that a clip of a repeat moves nothing, and that what a clip didn't record doesn't choose its place, on made-up recordings. These are statistical judgments. Noise can move a smooth signal's offset by a few samples, and recordings with only a handful of events occasionally match by chance.
- The rest of what windows do: that they rule out nothing that's allowed, reach through other recordings and leave only allowed starts in an ambiguous recording's list, what stands in for a peak, what `ruled_out` lists, and that very wide ones change nothing.
- How close a fine offset is to the truth, that a baseline, a straight drift or a gain doesn't change it, and that a false pairing, a hissy third recording or a bang outside the overlap leaves it alone, or nearly.
- That a clip that's the same at two allowed places isn't placed, even where straightening treats them differently.
- That a copy of an ambiguous recording, or one that overlaps just it, doesn't settle it, that peaks are rivals wherever their tops fall, that a hum doesn't rival a clear match, that gaps between bursts don't choose an offset, and that true windows cost a chain no recording.
- That a call only fails for a bad sample or window, which it names.
- That unrelated signals don't match just because they ring, that a too-short overlap isn't swapped for a peak beside it, that regular gaps make no rivals, and that a huge sample changes no straight trend far from it, and a bent one little.
- Recordings of a million samples, the fine offsets of 300, and the time that long hums and hundreds of windows take, by `stet test --scripts`.

It isn't proved that `align` never panics. Indexes, integer overflow and the options' ranges are checked at run time where they aren't proved.
