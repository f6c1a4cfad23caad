# Reviews

Bugs 1, 2, 3, 4, 6 and 7 have since been fixed. README.md warns of the rest, and of the questions for the owner.

## 2027-01-09, at bdc60de

Tried, through a caller that isn't committed: fine offsets of smooth, sharp, ringing and rounded signals, with hiss, bangs, bends, short clips and regular gaps; hums; chains, crowds and loops, with true windows and without; 2,400 drawn scenes with and without a baseline, drift and gain; 3,000 tiny or extreme inputs with extreme options; and times with one option changed. There was no panic and no slow call. Baseline, drift and gain moved no fine offset by over 0.00001, and changed one placement, in a scene with no hiss, as README.md warns. The parts of its table of errors that I measured again held, and the demo prints what it says.

The inputs below have no hiss and no drift, and options are at their defaults.
- **Noise:** start with x = 1. For each sample, replace x by x × 48271 mod 2147483647, and take x / 2147483647 − 0.5.
- **The ground:** take 100,000 samples of noise, or as many as are needed. Twice over, replace the list by the sums of each 20 successive samples.
- **From t:** every tenth value of the ground, beginning at index 10t.
- **Keeps 10 in 60:** sample i of the recording is missing unless i mod 60 < 10.

### Bugs, worst first

**1. Two loggers that record in short bursts are placed where their gaps line up, with no warning.**
- Input: A is 9,000 samples from 0, and B is 9,000 from 723. Each keeps 10 in 60.
- Right: B starts at 723, where they share 966 moments and are the same at every one. Missing samples never count as evidence (SPEC.md, and rule 1).
- Got: B is placed at 720, the pairing `agrees` with a correlation of 0.65 and a score of 13, and the fine offset is 720. From 703, with 10 in 100, it's placed at 700. Of 30 other grounds with B from 722 to 725, eight were placed at 720, one at −3480, and the rest weren't placed. With a `trend_radius` of 100 the first input is right.

**2. A hum or a ringing signal is placed a whole period out if the instruments don't tick together.**
- Input: sample i of A is sin(2π × 0.24i), and of B is sin(2π × 0.24(i + 737.4)), which is 60 Hz at 250 samples a second. Each has 3,000 samples. The windows are [0, 0] and [733, 744].
- Right: B is ambiguous, with 737 among its starts. Its window holds three periods' peaks, and they fit equally (SPEC.md, rule 4, and "a hum has a start in every period").
- Got: B is placed at 733, the pairing `agrees`, and the fine offset is 733.3. With no windows B is ambiguous, but its starts go …, 725, 729, 750, 754, … and lack the true one. With a period of 6.5, B from 737.5 and the window [735, 746], it's placed at 744.
- It happens without windows too. In place of the ground, take g[i] = 2 × 0.995 × cos(2π / 27) × g[i − 1] − 0.995² × g[i − 2] + noise[i], from zeros. A and B are 3,000 samples from 0 and 737.3. B should be at 737, or ambiguous, and is placed at 740, with a fine offset of 740.01.

**3. True windows make a chain fall apart.**
- Input: for k from 0 to 19, recording k is 1,000 samples from 600.4k. Its window is from floor(600.4k) − 1 to ceil(600.4k) + 1.
- Right: all 20 are placed. They are with no windows, and also with narrower ones that lack the ± 1, so there are starts that these allow. README.md says that windows rule out nothing that's allowed, and that an allowed offset stands in for a top.
- Got: 7 are placed. The other 13 are `detached`, have no fine offset and are missing from the curve, and nothing is listed in `ruled_out`.
- With just [−2, 2] for the first and [11405, 11410] for the last, 3 are placed. With just the first six recordings, and their exact times [0, 0] and [3002, 3002] at the ends, 1 is. Generous windows don't save a longer chain: of 100 recordings, with ± 15 in place of ± 1, 20 are placed. NOTES.md has a rule for pairings that together would break two windows, but here every pairing and every window is true.

**4. An exact copy in short bursts matches nothing.**
- Input: A is 9,000 samples from 0, with no gaps. B is 9,000 from 737, and keeps 10 in 100.
- Right: B starts at 737, where it's the same as A at all 830 shared moments. That isn't barely convincing: with just the first 3,000 samples of each, it's placed with a score of 34.
- Got: both are `unmatched`, even with exact windows. Of 30 other grounds none was placed at 737, and with hiss of 0.1, one was. It's placed if B keeps 12 in 100, or `trend_radius` is 100.

**5. Short bursts pull a clear match's fine offset out by over 0.1.**
- Input: A is 9,000 samples from 0, and B is 9,000 from 603. Each keeps 5 in 30.
- Right: 603, to within 0.1. The signal is smooth, and they're the same at all 560 shared moments (score 29). If gaps left no sound fraction, it would be 603 too.
- Got: 602.77. From 603.3 it's 603.06, and from 602 it's 601.87.

### For the owner to decide

These are named in README.md or NOTES.md, or follow from what is, but could hurt.
- **Should rounding around a long loop make recordings ambiguous?** Take the chain of bug 3 with no windows, and add 12,408 samples from 0 of which only the first 250 and the last 249 are kept. Every pairing is true, yet 8 of the 21 are left out, with starts such as [7800, 7808] where the truth is 7805.2. A `loop_tolerance` of 8 places them all.
- **Should a loud event that both heard hide their match?** A and B are 3,000 samples from 0 and 737. Add 3000 × exp(−((t − 1500) / 3)² / 2) to both at each moment t, which is 140 times the signal. They're the same at all 2,263 shared moments, and both are `unmatched` unless `trust_lone_event` is set. README.md only warns of this for a glitch.
- **Should a caller be able to tell that a fine offset has no fraction?** When both loggers kept every other sample, it was up to 1.0 out, and looked like any other answer.

## 2027-01-09, at 881121e

A second review of the same code, which looked where the first didn't. The first one's bugs are still open.

Tried, through a caller that isn't committed: 17 kinds of signal, such as counts, meters, switches, heartbeats and walks, in related pairs, unrelated pairs and groups of up to 9; 12 settings of the options, with gaps and without; a hum on top of a signal, in chains and crowds; scenes with a repeat, and with a recording given twice; dense chains of up to 60; the curve beside gaps; and times with up to 100 recordings, or 500,000 samples and 30 clips.

What held:
- There was no panic. The slowest call took 18 s, for 100 recordings of a loud hum that all overlapped.
- In 800 scenes, reversing the order, padding, an unrelated recording and a wide `loop_tolerance` changed no offset, nor what was placed. True windows lost or misplaced nothing there. Baseline, drift and gain made one recording ambiguous.
- README.md's table of bending drifts held for swings and warm-ups, with no gaps and with seven kinds.

The inputs below use the noise of the first review, with no hiss, drift or windows, and options are at their defaults. A range a..b counts from 0, and leaves out its end.

### Bugs, worst first

**6. An ambiguous recording is placed at the wrong time, with no warning, once another overlaps just it.**
- Input: take the noise, with 1800..2100 replaced by a copy of 300..600. A is 0..2100, with 600..1200 missing. B is 1300..2100, C is 300..1000, and D is 700..1150.
- Right: C is ambiguous, at 300 or 1800, as it is without D, and D is left out with it. C is the same as A for 300 samples at both starts. D shares no recorded moment with A or B at either, so it can't choose (SPEC.md, and rules 4 and 8).
- Got: C is placed at 1800 and D at 2200, each 1,500 late, and both are in the curve. Nothing is ambiguous or rejected. That's so in all 24 orders, and in 30 of 30 tries with hiss of 0.1. A second copy of C in place of D does the same.
- It happens without gaps too. Replace 2400..3000 of the noise by a copy of 300..900, and give 300..2400, 500..1400 and 1700..2800. The last is ambiguous, at −700 or the true 1400. Give it twice, and both copies are placed 700 before the first recording, at the start that has less evidence.

**7. A hum makes a chain of clear matches ambiguous, from the third recording on.**
- Input: add 0.3 × sin(2πi / 20) to sample i of the noise. That hum is three quarters as loud as the noise. A, B and C are 0..3000, 2700..5700 and 5400..8400.
- Right: they start at 0, 2700 and 5400. A and B alone are placed, and so are B and C. Each of those pairs is the same at all 300 shared moments, and has one match, with a score of 55 or 46. The hum alone gives a correlation of about 0.38 and a score of at most 18, which isn't nearly equal by any rule in NOTES.md.
- Got: only B is placed. A and C are ambiguous, with 114 and 113 starts, and the curve has 3,000 moments in place of 8,400. It's the same with hiss of 0.1, and they're still ambiguous with an `ambiguity_margin` of 0. Windows of ±100 cure it.
- Of a chain of 20 like this, 2 are placed, and with a hum of 0.4, just 1. If the three overlap by 100, a hum of 0.15 is enough. If they overlap by half, 0.6 is.

**8. An exact copy of a smooth, wandering signal is placed a sample or two out, and so is its fine offset.**
- Input: take the noise from x = 4, and twice over, replace it by its running totals, as a position is made from an acceleration. A is 0..3000, and B is 1200..4200.
- Right: 1200, where they're the same at all 1,800 moments, and a fine offset within 0.1 of that (TICKET.md). README.md allows a few samples for noise, but there's no hiss here.
- Got: B is placed at 1198, with a correlation of 0.994 and a score of 15, and the fine offset is 1198. With a `trend_radius` of 20 it's placed at 1200.
- Over seeds 1 to 10, with B from 100, 200, … 2000, 192 pairs were placed. Of those, 54 had the wrong start, and 23 a fine offset that was over 0.1 out.

### For the owner to decide

These are named in README.md or NOTES.md, or follow from what is, but could hurt.
- **Should a recording that's given twice vote twice?** Replace 2100..2900 of the noise by a copy of 900..1700, and give 300..2600, 2000..3500, 2300..4700 and the clip 600..1400. The long ones are rightly at 0, 1700 and 2000, and the clip is ambiguous. Give the clip twice, and they're at 0, 500 and 800, with two exact matches `rejected` and nothing ambiguous. Two channels of one logger would do the same.
- **Should a hum's list of starts include those with a shorter overlap?** Add 10 × sin(2πi / 20) to the noise, and give 0..3000 and 2200..5200. The starts run from −1460 to 1460, and lack the true one, where 800 samples are the same. That follows from the rule about two thirds of the best score, but a caller who picks from the list can't get it right.
- **Should a lone reading count as 0 in the curve?** A is 0..3000 of the noise. B is 500..3000, but after its first 1,000 samples it keeps only every 60th. Each such reading is its own trend, so the curve there is just half of what A alone gives, though both read the same, and its `count` is 2.
- **Should unrelated heartbeats match?** Of 150 unrelated pairs of 3,000 samples, with a pulse every 80 samples, give or take 3, seven were placed and 138 were ambiguous. README.md warns of chance matches only for a handful of events, and these have 37 each.
