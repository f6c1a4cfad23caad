# Reviews

## 2027-01-09, at bdc60de

Tried, through a caller that isn't committed: fine offsets of smooth, sharp, ringing and rounded signals, with hiss, bangs, bends, short clips and regular gaps; hums; chains, crowds and loops, with true windows and without; 2,400 drawn scenes with and without a baseline, drift and gain; 3,000 tiny or extreme inputs with extreme options; and times with one option changed. There was no panic and no slow call. Baseline, drift and gain moved no fine offset by over 0.00001, and changed one placement, in a scene with no hiss, as README.md warns. The parts of its table of errors that I measured again held, and the demo prints what it says.

The inputs below have no hiss and no drift, and options are at their defaults.
- **Noise:** start with x = 1. For each sample, replace x by x × 48271 mod 2147483647, and take x / 2147483647 − 0.5.
- **The ground:** take 100,000 samples of noise, or as many as are needed. Twice over, replace the list by the sums of each 20 successive samples.
- **From t:** every tenth value of the ground, beginning at index 10t.
- **Keeps 10 in 60:** sample i of the recording is missing unless i mod 60 < 10.

### Bugs, worst first

**1. Two loggers that record in short bursts are placed where their gaps line up, with no warning.**
- Input: A is 9,000 samples from 0, and B is 9,000 from 723. Each keeps 10 in 60.
- Right: B starts at 723, where they share 966 moments and are the same at every one. Missing samples never count as evidence (SPEC.md, and rule 1).
- Got: B is placed at 720, the pairing `agrees` with a correlation of 0.65 and a score of 13, and the fine offset is 720. From 703, with 10 in 100, it's placed at 700. Of 30 other grounds with B from 722 to 725, eight were placed at 720, one at −3480, and the rest weren't placed. With a `trend_radius` of 100 the first input is right.

**2. A hum or a ringing signal is placed a whole period out if the instruments don't tick together.**
- Input: sample i of A is sin(2π × 0.24i), and of B is sin(2π × 0.24(i + 737.4)), which is 60 Hz at 250 samples a second. Each has 3,000 samples. The windows are [0, 0] and [733, 744].
- Right: B is ambiguous, with 737 among its starts. Its window holds three periods' peaks, and they fit equally (SPEC.md, rule 4, and "a hum has a start in every period").
- Got: B is placed at 733, the pairing `agrees`, and the fine offset is 733.3. With no windows B is ambiguous, but its starts go …, 725, 729, 750, 754, … and lack the true one. With a period of 6.5, B from 737.5 and the window [735, 746], it's placed at 744.
- It happens without windows too. In place of the ground, take g[i] = 2 × 0.995 × cos(2π / 27) × g[i − 1] − 0.995² × g[i − 2] + noise[i], from zeros. A and B are 3,000 samples from 0 and 737.3. B should be at 737, or ambiguous, and is placed at 740, with a fine offset of 740.01.

**3. True windows make a chain fall apart.**
- Input: for k from 0 to 19, recording k is 1,000 samples from 600.4k. Its window is from floor(600.4k) − 1 to ceil(600.4k) + 1.
- Right: all 20 are placed. They are with no windows, and also with narrower ones that lack the ± 1, so there are starts that these allow. README.md says that windows rule out nothing that's allowed, and that an allowed offset stands in for a top.
- Got: 7 are placed. The other 13 are `detached`, have no fine offset and are missing from the curve, and nothing is listed in `ruled_out`.
- With just [−2, 2] for the first and [11405, 11410] for the last, 3 are placed. With just the first six recordings, and their exact times [0, 0] and [3002, 3002] at the ends, 1 is. Generous windows don't save a longer chain: of 100 recordings, with ± 15 in place of ± 1, 20 are placed. NOTES.md has a rule for pairings that together would break two windows, but here every pairing and every window is true.

**4. An exact copy in short bursts matches nothing.**
- Input: A is 9,000 samples from 0, with no gaps. B is 9,000 from 737, and keeps 10 in 100.
- Right: B starts at 737, where it's the same as A at all 830 shared moments. That isn't barely convincing: with just the first 3,000 samples of each, it's placed with a score of 34.
- Got: both are `unmatched`, even with exact windows. Of 30 other grounds none was placed at 737, and with hiss of 0.1, one was. It's placed if B keeps 12 in 100, or `trend_radius` is 100.

**5. Short bursts pull a clear match's fine offset out by over 0.1.**
- Input: A is 9,000 samples from 0, and B is 9,000 from 603. Each keeps 5 in 30.
- Right: 603, to within 0.1. The signal is smooth, and they're the same at all 560 shared moments (score 29). If gaps left no sound fraction, it would be 603 too.
- Got: 602.77. From 603.3 it's 603.06, and from 602 it's 601.87.

### For the owner to decide

These are named in README.md or NOTES.md, or follow from what is, but could hurt.
- **Should rounding around a long loop make recordings ambiguous?** Take the chain of bug 3 with no windows, and add 12,408 samples from 0 of which only the first 250 and the last 249 are kept. Every pairing is true, yet 8 of the 21 are left out, with starts such as [7800, 7808] where the truth is 7805.2. A `loop_tolerance` of 8 places them all.
- **Should a loud event that both heard hide their match?** A and B are 3,000 samples from 0 and 737. Add 3000 × exp(−((t − 1500) / 3)² / 2) to both at each moment t, which is 140 times the signal. They're the same at all 2,263 shared moments, and both are `unmatched` unless `trust_lone_event` is set. README.md only warns of this for a glitch.
- **Should a caller be able to tell that a fine offset has no fraction?** When both loggers kept every other sample, it was up to 1.0 out, and looked like any other answer.
