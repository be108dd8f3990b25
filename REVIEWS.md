# Reviews

## 2027-01-09, of 23fef3e

**Tried,** in Chromium:

- 80 random effects on the built page. A separate checker read their exports, and found the limit,
  the paths, the parents, the clips' areas, the minimums and No duds all kept. The page's counts and
  warnings agreed, and a frame had the same pixels when it was jumped to and stepped back to.
- 1,200 variants of the samples with No duds on. None passed its limit or kept a dud.
- Four effects of about 30,000 particles. Opening, an edit and Export each took under half a second.
- Two tabs, a frozen tab, Back to a cached page, a killed browser, a tab closed while typing, and
  full storage, which gets a notice. No saved edit was lost.
- Odd numbers and names, shortcuts in fields and under a dialog, and 300 random steps.

### Bug: No duds removes a rocket that wasn't a dud, and whose sparks have room

**Input.** The effect lasts 5 seconds, and its limit is 20.

| Emitter | Importance | Keep at least | Sends | Life | Burst |
|-|-|-|-|-|-|
| Rocket | 3 | 5% | 1 on frame 0 | 30 | 20 sparks, with a life of 10 to 50 |
| Coins | 5 | 100% | 20 on frame 60 | 60 | none |
| Dust | 1 | 100% | 20 on frame 0 | 30 | none |

With Rocket's switch off, Export reports 11 kept for it, which are the rocket and 10 sparks, and 19
for Dust. (The number of sparks depends on the seed, which was 0.) Now turn on No duds for Rocket.

**The right answer** is that the rocket and those sparks stay. It wasn't a dud, and nothing else is
alive on frames 30 to 59. TICKET.md's "Must hold" and README.md both say that a rocket is only left
out as a dud if none of its burst would have had room. README.md also says that among held
particles, the more important emitter's get room first.

**What it did.** Export reports 0 kept, 1 crowded out and 20 lost with a parent. The whole firework
is gone, frames 30 to 59 are empty, and the less important Dust has the rocket's place. The same
happened with six other seeds, and with Dust at importance 4 and no minimum.

It's rare, and needs a limit below what the minimums need, which is 21 here. A held rocket was lost
like this in 2 of 1,200 variants of the samples with random minimums and importances, and never
with the samples' own. README.md describes the case under "With a minimum", but the ticket allows
no exception.

### For the owner to decide

README.md names each of these gaps, and each was tried.

1. **Should the 30,000 count particles that never exist?** In an effect of 3 seconds, send 600 a
   second from frame 120 on, with a life of 60, so that none bursts. A burst count of 50 is refused
   with "That would make over 30,000 particles", though it would make 600. A muted emitter counts
   too: beside one of 29,900, the only one that's playing couldn't grow from 60 particles to 300.
2. **Should work drop off the Samples menu with no warning?** Start with an effect of your own, and
   open and edit a sample 11 times. After a reload, yours is gone for good. The ten entries that
   are left all read "Back to “Fireworks finale”", so they can't be told apart.
3. **Should a keyframe that leaves the line alone change the picture?** On a level clip whose only
   keyframe is on frame 30, press K on frame 0. All 120 particles get new paths.
4. **Is it all right that "the minimums need" can be well over what they need?** For 12 rockets a
   second with 26 sparks each, a fifth of the peak is 64, but a minimum of 20% asks for 107. At a
   limit of 80 the emitter is short, and the page offers to raise the phone's limit.
