# Reviews

## 2027-01-09, of 23fef3e

**Tried,** in Chromium:

- 80 random effects on the built page. A separate checker read their exports, and found the limit,
  the paths, the parents, the clips' areas, the minimums and No duds all kept. The page's counts and
  warnings agreed, and a frame had the same pixels when it was jumped to and stepped back to.
- 1,200 variants of the samples with No duds on. None passed its limit or kept a dud.
- Four effects of about 30,000 particles. Opening, an edit and Export each took under half a second.
- Two tabs, a frozen tab, Back to a cached page, a killed browser, a tab closed while typing, and
  full storage, which gets a notice. No saved edit was lost.
- Odd numbers and names, shortcuts in fields and under a dialog, and 300 random steps.

### Bug: No duds removes a rocket that wasn't a dud, and whose sparks have room

**Input.** The effect lasts 5 seconds, and its limit is 20.

| Emitter | Importance | Keep at least | Sends | Life | Burst |
|-|-|-|-|-|-|
| Rocket | 3 | 5% | 1 on frame 0 | 30 | 20 sparks, with a life of 10 to 50 |
| Coins | 5 | 100% | 20 on frame 60 | 60 | none |
| Dust | 1 | 100% | 20 on frame 0 | 30 | none |

With Rocket's switch off, Export reports 11 kept for it, which are the rocket and 10 sparks, and 19
for Dust. (The number of sparks depends on the seed, which was 0.) Now turn on No duds for Rocket.

**The right answer** is that the rocket and those sparks stay. It wasn't a dud, and nothing else is
alive on frames 30 to 59. TICKET.md's "Must hold" and README.md both say that a rocket is only left
out as a dud if none of its burst would have had room. README.md also says that among held
particles, the more important emitter's get room first.

**What it did.** Export reports 0 kept, 1 crowded out and 20 lost with a parent. The whole firework
is gone, frames 30 to 59 are empty, and the less important Dust has the rocket's place. The same
happened with six other seeds, and with Dust at importance 4 and no minimum.

It's rare, and needs a limit below what the minimums need, which is 21 here. A held rocket was lost
like this in 2 of 1,200 variants of the samples with random minimums and importances, and never
with the samples' own. README.md describes the case under "With a minimum", but the ticket allows
no exception.

### For the owner to decide

README.md names each of these gaps, and each was tried.

1. **Should the 30,000 count particles that never exist?** In an effect of 3 seconds, send 600 a
   second from frame 120 on, with a life of 60, so that none bursts. A burst count of 50 is refused
   with "That would make over 30,000 particles", though it would make 600. A muted emitter counts
   too: beside one of 29,900, the only one that's playing couldn't grow from 60 particles to 300.
2. **Should work drop off the Samples menu with no warning?** Start with an effect of your own, and
   open and edit a sample 11 times. After a reload, yours is gone for good. The ten entries that
   are left all read "Back to “Fireworks finale”", so they can't be told apart.
3. **Should a keyframe that leaves the line alone change the picture?** On a level clip whose only
   keyframe is on frame 30, press K on frame 0. All 120 particles get new paths.
4. **Is it all right that "the minimums need" can be well over what they need?** For 12 rockets a
   second with 26 sparks each, a fifth of the peak is 64, but a minimum of 20% asks for 107. At a
   limit of 80 the emitter is short, and the page offers to raise the phone's limit.

## 2027-01-09, a second look, of 9e91fc9

The code is the same as above, so that review's bug and questions are still open.

**Tried,** on the built page in Chromium, with emulated touch for the phones and the tablet:

- Scrolling, a double tap and two fingers at 390 wide, and scrolling on a tablet. On those, a phone
  on its side and a very small window, no number was cut off and the page was never too wide.
- Changing one setting of each sample, at 23 limits in all, with the minimums at 0. A higher
  importance never kept fewer, and No duds never cost a rocket that had a spark. A minimum that an
  emitter already met never made it short, there or when it was alone.
- Keys in menus, in lists and during a drag, reordering by keyboard, a drag that's let go outside
  the window, and a typed number that's refused or stopped.
- A file with a byte order mark and CRLF, which opens, and an exported file, which doesn't. Blocked
  storage gets a notice.
- Playing 24,000 particles at once with "Show removed". With no GPU, Pause took about a second.

### Bug: scrolling with a finger changes the settings that it starts on, and saves them

**Input.** Open the page for the first time, on a touch screen of 390 by 800. Put a finger on the
"Particle limit" slider's track, nine tenths of the way along and clear of its thumb. Swipe straight
up by 200 pixels, to scroll down to the tracks.

**The right answer** is that the page scrolls and the limit stays 500. At this width the settings
can only be reached by scrolling, and scrolling isn't an edit.

**What it did.** The page scrolled, and the limit became 750, with no notice. After a reload it's
still 750, Undo is off, and the exported file has 750 alive at once, for a phone that takes 500.

Each of the other sliders that I tried does it too. On Star blast, swipes changed Size from 17 to
33, the longest Life from 80 to 194, the top Speed from 640 to 726, and "Keep at least" from 20% to
83%. On a tablet, Gravity went from 90 to 1,130. It's common: of 60 vertical swipes from random
points in the middle of the Source, Particle and Bursts tabs, all scrolled, and 32 changed the
effect. Undo puts a change back, if it's noticed before a reload.

The test "a slider whose touch is interrupted has saved what it shows" is close to this, but its
finger slides along the track first. Here the finger never moves sideways. No real phone was tried.

### Small bug: Duplicate cuts short a name that isn't in English

**Input.** Name an emitter "Золотые монеты на экране победы", which has 31 characters, and press
Duplicate.

**The right answer** is that name with " 2" after it, as an English name of that length gets. A name
can have 40 characters.

**What it did.** The copy is "Золотые монеты на э 2", on the page and in the exported file.
"勝利画面の金色のコインが降るエフェクト", which has 19, became "勝利画面の金色のコインが 2".

### For the owner to decide

5. **Should passing through a shorter length trim the clips?** In "Level cleared", choose 6 s from
   the Length list, which keeps the focus. Then press Home, which Help lists as "First frame". The
   effect becomes 1 second long, and four of its five clips end on frame 60, with no notice. Going
   back up to 5 s leaves them there, and only Undo mends it. Left, for "Previous frame", shortens
   it too.
6. **Is it all right that one equal keeps half the other's share?** README.md names this gap. Two
   plain streams of importance 3 run for all 5 seconds, at a limit of 60. One of 600 a second that
   live 10 frames keeps 33%, and one of 60 a second that live 240 keeps 17%. The panel just says
   "Equals share."
