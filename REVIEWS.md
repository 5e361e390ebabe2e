# Reviews

## 2027-01-08, at 5ab9ba2

I drove the package from callers of my own, on `Desk` with all sixteen sliders doing the same thing, and with default settings unless I say otherwise. A mix is written here as `time:level`.

I tried random mixes with stops and locates and no hand, at top speeds of 4, 12 and 16 and tolerances of 12 and 100. In 2,400 one-minute runs with no tick missed, nothing was held, edited or written. I also tried ticks that are held up, bare and gloved pulls of three shapes from 60 to 1,000 ms, a hand that leaves just before a pass, soft still gloves, twenty passes over one fade, retimes at cuts and of 1 to 10,000, and the times of each call on sixteen mixes of an hour. Nothing panicked or was slow, and a retime broke neither of its rules.

### Bugs

**1. The ticks that a stop, a locate or a retime holds up are mistaken for a hand.**
- Input: load all sixteen with an hour's mix that has a target every 40 ms, and is at 500 until 2,000 and at 3500 from 2,480 on, with a straight fade between. Use `Desk(1, 500)` and touch mode, and run 200 ticks. Play, with a bare finger on each slider for the first 100 ticks. At 2,240, with no finger, call `locate(2240)`. Then advance the desk for 5 to 11 ms at its last powers with no tick, which is what README.md says that call does, and go on ticking.
- Right answer: no slider is held, and they finish the fade. README.md says "No stop or locate is mistaken for a hand", and rule 5 says that they follow the mix. The owner allowed a stop to hold up a few ticks, and not to drop sliders.
- What it did: 4 of 16 sliders were held after 5 ms, 13 after 8 ms and all 16 after 11 ms. They stood unpowered for 500 ms, up to 1,437 counts (35 mm) off the mix. With no ticks held up, none was held, and the worst error was 49.
- It's easier with a retime. Load the same mixes, `locate(3000)` while stopped, run 100 ticks and `retime(24, 25)`. Holding up 3 ms left 3 sliders held, 5 ms left 13, and 10 ms left all 16. In eight runs that retimed during such a glide and held up the desk for as long as the call really took, 6 to 12 ms, all 16 were held each time.
- A plain `stop` does it too, if the sliders still have far to go. With the whole rise between 2,000 and 2,040 and a stop at 2,140, holding up 5 ms left all 16 held. I saw no hold from 2 ms or less, and no edit or change to a mix from as much as 30 ms.

**2. A long pull that slows as it goes is lost altogether.**
- Input: the mix is `0:2000 3000:4000`, in touch mode, on `Desk(1, 2000)`. Run 200 ticks, and play. At 1,000 a gloved finger of the usual stiffness takes the slider, and pulls it down by 2,500 counts in 450 ms, easing out as `1 - (1 - x)²`. It stays for 200 ms, and lifts.
- Right answer: a gesture, and a dip in the mix. NOTES.md says that a gloved pull may be lost if it's "under 400 ms", and that "a slower one loses its beginning". Rule 6 says that edits retrace the hand. NOTES.md does say that the wait goes on while a hand is slowing the slider, but not that this can swallow a pull of any such length.
- What it did: the slider went down 61 mm, to 190. None of the 16 made an edit, and the mix read back as the same two targets. A pull of 2,000 counts in 420 ms made no edit on 11 of 16.
- A bare finger's limit is given as 60 ms. But a bare pull of that shape, of 2,000 counts in 150 ms, made no edit on any of the 16, and in 200 ms it made none on 5. Touch mode does write the level that it ended at.

### For the owner to decide

These follow the rules as they're written, but could hurt.

1. **A hand that has already left can latch the next pass, and flatten the whole mix.** Take `0:1000 4000:3000 6000:3000 7000:500` in latch mode. A glove pulls it to 2020 at 4,500 and lifts, and 300 ms later the host loops with `locate(0)`. That pass has no hand in it, but after 8 s the mix is `0:1000 1:2020 8000:2018 8500:500`. The gesture lasts as long as its hold, which is 50 ms for a bare finger and 500 ms for a glove. After a glove had resisted for 5 s, playing even 2 s after it lifted did this on all 16. Touch mode writes a false level at the start of the pass. One undo mends it, but the real pass can then never be undone. Should a gesture from before a pass need a fresh touch or movement to write in it?
2. **One false sign of a hand does the same in latch mode.** With the same mix, a single capacitance reading of 1000 at 4,500 replaced the final fade with a flat 3003 until the stop. A still, very soft glove (a stiffness of 0.3 or 0.4) that sprang back from a fast fade changed the mix in 2 of 160 tries.
3. **A retime can move a stopped playhead to the other side of a cut.** With `0:0 1012:0 1013:4000 5000:4000` and the playhead at 1,013, `retime(24, 25)` puts the playhead at 972 and the cut's top at 973. The resting slider then travels from 4000 to 0.
4. **A retime drops crowded targets without saying so, and can't be undone.** 24 to 25 took the dip out of `0:3000 1012:3000 1013:0 1014:3000`. A mistyped `retime(1, 10_000)` left the first mix above as `0:1000 1:3000 2:500`.
5. **Rule 8's one count adds up over passes.** Twenty short touches at 367 to 500 s of `0:1000 600000:2000`, each earlier than the last, moved the untouched level at 360 s from 1600 to 1593.
6. **Loading holds up ticks too,** which README.md doesn't say. Sixteen mixes of an hour took about 6 ms.
