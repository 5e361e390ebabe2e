# Reviews

## 2027-01-08, at 5ab9ba2

I drove the package from callers of my own, on `Desk` with all sixteen sliders doing the same thing, and with default settings unless I say otherwise. A mix is written here as `time:level`.

I tried random mixes with stops and locates and no hand, at top speeds of 4, 12 and 16 and tolerances of 12 and 100. In 2,400 one-minute runs with no tick missed, nothing was held, edited or written. I also tried ticks that are held up, bare and gloved pulls of three shapes from 60 to 1,000 ms, a hand that leaves just before a pass, soft still gloves, twenty passes over one fade, retimes at cuts and of 1 to 10,000, and the times of each call on sixteen mixes of an hour. Nothing panicked or was slow, and a retime broke neither of its rules.

### Bugs

**1. The ticks that a stop, a locate or a retime holds up are mistaken for a hand.**
- Input: load all sixteen with an hour's mix that has a target every 40 ms, and is at 500 until 2,000 and at 3500 from 2,480 on, with a straight fade between. Use `Desk(1, 500)` and touch mode, and run 200 ticks. Play, with a bare finger on each slider for the first 100 ticks. At 2,240, with no finger, call `locate(2240)`. Then advance the desk for 5 to 11 ms at its last powers with no tick, which is what README.md says that call does, and go on ticking.
- Right answer: no slider is held, and they finish the fade. README.md says "No stop or locate is mistaken for a hand", and rule 5 says that they follow the mix. The owner allowed a stop to hold up a few ticks, and not to drop sliders.
- What it did: 4 of 16 sliders were held after 5 ms, 13 after 8 ms and all 16 after 11 ms. They stood unpowered for 500 ms, up to 1,437 counts (35 mm) off the mix. With no ticks held up, none was held, and the worst error was 49.
- It's easier with a retime. Load the same mixes, `locate(3000)` while stopped, run 100 ticks and `retime(24, 25)`. Holding up 3 ms left 3 sliders held, 5 ms left 13, and 10 ms left all 16. In eight runs that retimed during such a glide and held up the desk for as long as the call really took, 6 to 12 ms, all 16 were held each time.
- A plain `stop` does it too, if the sliders still have far to go. With the whole rise between 2,000 and 2,040 and a stop at 2,140, holding up 5 ms left all 16 held. I saw no hold from 2 ms or less, and no edit or change to a mix from as much as 30 ms.

**2. A long pull that slows as it goes is lost altogether.**
- Input: the mix is `0:2000 3000:4000`, in touch mode, on `Desk(1, 2000)`. Run 200 ticks, and play. At 1,000 a gloved finger of the usual stiffness takes the slider, and pulls it down by 2,500 counts in 450 ms, easing out as `1 - (1 - x)²`. It stays for 200 ms, and lifts.
- Right answer: a gesture, and a dip in the mix. NOTES.md says that a gloved pull may be lost if it's "under 400 ms", and that "a slower one loses its beginning". Rule 6 says that edits retrace the hand. NOTES.md does say that the wait goes on while a hand is slowing the slider, but not that this can swallow a pull of any such length.
- What it did: the slider went down 61 mm, to 190. None of the 16 made an edit, and the mix read back as the same two targets. A pull of 2,000 counts in 420 ms made no edit on 11 of 16.
- A bare finger's limit is given as 60 ms. But a bare pull of that shape, of 2,000 counts in 150 ms, made no edit on any of the 16, and in 200 ms it made none on 5. Touch mode does write the level that it ended at.

### For the owner to decide

These follow the rules as they're written, but could hurt.

1. **A hand that has already left can latch the next pass, and flatten the whole mix.** Take `0:1000 4000:3000 6000:3000 7000:500` in latch mode. A glove pulls it to 2020 at 4,500 and lifts, and 300 ms later the host loops with `locate(0)`. That pass has no hand in it, but after 8 s the mix is `0:1000 1:2020 8000:2018 8500:500`. The gesture lasts as long as its hold, which is 50 ms for a bare finger and 500 ms for a glove. After a glove had resisted for 5 s, playing even 2 s after it lifted did this on all 16. Touch mode writes a false level at the start of the pass. One undo mends it, but the real pass can then never be undone. Should a gesture from before a pass need a fresh touch or movement to write in it?
2. **One false sign of a hand does the same in latch mode.** With the same mix, a single capacitance reading of 1000 at 4,500 replaced the final fade with a flat 3003 until the stop. A still, very soft glove (a stiffness of 0.3 or 0.4) that sprang back from a fast fade changed the mix in 2 of 160 tries.
3. **A retime can move a stopped playhead to the other side of a cut.** With `0:0 1012:0 1013:4000 5000:4000` and the playhead at 1,013, `retime(24, 25)` puts the playhead at 972 and the cut's top at 973. The resting slider then travels from 4000 to 0.
4. **A retime drops crowded targets without saying so, and can't be undone.** 24 to 25 took the dip out of `0:3000 1012:3000 1013:0 1014:3000`. A mistyped `retime(1, 10_000)` left the first mix above as `0:1000 1:3000 2:500`.
5. **Rule 8's one count adds up over passes.** Twenty short touches at 367 to 500 s of `0:1000 600000:2000`, each earlier than the last, moved the untouched level at 360 s from 1600 to 1593.
6. **Loading holds up ticks too,** which README.md doesn't say. Sixteen mixes of an hour took about 6 ms.

## 2027-01-08, again, at 020f6ea

The code is the same as above, so that review's findings still stand. I called the package from a project that added it with `stet add`, with the same conventions. A finger has the usual stiffness unless I say otherwise.

I tried ten-minute passes with no hand, over fades, swells, stairs and jumps to the end stops, with the desk's noise, with even noise and with mains hum. In 94 of those, nothing was held or edited, and learned sticking ended within 40 of the truth. Noise that's always 3.5 counts high or low caused 44 false holds in 14 more, and no edit. I also tried small steps on 1,500 desks (no slider hunted), sticky and worn sliders, still fingers of stiffness 0.5 to 200 for 10 s, pulls of 150 ms to 6 s with and against a fade, tiny nudges, gloves that pause or come back, and rides of twenty minutes with their replay. Nothing panicked or was slow.

### Bugs

**1. A nudge that's too small to count starts a gesture long afterward, with no hand there. In latch mode, that wipes the rest of the mix.**
- Input: load all sixteen with `0:2000 30000:2000 34000:3500 50000:3500 55000:0`, in latch mode, on `Desk(2, 2000)`. Run 200 ticks, stopped. Put a gloved finger on each cap, move it up by 15 counts (0.4 mm) at a steady speed over 200 ms, and lift it. Sliders 9 and 0 move by 2.9 and 4.8 counts. Run 5,000 ticks, in which neither is held or makes an edit. Then play for 60,000 ticks with no finger, and stop.
- Right answer: no edit, and both mixes are identical. NOTES.md says that a movement of 8 counts or fewer "doesn't start a gesture", and rule 8 says that a pass with no hand leaves a mix identical.
- What it did: slider 9 started a gesture 21 s after the finger had gone, and slider 0 after 34 s, though neither had moved since. Both latched, and lost both fades. Slider 9's mix read back as `0:2000 15930:2000 15931:2007 60000:2005 60500:0`. In touch mode, each got a false stretch of a second. Without the nudge, there was no edit.
- Over 50 desks and nudges of 10 to 40 counts, 397 sliders moved without being noticed, and 26 of those had their mix changed in the next pass. This isn't the first gap above: no hold is running when the pass begins, so a host can't see it coming from `is_held`.

**2. Quick gloved pulls are lost far more often than README.md says.**
- Input: on `Desk(seed, 500)`, send each slider to 1000 and run 900 ticks. Stream a fade to 4000 over 10 s, and run 300 + seed ticks. A gloved finger then pulls it down by 737 counts (18 mm) along the least-jerk curve of tests/coasting.tests, and stays for 300 ms. I used seeds 1 to 400, so 6,400 pulls.
- Right answer: README.md says that "against the slower fades, about one in 500 is [lost] at 250 ms, and up to half are at 200 ms".
- What it did: at 250 ms, 105 made no edit, which is one in 61. At 200 ms, 5,602 made none (88%), and against a 6 s fade, 6,200 (97%). A stored mix gave much the same. None was lost at 300 or 400 ms, against ten fades of 1 to 30 s.

### For the owner to decide

These follow the rules as they're written, but could hurt. All are in touch mode, on `Desk(1, …)` unless there are several desks.

1. **A gloved hand can't hold a dip.** On a flat mix at 3000, a glove pulls down by 2,000 counts at 1,000, keeps still from 1,500 to 4,500, and comes back up. The slider stays down, but the middle of the dip is written as `1973:1024 2473:3000 3917:3000 4579:1025`. That's full level for 1.4 s, and then a fade that no hand made. A pause of 1 s wrote a spike of 660 counts. Should resistance just after a gesture carry its stretch on?
2. **A glove that comes back erases what played while it was away.** Take `0:1000 500:3000 6000:3000 6001:0 7000:0 7001:3000 20000:3000`. A still glove resists from 100 to 4,500 and lifts. At 7,500 it comes back, and moves the slider by 100 counts. The join is `4043:3000 7588:1178`, so the mute at 6,000 is gone, though no hand was there. Should a join's length have a limit?
3. **The default room can run out within a reel.** A bare finger that rides smoothly up and down by 24 mm, taking 5 s each way, ran 8 of 16 sliders out of room after 11 to 19 minutes. A slow move makes up to 28 edits a second: one pull of 2,000 counts took up to 22 edits over 2 s, and 166 over 6 s.
4. **A relaxed glove that helps a slow fade along spoils the learned friction.** With a stiffness of 3, it moved at twice the speed of a 30 s fade for up to 1.6 s. Learned sticking ended up to 181 too low, and on 30 desks, 122 of 480 sliders then counted as held after the hand had gone. I saw none of that at the usual stiffness.
