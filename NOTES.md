# Notes

## Rules that must always hold
1. A slider that I'm known to be touching gets no motor power.
2. Movement that the motor caused, even the coasting after it's cut, is never recorded as my edit.
3. A slider that's resting within tolerance stays unpowered.
4. Times strictly increase, in each slider's edits and in each stored mix.
5. The sliders follow the mix, and glide there without a jolt.
6. My edits, played back, retrace what my hand did.
7. All sixteen sliders are serviced in every tick, well before the next. A tick takes no memory, and no longer for a longer mix.
8. A pass changes a mix only in the stretches that a hand began, with their joins and returns. Elsewhere it stays within one count of what it was. If no hand touches or moves the slider in that pass, it's identical, whatever happened before.
9. A retime only moves a mix in time, and makes up no level. If it's refused, it changes nothing on any slider.
10. An untouched slider that has stood still for 2 s never starts a gesture, playing or stopped.
11. Ticks that a stop, locate, retime or load holds up for as much as 20 ms aren't taken for a hand.

## Other rules

### Following
- If a streamed mix has run out, its next line starts when its target is added. A target whose time has passed takes effect at once.
- A stored mix joins a fade in its middle, and stands still while the playhead does. Streamed targets and edits always go by the driver's own clock.
- A slider wakes when it reads more than 4 counts outside its tolerance, so it may rest up to 8 outside it. It doesn't wake if the mix will reach it within 32 ms.
- Rule 3 doesn't cover a slider that sticks in the middle of a move. In a slow fade, one can stand powered within tolerance for about 115 ms.
- Friction is learned only from moves that finish, and never as less than none. After two resisted moves in a row it's forgotten, in case the slider has got dirty.

### Hands
- A move has been resisted if the slider doesn't come loose under 65% power, is held back or pulled along as it glides, or goes back by more than 8 counts as it lands.
- A hand keeps a slider for 50 ms after a touch, or for 500 ms after any movement or resistance with no touch. Each resisted move in a row doubles that, up to 4 s, until a move finishes. A touch cuts any longer hold back to 50 ms.
- Rule 2 comes before rule 6, so nothing is recorded for 64 ms after the motor stops or the driver starts. That wait goes on, 32 ms at a time, while the slider is still slowing down, and once more if it ran on a millimeter before it stopped or turned. With no touch, it lasts at least 96 ms if the slider ran on over 8 counts and stopped, or is going back against the motor's last push.
- A gesture starts with a movement of more than 8 counts, and lasts as long as the hold. The count starts afresh when that wait or a hold ends. With no touch it goes back only 0.9 to 1.8 s, but a bare finger can be as slow as it likes.
- In the three ticks after a stop, locate, retime or load, any sudden travel onward is taken for a hold-up. A glove then isn't looked for in the next 10 ticks, and the wait after the motor can last 32 ms longer.

### Passes
- Writing begins with a gesture, or with a bare finger once the wait after the motor is over, even if it keeps still. The slider has to be touched, or moved more than 8 counts, in that same pass. If it moved that far in the 16 ms before the pass, it may have been thrown, so with no touch the pass first waits as it does after the motor.
- A stretch is joined to the mix where the hand took the slider, or where play began. A bare finger that comes during a hold for resistance took it when it first touched. One that comes during a return starts a new stretch from that line.
- Resistance only writes by taking back a return, and the return begins again when that hold ends. It can't once the pass has ended, or if the slider is out of room.
- Joins and returns count toward a slider's room, so a stretch needs at least three points. A slider that runs out ends its stretch with a return, and then follows the mix, even in latch mode. It counts as out of room until the next pass begins, or its mix is loaded again or unloaded.
- Playing while playing, stopping while stopped and unloading a slider that has no mix do nothing, and keep the undo. So does a retime between equal rates, though it's still refused during a pass. An undo with no pass to take back is refused.

### Time
- A retime takes rates from 1 to 10,000. It multiplies the playhead and each stored target's time by the old rate over the new, to the nearest millisecond, with a half rounding up.
- If several targets round to one millisecond, the first takes it, the last takes the next if no other lands there, and the rest are dropped. So a cut stays a cut.
- Time ends after nearly 9,000 years. The playhead stays there, and a slider whose return would end later has run out of room. A retime is refused if the playhead or a stored target would go past the end, not counting a mix that's only kept for undo.
