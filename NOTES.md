# Notes

## Open questions
None.

## Rules that must always hold
1. A slider that I'm known to be touching gets no motor power.
2. Movement that the motor caused, even the coasting after it's cut, is never recorded as my edit.
3. A slider that's resting within tolerance stays unpowered.
4. Each slider's edits have strictly increasing times.
5. The sliders follow the mix, and glide there without a jolt.
6. My edits, played back, retrace what my hand did.
7. All sixteen sliders are serviced in every tick, well before the next. A tick takes no memory, and no longer for a longer mix.
8. A pass changes a mix only in the stretches that a hand began, with their joins and returns. Elsewhere it stays within one count of what it was. If no hand touches or moves the slider in that pass, it's identical, whatever happened before.
9. A stored mix's times strictly increase.
10. A retime only moves a mix in time. It makes up no level.
11. A refused retime changes nothing, on any slider.
12. An untouched slider that has stood still for 2 s never starts a gesture, playing or stopped.
13. Ticks that a stop, locate, retime or load holds up for as much as 20 ms aren't taken for a hand.

## Other rules
- The hardware has a 1 ms tick, a 12-bit position over 100 mm with up to 4 counts of noise, and a motor that takes a signed power in thousandths. Other sliders would need the constants in src/glide.stet, src/friction.stet, src/coast.stet and src/hand.stet checked.
- Quiet means the budgets in tests/quiet.tests. A slow fade can start a motor six or seven times a second.
- Rule 3 doesn't cover a slider that sticks in the middle of a move. In a slow fade, one can stand powered within tolerance for about 115 ms.
- Rule 2 comes before rule 6. Nothing is recorded for 64 ms after the motor stops or the driver starts, so a nudge that's over within that time makes no edit. The wait goes on, 32 ms at a time, while the slider is still slowing down, even if it's a hand that's slowing it, and once more if it ran on a millimeter before it stopped or turned. With no touch, it lasts at least 96 ms if the slider ran on over 8 counts and stopped, or is going back against the motor's last push.
- So a pull of a moving slider may be lost if it's shorter than 5 mm, or takes under 150 ms bare or 400 ms gloved. If it slows as it goes, that's 300 and 750 ms, and if it trails off, 600 and 1,100 ms. README.md has those shapes. A slower pull loses its beginning, and a glove that goes with a fade may never be noticed.
- Rule 2 has a limit. A still gloved finger under a twenty-fourth of the usual stiffness often makes an edit as it springs back. Up to a tenth of the usual, any finger can, up to once in 2,000 times. In touch or latch mode, that gesture is written like any other.
- A movement of 8 counts or fewer may be noise, and doesn't start a gesture. But noise can carry a smaller nudge over that, for up to 2 s afterward. When a hold ends, the count starts afresh.
- A slider wakes when it reads more than 4 counts outside its tolerance, so it may rest up to 8 outside it. It doesn't wake if the mix will reach it within 32 ms.
- A fade that's slower than about 10 mm a second is followed in steps of about half a millimeter.
- A hand keeps a slider for 50 ms after a touch, or for 500 ms after any movement or resistance with no touch. Each resisted move in a row doubles that, up to 4 s, until a move finishes. A touch cuts any longer wait back to 50 ms.
- A gloved hand that keeps still is only found by pressing on it. That's up to a millimeter in a fade, and more at top speed or if it's relaxed. So a slower fade takes longer to find it, and a relaxed hand can be learned as friction until it's found.
- A slider that goes back by more than 8 counts as it lands has been resisted, and its move doesn't count as finished.
- Friction is learned only from moves that finish, and never as less than none. After two resisted moves in a row it's forgotten, in case the slider has got dirty.
- A slider that doesn't come loose under 65% power counts as held.
- A stored mix overrides streamed targets, which go on by the driver's clock meanwhile. It joins a fade in its middle, and stands still while the playhead does.
- Read mode never writes, and nothing is written while stopped. Touch mode writes from a gesture, or from a bare finger once the wait after the motor is over, until the hold ends. Latch mode goes on to the end of the pass, with the motor off. Resistance only writes by taking back a return, and holding still makes no edit.
- If a slider moved more than 8 counts in the 16 ms before a pass, a hand may have thrown it. With no touch, that pass then waits as it does after the motor, before it counts any movement.
- A stretch is joined to the mix where the hand took the slider, or where play began. If it was already held for resisting, a bare finger took it when it first touched, and a gloved one when the resistance was met. A stretch ends with a straight return to the old mix, and a bare finger that takes the slider during that starts a new stretch from its line.
- Resistance takes back the whole return, even if a glove only caught the slider partway up. If a hand then moves or touches the slider, the mix steps from the kept level to the slider's position. A return isn't taken back once its pass has ended, or if the slider is out of room.
- Joins and returns count toward a slider's room, so a stretch needs at least three points. A slider that runs out ends its stretch with a return, and writes no more in that pass. It then follows the mix, even in latch mode. The host can tell until the next pass begins, or that mix is replaced or unloaded. A retime doesn't count as replacing it.
- Undo takes back the latest pass that wrote anything, once. Loading or unloading any mix forfeits it, but unloading a slider that has none does nothing. A retime forfeits it too, unless the rates are equal.
- Loading, unloading, undoing, changing a mode and retiming, even with equal rates, are refused while playing, and so is an empty mix at any time. Playing while playing, or stopping while stopped, does nothing.
- A slider keeps its mode when its mix is loaded or unloaded. During a pass, a mix reads back as it was before the pass.
- A retime multiplies the playhead and each stored target's time by the old rate over the new, to the nearest millisecond, with a half rounding up. It's refused if any of those would go past the end of time. A mix that's only kept for undo doesn't count.
- The driver can't tell how long a stop, locate, retime or load took. So in the next three ticks, it takes any jump onward for time that passed, and doesn't look for a gloved hand in the 10 ticks after one. A jump during the wait after the motor can add 32 ms to that.
- Time ends after nearly 9,000 years. The playhead stays there, and a slider whose return would end later has run out of room.
