# Notes

## Open questions
- SPEC.md gives no hardware. This assumes a 1 ms tick, a 12-bit position over 100 mm with up to 4 counts of noise, and a motor that takes a signed power in thousandths. Real sliders would need the constants in src/glide.stet, src/friction.stet, src/coast.stet and src/hand.stet checked.
- How quiet is quiet? SPEC.md gives no figure, so tests/quiet.tests holds the driver to what it does today. A slow fade can start a motor six or seven times a second, which someone should listen to. A wider tolerance makes fewer, longer steps.
- Is it right to lose a quick grab of a moving slider? The motor's push can linger as coasting, or as a relaxed finger's spring-back, and only time tells those from a pull. So a bare pull that's over in 60 ms makes no edit, and nor may a gloved one of under 200 ms. A slower one loses its beginning. The alternative is to record sooner, and sometimes record the motor.
- Or should the wait be longer still? Rule 2 has a limit. A still gloved finger under a twenty-fourth of the usual stiffness often makes an edit as it springs back. Up to a tenth of the usual, any finger can, up to once in 2,000 times, when it springs back very slowly. One more span in src/coast.stet makes that several times rarer, and loses gloved pulls of up to 250 ms.
- Does rule 3 cover a slider that sticks in the middle of a move? Here it doesn't. In a slow fade, one can stand powered within tolerance for about 115 ms. Cutting the power would mean more motor starts.
- Should a mix that's loaded partway through a fade join that fade in the middle? Here it doesn't: the line starts now, from the position of the target that has passed. A host that seeks has to work out the first target itself.
- Should holding a slider still against the mix count as an edit? Here it doesn't, since it was the motor that put the slider there. A host that wants it can watch `is_held`.
- Should a slider go back to the mix when the hand leaves? Here it does. For latch mode, a host calls `clear_targets` when a gesture starts.

## Rules that must always hold
1. A slider that I'm known to be touching gets no motor power.
2. Movement that the motor caused, even the coasting after it's cut, is never recorded as my edit.
3. A slider that's resting within tolerance stays unpowered.
4. Each slider's edits have strictly increasing times.
5. The sliders follow the mix, and glide there without a jolt.
6. My edits, played back, retrace what my hand did.
7. All sixteen sliders are serviced in every tick, well before the next.

## Other rules
- Rule 2 comes before rule 6. Nothing is recorded for 64 ms after the motor stops or the driver starts, so a nudge that's over within that time makes no edit. The wait goes on, 32 ms at a time, while the slider is still slowing down, even if it's a hand that's slowing it, and once more if it ran on a millimeter before it stopped or turned. With no touch, it lasts at least 96 ms if the slider ran on over 8 counts and stopped, or is going back against the motor's last push.
- A movement of 8 counts or fewer may be noise, and doesn't start a gesture. When a hold ends, the count starts afresh.
- A slider wakes when it reads more than 4 counts outside its tolerance, so it may rest up to 8 outside it. It doesn't wake if the mix will reach it within 32 ms.
- A fade that's slower than about 10 mm a second is followed in steps of about half a millimeter.
- A hand keeps a slider for 50 ms after a touch, or for 500 ms after any movement or resistance with no touch. Each resisted move in a row doubles that, up to 4 s, until a move finishes. A touch cuts any longer wait back to 50 ms.
- A gloved hand that keeps still is only found by pressing on it. That's up to a millimeter in a fade, and more at top speed or if it's relaxed. So a slower fade takes longer to find it, and a relaxed hand can be learned as friction until it's found.
- A slider that goes back by more than 8 counts as it lands has been resisted, and its move doesn't count as finished.
- Friction is learned only from moves that finish, and never as less than none. After two resisted moves in a row it's forgotten, in case the slider has got dirty.
- A slider that doesn't come loose under 65% power counts as held.
