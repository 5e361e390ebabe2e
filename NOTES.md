# Notes

## Open questions
- SPEC.md gives no hardware. This assumes a 1 ms tick, a 12-bit position over 100 mm with up to 4 counts of noise, and a motor that takes a signed power in thousandths.

## Rules that must always hold
1. A slider that I'm known to be touching gets no motor power.
2. Movement that the motor caused, even the coasting after it's cut, is never recorded as my edit.
3. A slider that's resting within tolerance stays unpowered.
4. Each slider's edits have strictly increasing times.
5. The sliders follow the mix, and glide there without a jolt.
6. My edits, played back, retrace what my hand did.
7. All sixteen sliders are serviced in every tick, well before the next.
