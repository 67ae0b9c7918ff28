# Notes

## Open questions
- **May a card be erased while it holds an earlier piece of the take that's still rolling?** For now it may, as long as the recorder isn't writing to it, since that's how two cards carry a take that's longer than both. The piece is then listed as erased.
- **Does a card that fails lose what it already held?** For now it doesn't. It only stops taking writes.
- **Do callers sign in?** The spec has no accounts, so anyone who can reach the port can work the recorder.
- **Should takes outlive the server?** For now they don't. Each start is a new recorder with empty slots.

## Rules that must always hold
1. The pieces of my take meet exactly, from its first sample to its last. Any span that was lost is listed, in its place.
2. No sample is recorded twice, in one take or in two.
3. A card that's being written can't be erased.
4. The remaining time is for the tracks that are armed now, and I can always record at least that long before the space runs out.
5. A card that fills, fails or stalls costs me no sound while the other card can keep up.
6. My take begins with the seconds before I pressed the button.
7. A timecode names exactly one frame of the day, and a take's timecodes never jump.
