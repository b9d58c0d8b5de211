# Notes

## Open questions about the spec
- **Do "the next 365 nights" begin tonight or tomorrow?** Both are accepted: a night may be 0 to 365
  days after its snapshot. Any other night is refused.
- **What does a snapshot look like?** The spec gives no format, so it's CSV, as README.md describes.
  The prices come back exactly, but not the order of the lines or the spelling of a number.
- **Does a hotel have just one ladder?** It has one if all its rooms are linked. A room that follows
  no other gets a ladder of its own, and a linked room uses that of the room it follows, marked up.

## Rules that must always hold
1. Every price that I pack comes back to the cent, for the same hotel, snapshot, room and night, and
   nothing comes back that I didn't pack.
2. A closed night never comes back as a free one, nor a free night as a closed one.
3. Room types never depend on each other in a circle.
4. A pricing link is kept only when it saves more than its exceptions cost.
5. One night's history is complete, and I don't wait for the other nights to be unpacked.
6. A damaged archive is refused. It never gives me wrong prices.
7. A run that fails leaves my files as they were.
