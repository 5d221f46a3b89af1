# Notes

## Open questions about the spec
- **Where do beads go when the works can't hold any more?** They pour constantly, and none may be lost. Beads that don't fit in the hopper spill into the scrap, where they're counted. Players can send beads there too. Nothing comes back from the scrap.
- **Which orientations are allowed?** A bead is a box, and may meet an opening with any face forward, but square on and never at a slant.
- **What does an order's count count?** Beads of the ordered color, which is the stricter reading. The maker takes the whole bin, since nobody can pick beads out by color.
- **Should the works outlive the server?** The spec doesn't ask for that, so nothing is saved.

## What must always hold
1. No bead is duplicated or lost, even in a loop of chutes. Each one that was poured is in the machine, with a necklace maker or in the scrap.
2. A bead only goes through an opening that it fits, turned some allowed way.
3. An order is filled only when the beads that are handed over meet its count and purity, and it's paid once.
4. No part sorts by color.
5. A bead that plugs a hole stays there until someone knocks it loose.
6. Nothing that one player types, or fails to read, stops the works for the others.
