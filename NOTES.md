# Notes

## Open questions about the spec
- **Which roughness formula?** The spec names none. This uses Sethares's fit of the Plomp-Levelt
  curve, weighted by the product of the two amplitudes. It hasn't been tried on listeners.
- **What is a player's reach?** It's taken to be three things for each hand or foot: the keys that
  it can get to, the widest interval that it can strike at once, and how fast it can move.
- **How much should be changed?** Every omission lowers roughness, so the smoothest arrangement has
  no accompaniment at all. The command offers a short list, and favors the smaller changes.
- **Must the player take every suggestion?** It's assumed that they pick and choose, so the rules
  below hold for any selection.

## Rules that must always hold
1. My melody stays exactly as I wrote it.
2. No note moves in time, and none is added.
3. Every note that's suggested is a bell that my carillon has.
4. Every note that's suggested is within my reach, whichever other suggestions I take.
5. Every suggestion makes the whole piece less rough, later bars included, whichever others I take.
6. The roughness that's charted counts every pair of ringing overtones, however long ago they were
   struck, and the bells that are named are the ones that cause it.
