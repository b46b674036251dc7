# Notes

## Rules that must always hold
These hold of a second working as much as of a first.

1. The formula behind my answer is valid at the final conditions, and so is every formula that it's compared with. One for the other kind of wall never even gives a line of my working.
2. No property is taken from beyond the ends of the fluid's table.
3. If the temperature didn't settle, I get no answer. Under a flux, the wall's has to settle too.
4. Every rejected formula is listed with a condition that it really failed, and no valid formula is rejected.
5. The working is that of my own problem: each round follows from the one before, and the last gives my answer. If my first working solves my problem, that's the one I get.
6. If I name a correlation, no other one gives my answer or a line of my working. If it's the one that the service picks, I get an answer.
7. Under a flux, my answer's heat rate is the flux times the area, heat runs from hot to cold, and no result has a temperature outside 1 to 100,000 K.
8. If my pipe's working comes to rest with its flux putting the mean beyond the table, I get `outside_table`, and no correlation is blamed, even if the last trial isn't valid.
9. If my fluid, my wall or my answer's outlet is beyond the table, my answer warns me of it, and it warns of nothing that's within the table. Under a flux, my wall is the answer's far wall. If that gives a plate no warning, its peak counts too.
10. If friction or buoyancy may put my answer far off, by README.md's rules of thumb, my answer cautions me of it.
11. Only instructors change the tables and correlations, and what they saved isn't lost.
12. Nobody but the admin that the server was started with can remove an admin, and nobody can remove that one.

## Other rules
- A `wall_temperature`, `heat_flux` or `correlation` that's null counts as left out.
- A pipe's first working starts at its inlet, which has to be in the table, since its density sets the mass flow. A plate transfers heat on one side, and reads its density at each round's estimate. It takes one round if its wall's temperature is given. Under a flux, it starts at the fluid's temperature, or the table's nearer edge if that's beyond it.
- An estimate that overshoots the table is moved back to its edge. If it still points outside from there, there's no answer. A `wall_estimate`, which in a first working starts at the fluid's temperature, is never moved to the edge, and may even be below absolute zero.
- A correlation's conditions are checked in the order shape, wall, direction, ranges, result. A flow has no direction if the wall and the fluid are equally warm, or the flux is zero. A wall or a `wall_estimate` beyond the table rules out just the correlations that need `mu_over_mu_wall`. A result fails if any step of the formula isn't finite, or the Nusselt number is outside 1e-9 to 1e12.
- Of equally uncertain correlations, the first by name is tried. If none is valid, the one whose ranges are missed by the least stands in, marked `is_valid: false`. A named correlation stands in the same way, and gives the answer if it's valid once the estimate comes to rest.
- A correlation can't stand in if more than the bounds of its ranges rule it out. A round with nothing to try has no `trial`, and ends the working with `no_valid_correlation` or `named_not_valid`, whatever the flux.
- Alternatives and rejections come from the whole library, even if a correlation is named. An alternative is evaluated at the answer's final conditions, and gives no warning or caution.
- Only what would be `solved` can be `impossible`. A plate's peak is only warned of, even if it's outside 1 to 100,000 K.
- A range or a table includes its ends. A group, a mean, an outlet, a far wall or a peak within a part in 1e12 of an end is at that end, so the working may show an `L_over_D` of 9.999999999999998 for a correlation that needs 10. No rounding is allowed for given temperatures, a `wall_estimate`, the limits of 1 and 100,000 K or a caution's limits.
- Instructors share one library: any of them may replace or delete anything, the last save wins, and their work stays when they're removed. An admin is an instructor too.
- If `ADMIN_NAME` isn't set, or is an ordinary instructor's name, nobody may remove an admin. A removed admin's tokens and password stop working at once, and the instructors that they added stay.
- Students' calculations aren't stored.
