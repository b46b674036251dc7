# Notes

## Rules that must always hold
1. The formula behind my answer is valid at the final conditions, and so is every formula that it's compared with.
2. No property is taken from beyond the ends of the fluid's table.
3. If the temperature didn't settle, I get no answer. Under a flux, the wall's has to settle too.
4. Every rejected formula is listed with a condition that it really failed, and no valid formula is rejected.
5. Only instructors change the tables and correlations, and what they saved isn't lost.
6. The working is that of my own problem: each round follows from the one before, and the last gives my answer.
7. If my fluid, my wall or my answer's outlet is beyond the table, my answer warns me of it, and it warns of nothing that's within the table. Under a flux, my wall is the answer's far wall: a pipe's `outlet_wall_temperature`, or a plate's `wall_temperature`. If that gives a plate no warning, its peak counts too.
8. Nobody but the admin that the server was started with can remove an admin, and nobody can remove that one.
9. A formula for the other kind of wall never gives my answer, an alternative or a line of my working.
10. Under a flux, my answer's heat rate is the flux times the area, heat runs from hot to cold, and no result has a temperature outside 1 to 100,000 K.
11. If I name a correlation, no other one gives my answer or a line of my working.
12. If friction or buoyancy may put my answer far off, by README.md's rules of thumb, my answer cautions me of it.
13. If the service picks a correlation for my problem, naming it gets me an answer.
14. If my first working solves my problem, I get its correlation, numbers and working.
15. A second working's answer is as valid, as settled and as much within the table as any other.
16. If my pipe's working comes to rest with its flux putting the mean beyond the table, I'm told so, and no correlation is blamed.

## Other rules
- The wall has one temperature all over, or one heat flux. A `wall_temperature` or `heat_flux` that's null counts as left out.
- A problem may name a stored `correlation`, which is used in place of the least uncertain one. A null counts as left out. Alternatives and rejections still come from the whole library.
- Every correlation's properties are read at the same estimate: the mean of a pipe's inlet and outlet, or a plate's film temperature. A given wall temperature fixes the second, so that plate takes one round.
- Under a flux, a plate's first working starts at the fluid's temperature, or the table's nearer edge if that's beyond it. Each round reads every property, density included, at its own estimate.
- Under a flux, a first working's `wall_estimate` starts at the fluid's temperature, and each later one is the last trial's `next_wall_temperature`. Neither working moves it to the table's edge, even by a rounding, and the working may show one below absolute zero.
- A working follows one path, and no correlation is iterated by itself unless it's named. So a flow that enters laminar and comes to rest in transition gets no answer.
- A range includes its ends. A group within a part in 1e12 of an end is at that end, so the working may show an `L_over_D` of 9.999999999999998 for a correlation that needs 10.
- Properties are interpolated linearly. Only the estimate has to be in the table, and a pipe's inlet, whose density sets the mass flow. A wall outside the table rules out just the correlations that need `mu_over_mu_wall`. Under a flux, that goes by each round's `wall_estimate`.
- A correlation's conditions are checked in the order shape, wall, direction, ranges, result.
- In a round where no correlation is valid, the one whose ranges are missed by the least stands in, marked `is_valid: false`. It never gives an answer.
- A named correlation that misses only the bounds of its ranges is still tried, marked `is_valid: false`, and gives the answer if it's valid once the estimate comes to rest. If anything else rules it out in a round, that round has no trial and is the last, and the outcome is `named_not_valid`, whatever the flux. Under a flux, that includes an early `wall_estimate` beyond the table, if it needs `mu_over_mu_wall`.
- An estimate that overshoots the table is moved back to its edge. If it still points outside from there, there's no answer. A mean that's beyond the edge by no more than a part in 1e12 is on it.
- An answer is kept even if its fluid, outlet or wall is beyond the table, with a warning for each. A table includes its ends. An outlet, a far wall or a peak within a part in 1e12 of an end is at that end, and given temperatures are taken exactly. An alternative's temperatures give no warning.
- Alternatives are evaluated at the answer's final conditions.
- Only what would be `solved` can be `impossible`. A far wall is compared with 1 and 100,000 K exactly, with no allowance for rounding. A plate's peak is only warned of, even if it's outside those.
- A correlation is rejected if any step of its formula isn't finite, or its Nusselt number is outside 1e-9 to 1e12.
- If the wall and the fluid are equally warm, or the flux is zero, no heat flows, and a correlation that's only for heating or cooling is rejected.
- A plate transfers heat on one side. Boiling and freezing aren't detected.
- A caution's limits are compared exactly, with no allowance for rounding. An alternative's wall gives no caution.
- Instructors share one library: any of them may replace or delete anything, the last save wins, and their work stays when they're removed. An admin is an instructor too.
- Only the admin whose name is `ADMIN_NAME` at the present start may remove other admins. If it isn't set, or is an ordinary instructor's name, nobody may. A removed admin's tokens and password stop working at once, and the instructors that they added stay.
- Students' calculations aren't stored, so a student needs no account.
- Limits: 1,000 fluids of 2 to 1,000 rows, and 200 correlations, each with 1 to 20 ranges and a formula of up to 500 bytes. Temperatures are 1 to 100,000 K, a flux -1e9 to 1e9, and sizes, speeds and properties 1e-9 to 1e9. A name is 1 to 64 lower-case letters, digits and hyphens, and a path with any other name gets 404.
