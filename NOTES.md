# Notes

## Open questions about the spec
- **Should there be an answer if a pipe's outlet is beyond the table?** There is, since properties are read at the mean. So the example water, at 1 m/s and 300 K in a 20 mm by 6 m pipe whose wall is at 450 K, leaves at 433 K with no warning, though its table ends at 370 K. The alternative is `outside_table`, which would also refuse sound problems whose table covers only the mean.
- **Should every correlation be iterated by itself?** The estimate starts at a pipe's inlet and follows one path, so `no_valid_correlation` is about where that path ends. Water at 0.09 m/s and 300 K in a 20 mm by 3 m pipe at 360 K enters laminar and gets no answer, though Gnielinski's correlation alone would settle inside its range, at 4.3 kW. Searching would answer such problems, by calling a flow turbulent that enters laminar, and would give some others two answers.
- **Should one admin be able to remove another?** None can. Starting with a new `ADMIN_NAME` adds an admin and leaves the old one, so a stolen admin account can't be shut out. The alternative lets a thief remove the rightful admin.
- **What are a correlation's "stated shapes"?** It could mean the geometry or the form of the formula. A correlation states both: pipe or plate, and a formula in ordinary arithmetic.
- **Which correlation wins when several are valid?** The one with the smallest stated uncertainty, and on a tie the first by name.
- **Which temperatures does a student give?** The fluid's (at a pipe's inlet, or far from a plate) and the wall's, which is the same all over. A given heat flux isn't offered.
- **Which temperature is estimated?** The one at which properties are read, for every correlation alike. In a pipe that's the mean of inlet and outlet. On a plate it's the film temperature, which the problem fixes, so a plate takes one round.
- **Are students' calculations stored?** No. The service stores tables and correlations, so a student needs no account.

## Rules that must always hold
1. The formula behind my answer is valid at the final conditions, and so is every formula that it's compared with.
2. No property is taken from beyond the ends of the fluid's table.
3. If the temperature didn't settle, I get no answer.
4. Every rejected formula is listed with a condition that it really failed, and no valid formula is rejected.
5. Only instructors change the tables and correlations, and what they saved isn't lost.
6. The working is that of my own problem: each round follows from the one before, and the last gives my answer.

## Other rules
- A range includes its ends. A group within a part in 1e12 of an end is at that end, so the working may show an `L_over_D` of 9.999999999999998 for a correlation that needs 10.
- Properties are interpolated linearly. Only the estimate has to be in the table, and a pipe's inlet, whose density sets the mass flow. A wall outside the table rules out just the correlations that need `mu_over_mu_wall`.
- In a round where no correlation is valid, the one whose ranges are missed by the least stands in, marked `is_valid: false`. It never gives an answer.
- An estimate that overshoots the table is moved back to its edge. If it still points outside from there, there's no answer. A mean that's beyond the edge by no more than a part in 1e12 is on it.
- Alternatives are evaluated at the answer's final conditions, and aren't iterated by themselves.
- A correlation is rejected if any step of its formula isn't finite, or its Nusselt number is outside 1e-9 to 1e12.
- If the wall and the fluid are equally warm, no heat flows, and a correlation that's only for heating or cooling is rejected.
- A plate transfers heat on one side. Boiling, freezing and natural convection aren't detected.
- Instructors share one library: any of them may replace or delete anything, the last save wins, and their work stays when they're removed. An admin is an instructor too, and can't be removed.
- Limits: 1,000 fluids of 2 to 1,000 rows, and 200 correlations, each with 1 to 20 ranges and a formula of up to 500 bytes. Temperatures are 1 to 100,000 K, and sizes, speeds and properties 1e-9 to 1e9. A name is 1 to 64 lower-case letters, digits and hyphens, and a path with any other name gets 404.
