# Notes

## Open questions about the spec
- **What are a correlation's "stated shapes"?** It could mean the geometry or the form of the formula. A correlation states both: pipe or plate, and a formula in ordinary arithmetic.
- **Which correlation wins when several are valid?** The one with the smallest stated uncertainty, and on a tie the first by name.
- **Which temperatures does a student give?** The fluid's (at a pipe's inlet, or far from a plate) and the wall's, which is the same all over. A given heat flux isn't offered.
- **Which temperature is estimated?** The one at which properties are read, for every correlation alike. In a pipe that's the mean of inlet and outlet. On a plate it's the film temperature, which the problem fixes, so a plate takes one round.
- **Are students' calculations stored?** No. The service stores tables and correlations, so a student needs no account.

## Rules that must always hold
1. The formula behind my answer is valid at the final conditions, and so is every formula that it's compared with.
2. No property is taken from beyond the ends of the fluid's table.
3. If the temperature didn't settle, I get no answer.
4. Every rejected formula is listed with a condition that it really failed, and no valid formula is rejected.
5. Only instructors change the tables and correlations, and what they saved isn't lost.
