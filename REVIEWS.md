# Reviews

## 2027-01-08, after naming a correlation (21fb4c3)

**No bug found.** There are five gaps for the owner to decide, below.

Tried, on the built server:
- The ticket's cases 1 to 5, case 7's bad names, and misspelt, doubled and mistyped fields.
- About 50,000 ordinary problems in water, air, oil and glycol, with and without a name. All 23,284 answers agreed with a separate model on validity, coefficient and heat rate. Where there was no answer, the model looked for one, which gave gaps 1 to 3.
- 3,600 problems at the limits of every number, and 45 odd or deeply nested formulas. Nothing panicked. With 200 correlations, 100 rounds took 0.1 s.
- Strangers and ordinary instructors on the routes that need a role, repeated requests, a race for the 200th correlation, and deleting a correlation while students name it.
- A kill and restart with 1,000 fluids of 1,000 rows, taking back an admin account, and data from before `wall`. Data that's cut short, missing a file or already in use is refused at the start.

### For the owner to decide
README.md or NOTES.md allows each of these, but a student could be misled. They're worst first, and use the examples.

1. **A named correlation can be called invalid for a problem that it's valid for,** even when it's the one that the service picks. One early round that can't use it ends the calculation.
   - Water on a 1 m by 1 m plate, 0.2 m/s, 310 K, flux 60000. With no name it's `solved` by plate-mixed, at Re 604,532. Naming plate-mixed gets `named_not_valid` after one round, at Re 285,755, where its formula is negative. The rejection says only "It needs 500000 <= Re <= 100000000", so nothing shows why there was no trial. Gnielinski does the same in a glycol or oil that enters below Re 1000 and warms up. NOTES.md's open question doesn't cover these.
   - The case that NOTES.md does ask about is real. README.md's pipe with flux 250000, naming sieder-tate, is told that "the wall's temperature is outside the fluid's table". Its own wall would settle at 358.8 K, and the table goes to 370 K.
2. **`not_settled` can hide a valid answer.** Water on a plate 0.7 m long and 1 m wide, 0.5 m/s, 280 K, flux 60000, flips between 309.75 and 321.80 K for 100 rounds. Smaller steps settle on plate-mixed at 315.59 K and Re 551,306, with the wall at 351.19 K. Naming it doesn't help, because of gap 1.
3. **`no_valid_correlation` can be contradicted by naming one.** Water in a 0.02 m by 3 m pipe, 0.09 m/s, 300 K, wall 360 K, gets that status. Naming gnielinski gets `solved`, 4311.59 W, with no hint that the flow enters laminar. The rule of one path is older than naming, which now lets a student see both replies.
4. **A wall can boil with no warning.** Water on a plate 0.2 m long and 1 m wide, 0.3 m/s, 300 K, flux 80000, is `solved` with its wall at 369.95 K and no warnings. That's the mean: the textbook's local coefficient puts the trailing edge near 405 K. README.md says that the end can be hotter, but the reply doesn't.
5. **An inlet just beyond the table gets no answer.** Air in a 0.02 m by 1 m pipe, 20 m/s, 510 K, wall 300 K, gets `outside_table`, though its mean would be well inside. The mass flow needs the inlet's density, and a student has no way to give the mass flow instead.
