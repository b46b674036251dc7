# Reviews

## 2027-01-08, after naming a correlation (21fb4c3)

**No bug found.** There are five gaps for the owner to decide, below.

Tried, on the built server:
- The ticket's cases 1 to 5, case 7's bad names, and misspelt, doubled and mistyped fields.
- About 50,000 ordinary problems in water, air, oil and glycol, with and without a name. All 23,284 answers agreed with a separate model on validity, coefficient and heat rate. Where there was no answer, the model looked for one, which gave gaps 1 to 3.
- 3,600 problems at the limits of every number, and 45 odd or deeply nested formulas. Nothing panicked. With 200 correlations, 100 rounds took 0.1 s.
- Strangers and ordinary instructors on the routes that need a role, repeated requests, a race for the 200th correlation, and deleting a correlation while students name it.
- A kill and restart with 1,000 fluids of 1,000 rows, taking back an admin account, and data from before `wall`. Data that's cut short, missing a file or already in use is refused at the start.

### For the owner to decide
README.md or NOTES.md allows each of these, but a student could be misled. They're worst first, and use the examples.

1. **A named correlation can be called invalid for a problem that it's valid for,** even when it's the one that the service picks. One early round that can't use it ends the calculation.
   - Water on a 1 m by 1 m plate, 0.2 m/s, 310 K, flux 60000. With no name it's `solved` by plate-mixed, at Re 604,532. Naming plate-mixed gets `named_not_valid` after one round, at Re 285,755, where its formula is negative. The rejection says only "It needs 500000 <= Re <= 100000000", so nothing shows why there was no trial. Gnielinski does the same in a glycol or oil that enters below Re 1000 and warms up. NOTES.md's open question doesn't cover these.
   - The case that NOTES.md does ask about is real. README.md's pipe with flux 250000, naming sieder-tate, is told that "the wall's temperature is outside the fluid's table". Its own wall would settle at 358.8 K, and the table goes to 370 K.
2. **`not_settled` can hide a valid answer.** Water on a plate 0.7 m long and 1 m wide, 0.5 m/s, 280 K, flux 60000, flips between 309.75 and 321.80 K for 100 rounds. Smaller steps settle on plate-mixed at 315.59 K and Re 551,306, with the wall at 351.19 K. Naming it doesn't help, because of gap 1.
3. **`no_valid_correlation` can be contradicted by naming one.** Water in a 0.02 m by 3 m pipe, 0.09 m/s, 300 K, wall 360 K, gets that status. Naming gnielinski gets `solved`, 4311.59 W, with no hint that the flow enters laminar. The rule of one path is older than naming, which now lets a student see both replies.
4. **A wall can boil with no warning.** Water on a plate 0.2 m long and 1 m wide, 0.3 m/s, 300 K, flux 80000, is `solved` with its wall at 369.95 K and no warnings. That's the mean: the textbook's local coefficient puts the trailing edge near 405 K. README.md says that the end can be hotter, but the reply doesn't.
5. **An inlet just beyond the table gets no answer.** Air in a 0.02 m by 1 m pipe, 20 m/s, 510 K, wall 300 K, gets `outside_table`, though its mean would be well inside. The mass flow needs the inlet's density, and a student has no way to give the mass flow instead.

## 2027-01-08, again, where the last review didn't look (fa5ee35)

**No bug found.** There are five more gaps for the owner to decide, below.

Tried, on the built server:
- Accounts: odd and look-alike names and passwords, two password changes at once, logins that race a password change or a removal, ended tokens after a restart, respelt ids, reused idempotency keys, and odd `ADMIN_NAME` values. The passwords and tokens that I looked for weren't in the log or the data.
- What instructors send: infinite, huge and doubled bounds, misspelt fields, 45 ways to write a formula, bad tables and encoded names. Each was refused or meant what it says. Accepted correlations could be fetched and `PUT` back unchanged.
- Storage: 20 kills and stops amid about 3,900 saves and deletes, copies made while it ran, a linked folder, and a limit on file size. No acknowledged change was lost. With the folder moved, deleted or its file replaced while in use, writes got 503, apart from one that was saved in the moved folder.
- Answers against each other, for 5,504 solved problems. Naming each of the 1,622 alternatives gave an answer, a plate twice as wide gave twice the heat, and a pipe's heat rate sent back as a flux gave the same outlet.
- About 16,500 plate-mixed answers sent back as a flux. All but 141 gave the same wall. Of those, 116 were `not_settled`, as in gap 2 above, and 25 settled at another wall, up to 11 K away in those that I read. So a flux can have two answers, and the reply shows one.
- 300 students at once, each taking 100 rounds with 200 correlations. All were answered within 6 s, and an instructor's save didn't wait. README.md's setup and its three problems work as written.

### For the owner to decide
Nothing in SPEC.md, README.md or NOTES.md rules these out. They're worst first, use the examples, and are numbered on from those above.

6. **An answer can be far off for a reason that no range can state, with no warning.** There's no group for the Mach number, buoyancy or the kind of inlet, so an instructor can't rule these out. The right figures are from textbook formulas.
   - Air on a plate 0.5 m long and 1 m wide, 400 m/s, 300 K, wall 350 K, is `solved`: 18,778 W into the air, within 15%. Friction brings the air at the wall to about 371 K, so the heat really runs the other way. Neither README.md nor NOTES.md mentions high speeds.
   - The same plate at 0.05 m/s, wall 400 K, is `solved`: 61 W, within 5%. If it's upright, natural convection alone carries about 308 W. NOTES.md says that this isn't detected, but README.md and the reply don't.
   - Air in a 0.02 m by 0.2 m pipe, 1.5 m/s, 300 K, wall 350 K, gets hausen's Nusselt number of 7.98, within 15%. If the velocity profile starts at the inlet, it's about 10.2. README.md names this one.
7. **Storing a better correlation can take an answer away.** Water in a 0.02 m by 3 m pipe, 0.29 m/s, 340 K, wall 280 K, is `solved` by gnielinski, -14,193 W. Add Petukhov's, for Re of at least 10000, with 6% uncertainty: `f/8*Re*Pr/(1.07+12.7*sqrt(f/8)*(Pr^(2/3)-1))`, with `(0.79*ln(Re)-1.64)^-2` for f. Now it's `not_settled`, flipping between the two at Re 9,865 and 10,000.2, though the flow is turbulent and gnielinski is valid in every round. Naming gnielinski gets the old answer, but the reply doesn't say so. Petukhov's did this to 32 of 4,640 problems near that bound.
8. **A fluid that would boil or freeze can be reported as having no valid correlation.** Water in a 0.02 m by 3 m pipe, 300 K, flux 50000, gets `outside_table` at 0.03 and 0.05 m/s, but `no_valid_correlation` at 0.04 m/s. Its mean would be 389 K whatever the correlation, and the table ends at 370 K. The rejections are judged at that edge, so the student looks for another formula when it's the flux that's too large. Only the trial's `next_temperature` shows it.
9. **One instructor can undo another's change, and neither is told.** Both get hausen. One lowers its limit on Re to 2000. The other changes its `wall` and sends it back, as README.md's upgrade steps say to. Both get 200, and the limit is 2300 again. NOTES.md says that the last save wins, and a careful caller can't avoid it, since `If-Match` and `If-None-Match: *` are ignored.
10. **`not_settled` can also mean that it was about to settle.** Water on a 1 m by 1 m plate, 0.3 m/s, 290 K, flux 81000, uses plate-mixed from round 2 on, and its last two wall estimates are 0.0004 K apart. The same steps settle in round 107, at 390.16 K. Unlike gap 2, nothing flips between correlations.
