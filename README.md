# Heat Transfer Formula Chooser

An HTTP service that picks the empirical formula that applies to a heat transfer problem. Instructors store fluid property tables and correlations. A student sends a pipe or a plate, and gets the answer, the working, how far the other valid correlations disagree, and why each of the rest doesn't apply.

## Running it

    stet build
    ADMIN_NAME=admin ADMIN_PASSWORD='a long password' tmp/main

It listens on 127.0.0.1:8080 (`HOST`, `PORT`) and keeps its data in data/ (`DATA`). It starts empty, so log in and store the examples, which are common textbook values with illustrative uncertainties:

    token=$(curl -s 127.0.0.1:8080/login --json '{"name": "admin", "password": "a long password"}' | jq -r .token)
    for file in examples/*/*.json; do
      path=${file#examples/}
      curl -sf -o /dev/null -X PUT "127.0.0.1:8080/${path%.json}" --json "@$file" -H "Authorization: Bearer $token"
    done

Then heat some water in a pipe:

    curl -s 127.0.0.1:8080/calculations --json '{
      "fluid": "water", "geometry": {"shape": "pipe", "diameter": 0.02, "length": 3},
      "speed": 1, "fluid_temperature": 300, "wall_temperature": 350}' | jq

That chooses Gnielinski's correlation and gives 36.05 kW, with the outlet at 327.5 K. Dittus-Boelter's coefficient is 8.9% lower, Sieder-Tate's is 5.2% higher, and six correlations are rejected.

If the pipe is heated electrically, give its heat flux instead of its wall's temperature:

    curl -s 127.0.0.1:8080/calculations --json '{
      "fluid": "water", "geometry": {"shape": "pipe", "diameter": 0.02, "length": 3},
      "speed": 1, "fluid_temperature": 300, "heat_flux": 100000}' | jq

That gives 18.85 kW, with the outlet at 314.40 K. The wall is at 326.38 K on average, and at 333.58 K by the outlet. **These wall temperatures use the mean coefficient, so a heated wall's downstream end can be hotter still,** in a pipe or on a plate.

If an exercise says which correlation to use, name it:

    curl -s 127.0.0.1:8080/calculations --json '{
      "fluid": "water", "geometry": {"shape": "pipe", "diameter": 0.02, "length": 3},
      "speed": 1, "fluid_temperature": 300, "wall_temperature": 350,
      "correlation": "dittus-boelter-heating"}' | jq

All six rounds then use Dittus-Boelter's, which gives 33.70 kW, with the outlet at 325.75 K. Gnielinski's coefficient is 9.8% higher, and Sieder-Tate's is 15.6% higher. **Naming a correlation doesn't make it valid:** name `hausen` here, which is for laminar flow, and you get `named_not_valid` and no answer.

### Instructors: mark your stored correlations

A correlation that was stored without a `wall` counts as `temperature`, so **a problem with a flux gets `no_valid_correlation` until you mark some.** Get each one that also holds under a uniform flux, change its `wall` to `either` (or to `flux`, if it only holds there), and `PUT` it back. The loop above does that for the examples, and adds two laminar ones for a flux, but it overwrites any changes that you made to the examples.

Back the data up before you upgrade, since an earlier release refuses correlations that have a `wall`.

### Taking back a stolen admin account

1. Restart the server on the same data, with a new `ADMIN_PASSWORD` and an `ADMIN_NAME` that no account has ever had. That adds an admin. A name that's taken adds nobody, and the thief may have given an obvious one to an instructor, so if you can't log in, restart with another.
2. Log in as the new admin, and find the stolen account's `id` in `GET /instructors`.
3. Send `DELETE /instructors/:id`. That account's tokens and password stop working at once.
4. Now look over `GET /instructors` again, and remove everyone whom you don't know. The instructors that the thief added stay, and can still delete the library. The thief could also have replaced an instructor with one of the same name, so remove and add again any whose owner can't log in.
5. Check the fluids and correlations, since what the thief saved or deleted stays that way.

Keep the new `ADMIN_NAME` for later starts. The old one won't bring its account back.

## The API

Everything is JSON in SI units, and **temperatures are in kelvin**. An error is `{"error", "message"}`.

| Route | Who | What |
|-|-|-|
| `POST /calculations` | anyone | Solves a problem |
| `GET /fluids`, `/correlations` | anyone | Lists the names |
| `GET /fluids/:name`, `/correlations/:name` | anyone | Shows one |
| `PUT`, `DELETE` on the same | instructors | Saves or deletes one |
| `POST /login` | anyone | Takes `name` and `password`, and returns a bearer `token` |
| `POST /logout`, `PUT /me/password` | instructors | The second takes `old_password` and `new_password` |
| `GET`, `POST /instructors`, `DELETE /instructors/:id` | admins | `POST` takes `name` and `password`. Only the admin that `ADMIN_NAME` names at the present start can remove an admin, and nobody can remove that one (403) |
| `GET /healthz` | anyone | Says whether it's up |

**A fluid** has `rows` in order of rising `temperature`, each with `density`, dynamic `viscosity`, `conductivity` and `specific_heat`. See examples/fluids.

**A correlation** has a `shape` (`pipe` or `plate`), a formula for the mean `nusselt` number, its `ranges`, an `uncertainty_percent`, and optionally `only_when` the fluid is `heating` or `cooling`. Its `wall` says whether it's for a uniform `temperature`, a uniform `flux` or `either`, and is `temperature` if it's left out. See examples/correlations. A range has a `group`, and a `min`, a `max` or both. The groups are `Re`, `Pr` and `Pe`, and for a pipe also `Gz` (Re·Pr·D/L), `L_over_D` and `mu_over_mu_wall`. A formula may use those, numbers, `+ - * / ^`, parentheses, `ln`, `log10`, `exp`, `sqrt` and `tanh`.

**A problem** is as above. For a plate, the geometry is `{"shape": "plate", "length": 0.5, "width": 2}`. The speed and the fluid's temperature are those at a pipe's inlet, or far from a plate. It has exactly one of `wall_temperature` and `heat_flux`. A flux is in W/m² into the fluid, from -1e9 to 1e9, so a negative one cools it. It may have a `correlation`, the name of a stored one to use in place of the least uncertain. A name that's malformed or isn't stored gets 400, with `field` set to `correlation`.

**Under a flux** q, with h the coefficient, a result's `heat_rate` is q times the area. A plate's result has a `wall_temperature`, which is the fluid's plus q/h. A pipe's is the mean of its inlet and outlet plus q/h, and its `outlet_wall_temperature` is the outlet plus q/h. *The far wall* is a pipe's `outlet_wall_temperature`, or a plate's `wall_temperature`. Each alternative has its own wall temperatures, unless its far wall would be outside 1 to 100,000 K.

**A calculation** gets status 200 even if it has no answer. It has:
- `rounds`: the working. Each has the `properties` at the estimated temperature, the `conditions` that follow, and a `trial` of one correlation, which gives the next estimate. Under a flux, each also has a `wall_estimate`, at which `mu_over_mu_wall` is read, and its trial has a `next_wall_temperature`. The conditions' `wall` is `temperature` or `flux`, and the last round's are the final conditions.
- `rejected`: each correlation that's invalid at the final conditions, with the first condition that it `failed` and an `explanation`.
- `second_working`: true if the rounds are those of a second working, as described below.
- `outcome`, whose `status` is one of these:

| Status | Meaning |
|-|-|
| `solved` | It has the `correlation`, its `formula` and `uncertainty_percent`, the `result` (`nusselt`, `coefficient`, `heat_rate` into the fluid, and a pipe's `outlet_temperature`), the other valid correlations as `alternatives`, each with the `difference_percent` of its coefficient, and lists of `warnings` and `cautions`, which may be empty |
| `not_settled` | The estimate, or the wall's, still moved by more than 0.0001 K in round 100, as when the flow flips between laminar and turbulent, and a second working gave no answer either |
| `no_valid_correlation` | None was named, and none is valid at the final conditions |
| `named_not_valid` | The named correlation isn't valid at the final conditions, and its entry in `rejected` says why. Others may be valid. If more than the bounds of its ranges rule it out, the last round has no `trial` |
| `outside_table` | Properties were needed at a `temperature` beyond the table's `lowest` or `highest`. A flux gives a pipe the same mean whatever the correlation, so if that pipe's working comes to rest with the mean beyond the table, it gets this status even if its last trial isn't valid |
| `impossible` | The flux would need a far wall outside 1 to 100,000 K. It has that `temperature` and an `explanation` |

**A second working** is tried for some problems whose first gets no answer:
- If the problem names a correlation, and with no name it's `solved` with that one as its answer or an alternative, the second working starts from the estimates of the unnamed reply's last round.
- Any other problem that's `not_settled`, named or not, gets one from its usual first estimates.

In a second working, each estimate, the wall's too, moves only halfway to where a first working's next round would put it. It chooses correlations and comes to rest in the same way, going by the whole step, within 100 rounds. If it's `solved`, it's the reply, with only its own rounds. Otherwise the reply is the first working's.

**A warning** says that the fluid might boil, condense or freeze at a temperature that's beyond its table, which the answer doesn't allow for. It has `where`, that `temperature`, the table's `lowest` and `highest`, and an `explanation`. They come in the order of `where`: `fluid` (the problem's `fluid_temperature`), `outlet` (the answer's, in a pipe), `wall` (under a flux, the answer's far wall), `peak`. Only a plate under a flux has a *peak*, which is `fluid_temperature` + 1.5·q/h, and it's warned of only if the wall isn't. **The 1.5 is exact only for a laminar plate,** where that's the wall's temperature at the trailing edge.

**A caution** says that the answer leaves an effect out, and may be far off. It has that `effect` and an `explanation`. Here V is the speed, and the wall is the problem's `wall_temperature`, or else the result's. They come in this order:
- `friction`, if V²/(2·cp) exceeds both 1 K and a tenth of the distance between the wall's temperature and the fluid's. cp is the last round's.
- `buoyancy`, if 9.81·L·|1 − ρw/ρf|/V² exceeds 0.1. L is a plate's length or a pipe's diameter. ρw and ρf are the densities at the wall's temperature and the fluid's. One that's beyond the table is read at its nearer end, which can understate the effect.

**The cautions are rules of thumb.** An answer that has one may be good enough, and one that has none may still be off.

## What's proved and what's tested

**Proved,** of every calculation that the solver returns. *The final conditions* are those of the last round, whether or not it settled. A group, a mean, an outlet, a far wall or a peak that's within a part in 1e12 of the end of a range or a table counts as at that end.

The working:
- **The table.** Properties are read only within the table, on the straight line between two neighboring rows, apart from rounding. That includes the density and the wall's viscosity in the groups.
- **The conditions.** Each round's shape, kind of wall, direction and groups are those of the student's problem, at that round's properties and wall estimate.
- **The first round.** In a first working, it's at a pipe's inlet or a plate's film temperature. Under a flux, a plate starts instead as near to the fluid's temperature as the table goes. For either shape, the first wall estimate is the fluid's temperature.
- **Later rounds.** Each starts from the estimate that the one before gave, or from the table's edge if that was beyond it. A wall estimate is carried over unchanged. In a second working, both go just halfway there.
- **A second working** is shown only if it's `solved` and the first isn't. Everything else that's proved here holds of either working.
- **With no name,** a round tries the least uncertain valid correlation, and on a tie the first by name. If none is valid, it tries one that only misses the bounds of its ranges, and marks it invalid. It tries nothing only if there's no such one.
- **With a name,** no other correlation gives the answer or a trial. Each round tries the named one and marks whether it's valid there, unless more than the bounds of its ranges rule it out.
- **A trial.** Its Nusselt number is its correlation's, and its coefficient is Nu·k over the pipe's diameter or the plate's length.
- **The kind of wall.** A correlation for the other kind never gives the answer, an alternative or a trial.
- **The rejections.** They're exactly the correlations that are invalid at the final conditions. Each really fails the condition that's listed and explained. If there are no rounds, none is listed.

The answer:
- **Its correlation** is valid at the final conditions: its shape, wall, direction and every range hold. The answer is the last round's trial, and shows that correlation's own formula and uncertainty.
- **Naming the service's own choice** gets an answer, whichever working chose it.
- **It has settled.** Its properties are read within 0.0001 K of the mean of a pipe's inlet and outlet, or of a plate's fluid and wall. Under a flux, its `wall_temperature` is within 0.0001 K of the last wall estimate.
- **Heat never runs from cold to hot,** and the coefficient and the heat rate are finite. If the wall's temperature is given, a pipe's outlet is between its inlet and its wall, to within 1e-9 K. For such a pipe, all that rests on a check on every call that the fraction 1 − e^(−NTU) is from 0 to 1.
- **Under a flux,** the heat rate is the flux times the area, and the wall temperatures are as described above, to within 1e-9 K. Neither the answer nor an alternative has a temperature outside 1 to 100,000 K.
- **The alternatives** are all of the other valid correlations, and no others. Each is worked out at the answer's properties, and its difference is a percentage of the answer's Nusselt number. Under a flux, it lacks its wall temperatures exactly when its far wall is outside 1 to 100,000 K.
- **The warnings.** There's one for each of the fluid, the outlet and the wall that's beyond the table's end, in that order. If the wall has none, a plate's peak that's beyond it has a last one. There are no others. Each gives that temperature and the table's ends.

When there's no answer, the working is the first:
- **One that the working reached is never withheld.** If the last trial is valid, its next estimate is in the table and no estimate moved by more than 0.0001 K, the outcome is `solved`. The one exception is a far wall outside 1 to 100,000 K, which is `impossible`.
- `not_settled` comes only after 100 rounds, none of which came to rest.
- `no_valid_correlation` comes only when none is valid in the last round.
- `named_not_valid` comes only when the named one is invalid in the last round. That can be the first, since a round with no trial ends the working.
- `outside_table` comes only when the first estimate, or the one that the last round gave, is beyond the table. A pipe under a flux always gets it if it comes to rest with such an estimate.

**No answer doesn't prove that the problem has none.** A working follows one path, and a correlation may be valid and settle at a temperature that it never reached. So even with second workings, a problem may still get no answer where naming a correlation would give one. The pipe above, at 0.09 m/s with its wall at 360 K, gets `no_valid_correlation`, but naming `gnielinski` solves it.

**Also proved,** taking the server library's word for who is signed in and what its tables do:
- No route changes a fluid or a correlation for anyone but an instructor.
- Only the account that the server noted at its start removes an admin, and never itself. Three things about it are only tested: that it's the one that `ADMIN_NAME` names, that it does get to remove the others, and that they're then shut out.

**Only tested,** where those proofs stop:
- **The heat balance:** how large the heat rate is at a given wall temperature, and how far a pipe's outlet gets from its inlet. The proofs say which properties and Nusselt number go into it, and not that it's the right physics. Every round and result of drawn problems is compared with a separate textbook model (src/marking.tests). They're pipes and plates of many sizes, with both kinds of wall, in water, air and made-up fluids, with made-up correlations among the examples, and with and without a named one.
- **When a second working is tried, and where it starts.** The model works each drawn problem through to its end, and has to agree on the status, on which working is shown and on its first estimates. Naming an alternative usually gets an answer, but needn't.
- **The cautions.** Every drawn answer's are compared with that model's. Air over a plate is also checked to get one wherever the textbook has friction reverse the heat, or natural convection carry more than the answer (src/cautions.tests).
- **Formulas.** The proofs take a formula's value, and the groups that it uses, as given. Parsing and evaluating are tested on fixed and drawn formulas. That a symbol such as `Pe`, in a formula or a range, reads the group of that name is only tested too.
- **Rounding:** that a part in 1e12 is enough for a problem that's exactly at the end of a range or a table on paper (src/ends.tests).
- **The rest of a calculation:** that ordinary problems do settle, that extreme ones give finite groups and temperatures and no panic, that the stand-in is the nearest miss, that no correlation is listed twice, that the failed condition is the first, and the explanations' wording, including whether a warning says above or below.
- **The server:** that the solver is given the student's problem, the correlation that they named and what's stored now, and that its result is what's sent. Likewise the other routes and their JSON, who may manage ordinary instructors, that data from before correlations had a `wall` still opens, and that saves and deletes survive crashes and races.

Nothing checks the example tables and correlations against their sources. Hausen's assumes that the velocity profile is already developed at the inlet, which a problem has no way to say.

**Checked at run time:** the limits on each request's values, that a named correlation is stored, and on every change, that an instructor made it and that there are at most 1,000 fluids and 200 correlations.
