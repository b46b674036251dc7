# Heat Transfer Formula Chooser

Students often use a heat transfer formula outside the conditions for which it was measured. This HTTP service picks one that applies. Instructors store tables of fluid properties, and *correlations*, which are fitted formulas with stated ranges. A student sends a pipe or a plate, and gets the answer, the working, how far the other valid correlations disagree, and why each of the rest doesn't apply.

## Solving a problem

Build the server and start it:

    stet build
    ADMIN_NAME=admin ADMIN_PASSWORD='a long password' tmp/main

It starts empty. In another terminal, log in and store the example fluids and correlations:

    token=$(curl -s 127.0.0.1:8080/login --json '{"name": "admin", "password": "a long password"}' | jq -r .token)
    for file in examples/*/*.json; do
      name=${file#examples/}
      curl -sf -o /dev/null -X PUT "127.0.0.1:8080/${name%.json}" --json "@$file" -H "Authorization: Bearer $token"
    done

Then heat some water in a pipe. A student needs no account. Everything is in SI units, so **temperatures are in kelvin**.

    curl -s 127.0.0.1:8080/calculations --json '{
      "fluid": "water", "geometry": {"shape": "pipe", "diameter": 0.02, "length": 3},
      "speed": 1, "fluid_temperature": 300, "wall_temperature": 350}' | jq

The service chooses Gnielinski's correlation, and finds that the water gains 36.05 kW and leaves at 327.54 K. You can vary the problem in these ways:
- If the pipe is heated electrically, send `"heat_flux": 100000` in place of `wall_temperature`. The water then gains 18.85 kW, and the wall is at 326.38 K on average.
- If an exercise says which correlation to use, add `"correlation": "dittus-boelter-heating"`, which gives 33.70 kW. **Naming a correlation doesn't make it valid,** so `hausen`, which is for laminar flow, gets no answer here.
- For a plate, send the geometry `{"shape": "plate", "length": 0.5, "width": 2}`.

## Reading a reply

A fluid's properties are read at the mean of a pipe's inlet and outlet, or of a plate's fluid and wall. That mean usually depends on the answer, so the service estimates it, tries the least uncertain valid correlation, and repeats until the estimate settles. The reply has four fields:
- `outcome` holds the answer, or says why there's none.
- `rounds` is the working. Each round has the `properties` at its estimate, the `conditions` that follow, and a `trial` of one correlation, which gives the next estimate. The last round's conditions are *the final conditions*.
- `rejected` lists each correlation that's invalid at the final conditions, with the first condition that it `failed` and an `explanation`, such as "It needs Re <= 2300."
- `second_working` is true if the first working found no answer, and these rounds are a second try with smaller steps.

The outcome's `status` is one of these:

| Status | Meaning |
|-|-|
| `solved` | There's an answer. |
| `not_settled` | An estimate still moved by more than 0.0001 K in round 100, as when the flow flips between laminar and turbulent. |
| `no_valid_correlation` | None was named, and none is valid at the final conditions. |
| `named_not_valid` | The named correlation isn't valid at the final conditions, and `rejected` says why. Others may be valid. |
| `outside_table` | Properties were needed at a `temperature` beyond the table's `lowest` or `highest`. |
| `impossible` | The flux would need a wall `temperature` outside 1 to 100,000 K, as its `explanation` says. |

A solved outcome names its `correlation`, with that one's `formula` and `uncertainty_percent`, and has four more fields:
- `result` has the `nusselt` number, the heat transfer `coefficient`, the `heat_rate` into the fluid and a pipe's `outlet_temperature`. Under a flux, it has the wall's temperatures too.
- `alternatives` lists the other valid correlations, each with its own result and the `difference_percent` of its coefficient. In the example, Dittus-Boelter's is 8.9% lower and Sieder-Tate's is 5.2% higher.
- `warnings` lists the temperatures that are beyond the fluid's table. The fluid might boil, condense or freeze there, which the answer doesn't allow for.
- `cautions` says if friction or buoyancy, which the answer leaves out, may put it far off.

### What a reply can't tell you

- **No answer doesn't prove that the problem has none.** A working follows one path, and a correlation may be valid at a temperature that it never reached. At 0.09 m/s with its wall at 360 K, the pipe above gets `no_valid_correlation`, but naming `gnielinski` solves it.
- **A heated wall's downstream end can be hotter than the reply says,** since wall temperatures use the mean coefficient. A plate's peak, which a warning may give, is exact only if the flow is laminar.
- **The cautions are rules of thumb.** An answer that has one may be good enough, and one that has none may still be off.
- **Nothing checks the examples against their sources.** They're common textbook values with illustrative uncertainties. Hausen's assumes that the velocity profile is already developed at the inlet, which a problem has no way to say.

## What's proved and what's only tested

These rules are proved of every reply that the solver returns, apart from rounding. Most are stated in src/solver/rules.stet.
- **The answer's correlation is valid at the final conditions,** and unless one is named, no valid one is less uncertain. One for the other kind of wall is never used.
- **Every other correlation is accounted for.** An answer is compared with all the other valid ones, and just the invalid ones are rejected, each with a condition that it really failed. A reply with no rounds lists none.
- **No table is extrapolated.** Each round's properties lie on the straight line between two neighboring rows.
- **There's no answer unless it has settled** to within 0.0001 K, both at the mean and, under a flux, at the wall.
- **The working is that of your own problem.** Each round follows from the one before, and the last decides the outcome. So an answer that it reached is never withheld, and a reason for having none is true of it.
- **If you name a correlation, no other gives the answer or a trial.** Naming the service's own choice gets an answer.
- **A second working is shown only if it has an answer and the first doesn't.**
- **Heat never runs from cold to hot,** and a pipe's outlet never passes a given wall temperature. For such a pipe, this rests on a check on every call that the fraction 1 − e^(−NTU) is from 0 to 1.
- **Under a flux,** the heat rate and the wall temperatures follow the formulas below, and no result has a temperature outside 1 to 100,000 K.
- **An answer warns of just those temperatures that are beyond the table,** of the ones listed below.

Two more are proved, taking the server library's word for who is signed in and what its tables do. Only instructors change a fluid or a correlation. Only the account that the server noted at its start removes an admin, and it never removes itself.

The rest is only tested:
- **The heat balance, the cautions, and when and where a second working starts** are compared with a separate textbook model, on drawn problems of every kind. So is the choice of a trial in a round where no correlation is valid.
- **Formulas** are parsed and evaluated on fixed and drawn examples. The proofs take a formula's value, and which group each symbol reads, as given.
- **Other tests of the solver** check that ordinary problems settle, that extreme ones stay finite, and that rounding doesn't spoil a problem that's exactly at a limit. They also check which failed condition is listed, that no correlation is listed twice, and how explanations are worded.
- **The server's tests** check that the solver is given your problem and what's stored now, and that its reply is what's sent. They also cover the other routes, which account `ADMIN_NAME` names, that a removed account is shut out, that old data still opens, and that changes survive crashes and races.

The limits below, and that a named correlation is stored, are checked at run time.

## Reference

[OPERATING.md](OPERATING.md) has the server's settings, and the steps for upgrading it and for taking back a stolen admin account.

### The API

Everything is JSON, and an error is `{"error", "message"}`.

| Route | Who | What |
|-|-|-|
| `POST /calculations` | anyone | Solves a problem, and gets status 200 even if there's no answer |
| `GET /fluids`, `/correlations` | anyone | Lists the names |
| `GET /fluids/:name`, `/correlations/:name` | anyone | Shows one |
| `PUT`, `DELETE` on the same | instructors | Saves or deletes one |
| `POST /login` | anyone | Takes `name` and `password`, and returns a bearer `token` |
| `POST /logout`, `PUT /me/password` | instructors | The second takes `old_password` and `new_password` |
| `GET`, `POST /instructors`, `DELETE /instructors/:id` | admins | `POST` takes `name` and `password`. Only the admin that `ADMIN_NAME` names at the present start can remove an admin, and nobody can remove that one (403) |
| `GET /healthz` | anyone | Says whether it's up |

**A fluid** has `rows` in order of rising `temperature`, each with `density`, dynamic `viscosity`, `conductivity` and `specific_heat`. See examples/fluids.

**A correlation** has a `shape` (`pipe` or `plate`), a formula for the mean `nusselt` number, its `ranges`, an `uncertainty_percent`, and optionally `only_when` the fluid is `heating` or `cooling`. Its `wall` says whether it's for a uniform `temperature`, a uniform `flux` or `either`, and is `temperature` if it's left out. See examples/correlations. A range has a `group`, and a `min`, a `max` or both. The groups are `Re`, `Pr` and `Pe`, and for a pipe also `Gz` (Re·Pr·D/L), `L_over_D` and `mu_over_mu_wall`. A formula may use those, numbers, `+ - * / ^`, parentheses, `ln`, `log10`, `exp`, `sqrt` and `tanh`.

**A problem** gives the speed and the fluid's temperature at a pipe's inlet, or far from a plate. It has exactly one of `wall_temperature` and `heat_flux`. A flux is in W/m² into the fluid, so a negative one cools it. A `correlation` that's malformed or isn't stored gets 400, with `field` set to `correlation`.

### Limits

Temperatures are from 1 to 100,000 K, a flux is from -1e9 to 1e9, and sizes, speeds and properties are from 1e-9 to 1e9. The service holds up to 1,000 fluids of 2 to 1,000 rows, and 200 correlations, each with 1 to 20 ranges and a formula of up to 500 bytes. Their names are 1 to 64 lower-case letters, digits and hyphens, and a path with any other name gets 404.

### Under a flux

With a flux q and a coefficient h, the `heat_rate` is q times the area. A plate's `wall_temperature` is the fluid's plus q/h. A pipe's is the mean of its inlet and outlet plus q/h, and its `outlet_wall_temperature` is the outlet plus q/h.

*The far wall* is a pipe's `outlet_wall_temperature`, or a plate's `wall_temperature`. If it would be outside 1 to 100,000 K, an answer is `impossible`, and an alternative is listed without its wall temperatures.

Each round has a `wall_estimate`, at which `mu_over_mu_wall` is read, and its trial has a `next_wall_temperature`. Its conditions' `wall` is `flux` in place of `temperature`.

### Second workings

A second working is tried for some problems whose first gets no answer:
- If the problem names a correlation, and with no name it's `solved` with that one as its answer or an alternative, the second working starts from the estimates of the unnamed reply's last round. Naming an alternative usually gets an answer, but needn't.
- Any other problem that's `not_settled`, named or not, gets one from its usual first estimates.

Each of its estimates, the wall's too, moves only halfway to where a first working's next round would put it. It chooses correlations and comes to rest in the same way, going by the whole step, within 100 rounds. If it's `solved`, it's the reply, with only its own rounds. Otherwise the reply is the first working's.

### Warnings and cautions

A warning has `where`, its `temperature`, the table's `lowest` and `highest`, and an `explanation`. They come in the order of `where`: `fluid` (the problem's `fluid_temperature`), `outlet` (the answer's, in a pipe), `wall` (under a flux, the answer's far wall) and `peak`. Only a plate under a flux has a peak, which is at its trailing edge. It's `fluid_temperature` + 1.5·q/h, and it's warned of only if the wall isn't.

A caution has an `effect` and an `explanation`. Here V is the speed, and the wall is the problem's `wall_temperature`, or else the result's. They come in this order:
- `friction` is listed if V²/(2·cp) exceeds both 1 K and a tenth of the distance between the wall's temperature and the fluid's. cp is the last round's.
- `buoyancy` is listed if 9.81·L·|1 − ρw/ρf|/V² exceeds 0.1. L is a plate's length or a pipe's diameter. ρw and ρf are the densities at the wall's temperature and the fluid's. One that's beyond the table is read at its nearer end, which can understate the effect.
