# Heat Transfer Formula Chooser

An HTTP service that picks the empirical formula that applies to a heat transfer problem. Instructors store fluid property tables and correlations. A student sends a pipe or a plate, and gets the answer, the working, how far the other valid correlations disagree, and why each of the rest doesn't apply.

## Running it

    stet build
    ADMIN_NAME=admin ADMIN_PASSWORD='a long password' tmp/main

It listens on 127.0.0.1:8080 (`HOST`, `PORT`) and keeps its data in data/ (`DATA`). It starts empty, so log in and store the examples, which are common textbook values with illustrative uncertainties:

    token=$(curl -s 127.0.0.1:8080/login --json '{"name": "admin", "password": "a long password"}' | jq -r .token)
    for file in examples/*/*.json; do
      path=${file#examples/}
      curl -sf -o /dev/null -X PUT "127.0.0.1:8080/${path%.json}" --json "@$file" -H "Authorization: Bearer $token"
    done

Then heat some water in a pipe:

    curl -s 127.0.0.1:8080/calculations --json '{
      "fluid": "water", "geometry": {"shape": "pipe", "diameter": 0.02, "length": 3},
      "speed": 1, "fluid_temperature": 300, "wall_temperature": 350}' | jq

That chooses Gnielinski's correlation and gives 36.05 kW, with the outlet at 327.5 K. Dittus-Boelter's coefficient is 8.9% lower, Sieder-Tate's is 5.2% higher, and four correlations are rejected.

## The API

Everything is JSON in SI units, and **temperatures are in kelvin**. An error is `{"error", "message"}`.

| Route | Who | What |
|-|-|-|
| `POST /calculations` | anyone | Solves a problem |
| `GET /fluids`, `/correlations` | anyone | Lists the names |
| `GET /fluids/:name`, `/correlations/:name` | anyone | Shows one |
| `PUT`, `DELETE` on the same | instructors | Saves or deletes one |
| `POST /login` | anyone | Takes `name` and `password`, and returns a bearer `token` |
| `POST /logout`, `PUT /me/password` | instructors | The second takes `old_password` and `new_password` |
| `GET`, `POST /instructors`, `DELETE /instructors/:id` | the admin | `POST` takes `name` and `password` |
| `GET /healthz` | anyone | Says whether it's up |

**A fluid** has `rows` in order of rising `temperature`, each with `density`, dynamic `viscosity`, `conductivity` and `specific_heat`. See examples/fluids.

**A correlation** has a `shape` (`pipe` or `plate`), a formula for the mean `nusselt` number, its `ranges`, an `uncertainty_percent`, and optionally `only_when` the fluid is `heating` or `cooling`. See examples/correlations. A range has a `group`, and a `min`, a `max` or both. The groups are `Re`, `Pr` and `Pe`, and for a pipe also `Gz` (Re·Pr·D/L), `L_over_D` and `mu_over_mu_wall`. A formula may use those, numbers, `+ - * / ^`, parentheses, `ln`, `log10`, `exp`, `sqrt` and `tanh`.

**A problem** is as above. For a plate, the geometry is `{"shape": "plate", "length": 0.5, "width": 2}`. The speed and the fluid's temperature are those at a pipe's inlet, or far from a plate.

**A calculation** gets status 200 even if it has no answer. It has:
- `rounds`: the working. Each has the `properties` at the estimated temperature, the `conditions` that follow, and a `trial` of one correlation, which gives the next estimate. The last round's are the final conditions.
- `rejected`: each correlation that's invalid at the final conditions, with the first condition that it `failed` and an `explanation`.
- `outcome`, whose `status` is one of these:

| Status | Meaning |
|-|-|
| `solved` | It has the `correlation`, its `formula` and `uncertainty_percent`, the `result` (`nusselt`, `coefficient`, `heat_rate` into the fluid, and a pipe's `outlet_temperature`), and the other valid correlations as `alternatives`, each with the `difference_percent` of its coefficient |
| `not_settled` | The estimate still moved by more than 0.0001 K in round 100, as when the flow flips between laminar and turbulent |
| `no_valid_correlation` | None is valid at the final conditions |
| `outside_table` | Properties were needed at a `temperature` beyond the table's `lowest` or `highest` |

## What's proved and what's tested

Proved, of every calculation that the solver returns:
- The chosen correlation is valid at the final conditions: its shape, direction and every range hold. The alternatives are exactly the other valid ones.
- A table gives properties exactly when the temperature is within it, and each round's lie between those of two neighboring rows.
- There's an answer only if the estimate that follows from it is in the table, and within 0.0001 K of the one that led to it. `not_settled` comes only after 100 rounds.
- The rejected correlations are exactly those that are invalid at the final conditions, and each really fails the condition that's listed. (If the first estimate is outside the table, there are no conditions, and none is listed.)

Those proofs take the arithmetic as given. It's only tested, against hand calculations and a separate textbook model: that interpolation is linear, the groups and the heat balance, parsing and evaluating formulas, and the percentages. Also only tested are that ordinary problems do get an answer, that the least uncertain correlation wins, the explanations' wording, the routes and their JSON, who may manage accounts, and that saved data survives crashes.

Checked at run time, on every change: only instructors change fluids and correlations.
