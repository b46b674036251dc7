# Operating the server

README.md says how to build and start it. It listens on 127.0.0.1:8080 unless you set `HOST` and `PORT`, and keeps its data in data/ unless you set `DATA`.

## Upgrading from before correlations had a `wall`

Back the data up before you upgrade, since an earlier release refuses correlations that have a `wall`.

A correlation that was stored without a `wall` counts as `temperature`, so **a problem with a flux gets `no_valid_correlation` until you mark some.** Get each one that also holds under a uniform flux, change its `wall` to `either` (or to `flux`, if it only holds there), and `PUT` it back. README.md's loop does that for the examples, and adds two laminar ones for a flux, but it overwrites any changes that you made to the examples.

## Taking back a stolen admin account

1. Restart the server on the same data, with a new `ADMIN_PASSWORD` and an `ADMIN_NAME` that no account has ever had. That adds an admin. A name that's taken adds nobody, and the thief may have given an obvious one to an instructor, so if you can't log in, restart with another.
2. Log in as the new admin, and find the stolen account's `id` in `GET /instructors`.
3. Send `DELETE /instructors/:id`. That account's tokens and password stop working at once.
4. Now look over `GET /instructors` again, and remove everyone whom you don't know. The instructors that the thief added stay, and can still delete the library. The thief could also have replaced an instructor with one of the same name, so remove and add again any whose owner can't log in.
5. Check the fluids and correlations, since what the thief saved or deleted stays that way.

Keep the new `ADMIN_NAME` for later starts. The old one won't bring its account back.
