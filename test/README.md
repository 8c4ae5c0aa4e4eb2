# The scripts
This folder has scripts, and tests/ has the tests that are written in Stet. Both names are Stet's convention. A script is for what only a user's own project can show, so each makes one, with support/user_project.sh.

`stet test --scripts` runs these:

| Script | It fails if |
|-|-|
| readme.sh | An example in README.md doesn't print what it says. |
| release_needs_no_proofs.sh | A program that has no claims has to prove the package's, or a call doesn't work for some type of item. |
| own_claim_skips_package_proofs.sh | A user's claim that doesn't rely on the package's makes Stet try them, through any call. |
| release_with_own_claim.sh | A program with such a claim can't be released and run, or that takes minutes. |
| earlier_names.sh | A user's claim that has an earlier name for a spec function can't be proved. |
| many_items.sh | A final order of 3,000 items is wrong or slow. |
| many_renames.sh | Renaming in a table of 100,000 items is wrong or slow. |

Those in slow/ take over a minute each, so run them by hand, from the package's folder:

| Script | It fails if |
|-|-|
| slow/package_proofs_for_each_type.sh | A user's claim that does rely on the package's can't be proved for some type of item. |
| slow/server.sh | A server's store refuses or loses a table. The server and its tests are in slow/server/. |
