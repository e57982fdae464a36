# Writing a test

A test of one module's insides goes beside it, as in core/walk.tests. A test of what a caller sees
goes here, with the others for its rule:

| File | Its rules |
|-|-|
| profile.tests | Matches, distances, threads, ties and equal profiles |
| lists.tests | The closest pairs and the loneliest windows |
| search.tests | Occurrences and families |
| left_out.tests | Flat windows and missing readings |
| refusals.tests | Bad input |
| callers.tests | That programs which use the package still compile |

A file here that has a `main` needs optimized code or real threads. A script in test/ builds and
runs it, and `stet test --scripts` runs those. Keep each script under a minute.

## What to compare with

Keep these apart from the code that they check, however alike they look.

| Module | Use it to check | Why that one |
|-|-|-|
| model.stet | A distance, against the tolerance | It's SPEC.md's definition, and shares nothing with the package. It has no grades, so it can't say which of two near ties wins. |
| plain.stet | A match or a grade, exactly | It grades every pair as core/direct.stet would, and neither rolls nor screens. It trusts that module, core/grades.stet and core/minima.stet. |
| plain_lists.stet, plain_search.stet | A list or a search, exactly | They pick one entry at a time from all that's left. They trust the profile's matches. |
| exact.stet | A rounding error, against its bound | Its means, spreads and correlations are good to the last few bits, but it's too slow for a whole profile. |
| shapes.stet | Nothing by itself | It's the quick estimate that lets plain.stet skip most direct comparisons. shapes.tests checks it against exact.stet. |

## Readings and other helpers

| Module | What it gives |
|-|-|
| examples.tests | Small profiles whose answers can be worked out by hand |
| samples.stet | Series that are hard on the arithmetic, fixed or generated |
| outages.stet | The same series with readings missing |
| edges.stet | Pairs of windows at the edge of a grade |
| answers.stet | A profile's matches as a list, and its lists as text |
| timing.stet | Limits on processor time |
