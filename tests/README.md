# The tests
These tests use the package as a caller does. A single module's tests are beside it in src/, and the scripts that run 20,000 loops are in test/.

| Folder | What it tests |
|-|-|
| calls/ | Watching loops, refusals, options, and `cancel`, `retune` and `expire`. |
| noise_band/ | Which swings and readings count as outside the band. |
| waiting/ | Which loop is tried next, and when. |
| trials/ | Which gain is tried, and how a trial ends. |
| causes/ | Which cause is named, and how long it's remembered. |
| links/ | Links, sources and followers. |
| whole_runs/ | A simulated plant, an erratic operator, and extreme sizes and speeds. |

## Which helper to use
There are two ways to drive loops, which are both in helpers/. Choose by who answers the advice.

- **Use a `Rig` if all advice is followed at once.** You make the samples, and it applies and confirms the advice and logs every event. For one loop, `run_solo` also runs the clock. For several, call `feed` in a loop of your own. A `Train` is a Rig of three swinging loops, for the tests of links.
- **Use a `Bench` to answer advice by hand.** It makes sines for you, and stops at each piece of advice. You can then confirm that late, wrongly or never, and change the sines.

A test of a single call needs neither, and can use a `Watchdog` directly.

The plain models in these tests repeat the code's rules on purpose. Don't have them call the code, or one slip could change both.
