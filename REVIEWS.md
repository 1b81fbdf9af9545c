# Reviews

## 2027-01-09, after "Add a forgotten input to a run"

I found no wrong verdict and no lost data. Two kinds of valid request run out of time.

### Bugs, worst first

**1. After a joint call is given 100,000 inputs, a cleanup of 9,000 ordinary files gets 503.**

Input, on a new database (Postgres 15 with its default autovacuum, and one caller):
1. Enter 100,000 VCFs and a joint call. Record the catalog's first run, from 10,000 of the VCFs to the joint call. Add the other 90,000 with nine calls of `POST /runs/1/inputs`.
2. Wait 80 s. Don't run `analyze` or `vacuum` by hand, here or later.
3. Enter 9,000 indexes, and record a run for each, from one VCF to its index.
4. `POST /cleanups` with the 9,000 indexes.

Right answer: 201 with all of them `rebuildable`, in about a second. Nothing is discarded or wanted yet, and the joint call has no part in rebuilding them. The ticket lets a run pass 10,000 inputs, and README.md gives times for one with a million. If run 1 has just one input, the same request takes 0.4 s.

What it did: 503 after 30 s, in three runs of three. One of those used nothing but the API. In another it was still so two minutes after step 3, and I went on:

| Request | Time | If run 1 has one input |
|-|-|-|
| `GET /runs` | 11 s | under 0.1 s |
| Propose 1,000 of the indexes, and apply that | 13 s and 22 s | 0.1 s each |
| Propose the next 1,000, and apply that | 26 s, and 503 after 30 s | 0.1 s each |
| Then want an unrelated stored file | 15 s | 0.1 s |

So smaller cleanups don't get around it. After `analyze run_input` by hand, step 4's request took 0.3 s.

**2. Four callers who add inputs to different runs get 503 in a large catalog.**

Input: 300,000 runs, each from its own stored reads to its own wanted, discarded BAM, and a stored reference. Four callers at a time add the reference to runs 1 to 16, one request for each run.

Right answer: 200 for each. NOTES.md gives "a few hundred thousand discarded files, and a few callers at once" as the load to serve. One such request takes 6 s, so four in turn would fit in a request's 30 s.

What it did: 6 of the 16 got 503 after 30 s, and 5 on a second try. Those added nothing. With 100,000 BAMs, where one request takes 2 s, 1 of 24 got 503. Two callers at 300,000, and eight at 10,000, all got 200.

### For the owner to decide

NOTES.md or README.md allows each of these. I tried them, and each could hurt someone.
- **A recipe that's known to be bad still permits new discards.** A run makes two wanted files, and one is discarded. Retiring its tool, marking it unsound and adding a lost input each get 409 `would_strand`, and leave no trace. A cleanup then calls the second file `rebuildable` by that run, and discards it.
- **A refused addition leaves its stored files unprotected too.** Adding a lost index and Bob's stored reference gets 409. The steps for the wanted BAM still leave both out, and a cleanup then lets the reference go as `gone_for_good`. This bears on the open question in NOTES.md.
- **One person can end another's way back, with no warning.** Bob sweeps his BAM, which nobody wants, as `rebuildable`. Ann then discards her reads, and her report doesn't mention his BAM, which now gets 409 `not_rebuildable`. Adding a lost input to her run does the same to his discarded results, with a plain 200.
- **Two entries for the same bytes can lose a wanted file.** In a catalog with older overlapping entries, a folder went as `gone_for_good` while a file in it was wanted. So did a second Unicode spelling of a wanted path, which on some disks is the same file.
- **Adding a forgotten reference to a whole pipeline is slow.** It takes a request for each run. With 10,000 wanted, discarded BAMs, eight callers managed about four a second, so all 10,000 runs would take about 40 minutes.
- **A wide run's rebuilds come one file to a page.** With 10,000 wanted outputs of one run, the full report is 10,000 pages of 1 MB. At the rate of the first 50, that's 12 minutes.
- **Every report has at least one wanted file's steps, however large.** With a discarded summary of 100,000 samples (200,000 steps of 300 bytes each), the report for one unrelated scratch file was 82 MB.

### What else I tried, with no fault found
- 600 random histories of 90 steps through the built server, against a model of my own. They had two owners and staff, cycles, ties, empty files, added inputs, marks, retirements, retractions, restores, sweeps and late applies.
- Odd paths, names, ids, numbers and cursors, a stranger, the wrong owner, and repeats with an `idempotency-key`. The repeat of a write whose reply was over 1 MiB gets 409 `already_done`, and isn't done twice.
- `kill -9` during an apply and an addition of 10,000 files. Each was saved whole or not at all.
- 150 races, on two copies of the server, between a discard and the addition of that file to a wanted file's run. Just one won each time. Sixteen callers also entered, wanted, added to and cleaned up 400 samples side by side.
- 1,000 runs that each read the same 10,000 VCFs, loaded by SQL. Once the tables were vacuumed, their outputs went 200 at a time, and the last apply took 9 s. With no vacuum after the load, applying all 1,000 at once got 503.
