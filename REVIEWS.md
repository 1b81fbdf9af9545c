# Reviews

## 2027-01-09, after "Add a forgotten input to a run"

I found no wrong verdict and no lost data. Two kinds of valid request run out of time.

### Bugs, worst first

**1. After a joint call is given 100,000 inputs, a cleanup of 9,000 ordinary files gets 503.**

Input, on a new database (Postgres 15 with its default autovacuum, and one caller):
1. Enter 100,000 VCFs and a joint call. Record the catalog's first run, from 10,000 of the VCFs to the joint call. Add the other 90,000 with nine calls of `POST /runs/1/inputs`.
2. Wait 80 s. Don't run `analyze` or `vacuum` by hand, here or later.
3. Enter 9,000 indexes, and record a run for each, from one VCF to its index.
4. `POST /cleanups` with the 9,000 indexes.

Right answer: 201 with all of them `rebuildable`, in about a second. Nothing is discarded or wanted yet, and the joint call has no part in rebuilding them. The ticket lets a run pass 10,000 inputs, and README.md gives times for one with a million. If run 1 has just one input, the same request takes 0.4 s.

What it did: 503 after 30 s, in three runs of three. One of those used nothing but the API. In another it was still so two minutes after step 3, and I went on:

| Request | Time | If run 1 has one input |
|-|-|-|
| `GET /runs` | 11 s | under 0.1 s |
| Propose 1,000 of the indexes, and apply that | 13 s and 22 s | 0.1 s each |
| Propose the next 1,000, and apply that | 26 s, and 503 after 30 s | 0.1 s each |
| Then want an unrelated stored file | 15 s | 0.1 s |

So smaller cleanups don't get around it. After `analyze run_input` by hand, step 4's request took 0.3 s.

**2. Four callers who add inputs to different runs get 503 in a large catalog.**

Input: 300,000 runs, each from its own stored reads to its own wanted, discarded BAM, and a stored reference. Four callers at a time add the reference to runs 1 to 16, one request for each run.

Right answer: 200 for each. NOTES.md gives "a few hundred thousand discarded files, and a few callers at once" as the load to serve. One such request takes 6 s, so four in turn would fit in a request's 30 s.

What it did: 6 of the 16 got 503 after 30 s, and 5 on a second try. Those added nothing. With 100,000 BAMs, where one request takes 2 s, 1 of 24 got 503. Two callers at 300,000, and eight at 10,000, all got 200.

### For the owner to decide

NOTES.md or README.md allows each of these. I tried them, and each could hurt someone.
- **A recipe that's known to be bad still permits new discards.** A run makes two wanted files, and one is discarded. Retiring its tool, marking it unsound and adding a lost input each get 409 `would_strand`, and leave no trace. A cleanup then calls the second file `rebuildable` by that run, and discards it.
- **A refused addition leaves its stored files unprotected too.** Adding a lost index and Bob's stored reference gets 409. The steps for the wanted BAM still leave both out, and a cleanup then lets the reference go as `gone_for_good`. This bears on the open question in NOTES.md.
- **One person can end another's way back, with no warning.** Bob sweeps his BAM, which nobody wants, as `rebuildable`. Ann then discards her reads, and her report doesn't mention his BAM, which now gets 409 `not_rebuildable`. Adding a lost input to her run does the same to his discarded results, with a plain 200.
- **Two entries for the same bytes can lose a wanted file.** In a catalog with older overlapping entries, a folder went as `gone_for_good` while a file in it was wanted. So did a second Unicode spelling of a wanted path, which on some disks is the same file.
- **Adding a forgotten reference to a whole pipeline is slow.** It takes a request for each run. With 10,000 wanted, discarded BAMs, eight callers managed about four a second, so all 10,000 runs would take about 40 minutes.
- **A wide run's rebuilds come one file to a page.** With 10,000 wanted outputs of one run, the full report is 10,000 pages of 1 MB. At the rate of the first 50, that's 12 minutes.
- **Every report has at least one wanted file's steps, however large.** With a discarded summary of 100,000 samples (200,000 steps of 300 bytes each), the report for one unrelated scratch file was 82 MB.

### What else I tried, with no fault found
- 600 random histories of 90 steps through the built server, against a model of my own. They had two owners and staff, cycles, ties, empty files, added inputs, marks, retirements, retractions, restores, sweeps and late applies.
- Odd paths, names, ids, numbers and cursors, a stranger, the wrong owner, and repeats with an `idempotency-key`. The repeat of a write whose reply was over 1 MiB gets 409 `already_done`, and isn't done twice.
- `kill -9` during an apply and an addition of 10,000 files. Each was saved whole or not at all.
- 150 races, on two copies of the server, between a discard and the addition of that file to a wanted file's run. Just one won each time. Sixteen callers also entered, wanted, added to and cleaned up 400 samples side by side.
- 1,000 runs that each read the same 10,000 VCFs, loaded by SQL. Once the tables were vacuumed, their outputs went 200 at a time, and the last apply took 9 s. With no vacuum after the load, applying all 1,000 at once got 503.

## 2027-01-09, a second look at the same code

I looked where the review above didn't, and didn't try its two bugs again. I found no wrong verdict and no lost data, and two more bugs.

### Bugs, worst first

**1. In a large catalog, one pipeline that's recording its samples makes sweeps and applies get 503.**

Input: 300,000 runs, each from its own stored reads and a shared reference to its own wanted, discarded BAM. There are also 1,000 such runs whose BAMs are stored and unwanted, and some scratch files. I loaded those by SQL, and ran `vacuum analyze`. Then there are just two callers, on one copy of the server:
- A pipeline enters a new sample's reads and BAM, records their run (which also reads the reference), perhaps wants the BAM, pauses, and repeats.
- A researcher sends `POST /sweeps` with `{"bytes": 70}`, or applies a cleanup of one scratch file that no run reads or makes.

Right answer: 201 for the sweep and 200 for the apply. NOTES.md gives "a few hundred thousand discarded files, and a few callers at once" as the load to serve. With the pipeline stopped, such a sweep takes 4 to 5 s, and such an apply 3 to 6 s.

What it did:

| Discarded files | The pipeline | Request | Result |
|-|-|-|-|
| 300,000 | Wants nothing, pauses 0.2 s | Sweep | 2 of 2 got 503 |
| 300,000 | Wants nothing, pauses 1 s | Sweep, with `under` for the BAMs | 1 of 3 got 503, and the others took over 20 s |
| 300,000 | Wants nothing, pauses 0.2 s | Apply | 2 of 2 got 200, after 27 and 30 s |
| 300,000 | Wants each BAM, pauses 0.2 s | Apply | 2 of 2 got 503, and so did applying a sweep |
| 300,000 | Wants each BAM, pauses 1 s | Apply | 2 of 3 got 503 |
| 200,000 | Wants each BAM, pauses 1 s | Apply | 2 of 3 got 503 |

Each 503 came after 21 to 30 s. Meanwhile the pipeline's own requests all succeeded, but some waited 7 s. Where I checked, a refused request had saved nothing, and worked once the pipeline stopped. So a lab may have to stop recording in order to free space. With a pause of 5 s at 300,000, or of 1 s at 100,000, every request that I tried succeeded, in up to 17 s. Unlike bug 2 above, this takes no added inputs, and just two callers.

**2. A file's rebuild steps can have a spare step.** This one is small.

Input: enter `reads`, `bam`, `bai` and `vcf`. Run 1 is reads → bam. Run 2 is reads → bam + bai, as when the sort is done again with an index. Run 3 is bam + bai → vcf. Want `vcf`, discard `bam`, `bai` and `vcf`, and ask for `vcf`'s steps.

Right answer: runs 2 and 3. README.md says of the steps, "It's only tested that they have no spare step", and run 2 makes all that run 1 does. NOTES.md does say that they "aren't always the fewest steps", so the owner may prefer to correct README.md.

What it did: runs 1, 2 and 3, in the report, `GET /files/:id/rebuild` and `GET /projects/:id/rebuilds`. They work in that order, and take no extra round. But the BAM is made twice, and if the steps are run in parallel where they can be, as README.md describes, runs 1 and 2 write it at the same time.

### For the owner to decide

I tried each of these, and each could hurt someone. NOTES.md allows the first two.
- **A path that's used again keeps its old recipe and size, which can lose a wanted file.** `out.bam` is made from `old`, and discarded. Later a different `out.bam` is made there from `new`. Entering it gets 409 `path_taken`, so its owner restores the entry, records the new run and wants it. A cleanup of `out.bam` and `new` then lets `new` go as `gone_for_good`, gives the old run as the steps, and counts the old size. Nothing prompts the owner to retract the old run first.
- **One mistaken entry closes a whole folder for ever.** Bob, a member, enters `/seq` before anything inside it is entered. Every path under it then gets 409 `path_overlaps`, for staff too, even once that entry is discarded. No route removes or renames an entry.
- **An apply ignores its body.** Applying a cleanup of two files with `{"files": [the first]}` gets 200, and discards both. The routes that do read a body answered a field that they don't know with 400.

### What else I tried, with no fault found
- An upgrade from the build at 405b974, with an applied cleanup, an open one, overlapping entries and a second token for the admin. The reports were unchanged apart from `is_sound`, the open cleanup could be applied, that token had ended, and the old build wouldn't start again.
- Ending the database's connections around 160 applies. Each either got 200 and was saved whole, or got 503 and saved nothing. A repeat with the same `idempotency-key` then got 200.
- One `idempotency-key` across callers, routes and bodies. Replaced tokens, and unknown, null and repeated fields.
- 3,000 drawn paths and 1,000 calls of `GET /space` against a model of my own, with the path column in an English ICU collation. Sweeps under 16 odd folder names, and every page of five kinds of list.
- 300,000 discarded files whose runs each have 20 inputs. Proposals took 4 to 9 s and applies 13 to 15 s, which is about twice what README.md gives.
- At 300,000 with no pipeline, four callers who want files at once, and up to four applies at once. All succeeded, though the last of four applies took 29.9 s.
- A file with 10,000 recipes, a cohort that's built up in 10,000 increments, retracting a run of 300,000 inputs, and 10,000 samples entered through the API just after the catalog was analyzed while small. No request took over 2 s.
