# Files Safe to Discard

This service helps a sequencing lab to free disk space without losing work. It keeps a catalog of the lab's files, the runs that made them, and the projects that want them. When you propose a cleanup, it lets a file go only if no project needs it, or if it can be rebuilt from the files that remain. It then tells you the space that's freed, and the steps that rebuild each wanted file.

It's an HTTP service that keeps its data in Postgres. It never touches your disks. Once a cleanup is applied, you delete the files that it discarded.

## Your first cleanup

You need Stet, Postgres 14 or later, and curl 7.82 or later. From the top of the project, build the service and start it on an empty development database:

    stet build
    export ADMIN_TOKEN=$(openssl rand -hex 16)
    DATA=$(mktemp -d) kit/bin/with-database tmp/main > tmp/server.log 2>&1 &
    curl -s --retry 30 --retry-connrefused --retry-delay 1 127.0.0.1:8080/healthz; echo

In the same shell, define two helpers that call it as the admin:

    get() { curl -s "127.0.0.1:8080$1" -H "Authorization: Bearer $ADMIN_TOKEN"; echo; }
    post() { curl -s "127.0.0.1:8080$1" -H "Authorization: Bearer $ADMIN_TOKEN" --json "$2"; echo; }

Enter a reference folder, a sample's reads and their alignment, which become files 1, 2 and 3. Then record the run that made the alignment, and have a project want it. A run's `inputs` must list everything that its command reads, including the reference.

    post /tools '{"name": "bwa 0.7.17"}'
    post /files '{"path": "/seq/ref", "bytes": 3000}'
    post /files '{"path": "/seq/s1.fastq", "bytes": 9000}'
    post /files '{"path": "/seq/s1.sam", "bytes": 4000}'
    post /runs '{"tool_id": 1, "command": "bwa mem /seq/ref/hg38.fa /seq/s1.fastq > /seq/s1.sam", "inputs": [1, 2], "outputs": [3]}'
    post /projects '{"name": "Cohort A"}'
    post /projects/1/wants '{"files": [3]}'

Now propose to discard all three files, read the report, and apply it:

    post /cleanups '{"files": [1, 2, 3]}'
    post /cleanups/1/apply '{}'

The report rescues the reference and the reads, frees 4000 bytes, and gives run 1 as the step that rebuilds s1.sam. You may now delete s1.sam.

Every report has its `state` (`proposed`, `stale` or `applied`), its `freed_bytes`, the `rebuilds` of every wanted file that won't be stored, and one of the outcomes below for each selected file. A proposal is stale while any of its files would get another outcome. Applying it then gets 409 `stale` and discards nothing, so propose it again.

| Outcome | Meaning |
|-|-|
| `rebuildable` | Discarded, and can be rebuilt from what remains |
| `gone_for_good` | Discarded, and can't be rebuilt. No project wants it |
| `rescued` | Kept, since the wanted file in `needed_for` would be lost without it. A stale or an applied report leaves that out if nobody wants the file any more |
| `already_discarded` | Gone before this cleanup, so it frees nothing |

## Letting a sweep choose the files

A sweep finds files that are cheap to rebuild. To go on from above, enter a BAM and its index, see where the space is, and ask for 5000 bytes:

    post /tools '{"name": "samtools 1.19"}'
    post /files '{"path": "/seq/s1.bam", "bytes": 1000}'
    post /files '{"path": "/seq/s1.bai", "bytes": 10}'
    post /runs '{"tool_id": 2, "command": "samtools sort /seq/s1.sam > /seq/s1.bam", "inputs": [3], "outputs": [4]}'
    post /runs '{"tool_id": 2, "command": "samtools index /seq/s1.bam /seq/s1.bai", "inputs": [4], "outputs": [5]}'
    get '/space?under=/seq'
    post /sweeps '{"bytes": 5000, "under": "/seq"}'
    post /sweeps '{"bytes": 5000, "under": "/seq", "max_depth": 2}'
    post /cleanups/3/apply '{}'
    get /files/4/rebuild

Four stored files hold 13,010 bytes. The first sweep only finds the index, since the BAM would be two steps from the reads. The second chooses the BAM, and has a `sweep.short_by` of 4000. It leaves the index, which would then be three steps away. Once it's applied you may delete s1.bam, and runs 1 and 2 rebuild it. When you've finished, stop the service with `kill $!`.

A stored file has **depth** 0. A discarded file is 1 deeper than the deepest input of its best recipe that's sound and has its tool, and one that can't be rebuilt is infinitely deep. A file's rebuild steps, run in parallel where they can be, take that many rounds.

A sweep tries the stored files that pass its filters, largest first, and newest first on a tie. `under` covers an entry at that path and those inside it. The sweep passes over empty files, entries that overlap another, and, unless `include_wanted` is true, wanted files. It chooses each one that keeps **the depth rule**: no file in the catalog, whoever owns or wants it, ends up deeper than both `max_depth` and its depth before. `max_depth` is 1 to 10, and 1 by default. It stops at `bytes` or at 10,000 files, so apply it and sweep again for more. If it chooses none, it gets 409 `nothing_to_free`.

The result is a proposed cleanup like any other. It also has `sweep`, which holds the request with its defaults, and `short_by`, the bytes that it's short of the goal. Besides the usual reason, it's stale while it would break its depth rule or, without `include_wanted`, while one of its files is wanted.

## Keeping your files safe

The service only knows what it has been told, so a file can still be lost in these ways.

**Have a project want each file that matters.** Only a want protects a file from a cleanup by hand, even if a sweep discarded it as `rebuildable`. If nobody wants it, the owner of its inputs can discard those for good. Their report won't mention your file, and your applied report will still call it `rebuildable`. The same goes for raw data: unless it's wanted, it's only kept while a wanted file needs it.

**Record every input of a run.** A cleanup can let go of a file that a command reads, if the run doesn't list it.

**Retract a path's old runs before you use it for other contents.** A restored file keeps its old recipes and its size. If you make something else at that path, a cleanup still counts on the old recipe, and can let the new input go for good. If an old run can't be retracted because another of its outputs is discarded, mark it unsound.

**Don't stop at `would_strand` when a recipe is bad.** That refusal records nothing, so cleanups still rely on the recipe. Have the projects stop wanting the lost files, and then mark the run unsound. If it was a list of added inputs that was refused, none of them is protected. Add the stored ones in a request of their own.

## Correcting the catalog

A run has `is_sound`, which starts true. Mark it unsound if it doesn't reproduce its outputs. It then stays on record, but no verdict, want, tool's retirement or rebuild step relies on it.

If a run was recorded without a file that it read, add that to its inputs. The file may be anyone's, and stored or discarded, but not one of the run's outputs. The run then counts as if it had been recorded with it, so open proposals may go stale. An input can't be taken away again.

A want, a tool's retirement, a mark of unsound or an added input that would leave wanted files lost gets 409 `would_strand`, with their ids in `files`. For an input, first restore it or record a recipe for it, or have the projects stop wanting those files.

To undo a mistaken entry, remove it. It then counts nowhere, its path is free, and its id is never used again. That only corrects the catalog, and is no permission to delete bytes. An entry gets 409 `in_use` if any run reads or makes it, any project wants it, or any cleanup, in any state, selects it or has it saved as a `needed_for`. So a discarded entry stays, and its path stays taken. No cleanup is ever removed, so remove a mistake before anyone proposes one of it.

## Routes

Each route needs a bearer token, apart from `GET /healthz`. Everyone in the lab may read everything, and staff may act for any owner.

| Route | What it does | Who |
|-|-|-|
| `POST /accounts` `{name, role}` | Adds a `member`, or `staff` | staff |
| `POST /accounts/:id/token` | Gives a new token, and ends the last. Account 1 gets 409, since its token is `ADMIN_TOKEN` | staff |
| `POST /tools` `{name}` | Adds a tool | staff |
| `PATCH /tools/:id` `{is_available}` | Marks it available or not | staff |
| `POST /files` `{path, bytes, owner_id?}` | Enters a stored file or folder | its owner |
| `POST /files/:id/restore` | Records that a discarded file is on disk again | its owner |
| `DELETE /files/:id` | Removes an entry that nothing uses | its owner |
| `POST /runs` `{tool_id, command, inputs, outputs}` | Records a recipe | its outputs' owner |
| `PATCH /runs/:id` `{is_sound}` | Marks it sound or not | its outputs' owner |
| `POST /runs/:id/inputs` `{files}` | Adds inputs that it was recorded without | its outputs' owner |
| `DELETE /runs/:id` | Retracts one, if its outputs are all stored | its outputs' owner |
| `POST /projects` `{name}` | Starts a project | anyone |
| `POST /projects/:id/wants` `{files}`, `DELETE /projects/:id/wants/:file_id` | Says what it wants | its owner |
| `GET /space?under=&owner_id=` | Counts the stored `files` and their `bytes`, with the 100 largest `parts` one level below `under`, and the 100 largest `owners` | anyone |
| `POST /cleanups` `{files}` | Judges a selection, and discards nothing | anyone |
| `POST /sweeps` `{bytes, under?, owner_id?, max_depth?, include_wanted?}` | Chooses a cleanup's files, and discards nothing | anyone |
| `POST /cleanups/:id/apply` | Discards what the proposal said | the owner of all that it discards |
| `GET /files/:id/rebuild`, `/projects/:id/rebuilds` | The steps for one file, or for each discarded file that a project wants | anyone |
| `GET /accounts`, `/tools`, `/projects`, `/projects/:id/wants`, `/cleanups`, `/files?owner_id=&is_stored=&path=`, `/runs?input=&output=` | Lists | anyone |
| `GET /files/:id`, `/runs/:id`, `/cleanups/:id` | One file, run or report | anyone |

A list's `next` is the `after` for the following page, and all but the lists of rebuilds take a `limit`. For the rest of a report's rebuilds, pass that `after` to `GET /cleanups/:id`. A write may have an `idempotency-key` header.

A field or a query parameter that a route doesn't take gets 400 `unknown_name`, with its name in `field`, and the request changes nothing. A write that takes no fields accepts no body or `{}`, and any other body gets 400. Only `GET /healthz` ignores its query.

An entry may be a folder, but entries can't overlap. A path that lies inside an entry's, or has one inside it, gets 409 `path_overlaps`, with one such entry's path in `path`. That holds at any depth, whoever owns the entry, and even if it's discarded. Paths are compared exactly, by whole parts, and the same path twice gets 409 `path_taken`.

## Running it for a lab

Give the service a database of its own, and an admin's token of at least 16 bytes:

    ADMIN_TOKEN=... DATABASE_URL=postgres://user:password@localhost/lab tmp/main

It makes its own tables, and listens on 127.0.0.1:8080 unless you set `HOST` or `PORT`. Several copies can share a database. Give each person an account with `POST /accounts`, and a token with `POST /accounts/:id/token`.

Writes take turns, in the order that they arrive at any copy of the server, though proposals and sweeps can share one. So in a large catalog even a small write may wait some seconds for a cleanup. A request has 2 minutes, including its wait, so give your clients a timeout to match. A write that runs out of that time gets 503. Reads need no turn, but each waiting write holds one of its copy's 16 database connections, so raise `SQL_POOL` for more than a dozen callers at once.

### Upgrading

**If your current build's writes don't take turns, stop all of its copies before you start this one.** Together they could lose a wanted file. The older build won't start again on an upgraded database.

A catalog that already has overlapping entries still opens, and treats them as separate files. So both of their sizes count, and such a folder can be discarded while a file in it is wanted. Check those by hand before you delete them.

### Limits

A file has at most 100 TB, and a request lists 1 to 10,000 files. A run can pass 10,000 inputs by having more added. A name has 1 to 100 characters, and a command has 1 to 8,192 bytes. A request has 10 s of CPU time and 1 GiB of memory. If it needs more, it gets 500 and saves nothing.

The service is meant for a few hundred thousand discarded files, and a few callers at once. Every want, cleanup, mark of unsound and addition of inputs reads all of the discarded files' recipes, so those slow down as more are discarded. At 2.2 million discarded files, applying even a cleanup of one file runs out of memory.

| In a catalog with | Expect |
|-|-|
| 10,000 samples | About 1 s to propose a cleanup or a sweep of all of them, and as long to apply it |
| 300,000 discarded files | 3 to 9 s for a cleanup, a sweep, a mark of unsound or an addition of 10,000 inputs |
| The same, with several callers | Replies in up to 30 s, since writes wait for each other |
| A discarded file whose run has a million inputs | 4 to 9 s for an addition or an apply |
| 2 million stored files | About 1 s for `GET /space`, and 6 to 9 s for a sweep |

### If a cleanup runs out of time

Select fewer files at once. Many files can usually share many discarded results at little cost, but in the shapes below each selected file costs a visit to all of those results. With 100,000 results, 1,000 files take a few seconds, and 10,000 can get 500.

- A file can't be rebuilt, but another can stand in for it, as when either of a sample's two read files would do. Its needed results have several recipes.
- A file has a recipe, and its results lead to another selected file, as when a cohort's BAMs are selected along with its final summary. This is only slow if some selected file can't be rebuilt.
- Dozens of joint runs each read a different mix of the files, and their needed results have several recipes. A few such runs can be as slow, if they were recorded before the runs that made their inputs.

### If a sweep runs out of time

Narrow it with `under` or `owner_id`. A sweep is slow in these shapes.

- Most of the files that have a recipe can't go. Passing over a million takes up to 25 s, and other writes wait meanwhile. It takes longer with many discarded files, since their recipes are read again for each 100,000.
- Many files share many discarded results, and each has to stay for a reason of its own. That happens when a result only gets too deep once both its joint recipe and that file's own do.

## What's proved

These rules hold for any catalog and any saved report, once those have been read from the database. The proofs can't see SQL. So it's only tested that each route reads the right rows, hands them to the proved code, and saves and sends its answer unchanged. It's also only tested that sign-in finds the right caller, and that a valid request is accepted.

**Rebuilds**
- A file counts as recoverable exactly when it's stored, or sound runs with available tools can make it from stored files. Two discarded files that are only made from each other never count.
- A file's rebuild steps can be run in their order, and make that file.
- A file's depth is exactly the one defined above, and its steps can make it in that many rounds. It's only tested that all of them together take no more rounds. They may have a spare step, so that two make the same file. Don't run those two at once.
- While the catalog stays the same, a list of rebuilds has each of its wanted, discarded files on just one page, with that file's steps in order. It has no other file.
- It's enough to read the wants and recipes of the discarded and the selected files. The whole catalog would give the same answers about what's recoverable, and how deep it is.

**Verdicts**, which give each file in a cleanup its outcome
- If no wanted file is lost before a cleanup, none is lost by its verdict. Two files that are each other's only backup never go together if either is wanted.
- A verdict gives each selected file one outcome, and discards no other file. A `rebuildable` file can be rebuilt from what remains. A `gone_for_good` file can't, and isn't wanted.
- A `rescued` file couldn't be rebuilt from what remains, and its `needed_for` is a wanted file that would be lost without it. Choosing the rescues always ends, and never panics.
- The freed bytes are the sizes of the stored files that the verdict discards, each counted once.

**Applying**
- No route discards anything but the files that a report calls `rebuildable` or `gone_for_good`, and then only if a fresh verdict gives every file the same outcome.
- `POST /cleanups/:id/apply` is the one route that discards today, and these are proved just for it:
  - It discards all of those files. The cleanup hasn't been applied before, and the caller is staff or owns all that goes.
  - Applying a sweep loses no file that was stored or rebuildable just before, and leaves none deeper than both `max_depth` and its depth then. Without `include_wanted`, it discards no wanted file.

**Added inputs**
- Once a run is recorded, only staff or the owner of all of its outputs can add an input to it, and none of its outputs can be added. The same checks when `POST /runs` records a run are only tested.

## What's checked on every call

- Each discard, want, tool retirement, mark of unsound and addition of inputs is checked twice after it's written, and rolled back if a wanted file would be lost. First the catalog is read back and searched. Then a query that shares no SQL with that reading tries the search's steps against the tables, so a want, an input or a discarded file that was missed is caught. For a want, that query covers just the files that it adds. One function makes all five changes, and it's proved not to succeed unless both checks pass.
- A discard changes the rows of just the files that it was asked to.
- The database refuses to save or apply a cleanup whose freed bytes aren't the sizes of the files that it discards. It refuses to call one applied unless those are discarded and its rescued files are stored, or to apply one twice.
- The database refuses to edit a recipe apart from its `is_sound`, to take an input from one, or to remove a discarded file's recipe. The compiler lets only `POST /runs` add a recipe's outputs, and any later input has to pass the two checks above.

## What's only tested

These have tests, but no proof.

- Which files are rescued, where there's a choice, against a slow model. That includes keeping an input in place of the results that it can rebuild.
- Which files a sweep chooses, against a slow model, and its filters. A wrong choice that broke the depth rule would be stale, and couldn't be applied.
- The figures of `GET /space`.
- That the search for a file's steps comes to an end.
- The SQL, including what's read for the proofs above and the second check's query, the replies, and who may do what on the other routes. The whole server is compared with the model through random histories. Those have two owners and two projects that share files, runs that are added, marked, given more inputs and retracted, and proposals and sweeps that are applied late, twice or by the wrong person.
- That a request adds all of its inputs or none, and changes nothing else in that run or any other.
- That each route refuses the fields and parameters that it doesn't take, and then changes nothing. The compiler sees to it that a new route gets the same check.
- That only an entry which nothing uses is removed, and that every run, want and report stays as it was, even if another request starts to use it at the same moment. The database's foreign keys would also refuse to remove one that's in use.
- That no new entry overlaps another, on drawn paths and on two that are entered at once.
- Requests that race, crashes and retries, and that a write waits for the others and never has to start again. The compiler sees to it that each route that writes takes a turn, and that one which shares its turn only saves a proposal.
- Speed and memory in large catalogs, including that one very wide run doesn't slow down other work. The times above were measured, and aren't guarantees. The scripts in test/ and slow/ build such catalogs.
