# Files Safe to Discard

A sequencing lab's file catalog, as an HTTP service on Postgres. It records files and the runs that made them, and permits a deletion only when the file is unwanted or can still be rebuilt from what remains. It touches no disk: once a cleanup is applied, you delete the files that it discarded.

## Running it

Build it with `stet build`, and give it a database on Postgres 14 or later. It makes its own tables, and listens on 127.0.0.1:8080 unless you set `HOST` or `PORT`. Several copies can share a database.

    export ADMIN_TOKEN=$(openssl rand -hex 16)
    DATABASE_URL=postgres://user:password@localhost/lab tmp/main

To try it on a development database, run `kit/bin/with-database tmp/main` instead. Then, in a shell with the same `ADMIN_TOKEN`:

    post() { curl -s "127.0.0.1:8080$1" -H "Authorization: Bearer $ADMIN_TOKEN" --json "$2"; echo; }
    post /tools '{"name": "bwa 0.7.17"}'
    post /files '{"path": "/seq/s1.fastq", "bytes": 9000}'
    post /files '{"path": "/seq/s1.sam", "bytes": 4000}'
    post /runs '{"tool_id": 1, "command": "bwa mem ref s1.fastq > s1.sam", "inputs": [1], "outputs": [2]}'
    post /projects '{"name": "Cohort A"}'
    post /projects/1/wants '{"files": [2]}'
    post /cleanups '{"files": [1, 2]}'
    post /cleanups/1/apply '{}'

The report rescues the reads, frees 4000 bytes, and gives run 1 as the step that rebuilds s1.sam.

## Routes

Each needs a bearer token, apart from `GET /healthz`. Everyone in the lab may read everything, and staff may act for any owner. A list takes `limit`, and its `next` is the `after` for the following page. A write may have an `idempotency-key` header.

| Route | What it does | Who |
|-|-|-|
| `POST /accounts` `{name, role}` | Adds a `member`, or `staff` | staff |
| `POST /accounts/:id/token` | Gives a new token, and ends the last | staff |
| `POST /tools` `{name}` | Adds a tool | staff |
| `PATCH /tools/:id` `{is_available}` | Marks it available or not | staff |
| `POST /files` `{path, bytes, owner_id?}` | Enters a stored file | its owner |
| `POST /files/:id/restore` | Records that a discarded file is on disk again | its owner |
| `POST /runs` `{tool_id, command, inputs, outputs}` | Records a recipe | its outputs' owner |
| `DELETE /runs/:id` | Retracts one, if its outputs are all stored | its outputs' owner |
| `POST /projects` `{name}` | Starts a project | anyone |
| `POST /projects/:id/wants` `{files}`, `DELETE /projects/:id/wants/:file_id` | Says what it wants | its owner |
| `POST /cleanups` `{files}` | Judges a selection, and discards nothing | anyone |
| `POST /cleanups/:id/apply` | Discards what the proposal said | the owner of all that it discards |
| `GET /files/:id/rebuild`, `/projects/:id/rebuilds` | The steps for one file, or for each discarded file that a project wants | anyone |
| `GET /accounts`, `/tools`, `/projects`, `/projects/:id/wants`, `/cleanups`, `/files?owner_id=&is_stored=&path=`, `/runs?input=&output=` | Lists | anyone |
| `GET /files/:id`, `/runs/:id`, `/cleanups/:id` | One file, run or report | anyone |

A want or a tool's retirement that would leave wanted files lost gets 409 `would_strand`, with their ids in `files`.

A cleanup's report has its `state` (`proposed`, `stale` or `applied`), its `freed_bytes`, the `rebuilds` of every wanted file that won't be stored, and an `outcome` for each selected file:

| Outcome | Meaning |
|-|-|
| `rebuildable` | Discarded, and can be rebuilt from what remains |
| `gone_for_good` | Discarded, and can't be rebuilt. No project wants it |
| `rescued` | Kept, since the wanted file in `needed_for` would be lost without it |
| `already_discarded` | Gone before this cleanup, so it frees nothing |

## What's proved

These hold for any catalog, once it has been read from the database.

- A file is called recoverable exactly when it's stored, or some sequence of recorded runs with available tools makes it from stored files. Two discarded files that are only made from each other never are.
- The steps worked out for a file can be run in their order, and make that file.
- A verdict rules once on each selected file, and discards no other. What it calls rebuildable is, and what it calls gone for good is neither rebuildable nor wanted.
- Its freed bytes are the sizes of the files that were stored and that it discards, each counted once.

## What's checked on every call

- Every wanted file stays stored or rebuildable, so twins never go together on each other's account. The choice of what to rescue isn't proved, but each verdict is put to the proved check above. Each discard, want and tool retirement is checked again after it's written, and rolled back if it fails. One function makes all three, and it's proved not to succeed unless the catalog that it reads back is safe.
- The database refuses to change a recipe, to remove a discarded file's recipe, or to apply a cleanup twice.

## What's only tested

- That a file is rescued only if it's irreplaceable and needed, against a slow model.
- The SQL, the replies and their pages, who may do what, and that an apply discards just what was proposed. The whole server is compared with the model.
- Requests that race, crashes and retries.
- Size. With 300,000 discarded files in the catalog, a selection of 10,000 took about 3 s to propose and 4 s to apply, in 210 MB. Every want and cleanup reads all of the discarded files' recipes, so those slow down as more are discarded.
