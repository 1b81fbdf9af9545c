# Files Safe to Discard

A sequencing lab's file catalog, as an HTTP service on Postgres. It permits a deletion only when the file is unwanted or can still be rebuilt from what remains.
