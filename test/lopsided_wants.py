#!/usr/bin/env python3
"""Catalogs in which one file or project has all of the wants, or one cleanup all of the rulings."""
from lopsided import *


def all_projects_want_one_file():
    [file] = add_files("common", 1, 1)
    sql(f"""insert into project (name, owner_id) select 'another', 1 from generate_series(1, {MANY});
            insert into want select id, {file} from project""")


def one_project_wants_all():
    want_in_bulk(add_files("wanted", MANY, 1))


def one_cleanup_has_all():
    clean_up(add_files("scratch", MOST_FILES, 1))


play(map(after, [all_projects_want_one_file, one_project_wants_all, one_cleanup_has_all]))
