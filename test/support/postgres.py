# Reaches the database behind the server's back, and counts the pages that it reads. Scripts compare
# those and not times, which vary with what else is running.
import os
import shutil
import subprocess
import sys
import time
from concurrent.futures import ThreadPoolExecutor

from .server import running_server


# Each argument is a transaction. Returns their rows, a line for each.
def run_sql(*transactions):
    if not shutil.which("psql"):
        with open(os.environ["SKIP_FILE"], "w") as reason:
            reason.write("psql isn't installed")
        sys.exit()
    command = ["psql", os.environ["DATABASE_URL"], "-XAtq", "-vON_ERROR_STOP=1"]
    command += [f"-c{statements}" for statements in transactions if statements]
    return subprocess.run(command, check=True, stdout=subprocess.PIPE, text=True).stdout


def empty_database():
    run_sql("set client_min_messages = warning; drop schema public cascade; create schema public")


# The statistics then change only when a script says so, and vacuuming adds nothing to the count.
def stop_autovacuum():
    run_sql("""
        do $$ declare name text; begin
          for name in select tablename from pg_tables where schemaname = 'public' loop
            execute format('alter table %I set (autovacuum_enabled = off)', name);
          end loop;
        end $$
    """)


# Runs a command such as `analyze`, without its warnings about the tables that aren't the app's.
def maintain(command):
    run_sql("set client_min_messages = error", command)


# A connection reports its last reads as it ends.
def wait_for_connections_to_end():
    others = "datname = current_database() and usename = user and pid <> pg_backend_pid()"
    while run_sql(f"select pid from pg_stat_activity where {others}"):
        time.sleep(0.05)


def pages_read():
    return int(run_sql("""
        select sum(heap_blks_hit + heap_blks_read + coalesce(idx_blks_hit + idx_blks_read, 0))
        from pg_statio_user_tables
    """))


# Starts a server, and returns the pages that it reads for a request about each id.
def pages_for(request, ids, at_once):
    wait_for_connections_to_end()
    before = pages_read()
    with running_server(), ThreadPoolExecutor(at_once) as pool:
        list(pool.map(request, ids))
    wait_for_connections_to_end()
    return pages_read() - before
