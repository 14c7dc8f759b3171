"""What the scripts share, to run the built server and call it. They need PROGRAM, URL and DATABASE_URL."""
import json
import os
import re
import subprocess
import time
import urllib.error
import urllib.request
from contextlib import contextmanager

OURS, THEIRS = "/workspaces/acme/merge-offers/beta", "/workspaces/beta/merge-offers/beta"


def call(token, method, path, body=None):
    headers = {"content-type": "application/json"}
    if token:
        headers["authorization"] = f"Bearer {token}"
    data = None if body is None else json.dumps(body).encode()
    request = urllib.request.Request(os.environ["URL"] + path, data, headers, method=method)
    try:
        response = urllib.request.urlopen(request, timeout=600)
    except urllib.error.HTTPError as refusal:
        response = refusal
    return response.status, json.loads(response.read() or "null")


def expect(status, token, method, path, body=None):
    began = time.monotonic()
    got, reply = call(token, method, path, body)
    print(f"{time.monotonic() - began:7.3f} s  {got} {method} {path}")
    assert got == status, reply
    return reply


def sql(statements):
    command = ["psql", "-XAqt", "-v", "ON_ERROR_STOP=1", os.environ["DATABASE_URL"]]
    return subprocess.run(command, input=statements, text=True, check=True, stdout=subprocess.PIPE).stdout.strip()


def wait_for_log(pattern):
    for _ in range(600):
        with open("server.log") as log:
            if found := re.search(pattern, log.read()):
                return found
        time.sleep(0.1)
    raise TimeoutError(pattern)


def found_workspace(workspace, name):
    email = f"{name}@example.com"
    expect(202, None, "POST", "/email-codes", {"email": email})
    code = wait_for_log(f'to "{email}".*\n.*mail: +(\\S+)')[1]
    account = {"email": email, "code": code, "password": "a password for tests"}
    token = expect(201, None, "POST", "/accounts", account)["token"]
    expect(201, token, "POST", "/workspaces", {"name": workspace, "handle": name})
    return token


def person(crowd, n):
    """Returns SQL for the id of a crowd's nth person, which is as long as a real one. Both arguments are SQL."""
    return f"'m' || md5(({crowd}) || ' ' || ({n}))"


def add_crowd(workspace_id, size, crowd=None, role="'member'", handle="'p' || n"):
    """Adds people 1 to `size` of a crowd, which is the workspace's own unless another's id is given.

    `role` and `handle` are SQL, in which n is the person's number.
    """
    sql(f"""
        create temp table crowd as select n, {person(crowd or workspace_id, "n")} as id from generate_series(1, {size}) n;
        insert into st_member (id, name, login_name, stamp) select id, id, id, '' from crowd on conflict do nothing;
        insert into person select id, id || '@example.com' from crowd on conflict do nothing;
        insert into member select {workspace_id}, id, {handle}, {role} from crowd;
        """)


def channel_id(workspace, name):
    return sql(f"""select channel.id from channel join workspace on workspace.id = workspace_id
                   where workspace.name = '{workspace}' and channel.name = '{name}'""")


@contextmanager
def running():
    settings = dict(os.environ, SMTP="log", MAIL_FROM="chat@example.com")
    with open("server.log", "w") as log:
        server = subprocess.Popen([os.environ["PROGRAM"]], env=settings, stdout=log, stderr=log)
    try:
        wait_for_log("listening on")
        yield
    finally:
        server.terminate()
        server.wait()


@contextmanager
def scratch_database():
    """The database has to be empty, and is emptied again afterward."""
    assert sql("select count(*) from pg_tables where schemaname = 'public'") == "0"
    yield
    sql("set client_min_messages = warning; drop schema public cascade; create schema public")
