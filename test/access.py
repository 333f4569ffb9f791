#!/usr/bin/env python3
# Replaces suites whose folders have access lists, which the simulated disk can't hold.
import errno
import os
import struct
import subprocess
import sys

ACCESS = "system.posix_acl_access"
OWNER, USER, OWN_GROUP, GROUP, MASK, OTHER = 1, 2, 4, 8, 16, 32
NO_ID = -1

# What `chmod 700` and then `setfacl -m u:1234:rx` leave. An entry is a kind, its rights and an id.
ONE_COLLEAGUE = [
    (OWNER, 7, NO_ID), (USER, 5, 1234), (OWN_GROUP, 0, NO_ID), (MASK, 5, NO_ID), (OTHER, 0, NO_ID),
]


def set_list(path, name, entries):
    packed = b"".join(struct.pack("<HHi", *entry) for entry in entries)
    os.setxattr(path, name, struct.pack("<I", 2) + packed)


def get_list(path, name):
    if name not in os.listxattr(path):
        return []
    return list(struct.iter_unpack("<HHi", os.getxattr(path, name)[4:]))


def run(scenario, out, umask=0o022):
    with open("s.json", "w") as file:
        file.write('{"scenarios": [{"name": "%s", "target": "grow", "width": 100, '
                   '"boxes": [{"width": 10, "grow": 1}]}]}' % scenario)
    command = [os.environ["PROGRAM"], "s.json", "--out", out]
    return subprocess.run(command, umask=umask, capture_output=True).returncode


def scenario_in(suite):
    return os.listdir(f"{suite}/tests")[0].split("-")[0]


def has_lists():
    os.mkdir("probe")
    try:
        set_list("probe", ACCESS, ONE_COLLEAGUE)
    except OSError as error:
        if error.errno != errno.EOPNOTSUPP:
            raise
        return False
    return True


def a_colleague_stays_in_and_the_group_stays_out():
    assert run("old", "private") == 0
    set_list("private", ACCESS, ONE_COLLEAGUE)
    assert run("new", "private") == 0 and scenario_in("private") == "new"
    assert get_list("private", ACCESS) == ONE_COLLEAGUE


if not hasattr(os, "setxattr") or not has_lists():
    with open(os.environ["SKIP_FILE"], "w") as reason:
        reason.write("this disk has no POSIX access lists")
    sys.exit()

a_colleague_stays_in_and_the_group_stays_out()
