#!/usr/bin/env python3
# Replaces suites whose folders have access lists, which the simulated disk can't hold.
import errno
import itertools
import os
import random
import struct
import subprocess
import sys

ACCESS = "system.posix_acl_access"
DEFAULT = "system.posix_acl_default"
OWNER, USER, OWN_GROUP, GROUP, MASK, OTHER = 1, 2, 4, 8, 16, 32
NO_ID = -1

# What `chmod 700` and then `setfacl -m u:1234:rx` leave. An entry is a kind, its rights and an id.
ONE_COLLEAGUE = [
    (OWNER, 7, NO_ID), (USER, 5, 1234), (OWN_GROUP, 0, NO_ID), (MASK, 5, NO_ID), (OTHER, 0, NO_ID),
]


def set_list(path, name, entries):
    packed = b"".join(struct.pack("<HHi", *entry) for entry in entries)
    os.setxattr(path, name, struct.pack("<I", 2) + packed)


def get_list(path, name):
    if name not in os.listxattr(path):
        return []
    return list(struct.iter_unpack("<HHi", os.getxattr(path, name)[4:]))


def run(scenario, out, umask=0o022):
    with open("s.json", "w") as file:
        file.write('{"scenarios": [{"name": "%s", "target": "grow", "width": 100, '
                   '"boxes": [{"width": 10, "grow": 1}]}]}' % scenario)
    command = [os.environ["PROGRAM"], "s.json", "--out", out]
    return subprocess.run(command, umask=umask, capture_output=True).returncode


def scenario_in(suite):
    return os.listdir(f"{suite}/tests")[0].split("-")[0]


def has_lists():
    os.mkdir("probe")
    try:
        set_list("probe", ACCESS, ONE_COLLEAGUE)
    except OSError as error:
        if error.errno != errno.EOPNOTSUPP:
            raise
        return False
    return True


def a_colleague_stays_in_and_the_group_stays_out():
    assert run("old", "private") == 0
    set_list("private", ACCESS, ONE_COLLEAGUE)
    assert run("new", "private") == 0 and scenario_in("private") == "new"
    assert get_list("private", ACCESS) == ONE_COLLEAGUE


USERS = [1234, 1235]
OUR_GROUPS = [os.getgid(), 7] if os.getuid() == 0 else [os.getgid()] + os.getgroups()[-1:]
GROUPS = sorted(set(OUR_GROUPS + [4321]))
MEMBERSHIPS = [set(some) for size in range(4) for some in itertools.combinations(GROUPS, size)]


# Every request that the folder grants to anyone but its owner, by the steps in acl(5).
def granted(path):
    stat = os.stat(path)
    entries = get_list(path, ACCESS) or [
        (OWN_GROUP, stat.st_mode >> 3 & 7, NO_ID), (MASK, 7, NO_ID), (OTHER, stat.st_mode & 7, NO_ID),
    ]
    rights = {(kind, who): bits for kind, bits, who in entries}
    requests = set()
    for user, groups in itertools.product(USERS + [9999], MEMBERSHIPS):
        if (USER, user) in rights:
            matches = [(USER, user)]
        else:
            matches = [(GROUP, group) for group in groups if (GROUP, group) in rights]
            matches += [(OWN_GROUP, NO_ID)] if stat.st_gid in groups else []
        held = [rights[key] & rights[MASK, NO_ID] for key in matches] or [rights[OTHER, NO_ID]]
        requests |= {(user, frozenset(groups), want) for want in range(1, 8)
                     if any(bits & want == want for bits in held)}
    return requests


def random_list(rng):
    def entries(kind, ids):
        return [(kind, rng.choice([0, 1, 5, 7]), who) for who in ids]

    return ([(OWNER, 7, NO_ID)]
            + entries(USER, [user for user in USERS if rng.random() < 0.5])
            + entries(OWN_GROUP, [NO_ID])
            + entries(GROUP, [group for group in GROUPS if rng.random() < 0.3])
            + entries(MASK, [NO_ID])
            + entries(OTHER, [NO_ID]))


def nobody_new_gets_in(seed):
    rng = random.Random(seed)
    parent, suite = f"{seed}", f"{seed}/suite"
    os.mkdir(parent)
    assert run("old", suite) == 0

    # A new folder takes its group, mode and lists from the parent and the umask.
    os.chown(parent, -1, rng.choice(OUR_GROUPS))
    os.chmod(parent, rng.choice([0o755, 0o2775]))
    os.chown(suite, -1, rng.choice(OUR_GROUPS))
    os.chmod(suite, rng.choice([0o700, 0o705, 0o750, 0o755, 0o770, 0o777]))
    for path, name in [(parent, DEFAULT), (suite, ACCESS), (suite, DEFAULT)]:
        if rng.random() < 0.5:
            set_list(path, name, random_list(rng))

    stat, was_granted = os.stat(suite), granted(suite)
    lists = [get_list(suite, name) for name in [ACCESS, DEFAULT]]
    new_group = os.stat(parent).st_gid if os.stat(parent).st_mode & 0o2000 else os.getgid()
    favors_other_group = stat.st_gid != new_group and stat.st_mode >> 3 & 7 != stat.st_mode & 7
    is_refused = favors_other_group and not lists[0]

    exit_code = run("new", suite, umask=rng.choice([0, 0o022, 0o077]))
    assert granted(suite) <= was_granted, seed
    assert [get_list(suite, name) for name in [ACCESS, DEFAULT]] == lists, seed
    assert (exit_code, scenario_in(suite)) == ((1, "old") if is_refused else (0, "new")), seed
    assert os.listdir(parent) == ["suite"], seed


if not hasattr(os, "setxattr") or not has_lists():
    with open(os.environ["SKIP_FILE"], "w") as reason:
        reason.write("this disk has no POSIX access lists")
    sys.exit()

for seed in range(200):
    nobody_new_gets_in(seed)
a_colleague_stays_in_and_the_group_stays_out()
