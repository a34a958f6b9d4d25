#!/usr/bin/env python3
"""Writes packs into folders with random groups, modes and ACLs, under random umasks. Each folder
has a twin that's filled by hand, and the two have to end up open to the same people.
"""
import errno
import os
import random
import signal
import stat
import struct
import subprocess
import time
from pathlib import Path

ACLS = ["system.posix_acl_access", "system.posix_acl_default"]
IS_ROOT = os.geteuid() == 0
GROUPS = [0, 50, 12345] if IS_ROOT else [os.getegid(), *os.getgroups()]

TREES = "task t\ninput\n line n\n tree t vertices n\ngroup 1 points 100\n"
Path("quick.pack").write_text(TREES + " n <= 5\n")
Path("endless.pack").write_text(TREES + " n = 10^5\ncase c count 10000\n")


def acls_of(path):
    return {name: os.getxattr(path, name) for name in os.listxattr(path) if name in ACLS}


def access_of(path):
    found = path.stat()
    return found.st_uid, found.st_gid, oct(found.st_mode), acls_of(path)


def random_acl(rng):
    """Has entries for the owner, another user, the group, another group, the mask and the rest."""
    nobody = 2**32 - 1
    entries = [(2, rng.randrange(1000, 1003)), (4, nobody), (8, 60), (16, nobody), (32, nobody)]
    packed = [struct.pack("<HHI", tag, rng.randrange(8), who) for tag, who in entries]
    return struct.pack("<IHHI", 2, 1, 7, nobody) + b"".join(packed)


def make_random_folder(path, rng):
    path.mkdir()
    os.chown(path, -1, rng.choice(GROUPS))
    for name in ACLS:
        choice = rng.choice(["inherit", "own", "none"])
        if choice == "own" and HAS_ACLS:
            os.setxattr(path, name, random_acl(rng))
        elif choice == "none" and name in acls_of(path):
            os.removexattr(path, name)
    if rng.random() < 0.8:
        path.chmod(rng.randrange(0o10000) | (0 if IS_ROOT else 0o700))


def make_twins(seed):
    """Returns two empty folders that are alike, in a parent that has its own things to pass on."""
    parent = Path(f"parent{seed}")
    os.umask(0o022)
    make_random_folder(parent, random.Random(f"parent {seed}"))
    for name in ("out", "twin"):
        make_random_folder(parent / name, random.Random(seed))
    os.umask(random.Random(seed).choice([0o000, 0o002, 0o022, 0o027, 0o077]))
    return parent / "out", parent / "twin"


def fill_and_compare(out, twin):
    subprocess.run([os.environ["PROGRAM"], "quick.pack", out], check=True, capture_output=True)
    (twin / "in").mkdir()
    for name in ("in/t001.in", "manifest.json"):
        (twin / name).touch()
    for name in (".", "in", "in/t001.in", "manifest.json"):
        ours, expected = access_of(out / name), access_of(twin / name)
        assert ours == expected, (out / name, ours, expected)


def pause_while_writing(run, out):
    while not any(out.parent.rglob("t001.in")):
        assert run.poll() is None
        time.sleep(0.005)
    run.send_signal(signal.SIGSTOP)


def kill_while_writing(out, twin):
    """Checks the run as it's writing a test, and again once it has been killed."""
    run = subprocess.Popen([os.environ["PROGRAM"], "endless.pack", out])
    try:
        pause_while_writing(run, out)
        check_is_hidden(out, twin)
    finally:
        run.kill()
        run.wait()
    check_is_hidden(out, twin)


def check_is_hidden(out, twin):
    assert not any(out.iterdir()) and access_of(out) == access_of(twin), out
    for test in out.parent.rglob("*.in"):
        # With an ACL, the group's bits are the most that any of its entries can give.
        above = [folder for folder in test.parents if out.parent in folder.parents]
        assert any(stat.S_IMODE(folder.stat().st_mode) & 0o077 == 0 for folder in above), test


def supports_acls():
    try:
        os.setxattr("quick.pack", ACLS[0], random_acl(random.Random(0)))
    except OSError as error:
        assert error.errno == errno.EOPNOTSUPP
        print("This disk has no ACLs, so only groups and modes are tried.")
        return False
    return True


HAS_ACLS = supports_acls()

for seed in range(200):
    fill_and_compare(*make_twins(seed))

for seed in range(200, 220):
    out, twin = make_twins(seed)
    kill_while_writing(out, twin)

    # A leftover that has been opened up is never removed, so the next run has to work around it.
    is_opened_up = seed % 4 == 0
    if is_opened_up:
        leftover = out.parent / ".partial-tree-of-out"
        leftover.chmod(leftover.stat().st_mode | 0o055)
    fill_and_compare(out, twin)
    assert is_opened_up or sorted(os.listdir(out.parent)) == ["out", "twin"]

# Closing a folder during a run, or making one in a new folder's place, isn't undone.
Path("slow.pack").write_text(TREES + " n = 10^5\ncase c count 100\n")
for name in ("closed", "appeared"):
    out = Path(name, "out")
    (out if name == "closed" else out.parent).mkdir(0o755, parents=True)
    run = subprocess.Popen([os.environ["PROGRAM"], "slow.pack", out], stderr=subprocess.PIPE)
    pause_while_writing(run, out)
    out.mkdir(exist_ok=True)
    out.chmod(0o710)
    before = access_of(out)
    run.send_signal(signal.SIGCONT)
    assert b"during the run" in run.communicate()[1] and run.returncode == 2
    assert access_of(out) == before and list(out.parent.rglob("*")) == [out]

# A new folder is like any other that's made in its place.
for seed in range(220, 260):
    out, twin = make_twins(seed)
    out.rmdir()
    twin.rmdir()
    twin.mkdir()
    fill_and_compare(out, twin)
