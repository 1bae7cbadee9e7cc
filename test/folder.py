#!/usr/bin/env python3
"""Runs the built program into empty folders on a real disk, which has umasks and access lists."""
import errno
import os
import struct
import subprocess
from itertools import product
from pathlib import Path

ANYONE = 0xFFFF_FFFF
ACCESS, DEFAULT = "system.posix_acl_access", "system.posix_acl_default"

# The owner may do anything, and the group 77 may read, as may the folder's own.
ENTRIES = [(1, 7, ANYONE), (4, 5, ANYONE), (8, 5, 77), (0x10, 5, ANYONE), (0x20, 0, ANYONE)]
ACL = struct.pack("<I", 2) + b"".join(struct.pack("<HHI", *entry) for entry in ENTRIES)


def rights(folder):
    found = os.stat(folder)
    lists = {name: os.getxattr(folder, name) for name in os.listxattr(folder)}
    return found.st_mode, found.st_uid, found.st_gid, lists


def check_run(folder, is_kept, umask=0o022):
    before, beside = rights(folder), sorted(os.listdir(folder.parent))
    command = [os.environ["PROGRAM"], "-m", "mount.json", "-o", folder, "a.csv"]
    ran = subprocess.run(command, umask=umask, capture_output=True, text=True)
    assert rights(folder) == before and sorted(os.listdir(folder.parent)) == beside, folder
    if is_kept:
        assert ran.returncode == 0 and len(os.listdir(folder)) == 3, ran
    else:
        assert ran.returncode == 3 and "name a new folder" in ran.stderr, ran
        assert not os.listdir(folder)


def new_folder(name):
    os.mkdir(name)
    return Path(name)


def check_modes():
    other_group = 77 if os.geteuid() == 0 else max(os.getgroups() + [os.getegid()])
    for mode, umask in product([0o700, 0o755, 0o775, 0o2770, 0o1777], [0o002, 0o022, 0o077]):
        folder = new_folder(f"{mode:o}-{umask:o}")
        os.chown(folder, -1, other_group)
        folder.chmod(mode)
        check_run(folder, True, umask)
        if mode & 0o2000:
            assert all(file.stat().st_gid == other_group for file in folder.iterdir())


def check_access_lists():
    for kinds in [[ACCESS], [DEFAULT], [ACCESS, DEFAULT]]:
        folder = new_folder("+".join(kinds))
        for kind in kinds:
            os.setxattr(folder, kind, ACL)
        check_run(folder, True)

    # A new folder here gets a list that only the later of these two has.
    parent, earlier = new_folder("parent"), new_folder("parent/earlier")
    os.setxattr(parent, DEFAULT, ACL)
    check_run(earlier, False)
    check_run(new_folder("parent/later"), True)


def main():
    axis = '{"min": 0, "max": 90, "speed": 3, "start": 0}'
    Path("mount.json").write_text(f'{{"azimuth": {axis}, "elevation": {axis}, "tolerance": 1}}')
    rows = "".join(f"2027-01-06T10:00:0{second}Z,10,10\n" for second in [0, 5])
    Path("a.csv").write_text("time,azimuth,elevation\n" + rows)

    check_modes()
    check_run(new_folder("n" * 238), True)
    check_run(new_folder("n" * 239), False)
    try:
        os.setxattr(new_folder("probe"), ACCESS, ACL)
    except OSError as error:
        assert error.errno in [errno.ENOTSUP, errno.EINVAL], error
        Path(os.environ["SKIP_FILE"]).write_text("this disk has no access lists")
        return
    check_access_lists()


if __name__ == "__main__":
    main()
