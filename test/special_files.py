#!/usr/bin/env python3
"""Runs the built program among real special files, and asks the kernel what it opened."""
import ctypes
import os
import socket
import struct
import subprocess

IN_OPEN = 0x20

os.mkdir("archive")
os.mkdir("decided")
with open("archive/real.csv", "w") as table:
    table.write("plot,yield\n1,4.5\n")
os.mkfifo("archive/pipe.csv")
os.symlink("pipe.csv", "archive/link.csv")
os.symlink(".", "archive/loop")
listener = socket.socket(socket.AF_UNIX)
listener.bind("archive/socket.csv")

libc = ctypes.CDLL(None)
watcher = libc.inotify_init1(os.O_NONBLOCK)
assert watcher >= 0 and libc.inotify_add_watch(watcher, b"archive", IN_OPEN) >= 0


def survey(*args):
    return subprocess.run([os.environ["PROGRAM"], *args], capture_output=True, text=True, timeout=30)


result = survey("archive")
assert result.returncode == 0, result
for name, reason in [
    ("pipe.csv", "a named pipe"),
    ("link.csv", "a symbolic link"),
    ("loop", "a symbolic link"),
    ("socket.csv", "a socket"),
]:
    assert f"{name}: {reason}" in result.stdout, result.stdout

# Nor is a pipe opened when it's given in place of the folder.
assert survey("archive/pipe.csv").returncode == 2
assert survey("archive/link.csv").returncode == 2

# Nor when it's given as the decisions file.
for path, reason in [
    ("archive/pipe.csv", "a named pipe"),
    ("archive/link.csv", "a symbolic link"),
    ("archive/socket.csv", "a socket"),
    ("/dev/null", "a device"),
]:
    for folder in ["archive", "decided"]:
        result = survey(folder, "--decisions", path)
        assert (result.returncode, result.stdout) == (2, "") and reason in result.stderr, result

events, opened = os.read(watcher, 1 << 16), set()
while events:
    size = struct.unpack_from("iIII", events)[3]
    opened.add(events[16 : 16 + size].rstrip(b"\0"))
    events = events[16 + size :]
assert opened == {b"", b"real.csv"}, opened  # The empty name is the folder itself.

# The decisions file is known by what it is, and not by its path.
with open("decided/choices.txt", "w") as choices:
    choices.write("station|Ames|*\n")
os.symlink("decided", "shortcut")
os.link("decided/choices.txt", "second_name.txt")
for path in ["shortcut/choices.txt", "second_name.txt", os.path.abspath("decided/choices.txt")]:
    result = survey("decided", "--decisions", path)
    assert result.returncode == 0 and "choices.txt: the decisions file" in result.stdout, result

with open("/dev/full", "w") as full:
    lost = subprocess.run([os.environ["PROGRAM"], "archive"], stdout=full, stderr=subprocess.PIPE, text=True)
assert lost.returncode == 3 and "the report is incomplete" in lost.stderr, lost
