#!/usr/bin/env python3
# Edits random lists with the built program, and has git say which real files they exclude, and
# which rule decides.
import os
import random
import re
import shutil
import subprocess
from pathlib import Path

FOLDERS = ["a", "b", "[a] "]
NAMES = ["x.o", "y.o", "c", "*", "!x", "#x", "é ", "back\\slash"]
PATTERNS = ["a", "a", "b", "b", "c", "*", "*", "**", "*.o", "?", "[ab]", "[!a]*", "\\*", "gone"]


def random_rule(rng):
    start = rng.choice(["", "", "/", "/", "!", "!/"])
    return start + "/".join(rng.choices(PATTERNS, k=rng.randint(1, 3))) + rng.choice(["", "", "/"])


def synced_files(rules="list"):
    command = ["git", "-C", "tree", "ls-files", "-z", "--others", f"--exclude-from=../{rules}"]
    return set(subprocess.check_output(command).decode().split("\0")) - {""}


def is_within(path, top):
    return (path + "/").startswith(top + "/")


def expected_reason(path):
    command = ["git", "-C", "tree", "-c", f"core.excludesFile={Path('list').resolve()}"]
    command += ["check-ignore", "-z", "--stdin", "--verbose", "--non-matching"]
    answer = subprocess.run(command, input=path.encode(), stdout=subprocess.PIPE)
    _, line, rule, _, _ = answer.stdout.decode().split("\0")
    return f" by line {line}: {rule}\n" if line else "no rule matches it"


def try_request(rng, files):
    names = rng.choice(files).split("/")
    path = "/".join(names[: rng.randint(1, len(names))])
    option = rng.choice(["--sync", "--sync", "--exclude"])
    covered = {file for file in files if is_within(file, path)}
    expected = synced_files() | covered if option == "--sync" else synced_files() - covered

    old_list = Path("list").read_bytes()
    report = subprocess.check_output([os.environ["PROGRAM"], "list", "files", option, path])
    assert synced_files() == expected, (old_list, option, path)
    assert expected_reason(path) in report.decode(), (old_list, option, path, report)


def try_one_file(file):
    old_list = Path("list").read_bytes()
    expected = synced_files() | {file}
    command = [os.environ["PROGRAM"], "list", "-", "--sync", file]
    subprocess.check_output(command, input=file.encode())
    assert synced_files() == expected, (old_list, file)


def is_blanket(line, folder):
    if not re.fullmatch(r"([^!].*/|/)?\*+", line):
        return False

    # The exception opens every folder, so that the line can only match the file.
    Path("other").write_text(f"{line}\n!*/\n")
    return f"{folder}/probe" not in synced_files("other")


# The inventory has only some of the files, and the rest stand for those that are made later.
def try_restore(rng, files, inventoried):
    names = rng.choice([file for file in inventoried if "/" in file]).split("/")
    names = names[: rng.randint(1, len(names) - 1)]
    folder = "/".join(names)
    inside = {file for file in files if is_within(file, folder)}
    lines = [random_rule(rng) for _ in range(rng.randint(1, 8))]
    lines.insert(rng.randint(0, len(lines)), rng.choice(["*", "/*/**", "/a/*", "/a/", "b/"]))
    old_list = "\n".join(lines)
    Path("list").write_text(old_list)
    before = synced_files()

    ordinary = [line for line in lines if not is_blanket(line, folder)]
    steps = ["/".join(names[: end + 1]).replace("[", "\\[") for end in range(len(names))]
    Path("other").write_text("\n".join(ordinary + [f"!/{step}/" for step in steps]))
    expected = synced_files("other") & inside

    Path("some").write_bytes("\n".join(inventoried).encode())
    report = subprocess.check_output([os.environ["PROGRAM"], "list", "some", "--restore", folder])
    after = synced_files()
    assert after & set(inventoried) == (before - inside | expected) & set(inventoried), old_list
    assert after - inside == before - inside, (old_list, folder)
    if Path("list").read_text() != old_list:
        assert after & inside == expected, (old_list, folder)

    counts = re.findall(r"(\d+) files? excluded by", report.decode())
    assert sum(map(int, counts)) == len(inside & set(inventoried) - after), (old_list, report)
    assert expected_reason(folder) in report.decode(), (old_list, folder, report)


# Whatever is in a note, git reads none of it as a rule.
def try_note(code):
    Path("list").write_text("/a/\n*.o\n")
    command = [os.environ["PROGRAM"], "list", "files", "--sync", "a/b"]
    subprocess.run(command, capture_output=True, check=True)
    expected = synced_files()

    Path("list").write_text("/a/\n*.o\n")
    note = "why{0}*{0}".format(chr(code))
    report = subprocess.check_output(command + ["--note", note])
    assert synced_files() == expected, note
    assert expected_reason("a/b") in report.decode(), (note, report)


# Whatever byte a rule has, the program reads it as git does, or refuses a list that isn't text.
def try_byte(byte, files):
    for old_list in [b"*%c\n" % byte, b"%c*\n" % byte, b"/a/\n!/a%c/\n" % byte]:
        Path("list").write_bytes(old_list)
        expected = synced_files() | {file for file in files if is_within(file, "a")}
        command = [os.environ["PROGRAM"], "list", "files", "--sync", "a"]
        exit_code = subprocess.run(command, capture_output=True).returncode
        if exit_code == 0:
            assert synced_files() == expected, old_list
        else:
            assert Path("list").read_bytes() == old_list
        assert exit_code == (0 if 0 < byte < 128 else 2), old_list


def main():
    if not shutil.which("git"):
        Path(os.environ["SKIP_FILE"]).write_text("git isn't installed")
        return

    rng = random.Random(1)
    files = [
        "/".join(rng.choices(FOLDERS, k=rng.randint(0, 3)) + [rng.choice(NAMES)]) for _ in range(80)
    ]
    subprocess.run(["git", "init", "-q", "tree"], check=True, capture_output=True)
    for file in files:
        Path("tree", file).parent.mkdir(parents=True, exist_ok=True)
        Path("tree", file).touch()
    Path("files").write_bytes("\n".join(files).encode())

    for _ in range(100):
        Path("list").write_text("\n".join(random_rule(rng) for _ in range(rng.randint(1, 10))))
        for _ in range(5):  # Later requests meet the rules that earlier ones added.
            try_request(rng, files)

    for byte in range(256):
        try_byte(byte, files)

    for code in range(1, 256):  # An argument can't have a NUL.
        try_note(code)

    probes = [f"{Path(folder).relative_to('tree')}/probe" for folder, _, _ in os.walk("tree")]
    probes = [probe for probe in probes if not probe.startswith(".")]
    for probe in probes:
        Path("tree", probe).touch()
    for _ in range(300):
        try_restore(rng, files + probes, files[:30])

    # The files that an inventory leaves out stay as they are too, when just one file is requested.
    for _ in range(300):
        lines = [random_rule(rng) for _ in range(rng.randint(1, 6))]
        lines += rng.sample(["*", "!*/", "!*.o", "/a/", "b/", "/*/**"], k=3)
        rng.shuffle(lines)
        Path("list").write_text("\n".join(lines))
        try_one_file(rng.choice(files))


main()
