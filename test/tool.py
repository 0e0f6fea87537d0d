"""How the Python scripts run the built program, $PROGRAM. Each script starts in an empty folder."""
import glob
import os
import subprocess


def run(*arguments):
    """Returns what the program prints. It has to succeed."""
    result = subprocess.run([os.environ["PROGRAM"], *arguments], capture_output=True)
    assert result.returncode == 0, (arguments, result.returncode, result.stderr)
    return result.stdout


def parts_in(folder):
    return sorted(glob.glob(f"{folder}/*"))


def make(folder, *arguments):
    """Runs `merge` or `pack` into a new folder, and returns the paths of the parts."""
    run(*arguments, "-o", folder)
    return parts_in(folder)


def write_listing(path, tables, lines):
    """`tables` declares each pool and then the records, as in "streets towns".

    `lines` has each record's line, without its ending.
    """
    with open(path, "w") as file:
        file.writelines(f"pool {pool}\n" for pool in tables[:-1])
        file.write(f"records {tables[-1]}\n")
        file.writelines(f"{line}\n" for line in lines)


def pack(folder, tables, lines):
    """Packs such a listing, which it leaves in FOLDER.txt, and returns the paths of the parts."""
    write_listing(f"{folder}.txt", tables, lines)
    return make(folder, "pack", f"{folder}.txt")
