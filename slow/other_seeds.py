#!/usr/bin/env python3
"""Runs the search of generated requests on the 80 seeds that src/main.tests leaves out.

It takes about half an hour on four cores. `stet test` would find a .tests file even in this folder,
so the test is added to a copy of the project.
"""
import pathlib, shutil, subprocess, sys, tempfile

TITLE = "no sequence of requests from the other seeds breaks a rule, or panics"
TEST = f"""
type OtherSeed = request_search.Seed where it >= everyday_seeds

test "{TITLE}" (seed: OtherSeed) {{
  set_time_limit(20m)
  search(seed)
}}
"""

project = pathlib.Path(__file__).resolve().parent.parent
with tempfile.TemporaryDirectory() as folder:
    copy = pathlib.Path(folder)
    shutil.copy(project / "package.stet", copy)
    for name in ["src", "saved"]:
        shutil.copytree(project / name, copy / name)
    with open(copy / "src" / "main.tests", "a") as tests:
        tests.write(TEST)
    sys.exit(subprocess.run(["stet", "test", "--thorough", "--only", TITLE], cwd=copy).returncode)
