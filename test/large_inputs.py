# Builds the large scenarios for the scripts beside it, and runs the built program on them.
import json
import os
import resource
import subprocess

COUNT = 10_000

# Tiles are boxes of many sizes, which wrap in this row.
TILED_ROW = {"width": 1920, "wrap": "wrap", "gap": 2, "align-items": "flex-end"}


def tile(i):
    return {"width": 10 + i * 37 % 53, "height": 10 + i * 7 % 31}


def stair(i):
    return {"width": 1, "height": i + 1}


def boxes_of(box, count=COUNT):
    return [box(i) for i in range(count)]


def scenario(name, target, row, boxes):
    return row | {"name": name, "target": target, "boxes": boxes}


# Saves the suite in suite/, and returns the finished process. Each list of scenarios is one file. A
# run that's over its limit is killed. That counts the processor's time, so that a busy machine or a
# slow disk doesn't fail it.
def run(*files, seconds=None):
    paths = [f"{number}.json" for number in range(len(files))]
    for path, scenarios in zip(paths, files):
        with open(path, "w") as file:
            file.write(json.dumps({"scenarios": scenarios}))

    def set_limit():
        if seconds is not None:
            resource.setrlimit(resource.RLIMIT_CPU, (seconds, seconds))

    command = [os.environ["PROGRAM"], *paths, "--out", "suite"]
    return subprocess.run(command, capture_output=True, text=True, preexec_fn=set_limit)
