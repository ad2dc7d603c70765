# What the scripts share: the example's files, and how to run the built program.
import os, pathlib, subprocess

project = pathlib.Path(__file__).resolve().parent.parent
example = project / "example"


# Writes the example's camera to the file `camera`, with these settings changed.
def write_camera(**changes):
    lines = (line.split("#")[0] for line in (example / "camera.txt").read_text().splitlines())
    settings = dict(line.split(maxsplit=1) for line in lines if line.strip()) | changes
    pathlib.Path("camera").write_text("".join(f"{name} {value}\n" for name, value in settings.items()))


# Each option is given by its name, as in `seconds=60`, and is left out if it's None. The run has to
# exit with 0.
def rehearse(stars="stars", **options):
    defaults = {"camera": "camera", "blur": example / "blur.txt", "out": "previews"}
    command = [os.environ["PROGRAM"], stars]
    for name, value in (defaults | options).items():
        if value is not None:
            command += [f"--{name}", str(value)]

    run = subprocess.run(command, text=True, capture_output=True)
    assert run.returncode == 0, run
    return run
