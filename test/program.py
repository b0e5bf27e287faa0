# A helper for the Python scripts, which all start the built program here.
import os
import resource
import subprocess


def run(arguments, processor_seconds=None):
    """Returns the finished process, which is killed if it needs more than `processor_seconds`.

    That's processor time, added up over all the cores, so a busy machine doesn't change the result.
    """

    def limit_time():
        if processor_seconds is not None:
            resource.setrlimit(resource.RLIMIT_CPU, (processor_seconds, processor_seconds))

    print(arguments, flush=True)  # If a script fails, its last line says which case did.
    command = [os.environ["PROGRAM"], *arguments.split()]
    return subprocess.run(command, capture_output=True, text=True, preexec_fn=limit_time)


def draw(arguments, processor_seconds=None):
    """Saves map.ppm, which has to succeed, and returns the table that was printed."""
    finished = run(f"-o map.ppm {arguments}", processor_seconds)
    assert finished.returncode == 0, finished
    return finished.stdout
