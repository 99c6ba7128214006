# What the scripts about speed share. They go by the program's own CPU time, since most of a run is
# spent waiting for the stand-in servers, and the machine may be busy.
import os
import pathlib
import resource
import signal
import subprocess


def table(rows, columns="position_m,knm_per_kn"):
    return columns + "\n" + "".join(",".join(f"{cell:.6f}" for cell in row) + "\n" for row in rows)


def run(settings, line, options, cpu_limit_s):
    """Returns the report from 2026-03-02 on, and the seconds that the program spent computing."""
    pathlib.Path("line.csv").write_text(line)
    command = [os.environ["PROGRAM"], "line.csv", "--from", "2026-03-02", *options.split()]
    with subprocess.Popen(command, env={**os.environ, **settings}, stdout=subprocess.PIPE, text=True) as program:
        resource.prlimit(program.pid, resource.RLIMIT_CPU, (cpu_limit_s, cpu_limit_s))
        report = program.stdout.read()
        _, status, usage = os.wait4(program.pid, 0)
        program.returncode = os.waitstatus_to_exitcode(status)
    assert program.returncode != -signal.SIGKILL, f"it took over {cpu_limit_s} s of CPU time: {options}"
    assert program.returncode == 0, program.returncode
    return report, usage.ru_utime
