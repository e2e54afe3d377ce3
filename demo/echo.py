#!/usr/bin/env python3
"""A renderer for samesound: a small host around an echo. Each preset but "clean" has a bug."""
import itertools
import json
import os
import random
import struct
import sys
from array import array
from collections import deque

LATENCY = 32
ECHO = 4800


class Echo:
    """One channel of the effect."""

    def __init__(self, bug, controls):
        self.bug = bug
        self.controls = {"mix": 0.5, **controls}
        self.history = deque([0.0] * (LATENCY + ECHO))
        self.level = 1.0

    def save(self):
        return dict(self.controls), list(self.history)

    def load(self, state):
        controls, history = state
        self.history = deque(history)
        if self.bug != "forgetful":
            self.controls = controls

    def process(self, chunk, changes):
        """`changes` has the control changes for each position in the chunk."""
        if self.bug == "fragile" and len(chunk) > 2048:
            os.abort()
        if self.bug == "sleepy" and len(chunk) < 100 and not any(chunk):
            self.history = deque([0.0] * len(self.history))
        if self.bug == "sagging" and len(chunk) == 441:
            self.level *= 0.999
        if self.bug == "hissy":
            self.level = random.random()
        out = array("f")
        for sample, changed in zip(chunk, changes):
            if changed:
                self.controls.update(changed)
            self.history.append(sample)
            echo = self.history.popleft() * self.controls["mix"]
            out.append((self.history[-1 - LATENCY] + echo) * self.level)
        if self.bug == "clicky" and len(chunk) % 4:
            out[-1] = 0.0
        return out


def play(job, samples):
    """Feeds one channel to the effect, as the job says."""
    samples.extend([0.0] * LATENCY)
    changes = [None] * len(samples)
    for change in job["changes"]:
        changes[change["at"]] = {**(changes[change["at"]] or {}), change["control"]: change["value"]}
    effect, out = Echo(job["preset"], job["controls"]), array("f")
    sizes = itertools.cycle(job["chunks"])
    while (start := len(out)) < len(samples):
        if start in job["reloads"]:
            state = effect.save()
            effect = Echo(job["preset"], job["controls"])
            effect.load(state)
        end = min([start + next(sizes)] + [at for at in job["reloads"] if at > start])
        out.extend(effect.process(samples[start:end], changes[start:end]))
    return out


def main(job_path, input_path, output_path):
    with open(job_path) as job_file, open(input_path, "rb") as wav:
        job, header, samples = json.load(job_file), wav.read(44), array("f", wav.read())
    (channels,) = struct.unpack_from("<H", header, 22)
    out = array("f", [0.0]) * (len(samples) + LATENCY * channels)
    for channel in range(channels):
        out[channel::channels] = play(job, samples[channel::channels])
    size = 4 * len(out)
    with open(output_path, "wb") as wav:
        wav.write(b"RIFF" + struct.pack("<I", 36 + size) + header[8:40] + struct.pack("<I", size))
        wav.write(out.tobytes())
    print(f"latency={LATENCY}")


if __name__ == "__main__":
    main(*sys.argv[1:])
