#!/bin/sh
# Checks that --pinpoint takes about as long as a plain run, on plans with thousands of failures
# whose reloads turn out to be cuts. It needs a C compiler, and a machine that's otherwise idle.
# Run it in an empty folder, with the built program's path in PROGRAM.
set -eu
. "$(dirname "$0")/../test/helpers.sh"

# It zeroes the last sample of each chunk whose size isn't a multiple of 4. If $FRAGILE is set, it
# aborts at the second such chunk.
cat > render.c <<'C'
#include <stdio.h>
#include <stdlib.h>
#include <string.h>

static char job[1 << 20];
static long sizes[1 << 16], reloads[64];
static struct { char header[44]; float samples[4100]; } wav;

static int read_list(const char *opening, long *items) {
  int count = 0;
  for (char *at = strstr(job, opening) + strlen(opening); *at != ']'; at += *at == ',')
    items[count++] = strtol(at, &at, 10);
  return count;
}

int main(int argc, char **argv) {
  if (!fread(job, 1, sizeof job - 1, fopen(argv[1], "r"))) return 1;
  if (!fread(&wav, sizeof wav, 1, fopen(argv[2], "r"))) return 1;
  int size_count = read_list("\"chunks\":[", sizes);
  int reload_count = read_list("\"reloads\":[", reloads), uneven = 0;
  for (long turn = 0, start = 0, end;; turn++, start = end) {
    end = start + sizes[turn % size_count];
    for (int i = 0; i < reload_count; i++)
      if (start < reloads[i] && reloads[i] < end) end = reloads[i];
    if (end >= 4100) break;
    if ((end - start) % 4 == 0) continue;
    wav.samples[end - 1] = 0;
    if (++uneven == 2 && getenv("FRAGILE")) abort();
  }
  return !fwrite(&wav, sizeof wav, 1, fopen(argv[3], "w"));
}
C
cc -O2 -o render render.c

python3 - <<'PYTHON'
import random, wave
random.seed(1)
with wave.open("noise.wav", "wb") as file:
    file.setparams((1, 2, 48000, 0, "NONE", ""))
    file.writeframes(random.randbytes(8000))
PYTHON

# The plan has $1 lists of changes, and the other fields that the Python arguments $2 give.
takes_about_as_long() {
  python3 -c "import json; print(json.dumps(dict(tail=100, $2,
    changes=[[dict(at=50 * i + 1, control='mix', value=0.5)] for i in range($1)])))" > plan.json
  started=$(date +%s)
  expect 1 Click --renderer ./render --plan plan.json --input noise.wav
  plain=$(($(date +%s) - started)) started=$(date +%s)
  expect 1 Click --renderer ./render --plan plan.json --input noise.wav --pinpoint
  pinpointed=$(($(date +%s) - started))
  echo "$plain s without --pinpoint, and $pinpointed s with it"
  [ $((2 * pinpointed)) -le $((3 * plain)) ]
}

takes_about_as_long 15 'reloads=[[500 * j + 4 * k + 1 for j in range(8)] for k in range(40)]'

# Here each search for the crash meets clicks, which pinpointing has to look into.
export FRAGILE=1
takes_about_as_long 50 'chunks=[], reloads=[[4 * k + 1, 4 * k + 2002] for k in range(50)]'
