# Same Sound in Every Host

Checks that an audio effect sounds the same however a host feeds it samples. It runs many renders at once, with different chunk sizes, control changes and save-and-reload points, and compares each with a reference. Failures are grouped by symptom, each with the simplest setup found that shows it.

    stet build
    tmp/main --renderer demo/echo.py --plan demo/plan.json

The demo needs Python 3, and has bugs on purpose. Part of its report:

    Click
      #4 clicky, caused by chunk size
        simplest: chunks of 441
          first differs at sample 408, channel 1: 0 instead of -0.15104666; off by up to -3.8 dBFS
          repeat: demo/echo.py samesound-out/run-1/bug-4.json samesound-out/run-1/input.wav samesound-out/run-1/bug-4.wav
        also: chunks of 441; reload at 24000 (sample 408, channel 1)

Samples count from 0, after the declared latency is taken off. Channels count from 1.

| Option | | Default |
|-|-|-|
| `--renderer PROGRAM` | your program that hosts the effect | required |
| `--plan FILE` | what to try | the defaults below |
| `--input FILE` | a WAV file: 16-, 24- or 32-bit PCM, or 32-bit float | a second of sweep and noise, 48 kHz stereo |
| `--out FOLDER` | gets a new `run-N`, with the input, and each bug's job beside its reference's | `samesound-out` |
| `--jobs N` | renders at once | one for each core |
| `--timeout TIME` | a render that takes longer is a hang | `60s` |

It exits with 0 if everything matched, 1 for a failure or an unrepeatable preset, and 2 if it couldn't finish.

## The plan
It's a JSON object, such as [demo/plan.json](demo/plan.json), and every field is optional. Each preset is rendered with every combination of one chunk pattern, one list of changes or none, and one list of reloads or none.

| Field | | Default |
|-|-|-|
| `presets` | each has a `name`, and may have starting `controls` | one, named `default` |
| `chunks` | patterns of chunk sizes | `[[1], [64], [441], [4096], [480, 1, 127, 1024]]` |
| `changes` | lists of `{"at": SAMPLE, "control": NAME, "value": NUMBER}` | none |
| `reloads` | lists of samples | one reload, halfway through the input |
| `reference_chunk` | the references' chunk size | 512 |
| `tail` | samples of silence after the input | one second |
| `tolerance` | the largest difference that passes, where full scale is 1 | 0.00001 |

A render's reference has the same preset and control changes, in chunks of `reference_chunk` and with no reloads. It's rendered twice, and if the two disagree, the preset is unrepeatable and isn't judged.

## The renderer
It's started as `PROGRAM JOB.json INPUT.wav OUTPUT.wav`, several at a time. [demo/echo.py](demo/echo.py) is a whole one. The input is 32-bit float and already has the tail's silence. Each render gets its own copy, and one that changes or removes that has failed. A job looks like this:

    {"preset":"warm","controls":{"mix":0.5},"chunks":[64],"changes":[{"at":9,"control":"mix","value":0.25}],"reloads":[]}

1. Load the preset, and set its `controls`.
2. Feed the input in chunks of the listed sizes, round and round. Each change takes effect at its input sample. Just before each reload's sample, save the effect and load that into a new instance.
3. Print the effect's declared delay in samples, as a line such as `latency=32`. With no such line it's 0.
4. Feed that many more samples of silence, write all of the output unshifted, at the input's rate and with its channels, and exit with 0. The output has to be a regular file, and not a link.

## What's proved, and what's tested
Proved, for every input:
- The comparison shifts each render by the latency that it's given, and by nothing else. It finds the exact first sample and channel that's beyond the tolerance, and finds none only if there's none. Naming the symptom can't drop or move that mismatch. Reading the latency and the WAV file, and printing the mismatch, are only tested.
- A setup is only rendered for comparison once the reference with its own control changes has been accepted. Accepting one is only tested.
- Narrowing keeps the symptom, and never gives a more complex setup. That it finds a simple one, and really rendered it, is only tested.
- A preset's groups hold as many failures as were found. Which group each goes in is only tested.

Also only tested: that an unrepeatable preset isn't judged, that a failed reference cancels nothing else, and that results don't depend on the order in which renders finish (in simulation); that crashes and hangs are contained (with real processes); and the rules of thumb that name symptoms.
