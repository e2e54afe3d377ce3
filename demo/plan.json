{
  "presets": [
    {"name": "clean", "controls": {"mix": 0.3}},
    {"name": "clicky"},
    {"name": "sagging"},
    {"name": "sleepy"},
    {"name": "forgetful"},
    {"name": "fragile"},
    {"name": "hissy"}
  ],
  "chunks": [[64], [441], [128, 4096]],
  "changes": [[
    {"at": 10000, "control": "mix", "value": 0.9},
    {"at": 40000, "control": "mix", "value": 0.2}
  ]],
  "reloads": [[24000]],
  "tail": 12000
}
