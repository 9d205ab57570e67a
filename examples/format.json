{
  "trace": {
    "layout": {"separator": " ", "skip_rows": 1},
    "columns": {"time": 1, "event": 3, "line": 4, "level": 4},
    "words": {
      "raise": "PEND", "enter": "ISR_IN", "exit": "ISR_OUT", "mask": "IRQ_OFF", "unmask": "IRQ_ON",
      "ignored": ["TASK"]
    },
    "unit": "s"
  },
  "priorities": {"layout": {"separator": ";"}, "unit": "us", "most_urgent": "smallest"}
}
