// When a model is large enough for the shortcuts in trimming.stet and blocking.stet.

// A shortcut changes how states are numbered, and so which of two equally short faults is reported.
// A model that's within these thresholds is small, and takes neither. Only tests set others.
pub data ShortcutThresholds {
  groups: Int = 5,           // this many groups of hidden events can only merge into 31 sets
  moves: Int = 64,           // a part with no more moves than this is worked out whole
  moves_per_event: Int = 8,  // asking about one event costs about as much as this many moves
}
