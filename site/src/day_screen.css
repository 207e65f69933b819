hgroup .likely { margin-block: 0.375rem; font-size: 1.0625rem }
