"""The workshop's old tracker. It's plain Python, and knows nothing of the command that calls it."""
