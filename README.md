# Which Notice Gets Action

An HTTP service that tries several wordings of a notice on comparable groups of staff, and then sends the one that got the task done to everyone else.
