// An admin removes finished notices, to make room in memory.
