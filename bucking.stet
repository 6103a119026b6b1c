// Chooses the most valuable way to cut a felled trunk into logs, which foresters call bucking.
