expect ranges([0, 1, 2, 3, 6, 7, 9], 1) == "1–4, 7, 8, 10"
expect ranges([0, 1, 2, 6, 9], 1, most_runs: 2) == "1–3, 7, …"
expect ranges([0, 1, 2, 6], 1, most_runs: 2) == "1–3, 7"
expect ranges([0], 0) == "0" and ranges([], 1) == "none"
