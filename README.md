# rerandomize

Randomizes a known roster into groups, accepting only assignments that pass balance limits fixed in advance.
