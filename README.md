# regularaxis

A rising list of integers, held as evenly stepped stretches with small corrections.
